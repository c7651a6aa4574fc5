import json
import server/scenarios { anonymous, kill, start }
import ../share/sections { dancers, float }
import ./helpers/accounts { invited, joined, signed_in }
import ./helpers/requests { change_to, remove_as, saved_sections }
import ./main { play }
import ./overview

with scenarios

test "a section's leader and the director can change and remove it" {
  play(() => {
    (ana, _) = invited("ana")
    id = ana.send(Server.lineup.add(dancers("Baianas", 80)))
    editor = signed_in(each("ana", "director"))
    change_to(editor, id, dancers("Baianas", 81))
    expect saved_sections(ana) == [dancers("Baianas", 81)]
    expect ana.send(Server.overview.get()).lineup[0].is_mine
    remove_as(editor, id)
    expect saved_sections(ana).is_empty()
  })
}

test "another leader, a newcomer or a visitor can't change or remove a section" {
  play(() => {
    ((ana, _), baianas) = (invited("ana"), dancers("Baianas", 80))
    id = ana.send(Server.lineup.add(baianas))
    changing = Server.lineup.change(id, Edit.of(baianas, float("Mine now", 5)))
    removing = Server.lineup.remove(id, Seen.of(baianas))
    for other in [invited("bia").0, joined("mal")] {
      expect other.send(changing) fails e and e.kind is :forbidden
      expect other.send(removing) fails e and e.kind is :forbidden
    }

    expect anonymous().send(removing) fails e and e.kind is :signed_out
    expect signed_in("mal").send(Server.lineup.add(baianas)) fails e and e.kind is :forbidden
    expect saved_sections(ana) == [baianas]
  })
}

test "a screen that's out of date can't overwrite or remove a section" {
  play(() => {
    ((ana, _), seen) = (invited("ana"), dancers("Baianas", 80))
    id = ana.send(Server.lineup.add(seen))
    change_to(signed_in("director"), id, dancers("Baianas", 60))
    late_change = Server.lineup.change(id, Edit.of(seen, dancers("Baianas", 90)))
    expect ana.send(late_change) fails e and e.code == "changed_elsewhere"
    expect ana.send(Server.lineup.remove(id, Seen.of(seen))) fails e
      and e.code == "changed_elsewhere"

    remove_as(ana, id)
    expect ana.send(late_change) fails e and e.message == "That section has been removed."
  })
}

test "a section is added once, even if it's sent again after the server is killed" {
  play(() => {
    (ana, _) = invited("ana")
    same_call = ana.with_header("idempotency-key", "first-section")
    id = same_call.send(Server.lineup.add(float("Eagle", 22.5)))
    kill()
    start([])
    expect same_call.send(Server.lineup.add(float("Eagle", 22.5))) == id
    expect saved_sections(ana) == [float("Eagle", 22.5)]
  })
}

test "a parade has up to 100 sections" {
  play(() => {
    (ana, _) = invited("ana")
    for number in 1..=100 {
      _ = ana.send(Server.lineup.add(dancers("Wing {number}", 80)))
    }

    expect ana.send(Server.lineup.add(float("Eagle", 20))) fails e
      and e.message == "A parade can have up to 100 sections."
  })
}

test "the server takes a performance of 0 to 300 whole seconds" {
  (seconds, status) = each(("-1", 400), ("1.5", 400), ("301", 400), ("0", 200), ("300", 200))
  play(() => {
    (ana, _) = invited("ana")
    section =
      json.encode(Section { ..float("Eagle", 20), performance: 123 }).replace("123", seconds)
    expect ana.post("/_calls/lineup/add", "\{\"section\":{section}}").status() == status
    expect saved_sections(ana).map(it => "{it.performance}")
      == if status == 200 { [seconds] } else { [] }
  })
}
