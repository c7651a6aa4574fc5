import tasks
import server/scenarios { kill, start }
import ../share/sections { dancers, drummers }
import ./helpers/accounts { id_of, invited, joined }
import ./helpers/requests { change_course, change_to, remove_as, saved_order, seen_revision }
import ./helpers/schools { School, small_school }
import ./lineup
import ./main { play }
import ./people

with scenarios

test "the director's plan lasts through a restart, and a new section goes last" {
  play(() => {
    School { director, ana, opening, bateria, eagle, baianas, .. } = small_school()
    director.send(Server.directing.move(eagle, bateria))
    director.send(Server.directing.move(opening, none))
    director.send(Server.directing.move(baianas, baianas))
    director.send(Server.directing.set_rejoin(:behind(baianas)))
    kill()
    start([])
    _ = ana.send(Server.lineup.add(dancers("Children", 40)))
    expect saved_order(ana) == "Eagle Bateria Baianas Veterans Opening Children"
    expect ana.send(Server.overview.get()).rejoin == :behind(baianas)
  })
}

test "a leader can't do the director's jobs, even for their own section" {
  play(() => {
    School { director, ana, baianas, .. } = small_school()
    handing_over = Server.directing.hand_over(baianas, id_of(director, "bia"))
    expect ana.send(handing_over) fails e and e.kind is :forbidden
    expect ana.send(Server.directing.move(baianas, none)) fails e and e.kind is :forbidden
    expect ana.send(Server.directing.set_rejoin(:last)) fails e and e.kind is :forbidden
    expect change_course(ana, Course {}) fails e and e.kind is :forbidden
  })
}

fn is_about_rejoining(refusal: calls.CallError) -> Bool {
  refusal.message.starts_with("The drummers have to start ahead of the section")
}

test "nothing can leave the drummers without a place to rejoin" {
  play(() => {
    School { director, bia, opening, bateria, eagle, .. } = small_school()
    for id in [opening, bateria, "nobody"] {
      expect director.send(Server.directing.set_rejoin(:behind(id))) fails e
        and is_about_rejoining(e)
    }

    director.send(Server.directing.set_rejoin(:behind(eagle)))
    expect director.send(Server.directing.move(eagle, opening)) fails e and is_about_rejoining(e)
    expect director.send(Server.directing.move(bateria, none)) fails e and is_about_rejoining(e)
    expect change_to(bia, bateria, dancers("Bateria", 191)) fails e and is_about_rejoining(e)
    for id in [eagle, bateria] { expect remove_as(bia, id) fails e and is_about_rejoining(e) }
    expect saved_order(bia) == "Opening Bateria Baianas Eagle Veterans"
  })
}

test "a move is refused if either of its sections has been removed" {
  play(() => {
    School { director, bia, opening, eagle, .. } = small_school()
    remove_as(bia, eagle)
    for moving in [Server.directing.move(eagle, opening), Server.directing.move(opening, eagle)] {
      expect director.send(moving) fails e and e.message.contains("has been removed")
    }
  })
}

test "of three leaders who add the drummers at once, one succeeds" {
  play(() => {
    leaders = ["ana", "bia", "caio"].map(name => invited(name).0)
    simulate(only: [], () => {
      adding = Server.lineup.add(drummers("Bateria", 250))
      replies = tasks.map_index(leaders.size, i => leaders[i].post_call(adding))
      expect replies.map(reply => reply.status()).sorted() == [200, 409, 409]
    })
  })
}

test "a section that's handed over is its new leader's alone" {
  play(() => {
    School { director, ana, bia, baianas, .. } = small_school()
    director.send(Server.directing.hand_over(baianas, id_of(director, "bia")))
    expect change_to(ana, baianas, dancers("Baianas", 1)) fails e and e.kind is :forbidden
    change_to(bia, baianas, dancers("Baianas", 1))
  })
}

test "a section can't be handed to a newcomer, or to someone who has left" {
  play(() => {
    (School { director, baianas, .. }, _) = (small_school(), joined("mal"))
    director.send(Server.people.set_disabled(id_of(director, "bia"), true))
    for id in [id_of(director, "mal"), id_of(director, "bia"), "nobody"] {
      expect director.send(Server.directing.hand_over(baianas, id)) fails e
        and e.message.contains("can't lead a section")
    }
  })
}

test "only a director who has seen the whole parade can clear it" {
  play(() => {
    School { director, ana, .. } = small_school()
    clearing = Server.directing.clear(seen_revision(director))
    expect ana.send(clearing) fails e and e.kind is :forbidden
    _ = ana.send(Server.lineup.add(dancers("Children", 40)))
    expect director.send(clearing) fails e and e.code == "changed_elsewhere"
  })
}
