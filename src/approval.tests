import calls { Edit }
import tasks
import test_tabs { BrowserTab, css }
import server/scenarios { TestClient, becomes_true, kill, start }
import ../share/course { Course }
import ../share/sections { Meters, Section, dancers, drummers, float }
import ./directing
import ./helpers/accounts { id_of, invited, signed_in }
import ./helpers/requests {
  approve_as, change_course, change_to, is_approved, latest_change, refusal_to_approve, remove_as,
  saved_section, seen_revision, set_performance,
}
import ./helpers/schools { School, opening_course, school_with_opening, small_school }
import ./lineup
import ./main { play }
import ./overview
import ./sample

with scenarios

fn clears_approval(director: TestClient, change: fn()) -> Bool {
  approve_as(director)
  expect is_approved(director)
  change()
  not is_approved(director)
}

test "each change to a length or to the plan clears the approval" {
  play(() => {
    School { director, ana, bia, eagle, veterans, .. } = small_school()
    expect clears_approval(director, () => change_to(ana, veterans, dancers("Veterans", 401)))
    expect clears_approval(director, () => change_to(bia, eagle, float("Eagle", 59.99)))
    expect clears_approval(director, () => { _ = ana.send(Server.lineup.add(float("Moon", 1))) })
    expect clears_approval(director, () => remove_as(ana, veterans))
    expect clears_approval(director, () => director.send(Server.directing.move(eagle, none)))
    expect clears_approval(director, () => director.send(Server.directing.set_rejoin(:last)))
    expect clears_approval(director, () => change_course(director, Course {}))
  })
}

test "the approval lasts through whatever leaves the lengths, the kinds and the plan alone" {
  play(() => {
    School { director, ana, eagle, veterans, .. } = small_school()
    approve_as(director)
    change_to(ana, veterans, dancers("Velha Guarda", 400))  // The last row had room for one more.
    director.send(Server.directing.hand_over(eagle, id_of(director, "ana")))
    director.send(Server.directing.move(eagle, veterans))
    director.send(Server.directing.set_rejoin(:no_stop))
    change_course(director, director.send(Server.overview.get()).course)
    kill()
    start([])
    expect is_approved(ana)
  })
}

test "a leader can't approve or withdraw, and nobody can approve an empty parade" {
  play(() => {
    expect approve_as(signed_in("director")) fails e and e.message.contains("no parade to approve")
    School { director, ana, .. } = small_school()
    expect approve_as(ana) fails e and e.kind is :forbidden
    approve_as(director)
    expect ana.send(Server.approval.withdraw(seen_revision(ana))) fails e and e.kind is :forbidden
  })
}

test "a school's pace of exactly 100 m/min can be approved, and anything faster only saved" {
  play(() => {
    (director, (ana, _)) = (signed_in("director"), invited("ana"))
    change_course(director, Course { limit_minutes: 8 })
    id = ana.send(Server.lineup.add(float("Carro", 100)))
    expect clears_approval(director, () => change_to(ana, id, float("Carro", 100.01)))
    expect saved_section(ana, id) == float("Carro", 100.01)
    expect refusal_to_approve(director)
      == "Too fast to approve: the school's pace is 100.1 m/min. The most is 100 m/min."
  })
}

test "the same goes for the pace that closes the drummers' gap" {
  play(() => {
    director = signed_in("director")
    change_course(director, Course { limit_minutes: 40 })
    _ = director.send(Server.lineup.add(drummers("Bateria", 200)))
    short = director.send(Server.lineup.add(float("Lua", 10)))
    long = director.send(Server.lineup.add(float("Sol", 50)))
    director.send(Server.directing.set_rejoin(:behind(short)))
    expect refusal_to_approve(director) is none

    change_to(director, short, float("Lua", 9.99))
    change_to(director, long, float("Sol", 50.01))
    expect refusal_to_approve(director)
      == "Too fast to approve: closing the drummers' gap takes 100.1 m/min. The most is 100 m/min."
    director.send(Server.directing.set_rejoin(:no_stop))
    expect refusal_to_approve(director) is none
  })
}

test "the limit for an approval goes by the walking time" with test_tabs {
  play(() => {
    director = signed_in("director")
    change_course(director, Course { limit_minutes: 10, booths: [350] })
    id = director.send(Server.lineup.add(float("Carro", 100)))
    set_performance(director, id, 120)
    expect director.open_tab("/").is_visible("100.0 m/min") and refusal_to_approve(director) is none
    set_performance(director, id, 121)
    expect refusal_to_approve(director)
      == "Too fast to approve: the school's pace is 100.3 m/min. The most is 100 m/min."
    change_course(director, Course { limit_minutes: 10, booths: [350, 400] })
    set_performance(director, id, 270)
    expect director.open_tab("/").is_visible("800.0 m/min")
  })
}

test "a parade with two warnings can be approved, if neither pace is above 100 m/min" {
  play(() => {
    director = signed_in("director")
    director.send(Server.sample.load())
    change_course(director, Course { bay_meters: 650, comfortable_pace: 18 })
    expect refusal_to_approve(director) is none
  })
}

test "an approval that arrives after a withdrawal doesn't undo it" {
  play(() => {
    School { director, .. } = small_school()
    seen = seen_revision(director)
    director.send(Server.approval.approve(seen))
    director.send(Server.approval.withdraw(seen))
    expect director.send(Server.approval.approve(seen)) fails e and e.message == changed
    approve_as(director)
    expect director.send(Server.approval.withdraw(seen)) fails e and e.message == changed
  })
}

test "if a float grows just as the director approves, the parade isn't approved" {
  play(() => {
    School { director, bia, eagle, .. } = small_school()
    approving = Server.approval.approve(seen_revision(director))
    growing = Server.lineup.change(eagle, Edit.of(float("Eagle", 60), float("Eagle", 70)))
    simulate(() => {
      _ = tasks.map_index(2, i => if i == 0 {
        director.post_call(approving)
      } else {
        bia.post_call(growing)
      })
    })

    // A crash may have lost either call.
    expect saved_section(bia, eagle) == float("Eagle", 60) or not is_approved(director)
  })
}

test "a leader is warned, and the director has to look again before approving" with test_tabs {
  play(() => {
    School { director, bia, eagle, .. } = small_school()
    (office, tab) = (director.open_tab("/order"), bia.open_tab("/sections/{eagle}"))
    office.click("Approve the parade")
    expect office.has_text(css(".approval"), "Approved by Director on Mar 1, 2027")
    tab.type("Float length (m)", "70")
    expect becomes_true(
      15s,
      () => tab.has_text(css(".effect"), "Saving it clears the director's approval."),
    )
    tab.click("Save")
    expect becomes_true(15s, () => office.is_visible("Not approved"))

    change_to(bia, eagle, float("Eagle", 90))
    expect becomes_true(15s, () => office.is_visible("330 m"))
    office.click("Approve the parade")
    expect office.has_text(css("body"), "has changed since") and not is_approved(bia)
    office.click("Approve the parade")
    tab.visit("/")
    expect tab.is_visible("Approved") and not tab.is_visible("Withdraw approval")
    office.click("Withdraw approval")
    expect not is_approved(bia)
  })
}

test "Approve is disabled while a pace is too fast, and says which" with test_tabs {
  address = each("/", "/order")
  play(() => {
    (director, (ana, _)) = (signed_in("director"), invited("ana"))
    change_course(director, Course { limit_minutes: 8 })
    id = ana.send(Server.lineup.add(float("Carro", 100)))
    tab = director.open_tab(address)
    expect tab.is_visible("100.0 m/min") and tab.count(css(".refusal")) == 0
    tab.click("Approve the parade")

    change_to(ana, id, float("Carro", 100.01))
    expect_too_fast(tab, "the school's pace is 100.1 m/min")
    expect ana.open_tab("/").count(css(".refusal")) == 0

    // That's 840.01 m in 8 minutes, and the float has to gain 40 m in 100.01.
    _ = ana.send(Server.lineup.add(drummers("Bateria", 200)))
    director.send(Server.directing.move(id, none))
    director.send(Server.directing.set_rejoin(:last))
    expect_too_fast(
      tab,
      "the school's pace is 105.1 m/min, and closing the drummers' gap takes 147.0 m/min",
    )
    change_course(director, Course { limit_minutes: 10 })
    expect_too_fast(tab, "closing the drummers' gap takes 117.6 m/min")
    change_course(director, Course { limit_minutes: 12 })
    expect becomes_true(15s, () => tab.is_enabled("Approve the parade"))
    expect tab.count(css(".refusal")) == 0
  })
}

fn expect_too_fast(tab: BrowserTab, reason: Str) {
  words: Text = "Too fast to approve: {reason}. The most is 100 m/min."
  expect becomes_true(15s, () => tab.texts(css(".approval .refusal")) == [words])
  expect tab.is_disabled("Approve the parade")
}

test "making a wing the drummers is warned of and explained, though it's as long" with test_tabs {
  play(() => {
    (director, (ana, _)) = (signed_in("director"), invited("ana"))
    id = ana.send(Server.lineup.add(dancers("Ritmo", 100)))
    approve_as(director)
    tab = ana.open_tab("/sections/{id}")
    fill_in(tab, drummers("Ritmo", 100))
    expect tab.is_visible("Saving it clears the director's approval.")
    tab.click("Save")
    expect latest_change(ana) == "changed Ritmo, which is still 20 m, and made it the drummers"
  })
}

test "swapping a wing for a float that's as long clears the approval, and so does swapping back"
    with test_tabs {
  play(() => {
    (director, (ana, _)) = (signed_in("director"), invited("ana"))
    id = ana.send(Server.lineup.add(dancers("Ritmo", 400)))
    wing = Section { ..dancers("Onda", 320, width: 8), color: :blue }
    expect not clears_approval(director, () => change_to(ana, id, wing))

    (seen, tab) = (seen_revision(director), ana.open_tab("/sections/{id}"))
    fill_in(tab, float("Onda", 80))
    expect tab.is_visible("Saving it clears the director's approval.")
    tab.click("Save")
    expect not is_approved(ana)
    expect latest_change(ana) == "changed Onda, which is still 80 m, and made it a float"
    expect director.send(Server.approval.approve(seen)) fails e and e.message == changed

    expect clears_approval(director, () => change_to(ana, id, wing))
    expect latest_change(ana) == "changed Onda, which is still 80 m, and made it a wing of dancers"
  })
}

test "a performance or a booth clears the approval, and stops one from an older screen"
    with test_tabs {
  play(() => {
    School { director, ana, bia, baianas, .. } = school_with_opening()
    moved = Course { ..opening_course, booths: [200, 601] }
    approve_as(director)
    seen = seen_revision(director)
    expect set_performance(bia, baianas, 30) fails e and e.kind is :forbidden
    for leader in [ana, bia] {
      expect change_course(leader, moved) fails e and e.kind is :forbidden
    }

    tab = ana.open_tab("/sections/{baianas}")
    tab.type("Performance (s)", "30")
    expect tab.texts(css(".effect")) == [
      "This makes the halts 1 min longer, for a pace of 20.5 m/min. Saving it clears the director's approval.",
    ]
    expect is_approved(ana)
    tab.click("Save")
    expect not is_approved(ana)
    expect latest_change(ana)
      == "changed Baianas, which is still 100 m, and changed its performance from 0 s to 30 s"
    expect director.send(Server.approval.approve(seen)) fails e and e.message == changed

    expect not clears_approval(director, () => change_course(director, Course {
      ..opening_course,
      booths: [600, 200],
    }))

    before_move = seen_revision(director)
    expect clears_approval(director, () => change_course(director, moved))
    expect director.send(Server.approval.approve(before_move)) fails e and e.message == changed
  })
}

test "the form and the history agree with what a change does to the approval" with test_tabs {
  // All but two are 20 m long.
  shapes = [
    dancers("Ritmo", 91),
    dancers("Ritmo", 100),
    dancers("Ritmo", 101),
    drummers("Ritmo", 100),
    drummers("Ritmo", 101),
    float("Ritmo", 20),
    Section { ..dancers("Ritmo", 100), performance: 30 },
  ]
  (was, now) = (each(shapes), each(shapes))

  play(() => {
    (director, (ana, _)) = (signed_in("director"), invited("ana"))
    id = ana.send(Server.lineup.add(was))
    approve_as(director)
    tab = ana.open_tab("/sections/{id}")
    fill_in(tab, now)
    is_warned = tab.has_text(css("form"), "clears the director's approval")
    tab.click("Save")
    expect saved_section(ana, id) == now

    words = latest_change(ana)
    gives_a_reason =
      words.contains(" m to ") or words.contains("made it") or words.contains(" s to ")
    (of_formation, of_performance) = words.cut_text(", and changed its performance ")
    if was.kind() != now.kind() { expect of_formation.ends_with(now.kind().name) }
    if was.performance == now.performance {
      expect of_performance is none
    } else {
      expect of_performance == "from {was.performance} s to {now.performance} s"
    }

    expect is_warned == not is_approved(ana)
    expect gives_a_reason == not is_approved(ana)
  })
}

fn fill_in(tab: BrowserTab, section: Section) {
  tab.type("Performance (s)", "{section.performance}")
  rows = section.formation.rows() else {
    tab.type("Kind", "Float")
    return tab.type("Float length (m)", "{Meters.units(section.length())}")
  }

  tab.type("Kind", if section.is_drummers() { "Drummers" } else { "Dancers" })
  tab.type("Headcount", "{rows.headcount}")
  tab.type("People in a row", "{rows.width}")
  tab.type("Row spacing (m)", "{rows.spacing}")
}
