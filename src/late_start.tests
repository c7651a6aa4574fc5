// Moving the start, on the night, of a parade that has been approved.
import calls { Edit }
import tasks
import test_tabs { BrowserTab, css }
import time { TimeOfDay }
import server/scenarios { TestClient, becomes_true, kill, start, wait }
import ../share/course { Course }
import ../share/sections { Section }
import ./approval { approve_as, is_approved, seen_revision }
import ./directing { School, change_course }
import ./halts { school_with_stop }
import ./history
import ./lineup { saved_section, set_performance }
import ./main { play }
import ./overview
import ./people { invited }

with scenarios, test_tabs

// What `school_with_stop` has saved, and the same 20 minutes later.
const on_time = Course { limit_minutes: 53, booths: [500, 600] }
const late = starting_at("22:20")

fn starting_at(written: Str) -> Course {
  Course { ..on_time, start: TimeOfDay.parse(written) else panic("that isn't a time of day") }
}

fn approved_school() -> School {
  school = school_with_stop()
  approve_as(school.director)
  school
}

// The history since the parade was last approved, oldest first, and whether each line is marked as
// clearing that.
fn new_lines(client: TestClient) -> List<(Text, Bool)> {
  events = client.send(Server.history.list(none)).events
  count = events.find_where(event => event.words == "approved the parade") else never
  events[..count].reversed().map(event => (event.words, event.cleared_approval))
}

test "the history gives the old and new times, and nothing for a save with no change" {
  play(() => {
    School { director, ana, .. } = approved_school()
    for course in [on_time, late, late] { change_course(director, course) }
    expect new_lines(ana) == [("moved the start from 22:00 to 22:20", false)]
  })
}

test "a new start with any other change clears the approval, in one line that has both times" {
  the_rest = ", and changed the avenue or the clock"
  (course, ending) = each<(Course, Str)>(
    (Course { ..late, limit_minutes: 54 }, the_rest),
    (Course { ..late, spare_minutes: 1 }, the_rest),
    (Course { ..late, avenue_meters: 701 }, the_rest),
    (Course { ..late, bay_meters: 499 }, the_rest),
    (Course { ..late, comfortable_pace: 31 }, the_rest),
    (Course { ..late, booths: [500, 601] }, ", and put the judges at 500 m and 601 m"),
    (
      Course { ..late, limit_minutes: 54, booths: [] },
      ", changed the avenue or the clock, and took out the judges' booths",
    ),
  )

  play(() => {
    School { director, ana, .. } = approved_school()
    change_course(director, course)
    parade = ana.send(Server.overview.get())
    expect parade.course == course and parade.approved is none
    expect new_lines(ana) == [("moved the start from 22:00 to 22:20{ending}", true)]
  })
}

test "a leader can't move the start" {
  play(() => {
    School { ana, .. } = approved_school()
    before = ana.send(Server.overview.get())
    expect change_course(ana, late) fails e and e.kind is :forbidden
    expect ana.send(Server.overview.get()) == before and new_lines(ana).is_empty()
  })
}

test "the approval keeps its director and its time, whoever moves the start" {
  play(() => {
    (School { ana, .. }, (eva, _)) = (approved_school(), invited("eva", :director))
    given = ana.send(Server.overview.get()).approved
    expect given?.by == "Director"
    wait(10m)
    change_course(eva, Course { ..late, booths: [600, 500] })
    kill()
    start([])
    parade = ana.send(Server.overview.get())
    expect parade.course == late and parade.approved == given
    expect new_lines(ana) == [("moved the start from 22:00 to 22:20", false)]
  })
}

test "moving the start back doesn't bring back an approval" {
  play(() => {
    School { director, ana, baianas, .. } = approved_school()
    change_course(director, late)
    set_performance(ana, baianas, 31)
    expect not is_approved(ana)
    change_course(director, on_time)
    expect not is_approved(ana)
    expect new_lines(ana).map(((_, cleared)) => cleared) == [false, true, false]
  })
}

test "a director who hasn't seen the new start has to look again before approving" {
  play(() => {
    (School { director, .. }, (eva, _)) = (school_with_stop(), invited("eva", :director))
    seen = seen_revision(eva)
    change_course(director, late)
    expect eva.send(Server.approval.approve(seen)) fails e and e.code == "changed_elsewhere"
    expect not is_approved(eva)
    approve_as(eva)
    expect is_approved(eva)
  })
}

test "a new start doesn't save an approval that someone else is clearing just then" {
  is_withdrawn = each(false, true)
  play(() => {
    (School { director, ana, baianas, .. }, (eva, _)) =
      (approved_school(), invited("eva", :director))
    section = saved_section(ana, baianas)
    longer = Server.lineup.change(baianas, Edit.of(section, Section { ..section, performance: 31 }))
    withdrawal = Server.approval.withdraw(seen_revision(eva))
    simulate(only: [], () => {
      statuses = tasks.map_index(2, i => if i == 0 {
        director.post_call(Server.directing.set_course(Edit.of(on_time, late))).status()
      } else if is_withdrawn {
        eva.post_call(withdrawal).status()
      } else {
        ana.post_call(longer).status()
      })

      // A withdrawal that comes second is from an older screen.
      is_refused = is_withdrawn and statuses[1] == 400
      expect statuses == [200, if is_refused { 400 } else { 200 }]
      expect ana.send(Server.overview.get()).course == late and is_approved(ana) == is_refused
    })
  })
}

// ## The form

const stays = "Only the start has changed, so the approval will stay."
const clears = "Saving a change here clears the approval."

fn shown(tab: BrowserTab, selector: Str) -> Text { tab.texts(css(selector)).join(" | ") }
fn effect(tab: BrowserTab) -> Text { shown(tab, "form .advice") }

test "the form says what saving would do to the approval, as it's typed" {
  play(() => {
    School { director, ana, .. } = approved_school()
    tab = director.open_tab("/avenue")
    expect effect(tab) == ""
    tab.type("Start time", "22:20")
    tab.type("Time limit (min)", "54")
    expect effect(tab) == clears
    tab.type("Time limit (min)", "53")
    expect effect(tab) == stays
    tab.type("Start time", "22:00")
    expect effect(tab) == ""
    tab.click("Save")
    expect tab.is_visible("Saved") and new_lines(ana).is_empty() and is_approved(ana)
  })
}

test "the form warns just when saving clears the approval" {
  (fields, is_change) = each<([(Str, Str)], Bool)>(
    ([("Time limit (min)", "54")], true),
    ([("Time to spare (min)", "1")], true),
    ([("Avenue length (m)", "701")], true),
    ([("Drummers' bay (m)", "499")], true),
    ([("Comfortable pace (m/min)", "31")], true),
    ([("Booth 2 (m)", "601")], true),
    ([("Booth 1 (m)", "600"), ("Booth 2 (m)", "500")], false),
  )

  is_late = each(false, true)
  play(() => {
    School { director, ana, .. } = approved_school()
    tab = director.open_tab("/avenue")
    if is_late { tab.type("Start time", "22:20") }
    for (field, typed) in fields { tab.type(field, typed) }
    expect effect(tab) == if is_change { clears } else if is_late { stays } else { "" }
    tab.click("Save")
    expect is_approved(ana) == not is_change and effect(tab) == ""
  })
}

test "the form says neither about a save that would be refused" {
  (field, typed) = each(
    ("Time limit (min)", ""),
    ("Drummers' bay (m)", "700"),
    ("Time to spare (min)", "50"),  // The halts take the other 3 minutes.
  )

  play(() => {
    School { director, ana, .. } = approved_school()
    tab = director.open_tab("/avenue")
    tab.type("Start time", "22:20")
    tab.type(field, typed)
    expect effect(tab) == ""
    tab.click("Save")
    expect is_approved(ana) and new_lines(ana).is_empty()
  })
}

test "the form doesn't promise to keep an approval that has gone" {
  play(() => {
    School { director, ana, baianas, .. } = approved_school()
    tab = director.open_tab("/avenue")
    tab.type("Start time", "22:20")
    set_performance(ana, baianas, 31)
    expect becomes_true(15s, () => effect(tab) == "")
    tab.click("Save")
    expect ana.send(Server.overview.get()).course == late and not is_approved(ana)
  })
}

test "a start that's typed while another director changes the limit keeps their new approval" {
  play(() => {
    (School { director, .. }, (eva, _)) = (approved_school(), invited("eva", :director))
    tab = director.open_tab("/avenue")
    tab.type("Start time", "22:20")
    change_course(eva, Course { ..on_time, limit_minutes: 54 })
    approve_as(eva)
    expect becomes_true(15s, () => tab.value("Time limit (min)") == "54" and effect(tab) == stays)
    tab.click("Save")  // The first press only points out her change.
    tab.click("Save")
    parade = eva.send(Server.overview.get())
    expect parade.course == Course { ..late, limit_minutes: 54 } and parade.approved?.by == "eva"
  })
}
