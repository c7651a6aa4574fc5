// Moving the start, on the night, of a parade that has been approved.
import calls { Edit }
import tasks
import test_tabs { BrowserTab, css }
import time { TimeOfDay }
import server/scenarios { becomes_true, kill, start, wait }
import ../share/course { Course }
import ../share/sections { Section }
import ./approval
import ./directing
import ./helpers/accounts { invited }
import ./helpers/requests {
  approve_as, change_course, is_approved, new_lines, saved_section, seen_revision, set_performance,
}
import ./helpers/schools { School, approved_school, school_with_stop, starting_at, stop_course }
import ./helpers/screens { shown }
import ./lineup
import ./main { play }
import ./overview

with scenarios, test_tabs

const late = starting_at("22:20")

test "the history gives the old and new times, and nothing for a save with no change" {
  play(() => {
    School { director, ana, .. } = approved_school()
    for course in [stop_course, late, late] { change_course(director, course) }
    expect new_lines(ana) == [("moved the start from 22:00 to 22:20", false)]
  })
}

test "a new start with any other change clears the approval, in one line that has both times" {
  the_rest = ", and changed the avenue or the clock"
  (course, ending) = each<(Course, Str)>(
    (Course { ..late, limit_minutes: 54 }, the_rest),
    (Course { ..late, spare_minutes: 1 }, the_rest),
    (Course { ..late, avenue_meters: 701 }, the_rest),
    (Course { ..late, bay_meters: 499 }, the_rest),
    (Course { ..late, comfortable_pace: 31 }, the_rest),
    (Course { ..late, booths: [500, 601] }, ", and put the judges at 500 m and 601 m"),
    (
      Course { ..late, avenue_meters: 550, booths: [500] },  // An old booth is past the new finish.
      ", changed the avenue or the clock, and put the judges at 500 m",
    ),
    (
      Course { ..late, limit_minutes: 54, booths: [] },
      ", changed the avenue or the clock, and took out the judges' booths",
    ),
  )

  play(() => {
    School { director, ana, .. } = approved_school()
    change_course(director, course)
    parade = ana.send(Server.overview.get())
    expect parade.course == course and parade.approved is none
    expect new_lines(ana) == [("moved the start from 22:00 to 22:20{ending}", true)]
  })
}

test "a leader can't move the start" {
  play(() => {
    School { ana, .. } = approved_school()
    before = ana.send(Server.overview.get())
    expect change_course(ana, late) fails e and e.kind is :forbidden
    expect ana.send(Server.overview.get()) == before and new_lines(ana).is_empty()
  })
}

test "the approval keeps its director and its time, whoever moves the start" {
  play(() => {
    (School { ana, .. }, (eva, _)) = (approved_school(), invited("eva", :director))
    given = ana.send(Server.overview.get()).approved
    expect given?.by == "Director"
    wait(10m)
    change_course(eva, Course { ..late, booths: [600, 500] })
    kill()
    start([])
    parade = ana.send(Server.overview.get())
    expect parade.course == late and parade.approved == given
    expect new_lines(ana) == [("moved the start from 22:00 to 22:20", false)]
  })
}

test "moving the start back doesn't bring back an approval" {
  play(() => {
    School { director, ana, baianas, .. } = approved_school()
    change_course(director, late)
    set_performance(ana, baianas, 31)
    expect not is_approved(ana)
    change_course(director, stop_course)
    expect not is_approved(ana)
    expect new_lines(ana).map(((_, cleared)) => cleared) == [false, true, false]
  })
}

test "a director who hasn't seen the new start has to look again before approving" {
  play(() => {
    (School { director, .. }, (eva, _)) = (school_with_stop(), invited("eva", :director))
    seen = seen_revision(eva)
    change_course(director, late)
    expect eva.send(Server.approval.approve(seen)) fails e and e.code == "changed_elsewhere"
    expect not is_approved(eva)
    approve_as(eva)
    expect is_approved(eva)
  })
}

test "a new start doesn't save an approval that someone else is clearing just then" {
  is_withdrawn = each(false, true)
  play(() => {
    (School { director, ana, baianas, .. }, (eva, _)) =
      (approved_school(), invited("eva", :director))
    section = saved_section(ana, baianas)
    longer = Server.lineup.change(baianas, Edit.of(section, Section { ..section, performance: 31 }))
    withdrawal = Server.approval.withdraw(seen_revision(eva))
    simulate(only: [], () => {
      statuses = tasks.map_index(2, i => if i == 0 {
        director.post_call(Server.directing.set_course(Edit.of(stop_course, late))).status()
      } else if is_withdrawn {
        eva.post_call(withdrawal).status()
      } else {
        ana.post_call(longer).status()
      })

      // A withdrawal that comes second is from an older screen.
      is_refused = is_withdrawn and statuses[1] == 400
      expect statuses == [200, if is_refused { 400 } else { 200 }]
      expect ana.send(Server.overview.get()).course == late and is_approved(ana) == is_refused
    })
  })
}

// ## The form

const stays = "Only the start has changed, so the approval will stay."
const clears = "Saving a change here clears the approval."

fn effect(tab: BrowserTab) -> Text { shown(tab, "form .advice") }

test "the form says what saving would do to the approval, as it's typed" {
  play(() => {
    School { director, ana, .. } = approved_school()
    tab = director.open_tab("/avenue")
    expect effect(tab) == ""
    tab.type("Start time", "22:20")
    tab.type("Time limit (min)", "54")
    expect effect(tab) == clears
    tab.type("Time limit (min)", "53")
    expect effect(tab) == stays
    tab.type("Start time", "22:00")
    expect effect(tab) == ""
    tab.click("Save")
    expect tab.is_visible("Saved") and new_lines(ana).is_empty() and is_approved(ana)
  })
}

test "the form warns just when saving clears the approval" {
  (fields, is_change) = each<([(Str, Str)], Bool)>(
    ([("Time limit (min)", "54")], true),
    ([("Time to spare (min)", "1")], true),
    ([("Avenue length (m)", "701")], true),
    ([("Drummers' bay (m)", "499")], true),
    ([("Comfortable pace (m/min)", "31")], true),
    ([("Booth 2 (m)", "601")], true),
    ([("Booth 1 (m)", "600"), ("Booth 2 (m)", "500")], false),
  )

  is_late = each(false, true)
  play(() => {
    School { director, ana, .. } = approved_school()
    tab = director.open_tab("/avenue")
    if is_late { tab.type("Start time", "22:20") }
    for (field, typed) in fields { tab.type(field, typed) }
    expect effect(tab) == if is_change { clears } else if is_late { stays } else { "" }
    tab.click("Save")
    expect is_approved(ana) == not is_change and effect(tab) == ""
  })
}

test "the form says neither about a save that would be refused" {
  (field, typed) = each(
    ("Time limit (min)", ""),
    ("Drummers' bay (m)", "700"),
    ("Time to spare (min)", "50"),  // The halts take the other 3 minutes.
  )

  play(() => {
    School { director, ana, .. } = approved_school()
    tab = director.open_tab("/avenue")
    tab.type("Start time", "22:20")
    tab.type(field, typed)
    expect effect(tab) == ""
    tab.click("Save")
    expect is_approved(ana) and new_lines(ana).is_empty()
  })
}

test "the form doesn't promise to keep an approval that has gone" {
  play(() => {
    School { director, ana, baianas, .. } = approved_school()
    tab = director.open_tab("/avenue")
    tab.type("Start time", "22:20")
    set_performance(ana, baianas, 31)
    expect becomes_true(15s, () => effect(tab) == "")
    tab.click("Save")
    expect ana.send(Server.overview.get()).course == late and not is_approved(ana)
  })
}

test "a start that's typed while another director changes the limit keeps their new approval" {
  play(() => {
    (School { director, .. }, (eva, _)) = (approved_school(), invited("eva", :director))
    tab = director.open_tab("/avenue")
    tab.type("Start time", "22:20")
    change_course(eva, Course { ..stop_course, limit_minutes: 54 })
    approve_as(eva)
    expect becomes_true(15s, () => tab.value("Time limit (min)") == "54" and effect(tab) == stays)
    tab.click("Save")  // The first press only points out her change.
    tab.click("Save")
    parade = eva.send(Server.overview.get())
    expect parade.course == Course { ..late, limit_minutes: 54 } and parade.approved?.by == "eva"
  })
}

// ## The screens

test "a leader whose screen is open gets the new times, and still reads that they're approved" {
  play(() => {
    School { director, ana, .. } = approved_school()
    (phone, office) = (ana.open_tab("/"), director.open_tab("/avenue"))
    approval = shown(phone, ".approval p")
    wait(10m)
    office.type("Start time", "22:20")
    expect effect(office) == stays
    office.click("Save")
    expect becomes_true(15s, () => phone.is_visible("22:46–22:56"))
    expect shown(phone, ".approval p") == approval and approval.starts_with("Approved by Director")
    expect phone.is_visible("20.0 m/min")
    expect shown(phone, "tbody tr:last-child :is(a, .finishes, .finishes + small)")
      == "Veterans | 23:13 | 53 min"
    expect shown(phone, ".own .card:first-child :is(h3, .booth-times dd)")
      == "Baianas | Front arrives 22:48:36 | Performs 22:48:36 to 22:49:06 | Front arrives 22:53:06 | Performs 22:53:06 to 22:53:36"

    phone.visit("/changes")
    expect phone.texts(css(".list p"))[..2]
      == ["Director moved the start from 22:00 to 22:20.", "Director approved the parade."]
    expect phone.count(css(".list .badge")) == 0
  })
}

test "the start moves so that the parade runs past midnight, and then earlier" {
  play(() => {
    School { director, ana, .. } = approved_school()
    tab = ana.open_tab("/")
    change_course(director, starting_at("23:35"))
    expect becomes_true(15s, () => tab.texts(css(".halts strong")).first() == "00:01 to 00:02")
    expect shown(tab, "tbody a") == "Opening | Bateria | Baianas | Eagle | Veterans"
    expect shown(tab, ".finishes") == "00:13 | 00:24 | 00:19 | 00:22 | 00:28"
    expect tab.is_visible("Approved")

    change_course(director, starting_at("21:50"))
    expect becomes_true(15s, () => tab.texts(css(".finishes")).last() == "22:43")
    expect tab.is_visible("Approved")
    expect new_lines(ana) == [
      ("moved the start from 22:00 to 23:35", false),
      ("moved the start from 23:35 to 21:50", false),
    ]
  })
}

// Moves each time such as 22:48 or 22:48:36 on by some minutes. The approval's own time is
// written as 9:00 AM, so it's left alone.
fn with_later_times(text: Str, minutes: Int) -> Text {
  var bytes = Text(text).into_bytes()
  for at in 1..bytes.size - 4 {
    if bytes[at + 2] != ':' or bytes[at - 1] == ':' { continue }
    was = TimeOfDay.parse(bytes[at..at + 5]) else continue
    total = (was.hour * 60 + was.minute + minutes) % (24 * 60)
    for offset, byte in "{(total / 60).zero_pad(2)}:{(total % 60).zero_pad(2)}".bytes {
      bytes[at + offset] = byte
    }
  }

  bytes.utf8_lossy()
}

test "on every open screen, each clock time moves by the same amount and nothing else changes" {
  play(() => {
    School { director, ana, bia, bateria, baianas, .. } = approved_school()
    tabs = [
      ana.open_tab("/"),
      ana.open_tab("/sections/{baianas}"),
      bia.open_tab("/sections/{bateria}"),
      director.open_tab("/order"),
      director.open_tab("/avenue"),
    ]

    tabs[0].type("Minute", "26")  // This is in a halt, whose end is shown.
    before = tabs.map(tab => shown(tab, "main"))
    for minutes in [1, 95, 120, 12 * 60, 24 * 60 - 1] {
      change_course(director, Course { ..stop_course, start: stop_course.start.plus(1m * minutes) })
      wait(15s)
      for index, tab in tabs {
        after = shown(tab, "main")
        expect after != before[index] and after == with_later_times(before[index], minutes)
      }
    }
  })
}
