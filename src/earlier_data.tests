// Scenes that start on the files in earlier_data/, which an earlier release saved. Everyone's
// password is the usual one.
//
// Ana, whose name ends in U+202E, added an 18 m float called "Carro" and U+202E, made it 51 m and
// removed it. The director then loaded the sample, put the bay at 699 m and approved.
import test_tabs { BrowserTab, css }
import server/scenarios { wait }
import ../share/course { Course }
import ../share/sections { Section }
import ./helpers/accounts { signed_in }
import ./helpers/requests {
  change_course, change_to, is_approved, refusal_to_approve, set_performance,
}
import ./main { play_on }
import ./overview

with scenarios, test_tabs

const state_0: [u8] = embed "earlier_data/state.0"
const state_1: [u8] = embed "earlier_data/state.1"
const state_end: [u8] = embed "earlier_data/state.end"

fn play_on_earlier_data(scene: fn()) {
  play_on(
    [("data/state.0", state_0), ("data/state.1", state_1), ("data/state.end", state_end)],
    () => {
      wait(48h)  // Scenes number their requests alike, so these could pass for repeats of those.
      scene()
    },
  )
}

test "a mark that was saved in a name doesn't turn the history's figures around" {
  play_on_earlier_data(() => {
    expect signed_in("ana").open_tab("/changes").texts(css(".list p"))[3..] == [
      "Ana removed Carro (51 m).",
      "Ana changed Carro from 18 m to 51 m.",
      "Ana added Carro (18 m).",
    ]
    expect signed_in("director").open_tab("/changes").texts(css(".list p")).last()
      == "Ana (ana@example.com) added Carro (18 m)."
  })
}

test "an approval from before the limit on pace stays until it's withdrawn" {
  play_on_earlier_data(() => {
    director = signed_in("director")
    first = director.send(Server.overview.get()).lineup[0]
    change_to(director, first.id, Section { ..first.section, name: "Abertura" })
    expect refusal_to_approve(director) is some(reason) and reason.contains("840.4 m/min")
    tab = director.open_tab("/")
    expect tab.is_visible("Approved")

    tab.click("Withdraw approval")
    expect tab.is_visible("Not approved")
    expect refusal_to_approve(director) is some(again) and again.contains("840.4 m/min")
    change_course(director, Course { bay_meters: 690 })
    expect refusal_to_approve(director) is some(nearly) and nearly.contains("100.6 m/min")
    change_course(director, Course { bay_meters: 689 })
    expect refusal_to_approve(director) is none
    expect director.open_tab("/").has_text(css(".too-fast"), "93.1 m/min")
  })
}

test "an earlier release's approval outlasts a new start, though it couldn't be given now" {
  play_on_earlier_data(() => {
    director = signed_in("director")
    before = director.send(Server.overview.get())
    course = Course { ..before.course, start: before.course.start.plus(20m) }
    change_course(director, course)
    after = director.send(Server.overview.get())
    expect after.course == course
      and after.approved is not none
      and after.approved == before.approved
  })
}

// The release before booths showed these for the same files.
fn expect_earlier_times(tab: BrowserTab) {
  for figure in ["18.4 m/min", "1,467.8 m to walk in 80 min", "22:51–23:12"] {
    expect tab.is_visible(figure)
  }

  expect tab.texts(css("td .enters")) == [
    "22:00", "22:01", "22:02", "22:05", "22:08", "22:10", "22:13", "22:15", "22:17", "22:19",
    "22:22", "22:24", "22:26", "22:28", "22:31", "22:34", "22:36", "22:39", "22:40",
  ]
  expect tab.texts(css(".finishes + small")) == [
    "39 min 48 s", "40 min 53 s", "43 min 53 s", "46 min 23 s", "48 min 41 s", "51 min 37 s",
    "75 min 6 s", "53 min 24 s", "55 min 18 s", "57 min 55 s", "60 min 39 s", "61 min 59 s",
    "64 min 10 s", "66 min 53 s", "69 min 43 s", "72 min 40 s", "77 min 33 s", "78 min 39 s",
    "80 min",
  ]
}

test "a parade from before booths opens as it was, and a performance clears its approval" {
  play_on_earlier_data(() => {
    director = signed_in("director")
    parade = director.send(Server.overview.get())
    expect parade.approved is not none and parade.course.booths.is_empty()
    expect parade.lineup.all(entry => entry.section.performance == 0)
    expect_earlier_times(director.open_tab("/"))

    set_performance(director, parade.lineup[0].id, 30)
    expect not is_approved(director)
    expect_earlier_times(director.open_tab("/"))
  })
}
