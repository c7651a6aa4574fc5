import calls { Edit }
import json
import test_tabs { BrowserTab, css }
import server/scenarios { TestClient }
import ../share/course { Course }
import ./directing
import ./helpers/requests { approve_as, change_course, is_approved, latest_change, set_performance }
import ./helpers/schools { School, small_course, small_school }
import ./main { play }
import ./overview

with scenarios, test_tabs

test "the director tries a shorter avenue and less time, and then saves them" {
  play(() => {
    School { director, ana, .. } = small_school()
    director.send(Server.directing.set_rejoin(:last))
    tab = director.open_tab("/avenue")
    tab.type("Avenue length (m)", "600")
    tab.type("Drummers' bay (m)", "280")
    tab.type("Comfortable pace (m/min)", "35")
    tab.type("Start time", "23:45")
    tab.type("Time limit (min)", "35")
    tab.type("Time to spare (min)", "5")
    expected: List<Text> = [
      "300 m", "919 people in 5 sections", "30.0 m/min", "900 m to walk in 30 min",
      "0 min", "There are no booths", "30 min", "Of the 30 min planned",
      "23:55–00:03", "Rejoin behind Veterans", "00:15", "Time runs out at 00:20",
    ]

    expect tab.texts(css(".totals dd")) == expected and tab.count(css(".too-fast")) == 0
    expect ana.open_tab("/").is_visible("20.0 m/min")
    tab.click("Save")
    expect ana.open_tab("/").texts(css(".totals dd")) == expected
  })
}

test "a bay that isn't on the avenue, or no time to parade in, is refused" {
  (field, typed, message) = each(
    ("Drummers' bay (m)", "700", "The bay has to be between the start and the finish."),
    ("Time to spare (min)", "52", "The time to spare has to be less than the time limit."),
  )

  play(() => {
    tab = small_school().director.open_tab("/avenue")
    tab.type(field, typed)
    tab.click("Save")
    expect tab.has_text(css("form"), message) and not tab.is_visible("Saved")
  })
}

// ## Booths

fn add_booths(tab: BrowserTab, places: [Str]) {
  for place in places {
    tab.click("Add a booth")
    tab.type("Booth {tab.count(css(".place"))} (m)", place)
  }
}

fn saved_booths(client: TestClient) -> List<Int> {
  client.send(Server.overview.get()).course.booths.map(booth => Int(booth))
}

test "booths are entered in any order, and only a real change clears the approval" {
  play(() => {
    School { director, ana, .. } = small_school()
    tab = director.open_tab("/avenue")
    add_booths(tab, ["699", "1", "600", "200"])
    tab.click("Save")
    expect saved_booths(ana) == [1, 200, 600, 699] and tab.value("Booth 1 (m)") == "1"
    expect latest_change(ana) == "put the judges at 1 m, 200 m, 600 m and 699 m"

    approve_as(director)
    tab.reload()
    tab.type("Booth 2 (m)", "600")
    tab.type("Booth 3 (m)", "200")
    tab.click("Save")
    expect is_approved(ana) and latest_change(ana) == "approved the parade"

    tab.type("Booth 3 (m)", "601")
    expect tab.is_visible("Saving a change here clears the approval.")
    tab.click("Save")
    expect saved_booths(ana) == [1, 200, 601, 699] and not is_approved(ana)

    tab.double_click("Remove booth 2")
    tab.click("Save")
    expect saved_booths(ana) == [1, 601, 699]
    change_course(director, Course {})
    expect latest_change(ana) == "changed the avenue or the clock, and took out the judges' booths"
  })
}

test "the figures follow the booths as they're typed" {
  play(() => {
    School { director, opening, .. } = small_school()
    set_performance(director, opening, 300)
    tab = director.open_tab("/avenue")
    add_booths(tab, ["600"])
    expect tab.texts(css(".totals dd"))[2..7]
      == ["22.3 m/min", "1,000 m to walk in 45 min", "5 min", "Judges at 600 m", "45 min"]
    add_booths(tab, ["200"])
    expect tab.texts(css(".totals dd"))[2..7] == [
      "25.0 m/min",
      "1,000 m to walk in 40 min",
      "10 min",
      "Judges at 200 m and 600 m",
      "40 min",
    ]
    expect saved_booths(director).is_empty()
  })
}

test "the form refuses a booth that's off the avenue, off a whole meter or on another" {
  outside = "A booth has to be between the start and the finish."
  (avenue, places, message) = each<(Str, [Str], Str)>(
    ("700", ["0"], outside),
    ("700", ["700"], outside),
    ("600", ["600"], outside),
    ("700", ["350.5"], "whole number"),
    ("700", ["350", "200", "350"], "Two booths can't share a place."),
  )

  play(() => {
    School { director, .. } = small_school()
    tab = director.open_tab("/avenue")
    add_booths(tab, places)
    tab.type("Avenue length (m)", avenue)
    tab.click("Save")
    expect tab.has_text(css("form"), message) and saved_booths(director).is_empty()
  })
}

test "the form has room for six booths, and no more" {
  play(() => {
    School { director, .. } = small_school()
    tab = director.open_tab("/avenue")
    add_booths(tab, ["1", "2", "3", "4", "5", "6"])
    expect tab.is_disabled("Add a booth")
    tab.click("Save")
    expect saved_booths(director) == [1, 2, 3, 4, 5, 6]
  })
}

test "the server refuses those booths too, and any from a leader" {
  play(() => {
    School { director, ana, bia, .. } = small_school()
    change_course(director, Course { booths: [600] })
    for (avenue, booths) in [
      (700, "0"), (700, "700"), (700, "350.5"), (700, "350,200,350"), (700, "1,2,3,4,5,6,7"),
      (600, "600"),
    ] {
      expect post_booths(director, avenue, booths) == 400
    }

    expect [ana, bia].map(leader => post_booths(leader, 700, "1,699")) == [403, 403]
    expect saved_booths(ana) == [600]
    expect post_booths(director, 700, "1,699") == 200 and saved_booths(ana) == [1, 699]
  })
}

// A Course can't hold most of these, so this writes the request out.
fn post_booths(client: TestClient, avenue: Int, booths: Str) -> Int {
  edit_text =
    json.encode(Edit.of(Course { booths: [600] }, Course { avenue_meters: 4_321, booths: [1_234] }))
  body = edit_text.replace("4321", "{avenue}").replace("1234", booths)
  client.post("/_calls/directing/set_course", "\{\"course\":{body}}").status()
}

test "a director is asked before saving over another's booths" {
  play(() => {
    School { director, .. } = small_school()
    tab = director.open_tab("/avenue")
    add_booths(tab, ["200"])
    change_course(director, Course { ..small_course, booths: [300, 400] })
    tab.click("Save")
    expect saved_booths(director) == [300, 400]
    tab.click("Keep mine")
    tab.click("Save")
    expect saved_booths(director) == [200]
  })
}
