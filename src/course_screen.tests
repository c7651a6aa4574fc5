import test_tabs { css }
import server/scenarios
import ./directing { School, small_school }
import ./main { play }

with scenarios, test_tabs

test "the director tries a shorter avenue and less time, and then saves them" {
  play(() => {
    School { director, ana, .. } = small_school()
    director.send(Server.directing.set_rejoin(:last))
    tab = director.open_tab("/avenue")
    tab.type("Avenue length (m)", "600")
    tab.type("Drummers' bay (m)", "280")
    tab.type("Comfortable pace (m/min)", "35")
    tab.type("Start time", "23:45")
    tab.type("Time limit (min)", "35")
    tab.type("Time to spare (min)", "5")
    expected: List<Text> = [
      "300 m", "919 people in 5 sections", "30.0 m/min", "900 m to walk in 30 min",
      "23:55–00:03", "Rejoin behind Veterans", "00:15", "Time runs out at 00:20",
    ]

    expect tab.texts(css(".totals dd")) == expected and tab.count(css(".too-fast")) == 0
    expect ana.open_tab("/").is_visible("20.0 m/min")
    tab.click("Save")
    expect ana.open_tab("/").texts(css(".totals dd")) == expected
  })
}

test "a bay that isn't on the avenue, or no time to parade in, is refused" {
  (field, typed, message) = each(
    ("Drummers' bay (m)", "700", "The bay has to be between the start and the finish."),
    ("Time to spare (min)", "52", "The time to spare has to be less than the time limit."),
  )

  play(() => {
    tab = small_school().director.open_tab("/avenue")
    tab.type(field, typed)
    tab.click("Save")
    expect tab.has_text(css("form"), message) and not tab.is_visible("Saved")
  })
}
