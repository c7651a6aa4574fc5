// What leaders are told about the drummers' stop, compared with answers worked out by hand.
import test_tabs { css }
import server/scenarios
import ../share/course { Course }
import ./directing
import ./helpers/requests { change_course }
import ./helpers/schools { School, small_school }
import ./helpers/screens { shown }
import ./main { play }

with scenarios, test_tabs

test "each section is told what the drummers' stop asks of it" {
  play(() => {
    School { director, ana, bateria, eagle, veterans, .. } = small_school()
    director.send(Server.directing.set_rejoin(:behind(eagle)))
    tab = ana.open_tab("/sections/{bateria}")
    expect shown(tab, ".times dd")
      == "40 m | 191 drummers in 20 rows of 10 | 22:01 | after 1 min | 22:46 | after 46 min"
    expect tab.is_visible("Step into the bay at 22:26, and rejoin behind Eagle at 22:34.")
    expect not tab.is_visible("Save") and not tab.is_visible("Remove section")
    tab.visit("/sections/{eagle}")
    expect shown(tab, ".times dd") == "60 m | Float | 22:08 | after 8 min | 22:44 | after 44 min"
    expect tab.is_visible("From 22:26 to 22:34, speed up to 25.0 m/min to close the drummers' gap.")
    tab.visit("/sections/{veterans}")
    expect tab.count(css(".advice")) == 0
  })
}

test "the drummers' stop is told to the second" {
  play(() => {
    School { director, ana, bateria, eagle, .. } = small_school()
    director.send(Server.directing.set_rejoin(:behind(eagle)))

    // They get there after 538 m, and 160 m go by. Each meter takes 3 seconds.
    change_course(director, Course { limit_minutes: 50, bay_meters: 518 })
    tab = ana.open_tab("/sections/{bateria}")
    expect tab.is_visible("Step into the bay at 22:26:54, and rejoin behind Eagle at 22:34:54.")
    tab.visit("/sections/{eagle}")
    expect tab.has_text(css(".advice"), "From 22:26:54 to 22:34:54, speed up to 25.0 m/min")
  })
}
