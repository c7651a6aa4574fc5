// What leaders are told about the drummers' stop, compared with answers worked out by hand.
import test_tabs { css }
import server/scenarios
import ../share/course { Course }
import ../share/sections { dancers }
import ./directing
import ./helpers/requests { change_course }
import ./helpers/schools { School, approved_school, small_school, stop_course }
import ./helpers/screens { shown }
import ./lineup
import ./main { play }

with scenarios, test_tabs

test "each section is told what the drummers' stop asks of it" {
  play(() => {
    School { director, ana, bateria, eagle, veterans, .. } = small_school()
    director.send(Server.directing.set_rejoin(:behind(eagle)))
    tab = ana.open_tab("/sections/{bateria}")
    expect shown(tab, ".times dd")
      == "40 m | 191 drummers in 20 rows of 10 | 22:01 | after 1 min | 22:46 | after 46 min"
    expect tab.is_visible("Step into the bay at 22:26, and rejoin behind Eagle at 22:34.")
    expect not tab.is_visible("Save") and not tab.is_visible("Remove section")
    tab.visit("/sections/{eagle}")
    expect shown(tab, ".times dd") == "60 m | Float | 22:08 | after 8 min | 22:44 | after 44 min"
    expect tab.is_visible("From 22:26 to 22:34, speed up to 25.0 m/min to close the drummers' gap.")
    tab.visit("/sections/{veterans}")
    expect tab.count(css(".advice")) == 0
  })
}

test "the drummers' stop is told to the second" {
  play(() => {
    School { director, ana, bateria, eagle, .. } = small_school()
    director.send(Server.directing.set_rejoin(:behind(eagle)))

    // They get there after 538 m, and 160 m go by. Each meter takes 3 seconds.
    change_course(director, Course { limit_minutes: 50, bay_meters: 518 })
    tab = ana.open_tab("/sections/{bateria}")
    expect tab.is_visible("Step into the bay at 22:26:54, and rejoin behind Eagle at 22:34:54.")
    tab.visit("/sections/{eagle}")
    expect tab.has_text(css(".advice"), "From 22:26:54 to 22:34:54, speed up to 25.0 m/min")
  })
}

test "drummers who are last don't stop, until a section is added behind them" {
  play(() => {
    School { director, ana, bateria, .. } = approved_school()
    director.send(Server.directing.set_rejoin(:last))
    director.send(Server.directing.move(bateria, none))
    tab = ana.open_tab("/")
    expect tab.is_visible("No stop")
    expect shown(tab, "td .finishes") == "22:37 | 22:43 | 22:47 | 22:51 | 22:53"

    children = ana.send(Server.lineup.add(dancers("Children", 100)))
    tab.reload()
    expect tab.is_visible("20.4 m/min")
    tab.visit("/sections/{bateria}")
    expect tab.is_visible("Step into the bay at 22:38:16, and rejoin behind Children at 22:40:15.")
    expect tab.texts(css(".times dd")).last() == "after 53 min"
    tab.visit("/sections/{children}")
    expect tab.has_text(css(".advice"), "speed up to 61.2 m/min")
    expect tab.texts(css(".times dd")).last() == "after 51 min 3 s"
  })
}

test "sections that haven't entered yet close the gap too, if the bay is near the start" {
  play(() => {
    School { director, ana, baianas, eagle, .. } = approved_school()
    change_course(director, Course { ..stop_course, bay_meters: 10 })
    entry_time = ".times > div:nth-child(2) dd:last-child"
    tab = ana.open_tab("/sections/{eagle}")
    expect shown(tab, entry_time) == "after 6 min 42 s"
    tab.visit("/sections/{baianas}")
    expect shown(tab, entry_time) == "after 2 min 42 s"
    expect shown(tab, ".advice")
      == "From 22:01:30 to 22:09:30, speed up to 25.0 m/min to close the drummers' gap."

    tab.visit("/")
    expect shown(tab, ".halts strong")
      == "22:26 to 22:26:30 | 22:31:30 to 22:32 | 22:35 to 22:36 | 22:41 to 22:42"
    expect shown(tab, ".finishes + small") == "38 min | 49 min | 44 min | 47 min | 53 min"
  })
}
