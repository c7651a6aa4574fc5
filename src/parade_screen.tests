import test_tabs { css }
import time { TimeOfDay }
import server/scenarios { becomes_true }
import ../share/course { Course }
import ../share/sections { Section, dancers }
import ./directing
import ./helpers/accounts { id_of, invited, signed_in }
import ./helpers/requests { change_course, change_to, latest_change }
import ./helpers/schools { School, approved_school, small_school }
import ./helpers/screens { shown }
import ./lineup
import ./main { play }
import ./people
import ./sample

with scenarios, test_tabs

test "the totals and the timetable count the drummers once, where they rejoin" {
  play(() => {
    School { director, ana, eagle, .. } = small_school()
    director.send(Server.directing.set_rejoin(:behind(eagle)))
    tab = ana.open_tab("/")
    expect tab.texts(css(".totals dd")) == [
      "300 m", "919 people in 5 sections", "20.0 m/min", "1,000 m to walk in 50 min",
      "0 min", "There are no booths", "50 min", "Of the 50 min planned",
      "22:26–22:34", "Rejoin behind Eagle", "22:50", "Time runs out at 22:52",
    ]
    expect shown(tab, "td a") == "Opening | Bateria | Baianas | Eagle | Veterans"
    expect shown(tab, "td .leader") == "Director | bia | ana | bia | ana"
    expect shown(tab, "td .length") == "20 m | 40 m | 100 m | 60 m | 80 m"
    expect shown(tab, "td .enters") == "22:00 | 22:01 | 22:03 | 22:08 | 22:11"
    expect shown(tab, "td .finishes") == "22:36 | 22:46 | 22:41 | 22:44 | 22:50"
    expect shown(tab, ".finishes + small") == "36 min | 46 min | 41 min | 44 min | 50 min"
    expect tab.count(css(".too-fast")) == 0
  })
}

test "a leader's own times follow another leader's change" {
  play(() => {
    School { ana, bia, baianas, .. } = small_school()
    tab = bia.open_tab("/")
    expect shown(tab, ".own h3") == "Bateria | Eagle"
    finishes = ".own .times > div:last-child dd"
    expect shown(tab, finishes) == "22:38 | after 38 min | 22:46 | after 46 min"

    // The Baianas grow to 300 m, so each meter takes 2.5 seconds.
    change_to(ana, baianas, dancers("Baianas", 1_500))
    expect becomes_true(
      15s,
      () => shown(tab, finishes) == "22:31 | after 31 min 40 s | 22:46 | after 46 min 40 s",
    )
  })
}

test "the timetable sorts by finishing time across midnight" {
  play(() => {
    School { director, .. } = small_school()
    change_course(director, Course { limit_minutes: 50, start: TimeOfDay.of(23, 18, 0) else never })
    director.send(Server.directing.set_rejoin(:last))
    tab = director.open_tab("/")
    tab.click("Finishes")
    expect shown(tab, "td a") == "Opening | Baianas | Eagle | Veterans | Bateria"
    expect shown(tab, "td .finishes") == "23:54 | 23:59 | 00:02 | 00:06 | 00:08"
  })
}

test "the timetable sorts by length, with a section that has lost its leader" {
  play(() => {
    School { director, ana, eagle, .. } = approved_school()
    director.send(Server.people.invite("Cy", "cy@example.com", :leader))
    director.send(Server.directing.hand_over(eagle, id_of(director, "cy")))
    office = director.open_tab("/people")
    office.click("Change cy@example.com")
    office.click("Withdraw invitation")

    tab = ana.open_tab("/")
    tab.click("Length")
    expect shown(tab, "td a") == "Opening | Bateria | Eagle | Veterans | Baianas"
    expect shown(tab, "td .leader") == "Director | bia | Nobody yet | ana | ana"
    expect tab.is_visible("Approved")
  })
}

test "the timetable lists the largest parade whole, and can be searched" {
  play(() => {
    (ana, _) = invited("ana")
    for number in 1..=100 {
      _ = ana.send(Server.lineup.add(dancers("Wing {number}", 80)))
    }

    tab = ana.open_tab("/")
    expect tab.count(css("td a")) == 100
    tab.type(css(".timetable input"), "wing 73")
    expect becomes_true(5s, () => shown(tab, "td a") == "Wing 73")
  })
}

test "the timetable and the order show who performs, and for how long" {
  play(() => {
    director = signed_in("director")
    director.send(Server.sample.load())
    _ = director.send(Server.lineup.add(Section { ..dancers("Coda", 80), performance: 300 }))
    expect latest_change(director) == "added Coda (16 m), which performs for 300 s"
    tab = director.open_tab(each("/", "/order"))
    expect shown(tab, ".section-label:has(.performs) .swatch") == "1 | 2 | 20"
    expect shown(tab, ".performs") == "Performs for 75 s | Performs for 45 s | Performs for 300 s"
  })
}
