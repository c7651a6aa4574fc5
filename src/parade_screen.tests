import test_tabs { BrowserTab, css }
import time { TimeOfDay }
import server/scenarios { becomes_true, wait }
import ../share/course { Course, LimitMinutes, MetersAMinute }
import ../share/sections { Section, dancers }
import ./directing
import ./helpers/accounts { invited, signed_in }
import ./helpers/requests { approve_as, change_course, change_to, latest_change }
import ./helpers/schools { School, approved_school, small_school }
import ./helpers/screens { shown }
import ./lineup
import ./main { play }
import ./sample

with scenarios, test_tabs

test "the totals and the timetable count the drummers once, where they rejoin" {
  play(() => {
    School { director, ana, eagle, .. } = small_school()
    director.send(Server.directing.set_rejoin(:behind(eagle)))
    tab = ana.open_tab("/")
    expect tab.texts(css(".totals dd")) == [
      "300 m", "919 people in 5 sections", "20.0 m/min", "1,000 m to walk in 50 min",
      "0 min", "There are no booths", "50 min", "Of the 50 min planned",
      "22:26–22:34", "Rejoin behind Eagle", "22:50", "Time runs out at 22:52",
    ]
    expect shown(tab, "td a") == "Opening | Bateria | Baianas | Eagle | Veterans"
    expect shown(tab, "td .leader") == "Director | bia | ana | bia | ana"
    expect shown(tab, "td .length") == "20 m | 40 m | 100 m | 60 m | 80 m"
    expect shown(tab, "td .enters") == "22:00 | 22:01 | 22:03 | 22:08 | 22:11"
    expect shown(tab, "td .finishes") == "22:36 | 22:46 | 22:41 | 22:44 | 22:50"
    expect shown(tab, ".finishes + small") == "36 min | 46 min | 41 min | 44 min | 50 min"
    expect tab.count(css(".too-fast")) == 0
  })
}

test "a leader's own times follow another leader's change" {
  play(() => {
    School { ana, bia, baianas, .. } = small_school()
    tab = bia.open_tab("/")
    expect shown(tab, ".own h3") == "Bateria | Eagle"
    finishes = ".own .times > div:last-child dd"
    expect shown(tab, finishes) == "22:38 | after 38 min | 22:46 | after 46 min"

    // The Baianas grow to 300 m, so each meter takes 2.5 seconds.
    change_to(ana, baianas, dancers("Baianas", 1_500))
    expect becomes_true(
      15s,
      () => shown(tab, finishes) == "22:31 | after 31 min 40 s | 22:46 | after 46 min 40 s",
    )
  })
}

test "the timetable sorts by finishing time across midnight" {
  play(() => {
    School { director, .. } = small_school()
    change_course(director, Course { limit_minutes: 50, start: TimeOfDay.of(23, 18, 0) else never })
    director.send(Server.directing.set_rejoin(:last))
    tab = director.open_tab("/")
    tab.click("Finishes")
    expect shown(tab, "td a") == "Opening | Baianas | Eagle | Veterans | Bateria"
    expect shown(tab, "td .finishes") == "23:54 | 23:59 | 00:02 | 00:06 | 00:08"
  })
}

test "the timetable lists the largest parade whole, and can be searched" {
  play(() => {
    (ana, _) = invited("ana")
    for number in 1..=100 {
      _ = ana.send(Server.lineup.add(dancers("Wing {number}", 80)))
    }

    tab = ana.open_tab("/")
    expect tab.count(css("td a")) == 100
    tab.type(css(".timetable input"), "wing 73")
    expect becomes_true(5s, () => shown(tab, "td a") == "Wing 73")
  })
}

test "only a director can load the sample, and only into an empty parade" {
  play(() => {
    (director, (ana, _)) = (signed_in("director"), invited("ana"))
    expect not ana.open_tab("/").is_visible("Load a sample parade")
    expect ana.send(Server.sample.load()) fails e and e.kind is :forbidden
    tab = director.open_tab("/")
    tab.click("Load a sample parade")
    expect tab.is_visible("2,147 people in 19 sections")
    expect tab.is_visible("Rejoin behind Filhos de Iemanjá")
    expect director.send(Server.sample.load()) fails e and e.message.contains("parade is empty")
  })
}

test "the player's controls aren't printed" {
  play(() => {
    tab = small_school().ana.open_tab("/")
    tab.set_printing(true)
    expect not tab.is_visible("Play") and tab.is_visible("Timetable")
  })
}

test "nothing that's only for the screen is printed" {
  play(() => {
    School { director, ana, eagle, .. } = small_school()
    director.send(Server.directing.set_rejoin(:behind(eagle)))
    if each(false, true) { approve_as(director) }
    tab = each(director, ana).open_tab("/")
    expect tab.is_visible(css(".screen-only"))
    tab.set_printing(true)
    expect not tab.is_visible(css(".screen-only"))
  })
}

test "the timetable and the order show who performs, and for how long" {
  play(() => {
    director = signed_in("director")
    director.send(Server.sample.load())
    _ = director.send(Server.lineup.add(Section { ..dancers("Coda", 80), performance: 300 }))
    expect latest_change(director) == "added Coda (16 m), which performs for 300 s"
    tab = director.open_tab(each("/", "/order"))
    expect shown(tab, ".section-label:has(.performs) .swatch") == "1 | 2 | 20"
    expect shown(tab, ".performs") == "Performs for 75 s | Performs for 45 s | Performs for 300 s"
  })
}

// ## A printout of a search

// The sections in the printed timetable, and any line above it.
fn printout(tab: BrowserTab) -> (List<Text>, Text) {
  wait(1s)
  tab.set_printing(true)
  sections = tab.texts(css("td a"))
  line = if tab.is_visible(css(".searched")) { shown(tab, ".searched:has(~ * table)") } else { "" }
  tab.set_printing(false)
  (sections, line)
}

test "a printout says when a search has left sections out" {
  play(() => {
    tab = approved_school().ana.open_tab("/")
    tab.type(css(".timetable input"), "ana")
    expect printout(tab)
      == (["Baianas", "Veterans"], `Showing 2 of 5 sections, for the search "ana".`)
    expect not tab.is_visible(css(".searched"))
    tab.type(css(".timetable input"), "zzz")
    expect printout(tab) == ([], `Showing 0 of 5 sections, for the search "zzz".`)
    tab.type(css(".timetable input"), "")
    expect printout(tab) == (["Opening", "Bateria", "Baianas", "Eagle", "Veterans"], "")
  })
}

test "a printout has every section, or else counts those that it has, whatever is searched for" {
  set_time_limit(2m)
  play(() => {
    School { director, ana, opening, .. } = small_school()
    change_to(director, opening, dancers("Abertura", 100))  // Now every name has an "a".
    tab = ana.open_tab("/")

    // These match every section, some or none, by a name, a leader or a figure.
    for search in ["a", "e", "g", "BIA", "bia eagle", "á", " ", " ana ", "22:00", "<b>\"", "oo"] {
      tab.type(css(".timetable input"), search)
      expect_honest_printout(tab, 5, search)
    }

    // The parade changes under the last search.
    for index, name in ["Moon", "Star"] {
      _ = ana.send(Server.lineup.add(dancers(name, 80)))
      expect becomes_true(15s, () => tab.has_text(css(".totals"), "in {6 + index} sections"))
      expect_honest_printout(tab, 6 + index, "oo")
    }
  })
}

fn expect_honest_printout(tab: BrowserTab, total: Int, search: Str) {
  (sections, line) = printout(tab)
  if sections.size == total {
    expect line == ""
  } else {
    expect line
      == "Showing {sections.size} of {total} sections, for the search \"{search.trim()}\"."
  }
}
