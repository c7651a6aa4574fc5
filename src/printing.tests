// The parade's screen on paper.
import test_tabs { BrowserTab, css }
import server/scenarios { becomes_true, wait }
import ../share/sections { dancers }
import ./directing
import ./helpers/requests { approve_as, change_to }
import ./helpers/schools { School, approved_school, small_school }
import ./helpers/screens { shown }
import ./lineup
import ./main { play }

with scenarios, test_tabs

test "the player's controls aren't printed" {
  play(() => {
    tab = small_school().ana.open_tab("/")
    tab.set_printing(true)
    expect not tab.is_visible("Play") and tab.is_visible("Timetable")
  })
}

test "nothing that's only for the screen is printed" {
  play(() => {
    School { director, ana, eagle, .. } = small_school()
    director.send(Server.directing.set_rejoin(:behind(eagle)))
    if each(false, true) { approve_as(director) }
    tab = each(director, ana).open_tab("/")
    expect tab.is_visible(css(".screen-only"))
    tab.set_printing(true)
    expect not tab.is_visible(css(".screen-only"))
  })
}

// ## A printout of a search

// The sections in the printed timetable, and any line above it.
fn printout(tab: BrowserTab) -> (List<Text>, Text) {
  wait(1s)
  tab.set_printing(true)
  sections = tab.texts(css("td a"))
  line = if tab.is_visible(css(".searched")) { shown(tab, ".searched:has(~ * table)") } else { "" }
  tab.set_printing(false)
  (sections, line)
}

test "a printout says when a search has left sections out" {
  play(() => {
    tab = approved_school().ana.open_tab("/")
    tab.type(css(".timetable input"), "ana")
    expect printout(tab)
      == (["Baianas", "Veterans"], `Showing 2 of 5 sections, for the search "ana".`)
    expect not tab.is_visible(css(".searched"))
    tab.type(css(".timetable input"), "zzz")
    expect printout(tab) == ([], `Showing 0 of 5 sections, for the search "zzz".`)
    tab.type(css(".timetable input"), "")
    expect printout(tab) == (["Opening", "Bateria", "Baianas", "Eagle", "Veterans"], "")
  })
}

test "a printout has every section, or else counts those that it has, whatever is searched for" {
  set_time_limit(2m)
  play(() => {
    School { director, ana, opening, .. } = small_school()
    change_to(director, opening, dancers("Abertura", 100))  // Now every name has an "a".
    tab = ana.open_tab("/")

    // These match every section, some or none, by a name, a leader or a figure.
    for search in ["a", "e", "g", "BIA", "bia eagle", "á", " ", " ana ", "22:00", "<b>\"", "oo"] {
      tab.type(css(".timetable input"), search)
      expect_honest_printout(tab, 5, search)
    }

    // The parade changes under the last search.
    for index, name in ["Moon", "Star"] {
      _ = ana.send(Server.lineup.add(dancers(name, 80)))
      expect becomes_true(15s, () => tab.has_text(css(".totals"), "in {6 + index} sections"))
      expect_honest_printout(tab, 6 + index, "oo")
    }
  })
}

fn expect_honest_printout(tab: BrowserTab, total: Int, search: Str) {
  (sections, line) = printout(tab)
  if sections.size == total {
    expect line == ""
  } else {
    expect line
      == "Showing {sections.size} of {total} sections, for the search \"{search.trim()}\"."
  }
}
