import test_tabs { BrowserTab, css }
import server/scenarios { TestClient, becomes_true, wait }
import ../share/course { Course }
import ../share/parade { Parade }
import ../share/sections { dancers, drummers, float }
import ../share/wording { clock }
import ./approval
import ./directing
import ./helpers/accounts { invited, joined }
import ./helpers/requests {
  approve_as, change_course, change_to, saved_order, saved_section, saved_sections, seen_revision,
  set_performance,
}
import ./helpers/schools {
  School, approved_school, school_with_opening, school_with_stop, small_school, starting_at,
}
import ./helpers/screens { shown }
import ./main { play }
import ./overview

with scenarios, test_tabs

fn figures(tab: BrowserTab) -> Text { shown(tab, ".times dd") }

test "a leader sees a section's rows and length as they type, and then adds it" {
  play(() => {
    tab = small_school().ana.open_tab("/")
    tab.click("Add a section")
    tab.type("Name", "Children")
    tab.type("Headcount", "43")
    tab.type("People in a row", "6")
    tab.type("Row spacing (m)", "1.3")
    expect tab.is_visible("8 rows × 1.3 m = 10.4 m")
    expect tab.is_visible("The last row counts as a whole one, and has room for 5 more.")
    expect tab.count(css(".person")) == 43 and tab.count(css(".vacancy")) == 5

    // 1,010.4 m in 50 minutes is 20.208 m/min.
    expect tab.has_text(
      css(".effect"),
      "This makes the parade 10.4 m longer, for a pace of 20.3 m/min.",
    )
    expect not tab.has_text(css(".effect"), "approval")
    tab.click("Add to the parade")
    expect tab.is_visible("Number 6 of 6, led by ana. The school's pace is 20.3 m/min.")
    expect figures(tab)
      == "10.4 m | 43 dancers in 8 rows of 6 | 22:14 | after 14 min 51 s | 22:50 | after 50 min"
  })
}

test "a float is added once, whatever the network does" {
  play(() => {
    (ana, _) = invited("ana")
    tab = ana.open_tab("/new-section")
    tab.type("Name", "Eagle")
    tab.type("Kind", "Float")
    tab.type("Float length (m)", "22.5")
    tab.set_network(each(:lost_request(1), :lost_reply(1), :repeat(5s)))
    tab.click("Add to the parade")
    wait(45s)
    expect saved_sections(ana) == [float("Eagle", 22.5)]
  })
}

test "a mistake is explained, and what was typed stays" {
  play(() => {
    School { ana, baianas, .. } = small_school()
    tab = ana.open_tab("/sections/{baianas}")
    tab.type("Kind", "Drummers")
    tab.type("Headcount", "200")
    tab.type("People in a row", "0")
    tab.type("Row spacing (m)", "1.5")
    tab.click("Save")
    expect tab.is_visible("A row holds from 1 to 40 people.")
    tab.type("People in a row", "10")
    tab.click("Save")
    expect tab.is_visible("The parade already has its drummers, and only one section can be them.")
    expect tab.value("Headcount") == "200"
  })
}

test "each section is told what the drummers' stop asks of it" {
  play(() => {
    School { director, ana, bateria, eagle, veterans, .. } = small_school()
    director.send(Server.directing.set_rejoin(:behind(eagle)))
    tab = ana.open_tab("/sections/{bateria}")
    expect figures(tab)
      == "40 m | 191 drummers in 20 rows of 10 | 22:01 | after 1 min | 22:46 | after 46 min"
    expect tab.is_visible("Step into the bay at 22:26, and rejoin behind Eagle at 22:34.")
    expect not tab.is_visible("Save") and not tab.is_visible("Remove section")
    tab.visit("/sections/{eagle}")
    expect figures(tab) == "60 m | Float | 22:08 | after 8 min | 22:44 | after 44 min"
    expect tab.is_visible("From 22:26 to 22:34, speed up to 25.0 m/min to close the drummers' gap.")
    tab.visit("/sections/{veterans}")
    expect tab.count(css(".advice")) == 0
  })
}

test "the drummers' stop is told to the second" {
  play(() => {
    School { director, ana, bateria, eagle, .. } = small_school()
    director.send(Server.directing.set_rejoin(:behind(eagle)))

    // They get there after 538 m, and 160 m go by. Each meter takes 3 seconds.
    change_course(director, Course { limit_minutes: 50, bay_meters: 518 })
    tab = ana.open_tab("/sections/{bateria}")
    expect tab.is_visible("Step into the bay at 22:26:54, and rejoin behind Eagle at 22:34:54.")
    tab.visit("/sections/{eagle}")
    expect tab.has_text(css(".advice"), "From 22:26:54 to 22:34:54, speed up to 25.0 m/min")
  })
}

test "a leader's save doesn't overwrite the director's until they say so" {
  play(() => {
    School { director, bia, bateria, .. } = small_school()
    tab = bia.open_tab("/sections/{bateria}")
    tab.type("Headcount", "180")
    expect tab.has_text(css(".effect"), "4 m shorter, for a pace of 20.0 m/min.")
    expect tab.is_visible("Every row is full, so one more person adds 2 m.")
    change_to(director, bateria, drummers("Bateria", 250))
    tab.click("Save")
    expect saved_section(bia, bateria).headcount() == 250
    tab.click("Keep mine")
    tab.click("Save")
    expect saved_section(bia, bateria).headcount() == 180
  })
}

test "a leader removes a section, and someone who has it open is told" {
  play(() => {
    School { ana, bia, veterans, .. } = small_school()
    (tab, other) = (ana.open_tab("/sections/{veterans}"), bia.open_tab("/sections/{veterans}"))
    tab.click("Remove section")
    tab.click("Remove")
    expect tab.address() == "/" and saved_order(ana) == "Opening Bateria Baianas Eagle"
    expect becomes_true(15s, () => other.is_visible("That section isn't in the parade."))
  })
}

test "the director hands a section over, and its new leader can change it" {
  play(() => {
    School { director, ana, eagle, .. } = small_school()
    _ = joined("anabel")
    (tab, anas) = (director.open_tab("/sections/{eagle}"), ana.open_tab("/sections/{eagle}"))
    tab.type("New leader", "ana")
    expect tab.texts(css("[role=option]")) == ["ana (ana@example.com)"]
    tab.click("ana (ana@example.com)")
    tab.click("Hand over")
    expect tab.has_text(css("hgroup"), "led by ana.")
    expect becomes_true(15s, () => anas.is_visible("Save")) and not anas.is_visible("Hand over")
  })
}

test "the form takes a performance of 0 to 300 whole seconds" {
  play(() => {
    School { bia, eagle, .. } = small_school()
    tab = bia.open_tab("/sections/{eagle}")
    expect tab.value("Performance (s)") == "0"
    for (typed, message) in [
      ("-1", "from 0 to 300 seconds"),
      ("1.5", "whole number"),
      ("301", "from 0 to 300 seconds"),
    ] {
      tab.type("Performance (s)", typed)
      tab.click("Save")
      expect tab.has_text(css(".field-error"), message)
        and saved_section(bia, eagle).performance == 0
    }

    tab.type("Performance (s)", "300")
    tab.click("Save")
    expect saved_section(bia, eagle).performance == 300
  })
}

test "the form gives the pace that a changed performance would lead to" {
  play(() => {
    School { director, opening, .. } = school_with_opening()
    tab = director.open_tab("/sections/{opening}")
    tab.type("Performance (s)", "0")
    expect tab.is_visible("This makes the halts 3 min shorter, for a pace of 18.9 m/min.")
    tab.type("Performance (s)", "90")
    expect tab.count(css(".effect")) == 0

    tab.visit("/new-section")
    tab.type("Performance (s)", "300")
    expect tab.is_visible(
      "This makes the parade 20 m longer and the halts 10 min longer, for a pace of 25.5 m/min."
    )

    change_course(director, Course { limit_minutes: 50 })
    tab.visit("/sections/{opening}")
    tab.type("Performance (s)", "10")
    expect tab.is_visible("With no booths to perform at, the pace stays at 20.0 m/min.")
  })
}

// ## The approval

const approved = "Approved by Director on Mar 1, 2027, 9:00 AM."
const not_approved = "Not approved yet, so these times may change. See what has changed"

fn approval_words(tab: BrowserTab) -> Text { shown(tab, ".approval p").replace("\u{202f}", " ") }

test "a section's screen says whether its times are approved, and follows a change" {
  play(() => {
    School { director, ana, bia, baianas, .. } = approved_school()
    tabs = [ana, bia, director].map(client => client.open_tab("/sections/{baianas}"))
    tabs[0].type("Row spacing (m)", "1,")
    for tab in tabs {
      expect approval_words(tab) == approved and tab.count(css(".approval ~ .times")) == 1
      expect tab.count(css(".approval button")) == 0
    }

    change_course(director, starting_at("22:20"))
    for tab in tabs {
      expect becomes_true(15s, () => tab.is_visible("22:23")) and approval_words(tab) == approved
    }

    director.send(Server.approval.withdraw(seen_revision(director)))
    for tab in tabs {
      expect becomes_true(15s, () => approval_words(tab) == not_approved)
      expect tab.count(css(".approval button")) == 0
    }

    expect tabs[0].value("Row spacing (m)") == "1," and tabs[0].is_focused("Row spacing (m)")
  })
}

// The menu is read from the page, so that a screen which is added to it is tried too.
fn open_every_screen(client: TestClient) -> List<BrowserTab> {
  home = client.open_tab("/")
  menu = List.filled_by(home.count(css("nav a")), index => {
    home.attribute(css("nav a:nth-child({index + 1})"), "href") else never
  })

  sections = client.send(Server.overview.get()).lineup.map(entry => "/sections/{entry.id}")
  (menu + sections + ["/new-section", "/account"]).map(address => client.open_tab(address))
}

fn gives_saved_times(tab: BrowserTab, parade: Parade) -> Bool {
  screen = tab.screen()
  any index, entry in parade.lineup {
    screen.contains(entry.section.name)
      and screen.contains(clock(parade.course.start, parade.procession().finish_second(index)))
  }
}

fn expect_timed_screens_say(viewer: TestClient, tabs: [BrowserTab], count: Int, words: Str) {
  wait(15s)
  parade = viewer.send(Server.overview.get())
  timed = tabs.filter(tab => gives_saved_times(tab, parade))
  expect timed.map(approval_words) == List.filled(count, Text(words))
}

test "every screen that gives a section's saved times says whether the parade is approved" {
  set_time_limit(2m)
  play(() => {
    School { director, ana, baianas, .. } = school_with_stop()
    (viewer, timed_screens) = each((director, 7), (ana, 6))
    tabs = open_every_screen(viewer)
    expect_timed_screens_say(viewer, tabs, timed_screens, not_approved)
    approve_as(director)
    expect_timed_screens_say(viewer, tabs, timed_screens, approved)
    set_performance(ana, baianas, 35)
    expect_timed_screens_say(viewer, tabs, timed_screens, not_approved)
  })
}
