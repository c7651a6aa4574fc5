// Which screens say whether the parade is approved. approval.tests has giving and clearing it.
import test_tabs { BrowserTab, css }
import server/scenarios { TestClient, becomes_true, wait }
import ../share/parade { Parade }
import ../share/wording { clock }
import ./approval
import ./helpers/requests { approve_as, change_course, seen_revision, set_performance }
import ./helpers/schools { School, approved_school, school_with_stop, starting_at }
import ./helpers/screens { shown }
import ./main { play }
import ./overview

with scenarios, test_tabs

const approved = "Approved by Director on Mar 1, 2027, 9:00 AM."
const not_approved = "Not approved yet, so these times may change. See what has changed"

fn approval_words(tab: BrowserTab) -> Text { shown(tab, ".approval p").replace("\u{202f}", " ") }

test "a section's screen says whether its times are approved, and follows a change" {
  play(() => {
    School { director, ana, bia, baianas, .. } = approved_school()
    tabs = [ana, bia, director].map(client => client.open_tab("/sections/{baianas}"))
    tabs[0].type("Row spacing (m)", "1,")
    for tab in tabs {
      expect approval_words(tab) == approved and tab.count(css(".approval ~ .times")) == 1
      expect tab.count(css(".approval button")) == 0
    }

    change_course(director, starting_at("22:20"))
    for tab in tabs {
      expect becomes_true(15s, () => tab.is_visible("22:23")) and approval_words(tab) == approved
    }

    director.send(Server.approval.withdraw(seen_revision(director)))
    for tab in tabs {
      expect becomes_true(15s, () => approval_words(tab) == not_approved)
      expect tab.count(css(".approval button")) == 0
    }

    expect tabs[0].value("Row spacing (m)") == "1," and tabs[0].is_focused("Row spacing (m)")
  })
}

// The menu is read from the page, so that a screen which is added to it is tried too.
fn open_every_screen(client: TestClient) -> List<BrowserTab> {
  home = client.open_tab("/")
  menu = List.filled_by(home.count(css("nav a")), index => {
    home.attribute(css("nav a:nth-child({index + 1})"), "href") else never
  })

  sections = client.send(Server.overview.get()).lineup.map(entry => "/sections/{entry.id}")
  (menu + sections + ["/new-section", "/account"]).map(address => client.open_tab(address))
}

fn gives_saved_times(tab: BrowserTab, parade: Parade) -> Bool {
  screen = tab.screen()
  any index, entry in parade.lineup {
    screen.contains(entry.section.name)
      and screen.contains(clock(parade.course.start, parade.procession().finish_second(index)))
  }
}

fn expect_timed_screens_say(viewer: TestClient, tabs: [BrowserTab], count: Int, words: Str) {
  wait(15s)
  parade = viewer.send(Server.overview.get())
  timed = tabs.filter(tab => gives_saved_times(tab, parade))
  expect timed.map(approval_words) == List.filled(count, Text(words))
}

test "every screen that gives a section's saved times says whether the parade is approved" {
  set_time_limit(2m)
  play(() => {
    School { director, ana, baianas, .. } = school_with_stop()
    (viewer, timed_screens) = each((director, 7), (ana, 6))
    tabs = open_every_screen(viewer)
    expect_timed_screens_say(viewer, tabs, timed_screens, not_approved)
    approve_as(director)
    expect_timed_screens_say(viewer, tabs, timed_screens, approved)
    set_performance(ana, baianas, 35)
    expect_timed_screens_say(viewer, tabs, timed_screens, not_approved)
  })
}
