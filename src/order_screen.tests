import test_tabs { BrowserTab, css }
import server/scenarios { wait }
import ../share/sections { float }
import ./directing
import ./helpers/accounts { invited, signed_in }
import ./helpers/requests { remove_as, saved_order }
import ./helpers/schools { School, small_school }
import ./helpers/screens { shown }
import ./lineup
import ./main { play }
import ./overview

with scenarios, test_tabs

fn move_up(tab: BrowserTab, name: Str, steps: Int) {
  tab.click("Move {name}")
  for _ in 0..steps { tab.press("up") }
  tab.press("enter")
  wait(1s)
}

test "the director moves a section, and the times follow" {
  play(() => {
    School { director, ana, .. } = small_school()
    tab = director.open_tab("/order")
    move_up(tab, "Eagle", 2)
    expect shown(tab, ".order-row strong") == "Opening | Eagle | Bateria | Baianas | Veterans"
    expect shown(tab, ".figures span") == "20 m | 60 m | 40 m | 100 m | 80 m"
    expect shown(tab, ".figures small").replace("finishes ", "")
      == "22:36 | 22:39 | 22:41 | 22:46 | 22:50"
    expect saved_order(ana) == "Opening Eagle Bateria Baianas Veterans"
  })
}

test "the director chooses where the drummers rejoin, and the parade stays as long" {
  play(() => {
    tab = small_school().director.open_tab("/order")
    tab.type("The drummers rejoin", "Behind Eagle")
    expect shown(tab, ".order-row .badge")
      == "Waits in the bay | Passes the drummers | Drummers rejoin behind"
    expect tab.is_visible(
      "They wait for 8 min. The sections that pass them speed up to 25.0 m/min to close the gap."
    )
    expect shown(tab, "figcaption") == "At the start: 300 m → | At the finish: 300 m →"

    // In a strip, x is the length of everyone behind.
    expect tab.attribute(css(".at-start rect:nth-of-type(2)"), "x") == "24000"
    expect tab.attribute(css(".at-finish rect:nth-of-type(2)"), "x") == "8000"
    tab.type("The drummers rejoin", "At the very end")
    expect tab.attribute(css(".at-finish rect:nth-of-type(2)"), "x") == "0"
    tab.type("The drummers rejoin", "Nowhere, as they don't stop")
    expect tab.is_visible("No stop") and shown(tab, ".order-row .badge") == ""
  })
}

test "a move that would strand the drummers goes back, and says why" {
  play(() => {
    tab = small_school().director.open_tab("/order")
    tab.type("The drummers rejoin", "Behind Baianas")
    move_up(tab, "Baianas", 1)
    expect tab.has_text(css("body"), "The drummers have to start ahead of the section")
    expect shown(tab, ".order-row strong") == "Opening | Bateria | Baianas | Eagle | Veterans"
  })
}

test "the drummers' place stays in the select during a move that will be refused" {
  play(() => {
    School { director, baianas, .. } = small_school()
    tab = director.open_tab("/order")
    tab.type("The drummers rejoin", "Behind Baianas")
    tab.set_network(:late_request(5s))
    move_up(tab, "Baianas", 1)
    expect tab.count(css("option[value='{baianas}']")) == 1
    wait(10s)
    expect tab.value("The drummers rejoin") == baianas
  })
}

test "the screen says what's missing, and turns a leader away" {
  play(() => {
    (tab, (ana, _)) = (signed_in("director").open_tab("/order"), invited("ana"))
    expect tab.is_visible("There are no sections to put in order yet.")
    _ = ana.send(Server.lineup.add(float("Eagle", 60)))
    tab.reload()
    expect tab.has_text(css("aside"), "Once the drummers have been added")
    expect shown(ana.open_tab("/order"), "h1") == "You don't have permission to do that."
  })
}

test "the director starts over, and keeps the avenue and the clock" {
  play(() => {
    tab = small_school().director.open_tab("/order")
    tab.type("The drummers rejoin", "Behind Eagle")
    tab.click("Start over")
    tab.click("Remove them all")
    tab.visit("/")
    expect tab.is_visible("The avenue is empty") and tab.has_text(css("hgroup"), "52 minutes")
  })
}

test "a move shows at once on a slow connection, and is then saved" {
  play(() => {
    School { director, ana, .. } = small_school()
    tab = director.open_tab("/order")
    tab.set_network(:late_request(5s))
    move_up(tab, "Veterans", 1)
    expect shown(tab, ".order-row strong") == "Opening | Bateria | Baianas | Veterans | Eagle"
    expect saved_order(ana) == "Opening Bateria Baianas Eagle Veterans"
    wait(10s)
    expect saved_order(ana) == "Opening Bateria Baianas Veterans Eagle"
  })
}

test "the director can't approve an order that's only on their screen" {
  play(() => {
    School { director, ana, .. } = small_school()
    tab = director.open_tab("/order")
    tab.type("The drummers rejoin", "Behind Baianas")

    // This move will be refused, so it leaves the revision as it is.
    tab.set_network(:late_request(5s))
    move_up(tab, "Baianas", 1)
    expect shown(tab, ".order-row strong") == "Opening | Baianas | Bateria | Eagle | Veterans"
    expect tab.is_disabled("Approve the parade")

    tab.set_network(:ok)
    wait(20s)
    expect shown(tab, ".order-row strong") == "Opening | Bateria | Baianas | Eagle | Veterans"
    tab.click("Approve the parade")
    expect ana.send(Server.overview.get()).approved is not none
  })
}

test "the director can't approve while they're holding a section in a new place" {
  play(() => {
    School { director, ana, .. } = small_school()
    tab = director.open_tab("/order")
    tab.click("Move Eagle")
    tab.press("up")

    // A press elsewhere would put the Eagle back, and then be taken for an approval.
    press_approve(tab)
    expect ana.send(Server.overview.get()).approved is none
  })
}

// Unlike `click`, this tries even if the button is disabled.
fn press_approve(tab: BrowserTab) {
  (bar, button) = (tab.bounding_box(css(".approval")), tab.bounding_box("Approve the parade"))
  tab.point_at(css(".approval"), button.x - bar.x + 10.0, button.y - bar.y + 10.0)
  tab.pointer_down()
  tab.pointer_up()
}

// ## Whatever happens before Approve is pressed

type Happening = hold | move | refused_move | choose_stop | removal | pause

// Long enough for both slow requests to be answered.
const settling_time = 4s

// The drummers start out rejoining behind the Baianas. Every request from the tab is slow.
fn act_out(happening: Happening, school: School, tab: BrowserTab) {
  tab.set_network(:late_request(1s), optional: true)
  match happening {
    :hold => hold_up(tab, "Veterans")
    :move | :refused_move => {
      hold_up(tab, if happening == :move { "Veterans" } else { "Baianas" })
      tab.press("enter")
    }
    :choose_stop => {
      is_offered = tab.texts(css("option")).has("Behind Eagle")
      tab.type("The drummers rejoin", if is_offered { "Behind Eagle" } else { "At the very end" })
    }
    :removal => {
      if saved_order(school.ana).contains("Eagle") { remove_as(school.bia, school.eagle) }
      wait(300ms)  // The tab hears of it before its own request is answered.
    }
    :pause => wait(settling_time)
  }
}

fn hold_up(tab: BrowserTab, name: Str) {
  tab.press("escape")
  tab.click("Move {name}")
  tab.press("up")
}

fn shows_a_choice(tab: BrowserTab) -> Bool {
  tab.count(css("option[value='{tab.value("The drummers rejoin")}']")) == 1
}

// This goes by where the rows are drawn, since a held one keeps its place in the markup.
fn order_on_screen(tab: BrowserTab) -> Text {
  (names, boxes) = (tab.texts(css(".order-row strong")), tab.bounding_boxes(css(".order-row")))
  List
    .filled_by(names.size, row => row)
    .sorted_by(row => boxes[row].y)
    .map(row => names[row])
    .join(" ")
}

test "only the order and the stop that are on the screen are approved" {
  set_time_limit(2m)
  happenings = [each(Happening.all), each(Happening.all)]
  play(() => {
    school = small_school()
    school.director.send(Server.directing.set_rejoin(:behind(school.baianas)))
    tab = school.director.open_tab("/order")
    tab.set_reduced_motion(true)
    for happening in happenings {
      act_out(happening, school, tab)
      expect shows_a_choice(tab)
    }

    (order, stop) = (order_on_screen(tab), tab.value("The drummers rejoin"))
    press_approve(tab)
    wait(settling_time)
    saved = school.ana.send(Server.overview.get())
    if saved.approved is not none {
      expect saved_order(school.ana) == order
      expect stop == match saved.rejoin {
        :behind(id) => id
        :last => "last"
        :no_stop => "no_stop"
      }
    } else {
      // It isn't refused for good. A first press may only point out someone else's change.
      tab.press("escape")
      for _ in 0..2 {
        if tab.is_visible("Not approved") { tab.click("Approve the parade") }
        wait(settling_time)  // The slow request may be this one.
      }

      expect school.ana.send(Server.overview.get()).approved is not none
    }
  })
}
