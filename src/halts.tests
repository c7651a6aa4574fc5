// What the screens say about halts, compared with answers that were worked out by hand.
import test_tabs { BrowserTab, css }
import server/scenarios { becomes_true, wait }
import ../share/course { Course }
import ./helpers/requests { change_course, remove_as }
import ./helpers/schools { School, school_with_opening, school_with_stop, school_with_tie }
import ./helpers/screens { drawn, listed_halts, places, shown }
import ./main { play }

with scenarios, test_tabs

test "the totals and the times go by the walking time" {
  play(() => {
    tab = school_with_opening().ana.open_tab("/")
    expect tab.texts(css(".totals dd")) == [
      "300 m", "919 people in 5 sections", "20.0 m/min", "1,000 m to walk in 50 min",
      "3 min", "Judges at 200 m and 600 m", "50 min", "Of the 53 min planned",
      "No stop", "22:53", "Time runs out at 22:55",
    ]
    expect shown(tab, ".finishes + small") == "39 min | 41 min | 46 min | 49 min | 53 min"
    expect tab.is_visible("after 12 min 30 s") and tab.count(css(".too-fast")) == 0
  })
}

test "the halts are listed on the screen and on paper" {
  play(() => {
    tab = school_with_opening().ana.open_tab("/")
    expect listed_halts(tab) == [
      "22:10 to 22:11:30: Opening at booth 1 (200 m)",
      "22:31:30 to 22:33: Opening at booth 2 (600 m)",
    ]
    tab.set_printing(true)
    expect tab.is_visible("22:31:30 to 22:33") and tab.is_visible("Opening at booth 2 (600 m)")
  })
}

test "the drawing marks the booths, and nobody in it moves during a halt" {
  play(() => {
    tab = school_with_opening().ana.open_tab("/")
    expect shown(tab, ".booth-number") == "B1 | B2"
    x = tab.attribute(css(".booth-number", text: "B2"), "x")?.to_float() else never
    expect ((x - 100.0) * 0.7).to_fixed(0) == "600"
    for minute in ["10", "11"] {
      tab.type("Minute", minute)
      expect drawn(tab) == "180..200, 140..180, 40..140, -20..40, -100..-20"
      expect shown(tab, ".performer")
        == "Standing still until 22:11:30: Opening performs at booth 1 (200 m)."
      expect tab.attribute(css(".booth.judging"), "data-tip") == "Booth 1 (200 m)"
    }

    tab.type("Minute", "12")
    expect drawn(tab) == "190..210, 150..190, 50..150, -10..50, -90..-10"
    expect shown(tab, ".performer") == "" and tab.count(css(".judging")) == 0
  })
}

test "one press on a halt brings its beginning into view, on a phone too" {
  play(() => {
    tab = school_with_opening().ana.open_tab("/")
    tab.resize(390, 700)
    tab.reload()
    tab.click(css(".halts li:nth-child(2) button"))
    expect tab.has_text(css(".now"), "after 31 min 30 s")
      and places(tab).starts_with("Front at 600 m")
    expect shown(tab, ".performer")
      == "Standing still until 22:33: Opening performs at booth 2 (600 m)."
    for selector in [".booth.judging", ".performer"] {
      box = tab.bounding_box(css(selector))
      expect 0.0 <= box.x and box.x + box.width <= 390.0 and 0.0 <= box.y < 600.0
    }
  })
}

test "on a wide screen, pressing a halt leaves the whole avenue in view" {
  play(() => {
    tab = school_with_opening().ana.open_tab("/")
    before = tab.bounding_box(css(".road")).x
    tab.click(css(".halts li:first-child button"))
    wait(1s)
    expect tab.bounding_box(css(".road")).x == before
  })
}

test "those who are closing the drummers' gap halt too, and then carry on" {
  play(() => {
    tab = school_with_stop().ana.open_tab("/")
    expect listed_halts(tab) == [
      "22:26 to 22:27: Bateria at booth 1 (500 m)",
      "22:28:36 to 22:29:06: Baianas at booth 1 (500 m)",
      "22:33:06 to 22:33:36: Baianas at booth 2 (600 m)",
      "22:41 to 22:42: Bateria at booth 2 (600 m)",
    ]
    expect tab.is_visible("20.0 m/min") and tab.is_visible("22:26–22:36")
    expect tab.has_text(
      css(".own"),
      "From 22:26 to 22:36, speed up to 25.0 m/min to close the drummers' gap. Stand still for each halt, and then carry on.",
    )
    expect shown(tab, ".finishes + small") == "38 min | 49 min | 44 min | 47 min | 53 min"
    tab.type("Minute", "29")
    expect places(tab)
      == "Front at 552 m | In the bay | Front at 500 m | Front at 400 m | Front at 332 m"
  })
}

test "sections that reach booths together take turns" {
  play(() => {
    tab = school_with_tie().ana.open_tab("/")
    expect listed_halts(tab) == [
      "22:10 to 22:11: Opening at booth 1 (200 m)",
      "22:12 to 22:13: Opening at booth 2 (220 m)",
      "22:13 to 22:13:30: Bateria at booth 1 (200 m)",
      "22:14:30 to 22:15: Bateria at booth 2 (220 m)",
    ]
    expect tab.is_visible("after 12 min")
    tab.type("Minute", "13")
    expect shown(tab, ".performer")
      == "Standing still until 22:13:30: Bateria performs at booth 1 (200 m)."
  })
}

// ## What a leader is told

fn at_booths(tab: BrowserTab) -> Text { shown(tab, ".booth-times dt, .booth-times strong") }

test "a section's screen and its leader's card say when it reaches each booth" {
  play(() => {
    School { ana, veterans, .. } = school_with_opening()
    tab = ana.open_tab("/sections/{veterans}")
    expected = "Booth 1 (200 m) | 22:22:30 | Booth 2 (600 m) | 22:44"
    expect at_booths(tab) == expected
    tab.visit("/")
    expect at_booths(tab) == "Booth 1 (200 m) | 22:14:30 | Booth 2 (600 m) | 22:36 | {expected}"
  })
}

test "a section that waits for its turn is told when it arrives, and when it performs" {
  play(() => {
    School { bia, bateria, .. } = school_with_tie()
    expect at_booths(bia.open_tab("/sections/{bateria}"))
      == "Booth 1 (200 m) | 22:12 | 22:13 to 22:13:30 | Booth 2 (220 m) | 22:14:30 | 22:14:30 to 22:15"
  })
}

test "the times at the booths fit on a phone" {
  play(() => {
    School { ana, baianas, .. } = school_with_stop()
    tab = ana.open_tab(each("/", "/sections/{baianas}"))
    tab.resize(320, 700)
    expect at_booths(tab).starts_with("Booth 1 (500 m) | 22:28:36 | 22:28:36 to 22:29:06")
    for box in tab.bounding_boxes(css(".booth-times dd, .booth-times strong")) {
      expect 0.0 <= box.x and box.x + box.width <= 320.0 and box.height < 36.0
    }
  })
}

test "an open screen keeps up when the performers go, and then the booths" {
  play(() => {
    School { director, ana, opening, .. } = school_with_opening()
    tab = ana.open_tab("/")
    tab.type("Minute", "11")
    remove_as(director, opening)
    expect becomes_true(15s, () => tab.count(css(".halts, .performer, .judging")) == 0)

    // That leaves 980 m for 53 minutes, and the Baianas' front has 240 m to go to the first booth.
    expect at_booths(tab).starts_with("Booth 1 (200 m) | 22:12:59")
    change_course(director, Course { avenue_meters: 100, bay_meters: 50 })
    expect becomes_true(15s, () => tab.count(css(".booth, .booth-times")) == 0)
    expect tab.count(css(".block")) == 4
  })
}
