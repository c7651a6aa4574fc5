// These read the drawing back, and compare it with places that were worked out by hand.
import test_tabs { css }
import server/scenarios { becomes_true, wait }
import ../share/course { Course }
import ./directing
import ./helpers/requests { change_course, remove_as }
import ./helpers/schools { School, small_school }
import ./helpers/screens { drawn, places }
import ./main { play }

with scenarios, test_tabs

test "the drawing follows the drummers into the bay and out again" {
  play(() => {
    School { director, ana, eagle, .. } = small_school()
    director.send(Server.directing.set_rejoin(:behind(eagle)))
    tab = ana.open_tab("/")
    tab.type("Minute", "5")
    expect drawn(tab) == "80..100, 40..80, -60..40, -120..-60, -200..-120"
    expect places(tab)
      == "Front at 100 m | Front at 80 m | Front at 40 m | Waiting to enter | Waiting to enter"

    // Halfway through the stop, half of the gap is ahead of the Baianas, and half behind the Eagle.
    tab.type("Minute", "30")
    expect tab.is_visible("22:30 after 30 min")
    expect drawn(tab) == "580..600, 460..500 aside, 460..560, 400..460, 300..380"
    expect places(tab)
      == "Front at 600 m | In the bay | Front at 560 m | Front at 460 m | Front at 380 m"

    tab.click("Drummers rejoin")
    expect drawn(tab) == "660..680, 460..500, 560..660, 500..560, 380..460"
    tab.click("Drummers step in")
    expect drawn(tab) == "500..520, 460..500 aside, 360..460, 300..360, 220..300"
    tab.type("Minute", "41")
    expect places(tab) == "Finished | Front at 640 m | Finished | Front at 700 m | Front at 600 m"
    tab.type("Minute", "49")
    expect places(tab) == "Finished | Finished | Finished | Finished | Crossing the finish"
  })
}

test "playing stops at the end, and then starts over" {
  play(() => {
    tab = small_school().ana.open_tab("/")
    tab.type("Minute", "49")
    tab.click("Play")
    wait(1s)
    expect tab.is_visible("22:50 after 50 min")
    tab.click("Play")
    wait(1200ms)
    tab.click("Pause")
    expect tab.value("Minute") == "2"
  })
}

test "the drawing keeps up when a section goes and the time is cut short" {
  play(() => {
    School { director, ana, veterans, .. } = small_school()
    tab = ana.open_tab("/")
    tab.type("Minute", "45")
    remove_as(director, veterans)
    change_course(director, Course { limit_minutes: 40 })
    expect becomes_true(15s, () => tab.is_visible("22:40 after 40 min"))
    expect drawn(tab) == "900..920, 860..900, 760..860, 700..760"
  })
}

test "a wide screen shows the whole avenue" {
  play(() => {
    tab = small_school().ana.open_tab("/")
    (frame, road) = (tab.bounding_box(css(".stage")), tab.bounding_box(css(".road")))
    expect frame.x < road.x and road.x + road.width < frame.x + frame.width
  })
}

test "an arrow points to each of a leader's own sections" {
  play(() => {
    tab = small_school().ana.open_tab("/")
    expect tab.texts(css(".block:has(.marker) text")) == ["3", "5"]
  })
}

test "the ruler and the bay are to the same scale as the sections" {
  play(() => {
    School { director, .. } = small_school()
    change_course(director, Course { avenue_meters: 1_000, bay_meters: 640 })
    tab = director.open_tab("/")
    expect tab.texts(css(".distance")).join(" ")
      == "0 m 100 m 200 m 300 m 400 m 500 m 600 m 700 m 800 m 900 m 1,000 m"
    expect tab.attribute(css(".distance", text: "600 m"), "x") == "700"

    // The drummers stand from 600 to 640 m, and the bay has a margin of 6 on each side.
    expect tab.attribute(css(".bay"), "x") == "694" and tab.attribute(css(".bay"), "width") == "52"
  })
}
