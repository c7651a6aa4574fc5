// What the screens say about halts, compared with answers that were worked out by hand.
import test_tabs { BrowserTab, css }
import server/scenarios
import ../share/course { Course }
import ../share/sections { float }
import ./account { signed_in }
import ./approval { refusal_to_approve }
import ./directing { School, change_course, small_school }
import ./lineup { set_performance }
import ./main { play }

with scenarios, test_tabs

fn shown(tab: BrowserTab, selector: Str) -> Text { tab.texts(css(selector)).join(" | ") }

const opening_course = Course { limit_minutes: 55, spare_minutes: 2, booths: [600, 200] }

// The Opening performs for 90 s at two booths, so each meter still takes 3 seconds.
pub fn school_with_opening() -> School {
  school = small_school()
  change_course(school.director, opening_course)
  set_performance(school.director, school.opening, 90)
  school
}

test "the totals, the times and the warning go by the walking time" {
  play(() => {
    School { director, ana, .. } = school_with_opening()
    tab = ana.open_tab("/")
    expect tab.texts(css(".totals dd")) == [
      "300 m", "919 people in 5 sections", "20.0 m/min", "1,000 m to walk in 50 min",
      "3 min", "Judges at 200 m and 600 m", "50 min", "Of the 53 min planned",
      "No stop", "22:53", "Time runs out at 22:55",
    ]
    expect shown(tab, ".finishes + small") == "39 min | 41 min | 46 min | 49 min | 53 min"
    expect tab.is_visible("after 12 min 30 s") and tab.count(css(".too-fast")) == 0

    change_course(director, Course { ..opening_course, comfortable_pace: 19 })
    tab.reload()
    expect shown(tab, ".too-fast")
      == "At a comfortable 19.0 m/min, the last row would still be 50 m from the finish when the planned time ends."
  })
}

test "the limit for an approval goes by the walking time" {
  play(() => {
    director = signed_in("director")
    change_course(director, Course { limit_minutes: 10, booths: [350] })
    id = director.send(Server.lineup.add(float("Carro", 100)))
    set_performance(director, id, 120)
    expect director.open_tab("/").is_visible("100.0 m/min") and refusal_to_approve(director) is none
    set_performance(director, id, 121)
    expect refusal_to_approve(director)
      == "Too fast to approve: the school's pace is 100.3 m/min. The most is 100 m/min."
    change_course(director, Course { limit_minutes: 10, booths: [350, 400] })
    set_performance(director, id, 270)
    expect director.open_tab("/").is_visible("800.0 m/min")
  })
}
