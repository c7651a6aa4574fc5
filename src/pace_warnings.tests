// The warnings that someone has to go faster than is comfortable. site/src/totals.tests compares
// the lateness in them with a stopwatch.
import test_tabs { css }
import server/scenarios { TestClient }
import ../share/course { Course, LimitMinutes, MetersAMinute }
import ./directing
import ./helpers/accounts { signed_in }
import ./helpers/requests { change_course, set_performance }
import ./helpers/schools {
  School, opening_course, school_with_opening, school_with_stop, small_course, small_school,
  stop_course,
}
import ./main { play }
import ./sample

with scenarios, test_tabs

const screens_with_totals: List<Text> = ["/", "/order", "/avenue"]

fn lateness_warning(comfortable: Int, late: Str) -> Text {
  "At a comfortable {comfortable}.0 m/min, the last row would finish {late} after the planned time ends."
}

fn gap_warning(comfortable: Int, needed: Str) -> Text {
  "Closing the drummers' gap takes {needed} m/min, which is more than a comfortable {comfortable}.0 m/min."
}

fn expect_warnings(director: TestClient, pace_needed: Str, warnings: [Text]) {
  for address in screens_with_totals {
    tab = director.open_tab(address)
    expect tab.texts(css(".totals dd"))[2] == pace_needed
    expect tab.texts(css(".too-fast")) == warnings
  }
}

test "there's a warning only when someone has to go faster than is comfortable" {
  (comfortable_pace, warnings) = each<(Int, List<Text>)>(
    (19, [lateness_warning(19, "2 min 38 s"), gap_warning(19, "25.0")]),
    (20, [gap_warning(20, "25.0")]),
    (25, []),
  )

  // With its halts or without, the school has 50 minutes for walking.
  course = each(stop_course, small_course)
  play(() => {
    School { director, .. } = school_with_stop()
    change_course(director, Course { ..course, comfortable_pace })
    expect_warnings(director, "20.0 m/min", warnings)
  })
}

test "the warning about the school's pace goes by the walking time" {
  play(() => {
    School { director, ana, .. } = school_with_opening()
    change_course(director, Course { ..opening_course, comfortable_pace: 19 })
    expect ana.open_tab("/").texts(css(".too-fast")) == [lateness_warning(19, "2 min 38 s")]
  })
}

test "the lateness counts every halt, even one that would come after the planned time" {
  play(() => {
    School { director, ana, veterans, .. } = school_with_stop()
    change_course(director, Course { ..stop_course, comfortable_pace: 15 })
    set_performance(ana, veterans, 300)
    warnings = [lateness_warning(15, "26 min 40 s"), gap_warning(15, "31.3")]
    expect_warnings(director, "25.0 m/min", warnings)
  })
}

test "a warning about the school's pace doesn't hide the one about the drummers' gap" {
  (bay_meters, comfortable_pace, warnings) = each<(Int, Int, List<Text>)>(
    (699, 18, [lateness_warning(18, "1 min 33 s"), gap_warning(18, "840.4")]),
    (650, 18, [lateness_warning(18, "1 min 33 s"), gap_warning(18, "34.8")]),
    (650, 30, [gap_warning(30, "34.8")]),
    (650, 35, []),
  )

  play(() => {
    director = signed_in("director")
    director.send(Server.sample.load())
    change_course(director, Course { bay_meters, comfortable_pace })
    expect_warnings(director, "18.4 m/min", warnings)
  })
}

type Bay = Int where 1 <= it < 700

test "each pace that's above the comfortable one has its own warning" (
  comfortable_pace: MetersAMinute,
  limit_minutes: LimitMinutes,
  bay_meters: Bay,
  has_stop: Bool,
) {
  set_time_limit(2m)

  // The school walks 1,000 m. The 160 m that pass the drummers gain 40 m on it, before they've gone
  // by or the avenue ends.
  stretch = min(160, 700 - bay_meters)
  var expected = List<Text>()
  if 1_000 > comfortable_pace * limit_minutes { expected.push("At a comfortable") }
  if has_stop and 1_000 * (stretch + 40) > comfortable_pace * limit_minutes * stretch {
    expected.push("Closing the drummers' gap")
  }

  play(() => {
    School { director, ana, eagle, .. } = small_school()
    if has_stop { director.send(Server.directing.set_rejoin(:behind(eagle))) }
    change_course(director, Course { comfortable_pace, limit_minutes, bay_meters })
    warnings = ana.open_tab("/").texts(css(".too-fast"))
    expect warnings.size == expected.size
    for index, warning in warnings { expect warning.starts_with(expected[index]) }
  })
}
