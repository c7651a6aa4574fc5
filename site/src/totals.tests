import ../../share/course { BoothMeters, Course, LimitMinutes, MetersAMinute }
import ../../share/sections { Length, PerformanceSeconds }

type Booth = Int where 1 <= it < 700
type Booths = List<Booth> where it.size <= 6 and Set.of(it).size == it.size
type ShortLength = Int where 50 <= it <= 20_000
type Lineup = List<(ShortLength, PerformanceSeconds)> where 1 <= it.size <= 6

// Walks the school down the avenue a second at a time, stopping for each performance at each booth.
// Returns how long it is until the last row is over the finish line.
fn stopwatch(course: Course, lineup: Lineup) -> Int {
  var due = List<(Int, Int)>(), length = 0  // how far the head has gone, and for how long it stops
  for (section_length, performance) in lineup {
    for booth in course.booths { due.push((length + booth * 100, performance)) }
    length += section_length
  }

  var second = 0, sixtieths = 0  // of a centimeter
  while sixtieths < (course.avenue_meters * 100 + length) * 60 {
    sixtieths += course.comfortable_pace * 100
    second += 1
    while due.find_where(((place, _)) => place * 60 <= sixtieths) is some(index) {
      second += due.remove(index).1
    }
  }

  second
}

test "the warning gives the lateness that a stopwatch would, and only if there's any" (
  lineup: Lineup,
  booths: Booths,
  comfortable_pace: MetersAMinute,
  limit_minutes: LimitMinutes,
  has_time_to_spare: Bool,
) {
  course = Course {
    booths: booths.map(place => BoothMeters(place)),
    comfortable_pace,
    limit_minutes,
    spare_minutes: if has_time_to_spare { 4 } else { 0 },
  }

  performances = lineup.map(((_, performance)) => performance)
  if not course.leaves_time_to_walk(performances.sum()) { return }  // It can't be saved.
  lengths = lineup.map(((length, _)) => Length(length))
  warnings = pace_warnings(Procession { course, lengths, performances, stop: none })

  late = stopwatch(course, lineup) - (limit_minutes - course.spare_minutes) * 60
  expect warnings.size == if late > 0 { 1 } else { 0 }
  for warning in warnings {
    expect warning
      == "At a comfortable {comfortable_pace}.0 m/min, the last row would finish {elapsed(late)} after the planned time ends."
  }
}

test "the largest parade's lateness is told in full" {
  course = Course {
    avenue_meters: 5_000,
    limit_minutes: 231,
    comfortable_pace: 5,
    booths: [1, 2, 3, 4, 5, 6],
  }

  (lengths, performances) =
    (List.filled(100, Length(4_000_000)), List.filled(100, PerformanceSeconds(23)))

  // 4,005 km take 801,000 minutes, and the halts leave one for walking.
  expect pace_warnings(Procession { course, lengths, performances, stop: none }) == [
    "At a comfortable 5.0 m/min, the last row would finish 800999 min after the planned time ends.",
  ]
}
