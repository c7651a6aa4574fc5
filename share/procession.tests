// Five sections of 20, 40, 100, 60 and 80 m, of which the second is the drummers. With the avenue,
// that's 1,000 m to walk in 50 minutes, so each meter takes 3 seconds.
fn rejoining(behind: Size?) -> Procession {
  Procession {
    course: Course { limit_minutes: 52, spare_minutes: 2 },
    lengths: [2_000, 4_000, 10_000, 6_000, 8_000],
    stop: behind.map(index => Stop { drummers: 1, behind: index }),
  }
}

fn finish_minutes(procession: Procession) -> List<F64> {
  List.filled_by(procession.lengths.size, index => F64(procession.finish_second(index)) / 60.0)
}

test "where the drummers rejoin changes who finishes when" {
  expect finish_minutes(rejoining(none)) == [36.0, 38.0, 43.0, 46.0, 50.0]
  expect finish_minutes(rejoining(2)) == [36.0, 43.0, 41.0, 46.0, 50.0]
  expect finish_minutes(rejoining(3)) == [36.0, 46.0, 41.0, 44.0, 50.0]
  expect finish_minutes(rejoining(4)) == [36.0, 50.0, 41.0, 44.0, 48.0]
}

test "where the drummers rejoin doesn't change the length or the pace" {
  procession = rejoining(each(none, some(2), some(3), some(4)))
  expect procession.length() == 30_000 and procession.pace() == 2_000
}

test "the gap is closed by the time that the drummers rejoin" {
  // 160 m of sections have to make up 40 m, so they walk a quarter faster.
  expect rejoining(3).stop_times()
    == StopTimes { steps_in: 26 * 60, gap_closed: 34 * 60, rejoins: 34 * 60, closing_pace: 2_500 }
}

test "the gap is closed before it reaches the finish line" {
  // 240 m of sections pass, but the bay is only 200 m from the line.
  expect rejoining(4).stop_times()
    == StopTimes { steps_in: 26 * 60, gap_closed: 36 * 60, rejoins: 38 * 60, closing_pace: 2_400 }
}

test "the largest parade doesn't overflow" {
  procession = Procession {
    course: Course {
      avenue_meters: 5_000,
      bay_meters: each(1, 4_999),
      limit_minutes: each(5, 240),
    },
    lengths: List.filled(100, 4_000_000),
    stop: Stop { drummers: 0, behind: 99 },
  }

  expect procession.finish_second(0) == procession.course.seconds()
  check_times(procession)
}

test "the sections that pass the drummers are drawn at the pace that they're told" {
  procession = rejoining(each(2, 3, 4))
  times = procession.stop_times() else never
  for minute in 0..50 {
    (from, to) = (procession.progress_at(minute * 60), procession.progress_at(minute * 60 + 60))
    is_closing = times.steps_in <= minute * 60 < times.gap_closed
    expect procession.front(2, to) - procession.front(2, from)
      == if is_closing { times.closing_pace } else { procession.pace() }
  }
}

type Bay = Int where 1 <= it < 700

test "every time agrees with where the sections are at that second" (
  meters: List<u8>,
  first: u8,
  second: u8,
  bay_meters: Bay,
) {
  var lengths = ([u8(30), 7] + meters).map(whole => Length(Int(whole) * 100 + 53))
  lengths.truncate(max_sections)
  (a, b) = (Int(first) % lengths.size, Int(second) % lengths.size)
  stop = if a == b { none } else { some(Stop { drummers: min(a, b), behind: max(a, b) }) }
  check_times(Procession { course: Course { bay_meters, limit_minutes: 13 }, lengths, stop })
}

fn check_times(procession: Procession) {
  line = procession.course.finish_line()
  for index in 0..procession.lengths.size {
    expect procession.entry_second(index)
      == first_second(procession, at => procession.front(index, at) >= 0)
    expect procession.finish_second(index)
      == first_second(procession, at => procession.tail(index, at) >= line)
  }

  (some(stop), some(times)) = (procession.stop, procession.stop_times()) else return
  for second in 0..=procession.course.seconds() {
    is_in_bay = procession.is_in_bay(stop.drummers, procession.progress_at(second))
    expect is_in_bay == (times.steps_in <= second < times.rejoins)
  }
}

// Watches the parade with a stopwatch.
fn first_second(procession: Procession, has_happened: fn(Centimeters) -> Bool) -> Int {
  var second = 0
  while not has_happened(procession.progress_at(second)) { second += 1 }
  second
}
