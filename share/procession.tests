// Five sections of 20, 40, 100, 60 and 80 m, of which the second is the drummers. With the avenue,
// that's 1,000 m to walk in 50 minutes, so each meter takes 3 seconds.
fn rejoining(behind: Size?) -> Procession {
  Procession {
    course: Course { limit_minutes: 52, spare_minutes: 2 },
    lengths: [2_000, 4_000, 10_000, 6_000, 8_000],
    performances: [0, 0, 0, 0, 0],
    stop: behind.map(index => Stop { drummers: 1, behind: index }),
  }
}

fn finish_minutes(procession: Procession) -> List<F64> {
  List.filled_by(procession.lengths.size, index => F64(procession.finish_second(index)) / 60.0)
}

test "where the drummers rejoin changes who finishes when" {
  expect finish_minutes(rejoining(none)) == [36.0, 38.0, 43.0, 46.0, 50.0]
  expect finish_minutes(rejoining(2)) == [36.0, 43.0, 41.0, 46.0, 50.0]
  expect finish_minutes(rejoining(3)) == [36.0, 46.0, 41.0, 44.0, 50.0]
  expect finish_minutes(rejoining(4)) == [36.0, 50.0, 41.0, 44.0, 48.0]
}

test "where the drummers rejoin doesn't change the length or the pace" {
  procession = rejoining(each(none, some(2), some(3), some(4)))
  expect procession.length() == 30_000 and procession.pace() == 2_000
}

test "the gap is closed by the time that the drummers rejoin" {
  // 160 m of sections have to make up 40 m, so they walk a quarter faster.
  expect rejoining(3).stop_times()
    == StopTimes { steps_in: 26 * 60, gap_closed: 34 * 60, rejoins: 34 * 60, closing_pace: 2_500 }
}

test "the gap is closed before it reaches the finish line" {
  // 240 m of sections pass, but the bay is only 200 m from the line.
  expect rejoining(4).stop_times()
    == StopTimes { steps_in: 26 * 60, gap_closed: 36 * 60, rejoins: 38 * 60, closing_pace: 2_400 }
}

test "the largest parade doesn't overflow" {
  procession = Procession {
    course: Course {
      avenue_meters: 5_000,
      bay_meters: each(1, 4_999),
      limit_minutes: each(5, 240),
    },
    lengths: List.filled(100, 4_000_000),
    performances: List.filled(100, 0),
    stop: Stop { drummers: 0, behind: 99 },
  }

  expect procession.finish_second(0) == procession.course.planned_seconds()
  check_times(procession)
}

test "the sections that pass the drummers are drawn at the pace that they're told" {
  procession = rejoining(each(2, 3, 4))
  times = procession.stop_times() else never
  for minute in 0..50 {
    (from, to) = (procession.progress_at(minute * 60), procession.progress_at(minute * 60 + 60))
    is_closing = times.steps_in <= minute * 60 < times.gap_closed
    expect procession.front(2, to) - procession.front(2, from)
      == if is_closing { times.closing_pace } else { procession.pace() }
  }
}

type Bay = Int where 1 <= it < 700

test "every time agrees with where the sections are at that second" (
  meters: List<u8>,
  first: u8,
  second: u8,
  bay_meters: Bay,
) {
  var lengths = ([u8(30), 7] + meters).map(whole => Length(Int(whole) * 100 + 53))
  lengths.truncate(max_sections)
  (a, b) = (Int(first) % lengths.size, Int(second) % lengths.size)
  stop = if a == b { none } else { some(Stop { drummers: min(a, b), behind: max(a, b) }) }
  (course, performances) =
    (Course { bay_meters, limit_minutes: 13 }, lengths.map(_ => PerformanceSeconds(0)))
  check_times(Procession { course, lengths, performances, stop })
}

fn check_times(procession: Procession) {
  line = procession.course.finish_line()
  for index in 0..procession.lengths.size {
    expect procession.entry_second(index)
      == first_second(procession, at => procession.front(index, at) >= 0)
    expect procession.finish_second(index)
      == first_second(procession, at => procession.tail(index, at) >= line)
  }

  (some(stop), some(times)) = (procession.stop, procession.stop_times()) else return
  for second in 0..=procession.course.planned_seconds() {
    is_in_bay = procession.is_in_bay(stop.drummers, procession.progress_at(second))
    expect is_in_bay == (times.steps_in <= second < times.rejoins)
  }
}

// Watches the parade with a stopwatch.
fn first_second(procession: Procession, has_happened: fn(Centimeters) -> Bool) -> Int {
  var second = 0
  while not has_happened(procession.progress_at(second)) { second += 1 }
  second
}

// ## Halts

fn with_halts(
  performances: List<PerformanceSeconds>,
  booths: List<BoothMeters>,
  behind: Size?,
) -> Procession {
  Procession { ..rejoining(behind), course: Course { limit_minutes: 53, booths }, performances }
}

// Each is a section, a booth, and the seconds at which it begins and ends.
fn listed(halts: [Halt]) -> List<(Int, Int, Int, Int)> {
  halts.map(halt => (Int(halt.section), Int(halt.booth), halt.begins, halt.ends))
}

test "drummers whose bay is at a booth perform there once, as they step in" {
  procession = with_halts([0, 60, 30, 0, 0], [600, 500], 3)
  expect procession.pace() == 2_000
  expect listed(procession.halts()) == [
    (1, 500, 1_560, 1_620), (2, 500, 1_716, 1_746), (2, 600, 1_986, 2_016), (1, 600, 2_460, 2_520),
  ]
  expect procession.stop_times()
    == StopTimes { steps_in: 26 * 60, gap_closed: 36 * 60, rejoins: 36 * 60, closing_pace: 2_500 }
  expect finish_minutes(procession) == [38.0, 49.0, 44.0, 47.0, 53.0]
}

test "sections that reach booths together take turns, and whatever else happens then is timed then" {
  procession = with_halts([60, 30, 0, 0, 0], [200, 220], none)
  expect listed(procession.halts())
    == [(0, 200, 600, 660), (0, 220, 720, 780), (1, 200, 780, 810), (1, 220, 870, 900)]
  expect procession.booth_second(1, 200) == 12 * 60 and procession.entry_second(4) == 12 * 60
}

test "the largest parade doesn't overflow with 600 halts" {
  procession = Procession {
    course: Course {
      avenue_meters: 5_000,
      bay_meters: each(1, 4_999),
      limit_minutes: 231,
      booths: [4_999, 1, 2, 2_500, 2_501, 4_998],
    },
    lengths: List.filled(100, 4_000_000),
    performances: List.filled(100, 23),
    stop: Stop { drummers: 0, behind: 99 },
  }

  halts = procession.halts()
  expect halts.size == 600 and procession.walking_seconds() == 60
  expect procession.finish_second(0) == 231 * 60
  expect procession.progress_at(231 * 60) == procession.distance()
  for halt in halts {
    expect procession.progress_at(halt.ends - 1) == halt.progress
  }
}

// Whole tens of meters, so that sections often reach booths, the bay and the lines together.
type Tens = Int where 1 <= it <= 9
type Seconds = Int where 0 <= it <= 20
type Marching = List<(Tens, Seconds)> where 2 <= it.size <= 6
type Places = List<Tens> where it.size <= 6

test "the halts and the times agree with a school that's walked a centimeter at a time" (
  marching: Marching,
  places: Places,
  bay: Tens,
  first: u8,
  second: u8,
  is_ragged: Bool,
) {
  set_time_limit(2m)
  (a, b) = (Int(first) % marching.size, Int(second) % marching.size)
  var booths = List<BoothMeters>()
  for tens in places {
    if not booths.has(tens * 10) { booths.push(tens * 10) }
  }

  procession = Procession {
    course: Course { avenue_meters: 100, bay_meters: bay * 10, limit_minutes: 13, booths },
    lengths: marching.map(((tens, _)) => Length(tens * if is_ragged { 137 } else { 1_000 })),
    performances: marching.map(((_, seconds)) => PerformanceSeconds(seconds)),
    stop: if a == b { none } else { some(Stop { drummers: min(a, b), behind: max(a, b) }) },
  }

  check_by_walking(procession)
  check_times(procession)
  for halt in procession.halts() {
    for during in halt.begins..halt.ends { expect procession.progress_at(during) == halt.progress }
  }
}

// This follows the rules for halts in NOTES.md, and takes only the places from the procession.
fn check_by_walking(procession: Procession) {
  Procession { course, lengths, performances, .. } = procession
  distance = course.avenue_meters * 100 + lengths.sum()
  walking = course.limit_minutes * 60 - performances.sum() * course.booths.size
  var halts = List<(Int, Int, Int, Int)>(), stood = 0
  var booths_ahead = lengths.map(_ => course.booths.sorted())
  for progress in 0..=distance {
    walked = (progress * walking).ceil_div(distance)
    now = walked + stood
    for index, seconds in performances {
      while booths_ahead[index].first() is some(next)
          and procession.front(index, progress) >= next * 100 {
        booth = booths_ahead[index].remove(0)
        expect procession.booth_second(index, booth) == now
        if seconds > 0 {
          halts.push((index, booth, walked + stood, walked + stood + seconds))
        }

        stood += seconds
      }
    }
  }

  expect walking + stood == course.limit_minutes * 60
  expect listed(procession.halts()) == halts
}
