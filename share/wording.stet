// How figures are written for people.
import time { TimeOfDay }
import ./course { BoothMeters, Course, min_walking_seconds }
import ./procession { Halt, Pace, Procession, max_pace }
import ./sections { Centimeters, Formation }

// Leaves out the zeros at the end of a fraction, and never rounds.
pub fn meters(distance: Centimeters) -> Text {
  (whole, hundredths) = ((distance / 100).with_commas(), distance % 100)
  if hundredths == 0 { return "{whole} m" }
  if hundredths % 10 == 0 { return "{whole}.{hundredths / 10} m" }
  "{whole}.{hundredths.zero_pad(2)} m"
}

// Rounded up to a tenth, so that nobody who keeps to it is late.
pub fn pace(speed: Pace) -> Text {
  require speed >= 0
  claim never panics
  claim any shown: Int { reads_as(result, shown) and speed <= shown * 10 < speed + 10 }

  tenths = speed.ceil_div(10)
  "{(tenths / 10).with_commas()}.{tenths % 10} m/min"
}

// Whether the text says exactly this many tenths of a meter a minute.
spec fn reads_as(text: Str, tenths: Int) -> Bool {
  text == decimal_with_commas(tenths / 10) + "." + signed_decimal(tenths % 10) + " m/min"
}

// At the pace on the screen, and with every halt, the last row is over the finish line with the
// spare time still left.
pub proof fn shown_pace_is_fast_enough(procession: Procession) {
  spec course = procession.course
  spec standing = procession.halts().sum(halt => halt.ends - halt.begins)
  spec walking = (course.limit_minutes - course.spare_minutes) * 60 - standing
  claim any tenths: Int {
    reads_as(pace(procession.pace()), tenths)
      and tenths * 10 * walking >= (course.avenue_meters * 100 + procession.lengths.sum()) * 60
  }

  prove walking == procession.walking_seconds()
  shown = procession.pace().ceil_div(10)
  prove shown * 10 * walking >= procession.pace() * walking
  prove reads_as(pace(procession.pace()), shown)
}

// Why a parade that isn't walkable can't be approved.
pub fn too_fast(procession: Procession) -> Text {
  var reasons = List<Text>()
  if procession.pace() > max_pace {
    reasons.push("the school's pace is {pace(procession.pace())}")
  }

  if procession.stop_times() is some(times) and times.closing_pace > max_pace {
    reasons.push("closing the drummers' gap takes {pace(times.closing_pace)}")
  }

  "Too fast to approve: {reasons.join(", and ")}. The most is {max_pace / 100} m/min."
}

// Why a parade that leaves no time to walk can't be saved.
pub fn no_time_to_walk(course: Course, performing: Int) -> Text {
  standing = course.standing_seconds(performing)
  "The halts would take {elapsed(standing)}, and the planned time is {elapsed(course.planned_seconds())}. At least {min_walking_seconds} seconds have to be left for walking."
}

// What a watch shows this many seconds after the start.
pub fn clock(start: TimeOfDay, second: Int) -> Text {
  then = start.plus(1s * second)
  "{then.hour.zero_pad(2)}:{then.minute.zero_pad(2)}"
}

// The same with its seconds, if there are any. This is for a cue that others' places depend on,
// since the school walks some 20 m in a minute.
pub fn exact_clock(start: TimeOfDay, second: Int) -> Text {
  (minute, past) = (clock(start, second), start.plus(1s * second).second)
  if past == 0 { minute } else { "{minute}:{past.zero_pad(2)}" }
}

// A start that's moved either way, even across midnight, moves each clock time by just as much.
pub proof fn clock_follows_the_start(was: TimeOfDay, now: TimeOfDay, second: Size) {
  require second <= 240 * 60

  spec moved_ms = now.ms_since_midnight() - was.ms_since_midnight()
  spec before = was.plus(1s * second).ms_since_midnight()
  spec after = TimeOfDay.from_ms_since_midnight((before + moved_ms).floor_mod(86_400_000))
  claim clock(now, second) == clock(after, 0)
  claim exact_clock(now, second) == exact_clock(after, 0)
}

// The form asks for whole minutes, but a request can have any time of day. No two read the same.
pub fn exact_start(course: Course) -> Text {
  if course.start.ms == 0 { exact_clock(course.start, 0) } else { "{course.start}" }
}

pub fn from_and_to(start: TimeOfDay, halt: Halt) -> Text {
  "{exact_clock(start, halt.begins)} to {exact_clock(start, halt.ends)}"
}

// What the avenue's stopwatch shows.
pub fn elapsed(second: Int) -> Text {
  if second % 60 == 0 { "{second / 60} min" } else { "{second / 60} min {second % 60} s" }
}

pub fn makeup(formation: Formation) -> Text {
  rows = formation.rows() else return "Float"
  people = if formation is :drummers(_) {
    rows.headcount.with_noun("drummer", "drummers")
  } else {
    rows.headcount.with_noun("dancer", "dancers")
  }

  "{people} in {rows.count().with_noun("row", "rows")} of {rows.width}"
}

// This follows the word "booth", as in "booth 1 (200 m)".
pub fn which_booth(course: Course, booth: BoothMeters) -> Text {
  "{course.booth_number(booth)} ({meters(booth * 100)})"
}

// Such as "200 m, 450 m and 600 m".
pub fn booth_places(course: Course) -> Text {
  var places = course.booths.sorted().map(booth => meters(booth * 100))
  last = places.pop() else return ""
  if places.is_empty() { last } else { "{places.join(", ")} and {last}" }
}
