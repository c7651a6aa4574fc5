// What's proved about every procession, wherever its drummers rejoin.
part of procession

// At the finish, each section has a stretch of its own within the parade's length. That length is
// the sum of theirs, so there's no room for a gap, or for counting the drummers twice.
pub proof fn each_section_is_counted_once(procession: Procession, one: Size, other: Size) {
  require one < procession.lengths.size and other < procession.lengths.size

  spec one_front = procession.finish_offset(one)
  spec other_front = procession.finish_offset(other)
  claim 0 <= one_front and one_front + procession.lengths[one] <= procession.lengths.sum()
  claim one == other
    or one_front + procession.lengths[one] <= other_front
    or other_front + procession.lengths[other] <= one_front

  start_in_order(procession.lengths, one, other)
  place_around_stop(procession, one)
  place_around_stop(procession, other)
}

// The sections line up in order behind the start line, with no room between them.
pub proof fn sections_start_in_order(procession: Procession, index: Size) {
  require index < procession.lengths.size
  claim procession.front(index, 0) == if index == 0 { 0 } else { procession.tail(index - 1, 0) }
}

// They finish in that order too, except that the drummers are overtaken by the section that they
// rejoin behind, and by those in between.
pub proof fn only_the_drummers_are_overtaken(procession: Procession, one: Size, other: Size) {
  require one < other < procession.lengths.size
  claim (procession.finish_offset(other) < procession.finish_offset(one))
    == (procession.stop is some(stop) and one == stop.drummers and other <= stop.behind)

  place_around_stop(procession, one)
  place_around_stop(procession, other)
}

pub proof fn nobody_finishes_late(procession: Procession, index: Size) {
  require index < procession.lengths.size
  claim procession.finish_second(index) <= procession.course.limit_minutes * 60

  // Nobody finishes behind the parade's tail, which is on time.
  each_section_is_counted_once(procession, index, index)
}

// The finishing time that a leader is given is just when their section is drawn crossing the line.
pub proof fn finishing_time_is_at_the_line(procession: Procession, index: Size, second: Size) {
  require index < procession.lengths.size and second <= procession.course.limit_minutes * 60

  spec tail = procession.tail(index, procession.progress_at(second))
  claim (tail >= procession.course.avenue_meters * 100)
    == (second >= procession.finish_second(index))

  place_around_stop(procession, index)
  progress = procession.progress_at(second)
  line = procession.course.finish_line()
  needed = line + procession.finish_offset(index) + procession.lengths[index]
  prove (tail >= line) == (progress >= needed)
  each_section_is_counted_once(procession, index, index)
  is_reached_at(procession, needed, second)
}

// The same goes for the entry time and the start line, even for those who enter in a hurry.
pub proof fn entry_time_is_at_the_line(procession: Procession, index: Size, second: Size) {
  require index < procession.lengths.size and second <= procession.course.limit_minutes * 60

  spec front = procession.front(index, procession.progress_at(second))
  claim (front >= 0) == (second >= procession.entry_second(index))

  gets_to(procession, index, 0, procession.progress_at(second))
  is_reached_at(procession, procession.progress_to(index, 0), second)
}

pub proof fn nobody_collides(procession: Procession, one: Size, other: Size, progress: Size) {
  require one < other < procession.lengths.size and progress <= procession.distance()
  claim procession.is_in_bay(one, progress)
    or procession.front(other, progress) <= procession.tail(one, progress)
    or procession.front(one, progress) <= procession.tail(other, progress)

  place_around_stop(procession, one)
  place_around_stop(procession, other)
}

// ## The bay
// These limit the excuse in `nobody_collides`.

// Only the drummers are ever in the bay, and only if they have a stop. They stand still there, from
// when their first row gets to it until the section that they rejoin behind has gone by.
pub proof fn only_the_drummers_wait(procession: Procession, index: Size, progress: Size) {
  require index < procession.lengths.size

  spec bay = procession.course.bay_meters * 100
  claim procession.is_in_bay(index, progress)
    == (procession.stop is some(stop)
      and index == stop.drummers
      and procession.front(index, progress) >= bay
      and procession.tail(stop.behind, progress) < bay)
  claim if procession.is_in_bay(index, progress) { procession.front(index, progress) == bay }
}

// The drummers are drawn in the bay from the second when they're told to step in, until the one
// when they're told to rejoin. That's within the planned time.
pub proof fn bay_times_match_the_drawing(procession: Procession, second: Size) {
  require second <= procession.course.limit_minutes * 60

  claim (procession.stop_times() is none) == (procession.stop is none)
  claim if (procession.stop, procession.stop_times()) is (some(stop), some(times)) {
    procession.is_in_bay(stop.drummers, procession.progress_at(second))
        == (times.steps_in <= second < times.rejoins)
      and 0 < times.steps_in <= times.rejoins <= procession.course.planned_seconds()
  }

  if procession.stop is some(stop) {
    arrival = procession.bay_arrival(stop)
    is_reached_at(procession, arrival, second)
    is_reached_at(procession, arrival + procession.passing_length(stop), second)
    times_are_in_order(procession, arrival, arrival + procession.passing_length(stop))
  }
}

// ## Closing the gap

// Until the drummers step in, every section keeps its starting place in the parade. From the time
// that's given for closing the gap, and no sooner, those that pass them have their finishing
// places.
pub proof fn gap_closes_when_told(procession: Procession, index: Size, second: Size) {
  require index < procession.lengths.size and second <= procession.course.limit_minutes * 60

  spec progress = procession.progress_at(second)
  spec offset = progress - procession.front(index, progress)
  claim if (procession.stop, procession.stop_times()) is (some(stop), some(times)) {
    times.steps_in <= times.gap_closed <= times.rejoins
      and (second >= times.steps_in or offset == procession.lengths[..index].sum())
      and (not (stop.drummers < index <= stop.behind)
        or (offset == procession.finish_offset(index)) == (second >= times.gap_closed))
  }

  if procession.stop is some(stop) {
    place_around_stop(procession, index)
    arrival = procession.bay_arrival(stop)
    is_reached_at(procession, arrival, second)
    closed = arrival + procession.closing_stretch(stop)
    is_reached_at(procession, closed, second)
    times_are_in_order(procession, arrival, closed)
    times_are_in_order(procession, closed, arrival + procession.passing_length(stop))
  }
}

// The sections that pass the drummers are drawn walking evenly while they close the gap, and the
// pace that they're given is that walk's, rounded up to a whole centimeter a minute.
pub proof fn closing_pace_matches_the_drawing(
  procession: Procession,
  stop: Stop,
  times: StopTimes,
  index: Size,
  progress: Size,
) {
  require procession.stop == stop and procession.stop_times() == times
  require stop.drummers < index <= stop.behind

  // The walk is between the two times that they're given.
  spec from = procession.bay_arrival(stop)
  spec stretch = procession.closing_stretch(stop)
  spec to = from + stretch
  claim times.steps_in == procession.second_at(from)
  claim times.gap_closed == procession.second_at(to)

  spec walked = stretch + procession.lengths[stop.drummers]
  claim procession.front(index, to) == procession.front(index, from) + walked
  claim if from <= progress <= to {
    procession.front(index, progress)
      == procession.front(index, from) + walked * (progress - from) / stretch
  }

  // The walk takes `time / distance` seconds, apart from any halts.
  spec time = procession.walking_seconds() * stretch
  claim (times.closing_pace - 1) * time
    < procession.distance() * 60 * walked
    <= times.closing_pace * time

  // They've stopped hurrying by the time that they reach the finish line.
  claim procession.front(index, to) <= procession.course.avenue_meters * 100

  place_around_stop(procession, index)
  if from <= progress <= to {
    (gap, done) = (procession.lengths[stop.drummers], progress - from)
    walks_evenly(gap, stretch, done)
    prove procession.gap_closed(stop, done) == gap * done / stretch
    prove procession.front(index, progress)
      == procession.front(index, from) + done + gap * done / stretch
  }
}

// Whatever the stop asks of a section, it's never to walk backward.
pub proof fn nobody_walks_backward(
  procession: Procession,
  index: Size,
  earlier: Size,
  later: Size,
) {
  require index < procession.lengths.size and earlier <= later
  claim procession.front(index, earlier) <= procession.front(index, later)

  place_around_stop(procession, index)
}

// In a parade that can be approved, nobody is ever drawn walking faster than 100 m/min, give or
// take the centimeter that places are rounded to.
pub proof fn nobody_has_to_run(procession: Procession, index: Size, earlier: Size, later: Size) {
  require procession.is_walkable() and index < procession.lengths.size and earlier <= later

  // The walk takes `time / distance` seconds, apart from any halts.
  spec walked = procession.front(index, later) - procession.front(index, earlier)
  spec time = (later - earlier) * procession.walking_seconds()
  claim (walked - 1) * procession.distance() * 60 <= 100 * 100 * time

  most = 100 * 100 * procession.walking_seconds()
  if (procession.stop, procession.stop_times()) is (some(stop), some(times))
      and stop.is_passed_by(index) {
    closing_pace_matches_the_drawing(procession, stop, times, index, 0)
    (gap, stretch) = (procession.lengths[stop.drummers], procession.closing_stretch(stop))
    arrival = procession.bay_arrival(stop)
    (from, to) = (max(0, earlier - arrival), max(0, later - arrival))
    gains_evenly(gap, stretch, min(from, stretch), min(to, stretch), later - earlier)
    prove procession.gap_closed(stop, from) == gap * min(from, stretch) / stretch
    prove procession.gap_closed(stop, to) == gap * min(to, stretch) / stretch

    // So they never go faster than when they're closing the gap, and that's within the limit.
    prove (walked - 1) * stretch <= (later - earlier) * (stretch + gap)
    prove times.closing_pace <= 100 * 100
    keeps_under(
      walked - 1,
      later - earlier,
      stretch + gap,
      stretch,
      procession.distance() * 60,
      most,
    )
  } else {
    // Everyone else keeps the school's pace, or stands in the bay.
    prove walked <= later - earlier
    prove procession.distance() * 60 <= most
  }
}

// ## Lemmas

proof fn walks_evenly(gap: Size, stretch: Size, done: Size) {
  require stretch > 0
  claim done + gap * done / stretch == (stretch + gap) * done / stretch
  claim gap * stretch / stretch == gap
}

proof fn gains_evenly(gap: Size, stretch: Size, from: Size, to: Size, progress: Size) {
  require stretch > 0 and from <= to <= from + progress
  claim (gap * to / stretch - gap * from / stretch - 1) * stretch <= gap * progress
}

// Someone who walks at most `fast / steady` times as far as the school's progress.
proof fn keeps_under(
  walked: Int,
  progress: Size,
  fast: Size,
  steady: Size,
  distance: Size,
  most: Size,
) {
  require steady > 0 and walked * steady <= progress * fast and distance * fast <= most * steady
  claim walked * distance <= most * progress
}

// How much progress it takes to cover `way` at the closing pace.
proof fn hurries_to(gap: Size, stretch: Size, way: Size, done: Size) {
  require stretch > 0

  spec needed = (way * stretch).ceil_div(stretch + gap)
  claim (done + gap * done / stretch >= way) == (done >= needed)
  claim needed <= way
  claim if done >= stretch { gap * done / stretch >= gap } else { gap * done / stretch <= gap }
}

proof fn gets_to(procession: Procession, index: Size, place: Size, progress: Size) {
  require index < procession.lengths.size and place < procession.course.finish_line()
  claim (procession.front(index, progress) >= place)
    == (progress >= procession.progress_to(index, place))

  place_around_stop(procession, index)
  (needed, steady) = (procession.progress_to(index, place), procession.start_offset(index) + place)
  if procession.stop is some(stop)
      and stop.is_passed_by(index)
      and steady > procession.bay_arrival(stop) {
    (gap, stretch) = (procession.lengths[stop.drummers], procession.closing_stretch(stop))
    arrival = procession.bay_arrival(stop)
    done = max(0, progress - arrival)
    hurried = ((steady - arrival) * stretch).ceil_div(stretch + gap)
    prove needed == max(arrival + hurried, steady - gap)
    hurries_to(gap, stretch, steady - arrival, done)
    prove procession.gap_closed(stop, done) == min(gap, gap * done / stretch)
    prove (progress + procession.gap_closed(stop, done) >= steady) == (progress >= needed)
  }
}

proof fn is_reached_at(procession: Procession, progress: Size, second: Size) {
  require progress <= procession.distance() and second <= procession.course.limit_minutes * 60
  claim (procession.progress_at(second) >= progress) == (second >= procession.second_at(progress))

  (halts, queue) = (procession.halts(), procession.queue())
  ended = halts.find_where(halt => second < halt.ends) else halts.size
  splits_at(queue, ended, progress)
  if ended < halts.size {
    splits_at(queue, ended + 1, progress)
    prove procession.is_halt_for(ended, halts[ended])
    walks_longer(procession, progress, halts[ended].progress)
  }

  if ended > 0 {
    prove procession.is_halt_for(ended - 1, halts[ended - 1])
    walks_longer(procession, progress, halts[ended - 1].progress)
    prove second - total(queue[..ended]) >= procession.seconds_walked(halts[ended - 1].progress)
  }

  if ended < halts.size and halts[ended].begins <= second {
    prove procession.progress_at(second) == halts[ended].progress
  } else {
    walked = second - total(queue[..ended])
    rounds_alike(walked, progress, procession.distance(), procession.walking_seconds())
    prove procession.progress_at(second)
      == walked * procession.distance() / procession.walking_seconds()
    prove (procession.progress_at(second) >= progress)
      == (walked >= procession.seconds_walked(progress))
  }
}

proof fn rounds_alike(walked: Size, progress: Size, distance: Size, walking: Size) {
  require distance > 0 and walking > 0
  claim (walked * distance / walking >= progress)
    == (walked >= (progress * walking).ceil_div(distance))
}

proof fn walks_longer(procession: Procession, one: Size, other: Size) {
  require one <= procession.distance() and other <= procession.distance()
  claim if one <= other {
    procession.seconds_walked(one) <= procession.seconds_walked(other)
  } else {
    procession.seconds_walked(one) >= procession.seconds_walked(other)
  }
}

proof fn times_are_in_order(procession: Procession, earlier: Size, later: Size) {
  require 0 < earlier <= later <= procession.distance()
  claim 0
    < procession.second_at(earlier)
    <= procession.second_at(later)
    <= procession.course.planned_seconds()
}

// Says where a section starts, compared with the drummers and with the last section to pass them.
proof fn place_around_stop(procession: Procession, index: Size) {
  require index < procession.lengths.size
  claim if procession.stop is some(stop) {
    are_in_order(procession.lengths, index, stop.drummers)
      and are_in_order(procession.lengths, index, stop.behind)
      and are_in_order(procession.lengths, stop.drummers, stop.behind)
  }
}

spec fn are_in_order(lengths: [Length], one: Int, other: Int) -> Bool {
  (one >= other or lengths[..one].sum() + lengths[one] <= lengths[..other].sum())
    and (other >= one or lengths[..other].sum() + lengths[other] <= lengths[..one].sum())
    and lengths[..other + 1].sum() == lengths[..other].sum() + lengths[other]
}

proof fn start_in_order(lengths: [Length], one: Size, other: Size) {
  require one < lengths.size and other < lengths.size
  claim are_in_order(lengths, one, other)
}
