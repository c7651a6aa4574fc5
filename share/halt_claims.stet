// What's proved about the halts of every procession, wherever its booths are and whoever performs.
part of procession

// Each performance is counted exactly once at every booth, and nothing else halts the school.
pub proof fn each_performance_is_counted_once(
  procession: Procession,
  index: Size,
  booth: BoothMeters,
) {
  require index < procession.lengths.size

  spec halts = procession.halts()
  spec is_due = procession.performances[index] > 0 and procession.course.booths.has(booth)
  claim halts.count(halt => halt.section == index and halt.booth == booth)
    == if is_due { 1 } else { 0 }
  claim every halt in halts {
    halt.section < procession.lengths.size
      and halt.ends - halt.begins == procession.performances[halt.section]
  }

  // So the halts add up to the standing time that the pace goes by.
  claim halts.sum(halt => halt.ends - halt.begins) == procession.standing_seconds()

  queue = procession.queue()
  count_alike(halts, queue, index, booth)
  prove count_of(queue, index, booth) == count_of(procession.turns(), index, booth)
  prove count_of(procession.turns(), index, booth) == if is_due { 1 } else { 0 }
}

// A school that keeps the comfortable pace, and stands through every halt, is first over the finish
// line just as late as it's warned. If it isn't warned, it's there in time.
pub proof fn lateness_counts_every_halt(procession: Procession, second: Int) {
  spec course = procession.course
  spec planned = (course.limit_minutes - course.spare_minutes) * 60
  spec walking = second - procession.halts().sum(halt => halt.ends - halt.begins)
  spec has_finished = walking * course.comfortable_pace * 100
    >= (course.avenue_meters * 100 + procession.lengths.sum()) * 60
  claim match procession.comfortable_lateness() {
    some(late) => late > 0 and has_finished == (second >= planned + late)
    none => has_finished or second < planned
  }
}

// Halts never overlap. Those that fall due together go in starting order.
pub proof fn halts_are_in_order(procession: Procession, one: Size, other: Size) {
  require one < other < procession.halts().size

  spec earlier = procession.halts()[one]
  spec later = procession.halts()[other]
  claim earlier.ends <= later.begins and earlier.progress <= later.progress
  claim if earlier.progress == later.progress { earlier.section <= later.section }
}

// During a halt nobody moves, since every place goes by the progress. It's the first progress at
// which the performers' front is at the booth.
pub proof fn nobody_moves_in_a_halt(procession: Procession, place: Size, second: Size) {
  require place < procession.halts().size and second <= procession.course.limit_minutes * 60

  spec halt = procession.halts()[place]
  claim 0 < halt.begins < halt.ends <= procession.course.planned_seconds()
  claim if halt.begins <= second < halt.ends { procession.progress_at(second) == halt.progress }
  claim procession.front(halt.section, halt.progress - 1)
    < halt.booth * 100
    <= procession.front(halt.section, halt.progress)

  gets_to(procession, halt.section, halt.booth * 100, halt.progress)
  gets_to(procession, halt.section, halt.booth * 100, halt.progress - 1)
  prove every ahead in 0..place { procession.halts()[ahead].ends <= halt.begins } by {
    halts_are_in_order(procession, ahead, place)
  }
}

// A performance begins when its leader is told that they reach the booth, after any others that
// fall due at that moment and have their turn first.
pub proof fn performances_begin_on_arrival(procession: Procession, place: Size) {
  require place < procession.halts().size

  spec halts = procession.halts()
  spec halt = halts[place]
  spec arrival = procession.booth_second(halt.section, halt.booth)
  claim if place > 0 and halts[place - 1].progress == halt.progress {
    arrival < halt.begins and halt.begins == halts[place - 1].ends
  } else {
    halt.begins == arrival
  }

  splits_at(procession.queue(), place, halt.progress)
  if place > 0 { splits_at(procession.queue(), place - 1, halt.progress) }
}

// Outside the halts, the progress grows evenly with the time that has been spent walking.
pub proof fn walks_evenly_between_halts(procession: Procession, ended: Size, second: Size) {
  require ended <= procession.halts().size and second <= procession.course.limit_minutes * 60
  require every halt in procession.halts()[..ended] { halt.ends <= second }
  require ended == procession.halts().size or second < procession.halts()[ended].begins

  spec walked = second - procession.halts()[..ended].sum(halt => halt.ends - halt.begins)
  spec progress = procession.progress_at(second)
  spec walking = procession.walking_seconds()
  claim progress * walking <= walked * procession.distance() < (progress + 1) * walking
}

// Nor does it ever jump or go back, as a halt begins or ends.
pub proof fn progress_keeps_the_pace(procession: Procession, earlier: Size, later: Size) {
  require earlier <= later <= procession.course.planned_seconds()

  spec gained = procession.progress_at(later) - procession.progress_at(earlier)
  claim gained >= 0
    and (gained - 1) * procession.walking_seconds() <= (later - earlier) * procession.distance()

  (from, to) = (procession.progress_at(earlier), procession.progress_at(later))
  ends_as_planned(procession, earlier)
  ends_as_planned(procession, later)
  is_reached_at(procession, from, earlier)
  is_reached_at(procession, from, later)
  if from < to {
    is_reached_at(procession, from + 1, earlier)
    is_reached_at(procession, to, later)
    takes_at_least_the_walk(procession, from + 1, to)
    prove procession.seconds_walked(to) - procession.seconds_walked(from + 1) < later - earlier
    covers_at_most(procession, from + 1, to, later - earlier)
  }
}

// The time that a leader is given for a booth is just when their front is drawn reaching it.
pub proof fn booth_time_is_at_the_booth(
  procession: Procession,
  index: Size,
  booth: BoothMeters,
  second: Size,
) {
  require index < procession.lengths.size and procession.course.booths.has(booth)
  require second <= procession.course.limit_minutes * 60

  spec front = procession.front(index, procession.progress_at(second))
  claim (front >= booth * 100) == (second >= procession.booth_second(index, booth))

  gets_to(procession, index, booth * 100, procession.progress_at(second))
  is_reached_at(procession, procession.progress_to(index, booth * 100), second)
}

// ## Lemmas

proof fn count_alike(halts: [Halt], turns: [Turn], section: Size, booth: BoothMeters) {
  require halts.size == turns.size
  require every place, halt in halts {
    halt.section == turns[place].section and halt.booth == turns[place].booth
  }

  claim halts.count(halt => halt.section == section and halt.booth == booth)
    == count_of(turns, section, booth)

  if halts.size > 0 { count_alike(halts[1..], turns[1..], section, booth) }
}

proof fn ends_as_planned(procession: Procession, second: Size) {
  require second <= procession.course.planned_seconds()
  claim procession.progress_at(second) <= procession.distance()

  halts = procession.halts()
  ended = halts.find_where(halt => second < halt.ends) else halts.size
  if ended == halts.size {
    walks_evenly_between_halts(procession, ended, second)
    prove second - duration(halts[..ended]) <= procession.walking_seconds()
  } else {
    prove procession.is_halt_for(ended, halts[ended])
    splits_at(procession.queue(), ended + 1, procession.distance())
    prove second < procession.second_at(procession.distance())
    is_reached_at(procession, procession.distance(), second)
  }
}

proof fn covers_at_most(procession: Procession, from: Size, to: Size, seconds: Size) {
  require from <= to <= procession.distance()
  require procession.seconds_walked(to) - procession.seconds_walked(from) < seconds
  claim (to - from) * procession.walking_seconds() <= seconds * procession.distance()

  (walking, distance) = (procession.walking_seconds(), procession.distance())
  prove to * walking <= procession.seconds_walked(to) * distance
  prove from * walking > (procession.seconds_walked(from) - 1) * distance
}

// Halts only add to the time that a stretch takes.
proof fn takes_at_least_the_walk(procession: Procession, from: Size, to: Size) {
  require from <= to <= procession.distance()
  claim procession.second_at(to) - procession.second_at(from)
    >= procession.seconds_walked(to) - procession.seconds_walked(from)
}

// In a queue, those that fall due before some progress are all at the front.
proof fn splits_at(queue: [Turn], count: Size, progress: Int) {
  require count <= queue.size
  require every j, later in queue {
    every i in 0..j { queue[i].progress <= later.progress }
  }

  claim if count == 0 or queue[count - 1].progress < progress {
    stood_before(queue, progress) >= total(queue[..count])
  }

  claim if count == queue.size or progress <= queue[count].progress {
    stood_before(queue, progress) <= total(queue[..count])
  }

  prove stood_before(queue, progress)
    == stood_before(queue[..count], progress) + stood_before(queue[count..], progress)
  prove 0 <= stood_before(queue[count..], progress)
    and stood_before(queue[..count], progress) <= total(queue[..count])
}

// ## What the code's own claims go by

spec fn Procession.is_due(self, turn: Turn) -> Bool {
  turn.section < @lengths.size
    and @course.booths.has(turn.booth)
    and turn.booth < @course.avenue_meters
    and turn.seconds == @performances[turn.section]
    and turn.seconds > 0
    and turn.progress == @progress_to(turn.section, turn.booth * 100)
    and 0 < turn.progress < @distance()
}

// The sections ahead of `next` have their turn at every booth, and `next` has its first `done`.
spec fn Procession.has_turns_up_to(self, turns: [Turn], next: Int, done: Int) -> Bool {
  every section, seconds in @performances {
    every booth: BoothMeters {
      visited = if section < next {
        @course.booths.size
      } else if section == next {
        done
      } else {
        0
      }

      count_of(turns, section, booth)
        == if seconds > 0 { @course.booths[..visited].count(other => other == booth) } else { 0 }
    }
  }
}

spec fn count_of(turns: [Turn], section: Int, booth: Int) -> Int {
  turns.count(turn => turn.section == section and turn.booth == booth)
}

spec fn Procession.is_halt_for(self, place: Int, halt: Halt) -> Bool {
  turn = @queue()[place]
  (halt.section, halt.booth, halt.progress) == (turn.section, turn.booth, turn.progress)
    and halt.begins == @seconds_walked(turn.progress) + total(@queue()[..place])
    and halt.ends == halt.begins + turn.seconds
}

spec fn duration(halts: [Halt]) -> Int { halts.sum(halt => halt.ends - halt.begins) }
spec fn total(turns: [Turn]) -> Int { turns.sum(turn => turn.seconds) }

spec fn stood_before(turns: [Turn], progress: Int) -> Int {
  turns.sum(turn => if turn.progress < progress { turn.seconds } else { 0 })
}
