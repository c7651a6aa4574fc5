// Turns lengths into places and times. A section is known here by its index in the starting order.
//
// The clock starts with the head of the parade on the start line, and the school keeps the one pace
// that takes its tail over the finish line as the planned time ends. *Progress* is how far that
// pace has carried it so far. It doesn't grow during a *halt*, in which the whole school stands
// still while a section performs at a booth. So halts change the times, and never the places.
//
// At the bay, the drummers step aside and stand still. The sections that pass them walk faster
// until they've closed the gap that the drummers left. That opens a gap of the same length behind
// them, which the drummers step into, so the parade ends as long as it began.
part procession_claims
part halt_claims
part start_claims

import ./course { BoothMeters, Course }
import ./sections { Centimeters, Length, PerformanceSeconds, max_length, max_sections }

// The drummers wait in the bay until the section `behind` has gone by, and rejoin behind it.
pub data Stop { drummers: Size, behind: Size } where drummers < behind

pub data Procession {
  course: Course,
  lengths: List<Length>,
  performances: List<PerformanceSeconds>,
  stop: Stop?,
}
  where performances.size == lengths.size <= max_sections
    and (stop is not some(chosen) or chosen.behind < lengths.size)
    and course.leaves_time_to_walk(performances.sum())

pub fn Procession.length(self) -> Centimeters {
  claim never panics
  claim 0 <= result <= max_sections * max_length

  @lengths.sum()
}

// How far the school has to walk, which is the avenue and then its own length.
pub fn Procession.distance(self) -> Centimeters {
  claim never panics
  claim result == @course.avenue_meters * 100 + @lengths.sum()

  @course.finish_line() + @length()
}

pub fn Procession.standing_seconds(self) -> Int {
  claim never panics

  @course.standing_seconds(@performances.sum())
}

pub fn Procession.walking_seconds(self) -> Int {
  claim never panics
  claim result
    == (@course.limit_minutes - @course.spare_minutes) * 60
      - @course.booths.size * @performances.sum()
  claim 60 <= result <= @course.planned_seconds()

  @course.planned_seconds() - @standing_seconds()
}

// ## Places

// How far a section's front is behind the head of the parade as it starts.
pub fn Procession.start_offset(self, index: Size) -> Centimeters {
  require index <= @lengths.size
  claim never panics
  claim 0 <= result <= index * max_length

  @lengths[..index].sum()
}

// The same, once the drummers have rejoined.
pub fn Procession.finish_offset(self, index: Size) -> Centimeters {
  require index < @lengths.size
  claim never panics

  offset = @start_offset(index)
  stop = @stop else return offset
  if index == stop.drummers { return offset + @passing_length(stop) }
  if stop.is_passed_by(index) { offset - @lengths[stop.drummers] } else { offset }
}

// How far a section's front is past the start line. It's negative while they wait to enter.
pub fn Procession.front(self, index: Size, progress: Centimeters) -> Centimeters {
  require index < @lengths.size and progress >= 0
  claim never panics

  steady = progress - @start_offset(index)
  stop = @stop else return steady
  since_stop = max(0, progress - @bay_arrival(stop))
  if index == stop.drummers { return steady - min(since_stop, @passing_length(stop)) }
  if stop.is_passed_by(index) { steady + @gap_closed(stop, since_stop) } else { steady }
}

pub fn Procession.tail(self, index: Size, progress: Centimeters) -> Centimeters {
  require index < @lengths.size and progress >= 0
  claim never panics

  @front(index, progress) - @lengths[index]
}

pub fn Procession.is_in_bay(self, index: Size, progress: Centimeters) -> Bool {
  require progress >= 0
  claim never panics

  @stop is some(stop)
    and index == stop.drummers
    and 0 <= progress - @bay_arrival(stop) < @passing_length(stop)
}

pub fn Stop.is_passed_by(self, index: Size) -> Bool { @drummers < index <= @behind }

// The length of all the sections that go by while the drummers wait.
fn Procession.passing_length(self, stop: Stop) -> Centimeters {
  @start_offset(stop.behind + 1) - @start_offset(stop.drummers + 1)
}

// The progress at which the drummers reach the bay.
fn Procession.bay_arrival(self, stop: Stop) -> Centimeters {
  require stop.behind < @lengths.size
  claim never panics

  @start_offset(stop.drummers) + @course.bay()
}

// How much progress there is for closing the gap. It has to be closed by the time that the drummers
// rejoin, and before it reaches the finish line.
fn Procession.closing_stretch(self, stop: Stop) -> Centimeters {
  require stop.behind < @lengths.size
  claim never panics

  min(@passing_length(stop), @course.finish_line() - @course.bay())
}

fn Procession.gap_closed(self, stop: Stop, since_stop: Centimeters) -> Centimeters {
  claim if since_stop >= 0 { 0 <= result <= @lengths[stop.drummers] }

  (gap, stretch) = (@lengths[stop.drummers], @closing_stretch(stop))
  if since_stop >= stretch { gap } else { gap * since_stop / stretch }
}

// The progress at which a section's front first gets this far past the start line.
fn Procession.progress_to(self, index: Size, place: Centimeters) -> Centimeters {
  require index < @lengths.size and 0 <= place < @course.finish_line()
  claim never panics
  claim place <= result < @distance()

  steady = @start_offset(index) + place
  stop = @stop else return steady
  arrival = @bay_arrival(stop)
  if steady <= arrival { return steady }
  if index == stop.drummers { return steady + @passing_length(stop) }
  if not stop.is_passed_by(index) { return steady }

  // They begin to close the gap before they get there, and may have closed it by then.
  (gap, stretch) = (@lengths[stop.drummers], @closing_stretch(stop))
  hurried = ((steady - arrival) * stretch).ceil_div(stretch + gap)
  max(arrival + hurried, steady - gap)
}

// ## Halts

// A performance at one booth, and the progress at which it falls due.
data Turn { section: Size, booth: BoothMeters, progress: Centimeters, seconds: PerformanceSeconds }

// These aren't in order of time.
fn Procession.turns(self) -> List<Turn> {
  claim never panics
  claim every turn in result { @is_due(turn) }
  claim total(result) == @standing_seconds()
  claim @has_turns_up_to(result, @performances.size, 0)

  var turns = List<Turn>()
  for section, seconds in @performances {
    invariant total(turns) == @course.booths.size * @performances[..section].sum()
    invariant @has_turns_up_to(turns, section, 0)

    if seconds == 0 { continue }
    for done, booth in @course.booths {
      invariant total(turns)
        == @course.booths.size * @performances[..section].sum() + done * seconds
      invariant @has_turns_up_to(turns, section, done)

      turns.push(Turn { section, booth, progress: @progress_to(section, booth * 100), seconds })
    }
  }

  turns
}

// Sections that reach booths together take turns, in starting order.
fn Procession.queue(self) -> List<Turn> {
  claim never panics
  claim is_permutation(result, @turns())
  claim every turn in result { @is_due(turn) }
  claim total(result) == @standing_seconds()
  claim every j, later in result {
    every i in 0..j {
      result[i].progress < later.progress
        or (result[i].progress == later.progress and result[i].section <= later.section)
    }
  }

  @turns().sorted_by(turn => (turn.progress, turn.section, turn.booth))
}

// The school stands at `progress` from the second `begins`, and walks on at `ends`.
pub data Halt { section: Size, booth: BoothMeters, progress: Centimeters, begins: Int, ends: Int }

// In order of time.
pub fn Procession.halts(self) -> List<Halt> {
  claim never panics
  claim result.size == @queue().size
  claim every place, halt in result { @is_halt_for(place, halt) }
  claim every halt in result { 0 < halt.begins < halt.ends <= @course.planned_seconds() }
  claim every count in 0..=result.size { duration(result[..count]) == total(@queue()[..count]) }

  var halts = List<Halt>(), stood = 0
  for turn in @queue() {
    Turn { section, booth, progress, seconds } = turn
    begins = @seconds_walked(progress) + stood
    halts.push(Halt { section, booth, progress, begins, ends: begins + seconds })
    stood += seconds
  }

  halts
}

// ## Times
// These are in seconds from the start.

pub fn Procession.progress_at(self, second: Int) -> Centimeters {
  require 0 <= second <= @course.limit_minutes * 60
  claim never panics
  claim result >= 0  // halt_claims.stet says just what it is, during the halts and between them.

  halts = @halts()
  ended = halts.find_where(halt => second < halt.ends) else halts.size
  if halts.get(ended) is some(next) and next.begins <= second { return next.progress }
  stood = halts[..ended].sum(halt => halt.ends - halt.begins)
  prove 0 <= stood <= second by {
    if ended > 0 { prove @is_halt_for(ended - 1, halts[ended - 1]) }
  }

  (second - stood) * @distance() / @walking_seconds()
}

// How long the school has to walk to make this much progress.
fn Procession.seconds_walked(self, progress: Centimeters) -> Int {
  require 0 <= progress <= @distance()
  claim never panics
  claim 0 <= result <= @walking_seconds()

  (progress * @walking_seconds()).ceil_div(@distance())
}

// The first second by which the school has made this much progress. A halt that begins just then
// doesn't delay it.
fn Procession.second_at(self, progress: Centimeters) -> Int {
  require 0 <= progress <= @distance()
  claim never panics
  claim result == @seconds_walked(progress) + stood_before(@queue(), progress)
  claim 0 <= result <= @course.planned_seconds()

  @seconds_walked(progress)
    + @turns().sum(turn => if turn.progress < progress { turn.seconds } else { 0 })
}

// When a section's first row reaches the start line.
pub fn Procession.entry_second(self, index: Size) -> Int {
  require index < @lengths.size
  claim never panics

  @second_at(@progress_to(index, 0))
}

// When it first reaches a booth.
pub fn Procession.booth_second(self, index: Size, booth: BoothMeters) -> Int {
  require index < @lengths.size and booth < @course.avenue_meters
  claim never panics

  @second_at(@progress_to(index, booth * 100))
}

// When a section's last row is over the finish line.
pub fn Procession.finish_second(self, index: Size) -> Int {
  require index < @lengths.size
  claim never panics

  @second_at(@course.finish_line() + @finish_offset(index) + @lengths[index])
}

// ## Paces

// In centimeters a minute of walking. It's rounded up, so a school that keeps it is never late.
pub type Pace = Int

pub fn Procession.pace(self) -> Pace {
  claim never panics

  // It's the slowest pace that covers the avenue and each section, once, in the walking time.
  spec seconds = @walking_seconds()
  claim (result - 1) * seconds
    < (@course.avenue_meters * 100 + @lengths.sum()) * 60
    <= result * seconds

  (@distance() * 60).ceil_div(@walking_seconds())
}

// How many seconds after the planned time the last row would finish at the comfortable pace. It's
// none if that pace is fast enough.
pub fn Procession.comfortable_lateness(self) -> Int? {
  claim never panics
  claim (result is not none) == (@pace() > @course.comfortable_pace * 100)

  walking = (@distance() * 60).ceil_div(@course.comfortable_pace * 100)
  late = walking + @standing_seconds() - @course.planned_seconds()
  if late > 0 { late } else { none }
}

// From `steps_in` until `gap_closed`, the sections that pass the drummers walk at `closing_pace`,
// apart from any halts.
pub data StopTimes { steps_in: Int, gap_closed: Int, rejoins: Int, closing_pace: Pace }

pub fn Procession.stop_times(self) -> StopTimes? {
  claim never panics

  stop = try @stop
  (arrival, stretch) = (@bay_arrival(stop), @closing_stretch(stop))
  walked = stretch + @lengths[stop.drummers]
  StopTimes {
    steps_in: @second_at(arrival),
    gap_closed: @second_at(arrival + stretch),
    rejoins: @second_at(arrival + @passing_length(stop)),
    closing_pace: (@distance() * 60 * walked).ceil_div(@walking_seconds() * stretch),
  }
}

// No parade is approved in which anyone has to walk faster than this.
pub const max_pace: Pace = 10_000

pub fn Procession.is_walkable(self) -> Bool {
  claim never panics

  // That's 100 m/min, which is itself allowed.
  claim result
    == (@pace() <= 100 * 100
      and (@stop_times() is not some(times) or times.closing_pace <= 100 * 100))

  @pace() <= max_pace and (@stop_times()?.closing_pace else 0) <= max_pace
}
