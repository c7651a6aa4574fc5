// The avenue and the clock.
import json { Json }
import time { TimeOfDay }
import ./sections { Centimeters }

pub type AvenueMeters = Int where 100 <= it <= 5_000, "Enter from 100 to 5,000 meters."

pub type BayMeters = Int
  where 1 <= it < 5_000, "The bay has to be between the start and the finish."

pub const max_booths = 6

pub type BoothMeters = Int
  where 1 <= it < 5_000, "A booth has to be between the start and the finish."

pub type LimitMinutes = Int where 5 <= it <= 240, "Enter from 5 to 240 minutes."
pub type SpareMinutes = Int where 0 <= it <= 60, "Enter from 0 to 60 minutes."
pub type MetersAMinute = Int where 5 <= it <= 100, "Enter from 5 to 100 meters a minute."

// The defaults are close to those of Rio's Sambadrome.
pub data Course {
  avenue_meters: AvenueMeters = 700,
  bay_meters: BayMeters = 500,  // from the start line to where the drummers' first row stops
  start: TimeOfDay = TimeOfDay { hour: 22, minute: 0, second: 0, ms: 0 },
  limit_minutes: LimitMinutes = 80,
  spare_minutes: SpareMinutes = 0,       // The school plans to finish this long before the limit.
  comfortable_pace: MetersAMinute = 30,  // Anything faster gets a warning.
  booths: List<BoothMeters> = [],        // where the judges sit, from the start line
}
  where bay_meters < avenue_meters, "The bay has to be between the start and the finish.",
    spare_minutes < limit_minutes, "The time to spare has to be less than the time limit.",
    booths.size <= max_booths, "There can be up to 6 booths.",
    booths.all(booth => booth < avenue_meters),
    "A booth has to be between the start and the finish.",
    booths.all(booth => booths.count(other => other == booth) == 1),
    "Two booths can't share a place."

pub Course is Json

pub fn Course.finish_line(self) -> Centimeters { @avenue_meters * 100 }
pub fn Course.bay(self) -> Centimeters { @bay_meters * 100 }

// Booths are numbered from the start line.
pub fn Course.booth_number(self, booth: BoothMeters) -> Int {
  @booths.count(other => other <= booth)
}

// The time limit, less the time to spare.
pub fn Course.planned_seconds(self) -> Int { (@limit_minutes - @spare_minutes) * 60 }

// How long the school stands still, if its sections' performances add up to `performing` seconds.
pub fn Course.standing_seconds(self, performing: Int) -> Int { @booths.size * performing }

pub const min_walking_seconds = 60

// `performing` is the total for all the sections, at one booth.
pub fn Course.leaves_time_to_walk(self, performing: Int) -> Bool {
  claim result == @leaves_time_to_walk_spec(performing)

  @planned_seconds() - @standing_seconds(performing) >= min_walking_seconds
}

// The rule stated a second time, for claims. It shares no code with the one above, so that a slip
// in either fails a proof.
pub spec fn Course.leaves_time_to_walk_spec(self, performing: Int) -> Bool {
  (@limit_minutes - @spare_minutes) * 60 - @booths.size * performing >= 60
}

// Whether the two are the same, apart perhaps from when they start.
pub fn Course.walks_like(self, other: Course) -> Bool {
  Course { ..self, start: other.start } == other
}

// Booths are entered in any order, and saved like this, so that the order alone is never a change.
pub fn Course.with_booths_in_order(self) -> Course {
  claim is_permutation(result.booths, @booths) and result.booths.is_sorted()
  claim result == Course { ..self, booths: result.booths }

  Course { ..self, booths: @booths.sorted() }
}
