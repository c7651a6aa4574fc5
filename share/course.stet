// The avenue and the clock.
import json { Json }
import time { TimeOfDay }
import ./sections { Centimeters }

pub type AvenueMeters = Int where 100 <= it <= 5_000, "Enter from 100 to 5,000 meters."

pub type BayMeters = Int
  where 1 <= it < 5_000, "The bay has to be between the start and the finish."

pub type LimitMinutes = Int where 5 <= it <= 240, "Enter from 5 to 240 minutes."
pub type SpareMinutes = Int where 0 <= it <= 60, "Enter from 0 to 60 minutes."
pub type MetersAMinute = Int where 5 <= it <= 100, "Enter from 5 to 100 meters a minute."

// The defaults are close to those of Rio's Sambadrome.
pub data Course {
  avenue_meters: AvenueMeters = 700,
  bay_meters: BayMeters = 500,  // from the start line to where the drummers' first row stops
  start: TimeOfDay = TimeOfDay { hour: 22, minute: 0, second: 0, ms: 0 },
  limit_minutes: LimitMinutes = 80,
  spare_minutes: SpareMinutes = 0,       // The school plans to finish this long before the limit.
  comfortable_pace: MetersAMinute = 30,  // Anything faster gets a warning.
}
  where bay_meters < avenue_meters, "The bay has to be between the start and the finish.",
    spare_minutes < limit_minutes, "The time to spare has to be less than the time limit."

pub Course is Json

pub fn Course.finish_line(self) -> Centimeters { @avenue_meters * 100 }
pub fn Course.bay(self) -> Centimeters { @bay_meters * 100 }

// How long the school plans to take.
pub fn Course.seconds(self) -> Int { (@limit_minutes - @spare_minutes) * 60 }
