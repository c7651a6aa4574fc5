// The parades that scenes start from. All have the same five sections.
import time { TimeOfDay }
import server/scenarios { TestClient }
import ../../share/course { Course }
import ../../share/sections { dancers, drummers, float }
import ../directing
import ../lineup
import ./accounts { invited, signed_in }
import ./requests { approve_as, change_course, set_performance }

// The people of a small school, and its sections' ids.
pub data School {
  director: TestClient,
  ana: TestClient,
  bia: TestClient,
  opening: Text,
  bateria: Text,
  baianas: Text,
  eagle: Text,
  veterans: Text,
}

pub const small_course = Course { limit_minutes: 52, spare_minutes: 2 }

// The sections are 20, 40, 100, 60 and 80 m long, and each but the float ends in a partly filled
// row. With the avenue, that's 1,000 m to walk in 50 minutes, so each meter takes 3 seconds.
pub fn small_school() -> School {
  (director, (ana, _), (bia, _)) = (signed_in("director"), invited("ana"), invited("bia"))
  change_course(director, small_course)
  opening = director.send(Server.lineup.add(dancers("Opening", 14, width: 3, spacing: 4)))
  bateria = bia.send(Server.lineup.add(drummers("Bateria", 191)))
  baianas = ana.send(Server.lineup.add(dancers("Baianas", 315, width: 8, spacing: 2.5)))
  eagle = bia.send(Server.lineup.add(float("Eagle", 60)))
  veterans = ana.send(Server.lineup.add(dancers("Veterans", 399)))
  School { director, ana, bia, opening, bateria, baianas, eagle, veterans }
}

pub const opening_course = Course { limit_minutes: 55, spare_minutes: 2, booths: [600, 200] }

// The Opening performs for 90 s at two booths, so each meter still takes 3 seconds.
pub fn school_with_opening() -> School {
  school = small_school()
  change_course(school.director, opening_course)
  set_performance(school.director, school.opening, 90)
  school
}

// The Opening reaches the second booth just as the drummers reach the first.
pub fn school_with_tie() -> School {
  school = small_school()
  change_course(school.director, Course { limit_minutes: 53, booths: [200, 220] })
  set_performance(school.director, school.opening, 60)
  set_performance(school.bia, school.bateria, 30)
  school
}

pub const stop_course = Course { limit_minutes: 53, booths: [500, 600] }

// The same course, with a start such as "22:20".
pub fn starting_at(written: Str) -> Course {
  Course { ..stop_course, start: TimeOfDay.parse(written) else panic("that isn't a time of day") }
}

// The drummers perform in the bay, and the Baianas twice while they close the gap.
pub fn school_with_stop() -> School {
  school = small_school()
  change_course(school.director, stop_course)
  school.director.send(Server.directing.set_rejoin(:behind(school.eagle)))
  set_performance(school.bia, school.bateria, 60)
  set_performance(school.ana, school.baianas, 30)
  school
}

// The same school, once the director has approved.
pub fn approved_school() -> School {
  school = school_with_stop()
  approve_as(school.director)
  school
}
