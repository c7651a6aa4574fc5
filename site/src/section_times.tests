import time { TimeOfDay }
import ../../share/course { Course }
import ../../share/parade { Entry }
import ../../share/sections { PerformanceSeconds, dancers, drummers, performing }

type Bay = Int where 1 <= it < 700
type Headcount = Int where 1 <= it <= 400

// The clock starts just before midnight, so the stop may be on either side of it.
const start = TimeOfDay { hour: 23, minute: 30, second: 0, ms: 0 }

// Reads each time out of the advice, as seconds from the start.
fn seconds_told(parade: Parade, index: Size) -> List<Int> {
  advice = stop_advice(parade, index) else panic("they're told nothing")
  advice.replace(",", "").replace(".", "").words().list().filter_map(word => {
    told = try TimeOfDay.parse(word)
    ((told.ms_since_midnight() - start.ms_since_midnight()) / 1_000).floor_mod(24 * 60 * 60)
  })
}

test "a leader who goes by the advice does what's drawn, at that second" (
  ahead: Headcount,
  drumming: Headcount,
  passing: Headcount,
  bay_meters: Bay,
  booth: Bay?,
  performance: PerformanceSeconds,
) {
  marching = [dancers("Opening", ahead), drummers("Bateria", drumming), dancers("Baianas", passing)]
  parade = Parade {
    lineup: marching.map(section => {
      Entry {
        id: section.name,
        section: performing(section, performance),
        leader: none,
        is_mine: false,
        may_change: false,
      }
    }),
    rejoin: :last,
    course: Course { bay_meters, start, booths: if booth is some(place) { [place] } else { [] } },
    approved: none,
    revision: 0,
  }

  ([steps_in, rejoins], [speeds_up, slows_down]) =
    (seconds_told(parade, 1), seconds_told(parade, 2)) else panic("each is told two times")
  procession = parade.procession()
  for second in 0..=parade.course.planned_seconds() {
    progress = procession.progress_at(second)
    expect procession.is_in_bay(1, progress) == (steps_in <= second < rejoins)

    // The Baianas hurry from when the drummers get to the bay until they're right behind the
    // Opening.
    has_room = procession.front(1, progress) >= bay_meters * 100
    has_caught_up = procession.front(2, progress) == procession.tail(0, progress)
    expect (has_room and not has_caught_up) == (speeds_up <= second < slows_down)
  }
}
