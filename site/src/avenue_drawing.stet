// The avenue from above, with the parade crossing it from left to right.
import ../../share/course { BoothMeters, Course }
import ../../share/parade { Entry, Parade }
import ../../share/procession { Procession }
import ../../share/sections { Centimeters }
import ../../share/wording { meters, which_booth }

// However long the avenue is, it runs between these two points of the drawing.
const start_x = 100.0
const finish_x = 1100.0

const road_y = 104
const bay_y = 190

fn width_of(course: Course, length: Centimeters) -> F64 {
  F64(length) * (finish_x - start_x) / F64(course.finish_line())
}

fn x_of(course: Course, place: Centimeters) -> F64 { start_x + width_of(course, place) }

// How far across the drawing a place is, from 0 to 1.
pub fn fraction_across(course: Course, place: Centimeters) -> F64 { x_of(course, place) / 1200.0 }

// `judging` is the booth at which someone is performing.
pub view AvenueDrawing(
  parade: Parade,
  procession: Procession,
  progress: Centimeters,
  judging: BoothMeters?,
  marks_own: Bool,
) {
  <svg viewBox="0 0 1200 310" role="img" aria-label="The parade on the avenue">
    <defs>
      <pattern id="crowd" width="8" height="9" patternUnits="userSpaceOnUse">
        <circle cx="2" cy="2.5" r="1.3" fill="#6d5a9c"/>
        <circle cx="6" cy="7" r="1.3" fill="#4c3c78"/>
      </pattern>
      <pattern id="dancers" width="7" height="8" patternUnits="userSpaceOnUse">
        <circle cx="3.5" cy="4" r="1.6" fill="#1c1233" opacity="0.35"/>
      </pattern>
    </defs>
    <Scenery/>
    <Ruler course={parade.course}/>
    if parade.drummers_index() is some(index) {
      <Bay course={parade.course} length={parade.lineup[index].section.length()}/>
    }
    for booth in parade.course.booths {
      <Booth course={parade.course} booth={booth} is_judging={judging == booth}/>
    }
    for index, entry in parade.lineup {
      <Block
        entry={entry}
        index={index}
        is_marked={marks_own and entry.is_mine}
        procession={procession}
        progress={progress}
      />
    }
    <Line x={start_x} label="START"/>
    <Line x={finish_x} label="FINISH"/>
  </svg>
}

view Scenery() {
  <rect class="approach" x="0" y="94" width="1200" height="84"/>
  <rect class="road" x={start_x} y="94" width={finish_x - start_x} height="84"/>
  for stand in 0..8 {
    for y in [36, 190] {
      <rect
        x={start_x + 5.0 + 125.0 * F64(stand)}
        y={y}
        width="115"
        height="45"
        rx="4"
        fill="url(#crowd)"
      />
    }
  }
}

view Ruler(course: Course) {
  step = course.avenue_meters.ceil_div(500) * 5_000

  for mark in 0..=course.finish_line() / step {
    x = x_of(course, mark * step)
    <line class="tick" x1={x} x2={x} y1="274" y2="282"/>
    <text class="distance" x={x} y="298">{meters(mark * step)}</text>
  }
}

view Line(x: F64, label: Str) {
  <line class="gate-line" x1={x} x2={x} y1="30" y2="282"/>
  <text class="landmark" x={x} y="22">{label}</text>
}

// Neighbors are in different rows of the stand, so that two which are close can both be read.
view Booth(course: Course, booth: BoothMeters, is_judging: Bool) {
  (x, number) = (x_of(course, booth * 100), course.booth_number(booth))
  y = if number % 2 == 1 { 60 } else { 36 }

  <line class="booth-line" class.judging={is_judging} x1={x} x2={x} y1={y + 21} y2="178"/>
  <rect
    class="booth"
    class.judging={is_judging}
    x={x - 15.0}
    y={y}
    width="30"
    height="21"
    rx="4"
    data-tip="Booth {which_booth(course, booth)}"
  />
  <text class="booth-number" x={x} y={y + 15}>"B{number}"</text>
}

// The bay is drawn just long enough for the drummers.
view Bay(course: Course, length: Centimeters) {
  (x, width) = (x_of(course, course.bay() - length), width_of(course, length))

  <rect class="bay" x={x - 6.0} y="178" width={width + 12.0} height="82" rx="4"/>
  <text class="landmark beside" x={x + width + 14.0} y="256">"BAY"</text>
}

view Block(
  entry: Entry,
  index: Size,
  is_marked: Bool,
  procession: Procession,
  progress: Centimeters,
) {
  section = entry.section
  width = width_of(procession.course, procession.lengths.get(index) else return)
  x = x_of(procession.course, procession.tail(index, progress))
  y = if procession.is_in_bay(index, progress) { bay_y } else { road_y }

  <g
    class="block color-{section.color.name}"
    transform="translate({x} {y})"
    data-tip={section.name}
  >
    if section.formation is :float(_) {
      <rect class="body" y="6" width={width} height="52" rx="12"/>
      <rect class="deck" x={width * 0.12} y="14" width={width * 0.76} height="36" rx="8"/>
    } else {
      <rect class="body" width={width} height="64" rx="3"/>
      <rect width={width} height="64" fill="url(#dancers)"/>
    }
    if is_marked { <path class="marker" d="M{width / 2.0} -3 l-8 -13 h16 z"/> }
    if width >= 16.0 { <text x={width / 2.0} y="38">"{index + 1}"</text> }
  </g>
}
