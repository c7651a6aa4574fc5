// The figures for the whole school.
import ../../share/course { Course }
import ../../share/parade { Parade }
import ../../share/procession { Procession }
import ../../share/wording { clock, elapsed, meters, pace }

pub view Totals(parade: Parade) {
  live procession = parade.procession()

  course = parade.course
  headcount = parade.lineup.sum(entry => entry.section.headcount())

  <dl class="stats totals">
    <div>
      <dt>"Parade length"</dt>
      <dd>{meters(@procession.length())}</dd>
      <dd>
        "{headcount.with_noun("person", "people")} in {parade.lineup.size.with_noun("section", "sections")}"
      </dd>
    </div>
    <div>
      <dt>"Pace needed"</dt>
      <dd>{pace(@procession.pace())}</dd>
      <dd>
        "{meters(@procession.distance())} to walk in {elapsed(@procession.walking_seconds())}"
      </dd>
    </div>
    <div>
      <dt>"Standing time"</dt>
      <dd>{elapsed(@procession.standing_seconds())}</dd>
      if course.booths.is_empty() {
        <dd>"There are no booths"</dd>
      } else {
        <dd>"Judges at {wording.booth_places(course)}"</dd>
      }
    </div>
    <div>
      <dt>"Walking time"</dt>
      <dd>{elapsed(@procession.walking_seconds())}</dd>
      <dd>"Of the {elapsed(course.planned_seconds())} planned"</dd>
    </div>
    <div>
      <dt>"Drummers in the bay"</dt>
      if (parade.stop(), @procession.stop_times()) is (some(stop), some(times)) {
        <dd>"{clock(course.start, times.steps_in)}–{clock(course.start, times.rejoins)}"</dd>
        <dd>"Rejoin behind {parade.lineup[stop.behind].section.name}"</dd>
      } else {
        <dd>"No stop"</dd>
        if parade.drummers_index() is none { <dd>"There are no drummers yet"</dd> }
      }
    </div>
    <div>
      <dt>"Last row finishes"</dt>
      <dd>{clock(course.start, course.planned_seconds())}</dd>
      <dd>"Time runs out at {clock(course.start, course.limit_minutes * 60)}"</dd>
    </div>
  </dl>
  for warning in pace_warnings(@procession) { <p class="alert warning too-fast">{warning}</p> }
}

// A form shows this in place of its figures.
pub view NoTimeToWalk(course: Course, performing: Int) {
  <p class="alert danger no-time" role="status">{wording.no_time_to_walk(course, performing)}</p>
}

fn pace_warnings(procession: Procession) -> List<Text> {
  var warnings = List<Text>()
  comfortable = procession.course.comfortable_pace * 100
  if procession.comfortable_lateness() is some(late) {
    warnings.push(
      "At a comfortable {pace(comfortable)}, the last row would finish {elapsed(late)} after the planned time ends."
    )
  }

  if procession.stop_times() is some(times) and times.closing_pace > comfortable {
    warnings.push(
      "Closing the drummers' gap takes {pace(times.closing_pace)}, which is more than a comfortable {pace(comfortable)}."
    )
  }

  warnings
}
