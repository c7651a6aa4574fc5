// What a leader needs to know on the night: their times, and their cues for the drummers' stop.
import ../../share/parade { Parade }
import ../../share/procession { Procession }
import ../../share/wording { clock, elapsed, exact_clock, from_and_to, meters, pace, which_booth }

pub view SectionTimes(parade: Parade, index: Size) {
  live procession = parade.procession()

  entry = parade.lineup.get(index) else return

  <dl class="stats times">
    <div>
      <dt>"Length"</dt>
      <dd>{meters(entry.section.length())}</dd>
      <dd>{wording.makeup(entry.section.formation)}</dd>
    </div>
    <TimeStat label="Enters" parade={parade} second={@procession.entry_second(index)}/>
    <TimeStat label="Finishes" parade={parade} second={@procession.finish_second(index)}/>
  </dl>
  if not parade.course.booths.is_empty() { <BoothTimes procession={@procession} index={index}/> }
  if stop_advice(parade, index) is some(advice) { <p class="advice">{advice}</p> }
}

// A performance begins when the front gets there, unless another section has its turn first.
view BoothTimes(procession: Procession, index: Size) {
  course = procession.course
  own_halts = procession.halts().filter(halt => halt.section == index)

  <dl class="booth-times">
    for booth in course.booths.sorted() {
      <div>
        <dt>"Booth {which_booth(course, booth)}"</dt>
        <dd>
          "Front arrives "
          <strong>{exact_clock(course.start, procession.booth_second(index, booth))}</strong>
        </dd>
        if own_halts.first_where(halt => halt.booth == booth) is some(halt) {
          <dd>"Performs " <strong>{from_and_to(course.start, halt)}</strong></dd>
        }
      </div>
    }
  </dl>
}

view TimeStat(label: Str, parade: Parade, second: Int) {
  <div>
    <dt>{label}</dt><dd>{clock(parade.course.start, second)}</dd><dd>"after {elapsed(second)}"</dd>
  </div>
}

// What the drummers' stop asks of this section, if anything.
fn stop_advice(parade: Parade, index: Size) -> Text? {
  procession = parade.procession()
  (stop, times) = (try parade.stop(), try procession.stop_times())
  start = parade.course.start
  if index == stop.drummers {
    behind = parade.lineup[stop.behind].section.name
    return "Step into the bay at {exact_clock(start, times.steps_in)}, and rejoin behind {behind} at {exact_clock(start, times.rejoins)}."
  }

  if not stop.is_passed_by(index) { return none }
  is_interrupted = procession.halts().any(halt => times.steps_in <= halt.begins < times.gap_closed)
  of_halts = if is_interrupted { " Stand still for each halt, and then carry on." } else { "" }
  "From {exact_clock(start, times.steps_in)} to {exact_clock(start, times.gap_closed)}, speed up to {pace(times.closing_pace)} to close the drummers' gap.{of_halts}"
}
