// The parade at any minute, with the controls that choose the minute.
import icons { Icon }
import extra/zoomable { Zoomable }
import ../../share/parade { Parade }
import ../../share/procession { Halt, Procession }
import ../../share/sections { Centimeters }
import ../../share/wording { clock, elapsed, exact_clock, which_booth }
import ./avenue_drawing { AvenueDrawing, fraction_across }
import ./halt_list { HaltList }
import ./section_label { Swatch }

// Playing shows two minutes of the parade each second.
const frame_time = 25ms
const seconds_a_frame = 3

pub view Player(parade: Parade, marks_own: Bool) {
  live procession = parade.procession()
  live halts = @procession.halts()
  live end = parade.course.planned_seconds()

  var chosen = first_minute(parade.procession()) * 60
  var is_playing = false
  var zoom = first_zoom()
  live second = min(@chosen, @end)
  live progress = @procession.progress_at(@second)
  live halt = @halts.first_where(it => it.begins <= @second < it.ends)

  task play {
    run while @is_playing

    if @chosen >= @end { @chosen = 0 }
    while @chosen < @end {
      await sleep(frame_time)
      @chosen += seconds_a_frame
    }

    @is_playing = false
  }

  fn show(moment: Int) {
    @is_playing = false
    @chosen = moment
  }

  // The drawing may have been scrolled away, or zoomed in on another part of the avenue.
  fn show_halt(pressed: Halt) {
    show(pressed.begins)
    half_in_view = 0.5 / @zoom.scale
    x = fraction_across(parade.course, pressed.booth * 100).clamp(half_in_view, 1.0 - half_in_view)
    @zoom = zoomable.Zoom.new(scale: @zoom.scale, x: x, y: @zoom.y)
    Window.scroll_into_view("player")
  }

  <div id="player" class="player dark">
    <div class="row top">
      <p class="now">
        <strong>{clock(parade.course.start, @second)}</strong>" after {elapsed(@second)}"
      </p>
      if @procession.stop_times() is some(times) {
        <div class="row screen-only">
          <button class="small" on.click={show(times.steps_in)}>"Drummers step in"</button>
          <button class="small" on.click={show(times.rejoins)}>"Drummers rejoin"</button>
        </div>
      }
    </div>
    if not @halts.is_empty() { <Performer parade={parade} halt={@halt}/> }
    <div class="stage">
      <Zoomable label="The avenue" zoom={edit @zoom} fills={true}>
        <AvenueDrawing
          parade={parade}
          procession={@procession}
          progress={@progress}
          judging={@halt?.booth}
          marks_own={marks_own}
        />
      </Zoomable>
    </div>
    <div class="controls screen-only">
      <button class="primary" on.click={@is_playing = not @is_playing}>
        if @is_playing {
          <Icon name={icons.pause}/>"Pause"
        } else {
          <Icon name={icons.play}/>"Play"
        }
      </button>
      <input
        type="range"
        aria-label="Minute"
        min="0"
        max={@end / 60}
        value={@second / 60}
        on.input={show(value * 60)}
      />
    </div>
    <Key parade={parade} procession={@procession} progress={@progress}/>
  </div>
  if not @halts.is_empty() {
    <HaltList parade={parade} halts={@halts} on.show={show_halt(value)}/>
  }
}

// This keeps its room between halts, so that the drawing doesn't jump as it plays.
view Performer(parade: Parade, halt: Halt?) {
  <p class="performer">
    if halt is some(now) and parade.lineup.get(now.section) is some(entry) {
      "Standing still until {exact_clock(parade.course.start, now.ends)}: {entry.section.name} performs at booth {which_booth(parade.course, now.booth)}."
    }
  </p>
}

// The whole avenue would be too small to read on a phone.
fn first_zoom() -> zoomable.Zoom {
  if not Window.matches_media("(max-width: 40rem)") { return zoomable.Zoom.new() }
  zoomable.Zoom.new(scale: 2.4, x: 0.6)
}

// The avenue is empty at the start, so it opens with the drummers in the bay, or else halfway.
fn first_minute(procession: Procession) -> Int {
  times = procession.stop_times() else return procession.course.planned_seconds() / 120
  (times.steps_in + times.gap_closed) / 120
}

// Names each number in the drawing, and says where that section is.
view Key(parade: Parade, procession: Procession, progress: Centimeters) {
  <ol class="key screen-only" aria-label="Where each section is" tabindex="0">
    for index, entry in parade.lineup {
      place = whereabouts(procession, index, progress)
      <li class.away={place is :waiting | :finished}>
        <Swatch section={entry.section} index={index}/>
        <div class="two-lines"><span>{entry.section.name}</span><small>{place.words()}</small></div>
      </li>
    }
  </ol>
}

type Whereabouts = waiting | walking(front: Centimeters) | in_bay | finishing | finished

fn whereabouts(procession: Procession, index: Size, progress: Centimeters) -> Whereabouts {
  (front, line) = (procession.front(index, progress), procession.course.finish_line())
  if procession.is_in_bay(index, progress) { return :in_bay }
  if procession.tail(index, progress) >= line { return :finished }
  if front > line { return :finishing }
  if front < 0 { :waiting } else { :walking(front) }
}

fn Whereabouts.words(self) -> Text {
  match self {
    :waiting => "Waiting to enter"
    :walking(front) => "Front at {front / 100} m"
    :in_bay => "In the bay"
    :finishing => "Crossing the finish"
    :finished => "Finished"
  }
}
