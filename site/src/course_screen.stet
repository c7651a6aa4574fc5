// Where the director sets the avenue, its booths and the clock.
import editing { Draft }
import icons { Icon }
import widgets/toasts
import ../../share/course { Course, max_booths }
import ../../share/parade { Parade }
import ../../src/directing
import ./layout { Field }
import ./number_field { NumberField }
import ./shell { Shell }
import ./totals { NoTimeToWalk, Totals }

view CourseScreen() at "/avenue" in Shell {
  live parade = await Server.directing.get_parade()
  var draft = Draft.of(@parade.course)

  <title>"The avenue and the clock"</title>
  <header>
    <hgroup>
      <h1>"The avenue and the clock"</h1>
      <p>"Take these from this year's regulations. The figures below follow as you type."</p>
    </hgroup>
  </header>
  <form
    class="card roomy"
    edits={edit @draft}
    key={1}
    on.submit={
      await Server.directing.set_course(form)
      toasts.show("Saved", kind: :success)
    }
  >
    <div class="fields">
      <NumberField
        label="Avenue length (m)"
        hint="From the start line to the finish line."
        kind={:whole}
        value={edit @draft.avenue_meters}
        enter={(plain, shown) => editing.enter(edit @draft.avenue_meters, plain, shown)}
      />
      <NumberField
        label="Drummers' bay (m)"
        hint="From the start line to where their first row stops."
        kind={:whole}
        value={edit @draft.bay_meters}
        enter={(plain, shown) => editing.enter(edit @draft.bay_meters, plain, shown)}
      />
      <NumberField
        label="Comfortable pace (m/min)"
        hint="You're warned if anyone has to go faster."
        kind={:whole}
        value={edit @draft.comfortable_pace}
        enter={(plain, shown) => editing.enter(edit @draft.comfortable_pace, plain, shown)}
      />
    </div>
    <div class="fields">
      <Field
        label="Start time"
        hint="When the first row steps over the start line."
        type="time"
        value={edit @draft.start}
        required
      />
      <NumberField
        label="Time limit (min)"
        hint="For the last row to be over the finish line."
        kind={:whole}
        value={edit @draft.limit_minutes}
        enter={(plain, shown) => editing.enter(edit @draft.limit_minutes, plain, shown)}
      />
      <NumberField
        label="Time to spare (min)"
        hint="The pace is set to finish this early."
        kind={:whole}
        value={edit @draft.spare_minutes}
        enter={(plain, shown) => editing.enter(edit @draft.spare_minutes, plain, shown)}
      />
    </div>
    <BoothFields course={edit @draft}/>
    if @draft.value() is some(course) and effect_on_approval(@parade, course) is some(effect) {
      <p class="advice effect" role="status">{effect}</p>
    }
    <button class="primary">"Save"</button>
  </form>
  if @draft.value() is some(course) and not @parade.lineup.is_empty() {
    typed = Parade { ..@parade, course }
    <section class="stack">
      <h2>"What that asks of the school"</h2>
      if typed.leaves_time_to_walk() {
        <Totals parade={typed}/>
      } else {
        <NoTimeToWalk course={course} performing={typed.performing_seconds()}/>
      }
    </section>
  }
}

// This is none if there's no approval, or if saving would change nothing or be refused.
fn effect_on_approval(saved: Parade, typed: Course) -> Str? {
  course = typed.with_booths_in_order()
  if saved.approved is none or course == saved.course { return none }
  if not course.leaves_time_to_walk(saved.performing_seconds()) { return none }
  if course.walks_like(saved.course) {
    "Only the start has changed, so the approval will stay."
  } else {
    "Saving a change here clears the approval."
  }
}

view BoothFields(edit course: Draft<Course>) {
  <fieldset class="booths">
    <legend>"Judges' booths"</legend>
    <p class="muted">
      "Up to {max_booths}, in whole meters from the start line, in any order. The school halts at each for every section that performs."
    </p>
    <div class="places">
      for index, _ in @course.booths key index {
        <div class="place">
          <NumberField
            label="Booth {index + 1} (m)"
            kind={:whole}
            value={edit @course.booths[index]}
            enter={(plain, shown) => editing.enter(edit @course.booths[index], plain, shown)}
          />
          <button
            type="button"
            class="ghost icon"
            aria-label="Remove booth {index + 1}"
            // The next booth slides under the pointer, so a double click would take that too.
            on.click={if event.click_count <= 1 { _ = @course.booths.remove(index) }}
          >
            <Icon name={icons.x}/>
          </button>
        </div>
      }
    </div>
    <button
      type="button"
      disabled={@course.booths.size >= max_booths}
      on.click={_ = @course.booths.add()}
    >
      <Icon name={icons.plus}/>"Add a booth"
    </button>
  </fieldset>
}
