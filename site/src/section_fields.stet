// The fields for adding or changing a section, beside what saving them would do.
import editing { Draft }
import ../../share/parade { Parade }
import ../../share/sections { Color, Rows, Section }
import ../../share/wording { elapsed, meters, pace }
import ./formation_drawing { FormationDrawing }
import ./layout { Field }
import ./number_field { NumberField }
import ./totals { NoTimeToWalk }

// `id` is "" for a new section, and the children are the form's buttons.
pub view SectionFields(edit draft: Draft<Section>, parade: Parade, id: Str, children: view()) {
  <div class="columns">
    <div class="stack">
      <Field label="Name" value={edit @draft.name} required autocomplete="off"/>
      <div class="fields">
        <label>
          "Kind"
          <select value={edit @draft.formation}>
            <option value="dancers">"Dancers"</option>
            <option value="float">"Float"</option>
            <option value="drummers">"Drummers"</option>
          </select>
        </label>
        <label>
          "Color"
          <select value={edit @draft.color}>
            for color in Color.all { <option value={color.name}>{color.name}</option> }
          </select>
        </label>
      </div>
      if @draft.formation.float.is_on() {
        <NumberField
          label="Float length (m)"
          hint="Include the room that it needs in front and behind."
          kind={:decimal}
          value={edit @draft.formation.float}
          enter={(plain, shown) => editing.enter(edit @draft.formation.float, plain, shown)}
        />
      } else if @draft.formation.drummers.is_on() {
        <RowFields rows={edit @draft.formation.drummers}/>
      } else {
        <RowFields rows={edit @draft.formation.dancers}/>
      }
      <NumberField
        label="Performance (s)"
        hint="The whole school stands still this long at each judges' booth. Enter 0 for none."
        kind={:whole}
        value={edit @draft.performance}
        enter={(plain, shown) => editing.enter(edit @draft.performance, plain, shown)}
      />
      <div class="row">children()</div>
    </div>
    <div class="stack">
      if @draft.formation.value() is some(formation) {
        section = Section { name: "Preview", color: @draft.color.value() else :pink, formation }
        <FormationDrawing section={section}/>
        if @draft.performance.value() is some(performance) {
          <Effect saved={parade} id={id} section={Section { ..section, performance }}/>
        }
      } else {
        <p class="empty">"Fill in the numbers to see how long the section is."</p>
      }
    </div>
  </div>
}

view RowFields(edit rows: Draft<Rows>) {
  <div class="fields">
    <NumberField
      label="Headcount"
      kind={:whole}
      value={edit @rows.headcount}
      enter={(plain, shown) => editing.enter(edit @rows.headcount, plain, shown)}
    />
    <NumberField
      label="People in a row"
      kind={:whole}
      value={edit @rows.width}
      enter={(plain, shown) => editing.enter(edit @rows.width, plain, shown)}
    />
    <NumberField
      label="Row spacing (m)"
      kind={:decimal}
      value={edit @rows.spacing}
      enter={(plain, shown) => editing.enter(edit @rows.spacing, plain, shown)}
    />
  </div>
}

view Effect(saved: Parade, id: Str, section: Section) {
  changed = saved.with_section(id, section)

  if not changed.leaves_time_to_walk() {
    <NoTimeToWalk parade={changed}/>
    return
  }

  new_pace = describe_pace(saved, changed)
  marches_as_before =
    saved.lineup.any(entry => entry.id == id and entry.section.marches_like(section))
  clears_approval = saved.approved is not none and not marches_as_before

  if new_pace is not none or clears_approval {
    <p class="advice effect" role="status">
      if new_pace is some(words) { "{words} " }
      if clears_approval { <strong>"Saving it clears the director's approval."</strong> }
    </p>
  }
}

// This is none if the length and the performance are as they were.
fn describe_pace(saved: Parade, changed: Parade) -> Text? {
  growth = changed.length() - saved.length()
  more_performing = changed.performing_seconds() - saved.performing_seconds()
  if growth == 0 and more_performing == 0 { return none }

  more_standing = saved.course.standing_seconds(more_performing)
  var effects = List<Text>()
  if growth != 0 {
    effects.push("the parade {meters(growth.abs())} {direction(growth)}")
  }

  if more_standing != 0 {
    effects.push("the halts {elapsed(more_standing.abs())} {direction(more_standing)}")
  }

  new_pace = pace(changed.procession().pace())
  if effects.is_empty() {
    return "With no booths to perform at, the pace stays at {new_pace}."
  }

  "This makes {effects.join(" and ")}, for a pace of {new_pace}."
}

fn direction(growth: Int) -> Str {
  if growth > 0 { "longer" } else { "shorter" }
}
