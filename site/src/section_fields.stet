// The fields for adding or changing a section, beside what saving them would do.
import editing { Draft }
import ../../share/parade { Parade }
import ../../share/sections { Color, Rows, Section }
import ../../share/wording { meters, pace }
import ./formation_drawing { FormationDrawing }
import ./layout { Field }
import ./totals { NoTimeToWalk }

// `id` is "" for a new section, and the children are the form's buttons.
pub view SectionFields(edit draft: Draft<Section>, parade: Parade, id: Str, children: view()) {
  <div class="columns">
    <div class="stack">
      <Field label="Name" value={edit @draft.name} required autocomplete="off"/>
      <div class="fields">
        <label>
          "Kind"
          <select value={edit @draft.formation}>
            <option value="dancers">"Dancers"</option>
            <option value="float">"Float"</option>
            <option value="drummers">"Drummers"</option>
          </select>
        </label>
        <label>
          "Color"
          <select value={edit @draft.color}>
            for color in Color.all { <option value={color.name}>{color.name}</option> }
          </select>
        </label>
      </div>
      if @draft.formation.float.is_on() {
        <Field
          label="Float length (m)"
          hint="Include the room that it needs in front and behind."
          type="number"
          step="0.01"
          value={edit @draft.formation.float}
          required
        />
      } else if @draft.formation.drummers.is_on() {
        <RowFields rows={edit @draft.formation.drummers}/>
      } else {
        <RowFields rows={edit @draft.formation.dancers}/>
      }
      <Field
        label="Performance (s)"
        hint="The whole school stands still this long at each judges' booth. Enter 0 for none."
        type="number"
        value={edit @draft.performance}
        required
      />
      <div class="row">children()</div>
    </div>
    <div class="stack">
      if @draft.formation.value() is some(formation) {
        section = Section { name: "Preview", color: @draft.color.value() else :pink, formation }
        <FormationDrawing section={section}/>
        if @draft.performance.value() is some(performance) {
          <Effect saved={parade} id={id} section={Section { ..section, performance }}/>
        }
      } else {
        <p class="empty">"Fill in the numbers to see how long the section is."</p>
      }
    </div>
  </div>
}

view RowFields(edit rows: Draft<Rows>) {
  <div class="fields">
    <Field label="Headcount" type="number" value={edit @rows.headcount} required/>
    <Field label="People in a row" type="number" value={edit @rows.width} required/>
    <Field label="Row spacing (m)" type="number" step="0.01" value={edit @rows.spacing} required/>
  </div>
}

view Effect(saved: Parade, id: Str, section: Section) {
  changed = saved.with_section(id, section)
  growth = changed.length() - saved.length()
  marches_as_before =
    saved.lineup.any(entry => entry.id == id and entry.section.marches_like(section))
  clears_approval = saved.approved is not none and not marches_as_before

  if not changed.has_time_to_walk() {
    <NoTimeToWalk parade={changed}/>
  } else if growth != 0 or clears_approval {
    <p class="advice effect" role="status">
      if growth != 0 {
        direction = if growth > 0 { "longer" } else { "shorter" }
        "This makes the parade {meters(growth.abs())} {direction}, for a pace of {pace(changed.procession().pace())}. "
      }
      if clears_approval { <strong>"Saving it clears the director's approval."</strong> }
    </p>
  }
}
