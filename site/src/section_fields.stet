// The fields for adding or changing a section, beside what saving them would do.
import editing { Draft }
import ../../share/parade { Parade }
import ../../share/sections { Color, Rows, Section }
import ./formation_drawing { FormationDrawing }
import ./layout { Field }
import ./number_field { NumberField }
import ./section_effect { SectionEffect }

// `id` is none for a new section, and the children are the form's buttons.
pub view SectionFields(edit draft: Draft<Section>, parade: Parade, id: Text?, children: view()) {
  <div class="columns">
    <div class="stack">
      <Field label="Name" value={edit @draft.name} required autocomplete="off"/>
      <div class="fields">
        <label>
          "Kind"
          <select value={edit @draft.formation}>
            <option value="dancers">"Dancers"</option>
            <option value="float">"Float"</option>
            <option value="drummers">"Drummers"</option>
          </select>
        </label>
        <label>
          "Color"
          <select value={edit @draft.color}>
            for color in Color.all { <option value={color.name}>{color.name}</option> }
          </select>
        </label>
      </div>
      if @draft.formation.float.is_on() {
        <NumberField
          label="Float length (m)"
          hint="Include the room that it needs in front and behind."
          kind={:decimal}
          value={edit @draft.formation.float}
          enter={(plain, shown) => editing.enter(edit @draft.formation.float, plain, shown)}
        />
      } else if @draft.formation.drummers.is_on() {
        <RowFields rows={edit @draft.formation.drummers}/>
      } else {
        <RowFields rows={edit @draft.formation.dancers}/>
      }
      <NumberField
        label="Performance (s)"
        hint="The whole school stands still this long at each judges' booth. Enter 0 for none."
        kind={:whole}
        value={edit @draft.performance}
        enter={(plain, shown) => editing.enter(edit @draft.performance, plain, shown)}
      />
      <div class="row">children()</div>
    </div>
    <div class="stack">
      if @draft.formation.value() is some(formation) {
        <FormationDrawing formation={formation} color={@draft.color.value() else :pink}/>
        if @draft.performance.value() is some(performance) {
          <SectionEffect parade={parade} id={id} formation={formation} performance={performance}/>
        }
      } else {
        <p class="empty">"Fill in the numbers to see how long the section is."</p>
      }
    </div>
  </div>
}

view RowFields(edit rows: Draft<Rows>) {
  <div class="fields">
    <NumberField
      label="Headcount"
      kind={:whole}
      value={edit @rows.headcount}
      enter={(plain, shown) => editing.enter(edit @rows.headcount, plain, shown)}
    />
    <NumberField
      label="People in a row"
      kind={:whole}
      value={edit @rows.width}
      enter={(plain, shown) => editing.enter(edit @rows.width, plain, shown)}
    />
    <NumberField
      label="Row spacing (m)"
      kind={:decimal}
      value={edit @rows.spacing}
      enter={(plain, shown) => editing.enter(edit @rows.spacing, plain, shown)}
    />
  </div>
}
