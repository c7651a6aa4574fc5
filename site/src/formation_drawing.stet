// One section from above, heading to the right, with the sum that gives its length.
import ../../share/sections { Color, Formation, Length, Rows }
import ../../share/wording { meters }

const middle_x = 300.0
const middle_y = 120.0
const most_across = 540.0
const most_down = 190.0

// A meter's size in the drawing, unless the section wouldn't then fit.
const meter = 20.0

pub view FormationDrawing(formation: Formation, color: Color) {
  <figure class="color-{color.name}">
    <svg viewBox="0 0 600 240" role="img" aria-label={wording.makeup(formation)}>
      if formation.rows() is some(rows) {
        <People rows={rows}/>
      } else {
        <Float length={formation.length()}/>
      }
      <path class="heading" d="M582 112 l8 8 l-8 8"/>
    </svg>
    <figcaption>
      if formation.rows() is some(rows) {
        <strong>
          "{rows.count().with_noun("row", "rows")} × {meters(rows.spacing.units)} = {meters(formation.length())}"
        </strong>
        <span class="muted">{last_row_note(rows)}</span>
      } else {
        <strong>"A float of {meters(formation.length())}"</strong>
      }
    </figcaption>
  </figure>
}

view People(rows: Rows) {
  count = rows.count()
  across = min(most_across / F64(count), F64(rows.spacing) * meter)
  down = min(most_down / F64(rows.width), 1.4 * meter)
  radius = max(1.0, 0.38 * min(across, down))

  for place in 0..count * rows.width {
    <circle
      class={if place < rows.headcount { "person" } else { "vacancy" }}
      cx={middle_x + across * (F64(count - 1) / 2.0 - F64(place / rows.width))}
      cy={middle_y + down * (F64(place % rows.width) - F64(rows.width - 1) / 2.0)}
      r={radius}
    />
  }
}

view Float(length: Length) {
  width = min(most_across, F64(length) / 100.0 * meter / 2.0)

  <rect x={middle_x - width / 2.0} y="70" width={width} height="100" rx="12"/>
  <rect class="deck" x={middle_x - width * 0.4} y="84" width={width * 0.8} height="72" rx="8"/>
}

fn last_row_note(rows: Rows) -> Text {
  free = rows.count() * rows.width - rows.headcount
  if free == 0 {
    return "Every row is full, so one more person adds {meters(rows.spacing.units)}."
  }

  "The last row counts as a whole one, and has room for {free} more."
}
