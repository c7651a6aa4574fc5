// The fields that take a number. They're text fields, since a browser's own number field may drop a
// comma, and so turn 1,5 into 15. Tie one to a part of a draft, and store what `on.read` gives in
// that same part, with `editing.enter`.
import ./layout { Field }

// `plain` is what was typed, as a program would write it. The field goes on showing `typed`.
pub data Reading { typed: Text, plain: Text }

// A comma is refused, unless it separates thousands.
pub view WholeField(label: Str, hint: Str = "", on.read: Reading, ...NumberField) {
  <NumberField
    label={label}
    hint={hint}
    inputmode="numeric"
    on.comma={on.read(Reading { typed: value, plain: without_thousands(value.trim()) })}
    ...
  />
}

// A comma means just what a point does.
pub view DecimalField(label: Str, hint: Str = "", on.read: Reading, ...NumberField) {
  <NumberField
    label={label}
    hint={hint}
    inputmode="decimal"
    on.comma={on.read(Reading { typed: value, plain: value.trim().replace(",", ".") })}
    ...
  />
}

// By itself, a tied field would read a comma by the browser's language.
view NumberField(label: Str, hint: Str, on.comma: Text, ...Field) {
  var unread: Text? = none

  // This isn't in the field's handler, since a reload doesn't bring back typing whose handler edits
  // a draft.
  task read_comma {
    run while @unread is some(typed)

    if typed.has(',') { on.comma(typed) }
    @unread = none
  }

  <Field label={label} hint={hint} autocomplete="off" required on.input={@unread = value} .../>
}

// Any other comma is left in, so that the text doesn't read as a number.
fn without_thousands(typed: Str) -> Text {
  number = typed.replace(",", "").to_int() else return typed
  if number.with_commas() == typed { "{number}" } else { typed }
}
