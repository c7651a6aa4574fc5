// The field for any number. It's a text field, since a browser's own number field may drop a comma,
// and so turn 1,5 into 15.
//
//     <NumberField
//       label="Headcount"
//       kind={:whole}
//       value={edit @rows.headcount}
//       enter={(plain, shown) => editing.enter(edit @rows.headcount, plain, shown)}
//     />
//
// `value` and `enter` name the same part of the draft. This view can't do that for its caller: each
// part has a type of its own, and Stet has no `Draft<T>` for just any T. A field with no `enter`
// doesn't compile, and src/commas.tests fails if it names another part.
import ./layout { Field }

pub table NumberKind | inputmode: Str {
  whole              | "numeric"  // A comma is refused, unless it separates thousands.
  decimal            | "decimal"  // A comma means just what a point does.
}

// `value` alone would read a comma by the browser's language. So text that has one is entered
// again, as a program would write it, while the field goes on showing what was typed.
pub view NumberField(
  label: Str,
  hint: Str = "",
  kind: NumberKind,
  enter: later nonblocking fn(Str, Str),
  ...Field,
) {
  var unread: Text? = none

  // This isn't in the field's handler, since a reload doesn't bring back typing whose handler edits
  // a draft.
  task read_comma {
    run while @unread is some(typed)

    if typed.has(',') { enter(kind.plain(typed.trim()), typed) }
    @unread = none
  }

  <Field
    label={label}
    hint={hint}
    inputmode={kind.inputmode}
    autocomplete="off"
    required
    on.input={@unread = value}
    ...
  />
}

fn NumberKind.plain(self, typed: Str) -> Text {
  match self {
    :whole => without_thousands(typed)
    :decimal => typed.replace(",", ".")
  }
}

// Any other comma is left in, so that the text doesn't read as a number.
fn without_thousands(typed: Str) -> Text {
  number = typed.replace(",", "").to_int() else return typed
  if number.with_commas() == typed { "{number}" } else { typed }
}
