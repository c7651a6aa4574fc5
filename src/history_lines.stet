// The words of every line in the history.
import ../share/course { Course }
import ../share/parade { Rejoin }
import ../share/sections { Kind, Section }
import ../share/wording { booth_places, exact_start, meters }

// What a mutation tells `history.record` that it has done. Only the words are saved, so a case can
// change freely. Each section is from `Insider.shown_section`.
pub type Line =
  | added(Section)
  | changed(before: Section, after: Section)
  | removed(Section)
  | moved(Section, to_index: Size)
  | handed_over(Section, leader_name: Text)
  | set_rejoin(Rejoin, behind: Section?)
  | set_course(before: Course, after: Course)
  | approved
  | withdrew_approval
  | started_over
  | loaded_sample

// These follow the name of whoever did it.
pub fn Line.words(self) -> Text {
  match self {
    :added(section) => describe_new(section)
    :changed(before, after) => describe_change(before, after)
    :removed(section) => "removed {section.name} ({meters(section.length())})"
    :moved(section, index) => "moved {section.name} to number {index + 1}"
    :handed_over(section, leader_name) => "handed {section.name} to {leader_name}"
    :set_rejoin(:last, _) => "set the drummers to rejoin at the very end"
    :set_rejoin(_, some(behind)) => "set the drummers to rejoin behind {behind.name}"
    :set_rejoin(_, none) => "took out the drummers' stop"
    :set_course(before, after) => describe_course(before, after)
    :approved => "approved the parade"
    :withdrew_approval => "withdrew the approval"
    :started_over => "removed every section, to start over"
    :loaded_sample => "loaded the sample parade"
  }
}

fn describe_new(section: Section) -> Text {
  added: Text = "added {section.name} ({meters(section.length())})"
  if section.performance == 0 {
    added
  } else {
    "{added}, which performs for {section.performance} s"
  }
}

fn describe_change(before: Section, after: Section) -> Text {
  name: Text = if after.name == before.name {
    before.name
  } else {
    "{before.name} (now {after.name})"
  }

  new_kind = describe_new_kind(before.kind(), after.kind())
  new_performance: Text = if after.performance == before.performance {
    ""
  } else {
    ", and changed its performance from {before.performance} s to {after.performance} s"
  }

  (was, now) = (meters(before.length()), meters(after.length()))
  if was == now {
    "changed {name}, which is still {now}{new_kind}{new_performance}"
  } else {
    "changed {name} from {was} to {now}{new_kind}{new_performance}"
  }
}

table describe_new_kind(was: Kind, now: Kind) -> Str {
  :float             | :dancers  => ", and made it a wing of dancers"
  :dancers           | :float    => ", and made it a float"
  :dancers or :float | :drummers => ", and made it the drummers"
  :drummers          | :dancers  => ", and made it no longer the drummers but a wing of dancers"
  :drummers          | :float    => ", and made it no longer the drummers but a float"
  _                  | _         => ""
}

fn describe_course(before: Course, after: Course) -> Text {
  var changes = List<Text>()
  if after.start != before.start {
    changes.push("moved the start from {exact_start(before)} to {exact_start(after)}")
  }

  // The booths have their own words below, so they're left out of both. Giving one course the
  // other's booths wouldn't do, since they may be past its finish.
  if not Course { ..after, booths: [] }.walks_like(Course { ..before, booths: [] }) {
    changes.push("changed the avenue or the clock")
  }

  if after.booths != before.booths {
    changes.push(
      if after.booths.is_empty() {
        "took out the judges' booths"
      } else {
        "put the judges at {booth_places(after)}"
      }
    )
  }

  last = changes.pop() else panic("only a change is described")
  if changes.is_empty() { last } else { "{changes.join(", ")}, and {last}" }
}
