// What saving a section's form would do to the pace and the approval. It goes by the numbers alone,
// so it can be shown before the section has a name.
import ../../share/parade { Parade }
import ../../share/procession { Procession }
import ../../share/sections { Formation, Length, PerformanceSeconds, Section, max_sections }
import ../../share/wording { elapsed, meters, pace }
import ./totals { NoTimeToWalk }

// `id` is none for a new section.
pub view SectionEffect(
  parade: Parade,
  id: Text?,
  formation: Formation,
  performance: PerformanceSeconds,
) {
  index = if id is some(saved_id) { parade.index_of(saved_id) } else { none }
  before = parade.procession()
  (lengths, performances) = figures_with(before, index, formation.length(), performance)

  if not parade.course.leaves_time_to_walk(performances.sum()) {
    <NoTimeToWalk course={parade.course} performing={performances.sum()}/>
    return
  }

  new_pace = describe_pace(before, Procession { ..before, lengths, performances })
  saved = index.map(place => parade.lineup[place].section)
  marches_as_before =
    saved is some(section) and section.marches_like(Section { ..section, formation, performance })
  clears_approval = parade.approved is not none and not marches_as_before

  if new_pace is not none or clears_approval {
    <p class="advice effect" role="status">
      if new_pace is some(words) { "{words} " }
      if clears_approval { <strong>"Saving it clears the director's approval."</strong> }
    </p>
  }
}

// Every section's length and performance, with those that were typed. A new section goes last,
// unless the parade is full.
fn figures_with(
  procession: Procession,
  index: Size?,
  length: Length,
  performance: PerformanceSeconds,
) -> (List<Length>, List<PerformanceSeconds>) {
  var lengths = procession.lengths, performances = procession.performances
  if index is some(place) {
    lengths[place] = length
    performances[place] = performance
  } else if lengths.size < max_sections {
    lengths.push(length)
    performances.push(performance)
  }

  (lengths, performances)
}

// This is none if the length and the performance are as they were.
fn describe_pace(before: Procession, after: Procession) -> Text? {
  growth = after.length() - before.length()
  if growth == 0 and after.performances.sum() == before.performances.sum() { return none }

  more_standing = after.standing_seconds() - before.standing_seconds()
  var effects = List<Text>()
  if growth != 0 {
    effects.push("the parade {meters(growth.abs())} {direction(growth)}")
  }

  if more_standing != 0 {
    effects.push("the halts {elapsed(more_standing.abs())} {direction(more_standing)}")
  }

  new_pace = pace(after.pace())
  if effects.is_empty() {
    return "With no booths to perform at, the pace stays at {new_pace}."
  }

  "This makes {effects.join(" and ")}, for a pace of {new_pace}."
}

fn direction(growth: Int) -> Str {
  if growth > 0 { "longer" } else { "shorter" }
}
