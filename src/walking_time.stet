// Keeps the halts from using up the planned time.
import calls
import ../share/wording
import ./access { Insider }
import ./overview
import ./state { State }

// A mutation calls this once it has made its edits, and a refusal undoes them. The limit in
// state_limits.stet would refuse them too, but its message can't have figures in it.
pub fn check_leaves_time_to_walk(db: State, insider: Insider) {
  claim succeeds == db.plan.course.leaves_time_to_walk_spec(db.performing_seconds_spec())

  parade = overview.parade_for(db, insider)
  if not parade.leaves_time_to_walk() {
    fail calls.invalid(wording.no_time_to_walk(parade.course, parade.performing_seconds()))
  }
}
