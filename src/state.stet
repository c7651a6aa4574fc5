// What the server saves. Rows are held in memory, and each change is synced to a log on disk before
// the reply is sent.
part state_rules
part state_limits
part state_claims

import calls { Seen }
import time { TimeOfDay }
import server/members
import server/private_rows { Private }
import server/saved_state { Tx }
import server/store
import ../share/course { Course }
import ../share/parade { Rejoin }
import ../share/sections { Section, max_sections }
import ./roles { Role }

// A form shows the message that follows each `where`.
pub type UserName = Text
  where not it.is_blank() and it.char_count() <= 100, "Enter a name of up to 100 characters."

// What the director has decided. `order` has the sections' ids as they were last arranged, so a
// leader can add or remove a section without touching it.
pub data Plan { order: List<Text> = [], rejoin: Rejoin = :no_stop, course: Course = Course {} }

pub data Approval { director_id: Text, at: Moment }

pub data Event { at: Moment, words: Text, cleared_approval: Bool }

pub type State {
  // By user id. Show these to others, and not email addresses.
  pub names: store.Table<Text, UserName> = store.Table(),

  // By id. A section's owner is its leader.
  pub sections: store.Table<Text, Private<Section>> = store.Table(),
  pub plan: Plan = Plan {},
  pub readonly approval: Approval? = none,

  // This goes up with each change that would clear an approval, and with each new start.
  pub readonly revision: Int = 0,

  // Oldest first. An event's owner is whoever caused it.
  pub history: store.Table<Text, Private<Event>> = store.Table(),
}

pub State is store.Tables

// Clears the approval, and stops any that's on its way from a screen that showed the old parade.
pub fn State.reopen(edit self) {
  @approval = none
  @revision += 1
}

// An approval that has been given stays. One that's on its way is stopped, since its screen showed
// the old start.
pub fn State.move_start(edit self, start: TimeOfDay) {
  @plan.course.start = start
  @revision += 1
}

// This is the only way to give an approval, and main.stet says who may call it. `seen` is from the
// director's screen.
pub fn State.approve(edit self, seen: Seen<Int>, approval: Approval) {
  proved require seen.value == @revision

  @approval = approval
}

// The sections' ids. Those that the director hasn't placed yet come last, oldest first.
pub fn State.starting_order(self) -> List<Text> {
  // Whatever the plan says, no section is left out or listed twice.
  claim is_permutation(result, @sections.all().keys())
  claim every j, later in result {
    every i in 0..j { @plan.starts_ahead(result[i], later) }
  }

  // So a plan that places every section is followed to the letter.
  claim if is_permutation(@plan.order, @sections.all().keys()) { result == @plan.order }

  @sections.all().keys().sorted_by(id => @plan.order.find(id) else @plan.order.size)
}

pub const database = saved_state.Database<State>.new()

// Users sign in with an email address that they've shown is theirs. Their session is in a cookie.
pub const store_options: saved_state.Options = saved_state.Options {
  members: members.Options {
    token_transport: :cookie,
    names: :confirmed_emails,
    // So that a director who leaves can be removed by another.
    top_role: Role.director.rank(),
  },
}

pub State is saved_state.Stored {
  keeps_members = true
  keeps_jobs = true
  staff_role = Role.director.rank()  // The lowest rank for an export that takes `Staff`.

  // This runs after every change, whichever mutation, job or sign-up made it. If a rule is broken,
  // nothing is saved. Each is in state_rules.stet.
  fn rules(before: State, after: State, edit tx: Tx) {
    // A new field won't compile until it's listed here, so give it a rule then.
    State { names: _, sections: _, plan: _, approval: _, revision: _, history: _ } = after

    only_a_director_renames_others(before, after, edit tx)
    leaders_change_only_their_own_sections(before, after, edit tx)
    only_a_director_changes_the_plan(before, after, edit tx)
    a_new_walk_clears_the_approval(before, after, edit tx)
    a_new_start_keeps_the_approval(before, after, edit tx)
    the_revision_never_goes_back(before, after, edit tx)
    only_a_director_approves(before, after, edit tx)
    newcomers_leave_the_approval_and_history_alone(before, after, edit tx)
    the_history_is_only_added_to(before, after, edit tx)

    // This claims nothing itself. It has each rule's `proved require` handed on to the mutations,
    // which Stet only does for a function that has such a line of its own.
    proved require true
  }

  // This runs after every change too, and on the saved data when a new release first starts.
  fn invariants(_before: State, after: State, edit checks: saved_state.Checks) {
    check_limits(after, edit checks)
  }
}

// Only the rules and the limits may call this, as main.stet claims.
fn contents(row: Private<Section>) -> Section {
  row.read(private_rows.read_as(row.owner)) else never
}
