// What the server saves, and the rules that it follows. Rows are held in memory, and each change is
// synced to a log on disk before the reply is sent.
import calls { Seen }
import time { TimeOfDay }
import server/members
import server/private_rows { Private }
import server/saved_state
import server/store
import ../share/course { Course }
import ../share/parade { Rejoin }
import ../share/sections { Section, max_sections }
import ./roles { Role }

// A form shows the message that follows each `where`.
pub type UserName = Text
  where not it.is_blank() and it.char_count() <= 100, "Enter a name of up to 100 characters."

// What the director has decided. `order` has the sections' ids as they were last arranged, so a
// leader can add or remove a section without touching it.
pub data Plan { order: List<Text> = [], rejoin: Rejoin = :no_stop, course: Course = Course {} }

pub data Approval { director_id: Text, at: Moment }

pub data Event { at: Moment, words: Text, cleared_approval: Bool }

pub type State {
  // By user id. Show these to others, and not email addresses.
  pub names: store.Table<Text, UserName> = store.Table(),

  // By id. A section's owner is its leader.
  pub sections: store.Table<Text, Private<Section>> = store.Table(),
  pub plan: Plan = Plan {},
  pub readonly approval: Approval? = none,

  // This goes up with each change that would clear an approval, and with each new start.
  pub readonly revision: Int = 0,

  // Oldest first. An event's owner is whoever caused it.
  pub history: store.Table<Text, Private<Event>> = store.Table(),
}

pub State is store.Tables

// Clears the approval, and stops any that's on its way from a screen that showed the old parade.
pub fn State.reopen(edit self) {
  @approval = none
  @revision += 1
}

// An approval that has been given stays. One that's on its way is stopped, since its screen showed
// the old start.
pub fn State.move_start(edit self, start: TimeOfDay) {
  @plan.course.start = start
  @revision += 1
}

// This is the only way to give an approval, and main.stet says who may call it. `seen` is from the
// director's screen.
pub fn State.approve(edit self, seen: Seen<Int>, approval: Approval) {
  proved require seen.value == @revision

  @approval = approval
}

// The sections' ids. Those that the director hasn't placed yet come last, oldest first.
pub fn State.starting_order(self) -> List<Text> {
  // Whatever the plan says, no section is left out or listed twice.
  claim is_permutation(result, @sections.all().keys())
  claim every j, later in result {
    every i in 0..j { @plan.starts_ahead(result[i], later) }
  }

  // So a plan that places every section is followed to the letter.
  claim if is_permutation(@plan.order, @sections.all().keys()) { result == @plan.order }

  @sections.all().keys().sorted_by(id => @plan.order.find(id) else @plan.order.size)
}

// Whether `one` has to start ahead of `other`. An older section has a smaller id.
pub spec fn Plan.starts_ahead(self, one: Text, other: Text) -> Bool {
  match (@order.find(one), @order.find(other)) {
    (some(one_place), some(other_place)) => one_place < other_place
    (some(_), none) => true
    (none, some(_)) => false
    (none, none) => one < other
  }
}

pub const database = saved_state.Database<State>.new()

// Users sign in with an email address that they've shown is theirs. Their session is in a cookie.
pub const store_options: saved_state.Options = saved_state.Options {
  members: members.Options {
    token_transport: :cookie,
    names: :confirmed_emails,
    // So that a director who leaves can be removed by another.
    top_role: Role.director.rank(),
  },
}

pub State is saved_state.Stored {
  keeps_members = true
  keeps_jobs = true
  staff_role = Role.director.rank()  // The lowest rank for an export that takes `Staff`.

  // This runs after every change, whichever mutation, job or sign-up made it. If a rule is broken,
  // nothing is saved. `proved require` shows that no mutation can break one.
  fn rules(before: State, after: State, edit tx: saved_state.Tx) {
    State { names, sections, plan, approval, revision, history } = after
    is_director = tx.role >= Role.director.rank()

    only_own_name = names.all_changes(before.names, (member_id, _, _) => member_id == tx.user_id)
    tx.guard_rule("only a director can set someone else's name", only_own_name or is_director)

    only_own_sections = sections.all_changes(before.sections, (_, old_row, new_row) => {
      tx.role >= Role.leader.rank()
        and (old_row is none or old_row?.owner == tx.user_id)
        and (new_row is none or new_row?.owner == tx.user_id)
    })

    kept_own_sections =
      tx.keeps_rule("leaders change only their own sections", only_own_sections or is_director)
    proved require kept_own_sections

    kept_plan =
      tx.keeps_rule("only a director changes the plan", plan == before.plan or is_director)
    proved require kept_plan

    is_reopened = approval is none and revision > before.revision
    all_march_as_before = sections.all_changes(before.sections, (_, old_row, new_row) => {
      (some(was), some(now)) = (old_row, new_row) else return false
      contents(was).length() == contents(now).length()
        and contents(was).kind() == contents(now).kind()
        and contents(was).performance == contents(now).performance
    })

    at_old_start = Plan {
      ..plan,
      course: Course { ..plan.course, start: before.plan.course.start },
    }

    is_same_walk = all_march_as_before and at_old_start == before.plan
    kept_clearing = tx.keeps_rule(
      "any change to a length, a kind, a performance or the plan, but for its start, clears the approval",
      is_same_walk or is_reopened,
    )
    proved require kept_clearing

    moves_only_start = is_same_walk and plan != before.plan
    kept_approval = tx.keeps_rule(
      "moving only the start leaves the approval as it was, and raises the revision",
      not moves_only_start or (approval == before.approval and revision > before.revision),
    )
    proved require kept_approval

    // With the rules above, this means that a revision always stands for the same lengths, kinds,
    // performances and plan.
    kept_revision = tx.keeps_rule("the revision never goes back", revision >= before.revision)
    proved require kept_revision

    is_own_approval = is_director and approval?.director_id == tx.user_id
    kept_approver = tx.keeps_rule(
      "only a director approves, in their own name",
      approval is none or approval == before.approval or is_own_approval,
    )
    proved require kept_approver

    // The rules above already keep them from the sections and the plan.
    leaves_the_rest = approval == before.approval
      and revision == before.revision
      and history.all_changes(before.history, (_, _, _) => false)
    kept_newcomers_out = tx.keeps_rule(
      "someone who hasn't been let in leaves the approval and the history alone",
      tx.role >= Role.leader.rank() or leaves_the_rest,
    )
    proved require kept_newcomers_out

    is_only_added_to = history.all_old_rows(before.history, _ => false)
      and history.all_new_values(before.history, row => row.owner, id => id == tx.user_id)
    kept_history =
      tx.keeps_rule("people only add to the history, in their own name", is_only_added_to)
    proved require kept_history
  }

  // Many mutations could break these, so they leave it to these messages to say what's wrong.
  fn invariants(_before: State, after: State, edit checks: saved_state.Checks) {
    checks.guard_rule(
      "the parade isn't too large",
      after.sections.size() <= max_sections,
      message: "A parade can have up to 100 sections.",
    )
    checks.guard_rule(
      "there's at most one section of drummers",
      after.drummers().size <= 1,
      message: "The parade already has its drummers, and only one section can be them.",
    )
    checks.guard_rule(
      "the drummers rejoin behind a section that starts behind them",
      after.can_rejoin(),
      message: "The drummers have to start ahead of the section that they rejoin behind. The director can choose another place for them to rejoin first.",
    )
    checks.guard_rule(
      "the halts leave time to walk",
      after.plan.course.leaves_time_to_walk(after.performing_seconds()),
      message: "The halts have to leave at least 60 seconds for walking.",
    )
  }
}

// What `State.invariants` checks on every change.
pub spec fn State.passes_checks(self) -> Bool {
  claim if result {
    every one: Text {
      every other: Text {
        if @are_drummers(one) and @are_drummers(other) { one == other }
      }
    }
  }

  @sections.size() <= max_sections
    and @drummers() returns _
    and @drummers().size <= 1
    and @can_rejoin() returns _
    and @can_rejoin()
    and @plan.course.leaves_time_to_walk_spec(@performing_seconds_spec())
}

// `State.performing_seconds`, stated a second time for claims.
pub spec fn State.performing_seconds_spec(self) -> Int {
  @sections.entries().sum(((_, row)) => contents(row).performance)
}

pub spec fn State.performance_of(self, id: Text) -> Int { @section(id)?.performance else 0 }

// The order that they're added up in makes no difference.
pub proof fn performances_add_up(db: State, ids: [Text]) {
  require is_permutation(ids, db.sections.all().keys())
  claim ids.sum(id => db.performance_of(id)) == db.performing_seconds_spec()

  (keys, entries) = (db.sections.all().keys(), db.sections.entries())
  permutation_sum(ids, keys, id => db.performance_of(id))
  prove keys == entries.map(((id, _)) => id)
  sum_same(entries, ((id, _)) => db.performance_of(id), ((_, row)) => contents(row).performance)
}

pub spec fn State.are_drummers(self, id: Text) -> Bool {
  @section(id)?.formation is some(:drummers(_))
}

// ## What the rules look at

fn contents(row: Private<Section>) -> Section {
  row.read(private_rows.read_as(row.owner)) else never
}

pub spec fn State.section(self, id: Text) -> Section? {
  @sections.row(id).map(row => contents(row))
}

fn State.drummers(self) -> List<Text> {
  claim every id: Text { result.has(id) == @are_drummers(id) }

  @sections.all().to_list().filter(((_, row)) => contents(row).is_drummers()).map(((id, _)) => id)
}

// How long the sections perform at each booth.
fn State.performing_seconds(self) -> Int {
  claim result == @performing_seconds_spec()

  @sections.all().to_list().sum(((_, row)) => contents(row).performance)
}

fn State.can_rejoin(self) -> Bool {
  claim if result and @plan.rejoin is :behind(id) {
    @starting_order().find(id) is some(place)
      and any ahead in 0..place { @are_drummers(@starting_order()[ahead]) }
  }

  :behind(id) = @plan.rejoin else return true
  order = @starting_order()
  place = order.find(id) else return false
  @drummers().any(drummers => order[..place].has(drummers))
}
