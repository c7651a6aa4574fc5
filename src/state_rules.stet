// The rules that every change has to pass. `State.rules` runs them, and state.tests tries to get
// past each. A rule that ends in `proved require` is also proved of every mutation.
part of state

fn only_a_director_renames_others(before: State, after: State, edit tx: Tx) {
  only_own_name = after.names.all_changes(before.names, (id, _, _) => id == tx.user_id)
  tx.guard_rule("only a director can set someone else's name", only_own_name or is_director(tx))
}

fn leaders_change_only_their_own_sections(before: State, after: State, edit tx: Tx) {
  only_own = after.sections.all_changes(before.sections, (_, old_row, new_row) => {
    is_let_in(tx)
      and (old_row is none or old_row?.owner == tx.user_id)
      and (new_row is none or new_row?.owner == tx.user_id)
  })

  kept = tx.keeps_rule("leaders change only their own sections", only_own or is_director(tx))
  proved require kept
}

fn only_a_director_changes_the_plan(before: State, after: State, edit tx: Tx) {
  kept =
    tx.keeps_rule("only a director changes the plan", after.plan == before.plan or is_director(tx))
  proved require kept
}

// The revision has to go up too, since another approval may be on its way from an older screen.
fn a_new_walk_clears_the_approval(before: State, after: State, edit tx: Tx) {
  is_reopened = after.approval is none and after.revision > before.revision
  kept = tx.keeps_rule(
    "any change to a length, a kind, a performance or the plan, but for its start, clears the approval",
    is_same_walk(before, after) or is_reopened,
  )
  proved require kept
}

// The revision goes up, so that nobody approves from a screen that shows the old start.
fn a_new_start_keeps_the_approval(before: State, after: State, edit tx: Tx) {
  moves_only_start = after.plan != before.plan and is_same_walk(before, after)
  kept = tx.keeps_rule(
    "moving only the start leaves the approval as it was, and raises the revision",
    not moves_only_start
      or (after.approval == before.approval and after.revision > before.revision),
  )
  proved require kept
}

// Otherwise one revision could stand for two parades, and a screen that showed one could approve
// the other.
fn the_revision_never_goes_back(before: State, after: State, edit tx: Tx) {
  kept = tx.keeps_rule("the revision never goes back", after.revision >= before.revision)
  proved require kept
}

fn only_a_director_approves(before: State, after: State, edit tx: Tx) {
  is_own_approval = is_director(tx) and after.approval?.director_id == tx.user_id
  kept = tx.keeps_rule(
    "only a director approves, in their own name",
    after.approval is none or after.approval == before.approval or is_own_approval,
  )
  proved require kept
}

fn newcomers_leave_the_approval_and_history_alone(before: State, after: State, edit tx: Tx) {
  are_as_they_were = after.approval == before.approval
    and after.revision == before.revision
    and after.history.all_changes(before.history, (_, _, _) => false)
  kept = tx.keeps_rule(
    "someone who hasn't been let in leaves the approval and the history alone",
    is_let_in(tx) or are_as_they_were,
  )
  proved require kept
}

fn the_history_is_only_added_to(before: State, after: State, edit tx: Tx) {
  keeps_old_lines = after.history.all_old_rows(before.history, _ => false)
  adds_own_lines =
    after.history.all_new_values(before.history, row => row.owner, id => id == tx.user_id)
  kept = tx.keeps_rule(
    "people only add to the history, in their own name",
    keeps_old_lines and adds_own_lines,
  )
  proved require kept
}

// ## What the rules ask

fn is_director(tx: Tx) -> Bool { tx.role >= Role.director.rank() }
fn is_let_in(tx: Tx) -> Bool { tx.role >= Role.leader.rank() }

// Whether the two have the same sections, with the same lengths, kinds and performances, and the
// same plan but for its start. The mutations go by `marches_like` and `walks_like`, so this
// doesn't.
fn is_same_walk(before: State, after: State) -> Bool {
  all_march_as_before = after.sections.all_changes(before.sections, (_, old_row, new_row) => {
    (some(was), some(now)) = (old_row, new_row) else return false
    contents(was).length() == contents(now).length()
      and contents(was).kind() == contents(now).kind()
      and contents(was).performance == contents(now).performance
  })

  course_at_old_start = Course { ..after.plan.course, start: before.plan.course.start }
  all_march_as_before and Plan { ..after.plan, course: course_at_old_start } == before.plan
}
