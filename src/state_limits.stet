// The four limits on a saved parade. They're checked on every change, and not proved.
part of state

// Many mutations could break these, so they leave it to these messages to say what's wrong.
fn check_limits(db: State, edit checks: saved_state.Checks) {
  checks.guard_rule(
    "the parade isn't too large",
    db.sections.size() <= max_sections,
    message: "A parade can have up to 100 sections.",
  )
  checks.guard_rule(
    "there's at most one section of drummers",
    db.drummers().size <= 1,
    message: "The parade already has its drummers, and only one section can be them.",
  )
  checks.guard_rule(
    "the drummers rejoin behind a section that starts behind them",
    db.can_rejoin(),
    message: "The drummers have to start ahead of the section that they rejoin behind. The director can choose another place for them to rejoin first.",
  )
  checks.guard_rule(
    "the halts leave time to walk",
    db.plan.course.leaves_time_to_walk(db.performing_seconds()),
    message: "The halts have to leave at least 60 seconds for walking.",
  )
}

fn State.drummers(self) -> List<Text> {
  claim every id: Text { result.has(id) == @are_drummers(id) }

  @sections.all().to_list().filter(((_, row)) => contents(row).is_drummers()).map(((id, _)) => id)
}

fn State.can_rejoin(self) -> Bool {
  claim if result and @plan.rejoin is :behind(id) {
    @starting_order().find(id) is some(place)
      and any ahead in 0..place { @are_drummers(@starting_order()[ahead]) }
  }

  :behind(id) = @plan.rejoin else return true
  order = @starting_order()
  place = order.find(id) else return false
  @drummers().any(drummers => order[..place].has(drummers))
}

// How long the sections perform at each booth.
fn State.performing_seconds(self) -> Int {
  claim result == @performing_seconds_spec()

  @sections.all().to_list().sum(((_, row)) => contents(row).performance)
}
