// What claims say about the saved data, and the lemma that they need. None of this runs.
part of state

pub spec fn State.section(self, id: Text) -> Section? {
  @sections.row(id).map(row => contents(row))
}

pub spec fn State.are_drummers(self, id: Text) -> Bool {
  @section(id)?.formation is some(:drummers(_))
}

// Whether `one` has to start ahead of `other`. An older section has a smaller id.
pub spec fn Plan.starts_ahead(self, one: Text, other: Text) -> Bool {
  match (@order.find(one), @order.find(other)) {
    (some(one_place), some(other_place)) => one_place < other_place
    (some(_), none) => true
    (none, some(_)) => false
    (none, none) => one < other
  }
}

// Whether the state passes `check_limits`. Nothing proves that the two agree.
pub spec fn State.is_within_limits(self) -> Bool {
  claim if result {
    every one: Text {
      every other: Text {
        if @are_drummers(one) and @are_drummers(other) { one == other }
      }
    }
  }

  @sections.size() <= max_sections
    and @drummers() returns _
    and @drummers().size <= 1
    and @can_rejoin() returns _
    and @can_rejoin()
    and @plan.course.leaves_time_to_walk_spec(@performing_seconds_spec())
}

// `State.performing_seconds`, stated a second time for claims.
pub spec fn State.performing_seconds_spec(self) -> Int {
  @sections.entries().sum(((_, row)) => contents(row).performance)
}

pub spec fn State.performance_of(self, id: Text) -> Int { @section(id)?.performance else 0 }

// The order that they're added up in makes no difference.
pub proof fn performances_add_up(db: State, ids: [Text]) {
  require is_permutation(ids, db.sections.all().keys())
  claim ids.sum(id => db.performance_of(id)) == db.performing_seconds_spec()

  (keys, entries) = (db.sections.all().keys(), db.sections.entries())
  permutation_sum(ids, keys, id => db.performance_of(id))
  prove keys == entries.map(((id, _)) => id)
  sum_same(entries, ((id, _)) => db.performance_of(id), ((_, row)) => contents(row).performance)
}
