// Adding, changing and removing sections.
import calls { Edit, Seen }
import server/backend { Tx, User }
import server/private_rows { Private }
import ../share/sections { Section }
import ./access
import ./history
import ./names { shown_section }
import ./roles { Role }
import ./state { State }
import ./walking_time

// Whoever adds a section leads it.
// allow(mass-assignment): a Section has only what its leader enters.
export mutation add(user: User, edit db: State, edit tx: Tx, section: Section) -> Text {
  spec performing = old db.performing_seconds_spec() + section.performance
  claim succeeds
    == (user.role >= Role.leader.rank() and old db.plan.course.leaves_time_to_walk_spec(performing))
  claim if succeeds {
    old db.section(result) is none
      and db.section(result) == section
      and db.sections.row(result)?.owner == user.id
      and db.sections.differs_only_at(old db.sections, result)
  }

  insider = access.insider(user)
  id = tx.new_id()
  row = Private(insider.id, section)
  db.sections.insert(id, row)
  walking_time.check_leaves_time_to_walk(db, insider)
  history.record_and_reopen(edit db, edit tx, :added(insider.shown_section(row)))
  id
}

// allow(mass-assignment): a Section has only what its leader enters.
export mutation change(
  user: User,
  edit db: State,
  edit tx: Tx,
  id: Text,
  section: Edit<Section>,
) -> Section {
  claim succeeds
    == (is_theirs_to_change(old db, user, id)
      and old db.section(id) is some(was)
      and section.over(shown_section(was)) returns typed
      and old db.plan.course.leaves_time_to_walk_spec(
        old db.performing_seconds_spec() + typed.performance - was.performance
      ))
  claim if succeeds and old db.section(id) is some(was) {
    db.section(id) == section.over(shown_section(was))
      and db.sections.row(id)?.owner == old db.sections.row(id)?.owner
      and db.sections.differs_only_at(old db.sections, id)
  }

  insider = access.insider(user)
  row_before = insider.row_to_change(db, id)
  before = insider.shown_section(row_before)
  row_after = Private(row_before.owner, section.over(before))
  after = insider.shown_section(row_after)
  db.sections.put(id, row_after)
  prove db.performing_seconds_spec()
    == old db.performing_seconds_spec() + after.performance - before.performance
  prove old db.section(id) is some(was) and before == shown_section(was)
  walking_time.check_leaves_time_to_walk(db, insider)
  if not after.marches_like(before) {
    history.record_and_reopen(edit db, edit tx, :changed(before, after))
  } else if after != before {
    history.record(edit db, edit tx, :changed(before, after))
  }

  after
}

// allow(mass-assignment): `seen` is only compared.
export mutation remove(user: User, edit db: State, edit tx: Tx, id: Text, seen: Seen<Section>) {
  claim succeeds
    == (is_theirs_to_change(old db, user, id)
      and old db.section(id).map(shown_section) == seen.value)
  claim if succeeds {
    db.section(id) is none and db.sections.differs_only_at(old db.sections, id)
  }

  insider = access.insider(user)
  section = insider.shown_section(insider.row_to_change(db, id))
  seen.check_unchanged(section)
  db.sections.remove(id)
  history.record_and_reopen(edit db, edit tx, :removed(section))
}

spec fn is_theirs_to_change(db: State, user: User, id: Text) -> Bool {
  user.role >= Role.director.rank()
    or (user.role >= Role.leader.rank() and db.sections.row(id)?.owner == user.id)
}
