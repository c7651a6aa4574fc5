// What the director decides. Each export takes `Staff`, so it refuses anyone else.
import calls { Edit, Seen }
import server/backend { Staff, Tx }
import ../share/course { Course }
import ../share/parade { Parade, Rejoin, moved }
import ./access
import ./account
import ./history
import ./history_lines { Line }
import ./overview
import ./state { Plan, State }
import ./walking_time

// The director's screens await this, so that anyone else is turned away from them.
export query get_parade(staff: Staff, db: State) -> Parade {
  claim succeeds and overview.shows(result, db)

  overview.parade_for(db, access.director(staff))
}

// Puts a section just ahead of another, or last if that's none.
export mutation move(staff: Staff, edit db: State, edit tx: Tx, id: Text, ahead_of: Text?) {
  claim succeeds
    == (old db.sections.row(id) is not none
      and (ahead_of is not some(next) or old db.sections.row(next) is not none))
  claim if succeeds {
    db.starting_order() == moved(old db.starting_order(), id, ahead_of)
  }

  claim db.plan == Plan { ..old db.plan, order: db.plan.order }

  director = access.director(staff)
  section = director.shown_section(director.row_to_change(db, id))
  if ahead_of is some(next) and not db.sections.has(next) {
    fail calls.invalid("The section that you put it ahead of has been removed. Try again.")
  }

  order = moved(db.starting_order(), id, ahead_of)
  if order == db.starting_order() { return }
  db.plan.order = order
  index = order.find(id) else panic("a move keeps every section")
  history.record_and_reopen(edit db, edit tx, :moved(section, index))
}

// A limit in state_limits.stet refuses a place where they can't rejoin.
export mutation set_rejoin(staff: Staff, edit db: State, edit tx: Tx, rejoin: Rejoin) {
  claim succeeds and db.plan == Plan { ..old db.plan, rejoin }

  if rejoin == db.plan.rejoin { return }
  db.plan.rejoin = rejoin
  row = if rejoin is :behind(id) { db.sections.get(id) } else { none }
  behind = row.map(it => access.director(staff).shown_section(it))
  history.record_and_reopen(edit db, edit tx, :set_rejoin(rejoin, behind))
}

// allow(mass-assignment): the director enters all of a Course.
export mutation set_course(
  staff: Staff,
  edit db: State,
  edit tx: Tx,
  course: Edit<Course>,
) -> Course {
  claim succeeds
    == (course.over(old db.plan.course) returns typed
      and typed.leaves_time_to_walk_spec(old db.performing_seconds_spec()))
  claim if succeeds {
    result == course.over(old db.plan.course).with_booths_in_order()
      and db.plan == Plan { ..old db.plan, course: result }
  }

  claim identical(db.sections, old db.sections)

  // A new start alone neither gives an approval nor takes one away. Any other change clears it.
  claim if succeeds {
    if Course { ..result, start: old db.plan.course.start } == old db.plan.course {
      db.approval == old db.approval
    } else {
      db.approval is none
    }
  }

  edited = course.over(db.plan.course).with_booths_in_order()
  if edited != db.plan.course {
    line = Line.set_course(db.plan.course, edited)
    if edited.walks_like(db.plan.course) {
      db.move_start(edited.start)
      history.record(edit db, edit tx, line)
    } else {
      db.plan.course = edited
      history.record_and_reopen(edit db, edit tx, line)
    }
  }

  walking_time.check_leaves_time_to_walk(db, access.director(staff))
  edited
}

export mutation hand_over(staff: Staff, edit db: State, edit tx: Tx, id: Text, leader_id: Text) {
  director = access.director(staff)
  row = director.row_to_change(db, id)
  access.check_can_lead(tx.members.get(leader_id))
  db.sections.put(id, director.handed_to(row, leader_id))
  line = Line.handed_over(director.shown_section(row), account.name_of(db, leader_id))
  history.record(edit db, edit tx, line)
}

// Removes every section, as after trying the sample, or for next year. The avenue, the booths and
// the clock stay.
export mutation clear(_: Staff, edit db: State, edit tx: Tx, revision: Seen<Int>) {
  claim succeeds == (revision.value == old db.revision)
  claim if succeeds { db.approval is none }

  revision.check_unchanged(db.revision)
  for id in db.sections.all().keys() { db.sections.remove(id) }
  db.plan = Plan { course: db.plan.course }
  history.record_and_reopen(edit db, edit tx, :started_over)
}
