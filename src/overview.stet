// The whole parade, which is what most screens draw from.
import server/backend { User }
import ../share/parade { Approved, Entry, Leader, Parade }
import ../share/sections { Section, max_sections }
import ./access { Insider }
import ./account
import ./names
import ./roles { Role }
import ./state { State }

export query get(user: User, db: State) -> Parade {
  claim succeeds == (user.role >= Role.leader.rank())
  claim if succeeds { shows(result, db) }

  // A leader is given the times of their own sections, and not of someone else's.
  claim if succeeds { marks_own(result, db, user.id) }

  parade_for(db, access.insider(user))
}

// The parade has the saved sections in their starting order, and what the director has decided.
pub spec fn shows(parade: Parade, db: State) -> Bool {
  parade.lineup.map(entry => entry.id) == db.starting_order()
    and (every entry in parade.lineup { is_sent_as(db.section(entry.id), entry.section) })
    and parade.performing_seconds() == db.performing_seconds_spec()
    and parade.course == db.plan.course
    and parade.rejoin == db.plan.rejoin
    and parade.revision == db.revision
    and (parade.approved is none) == (db.approval is none)
}

spec fn is_sent_as(saved: Section?, sent: Section) -> Bool {
  saved is some(section)
    and sent.formation == section.formation
    and sent.performance == section.performance
    and sent.color == section.color
    and sent.name == names.shown(section.name)
}

spec fn marks_own(parade: Parade, db: State, user_id: Text) -> Bool {
  every entry in parade.lineup {
    entry.is_mine == (db.sections.row(entry.id)?.owner == user_id)
  }
}

// Any parade that the server sends can be made into a procession. If the director has chosen a
// section for the drummers to rejoin behind, that's where they do.
pub proof fn chosen_stop_is_kept(db: State, parade: Parade) {
  require db.is_within_limits() and shows(parade, db)
  claim parade.lineup.size <= max_sections and parade.has_no_repeats()
  claim parade.leaves_time_to_walk()
  claim if db.plan.rejoin is :behind(id) {
    parade.procession().stop is some(stop) and parade.lineup[stop.behind].id == id
  }

  // The lineup has the starting order's ids, which are a table's keys and so all differ.
  order = db.starting_order()
  prove every i, entry in parade.lineup { entry.id == order[i] }
  prove every j in 0..order.size {
    every i in 0..j { order[i] != order[j] }
  }
}

proof fn has_saved_performances(db: State, parade: Parade) {
  require is_permutation(parade.lineup.map(entry => entry.id), db.sections.all().keys())
  require every entry in parade.lineup { is_sent_as(db.section(entry.id), entry.section) }
  claim parade.performing_seconds() == db.performing_seconds_spec()

  ids = parade.lineup.map(entry => entry.id)
  state.performances_add_up(db, ids)
  sum_same(parade.lineup, entry => db.performance_of(entry.id), entry => entry.section.performance)
  prove ids.sum(id => db.performance_of(id))
    == parade.lineup.sum(entry => db.performance_of(entry.id))
  prove parade.lineup.sum(entry => entry.section.performance) == db.performing_seconds_spec()
}

pub fn parade_for(db: State, insider: Insider) -> Parade {
  claim shows(result, db) and marks_own(result, db, insider.id)

  parade = Parade {
    lineup: db.starting_order().map(id => entry(db, insider, id)),
    rejoin: db.plan.rejoin,
    course: db.plan.course,
    approved: db.approval.map(given => Approved {
      by: account.name_of(db, given.director_id),
      at: given.at,
    }),
    revision: db.revision,
  }

  proof has_saved_performances(db, parade)
  parade
}

// A section has no leader if theirs was only invited, and that has been withdrawn.
fn entry(db: State, insider: Insider, id: Text) -> Entry {
  stored = db.sections.get(id) else panic("the starting order has only saved sections")
  Entry {
    id,
    section: insider.shown_section(stored),
    leader: db.names.get(stored.owner)
      .map(name => Leader { id: stored.owner, name: names.shown(name) }),
    is_mine: stored.owner == insider.id,
    may_change: insider.may_change(stored),
  }
}
