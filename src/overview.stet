// The whole parade, which is what most screens draw from.
import server/backend { User }
import ../share/parade { Approved, Entry, Leader, Parade }
import ./access { Insider }
import ./account
import ./state { State }

export query get(user: User, db: State) -> Parade { parade_for(db, access.insider(user)) }

pub fn parade_for(db: State, insider: Insider) -> Parade {
  Parade {
    lineup: db.starting_order().map(id => entry(db, insider, id)),
    rejoin: db.plan.rejoin,
    course: db.plan.course,
    approved: db.approval.map(given => Approved {
      by: account.name_of(db, given.director_id),
      at: given.at,
    }),
    revision: db.revision,
  }
}

// A section has no leader if theirs was only invited, and that has been withdrawn.
fn entry(db: State, insider: Insider, id: Text) -> Entry {
  stored = db.sections.get(id) else panic("the starting order has only saved sections")
  Entry {
    id,
    section: insider.read(stored),
    leader: db.names.get(stored.owner).map(name => Leader { id: stored.owner, name }),
    is_mine: stored.owner == insider.id,
    may_change: insider.may_change(stored),
  }
}
