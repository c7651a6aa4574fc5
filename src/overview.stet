// The whole parade, which is what most screens draw from.
import server/backend { User }
import ../share/parade { Entry, Leader, Parade }
import ./access { Insider }
import ./state { State }

export query get(user: User, db: State) -> Parade {
  Parade { lineup: lineup(db, access.insider(user)) }
}

pub fn lineup(db: State, insider: Insider) -> List<Entry> {
  db.sections.all().to_list().map(((id, stored)) => Entry {
    id,
    section: insider.read(stored),
    leader: db.names.get(stored.owner).map(name => Leader { id: stored.owner, name }),
    is_mine: stored.owner == insider.id,
    may_change: insider.may_change(stored),
  })
}
