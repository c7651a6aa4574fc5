// Adding, changing and removing sections.
import calls { Edit, Seen }
import server/backend { Tx, User }
import server/private_rows { Private }
import ../share/sections { Section }
import ./access
import ./state { State }

// Whoever adds a section leads it.
// allow(mass-assignment): a Section has only what its leader enters.
export mutation add(user: User, edit db: State, edit tx: Tx, section: Section) -> Text {
  insider = access.insider(user)
  id = tx.new_id()
  db.sections.insert(id, Private(insider.id, section))
  db.reopen()
  id
}

// allow(mass-assignment): a Section has only what its leader enters.
export mutation change(user: User, edit db: State, id: Text, section: Edit<Section>) -> Section {
  insider = access.insider(user)
  stored = insider.section_to_change(db, id)
  saved = insider.read(stored)
  edited = section.over(saved)
  db.sections.put(id, Private(stored.owner, edited))
  if not edited.marches_like(saved) { db.reopen() }
  edited
}

// allow(mass-assignment): `seen` is only compared.
export mutation remove(user: User, edit db: State, id: Text, seen: Seen<Section>) {
  insider = access.insider(user)
  seen.check_unchanged(insider.read(insider.section_to_change(db, id)))
  db.sections.remove(id)
  db.reopen()
}
