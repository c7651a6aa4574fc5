// The director's approval. Each call has the revision that the director was looking at.
import calls { Seen }
import server/backend { Staff, Tx }
import ../share/wording
import ./access
import ./history
import ./overview
import ./state { Approval, State }

const changed = "The parade has changed since you saw it. Look it over, and try again."

export mutation approve(staff: Staff, edit db: State, edit tx: Tx, revision: Seen<Int>) {
  spec saved = overview.parade_for(old db, access.director(staff)).procession()
  claim succeeds
    == (revision.value == old db.revision and old db.sections.size() > 0 and saved.is_walkable())
  claim if succeeds { db.approval is not none } else { identical(db, old db) }

  revision.check_unchanged(db.revision, message: changed)
  if db.sections.size() == 0 { fail calls.invalid("There's no parade to approve yet.") }
  procession = overview.parade_for(db, access.director(staff)).procession()
  if not procession.is_walkable() { fail calls.invalid(wording.too_fast(procession)) }
  if db.approval is not none { return }
  db.approve(revision, Approval { director_id: tx.user_id, at: tx.now })
  history.record(edit db, edit tx, :approved)
}

export mutation withdraw(_: Staff, edit db: State, edit tx: Tx, revision: Seen<Int>) {
  claim succeeds == (revision.value == old db.revision)
  claim if succeeds { db.approval is none }

  revision.check_unchanged(db.revision, message: changed)
  if db.approval is not none {
    history.record_and_reopen(edit db, edit tx, :withdrew_approval)
  }
}
