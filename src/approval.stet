// The director's approval. Each call has the revision that the director was looking at.
import calls { Seen }
import server/backend { Staff, Tx }
import ./history
import ./state { Approval, State }

const changed = "The parade has changed since you saw it. Look it over, and try again."

export mutation approve(_: Staff, edit db: State, edit tx: Tx, revision: Seen<Int>) {
  claim succeeds == (revision.value == old db.revision and old db.sections.size() > 0)
  claim if succeeds { db.approval is not none }

  revision.check_unchanged(db.revision, message: changed)
  if db.sections.size() == 0 { fail calls.invalid("There's no parade to approve yet.") }
  if db.approval is not none { return }
  db.approve(revision, Approval { director_id: tx.user_id, at: tx.now })
  history.record(edit db, edit tx, "approved the parade")
}

export mutation withdraw(_: Staff, edit db: State, edit tx: Tx, revision: Seen<Int>) {
  claim succeeds == (revision.value == old db.revision)
  claim if succeeds { db.approval is none }

  revision.check_unchanged(db.revision, message: changed)
  if db.approval is not none {
    history.record_and_reopen(edit db, edit tx, "withdrew the approval")
  }
}
