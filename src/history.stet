// What has been done to the parade, so that a director can see why an approval has gone.
import server/backend { Tx, User }
import server/members { Members }
import server/private_rows { Private }
import ./access
import ./account
import ./history_lines { Line }
import ./roles { Role }
import ./state { database, Event, State }

// Adds a line in the name of whoever is calling.
pub fn record(edit db: State, edit tx: Tx, line: Line, cleared_approval: Bool = false) {
  event = Event { at: tx.now, words: line.words(), cleared_approval }
  db.history.insert(tx.new_id(), Private(tx.user_id, event))
}

// Records a change that no approval can outlast.
pub fn record_and_reopen(edit db: State, edit tx: Tx, line: Line) {
  was_approved = db.approval is not none
  record(edit db, edit tx, line, cleared_approval: was_approved)
  db.reopen()
}

// Anyone can take any name, so a director is also given the author's address.
pub data ListedEvent {
  key id: Text,
  at: Moment,
  author: Text,
  author_email: Text?,
  words: Text,
  cleared_approval: Bool,
}

// `next` is what to pass as `before` for the following page, if there is one.
pub data EventPage { events: List<ListedEvent>, next: Text? }

const page_size = 30

// A query that takes `db` can't read the accounts. Keep the work in `page_for`, which is what
// privacy.stet calls.
export query list(user: User, before: Text?) -> EventPage {
  claim if succeeds { user.role >= Role.leader.rank() }
  claim if succeeds and user.role < Role.director.rank() {
    every event in result.events { event.author_email is none }
  }

  page_for(user, database.state(), database.members(), before)
}

pub fn page_for(user: User, db: State, accounts: Members, before: Text?) -> EventPage {
  insider = access.insider(user)
  page = db.history.all().reversed().page(before else "", page_size, (id, stored) => {
    Event { at, words, cleared_approval } = insider.shown_event(stored)
    ListedEvent {
      id,
      at,
      author: account.name_of(db, stored.owner),
      author_email: insider.email_of(accounts, stored.owner),
      words,
      cleared_approval,
    }
  })

  EventPage { events: page.items, next: page.next }
}
