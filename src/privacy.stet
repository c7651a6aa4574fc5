// Proves that someone who's waiting to be let in learns nothing of the parade. Nothing calls this
// code. A visitor can't call these exports at all, and only a director can call the others that are
// about the parade.
import calls { Edit, Seen }
import server/backend { Tx, User }
import ../share/sections { Section }
import ./account
import ./account { UserName }
import ./history
import ./lineup
import ./overview
import ./roles { Role }
import ./state { State }
import ../share/parade { Parade }

// Each export that takes a `User` and the saved data. Add a case for each new one. The history's
// export fetches that data itself, so its case calls the function that the export passes it to.
pub type Call =
  | me
  | rename(Edit<UserName>)
  | overview
  | history(before: Text?)
  | add(Section)
  | change(id: Text, section: Edit<Section>)
  | remove(id: Text, seen: Seen<Section>)

type Reply =
  | me(account.Me)
  | text(Text)
  | parade(Parade)
  | events(history.EventPage)
  | section(Section)
  | nothing

type Outcome<E> = replied(Reply) | refused(E)

// The two states may differ in everything but people's names.
pub fn newcomer_learns_nothing(
  user: User,
  call: Call,
  edit one: State,
  edit other: State,
  edit one_tx: Tx,
  edit other_tx: Tx,
) -> ProofOnly<Bool> fails nothing {
  claim result

  is_let_in = user.role >= Role.leader.rank()
  if is_let_in or one.names.get(user.id) != other.names.get(user.id) { return proof_only(true) }
  first = outcome(() => reply_to(user, call, edit one, edit one_tx))
  second = outcome(() => reply_to(user, call, edit other, edit other_tx))
  proof_only(identical(first, second))
}

fn outcome<E>(answer: fn() -> Reply fails E) -> Outcome<E> {
  :replied(answer() catch refusal { return :refused(refusal) })
}

fn reply_to(user: User, call: Call, edit db: State, edit tx: Tx) -> Reply {
  match call {
    :me => :me(account.me(user, db))
    :rename(name) => :text(account.rename(user, edit db, name))
    :overview => :parade(overview.get(user, db))
    :history(before) => :events(history.page_for(user, db, tx.members, before))
    :add(section) => :text(lineup.add(user, edit db, edit tx, section))
    :change(id, section) => :section(lineup.change(user, edit db, edit tx, id, section))
    :remove(id, seen) => {
      lineup.remove(user, edit db, edit tx, id, seen)
      :nothing
    }
  }
}
