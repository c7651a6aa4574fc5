// Who may see and do what. Queries and mutations get their rows from these functions, and don't
// test the user themselves.
import calls
import server/backend { Staff, User }
import server/members { Member, Members }
import server/private_rows { Private }
import ../share/sections { Section }
import ./names
import ./roles { Role }
import ./state { Event, State }

// Someone who has been let in. Only this module can make one, so an export can't skip the check.
pub check Insider { pub readonly id: Text, pub readonly is_director: Bool }

pub fn insider(user: User) -> Insider {
  claim succeeds == (user.role >= Role.leader.rank())

  if user.role < Role.leader.rank() {
    fail calls.forbidden("The parade director hasn't let you in yet.")
  }

  Insider { id: user.id, is_director: user.role >= Role.director.rank() }
}

pub fn director(staff: Staff) -> Insider { Insider { id: staff.id, is_director: true } }

// The parade is a secret from other schools, but everyone inside this one may read all of it. This
// isn't pub, so that no other module gets a name as it was typed.
fn Insider.open<T: Copy + Owned>(self, stored: Private<T>) -> T {
  stored.read(private_rows.read_as(stored.owner)) else never
}

// The section as screens and the history show it. So it's also what a screen has seen, and what a
// change or a removal is compared with.
pub fn Insider.shown_section(self, stored: Private<Section>) -> Section {
  names.shown_section(@open(stored))
}

// A line that an earlier release saved may have direction marks in its names.
pub fn Insider.shown_event(self, stored: Private<Event>) -> Event {
  event = @open(stored)
  Event { ..event, words: names.without_marks(event.words) }
}

// The same section, with another leader.
pub fn Insider.handed_to(self, stored: Private<Section>, leader_id: Str) -> Private<Section> {
  Private(leader_id, @open(stored))
}

// Only a director is told anyone's email address.
pub fn Insider.email_of(self, accounts: Members, user_id: Str) -> Text? {
  if @is_director { accounts.get(user_id)?.name } else { none }
}

pub fn Insider.may_change(self, stored: Private<Section>) -> Bool {
  @is_director or stored.owner == @id
}

pub fn Insider.row_to_change(self, db: State, id: Str) -> Private<Section> {
  stored = db.sections.get(id) else fail calls.not_found("That section has been removed.")
  if not @may_change(stored) {
    fail calls.forbidden("Only that section's leader or the director can change it.")
  }

  stored
}

pub fn check_can_lead(account: Member?) {
  if account is some(member) and member.role >= Role.leader.rank() and not member.disabled {
    return
  }

  fail calls.invalid("That person can't lead a section, since they aren't in the school.")
}
