// Reading and changing the parade with no page.
//
// `Server.FILE.NAME(…)` makes the call that the page would. A client's `send` sends it and returns
// the result, or fails as it would on the page. `post_call` returns the whole reply.
import calls { Edit, Seen }
import server/scenarios { TestClient }
import ../../share/course { Course }
import ../../share/parade { Parade }
import ../../share/sections { PerformanceSeconds, Section }
import ../approval
import ../directing
import ../history { EventPage }
import ../lineup
import ../overview

// ## Reading

pub fn saved_sections(client: TestClient) -> List<Section> {
  client.send(Server.overview.get()).lineup.map(entry => entry.section)
}

pub fn saved_section(client: TestClient, id: Str) -> Section {
  client.send(Server.overview.get()).lineup.first_where(entry => entry.id == id)?.section
    else panic("there's no such section")
}

pub fn saved_order(client: TestClient) -> Text {
  saved_sections(client).map(section => section.name).join(" ")
}

pub fn seen_revision(client: TestClient) -> Seen<Int> {
  Seen.of(client.send(Server.overview.get()).revision)
}

pub fn is_approved(client: TestClient) -> Bool {
  client.send(Server.overview.get()).approved is not none
}

pub fn latest_change(client: TestClient) -> Text {
  client.send(Server.history.list(none)).events[0].words
}

// The history since the parade was last approved, oldest first, and whether each line is marked as
// clearing that.
pub fn new_lines(client: TestClient) -> List<(Text, Bool)> {
  events = client.send(Server.history.list(none)).events
  count = events.find_where(event => event.words == "approved the parade") else never
  events[..count].reversed().map(event => (event.words, event.cleared_approval))
}

// Take this before and after a request, to see that it changed nothing.
pub fn parade_and_history(client: TestClient) -> (Parade, EventPage) {
  (client.send(Server.overview.get()), client.send(Server.history.list(none)))
}

// ## Changing
// Each looks first, so it's never refused as coming from an older screen.

pub fn change_to(client: TestClient, id: Str, section: Section) {
  _ = client.send(Server.lineup.change(id, Edit.of(saved_section(client, id), section)))
}

pub fn set_performance(client: TestClient, id: Str, performance: PerformanceSeconds) {
  change_to(client, id, Section { ..saved_section(client, id), performance })
}

pub fn remove_as(client: TestClient, id: Str) {
  client.send(Server.lineup.remove(id, Seen.of(saved_section(client, id))))
}

pub fn change_course(client: TestClient, course: Course) {
  seen = client.send(Server.overview.get()).course
  _ = client.send(Server.directing.set_course(Edit.of(seen, course)))
}

pub fn approve_as(client: TestClient) {
  client.send(Server.approval.approve(seen_revision(client)))
}

// Returns why the server refused, having checked that the refusal changed nothing.
pub fn refusal_to_approve(director: TestClient) -> Text? {
  before = parade_and_history(director)
  approve_as(director) catch refusal {
    expect parade_and_history(director) == before
    return refusal.message
  }

  expect is_approved(director)
  none
}
