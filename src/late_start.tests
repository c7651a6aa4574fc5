// Moving the start, on the night, of a parade that has been approved.
import time { TimeOfDay }
import server/scenarios { TestClient }
import ../share/course { Course }
import ./approval { approve_as, latest_change }
import ./directing { School, change_course }
import ./halts { school_with_stop }
import ./history
import ./main { play }
import ./overview

with scenarios

// What `school_with_stop` has saved, and the same 20 minutes later.
const on_time = Course { limit_minutes: 53, booths: [500, 600] }
const late = starting_at("22:20")

fn starting_at(start: Str) -> Course {
  Course { ..on_time, start: TimeOfDay.parse(start) else panic("that isn't a time of day") }
}

fn approved_school() -> School {
  school = school_with_stop()
  approve_as(school.director)
  school
}

// The history since the parade was last approved, oldest first, and whether each line is marked as
// clearing that.
fn new_lines(client: TestClient) -> List<(Text, Bool)> {
  events = client.send(Server.history.list(none)).events
  count = events.find_where(event => event.words == "approved the parade") else never
  events[..count].reversed().map(event => (event.words, event.cleared_approval))
}

test "the history gives the old and new times, and nothing for a save with no change" {
  play(() => {
    School { director, ana, .. } = approved_school()
    for course in [on_time, late, late] { change_course(director, course) }
    expect new_lines(ana).size == 1 and latest_change(ana) == "moved the start from 22:00 to 22:20"
  })
}

test "a new start with any other change clears the approval, in one line that has both times" {
  the_rest = ", and changed the avenue or the clock"
  (course, ending) = each<(Course, Str)>(
    (Course { ..late, limit_minutes: 54 }, the_rest),
    (Course { ..late, spare_minutes: 1 }, the_rest),
    (Course { ..late, avenue_meters: 701 }, the_rest),
    (Course { ..late, bay_meters: 499 }, the_rest),
    (Course { ..late, comfortable_pace: 31 }, the_rest),
    (Course { ..late, booths: [500, 601] }, ", and put the judges at 500 m and 601 m"),
    (
      Course { ..late, limit_minutes: 54, booths: [] },
      ", changed the avenue or the clock, and took out the judges' booths",
    ),
  )

  play(() => {
    School { director, ana, .. } = approved_school()
    change_course(director, course)
    parade = ana.send(Server.overview.get())
    expect parade.course == course and parade.approved is none
    expect new_lines(ana) == [("moved the start from 22:00 to 22:20{ending}", true)]
  })
}

test "a leader can't move the start" {
  play(() => {
    School { ana, .. } = approved_school()
    before = ana.send(Server.overview.get())
    expect change_course(ana, late) fails e and e.kind is :forbidden
    expect ana.send(Server.overview.get()) == before and new_lines(ana).is_empty()
  })
}
