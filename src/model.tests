// Takes generated steps on the server and on a plain list, and compares them after each one. The
// list follows NOTES.md, and calls none of the server's code.
import calls { Edit, Seen }
import time { TimeOfDay }
import server/scenarios { TestClient, kill, start }
import ../share/course { BoothMeters, Course, LimitMinutes }
import ../share/parade { Parade }
import ../share/sections { PerformanceSeconds, Section, dancers, drummers, float, performing }
import ./approval
import ./directing
import ./helpers/accounts { id_of, invited, signed_in }
import ./helpers/requests { change_course, seen_revision }
import ./lineup
import ./main { play }
import ./overview

type Who = director | ana | bia
type Place = Int where 0 <= it <= 4

// The first two are the same length and kind, and the last two differ from them only by performing.
table Shape   | meters: Int | kind: Str  | seconds: PerformanceSeconds {
  part_row    | 20          | "dancers"  | 0
  full_row    | 20          | "dancers"  | 0
  short_float | 20          | "float"    | 0
  long_float  | 30          | "float"    | 0
  bateria     | 20          | "drummers" | 0
  short_show  | 20          | "dancers"  | 35
  long_show   | 20          | "dancers"  | 210
}

// Two booths and a long show leave just 60 seconds of the shortest limit.
type Judges = nobody | two | two_backward | six

fn Judges.booths(self) -> List<BoothMeters> {
  match self {
    :nobody => []
    :two => [200, 600]
    :two_backward => [600, 200]
    :six => [100, 200, 300, 400, 500, 600]
  }
}

// In the last two, whether the parade can be walked depends on its stop, or on its length.
table Limit | minutes: LimitMinutes {
  usual     | 80
  shorter   | 70
  hurried   | 14
  running   | 8
}

table Start     | hour: Int | minute: Int {
  on_time       | 22        | 0
  late          | 22        | 20
  early         | 21        | 50
  past_midnight | 0         | 5
}

fn Start.time(self) -> TimeOfDay { TimeOfDay.of(@hour, @minute, 0) else never }

type Step =
  | add(Who, Shape)
  | change(Who, Place, Shape)
  | remove(Who, Place)
  | move(Place, ahead_of: Place?)
  | rejoin(behind: Place?)
  | hand_over(Place, Who)
  | set_limit(Limit)
  | set_booths(Judges)
  | set_start(Start, along_with: Limit?)
  | look
  | approve
  | restart

type Steps = List<Step> where it.size <= 24

data ModelSection { id: Text, leader: Who, shape: Shape }

data Model {
  lineup: List<ModelSection>,
  behind: Text? = none,
  limit_minutes: LimitMinutes = 80,
  booths: List<BoothMeters> = [],
  start: Start = :on_time,
  is_approved: Bool = false,
  has_changed_since_look: Bool = false,
}

fn Shape.section(self) -> Section {
  match self {
    :part_row => dancers("Wing", 91)
    :full_row => dancers("Wing", 100)
    :short_float => float("Eagle", 20)
    :long_float => float("Eagle", 30)
    :bateria => drummers("Bateria", 100)
    :short_show | :long_show => performing(dancers("Wing", 100), @seconds)
  }
}

fn Model.walking_seconds(self) -> Int {
  var left = @limit_minutes * 60
  for _ in @booths {
    for it in @lineup { left -= it.shape.seconds }
  }

  left
}

fn Model.is_possible(self) -> Bool {
  if @lineup.count(it => it.shape == :bateria) > 1 or @walking_seconds() < 60 { return false }
  behind = @behind else return true
  place = @lineup.find_where(it => it.id == behind) else return false
  @lineup[..place].any(it => it.shape == :bateria)
}

// Whether anyone has to walk more than 100 m in a minute.
fn Model.is_too_fast(self) -> Bool {
  (distance, most) = (60 * (700 + @lineup.sum(it => it.shape.meters)), 100 * @walking_seconds())
  last = @lineup.find_where(it => it.id == @behind) else return distance > most
  bateria = @lineup.find_where(it => it.shape == :bateria) else panic("a stop has drummers")

  // Those who pass gain the drummers' length while they go by, or in the 200 m after the bay.
  stretch = min(200, @lineup[bateria + 1..last + 1].sum(it => it.shape.meters))
  distance * (stretch + Shape.bateria.meters) > most * stretch
}

// What can't change without clearing the approval.
fn Model.layout(self) -> (List<(Text, Int, Text, Int)>, Text?, Int, List<BoothMeters>) {
  marching = @lineup.map(it => (it.id, it.shape.meters, Text(it.shape.kind), Int(it.shape.seconds)))
  (marching, @behind, @limit_minutes, @booths)
}

fn Model.id_at(self, place: Place) -> Text { @lineup.get(place)?.id else "removed" }

fn Model.section_at(self, place: Place) -> Section {
  (@lineup.get(place)?.shape else :full_row).section()
}

fn Model.may_change(self, who: Who, place: Place) -> Bool {
  @lineup.get(place) is some(it) and (who == :director or who == it.leader)
}

// What a step would make of the model, or none if it isn't theirs to take. `new_id` is for an add.
fn Model.after(self, step: Step, new_id: Str) -> Model? {
  var next = copy self
  match step {
    :add(who, shape) => next.lineup.push(ModelSection { id: new_id, leader: who, shape })
    :change(who, place, shape) => {
      if not @may_change(who, place) { return none }
      next.lineup[place].shape = shape
    }
    :remove(who, place) => {
      if not @may_change(who, place) { return none }
      _ = next.lineup.remove(place)
    }
    :move(place, ahead_of) => {
      moving = try @lineup.get(place)
      if ahead_of is some(other) and other >= @lineup.size { return none }
      to = ahead_of else @lineup.size
      _ = next.lineup.remove(place)
      next.lineup.insert(if to > place { to - 1 } else { to }, moving)
    }
    :rejoin(place) => next.behind = place.map(it => @id_at(it))
    :hand_over(place, who) => {
      if place >= @lineup.size { return none }
      next.lineup[place].leader = who
    }
    :set_limit(limit) => next.limit_minutes = limit.minutes
    :set_booths(judges) => next.booths = judges.booths().sorted()
    :set_start(when, limit) => {
      next.start = when
      next.limit_minutes = limit?.minutes else @limit_minutes
      if when != @start { next.has_changed_since_look = true }
    }
    :look => next.has_changed_since_look = false
    :approve => {
      if @has_changed_since_look or @lineup.is_empty() or @is_too_fast() { return none }
      next.is_approved = true
    }
    :restart => {}
  }

  if next.layout() != @layout() {
    (next.is_approved, next.has_changed_since_look) = (false, true)
  }

  if next.is_possible() { next } else { none }
}

// Takes the step on the server, and returns the id of any section that it added.
fn send_step(step: Step, model: Model, clients: [TestClient], edit seen: Seen<Int>) -> Text {
  director = clients[Int(Who.director)]
  course = Course {
    start: model.start.time(),
    limit_minutes: model.limit_minutes,
    booths: model.booths,
  }

  match step {
    :add(who, shape) => return clients[Int(who)].send(Server.lineup.add(shape.section()))
    :change(who, place, shape) => {
      change = Edit.of(model.section_at(place), shape.section())
      _ = clients[Int(who)].send(Server.lineup.change(model.id_at(place), change))
    }
    :remove(who, place) => {
      section = Seen.of(model.section_at(place))
      clients[Int(who)].send(Server.lineup.remove(model.id_at(place), section))
    }
    :move(place, ahead_of) => {
      director.send(Server.directing.move(model.id_at(place), ahead_of.map(it => model.id_at(it))))
    }
    :rejoin(none) => director.send(Server.directing.set_rejoin(:no_stop))
    :rejoin(some(place)) => director.send(Server.directing.set_rejoin(:behind(model.id_at(place))))
    :hand_over(place, who) => {
      director.send(Server.directing.hand_over(model.id_at(place), id_of(director, who.name)))
    }
    :set_limit(limit) => change_course(director, Course { ..course, limit_minutes: limit.minutes })
    :set_booths(judges) => change_course(director, Course { ..course, booths: judges.booths() })
    :set_start(when, limit) => change_course(director, Course {
      ..course,
      start: when.time(),
      limit_minutes: limit?.minutes else model.limit_minutes,
    })
    :look => seen = seen_revision(director)
    :approve => director.send(Server.approval.approve(seen))
    :restart => {
      kill()
      start([])
    }
  }

  ""
}

fn check_parade(parade: Parade, model: Model) {
  expect parade.lineup.map(it => (it.id, it.section, it.leader?.name.lower_ascii() else ""))
    == model.lineup.map(it => (it.id, it.shape.section(), Text(it.leader.name)))
  expect (parade.approved is not none) == model.is_approved

  procession = parade.procession()
  expect procession.lengths == model.lineup.map(it => it.shape.meters * 100)
  expect procession.course.limit_minutes == model.limit_minutes
  expect procession.course.booths == model.booths
  expect procession.course.start == model.start.time()
  expect procession.walking_seconds() == model.walking_seconds()
  expect procession.stop.map(stop => model.lineup[stop.behind].id) == model.behind
}

test "the server agrees with a plain list of sections" (steps: Steps) with scenarios {
  set_time_limit(2m)
  compare(steps)
}

// Drawn steps seldom get as far as approving a parade that's near the limit on pace.
test "they agree on which parades are too fast to approve" with scenarios {
  (limit, behind) = (each(Limit.all), each<Place?>(none, 2, 3))
  compare([
    :set_limit(limit),
    :rejoin(behind),
    :look,
    :approve,
    :add(:ana, :part_row),
    :look,
    :approve,
    :change(:ana, 2, :short_float),
    :look,
    :approve,
  ])
}

// Nor do they often use up the walking time.
test "they agree on which halts leave time to walk, and on which can be approved" with scenarios {
  compare([
    :set_limit(each(Limit.all)),
    :set_booths(each(:two, :six)),
    :change(:ana, 0, each(:short_show, :long_show)),
    :look,
    :approve,
    :set_booths(:two_backward),
    :add(:bia, :short_show),
    :approve,
    :set_limit(:running),
  ])
}

// Nor do they often move the start while the parade is still approved.
test "they agree on what a new start does to the approval" with scenarios {
  compare([
    :set_start(each(Start.all), each<Limit?>(none, :usual, :shorter)),
    :approve,
    :look,
    :approve,
    :set_start(:late, none),
    :set_booths(:two),
    :set_start(:on_time, none),
  ])
}

fn compare(steps: [Step]) {
  play(() => {
    clients = [signed_in("director"), invited("ana").0, invited("bia").0]
    var model = Model { lineup: [] }, seen = seen_revision(clients[0])

    // Most steps need a parade that has some sections, and are more telling once it's approved.
    opening: List<Step> = [
      :add(:ana, :part_row), :add(:bia, :bateria), :add(:ana, :long_float), :add(:bia, :full_row),
      :look, :approve,
    ]

    for step in opening + steps {
      new_id = send_step(step, model, clients, edit seen) catch refusal {
        expect refusal.kind is :forbidden | :invalid | :not_found
        expect model.after(step, "new") is none
        check_parade(clients[1].send(Server.overview.get()), model)
        continue
      }

      model = model.after(step, new_id) else panic("the server should have refused that")
      check_parade(clients[1].send(Server.overview.get()), model)
    }
  })
}
