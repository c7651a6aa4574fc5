// These tests break each rule on purpose. The mutations never do, so nothing else would notice if a
// rule were weakened or removed.
import ../share/sections { dancers, drummers, float, performing }

// Ana leads the Baianas, who are 20 m long, and Dora has approved that.
fn sample_state() -> State {
  var sample = State { approval: Approval { director_id: "dora", at: Moment.epoch() } }
  sample.sections.insert("baianas", Private("ana", dancers("Baianas", 95)))
  sample.history.insert("1", event_by("ana", "added Baianas"))
  sample
}

// This also reopens the parade, so that the rule about approvals can't be what refuses the edit.
fn is_allowed(user_id: Str, role: Role, make_edit: fn(edit State)) -> Bool {
  passes_rules(user_id, role, db => {
    db.reopen()
    make_edit(edit db)
  })
}

fn passes_rules(user_id: Str, role: Role, make_edit: fn(edit State)) -> Bool {
  before = sample_state()
  var after = copy before, tx = saved_state.fake_tx(user_id, Moment.epoch(), role.rank())
  make_edit(edit after)
  saved_state.run_rules(before, after, edit tx)
  tx.broken_rule is none
}

test "only a director can set someone else's name" {
  expect passes_rules("ana", :waiting, db => db.names.put("ana", "Ana"))
  expect not is_allowed("bia", :leader, db => db.names.put("ana", "Ana"))
  expect is_allowed("dora", :director, db => db.names.put("ana", "Ana"))
}

test "leaders change only their own sections" {
  id = each("baianas", "new")
  (for_ana, for_bia) = (Private("ana", dancers("Stars", 95)), Private("bia", dancers("Stars", 95)))
  expect is_allowed("ana", :leader, db => db.sections.put(id, for_ana))
  expect is_allowed("dora", :director, db => db.sections.put(id, for_bia))
  expect not passes_rules("ana", :waiting, db => db.sections.put("baianas", for_ana))
  expect not is_allowed("ana", :waiting, db => db.sections.put(id, for_ana))
  expect not is_allowed("ana", :leader, db => db.sections.put(id, for_bia))
  expect not is_allowed("bia", :leader, db => db.sections.put(id, for_ana))
  expect not is_allowed("bia", :leader, db => db.sections.put("baianas", for_bia))
}

test "leaders remove only their own sections" {
  expect is_allowed("ana", :leader, db => db.sections.remove("baianas"))
  expect not is_allowed("bia", :leader, db => db.sections.remove("baianas"))
}

test "only a director changes the plan" {
  plan = each(
    Plan { order: ["baianas"] },
    Plan { rejoin: :last },
    Plan { course: Course { limit_minutes: 70 } },
    Plan { course: Course { booths: [200] } },
  )
  expect is_allowed("dora", :director, db => { db.plan = plan })
  expect not is_allowed("ana", :leader, db => { db.plan = plan })
}

fn add_drummers(edit db: State, ids: [Str]) {
  for id in ids {
    db.sections.put(id, Private("dora", drummers("Bateria", 200)))
  }
}

test "there's at most one section of drummers" {
  expect is_allowed("dora", :director, db => add_drummers(edit db, ["one"]))
  expect not is_allowed("dora", :director, db => add_drummers(edit db, ["one", "two"]))
}

test "the halts leave at least 60 seconds for walking" {
  seconds = each(270, 271)
  is_saved = is_allowed("dora", :director, db => {
    db.plan.course = Course { limit_minutes: 12, spare_minutes: 2, booths: [350, 400] }
    db.sections.put("eagle", Private("dora", performing(float("Eagle", 100), seconds)))
  })

  expect is_saved == (seconds == 270)
}

test "an approval can't outlast a change to a length, a kind, a performance or the plan" {
  (same, longer) = (dancers("Stars", 100), dancers("Baianas", 101))
  expect passes_rules("ana", :leader, db => db.sections.put("baianas", Private("ana", same)))
  for section in [
    longer,
    dancers("Baianas", 90),
    drummers("Baianas", 95),
    float("Baianas", 20),
    performing(dancers("Baianas", 95), 1),
  ] {
    expect not passes_rules(
      "ana",
      :leader,
      db => db.sections.put("baianas", Private("ana", section)),
    )
  }

  expect not passes_rules("ana", :leader, db => db.sections.put("new", Private("ana", same)))
  expect not passes_rules("dora", :director, db => db.sections.remove("baianas"))
  expect not passes_rules("dora", :director, db => { db.plan.rejoin = :last })
}

test "clearing the approval isn't enough, since another may be on its way" {
  expect not passes_rules("dora", :director, db => {
    db.plan.rejoin = :last
    db.approval = none
  })
}

test "a parade can't be changed and approved in one go" {
  expect not is_allowed("dora", :director, db => {
    db.plan.rejoin = :last
    db.approval = Approval { director_id: "dora", at: Moment.epoch() }
  })
}

const late = TimeOfDay { hour: 22, minute: 20, second: 0, ms: 0 }

test "only a director moves the start, which has to stop any approval that's on its way" {
  expect passes_rules("dora", :director, db => db.move_start(late))
  expect not passes_rules("ana", :leader, db => db.move_start(late))
  expect not passes_rules("dora", :director, db => { db.plan.course.start = late })
}

test "moving only the start neither takes an approval away nor gives one" {
  approval = each(none, some(Approval { director_id: "eva", at: Moment.epoch() }))
  expect not passes_rules("eva", :director, db => {
    db.move_start(late)
    db.approval = approval
  })
}

test "a new start doesn't let an approval outlast another change" {
  (plan, section) = each(
    (Plan { order: ["baianas"] }, dancers("Baianas", 95)),
    (Plan { rejoin: :last }, dancers("Baianas", 95)),
    (Plan { course: Course { comfortable_pace: 31 } }, dancers("Baianas", 95)),
    (Plan {}, dancers("Baianas", 101)),
  )

  is_reopened = each(false, true)
  expect is_reopened == passes_rules("dora", :director, db => {
    db.plan = plan
    db.sections.put("baianas", Private("ana", section))
    db.move_start(late)
    if is_reopened { db.reopen() }
  })
}

test "only a director approves, in their own name" {
  by_eva = Approval { director_id: "eva", at: Moment.epoch() }
  expect is_allowed("eva", :director, db => { db.approval = by_eva })
  expect not is_allowed("eva", :leader, db => { db.approval = by_eva })
  expect not is_allowed("dora", :director, db => { db.approval = by_eva })
}

test "the revision never goes back" {
  expect passes_rules("dora", :director, db => { db.revision += 1 })
  expect not passes_rules("dora", :director, db => { db.revision -= 1 })
}

test "people only add to the history, in their own name" {
  expect is_allowed("ana", :leader, db => db.history.put("2", event_by("ana", "came")))
  expect not is_allowed("dora", :director, db => db.history.put("2", event_by("ana", "came")))
  expect not is_allowed("ana", :leader, db => db.history.put("1", event_by("ana", "left")))
  expect not is_allowed("dora", :director, db => db.history.remove("1"))
}

test "someone who hasn't been let in leaves the approval and the history alone" {
  role = each(Role.waiting, :leader)
  is_let_in = role == :leader
  expect passes_rules("bia", role, db => { db.approval = none }) == is_let_in
  expect passes_rules("bia", role, db => { db.revision += 1 }) == is_let_in
  expect passes_rules("bia", role, db => db.history.put("2", event_by("bia", "came"))) == is_let_in
}

fn event_by(user_id: Str, words: Str) -> Private<Event> {
  Private(user_id, Event { at: Moment.epoch(), words, cleared_approval: false })
}
