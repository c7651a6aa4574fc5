// These tests break each rule on purpose. The mutations never do, so nothing else would notice if a
// rule were weakened or removed.
import ../share/sections { dancers, drummers }

// Ana leads the Baianas, who are 20 m long.
fn sample_state() -> State {
  var sample = State {}
  sample.sections.insert("baianas", Private("ana", dancers("Baianas", 95)))
  sample
}

fn is_allowed(user_id: Str, role: Role, make_edit: fn(edit State)) -> Bool {
  before = sample_state()
  var after = copy before, tx = saved_state.fake_tx(user_id, Moment.epoch(), role.rank())
  make_edit(edit after)
  saved_state.run_rules(before, after, edit tx)
  tx.broken_rule is none
}

test "only a director can set someone else's name" {
  expect is_allowed("ana", :waiting, db => db.names.put("ana", "Ana"))
  expect not is_allowed("bia", :leader, db => db.names.put("ana", "Ana"))
  expect is_allowed("dora", :director, db => db.names.put("ana", "Ana"))
}

test "leaders change only their own sections" {
  id = each("baianas", "new")
  (for_ana, for_bia) = (Private("ana", dancers("Stars", 95)), Private("bia", dancers("Stars", 95)))
  expect is_allowed("ana", :leader, db => db.sections.put(id, for_ana))
  expect is_allowed("dora", :director, db => db.sections.put(id, for_bia))
  expect not is_allowed("ana", :waiting, db => db.sections.put(id, for_ana))
  expect not is_allowed("ana", :leader, db => db.sections.put(id, for_bia))
  expect not is_allowed("bia", :leader, db => db.sections.put(id, for_ana))
  expect not is_allowed("bia", :leader, db => db.sections.put("baianas", for_bia))
}

test "leaders remove only their own sections" {
  expect is_allowed("ana", :leader, db => db.sections.remove("baianas"))
  expect not is_allowed("bia", :leader, db => db.sections.remove("baianas"))
}

test "only a director changes the plan" {
  plan = each(
    Plan { order: ["baianas"] },
    Plan { rejoin: :last },
    Plan { course: Course { limit_minutes: 70 } },
  )
  expect is_allowed("dora", :director, db => { db.plan = plan })
  expect not is_allowed("ana", :leader, db => { db.plan = plan })
}

fn add_drummers(edit db: State, ids: [Str]) {
  for id in ids {
    db.sections.put(id, Private("dora", drummers("Bateria", 200)))
  }
}

test "there's at most one section of drummers" {
  expect is_allowed("dora", :director, db => add_drummers(edit db, ["one"]))
  expect not is_allowed("dora", :director, db => add_drummers(edit db, ["one", "two"]))
}
