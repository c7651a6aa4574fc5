import calls { Edit }
import tasks
import test_tabs { css }
import server/scenarios { TestClient }
import ../share/course { Course }
import ../share/sections { float, performing }
import ./directing
import ./helpers/accounts { invited, signed_in }
import ./helpers/requests { change_course, parade_and_history, saved_sections, set_performance }
import ./lineup
import ./main { play }
import ./sample

with scenarios

const two_booths = Course { limit_minutes: 10, booths: [350, 400] }

fn refusal(halts: Str, planned: Str) -> Text {
  "The halts would take {halts}, and the planned time is {planned}. At least 60 seconds have to be left for walking."
}

fn expect_no_time_to_walk(
  client: TestClient,
  halts: Str,
  planned: Str,
  change: fn() fails calls.CallError,
) {
  before = parade_and_history(client)
  expect change() fails e and e.message == refusal(halts, planned)
  expect parade_and_history(client) == before
}

test "a change that leaves less than 60 seconds for walking is refused, and changes nothing" {
  play(() => {
    (director, (ana, _)) = (signed_in("director"), invited("ana"))
    change_course(director, two_booths)
    id = ana.send(Server.lineup.add(float("Carro", 100)))
    set_performance(ana, id, 270)

    expect_no_time_to_walk(ana, "9 min 2 s", "10 min", () => set_performance(ana, id, 271))
    expect_no_time_to_walk(ana, "9 min 2 s", "10 min", () => {
      _ = ana.send(Server.lineup.add(performing(float("Lua", 10), 1)))
    })

    for (course, halts, planned) in [
      (Course { ..two_booths, booths: [350, 400, 450] }, "13 min 30 s", "10 min"),
      (Course { ..two_booths, limit_minutes: 9 }, "9 min", "9 min"),
      (Course { ..two_booths, spare_minutes: 1 }, "9 min", "9 min"),
    ] {
      expect_no_time_to_walk(ana, halts, planned, () => change_course(director, course))
    }
  })
}

test "the sample isn't loaded if its halts wouldn't fit" {
  play(() => {
    director = signed_in("director")
    change_course(director, Course { limit_minutes: 8, booths: [150, 300, 450, 600] })
    expect_no_time_to_walk(director, "8 min", "8 min", () => director.send(Server.sample.load()))
  })
}

test "of three changes at once that each take the last of the time, one is saved" {
  play(() => {
    (director, (ana, _), (bia, _)) = (signed_in("director"), invited("ana"), invited("bia"))
    change_course(director, two_booths)
    carro = performing(float("Carro", 100), 180)
    id = ana.send(Server.lineup.add(carro))
    third_booth = Course { ..two_booths, booths: [350, 400, 450] }
    simulate(only: [], () => {
      replies = tasks.map_index(3, i => match i {
        0 => ana.post_call(Server.lineup.change(id, Edit.of(carro, performing(carro, 270))))
        1 => bia.post_call(Server.lineup.add(performing(float("Lua", 10), 90)))
        else => director.post_call(Server.directing.set_course(Edit.of(two_booths, third_booth)))
      })

      expect replies.map(reply => reply.status()).sorted() == [200, 400, 400]
    })
  })
}

test "the forms say when there'd be no time to walk, before saving and after" with test_tabs {
  play(() => {
    director = signed_in("director")
    change_course(director, two_booths)
    carro = performing(float("Carro", 100), 270)
    id = director.send(Server.lineup.add(carro))
    (address, field, typed, words) = each(
      ("/sections/{id}", "Performance (s)", "271", refusal("9 min 2 s", "10 min")),
      ("/avenue", "Time limit (min)", "5", refusal("9 min", "5 min")),
    )

    tab = director.open_tab(address)
    expect tab.count(css(".no-time")) == 0
    tab.type(field, typed)
    expect tab.texts(css(".no-time")) == [words]
    tab.click("Save")
    expect tab.texts(css(".form-error")) == [words] and saved_sections(director) == [carro]
  })
}
