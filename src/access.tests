import server/access_test { Customer }
import server/scenarios { TestClient, anonymous }
import server/two_worlds
import ./account { joined, signed_in }
import ../share/sections { dancers }
import ./lineup { change_to, remove_as }
import ./main { play }
import ./people { invited }

// This finds each export by itself, and fails if a user can use what's only for directors, or can
// see or change what's another's and isn't listed here.
test "each route keeps users apart" with scenarios {
  set_time_limit(5m)
  access_test.run(play, set_up_users, [
    :shared("/_calls/account/join"),
    :shared("/_calls/reset/*"),
    :shared_reply("/_calls/overview/get /_calls/history/list"),
  ])
}

// This plays a scene twice, changing only a secret, and fails if any route then sends an outsider
// something different.
test "only a director can tell what someone's email address is" with scenarios {
  set_time_limit(5m)
  two_worlds.run(play, worlds => {
    (director, (bo, _)) = (signed_in("director"), invited("bo"))
    _ = worlds.secretly_either(
      owner: director,
      outsiders: [bo, anonymous()],
      () => director.post_call(Server.people.invite("Ann", "ann@example.com", :leader)),
      () => director.post_call(Server.people.invite("Ann", "amy@example.com", :leader)),
    )
  })
}

// Signing in is left out, since the outsiders try every word in the scene. That includes the
// director's password, for which they get a session with a random token.
test "a newcomer or a visitor can't tell what's in the parade" with scenarios {
  set_time_limit(5m)
  two_worlds.run(
    play,
    worlds => {
      (director, newcomer) = (signed_in("director"), joined("mal"))
      _ = worlds.secretly(
        owner: director,
        outsiders: [newcomer, anonymous()],
        () => director.post_call(Server.lineup.add(dancers("Baianas", 80))),
      )
    },
    except: ["POST /_calls/account/sign_in"],
  )
}

// This is called for each of two leaders, on one server.
fn set_up_users(name: Str) -> Customer {
  ((leader, _), director) = (invited(name), signed_in("director"))
  (signed_out, newcomer) = (joined("old-{name}"), joined("new-{name}"))
  expect signed_out.post("/_calls/sign_out", "").status() == 204
  (leaver, leaver_id) = invited("left-{name}", :director)
  use_sections(leader, name)
  Customer {
    people: [leader],
    staff: [copy director],
    staff_only: [
      "/_calls/people/*", "/_calls/approval/*", "/_calls/directing/*", "/_calls/sample/*",
    ],
    refused: [(signed_out, "/_calls/account/me"), (newcomer, only_for_insiders)],
    leavers: [(leaver, director.new_call(Server.people.set_disabled(leaver_id, true)))],
  }
}

fn use_sections(leader: TestClient, name: Str) {
  id = leader.send(Server.lineup.add(dancers("Wing of {name}", 80)))
  change_to(leader, id, dancers("Wing of {name}", 90))
  remove_as(leader, leader.send(Server.lineup.add(dancers("Spare wing of {name}", 80))))
}

// This lists what a newcomer may use, so that a route that's added later has to refuse them too.
const only_for_insiders = """
  /_calls/* except /_calls/account/* /_calls/reset/* /_calls/session /_calls/sign_out
  """
