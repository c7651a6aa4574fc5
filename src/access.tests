import calls { Edit }
import server/access_test { Customer }
import server/request_search
import server/scenarios { Reply, TestClient, anonymous, checkpoint }
import server/two_worlds
import ../share/sections { dancers, drummers }
import ./approval
import ./directing
import ./helpers/accounts { id_of, invited, joined, mailed_code, signed_in }
import ./helpers/requests { change_to, remove_as, saved_sections, seen_revision }
import ./helpers/schools { School, small_school }
import ./lineup
import ./main { play }
import ./people
import ./reset
import ./sample

// This finds each export by itself, and fails if a user can use what's only for directors, or can
// see or change what's another's and isn't listed here.
test "each route keeps users apart" with scenarios {
  set_time_limit(5m)
  access_test.run(play_with_drummers, set_up_users, [
    :shared("/_calls/account/join"),
    :shared("/_calls/reset/*"),
    :shared_reply("/_calls/overview/get /_calls/history/list"),
  ])
}

// This plays a scene twice, changing only a secret, and fails if any route then sends an outsider
// something different.
test "only a director can tell what someone's email address is" with scenarios {
  set_time_limit(5m)
  two_worlds.run(play, worlds => {
    (director, (bo, _)) = (signed_in("director"), invited("bo"))
    _ = worlds.secretly_either(
      owner: director,
      outsiders: [bo, anonymous()],
      () => director.post_call(Server.people.invite("Ann", "ann@example.com", :leader)),
      () => director.post_call(Server.people.invite("Ann", "amy@example.com", :leader)),
    )

    try_other_writes(director, [bo, anonymous()])
  })
}

// Signing in is left out, since the outsiders try every word in the scene, including Ann's
// password.
test "a leader can't tell the email address of someone who's in the history" with scenarios {
  set_time_limit(5m)
  two_worlds.run(
    play,
    worlds => {
      (director, (bo, _)) = (signed_in("director"), invited("bo"))
      _ = worlds.secretly_either(
        owner: director,
        outsiders: [bo, anonymous()],
        () => add_as_ann(director, mailbox: "ann"),
        () => add_as_ann(director, mailbox: "amy"),
      )

      try_other_writes(director, [bo, anonymous()])
    },
    except: ["POST /_calls/account/sign_in"],
  )
}

fn add_as_ann(director: TestClient, mailbox: Str) -> Reply {
  since = checkpoint()
  director.send(Server.people.invite("Ann", "{mailbox}@example.com", :leader))
  anonymous().send(Server.reset.set_password(mailed_code(mailbox, since), "a-password"))
  signed_in(mailbox).post_call(Server.lineup.add(dancers("Baianas", 80)))
}

// Signing in is left out, since the outsiders try every word in the scene. That includes the
// director's password, for which they get a session with a random token.
test "a newcomer or a visitor can't tell what's in the parade" with scenarios {
  set_time_limit(5m)
  two_worlds.run(
    play,
    worlds => {
      (director, newcomer) = (signed_in("director"), joined("mal"))
      _ = worlds.secretly(
        owner: director,
        outsiders: [newcomer, anonymous()],
        () => director.post_call(Server.lineup.add(dancers("Baianas", 80))),
      )

      try_other_writes(director, [newcomer, anonymous()])
    },
    except: ["POST /_calls/account/sign_in"],
  )
}

// Signing in is left out for the same reason.
test "a newcomer or a visitor can't tell what the director has decided" with scenarios {
  set_time_limit(5m)
  is_approval = each(true, false)
  two_worlds.run(
    play,
    worlds => {
      (School { director, eagle, .. }, newcomer) = (small_school(), joined("mal"))
      deciding = if is_approval {
        Server.approval.approve(seen_revision(director))
      } else {
        Server.directing.set_rejoin(:behind(eagle))
      }

      _ = worlds.secretly(
        owner: director,
        outsiders: [newcomer, anonymous()],
        () => director.post_call(deciding),
      )
      try_other_writes(director, [newcomer, anonymous()])
    },
    except: ["POST /_calls/account/sign_in"],
  )
}

// two_worlds can't make up these requests by itself. Setting a password signs its owner out, so
// each outsider sets a spare account's.
fn try_other_writes(director: TestClient, outsiders: [TestClient]) {
  approving = Server.approval.approve(seen_revision(director))
  for index, outsider in outsiders {
    expect outsider.post_call(approving).status() is 401 | 403
    expect outsider.post_call(Server.sample.load()).status() is 401 | 403

    spare: Text = "spare{index}"
    (_, since) = (joined(spare), checkpoint())
    outsider.send(Server.reset.send_link("{spare}@example.com"))
    outsider.send(Server.reset.set_password(mailed_code(spare, since), "another-password"))
  }
}

// The first test needs a request to work for both of its leaders, and only one section can be the
// drummers. So it reports that case of `add` and `change` as not tested, and this one tries it.
test "only an insider adds the drummers, and only their leader or a director changes them"
    with scenarios {
  play(() => {
    ((ana, _), (bia, _), (cy, cy_id)) = (invited("ana"), invited("bia"), invited("cy"))
    (director, newcomer) = (signed_in("director"), joined("mal"))
    director.send(Server.people.set_disabled(cy_id, true))
    adding = Server.lineup.add(drummers("Bateria", 80))
    expect [newcomer, cy, anonymous()].map(client => client.post_call(adding).status())
      == [403, 401, 401]

    first = each(dancers("Bateria", 80), drummers("Bateria", 80))
    id = ana.send(Server.lineup.add(first))
    changing = Server.lineup.change(id, Edit.of(first, drummers("Bateria", 90)))
    expect [bia, newcomer, cy, anonymous()].map(client => client.post_call(changing).status())
      == [403, 403, 401, 401]
    expect saved_sections(ana) == [first]
    _ = signed_in(each("ana", "director")).send(changing)
    expect saved_sections(ana) == [drummers("Bateria", 90)]
  })
}

// Setting a password is left out, since it takes a code from a mail. reset.tests has that.
test "no request panics, gets a 500 or breaks a rule" (seed: request_search.Seed) with scenarios {
  set_time_limit(5m)
  request_search.run(play_with_drummers, seed, set_up_users, except: [
    "POST /_calls/reset/set_password",
  ])
}

// This is called for each of two leaders, on one server.
fn set_up_users(name: Str) -> Customer {
  ((leader, _), director) = (invited(name), signed_in("director"))
  (signed_out, newcomer) = (joined("old-{name}"), joined("new-{name}"))
  expect signed_out.post("/_calls/sign_out", "").status() == 204
  (leaver, leaver_id) = invited("left-{name}", :director)
  use_sections(leader, director, name)
  director.send(Server.people.invite("Guest of {name}", "guest-{name}@example.com", :leader))
  _ = id_of(director, "guest-{name}")  // so that a request can withdraw that invitation
  Customer {
    people: [leader],
    staff: [copy director],
    staff_only: [
      "/_calls/people/*", "/_calls/approval/*", "/_calls/directing/*", "/_calls/sample/*",
    ],
    refused: [(signed_out, "/_calls/account/me"), (newcomer, only_for_insiders)],
    leavers: [(leaver, director.new_call(Server.people.set_disabled(leaver_id, true)))],
  }
}

fn use_sections(leader: TestClient, director: TestClient, name: Str) {
  id = leader.send(Server.lineup.add(dancers("Wing of {name}", 80)))
  change_to(leader, id, dancers("Wing of {name}", 90))
  director.send(Server.directing.set_rejoin(:behind(id)))
  director.send(Server.directing.set_rejoin(:no_stop))
  remove_as(leader, leader.send(Server.lineup.add(dancers("Spare wing of {name}", 80))))
}

// The drummers lead the parade, so that they can rejoin behind any leader's section.
fn play_with_drummers(scene: fn()) {
  play(() => {
    _ = signed_in("director").send(Server.lineup.add(drummers("Bateria", 80)))
    scene()
  })
}

// This lists what a newcomer may use, so that a route that's added later has to refuse them too.
const only_for_insiders = """
  /_calls/* except /_calls/account/* /_calls/reset/* /_calls/session /_calls/sign_out
  """
