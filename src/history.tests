import calls { Edit }
import test_tabs { css }
import server/scenarios { TestClient, becomes_true }
import ../share/sections { dancers, float }
import ./directing
import ./helpers/accounts { id_of, invited, joined, signed_in }
import ./helpers/requests { approve_as, change_to, new_lines, remove_as }
import ./helpers/schools { School, approved_school, small_school }
import ./lineup
import ./main { play }
import ./people

with scenarios, test_tabs

test "the history says who did what, and which change cleared the approval" {
  play(() => {
    School { director, ana, bia, opening, eagle, veterans, .. } = small_school()
    director.send(Server.directing.move(veterans, eagle))
    director.send(Server.directing.set_rejoin(:behind(eagle)))
    approve_as(director)
    change_to(ana, veterans, dancers("Velha Guarda", 400))
    change_to(bia, eagle, float("Eagle", 62.5))
    director.send(Server.directing.hand_over(opening, id_of(director, "ana")))
    remove_as(ana, opening)

    tab = bia.open_tab("/")
    tab.click("See what has changed")
    expect tab.texts(css(".list p"))[..8] == [
      "ana removed Opening (20 m).",
      "Director handed Opening to ana.",
      "bia changed Eagle from 60 m to 62.5 m.",
      "ana changed Veterans (now Velha Guarda), which is still 80 m.",
      "Director approved the parade.",
      "Director set the drummers to rejoin behind Eagle.",
      "Director moved Veterans to number 4.",
      "ana added Veterans (80 m).",
    ]
    expect tab.count(css(".list .badge")) == 1 and tab.count(css("li:nth-child(3) .badge")) == 1
    expect joined("mal").send(Server.history.list(none)) fails e and e.kind is :forbidden
  })
}

test "the history has a line for each step from withdrawing the approval to loading the sample" {
  play(() => {
    School { director, bia, bateria, .. } = approved_school()
    (office, tab) = (director.open_tab("/order"), bia.open_tab("/sections/{bateria}"))
    office.click("Withdraw approval")
    office.type("The drummers rejoin", "Nowhere, as they don't stop")
    tab.type("Kind", "Dancers")
    tab.type("Headcount", "191")
    tab.type("People in a row", "10")
    tab.type("Row spacing (m)", "2")
    tab.click("Save")
    expect becomes_true(15s, () => office.is_visible("There are no drummers yet"))
    expect office.is_visible("No stop")

    office.reload()
    office.click("Start over")
    office.click("Remove them all")
    office.visit("/")
    office.click("Load a sample parade")
    expect new_lines(bia) == [
      ("withdrew the approval", true),
      ("took out the drummers' stop", false),
      (
        "changed Bateria, which is still 40 m, and made it no longer the drummers but a wing of dancers",
        false,
      ),
      ("removed every section, to start over", false),
      ("loaded the sample parade", false),
    ]
  })
}

test "older changes start where the first page ends" {
  play(() => {
    (ana, _) = invited("ana")
    for number in 1..=31 { _ = ana.send(Server.lineup.add(float("Float {number}", 10))) }
    tab = ana.open_tab("/changes")
    expect tab.texts(css(".list p")).last() == "ana added Float 2 (10 m)."
    tab.click("Older changes")
    expect tab.texts(css(".list p")) == ["ana added Float 1 (10 m)."]
  })
}

test "a change appears for a director who has the history open" {
  play(() => {
    (ana, _) = invited("ana")
    tab = signed_in("director").open_tab("/changes")
    _ = ana.send(Server.lineup.add(float("Carro", 18)))
    expect becomes_true(15s, () => tab.is_visible("ana (ana@example.com) added Carro (18 m)."))
  })
}

test "a leader who calls herself Director doesn't pass for one" {
  play(() => {
    (director, (ana, _), (bia, _)) = (signed_in("director"), invited("ana"), invited("bia"))
    id = ana.send(Server.lineup.add(float("Carro", 18)))
    approve_as(director)
    _ = ana.send(Server.account.rename(Edit.of("ana", "Director")))
    change_to(ana, id, float("Carro", 51))

    expect director.open_tab("/changes").texts(css(".list p")) == [
      "Director (ana@example.com) changed Carro from 18 m to 51 m.",
      "Director (director@example.com) approved the parade.",
      "Director (ana@example.com) added Carro (18 m).",
    ]

    tab = bia.open_tab("/changes")
    expect tab.texts(css(".list p")) == [
      "Director changed Carro from 18 m to 51 m.",
      "Director approved the parade.",
      "Director added Carro (18 m).",
    ]
    expect tab.received_text().contains("added Carro")
    for address in ["ana@example.com", "director@example.com"] {
      expect not tab.received_text().contains(address)
    }
  })
}

type Author = director | eva | ana | bia
type Deed = add_float(Author) | take_name(Author, of: Author) | take_address(Author, of: Author)
type Deeds = List<Deed> where it.size <= 40

test "a director can tell who wrote every line, whatever people call themselves" (deeds: Deeds) {
  set_time_limit(2m)
  play(() => {
    (eva, ana, bia) = (invited("eva", :director), invited("ana"), invited("bia"))
    clients = [signed_in("director"), eva.0, ana.0, bia.0]
    var names: List<Text> = ["Director", "eva", "ana", "bia"], authors = List<Author>()

    // These come first, so that the lines run onto a second page.
    for deed in List.filled(page_size, Deed.add_float(:ana)) + deeds {
      (who, name) = match deed {
        :add_float(author) => {
          _ = clients[Int(author)].send(Server.lineup.add(float("Float", 10)))
          authors.push(author)
          continue
        }
        :take_name(author, other) => (Int(author), copy names[Int(other)])
        :take_address(author, other) => (Int(author), "Director ({other.name}@example.com)")
      }

      names[who] = clients[who].send(Server.account.rename(Edit.of(names[who], name)))
    }

    // Someone's lines keep their address after they've been demoted or disabled.
    clients[0].send(Server.people.set_role(eva.1, :leader))
    clients[0].send(Server.people.set_disabled(ana.1, true))
    expect all_lines(clients[0]) == authors.reversed().map(author => {
      "{names[Int(author)]} ({author.name}@example.com) added Float (10 m)."
    })

    expect all_lines(eva.0)
      == authors.reversed().map(author => "{names[Int(author)]} added Float (10 m).")
  })
}

fn all_lines(client: TestClient) -> List<Text> {
  tab = client.open_tab("/changes")
  var lines = tab.texts(css(".list p"))
  while tab.is_visible("Older changes") {
    tab.click("Older changes")
    lines += tab.texts(css(".list p"))
  }

  lines
}
