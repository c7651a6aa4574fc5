import calls { Edit }
import test_tabs { BrowserTab, css }
import server/scenarios { TestClient }
import ../share/course { Course }
import ../share/sections { dancers, drummers, float }
import ./account
import ./directing
import ./helpers/accounts { id_of, invited, signed_in }
import ./helpers/requests {
  approve_as, change_course, change_to, is_approved, latest_change, new_lines, remove_as,
  saved_section, saved_sections, set_performance,
}
import ./helpers/schools { School, approved_school }
import ./history
import ./lineup
import ./main { play }
import ./people

with scenarios, test_tabs

const marks: List<Text> = [
  "\u{61c}", "\u{200e}", "\u{200f}",
  "\u{202a}", "\u{202b}", "\u{202c}", "\u{202d}", "\u{202e}",
  "\u{2066}", "\u{2067}", "\u{2068}", "\u{2069}",
]

test "every screen reads the same whether or not the names have direction marks" {
  set_time_limit(2m)
  (marked, plain) = (screens_with(marks.join("")), screens_with(""))
  expect marked.size == plain.size
  for index, screen in marked { expect screen == plain[index] }
}

fn rename_to(client: TestClient, name: Str) {
  _ = client.send(Server.account.rename(Edit.of(client.send(Server.account.me()).name, name)))
}

// The tab's title and all that it shows, apart from its address.
fn reading(tab: BrowserTab) -> Text { "{tab.title()}\n{tab.screen().cut('\n').1 else ""}" }

// Puts `mark` before, inside and after every name, and reads each place where one is shown.
fn screens_with(mark: Str) -> List<Text> {
  var screens = List<Text>()
  play(() => {
    (director, (ana, ana_id)) = (signed_in("director"), invited("ana"))
    rename_to(director, "{mark}Do{mark}ra{mark}")
    rename_to(ana, "{mark}An{mark}a{mark}")
    director.send(Server.people.invite("{mark}Ci{mark}da{mark}", "cida@example.com", :leader))
    bateria = ana.send(Server.lineup.add(drummers("{mark}Bate{mark}ria{mark}", 200)))
    carro = director.send(Server.lineup.add(float("{mark}Car{mark}ro{mark}", 18)))
    lua = ana.send(Server.lineup.add(float("{mark}Lu{mark}a{mark}", 10)))
    director.send(Server.directing.move(lua, carro))
    director.send(Server.directing.hand_over(carro, ana_id))
    director.send(Server.directing.set_rejoin(:behind(carro)))
    change_to(ana, lua, float("{mark}So{mark}l{mark}", 12))
    remove_as(ana, lua)
    set_performance(ana, bateria, 30)
    change_course(director, Course { booths: [500] })
    approve_as(director)

    for client in [director, ana] {
      tab = client.open_tab("/")
      tab.click("Drummers step in")  // They perform then, so the drawing names them.
      screens.push(reading(tab))
      for address in ["/order", "/avenue", "/people", "/changes", "/sections/{bateria}"] {
        tab.visit(address)
        screens.push(reading(tab).replace(carro, "its id"))  // A select has that as its value.
      }

      tab.click("Remove section")
      screens.push(reading(tab))
    }

    office = director.open_tab("/sections/{carro}")
    office.type("New leader", "example")
    screens.push(reading(office))

    // A form quotes a name that someone else has saved meanwhile.
    office.type("Name", "Mine")
    change_to(ana, carro, float("{mark}The{mark}irs{mark}", 18))
    office.click("Save")
    expect office.is_visible("Keep mine")
    screens.push(reading(office))

    office.visit("/account")
    office.type("Your name", "Mine")
    rename_to(director, "{mark}The{mark}irs{mark}")
    office.click("Change name")
    expect office.is_visible("Keep mine")
    screens.push(reading(office))
  })

  screens
}

test "a name keeps every character but the marks" (pieces: List<(Char, u8)>) {
  var marked = "", plain = ""
  for (c, choice) in pieces {
    marked.add("{c}{marks[choice % marks.size]}")
    if not marks.has("{c}") { plain.push_char(c) }
  }

  expect without_marks(marked) == plain
}

// These are the marks' neighbors, and the joiner that some emoji need.
expect without_marks("\u{61b}\u{61d}\u{200d}\u{2010}\u{2029}\u{202f}\u{2065}\u{206a}").char_count()
  == 8

test "a name that's typed with marks, or with nothing else, can be saved, changed and removed" {
  (typed, name) = each(("Carro\u{202e}", "Carro"), ("\u{202e} \u{200f}", "Unnamed"))
  play(() => {
    (ana, _) = invited("ana")
    tab = ana.open_tab("/account")
    for _ in 0..2 {
      tab.type("Your name", typed)
      tab.click("Change name")
      expect tab.value("Your name") == name and tab.count(css(".field-error, .form-error")) == 0
    }

    id = ana.send(Server.lineup.add(float(typed, 18)))
    tab.visit("/sections/{id}")
    expect tab.texts(css("h1")) == [name] and tab.has_text(css("hgroup"), "led by {name}.")
    for length in ["51", "52"] {
      tab.type("Name", typed)
      tab.type("Float length (m)", length)
      tab.click("Save")
    }

    expect saved_sections(ana) == [float(name, 52)]
    expect ana.send(Server.history.list(none)).events[0].words == "changed {name} from 51 m to 52 m"
    tab.click("Remove section")
    tab.click("Remove")
    expect saved_sections(ana).is_empty()
  })
}

// Addresses are shown beside names, just as they're saved.
test "an email address can't have a mark" {
  play(() => {
    director = signed_in("director")
    for mark in marks {
      expect director.send(Server.people.invite("Ana", "an{mark}a@example.com", :leader)) fails e
        and e.kind is :invalid
    }
  })
}

// ## The history

test "a section whose name is only direction marks is called Unnamed" {
  play(() => {
    School { director, ana, opening, .. } = approved_school()
    id = director.send(Server.lineup.add(dancers("\u{200f}\u{200e}", 100)))
    expect latest_change(ana) == "added Unnamed (20 m)"
    director.send(Server.directing.move(id, opening))
    expect latest_change(ana) == "moved Unnamed to number 1"
    director.send(Server.directing.hand_over(id, id_of(director, "ana")))
    expect latest_change(ana) == "handed Unnamed to ana"
    remove_as(director, id)
    expect latest_change(ana) == "removed Unnamed (20 m)"
  })
}

test "a mark that's added to a name isn't a change, and one that replaces it is" {
  play(() => {
    School { bia, eagle, .. } = approved_school()
    tab = bia.open_tab("/sections/{eagle}")
    tab.type("Name", "Eagle\u{200f}")
    tab.click("Save")
    expect tab.value("Name") == "Eagle" and new_lines(bia).is_empty() and is_approved(bia)

    tab.type("Name", "\u{200f}")
    tab.click("Save")
    expect new_lines(bia) == [("changed Eagle (now Unnamed), which is still 60 m", false)]
    tab.visit("/")
    expect tab.is_visible("Rejoin behind Unnamed") and tab.is_visible("Approved")
  })
}

type Piece = mark(u8) | space | letter
type Pieces = List<Piece> where it.size <= 4

// It ends in a mark, so that it's never refused as blank.
fn name_from(pieces: Pieces) -> Text {
  (pieces + [Piece.mark(0)])
    .map(piece => match piece {
      :mark(choice) => marks[choice % marks.size]
      :space => " "
      :letter => "a"
    })
    .join("")
}

test "every line of the history calls a section what the timetable does" (
  first: Pieces,
  second: Pieces,
) {
  play(() => {
    (director, (ana, ana_id)) = (signed_in("director"), invited("ana"))
    _ = director.send(Server.lineup.add(drummers("Bateria", 200)))
    other = director.send(Server.lineup.add(float("Carro", 18)))
    id = director.send(Server.lineup.add(float(name_from(first), 20)))
    name = saved_section(ana, id).name
    director.send(Server.directing.move(id, other))
    director.send(Server.directing.hand_over(id, ana_id))
    director.send(Server.directing.set_rejoin(:behind(id)))
    director.send(Server.directing.set_rejoin(:last))
    change_to(ana, id, float(name_from(second), 30))
    new_name = saved_section(ana, id).name
    both: Text = if new_name == name { name } else { "{name} (now {new_name})" }
    remove_as(ana, id)

    lines = ana.send(Server.history.list(none)).events.reversed().map(event => event.words)
    expect lines[2..] == [
      "added {name} (20 m)",
      "moved {name} to number 2",
      "handed {name} to ana",
      "set the drummers to rejoin behind {name}",
      "set the drummers to rejoin at the very end",
      "changed {both} from 20 m to 30 m",
      "removed {new_name} (30 m)",
    ]
  })
}
