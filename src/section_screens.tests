import test_tabs { css }
import server/scenarios { becomes_true, wait }
import ../share/course { Course }
import ../share/sections { dancers, drummers, float }
import ./helpers/accounts { invited, joined, signed_in }
import ./helpers/requests {
  approve_as, change_course, change_to, new_lines, parade_and_history, saved_order, saved_section,
  saved_sections,
}
import ./helpers/schools { School, approved_school, school_with_opening, small_school }
import ./helpers/screens { shown }
import ./lineup
import ./main { play }

with scenarios, test_tabs

test "a leader sees a section's rows and length as they type, and then adds it" {
  play(() => {
    tab = small_school().ana.open_tab("/")
    tab.click("Add a section")
    tab.type("Name", "Children")
    tab.type("Headcount", "43")
    tab.type("People in a row", "6")
    tab.type("Row spacing (m)", "1.3")
    expect tab.is_visible("8 rows × 1.3 m = 10.4 m")
    expect tab.is_visible("The last row counts as a whole one, and has room for 5 more.")
    expect tab.count(css(".person")) == 43 and tab.count(css(".vacancy")) == 5

    // 1,010.4 m in 50 minutes is 20.208 m/min.
    expect tab.has_text(
      css(".effect"),
      "This makes the parade 10.4 m longer, for a pace of 20.3 m/min.",
    )
    expect not tab.has_text(css(".effect"), "approval")
    tab.click("Add to the parade")
    expect tab.is_visible("Number 6 of 6, led by ana. The school's pace is 20.3 m/min.")
    expect shown(tab, ".times dd")
      == "10.4 m | 43 dancers in 8 rows of 6 | 22:14 | after 14 min 51 s | 22:50 | after 50 min"
  })
}

test "a float is added once, whatever the network does" {
  play(() => {
    (ana, _) = invited("ana")
    tab = ana.open_tab("/new-section")
    tab.type("Name", "Eagle")
    tab.type("Kind", "Float")
    tab.type("Float length (m)", "22.5")
    tab.set_network(each(:lost_request(1), :lost_reply(1), :repeat(5s)))
    tab.click("Add to the parade")
    wait(45s)
    expect saved_sections(ana) == [float("Eagle", 22.5)]
  })
}

test "a mistake is explained, and what was typed stays" {
  play(() => {
    School { ana, baianas, .. } = small_school()
    tab = ana.open_tab("/sections/{baianas}")
    tab.type("Kind", "Drummers")
    tab.type("Headcount", "200")
    tab.type("People in a row", "0")
    tab.type("Row spacing (m)", "1.5")
    tab.click("Save")
    expect tab.is_visible("A row holds from 1 to 40 people.")
    tab.type("People in a row", "10")
    tab.click("Save")
    expect tab.is_visible("The parade already has its drummers, and only one section can be them.")
    expect tab.value("Headcount") == "200"
  })
}

test "a name and numbers at their limits are saved" {
  longest = "a".repeat(60)
  (field, typed, name, meters) = each<(Str, Text, Text, Int)>(
    ("Name", longest, longest, 100),
    ("Headcount", "2,000", "Baianas", 625),
    ("Row spacing (m)", ",5", "Baianas", 20),
    ("Row spacing (m)", "2,", "Baianas", 80),
  )

  play(() => {
    School { ana, baianas, .. } = approved_school()
    tab = ana.open_tab("/sections/{baianas}")
    tab.type(field, typed)
    tab.click("Save")
    saved = saved_section(ana, baianas)
    expect saved.name == name and saved.length() == meters * 100
  })
}

test "a name or a number that's just past its limit is refused" {
  (field, typed, message) = each<(Str, Text, Str)>(
    ("Name", "a".repeat(61), "Enter a name of up to 60 characters."),
    ("Headcount", "2,001", "Enter from 1 to 2,000 people."),
    ("Row spacing (m)", "20,01", "Enter from 0.5 to 20 meters."),
  )

  play(() => {
    School { ana, baianas, .. } = approved_school()
    (before, tab) = (parade_and_history(ana), ana.open_tab("/sections/{baianas}"))
    tab.type(field, typed)
    tab.click("Save")
    expect shown(tab, ".field-error") == message and parade_and_history(ana) == before
  })
}

test "a new leader begins a section, and cancels it" {
  play(() => {
    (_, (cida, _)) = (approved_school(), invited("cida"))
    tab = cida.open_tab("/")
    expect tab.is_visible(
      "You don't lead a section yet. Add yours, or ask the director to hand you one."
    )
    tab.click("Add a section")
    tab.type("Name", "Children")
    tab.type("Headcount", "")
    expect tab.is_visible("Fill in the numbers to see how long the section is.")
    tab.click("Cancel")
    expect tab.address() == "/" and tab.is_visible("Approved") and new_lines(cida).is_empty()
  })
}

test "a leader's save doesn't overwrite the director's until they say so" {
  play(() => {
    School { director, bia, bateria, .. } = small_school()
    tab = bia.open_tab("/sections/{bateria}")
    tab.type("Headcount", "180")
    expect tab.has_text(css(".effect"), "4 m shorter, for a pace of 20.0 m/min.")
    expect tab.is_visible("Every row is full, so one more person adds 2 m.")
    change_to(director, bateria, drummers("Bateria", 250))
    tab.click("Save")
    expect saved_section(bia, bateria).headcount() == 250
    tab.click("Keep mine")
    tab.click("Save")
    expect saved_section(bia, bateria).headcount() == 180
  })
}

test "a leader removes a section, and someone who has it open is told" {
  play(() => {
    School { ana, bia, veterans, .. } = small_school()
    (tab, other) = (ana.open_tab("/sections/{veterans}"), bia.open_tab("/sections/{veterans}"))
    tab.click("Remove section")
    tab.click("Remove")
    expect tab.address() == "/" and saved_order(ana) == "Opening Bateria Baianas Eagle"
    expect becomes_true(15s, () => other.is_visible("That section isn't in the parade."))
  })
}

test "the director hands a section over, and its new leader can change it" {
  play(() => {
    School { director, ana, eagle, .. } = small_school()
    _ = joined("anabel")
    (tab, anas) = (director.open_tab("/sections/{eagle}"), ana.open_tab("/sections/{eagle}"))
    tab.type("New leader", "ana")
    expect tab.texts(css("[role=option]")) == ["ana (ana@example.com)"]
    tab.click("ana (ana@example.com)")
    tab.click("Hand over")
    expect tab.has_text(css("hgroup"), "led by ana.")
    expect becomes_true(15s, () => anas.is_visible("Save")) and not anas.is_visible("Hand over")
  })
}

test "the form takes a performance of 0 to 300 whole seconds" {
  play(() => {
    School { bia, eagle, .. } = small_school()
    tab = bia.open_tab("/sections/{eagle}")
    expect tab.value("Performance (s)") == "0"
    for (typed, message) in [
      ("-1", "from 0 to 300 seconds"),
      ("1.5", "whole number"),
      ("301", "from 0 to 300 seconds"),
    ] {
      tab.type("Performance (s)", typed)
      tab.click("Save")
      expect tab.has_text(css(".field-error"), message)
        and saved_section(bia, eagle).performance == 0
    }

    tab.type("Performance (s)", "300")
    tab.click("Save")
    expect saved_section(bia, eagle).performance == 300
  })
}

test "the form gives the pace that a changed performance would lead to" {
  play(() => {
    School { director, opening, .. } = school_with_opening()
    tab = director.open_tab("/sections/{opening}")
    tab.type("Performance (s)", "0")
    expect tab.is_visible("This makes the halts 3 min shorter, for a pace of 18.9 m/min.")
    tab.type("Performance (s)", "90")
    expect tab.count(css(".effect")) == 0

    tab.visit("/new-section")
    tab.type("Performance (s)", "300")
    expect tab.is_visible(
      "This makes the parade 20 m longer and the halts 10 min longer, for a pace of 25.5 m/min."
    )

    change_course(director, Course { limit_minutes: 50 })
    tab.visit("/sections/{opening}")
    tab.type("Performance (s)", "10")
    expect tab.is_visible("With no booths to perform at, the pace stays at 20.0 m/min.")
  })
}

test "the form draws a section and gives its effect before it has a name" {
  play(() => {
    School { ana, baianas, .. } = approved_school()
    tab = ana.open_tab("/sections/{baianas}")
    tab.type("Name", "")
    tab.type("Color", "green")
    expect tab.count(css("figure.color-green .person")) == 315 and shown(tab, ".effect") == ""

    tab.type("Kind", "Float")
    tab.type("Float length (m)", "50")
    expect tab.is_visible("A float of 50 m")
    expect shown(tab, ".effect")
      == "This makes the parade 50 m shorter, for a pace of 19.0 m/min. Saving it clears the director's approval."
  })
}

test "in a full parade, the form gives a pace for a changed section, and none for a new one" {
  play(() => {
    director = signed_in("director")
    ids = List.filled_by(100, _ => director.send(Server.lineup.add(float("Carro", 9))))
    approve_as(director)
    tab = director.open_tab("/new-section")
    expect shown(tab, ".effect") == "Saving it clears the director's approval."
    tab.visit("/sections/{ids[99]}")
    tab.type("Float length (m)", "89")
    expect shown(tab, ".effect")
      == "This makes the parade 80 m longer, for a pace of 21.0 m/min. Saving it clears the director's approval."
  })
}
