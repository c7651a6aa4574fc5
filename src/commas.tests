// What the forms make of a comma in a number.
import test_tabs { BrowserTab, css }
import server/scenarios
import ../share/sections { float }
import ./approval { approve_as, is_approved, latest_change }
import ./directing { School }
import ./halts { school_with_stop }
import ./lineup { saved_section }
import ./main { play }
import ./overview

with scenarios, test_tabs

fn approved_school() -> School {
  school = school_with_stop()
  approve_as(school.director)
  school
}

// The ways in which text gets into a field.
type Way = typed | corrected | pasted | reloaded

fn enter(tab: BrowserTab, field: Str, text: Str, way: Way) {
  match way {
    :typed => tab.type(field, text)
    :corrected => {
      tab.type(field, "{text}6")
      tab.press("backspace")
    }
    :pasted => {
      tab.type(field, "")
      tab.paste(field, text)
    }
    :reloaded => {
      tab.type(field, text)
      tab.reload()
    }
  }
}

fn is_refused_beside(tab: BrowserTab, field: Str) -> Bool {
  tab.count(css(".field-error")) == 1
    and tab.count(css("label:has(+ .field-error)", text: field)) == 1
}

test "a spacing of 1,5 is 1.5 m, however it's entered" {
  (text, way) = (each("1,5", "1.5"), each(Way.all))
  play(() => {
    School { ana, baianas, .. } = approved_school()
    tab = ana.open_tab("/sections/{baianas}")
    enter(tab, "Row spacing (m)", text, way)
    expect tab.is_visible("40 rows × 1.5 m = 60 m")
    tab.click("Save")
    expect saved_section(ana, baianas).length() == 6_000 and tab.value("Row spacing (m)") == "1.50"
    expect ana.send(Server.overview.get()).length() == 26_000
  })
}

test "the saved spacing, written with a comma, isn't a change" {
  play(() => {
    School { ana, baianas, .. } = approved_school()
    tab = ana.open_tab("/sections/{baianas}")
    tab.type("Row spacing (m)", "2,5")
    tab.click("Save")
    expect tab.is_visible("Saved") and saved_section(ana, baianas).length() == 10_000
    expect is_approved(ana) and latest_change(ana) == "approved the parade"
  })
}

test "a float of 12,56 and a Backspace is 12.5 m" {
  play(() => {
    School { bia, eagle, .. } = approved_school()
    tab = bia.open_tab("/sections/{eagle}")
    enter(tab, "Float length (m)", "12,5", :corrected)
    tab.click("Save")
    expect saved_section(bia, eagle) == float("Eagle", 12.5)
  })
}

test "a number that doesn't fit is refused beside its field, and saves nothing" {
  (field, text, way) = each<(Str, Str, Way)>(
    ("Row spacing (m)", "1,555", :typed),
    ("Row spacing (m)", "1,2,5", :typed),
    ("Row spacing (m)", "0,4", :typed),
    ("Performance (s)", "4,5", :typed),
    ("Performance (s)", "4,5", :corrected),
    ("Time to spare (min)", "1,5", :corrected),
  )

  play(() => {
    School { director, baianas, .. } = approved_school()
    before = director.send(Server.overview.get())
    tab = director.open_tab(
      if field.starts_with("Time") { "/avenue" } else { "/sections/{baianas}" }
    )
    enter(tab, field, text, way)
    tab.click("Save")
    expect is_refused_beside(tab, field) and director.send(Server.overview.get()) == before
  })
}

test "a headcount of 1,200 is 1200" {
  play(() => {
    School { ana, baianas, .. } = approved_school()
    tab = ana.open_tab("/sections/{baianas}")
    tab.type("Headcount", "1,200")
    tab.click("Save")
    saved = saved_section(ana, baianas)
    expect saved.headcount() == 1_200 and saved.length() == 37_500
  })
}
