// What the forms make of a comma in a number.
import test_tabs { BrowserTab, css, open_blank_tab }
import server/scenarios
import ../share/course { Course }
import ../share/parade { Parade }
import ../share/sections { dancers, drummers, float, performing }
import ./helpers/accounts { invited, sign_in_by_form }
import ./helpers/requests {
  change_course, change_to, is_approved, latest_change, saved_section, saved_sections,
}
import ./helpers/schools { School, approved_school, small_school }
import ./main { play }
import ./overview

with scenarios, test_tabs

// The ways in which text gets into a field.
type Way = typed | corrected | pasted | reloaded

fn enter(tab: BrowserTab, field: Str, text: Str, way: Way) {
  match way {
    :typed => tab.type(field, text)
    :corrected => {
      tab.type(field, "{text}6")
      tab.press("backspace")
    }
    :pasted => {
      tab.type(field, "")
      tab.paste(field, text)
    }
    :reloaded => {
      tab.type(field, text)
      tab.reload()
    }
  }
}

fn is_refused_beside(tab: BrowserTab, field: Str) -> Bool {
  tab.count(css(".field-error")) == 1
    and tab.count(css("label:has(+ .field-error)", text: field)) == 1
}

test "a spacing of 1,5 is 1.5 m, however it's entered" {
  (text, way) = (each("1,5", "1.5"), each(Way.all))
  play(() => {
    School { ana, baianas, .. } = approved_school()
    tab = ana.open_tab("/sections/{baianas}")
    enter(tab, "Row spacing (m)", text, way)
    expect tab.is_visible("40 rows × 1.5 m = 60 m")
    tab.click("Save")
    expect saved_section(ana, baianas).length() == 6_000 and tab.value("Row spacing (m)") == "1.50"
    expect ana.send(Server.overview.get()).procession().length() == 26_000
  })
}

test "the saved spacing, written with a comma, isn't a change" {
  play(() => {
    School { ana, baianas, .. } = approved_school()
    tab = ana.open_tab("/sections/{baianas}")
    tab.type("Row spacing (m)", "2,5")
    tab.click("Save")
    expect tab.is_visible("Saved") and saved_section(ana, baianas).length() == 10_000
    expect is_approved(ana) and latest_change(ana) == "approved the parade"
  })
}

test "a float of 12,56 and a Backspace is 12.5 m" {
  play(() => {
    School { bia, eagle, .. } = approved_school()
    tab = bia.open_tab("/sections/{eagle}")
    enter(tab, "Float length (m)", "12,5", :corrected)
    tab.click("Save")
    expect saved_section(bia, eagle) == float("Eagle", 12.5)
  })
}

test "a number that doesn't fit is refused beside its field, and saves nothing" {
  (field, text, way) = each<(Str, Str, Way)>(
    ("Row spacing (m)", "1,555", :typed),
    ("Row spacing (m)", "1,2,5", :typed),
    ("Row spacing (m)", "0,4", :typed),
    ("Performance (s)", "4,5", :typed),
    ("Performance (s)", "4,5", :corrected),
    ("Time to spare (min)", "1,5", :corrected),
  )

  play(() => {
    School { director, baianas, .. } = approved_school()
    before = director.send(Server.overview.get())
    tab = director.open_tab(
      if field.starts_with("Time") { "/avenue" } else { "/sections/{baianas}" }
    )
    enter(tab, field, text, way)
    tab.click("Save")
    expect is_refused_beside(tab, field) and director.send(Server.overview.get()) == before
  })
}

test "a headcount of 1,200 is 1200" {
  play(() => {
    School { ana, baianas, .. } = approved_school()
    tab = ana.open_tab("/sections/{baianas}")
    tab.type("Headcount", "1,200")
    tab.click("Save")
    saved = saved_section(ana, baianas)
    expect saved.headcount() == 1_200 and saved.length() == 37_500
  })
}

test "a reload brings back all that was typed in a form, commas and all" {
  play(() => {
    (ana, _) = invited("ana")
    tab = ana.open_tab("/new-section")
    tab.type("Name", "Children")
    tab.type("Kind", "Drummers")
    tab.type("Headcount", "1,200")
    tab.type("People in a row", "8")
    tab.type("Row spacing (m)", " 1,5 ")
    tab.type("Performance (s)", "45")
    for _ in 0..2 { tab.reload() }
    tab.click("Add to the parade")
    expect saved_sections(ana) == [performing(drummers("Children", 1_200, 8, 1.5), 45)]
  })
}

test "a number that's pasted over itself is still read" {
  play(() => {
    School { ana, baianas, .. } = approved_school()
    tab = ana.open_tab("/sections/{baianas}")
    tab.type("Row spacing (m)", "1,5")
    tab.press("ctrl+a")
    tab.paste("Row spacing (m)", "1,5")
    tab.press("enter")
    expect saved_section(ana, baianas).length() == 6_000
  })
}

test "a number with a comma can be kept over someone else's change" {
  play(() => {
    School { director, ana, baianas, .. } = small_school()
    tab = ana.open_tab("/sections/{baianas}")
    tab.type("Row spacing (m)", "1,5")
    change_to(director, baianas, dancers("Baianas", 315, width: 8, spacing: 3))
    tab.click("Save")
    (choice, length) = each(("Keep mine", 6_000), ("Use theirs", 12_000))
    tab.click(choice)
    tab.click("Save")
    expect saved_section(ana, baianas).length() == length
  })
}

test "a booth keeps its number when the one before it is removed" {
  play(() => {
    School { director, .. } = approved_school()
    tab = director.open_tab("/avenue")
    tab.type("Avenue length (m)", "2,000")
    tab.type("Booth 2 (m)", "1,200")
    tab.click("Remove booth 1")
    tab.click("Save")
    course = director.send(Server.overview.get()).course
    expect course.avenue_meters == 2_000 and course.booths == [1_200]
  })
}

// ## Every field, in any language

type Form = baianas | eagle | avenue

// The limits are in hundredths if the field is for a decimal.
table NumberField | label: Str                 | form: Form | is_decimal: Bool | low: Int | high: Int {
  headcount       | "Headcount"                | :baianas   | false            | 1        | 2_000
  width           | "People in a row"          | :baianas   | false            | 1        | 40
  spacing         | "Row spacing (m)"          | :baianas   | true             | 50       | 2_000
  performance     | "Performance (s)"          | :baianas   | false            | 0        | 300
  float_length    | "Float length (m)"         | :eagle     | true             | 100      | 20_000
  avenue          | "Avenue length (m)"        | :avenue    | false            | 100      | 5_000
  bay             | "Drummers' bay (m)"        | :avenue    | false            | 1        | 4_999
  pace            | "Comfortable pace (m/min)" | :avenue    | false            | 5        | 100
  limit           | "Time limit (min)"         | :avenue    | false            | 5        | 240
  spare           | "Time to spare (min)"      | :avenue    | false            | 0        | 60
  booth           | "Booth 1 (m)"              | :avenue    | false            | 1        | 4_999
}

// On this course, each field can take any number within its own limits.
const roomy_course = Course { avenue_meters: 5_000, bay_meters: 1, booths: [1] }

fn Form.address(self, school: School) -> Text {
  match self {
    :baianas => "/sections/{school.baianas}"
    :eagle => "/sections/{school.eagle}"
    :avenue => "/avenue"
  }
}

fn NumberField.saved_in(self, parade: Parade) -> Int {
  (baianas, eagle) = (parade.lineup[2].section, parade.lineup[3].section)
  rows = baianas.formation.rows() else never
  match self {
    :headcount => rows.headcount
    :width => rows.width
    :spacing => rows.spacing.units
    :performance => baianas.performance
    :float_length => eagle.length()
    :avenue => parade.course.avenue_meters
    :bay => parade.course.bay_meters
    :pace => parade.course.comfortable_pace
    :limit => parade.course.limit_minutes
    :spare => parade.course.spare_minutes
    :booth => parade.course.booths[0]
  }
}

type Digit = Int where 0 <= it <= 9
type BeforeMark = Int where 0 <= it <= 12
type AfterMark = List<Digit> where 1 <= it.size <= 4

data Written { before: BeforeMark, has_point: Bool, after: AfterMark }

fn Written.digits_after(self) -> Text { @after.map(digit => "{digit}").join("") }

fn Written.text(self) -> Text {
  "{@before}{if @has_point { "." } else { "," }}{@digits_after()}"
}

// The number that the rule in README.md takes this for, or none if it's to be refused.
fn Written.meaning(self, field: NumberField) -> Int? {
  after = try @digits_after().to_int()
  number = match (field.is_decimal, @after.size) {
    (true, 1) => @before * 100 + after * 10
    (true, 2) => @before * 100 + after
    (false, 3) if not @has_point and @before > 0 => @before * 1_000 + after
    else => return none
  }

  if field.low <= number <= field.high { number } else { none }
}

table Language | tag: Str {
  english      | "en-US"
  portuguese   | "pt-BR"
  french       | "fr"
  swiss        | "de-CH"
}

fn try_every_field(written: Written, way: Way, language: Language) {
  play(() => {
    school = small_school()
    change_course(school.director, roomy_course)
    tab = open_blank_tab()
    tab.set_language(language.tag)
    tab.visit("/")
    sign_in_by_form(tab, "director", "a-password")
    start = school.director.send(Server.overview.get())
    for field in NumberField.all {
      if tab.address() != field.form.address(school) { tab.visit(field.form.address(school)) }
      was = tab.value(field.label)
      enter(tab, field.label, written.text(), way)
      tab.click("Save")
      saved = school.director.send(Server.overview.get())
      if written.meaning(field) is some(number) {
        expect field.saved_in(saved) == number and tab.count(css(".field-error")) == 0
      } else {
        expect is_refused_beside(tab, field.label)
        expect saved.lineup == start.lineup and saved.course == start.course
      }

      tab.type(field.label, was)
      tab.click("Save")
    }
  })
}

test "every field saves the number that was written, or refuses it" (
  written: Written,
  way: Way,
  language: Language,
) {
  set_time_limit(2m)
  try_every_field(written, way, language)
}

test "1,5 and 1,200 mean the same in every language" {
  set_time_limit(2m)
  written = Written { before: 1, has_point: false, after: each<AfterMark>([5], [2, 0, 0]) }
  try_every_field(written, each(Way.typed, :reloaded), each(Language.all))
}

test "a point doesn't separate thousands, even in a language where it would" {
  written = Written { before: 1, has_point: true, after: [2, 0, 0] }
  try_every_field(written, :typed, :portuguese)
}

test "those are all the fields that take a number" {
  play(() => {
    school = small_school()
    change_course(school.director, roomy_course)
    for form in Form.all {
      tab = school.director.open_tab(form.address(school))
      for label in tab.texts(css("form.card label:has(input)")) {
        expect label is "Name" | "Start time" or NumberField.all.any(field => field.label == label)
      }
    }
  })
}
