pub fn dancers(name: Str, headcount: Int, width: Int = 10, spacing: Spacing = 2) -> Section {
  Section { name, formation: :dancers(Rows { headcount, width, spacing }) }
}

pub fn drummers(name: Str, headcount: Int, width: Int = 10, spacing: Spacing = 2) -> Section {
  Section { name, formation: :drummers(Rows { headcount, width, spacing }) }
}

pub fn float(name: Str, length: FloatLength) -> Section {
  Section { name, formation: :float(length) }
}

pub fn performing(section: Section, performance: PerformanceSeconds) -> Section {
  Section { ..section, performance }
}

test "a partly filled row is as long as a full one" {
  expect dancers("Baianas", 80, width: 8, spacing: 1.75).length() == 1_750
  expect dancers("Baianas", each(81, 88), width: 8, spacing: 1.75).length() == 1_925
  expect drummers("Bateria", 1, width: 12, spacing: 1.2).length() == 120
}

test "a float is as long as its leader says, and has no headcount" {
  expect float("Eagle", 22.5).length() == 2_250 and float("Eagle", 22.5).headcount() == 0
}
