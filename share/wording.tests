expect [0, 105, 2_250, 120_000].map(meters) == ["0 m", "1.05 m", "22.5 m", "1,200 m"]
expect [2_000, 2_001, 2_099].map(pace) == ["20.0 m/min", "20.1 m/min", "21.0 m/min"]
expect [0, 59, 4_452].map(elapsed) == ["0 min", "0 min 59 s", "74 min 12 s"]

test "the clock runs on past midnight" {
  start = TimeOfDay.of(23, 30, 0) else never
  expect [1_799, 1_800, 4_500].map(second => clock(start, second)) == ["23:59", "00:00", "00:45"]
}

test "a start is written with its seconds only if it has some" {
  written = each("00:00", "22:20", "22:20:05", "22:20:00.050")
  expect exact_start(Course { start: TimeOfDay.parse(written) else never }) == written
}

// Reads a figure such as "1,200.5 m" back as centimeters.
fn read_back(text: Str, unit: Str) -> Centimeters? {
  (try sections.Meters.read((try text.strip_suffix(unit)).replace(",", ""))).units
}

test "a length reads back exactly, and a pace as the next tenth up" (centimeters: u32) {
  expect read_back(meters(centimeters), " m") == Int(centimeters)
  shown = read_back(pace(centimeters), " m/min") else panic("it isn't a number")
  expect centimeters <= shown < Int(centimeters) + 10
}
