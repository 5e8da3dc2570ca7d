import csv
import random
import ./grid { Grid }
import ./helpers { hours }

const forecast_file: Str = """
  gust, Time, Wind
  9,1970-01-01T00:00:00Z, 7.5
  9,1970-01-01T01:10:00+01:00,
  9,1970-01-01T00:20:00Z,NaN

  """

const visit_file: Str = """
  step,duration,wind_limit,pause_limit,max_pause
  climb,45m,12,15,2h
  "lift, slowly",1h30m,8,10,
  descend,30m,12,,
  """

test "a forecast may have other columns, any offsets and missing readings" {
  expect read_forecast(forecast_file, 3600).0.samples.value == [
    Sample { time: 0, wind: 7.5 },
    Sample { time: 600, wind: none },
    Sample { time: 1200, wind: none },
  ]
}

test "a visit's steps may have pauses, with or without a longest time" {
  expect read_visit(visit_file) == [
    Step { name: "climb", duration: 2700, limit: 12, pause: Pause { limit: 15, longest: 7200 } },
    Step { name: "lift, slowly", duration: 5400, limit: 8, pause: Pause { limit: 10 } },
    Step { name: "descend", duration: 1800, limit: 12 },
  ]
}

test "a spreadsheet's file is read, and the pause columns can be left out" {
  expect read_visit("\u{feff}step,duration,wind_limit\r\nlook,5m,20\r\n")
    == [Step { name: "look", duration: 300, limit: 20 }]
}

fn refused_line(read_file: fn() fails Mistake | NotUtf8 | csv.ParseError) -> Int? {
  read_file() catch Mistake(mistake) { return mistake.line }
  none
}

test "a mistake in a forecast is refused with its line" {
  (from, to, line) = each(
    ("Wind", "speed", 1),
    ("7.5", "-999", 2),
    ("7.5", "calm", 2),
    ("00:00:00Z", "00:00:00", 2),
    ("00:20:00Z", "00:10:00Z", 4),
    ("00:20:00Z", "00:05:00Z", 4),
  )
  expect refused_line(() => _ = read_forecast(forecast_file.replace(from, to), 3600)) == line
}

test "a mistake in a visit is refused with its line" {
  (from, to, line) = each(
    ("max_pause", "max_puase", 1),
    ("climb", "", 2),
    ("45m", "45", 2),
    ("12,15,2h", "12,,2h", 2),
    ("12,15,2h", "12,2h,", 2),
    ("12,15,2h", "12,15,0s", 2),
    ("30m,12", "30m,", 4),
  )
  expect refused_line(() => _ = read_visit(visit_file.replace(from, to))) == line
}

test "a missing reading may be spelled in several ways, and is never taken for calm" {
  word = each("", " ", "NA", "n/a", "N/A", "nan", "null", "NULL")
  expect read_forecast(forecast_file.replace("7.5", word), 3600).0.samples[0].wind is none
}

fn with_cell(file: Str, line: Int, column: Int, text: Str) -> Text {
  Grid.of(file).with_cell(line - 1, column, text).text()
}

test "nonsense is refused in every cell that holds a number or a time" {
  nonsense = each("?", "-", "-1", "-1m", "1 2", "8kn", "1.2.3", "inf", "0x10", "none", "\"7,5\"")
  for column in 1..=2 {
    expect read_forecast(with_cell(forecast_file, 3, column, nonsense), 3600) fails Mistake {
      line: 3,
      ..,
    }
  }

  for column in 1..=4 {
    expect read_visit(with_cell(visit_file, 2, column, nonsense)) fails Mistake { line: 2, .. }
  }
}

// Every way to put a stray quote in a cell: before its text, after it, or in its place.
fn with_stray_quote(text: Str) -> List<Text> { ["\"{text}", "{text}\"", "\""] }

// Every way to put a stray quote in each of two lines.
fn with_stray_quotes(lines: [Str], line_end: Str) -> List<Text> {
  grid = Grid.of(lines.join("\n"))
  var files = List<Text>()
  for (first_row, first_column, first_text) in grid.cells() {
    for (row, column, text) in grid.cells().filter(cell => cell.0 > first_row) {
      for opened in with_stray_quote(first_text) {
        for closed in with_stray_quote(text) {
          marked = grid.with_cell(first_row, first_column, opened).with_cell(row, column, closed)
          files.push(marked.lines().join(line_end))
        }
      }
    }
  }

  files
}

test "wherever stray quotes are, a forecast is refused, and never loses a sample" {
  lines: [Str] = [
    "site,time,note,wind,source",
    "a,1970-01-01T00:00:00Z,b,5,c",
    "a,1970-01-01T00:10:00Z,b,25,c",
    "a,1970-01-01T00:20:00Z,,,",
    "a,1970-01-01T00:30:00Z,b,6,c",
  ]
  line_end = each("\n", "\r\n", "\n\n")
  expect read_forecast(lines.join(line_end) + line_end, 3600).0.samples.size == 4
  for file in with_stray_quotes(lines, line_end) {
    expect read_forecast(file + line_end, 3600) fails _
  }
}

test "wherever stray quotes are, a visit is refused, and never loses a step" {
  lines: [Str] = each(
    ["step,duration,wind_limit", "climb,45m,12", "lift,1h,8", "descend,30m,11"],
    ["duration,step,wind_limit", "45m,climb,12", "1h,lift,8", "30m,descend,11"],
    ["duration,wind_limit,step", "45m,12,climb", "1h,8,lift", "30m,11,descend"],
  )
  expect read_visit(lines.join("\n")).size == 3
  for file in with_stray_quotes(lines, each("\n", "\r\n", "\n\n")) {
    expect read_visit(file) fails _
  }
}

test "a note may have commas and quotes, but not several lines" {
  note = "\"Gusty, cold, and wet. Ice of 2\"\", or more.\""
  expect read_forecast(with_cell(forecast_file, 3, 0, note), 3600).0.samples
    == read_forecast(forecast_file, 3600).0.samples
  expect read_forecast(
    with_cell(forecast_file, 3, 0, note.replace(". ", ".\n")),
    3600,
  ) fails Mistake { line: 3, .. }
}

test "a visit has no missing readings, so NA is a mistake there" {
  expect read_visit(with_cell(visit_file, 2, each(1..=4), "NA")) fails Mistake { line: 2, .. }
}

test "a column that's needed can't be left out, even with no rows" {
  expect read_forecast(each("", "time\n", "wind\n"), 3600) fails Mistake { line: 1, .. }
  visit = each("duration,wind_limit\n1h,8", "step,wind_limit\nlift,8", "step,duration\nlift,1h")
  expect read_visit(visit) fails Mistake { line: 1, .. }
}

test "a mistake in a header that follows blank lines is refused with the header's line" {
  expect refused_line(() => _ = read_forecast("\n\ntime,speed\n", 3600)) == 3
}

test "blank lines at the top move every mistake down by as many" (blank_lines: u8) {
  top = "\n".repeat(blank_lines)
  for rows in ["wind", "time", "time,wind\nsoon,5", "time,wind\n1970-01-01T00:00:00Z,calm"] {
    forecast = "{rows}\n"
    line = refused_line(() => _ = read_forecast(forecast, 3600)) else panic("that's a mistake")
    expect refused_line(() => _ = read_forecast(top + forecast, 3600)) == line + Int(blank_lines)
  }

  header = "step,duration,wind_limit"
  for visit in ["step", "{header},crew", "{header}\n\n", "{header}\n,1h,8", "{header}\nlift,1,8"] {
    line = refused_line(() => _ = read_visit(visit)) else panic("that's a mistake")
    expect refused_line(() => _ = read_visit(top + visit)) == line + Int(blank_lines)
  }
}

test "a column that's named twice is refused, since either might be meant" {
  expect read_forecast(
    forecast_file.replace("gust", each(" Wind", "WIND")),
    3600,
  ) fails csv.ParseError { line: 1, .. }
}

test "a forecast may have a quality flag beside each of its readings" {
  forecast = "time,wind,quality,gust,quality\n1970-01-01T00:00:00Z,7.5,good,9,poor\n"
  expect read_forecast(forecast, 3600).0.samples.value == [Sample { time: 0, wind: 7.5 }]
}

test "other columns never change a forecast, whatever they're called" (extras: List<(u8, u8)>) {
  names: [Str] = ["quality", "Quality", " quality ", "", "gust", "wind_dir", "step", "7"]
  var header: List<Text> = ["time", "wind"], row: List<Text> = ["1970-01-01T00:00:00Z", "7.5"]
  for (name, position) in extras {
    at = Int(position) % (header.size + 1)
    header.insert(at, names[Int(name) % names.size])
    row.insert(at, "{position}")
  }

  expect read_forecast("{header.join(",")}\n{row.join(",")}\n", 3600).0.samples.value
    == [Sample { time: 0, wind: 7.5 }]
}

test "no column that's read can be named twice" {
  expect read_forecast("time,wind,{each("time", "wind", "Time ")}\n", 3600) fails csv.ParseError {
    kind: :duplicate_column,
    ..,
  }

  visit = "{visit_columns.all().join(",")},{each(visit_columns.all())}\nclimb,45m,12,15,2h,1"
  expect read_visit(visit) fails csv.ParseError { kind: :duplicate_column, .. }
}

test "a row with a cell too few is refused, since it may have lost its max_pause" {
  expect read_visit(visit_file.replace("15,2h", "15")) fails csv.ParseError { line: 2, .. }
}

test "a visit needs a step" {
  expect read_visit(each("", "step,duration,wind_limit\n")) fails Mistake { line: 1, .. }
}

test "a row with a cell too many is refused, since it may be a decimal comma" {
  expect read_forecast(forecast_file.replace("7.5", "7,5"), 3600) fails csv.ParseError {
    line: 2,
    ..,
  }
}

const roster_file: Str = """
  shift,from,to
  late,1970-01-01T03:00:00+01:00,1970-01-01T04:00:00Z
  early,1970-01-01T00:00:00Z,1970-01-01T02:00:00Z
  late,1970-01-01T00:00:00-01:00,1970-01-01T03:00:00Z
  """

test "shifts may come in any order, touch, overlap or share a name" {
  expect read_roster(roster_file + each("", "\n", "\r\n")) == [
    Shift { name: "late", hours: hours(7200, 14400), from_offset: 60, to_offset: 0 },
    Shift { name: "early", hours: hours(0, 7200), from_offset: 0, to_offset: 0 },
    Shift { name: "late", hours: hours(3600, 10800), from_offset: -60, to_offset: 0 },
  ]
}

test "a roster's columns may be in any order and any case" {
  expect read_roster(
    "\u{feff}To, FROM ,Shift\r\n1970-01-01T00:00:01Z, 1970-01-01T00:00:00Z,\"a, b\""
  ) == [Shift { name: "a, b", hours: hours(0, 1), from_offset: 0, to_offset: 0 }]
}

test "a mistake in a roster is refused with its line" {
  (from, to, line) = each(
    ("shift,", "crew,", 1),
    ("from,to", "from", 1),
    ("from,to", "from,to,lunch", 1),
    ("early", " ", 3),
    ("00:00:00Z", "00:00:00", 3),
    ("02:00:00Z", "02:00:00.5Z", 3),
    ("02:00:00Z", "00:00:00Z", 3),
    ("02:00:00Z", "01:00:00+01:00", 3),
    ("03:00:00Z", "00:30:00Z", 4),
    ("1970-01-01T03:00:00Z", "", 4),
  )
  blank_lines = each(0, 2)
  file = "\n".repeat(blank_lines) + roster_file.replace(from, to)
  expect refused_line(() => _ = read_roster(file)) == line + blank_lines
}

test "a roster needs a shift" {
  expect read_roster(each("", "shift,from,to\n")) fails Mistake { line: 1, .. }
  expect read_roster("\nshift,from,to\n\n") fails Mistake { line: 2, .. }
}

test "a roster can't repeat a column, or have a cell too many" {
  expect read_roster("shift,from,to,{each(roster_columns.all())}\n") fails csv.ParseError {
    kind: :duplicate_column,
    ..,
  }

  expect read_roster(roster_file.replace("early", "early,on")) fails csv.ParseError { line: 3, .. }
}

test "wherever stray quotes are, a roster is refused, and never loses a shift" {
  times = "1970-01-01T00:00:00Z,1970-01-01T02:00:00Z"
  lines: List<Text> = each(
    ["shift,from,to", "a,{times}", "b,{times}", "c,{times}"],
    ["from,to,shift", "{times},a", "{times},b", "{times},c"],
  )
  expect read_roster(lines.join("\n")).size == 3
  for file in with_stray_quotes(lines.map(line => line[..]), each("\n", "\r\n", "\n\n")) {
    expect read_roster(file) fails _
  }
}

// Writes a file with a few slips, each a stray quote, a mistyped cell or a line that ends in a CR.
// Many are in one column, since two quotes there leave the count of cells as it was.
fn with_slips(edit rng: random.Rng, lines: [Str]) -> Text {
  var grid = Grid.of(lines.join("\n"))
  var ends: List<Str> = List.filled(lines.size, if rng.below(2) == 0 { "\n" } else { "\r\n" })
  width = grid.rows[0].size
  ditto_column = rng.below(width)
  for _ in 0..2 + rng.below(4) {
    row = rng.below(lines.size)
    column = if rng.below(2) == 0 { ditto_column } else { rng.below(width) }
    edit cell = grid.rows[row][column]
    match rng.below(5) {
      0..=2 => cell = with_stray_quote(cell)[rng.below(3)]
      3 => cell += "?"
      else => ends[row] = "\r"
    }
  }

  rows = grid.lines()
  List.filled_by(rows.size, at => rows[at] + ends[at]).join("")
}

// `lines` is a header and its rows, and `count_rows` reads a file.
fn expect_no_lost_row(
  seed: u64,
  lines: [Str],
  count_rows: fn(Str) -> Int fails Mistake | NotUtf8 | csv.ParseError,
) {
  expect count_rows(lines.join("\n") + "\n") == lines.size - 1

  var rng = random.new(seed)
  for _ in 0..300 {
    count = count_rows(with_slips(edit rng, lines)) catch _ { continue }
    expect count == lines.size - 1
  }
}

test "a forecast with slips in it is refused, or has a sample for every line" (seed: u64) {
  lines: [Str] = ["time,wind,note", "1970-01-01T00:00:00Z,5,a", "1970-01-01T00:10:00Z,25,b"]
  expect_no_lost_row(seed, lines, file => read_forecast(file, 3600).0.samples.size)
}

test "a visit with slips in it is refused, or has a step for every line" (seed: u64) {
  lines: [Str] = ["step,duration,wind_limit", "climb,45m,12", "lift,1h,8"]
  expect_no_lost_row(seed, lines, file => read_visit(file).size)
}

test "a roster with slips in it is refused, or has a shift for every line" (seed: u64) {
  times = "1970-01-01T00:00:00Z,1970-01-01T02:00:00Z"
  lines: List<Text> = ["shift,from,to", "a,{times}", "b,{times}"]
  expect_no_lost_row(seed, lines.map(line => line[..]), file => read_roster(file).size)
}
