import csv
import ./grid { Grid }
import ./helpers { hours }

pub const forecast_file: Str = """
  gust, Time, Wind
  9,1970-01-01T00:00:00Z, 7.5
  9,1970-01-01T01:10:00+01:00,
  9,1970-01-01T00:20:00Z,NaN

  """

pub const visit_file: Str = """
  step,duration,wind_limit,pause_limit,max_pause
  climb,45m,12,15,2h
  "lift, slowly",1h30m,8,10,
  descend,30m,12,,
  """

pub const roster_file: Str = """
  shift,from,to
  late,1970-01-01T03:00:00+01:00,1970-01-01T04:00:00Z
  early,1970-01-01T00:00:00Z,1970-01-01T02:00:00Z
  late,1970-01-01T00:00:00-01:00,1970-01-01T03:00:00Z
  """

pub fn refused_line(read_file: fn() fails Mistake | NotUtf8 | csv.ParseError) -> Int? {
  read_file() catch Mistake(mistake) { return mistake.line }
  none
}

pub fn with_cell(file: Str, line: Int, column: Int, text: Str) -> Text {
  Grid.of(file).with_cell(line - 1, column, text).text()
}

// The forecast

test "a forecast may have other columns, any offsets and missing readings" {
  expect read_forecast(forecast_file, 3600).0.samples.value == [
    Sample { time: 0, wind: 7.5 },
    Sample { time: 600, wind: none },
    Sample { time: 1200, wind: none },
  ]
}

test "a missing reading may be spelled in several ways, and is never taken for calm" {
  word = each("", " ", "NA", "n/a", "N/A", "nan", "null", "NULL")
  expect read_forecast(forecast_file.replace("7.5", word), 3600).0.samples[0].wind is none
}

test "a mistake in a forecast is refused with its line" {
  (from, to, line) = each(
    ("Wind", "speed", 1),
    ("7.5", "-999", 2),
    ("7.5", "calm", 2),
    ("00:00:00Z", "00:00:00", 2),
    ("00:20:00Z", "00:10:00Z", 4),
    ("00:20:00Z", "00:05:00Z", 4),
  )
  expect refused_line(() => _ = read_forecast(forecast_file.replace(from, to), 3600)) == line
}

// The visit

test "a visit's steps may have pauses, with or without a longest time" {
  expect read_visit(visit_file) == [
    Step { name: "climb", duration: 2700, limit: 12, pause: Pause { limit: 15, longest: 7200 } },
    Step { name: "lift, slowly", duration: 5400, limit: 8, pause: Pause { limit: 10 } },
    Step { name: "descend", duration: 1800, limit: 12 },
  ]
}

test "a spreadsheet's file is read, and the pause columns can be left out" {
  expect read_visit("\u{feff}step,duration,wind_limit\r\nlook,5m,20\r\n")
    == [Step { name: "look", duration: 300, limit: 20 }]
}

test "a mistake in a visit is refused with its line" {
  (from, to, line) = each(
    ("max_pause", "max_puase", 1),
    ("climb", "", 2),
    ("45m", "45", 2),
    ("12,15,2h", "12,,2h", 2),
    ("12,15,2h", "12,2h,", 2),
    ("12,15,2h", "12,15,0s", 2),
    ("30m,12", "30m,", 4),
  )
  expect refused_line(() => _ = read_visit(visit_file.replace(from, to))) == line
}

test "a visit has no missing readings, so NA is a mistake there" {
  expect read_visit(with_cell(visit_file, 2, each(1..=4), "NA")) fails Mistake { line: 2, .. }
}

test "a visit needs a step" {
  expect read_visit(each("", "step,duration,wind_limit\n")) fails Mistake { line: 1, .. }
}

// The roster

test "shifts may come in any order, touch, overlap or share a name" {
  expect read_roster(roster_file + each("", "\n", "\r\n")) == [
    Shift { name: "late", hours: hours(7200, 14400), from_offset: 60, to_offset: 0 },
    Shift { name: "early", hours: hours(0, 7200), from_offset: 0, to_offset: 0 },
    Shift { name: "late", hours: hours(3600, 10800), from_offset: -60, to_offset: 0 },
  ]
}

test "a roster's columns may be in any order and any case" {
  expect read_roster(
    "\u{feff}To, FROM ,Shift\r\n1970-01-01T00:00:01Z, 1970-01-01T00:00:00Z,\"a, b\""
  ) == [Shift { name: "a, b", hours: hours(0, 1), from_offset: 0, to_offset: 0 }]
}

test "a mistake in a roster is refused with its line" {
  (from, to, line) = each(
    ("shift,", "crew,", 1),
    ("from,to", "from", 1),
    ("from,to", "from,to,lunch", 1),
    ("early", " ", 3),
    ("00:00:00Z", "00:00:00", 3),
    ("02:00:00Z", "02:00:00.5Z", 3),
    ("02:00:00Z", "00:00:00Z", 3),
    ("02:00:00Z", "01:00:00+01:00", 3),
    ("03:00:00Z", "00:30:00Z", 4),
    ("1970-01-01T03:00:00Z", "", 4),
  )
  blank_lines = each(0, 2)
  file = "\n".repeat(blank_lines) + roster_file.replace(from, to)
  expect refused_line(() => _ = read_roster(file)) == line + blank_lines
}

test "a roster needs a shift" {
  expect read_roster(each("", "shift,from,to\n")) fails Mistake { line: 1, .. }
  expect read_roster("\nshift,from,to\n\n") fails Mistake { line: 2, .. }
}

// Numbers and times

test "nonsense is refused in every cell that holds a number or a time" {
  nonsense = each("?", "-", "-1", "-1m", "1 2", "8kn", "1.2.3", "inf", "0x10", "none", "\"7,5\"")
  for column in 1..=2 {
    expect read_forecast(with_cell(forecast_file, 3, column, nonsense), 3600) fails Mistake {
      line: 3,
      ..,
    }
  }

  for column in 1..=4 {
    expect read_visit(with_cell(visit_file, 2, column, nonsense)) fails Mistake { line: 2, .. }
  }
}
