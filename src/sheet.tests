// What the three files have in common, tested by reading each of them. The messages for stray
// quotes are tested in command/quotes.tests.
import random
import ./forecast { Sample }
import ./grid { Grid }
import ./input {
  forecast_file, read_forecast, read_roster, read_visit, refused_line, roster_file, visit_file,
  with_cell,
}

// The header

test "a column that's needed can't be left out, even with no rows" {
  expect read_forecast(each("", "time\n", "wind\n"), 3600) fails Mistake { line: 1, .. }
  visit = each("duration,wind_limit\n1h,8", "step,wind_limit\nlift,8", "step,duration\nlift,1h")
  expect read_visit(visit) fails Mistake { line: 1, .. }
}

test "a mistake in a header that follows blank lines is refused with the header's line" {
  expect refused_line(() => _ = read_forecast("\n\ntime,speed\n", 3600)) == 3
}

test "blank lines at the top move every mistake down by as many" (blank_lines: u8) {
  top = "\n".repeat(blank_lines)
  for rows in ["wind", "time", "time,wind\nsoon,5", "time,wind\n1970-01-01T00:00:00Z,calm"] {
    forecast = "{rows}\n"
    line = refused_line(() => _ = read_forecast(forecast, 3600)) else panic("that's a mistake")
    expect refused_line(() => _ = read_forecast(top + forecast, 3600)) == line + Int(blank_lines)
  }

  header = "step,duration,wind_limit"
  for visit in ["step", "{header},crew", "{header}\n\n", "{header}\n,1h,8", "{header}\nlift,1,8"] {
    line = refused_line(() => _ = read_visit(visit)) else panic("that's a mistake")
    expect refused_line(() => _ = read_visit(top + visit)) == line + Int(blank_lines)
  }
}

// Repeated columns

test "no column that's read can be named twice, since either might be meant" {
  forecast = each(
    forecast_file.replace("gust", " Wind"),
    forecast_file.replace("gust", "WIND"),
    "time,wind,time\n",
    "time,wind,wind\n",
    "time,wind,Time \n",
  )
  expect read_forecast(forecast, 3600) fails csv.ParseError { line: 1, kind: :duplicate_column }

  header = "step,duration,wind_limit,pause_limit,max_pause"
  for column in header.split(',') {
    visit = "{header},{column}\nclimb,45m,12,15,2h,1"
    expect read_visit(visit) fails csv.ParseError { line: 1, kind: :duplicate_column }
  }

  for column in ["shift", "from", "to"] {
    roster = "shift,from,to,{column}\n"
    expect read_roster(roster) fails csv.ParseError { line: 1, kind: :duplicate_column }
  }
}

test "a forecast may have a quality flag beside each of its readings" {
  forecast = "time,wind,quality,gust,quality\n1970-01-01T00:00:00Z,7.5,good,9,poor\n"
  expect read_forecast(forecast, 3600).0.samples.value == [Sample { time: 0, wind: 7.5 }]
}

test "other columns never change a forecast, whatever they're called" (extras: List<(u8, u8)>) {
  names: [Str] = ["quality", "Quality", " quality ", "", "gust", "wind_dir", "step", "7"]
  var header: List<Text> = ["time", "wind"], row: List<Text> = ["1970-01-01T00:00:00Z", "7.5"]
  for (name, position) in extras {
    at = Int(position) % (header.size + 1)
    header.insert(at, names[Int(name) % names.size])
    row.insert(at, "{position}")
  }

  expect read_forecast("{header.join(",")}\n{row.join(",")}\n", 3600).0.samples.value
    == [Sample { time: 0, wind: 7.5 }]
}

// The count of cells

test "a row with a cell too few is refused, since it may have lost its max_pause" {
  expect read_visit(visit_file.replace("15,2h", "15")) fails csv.ParseError { line: 2, .. }
}

test "a row with a cell too many is refused, since it may be a decimal comma" {
  expect read_forecast(forecast_file.replace("7.5", "7,5"), 3600) fails csv.ParseError {
    line: 2,
    ..,
  }

  expect read_roster(roster_file.replace("early", "early,on")) fails csv.ParseError { line: 3, .. }
}

// Quotes

test "a note may have commas and quotes, but not several lines" {
  note = "\"Gusty, cold, and wet. Ice of 2\"\", or more.\""
  expect read_forecast(with_cell(forecast_file, 3, 0, note), 3600).0.samples
    == read_forecast(forecast_file, 3600).0.samples
  expect read_forecast(
    with_cell(forecast_file, 3, 0, note.replace(". ", ".\n")),
    3600,
  ) fails Mistake { line: 3, .. }
}

type Format = forecast | visit | roster

fn count_rows(format: Format, file: Str) -> Int {
  match format {
    :forecast => read_forecast(file, 3600).0.samples.size
    :visit => read_visit(file).size
    :roster => read_roster(file).size
  }
}

const shift_times: Str = "1970-01-01T00:00:00Z,1970-01-01T02:00:00Z"

// Every way to put a stray quote in a cell: before its text, after it, or in its place.
fn with_stray_quote(text: Str) -> List<Text> { ["\"{text}", "{text}\"", "\""] }

// Every way to put a stray quote in each of two lines.
fn with_stray_quotes(grid: Grid, line_end: Str) -> List<Text> {
  var files = List<Text>()
  for (first_row, first_column, first_text) in grid.cells() {
    for (row, column, text) in grid.cells().filter(cell => cell.0 > first_row) {
      for opened in with_stray_quote(first_text) {
        for closed in with_stray_quote(text) {
          marked = grid.with_cell(first_row, first_column, opened).with_cell(row, column, closed)
          files.push(marked.lines().join(line_end))
        }
      }
    }
  }

  files
}

test "wherever two stray quotes are, a file is refused, and never loses a row" {
  forecast = """
    site,time,note,wind,source
    a,1970-01-01T00:00:00Z,b,5,c
    a,1970-01-01T00:10:00Z,b,25,c
    a,1970-01-01T00:20:00Z,,,
    a,1970-01-01T00:30:00Z,b,6,c
    """
  (format, file): (Format, Text) = each(
    (:forecast, forecast),
    (:visit, "step,duration,wind_limit\nclimb,45m,12\nlift,1h,8\ndescend,30m,11"),
    (:visit, "duration,step,wind_limit\n45m,climb,12\n1h,lift,8\n30m,descend,11"),
    (:visit, "duration,wind_limit,step\n45m,12,climb\n1h,8,lift\n30m,11,descend"),
    (:roster, "shift,from,to\na,{shift_times}\nb,{shift_times}\nc,{shift_times}"),
    (:roster, "from,to,shift\n{shift_times},a\n{shift_times},b\n{shift_times},c"),
  )
  grid = Grid.of(file)
  line_end = each("\n", "\r\n", "\n\n")

  // A forecast with no final line break would be refused for that alone.
  last_end = if format is :forecast { line_end } else { "" }
  expect count_rows(format, grid.lines().join(line_end) + last_end) == grid.rows.size - 1
  for marked in with_stray_quotes(grid, line_end) {
    expect count_rows(format, marked + last_end) fails _
  }
}

// Writes a file with a few slips, each a stray quote, a mistyped cell or a line that ends in a CR.
// Many are in one column, since two quotes there leave the count of cells as it was.
fn with_slips(edit rng: random.Rng, take grid: Grid) -> Text {
  var ends: List<Str> = List.filled(grid.rows.size, if rng.below(2) == 0 { "\n" } else { "\r\n" })
  width = grid.rows[0].size
  ditto_column = rng.below(width)
  for _ in 0..2 + rng.below(4) {
    row = rng.below(grid.rows.size)
    column = if rng.below(2) == 0 { ditto_column } else { rng.below(width) }
    edit cell = grid.rows[row][column]
    match rng.below(5) {
      0..=2 => cell = with_stray_quote(cell)[rng.below(3)]
      3 => cell += "?"
      else => ends[row] = "\r"
    }
  }

  rows = grid.lines()
  List.filled_by(rows.size, at => rows[at] + ends[at]).join("")
}

test "a file with slips in it is refused, or has a row for every line" (seed: u64) {
  files: [(Format, Text)] = [
    (:forecast, "time,wind,note\n1970-01-01T00:00:00Z,5,a\n1970-01-01T00:10:00Z,25,b\n"),
    (:visit, "step,duration,wind_limit\nclimb,45m,12\nlift,1h,8\n"),
    (:roster, "shift,from,to\na,{shift_times}\nb,{shift_times}\n"),
  ]
  var rng = random.new(seed)
  for (format, file) in files {
    expect count_rows(format, file) == 2
    for _ in 0..300 {
      count = count_rows(format, with_slips(edit rng, Grid.of(file))) catch _ { continue }
      expect count == 2
    }
  }
}
