// Reads the two CSV files. A mistake is refused with its line, and never guessed at.
import csv
import ./forecast { Forecast, Sample, Speed }
import ./notation { Zone }
import ./times { Seconds }
import ./visit { Pause, Step, Visit }

pub data Mistake { line: Int, message: Text }

// What a cell has to be, for the message if it isn't.
table Kind | description: Str {
  time     | "a time with an offset and whole seconds, such as 2027-01-07T06:00:00Z"
  wind     | "a speed of 0 or more, or empty if the reading is missing"
  limit    | "a speed of 0 or more, with at most three decimal places"
  duration | "a positive length of time in whole seconds, such as 45m or 1h30m"
}

// What every row of a file has: a sample has a time, and a step has a duration.
type RowMark = time | duration

fn RowMark.matches(self, text: Str) -> Bool {
  match self {
    :time => notation.read_time(text) is not none
    :duration => notation.read_duration(text) is not none
  }
}

const cell_ends = ascii_set(",\n")

// Two stray quotes, such as ditto marks, make one cell of all that's between them. That's valid
// CSV, but the rows in it would be lost.
fn refuse_hidden_rows(cells: [Text], line: Int, mark: RowMark) {
  for text in cells {
    if text.has('\n') and text.split_in(cell_ends).any(part => mark.matches(part.trim())) {
      fail Mistake { line, message: "a quote runs on into what looks like another row" }
    }
  }
}

fn open(text: Str, required: [Str], mark: RowMark) -> csv.Reader {
  var rows = csv.named_reader(text, ',')
  refuse_hidden_rows(rows.names, rows.line, mark)
  rows.rename_columns(name => name.trim().lower_ascii())
  for name in required {
    if not rows.names.has(name) {
      fail Mistake { line: 1, message: "the header has no column called {name}" }
    }
  }

  rows
}

// Moves to the next row, and returns false if there's none.
fn next_row(edit rows: csv.Reader, mark: RowMark) -> Bool {
  if not rows.next() { return false }
  refuse_hidden_rows(rows.row, rows.line, mark)
  true
}

// A column that's left out is the same as one with empty cells.
fn cell(rows: csv.Reader, column: Str) -> Str { (rows.get(column) else "").trim() }

fn misfit(rows: csv.Reader, column: Str, kind: Kind) -> Mistake {
  Mistake {
    line: rows.line,
    message: "{column} is \"{cell(rows, column)}\", but must be {kind.description}",
  }
}

fn limit_in(rows: csv.Reader, column: Str) -> Speed {
  notation.read_limit(cell(rows, column)) else fail misfit(rows, column, :limit)
}

fn duration_in(rows: csv.Reader, column: Str) -> Seconds {
  notation.read_duration(cell(rows, column)) else fail misfit(rows, column, :duration)
}

fn wind_in(rows: csv.Reader) -> Speed? {
  text = cell(rows, "wind")
  if ["", "na", "n/a", "nan", "null"].any(word => text.equals_no_case_ascii(word)) { return none }
  some(notation.read_wind(text) else fail misfit(rows, "wind", :wind))
}

pub fn read_forecast(text: Str, max_gap: Seconds) -> (Forecast, Zone) {
  var rows = open(text, ["time", "wind"], :time)
  var forecast = Forecast.new(max_gap), zone = Zone.new()
  while next_row(edit rows, :time) {
    local = notation.read_time(cell(rows, "time")) else fail misfit(rows, "time", :time)
    sample = Sample { time: local.time, wind: wind_in(rows) }
    forecast.add(sample) catch _ {
      fail Mistake { line: rows.line, message: "this time isn't later than the one before it" }
    }

    zone.note(local)
  }

  (forecast, zone)
}

fn pause_in(rows: csv.Reader) -> Pause? {
  longest: Seconds? = if cell(rows, "max_pause") == "" {
    none
  } else {
    duration_in(rows, "max_pause")
  }

  if cell(rows, "pause_limit") != "" {
    return Pause { limit: limit_in(rows, "pause_limit"), longest }
  }

  if longest is none { return none }
  fail Mistake { line: rows.line, message: "a pause needs a wind limit, in pause_limit" }
}

const visit_columns: [Str] = ["step", "duration", "wind_limit", "pause_limit", "max_pause"]

pub fn read_visit(text: Str) -> Visit {
  var rows = open(text, visit_columns[..3], :duration), steps = List<Step>()

  // If a misspelled max_pause were skipped, every pause could go on without end.
  if rows.names.first_where(name => not visit_columns.has(name)) is some(name) {
    known = visit_columns.join(", ")
    fail Mistake { line: 1, message: "the column \"{name}\" isn't one of {known}" }
  }

  while next_row(edit rows, :duration) {
    name = cell(rows, "step")
    if name == "" {
      fail Mistake { line: rows.line, message: "the step has no name" }
    }

    steps.push(Step {
      name,
      duration: duration_in(rows, "duration"),
      limit: limit_in(rows, "wind_limit"),
      pause: pause_in(rows),
    })
  }

  Visit.of(steps) else fail Mistake { line: 1, message: "no steps follow the header" }
}
