// Reads the CSV files. A mistake is refused with its line, and never guessed at.
import csv
import ./forecast { Forecast, Sample, Speed }
import ./notation { LocalTime, Zone }
import ./roster { Roster, Shift }
import ./times { Seconds, Span }
import ./visit { Pause, Step, Visit }

pub data Mistake { line: Int, message: Text }

pub data NotUtf8 {}

// What a cell has to be, for the message if it isn't.
table Kind | description: Str {
  time     | "a time with an offset and whole seconds, such as 2027-01-07T06:00:00Z"
  wind     | "a speed of 0 or more, or empty if the reading is missing"
  limit    | "a speed of 0 or more, with at most three decimal places"
  duration | "a positive length of time in whole seconds, such as 45m or 1h30m"
}

// A file with a header, read a row at a time. `csv.named_reader` won't do, since it refuses any
// name that's repeated, even that of a column that's ignored.
type Sheet { reader: csv.Reader, columns: List<Text>, cells: List<Text> }
  claim @cells.size == @columns.size
  // No cell goes on to another line, so none can hold another row.
  claim every text in @cells { not text.has('\n') and not text.has('\r') }

// Two stray quotes, such as ditto marks, make one cell of all that's between them. That's valid
// CSV, but the rows in it would be lost.
fn refuse_line_breaks(cells: [Text], line: Int) {
  if cells.any(text => text.has('\n') or text.has('\r')) {
    fail Mistake { line, message: "a quote runs on past the end of its line" }
  }
}

fn Sheet.open(contents: [u8], required: [Str], optional: [Str]) -> Sheet {
  text = contents.utf8() else fail NotUtf8 {}
  var reader = csv.reader(text, ',')
  cells: List<Text> = if reader.next() { reader.row } else { [] }
  refuse_line_breaks(cells, reader.line)

  columns: List<Text> = cells.map(name => name.trim().lower_ascii())
  sheet = Sheet { reader, columns, cells }

  if (required + optional).any(name => sheet.columns.count(column => column == name) > 1) {
    fail csv.ParseError { line: sheet.reader.line, kind: :duplicate_column }
  }

  if required.first_where(name => not sheet.columns.has(name)) is some(name) {
    fail sheet.mistake("the header has no column called {name}")
  }

  sheet
}

// Moves to the next row, and returns false if there's none.
fn Sheet.next(edit self) -> Bool {
  if not @reader.next() { return false }
  if @reader.row.size != @columns.size {
    fail csv.ParseError { line: @reader.line, kind: :wrong_cell_count }
  }

  refuse_line_breaks(@reader.row, @reader.line)
  @cells = @reader.row
  true
}

// A column that's left out is the same as one with empty cells.
fn Sheet.cell(self, column: Str) -> Str {
  at = @columns.find(column) else return ""
  @cells[at].trim()
}

// A mistake in the row that was read last, which at first is the header.
fn Sheet.mistake(self, message: Str) -> Mistake { Mistake { line: @reader.line, message } }

fn Sheet.refuse_other_columns(self, known: [Str]) {
  if @columns.first_where(name => not known.has(name)) is some(name) {
    fail @mistake("the column \"{name}\" isn't one of {known.join(", ")}")
  }
}

fn bad_cell(rows: Sheet, column: Str, kind: Kind) -> Mistake {
  rows.mistake("{column} is \"{rows.cell(column)}\", but must be {kind.description}")
}

fn limit_in(rows: Sheet, column: Str) -> Speed {
  notation.read_limit(rows.cell(column)) else fail bad_cell(rows, column, :limit)
}

fn duration_in(rows: Sheet, column: Str) -> Seconds {
  notation.read_duration(rows.cell(column)) else fail bad_cell(rows, column, :duration)
}

fn time_in(rows: Sheet, column: Str) -> LocalTime {
  notation.read_time(rows.cell(column)) else fail bad_cell(rows, column, :time)
}

fn wind_in(rows: Sheet) -> Speed? {
  text = rows.cell("wind")
  if ["", "na", "n/a", "nan", "null"].any(word => text.equals_no_case_ascii(word)) { return none }
  some(notation.read_wind(text) else fail bad_cell(rows, "wind", :wind))
}

// What's left of a line may look whole, as when 16.2 is cut to 1. This looks at bytes and not text,
// since a cut may fall inside a character.
fn refuse_if_cut_short(contents: [u8]) {
  if contents.is_empty() or contents.ends_with("\n") { return }

  // This is a whole file in UTF-16, so adding a line break wouldn't help.
  if contents.starts_with([0xff, 0xfe]) and contents.ends_with(['\n', 0]) { fail NotUtf8 {} }

  fail Mistake {
    line: contents.count(byte => byte == '\n') + 1,
    message: "the file doesn't end with a line break, so it may have been cut short; "
      + "if it's whole, add one",
  }
}

pub fn read_forecast(contents: [u8], max_gap: Seconds) -> (Forecast, Zone) {
  // No forecast comes from a file that stops inside a line.
  claim if succeeds { contents.is_empty() or contents.last() == some('\n') }
  claim if succeeds { result.0.shift is none }

  refuse_if_cut_short(contents)
  var rows = Sheet.open(contents, ["time", "wind"], [])
  var forecast = Forecast.new(max_gap), zone = Zone.new()
  while rows.next() {
    local = time_in(rows, "time")
    sample = Sample { time: local.time, wind: wind_in(rows) }
    forecast.add(sample) catch _ {
      fail rows.mistake("this time isn't later than the one before it")
    }

    zone.note(local)
  }

  (forecast, zone)
}

fn pause_in(rows: Sheet) -> Pause? {
  longest: Seconds? = if rows.cell("max_pause") == "" {
    none
  } else {
    duration_in(rows, "max_pause")
  }

  if rows.cell("pause_limit") != "" {
    return Pause { limit: limit_in(rows, "pause_limit"), longest }
  }

  if longest is none { return none }
  fail rows.mistake("a pause needs a wind limit, in pause_limit")
}

const visit_columns: [Str] = ["step", "duration", "wind_limit", "pause_limit", "max_pause"]

// A visit is typed by hand, so it needn't end with a line break.
pub fn read_visit(contents: [u8]) -> Visit {
  var rows = Sheet.open(contents, visit_columns[..3], visit_columns[3..])
  var steps = List<Step>()
  header_line = rows.reader.line

  // If a misspelled max_pause were skipped, every pause could go on without end.
  rows.refuse_other_columns(visit_columns)

  while rows.next() {
    name = rows.cell("step")
    if name == "" { fail rows.mistake("the step has no name") }

    steps.push(Step {
      name,
      duration: duration_in(rows, "duration"),
      limit: limit_in(rows, "wind_limit"),
      pause: pause_in(rows),
    })
  }

  Visit.of(steps) else fail Mistake { line: header_line, message: "no steps follow the header" }
}

const roster_columns: [Str] = ["shift", "from", "to"]

pub fn read_roster(contents: [u8]) -> Roster {
  var rows = Sheet.open(contents, roster_columns, [])
  var shifts = List<Shift>()
  header_line = rows.reader.line
  rows.refuse_other_columns(roster_columns)

  while rows.next() {
    name = rows.cell("shift")
    if name == "" { fail rows.mistake("the shift has no name") }

    from = time_in(rows, "from")
    to = time_in(rows, "to")
    if to.time <= from.time { fail rows.mistake("the shift's to isn't after its from") }

    hours = Span { from: from.time, to: to.time }
    shifts.push(Shift { name, hours, from_offset: from.offset, to_offset: to.offset })
  }

  Roster.of(shifts) else fail Mistake { line: header_line, message: "no shifts follow the header" }
}
