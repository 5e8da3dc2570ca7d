// Reads the forecast, the visit and the roster. A mistake is refused with its line, and never
// guessed at.
import ./forecast { Forecast, Sample, Speed }
import ./notation { LocalTime, Zone }
import ./roster { Roster, Shift }
import ./sheet { Columns, Mistake, NotUtf8, Sheet }
import ./times { Seconds, Span }
import ./visit { Pause, Step, Visit }

// What a cell has to be, for the message if it isn't.
table Kind | description: Str {
  time     | "a time with an offset and whole seconds, such as 2027-01-07T06:00:00Z"
  wind     | "a speed of 0 or more, or empty if the reading is missing"
  limit    | "a speed of 0 or more, with at most three decimal places"
  duration | "a positive length of time in whole seconds, such as 45m or 1h30m"
}

fn bad_cell(rows: Sheet, column: Str, kind: Kind) -> Mistake {
  rows.mistake("{column} is \"{rows.cell(column)}\", but must be {kind.description}")
}

fn limit_in(rows: Sheet, column: Str) -> Speed {
  notation.read_limit(rows.cell(column)) else fail bad_cell(rows, column, :limit)
}

fn duration_in(rows: Sheet, column: Str) -> Seconds {
  notation.read_duration(rows.cell(column)) else fail bad_cell(rows, column, :duration)
}

fn time_in(rows: Sheet, column: Str) -> LocalTime {
  notation.read_time(rows.cell(column)) else fail bad_cell(rows, column, :time)
}

fn wind_in(rows: Sheet) -> Speed? {
  text = rows.cell("wind")
  if ["", "na", "n/a", "nan", "null"].any(word => text.equals_no_case_ascii(word)) { return none }
  some(notation.read_wind(text) else fail bad_cell(rows, "wind", :wind))
}

// What's left of a line may look whole, as when 16.2 is cut to 1. This looks at bytes and not text,
// since a cut may fall inside a character.
fn refuse_if_cut_short(contents: [u8]) {
  if contents.is_empty() or contents.ends_with("\n") { return }

  // This is a whole file in UTF-16, so adding a line break wouldn't help.
  if contents.starts_with([0xff, 0xfe]) and contents.ends_with(['\n', 0]) { fail NotUtf8 {} }

  fail Mistake {
    line: contents.count(byte => byte == '\n') + 1,
    message: "the file doesn't end with a line break, so it may have been cut short; "
      + "if it's whole, add one",
  }
}

const forecast_columns = Columns { required: ["time", "wind"] }

pub fn read_forecast(contents: [u8], max_gap: Seconds) -> (Forecast, Zone) {
  // No forecast comes from a file that stops inside a line.
  claim if succeeds { contents.is_empty() or contents.last() == some('\n') }
  claim if succeeds { result.0.shift is none }

  refuse_if_cut_short(contents)
  var rows = Sheet.open(contents, forecast_columns)
  var forecast = Forecast.new(max_gap), zone = Zone.new()
  while rows.next() {
    local = time_in(rows, "time")
    sample = Sample { time: local.time, wind: wind_in(rows) }
    forecast.add(sample) catch _ {
      fail rows.mistake("this time isn't later than the one before it")
    }

    zone.note(local)
  }

  (forecast, zone)
}

fn pause_in(rows: Sheet) -> Pause? {
  longest: Seconds? = if rows.cell("max_pause") == "" {
    none
  } else {
    duration_in(rows, "max_pause")
  }

  if rows.cell("pause_limit") != "" {
    return Pause { limit: limit_in(rows, "pause_limit"), longest }
  }

  if longest is none { return none }
  fail rows.mistake("a pause needs a wind limit, in pause_limit")
}

const visit_columns = Columns {
  required: ["step", "duration", "wind_limit"],
  optional: ["pause_limit", "max_pause"],
}

// A visit is typed by hand, so it needn't end with a line break.
pub fn read_visit(contents: [u8]) -> Visit {
  var rows = Sheet.open(contents, visit_columns)
  var steps = List<Step>()

  // If a misspelled max_pause were skipped, every pause could go on without end.
  rows.refuse_other_columns(visit_columns)

  while rows.next() {
    name = rows.cell("step")
    if name == "" { fail rows.mistake("the step has no name") }

    steps.push(Step {
      name,
      duration: duration_in(rows, "duration"),
      limit: limit_in(rows, "wind_limit"),
      pause: pause_in(rows),
    })
  }

  Visit.of(steps) else fail rows.header_mistake("no steps follow the header")
}

const roster_columns = Columns { required: ["shift", "from", "to"] }

pub fn read_roster(contents: [u8]) -> Roster {
  var rows = Sheet.open(contents, roster_columns)
  var shifts = List<Shift>()
  rows.refuse_other_columns(roster_columns)

  while rows.next() {
    name = rows.cell("shift")
    if name == "" { fail rows.mistake("the shift has no name") }

    from = time_in(rows, "from")
    to = time_in(rows, "to")
    if to.time <= from.time { fail rows.mistake("the shift's to isn't after its from") }

    hours = Span { from: from.time, to: to.time }
    shifts.push(Shift { name, hours, from_offset: from.offset, to_offset: to.offset })
  }

  Roster.of(shifts) else fail rows.header_mistake("no shifts follow the header")
}
