// These tests run the real main on a simulated machine.
import random
import server/scenarios { CommandResult, run_command, start_command }
import ./grid { Grid }
import ./model
import ./model_text

pub const forecast_file: Str = """
  time,wind
  2027-01-07T06:00:00+01:00,11
  2027-01-07T07:00:00+01:00,10.5
  2027-01-07T08:00:00+01:00,13.5
  2027-01-07T09:00:00+01:00,7.5
  2027-01-07T10:00:00+01:00,7.75
  2027-01-07T11:00:00+01:00,9

  """

pub const visit_file: Str = """
  step,duration,wind_limit,pause_limit,max_pause
  climb,45m,12,15,2h10m
  lift,1h,8,,
  """

pub const day_shift: Str = "shift,from,to\nday,2027-01-07T05:00:00Z,2027-01-07T09:00:00Z\n"

// The files that README.md's examples use.
pub const example_forecast: Str = embed "../example/forecast.csv"
pub const example_visit: Str = embed "../example/visit.csv"
pub const example_long_visit: Str = embed "../example/long-visit.csv"
pub const example_shifts: Str = embed "../example/shifts.csv"

// Runs the command once, on a new machine that has files called forecast, visit and shifts. Each of
// `files` is a name and its contents, which may replace one of those.
pub fn run_tool(
  arguments: Str,
  forecast: [u8] = forecast_file,
  visit: [u8] = visit_file,
  shifts: [u8] = day_shift,
  files: [(Str, [u8])] = [],
) -> CommandResult {
  usual: [(Str, [u8])] = [("forecast", forecast), ("visit", visit), ("shifts", shifts)]
  var result = CommandResult {}
  scenarios.run(main, autostart: false, files: usual + files, () => result = run_command(arguments))
  result
}

fn refusal(message: Str) -> CommandResult {
  CommandResult { exit_code: 2, stderr: "weather-window: {message}\n" }
}

fn single_spaced(text: Str) -> Text {
  text.lines().map(line => "{line.words().list().join(" ")}\n").join("")
}

// Runs a case without --suggest-later and then with it, and expects that to only add lines.
fn run_both_ways(
  command: Str,
  case: model.Case,
  shifts: [model_text.Shift] = [],
) -> (CommandResult, CommandResult) {
  forecast = model_text.forecast_file(case)
  visit = model_text.visit_file(case)
  roster = model_text.roster_file(shifts)
  arguments = "{command} --max-gap {case.forecast.max_gap}s"
  plain = run_tool(arguments, forecast, visit, roster)
  suggesting = run_tool("{arguments} --suggest-later", forecast, visit, roster)
  rest = suggesting.stdout.split('\n').filter(line => {
    not line.starts_with("To finish at ") and not line.starts_with("Don't start ")
  })

  expect CommandResult { ..suggesting, stdout: rest.join("\n") } == plain
  (plain, suggesting)
}

test "the whole report matches the slow model's" (seed: u64) with scenarios {
  for case in model.cases(seed) {
    (result, suggesting) = run_both_ways("forecast visit", case)
    if model_text.report(case, suggests_later: false) is some(expected) {
      expect result.exit_code == 0
      expect single_spaced(result.stdout) == expected
      expect single_spaced(suggesting.stdout) == model_text.report(case, suggests_later: true)
    } else {
      expect result.exit_code == 1
      expect result.stdout.starts_with("No workable start times.\n")
      expect result.stdout.contains(", is blocked.") == (case.forecast.samples.size >= 2)
    }
  }
}

test "bad input is refused, with its file and line" with scenarios {
  expect run_tool("forecast lost") == refusal("lost: no such file or folder")
  expect run_tool("visit forecast", visit: "{visit_file}\n")
    == refusal("visit: line 1: the header has no column called time")
  expect run_tool("forecast visit --max-gap 0s")
    == refusal("--max-gap: must be at least a second (see --help)")

  visit = visit_file.replace("45m", "45")
  expect run_tool("forecast visit", visit: visit) == refusal(
    "visit: line 2: duration is \"45\", but must be "
      + "a positive length of time in whole seconds, such as 45m or 1h30m"
  )

  expect run_tool("forecast visit", forecast_file.replace("10.5", "10,5"), visit).stderr
    .starts_with("weather-window: forecast: line 3: ")
}

test "ditto marks in a forecast's notes don't hide a storm" with scenarios {
  forecast = """
    time,wind,source
    2027-01-07T05:30:00Z,5,mast
    2027-01-07T06:00:00Z,5,"
    2027-01-07T06:30:00Z,25,"
    2027-01-07T07:00:00Z,5,model

    """
  visit = "step,duration,wind_limit\nlift,1h,8\n"
  expect run_tool("forecast visit", forecast, visit) == runs_on("forecast", 3)
}

test "a forecast that a script wrote with exponents is read" with scenarios {
  forecast = """
    time,wind
    2027-01-07T06:00:00Z,1e-05
    2027-01-07T07:00:00Z,7.099999999999999645e+00

    """
  visit = "step,duration,wind_limit\nlift,1h,8\n"
  result = run_tool("forecast visit", forecast, visit)
  expect result.stderr == ""
  expect result.stdout.contains("with a tightest margin of 0.9:")
}

fn cut_short(line: Int) -> CommandResult {
  refusal(
    "forecast: line {line}: the file doesn't end with a line break, "
      + "so it may have been cut short; if it's whole, add one"
  )
}

test "a download that stopped in its last row is refused as cut short" with scenarios {
  // The whole row was 2027-01-07T08:00:00Z,16.2.
  last_row = each("2027-01-07T08:00:00Z,1", "2027-01")
  forecast = "time,wind\n2027-01-07T06:00:00Z,6\n2027-01-07T07:00:00Z,7\n{last_row}"
  visit = "step,duration,wind_limit,pause_limit,max_pause\nlift,2h,8,,\n"
  expect run_tool("forecast visit", forecast, visit) == cut_short(4)
}

test "a forecast that's cut at any byte inside a line is refused as cut short" with scenarios {
  // A cut may also fall inside a character, inside quotes, or between a CR and its LF.
  lines: [Str] = [
    "\u{feff}time,note,wind",
    "2027-01-07T06:00:00Z,3 °C,6",
    "",
    "2027-01-07T07:00:00Z,\"Gusty,",
    "then a storm 🌩\",\"7.5\"",
    "2027-01-07T09:00:00+01:00,,1.62e1",
  ]
  line_end = each("\n", "\r\n")
  var whole_lines = ""
  for at, text in lines {
    line = text + line_end
    for size in 1..line.size {
      forecast = concat([whole_lines.bytes, line.bytes[..size]])
      expect run_tool("forecast visit", forecast) == cut_short(at + 1)
    }

    whole_lines += line
  }

  // Once it's whole, its only mistake is the note's line break.
  expect run_tool("forecast visit", whole_lines) == runs_on("forecast", 4)
  expect run_tool("forecast visit", whole_lines.replace("Gusty,{line_end}", "Gusty, ")).stderr == ""
}

test "a cut is reported before any mistake in the header or the rows" with scenarios {
  (from, to) = each(("wind", "speed"), ("10.5", "calm"), ("10.5", "10,5"), ("T08", "T05"))
  forecast = forecast_file.replace(from, to).trim_end()
  expect run_tool("forecast visit", forecast) == cut_short(7)
}

test "a forecast may end with CR LF, and a visit needs no final line break" with scenarios {
  forecast = """
    time,wind
    2027-01-07T06:00:00Z,6
    2027-01-07T07:00:00Z,7
    2027-01-07T08:00:00Z,1
    2027-01-07T09:00:00Z,8

    """
  visit = "step,duration,wind_limit,pause_limit,max_pause\nlift,2h,8,,{each("", "\n", "\r\n")}"
  expected = """
    1 range of workable start times.

    Start any time from 2027-01-07T06:00:00Z to 2027-01-07T07:00:00Z.
    Sample timetable, with a tightest margin of 1:
      step  from                  to                    wind  limit  margin
      lift  2027-01-07T06:00:00Z  2027-01-07T08:00:00Z     7      8       1

    """
  expect run_tool("forecast visit", forecast.replace("\n", "\r\n"), visit)
    == CommandResult { stdout: expected }
}

test "an empty forecast is refused, as is one cut after a line break in quotes" with scenarios {
  (forecast, problem) = each(
    ("", "line 1: the header has no column called time"),
    ("time,wind,note\n2027-01-07T06:00:00Z,6,\"Gusty,\n", "line 2: a quote isn't closed"),
  )
  expect run_tool("forecast visit", forecast) == refusal("forecast: {problem}")
}

test "a whole file in another encoding is refused for that, and not as cut short" with scenarios {
  latin_1: [u8] = ['3', 0xb0, 'C', '\n']
  utf_16: [u8] = [0xff, 0xfe, 't', 0, '\r', 0, '\n', 0]
  file = each("forecast", "visit")
  expect run_tool("forecast visit", files: [(file, each(latin_1, utf_16))])
    == refusal("{file}: it isn't UTF-8 text")
}

test "a damaged file gets a report or a refusal" (in_visit: Bool, position: u16, new_byte: u8?)
    with scenarios {
  var bytes = copy (if in_visit { visit_file } else { forecast_file }).bytes
  at = Int(position) % bytes.size
  if new_byte is some(byte) { bytes[at] = byte } else { bytes.truncate(at) }
  result = run_tool("forecast visit", files: [(if in_visit { "visit" } else { "forecast" }, bytes)])
  expect result.exit_code <= 2
  expect (result.exit_code == 2) == result.stdout.is_empty()
}

test "a reader that goes away ends the tool with 141" with scenarios {
  files: [(Str, [u8])] = [("forecast", forecast_file), ("visit", visit_file)]
  scenarios.run(main, autostart: false, files: files, () => {
    process = start_command("forecast visit")
    process.close_output()
    expect process.wait_for_exit(1m) == 141
  })
}

test "a mistake in a roster is refused, with its file and line" with scenarios {
  (shifts, problem) = each(
    (
      "shift,from,to\nearly,2027-01-07T06:00:00Z,2027-01-07T12:00:00Z\n"
        + "late,2027-01-07T14:00:00Z,2027-01-07T15:00:00+01:00\n",
      "line 3: the shift's to isn't after its from",
    ),
    (
      "shift,from,to,lunch\nday,2027-01-07T06:00:00Z,2027-01-07T18:00:00Z,30m\n",
      "line 1: the column \"lunch\" isn't one of shift, from, to",
    ),
    ("shift,from,to\n,2027-01-07T06:00:00Z,2027-01-07T18:00:00Z", "line 2: the shift has no name"),
    ("shift,from,to\n", "line 1: no shifts follow the header"),
  )
  expect run_tool("forecast visit --shifts shifts", shifts: shifts) == refusal("shifts: {problem}")
}

test "mistakes in the forecast and the visit come before the roster's" with scenarios {
  roster = each("lost", "forecast")
  expect run_tool("--shifts lost forecast visit") == refusal("lost: no such file or folder")
  expect run_tool("--shifts {roster} forecast visit", visit: "step\n")
    == refusal("visit: line 1: the header has no column called duration")
  expect run_tool("--shifts {roster} forecast visit", "time", "step\n") == cut_short(1)
}

fn without_reasons(output: Str) -> Text {
  paragraphs = output.trim_end().split_text("\n\n").filter(text => {
    not text.starts_with("Step ") and text != "The forecast covers none of this shift."
  })

  paragraphs.join("\n\n")
}

test "a roster's report matches the slow model's" (seed: u64) with scenarios {
  var rng = random.new(~seed)
  for case in model.cases(seed) {
    shifts = List.filled_by(1 + rng.below(3), _ => model_text.draw_shift(edit rng))
    (result, suggesting) = run_both_ways("forecast visit --shifts shifts", case, shifts)
    expected = model_text.roster_report(case, shifts, suggests_later: false)
    expect single_spaced(without_reasons(result.stdout)) == expected
    expect result.exit_code == if expected.starts_with("Workable shifts: 0 ") { 1 } else { 0 }
    expect single_spaced(without_reasons(suggesting.stdout))
      == model_text.roster_report(case, shifts, suggests_later: true)
  }
}

test "--suggest-later takes no value" with scenarios {
  expect run_tool("--suggest-later forecast visit").exit_code == 0
  expect run_tool("forecast visit --suggest-later={each("15m", "true")}").exit_code == 2
}

fn runs_on(file: Str, line: Int) -> CommandResult {
  refusal("{file}: line {line}: a quote runs on past the end of its line")
}

test "ditto marks don't hide a row that's mistyped, or that follows a lone CR" with scenarios {
  rows = each(
    "2027-01-07T06:00:00Z,1,\"\n2027-01-07T06:30:00,30,\"\n",
    "2027-01-07T06:00:00Z,1,\"\r2027-01-07T06:30:00Z,30,\"\n",
  )
  forecast = "time,wind,note\n{rows}2027-01-07T07:00:00Z,1,\n"
  visit = "step,duration,wind_limit,pause_limit,max_pause\nlift,30m,8,,\n"
  expect run_tool("forecast visit", forecast, visit) == runs_on("forecast", 2)
}

test "stray quotes don't hide a step" with scenarios {
  forecast = """
    time,wind
    2027-01-07T06:00:00Z,10
    2027-01-07T07:00:00Z,10
    2027-01-07T08:00:00Z,10

    """
  visit = "step,duration,wind_limit,pause_limit,max_pause\n"
    + "climb,30m,12,,\n\",30m,8,,\rlower\",30m,12,,\n"
  expect run_tool("forecast visit", forecast, visit) == runs_on("visit", 3)
}

test "a line break in quotes is refused in every cell of every file" with scenarios {
  (file, contents) = each(
    ("forecast", "time,wind,note\n2027-01-07T06:00:00Z,1,calm\n2027-01-07T07:00:00Z,,\n"),
    ("visit", visit_file),
    ("shifts", day_shift),
  )
  line_break = each("\n", "\r", "\r\n")
  grid = Grid.of(contents)
  for (row, column, text) in grid.cells() {
    broken = grid.with_cell(row, column, "\"{text}{line_break}\"").text()
    expect run_tool("forecast visit --shifts shifts", files: [(file, broken)])
      == runs_on(file, row + 1)
  }
}

test "a row with a line break in quotes is still refused for its form first" with scenarios {
  (rest, problem) = each(
    ("\"a\nb\",c", csv.ErrorKind.wrong_cell_count),
    ("\"a\nb\",\"c", csv.ErrorKind.unclosed_quote),
    ("\"a\rb\"c", csv.ErrorKind.text_after_quote),
  )
  forecast = "time,wind,note\n2027-01-07T06:00:00Z,1,{rest}\n"
  result = run_tool("forecast visit", forecast)
  expect result.exit_code == 2 and result.stderr.ends_with(": {problem.message()}\n")
}

test "--shifts or --max-gap given twice is refused, even with the same value" with scenarios {
  (options, name) = each(
    ("--shifts a.csv --shifts b.csv", "--shifts"),
    ("--shifts a.csv --max-gap 2h --shifts=a.csv", "--shifts"),
    ("--max-gap 30m --max-gap 2h", "--max-gap"),
    ("--max-gap=1h --shifts a.csv --max-gap 1h", "--max-gap"),
  )
  forecast = "time,wind\n2027-01-07T06:00:00Z,5\n2027-01-07T07:00:00Z,5\n2027-01-07T08:00:00Z,20\n"
  visit = "step,duration,wind_limit,pause_limit,max_pause\nlift,1h,8,,\n"
  files: [(Str, [u8])] = [
    ("a.csv", "shift,from,to\nearly,2027-01-07T06:00:00Z,2027-01-07T07:00:00Z\n"),
    ("b.csv", "shift,from,to\nlate,2027-01-07T07:00:00Z,2027-01-07T08:00:00Z\n"),
  ]
  expect run_tool("forecast visit {options}", forecast, visit, files: files)
    == refusal("{name} was given twice (see --help)")
}

test "--suggest-later given twice is the same as once" with scenarios {
  expect run_tool("forecast visit --suggest-later --suggest-later")
    == run_tool("forecast visit --suggest-later")
}
