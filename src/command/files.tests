// Files that are read, and files that are refused. Stray quotes are in quotes.tests.
import server/scenarios { CommandResult }
import ../main { forecast_file, refusal, run_tool, visit_file }
import ./quotes { runs_on }

with scenarios

// Files that are read

test "a forecast that a script wrote with exponents is read" {
  forecast = """
    time,wind
    2027-01-07T06:00:00Z,1e-05
    2027-01-07T07:00:00Z,7.099999999999999645e+00

    """
  visit = "step,duration,wind_limit\nlift,1h,8\n"
  result = run_tool("forecast visit", forecast, visit)
  expect result.stderr == ""
  expect result.stdout.contains("with a tightest margin of 0.9:")
}

test "a spreadsheet's files are read, and long readings are rounded up" {
  forecast = "\u{feff}Gust, TIME ,Wind\r\n"
    + "30,2027-01-07T06:00:00Z,7.9991\r\n"
    + "30,2027-01-07T07:00:00Z, 6.5e0\r\n"
    + "30,2027-01-07T08:00:00Z,N/A\r\n"
    + "30,2027-01-07T09:00:00Z,7.2501\r\n"
    + "30,2027-01-07T10:00:00Z,5\r\n"
    + "30,2027-01-07T11:00:00Z,8.0001\r\n"
  visit = "wind_limit,step,duration\n8,\"lift, slowly\",0.75h"
  expected = """
    2 ranges of workable start times.

    Start any time from 2027-01-07T06:00:00Z to 2027-01-07T06:15:00Z.
    Sample timetable, with a tightest margin of 0:
      step          from                  to                    wind  limit  margin
      lift, slowly  2027-01-07T06:00:00Z  2027-01-07T06:45:00Z     8      8       0

    Start any time from 2027-01-07T09:00:00Z to 2027-01-07T09:15:00Z.
    Sample timetable, with a tightest margin of 0.749:
      step          from                  to                     wind  limit  margin
      lift, slowly  2027-01-07T09:00:00Z  2027-01-07T09:45:00Z  7.251      8   0.749

    """
  expect run_tool("forecast visit", forecast, visit) == CommandResult { stdout: expected }
}

test "a forecast may end with CR LF, and a visit needs no final line break" {
  forecast = """
    time,wind
    2027-01-07T06:00:00Z,6
    2027-01-07T07:00:00Z,7
    2027-01-07T08:00:00Z,1
    2027-01-07T09:00:00Z,8

    """
  visit = "step,duration,wind_limit,pause_limit,max_pause\nlift,2h,8,,{each("", "\n", "\r\n")}"
  expected = """
    1 range of workable start times.

    Start any time from 2027-01-07T06:00:00Z to 2027-01-07T07:00:00Z.
    Sample timetable, with a tightest margin of 1:
      step  from                  to                    wind  limit  margin
      lift  2027-01-07T06:00:00Z  2027-01-07T08:00:00Z     7      8       1

    """
  expect run_tool("forecast visit", forecast.replace("\n", "\r\n"), visit)
    == CommandResult { stdout: expected }
}

// Forecasts that are cut short

fn cut_short(line: Int) -> CommandResult {
  refusal(
    "forecast: line {line}: the file doesn't end with a line break, "
      + "so it may have been cut short; if it's whole, add one"
  )
}

test "a download that stopped in its last row is refused as cut short" {
  // The whole row was 2027-01-07T08:00:00Z,16.2.
  last_row = each("2027-01-07T08:00:00Z,1", "2027-01")
  forecast = "time,wind\n2027-01-07T06:00:00Z,6\n2027-01-07T07:00:00Z,7\n{last_row}"
  visit = "step,duration,wind_limit,pause_limit,max_pause\nlift,2h,8,,\n"
  expect run_tool("forecast visit", forecast, visit) == cut_short(4)
}

test "a forecast that's cut at any byte inside a line is refused as cut short" {
  // A cut may also fall inside a character, inside quotes, or between a CR and its LF.
  lines: [Str] = [
    "\u{feff}time,note,wind",
    "2027-01-07T06:00:00Z,3 °C,6",
    "",
    "2027-01-07T07:00:00Z,\"Gusty,",
    "then a storm 🌩\",\"7.5\"",
    "2027-01-07T09:00:00+01:00,,1.62e1",
  ]
  line_end = each("\n", "\r\n")
  var whole_lines = ""
  for at, text in lines {
    line = text + line_end
    for size in 1..line.size {
      forecast = concat([whole_lines.bytes, line.bytes[..size]])
      expect run_tool("forecast visit", forecast) == cut_short(at + 1)
    }

    whole_lines += line
  }

  // Once it's whole, its only mistake is the note's line break.
  expect run_tool("forecast visit", whole_lines) == runs_on("forecast", 4)
  expect run_tool("forecast visit", whole_lines.replace("Gusty,{line_end}", "Gusty, ")).stderr == ""
}

test "a cut is reported before any mistake in the header or the rows" {
  (from, to) = each(("wind", "speed"), ("10.5", "calm"), ("10.5", "10,5"), ("T08", "T05"))
  forecast = forecast_file.replace(from, to).trim_end()
  expect run_tool("forecast visit", forecast) == cut_short(7)
}

test "an empty forecast is refused, as is one cut after a line break in quotes" {
  (forecast, problem) = each(
    ("", "line 1: the header has no column called time"),
    ("time,wind,note\n2027-01-07T06:00:00Z,6,\"Gusty,\n", "line 2: a quote isn't closed"),
  )
  expect run_tool("forecast visit", forecast) == refusal("forecast: {problem}")
}

test "a whole file in another encoding is refused for that, and not as cut short" {
  latin_1: [u8] = ['3', 0xb0, 'C', '\n']
  utf_16: [u8] = [0xff, 0xfe, 't', 0, '\r', 0, '\n', 0]
  file = each("forecast", "visit")
  expect run_tool("forecast visit", files: [(file, each(latin_1, utf_16))])
    == refusal("{file}: it isn't UTF-8 text")
}

// Other mistakes

test "bad input is refused, with its file and line" {
  expect run_tool("forecast lost") == refusal("lost: no such file or folder")
  expect run_tool("visit forecast", visit: "{visit_file}\n")
    == refusal("visit: line 1: the header has no column called time")
  expect run_tool("forecast visit --max-gap 0s")
    == refusal("--max-gap: must be at least a second (see --help)")

  visit = visit_file.replace("45m", "45")
  expect run_tool("forecast visit", visit: visit) == refusal(
    "visit: line 2: duration is \"45\", but must be "
      + "a positive length of time in whole seconds, such as 45m or 1h30m"
  )

  expect run_tool("forecast visit", forecast_file.replace("10.5", "10,5"), visit).stderr
    .starts_with("weather-window: forecast: line 3: ")
}

test "a max_pause with no pause_limit is refused" {
  forecast = """
    time,wind
    2027-01-07T06:00:00Z,5
    2027-01-07T07:00:00Z,5
    2027-01-07T08:00:00Z,5

    """
  visit = """
    step,duration,wind_limit,pause_limit,max_pause
    climb,30m,12,,2h
    lift,1h,8,,
    """
  expect run_tool("forecast visit", forecast, visit)
    == refusal("visit: line 2: a pause needs a wind limit, in pause_limit")
}

test "a time is refused if its offset makes it a repeat" {
  forecast = """
    time,wind
    2027-01-07T06:00:00Z,5
    2027-01-07T07:00:00Z,5
    2027-01-07T08:00:00+01:00,5

    """
  visit = """
    step,duration,wind_limit,pause_limit,max_pause
    lift,1h,8,,
    """
  expect run_tool("forecast visit", forecast, visit)
    == refusal("forecast: line 4: this time isn't later than the one before it")
}

test "a mistake in a roster is refused, with its file and line" {
  (shifts, problem) = each(
    (
      "shift,from,to\nearly,2027-01-07T06:00:00Z,2027-01-07T12:00:00Z\n"
        + "late,2027-01-07T14:00:00Z,2027-01-07T15:00:00+01:00\n",
      "line 3: the shift's to isn't after its from",
    ),
    (
      "shift,from,to,lunch\nday,2027-01-07T06:00:00Z,2027-01-07T18:00:00Z,30m\n",
      "line 1: the column \"lunch\" isn't one of shift, from, to",
    ),
    ("shift,from,to\n,2027-01-07T06:00:00Z,2027-01-07T18:00:00Z", "line 2: the shift has no name"),
    ("shift,from,to\n", "line 1: no shifts follow the header"),
  )
  expect run_tool("forecast visit --shifts shifts", shifts: shifts) == refusal("shifts: {problem}")
}

test "mistakes in the forecast and the visit come before the roster's" {
  roster = each("lost", "forecast")
  expect run_tool("--shifts lost forecast visit") == refusal("lost: no such file or folder")
  expect run_tool("--shifts {roster} forecast visit", visit: "step\n")
    == refusal("visit: line 1: the header has no column called duration")
  expect run_tool("--shifts {roster} forecast visit", "time", "step\n") == cut_short(1)
}

test "a damaged file gets a report or a refusal" (in_visit: Bool, position: u16, new_byte: u8?) {
  var bytes = copy (if in_visit { visit_file } else { forecast_file }).bytes
  at = Int(position) % bytes.size
  if new_byte is some(byte) { bytes[at] = byte } else { bytes.truncate(at) }
  result = run_tool("forecast visit", files: [(if in_visit { "visit" } else { "forecast" }, bytes)])
  expect result.exit_code <= 2
  expect (result.exit_code == 2) == result.stdout.is_empty()
}
