// The ranges of workable starts, and their timetables.
import server/scenarios { CommandResult }
import ../main { forecast_file, run_tool, visit_file }

with scenarios

test "a range that's between samples, and only works by pausing" {
  expected = """
    1 range of workable start times.

    Start any time from 2027-01-07T06:05:00+01:00 to 2027-01-07T06:15:00+01:00.
    Sample timetable, with a tightest margin of 0.25:
      step     from                       to                         wind  limit  margin
      climb    2027-01-07T06:05:00+01:00  2027-01-07T06:50:00+01:00    11     12       1
      (pause)  2027-01-07T06:50:00+01:00  2027-01-07T09:00:00+01:00  13.5     15     1.5
      lift     2027-01-07T09:00:00+01:00  2027-01-07T10:00:00+01:00  7.75      8    0.25
    Don't slide this timetable past a start of 2027-01-07T06:05:00+01:00. A later start may need different pauses.

    """
  expect run_tool("forecast visit") == CommandResult { stdout: expected }
}

test "several ranges are printed in order, each with its own timetable" {
  // The clocks go forward during the second range's lift.
  forecast = """
    time,wind
    2027-03-27T20:00:00+01:00,7
    2027-03-27T21:00:00+01:00,6
    2027-03-27T22:00:00+01:00,5
    2027-03-27T23:00:00+01:00,16
    2027-03-28T00:00:00+01:00,11.9
    2027-03-28T01:00:00+01:00,9
    2027-03-28T01:30:00+01:00,7
    2027-03-28T03:30:00+02:00,7.5
    2027-03-28T04:00:00+02:00,
    2027-03-28T05:00:00+02:00,3
    2027-03-28T06:00:00+02:00,4
    2027-03-28T06:45:00+02:00,8

    """
  expected = """
    3 ranges of workable start times.

    Start any time from 2027-03-27T20:00:00+01:00 to 2027-03-27T20:15:00+01:00.
    Sample timetable, with a tightest margin of 1:
      step   from                       to                         wind  limit  margin
      climb  2027-03-27T20:00:00+01:00  2027-03-27T20:45:00+01:00     7     12       5
      lift   2027-03-27T20:45:00+01:00  2027-03-27T21:45:00+01:00     7      8       1

    Start any time from 2027-03-28T00:00:00+01:00 to 2027-03-28T00:45:00+01:00.
    Sample timetable, with a tightest margin of 0.1:
      step     from                       to                         wind  limit  margin
      climb    2027-03-28T00:00:00+01:00  2027-03-28T00:45:00+01:00  11.9     12     0.1
      (pause)  2027-03-28T00:45:00+01:00  2027-03-28T01:30:00+01:00  11.9     15     3.1
      lift     2027-03-28T01:30:00+01:00  2027-03-28T03:30:00+02:00   7.5      8     0.5
    Don't slide this timetable past a start of 2027-03-28T00:00:00+01:00. A later start may need different pauses.

    Start at exactly 2027-03-28T05:00:00+02:00.
    Sample timetable, with a tightest margin of 0:
      step   from                       to                         wind  limit  margin
      climb  2027-03-28T05:00:00+02:00  2027-03-28T05:45:00+02:00     4     12       8
      lift   2027-03-28T05:45:00+02:00  2027-03-28T06:45:00+02:00     8      8       0

    """
  expect run_tool("forecast visit", forecast) == CommandResult { stdout: expected }
}

test "a range may be a single instant" {
  visit = visit_file.replace("2h10m", "2h")
  expect run_tool("forecast visit", visit: visit).stdout
    .contains("at exactly 2027-01-07T06:15:00+01:00.")
}

test "a gap may be as long as --max-gap, which is an hour unless it's given" {
  expect run_tool("forecast visit --max-gap 59m59s").exit_code == 1
  forecast = forecast_file.replace("T10:00:00", "T10:00:01")
  expect run_tool("forecast visit", forecast).exit_code == 1
  expect run_tool("forecast visit --max-gap 1h0.9s", forecast).exit_code == 1
  expect run_tool("forecast visit --max-gap 1h1s", forecast).exit_code == 0
}

test "the earliest and latest times work with huge limits and lengths" {
  most = "9223372036854775.807"
  header = "step,duration,wind_limit,pause_limit,max_pause"
  command = "forecast visit --max-gap 36000y"
  forecast = "time,wind\n0000-01-01T00:00:00Z,0\n9999-12-31T23:59:59Z,0\n"
  visit = "{header}\nup,1s,{most},{most},36000y\ndown,1s,{most},,\n"
  expect run_tool(command, forecast, visit).stdout.contains(
    "from 0000-01-01T00:00:00Z to 9999-12-31T23:59:57Z.\n"
      + "Sample timetable, with a tightest margin of {most}:"
  )

  expect run_tool(command, forecast, "{header}\nup,36000y,1,,\n").stdout
    .contains("ended by the end of the forecast at 9999-12-31T23:59:59Z.")
}

test "a step's name can't add a line to the report, or control the terminal" {
  visit = "step,duration,wind_limit\n\"a\u{b}b\u{1b}c\",{each("1h", "9h")},20\n"
  expect run_tool("forecast visit", visit: visit).stdout.contains("a\u{fffd}b\u{fffd}c")
}
