// The way to run the real main on a simulated machine, and the tests of its options and its exit.
// The command's other tests are in command/, with a file for each subject.
import server/scenarios { CommandResult, run_command, start_command }

with scenarios

pub const forecast_file: Str = """
  time,wind
  2027-01-07T06:00:00+01:00,11
  2027-01-07T07:00:00+01:00,10.5
  2027-01-07T08:00:00+01:00,13.5
  2027-01-07T09:00:00+01:00,7.5
  2027-01-07T10:00:00+01:00,7.75
  2027-01-07T11:00:00+01:00,9

  """

pub const visit_file: Str = """
  step,duration,wind_limit,pause_limit,max_pause
  climb,45m,12,15,2h10m
  lift,1h,8,,
  """

pub const day_shift: Str = "shift,from,to\nday,2027-01-07T05:00:00Z,2027-01-07T09:00:00Z\n"

// The files that README.md's examples use.
pub const example_forecast: Str = embed "../example/forecast.csv"
pub const example_visit: Str = embed "../example/visit.csv"
pub const example_long_visit: Str = embed "../example/long-visit.csv"
pub const example_shifts: Str = embed "../example/shifts.csv"

// Runs the command once, on a new machine that has files called forecast, visit and shifts. Each of
// `files` is a name and its contents, which may replace one of those.
pub fn run_tool(
  arguments: Str,
  forecast: [u8] = forecast_file,
  visit: [u8] = visit_file,
  shifts: [u8] = day_shift,
  files: [(Str, [u8])] = [],
) -> CommandResult {
  usual: [(Str, [u8])] = [("forecast", forecast), ("visit", visit), ("shifts", shifts)]
  var result = CommandResult {}
  scenarios.run(main, autostart: false, files: usual + files, () => result = run_command(arguments))
  result
}

pub fn refusal(message: Str) -> CommandResult {
  CommandResult { exit_code: 2, stderr: "weather-window: {message}\n" }
}

test "--suggest-later takes no value" {
  expect run_tool("--suggest-later forecast visit").exit_code == 0
  expect run_tool("forecast visit --suggest-later={each("15m", "true")}").exit_code == 2
}

test "--shifts or --max-gap given twice is refused, even with the same value" {
  (options, name) = each(
    ("--shifts a.csv --shifts b.csv", "--shifts"),
    ("--shifts a.csv --max-gap 2h --shifts=a.csv", "--shifts"),
    ("--max-gap 30m --max-gap 2h", "--max-gap"),
    ("--max-gap=1h --shifts a.csv --max-gap 1h", "--max-gap"),
  )
  forecast = "time,wind\n2027-01-07T06:00:00Z,5\n2027-01-07T07:00:00Z,5\n2027-01-07T08:00:00Z,20\n"
  visit = "step,duration,wind_limit,pause_limit,max_pause\nlift,1h,8,,\n"
  files: [(Str, [u8])] = [
    ("a.csv", "shift,from,to\nearly,2027-01-07T06:00:00Z,2027-01-07T07:00:00Z\n"),
    ("b.csv", "shift,from,to\nlate,2027-01-07T07:00:00Z,2027-01-07T08:00:00Z\n"),
  ]
  expect run_tool("forecast visit {options}", forecast, visit, files: files)
    == refusal("{name} was given twice (see --help)")
}

test "--suggest-later given twice is the same as once" {
  expect run_tool("forecast visit --suggest-later --suggest-later")
    == run_tool("forecast visit --suggest-later")
}

test "a reader that goes away ends the tool with 141" {
  files: [(Str, [u8])] = [("forecast", forecast_file), ("visit", visit_file)]
  scenarios.run(main, autostart: false, files: files, () => {
    process = start_command("forecast visit")
    process.close_output()
    expect process.wait_for_exit(1m) == 141
  })
}
