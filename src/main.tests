// These tests run the real main on a simulated machine.
import random
import server/scenarios { CommandResult, run_command, start_command }
import ./model
import ./model_text

pub const forecast_file: Str = """
  time,wind
  2027-01-07T06:00:00+01:00,11
  2027-01-07T07:00:00+01:00,10.5
  2027-01-07T08:00:00+01:00,13.5
  2027-01-07T09:00:00+01:00,7.5
  2027-01-07T10:00:00+01:00,7.75
  2027-01-07T11:00:00+01:00,9

  """

pub const visit_file: Str = """
  step,duration,wind_limit,pause_limit,max_pause
  climb,45m,12,15,2h10m
  lift,1h,8,,
  """

pub const day_shift: Str = "shift,from,to\nday,2027-01-07T05:00:00Z,2027-01-07T09:00:00Z\n"

// The files that README.md's examples use.
pub const example_forecast: Str = embed "../example/forecast.csv"
pub const example_visit: Str = embed "../example/visit.csv"
pub const example_long_visit: Str = embed "../example/long-visit.csv"
pub const example_shifts: Str = embed "../example/shifts.csv"

// Runs the command once, on a new machine that has files called forecast, visit and shifts. Each of
// `files` is a name and its contents, which may replace one of those.
pub fn run_tool(
  arguments: Str,
  forecast: [u8] = forecast_file,
  visit: [u8] = visit_file,
  shifts: [u8] = day_shift,
  files: [(Str, [u8])] = [],
) -> CommandResult {
  usual: [(Str, [u8])] = [("forecast", forecast), ("visit", visit), ("shifts", shifts)]
  var result = CommandResult {}
  scenarios.run(main, autostart: false, files: usual + files, () => result = run_command(arguments))
  result
}

pub fn refusal(message: Str) -> CommandResult {
  CommandResult { exit_code: 2, stderr: "weather-window: {message}\n" }
}

fn single_spaced(text: Str) -> Text {
  text.lines().map(line => "{line.words().list().join(" ")}\n").join("")
}

// Runs a case without --suggest-later and then with it, and expects that to only add lines.
fn run_both_ways(
  command: Str,
  case: model.Case,
  shifts: [model_text.Shift] = [],
) -> (CommandResult, CommandResult) {
  forecast = model_text.forecast_file(case)
  visit = model_text.visit_file(case)
  roster = model_text.roster_file(shifts)
  arguments = "{command} --max-gap {case.forecast.max_gap}s"
  plain = run_tool(arguments, forecast, visit, roster)
  suggesting = run_tool("{arguments} --suggest-later", forecast, visit, roster)
  rest = suggesting.stdout.split('\n').filter(line => {
    not line.starts_with("To finish at ") and not line.starts_with("Don't start ")
  })

  expect CommandResult { ..suggesting, stdout: rest.join("\n") } == plain
  (plain, suggesting)
}

test "the whole report matches the slow model's" (seed: u64) with scenarios {
  for case in model.cases(seed) {
    (result, suggesting) = run_both_ways("forecast visit", case)
    if model_text.report(case, suggests_later: false) is some(expected) {
      expect result.exit_code == 0
      expect single_spaced(result.stdout) == expected
      expect single_spaced(suggesting.stdout) == model_text.report(case, suggests_later: true)
    } else {
      expect result.exit_code == 1
      expect result.stdout.starts_with("No workable start times.\n")
      expect result.stdout.contains(", is blocked.") == (case.forecast.samples.size >= 2)
    }
  }
}

test "a reader that goes away ends the tool with 141" with scenarios {
  files: [(Str, [u8])] = [("forecast", forecast_file), ("visit", visit_file)]
  scenarios.run(main, autostart: false, files: files, () => {
    process = start_command("forecast visit")
    process.close_output()
    expect process.wait_for_exit(1m) == 141
  })
}

fn without_reasons(output: Str) -> Text {
  paragraphs = output.trim_end().split_text("\n\n").filter(text => {
    not text.starts_with("Step ") and text != "The forecast covers none of this shift."
  })

  paragraphs.join("\n\n")
}

test "a roster's report matches the slow model's" (seed: u64) with scenarios {
  var rng = random.new(~seed)
  for case in model.cases(seed) {
    shifts = List.filled_by(1 + rng.below(3), _ => model_text.draw_shift(edit rng))
    (result, suggesting) = run_both_ways("forecast visit --shifts shifts", case, shifts)
    expected = model_text.roster_report(case, shifts, suggests_later: false)
    expect single_spaced(without_reasons(result.stdout)) == expected
    expect result.exit_code == if expected.starts_with("Workable shifts: 0 ") { 1 } else { 0 }
    expect single_spaced(without_reasons(suggesting.stdout))
      == model_text.roster_report(case, shifts, suggests_later: true)
  }
}

test "--suggest-later takes no value" with scenarios {
  expect run_tool("--suggest-later forecast visit").exit_code == 0
  expect run_tool("forecast visit --suggest-later={each("15m", "true")}").exit_code == 2
}

test "--shifts or --max-gap given twice is refused, even with the same value" with scenarios {
  (options, name) = each(
    ("--shifts a.csv --shifts b.csv", "--shifts"),
    ("--shifts a.csv --max-gap 2h --shifts=a.csv", "--shifts"),
    ("--max-gap 30m --max-gap 2h", "--max-gap"),
    ("--max-gap=1h --shifts a.csv --max-gap 1h", "--max-gap"),
  )
  forecast = "time,wind\n2027-01-07T06:00:00Z,5\n2027-01-07T07:00:00Z,5\n2027-01-07T08:00:00Z,20\n"
  visit = "step,duration,wind_limit,pause_limit,max_pause\nlift,1h,8,,\n"
  files: [(Str, [u8])] = [
    ("a.csv", "shift,from,to\nearly,2027-01-07T06:00:00Z,2027-01-07T07:00:00Z\n"),
    ("b.csv", "shift,from,to\nlate,2027-01-07T07:00:00Z,2027-01-07T08:00:00Z\n"),
  ]
  expect run_tool("forecast visit {options}", forecast, visit, files: files)
    == refusal("{name} was given twice (see --help)")
}

test "--suggest-later given twice is the same as once" with scenarios {
  expect run_tool("forecast visit --suggest-later --suggest-later")
    == run_tool("forecast visit --suggest-later")
}
