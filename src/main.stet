// weather-window FORECAST VISIT [--max-gap LENGTH] [--shifts FILE] [--suggest-later]
//
// Reads the files, searches, and prints the report.
must not panic

import cli
import csv
import io
import system
import ./input
import ./plan { Plan, RosterPlan }
import ./report
import ./sheet
import ./times { Seconds }

// Finds the times when every step of a turbine visit can be done within its wind limit.
data Options {
  forecast: cli.File,   // a CSV file with the columns time and wind
  visit: cli.File,      // a CSV file with step, duration, wind_limit, pause_limit and max_pause
  max_gap: Gap = 1h,    // samples that are further apart than this have unsafe time between them
  shifts: cli.File?,    // a CSV file with shift, from and to, to plan each shift on its own
  suggest_later: Bool,  // show the later start that saves a timetable's pauses, or why it's unsafe
}

type Gap = Duration where it >= 1s, "must be at least a second"

Options is cli.Cli {
  forecast as "FORECAST", visit as "VISIT", max_gap as "--max-gap LENGTH", shifts as "--shifts FILE"
}

data BadInput { message: Text }

fn read_file<T: Owned>(
  file: cli.File,
  parse: fn([u8]) -> T fails sheet.Mistake | sheet.NotUtf8 | csv.ParseError,
) -> T {
  contents = io.read(file.path()) catch e { fail BadInput { message: e.unquoted() } }
  parse(contents) catch e {
    (line, problem) = match e {
      sheet.Mistake(mistake) => (mistake.line, mistake.message)
      csv.ParseError(error) => (error.line, "{error.kind.message()}")
      sheet.NotUtf8(_) => fail BadInput { message: io.error(file.path(), :not_utf8).unquoted() }
    }

    fail BadInput { message: "{file.text()}: line {line}: {problem}" }
  }
}

// Returns whether there's a workable start.
fn run(options: Options) -> Bool {
  // Samples fall on whole seconds, so dropping a fraction of one can't change the answer.
  max_gap: Seconds = options.max_gap.seconds()
  (forecast, zone) = read_file(options.forecast, bytes => input.read_forecast(bytes, max_gap))
  visit = read_file(options.visit, bytes => input.read_visit(bytes))
  if options.shifts is some(file) {
    shifts = read_file(file, bytes => input.read_roster(bytes))
    roster = RosterPlan.of(forecast, visit, shifts)
    io.with_stdout(print => report.print_roster(roster, options.suggest_later, print))
    return roster.workable_count() > 0
  }

  plan = Plan.of(forecast, visit)
  io.with_stdout(print => report.print_plan(plan, zone, options.suggest_later, print))
  plan.is_workable()
}

fn main() -> u8 {
  options = cli.read<Options>("weather-window", reject_repeats: true) catch e {
    return cli.report(e)
  }

  is_workable = run(options) catch e {
    return match e {
      BadInput(bad) => io.report(2, "weather-window: {system.unquoted_line(bad.message)}")
      io.Error(error) => io.report(3, "weather-window: the report is incomplete: {error}")
    }
  }

  if is_workable { 0 } else { 1 }
}
