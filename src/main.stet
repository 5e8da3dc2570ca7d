// weather-window FORECAST VISIT [--max-gap LENGTH] [--shifts FILE] [--suggest-later]
//
// Reads the files, searches, and prints the report.
must not panic

import cli
import csv
import io
import system
import ./forecast { Forecast }
import ./input
import ./later
import ./notation { Zone }
import ./plan { Plan }
import ./report { Scope }
import ./roster { Roster }
import ./times { Seconds }
import ./timetable { Slot }
import ./visit { Visit }

// Finds the times when every step of a turbine visit can be done within its wind limit.
data Options {
  forecast: cli.File,   // a CSV file with the columns time and wind
  visit: cli.File,      // a CSV file with step, duration, wind_limit, pause_limit and max_pause
  max_gap: Gap = 1h,    // samples that are further apart than this have unsafe time between them
  shifts: cli.File?,    // a CSV file with shift, from and to, to plan each shift on its own
  suggest_later: Bool,  // show the later start that saves a timetable's pauses, or why it's unsafe
}

type Gap = Duration where it >= 1s, "must be at least a second"

Options is cli.Cli {
  forecast as "FORECAST", visit as "VISIT", max_gap as "--max-gap LENGTH", shifts as "--shifts FILE"
}

data BadInput { message: Text }

fn read_file<T: Owned>(
  file: cli.File,
  parse: fn([u8]) -> T fails input.Mistake | input.NotUtf8 | csv.ParseError,
) -> T {
  contents = io.read(file.path()) catch e { fail BadInput { message: e.unquoted() } }
  parse(contents) catch e {
    (line, problem) = match e {
      input.Mistake(mistake) => (mistake.line, mistake.message)
      csv.ParseError(error) => (error.line, "{error.kind.message()}")
      input.NotUtf8(_) => fail BadInput { message: io.error(file.path(), :not_utf8).unquoted() }
    }

    fail BadInput { message: "{file.text()}: line {line}: {problem}" }
  }
}

// What --suggest-later adds under a timetable.
fn suggestion(zone: Zone, forecast: Forecast, visit: Visit, slots: [Slot]) -> Text {
  proved require timetable.is_timetable(forecast, visit, slots)

  advice = later.advise(forecast, visit, slots) else return ""
  report.advice_text(zone, visit, advice)
}

// `forecast` is the one that the plan was made from, with its shift if it has one.
fn print_plan(
  zone: Zone,
  forecast: Forecast,
  visit: Visit,
  plan: Plan,
  suggests_later: Bool,
  print: fn([u8]) fails io.Error,
) {
  match plan {
    :workable(openings) => {
      print(report.heading(openings.size))
      for opening in openings {
        print(report.opening_text(zone, visit, opening))
        if suggests_later { print(suggestion(zone, forecast, visit, opening.timetable)) }
      }
    }
    :blocked(blocker) => {
      scope: Scope = if forecast.shift is none { :forecast } else { :shift }
      print(report.blocker_text(zone, scope, visit, blocker))
    }
  }
}

// Returns whether any shift has a workable start.
fn report_shifts(forecast: Forecast, visit: Visit, shifts: Roster, suggests_later: Bool) -> Bool {
  proved require forecast.shift is none

  plans = plan.for_shifts(forecast, visit, shifts)
  workable_count = plans.count(planned => planned.plan is :workable(_))
  io.with_stdout(print => {
    print(report.roster_heading(workable_count, shifts.size))
    for at, shift in shifts {
      zone = Zone.fixed(shift.from_offset)
      print(report.shift_heading(zone, shift))
      print_plan(zone, forecast.during(shift.hours), visit, plans[at].plan, suggests_later, print)
      if plans[at].overtime is some(overtime) {
        print(report.overtime_text(zone, visit, overtime))

        // Overtime runs past the shift, so its later start is judged by the whole forecast.
        if suggests_later { print(suggestion(zone, forecast, visit, overtime.timetable)) }
      }
    }
  })

  workable_count > 0
}

// Returns whether there's a workable start.
fn run(options: Options) -> Bool {
  // Samples fall on whole seconds, so dropping a fraction of one can't change the answer.
  max_gap: Seconds = options.max_gap.seconds()
  (forecast, zone) = read_file(options.forecast, bytes => input.read_forecast(bytes, max_gap))
  visit = read_file(options.visit, bytes => input.read_visit(bytes))
  if options.shifts is some(file) {
    shifts = read_file(file, bytes => input.read_roster(bytes))
    return report_shifts(forecast, visit, shifts, options.suggest_later)
  }

  plan = Plan.of(forecast, visit)
  io.with_stdout(print => print_plan(zone, forecast, visit, plan, options.suggest_later, print))
  plan is :workable(_)
}

fn main() -> u8 {
  options = cli.read<Options>("weather-window", reject_repeats: true) catch e {
    return cli.report(e)
  }

  is_workable = run(options) catch e {
    return match e {
      BadInput(bad) => io.report(2, "weather-window: {system.unquoted_line(bad.message)}")
      io.Error(error) => io.report(3, "weather-window: the report is incomplete: {error}")
    }
  }

  if is_workable { 0 } else { 1 }
}
