// The slow model's cases as files, and the report that they should get. It shares no code with the
// program's reading or printing.
import random
import ./forecast { Forecast, Speed }
import ./model { Activity, Case }
import ./times { Hours, Span }

// Each clock's offset, and the minute of the day that it shows at time 0.
table WallClock | offset: Str | minute: Int {
  home          | "-03:30"    | 361
  summer        | "-02:30"    | 421
  winter        | "-04:30"    | 301
  half_hour     | "-03:00"    | 391
  mirrored      | "+03:30"    | 781
  utc           | "Z"         | 571
}

fn time_text(half: Int, clock: WallClock = :home) -> Text {
  expect half % 2 == 0
  second = 60 * clock.minute + half / 2
  parts = [second / 3600, second / 60 % 60, second % 60].map(part => part.zero_pad(2))
  "2027-01-07T{parts.join(":")}{clock.offset}"
}

// Every shift begins on the home clock, and may end on another.
pub type Shift { hours: Hours, end_clock: WallClock }

pub fn draw_shift(edit rng: random.Rng) -> Shift {
  other = WallClock.all[rng.below(WallClock.all.size)]
  Shift {
    hours: model.draw_hours(edit rng),
    end_clock: if rng.below(2) == 0 { :home } else { other },
  }
}

fn Shift.end_text(self) -> Text { time_text(2 * @hours.to, @end_clock) }

fn length_text(halves: Int) -> Text {
  expect halves % 2 == 0
  seconds = halves / 2
  (if seconds >= 60 { "{seconds / 60}m" } else { "" })
    + if seconds % 60 > 0 { "{seconds % 60}s" } else { "" }
}

fn speed_text(speed: Speed?) -> Text {
  speed.map(known => known.text().without_trailing_zeros()) else ""
}

pub fn forecast_file(case: Case) -> Text {
  "time,wind\n"
    + case.forecast.samples
      .map(sample => "{time_text(2 * sample.time)},{speed_text(sample.wind)}\n")
      .join("")
}

pub fn visit_file(case: Case) -> Text {
  var text = "step,duration,wind_limit,pause_limit,max_pause\n"
  for at, step in case.visit {
    longest = step.pause?.longest.map(length => "{length}s") else ""
    text += "job{at},{step.duration}s,{speed_text(step.limit)},"
    text += "{speed_text(step.pause?.limit)},{longest}\n"
  }

  text
}

pub fn roster_file(shifts: [Shift]) -> Text {
  "shift,from,to\n"
    + shifts.map(shift => "crew,{time_text(2 * shift.hours.from)},{shift.end_text()}\n").join("")
}

fn highest_wind(forecast: Forecast, from: Int, to: Int) -> Speed {
  winds = List.filled_by(to - from, i => {
    model.wind_in(forecast, from + i) else panic("the wind is known all through a timetable")
  })

  winds.max() else panic("no step or pause is empty")
}

fn row(forecast: Forecast, name: Str, activity: Activity) -> (Text, Speed) {
  Activity { from, to, limit } = activity
  wind = highest_wind(forecast, from, to)
  speeds = [wind, limit, limit - wind].map(speed => speed_text(speed)).join(" ")
  ("{name} {time_text(from)} {time_text(to)} {speeds}\n", limit - wind)
}

// Says why the visit can't be done from `start` with no pauses.
fn objection(case: Case, start: Int) -> Text {
  var from = start
  for at, step in case.visit {
    to = from + 2 * step.duration
    if not model.is_within(case.forecast, from, to, step.limit) {
      wind = speed_text(highest_wind(case.forecast, from, to))
      return "job{at} would meet wind of up to {wind}, with a limit of {speed_text(step.limit)}"
    }

    from = to
  }

  panic("an unsafe start has an unsafe step")
}

// Every timetable that pauses gets a safe later start, or a reason against it. `paused` is the
// total of the pauses in the one that begins at `start`.
fn suggestion(case: Case, start: Int, paused: Int) -> Text {
  if paused == 0 { return "" }

  delay = length_text(paused)
  later = start + paused
  if model.works_unpaused(case.forecast, case.visit, later) {
    "To finish at the same time with no pauses, start {delay} later, at {time_text(later)}.\n"
  } else {
    "Don't start {delay} later with no pauses: {objection(case, later)}.\n"
  }
}

// Each step begins as soon as it can, if the later ones are to follow.
fn timetable(
  case: Case,
  kind: Str,
  first_start: Int,
  last_start: Int,
  suggests_later: Bool,
) -> Text {
  var plan = List<(Text, Activity)>(), start = first_start
  for at, step in case.visit {
    end = start + 2 * step.duration
    plan.push(("job{at}", Activity { from: start, to: end, limit: step.limit }))
    if at == case.visit.size - 1 { break }

    start = model.workable_halves(case.forecast, case.visit[at + 1..])
        .first_where(next => model.may_follow(case.forecast, step, end, next))
      else panic("the start was workable")
    if start > end and step.pause is some(pause) {
      plan.push(("(pause)", Activity { from: end, to: start, limit: pause.limit }))
    }
  }

  rows = plan.map(((name, activity)) => row(case.forecast, name, activity))
  stop = model.last_slid_start(case.forecast, plan.map(line => line.1))
  warning = "Don't slide this timetable past a start of {time_text(stop)}. "
    + "A later start may need different pauses.\n"
  paused = plan.filter(line => line.0 == "(pause)").sum(line => line.1.to - line.1.from)
  "{kind} timetable, with a tightest margin of {speed_text(rows.map(line => line.1).min())}:\n"
    + "step from to wind limit margin\n"
    + rows.map(line => line.0).join("")
    + (if stop < last_start { warning } else { "" })
    + if suggests_later { suggestion(case, first_start, paused) } else { "" }
}

// The report with single spaces between its words, or none if no start is workable.
pub fn report(case: Case, suggests_later: Bool) -> Text? {
  starts = model.workable_halves(case.forecast, case.visit)
  if starts.is_empty() { return none }

  firsts = starts.filter(start => not starts.has(start - 1))
  lasts = starts.filter(start => not starts.has(start + 1))
  var text = "{firsts.size.with_noun("range", "ranges")} of workable start times.\n"
  for at, first in firsts {
    text += if first == lasts[at] {
      "\nStart at exactly {time_text(first)}.\n"
    } else {
      "\nStart any time from {time_text(first)} to {time_text(lasts[at])}.\n"
    }

    text += timetable(case, "Sample", first, lasts[at], suggests_later)
  }

  text
}

// It tries every timetable that begins in the shift, for the one that ends first. Every quote comes
// with the timetable that its start alone would get with no roster.
fn overtime(case: Case, shift: Hours, suggests_later: Bool) -> Text? {
  start = try model.workable_halves(case.forecast, case.visit)
    .first_where(half => 2 * shift.from <= half < 2 * shift.to)
  endless = case.forecast.during(Span { from: shift.from, to: 999 })
  finish = try model.end_halves(endless, case.visit).min()
  length = length_text(finish - 2 * shift.to)
  "\nWith {length} of overtime, the crew could start at {time_text(start)} "
    + "and finish at {time_text(finish)}.\n"
    + timetable(case, "Overtime", start, start, suggests_later)
}

// The report for a roster, without the reasons that a shift is blocked.
pub fn roster_report(case: Case, shifts: [Shift], suggests_later: Bool) -> Text {
  var text = "", workable_count = 0
  for shift in shifts {
    hours = shift.hours
    text += "\n== crew, from {time_text(2 * hours.from)} to {time_text(2 * hours.to)} ==\n"
    if shift.end_clock != :home {
      text += "The clocks may change in this shift, which ends at {shift.end_text()}. "
      text += "Its other times are on the clock that it begins with.\n"
    }

    if report(Case { ..case, forecast: case.forecast.during(hours) }, suggests_later)
        is some(part) {
      workable_count += 1
      text += part
    } else {
      text += "No workable start times.\n{overtime(case, hours, suggests_later) else ""}"
    }
  }

  "Workable shifts: {workable_count} of {shifts.size}.\n{text}"
}
