// Lays out the report, and puts a plan into words.
import io
import printf
import unicode
import ./blockers { Blocker, Misfit, Mismatch, NearMiss, Obstacle }
import ./forecast { Forecast }
import ./later
import ./notation { Zone, duration_text, speed_text }
import ./openings { Opening }
import ./overtime { Overtime }
import ./plan { Plan, RosterPlan }
import ./roster { Shift }
import ./times { Span }
import ./timetable { Period, Slot }
import ./visit { Step, Visit }

// The time that was searched.
type Scope = forecast | shift

pub fn print_plan(plan: Plan, zone: Zone, suggests_later: Bool, print: fn([u8]) fails io.Error) {
  match plan.outcome {
    :workable(openings) => {
      print(heading(openings.size))
      for opening in openings {
        print(opening_text(zone, plan.visit, opening))
        if suggests_later {
          print(advice_text(zone, plan.forecast, plan.visit, opening.timetable))
        }
      }
    }
    :blocked(blocker) => {
      scope: Scope = if plan.forecast.shift is none { :forecast } else { :shift }
      print(blocker_text(zone, scope, plan.visit, blocker))
    }
  }
}

pub fn print_roster(roster: RosterPlan, suggests_later: Bool, print: fn([u8]) fails io.Error) {
  print(roster_heading(roster.workable_count(), roster.shifts.size))
  for planned in roster.shifts {
    zone = Zone.fixed(planned.shift.from_offset)
    print(shift_heading(zone, planned.shift))
    print_plan(planned.plan, zone, suggests_later, print)
    if planned.overtime is some(overtime) {
      visit = planned.plan.visit
      print(overtime_text(zone, visit, overtime))

      // Overtime runs past the shift, so its later start is judged by the whole forecast.
      if suggests_later {
        print(advice_text(zone, roster.forecast, visit, overtime.timetable))
      }
    }
  }
}

fn name_of(step: Step) -> Text { printf.replace_control_chars(step.name) }

fn period_row(zone: Zone, activity: Str, period: Period) -> List<Text> {
  [
    "  {activity}",
    zone.time_text(period.from),
    zone.time_text(period.to),
    speed_text(period.peak),
    speed_text(period.limit),
    speed_text(period.margin()),
  ]
}

fn timetable_text(zone: Zone, title: Str, steps: [Step], slots: [Slot]) -> Text {
  proved require slots.size == steps.size > 0

  var rows: List<List<Text>> = [["  step", "from", "to", "wind", "limit", "margin"]]
  for at, slot in slots {
    rows.push(period_row(zone, name_of(steps[at]), slot.work))
    if slot.pause is some(pause) { rows.push(period_row(zone, "(pause)", pause)) }
  }

  "{title}, with a tightest margin of {speed_text(timetable.tightest_margin(slots))}:\n"
    + unicode.format_table(rows, [:left, :left, :left, :right, :right, :right])
}

fn heading(range_count: Size) -> Text {
  "{range_count.with_noun("range", "ranges")} of workable start times.\n"
}

fn slide_warning(zone: Zone, opening: Opening) -> Text {
  if opening.slides_to == opening.starts.to { return "" }
  "Don't slide this timetable past a start of {zone.time_text(opening.slides_to)}. "
    + "A later start may need different pauses.\n"
}

fn opening_text(zone: Zone, steps: [Step], opening: Opening) -> Text {
  proved require opening.timetable.size == steps.size > 0

  first = zone.time_text(opening.starts.from)
  last = zone.time_text(opening.starts.to)
  starts = if first == last { "at exactly {first}" } else { "any time from {first} to {last}" }
  "\nStart {starts}.\n"
    + timetable_text(zone, "Sample timetable", steps, opening.timetable)
    + slide_warning(zone, opening)
}

// What --suggest-later adds under a timetable.
fn advice_text(zone: Zone, forecast: Forecast, steps: Visit, slots: [Slot]) -> Text {
  proved require timetable.is_timetable(forecast, steps, slots)

  advice = later.advise(forecast, steps, slots) else return ""
  delay = duration_text(advice.delay)
  match advice.verdict {
    :safe(start) => "To finish at the same time with no pauses, start {delay} later, "
      + "at {zone.time_text(start)}.\n"
    :too_windy(at, wind) => "Don't start {delay} later with no pauses: {name_of(steps[at])} would "
      + "meet wind of up to {speed_text(wind)}, with a limit of {speed_text(steps[at].limit)}.\n"
  }
}

fn span_text(zone: Zone, span: Span) -> Text {
  "from {zone.time_text(span.from)} to {zone.time_text(span.to)}"
}

fn obstacle_text(zone: Zone, obstacle: Obstacle) -> Text {
  match obstacle {
    :stretch(span, :high_wind(wind)) => "wind of up to {speed_text(wind)} {span_text(zone, span)}"
    :stretch(span, :missing_reading) => "a missing reading in the stretch {span_text(zone, span)}"
    :stretch(span, :long_gap) => "an overlong gap {span_text(zone, span)} (see --max-gap)"
    :end_of_forecast(end) => "the end of the forecast at {zone.time_text(end)}"
    :end_of_shift(end) => "the end of the shift at {zone.time_text(end)}"
  }
}

fn blocked_step_text(steps: [Step], at: Size) -> Text {
  proved require at < steps.size

  step = steps[at]
  needs = "{duration_text(step.duration)} with wind of at most {speed_text(step.limit)}"
  "\nStep {at + 1}, {name_of(step)}, is blocked. It needs {needs}.\n"
}

fn misfit_text(zone: Zone, scope: Scope, steps: [Step], misfit: Misfit) -> Text {
  proved require misfit.at < steps.size

  var text = blocked_step_text(steps, misfit.at)
  if misfit.longest is some((window, obstacle)) {
    text += "  Its longest window is {duration_text(window.length())}, {span_text(zone, window)}.\n"
    text += "  That window is ended by {obstacle_text(zone, obstacle)}.\n"
  } else {
    text += "  No stretch of the {scope.name} is usable for it.\n"
  }

  losses = [
    (misfit.losses.high_wind, "high wind"),
    (misfit.losses.missing_readings, "missing readings"),
    (misfit.losses.long_gaps, "overlong gaps (see --max-gap)"),
  ]
  for (length, cause) in losses {
    if length > 0 {
      text += "  It loses {duration_text(length)} of the {scope.name} to {cause}.\n"
    }
  }

  text
}

fn near_miss_text(zone: Zone, previous: Step, blocked: Step, miss: NearMiss) -> Text {
  (side, direction) = if miss.end < miss.start { ("early", "later") } else { ("late", "earlier") }
  apart = duration_text((miss.start - miss.end).abs())
  "  Nearest miss with the crew too {side}: {name_of(previous)} ends at {zone.time_text(miss.end)}.\n"
    + "    From then, {name_of(blocked)} would run into {obstacle_text(zone, miss.obstacle)}.\n"
    + "    It would have to begin {apart} {direction}, at {zone.time_text(miss.start)}.\n"
}

// Says why the crew can't wait from the end of `previous` until the blocked step fits.
fn wait_text(zone: Zone, previous: Step, miss: NearMiss, pause_obstacle: Obstacle?) -> Text {
  name = name_of(previous)
  pause = previous.pause else return "    No pause is allowed after {name}.\n"
  var text = ""
  if pause.longest is some(longest) and miss.start - miss.end > longest {
    text += "    The pause after {name} may last only {duration_text(longest)}.\n"
  }

  if pause_obstacle is some(obstacle) {
    text += "    The pause after {name}, with a limit of {speed_text(pause.limit)}, "
    text += "would run into {obstacle_text(zone, obstacle)}.\n"
  }

  text
}

fn mismatch_text(zone: Zone, steps: [Step], mismatch: Mismatch) -> Text {
  proved require 1 <= mismatch.at < steps.size

  previous = steps[mismatch.at - 1]
  blocked = steps[mismatch.at]
  var text = blocked_step_text(steps, mismatch.at)
  text += "  It fits on its own, but never after the steps before it.\n"
  if mismatch.too_early is some(miss) {
    text += near_miss_text(zone, previous, blocked, miss)
    text += wait_text(zone, previous, miss, mismatch.pause_obstacle)
  }

  if mismatch.too_late is some(miss) { text += near_miss_text(zone, previous, blocked, miss) }
  text
}

fn blocker_text(zone: Zone, scope: Scope, steps: [Step], blocker: Blocker) -> Text {
  proved require blocker.names_steps_of(steps)

  "No workable start times.\n" + match blocker {
    :too_few_samples => "\nThe forecast has fewer than two samples, so it covers no time.\n"
    :uncovered_shift => "\nThe forecast covers none of this shift.\n"
    :misfits(misfits) => misfits.map(misfit => misfit_text(zone, scope, steps, misfit)).join("")
    :mismatch(mismatch) => mismatch_text(zone, steps, mismatch)
  }
}

fn roster_heading(workable_count: Size, shift_count: Size) -> Text {
  "Workable shifts: {workable_count} of {shift_count}.\n"
}

fn clock_warning(shift: Shift) -> Text {
  if shift.to_offset == shift.from_offset { return "" }
  end = Zone.fixed(shift.to_offset).time_text(shift.hours.to)
  "The clocks may change in this shift, which ends at {end}. "
    + "Its other times are on the clock that it begins with.\n"
}

fn shift_heading(zone: Zone, shift: Shift) -> Text {
  "\n== {printf.replace_control_chars(shift.name)}, {span_text(zone, shift.hours)} ==\n"
    + clock_warning(shift)
}

fn overtime_text(zone: Zone, steps: [Step], overtime: Overtime) -> Text {
  proved require overtime.timetable.size == steps.size > 0

  "\nWith {duration_text(overtime.length)} of overtime, the crew could start at "
    + "{zone.time_text(overtime.start())} and finish at {zone.time_text(overtime.finish())}.\n"
    + timetable_text(zone, "Overtime timetable", steps, overtime.timetable)
}
