// Puts the results into words.
import printf
import unicode
import ./blockers { Blocker, Misfit, Obstacle }
import ./notation { Zone, duration_text, speed_text }
import ./times { Span }
import ./timetable { Opening, Period, Slot }
import ./visit { Step }

fn name_of(step: Step) -> Text { printf.replace_control_chars(step.name) }

fn period_row(zone: Zone, activity: Str, period: Period) -> List<Text> {
  [
    "  {activity}",
    zone.time_text(period.from),
    zone.time_text(period.to),
    speed_text(period.peak),
    speed_text(period.limit),
    speed_text(period.margin()),
  ]
}

fn timetable_text(zone: Zone, steps: [Step], slots: [Slot]) -> Text {
  var rows: List<List<Text>> = [["  step", "from", "to", "wind", "limit", "margin"]]
  for at, slot in slots {
    rows.push(period_row(zone, name_of(steps[at]), slot.work))
    if slot.pause is some(pause) { rows.push(period_row(zone, "(pause)", pause)) }
  }

  unicode.format_table(rows, [:left, :left, :left, :right, :right, :right])
}

pub fn heading(range_count: Size) -> Text {
  "{range_count.with_noun("range", "ranges")} of workable start times.\n"
}

pub fn opening_text(zone: Zone, steps: [Step], opening: Opening) -> Text {
  first = zone.time_text(opening.starts.from)
  last = zone.time_text(opening.starts.to)
  starts = if first == last { "at exactly {first}" } else { "any time from {first} to {last}" }
  margin = speed_text(opening.tightest_margin())
  "\nStart {starts}.\nSample timetable, with a tightest margin of {margin}:\n"
    + timetable_text(zone, steps, opening.timetable)
}

fn span_text(zone: Zone, span: Span) -> Text {
  "from {zone.time_text(span.from)} to {zone.time_text(span.to)}"
}

fn obstacle_text(zone: Zone, obstacle: Obstacle) -> Text {
  match obstacle {
    :stretch(span, :high_wind(wind)) => "wind of up to {speed_text(wind)} {span_text(zone, span)}"
    :stretch(span, :missing_reading) => "a missing reading in the stretch {span_text(zone, span)}"
    :stretch(span, :long_gap) => "an overlong gap {span_text(zone, span)} (see --max-gap)"
    :end_of_forecast(end) => "the end of the forecast at {zone.time_text(end)}"
  }
}

fn needs_text(step: Step) -> Text {
  "{duration_text(step.duration)} with wind of at most {speed_text(step.limit)}"
}

fn misfit_text(zone: Zone, misfit: Misfit) -> Text {
  var text = "\nBlocked step: {name_of(misfit.step)}, which needs {needs_text(misfit.step)}.\n"
  if misfit.longest is some((window, obstacle)) {
    text += "  Its longest window is {duration_text(window.length())}, {span_text(zone, window)}.\n"
    text += "  That window is ended by {obstacle_text(zone, obstacle)}.\n"
  } else {
    text += "  No stretch of the forecast is usable for it.\n"
  }

  losses = [
    (misfit.losses.high_wind, "high wind"),
    (misfit.losses.missing_readings, "missing readings"),
    (misfit.losses.long_gaps, "overlong gaps (see --max-gap)"),
  ]
  for (length, cause) in losses {
    if length > 0 {
      text += "  It loses {duration_text(length)} of the forecast to {cause}.\n"
    }
  }

  text
}

pub fn blocker_text(zone: Zone, blocker: Blocker) -> Text {
  "No workable start times.\n" + match blocker {
    :too_few_samples => "\nThe forecast has fewer than two samples, so it covers no time.\n"
    :misfits(misfits) => misfits.map(misfit => misfit_text(zone, misfit)).join("")
    :sequence => "\nEach step fits on its own, but they don't fit one after another.\n"
  }
}
