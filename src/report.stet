// Puts the results into words.
import printf
import unicode
import ./notation { Zone, speed_text }
import ./timetable { Opening, Period, Slot }
import ./visit { Step }

fn name_of(step: Step) -> Text { printf.replace_control_chars(step.name) }

fn period_row(zone: Zone, activity: Str, period: Period) -> List<Text> {
  [
    "  {activity}",
    zone.time_text(period.from),
    zone.time_text(period.to),
    speed_text(period.peak),
    speed_text(period.limit),
    speed_text(period.margin()),
  ]
}

fn timetable_text(zone: Zone, steps: [Step], slots: [Slot]) -> Text {
  var rows: List<List<Text>> = [["  step", "from", "to", "wind", "limit", "margin"]]
  for at, slot in slots {
    rows.push(period_row(zone, name_of(steps[at]), slot.work))
    if slot.pause is some(pause) { rows.push(period_row(zone, "(pause)", pause)) }
  }

  unicode.format_table(rows, [:left, :left, :left, :right, :right, :right])
}

pub fn heading(range_count: Size) -> Text {
  "{range_count.with_noun("range", "ranges")} of workable start times.\n"
}

pub fn opening_text(zone: Zone, steps: [Step], opening: Opening) -> Text {
  first = zone.time_text(opening.starts.from)
  last = zone.time_text(opening.starts.to)
  starts = if first == last { "at exactly {first}" } else { "any time from {first} to {last}" }
  margin = speed_text(opening.tightest_margin())
  "\nStart {starts}.\nSample timetable, with a tightest margin of {margin}:\n"
    + timetable_text(zone, steps, opening.timetable)
}
