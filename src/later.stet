// Finds the later start that lets a crew do its waiting at base, and still finish at the same time.
import ./forecast { Forecast }
import ./times { Span, Time }
import ./timetable { Opening, is_timetable }
import ./visit { Step, Visit }

// For each opening, returns the start from which the visit ends with its timetable, but has no
// pauses. That's none if the timetable has no pause, or if a step would be unsafe at its new time.
// It takes all the openings at once, so that each step's windows are only found once.
pub fn find_starts(forecast: Forecast, visit: Visit, openings: [Opening]) -> List<Time?> {
  proved require every opening in openings { is_timetable(forecast, visit, opening.timetable) }

  // Going backward from the finish, each step has to end just as the next begins.
  var starts: List<Time?> = openings.map(opening => some(opening.timetable[visit.size - 1].work.to))
  for step in reverse visit {
    windows = forecast.windows(step.limit)
    starts = starts.map(end => safe_start(windows, step, try end))
  }

  List.filled_by(openings.size, at => {
    start = try starts[at]
    if start > openings[at].starts.from { some(start) } else { none }
  })
}

// Returns when `step` has to begin if it's to end at `end`, so long as that keeps it in one window.
fn safe_start(windows: [Span], step: Step, end: Time) -> Time? {
  window = try windows.get(windows.partition_point(window => window.to < end))
  start = end - step.duration
  if window.from <= start { start } else { none }
}
