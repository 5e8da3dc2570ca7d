// The forward search, which finds how far a crew could get through a visit. The times when a step
// can end give the times when the next one can begin. It's only used to explain a blocked visit,
// and the workable starts come from the backward search in search.stet.
import ./forecast { Forecast }
import ./times { Half, Span, TimeSet, covers }
import ./visit { Pause, Step }

// Returns the times in `ready` from which `step` can be done without leaving `window`.
fn forward_starts(window: Span, step: Step, ready: TimeSet) -> List<Span> {
  claim every start: Half {
    end = start + 2 * step.duration
    covers(result, start)
      == (window.holds(start) and window.holds(end) and covers(ready.spans, start))
  }

  if window.length() < step.duration { return [] }
  ready.inside(Span { from: window.from, to: window.to - step.duration })
}

// Returns the times when `step` can begin, if it has to be one of `ready`.
pub fn starts_among(forecast: Forecast, step: Step, ready: TimeSet) -> TimeSet {
  claim every start: Half {
    covers(result.spans, start) == (step.can_start(forecast, start) and covers(ready.spans, start))
  }

  windows = forecast.windows(step.limit)
  starts = windows.flat_map(window => forward_starts(window, step, ready))

  // Each start comes from one window, so what `forward_starts` claims applies to it.
  prove every start: Half {
    covers(starts, start)
      == any window in windows { covers(forward_starts(window, step, ready), start) }
  }

  TimeSet.of(starts)
}

// Returns the times when `step` can begin, if nothing has to come before it.
pub fn starts_alone(forecast: Forecast, step: Step) -> TimeSet {
  claim every start: Half {
    covers(result.spans, start) == step.can_start(forecast, start)
  }

  starts_among(forecast, step, TimeSet.of(forecast.windows(step.limit)))
}

// Returns the times until which the crew can wait after one of `ends`, without leaving `window`.
fn forward_waits(window: Span, pause: Pause, ends: TimeSet) -> List<Span> {
  claim every next: Half {
    covers(result, next) == any end: Half {
      end <= next
        and window.holds(end)
        and window.holds(next)
        and pause.can_last(next - end)
        and covers(ends.spans, end)
    }
  }

  inside = ends.inside(window)
  waits = inside.map(end => {
    latest = if pause.longest is some(longest) { end.to + longest } else { window.to }
    Span { from: end.from, to: min(latest, window.to) }
  })

  // The shortest wait is the one that shows that there is one.
  prove every i in 0..inside.size {
    every next: Half {
      if waits[i].holds(next) { covers(inside, min(next, 2 * inside[i].to)) }
    }
  }

  waits
}

// Returns the times when the crew can be ready for the next step, if `step` ends at one of `ends`.
pub fn ready_after(forecast: Forecast, step: Step, ends: TimeSet) -> TimeSet {
  claim every next: Half {
    covers(result.spans, next) == any end: Half {
      covers(ends.spans, end) and step.can_wait(forecast, end, next)
    }
  }

  pause = step.pause else return ends
  windows = forecast.windows(pause.limit)
  waits = windows.flat_map(window => forward_waits(window, pause, ends))

  // Each wait comes from one window, so what `forward_waits` claims applies to it.
  prove every next: Half {
    covers(waits, next)
      == any window in windows { covers(forward_waits(window, pause, ends), next) }
  }

  prove every end: Half, next: Half {
    if next != end and step.can_wait(forecast, end, next) and covers(ends.spans, end) {
      covers(waits, next)
    }
  }

  ends.including(waits)
}
