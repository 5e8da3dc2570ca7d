// Finds every workable start. The search goes backward from the last step: the times when a step
// can begin give the times when the one before it may end, and so when that one can begin.
import ./forecast { Forecast }
import ./times { Half, Span, TimeSet, covers }
import ./visit { Pause, Step, can_finish }

// Returns the times from which the crew can wait for one of `next_starts` without leaving `window`.
fn backward_waits(window: Span, pause: Pause, next_starts: TimeSet) -> List<Span> {
  claim every end: Half {
    covers(result, end) == any next: Half {
      end <= next
        and window.holds(end)
        and window.holds(next)
        and pause.can_last(next - end)
        and covers(next_starts.spans, next)
    }
  }

  nexts = next_starts.inside(window)
  waits = nexts.map(next => {
    earliest = if pause.longest is some(longest) { next.from - longest } else { window.from }
    Span { from: max(window.from, earliest), to: next.to }
  })

  // The shortest wait is the one that shows that there is one.
  prove every i in 0..nexts.size {
    every end: Half {
      if waits[i].holds(end) { covers(nexts, max(end, 2 * nexts[i].from)) }
    }
  }

  waits
}

// Returns the times when `step` may end, if the next step has to begin at one of `next_starts`.
fn ends_before(forecast: Forecast, step: Step, next_starts: TimeSet) -> TimeSet {
  claim every end: Half {
    covers(result.spans, end) == any next: Half {
      step.can_wait(forecast, end, next) and covers(next_starts.spans, next)
    }
  }

  // Going straight on isn't a pause, so it needn't be within the pause's limit.
  prove every end: Half { step.can_wait(forecast, end, end) }
  pause = step.pause else return next_starts
  windows = forecast.windows(pause.limit)
  waits = windows.flat_map(window => backward_waits(window, pause, next_starts))

  // Each wait comes from one window, so what `backward_waits` claims applies to it.
  prove every end: Half {
    covers(waits, end)
      == any window in windows { covers(backward_waits(window, pause, next_starts), end) }
  }

  // A wait that stays inside its window is one that the step allows.
  prove every window in windows {
    every end: Half {
      if covers(backward_waits(window, pause, next_starts), end) {
        any next: Half {
          step.can_wait(forecast, end, next) and covers(next_starts.spans, next)
        }
      }
    }
  }

  next_starts.including(waits)
}

// Returns the times from which `step` ends at one of `ends` without leaving `window`.
fn backward_starts(window: Span, step: Step, ends: TimeSet) -> List<Span> {
  claim every start: Half {
    end = start + 2 * step.duration
    covers(result, start) == (window.holds(start) and window.holds(end) and covers(ends.spans, end))
  }

  if window.length() < step.duration { return [] }
  inside = ends.inside(Span { from: window.from + step.duration, to: window.to })
  inside.map(end => Span { from: end.from - step.duration, to: end.to - step.duration })
}

// Returns the times when `step` can begin, if it has to end at one of `ends`.
fn starts_ending_in(forecast: Forecast, step: Step, ends: TimeSet) -> TimeSet {
  claim every start: Half {
    covers(result.spans, start)
      == (step.can_start(forecast, start) and covers(ends.spans, start + 2 * step.duration))
  }

  windows = forecast.windows(step.limit)
  starts = windows.flat_map(window => backward_starts(window, step, ends))

  // Each start comes from one window, so what `backward_starts` claims applies to it.
  prove every start: Half {
    covers(starts, start)
      == any window in windows { covers(backward_starts(window, step, ends), start) }
  }

  TimeSet.of(starts)
}

// Whether `starts` has, for each step, just the times when it can begin and all the later steps can
// follow it.
pub spec fn are_starts(forecast: Forecast, steps: [Step], starts: [TimeSet]) -> Bool {
  starts.size == steps.size and every at in 0..steps.size {
    every start: Half {
      covers(starts[at].spans, start) == can_finish(forecast, steps, at, start)
    }
  }
}

pub fn starts_by_step(forecast: Forecast, steps: [Step]) -> List<TimeSet> {
  claim are_starts(forecast, steps, result)

  var starts = List.filled(steps.size, TimeSet.of([]))
  for at in reverse 0..steps.size {
    // The later steps are done, and this one needs only the next one's starts.
    invariant every done in at..steps.size {
      every start: Half {
        covers(starts[done].spans, start) == can_finish(forecast, steps, done, start)
      }
    }

    step = steps[at]
    ends = if at == steps.size - 1 {
      TimeSet.of(forecast.windows(step.limit))
    } else {
      ends_before(forecast, step, starts[at + 1])
    }

    starts[at] = starts_ending_in(forecast, step, ends)
  }

  starts
}
