// The ranges of workable starts, each with a sample timetable and how far that can slide.
import ./forecast { Forecast }
import ./search
import ./times { Half, Span, Time, are_apart }
import ./timetable { Period, Slot, is_timetable, timetable_from }
import ./visit { Step, Visit, can_finish }

// A range of workable starts. The timetable is for the first of them, and has a slot for each step.
// It can slide to any start up to `slides_to`, with all its steps and pauses keeping their lengths.
pub data Opening { starts: Span, timetable: List<Slot>, slides_to: Time }
  where starts.from <= slides_to <= starts.to

// Whether the period is safe if it's moved later by `slide` half seconds.
spec fn is_period_safe_slid(forecast: Forecast, period: Period, slide: Int) -> Bool {
  forecast.is_safe(2 * period.from + slide, 2 * period.to + slide, period.limit)
}

pub spec fn is_safe_slid(forecast: Forecast, slot: Slot, slide: Int) -> Bool {
  is_period_safe_slid(forecast, slot.work, slide)
    and if slot.pause is some(pause) { is_period_safe_slid(forecast, pause, slide) }
}

// The slide, in half seconds, that takes the timetable to `slides_to`.
spec fn Opening.last_slide(self) -> Int { 2 * @slides_to - 2 * @starts.from }

// Whether the first `count` slots are safe all the way to `slides_to`.
spec fn Opening.slides_safely(self, forecast: Forecast, count: Int) -> Bool {
  every at, slot in @timetable {
    every slide: Half {
      if at < count and 0 <= slide <= @last_slide() { is_safe_slid(forecast, slot, slide) }
    }
  }
}

// Whether `slides_to` is the range's last start, or else a slot is unsafe half a second past it.
spec fn Opening.slides_fully(self, forecast: Forecast) -> Bool {
  @slides_to == @starts.to
    or any slot in @timetable { not is_safe_slid(forecast, slot, @last_slide() + 1) }
}

// Returns how many seconds a period can slide before it leaves its window.
fn slack(forecast: Forecast, period: Period, windows: [Span]) -> Int {
  proved require is_period_safe_slid(forecast, period, 0) and are_apart(windows)
  proved require every from: Half, to: Half {
    if from < to {
      forecast.is_safe(from, to, period.limit)
        == any window in windows { window.holds(from) and window.holds(to) }
    }
  }

  claim result >= 0 and not is_period_safe_slid(forecast, period, 2 * result + 1)
  claim every slide: Half {
    if 0 <= slide <= 2 * result { is_period_safe_slid(forecast, period, slide) }
  }

  windows[windows.partition_point(window => window.to < period.to)].to - period.to
}

// Brings each opening's `slides_to` back to what step number `at` and its pause allow. It takes all
// the openings at once, so that the step's windows are only found once.
fn limit_slides(forecast: Forecast, steps: [Step], at: Size, edit openings: [Opening]) {
  proved require at < steps.size and every opening in openings {
    is_timetable(forecast, steps, opening.timetable)
      and opening.slides_safely(forecast, at)
      and opening.slides_fully(forecast)
  }

  claim every opening in openings {
    opening.slides_safely(forecast, at + 1) and opening.slides_fully(forecast)
  }

  claim every i, before in old openings {
    openings[i].starts == before.starts and openings[i].timetable == before.timetable
  }

  step = steps[at]
  work_windows = forecast.windows(step.limit)
  pause_windows = if step.pause is some(pause) { forecast.windows(pause.limit) } else { [] }
  for edit opening in openings {
    slot = opening.timetable[at]
    var room = slack(forecast, slot.work, work_windows)
    if slot.pause is some(pause) { room = min(room, slack(forecast, pause, pause_windows)) }
    opening.slides_to = min(opening.slides_to, opening.starts.from + room)
  }
}

pub fn find_openings(forecast: Forecast, visit: Visit) -> List<Opening> {
  claim terminates

  // The ranges hold all the workable starts, and nothing else.
  claim every start: Half {
    (any opening in result { opening.starts.holds(start) }) == can_finish(forecast, visit, 0, start)
  }

  // They're in order and don't overlap.
  claim every at in 1..result.size { result[at - 1].starts.to < result[at].starts.from }

  // None is split in two, since a start just outside either end of a range doesn't work.
  claim every opening in result {
    not can_finish(forecast, visit, 0, 2 * opening.starts.from - 1)
      and not can_finish(forecast, visit, 0, 2 * opening.starts.to + 1)
  }

  // Each sample timetable keeps to the rules, and has the true peak for each period.
  claim every opening in result {
    is_timetable(forecast, visit, opening.timetable)
      and opening.timetable[0].work.from == opening.starts.from
      and every slot in opening.timetable { slot.is_measured(forecast) }
  }

  // It pauses no longer than it has to.
  claim every opening in result {
    every at, slot in opening.timetable { slot.is_prompt(forecast, visit, at) }
  }

  // All its steps and pauses can slide as far as it says. If that's short of the range's end, they
  // can go no further.
  claim every opening in result {
    opening.slides_safely(forecast, visit.size) and opening.slides_fully(forecast)
  }

  starts = search.starts_by_step(forecast, visit)
  if starts[0].spans.is_empty() { return [] }  // This saves finding each step's windows again.

  var openings = starts[0].spans.map(span => {
    timetable = timetable_from(forecast, visit, starts, span.from)
    Opening { starts: span, timetable, slides_to: span.to }
  })

  for at in 0..visit.size {
    // Each slide is safe for the steps so far, and is no shorter than it has to be.
    invariant every opening in openings {
      opening.slides_safely(forecast, at) and opening.slides_fully(forecast)
    }

    limit_slides(forecast, visit, at, edit openings)
  }

  openings
}
