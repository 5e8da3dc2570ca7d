// The steps of a visit, and the rules for what makes one workable. The search is proved against
// these rules, and never runs them. They count in half seconds.
import ./forecast { Forecast, Speed }
import ./times { Half, Seconds }

// With no `longest`, the crew may wait for as long as the wind is within `limit`.
pub data Pause { limit: Speed, longest: Seconds? = none }

// With no `pause`, the next step has to begin as this one ends.
pub data Step { name: Text, duration: Seconds, limit: Speed, pause: Pause? = none }

pub type Visit = List<Step> where not it.is_empty()

pub spec fn Pause.can_last(self, length: Int) -> Bool {
  if @longest is some(longest) { length <= 2 * longest } else { true }
}

pub spec fn Step.can_start(self, forecast: Forecast, start: Int) -> Bool {
  forecast.is_safe(start, start + 2 * @duration, @limit)
}

// Whether the step can be done at some time, if nothing has to come before or after it.
pub spec fn Step.fits(self, forecast: Forecast) -> Bool {
  any start: Half { @can_start(forecast, start) }
}

// Whether the next step may begin at `next`, if this one ends at `end`.
pub spec fn Step.can_wait(self, forecast: Forecast, end: Int, next: Int) -> Bool {
  next == end
    or (@pause is some(pause)
      and forecast.is_safe(end, next, pause.limit)
      and pause.can_last(next - end))
}

// Whether step number `at` can begin at `start`, and all the later steps can follow it.
pub spec fn can_finish(forecast: Forecast, steps: [Step], at: Int, start: Int) -> Bool {
  decreases steps.size - at

  if not 0 <= at < steps.size or not steps[at].can_start(forecast, start) { return false }
  at == steps.size - 1 or any next: Half {
    steps[at].can_wait(forecast, start + 2 * steps[at].duration, next)
      and can_finish(forecast, steps, at + 1, next)
  }
}

pub spec fn is_workable(forecast: Forecast, steps: [Step]) -> Bool {
  any start: Half { can_finish(forecast, steps, 0, start) }
}

// Whether step number `at` can begin at `start`, after all the earlier steps. It's `can_finish`
// from the other end.
pub spec fn can_reach(forecast: Forecast, steps: [Step], at: Int, start: Int) -> Bool {
  decreases at

  if not 0 <= at < steps.size or not steps[at].can_start(forecast, start) { return false }
  at == 0 or any end: Half {
    can_reach(forecast, steps, at - 1, end - 2 * steps[at - 1].duration)
      and steps[at - 1].can_wait(forecast, end, start)
  }
}

pub spec fn is_reachable(forecast: Forecast, steps: [Step], at: Int) -> Bool {
  any start: Half { can_reach(forecast, steps, at, start) }
}

// Going backward from the last step and going forward from the first give the same verdict.
pub proof fn directions_agree(forecast: Forecast, steps: [Step]) {
  require steps.size > 0
  claim is_workable(forecast, steps)
    == every at in 0..steps.size { is_reachable(forecast, steps, at) }

  prove every start: Half {
    if can_reach(forecast, steps, steps.size - 1, start) { is_workable(forecast, steps) }
  } by {
    workable_through(forecast, steps, steps.size - 1, start)
  }

  prove every start: Half {
    if can_finish(forecast, steps, 0, start) {
      every at in 0..steps.size { is_reachable(forecast, steps, at) }
    }
  } by {
    reachable_through(forecast, steps, 0, start)
  }
}

proof fn workable_through(forecast: Forecast, steps: [Step], at: Int, start: Int) {
  require can_reach(forecast, steps, at, start) and can_finish(forecast, steps, at, start)
  claim is_workable(forecast, steps)
  decreases at

  if at <= 0 { return }
  previous = steps[at - 1]
  prove every end: Half {
    if can_reach(forecast, steps, at - 1, end - 2 * previous.duration)
        and previous.can_wait(forecast, end, start) {
      is_workable(forecast, steps)
    }
  } by {
    workable_through(forecast, steps, at - 1, end - 2 * previous.duration)
  }
}

proof fn reachable_through(forecast: Forecast, steps: [Step], at: Int, start: Int) {
  require can_reach(forecast, steps, at, start) and can_finish(forecast, steps, at, start)
  claim every later in at..steps.size { is_reachable(forecast, steps, later) }
  decreases steps.size - at

  if at >= steps.size - 1 { return }
  prove every next: Half {
    if steps[at].can_wait(forecast, start + 2 * steps[at].duration, next)
        and can_finish(forecast, steps, at + 1, next) {
      every later in at + 1..steps.size { is_reachable(forecast, steps, later) }
    }
  } by {
    reachable_through(forecast, steps, at + 1, next)
  }
}
