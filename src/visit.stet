// The steps of a visit, and the rules for what makes one workable. The search is proved against
// these rules, and never runs them. They count in half seconds.
import ./forecast { Forecast, Speed }
import ./times { Half, Seconds }

// With no `longest`, the crew may wait for as long as the wind is within `limit`.
pub data Pause { limit: Speed, longest: Seconds? = none }

// With no `pause`, the next step has to begin as this one ends.
pub data Step { name: Text, duration: Seconds, limit: Speed, pause: Pause? = none }

pub type Visit = List<Step> where not it.is_empty()

pub spec fn Pause.can_last(self, length: Int) -> Bool {
  if @longest is some(longest) { length <= 2 * longest } else { true }
}

pub spec fn Step.can_start(self, forecast: Forecast, start: Int) -> Bool {
  forecast.is_safe(start, start + 2 * @duration, @limit)
}

// Whether the next step may begin at `next`, if this one ends at `end`.
pub spec fn Step.can_wait(self, forecast: Forecast, end: Int, next: Int) -> Bool {
  next == end
    or (@pause is some(pause)
      and forecast.is_safe(end, next, pause.limit)
      and pause.can_last(next - end))
}

// Whether step number `at` can begin at `start`, and all the later steps can follow it.
pub spec fn can_finish(forecast: Forecast, steps: [Step], at: Int, start: Int) -> Bool {
  decreases steps.size - at

  if not 0 <= at < steps.size or not steps[at].can_start(forecast, start) { return false }
  at == steps.size - 1 or any next: Half {
    steps[at].can_wait(forecast, start + 2 * steps[at].duration, next)
      and can_finish(forecast, steps, at + 1, next)
  }
}
