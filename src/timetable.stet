// Turns the search's results into what the planner is shown: each range of starts, with a sample
// timetable and its tightest margin.
import ./forecast { Forecast, Speed }
import ./search { are_starts }
import ./times { Half, Hours, Span, Time, TimeSet, are_apart }
import ./visit { Step, Visit, can_finish }

// A time of working or pausing, with the limit that applies and the highest reading that counts.
pub data Period { from: Time, to: Time, limit: Speed, peak: Speed } where 0 <= peak <= limit

// One step, and the pause that's taken after it.
pub data Slot { work: Period, pause: Period? }

// A range of workable starts. The timetable is for the first of them, and has a slot for each step.
// It can slide to any start up to `slides_to`, with all its steps and pauses keeping their lengths.
pub data Opening { starts: Span, timetable: List<Slot>, slides_to: Time }
  where starts.from <= slides_to <= starts.to

pub fn Slot.end(self) -> Time {
  if @pause is some(pause) { pause.to } else { @work.to }
}

spec fn Slot.obeys(self, forecast: Forecast, step: Step) -> Bool {
  @work.to == @work.from + step.duration
    and @work.limit == step.limit
    and forecast.is_safe(2 * @work.from, 2 * @work.to, step.limit)
    and if @pause is some(pause) {
      step.pause is some(allowed)
        and pause.from == @work.to
        and pause.limit == allowed.limit
        and allowed.can_last(2 * pause.to - 2 * pause.from)
        and forecast.is_safe(2 * pause.from, 2 * pause.to, allowed.limit)
    }
}

// Every step is done in turn, and the crew is never out between one slot and the next.
pub spec fn is_timetable(forecast: Forecast, steps: [Step], slots: [Slot]) -> Bool {
  slots.size == steps.size > 0
    and (every at in 0..slots.size { slots[at].obeys(forecast, steps[at]) })
    and (every at in 1..slots.size { slots[at].work.from == slots[at - 1].end() })
    and slots[slots.size - 1].pause is none
}

// A shift's timetables are just those of the whole forecast that begin and end inside it.
pub proof fn timetables_in_shift(forecast: Forecast, steps: [Step], slots: [Slot], hours: Hours) {
  require forecast.shift is none
  claim is_timetable(forecast.during(hours), steps, slots)
    == (is_timetable(forecast, steps, slots)
      and hours.from <= slots[0].work.from
      and slots[slots.size - 1].work.to <= hours.to)

  if is_timetable(forecast, steps, slots) {
    prove every at in 0..slots.size {
      slots[0].work.from <= slots[at].work.from and slots[at].end() <= slots[slots.size - 1].work.to
    } by {
      // Each slot begins as the one before it ends, so none lies outside the first and the last.
      slots_are_in_order(forecast, steps, slots, at, slots.size - 1)
    }
  }
}

proof fn slots_are_in_order(forecast: Forecast, steps: [Step], slots: [Slot], at: Int, later: Int) {
  require is_timetable(forecast, steps, slots) and 0 <= at <= later < slots.size
  claim slots[at].work.from <= slots[later].work.from and slots[at].end() <= slots[later].end()
  decreases later

  if at < later { slots_are_in_order(forecast, steps, slots, at, later - 1) }
}

// A timetable shows that the visit can be finished from each of its steps.
pub proof fn can_finish_from_slot(forecast: Forecast, steps: [Step], slots: [Slot], at: Size) {
  require is_timetable(forecast, steps, slots) and at < steps.size
  claim can_finish(forecast, steps, at, 2 * slots[at].work.from)
  decreases steps.size - at

  if at < steps.size - 1 { can_finish_from_slot(forecast, steps, slots, at + 1) }
}

spec fn Period.is_measured(self, forecast: Forecast) -> Bool {
  forecast.is_peak(2 * @from, 2 * @to, @peak) and @peak <= @limit
}

pub spec fn Slot.is_measured(self, forecast: Forecast) -> Bool {
  @work.is_measured(forecast) and if @pause is some(pause) { pause.is_measured(forecast) }
}

// Whether the visit couldn't be finished if step number `at` were followed by a shorter pause.
pub spec fn Slot.is_prompt(self, forecast: Forecast, steps: [Step], at: Int) -> Bool {
  if @pause is some(pause) {
    every next: Half {
      if 2 * pause.from <= next < 2 * pause.to { not can_finish(forecast, steps, at + 1, next) }
    }
  } else {
    true
  }
}

fn measure(forecast: Forecast, from: Time, to: Time, limit: Speed) -> Period {
  proved require forecast.is_safe(2 * from, 2 * to, limit)

  Period { from, to, limit, peak: forecast.peak(from, to, limit) }
}

// Does step number `at` from `start`, and then pauses no longer than the later steps need.
fn slot_from(forecast: Forecast, steps: [Step], starts: [TimeSet], at: Size, start: Time) -> Slot {
  proved require are_starts(forecast, steps, starts) and can_finish(forecast, steps, at, 2 * start)
  claim result.work.from == start
  claim result.obeys(forecast, steps[at]) and result.is_measured(forecast)
  claim result.is_prompt(forecast, steps, at)
  claim if at == steps.size - 1 {
    result.pause is none
  } else {
    can_finish(forecast, steps, at + 1, 2 * result.end())
  }

  step = steps[at]
  work = measure(forecast, start, start + step.duration, step.limit)
  if at == steps.size - 1 { return Slot { work, pause: none } }

  next = starts[at + 1].next_from(work.to) else panic("the search found a next start")
  if next == work.to { return Slot { work, pause: none } }

  allowed = step.pause else panic("the search only waits where a pause is allowed")
  Slot { work, pause: measure(forecast, work.to, next, allowed.limit) }
}

pub fn timetable_from(
  forecast: Forecast,
  visit: Visit,
  starts: [TimeSet],
  start: Time,
) -> List<Slot> {
  proved require are_starts(forecast, visit, starts) and can_finish(forecast, visit, 0, 2 * start)
  claim is_timetable(forecast, visit, result) and result[0].work.from == start
  claim every slot in result { slot.is_measured(forecast) }
  claim every at, slot in result { slot.is_prompt(forecast, visit, at) }

  var slots = List<Slot>(), time = start
  for at in 0..visit.size {
    invariant if at == 0 {
      time == start
    } else {
      slots[0].work.from == start and time == slots[at - 1].end()
    }

    invariant if at == visit.size {
      slots[at - 1].pause is none
    } else {
      can_finish(forecast, visit, at, 2 * time)
    }

    slot = slot_from(forecast, visit, starts, at, time)
    time = slot.end()
    slots.push(slot)
  }

  slots
}

// Whether the period is safe if it's moved later by `slide` half seconds.
spec fn Period.is_safe_slid(self, forecast: Forecast, slide: Int) -> Bool {
  forecast.is_safe(2 * @from + slide, 2 * @to + slide, @limit)
}

pub spec fn Slot.is_safe_slid(self, forecast: Forecast, slide: Int) -> Bool {
  @work.is_safe_slid(forecast, slide)
    and if @pause is some(pause) { pause.is_safe_slid(forecast, slide) }
}

// The slide, in half seconds, that takes the timetable to `slides_to`.
spec fn Opening.last_slide(self) -> Int { 2 * @slides_to - 2 * @starts.from }

// Whether the first `count` slots are safe all the way to `slides_to`.
spec fn Opening.slides_safely(self, forecast: Forecast, count: Int) -> Bool {
  every at, slot in @timetable {
    every slide: Half {
      if at < count and 0 <= slide <= @last_slide() { slot.is_safe_slid(forecast, slide) }
    }
  }
}

// Whether `slides_to` is the range's last start, or else a slot is unsafe half a second past it.
spec fn Opening.slides_fully(self, forecast: Forecast) -> Bool {
  @slides_to == @starts.to
    or any slot in @timetable { not slot.is_safe_slid(forecast, @last_slide() + 1) }
}

// Returns how many seconds a period can slide before it leaves its window.
fn Period.slack(self, forecast: Forecast, windows: [Span]) -> Int {
  proved require @is_safe_slid(forecast, 0) and are_apart(windows)
  proved require every from: Half, to: Half {
    if from < to {
      forecast.is_safe(from, to, @limit)
        == any window in windows { window.holds(from) and window.holds(to) }
    }
  }

  claim result >= 0 and not @is_safe_slid(forecast, 2 * result + 1)
  claim every slide: Half {
    if 0 <= slide <= 2 * result { @is_safe_slid(forecast, slide) }
  }

  windows[windows.partition_point(window => window.to < @to)].to - @to
}

// Brings each opening's `slides_to` back to what step number `at` and its pause allow. It takes all
// the openings at once, so that the step's windows are only found once.
fn limit_slides(forecast: Forecast, steps: [Step], at: Size, edit openings: [Opening]) {
  proved require at < steps.size and every opening in openings {
    is_timetable(forecast, steps, opening.timetable)
      and opening.slides_safely(forecast, at)
      and opening.slides_fully(forecast)
  }

  claim every opening in openings {
    opening.slides_safely(forecast, at + 1) and opening.slides_fully(forecast)
  }

  claim every i, before in old openings {
    openings[i].starts == before.starts and openings[i].timetable == before.timetable
  }

  step = steps[at]
  work_windows = forecast.windows(step.limit)
  pause_windows = if step.pause is some(pause) { forecast.windows(pause.limit) } else { [] }
  for edit opening in openings {
    slot = opening.timetable[at]
    var slack = slot.work.slack(forecast, work_windows)
    if slot.pause is some(pause) { slack = min(slack, pause.slack(forecast, pause_windows)) }
    opening.slides_to = min(opening.slides_to, opening.starts.from + slack)
  }
}

pub fn find_openings(forecast: Forecast, visit: Visit) -> List<Opening> {
  claim terminates

  // The ranges hold all the workable starts, and nothing else.
  claim every start: Half {
    (any opening in result { opening.starts.holds(start) }) == can_finish(forecast, visit, 0, start)
  }

  // They're in order and don't overlap.
  claim every at in 1..result.size { result[at - 1].starts.to < result[at].starts.from }

  // None is split in two, since a start just outside either end of a range doesn't work.
  claim every opening in result {
    not can_finish(forecast, visit, 0, 2 * opening.starts.from - 1)
      and not can_finish(forecast, visit, 0, 2 * opening.starts.to + 1)
  }

  // Each sample timetable keeps to the rules, and has the true peak for each period.
  claim every opening in result {
    is_timetable(forecast, visit, opening.timetable)
      and opening.timetable[0].work.from == opening.starts.from
      and every slot in opening.timetable { slot.is_measured(forecast) }
  }

  // It pauses no longer than it has to.
  claim every opening in result {
    every at, slot in opening.timetable { slot.is_prompt(forecast, visit, at) }
  }

  // All its steps and pauses can slide as far as it says. If that's short of the range's end, they
  // can go no further.
  claim every opening in result {
    opening.slides_safely(forecast, visit.size) and opening.slides_fully(forecast)
  }

  starts = search.starts_by_step(forecast, visit)
  if starts[0].spans.is_empty() { return [] }  // This saves finding each step's windows again.

  var openings = starts[0].spans.map(span => {
    timetable = timetable_from(forecast, visit, starts, span.from)
    Opening { starts: span, timetable, slides_to: span.to }
  })

  for at in 0..visit.size {
    // Each slide is safe for the steps so far, and is no shorter than it has to be.
    invariant every opening in openings {
      opening.slides_safely(forecast, at) and opening.slides_fully(forecast)
    }

    limit_slides(forecast, visit, at, edit openings)
  }

  openings
}

pub fn Period.margin(self) -> Speed { @limit - @peak }

fn Slot.margin(self) -> Speed {
  if @pause is some(pause) { min(@work.margin(), pause.margin()) } else { @work.margin() }
}

pub fn tightest_margin(slots: [Slot]) -> Speed {
  require not slots.is_empty()
  claim every slot in slots {
    slot.work.peak + result <= slot.work.limit
      and if slot.pause is some(pause) { pause.peak + result <= pause.limit }
  }

  claim any slot in slots {
    slot.work.peak + result == slot.work.limit
      or (slot.pause is some(pause) and pause.peak + result == pause.limit)
  }

  slots.map(slot => slot.margin()).min() else panic("a timetable has a slot")
}
