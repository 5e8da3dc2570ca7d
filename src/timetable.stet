// A timetable, its margins, and how to draw one up for a workable start.
import ./forecast { Forecast, Speed }
import ./search { are_starts }
import ./times { Half, Hours, Time, TimeSet }
import ./visit { Step, Visit, can_finish }

// A time of working or pausing, with the limit that applies and the highest reading that counts.
pub data Period { from: Time, to: Time, limit: Speed, peak: Speed } where 0 <= peak <= limit

// One step, and the pause that's taken after it.
pub data Slot { work: Period, pause: Period? }

pub fn Slot.end(self) -> Time {
  if @pause is some(pause) { pause.to } else { @work.to }
}

pub fn Period.margin(self) -> Speed { @limit - @peak }

fn Slot.margin(self) -> Speed {
  if @pause is some(pause) { min(@work.margin(), pause.margin()) } else { @work.margin() }
}

pub fn tightest_margin(slots: [Slot]) -> Speed {
  require not slots.is_empty()
  claim every slot in slots {
    slot.work.peak + result <= slot.work.limit
      and if slot.pause is some(pause) { pause.peak + result <= pause.limit }
  }

  claim any slot in slots {
    slot.work.peak + result == slot.work.limit
      or (slot.pause is some(pause) and pause.peak + result == pause.limit)
  }

  slots.map(slot => slot.margin()).min() else panic("a timetable has a slot")
}

spec fn Slot.obeys(self, forecast: Forecast, step: Step) -> Bool {
  @work.to == @work.from + step.duration
    and @work.limit == step.limit
    and forecast.is_safe(2 * @work.from, 2 * @work.to, step.limit)
    and if @pause is some(pause) {
      step.pause is some(allowed)
        and pause.from == @work.to
        and pause.limit == allowed.limit
        and allowed.can_last(2 * pause.to - 2 * pause.from)
        and forecast.is_safe(2 * pause.from, 2 * pause.to, allowed.limit)
    }
}

// Every step is done in turn, and the crew is never out between one slot and the next.
pub spec fn is_timetable(forecast: Forecast, steps: [Step], slots: [Slot]) -> Bool {
  slots.size == steps.size > 0
    and (every at in 0..slots.size { slots[at].obeys(forecast, steps[at]) })
    and (every at in 1..slots.size { slots[at].work.from == slots[at - 1].end() })
    and slots[slots.size - 1].pause is none
}

// A shift's timetables are just those of the whole forecast that begin and end inside it.
pub proof fn timetables_in_shift(forecast: Forecast, steps: [Step], slots: [Slot], hours: Hours) {
  require forecast.shift is none
  claim is_timetable(forecast.during(hours), steps, slots)
    == (is_timetable(forecast, steps, slots)
      and hours.from <= slots[0].work.from
      and slots[slots.size - 1].work.to <= hours.to)

  if is_timetable(forecast, steps, slots) {
    prove every at in 0..slots.size {
      slots[0].work.from <= slots[at].work.from and slots[at].end() <= slots[slots.size - 1].work.to
    } by {
      // Each slot begins as the one before it ends, so none lies outside the first and the last.
      slots_are_in_order(forecast, steps, slots, at, slots.size - 1)
    }
  }
}

proof fn slots_are_in_order(forecast: Forecast, steps: [Step], slots: [Slot], at: Int, later: Int) {
  require is_timetable(forecast, steps, slots) and 0 <= at <= later < slots.size
  claim slots[at].work.from <= slots[later].work.from and slots[at].end() <= slots[later].end()
  decreases later

  if at < later { slots_are_in_order(forecast, steps, slots, at, later - 1) }
}

// A timetable shows that the visit can be finished from each of its steps.
pub proof fn can_finish_from_slot(forecast: Forecast, steps: [Step], slots: [Slot], at: Size) {
  require is_timetable(forecast, steps, slots) and at < steps.size
  claim can_finish(forecast, steps, at, 2 * slots[at].work.from)
  decreases steps.size - at

  if at < steps.size - 1 { can_finish_from_slot(forecast, steps, slots, at + 1) }
}

spec fn Period.is_measured(self, forecast: Forecast) -> Bool {
  forecast.is_peak(2 * @from, 2 * @to, @peak) and @peak <= @limit
}

pub spec fn Slot.is_measured(self, forecast: Forecast) -> Bool {
  @work.is_measured(forecast) and if @pause is some(pause) { pause.is_measured(forecast) }
}

// Whether the visit couldn't be finished if step number `at` were followed by a shorter pause.
pub spec fn Slot.is_prompt(self, forecast: Forecast, steps: [Step], at: Int) -> Bool {
  if @pause is some(pause) {
    every next: Half {
      if 2 * pause.from <= next < 2 * pause.to { not can_finish(forecast, steps, at + 1, next) }
    }
  } else {
    true
  }
}

fn measure(forecast: Forecast, from: Time, to: Time, limit: Speed) -> Period {
  proved require forecast.is_safe(2 * from, 2 * to, limit)

  Period { from, to, limit, peak: forecast.peak(from, to, limit) }
}

// Does step number `at` from `start`, and then pauses no longer than the later steps need.
fn slot_from(forecast: Forecast, steps: [Step], starts: [TimeSet], at: Size, start: Time) -> Slot {
  proved require are_starts(forecast, steps, starts) and can_finish(forecast, steps, at, 2 * start)
  claim result.work.from == start
  claim result.obeys(forecast, steps[at]) and result.is_measured(forecast)
  claim result.is_prompt(forecast, steps, at)
  claim if at == steps.size - 1 {
    result.pause is none
  } else {
    can_finish(forecast, steps, at + 1, 2 * result.end())
  }

  step = steps[at]
  work = measure(forecast, start, start + step.duration, step.limit)
  if at == steps.size - 1 { return Slot { work, pause: none } }

  next = starts[at + 1].next_from(work.to) else panic("the search found a next start")
  if next == work.to { return Slot { work, pause: none } }

  allowed = step.pause else panic("the search only waits where a pause is allowed")
  Slot { work, pause: measure(forecast, work.to, next, allowed.limit) }
}

pub fn timetable_from(
  forecast: Forecast,
  visit: Visit,
  starts: [TimeSet],
  start: Time,
) -> List<Slot> {
  proved require are_starts(forecast, visit, starts) and can_finish(forecast, visit, 0, 2 * start)
  claim is_timetable(forecast, visit, result) and result[0].work.from == start
  claim every slot in result { slot.is_measured(forecast) }
  claim every at, slot in result { slot.is_prompt(forecast, visit, at) }

  var slots = List<Slot>(), time = start
  for at in 0..visit.size {
    invariant if at == 0 {
      time == start
    } else {
      slots[0].work.from == start and time == slots[at - 1].end()
    }

    invariant if at == visit.size {
      slots[at - 1].pause is none
    } else {
      can_finish(forecast, visit, at, 2 * time)
    }

    slot = slot_from(forecast, visit, starts, at, time)
    time = slot.end()
    slots.push(slot)
  }

  slots
}
