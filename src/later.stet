// Judges the later start that would let a crew do its waiting at base, and still finish at the same
// time.
import ./forecast { Forecast, Speed }
import ./times { Seconds, Time }
import ./timetable { Slot, is_timetable }
import ./visit { Step, Visit }

// What would come of starting `delay` later than a timetable does, and taking no pauses.
pub data Advice { delay: Seconds, verdict: Verdict }

// Step number `at` is the first that would be unsafe, and `wind` is the highest in all of it.
pub type Verdict = safe(start: Time) | too_windy(at: Size, wind: Speed)

// No reading is over this, so a time is within it just if its wind is known.
const no_limit: Speed = Speed.units(Int.max_value())

pub spec fn work_time(steps: [Step]) -> Int { steps.sum(step => step.duration) }

spec fn pause_time(slots: [Slot]) -> Int {
  slots.sum(slot => if slot.pause is some(pause) { pause.to - pause.from } else { 0 })
}

// Whether the first `count` steps are safe, if the visit begins at `start` and has no pauses.
spec fn works_unpaused(forecast: Forecast, steps: [Step], start: Int, count: Int) -> Bool {
  every at, step in steps {
    if at < count {
      step.can_start(forecast, 2 * (start + work_time(steps[..at])))
    }
  }
}

spec fn Verdict.is_right(self, forecast: Forecast, steps: [Step], start: Int) -> Bool {
  match self {
    :safe(time) => time == start and works_unpaused(forecast, steps, start, steps.size)
    :too_windy(at, wind) => {
      if at >= steps.size { return false }
      from = start + work_time(steps[..at])
      works_unpaused(forecast, steps, start, at)
        and not steps[at].can_start(forecast, 2 * from)
        and forecast.is_peak(2 * from, 2 * (from + steps[at].duration), wind)
        and wind > steps[at].limit
    }
  }
}

pub fn advise(forecast: Forecast, visit: Visit, slots: [Slot]) -> Advice? {
  proved require is_timetable(forecast, visit, slots)
  claim terminates

  // Every timetable that pauses gets advice, and no other does.
  claim (result is not none) == any slot in slots { slot.pause is not none }

  // It's about the timetable's start plus its pauses. From then, with every step at full length,
  // the visit would end just as the timetable does.
  claim if result is some(advice) {
    start = slots[0].work.from + advice.delay
    advice.delay == pause_time(slots)
      and start + work_time(visit) == slots[slots.size - 1].work.to
      and advice.verdict.is_right(forecast, visit, start)
  }

  proof times_add_up(forecast, visit, slots, slots.size)
  proof wind_is_known(forecast, visit, slots, slots.size)

  var delay = 0
  for at, slot in slots {
    invariant delay == pause_time(slots[..at])

    // The pauses so far lie inside the timetable, so their total can't overflow.
    proof times_add_up(forecast, visit, slots, at + 1)
    delay += slot.end() - slot.work.to
  }

  if delay == 0 { return none }
  Advice { delay, verdict: judge(forecast, visit, slots[0].work.from + delay) }
}

fn judge(forecast: Forecast, visit: Visit, start: Time) -> Verdict {
  proved require forecast.is_safe(2 * start, 2 * (start + work_time(visit)), no_limit)
  claim result.is_right(forecast, visit, start)

  var from = start
  for at, step in visit {
    invariant from == start + work_time(visit[..at]) and works_unpaused(forecast, visit, start, at)

    wind = forecast.peak(from, from + step.duration, no_limit)
    if wind > step.limit { return :too_windy(at, wind) }
    from += step.duration
  }

  :safe(start)
}

// The first `count` slots have no missing reading or overlong gap, and keep to the forecast and any
// shift. So only wind can stop a step that's moved to another time inside them.
proof fn wind_is_known(forecast: Forecast, steps: [Step], slots: [Slot], count: Int) {
  require is_timetable(forecast, steps, slots) and 1 <= count <= slots.size
  claim forecast.is_safe(2 * slots[0].work.from, 2 * slots[count - 1].end(), no_limit)
  decreases count

  if count > 1 { wind_is_known(forecast, steps, slots, count - 1) }
}

// The first `count` slots last as long as their work and their pauses, and no pause is empty.
proof fn times_add_up(forecast: Forecast, steps: [Step], slots: [Slot], count: Int) {
  require is_timetable(forecast, steps, slots) and 1 <= count <= slots.size
  claim slots[0].work.from + pause_time(slots[..count]) + work_time(steps[..count])
    == slots[count - 1].end()
  claim pause_time(slots[..count]) >= 0
  claim (pause_time(slots[..count]) > 0) == any at in 0..count { slots[at].pause is not none }
  decreases count

  if count > 1 { times_add_up(forecast, steps, slots, count - 1) }
}
