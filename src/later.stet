// Finds the later start that lets a crew do its waiting at base, and still finish at the same time.
import ./forecast { Forecast }
import ./times { Hours, Time }
import ./timetable { Opening, Slot, is_calm, is_timetable }
import ./visit { Step, Visit }

spec fn work_time(steps: [Step]) -> Int { steps.sum(step => step.duration) }

spec fn pause_time(slots: [Slot]) -> Int {
  slots.sum(slot => if slot.pause is some(pause) { pause.to - pause.from } else { 0 })
}

// Whether the steps from number `first` on are safe, if the visit begins at `start` and has no
// pauses.
spec fn works_unpaused(forecast: Forecast, steps: [Step], start: Int, first: Int) -> Bool {
  every at, step in steps {
    if at >= first {
      step.can_start(forecast, 2 * (start + work_time(steps[..at])))
    }
  }
}

// For each opening, returns the start from which the visit ends with its timetable, but has no
// pauses. That's none if the timetable has no pause, or if a step would be unsafe at its new time.
// It takes all the openings at once, so that each step's windows are only found once.
pub fn find_starts(forecast: Forecast, visit: Visit, openings: [Opening]) -> List<Time?> {
  proved require every opening in openings { is_timetable(forecast, visit, opening.timetable) }
  claim terminates
  claim result.size == openings.size

  // It's the timetable's start plus its pauses, and is given just when there's a pause and it's
  // safe.
  claim every i, opening in openings {
    start = opening.timetable[0].work.from + pause_time(opening.timetable)
    has_pause = any slot in opening.timetable { slot.pause is not none }
    if has_pause and works_unpaused(forecast, visit, start, 0) {
      result[i] is some(found) and found == start
    } else {
      result[i] is none
    }
  }

  // It's later, and with every step at full length, the visit ends just as the timetable does.
  claim every i, opening in openings {
    if result[i] is some(start) {
      start > opening.timetable[0].work.from
        and start + work_time(visit) == opening.timetable[visit.size - 1].work.to
    }
  }

  prove every opening in openings {
    slots = opening.timetable
    slots[0].work.from + pause_time(slots) + work_time(visit) == slots[visit.size - 1].work.to
      and (pause_time(slots) > 0) == any slot in slots { slot.pause is not none }
  } by {
    times_add_up(forecast, visit, opening.timetable, visit.size)
  }

  // Going backward from the finish, each step has to end just as the next begins.
  var starts: List<Time?> = openings.map(opening => some(opening.timetable[visit.size - 1].work.to))
  for at, step in reverse visit {
    invariant starts.size == openings.size
    invariant every i, opening in openings {
      start = opening.timetable[visit.size - 1].work.to - work_time(visit)
      if starts[i] is some(time) {
        time == start + work_time(visit[..at]) and works_unpaused(forecast, visit, start, at)
      } else {
        not works_unpaused(forecast, visit, start, at)
      }
    }

    starts = safe_starts(forecast, step, starts)
  }

  List.filled_by(openings.size, at => {
    start = try starts[at]
    if start > openings[at].timetable[0].work.from { some(start) } else { none }
  })
}

// For each of `ends`, returns when `step` would have to begin, or none if it's unsafe from then.
fn safe_starts(forecast: Forecast, step: Step, ends: [Time?]) -> List<Time?> {
  claim result.size == ends.size
  claim every i in 0..ends.size {
    if ends[i] is some(end) and step.can_start(forecast, 2 * (end - step.duration)) {
      result[i] is some(start) and start == end - step.duration
    } else {
      result[i] is none
    }
  }

  windows = forecast.windows(step.limit)
  ends.map(maybe_end => {
    end = try maybe_end
    start = end - step.duration
    window = try windows.get(windows.partition_point(window => window.to < end))
    if window.from <= start { some(start) } else { none }
  })
}

// The first `count` slots last as long as their work and their pauses, and no pause is empty.
proof fn times_add_up(forecast: Forecast, steps: [Step], slots: [Slot], count: Int) {
  require is_timetable(forecast, steps, slots) and 1 <= count <= slots.size
  claim slots[0].work.from + pause_time(slots[..count]) + work_time(steps[..count])
    == slots[count - 1].end()
  claim pause_time(slots[..count]) >= 0
  claim (pause_time(slots[..count]) > 0) == any at in 0..count { slots[at].pause is not none }
  decreases count

  if count > 1 { times_add_up(forecast, steps, slots, count - 1) }
}

// The harms of a suggestion. The first is that a crew that follows it spends a second of a step
// without two readings around it that are close together, and both within that step's limit.
pub proof fn later_crew_is_never_exposed(
  forecast: Forecast,
  visit: Visit,
  start: Time,
  at: Size,
  second: Time,
) {
  require find_starts(forecast, visit, timetable.find_openings(forecast, visit)).has(start)
  require at < visit.size
  require 0 <= second - start - work_time(visit[..at]) < visit[at].duration
  claim is_calm(forecast, second, visit[at].limit)

  spec from = start + work_time(visit[..at])
  timetable.safe_time_is_calm(forecast, from, from + visit[at].duration, visit[at].limit, second)
}

// The second is that it has the crew out before its shift begins, or after it ends.
pub proof fn later_crew_keeps_to_its_shift(
  forecast: Forecast,
  visit: Visit,
  hours: Hours,
  start: Time,
) {
  require forecast.shift == some(hours)
  require find_starts(forecast, visit, timetable.find_openings(forecast, visit)).has(start)
  claim hours.from <= start and start + work_time(visit) <= hours.to
}
