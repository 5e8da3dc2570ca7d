// Proofs that what would hurt a crew or a planner never happens. Nothing here runs. The other
// modules claim that they follow their rules, and these would fail if a rule itself were wrong.
import ./forecast { Forecast, is_calm, safe_time_is_calm }
import ./later { advise, work_time }
import ./openings { Opening, find_openings, is_safe_slid }
import ./plan { RosterPlan }
import ./roster { Shift }
import ./search
import ./times { Hours, Time }
import ./timetable { Slot, is_timetable }
import ./visit { Visit }

// The harms of any plan, put without the terms that the search is proved against. The first is that
// the planner isn't shown a start, though somebody could draw up a timetable for it.
pub proof fn no_start_is_missed(forecast: Forecast, visit: Visit, slots: [Slot]) {
  require is_timetable(forecast, visit, slots)
  claim any opening in find_openings(forecast, visit) {
    opening.starts.from <= slots[0].work.from <= opening.starts.to
  }

  timetable.can_finish_from_slot(forecast, visit, slots, 0)
}

// The second is that the crew spends a second on the turbine without two readings around it that
// are close together, and both within the limit for what the crew is doing.
pub proof fn crew_is_never_exposed(forecast: Forecast, visit: Visit, slots: [Slot], second: Time) {
  require is_timetable(forecast, visit, slots)
  require slots[0].work.from <= second < slots[slots.size - 1].work.to
  claim any at, slot in slots {
    (slot.work.from <= second < slot.work.to and is_calm(forecast, second, visit[at].limit))
      or (slot.work.to <= second < slot.end()
        and visit[at].pause is some(pause)
        and is_calm(forecast, second, pause.limit))
  }

  at = slots.find_where(slot => second < slot.end()) else return
  if second < slots[at].work.to {
    safe_time_is_calm(forecast, slots[at].work.from, slots[at].work.to, visit[at].limit, second)
  } else if visit[at].pause is some(pause) {
    // A second in a slot that isn't work is part of its pause.
    safe_time_is_calm(forecast, slots[at].work.to, slots[at].end(), pause.limit, second)
  }
}

// The third is that the same happens to a crew that does everything `delay` seconds later than its
// timetable says, though it started no later than the planner was told that it could.
pub proof fn sliding_never_exposes_crew(
  forecast: Forecast,
  visit: Visit,
  opening: Opening,
  delay: Size,
  second: Time,
) {
  require find_openings(forecast, visit).has(opening)
  require opening.timetable[0].work.from + delay <= opening.slides_to
  claim every at, slot in opening.timetable {
    (if slot.work.from <= second - delay < slot.work.to {
      is_calm(forecast, second, visit[at].limit)
    })
      and if slot.work.to <= second - delay < slot.end() {
        visit[at].pause is some(pause) and is_calm(forecast, second, pause.limit)
      }
  } by {
    if slot.work.from <= second - delay < slot.work.to {
      safe_time_is_calm(
        forecast,
        slot.work.from + delay,
        slot.work.to + delay,
        slot.work.limit,
        second,
      )
    } else if slot.pause is some(pause) and pause.from <= second - delay < pause.to {
      safe_time_is_calm(forecast, pause.from + delay, pause.to + delay, pause.limit, second)
    }
  }

  prove every slot in opening.timetable { is_safe_slid(forecast, slot, 2 * delay) }
}

// Whether a timetable is safe by the whole forecast, and has the crew out only during `hours`.
spec fn is_inside(forecast: Forecast, visit: Visit, slots: [Slot], hours: Hours) -> Bool {
  is_timetable(forecast, visit, slots)
    and hours.from <= slots[0].work.from
    and slots[slots.size - 1].work.to <= hours.to
}

// The harms of a roster, put without the rule that time outside a shift is unsafe. The first is
// that a start in a range has no timetable inside the shift.
pub proof fn every_start_keeps_to_its_shift(
  forecast: Forecast,
  visit: Visit,
  hours: Hours,
  opening: Opening,
  start: Time,
) {
  require forecast.shift is none
  require find_openings(forecast.during(hours), visit).has(opening)
  require opening.starts.from <= start <= opening.starts.to

  spec during = forecast.during(hours)
  claim if search.starts_by_step(during, visit) returns starts {
    slots = timetable.timetable_from(during, visit, starts, start)
    is_inside(forecast, visit, slots, hours) and slots[0].work.from == start
  }

  prove every slots: List<Slot> {
    if is_timetable(during, visit, slots) { is_inside(forecast, visit, slots, hours) }
  } by {
    timetable.timetables_in_shift(forecast, visit, slots, hours)
  }
}

// The second is that a timetable leaves the shift, as it's printed or when it's slid as far as the
// planner was told that it could go.
pub proof fn every_slide_keeps_to_its_shift(
  forecast: Forecast,
  visit: Visit,
  hours: Hours,
  opening: Opening,
) {
  require forecast.shift is none
  require find_openings(forecast.during(hours), visit).has(opening)
  claim is_inside(forecast, visit, opening.timetable, hours)
  claim every slot in opening.timetable {
    hours.from <= slot.work.from
      and slot.end() + (opening.slides_to - opening.timetable[0].work.from) <= hours.to
  }

  timetable.timetables_in_shift(forecast, visit, opening.timetable, hours)
  prove every slot in opening.timetable {
    is_safe_slid(forecast.during(hours), slot, 2 * (opening.slides_to - opening.starts.from))
  }
}

// The third is that the planner isn't shown a start, though somebody could draw up a timetable for
// it inside the shift.
pub proof fn no_start_in_a_shift_is_missed(
  forecast: Forecast,
  visit: Visit,
  shifts: [Shift],
  at: Size,
  slots: [Slot],
) {
  require forecast.shift is none and at < shifts.size
  require is_inside(forecast, visit, slots, shifts[at].hours)
  claim if RosterPlan.of(forecast, visit, shifts) returns roster {
    roster.shifts[at].plan.outcome is :workable(openings)
      and any opening in openings { opening.starts.holds(2 * slots[0].work.from) }
  }

  timetable.timetables_in_shift(forecast, visit, slots, shifts[at].hours)
  timetable.can_finish_from_slot(forecast.during(shifts[at].hours), visit, slots, 0)
}

// The harms of a suggestion. The first is that a crew that follows it spends a second of a step
// without two readings around it that are close together, and both within that step's limit.
pub proof fn suggested_start_never_exposes_crew(
  forecast: Forecast,
  visit: Visit,
  slots: [Slot],
  start: Time,
  at: Size,
  second: Time,
) {
  require is_timetable(forecast, visit, slots)
  require advise(forecast, visit, slots) is some(advice) and advice.verdict == :safe(start)
  require at < visit.size
  require 0 <= second - start - work_time(visit[..at]) < visit[at].duration
  claim is_calm(forecast, second, visit[at].limit)

  spec from = start + work_time(visit[..at])
  safe_time_is_calm(forecast, from, from + visit[at].duration, visit[at].limit, second)
}

// The second is that it has the crew out before its shift begins, or after it ends.
pub proof fn suggested_start_keeps_to_its_shift(
  forecast: Forecast,
  visit: Visit,
  slots: [Slot],
  hours: Hours,
  start: Time,
) {
  require forecast.shift == some(hours)
  require is_timetable(forecast, visit, slots)
  require advise(forecast, visit, slots) is some(advice) and advice.verdict == :safe(start)
  claim hours.from <= start and start + work_time(visit) <= hours.to
}
