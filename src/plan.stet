// Decides what the planner is told, either of the whole forecast or of one shift.
import ./blockers { Blocker }
import ./forecast { Forecast }
import ./overtime { Overtime, could_start }
import ./roster { Shift }
import ./search
import ./times { Half, Hours, Time }
import ./timetable { Opening, Slot, is_timetable }
import ./visit { Visit }

pub type Plan = workable(List<Opening>) | blocked(Blocker)

pub fn Plan.of(forecast: Forecast, visit: Visit) -> Plan {
  openings = timetable.find_openings(forecast, visit)
  if not openings.is_empty() { return :workable(openings) }

  // The two searches agree, so a visit with no start always has a blocker.
  :blocked(blockers.find(forecast, visit) else never)
}

// There's only `overtime` if the plan is blocked, and staying late would do.
pub data ShiftPlan { plan: Plan, overtime: Overtime? }

pub fn for_shifts(forecast: Forecast, visit: Visit, shifts: [Shift]) -> List<ShiftPlan> {
  proved require forecast.shift is none
  claim result.size == shifts.size

  // Each shift is planned on its own, so the searches' claims hold for it.
  claim every at, planned in result {
    during = forecast.during(shifts[at].hours)
    match planned.plan {
      :workable(openings) =>
        not openings.is_empty() and openings == timetable.find_openings(during, visit)
      :blocked(blocker) => some(blocker) == blockers.find(during, visit)
    }
  }

  // Overtime is quoted just when the shift is blocked, and some start in it would work.
  claim every at, planned in result {
    hours = shifts[at].hours
    if planned.overtime is some(quoted) {
      planned.plan is :blocked(_) and quoted.is_right(forecast, visit, hours)
    } else {
      planned.plan is :workable(_)
        or every start: Half { not could_start(forecast, visit, hours, start) }
    }
  }

  // Every quote comes with its timetable.
  claim every planned in result {
    if planned.overtime is some(quoted) { quoted.has_right_timetable(forecast, visit) }
  }

  starts = search.starts_by_step(forecast, visit)
  shifts.map(shift => {
    plan = Plan.of(forecast.during(shift.hours), visit)
    if plan is :workable(_) { return ShiftPlan { plan, overtime: none } }
    ShiftPlan { plan, overtime: overtime.find(forecast, visit, starts, shift.hours) }
  })
}

// Whether a timetable is safe by the whole forecast, and has the crew out only during `hours`.
spec fn is_inside(forecast: Forecast, visit: Visit, slots: [Slot], hours: Hours) -> Bool {
  is_timetable(forecast, visit, slots)
    and hours.from <= slots[0].work.from
    and slots[slots.size - 1].work.to <= hours.to
}

// The harms of a roster, put without the rule that time outside a shift is unsafe. The first is
// that a start in a range has no timetable inside the shift.
pub proof fn every_start_keeps_to_its_shift(
  forecast: Forecast,
  visit: Visit,
  hours: Hours,
  opening: Opening,
  start: Time,
) {
  require forecast.shift is none
  require timetable.find_openings(forecast.during(hours), visit).has(opening)
  require opening.starts.from <= start <= opening.starts.to

  spec during = forecast.during(hours)
  claim if search.starts_by_step(during, visit) returns starts {
    slots = timetable.timetable_from(during, visit, starts, start)
    is_inside(forecast, visit, slots, hours) and slots[0].work.from == start
  }

  prove every slots: List<Slot> {
    if is_timetable(during, visit, slots) { is_inside(forecast, visit, slots, hours) }
  } by {
    timetable.timetables_in_shift(forecast, visit, slots, hours)
  }
}

// The second is that a timetable leaves the shift, as it's printed or when it's slid as far as the
// planner was told that it could go.
pub proof fn every_slide_keeps_to_its_shift(
  forecast: Forecast,
  visit: Visit,
  hours: Hours,
  opening: Opening,
) {
  require forecast.shift is none
  require timetable.find_openings(forecast.during(hours), visit).has(opening)
  claim is_inside(forecast, visit, opening.timetable, hours)
  claim every slot in opening.timetable {
    hours.from <= slot.work.from
      and slot.end() + (opening.slides_to - opening.timetable[0].work.from) <= hours.to
  }

  timetable.timetables_in_shift(forecast, visit, opening.timetable, hours)
  prove every slot in opening.timetable {
    slot.is_safe_slid(forecast.during(hours), 2 * (opening.slides_to - opening.starts.from))
  }
}

// The third is that the planner isn't shown a start, though somebody could draw up a timetable for
// it inside the shift.
pub proof fn no_start_in_a_shift_is_missed(
  forecast: Forecast,
  visit: Visit,
  shifts: [Shift],
  at: Size,
  slots: [Slot],
) {
  require forecast.shift is none and at < shifts.size
  require is_inside(forecast, visit, slots, shifts[at].hours)
  claim if for_shifts(forecast, visit, shifts) returns plans {
    plans[at].plan is :workable(openings)
      and any opening in openings { opening.starts.holds(2 * slots[0].work.from) }
  }

  timetable.timetables_in_shift(forecast, visit, slots, shifts[at].hours)
  timetable.can_finish_from_slot(forecast.during(shifts[at].hours), visit, slots, 0)
}
