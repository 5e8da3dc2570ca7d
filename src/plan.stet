// Decides what the planner is told, either of the whole forecast or of one shift.
import ./blockers { Blocker }
import ./forecast { Forecast }
import ./openings { Opening, find_openings }
import ./overtime { Overtime, could_start }
import ./roster { Shift }
import ./search
import ./times { Half }
import ./visit { Visit }

pub type Plan = workable(List<Opening>) | blocked(Blocker)

pub fn Plan.of(forecast: Forecast, visit: Visit) -> Plan {
  openings = find_openings(forecast, visit)
  if not openings.is_empty() { return :workable(openings) }

  // The two searches agree, so a visit with no start always has a blocker.
  :blocked(blockers.find(forecast, visit) else never)
}

// There's only `overtime` if the plan is blocked, and staying late would do.
pub data ShiftPlan { plan: Plan, overtime: Overtime? }

pub fn for_shifts(forecast: Forecast, visit: Visit, shifts: [Shift]) -> List<ShiftPlan> {
  proved require forecast.shift is none
  claim result.size == shifts.size

  // Each shift is planned on its own, so the searches' claims hold for it.
  claim every at, planned in result {
    during = forecast.during(shifts[at].hours)
    match planned.plan {
      :workable(openings) => not openings.is_empty() and openings == find_openings(during, visit)
      :blocked(blocker) => some(blocker) == blockers.find(during, visit)
    }
  }

  // Overtime is quoted just when the shift is blocked, and some start in it would work.
  claim every at, planned in result {
    hours = shifts[at].hours
    if planned.overtime is some(quoted) {
      planned.plan is :blocked(_) and quoted.is_right(forecast, visit, hours)
    } else {
      planned.plan is :workable(_)
        or every start: Half { not could_start(forecast, visit, hours, start) }
    }
  }

  // Every quote comes with its timetable.
  claim every planned in result {
    if planned.overtime is some(quoted) { quoted.has_right_timetable(forecast, visit) }
  }

  starts = search.starts_by_step(forecast, visit)
  shifts.map(shift => {
    plan = Plan.of(forecast.during(shift.hours), visit)
    if plan is :workable(_) { return ShiftPlan { plan, overtime: none } }
    ShiftPlan { plan, overtime: overtime.find(forecast, visit, starts, shift.hours) }
  })
}
