// Decides what the planner is told, either of the whole forecast or of one shift.
import ./blockers { Blocker }
import ./forecast { Forecast }
import ./overtime { Overtime }
import ./roster { Shift }
import ./search
import ./timetable { Opening }
import ./visit { Visit }

pub type Plan = workable(List<Opening>) | blocked(Blocker)

pub fn Plan.of(forecast: Forecast, visit: Visit) -> Plan {
  openings = timetable.find_openings(forecast, visit)
  if not openings.is_empty() { return :workable(openings) }

  // The two searches agree, so a visit with no start always has a blocker.
  :blocked(blockers.find(forecast, visit) else never)
}

// There's only `overtime` if the plan is blocked, and staying late would do.
pub data ShiftPlan { plan: Plan, overtime: Overtime? }

pub fn for_shifts(forecast: Forecast, visit: Visit, shifts: [Shift]) -> List<ShiftPlan> {
  proved require forecast.shift is none
  claim result.size == shifts.size

  starts = search.starts_by_step(forecast, visit)
  shifts.map(shift => {
    plan = Plan.of(forecast.during(shift.hours), visit)
    if plan is :workable(_) { return ShiftPlan { plan, overtime: none } }
    ShiftPlan { plan, overtime: overtime.find(forecast, visit, starts, shift.hours) }
  })
}
