// Decides what the planner is told, either of the whole forecast or of each shift.
import ./blockers { Blocker }
import ./forecast { Forecast }
import ./openings { Opening, find_openings }
import ./overtime { Overtime, could_start }
import ./roster { Shift }
import ./search
import ./times { Half }
import ./timetable { is_timetable }
import ./visit { Visit }

pub type Outcome = workable(List<Opening>) | blocked(Blocker)

// An outcome, with the forecast and the visit that it's for. A shift's forecast has that shift.
pub type Plan {
  pub readonly forecast: Forecast,
  pub readonly visit: read Visit,
  pub readonly outcome: Outcome,
}
  claim match @outcome {
    :workable(openings) => every opening in openings {
      is_timetable(@forecast, @visit, opening.timetable)
    }
    :blocked(blocker) => blocker.names_steps_of(@visit)
  }

pub fn Plan.of(take forecast: Forecast, visit: Visit) -> Plan {
  openings = find_openings(forecast, visit)
  if not openings.is_empty() {
    return Plan { forecast, visit, outcome: :workable(openings) }
  }

  // The two searches agree, so a visit with no start always has a blocker.
  blocker = blockers.find(forecast, visit) else never
  Plan { forecast, visit, outcome: :blocked(blocker) }
}

pub fn Plan.is_workable(self) -> Bool { @outcome is :workable(_) }

// There's only `overtime` if the plan is blocked, and staying late would do.
pub data ShiftPlan { shift: read Shift, plan: Plan, overtime: Overtime? }

// Overtime runs past its shift, so its timetable is for the whole `forecast`.
pub type RosterPlan { pub readonly forecast: Forecast, pub readonly shifts: List<ShiftPlan> }
  // Every quote comes with its timetable.
  claim every planned in @shifts {
    if planned.overtime is some(quoted) {
      quoted.has_right_timetable(@forecast, planned.plan.visit)
    }
  }

pub fn RosterPlan.of(forecast: Forecast, visit: Visit, shifts: [Shift]) -> RosterPlan {
  proved require forecast.shift is none
  claim result.forecast == forecast and result.shifts.size == shifts.size

  // Each shift is planned on its own, so the searches' claims hold for it.
  claim every at, planned in result.shifts {
    during = forecast.during(shifts[at].hours)
    planned.shift == shifts[at]
      and planned.plan.forecast == during
      and planned.plan.visit == visit
      and match planned.plan.outcome {
        :workable(openings) => not openings.is_empty() and openings == find_openings(during, visit)
        :blocked(blocker) => some(blocker) == blockers.find(during, visit)
      }
  }

  // Overtime is quoted just when the shift is blocked, and some start in it would work.
  claim every at, planned in result.shifts {
    hours = shifts[at].hours
    if planned.overtime is some(quoted) {
      planned.plan.outcome is :blocked(_) and quoted.is_right(forecast, visit, hours)
    } else {
      planned.plan.outcome is :workable(_)
        or every start: Half { not could_start(forecast, visit, hours, start) }
    }
  }

  starts = search.starts_by_step(forecast, visit)
  plans = shifts.map(shift => {
    plan = Plan.of(forecast.during(shift.hours), visit)
    if plan.is_workable() { return ShiftPlan { shift, plan, overtime: none } }
    ShiftPlan { shift, plan, overtime: overtime.find(forecast, visit, starts, shift.hours) }
  })

  RosterPlan { forecast, shifts: plans }
}

pub fn RosterPlan.workable_count(self) -> Size {
  @shifts.count(planned => planned.plan.is_workable())
}
