// Decides what the planner is told, either of the whole forecast or of one shift.
import ./blockers { Blocker }
import ./forecast { Forecast }
import ./timetable { Opening }
import ./visit { Visit }

pub type Plan = workable(List<Opening>) | blocked(Blocker)

pub fn Plan.of(forecast: Forecast, visit: Visit) -> Plan {
  openings = timetable.find_openings(forecast, visit)
  if not openings.is_empty() { return :workable(openings) }

  // The two searches agree, so a visit with no start always has a blocker.
  :blocked(blockers.find(forecast, visit) else never)
}
