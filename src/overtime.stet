// Works out how late a crew would have to stay, if the visit doesn't fit in its shift.
import ./forecast { Forecast }
import ./times { Hours, Time, TimeSet }
import ./timetable { are_starts }
import ./visit { Visit, is_workable }

// The crew starts in its shift, and finishes `length` seconds after the shift ends.
pub data Overtime { start: Time, finish: Time, length: Int } where length > 0

// `starts` is the search's result for the whole forecast, which all the shifts share.
pub fn find(forecast: Forecast, visit: Visit, starts: [TimeSet], hours: Hours) -> Overtime? {
  proved require forecast.shift is none and are_starts(forecast, visit, starts)
  proved require not is_workable(forecast.during(hours), visit)

  start = try starts[0].next_from(hours.from)
  if start >= hours.to { return none }

  slots = timetable.timetable_from(forecast, visit, starts, start)
  finish = slots[slots.size - 1].work.to

  // If this timetable ended inside the shift, the shift would be workable.
  proof timetable.timetables_in_shift(forecast, visit, slots, hours)
  prove finish > hours.to by {
    if finish <= hours.to {
      timetable.can_finish_from_slot(forecast.during(hours), visit, slots, 0)
    }
  }

  Overtime { start, finish, length: finish - hours.to }
}
