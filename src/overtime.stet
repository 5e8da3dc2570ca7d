// Works out how late a crew would have to stay, if the visit doesn't fit in its shift.
import ./forecast { Forecast }
import ./search { are_starts }
import ./times { Half, Hours, Time, TimeSet }
import ./timetable { Slot, is_timetable }
import ./visit { Step, Visit, can_finish, is_workable }

// The crew starts in its shift, and finishes `length` seconds after the shift ends.
pub data Overtime { timetable: List<Slot>, length: Int }
  where not timetable.is_empty() and length > 0

pub fn Overtime.start(self) -> Time { @timetable[0].work.from }

pub fn Overtime.finish(self) -> Time { @timetable[@timetable.size - 1].work.to }

// Whether `start`, in half seconds, is in the shift and would work with no roster.
pub spec fn could_start(forecast: Forecast, steps: [Step], hours: Hours, start: Int) -> Bool {
  2 * hours.from <= start < 2 * hours.to and can_finish(forecast, steps, 0, start)
}

// It's for the earliest start that could work. If the shift ran on for that long, the visit would
// fit in it from that start, and if it ended any sooner, the visit wouldn't fit from any.
pub spec fn Overtime.is_right(self, forecast: Forecast, steps: [Step], hours: Hours) -> Bool {
  @finish() == hours.to + @length
    and could_start(forecast, steps, hours, 2 * @start())
    and (every other: Half {
      if could_start(forecast, steps, hours, other) { 2 * @start() <= other }
    })
    and every longer: Hours {
      if longer.from == hours.from {
        if longer.to >= @finish() {
          can_finish(forecast.during(longer), steps, 0, 2 * @start())
        } else {
          not is_workable(forecast.during(longer), steps)
        }
      }
    }
}

// The timetable is safe with no roster. It has the true peak for each period, and pauses no longer
// than it has to.
pub spec fn Overtime.has_right_timetable(self, forecast: Forecast, steps: [Step]) -> Bool {
  is_timetable(forecast, steps, @timetable)
    and (every slot in @timetable { slot.is_measured(forecast) })
    and every at, slot in @timetable { slot.is_prompt(forecast, steps, at) }
}

// `starts` is the search's result for the whole forecast, which all the shifts share.
pub fn find(forecast: Forecast, visit: Visit, starts: [TimeSet], hours: Hours) -> Overtime? {
  proved require forecast.shift is none and are_starts(forecast, visit, starts)
  proved require not is_workable(forecast.during(hours), visit)
  claim terminates
  claim if result is some(overtime) {
    overtime.is_right(forecast, visit, hours) and overtime.has_right_timetable(forecast, visit)
  } else {
    every start: Half { not could_start(forecast, visit, hours, start) }
  }

  start = try starts[0].next_from(hours.from)
  if start >= hours.to { return none }

  slots = timetable.timetable_from(forecast, visit, starts, start)
  finish = slots[slots.size - 1].work.to

  // A shift that lasts until then has this timetable. So this one ends sooner, as it's blocked.
  prove every longer: Hours {
    if longer.from == hours.from and longer.to >= finish {
      can_finish(forecast.during(longer), visit, 0, 2 * start)
    }
  } by {
    timetable.timetables_in_shift(forecast, visit, slots, longer)
    timetable.can_finish_from_slot(forecast.during(longer), visit, slots, 0)
  }

  // Any other start is no earlier, and can't catch up.
  prove every longer: Hours, other: Half {
    if longer.from == hours.from and can_finish(forecast.during(longer), visit, 0, other) {
      longer.to >= finish
    }
  } by {
    works_with_no_roster(forecast, visit, longer, 0, other)
    never_overtaken(forecast, visit, slots, longer, 0, other)
  }

  Overtime { timetable: slots, length: finish - hours.to }
}

proof fn works_with_no_roster(
  forecast: Forecast,
  steps: [Step],
  hours: Hours,
  at: Int,
  start: Int,
) {
  require forecast.shift is none and can_finish(forecast.during(hours), steps, at, start)
  claim can_finish(forecast, steps, at, start)
  decreases steps.size - at

  if at >= steps.size - 1 { return }
  prove every next: Half {
    if can_finish(forecast.during(hours), steps, at + 1, next) {
      can_finish(forecast, steps, at + 1, next)
    }
  } by {
    works_with_no_roster(forecast, steps, hours, at + 1, next)
  }
}

// A crew that begins step number `at` no earlier than a timetable with the shortest pauses does,
// finishes no earlier. To get ahead, it would have to begin a step during one of those pauses.
proof fn never_overtaken(
  forecast: Forecast,
  steps: [Step],
  slots: [Slot],
  hours: Hours,
  at: Int,
  start: Int,
) {
  require forecast.shift is none and is_timetable(forecast, steps, slots)
  require every i, slot in slots { slot.is_prompt(forecast, steps, i) }
  require can_finish(forecast.during(hours), steps, at, start) and 2 * slots[at].work.from <= start
  claim slots[slots.size - 1].work.to <= hours.to
  decreases steps.size - at

  if at >= steps.size - 1 { return }
  prove every next: Half {
    if next >= start + 2 * steps[at].duration
        and can_finish(forecast.during(hours), steps, at + 1, next) {
      slots[slots.size - 1].work.to <= hours.to
    }
  } by {
    works_with_no_roster(forecast, steps, hours, at + 1, next)
    never_overtaken(forecast, steps, slots, hours, at + 1, next)
  }
}
