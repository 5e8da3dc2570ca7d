import ./helpers { every_ten, step }
import ./model
import ./openings { find_openings }
import ./visit { Pause }

test "a pause is as short as it can be, and may have the tightest margin" {
  visit = [step(5, 9, Pause { limit: 9.5 }), step(10, 7)]
  [opening] = find_openings(every_ten([7.5, 7.5, 9, 5, 5, 5]), visit) else panic("expected a range")
  expect opening.timetable[0].pause == Period { from: 5, to: 30, limit: 9.5, peak: 9 }
  expect tightest_margin(opening.timetable) == 0.5
}

test "the crew waits past a calm spell that leads nowhere" {
  visit = [step(10, 1, Pause { limit: 9 }), step(10, 5), step(10, 3)]
  forecast = every_ten([1, 1, 5, 9, 5, 3, 3])
  [opening] = find_openings(forecast, visit) else panic("expected a range")
  expect opening.timetable.map(slot => slot.work.from) == [0, 40, 50]
}

test "no pause is taken after the last step" {
  [opening] = find_openings(every_ten([1, 1]), [step(10, 1, Pause { limit: 0 })])
    else panic("expected a range")
  expect opening.timetable[0].pause is none
}

fn least_to_spare(case: model.Case, timetable: [Slot]) -> Speed? {
  var margins = List<Speed>()
  for at, slot in timetable {
    planned = case.visit[at]
    for half in 2 * slot.work.from..2 * slot.end() {
      limit = if half < 2 * slot.work.to { planned.limit } else { try planned.pause?.limit }
      margins.push(limit - (try model.wind_in(case.forecast, half)))
    }
  }

  margins.min()
}

test "the margin is the least that any half second has to spare" (seed: u64) {
  for case in model.cases_with_shifts(seed) {
    for opening in find_openings(case.forecast, case.visit) {
      expect least_to_spare(case, opening.timetable) == tightest_margin(opening.timetable)
    }
  }
}
