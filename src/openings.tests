import ./helpers { every_ten, spans, step }
import ./model
import ./timetable { tightest_margin }
import ./visit { Pause }

test "each range has a timetable for its first start" {
  [early, late] = find_openings(every_ten([5, 6, 9, 2, 3]), [step(4, 8), step(3, 7)])
    else panic("expected two ranges")
  expect early.starts == Span { from: 0, to: 3 } and late.starts == Span { from: 30, to: 33 }
  expect late.timetable == [
    Slot { work: Period { from: 30, to: 34, limit: 8, peak: 3 }, pause: none },
    Slot { work: Period { from: 34, to: 37, limit: 7, peak: 3 }, pause: none },
  ]
  expect tightest_margin(early.timetable) == 1 and tightest_margin(late.timetable) == 4
}

test "starts that wait for different calm spells make one range" {
  visit = [step(5, 9, Pause { limit: 9, longest: 30 }), step(10, 5)]
  openings = find_openings(every_ten([9, 5, 5, 9, 5, 5]), visit)
  expect openings.map(opening => opening.starts) == spans([(0, 35)])
}

// From 9 the crew goes straight on, and from 10 it can pause. Between them it can do neither.
test "two ranges may be only a second apart" {
  visit = [step(10, 9, Pause { limit: 5 }), step(1, 9), step(10, 1)]
  openings = find_openings(every_ten([9, 9, 1, 1, 5, 1, 1]), visit)
  expect openings.map(opening => opening.starts) == spans([(9, 9), (10, 39)])
}

test "the ranges match a model that tries every half second" (seed: u64) {
  for case in model.cases_with_shifts(seed) {
    openings = find_openings(case.forecast, case.visit)
    found = model.halves(case.forecast).filter(half => {
      openings.any(opening => 2 * opening.starts.from <= half <= 2 * opening.starts.to)
    })

    expect found == model.workable_halves(case.forecast, case.visit)
  }
}

// The last start of the only range, and the last that its timetable can slide to.
fn last_starts(forecast: Forecast, visit: Visit) -> (Time, Time) {
  [opening] = find_openings(forecast, visit) else panic("expected a range")
  (opening.starts.to, opening.slides_to)
}

test "a timetable slides until it first turns unsafe, though it's safe again further on" {
  visit = [step(10, 9, Pause { limit: 9 }), step(7, 5)]
  expect last_starts(every_ten([9, 5, 5, 9, 5, 5]), visit) == (33, 3)
}

test "a timetable may not slide at all" {
  visit = [step(5, 9, Pause { limit: 9 }), step(10, 5)]
  expect last_starts(every_ten([9, 5, 5]), visit) == (5, 0)
}

test "a pause stops a slide by its own limit, but only if it's taken" {
  forecast = every_ten([6, 6, 6, 9, 5, 5, 5])
  climb = step(5, 9, Pause { limit: 6 })
  expect last_starts(forecast, [climb, step(22, 9), step(10, 5)]) == (23, 2)
  expect last_starts(forecast, [climb, step(22, 9)]) == (33, 33)
}

fn activities(visit: Visit, timetable: [Slot]) -> List<model.Activity> {
  var rows = List<model.Activity>()
  for at, slot in timetable {
    end = 2 * slot.work.to
    rows.push(model.Activity { from: 2 * slot.work.from, to: end, limit: visit[at].limit })
    if visit[at].pause is some(pause) {
      rows.push(model.Activity { from: end, to: 2 * slot.end(), limit: pause.limit })
    }
  }

  rows
}

test "a timetable slides as far as in a model that tries every half second" (seed: u64) {
  for case in model.cases_with_shifts(seed) {
    for opening in find_openings(case.forecast, case.visit) {
      rows = activities(case.visit, opening.timetable)
      expect 2 * opening.slides_to == model.last_slid_start(case.forecast, rows)
    }
  }
}

test "the model's cases include timetables with several pauses, and slides that stop partway" {
  cases = List.filled_by(50, seed => model.cases(u64(seed))).flat_map(some_cases => some_cases)
  openings = cases.flat_map(case => find_openings(case.forecast, case.visit))
  expect openings.any(opening => opening.timetable.count(slot => slot.pause is not none) > 1)
  expect openings.any(opening => opening.starts.from < opening.slides_to < opening.starts.to)
}
