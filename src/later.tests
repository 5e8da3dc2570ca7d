import ./helpers { every_ten, hours, step }
import ./model
import ./openings { Opening, find_openings }
import ./visit { Pause }

fn suggested(forecast: Forecast, visit: Visit) -> List<Verdict?> {
  find_openings(forecast, visit).map(opening => advise(forecast, visit, opening.timetable)?.verdict)
}

test "the start is later by all the pauses together" {
  visit = [step(3, 9, Pause { limit: 9 }), step(4, 7, Pause { limit: 9 }), step(10, 5)]
  forecast = every_ten([9, 9, 7, 7, 5, 5])
  expect suggested(forecast, visit) == [:safe(33)]
  expect suggested(forecast.during(hours(32, 50)), visit) == [:safe(33)]
}

test "a timetable with no pause gets no later start" {
  visit = [step(5, 9, Pause { limit: 9 }), step(10, 5)]
  expect suggested(every_ten([5, 5, 5]), visit) == [none]
  expect suggested(every_ten([9, 5, 5]).during(hours(5, 20)), visit) == [none]
}

test "a step is never moved into wind that the crew could only wait out" {
  visit = [step(5, 8, Pause { limit: 9 }), step(10, 5)]
  expect suggested(every_ten([8, 8, 8, 5, 5]), visit) == [:safe(25)]
  expect suggested(every_ten([8, 8, 8.001, 5, 5]), visit) == [:too_windy(0, 8.001)]
}

test "a moved step may begin just as the wind drops, but not a second before" {
  forecast = every_ten([8, 8, 8, 9, 8, 5, 5])
  expect suggested(forecast, [step(10, 8, Pause { limit: 9 }), step(10, 5)]) == [:safe(40), none]
  expect suggested(forecast, [step(11, 8, Pause { limit: 9 }), step(10, 5)]) == [:too_windy(0, 9)]
}

test "a step in the middle may be the one that can't move" {
  visit = [step(5, 9), step(5, 8, Pause { limit: 9 }), step(10, 5)]
  expect suggested(every_ten([8, 8, 9, 5, 5]), visit) == [:too_windy(1, 9)]
}

test "a step is never moved into wind that only a later step could work in" {
  visit = [step(5, 6), step(20, 9, Pause { limit: 6 }), step(10, 5)]
  expect suggested(every_ten([6, 6, 9, 6, 5, 5]), visit) == [:too_windy(0, 9)]
}

fn paused(opening: Opening) -> Int { opening.timetable.sum(slot => slot.end() - slot.work.to) }

test "the later starts match a model that adds up the pauses, and tries the result" (seed: u64) {
  for case in model.cases_with_shifts(seed) {
    for opening in find_openings(case.forecast, case.visit) {
      found = advise(case.forecast, case.visit, opening.timetable)
      expect (found is none) == (paused(opening) == 0)
      advice = found else continue
      expect advice.delay == paused(opening)

      start = opening.starts.from + paused(opening)
      if model.works_unpaused(case.forecast, case.visit, 2 * start) {
        expect advice.verdict == :safe(start)
      } else {
        expect advice.verdict is :too_windy(_, _)
      }
    }
  }
}

test "the model's cases include pauses that can be saved, and pauses that can't" {
  var outcomes = Set<Bool>()
  for seed in 0..50 {
    for case in model.cases(u64(seed)) {
      for opening in find_openings(case.forecast, case.visit) {
        advice = advise(case.forecast, case.visit, opening.timetable) else continue
        outcomes.add(advice.verdict is :safe(_))
      }
    }
  }

  expect outcomes.size == 2
}
