import ./forecast { Sample }
import ./helpers { every_ten, hours, step }
import ./model { has_start }

fn span(from: Time, to: Time) -> Span { Span { from, to } }

test "a step that just fits is no misfit" {
  expect misfit(every_ten([9, 5, 5, 9]), [step(10, 5)], 0) is none
}

test "a misfit has its longest window, what ends that, and the time lost to each cause" {
  var forecast = every_ten([5, 5, 9, 5, 5, 5, none])
  forecast.add(Sample { time: 75, wind: 5 })
  expect misfit(forecast, [step(21, 5)], 0) == Misfit {
    at: 0,
    longest: (span(30, 50), :stretch(span(50, 60), :missing_reading)),
    losses: Losses { high_wind: 20, missing_readings: 10, long_gaps: 15 },
  }
}

test "a misfit's window and losses keep to the shift, but a bad stretch has its own samples" {
  forecast = every_ten([9, 5, 5, none, 5]).during(hours(7, 25))
  expect misfit(forecast, [step(11, 5)], 0) == Misfit {
    at: 0,
    longest: (span(10, 20), :stretch(span(20, 30), :missing_reading)),
    losses: Losses { high_wind: 3, missing_readings: 5 },
  }
}

test "the end of a shift wins a tie with a bad stretch or the forecast's end" {
  gusty = every_ten([5, 5, 9])
  expect obstacle_after(gusty.during(hours(0, 10)), 0, 8) == :end_of_shift(10)
  expect obstacle_after(gusty.during(hours(0, 11)), 0, 8) == :stretch(span(10, 20), :high_wind(9))
  expect obstacle_after(gusty.during(hours(0, 20)), 0, 9) == :end_of_shift(20)
  expect obstacle_after(gusty.during(hours(0, 21)), 0, 9) == :end_of_forecast(20)
}

test "a step that would begin as the shift ends runs into that, even inside a bad stretch" {
  forecast = every_ten([5, 5, 9]).during(hours(0, 15))
  expect obstacle_after(forecast, 14, 8) == :stretch(span(10, 20), :high_wind(9))
  expect obstacle_after(forecast, 15, 8) == :end_of_shift(15)
}

test "a shift is uncovered only if no length of it is between two samples" {
  visit = [step(5, 8)]
  for outside in [hours(-9, -5), hours(-5, 0), hours(10, 15), hours(15, 20)] {
    expect find(every_ten([5, 5]).during(outside), visit) == :uncovered_shift
  }

  expect find(every_ten([]).during(hours(-5, 5)), visit) == :uncovered_shift
  expect find(every_ten([5]).during(hours(-5, 5)), visit) == :uncovered_shift
  for covered in [hours(-5, 1), hours(4, 5), hours(9, 15)] {
    expect find(every_ten([5, 5]).during(covered), visit) is some(:misfits(_))
  }
}

test "of several misses on each side, the nearest is chosen" {
  // The first step can't end as a calm spell begins, since there's too little time before each.
  forecast = every_ten([
    5, 5, 5, 9, 9, 9, 1, 1, 5, 9,
    5, 5, 5, 9, 5, 1, 1, 9,
    5, 5, 5, 9, 9, 9, 9, 1, 1, 5,
  ])
  some(:mismatch(found)) = find(forecast, [step(15, 5), step(10, 1)]) else panic("no mismatch")
  expect found.too_early
    == NearMiss { end: 120, start: 150, obstacle: :stretch(span(120, 130), :high_wind(9)) }
  expect found.too_late
    == NearMiss { end: 155, start: 150, obstacle: :stretch(span(160, 170), :high_wind(9)) }
}

fn expect_true_miss(forecast: Forecast, blocked: Step, miss: NearMiss) {
  expect model.workable_halves(forecast, [blocked]).has(2 * miss.start)
  match miss.obstacle {
    :stretch(bad, _) => {
      expect miss.end < bad.to and bad.from < miss.end + blocked.duration
      expect not model.is_off_shift(forecast, 2 * max(bad.from, miss.end))
      expect not model.is_within(forecast, 2 * bad.from, 2 * bad.to, blocked.limit)
    }
    :end_of_forecast(end) => {
      expect end < miss.end + blocked.duration and not model.is_off_shift(forecast, 2 * end)
    }
    :end_of_shift(end) => {
      expect end < miss.end + blocked.duration and forecast.shift?.to == end
      expect model.is_within(forecast, 2 * miss.end, 2 * end, blocked.limit)
    }
  }
}

fn expect_true_mismatch(case: model.Case, found: Mismatch) {
  expect has_start(case.forecast, case.visit[..found.at])
  expect not has_start(case.forecast, case.visit[..found.at + 1])
  expect found.too_early is not none or found.too_late is not none

  if found.too_late is some(miss) {
    expect miss.start < miss.end
    expect_true_miss(case.forecast, case.visit[found.at], miss)
  }

  miss = found.too_early else return
  expect miss.end < miss.start
  expect_true_miss(case.forecast, case.visit[found.at], miss)

  // If a pause might have helped, the planner gets a reason why it doesn't.
  pause = case.visit[found.at - 1].pause else return
  is_safe = model.is_within(case.forecast, 2 * miss.end, 2 * miss.start, pause.limit)
  expect is_safe == (found.pause_obstacle is none)
  expect not is_safe or (pause.longest is some(longest) and miss.start - miss.end > longest)
}

test "what's blamed really blocks the visit, by the model" (seed: u64) {
  for case in model.cases_with_shifts(seed) {
    blocker = find(case.forecast, case.visit)
    expect (blocker is none) == has_start(case.forecast, case.visit)
    if blocker is some(:mismatch(found)) { expect_true_mismatch(case, found) }
    if blocker is some(:misfits(misfits)) {
      for at, alone in case.visit {
        expect misfits.any(found => found.at == at) == not has_start(case.forecast, [alone])
      }
    }
  }
}

// The least number of half seconds from one of `earlier` to one of `later` that's after it.
fn least_distance(earlier: [Int], later: [Int]) -> Int? {
  earlier.flat_map(from => later.filter(to => to > from).map(to => to - from)).min()
}

test "no miss is nearer than the nearest, by the model" (seed: u64) {
  for case in model.mismatched_cases(seed) {
    some(:mismatch(found)) = find(case.forecast, case.visit) else panic("no mismatch")
    expect_true_mismatch(case, found)

    ends = model.end_halves(case.forecast, case.visit[..found.at])
    starts = model.workable_halves(case.forecast, [case.visit[found.at]])
    expect found.too_early.map(miss => 2 * (miss.start - miss.end)) == least_distance(ends, starts)
    expect found.too_late.map(miss => 2 * (miss.end - miss.start)) == least_distance(starts, ends)
  }
}

test "each unsafe second of the forecast is lost to one cause, by the model" (seed: u64) {
  for case in model.cases_with_shifts(seed) {
    samples = case.forecast.samples
    limit = case.visit[0].limit
    var expected = Losses {}
    for second in 0..(samples.last()?.time else 0) {
      if model.is_off_shift(case.forecast, 2 * second) { continue }
      after = samples.find_where(sample => sample.time > second) else panic("the last is later")
      if model.wind_in(case.forecast, 2 * second) is some(wind) {
        if wind > limit { expected.high_wind += 1 }
      } else if samples[after].time - samples[after - 1].time > case.forecast.max_gap {
        expected.long_gaps += 1
      } else {
        expected.missing_readings += 1
      }
    }

    expect losses_under(case.forecast, limit) == expected
  }
}
