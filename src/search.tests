import ./helpers { every_ten, spans, step }
import ./visit { Pause }

fn starts(forecast: Forecast, steps: [Step]) -> List<Span> {
  starts_by_step(forecast, steps)[0].spans
}

test "a step can't touch even a sliver of a bad stretch, or run past the forecast" {
  expect starts(every_ten([5, 5, 5, 9, 5, 5]), [step(7, 8)]) == spans([(0, 13), (40, 43)])
}

test "the only start may be a single instant between samples" {
  expect starts(every_ten([9, 5, 5, 9]), [step(3, 9), step(10, 5)]) == spans([(7, 7)])
}

// The first step fits anywhere, and the second only from time 40.
fn calm_at_the_end() -> Forecast { every_ten([7, 7, 9, 7, 5, 5]) }

test "a pause adds starts, within its own wind limit" {
  with_pause = [step(5, 9, Pause { limit: 9 }), step(10, 5)]
  expect starts(calm_at_the_end(), with_pause) == spans([(0, 35)])
  with_low_limit = [step(5, 9, Pause { limit: 7 }), step(10, 5)]
  expect starts(calm_at_the_end(), with_low_limit) == spans([(25, 35)])
}

test "a pause lasts no longer than it may" {
  steps = [step(5, 9, Pause { limit: 9, longest: 12 }), step(10, 5)]
  expect starts(calm_at_the_end(), steps) == spans([(23, 35)])
}

test "a pause that isn't taken needn't be within its limit" {
  expect starts(calm_at_the_end(), [step(5, 9, Pause { limit: 0 }), step(10, 5)])
    == spans([(35, 35)])
}

test "nobody pauses through a missing reading" {
  forecast = every_ten([7, 7, none, 7, 5, 5])
  expect starts(forecast, [step(5, 9, Pause { limit: 99 }), step(10, 5)]) == spans([(30, 35)])
}

test "a pause that has to be taken early, since the next step can't be followed by one" {
  steps = [step(10, 5, Pause { limit: 9 }), step(5, 9), step(10, 3)]
  expect starts(every_ten([5, 5, 9, 9, 3, 3]), steps) == spans([(0, 0)])
}
