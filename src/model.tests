// A slow model, written from the spec's words, and small generated cases to compare it on. It tries
// every start and every length of pause. It counts in half seconds, so that it also sees the times
// between the whole seconds that the search works with.
import random
import ./forecast { Forecast, Sample, Speed }
import ./times { Hours, Span }
import ./visit { Pause, Step, Visit }

pub data Case { forecast: Forecast, visit: Visit }

const max_gap = 4

// Stet's own generated lists are too short to need two pauses, so the cases are drawn from a seed.
pub fn cases(seed: u64) -> List<Case> {
  var rng = random.new(seed)
  List.filled_by(20, _ => Case { forecast: draw_forecast(edit rng), visit: draw_visit(edit rng) })
}

// The same cases, followed by each of them in a shift.
pub fn cases_with_shifts(seed: u64) -> List<Case> {
  var rng = random.new(~seed)
  whole = cases(seed)
  whole + whole.map(case => Case { ..case, forecast: case.forecast.during(draw_hours(edit rng)) })
}

// A shift may reach past either end of the forecast, or miss it altogether.
pub fn draw_hours(edit rng: random.Rng) -> Hours {
  from = rng.below(25) - 5
  Span { from, to: from + 1 + rng.below(25) }
}

// Few of those have steps that each fit but can't follow each other, so these all do. The last
// three are in shifts.
pub fn mismatched_cases(seed: u64) -> List<Case> {
  var rng = random.new(seed), found = List<Case>()
  while found.size < 6 {
    whole = draw_forecast(edit rng)
    forecast = if found.size < 3 { whole } else { whole.during(draw_hours(edit rng)) }
    visit = draw_visit(edit rng)
    if visit.all(step => has_start(forecast, [step])) and not has_start(forecast, visit) {
      found.push(Case { forecast, visit })
    }
  }

  found
}

// There are only four speeds, so that readings often equal limits.
fn speed(level: Int) -> Speed { Speed.units(1500 * level) }

fn draw_forecast(edit rng: random.Rng) -> Forecast {
  var forecast = Forecast.new(max_gap), time = 0
  for _ in 0..rng.below(20) {
    wind: Speed? = if rng.below(20) == 0 { none } else { speed(rng.below(4)) }
    forecast.add(Sample { time, wind }) catch _ { panic("the times rise") }
    time += if rng.below(20) == 0 { max_gap + 1 } else { 1 + rng.below(max_gap) }
  }

  forecast
}

fn draw_visit(edit rng: random.Rng) -> Visit {
  List.filled_by(1 + rng.below(4), _ => {
    longest: Int? = if rng.below(2) == 0 { none } else { 1 + rng.below(8) }
    pause = Pause { limit: speed(1 + rng.below(4)), longest }
    Step {
      name: "step",
      duration: 1 + rng.below(4),
      limit: speed(1 + rng.below(3)),
      pause: if rng.below(4) == 0 { none } else { pause },
    }
  })
}

// The half seconds to try, which reach past both ends of the forecast.
pub fn halves(forecast: Forecast) -> List<Int> {
  List.filled_by(2 * (forecast.samples.last()?.time else 0) + 5, half => half - 2)
}

pub fn is_off_shift(forecast: Forecast, half: Int) -> Bool {
  forecast.shift is some(hours) and (half < 2 * hours.from or half >= 2 * hours.to)
}

// The higher reading around the half second that begins at `half`, or none if it's unknown or
// outside the shift.
pub fn wind_in(forecast: Forecast, half: Int) -> Speed? {
  if is_off_shift(forecast, half) { return none }
  before = try forecast.samples.last_where(sample => 2 * sample.time <= half)
  after = try forecast.samples.first_where(sample => 2 * sample.time > half)
  if after.time - before.time > max_gap { return none }
  max(try before.wind, try after.wind)
}

pub fn is_within(forecast: Forecast, from: Int, to: Int, limit: Speed) -> Bool {
  for half in from..to {
    if not (wind_in(forecast, half) is some(wind) and wind <= limit) { return false }
  }

  true
}

// A row of a timetable, in half seconds.
pub data Activity { from: Int, to: Int, limit: Speed }

// Slides a timetable half a second at a time, and returns its last start before it turns unsafe.
pub fn last_slid_start(forecast: Forecast, timetable: [Activity]) -> Int {
  var slide = 1
  while timetable.all(row => is_within(forecast, row.from + slide, row.to + slide, row.limit)) {
    slide += 1
  }

  timetable[0].from + slide - 1
}

// Whether the steps can be done one straight after another, from the half second `start`.
pub fn works_unpaused(forecast: Forecast, steps: [Step], start: Int) -> Bool {
  step = steps.first() else return true
  end = start + 2 * step.duration
  is_within(forecast, start, end, step.limit) and works_unpaused(forecast, steps[1..], end)
}

// Returns the half seconds at which the steps can all be done.
pub fn workable_halves(forecast: Forecast, steps: [Step]) -> List<Int> {
  step = steps[0]
  later = if steps.size > 1 { workable_halves(forecast, steps[1..]) } else { [] }
  halves(forecast).filter(start => {
    end = start + 2 * step.duration
    is_within(forecast, start, end, step.limit)
      and (steps.size == 1 or later.any(next => may_follow(forecast, step, end, next)))
  })
}

pub fn has_start(forecast: Forecast, steps: [Step]) -> Bool {
  not workable_halves(forecast, steps).is_empty()
}

// Returns the half seconds at which the last of the steps can end, with all of them done.
pub fn end_halves(forecast: Forecast, steps: [Step]) -> List<Int> {
  last = steps.size - 1
  earlier = if last > 0 { end_halves(forecast, steps[..last]) } else { [] }
  workable_halves(forecast, steps[last..])
    .filter(
      start => last == 0 or earlier.any(end => may_follow(forecast, steps[last - 1], end, start))
    )
    .map(start => start + 2 * steps[last].duration)
}

pub fn may_follow(forecast: Forecast, step: Step, end: Int, next: Int) -> Bool {
  if next <= end { return next == end }
  pause = step.pause else return false
  if pause.longest is some(longest) and next - end > 2 * longest { return false }
  is_within(forecast, end, next, pause.limit)
}
