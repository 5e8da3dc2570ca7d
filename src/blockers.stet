// Works out what blocks a visit that has no workable start.
import ./forecast { Forecast, Hazard, Speed }
import ./times { Half, Span, Time, TimeSet }
import ./visit { Step, Visit }

pub type Obstacle = stretch(Span, Hazard) | end_of_forecast(Time)

// Returns the first thing that stops work under `limit`, if it begins at `start`.
fn obstacle_after(forecast: Forecast, start: Time, limit: Speed) -> Obstacle {
  require not forecast.samples.is_empty() and forecast.samples[0].time <= start

  samples = forecast.samples
  first = samples.partition_point(sample => sample.time <= start) - 1
  for stretch in first..samples.size - 1 {
    if forecast.hazard(stretch, limit) is some(hazard) {
      return :stretch(Span { from: samples[stretch].time, to: samples[stretch + 1].time }, hazard)
    }
  }

  :end_of_forecast(samples[samples.size - 1].time)
}

// How many seconds of the forecast are lost to each kind of hazard.
pub data Losses { high_wind: Int = 0, missing_readings: Int = 0, long_gaps: Int = 0 }

fn losses_under(forecast: Forecast, limit: Speed) -> Losses {
  var losses = Losses {}
  for stretch in 0..forecast.samples.size - 1 {
    hazard = forecast.hazard(stretch, limit) else continue
    length = forecast.samples[stretch + 1].time - forecast.samples[stretch].time
    match hazard {
      :high_wind(_) => losses.high_wind += length
      :missing_reading => losses.missing_readings += length
      :long_gap => losses.long_gaps += length
    }
  }

  losses
}

// Step number `at` fits nowhere in the forecast, even on its own. `longest` is its longest window,
// if it has any, and what ends that.
pub data Misfit { at: Size, longest: (Span, Obstacle)?, losses: Losses }

fn misfit(forecast: Forecast, steps: [Step], at: Size) -> Misfit? {
  require at < steps.size
  claim (result is none) == any start: Half { steps[at].can_start(forecast, start) }

  step = steps[at]
  longest = forecast.windows(step.limit).max_by(window => window.length())
  if longest is some(window) and window.length() >= step.duration { return none }

  Misfit {
    at,
    longest: longest.map(window => (window, obstacle_after(forecast, window.from, step.limit))),
    losses: losses_under(forecast, step.limit),
  }
}

// Returns the times when `step` can begin, if it has to be one of `ready`.
fn starts_among(forecast: Forecast, step: Step, ready: TimeSet) -> TimeSet {
  TimeSet.of(forecast.windows(step.limit).flat_map(window => {
    if window.length() < step.duration { return [] }
    ready.inside(Span { from: window.from, to: window.to - step.duration })
  }))
}

// Returns the times when `step` can begin, if nothing has to come before it.
fn starts_alone(forecast: Forecast, step: Step) -> TimeSet {
  starts_among(forecast, step, TimeSet.of(forecast.windows(step.limit)))
}

// Returns the times when the crew can be ready for the next step, if `step` ends at one of `ends`.
fn ready_after(forecast: Forecast, step: Step, ends: TimeSet) -> TimeSet {
  pause = step.pause else return ends
  waits = forecast.windows(pause.limit).flat_map(window => {
    ends.inside(window).map(end => {
      latest = if pause.longest is some(longest) { end.to + longest } else { window.to }
      Span { from: end.from, to: min(latest, window.to) }
    })
  })

  ends.including(waits)
}

// The step before the blocked one can end at `end`, and the blocked one would fit from `start`.
// `obstacle` is what stops it if it begins at `end`.
pub data NearMiss { end: Time, start: Time, obstacle: Obstacle }

// Step number `at` is the first that can never follow the ones before it. The crew gets to it too
// early or too late, and these are the nearest misses of each kind.
pub data Mismatch {
  at: Size,
  too_early: NearMiss?,
  too_late: NearMiss?,
  // what stops a pause when the crew is too early, apart from its length
  pause_obstacle: Obstacle?,
}

fn nearest_miss(forecast: Forecast, step: Step, pairs: [(Time, Time)]) -> NearMiss? {
  (end, start) = try pairs.min_by(pair => (pair.1 - pair.0).abs())
  NearMiss { end, start, obstacle: obstacle_after(forecast, end, step.limit) }
}

fn pause_obstacle(forecast: Forecast, previous: Step, miss: NearMiss) -> Obstacle? {
  obstacle = obstacle_after(forecast, miss.end, try previous.pause?.limit)
  if obstacle is :stretch(span, _) and span.from < miss.start { obstacle } else { none }
}

fn mismatch(forecast: Forecast, steps: [Step], at: Size, ends: TimeSet) -> Mismatch {
  starts = starts_alone(forecast, steps[at])
  early = ends.spans.filter_map(end => starts.next_from(end.to).map(start => (end.to, start)))
  late = starts.spans.filter_map(start => ends.next_from(start.to).map(end => (end, start.to)))
  too_early = nearest_miss(forecast, steps[at], early)
  Mismatch {
    at,
    too_early,
    too_late: nearest_miss(forecast, steps[at], late),
    pause_obstacle: if too_early is some(miss) {
      pause_obstacle(forecast, steps[at - 1], miss)
    } else {
      none
    },
  }
}

// Goes forward through the steps, unlike the search, to find how far a crew could get. Each step
// must fit on its own.
fn first_mismatch(forecast: Forecast, steps: Visit) -> Mismatch? {
  var starts = starts_alone(forecast, steps[0])
  for at in 1..steps.size {
    previous = steps[at - 1]
    ends = TimeSet.of(starts.spans.map(start => {
      Span { from: start.from + previous.duration, to: start.to + previous.duration }
    }))

    starts = starts_among(forecast, steps[at], ready_after(forecast, previous, ends))
    if starts.spans.is_empty() { return mismatch(forecast, steps, at, ends) }
  }

  none
}

pub type Blocker = too_few_samples | misfits(List<Misfit>) | mismatch(Mismatch)

// Returns none if nothing blocks the visit.
pub fn find(forecast: Forecast, visit: Visit) -> Blocker? {
  if forecast.samples.size < 2 { return :too_few_samples }

  var misfits = List<Misfit>()
  for at in 0..visit.size {
    if misfit(forecast, visit, at) is some(found) { misfits.push(found) }
  }

  if not misfits.is_empty() { return :misfits(misfits) }
  :mismatch(try first_mismatch(forecast, visit))
}
