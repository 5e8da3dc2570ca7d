// Works out what blocks a visit that has no workable start.
import ./forecast { Forecast, Hazard, Speed }
import ./reach { ready_after, starts_alone, starts_among }
import ./times { Half, Span, Time, TimeSet, covers }
import ./visit { Step, Visit, can_reach, directions_agree, is_reachable, is_workable }

pub type Obstacle = stretch(Span, Hazard) | end_of_forecast(Time) | end_of_shift(Time)

spec fn Obstacle.from(self) -> Int {
  match self {
    :stretch(span, _) => span.from
    :end_of_forecast(end) | :end_of_shift(end) => end
  }
}

// The end of a shift wins a tie, so anything else has to be in the way before it.
spec fn Obstacle.yields_to_shift(self, forecast: Forecast, start: Time) -> Bool {
  self is :end_of_shift(_) or if forecast.shift is some(hours) { max(@from(), start) < hours.to }
}

// Whether the forecast really has this obstacle after `start`, with only safe time before it.
spec fn Obstacle.is_first_after(self, forecast: Forecast, start: Time, limit: Speed) -> Bool {
  samples = forecast.samples
  if not @yields_to_shift(forecast, start) { return false }
  (@from() <= start or forecast.is_safe(2 * start, 2 * @from(), limit)) and match self {
    :stretch(span, hazard) => start < span.to and any stretch in 0..samples.size - 1 {
      span.from == samples[stretch].time
        and span.to == samples[stretch + 1].time
        and forecast.is_spoiled_by(stretch, limit, hazard)
    }
    :end_of_forecast(end) => samples.size > 0 and end == samples[samples.size - 1].time
    :end_of_shift(end) => forecast.shift is some(hours) and end == hours.to
  }
}

// Whether this is the first thing that the time from `from` to `to` runs into.
spec fn Obstacle.stops(self, forecast: Forecast, from: Time, to: Int, limit: Speed) -> Bool {
  @is_first_after(forecast, from, limit) and @from() < to
}

// Returns the first thing that stops work under `limit`, if it begins at `start`.
fn obstacle_after(forecast: Forecast, start: Time, limit: Speed) -> Obstacle {
  require forecast.has_begun_by(start)
  claim result.is_first_after(forecast, start, limit)

  // A bad stretch may have begun by then, but it wasn't in the way any earlier.
  if forecast.shift is some(hours) and hours.to <= start { return :end_of_shift(hours.to) }

  samples = forecast.samples
  first = samples.partition_point(sample => sample.time <= start) - 1
  (_, end) = forecast.shift_samples()
  for stretch in first..end - 1 {
    // Nothing has been in the way so far, so the next hazard is the first.
    invariant every done in first..stretch { forecast.is_usable(done, limit) }

    if forecast.hazard(stretch, limit) is some(hazard) {
      return :stretch(Span { from: samples[stretch].time, to: samples[stretch + 1].time }, hazard)
    }
  }

  last = samples[samples.size - 1].time
  if forecast.shift is some(hours) and hours.to <= last { return :end_of_shift(hours.to) }
  :end_of_forecast(last)
}

// How many seconds of the forecast, inside any shift, are lost to each kind of hazard.
pub data Losses { high_wind: Int = 0, missing_readings: Int = 0, long_gaps: Int = 0 }

fn losses_under(forecast: Forecast, limit: Speed) -> Losses {
  var losses = Losses {}
  (begin, end) = forecast.shift_samples()
  for stretch in begin..end - 1 {
    // No more is lost than has gone by, so the totals can't overflow.
    invariant every lost in [losses.high_wind, losses.missing_readings, losses.long_gaps] {
      lost == 0 or 0 < lost <= forecast.samples[stretch].time - forecast.samples[begin].time
    }

    hazard = forecast.hazard(stretch, limit) else continue
    length = forecast.time_between(stretch, stretch + 1).length()
    match hazard {
      :high_wind(_) => losses.high_wind += length
      :missing_reading => losses.missing_readings += length
      :long_gap => losses.long_gaps += length
    }
  }

  losses
}

// Step number `at` fits nowhere in the forecast, even on its own. `longest` is its longest window,
// if it has any, and what ends that.
pub data Misfit { at: Size, longest: (Span, Obstacle)?, losses: Losses }
  where if longest is some((window, _)) { window.from < window.to } else { true }

spec fn Misfit.is_right(self, forecast: Forecast, step: Step) -> Bool {
  length = if @longest is some((window, _)) { window.to - window.from } else { 0 }
  not step.fits(forecast)
    and (every from: Half, to: Half {
      if forecast.is_safe(from, to, step.limit) { to - from <= 2 * length }
    })
    and if @longest is some((window, obstacle)) {
      forecast.is_safe(2 * window.from, 2 * window.to, step.limit)
        and obstacle.is_first_after(forecast, window.from, step.limit)
        and obstacle.from() == window.to
    }
}

// Whether `misfits` has just those of the first `count` steps that fit nowhere, in order.
spec fn are_misfits(forecast: Forecast, steps: [Step], count: Int, misfits: [Misfit]) -> Bool {
  count <= steps.size
    and (every found in misfits {
      found.at < count and found.is_right(forecast, steps[found.at])
    })
    and (every i in 1..misfits.size { misfits[i - 1].at < misfits[i].at })
    and every at in 0..count {
      steps[at].fits(forecast) or any found in misfits { found.at == at }
    }
}

fn misfit(forecast: Forecast, steps: [Step], at: Size) -> Misfit? {
  require at < steps.size
  claim (result is none) == steps[at].fits(forecast)
  claim if result is some(found) { found.at == at and found.is_right(forecast, steps[at]) }

  step = steps[at]
  longest = forecast.windows(step.limit).max_by(window => window.length())
  if longest is some(window) and window.length() >= step.duration { return none }

  Misfit {
    at,
    longest: longest.map(window => (window, obstacle_after(forecast, window.from, step.limit))),
    losses: losses_under(forecast, step.limit),
  }
}

// The step before the blocked one can end at `end`, and the blocked one would fit from `start`.
// `obstacle` is what stops it if it begins at `end`.
pub data NearMiss { end: Time, start: Time, obstacle: Obstacle } where end != start

// Whether the step before number `at` can end at `end`, and number `at` fits from `start`. Both are
// in half seconds.
spec fn is_miss(forecast: Forecast, steps: [Step], at: Int, end: Int, start: Int) -> Bool {
  1 <= at < steps.size
    and can_reach(forecast, steps, at - 1, end - 2 * steps[at - 1].duration)
    and steps[at].can_start(forecast, start)
}

spec fn NearMiss.is_real(self, forecast: Forecast, steps: [Step], at: Int) -> Bool {
  is_miss(forecast, steps, at, 2 * @end, 2 * @start)
    and @obstacle.stops(forecast, @end, @end + steps[at].duration, steps[at].limit)
}

// Step number `at` is the first that can never follow the ones before it. The crew gets to it too
// early or too late, and these are the nearest misses of each kind.
pub data Mismatch {
  at: Size,
  too_early: NearMiss?,
  too_late: NearMiss?,
  // what stops a pause when the crew is too early, apart from its length
  pause_obstacle: Obstacle?,
}

spec fn Mismatch.is_first_blocked(self, forecast: Forecast, steps: [Step]) -> Bool {
  1 <= @at < steps.size
    and not is_reachable(forecast, steps, @at)
    and every earlier in 0..@at { is_reachable(forecast, steps, earlier) }
}

// Each miss is real and on its own side, and no miss on that side is nearer.
spec fn Mismatch.has_nearest_misses(self, forecast: Forecast, steps: [Step]) -> Bool {
  (if @too_early is some(miss) { miss.end < miss.start and miss.is_real(forecast, steps, @at) })
    and (if @too_late is some(miss) {
      miss.start < miss.end and miss.is_real(forecast, steps, @at)
    })
    and every end: Half, start: Half {
      if is_miss(forecast, steps, @at, end, start) {
        (if end < start { @too_early } else { @too_late }) is some(miss)
          and 2 * (miss.start - miss.end).abs() <= (start - end).abs()
      }
    }
}

// If the crew is too early and may pause, the pause runs into something or else is too short.
spec fn Mismatch.explains_pause(self, forecast: Forecast, previous: Step) -> Bool {
  (some(miss), some(pause)) = (@too_early, previous.pause) else return @pause_obstacle is none
  if @pause_obstacle is some(obstacle) {
    obstacle.stops(forecast, miss.end, miss.start, pause.limit)
  } else {
    forecast.is_safe(2 * miss.end, 2 * miss.start, pause.limit)
      and not pause.can_last(2 * miss.start - 2 * miss.end)
  }
}

spec fn Mismatch.is_right(self, forecast: Forecast, steps: [Step]) -> Bool {
  @is_first_blocked(forecast, steps)
    and @has_nearest_misses(forecast, steps)
    and @explains_pause(forecast, steps[@at - 1])
}

fn nearest_miss(forecast: Forecast, step: Step, pairs: [(Time, Time)]) -> NearMiss? {
  proved require every pair in pairs { forecast.has_begun_by(pair.0) and pair.0 != pair.1 }
  claim if result is some(miss) {
    pairs.has((miss.end, miss.start))
      and miss.obstacle.is_first_after(forecast, miss.end, step.limit)
  }

  claim every pair in pairs {
    result is some(miss) and (miss.start - miss.end).abs() <= (pair.1 - pair.0).abs()
  }

  (end, start) = try pairs.min_by(pair => (pair.1 - pair.0).abs())
  NearMiss { end, start, obstacle: obstacle_after(forecast, end, step.limit) }
}

fn pause_obstacle(forecast: Forecast, previous: Step, miss: NearMiss) -> Obstacle? {
  proved require forecast.has_begun_by(miss.end)
  proved require forecast.samples.last() is some(last) and miss.end < miss.start <= last.time
  proved require forecast.is_on_shift(2 * miss.start)
  claim match (previous.pause, result) {
    (some(pause), some(found)) => found.stops(forecast, miss.end, miss.start, pause.limit)
    (some(pause), none) => forecast.is_safe(2 * miss.end, 2 * miss.start, pause.limit)
    (none, _) => result is none
  }

  obstacle = obstacle_after(forecast, miss.end, try previous.pause?.limit)
  if obstacle is :stretch(span, _) and span.from < miss.start { obstacle } else { none }
}

fn mismatch(forecast: Forecast, steps: [Step], at: Size, ends: TimeSet) -> Mismatch {
  proved require 1 <= at < steps.size and not is_reachable(forecast, steps, at)
  proved require every end: Half {
    covers(ends.spans, end) == can_reach(forecast, steps, at - 1, end - 2 * steps[at - 1].duration)
  }

  claim result.at == at
  claim result.has_nearest_misses(forecast, steps)
  claim result.explains_pause(forecast, steps[at - 1])

  starts = starts_alone(forecast, steps[at])
  prove every end: Half, start: Half {
    if covers(ends.spans, end) and covers(starts.spans, start) {
      not can_reach(forecast, steps, at, start) and not steps[at - 1].can_wait(forecast, end, start)
    }
  }

  early = ends.gaps_to(starts)
  late = starts.gaps_to(ends).map(((start, end)) => (end, start))
  too_early = nearest_miss(forecast, steps[at], early)
  prove every end: Half, start: Half {
    if end < start and covers(ends.spans, end) and covers(starts.spans, start) {
      too_early is some(miss) and 2 * (miss.start - miss.end).abs() <= start - end
    }
  }

  too_late = nearest_miss(forecast, steps[at], late)

  // The same holds on the other side.
  prove every end: Half, start: Half {
    if start < end and covers(ends.spans, end) and covers(starts.spans, start) {
      too_late is some(miss) and 2 * (miss.start - miss.end).abs() <= end - start
    }
  }

  prove every end: Half, start: Half {
    if is_miss(forecast, steps, at, end, start) {
      start != end and covers(ends.spans, end) and covers(starts.spans, start)
    }
  }

  Mismatch {
    at,
    too_early,
    too_late,
    pause_obstacle: if too_early is some(miss) {
      pause_obstacle(forecast, steps[at - 1], miss)
    } else {
      none
    },
  }
}

// Goes forward through the steps, until it comes to one that no crew could get to.
fn first_mismatch(forecast: Forecast, steps: Visit) -> Mismatch? {
  proved require steps[0].fits(forecast)
  claim if result is some(found) {
    found.is_right(forecast, steps)
  } else {
    every at in 0..steps.size { is_reachable(forecast, steps, at) }
  }

  var starts = starts_alone(forecast, steps[0])
  for at in 1..steps.size {
    invariant every done in 0..at { is_reachable(forecast, steps, done) }
    invariant every start: Half {
      covers(starts.spans, start) == can_reach(forecast, steps, at - 1, start)
    }

    previous = steps[at - 1]
    ends = starts.later_by(previous.duration)
    starts = starts_among(forecast, steps[at], ready_after(forecast, previous, ends))
    if starts.spans.is_empty() { return mismatch(forecast, steps, at, ends) }

    // The first of those starts shows that this step can be reached.
    prove can_reach(forecast, steps, at, 2 * starts.spans[0].from) by {
      prove covers(starts.spans, 2 * starts.spans[0].from)
    }
  }

  none
}

pub type Blocker = too_few_samples | uncovered_shift | misfits(List<Misfit>) | mismatch(Mismatch)

pub spec fn Blocker.names_steps_of(self, steps: [Step]) -> Bool {
  match self {
    :too_few_samples | :uncovered_shift => true
    :misfits(misfits) => every found in misfits { found.at < steps.size }
    :mismatch(found) => 1 <= found.at < steps.size
  }
}

// Returns none if nothing blocks the visit.
pub fn find(forecast: Forecast, visit: Visit) -> Blocker? {
  claim terminates
  claim (result is none) == is_workable(forecast, visit)
  claim (result is some(:too_few_samples)) == (forecast.shift is none and forecast.samples.size < 2)
  claim (result is some(:uncovered_shift))
    == (forecast.shift is some(hours)
      and (forecast.samples.size < 2
        or hours.to <= forecast.samples[0].time
        or forecast.samples[forecast.samples.size - 1].time <= hours.from))

  // The steps that fit nowhere are all named, once each and in order, and no others are.
  claim if result is some(:misfits(named)) {
    not named.is_empty() and are_misfits(forecast, visit, visit.size, named)
  }

  // If every step fits, the first that can't follow the earlier ones is named and explained.
  claim if result is some(:mismatch(found)) {
    found.is_right(forecast, visit) and every step in visit { step.fits(forecast) }
  }

  proof directions_agree(forecast, visit)
  (begin, end) = forecast.shift_samples()
  if end - begin < 2 {
    return if forecast.shift is none { :too_few_samples } else { :uncovered_shift }
  }

  var misfits = List<Misfit>()
  for at in 0..visit.size {
    invariant are_misfits(forecast, visit, at, misfits)

    if misfit(forecast, visit, at) is some(found) { misfits.push(found) }
  }

  if not misfits.is_empty() { return :misfits(misfits) }
  :mismatch(try first_mismatch(forecast, visit))
}
