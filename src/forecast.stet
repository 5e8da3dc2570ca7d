// The wind forecast, and the rule for which parts of it are safe.
import ./times { Half, Hours, Seconds, Span, Time, are_apart }

// Speeds are exact, so that a reading that equals a limit is always within it.
pub type Speed = Decimal(3)

// `wind` is none if the reading is missing.
pub data Sample { time: Time, wind: Speed? } where (wind else 0) >= 0

pub spec fn is_rising(samples: [Sample]) -> Bool {
  every i in 0..samples.size {
    every j in i + 1..samples.size { samples[i].time < samples[j].time }
  }
}

// Stretch number i is the time between samples i and i + 1. The lists are frozen so that every
// shift can share them.
pub type Forecast {
  pub readonly samples: Frozen<List<Sample>>,
  pub readonly max_gap: Seconds,
  // If there's a shift, the time outside it is unsafe.
  pub readonly shift: Hours?,
  // The highest reading in each full block of samples. Many timetables may share one long pause,
  // and without this each of them would read all of its samples again.
  block_peaks: Frozen<List<Speed?>>,
}
  claim is_rising(@samples)
  claim @block_peaks.size == @samples.size / block_size
  claim every block, peak in @block_peaks {
    is_highest(@samples, block * block_size, (block + 1) * block_size, peak)
  }

const block_size = 256

// Whether `peak` is the highest reading among the samples numbered `first..end`.
spec fn is_highest(samples: [Sample], first: Int, end: Int, peak: Speed?) -> Bool {
  0 <= first <= end <= samples.size
    and (peak is none or any at in first..end { samples[at].wind == peak })
    and every at in first..end {
      if samples[at].wind is some(wind) { peak is some(highest) and wind <= highest }
    }
}

fn higher(first: Speed?, second: Speed?) -> Speed? {
  if (first, second) is (some(a), some(b)) { max(a, b) } else { first else second }
}

fn highest_wind(samples: [Sample], first: Size, end: Size) -> Speed? {
  require first <= end <= samples.size
  claim is_highest(samples, first, end, result)

  var highest: Speed? = none
  for at in first..end { highest = higher(highest, samples[at].wind) }

  highest
}

pub data OutOfOrder {}

pub fn Forecast.new(max_gap: Seconds) -> Forecast {
  claim result.samples.is_empty() and result.max_gap == max_gap and result.shift is none

  Forecast { samples: Frozen.of([]), max_gap, shift: none, block_peaks: Frozen.of([]) }
}

pub fn Forecast.add(edit self, sample: Sample) {
  claim succeeds == every earlier in old @samples { earlier.time < sample.time }
  claim @samples == if succeeds { old @samples + [sample] } else { old @samples }
  claim @max_gap == old @max_gap and @shift == old @shift

  if @samples.last() is some(last) and sample.time <= last.time { fail OutOfOrder {} }
  @samples.edit_value(samples => samples.push(sample))
  if @samples.size % block_size == 0 {
    peak = highest_wind(@samples, @samples.size - block_size, @samples.size)
    @block_peaks.edit_value(peaks => peaks.push(peak))
  }
}

// Returns the same forecast, for a crew that can only be out during `hours`.
pub fn Forecast.during(self, hours: Hours) -> Forecast {
  claim result.samples == @samples and result.max_gap == @max_gap and result.shift == some(hours)

  Forecast { ..self, shift: hours }
}

pub fn Forecast.has_begun_by(self, time: Time) -> Bool {
  not @samples.is_empty() and @samples[0].time <= time and (@shift?.from else time) <= time
}

// Whether the time from `from` to `to` includes any of a stretch, however little. Ending or
// beginning exactly on a sample doesn't touch the stretch on its other side. The spec functions
// here take their times in half seconds.
pub spec fn Forecast.touches(self, stretch: Int, from: Int, to: Int) -> Bool {
  0 <= stretch < @samples.size - 1
    and 2 * @samples[stretch].time < to
    and from < 2 * @samples[stretch + 1].time
}

pub spec fn Forecast.is_usable(self, stretch: Int, limit: Speed) -> Bool {
  0 <= stretch < @samples.size - 1
    and @samples[stretch].wind is some(before)
    and before <= limit
    and @samples[stretch + 1].wind is some(after)
    and after <= limit
    and @samples[stretch + 1].time - @samples[stretch].time <= @max_gap
}

pub spec fn Forecast.is_on_shift(self, half: Int) -> Bool {
  if @shift is some(hours) { hours.holds(half) } else { true }
}

// The spec's rule: the time is inside the forecast and any shift, and every stretch that it touches
// is usable.
pub spec fn Forecast.is_safe(self, from: Int, to: Int, limit: Speed) -> Bool {
  @samples.size > 0
    and 2 * @samples[0].time <= from < to <= 2 * @samples[@samples.size - 1].time
    and @is_on_shift(from)
    and @is_on_shift(to)
    and every stretch in 0..@samples.size - 1 {
      if @touches(stretch, from, to) { @is_usable(stretch, limit) }
    }
}

// Whether a second lies between two readings that are close together, and both within the limit.
// The harms are stated with this, so that they can't share a mistake with `is_safe`.
pub spec fn is_calm(forecast: Forecast, second: Int, limit: Speed) -> Bool {
  any at in 1..forecast.samples.size {
    before = forecast.samples[at - 1]
    after = forecast.samples[at]
    before.time <= second < after.time <= before.time + forecast.max_gap
      and (before.wind, after.wind) is (some(first), some(last))
      and max(first, last) <= limit
  }
}

pub proof fn safe_time_is_calm(
  forecast: Forecast,
  from: Time,
  to: Time,
  limit: Speed,
  second: Time,
) {
  require forecast.is_safe(2 * from, 2 * to, limit) and from <= second < to
  claim is_calm(forecast, second, limit)
}

// Why a stretch can't be used.
pub type Hazard = long_gap | missing_reading | high_wind(Speed)

// A gap is blamed before a missing reading, and that before the wind. The wind that's named is the
// higher of the stretch's two readings.
pub spec fn Forecast.is_spoiled_by(self, stretch: Int, limit: Speed, hazard: Hazard) -> Bool {
  if not 0 <= stretch < @samples.size - 1 { return false }
  before = @samples[stretch]
  after = @samples[stretch + 1]
  is_close = after.time <= before.time + @max_gap
  match hazard {
    :long_gap => not is_close
    :missing_reading => is_close and (before.wind is none or after.wind is none)
    :high_wind(wind) => is_close
      and wind > limit
      and (before.wind, after.wind) is (some(first), some(second))
      and wind == max(first, second)
  }
}

pub fn Forecast.hazard(self, stretch: Size, limit: Speed) -> Hazard? {
  require stretch < @samples.size - 1
  claim (result is none) == @is_usable(stretch, limit)
  claim if result is some(hazard) { @is_spoiled_by(stretch, limit, hazard) }

  before = @samples[stretch]
  after = @samples[stretch + 1]
  if after.time - before.time > @max_gap { return :long_gap }
  (some(first), some(second)) = (before.wind, after.wind) else return :missing_reading
  wind = max(first, second)
  if wind > limit { :high_wind(wind) } else { none }
}

// Returns `(begin, end)`, where the samples numbered `begin..end` are those at the ends of the
// stretches that the shift touches. With no shift, that's all of them.
pub fn Forecast.shift_samples(self) -> (Size, Size) {
  claim result.1 <= @samples.size  // This keeps guards out of the loop that finds windows.

  hours = @shift else return (0, @samples.size)
  begin = @samples.partition_point(sample => sample.time <= hours.from) - 1
  end = @samples.partition_point(sample => sample.time < hours.to) + 1
  (max(begin, 0), min(end, @samples.size))
}

// Returns the part of the shift that's between two of those samples.
pub fn Forecast.time_between(self, first: Size, last: Size) -> Span {
  proved require @shift_samples().0 <= first < last < @shift_samples().1

  from = @samples[first].time
  to = @samples[last].time
  hours = @shift else return Span { from, to }
  Span { from: max(from, hours.from), to: min(to, hours.to) }
}

// Returns the unbroken runs of usable stretches, as far as they're inside the shift.
pub fn Forecast.windows(self, limit: Speed) -> List<Span> {
  // Some time is safe exactly when it lies inside one window.
  claim every from: Half, to: Half {
    if from < to {
      @is_safe(from, to, limit) == any window in result { window.holds(from) and window.holds(to) }
    }
  }

  claim are_apart(result)

  (begin, end) = @shift_samples()
  var windows = List<Span>(), first = begin
  for last in begin..end {
    invariant begin <= first <= last
    invariant every window in windows { first == end or window.to < @samples[first].time }
    invariant every stretch in first..last { @is_usable(stretch, limit) }
    invariant every window in windows { @is_safe(2 * window.from, 2 * window.to, limit) }
    invariant every from: Half, to: Half {
      if @is_safe(from, to, limit) and (first == end or from < 2 * @samples[first].time) {
        any window in windows { window.holds(from) and window.holds(to) }
      }
    }

    if last < end - 1 and @hazard(last, limit) is none { continue }
    if first < last { windows.push(@time_between(first, last)) }
    first = last + 1
  }

  windows
}

// Whether a sample is at either end of a stretch that the time from `from` to `to` touches.
pub spec fn Forecast.bears_on(self, sample: Int, from: Int, to: Int) -> Bool {
  @touches(sample - 1, from, to) or @touches(sample, from, to)
}

pub spec fn Forecast.is_peak(self, from: Int, to: Int, peak: Speed) -> Bool {
  (any at, sample in @samples { @bears_on(at, from, to) and sample.wind == some(peak) })
    and every at, sample in @samples {
      if @bears_on(at, from, to) { sample.wind is some(wind) and wind <= peak }
    }
}

// Returns the highest reading at either end of any stretch that a safe time touches.
pub fn Forecast.peak(self, from: Time, to: Time, limit: Speed) -> Speed {
  proved require @is_safe(2 * from, 2 * to, limit)
  claim @is_peak(2 * from, 2 * to, result) and result <= limit

  first = @samples.partition_point(sample => sample.time <= from) - 1
  last = @samples.partition_point(sample => sample.time < to)
  prove every at in 0..@samples.size { @bears_on(at, 2 * from, 2 * to) == (first <= at <= last) }

  var highest: Speed? = none, next = first
  while next <= last {
    invariant first <= next <= last + 1 and is_highest(@samples, first, next, highest)

    block = next / block_size
    end = min((block + 1) * block_size, last + 1)
    is_whole = end - next == block_size
    part = if is_whole { @block_peaks[block] } else { highest_wind(@samples, next, end) }
    highest = higher(highest, part)
    next = end
  }

  highest else panic("a safe time has readings")
}
