// Works out what blocks a visit that has no workable start.
import ./forecast { Forecast, Hazard, Speed }
import ./times { Span, Time }
import ./visit { Step }

pub type Obstacle = stretch(Span, Hazard) | end_of_forecast(Time)

// Returns the first thing that stops work under `limit`, if it begins at `start`.
fn obstacle_after(forecast: Forecast, start: Time, limit: Speed) -> Obstacle {
  require not forecast.samples.is_empty() and forecast.samples[0].time <= start

  samples = forecast.samples
  first = samples.partition_point(sample => sample.time <= start) - 1
  for stretch in first..samples.size - 1 {
    if forecast.hazard(stretch, limit) is some(hazard) {
      return :stretch(Span { from: samples[stretch].time, to: samples[stretch + 1].time }, hazard)
    }
  }

  :end_of_forecast(samples[samples.size - 1].time)
}

// How many seconds of the forecast are lost to each kind of hazard.
pub data Losses { high_wind: Int = 0, missing_readings: Int = 0, long_gaps: Int = 0 }

fn losses_under(forecast: Forecast, limit: Speed) -> Losses {
  var losses = Losses {}
  for stretch in 0..forecast.samples.size - 1 {
    hazard = forecast.hazard(stretch, limit) else continue
    length = forecast.samples[stretch + 1].time - forecast.samples[stretch].time
    match hazard {
      :high_wind(_) => losses.high_wind += length
      :missing_reading => losses.missing_readings += length
      :long_gap => losses.long_gaps += length
    }
  }

  losses
}

// A step that fits nowhere in the forecast, even on its own. `longest` is its longest window, if it
// has any, and what ends that.
pub data Misfit { step: Step, longest: (Span, Obstacle)?, losses: Losses }

pub fn misfit(forecast: Forecast, step: Step) -> Misfit? {
  claim (result is none) == any start: Time { step.can_start(forecast, start) }

  longest = forecast.windows(step.limit).max_by(window => window.length())
  if longest is some(window) and window.length() >= step.duration {
    prove step.can_start(forecast, window.from)
    return none
  }

  Misfit {
    step,
    longest: longest.map(window => (window, obstacle_after(forecast, window.from, step.limit))),
    losses: losses_under(forecast, step.limit),
  }
}

pub type Blocker = too_few_samples | misfits(List<Misfit>) | sequence

// The visit must have no workable start.
pub fn find(forecast: Forecast, steps: [Step]) -> Blocker {
  if forecast.samples.size < 2 { return :too_few_samples }

  misfits = steps.filter_map(step => misfit(forecast, step))
  if misfits.is_empty() { :sequence } else { :misfits(misfits) }
}
