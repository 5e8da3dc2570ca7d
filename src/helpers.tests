// Short ways to write test data.
import ./forecast { Forecast, Sample, Speed }
import ./times { Hours, Seconds, Span, Time }
import ./visit { Pause, Step }

pub fn spans(ends: [(Time, Time)]) -> List<Span> { ends.map(((from, to)) => Span { from, to }) }

pub fn hours(from: Time, to: Time) -> Hours { Span { from, to } }

// A forecast with a sample every 10 seconds from time 0.
pub fn every_ten(winds: [Speed?]) -> Forecast {
  var forecast = Forecast.new(10)
  for at, wind in winds {
    forecast.add(Sample { time: 10 * at, wind }) catch _ { panic("the times rise") }
  }

  forecast
}

pub fn step(duration: Seconds, limit: Speed, pause: Pause? = none) -> Step {
  Step { name: "step", duration, limit, pause }
}
