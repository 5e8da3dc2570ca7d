import ./forecast { Sample }
import ./helpers { every_ten, step }

fn span(from: Time, to: Time) -> Span { Span { from, to } }

test "a step that just fits is no misfit" {
  expect misfit(every_ten([9, 5, 5, 9]), step(10, 5)) is none
}

test "a misfit has its longest window, what ends that, and the time lost to each cause" {
  var forecast = every_ten([5, 5, 9, 5, 5, 5, none])
  forecast.add(Sample { time: 75, wind: 5 })
  expect misfit(forecast, step(21, 5)) == Misfit {
    step: step(21, 5),
    longest: (span(30, 50), :stretch(span(50, 60), :missing_reading)),
    losses: Losses { high_wind: 20, missing_readings: 10, long_gaps: 15 },
  }
}
