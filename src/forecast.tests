import ./helpers { every_ten, hours, spans }

test "a stretch needs both of its samples within the limit" {
  expect every_ten([5, 5, 9, 5, 5, 5]).windows(8) == spans([(0, 10), (30, 50)])
  expect every_ten([9, 5, 9]).windows(8).is_empty()
}

test "a reading that equals the limit is within it" {
  expect every_ten([8, 8, 8.001]).windows(8) == spans([(0, 10)])
}

test "a missing reading spoils the stretches on both sides" {
  expect every_ten([5, 5, none, 5, 5]).windows(8) == spans([(0, 10), (30, 40)])
}

test "a gap is unsafe once it's longer than the maximum" {
  var forecast = Forecast.new(10)
  for time in [0, 10, 21, 25] { forecast.add(Sample { time, wind: 0 }) }
  expect forecast.windows(8) == spans([(0, 10), (21, 25)])
  expect forecast.hazard(1, 8) == :long_gap
}

test "windows are cut off at a shift's ends, even between samples" {
  forecast = every_ten([5, 5, 5, 9, 5, 5, 5])
  expect forecast.during(hours(3, 47)).windows(8) == spans([(3, 20), (40, 47)])
  expect forecast.during(hours(12, 13)).windows(8) == spans([(12, 13)])
  expect forecast.during(hours(-5, 99)).windows(8) == forecast.windows(8)
}

test "a shift that only touches a window has none of it" {
  (from, to) = each((-5, 0), (20, 40), (60, 65))
  expect every_ten([5, 5, 5, 9, 5, 5, 5]).during(hours(from, to)).windows(8).is_empty()
}

test "a stretch that's partly in a shift is judged by both its readings and its whole length" {
  var forecast = every_ten([9, 5, 5])
  forecast.add(Sample { time: 31, wind: 5 })
  expect forecast.during(hours(9, 21)).windows(8) == spans([(10, 20)])
  expect forecast.during(hours(9, 21)).peak(9, 20, 9) == 9
}

test "high wind is named by the stretch's higher reading, whichever end that's at" {
  forecast = every_ten([5, 12, 9, 11, 5])
  expect [0, 1, 2, 3].map(stretch => forecast.hazard(stretch, 8))
    == [:high_wind(12), :high_wind(12), :high_wind(11), :high_wind(11)]
}

test "a gap is blamed before a missing reading, and that before the wind" {
  var forecast = every_ten([9, none, 9])
  forecast.add(Sample { time: 31, wind: 9 })
  forecast.add(Sample { time: 42, wind: none })
  expect [0, 1, 2, 3].map(stretch => forecast.hazard(stretch, 8))
    == [:missing_reading, :missing_reading, :long_gap, :long_gap]
}

test "fewer than two samples cover no time" {
  expect every_ten([]).windows(8).is_empty()
  expect every_ten([0]).windows(8).is_empty()
}

test "each sample has to come after the last" {
  var forecast = every_ten([5, 5])
  expect forecast.add(Sample { time: each(9, 10), wind: 5 }) fails OutOfOrder {}
}

test "the peak counts both ends of each stretch that's touched, and no others" {
  forecast = every_ten([8, 3, 4, 2, 7])
  expect forecast.peak(10, 30, 8) == 4
  expect forecast.peak(22, 23, 8) == 4
  expect forecast.peak(10, 31, 8) == 7
  expect forecast.peak(9, 30, 8) == 8
}

test "a peak is found wherever it lies among the blocks" {
  gust = each(0, 1, 255, 256, 511, 512, 767, 768, 799)
  forecast = every_ten(List.filled_by(800, at => if at == gust { 7 } else { 1 }))
  (first, last) = each((0, 799), (1, 798), (256, 511), (256, 767), (257, 510))
  expect forecast.peak(10 * first, 10 * last, 8) == if first <= gust <= last { 7 } else { 1 }
}
