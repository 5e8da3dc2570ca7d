test read_wind {
  "7"                      => 7
  "7.25"                   => 7.25
  "7.2500000"              => 7.25
  "7.2500001"              => 7.251
  "7.9999"                 => 8
  "0.0001"                 => 0.001
  "-0.0001"                => none
  "-999"                   => none
  "7.1234e2"               => 712.34
  "7.123456e1"             => 71.235
  "5e-324"                 => 0.001
  "1e-9999999999999999999" => 0.001
  "-1e-5"                  => none
  "1e-"                    => none
  "1e999"                  => none
  "9223372036854775.8071"  => none
  "7,5"                    => none
  "."                      => none
  ""                       => none
}

test "a long reading is rounded up, to the next thousandth" (thousandths: u32, zeros: u8) {
  exact = "{thousandths / 1000}.{(thousandths % 1000).zero_pad(3)}{"0".repeat(zeros)}"
  expect read_wind(exact) == Speed.units(Int(thousandths))
  expect read_wind("{exact}1") == Speed.units(Int(thousandths) + 1)
  expect read_wind("{exact}9") == Speed.units(Int(thousandths) + 1)
  expect read_wind("-{exact}1") is none
  expect read_limit("{exact}1") is none
}

test "a reading's value doesn't depend on how it's written" (count: u32, places: u8, point: u8) {
  // The reading is count / 10^scale, and is written with `moved` digits after its point.
  scale = Int(places) % 16
  moved = Int(point) % 25
  padded = Int(count).zero_pad(25)
  exponent = moved - scale
  text = "{padded.first_bytes(25 - moved)}.{padded.last_bytes(moved)}"
    + each("e{exponent}", "E{if exponent < 0 { "-" } else { "+" }}{exponent.abs().zero_pad(2)}")
  expect read_wind(text) == Speed.units((1000 * Int(count)).ceil_div(10.pow(scale)))
  expect read_wind("-{text}") == if count == 0 { some(Speed.units(0)) } else { none }
}

test read_limit {
  "0"      => 0
  "12.5"   => 12.5
  "7.0001" => none
  "-1"     => none
}

test read_duration {
  "1h30m"  => 5400
  "1.5h"   => 5400
  "45 min" => 2700
  "2d"     => 172_800
  "90"     => none
  "0m"     => none
  "-5m"    => none
  "1.5s"   => none
}

test "a fraction of a second is refused, however small it is" {
  expect read_duration(each("1.0000001s", "0.6666666667h", "1000.0001ms", "1s 0.1usec", "1s1ns"))
    is none
  expect read_time("1970-01-01T00:00:05.0000000001Z") is none
}

test "a whole number of seconds may be written with a point, or in a small unit" {
  expect read_duration(each("9.000000000s", "0.0025h", "0.15 mins", "9000ms")) == 9
}

test duration_text {
  5400    => "1h30m"
  3601    => "1h1s"
  172_800 => "48h"
}

test speed_text {
  10   => "10"
  0    => "0"
  7.25 => "7.25"
}

test "a duration reads back" (length: u32) {
  expect read_duration(duration_text(Int(length) + 1)) == Int(length) + 1
}

test "a time needs an offset, and a whole second" {
  expect read_time("1970-01-01T01:00:05+01:00") == LocalTime { time: 5, offset: 60 }
  expect read_time("1970-01-01 00:00:05.000Z") == LocalTime { time: 5, offset: 0 }
  expect read_time(each("1970-01-01T00:00:05", "1970-01-01T00:00:05.5Z", "soon")) is none
}

test "times are written by the forecast's clock, through a change to summer time and back" {
  var zone = Zone.new()
  winter = read_time("2027-03-28T01:00:00+01:00") else panic("that's a time")
  zone.note(winter)
  zone.note(read_time("2027-03-28T03:00:00+02:00") else panic("that's a time"))
  autumn = read_time("2027-10-31T02:00:00+01:00") else panic("that's a time")
  zone.note(autumn)
  expect zone.time_text(winter.time + 1800) == "2027-03-28T01:30:00+01:00"
  expect zone.time_text(winter.time + 3600) == "2027-03-28T03:00:00+02:00"
  expect zone.time_text(autumn.time - 1) == "2027-10-31T02:59:59+02:00"
  expect zone.time_text(autumn.time) == "2027-10-31T02:00:00+01:00"
}
