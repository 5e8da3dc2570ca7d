// How speeds, durations and times are written, both in the files and in the report.
import decimal
import time
import ./forecast { Speed }
import ./times { Seconds, Time, first_time }

// Reads a limit, which has to be exact.
pub fn read_limit(text: Str) -> Speed? {
  speed = try Speed.read(text)
  if speed >= 0 { speed } else { none }
}

// Reads a wind speed, and rounds it up to three places. No limit has more than three, so rounding
// up never moves a reading to the other side of one.
pub fn read_wind(text: Str) -> Speed? {
  if read_limit(text) is some(exact) { return exact }

  written = try decimal.split(text)
  (figures, last_power) = written.significant()
  extra_places = -last_power - 3
  if written.is_negative or extra_places <= 0 { return none }

  // The last figure is never a zero, so what's dropped is always more than nothing.
  thousandths = figures.first_bytes(max(figures.size - extra_places, 0))
  rounded_down = try read_limit("0{thousandths}e-3")
  rounded_down.checked_add(0.001)
}

pub fn speed_text(speed: Speed) -> Text { speed.text().without_trailing_zeros() }

const digits = ascii_set("0123456789")
const between_units = ascii_set("0123456789. ")

// Returns the most decimal places that any number in the text has, apart from trailing zeros.
fn decimal_places(text: Str) -> Int {
  var most = 0, rest = text.bytes
  while rest.cut('.') is (_, some(after)) {
    fraction = after[..after.skip(0, digits)]
    if fraction.find_last_where(digit => digit != '0') is some(last) { most = max(most, last + 1) }
    rest = after
  }

  most
}

// Whether a duration could have a part under a microsecond, which `parse_duration` would drop.
fn is_too_fine(text: Str) -> Bool {
  units = text.split_in(between_units).list()
  has_small_unit = units.any(unit => ["ms", "us", "µs", "μs"].any(small => unit.starts_with(small)))
  units.has("ns") or decimal_places(text) > if has_small_unit { 0 } else { 6 }
}

pub fn read_duration(text: Str) -> Seconds? {
  duration = try time.parse_duration(text)
  if is_too_fine(text) or duration.micros() % 1_000_000 != 0 { return none }
  Seconds.of(duration.seconds())
}

pub fn duration_text(length: Int) -> Text {
  require length > 0

  parts = [(length / 3600, "h"), (length / 60 % 60, "m"), (length % 60, "s")]
  parts.filter(part => part.0 > 0).map(((count, unit)) => "{count}{unit}").join("")
}

// A time, and the offset from UTC that it was written with.
pub data LocalTime { time: Time, offset: time.Offset }

pub fn read_time(text: Str) -> LocalTime? {
  (timestamp, offset) = time.Timestamp.parse_zoned(text) catch _ { return none }
  if decimal_places(text) > 0 { return none }
  LocalTime { time: timestamp.to_parts().0, offset }
}

// Remembers the offsets in a forecast, so that the report follows its clock changes.
pub type Zone { changes: List<LocalTime> }

pub fn Zone.new() -> Zone { Zone { changes: [] } }

// A clock that never changes.
pub fn Zone.fixed(offset: time.Offset) -> Zone {
  Zone { changes: [LocalTime { time: first_time, offset }] }
}

// The times have to be noted in order.
pub fn Zone.note(edit self, local: LocalTime) {
  if @changes.last()?.offset != some(local.offset) { @changes.push(local) }
}

// Writes a time with the offset of the last sample that isn't after it.
pub fn Zone.time_text(self, at: Time) -> Text {
  passed = @changes.partition_point(change => change.time <= at)
  offset = if passed == 0 { 0 } else { @changes[passed - 1].offset }
  time.Timestamp.of(Moment.from_seconds(at)).format_with_offset(offset)
}
