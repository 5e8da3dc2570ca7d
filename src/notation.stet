// How speeds, durations and times are written, both in the files and in the report.
import time
import ./forecast { Speed }
import ./times { Seconds, Time }

// Reads a limit, which has to be exact.
pub fn read_limit(text: Str) -> Speed? {
  speed = try Speed.read(text)
  if speed >= 0 { speed } else { none }
}

// Reads a wind speed, and rounds it up to three places. No limit has more than three, so rounding
// up never moves a reading to the other side of one.
pub fn read_wind(text: Str) -> Speed? {
  if read_limit(text) is some(exact) { return exact }

  (whole, some(places)) = text.cut('.') else return none
  if whole.starts_with("-") or not places.bytes.all(byte => byte.is_digit()) { return none }
  rounded_down = try read_limit("{whole}.{places.first_bytes(3)}")
  rounded_down.checked_add(0.001)
}

pub fn speed_text(speed: Speed) -> Text { speed.text().without_trailing_zeros() }

pub fn read_duration(text: Str) -> Seconds? {
  duration = try time.parse_duration(text)
  if duration.micros() % 1_000_000 != 0 { return none }
  Seconds.of(duration.seconds())
}

pub fn duration_text(length: Seconds) -> Text {
  parts = [(length / 3600, "h"), (length / 60 % 60, "m"), (length % 60, "s")]
  parts.filter(part => part.0 > 0).map(((count, unit)) => "{count}{unit}").join("")
}

// A time, and the offset from UTC that it was written with.
pub data LocalTime { time: Time, offset: time.Offset }

pub fn read_time(text: Str) -> LocalTime? {
  (timestamp, offset) = time.Timestamp.parse_zoned(text) catch _ { return none }
  (seconds, nanoseconds) = timestamp.to_parts()
  if nanoseconds == 0 { LocalTime { time: seconds, offset } } else { none }
}

// Remembers the offsets in a forecast, so that the report follows its clock changes.
pub type Zone { changes: List<LocalTime> }

pub fn Zone.new() -> Zone { Zone { changes: [] } }

// The times have to be noted in order.
pub fn Zone.note(edit self, local: LocalTime) {
  if @changes.last()?.offset != some(local.offset) { @changes.push(local) }
}

// Writes a time with the offset of the last sample that isn't after it.
pub fn Zone.time_text(self, at: Time) -> Text {
  passed = @changes.partition_point(change => change.time <= at)
  offset = if passed == 0 { 0 } else { @changes[passed - 1].offset }
  time.Timestamp.of(Moment.from_seconds(at)).format_with_offset(offset)
}
