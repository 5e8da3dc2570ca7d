# Notes

## Open questions about the spec
None.

## Rules that must always hold
1. My crew is never sent out at an unsafe time, even for a second. That's a stretch with a reading
   over the limit at either end, a missing reading, an overlong gap, or time outside the forecast.
   With a roster, it's also any time outside the shift, unless that's for quoted overtime. This
   covers working and pausing, from any start in a range, on a timetable that's slid as far as I'm
   told it can go, and from a suggested start with no pauses.
2. I'm shown every start that works, even one that falls between samples or needs a pause. With a
   roster, that's every start from which the visit can be safely finished inside the shift.
3. A timetable has all my steps, in order and at full length, and pauses only as I allowed.
4. The margin that I'm shown is the least that the timetable has to spare, pauses included.
5. If no start works, in the forecast or in a shift, I'm told which step is blocked, and by what.
6. A file with a mistake in it is refused, and never guessed at. So a forecast that's cut anywhere
   inside a line is refused, and no row of any file is ever lost inside another row's cell.
7. I can safely slide a sample timetable to any start up to the one in its warning, or to the end of
   its range if it has none. A warning never stops me early: just past the start that it names, the
   slid timetable is unsafe, or runs past its shift.
8. The overtime that I'm quoted is enough to finish safely, and no less would do. It comes with a
   safe timetable that starts and finishes when the quote says.
9. With `--suggest-later`, every timetable that pauses gets a safe later start, or a true reason
   against it. A suggested start leaves time for every step at full length, and finishes exactly
   when its timetable does.
10. `--suggest-later` only adds lines. The rest of the report, and the exit code, are the same as
    without it.

## Other rules

### Planning
- A step or pause that begins or ends exactly on a sample doesn't touch the stretch on the other side.
- A pause is optional. One that isn't taken needn't be within its limit, and none is taken after the
  last step.
- Even a timetable with no pause may get a slide warning. A warning names the last start before the
  timetable first turns unsafe, even if it's safe again further on, and the range's first start if
  it can't slide at all. A single start gets no warning.
- The clock is never read, so starts in the past are listed if the forecast covers them.

### What gets the blame
- A stretch that's both an overlong gap and has a bad reading is blamed on the gap, and one with both
  a missing and a high reading on the missing one.
- A step that would begin just as its shift ends runs into the shift's end, even partway through a
  bad stretch. A bad stretch is named by its own two samples, even if one is outside the shift.
- A shift's losses count only the time that's inside both the shift and the forecast.
- If the forecast has fewer than two samples, or covers no length of a shift, that's the only reason
  given. A shift inside an overlong gap is covered, and is lost to the gap.

### Reading the files
- Times and durations are whole seconds, and a fraction is refused. A duration needs a unit, and
  can't be zero. It's also refused if it's written too finely to read exactly: in `ns`, with more
  than six decimal places, or with both a fraction and a unit under a second.
- A leap second, 23:59:60 UTC on June 30 or December 31, is read as the second after it. So a
  forecast that has both of those seconds is refused, for a repeated time.
- A limit has at most three decimal places. So rounding a reading up never changes whether it's
  within a limit, though it may understate a margin by less than 0.001. A limit or a reading may have
  an exponent, as in `1.5e1`.
- `NA`, `N/A`, `NaN` and `null`, in any case, are missing readings too. A negative one is refused.
- Column names ignore case, and spaces around a cell are dropped, but are refused outside its quotes.
  A column that's read can't be named twice.
- A forecast is refused for a repeated or out-of-order time.
- A visit is refused for a `max_pause` with no `pause_limit`, or for an unknown column, since that
  may be a misspelled `max_pause`.
- A roster is refused for an empty name, a `to` that isn't after its `from`, or having no shifts.

### Which mistake is reported
- Mistakes in the forecast and the visit come before the roster's.
- A forecast with no final line break is refused for that, with its last line, before any other
  mistake in it. A CR alone isn't a line break. An empty forecast is refused for having no header,
  and a whole one in UTF-16, with its byte-order mark, for not being UTF-8.
- In a row, an unclosed or misplaced quote, or a wrong count of cells, comes first. A line break in
  quotes comes next, with the line where its row begins, and then the row's values or names.

### Writing the report
- With no roster, each time is written with the offset of the last sample that isn't after it.
- `Z`, `+00:00` and `-00:00` are the same offset, so a shift that mixes them gets no warning about
  the clocks. The forecast's offsets never cause one.
- A time in a shift's part is written in UTC if the crew's clock would put it outside the years 0 to
  9999.
- The counts in `Workable shifts: 1 of 1000.` have no commas.
