# Notes

## Open questions about the spec
None.

## Rules that must always hold
1. My crew is never working or pausing in a stretch that has a reading over the limit at either
   end, even for a second.
2. My crew is never out during a missing reading, an overlong gap or time outside the forecast.
3. I'm shown every start that works, even one that falls between samples or needs a pause.
4. A timetable has all my steps, in order and at full length, and pauses only as I allowed.
5. The margin that I'm shown is the least that the timetable has to spare, pauses included.
6. If no start works, I'm told which step is blocked, and by what.
7. A file with a mistake in it is refused, and never guessed at.
8. A forecast that's cut anywhere inside a line is refused.
9. I can safely slide a sample timetable to any start up to the one in its warning, or to the end of
   its range if it has none. To slide it is to move all its steps and pauses later by the same amount.
10. A warning never stops me early: just past the start that it names, the slid timetable is unsafe.
11. No start that I'm shown in a range, and no timetable slid as far as I'm told it can go, has my
    crew out before its shift begins or after it ends.
12. I'm shown every start from which the visit can be safely finished inside the shift.
13. The overtime that I'm quoted is enough to finish safely, and no less would do.
14. A suggested start leaves time for every step at full length, and finishes exactly when its
    timetable does. Rules 1 and 2 hold for a crew that starts then and takes no pauses, and so does
    rule 11 unless it's for overtime.
15. `--suggest-later` only adds lines. The rest of the report, and the exit code, are the same as
    without it.
16. With `--suggest-later`, every timetable that pauses gets a safe later start, or a true reason
    against it.
17. Every overtime quote comes with a safe timetable that starts and finishes when the quote says.
18. No row of a file is ever lost inside another row's cell.

With a roster, rules 3, 6 and 10 hold for each shift, with time outside it counted as unsafe.

## Other rules
- A step or pause that begins or ends exactly on a sample doesn't touch the stretch on the other side.
- A gap is overlong past an hour, unless `--max-gap` says otherwise, however close the other
  samples are.
- A pause's limit is a wind speed, `pause_limit`. Its `max_pause` is optional, and without one the
  crew may wait for as long as the wind allows.
- A pause is optional. One that isn't taken needn't be within its limit, and none is taken after the
  last step. A `max_pause` with no `pause_limit` is refused.
- A timetable takes each pause for as short a time as lets the visit finish.
- The margin is the timetable's, as printed. A slid one, or a visit from a suggested start, may have
  less to spare.
- A timetable that can't slide to its range's last start is followed by a warning, even if it has no
  pause. That names the last start before it first turns unsafe, even if it's safe again further on,
  and the range's first start if it can't slide at all. A single start gets no warning.
- Times and durations are whole seconds, and a fraction is refused. A duration needs a unit, and
  can't be zero. It's also refused if it's written too finely to read exactly: in `ns`, with more
  than six decimal places, or with both a fraction and a unit under a second.
- A leap second, 23:59:60 UTC on June 30 or December 31, is read as the second after it. So a
  forecast that has both of those seconds is refused, for a repeated time.
- A limit has at most three decimal places. A reading with more is rounded up, which never changes
  whether it's within a limit, and may understate a margin by less than 0.001. Either may have an
  exponent, as in `1.5e1`.
- `NA`, `N/A`, `NaN` and `null`, in any case, are missing readings too. A negative one is refused.
- A forecast with a repeated or out-of-order time is refused. One with fewer than two samples has no
  workable start.
- A forecast with no final line break is refused for that, with its last line, before any other
  mistake in it. A CR alone isn't a line break. An empty forecast is refused for having no header,
  and a whole one in UTF-16, with its byte-order mark, for not being UTF-8.
- Column names ignore case, and spaces around a cell are dropped, but are refused outside its quotes.
- An unknown column in a visit is refused, since it may be a misspelled `max_pause`. In any file,
  a column that's read can't be named twice.
- A quoted cell with an LF or a CR in it is refused with the line where its row begins, before any
  mistake in that row's values or names. A row with an unclosed or misplaced quote, or a wrong count
  of cells, is refused for that instead.
- With no roster, the report writes each time with the offset of the last sample that isn't after
  it.
- The clock is never read, so starts in the past are listed if the forecast covers them.
- With no workable start, every step that fits nowhere on its own is named. If each of them fits, the
  first that can't follow the earlier ones is named, with its nearest miss on each side.
- A stretch that's both an overlong gap and has a bad reading is blamed on the gap, and one with both
  a missing and a high reading on the missing one.
- A roster is refused for an empty name, a `to` that isn't after its `from`, an unknown column or
  having no shifts. Mistakes in the forecast and the visit come first.
- The end of a shift is blamed unless something else is in the way earlier. So it wins a tie with a
  bad stretch or the forecast's end, and it's blamed for a step that would begin just as the shift
  ends, even partway through a bad stretch. A bad stretch is named by its own two samples.
- A shift's losses count only the time that's inside both the shift and the forecast.
- If the forecast covers no length of a shift, or has fewer than two samples, that's the only reason
  given. A shift inside an overlong gap is covered, and is lost to the gap.
- Overtime is for the earliest start, at or after `from` and before `to`, that would work with no
  roster. It runs from `to` until the finish, however long, and whatever other shifts there are.
- `Z`, `+00:00` and `-00:00` are the same offset, so a shift that mixes them gets no warning about
  the clocks. The forecast's offsets never cause one.
- A time in a shift's part is written in UTC if the crew's clock would put it outside the years 0 to
  9999.
- The counts in `Workable shifts: 1 of 1000.` have no commas.
- A later start is suggested only if the visit is safe from it with no pauses. It isn't enough that
  the start is in a range, since it may work only by pausing.
- A repeated `--suggest-later` is the same as one.
