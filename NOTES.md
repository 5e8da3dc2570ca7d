# Notes

## Open questions about the spec
- **Is a pause's "limit of its own" a wind speed or a length of time?** It's read as a wind speed,
  `pause_limit`, which every pause must have. A pause may also have a `max_pause`. Without one, the
  crew may wait for as long as the wind allows.
- **How long is an "overlong" gap?** More than an hour, unless `--max-gap` says otherwise.
- **Is "its tightest margin" the timetable's or the whole range's?** The sample timetable's. Another
  start in the same range is safe too, but may have less to spare.

## Rules that must always hold
1. My crew is never working or pausing in a stretch that has a reading over the limit at either
   end, even for a second.
2. My crew is never out during a missing reading, an overlong gap or time outside the forecast.
3. I'm shown every start that works, even one that falls between samples or needs a pause.
4. A timetable has all my steps, in order and at full length, and pauses only as I allowed.
5. The margin that I'm shown is the least that the timetable has to spare, pauses included.
6. If no start works, I'm told which step is blocked, and by what.
7. A file with a mistake in it is refused, and never guessed at.
