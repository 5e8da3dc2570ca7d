# weather-window

Searches a wind forecast for the times when a crew can start a turbine visit and finish every step
within its own wind limit. It prints each range of workable starts, with a sample timetable and its
tightest margin. If there are none, it says what blocks the visit.

Build it with `stet release -o out/weather-window`, and run it on a forecast and a visit:

    $ out/weather-window example/forecast.csv example/visit.csv
    3 ranges of workable start times.

    ...
    Start any time from 2027-01-07T09:00:00Z to 2027-01-07T09:45:00Z.
    Sample timetable, with a tightest margin of 0.3:
      step     from                  to                    wind  limit  margin
      climb    2027-01-07T09:00:00Z  2027-01-07T09:45:00Z   9.6     12     2.4
      (pause)  2027-01-07T09:45:00Z  2027-01-07T10:00:00Z   9.6     15     5.4
      lift     2027-01-07T10:00:00Z  2027-01-07T11:30:00Z   7.7      8     0.3
      descend  2027-01-07T11:30:00Z  2027-01-07T12:00:00Z   7.7     12     4.3
    ...

    $ out/weather-window example/forecast.csv example/long-visit.csv
    No workable start times.

    Step 2, lift, is blocked. It needs 3h30m with wind of at most 8.
      It fits on its own, but never after the steps before it.
      Nearest miss with the crew too early: climb ends at 2027-01-07T13:00:00Z.
        From then, lift would run into wind of up to 16.2 from 2027-01-07T13:00:00Z to 2027-01-07T14:00:00Z.
        It would have to begin 3h later, at 2027-01-07T16:00:00Z.
        The pause after climb, with a limit of 15, would run into wind of up to 16.2 from 2027-01-07T13:00:00Z to 2027-01-07T14:00:00Z.
      Nearest miss with the crew too late: climb ends at 2027-01-07T16:45:00Z.
        From then, lift would run into the end of the forecast at 2027-01-07T20:00:00Z.
        It would have to begin 15m earlier, at 2027-01-07T16:30:00Z.

It exits with 0 if there's a workable start, 1 if there's none, 2 for a mistake in the options or
the files, and 3 if the report couldn't be written.

## The files
Both are CSV with a header. Speeds can be in any unit, so long as both files use the same one.

**The forecast** has its samples in order of time. Any other columns are ignored.

    time,wind
    2027-01-07T14:00:00Z,16.2
    2027-01-07T15:00:00Z,
    2027-01-07T17:00:00+01:00,7.1

Each time needs `Z` or an offset. An empty `wind` is a missing reading.

**The visit** has its steps in order. The last two columns can be left out.

    step,duration,wind_limit,pause_limit,max_pause
    climb,45m,12,15,3h
    lift,1h30m,8,,
    descend,30m,12,,

A `pause_limit` lets the crew wait after that step, in wind up to that speed, and `max_pause` limits
how long. With no `pause_limit`, the next step begins at once.

## What counts as safe
Working or pausing may touch the stretch between two samples, however briefly, only if both readings
are there and at or under the limit, and the samples are at most an hour apart. For a sparser
forecast, allow more with an option such as `--max-gap 3h`. Time outside the forecast is unsafe.

Both ends of a range are workable. Its timetable is for its first start. There, `wind` is the highest
reading at either end of any stretch that's touched, and `margin` is the limit less that.

## What's proved
For any forecast and visit, once they've been read, and whenever the search returns:
- The ranges hold every workable start, to the second, and no other.
- Each timetable has every step in order and at full length, and pauses only where, and for as long
  as, the visit allows.
- In each second of a timetable, the crew is between two readings that are close enough together,
  and within the limit for what it's doing.
- A timetable's winds are the highest readings that count, and its tightest margin is the least that
  any of its steps or pauses has to spare.

## What's only tested
- Reading the files and wording the report, including the times and numbers as they're printed.
- That the ranges are also right between whole seconds, against a slow model that tries every half
  second.
- What blocks a visit, against the same model.
- That the program finishes without a crash. Overflow and indexes are checked as it runs. A year of
  samples at one a minute, with a visit of a few steps, takes about a second.
