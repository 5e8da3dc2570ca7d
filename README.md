# weather-window

This command tells a wind farm's maintenance planner when a crew can start a turbine visit and
finish it safely. You give it a wind forecast and the visit's steps, each with its own wind limit.
It prints every range of workable start times, with a sample timetable and its tightest margin. If
no start works, it says what blocks the visit.

## Building and running it
Build it from this folder, with the Stet toolchain:

    $ stet release -o out/weather-window

Then run it on a forecast and a visit. In this example the crew climbs, lifts a part and descends,
and may wait for up to three hours after the climb.

    $ out/weather-window example/forecast.csv example/visit.csv
    3 ranges of workable start times.

    Start at exactly 2027-01-07T06:15:00Z.
    Sample timetable, with a tightest margin of 0.3:
      step     from                  to                    wind  limit  margin
      climb    2027-01-07T06:15:00Z  2027-01-07T07:00:00Z  11.4     12     0.6
      (pause)  2027-01-07T07:00:00Z  2027-01-07T10:00:00Z  13.5     15     1.5
      lift     2027-01-07T10:00:00Z  2027-01-07T11:30:00Z   7.7      8     0.3
      descend  2027-01-07T11:30:00Z  2027-01-07T12:00:00Z   7.7     12     4.3

    Start any time from 2027-01-07T09:00:00Z to 2027-01-07T09:45:00Z.
    Sample timetable, with a tightest margin of 0.3:
      step     from                  to                    wind  limit  margin
      climb    2027-01-07T09:00:00Z  2027-01-07T09:45:00Z   9.6     12     2.4
      (pause)  2027-01-07T09:45:00Z  2027-01-07T10:00:00Z   9.6     15     5.4
      lift     2027-01-07T10:00:00Z  2027-01-07T11:30:00Z   7.7      8     0.3
      descend  2027-01-07T11:30:00Z  2027-01-07T12:00:00Z   7.7     12     4.3
    Don't slide this timetable past a start of 2027-01-07T09:30:00Z. A later start may need different pauses.

    Start any time from 2027-01-07T16:00:00Z to 2027-01-07T17:15:00Z.
    Sample timetable, with a tightest margin of 0.9:
      step     from                  to                    wind  limit  margin
      climb    2027-01-07T16:00:00Z  2027-01-07T16:45:00Z   7.1     12     4.9
      lift     2027-01-07T16:45:00Z  2027-01-07T18:15:00Z   7.1      8     0.9
      descend  2027-01-07T18:15:00Z  2027-01-07T18:45:00Z   6.6     12     5.4

With a longer lift, no start works, and the report says why:

    $ out/weather-window example/forecast.csv example/long-visit.csv
    No workable start times.

    Step 2, lift, is blocked. It needs 3h30m with wind of at most 8.
      It fits on its own, but never after the steps before it.
      Nearest miss with the crew too early: climb ends at 2027-01-07T13:00:00Z.
        From then, lift would run into wind of up to 16.2 from 2027-01-07T13:00:00Z to 2027-01-07T14:00:00Z.
        It would have to begin 3h later, at 2027-01-07T16:00:00Z.
        The pause after climb, with a limit of 15, would run into wind of up to 16.2 from 2027-01-07T13:00:00Z to 2027-01-07T14:00:00Z.
      Nearest miss with the crew too late: climb ends at 2027-01-07T16:45:00Z.
        From then, lift would run into the end of the forecast at 2027-01-07T20:00:00Z.
        It would have to begin 15m earlier, at 2027-01-07T16:30:00Z.

It exits with 0 if there's a workable start, 1 if there's none, 2 for a mistake in the options or
the files, and 3 if the report couldn't be written. Giving `--shifts` or `--max-gap` twice is a
mistake, even with the same value, but a repeated `--suggest-later` is the same as one.

### Reading the report
Both ends of a range are workable. Its sample timetable is for its first start, and takes each pause
for as short a time as lets the visit finish. There, `wind` is the highest reading at either end of
any stretch that the step or pause touches, and `margin` is the limit less that.

To slide a sample timetable is to move all its steps and pauses later by the same amount, keeping
their lengths. That's safe as far as the start in the warning under it, or to the end of its range
if it has none. The range's later starts still work, but may need different pauses. The margin is
for the timetable as printed, and a slid one may have less to spare.

### What counts as safe
A stretch is the time between two neighboring samples. The crew may work or pause in one, however
briefly, only if both readings are there and at or under the limit, and the samples are at most an
hour apart. For a sparser forecast, allow more with an option such as `--max-gap 3h`. Time outside
the forecast is unsafe.

## The files
Each file is CSV in UTF-8, with a header. Speeds can be in any unit, so long as the forecast and the
visit use the same one. **Write a speed with a decimal point,** as in `8.9`. A decimal comma may be
read as two cells, and that isn't always noticed, so `8,9` could be taken for a wind of 8.

A quoted cell can't have a line break (LF or CR) in it, even in a header or an ignored column, since
two stray quotes, such as ditto marks, would hide the rows between them. So a real note of several
lines is refused too.

A forecast has to end with a line break (LF or CRLF), or it's refused, since it may have been cut
short. A visit or a roster is read with or without one. So a cut in those may not be noticed, and
nor is one just after a forecast's line break, which only shortens the forecast.

**The forecast** has its samples in order of time. Any other columns are ignored.

    time,wind
    2027-01-07T14:00:00Z,16.2
    2027-01-07T15:00:00Z,
    2027-01-07T17:00:00+01:00,7.1

Each time needs `Z` or an offset. An empty `wind` is a missing reading.

**The visit** has its steps in order. The last two columns can be left out.

    step,duration,wind_limit,pause_limit,max_pause
    climb,45m,12,15,3h
    lift,1h30m,8,,
    descend,30m,12,,

A `pause_limit` lets the crew wait after that step, in wind up to that speed, and `max_pause` limits
how long. With no `max_pause`, the crew may wait for as long as the wind allows. With no
`pause_limit`, the next step begins at once.

## Planning by shift
Add a roster with `--shifts`, to see which of the crew's shifts can take the visit. The roster has a
row for each shift, with times as in a forecast, and no other columns.

    shift,from,to
    early,2027-01-07T06:00:00Z,2027-01-07T12:15:00Z
    late,2027-01-07T14:00:00Z,2027-01-07T18:30:00Z

Here the early shift can take the visit, and the late one could only with overtime:

    $ out/weather-window example/forecast.csv example/visit.csv --shifts example/shifts.csv
    Workable shifts: 1 of 2.

    == early, from 2027-01-07T06:00:00Z to 2027-01-07T12:15:00Z ==
    2 ranges of workable start times.

    Start at exactly 2027-01-07T06:15:00Z.
    Sample timetable, with a tightest margin of 0.3:
      step     from                  to                    wind  limit  margin
      climb    2027-01-07T06:15:00Z  2027-01-07T07:00:00Z  11.4     12     0.6
      (pause)  2027-01-07T07:00:00Z  2027-01-07T10:00:00Z  13.5     15     1.5
      lift     2027-01-07T10:00:00Z  2027-01-07T11:30:00Z   7.7      8     0.3
      descend  2027-01-07T11:30:00Z  2027-01-07T12:00:00Z   7.7     12     4.3

    Start any time from 2027-01-07T09:00:00Z to 2027-01-07T09:30:00Z.
    Sample timetable, with a tightest margin of 0.3:
      step     from                  to                    wind  limit  margin
      climb    2027-01-07T09:00:00Z  2027-01-07T09:45:00Z   9.6     12     2.4
      (pause)  2027-01-07T09:45:00Z  2027-01-07T10:00:00Z   9.6     15     5.4
      lift     2027-01-07T10:00:00Z  2027-01-07T11:30:00Z   7.7      8     0.3
      descend  2027-01-07T11:30:00Z  2027-01-07T12:00:00Z   7.7     12     4.3
    Don't slide this timetable past a start of 2027-01-07T09:15:00Z. A later start may need different pauses.

    == late, from 2027-01-07T14:00:00Z to 2027-01-07T18:30:00Z ==
    No workable start times.

    Step 3, descend, is blocked. It needs 30m with wind of at most 12.
      It fits on its own, but never after the steps before it.
      Nearest miss with the crew too late: lift ends at 2027-01-07T18:15:00Z.
        From then, descend would run into the end of the shift at 2027-01-07T18:30:00Z.
        It would have to begin 15m earlier, at 2027-01-07T18:00:00Z.

    With 15m of overtime, the crew could start at 2027-01-07T16:00:00Z and finish at 2027-01-07T18:45:00Z.
    Overtime timetable, with a tightest margin of 0.9:
      step     from                  to                    wind  limit  margin
      climb    2027-01-07T16:00:00Z  2027-01-07T16:45:00Z   7.1     12     4.9
      lift     2027-01-07T16:45:00Z  2027-01-07T18:15:00Z   7.1      8     0.9
      descend  2027-01-07T18:15:00Z  2027-01-07T18:45:00Z   6.6     12     5.4

Shifts may come in any order, touch, overlap or share a name, and are reported in the roster's
order. The command exits with 0 if any of them has a workable start.

Each shift is planned on its own, with the time outside it counted as unsafe, so shifts that touch
are never joined. The whole visit, pauses included, has to lie inside the shift, and may begin
exactly at `from` and end exactly at `to`. A stretch that's partly in the shift is still judged by
both its readings and its whole length.

A shift with no workable start is quoted overtime if some start at or after its `from`, and before
its `to`, would work with no roster. The quote is for the earliest such start, with the shortest
pauses. It runs from `to` until the finish, however long that is and whatever other shifts there
are, and it never makes the shift workable. The quote is followed by its timetable, which is for
that start alone. So it has no slide warning, and may be unsafe to slide at all.

All of a shift's times are written in the offset of its `from`. If its `to` has a different offset,
a line under its heading warns that the clocks may change, and gives `to` in its own offset. The
other times stay on the clock that the shift begins with, so they may differ from the crew's
watches. **A change that the roster's offsets don't show isn't noticed,** such as one in a roster
that's all in UTC, or one during overtime.

## Waiting at base
Add `--suggest-later`, with or without a roster, to have the crew do its waiting at base. Each
timetable's pauses are added up, and if it's safe to start that much later and take no pauses, one
more line says so:

    $ out/weather-window example/forecast.csv example/visit.csv --suggest-later
    3 ranges of workable start times.

    Start at exactly 2027-01-07T06:15:00Z.
    Sample timetable, with a tightest margin of 0.3:
      step     from                  to                    wind  limit  margin
      climb    2027-01-07T06:15:00Z  2027-01-07T07:00:00Z  11.4     12     0.6
      (pause)  2027-01-07T07:00:00Z  2027-01-07T10:00:00Z  13.5     15     1.5
      lift     2027-01-07T10:00:00Z  2027-01-07T11:30:00Z   7.7      8     0.3
      descend  2027-01-07T11:30:00Z  2027-01-07T12:00:00Z   7.7     12     4.3
    To finish at the same time with no pauses, start 3h later, at 2027-01-07T09:15:00Z.

    Start any time from 2027-01-07T09:00:00Z to 2027-01-07T09:45:00Z.
    Sample timetable, with a tightest margin of 0.3:
      step     from                  to                    wind  limit  margin
      climb    2027-01-07T09:00:00Z  2027-01-07T09:45:00Z   9.6     12     2.4
      (pause)  2027-01-07T09:45:00Z  2027-01-07T10:00:00Z   9.6     15     5.4
      lift     2027-01-07T10:00:00Z  2027-01-07T11:30:00Z   7.7      8     0.3
      descend  2027-01-07T11:30:00Z  2027-01-07T12:00:00Z   7.7     12     4.3
    Don't slide this timetable past a start of 2027-01-07T09:30:00Z. A later start may need different pauses.
    To finish at the same time with no pauses, start 15m later, at 2027-01-07T09:15:00Z.

    Start any time from 2027-01-07T16:00:00Z to 2027-01-07T17:15:00Z.
    Sample timetable, with a tightest margin of 0.9:
      step     from                  to                    wind  limit  margin
      climb    2027-01-07T16:00:00Z  2027-01-07T16:45:00Z   7.1     12     4.9
      lift     2027-01-07T16:45:00Z  2027-01-07T18:15:00Z   7.1      8     0.9
      descend  2027-01-07T18:15:00Z  2027-01-07T18:45:00Z   6.6     12     5.4

A suggested start moves steps to new times, where each is judged again by its own limit. So a gust
that the crew may wait out, but can't work in, can rule one out. It isn't enough that the start is
in a range, since it may work only by pausing. If it isn't safe, no other start is offered. The line
then names the first step that would be unsafe, with the highest wind over all of that step:

    Don't start 2h15m later with no pauses: climb would meet wind of up to 13.5, with a limit of 12.

A visit from a suggested start may have less to spare than the timetable's margin. The slide warning
doesn't apply to it, since that's for keeping the pauses. A shift's suggested start keeps the visit
inside the shift. An overtime timetable's is judged with no roster, so it may be past the shift's
end.

## What's proved and what's only tested
The search is proved, which means that it's been checked for every possible forecast, visit and
roster. It finds every start that works, and no other. No timetable has the crew out in wind that's
forecast to be over its limit, or at a time that the forecast doesn't cover. If no start works, the
step that's blamed really is blocked.

Reading your files and writing the report are mostly only tested, on examples and on generated
cases, and so is adding up the time that a blocked step loses. A bug in those could still give you a
wrong answer. And no proof can tell whether the forecast itself is right.

### What's proved
These proofs begin once the files have been read, and stop before the results are put into words.
They cover any forecast, visit and roster. Times are whole seconds, but the proofs count in half
seconds, so they also cover starts and pauses in between. With a roster, the first two lists hold
for each shift, with the time outside it counted as unsafe.

If there's a workable start:
- The ranges hold every workable start, and no other. They're in order and don't overlap, and none
  is split in two, since a start half a second outside a range doesn't work.
- Each timetable has every step in order and at full length, and pauses only where, and for as long
  as, the visit allows. If a pause ended any sooner, the later steps couldn't be done.
- In each second of a timetable, the crew is between two readings that are at most `--max-gap`
  apart, and both within the limit for what it's doing.
- A timetable's winds are the highest readings that count, and its tightest margin is the least that
  any of its steps or pauses has to spare.
- A timetable stays safe, pauses included, all the way as it slides to the start in its warning, or
  to the end of its range if it needs no warning. A warning's start is in the range, and half a
  second past it the timetable is unsafe.

If there's none:
- Something is always found to blame, and never for a visit that's workable.
- Unless the forecast has fewer than two samples or covers none of the shift, the steps that fit
  nowhere are all named, and no others. If each fits on its own, the first that can't follow the
  earlier ones is named.
- A step's longest window is safe for it, and no safe time is longer.
- A nearest miss gives a time when the step before can really end, and a time when the blocked step
  fits on its own, though the steps after it may not. The nearest is found with the crew too early,
  and the nearest with it too late. Either is left out only if there's no such miss.
- If the crew is too early and may pause, the pause would run into something or last too long.
- What ends a window, or what a step or a pause would run into, is in the forecast or is the shift's
  end, and is the first thing in its way. The shift's end wins a tie. "Wind of up to" is the higher
  of that stretch's two readings.

For each shift:
- Every start in a range has a safe timetable that lies inside the shift. A sample timetable stays
  inside it too, when it's slid as far as it may go.
- If any safe timetable lies inside the shift, the shift is workable and that start is in a range.
- Overtime is found if, and only if, the shift has no workable start but some start in it would work
  with no roster. It's for the earliest of those. With that much overtime, there's a safe timetable
  from that start, and with a second less there's none from any.
- Every quote has a timetable that starts and finishes when the quote says. With no roster, all that
  the first list says of a timetable holds for it, apart from sliding.

For `--suggest-later`:
- Every timetable that pauses gets a safe later start or a reason against it, and no other timetable
  gets either. Both are about the timetable's start plus all its pauses.
- From a start that's called safe, with every step at full length and no pauses, the visit is safe
  and ends exactly when the timetable does. If it's judged for a shift, it stays inside that shift.
- A reason names the first step that would be unsafe, and the highest reading that counts for that
  step, which is over its limit.

Two things are proved about reading. A forecast whose last line has no line break is never accepted,
and no cell that's taken from any of the files has an LF or a CR in it.

One proof covers the whole program, including reading and printing: no input makes it crash, as an
overflow or a bad index would. It can still run out of memory. The searches for starts, for what's
to blame and for overtime are also proved to end.

### What's only tested
- Reading the options and the files, including that a mistake is refused, that no row is lost, and
  that a reading is rounded up to three decimal places. The rows are counted in generated files with
  stray quotes and other slips. The message for a cut forecast is tested by cutting one at every
  byte inside its lines.
- The report's words, times and numbers, including that a slide which stops short gets its warning,
  and the exit codes. Reports of workable starts are compared word for word with a slow model's, on
  generated files, as are a roster's count, headings, warnings about the clocks, and overtime with its
  timetables. The reasons for a blocked visit, and the offset that a shift begins with, have examples.
- That `--suggest-later` prints each start or reason that it finds, with its length and in its place,
  judges overtime with no roster, and changes nothing else in the report or the exit code. Each
  generated case is run with and without it.
- How much of the forecast or the shift a step loses to each cause, against the same model.
- Speed. A year of samples at one a minute, with a visit of a few steps, takes about a second, with
  or without a thousand eight-hour shifts. Each shift takes time in proportion to its samples.

Each later start is checked against the forecast on every run, and warned against if it's unsafe.
That check is proved to be exact. No other rule depends on the program checking its own answer.

## Finding your way in the code
The modules are in src/, and each begins by saying what it's for.

| Job | Modules |
|-|-|
| Run the command | main |
| Read the files | input, sheet, notation |
| Say what the data is, and what's safe or workable | times, forecast, visit, roster |
| Find the starts and their timetables | search, timetable, openings |
| Explain a blocked visit | blockers, reach |
| Quote overtime, and judge a later start | overtime, later |
| Put the answer together, and print it | plan, report |
| Prove that the crew comes to no harm | harms |

A module's tests are beside it. Those of the whole command are in src/command/, with a file for each
subject, and the scripts in test/ try the built program. The slow model is in src/model.tests and
src/model_text.tests, and has to stay separate from the code that it checks. Before you commit a
change, run `stet prove --thorough` and `stet test --thorough --scripts`.
