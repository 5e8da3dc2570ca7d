# Reviews
Gaps 1, 4, 5, 9 and 11 have since been fixed, as has the option that's given twice. The others stand.

## 2027-01-06, at 8d049ce
**No bug was found.** There are some gaps for the owner to decide, below.

### What was tried
- 6,000 random cases against a brute-force model written for this review, with pauses, gaps,
  missing readings, clock changes and rosters. Every report matched word for word, including the
  reasons for a blocked visit. Each ran with and without `--suggest-later`, which only added lines.
- About a hundred odd spellings of durations, speeds and times, and the years 0 and 9999.
- Byte-order marks, lone CRs, ditto marks, control characters in names, and a file pasted in twice.
- Files that were cut short, linked or replaced while in use, the report piped back in, and an
  output that was full or closed.
- A year of minute samples. It took 0.4 s with three steps, with or without 1,000 shifts, 1.1 s with
  40 steps, and 9 s with 40 steps and 10,000 shifts.

### For the owner to decide
Each of these was seen, and could hurt a user, though the program does what README.md and NOTES.md
allow. The worst are first. Times are on 2027-01-07, in UTC unless they have an offset.

1. **An overtime quote doesn't show the pauses that it needs.** Give example/forecast.csv and
   example/visit.csv a shift from 06:00 to 11:00. The report says that with 1h of overtime the crew
   could start at 06:15 and finish at 12:00. That needs a 3h pause after the climb, which isn't
   mentioned. A crew that goes straight on lifts in wind of 13.5, with a limit of 8. Should a quote
   come with its timetable?
2. **A visit that's cut short is planned without its last steps.** Cut example/visit.csv just after
   `climb,45m,12,15,`. With example/forecast.csv, it exits with 0 and offers starts up to 12:15,
   where the whole visit allows them only up to 09:45. The only sign is a timetable with one row.
   Should a visit need a final line break, as a forecast does? That wouldn't catch a cut between rows.
3. **A suggested or slid start may have nothing to spare, under a large printed margin.** Take hourly
   winds of 5, 5, 12, 5, 5 from 06:00, and the steps `climb,1h,12,20,` and `lift,1h,10,,`. The report
   shows a tightest margin of 5 and suggests 08:00, when the climb's margin is 0. With winds of 5, 5,
   12 and the climb alone, it shows 7 for a range whose margin is 0 at every start but the first.
   Should a suggestion give its own margin, and a range its least?
4. **An unsafe suggestion is left out without a word.** This is the open question in NOTES.md. Take
   hourly winds of 10, 10, 13.5, 7, 7, 7 from 06:00, and the steps `climb,45m,12,15,3h` and
   `lift,1h30m,8,,`. The timetable pauses for 2h15m and rightly gets no line. But the ticket leads a
   planner to expect one, and one who does the sum by hand has the crew climb at 08:15 in 13.5. Only
   README.md warns of that. Should the report?
5. **Ditto marks can still hide a row, if that row has a mistake of its own.** With the step
   `lift,30m,8,,`, this forecast gives starts from 06:00 to 06:30 and a margin of 7. The reading of 30
   is taken as part of a note, because its time has no `Z`. With the `Z`, the file is refused. A
   visit's row can be hidden in the same way if its duration has no unit. Should a cell of several
   lines always be refused?

       time,wind,note
       2027-01-07T06:00:00Z,1,"
       2027-01-07T06:30:00,30,"
       2027-01-07T07:00:00Z,1,

6. **Rows that are lost from a dense forecast count as safe, for up to an hour.** Samples a minute
   apart, with none between 06:01 and 07:00, allow work all through that hole. `--max-gap` is the
   only guard. Should its default follow the forecast's own spacing?
7. **A roster that's cut short can lengthen a shift.** Cut the last `:30` from
   `day,2027-01-07T11:30:00+05:30,2027-01-07T13:30:00+05:30`. The offset `+05` is accepted, so the
   shift ends at 14:00 on the crew's clock, and a 2h30m step fits in it with no overtime. Should a
   roster need a final line break too?
8. **An old forecast gets no warning.** example/forecast.csv, with its year changed to 2026, gives
   three ranges and exits with 0. Should the report say when its starts are all past?

One more isn't in README.md or NOTES.md: if `--shifts` or `--max-gap` is given twice, the first is
silently ignored. So a planner who names two rosters is told of the second alone.

## 2027-01-06, a second review, at bcb67d9
**No bug was found.** This one looked where the first didn't, and found some more gaps.

### What was tried
- 2,000 random cases of up to 1,100 unevenly spaced samples, across 1970, 2038, a leap day and a new
  year, with shuffled columns, quoted cells and mixed offsets. The winds, margins, suggestions and
  furthest slides of their 12,834 timetables were checked against the readings.
- One change at a time to those cases: splitting a step, loosening limits, running time backward,
  and a shift around the whole forecast. Each of 853 overtime quotes was given back as a longer
  shift, which worked, and as one a second shorter than that, which didn't.
- Mistyped options, swapped files, odd file names, standard input, a FIFO, and a pipe that stalled
  for 70 s. Notes and step names that look like rows, pauses or comments.
- Other kinds of large input: a month of samples a second apart, a year with a new offset on every
  row, 2,000 columns, a 10 MB cell, 20,000 steps, and 365 overlapping shifts of 30 days. Each took
  under a second. A blocked visit of 200 steps, on a year of minute samples, took 4 s.

### For the owner to decide
As above, each was seen, and README.md and NOTES.md allow it. The worst are first. Unless other steps
are given, the visit is `lift,1h,8,,`.

9. **A shift that spans a clock change is reported an hour off the wall clock.** On 2027-03-28, take
   winds of 20 at 01:00+01:00 and 03:00+02:00, and of 5 at 04:00+02:00 and 05:00+02:00. Add the shift
   `night,2027-03-27T22:00:00+01:00,2027-03-28T06:00:00+02:00`. The start is given as 03:00+01:00,
   which is the right moment, written as the ticket asked. But clocks then show 04:00, and a crew
   that goes at 03:00 lifts in wind of up to 20. Should the report warn when a shift's `from` and
   `to` have different offsets?
10. **A forecast's other columns are ignored without a word, even if they change what it means.** Two
    hourly winds of 5, with a `gust` column of 25, give a start with a margin of 3. So do two rows
    whose `site` column names different turbines. Winds of 7 with a `unit` of `m/s` pass a limit of 8
    that was meant in knots, though they're 13.6 knots. Should the ignored columns be named?
11. **Stray quotes can hide a correctly typed row, if the row before it ends in a lone CR.** Take the
    forecast and the step in 5, put the missing `Z` back, and end the 06:00 row with a CR in place of
    its LF. It gives starts from 06:00 to 06:30 and a margin of 7, and the reading of 30 is lost.
    Either the CR or the quotes alone are refused. A visit can lose a step in the same way. NOTES.md
    says that a CR isn't a line break, but README.md warns only of a mistyped row. Should a lone CR be
    refused inside quotes too?
12. **Most of a range may have no timetable.** Take hourly winds of 5, 5, 12, 5, 5 from 06:00, and
    the steps `climb,30m,12,15,` and `lift,15m,8,,`. The range is from 06:00 to 09:15. Its timetable
    has no pause, and slides only to 06:15. A start at 06:30 needs a 2h pause, but the report says
    only that a later start "may need different pauses". A shift that begins at 06:30 does show it.
    Should a planner be able to ask for one start's timetable?
13. **Time in a shift before the forecast begins is never blamed.** Take hourly winds of 1 from 13:00
    to 15:00, the step `lift,2h,8,,` and a shift from 06:00 to 14:00. The report blames only the end
    of the shift, and quotes 1h of overtime. It doesn't say that 7h of the shift have no forecast, so
    a planner may pay for overtime when a fuller forecast would do. Should that be listed as a loss?
14. **A decimal comma is misread if its row also leaves off a last, empty cell.** Under
    `time,wind,note`, the rows `2027-01-07T06:00:00Z,8,9` and `2027-01-07T07:00:00Z,8,9` are winds of
    8 with notes of 9, so the lift is offered in 8.9. The program can't tell that from a real note.
    Should README.md say that speeds need a decimal point?
