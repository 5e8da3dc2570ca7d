// Planning each shift of a roster on its own.
import server/scenarios { CommandResult }
import ../main { day_shift, run_tool }

with scenarios

test "each shift has its own clock, timetables and slide warnings" {
  forecast = """
    time,wind
    2027-01-07T06:00:00Z,10
    2027-01-07T07:00:00Z,10
    2027-01-07T08:00:00Z,7
    2027-01-07T09:00:00Z,7
    2027-01-07T10:00:00Z,6
    2027-01-07T11:00:00Z,6
    2027-01-07T12:00:00Z,6

    """
  visit = """
    step,duration,wind_limit,pause_limit,max_pause
    climb,1h,12,15,
    lift,2h,8,,
    """
  shifts = """
    shift,from,to
    long,2027-01-07T08:00:00+01:00,2027-01-07T12:00:00+01:00
    short,2027-01-07T06:30:00Z,2027-01-07T10:00:00Z
    """
  expected = """
    Workable shifts: 2 of 2.

    == long, from 2027-01-07T08:00:00+01:00 to 2027-01-07T12:00:00+01:00 ==
    1 range of workable start times.

    Start any time from 2027-01-07T08:00:00+01:00 to 2027-01-07T09:00:00+01:00.
    Sample timetable, with a tightest margin of 1:
      step   from                       to                         wind  limit  margin
      climb  2027-01-07T08:00:00+01:00  2027-01-07T09:00:00+01:00    10     12       2
      lift   2027-01-07T09:00:00+01:00  2027-01-07T11:00:00+01:00     7      8       1

    == short, from 2027-01-07T06:30:00Z to 2027-01-07T10:00:00Z ==
    1 range of workable start times.

    Start any time from 2027-01-07T06:30:00Z to 2027-01-07T07:00:00Z.
    Sample timetable, with a tightest margin of 1:
      step     from                  to                    wind  limit  margin
      climb    2027-01-07T06:30:00Z  2027-01-07T07:30:00Z    10     12       2
      (pause)  2027-01-07T07:30:00Z  2027-01-07T08:00:00Z    10     15       5
      lift     2027-01-07T08:00:00Z  2027-01-07T10:00:00Z     7      8       1
    Don't slide this timetable past a start of 2027-01-07T06:30:00Z. A later start may need different pauses.

    """
  expect run_tool("forecast visit --shifts shifts", forecast, visit, shifts)
    == CommandResult { stdout: expected }
}

test "a blocked step's window and losses keep to the shift" {
  forecast = """
    time,wind
    2027-01-07T06:00:00Z,14
    2027-01-07T07:00:00Z,7
    2027-01-07T08:00:00Z,7
    2027-01-07T09:00:00Z,
    2027-01-07T10:00:00Z,6
    2027-01-07T11:00:00Z,9

    """
  visit = """
    step,duration,wind_limit,pause_limit,max_pause
    lift,1h30m,8,,
    """
  shifts = """
    shift,from,to
    day,2027-01-07T06:30:00Z,2027-01-07T10:15:00Z
    dawn,2027-01-07T05:00:00Z,2027-01-07T06:45:00Z
    """
  expected = """
    Workable shifts: 0 of 2.

    == day, from 2027-01-07T06:30:00Z to 2027-01-07T10:15:00Z ==
    No workable start times.

    Step 1, lift, is blocked. It needs 1h30m with wind of at most 8.
      Its longest window is 1h, from 2027-01-07T07:00:00Z to 2027-01-07T08:00:00Z.
      That window is ended by a missing reading in the stretch from 2027-01-07T08:00:00Z to 2027-01-07T09:00:00Z.
      It loses 45m of the shift to high wind.
      It loses 2h of the shift to missing readings.

    == dawn, from 2027-01-07T05:00:00Z to 2027-01-07T06:45:00Z ==
    No workable start times.

    Step 1, lift, is blocked. It needs 1h30m with wind of at most 8.
      No stretch of the shift is usable for it.
      It loses 45m of the shift to high wind.

    """
  expect run_tool("forecast visit --shifts shifts", forecast, visit, shifts)
    == CommandResult { exit_code: 1, stdout: expected }
}

test "shifts that share a name are each blamed on a gap, their own end or the wind" {
  forecast = """
    time,wind
    2027-01-07T06:00:00Z,5
    2027-01-07T07:00:00Z,5
    2027-01-07T08:00:00Z,12
    2027-01-07T12:00:00Z,5

    """
  visit = """
    step,duration,wind_limit,pause_limit,max_pause
    lift,2h,8,,
    """
  shifts = """
    shift,from,to
    crew,2027-01-07T09:00:00Z,2027-01-07T11:00:00Z
    crew,2027-01-07T06:00:00Z,2027-01-07T07:00:00Z
    crew,2027-01-07T06:00:00Z,2027-01-07T07:30:00Z
    """
  expected = """
    Workable shifts: 0 of 3.

    == crew, from 2027-01-07T09:00:00Z to 2027-01-07T11:00:00Z ==
    No workable start times.

    Step 1, lift, is blocked. It needs 2h with wind of at most 8.
      No stretch of the shift is usable for it.
      It loses 2h of the shift to overlong gaps (see --max-gap).

    == crew, from 2027-01-07T06:00:00Z to 2027-01-07T07:00:00Z ==
    No workable start times.

    Step 1, lift, is blocked. It needs 2h with wind of at most 8.
      Its longest window is 1h, from 2027-01-07T06:00:00Z to 2027-01-07T07:00:00Z.
      That window is ended by the end of the shift at 2027-01-07T07:00:00Z.

    == crew, from 2027-01-07T06:00:00Z to 2027-01-07T07:30:00Z ==
    No workable start times.

    Step 1, lift, is blocked. It needs 2h with wind of at most 8.
      Its longest window is 1h, from 2027-01-07T06:00:00Z to 2027-01-07T07:00:00Z.
      That window is ended by wind of up to 12 from 2027-01-07T07:00:00Z to 2027-01-07T08:00:00Z.
      It loses 30m of the shift to high wind.

    """
  expect run_tool("forecast visit --shifts shifts", forecast, visit, shifts)
    == CommandResult { exit_code: 1, stdout: expected }
}

test "a shift that the forecast misses has no other reason, and another may be workable" {
  forecast = """
    time,wind
    2027-01-07T21:00:00Z,7
    2027-01-08T00:00:00Z,6
    2027-01-08T03:00:00Z,5
    2027-01-08T06:00:00Z,7

    """
  visit = """
    step,duration,wind_limit,pause_limit,max_pause
    climb,1h,12,,
    lift,4h,8,,
    """
  shifts = """
    shift,from,to
    Fri day,2027-01-08T06:00:00Z,2027-01-08T18:00:00Z
    Thu night,2027-01-07T22:00:00-03:00,2027-01-08T06:00:00-03:00
    """
  expected = """
    Workable shifts: 1 of 2.

    == Fri day, from 2027-01-08T06:00:00Z to 2027-01-08T18:00:00Z ==
    No workable start times.

    The forecast covers none of this shift.

    == Thu night, from 2027-01-07T22:00:00-03:00 to 2027-01-08T06:00:00-03:00 ==
    1 range of workable start times.

    Start at exactly 2027-01-07T22:00:00-03:00.
    Sample timetable, with a tightest margin of 1:
      step   from                       to                         wind  limit  margin
      climb  2027-01-07T22:00:00-03:00  2027-01-07T23:00:00-03:00     6     12       6
      lift   2027-01-07T23:00:00-03:00  2027-01-08T03:00:00-03:00     7      8       1

    """
  expect run_tool("forecast visit --shifts shifts --max-gap 3h", forecast, visit, shifts)
    == CommandResult { stdout: expected }
}

test "a forecast with fewer than two samples covers none of a shift" {
  forecast = each("time,wind\n", "time,wind\n2027-01-07T06:00:00Z,1\n")
  expected = """
    Workable shifts: 0 of 1.

    == day, from 2027-01-07T05:00:00Z to 2027-01-07T09:00:00Z ==
    No workable start times.

    The forecast covers none of this shift.

    """
  expect run_tool("forecast visit --shifts shifts", forecast)
    == CommandResult { exit_code: 1, stdout: expected }
}

test "a shift inside an overlong gap is lost to it" {
  forecast = "time,wind\n2027-01-07T04:00:00Z,1\n2027-01-07T10:00:00Z,1\n"
  expect run_tool("forecast visit --shifts shifts --max-gap 5h", forecast).stdout.ends_with(
    "  No stretch of the shift is usable for it.\n"
      + "  It loses 4h of the shift to overlong gaps (see --max-gap).\n"
  )
}

test "a shift's name can't add a line to the report, or control the terminal" {
  shifts = day_shift.replace("day", "\"a\u{b}b\u{1b}c\"")
  expect run_tool("forecast visit --shifts shifts", shifts: shifts).stdout
    .contains("== a\u{fffd}b\u{fffd}c, from ")
}

test "a shift whose ends have different offsets is warned of, workable or not" {
  forecast = """
    time,wind
    2027-03-28T01:00:00+01:00,20
    2027-03-28T03:00:00+02:00,20
    2027-03-28T04:00:00+02:00,5
    2027-03-28T05:00:00+02:00,5

    """
  visit = """
    step,duration,wind_limit,pause_limit,max_pause
    lift,1h,8,,
    """
  shifts = """
    shift,from,to
    night,2027-03-27T22:00:00+01:00,2027-03-28T06:00:00+02:00
    boat,2027-03-28T02:00:00Z,2027-03-28T03:00:00+00:00
    autumn,2027-10-30T22:00:00+01:00,2027-10-31T06:00:00+00:00
    """
  expected = """
    Workable shifts: 2 of 3.

    == night, from 2027-03-27T22:00:00+01:00 to 2027-03-28T05:00:00+01:00 ==
    The clocks may change in this shift, which ends at 2027-03-28T06:00:00+02:00. Its other times are on the clock that it begins with.
    1 range of workable start times.

    Start at exactly 2027-03-28T03:00:00+01:00.
    Sample timetable, with a tightest margin of 3:
      step  from                       to                         wind  limit  margin
      lift  2027-03-28T03:00:00+01:00  2027-03-28T04:00:00+01:00     5      8       3

    == boat, from 2027-03-28T02:00:00Z to 2027-03-28T03:00:00Z ==
    1 range of workable start times.

    Start at exactly 2027-03-28T02:00:00Z.
    Sample timetable, with a tightest margin of 3:
      step  from                  to                    wind  limit  margin
      lift  2027-03-28T02:00:00Z  2027-03-28T03:00:00Z     5      8       3

    == autumn, from 2027-10-30T22:00:00+01:00 to 2027-10-31T07:00:00+01:00 ==
    The clocks may change in this shift, which ends at 2027-10-31T06:00:00Z. Its other times are on the clock that it begins with.
    No workable start times.

    The forecast covers none of this shift.

    """
  expect run_tool("forecast visit --shifts shifts", forecast, visit, shifts)
    == CommandResult { stdout: expected }
}

test "the ways to write UTC are all the same clock" {
  utc: [Str] = ["Z", "+00:00", "-00:00"]
  shifts = "shift,from,to\nday,2027-01-07T05:00:00{each(utc)},2027-01-07T09:00:00{each(utc)}\n"
  output = run_tool("forecast visit --shifts shifts", shifts: shifts).stdout
  expect output.contains("to 2027-01-07T09:00:00Z ==\n1 range of workable start times.\n")
}
