// What --suggest-later adds to the report.
import server/scenarios { CommandResult }
import ../main { example_forecast, example_long_visit, example_visit, run_tool }

with scenarios

test "a later start follows a timetable with a pause, and may lie in another range" {
  expected = """
    3 ranges of workable start times.

    Start at exactly 2027-01-07T06:15:00Z.
    Sample timetable, with a tightest margin of 0.3:
      step     from                  to                    wind  limit  margin
      climb    2027-01-07T06:15:00Z  2027-01-07T07:00:00Z  11.4     12     0.6
      (pause)  2027-01-07T07:00:00Z  2027-01-07T10:00:00Z  13.5     15     1.5
      lift     2027-01-07T10:00:00Z  2027-01-07T11:30:00Z   7.7      8     0.3
      descend  2027-01-07T11:30:00Z  2027-01-07T12:00:00Z   7.7     12     4.3
    To finish at the same time with no pauses, start 3h later, at 2027-01-07T09:15:00Z.

    Start any time from 2027-01-07T09:00:00Z to 2027-01-07T09:45:00Z.
    Sample timetable, with a tightest margin of 0.3:
      step     from                  to                    wind  limit  margin
      climb    2027-01-07T09:00:00Z  2027-01-07T09:45:00Z   9.6     12     2.4
      (pause)  2027-01-07T09:45:00Z  2027-01-07T10:00:00Z   9.6     15     5.4
      lift     2027-01-07T10:00:00Z  2027-01-07T11:30:00Z   7.7      8     0.3
      descend  2027-01-07T11:30:00Z  2027-01-07T12:00:00Z   7.7     12     4.3
    Don't slide this timetable past a start of 2027-01-07T09:30:00Z. A later start may need different pauses.
    To finish at the same time with no pauses, start 15m later, at 2027-01-07T09:15:00Z.

    Start any time from 2027-01-07T16:00:00Z to 2027-01-07T17:15:00Z.
    Sample timetable, with a tightest margin of 0.9:
      step     from                  to                    wind  limit  margin
      climb    2027-01-07T16:00:00Z  2027-01-07T16:45:00Z   7.1     12     4.9
      lift     2027-01-07T16:45:00Z  2027-01-07T18:15:00Z   7.1      8     0.9
      descend  2027-01-07T18:15:00Z  2027-01-07T18:45:00Z   6.6     12     5.4

    """
  expect run_tool("forecast visit --suggest-later", example_forecast, example_visit)
    == CommandResult { stdout: expected }
}

test "a later start saves all of a timetable's pauses" {
  forecast = """
    time,wind
    2027-01-07T06:00:00Z,11
    2027-01-07T07:00:00Z,11
    2027-01-07T08:00:00Z,9
    2027-01-07T09:00:00Z,9
    2027-01-07T10:00:00Z,7
    2027-01-07T11:00:00Z,7

    """
  visit = """
    step,duration,wind_limit,pause_limit,max_pause
    climb,30m,12,15,
    rig,45m,10,15,
    lift,1h,8,,
    """
  expected = """
    1 range of workable start times.

    Start any time from 2027-01-07T06:00:00Z to 2027-01-07T08:45:00Z.
    Sample timetable, with a tightest margin of 1:
      step     from                  to                    wind  limit  margin
      climb    2027-01-07T06:00:00Z  2027-01-07T06:30:00Z    11     12       1
      (pause)  2027-01-07T06:30:00Z  2027-01-07T08:00:00Z    11     15       4
      rig      2027-01-07T08:00:00Z  2027-01-07T08:45:00Z     9     10       1
      (pause)  2027-01-07T08:45:00Z  2027-01-07T10:00:00Z     9     15       6
      lift     2027-01-07T10:00:00Z  2027-01-07T11:00:00Z     7      8       1
    Don't slide this timetable past a start of 2027-01-07T06:00:00Z. A later start may need different pauses.
    To finish at the same time with no pauses, start 2h45m later, at 2027-01-07T08:45:00Z.

    """
  expect run_tool("forecast visit --suggest-later", forecast, visit)
    == CommandResult { stdout: expected }
}

test "a later start works with --max-gap, and is exact to the second" {
  forecast = """
    time,wind
    2027-01-07T06:00:00Z,10
    2027-01-07T09:00:00Z,7
    2027-01-07T12:00:00Z,6

    """
  visit = """
    step,duration,wind_limit,pause_limit,max_pause
    climb,44m30s,12,15,
    lift,2h,8,,
    """
  expected = """
    1 range of workable start times.

    Start any time from 2027-01-07T06:00:00Z to 2027-01-07T09:15:30Z.
    Sample timetable, with a tightest margin of 1:
      step     from                  to                    wind  limit  margin
      climb    2027-01-07T06:00:00Z  2027-01-07T06:44:30Z    10     12       2
      (pause)  2027-01-07T06:44:30Z  2027-01-07T09:00:00Z    10     15       5
      lift     2027-01-07T09:00:00Z  2027-01-07T11:00:00Z     7      8       1
    Don't slide this timetable past a start of 2027-01-07T07:00:00Z. A later start may need different pauses.
    To finish at the same time with no pauses, start 2h15m30s later, at 2027-01-07T08:15:30Z.

    """
  expect run_tool("forecast visit --max-gap 3h --suggest-later", forecast, visit)
    == CommandResult { stdout: expected }
}

test "a later start follows the forecast's clock change" {
  forecast = """
    time,wind
    2027-03-28T00:00:00+01:00,11
    2027-03-28T01:00:00+01:00,10
    2027-03-28T03:00:00+02:00,9
    2027-03-28T04:00:00+02:00,7
    2027-03-28T05:00:00+02:00,7

    """
  visit = """
    step,duration,wind_limit,pause_limit,max_pause
    climb,45m,12,15,
    lift,1h,8,,
    """
  expected = """
    1 range of workable start times.

    Start any time from 2027-03-28T00:00:00+01:00 to 2027-03-28T03:15:00+02:00.
    Sample timetable, with a tightest margin of 1:
      step     from                       to                         wind  limit  margin
      climb    2027-03-28T00:00:00+01:00  2027-03-28T00:45:00+01:00    11     12       1
      (pause)  2027-03-28T00:45:00+01:00  2027-03-28T04:00:00+02:00    11     15       4
      lift     2027-03-28T04:00:00+02:00  2027-03-28T05:00:00+02:00     7      8       1
    Don't slide this timetable past a start of 2027-03-28T00:00:00+01:00. A later start may need different pauses.
    To finish at the same time with no pauses, start 2h15m later, at 2027-03-28T03:15:00+02:00.

    """
  expect run_tool("forecast visit --suggest-later", forecast, visit)
    == CommandResult { stdout: expected }
}

test "a shift's later start is on the crew's clock, and overtime gets one too" {
  shifts = """
    shift,from,to
    early,2027-01-07T09:30:00+01:00,2027-01-07T13:00:00+01:00
    short,2027-01-07T09:00:00Z,2027-01-07T11:45:00Z
    """
  expected = """
    Workable shifts: 1 of 2.

    == early, from 2027-01-07T09:30:00+01:00 to 2027-01-07T13:00:00+01:00 ==
    1 range of workable start times.

    Start any time from 2027-01-07T10:00:00+01:00 to 2027-01-07T10:15:00+01:00.
    Sample timetable, with a tightest margin of 0.3:
      step     from                       to                         wind  limit  margin
      climb    2027-01-07T10:00:00+01:00  2027-01-07T10:45:00+01:00   9.6     12     2.4
      (pause)  2027-01-07T10:45:00+01:00  2027-01-07T11:00:00+01:00   9.6     15     5.4
      lift     2027-01-07T11:00:00+01:00  2027-01-07T12:30:00+01:00   7.7      8     0.3
      descend  2027-01-07T12:30:00+01:00  2027-01-07T13:00:00+01:00   7.7     12     4.3
    Don't slide this timetable past a start of 2027-01-07T10:00:00+01:00. A later start may need different pauses.
    To finish at the same time with no pauses, start 15m later, at 2027-01-07T10:15:00+01:00.

    == short, from 2027-01-07T09:00:00Z to 2027-01-07T11:45:00Z ==
    No workable start times.

    Step 3, descend, is blocked. It needs 30m with wind of at most 12.
      It fits on its own, but never after the steps before it.
      Nearest miss with the crew too late: lift ends at 2027-01-07T11:30:00Z.
        From then, descend would run into the end of the shift at 2027-01-07T11:45:00Z.
        It would have to begin 15m earlier, at 2027-01-07T11:15:00Z.

    With 15m of overtime, the crew could start at 2027-01-07T09:00:00Z and finish at 2027-01-07T12:00:00Z.
    Overtime timetable, with a tightest margin of 0.3:
      step     from                  to                    wind  limit  margin
      climb    2027-01-07T09:00:00Z  2027-01-07T09:45:00Z   9.6     12     2.4
      (pause)  2027-01-07T09:45:00Z  2027-01-07T10:00:00Z   9.6     15     5.4
      lift     2027-01-07T10:00:00Z  2027-01-07T11:30:00Z   7.7      8     0.3
      descend  2027-01-07T11:30:00Z  2027-01-07T12:00:00Z   7.7     12     4.3
    To finish at the same time with no pauses, start 15m later, at 2027-01-07T09:15:00Z.

    """
  expect run_tool(
    "forecast visit --shifts shifts --suggest-later",
    example_forecast,
    example_visit,
    shifts,
  ) == CommandResult { stdout: expected }
}

test "a blocked visit gets no later start" {
  expected = """
    No workable start times.

    Step 2, lift, is blocked. It needs 3h30m with wind of at most 8.
      It fits on its own, but never after the steps before it.
      Nearest miss with the crew too early: climb ends at 2027-01-07T13:00:00Z.
        From then, lift would run into wind of up to 16.2 from 2027-01-07T13:00:00Z to 2027-01-07T14:00:00Z.
        It would have to begin 3h later, at 2027-01-07T16:00:00Z.
        The pause after climb, with a limit of 15, would run into wind of up to 16.2 from 2027-01-07T13:00:00Z to 2027-01-07T14:00:00Z.
      Nearest miss with the crew too late: climb ends at 2027-01-07T16:45:00Z.
        From then, lift would run into the end of the forecast at 2027-01-07T20:00:00Z.
        It would have to begin 15m earlier, at 2027-01-07T16:30:00Z.

    """
  expect run_tool("forecast visit --suggest-later", example_forecast, example_long_visit)
    == CommandResult { exit_code: 1, stdout: expected }
}

// The pause adds up to a start of 08:15, which would have the crew climb in wind of 13.5.
test "a later start isn't suggested if it would be unsafe" {
  plain = run_tool("forecast visit")
  expect plain.stdout.contains("(pause)")
  warning = "Don't start 2h10m later with no pauses: "
    + "climb would meet wind of up to 13.5, with a limit of 12.\n"
  expect run_tool("forecast visit --suggest-later")
    == CommandResult { ..plain, stdout: plain.stdout + warning }
}

// The pause adds up to a start of 08:00. The crew can climb then, but can't rig until 10:00.
test "a later start isn't suggested if it's in a range, but only works by pausing" {
  forecast = """
    time,wind
    2027-01-07T06:00:00Z,9
    2027-01-07T07:00:00Z,9
    2027-01-07T08:00:00Z,9
    2027-01-07T09:00:00Z,11
    2027-01-07T10:00:00Z,7
    2027-01-07T11:00:00Z,7
    2027-01-07T12:00:00Z,7

    """
  visit = "step,duration,wind_limit,pause_limit\nclimb,1h,12,15\nrig,1h,10,15\nlift,1h,8,\n"
  output = run_tool("forecast visit --suggest-later", forecast, visit).stdout
  expect output.contains("Start any time from 2027-01-07T06:00:00Z to 2027-01-07T09:00:00Z.")
  expect output.contains("(pause)  2027-01-07T08:00:00Z  2027-01-07T10:00:00Z")
  expect not output.contains("To finish")
}

test "an unsafe later start is warned against" {
  forecast = """
    time,wind
    2027-01-07T06:00:00Z,10
    2027-01-07T07:00:00Z,10
    2027-01-07T08:00:00Z,13.5
    2027-01-07T09:00:00Z,7
    2027-01-07T10:00:00Z,7
    2027-01-07T11:00:00Z,7

    """
  visit = """
    step,duration,wind_limit,pause_limit,max_pause
    climb,45m,12,15,3h
    lift,1h30m,8,,
    """
  expected = """
    1 range of workable start times.

    Start any time from 2027-01-07T06:00:00Z to 2027-01-07T06:15:00Z.
    Sample timetable, with a tightest margin of 1:
      step     from                  to                    wind  limit  margin
      climb    2027-01-07T06:00:00Z  2027-01-07T06:45:00Z    10     12       2
      (pause)  2027-01-07T06:45:00Z  2027-01-07T09:00:00Z  13.5     15     1.5
      lift     2027-01-07T09:00:00Z  2027-01-07T10:30:00Z     7      8       1
    Don't start 2h15m later with no pauses: climb would meet wind of up to 13.5, with a limit of 12.

    """
  expect run_tool("forecast visit --suggest-later", forecast, visit)
    == CommandResult { stdout: expected }
}

test "the warning names the first unsafe step, with the highest wind in all of it" {
  forecast = """
    time,wind
    2027-01-07T06:00:00Z,9
    2027-01-07T07:00:00Z,9
    2027-01-07T08:00:00Z,9
    2027-01-07T09:00:00Z,9
    2027-01-07T10:00:00Z,9
    2027-01-07T11:00:00Z,11
    2027-01-07T12:00:00Z,11
    2027-01-07T13:00:00Z,12
    2027-01-07T14:00:00Z,13
    2027-01-07T15:00:00Z,14
    2027-01-07T16:00:00Z,7
    2027-01-07T17:00:00Z,7

    """
  visit = """
    step,duration,wind_limit,pause_limit,max_pause
    climb,30m,12,,
    rig,2h,10,,
    check,1h30m,10,15,
    lift,1h,8,,
    """
  expected = """
    1 range of workable start times.

    Start at exactly 2027-01-07T06:00:00Z.
    Sample timetable, with a tightest margin of 1:
      step     from                  to                    wind  limit  margin
      climb    2027-01-07T06:00:00Z  2027-01-07T06:30:00Z     9     12       3
      rig      2027-01-07T06:30:00Z  2027-01-07T08:30:00Z     9     10       1
      check    2027-01-07T08:30:00Z  2027-01-07T10:00:00Z     9     10       1
      (pause)  2027-01-07T10:00:00Z  2027-01-07T16:00:00Z    14     15       1
      lift     2027-01-07T16:00:00Z  2027-01-07T17:00:00Z     7      8       1
    Don't start 6h later with no pauses: rig would meet wind of up to 14, with a limit of 10.

    """
  expect run_tool("forecast visit --suggest-later", forecast, visit)
    == CommandResult { stdout: expected }
}
