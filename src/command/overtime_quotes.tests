// The overtime that's quoted for a shift that can't take the visit.
import server/scenarios { CommandResult }
import ../main { example_forecast, example_shifts, example_visit, run_tool }

with scenarios

test "a shift that's too short for the visit is quoted overtime, and the other is planned" {
  expected = """
    Workable shifts: 1 of 2.

    == early, from 2027-01-07T06:00:00Z to 2027-01-07T12:15:00Z ==
    2 ranges of workable start times.

    Start at exactly 2027-01-07T06:15:00Z.
    Sample timetable, with a tightest margin of 0.3:
      step     from                  to                    wind  limit  margin
      climb    2027-01-07T06:15:00Z  2027-01-07T07:00:00Z  11.4     12     0.6
      (pause)  2027-01-07T07:00:00Z  2027-01-07T10:00:00Z  13.5     15     1.5
      lift     2027-01-07T10:00:00Z  2027-01-07T11:30:00Z   7.7      8     0.3
      descend  2027-01-07T11:30:00Z  2027-01-07T12:00:00Z   7.7     12     4.3

    Start any time from 2027-01-07T09:00:00Z to 2027-01-07T09:30:00Z.
    Sample timetable, with a tightest margin of 0.3:
      step     from                  to                    wind  limit  margin
      climb    2027-01-07T09:00:00Z  2027-01-07T09:45:00Z   9.6     12     2.4
      (pause)  2027-01-07T09:45:00Z  2027-01-07T10:00:00Z   9.6     15     5.4
      lift     2027-01-07T10:00:00Z  2027-01-07T11:30:00Z   7.7      8     0.3
      descend  2027-01-07T11:30:00Z  2027-01-07T12:00:00Z   7.7     12     4.3
    Don't slide this timetable past a start of 2027-01-07T09:15:00Z. A later start may need different pauses.

    == late, from 2027-01-07T14:00:00Z to 2027-01-07T18:30:00Z ==
    No workable start times.

    Step 3, descend, is blocked. It needs 30m with wind of at most 12.
      It fits on its own, but never after the steps before it.
      Nearest miss with the crew too late: lift ends at 2027-01-07T18:15:00Z.
        From then, descend would run into the end of the shift at 2027-01-07T18:30:00Z.
        It would have to begin 15m earlier, at 2027-01-07T18:00:00Z.

    With 15m of overtime, the crew could start at 2027-01-07T16:00:00Z and finish at 2027-01-07T18:45:00Z.
    Overtime timetable, with a tightest margin of 0.9:
      step     from                  to                    wind  limit  margin
      climb    2027-01-07T16:00:00Z  2027-01-07T16:45:00Z   7.1     12     4.9
      lift     2027-01-07T16:45:00Z  2027-01-07T18:15:00Z   7.1      8     0.9
      descend  2027-01-07T18:15:00Z  2027-01-07T18:45:00Z   6.6     12     5.4

    """
  expect run_tool("forecast visit --shifts shifts", example_forecast, example_visit, example_shifts)
    == CommandResult { stdout: expected }
}

test "shifts that touch are never joined, and overtime ignores the next shift" {
  forecast = """
    time,wind
    2027-01-07T06:00:00Z,6
    2027-01-07T07:00:00Z,7
    2027-01-07T08:00:00Z,6
    2027-01-07T09:00:00Z,5
    2027-01-07T10:00:00Z,6

    """
  visit = """
    step,duration,wind_limit,pause_limit,max_pause
    lift,3h,8,,
    """
  shifts = """
    shift,from,to
    A,2027-01-07T06:00:00Z,2027-01-07T08:00:00Z
    B,2027-01-07T08:00:00Z,2027-01-07T10:00:00Z
    """
  expected = """
    Workable shifts: 0 of 2.

    == A, from 2027-01-07T06:00:00Z to 2027-01-07T08:00:00Z ==
    No workable start times.

    Step 1, lift, is blocked. It needs 3h with wind of at most 8.
      Its longest window is 2h, from 2027-01-07T06:00:00Z to 2027-01-07T08:00:00Z.
      That window is ended by the end of the shift at 2027-01-07T08:00:00Z.

    With 1h of overtime, the crew could start at 2027-01-07T06:00:00Z and finish at 2027-01-07T09:00:00Z.
    Overtime timetable, with a tightest margin of 1:
      step  from                  to                    wind  limit  margin
      lift  2027-01-07T06:00:00Z  2027-01-07T09:00:00Z     7      8       1

    == B, from 2027-01-07T08:00:00Z to 2027-01-07T10:00:00Z ==
    No workable start times.

    Step 1, lift, is blocked. It needs 3h with wind of at most 8.
      Its longest window is 2h, from 2027-01-07T08:00:00Z to 2027-01-07T10:00:00Z.
      That window is ended by the end of the shift at 2027-01-07T10:00:00Z.

    """
  expect run_tool("forecast visit --shifts shifts", forecast, visit, shifts)
    == CommandResult { exit_code: 1, stdout: expected }
}

test "overtime may begin in a pause" {
  forecast = """
    time,wind
    2027-01-07T06:00:00Z,10
    2027-01-07T07:00:00Z,11
    2027-01-07T08:00:00Z,13
    2027-01-07T09:00:00Z,13
    2027-01-07T10:00:00Z,7
    2027-01-07T11:00:00Z,6
    2027-01-07T12:00:00Z,6

    """
  visit = """
    step,duration,wind_limit,pause_limit,max_pause
    climb,1h,12,15,
    lift,1h,8,,
    """
  shifts = """
    shift,from,to
    day,2027-01-07T06:00:00Z,2027-01-07T10:00:00Z
    """
  expected = """
    Workable shifts: 0 of 1.

    == day, from 2027-01-07T06:00:00Z to 2027-01-07T10:00:00Z ==
    No workable start times.

    Step 2, lift, is blocked. It needs 1h with wind of at most 8.
      No stretch of the shift is usable for it.
      It loses 4h of the shift to high wind.

    With 1h of overtime, the crew could start at 2027-01-07T06:00:00Z and finish at 2027-01-07T11:00:00Z.
    Overtime timetable, with a tightest margin of 1:
      step     from                  to                    wind  limit  margin
      climb    2027-01-07T06:00:00Z  2027-01-07T07:00:00Z    11     12       1
      (pause)  2027-01-07T07:00:00Z  2027-01-07T10:00:00Z    13     15       2
      lift     2027-01-07T10:00:00Z  2027-01-07T11:00:00Z     7      8       1

    """
  expect run_tool("forecast visit --shifts shifts", forecast, visit, shifts)
    == CommandResult { exit_code: 1, stdout: expected }
}

test "an overtime quote shows the pause that it needs" {
  shifts = """
    shift,from,to
    day,2027-01-07T06:00:00Z,2027-01-07T11:00:00Z
    """
  expected = """
    Workable shifts: 0 of 1.

    == day, from 2027-01-07T06:00:00Z to 2027-01-07T11:00:00Z ==
    No workable start times.

    Step 2, lift, is blocked. It needs 1h30m with wind of at most 8.
      Its longest window is 1h, from 2027-01-07T10:00:00Z to 2027-01-07T11:00:00Z.
      That window is ended by the end of the shift at 2027-01-07T11:00:00Z.
      It loses 4h of the shift to high wind.

    With 1h of overtime, the crew could start at 2027-01-07T06:15:00Z and finish at 2027-01-07T12:00:00Z.
    Overtime timetable, with a tightest margin of 0.3:
      step     from                  to                    wind  limit  margin
      climb    2027-01-07T06:15:00Z  2027-01-07T07:00:00Z  11.4     12     0.6
      (pause)  2027-01-07T07:00:00Z  2027-01-07T10:00:00Z  13.5     15     1.5
      lift     2027-01-07T10:00:00Z  2027-01-07T11:30:00Z   7.7      8     0.3
      descend  2027-01-07T11:30:00Z  2027-01-07T12:00:00Z   7.7     12     4.3

    """
  expect run_tool("forecast visit --shifts shifts", example_forecast, example_visit, shifts)
    == CommandResult { exit_code: 1, stdout: expected }
}

test "an overtime timetable's later start is judged with no roster" {
  forecast = """
    time,wind
    2027-01-07T06:00:00Z,10
    2027-01-07T07:00:00Z,10
    2027-01-07T08:00:00Z,13.5
    2027-01-07T09:00:00Z,7
    2027-01-07T10:00:00Z,7
    2027-01-07T11:00:00Z,7
    2027-01-07T12:00:00Z,20
    2027-01-07T13:00:00Z,10
    2027-01-07T14:00:00Z,10
    2027-01-07T15:00:00Z,10
    2027-01-07T16:00:00Z,7
    2027-01-07T17:00:00Z,7
    2027-01-07T18:00:00Z,7

    """
  visit = """
    step,duration,wind_limit,pause_limit,max_pause
    climb,45m,12,15,3h
    lift,1h30m,8,,
    """
  shifts = """
    shift,from,to
    early,2027-01-07T07:00:00+01:00,2027-01-07T11:00:00+01:00
    late,2027-01-07T12:00:00Z,2027-01-07T14:00:00Z
    """
  expected = """
    Workable shifts: 0 of 2.

    == early, from 2027-01-07T07:00:00+01:00 to 2027-01-07T11:00:00+01:00 ==
    No workable start times.

    Step 2, lift, is blocked. It needs 1h30m with wind of at most 8.
      Its longest window is 1h, from 2027-01-07T10:00:00+01:00 to 2027-01-07T11:00:00+01:00.
      That window is ended by the end of the shift at 2027-01-07T11:00:00+01:00.
      It loses 3h of the shift to high wind.

    With 30m of overtime, the crew could start at 2027-01-07T07:00:00+01:00 and finish at 2027-01-07T11:30:00+01:00.
    Overtime timetable, with a tightest margin of 1:
      step     from                       to                         wind  limit  margin
      climb    2027-01-07T07:00:00+01:00  2027-01-07T07:45:00+01:00    10     12       2
      (pause)  2027-01-07T07:45:00+01:00  2027-01-07T10:00:00+01:00  13.5     15     1.5
      lift     2027-01-07T10:00:00+01:00  2027-01-07T11:30:00+01:00     7      8       1
    Don't start 2h15m later with no pauses: climb would meet wind of up to 13.5, with a limit of 12.

    == late, from 2027-01-07T12:00:00Z to 2027-01-07T14:00:00Z ==
    No workable start times.

    Step 2, lift, is blocked. It needs 1h30m with wind of at most 8.
      No stretch of the shift is usable for it.
      It loses 2h of the shift to high wind.

    With 3h30m of overtime, the crew could start at 2027-01-07T13:00:00Z and finish at 2027-01-07T17:30:00Z.
    Overtime timetable, with a tightest margin of 1:
      step     from                  to                    wind  limit  margin
      climb    2027-01-07T13:00:00Z  2027-01-07T13:45:00Z    10     12       2
      (pause)  2027-01-07T13:45:00Z  2027-01-07T16:00:00Z    10     15       5
      lift     2027-01-07T16:00:00Z  2027-01-07T17:30:00Z     7      8       1
    To finish at the same time with no pauses, start 2h15m later, at 2027-01-07T15:15:00Z.

    """
  expect run_tool("forecast visit --shifts shifts --suggest-later", forecast, visit, shifts)
    == CommandResult { exit_code: 1, stdout: expected }
}
