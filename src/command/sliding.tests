// The warning under a timetable that can't slide to the end of its range.
import server/scenarios { CommandResult }
import ../main { example_forecast, example_visit, run_tool }

with scenarios

test "only a timetable that can't slide through its range gets a warning" {
  expected = """
    3 ranges of workable start times.

    Start at exactly 2027-01-07T06:15:00Z.
    Sample timetable, with a tightest margin of 0.3:
      step     from                  to                    wind  limit  margin
      climb    2027-01-07T06:15:00Z  2027-01-07T07:00:00Z  11.4     12     0.6
      (pause)  2027-01-07T07:00:00Z  2027-01-07T10:00:00Z  13.5     15     1.5
      lift     2027-01-07T10:00:00Z  2027-01-07T11:30:00Z   7.7      8     0.3
      descend  2027-01-07T11:30:00Z  2027-01-07T12:00:00Z   7.7     12     4.3

    Start any time from 2027-01-07T09:00:00Z to 2027-01-07T09:45:00Z.
    Sample timetable, with a tightest margin of 0.3:
      step     from                  to                    wind  limit  margin
      climb    2027-01-07T09:00:00Z  2027-01-07T09:45:00Z   9.6     12     2.4
      (pause)  2027-01-07T09:45:00Z  2027-01-07T10:00:00Z   9.6     15     5.4
      lift     2027-01-07T10:00:00Z  2027-01-07T11:30:00Z   7.7      8     0.3
      descend  2027-01-07T11:30:00Z  2027-01-07T12:00:00Z   7.7     12     4.3
    Don't slide this timetable past a start of 2027-01-07T09:30:00Z. A later start may need different pauses.

    Start any time from 2027-01-07T16:00:00Z to 2027-01-07T17:15:00Z.
    Sample timetable, with a tightest margin of 0.9:
      step     from                  to                    wind  limit  margin
      climb    2027-01-07T16:00:00Z  2027-01-07T16:45:00Z   7.1     12     4.9
      lift     2027-01-07T16:45:00Z  2027-01-07T18:15:00Z   7.1      8     0.9
      descend  2027-01-07T18:15:00Z  2027-01-07T18:45:00Z   6.6     12     5.4

    """
  expect run_tool("forecast visit", example_forecast, example_visit)
    == CommandResult { stdout: expected }
}

test "a timetable with no pause may need a warning, which names its first stop" {
  forecast = """
    time,wind
    2027-01-07T06:00:00+01:00,10
    2027-01-07T07:00:00+01:00,7
    2027-01-07T08:00:00+01:00,7
    2027-01-07T08:20:00+01:00,7
    2027-01-07T08:40:00+01:00,10
    2027-01-07T09:00:00+01:00,7
    2027-01-07T10:00:00+01:00,7

    """
  visit = """
    step,duration,wind_limit,pause_limit,max_pause
    climb,1h,12,15,
    lift,1h,8,,
    """
  expected = """
    1 range of workable start times.

    Start any time from 2027-01-07T06:00:00+01:00 to 2027-01-07T08:00:00+01:00.
    Sample timetable, with a tightest margin of 1:
      step   from                       to                         wind  limit  margin
      climb  2027-01-07T06:00:00+01:00  2027-01-07T07:00:00+01:00    10     12       2
      lift   2027-01-07T07:00:00+01:00  2027-01-07T08:00:00+01:00     7      8       1
    Don't slide this timetable past a start of 2027-01-07T06:20:00+01:00. A later start may need different pauses.

    """
  expect run_tool("forecast visit", forecast, visit) == CommandResult { stdout: expected }
}

test "if a timetable can't slide at all, its warning names the first start" {
  forecast = """
    time,wind
    2027-01-07T06:00:00Z,10
    2027-01-07T07:00:00Z,10
    2027-01-07T08:00:00Z,7
    2027-01-07T09:00:00Z,7
    2027-01-07T10:00:00Z,10

    """
  visit = """
    step,duration,wind_limit,pause_limit,max_pause
    climb,1h,12,15,
    lift,1h,8,,
    """
  expected = """
    1 range of workable start times.

    Start any time from 2027-01-07T06:00:00Z to 2027-01-07T07:00:00Z.
    Sample timetable, with a tightest margin of 1:
      step     from                  to                    wind  limit  margin
      climb    2027-01-07T06:00:00Z  2027-01-07T07:00:00Z    10     12       2
      (pause)  2027-01-07T07:00:00Z  2027-01-07T08:00:00Z    10     15       5
      lift     2027-01-07T08:00:00Z  2027-01-07T09:00:00Z     7      8       1
    Don't slide this timetable past a start of 2027-01-07T06:00:00Z. A later start may need different pauses.

    """
  expect run_tool("forecast visit", forecast, visit) == CommandResult { stdout: expected }
}

test "a timetable that slides through its range, pause and all, gets no warning" {
  forecast = """
    time,wind
    2027-01-07T06:00:00Z,7
    2027-01-07T07:00:00Z,7
    2027-01-07T07:30:00Z,7
    2027-01-07T08:00:00Z,14
    2027-01-07T09:00:00Z,7
    2027-01-07T10:00:00Z,7
    2027-01-07T10:30:00Z,7

    """
  visit = """
    step,duration,wind_limit,pause_limit,max_pause
    climb,1h,12,15,
    lift,1h,8,,
    """
  expected = """
    1 range of workable start times.

    Start any time from 2027-01-07T06:00:00Z to 2027-01-07T06:30:00Z.
    Sample timetable, with a tightest margin of 1:
      step     from                  to                    wind  limit  margin
      climb    2027-01-07T06:00:00Z  2027-01-07T07:00:00Z     7     12       5
      (pause)  2027-01-07T07:00:00Z  2027-01-07T09:00:00Z    14     15       1
      lift     2027-01-07T09:00:00Z  2027-01-07T10:00:00Z     7      8       1

    """
  expect run_tool("forecast visit", forecast, visit) == CommandResult { stdout: expected }
}

test "a pause may be what stops a slide" {
  forecast = """
    time,wind
    2027-01-07T06:00:00Z,9
    2027-01-07T07:00:00Z,9
    2027-01-07T08:00:00Z,9
    2027-01-07T08:10:00Z,9
    2027-01-07T08:30:00Z,11
    2027-01-07T09:00:00Z,7
    2027-01-07T10:00:00Z,7
    2027-01-07T11:00:00Z,7

    """
  visit = """
    step,duration,wind_limit,pause_limit,max_pause
    climb,1h,12,10,
    rig,1h,12,,
    lift,1h,8,,
    """
  expected = """
    1 range of workable start times.

    Start any time from 2027-01-07T06:00:00Z to 2027-01-07T08:00:00Z.
    Sample timetable, with a tightest margin of 1:
      step     from                  to                    wind  limit  margin
      climb    2027-01-07T06:00:00Z  2027-01-07T07:00:00Z     9     12       3
      (pause)  2027-01-07T07:00:00Z  2027-01-07T08:00:00Z     9     10       1
      rig      2027-01-07T08:00:00Z  2027-01-07T09:00:00Z    11     12       1
      lift     2027-01-07T09:00:00Z  2027-01-07T10:00:00Z     7      8       1
    Don't slide this timetable past a start of 2027-01-07T06:10:00Z. A later start may need different pauses.

    """
  expect run_tool("forecast visit", forecast, visit) == CommandResult { stdout: expected }
}
