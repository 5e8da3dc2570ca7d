// What the planner is told when no start is workable.
import server/scenarios { CommandResult }
import ../main { forecast_file, run_tool, visit_file }

with scenarios

fn blocked(explanation: Str) -> CommandResult {
  CommandResult { exit_code: 1, stdout: "No workable start times.\n\n{explanation}\n" }
}

test "every step that fits nowhere is named, with what's in its way" {
  expected = """
    Step 1, climb, is blocked. It needs 45m with wind of at most 7.
      No stretch of the forecast is usable for it.
      It loses 3h of the forecast to high wind.
      It loses 2h of the forecast to missing readings.

    Step 2, lift, is blocked. It needs 1h1s with wind of at most 8.
      Its longest window is 1h, from 2027-01-07T09:00:00+01:00 to 2027-01-07T10:00:00+01:00.
      That window is ended by wind of up to 9 from 2027-01-07T10:00:00+01:00 to 2027-01-07T11:00:00+01:00.
      It loses 2h of the forecast to high wind.
      It loses 2h of the forecast to missing readings.
    """
  forecast = forecast_file.replace("10.5", "")
  visit = visit_file.replace(",12,", ",7,").replace("1h,", "1h1s,")
  expect run_tool("forecast visit", forecast, visit) == blocked(expected)
}

test "a later step that fits nowhere is named alone, with even a second's loss" {
  forecast = """
    time,wind
    2027-01-07T05:59:59Z,9
    2027-01-07T06:00:00Z,5
    2027-01-07T07:00:00Z,5
    2027-01-07T09:00:00Z,5

    """
  expected = """
    Step 3, lift, is blocked. It needs 2h with wind of at most 8.
      Its longest window is 1h, from 2027-01-07T06:00:00Z to 2027-01-07T07:00:00Z.
      That window is ended by an overlong gap from 2027-01-07T07:00:00Z to 2027-01-07T09:00:00Z (see --max-gap).
      It loses 1s of the forecast to high wind.
      It loses 2h of the forecast to overlong gaps (see --max-gap).
    """
  visit = "step,duration,wind_limit\nclimb,9m,12\nrig,9m,11\nlift,2h,8\ndown,9m,12\n"
  expect run_tool("forecast visit", forecast, visit) == blocked(expected)
}

test "a step may lose time to all three causes, and one that fits goes unnamed" {
  forecast = """
    time,wind
    2027-01-07T06:00:00Z,11
    2027-01-07T07:00:00Z,7
    2027-01-07T08:00:00Z,6
    2027-01-07T10:00:00Z,6
    2027-01-07T11:00:00Z,
    2027-01-07T12:00:00Z,9
    2027-01-07T13:00:00Z,9

    """
  visit = """
    step,duration,wind_limit,pause_limit,max_pause
    climb,30m,12,,
    lift,90m,8,,
    blade,20m,5,,
    """
  expected = """
    Step 2, lift, is blocked. It needs 1h30m with wind of at most 8.
      Its longest window is 1h, from 2027-01-07T07:00:00Z to 2027-01-07T08:00:00Z.
      That window is ended by an overlong gap from 2027-01-07T08:00:00Z to 2027-01-07T10:00:00Z (see --max-gap).
      It loses 2h of the forecast to high wind.
      It loses 2h of the forecast to missing readings.
      It loses 2h of the forecast to overlong gaps (see --max-gap).

    Step 3, blade, is blocked. It needs 20m with wind of at most 5.
      No stretch of the forecast is usable for it.
      It loses 3h of the forecast to high wind.
      It loses 2h of the forecast to missing readings.
      It loses 2h of the forecast to overlong gaps (see --max-gap).
    """
  expect run_tool("forecast visit", forecast, visit) == blocked(expected)
}

test "a forecast that's too sparse or too short is blamed for it" {
  expect run_tool("forecast visit --max-gap 30m").stdout
    .contains("It loses 5h of the forecast to overlong gaps (see --max-gap).")

  visit = "step,duration,wind_limit\nrepair,6h,20\n"
  expect run_tool("forecast visit", visit: visit).stdout
    .contains("ended by the end of the forecast at 2027-01-07T11:00:00+01:00.")

  forecast = each("time,wind\n", "time,wind\n2027-01-07T06:00:00Z,1\n")
  expect run_tool("forecast visit", forecast, visit)
    == blocked("The forecast has fewer than two samples, so it covers no time.")
}

test "a single sample covers no time, even if it's calm enough" {
  forecast = "time,wind\n2027-01-07T06:00:00Z,7\n"
  visit = "step,duration,wind_limit,pause_limit,max_pause\nlift,1h,8,,\n"
  expect run_tool("forecast visit", forecast, visit)
    == blocked("The forecast has fewer than two samples, so it covers no time.")
}

test "a window may be ended by a missing reading or a gap" {
  (from, to, obstacle) =
    each((",9", ",", "a missing reading in the stretch"), ("T11:00", "T11:01", "an overlong gap"))
  forecast = forecast_file.replace(from, to)
  visit = visit_file.replace("1h,", "2h,")
  expect run_tool("forecast visit", forecast, visit).stdout
    .contains("ended by {obstacle} from 2027-01-07T10:00:00+01:00 to ")
}

test "a step that can't follow the others is explained by its nearest misses" {
  early = """
    Step 2, lift, is blocked. It needs 1h with wind of at most 8.
      It fits on its own, but never after the steps before it.
      Nearest miss with the crew too early: climb ends at 2027-01-07T07:00:00+01:00.
        From then, lift would run into wind of up to 13.5 from 2027-01-07T07:00:00+01:00 to 2027-01-07T08:00:00+01:00.
        It would have to begin 2h later, at 2027-01-07T09:00:00+01:00.
    """
  late = """
    Nearest miss with the crew too late: climb ends at 2027-01-07T09:45:00+01:00.
        From then, lift would run into wind of up to 9 from 2027-01-07T10:00:00+01:00 to 2027-01-07T11:00:00+01:00.
        It would have to begin 45m earlier, at 2027-01-07T09:00:00+01:00.
    """
  too_long = "The pause after climb may last only 1h59m."
  too_windy = "The pause after climb, with a limit of 13, would run into wind of up to 13.5 "
    + "from 2027-01-07T07:00:00+01:00 to 2027-01-07T08:00:00+01:00."
  (pause, reason) = each(
    (",", "No pause is allowed after climb."),
    ("15,1h59m", too_long),
    ("13,2h", too_windy),
    ("13,1h59m", "{too_long}\n    {too_windy}"),
  )
  visit = visit_file.replace("15,2h10m", pause)
  expect run_tool("forecast visit", visit: visit) == blocked("{early}\n    {reason}\n  {late}")
}

test "a later step that can't follow is explained by the step just before it" {
  // Only the pause after rig is to blame, and not the more generous ones before it.
  (first_steps, number) =
    each(("climb,30m,12,15,5h", 3), ("sail,20m,12,20,\nclimb,10m,12,15,5h", 4))
  too_windy = "The pause after rig, with a limit of 13, would run into wind of up to 13.5 "
    + "from 2027-01-07T07:00:00+01:00 to 2027-01-07T08:00:00+01:00."
  (pause, reason) = each(
    (",", "No pause is allowed after rig."),
    ("14,10m", "The pause after rig may last only 10m."),
    ("13,", too_windy),
  )
  visit = """
    step,duration,wind_limit,pause_limit,max_pause
    {first_steps}
    rig,20m,11,{pause}
    lift,1h,8,16,4h
    descend,25m,10,,
    """
  expected = """
    Step {number}, lift, is blocked. It needs 1h with wind of at most 8.
      It fits on its own, but never after the steps before it.
      Nearest miss with the crew too early: rig ends at 2027-01-07T07:00:00+01:00.
        From then, lift would run into wind of up to 13.5 from 2027-01-07T07:00:00+01:00 to 2027-01-07T08:00:00+01:00.
        It would have to begin 2h later, at 2027-01-07T09:00:00+01:00.
        {reason}
      Nearest miss with the crew too late: rig ends at 2027-01-07T09:20:00+01:00.
        From then, lift would run into wind of up to 9 from 2027-01-07T10:00:00+01:00 to 2027-01-07T11:00:00+01:00.
        It would have to begin 20m earlier, at 2027-01-07T09:00:00+01:00.
    """
  expect run_tool("forecast visit", visit: visit) == blocked(expected)
}

test "a pause may be both too short and too windy, with no miss on the other side" {
  forecast = """
    time,wind
    2027-01-07T06:00:00Z,9
    2027-01-07T07:00:00Z,9
    2027-01-07T08:00:00Z,9
    2027-01-07T09:00:00Z,14
    2027-01-07T10:00:00Z,7
    2027-01-07T11:00:00Z,7

    """
  visit = """
    step,duration,wind_limit,pause_limit,max_pause
    climb,30m,12,,
    rig,1h,10,13,1h
    lift,1h,8,,
    """
  expected = """
    Step 3, lift, is blocked. It needs 1h with wind of at most 8.
      It fits on its own, but never after the steps before it.
      Nearest miss with the crew too early: rig ends at 2027-01-07T08:00:00Z.
        From then, lift would run into wind of up to 14 from 2027-01-07T08:00:00Z to 2027-01-07T09:00:00Z.
        It would have to begin 2h later, at 2027-01-07T10:00:00Z.
        The pause after rig may last only 1h.
        The pause after rig, with a limit of 13, would run into wind of up to 14 from 2027-01-07T08:00:00Z to 2027-01-07T09:00:00Z.
    """
  expect run_tool("forecast visit", forecast, visit) == blocked(expected)
}

test "a miss on just one side is reported by itself" {
  early = """
    Nearest miss with the crew too early: climb ends at 2027-01-07T08:00:00Z.
        From then, lift would run into wind of up to 20 from 2027-01-07T08:00:00Z to 2027-01-07T09:00:00Z.
        It would have to begin 2h later, at 2027-01-07T10:00:00Z.
        No pause is allowed after climb.
    """
  late = """
    Nearest miss with the crew too late: climb ends at 2027-01-07T08:00:00Z.
        From then, lift would run into the end of the forecast at 2027-01-07T08:00:00Z.
        It would have to begin 2h earlier, at 2027-01-07T06:00:00Z.
    """
  (winds, miss) = each(("10 10 10 20 5 5", early), ("5 5 10", late))
  var forecast = "time,wind\n"
  for at, wind in winds.words().list() {
    forecast += "2027-01-07T{(6 + at).zero_pad(2)}:00:00Z,{wind}\n"
  }

  expected = """
    Step 2, lift, is blocked. It needs 1h with wind of at most 8.
      It fits on its own, but never after the steps before it.
      {miss}
    """
  visit = "step,duration,wind_limit\nclimb,2h,12\nlift,1h,8\n"
  expect run_tool("forecast visit", forecast, visit) == blocked(expected)
}
