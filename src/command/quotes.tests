// Stray quotes, which could hide the rows between them. src/sheet.tests tries them in every place.
import csv
import server/scenarios { CommandResult }
import ../grid { Grid }
import ../main { day_shift, refusal, run_tool, visit_file }

with scenarios

pub fn runs_on(file: Str, line: Int) -> CommandResult {
  refusal("{file}: line {line}: a quote runs on past the end of its line")
}

test "ditto marks in a forecast's notes don't hide a storm" {
  forecast = """
    time,wind,source
    2027-01-07T05:30:00Z,5,mast
    2027-01-07T06:00:00Z,5,"
    2027-01-07T06:30:00Z,25,"
    2027-01-07T07:00:00Z,5,model

    """
  visit = "step,duration,wind_limit\nlift,1h,8\n"
  expect run_tool("forecast visit", forecast, visit) == runs_on("forecast", 3)
}

test "ditto marks don't hide a row that's mistyped, or that follows a lone CR" {
  rows = each(
    "2027-01-07T06:00:00Z,1,\"\n2027-01-07T06:30:00,30,\"\n",
    "2027-01-07T06:00:00Z,1,\"\r2027-01-07T06:30:00Z,30,\"\n",
  )
  forecast = "time,wind,note\n{rows}2027-01-07T07:00:00Z,1,\n"
  visit = "step,duration,wind_limit,pause_limit,max_pause\nlift,30m,8,,\n"
  expect run_tool("forecast visit", forecast, visit) == runs_on("forecast", 2)
}

test "stray quotes don't hide a step" {
  forecast = """
    time,wind
    2027-01-07T06:00:00Z,10
    2027-01-07T07:00:00Z,10
    2027-01-07T08:00:00Z,10

    """
  visit = "step,duration,wind_limit,pause_limit,max_pause\n"
    + "climb,30m,12,,\n\",30m,8,,\rlower\",30m,12,,\n"
  expect run_tool("forecast visit", forecast, visit) == runs_on("visit", 3)
}

test "a line break in quotes is refused in every cell of every file" {
  (file, contents) = each(
    ("forecast", "time,wind,note\n2027-01-07T06:00:00Z,1,calm\n2027-01-07T07:00:00Z,,\n"),
    ("visit", visit_file),
    ("shifts", day_shift),
  )
  line_break = each("\n", "\r", "\r\n")
  grid = Grid.of(contents)
  for (row, column, text) in grid.cells() {
    broken = grid.with_cell(row, column, "\"{text}{line_break}\"").text()
    expect run_tool("forecast visit --shifts shifts", files: [(file, broken)])
      == runs_on(file, row + 1)
  }
}

test "a row with a line break in quotes is still refused for its form first" {
  (rest, problem) = each(
    ("\"a\nb\",c", csv.ErrorKind.wrong_cell_count),
    ("\"a\nb\",\"c", csv.ErrorKind.unclosed_quote),
    ("\"a\rb\"c", csv.ErrorKind.text_after_quote),
  )
  forecast = "time,wind,note\n2027-01-07T06:00:00Z,1,{rest}\n"
  result = run_tool("forecast visit", forecast)
  expect result.exit_code == 2 and result.stderr.ends_with(": {problem.message()}\n")
}
