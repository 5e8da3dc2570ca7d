// Compares whole reports with the slow model's, on generated files.
import random
import server/scenarios { CommandResult }
import ../main { forecast_file, run_tool, visit_file }
import ../model
import ../model_text

with scenarios

fn single_spaced(text: Str) -> Text {
  text.lines().map(line => "{line.words().list().join(" ")}\n").join("")
}

fn without_reasons(output: Str) -> Text {
  paragraphs = output.trim_end().split_text("\n\n").filter(text => {
    not text.starts_with("Step ") and text != "The forecast covers none of this shift."
  })

  paragraphs.join("\n\n")
}

// Runs a case without --suggest-later and then with it, and expects that to only add lines.
fn run_both_ways(
  command: Str,
  case: model.Case,
  shifts: [model_text.Shift] = [],
) -> (CommandResult, CommandResult) {
  forecast = model_text.forecast_file(case)
  visit = model_text.visit_file(case)
  roster = model_text.roster_file(shifts)
  arguments = "{command} --max-gap {case.forecast.max_gap}s"
  plain = run_tool(arguments, forecast, visit, roster)
  suggesting = run_tool("{arguments} --suggest-later", forecast, visit, roster)
  rest = suggesting.stdout.split('\n').filter(line => {
    not line.starts_with("To finish at ") and not line.starts_with("Don't start ")
  })

  expect CommandResult { ..suggesting, stdout: rest.join("\n") } == plain
  (plain, suggesting)
}

test "the whole report matches the slow model's" (seed: u64) {
  for case in model.cases(seed) {
    (result, suggesting) = run_both_ways("forecast visit", case)
    if model_text.report(case, suggests_later: false) is some(expected) {
      expect result.exit_code == 0
      expect single_spaced(result.stdout) == expected
      expect single_spaced(suggesting.stdout) == model_text.report(case, suggests_later: true)
    } else {
      expect result.exit_code == 1
      expect result.stdout.starts_with("No workable start times.\n")
      expect result.stdout.contains(", is blocked.") == (case.forecast.samples.size >= 2)
    }
  }
}

test "a roster's report matches the slow model's" (seed: u64) {
  var rng = random.new(~seed)
  for case in model.cases(seed) {
    shifts = List.filled_by(1 + rng.below(3), _ => model_text.draw_shift(edit rng))
    (result, suggesting) = run_both_ways("forecast visit --shifts shifts", case, shifts)
    expected = model_text.roster_report(case, shifts, suggests_later: false)
    expect single_spaced(without_reasons(result.stdout)) == expected
    expect result.exit_code == if expected.starts_with("Workable shifts: 0 ") { 1 } else { 0 }
    expect single_spaced(without_reasons(suggesting.stdout))
      == model_text.roster_report(case, shifts, suggests_later: true)
  }
}
