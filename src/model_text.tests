// The slow model's cases as files, and the report that they should get. It shares no code with the
// program's reading or printing.
import ./forecast { Forecast, Speed }
import ./model { Activity, Case }

fn time_text(half: Int) -> Text {
  expect half % 2 == 0
  "2027-01-07T06:{(half / 120).zero_pad(2)}:{(half / 2 % 60).zero_pad(2)}-03:30"
}

fn speed_text(speed: Speed?) -> Text {
  speed.map(known => known.text().without_trailing_zeros()) else ""
}

pub fn forecast_file(case: Case) -> Text {
  "time,wind\n"
    + case.forecast.samples
      .map(sample => "{time_text(2 * sample.time)},{speed_text(sample.wind)}\n")
      .join("")
}

pub fn visit_file(case: Case) -> Text {
  var text = "step,duration,wind_limit,pause_limit,max_pause\n"
  for at, step in case.visit {
    longest = step.pause?.longest.map(length => "{length}s") else ""
    text += "job{at},{step.duration}s,{speed_text(step.limit)},"
    text += "{speed_text(step.pause?.limit)},{longest}\n"
  }

  text
}

fn row(forecast: Forecast, name: Str, activity: Activity) -> (Text, Speed) {
  Activity { from, to, limit } = activity
  wind = List
      .filled_by(to - from, i => from + i)
      .filter_map(half => model.wind_in(forecast, half))
      .max()
    else panic("a safe time has readings")
  speeds = [wind, limit, limit - wind].map(speed => speed_text(speed)).join(" ")
  ("{name} {time_text(from)} {time_text(to)} {speeds}\n", limit - wind)
}

// Each step begins as soon as it can, if the later ones are to follow.
fn timetable(case: Case, first_start: Int, last_start: Int) -> Text {
  var plan = List<(Text, Activity)>(), start = first_start
  for at, step in case.visit {
    end = start + 2 * step.duration
    plan.push(("job{at}", Activity { from: start, to: end, limit: step.limit }))
    if at == case.visit.size - 1 { break }

    start = model.workable_halves(case.forecast, case.visit[at + 1..])
        .first_where(next => model.may_follow(case.forecast, step, end, next))
      else panic("the start was workable")
    if start > end and step.pause is some(pause) {
      plan.push(("(pause)", Activity { from: end, to: start, limit: pause.limit }))
    }
  }

  rows = plan.map(((name, activity)) => row(case.forecast, name, activity))
  stop = model.last_slid_start(case.forecast, plan.map(line => line.1))
  warning = "Don't slide this timetable past a start of {time_text(stop)}. "
    + "A later start may need different pauses.\n"
  "Sample timetable, with a tightest margin of {speed_text(rows.map(line => line.1).min())}:\n"
    + "step from to wind limit margin\n"
    + rows.map(line => line.0).join("")
    + if stop < last_start { warning } else { "" }
}

// The report with single spaces between its words, or none if no start is workable.
pub fn report(case: Case) -> Text? {
  starts = model.workable_halves(case.forecast, case.visit)
  if starts.is_empty() { return none }

  firsts = starts.filter(start => not starts.has(start - 1))
  lasts = starts.filter(start => not starts.has(start + 1))
  var text = "{firsts.size.with_noun("range", "ranges")} of workable start times.\n"
  for at, first in firsts {
    text += if first == lasts[at] {
      "\nStart at exactly {time_text(first)}.\n"
    } else {
      "\nStart any time from {time_text(first)} to {time_text(lasts[at])}.\n"
    }

    text += timetable(case, first, lasts[at])
  }

  text
}
