import random
import ./helpers { every_ten, hours, step }
import ./model
import ./visit { Pause }

fn overtime_for(forecast: Forecast, visit: Visit, shift: Hours) -> Overtime? {
  find(forecast, visit, search.starts_by_step(forecast, visit), shift)
}

test "the crew starts no earlier than its shift does, and before that ends" {
  forecast = every_ten([9, 9, 5, 5, 5, 5])
  visit = [step(15, 8)]
  at_once = try overtime_for(forecast, visit, hours(23, 30))
  expect at_once.start() == 23 and at_once.finish() == 38 and at_once.length == 8
  once_calm = try overtime_for(forecast, visit, hours(0, 21))
  expect once_calm.start() == 20 and once_calm.finish() == 35 and once_calm.length == 14
  expect overtime_for(forecast, visit, hours(0, 20)) is none
  expect overtime_for(forecast, visit, hours(36, 45)) is none
}

test "overtime has the shortest pauses, however long those are" {
  visit = [step(5, 9, Pause { limit: 9 }), step(5, 5)]
  overtime = try overtime_for(every_ten([9, 9, 9, 9, 5, 5, 5]), visit, hours(0, 1))
  expect overtime.start() == 0 and overtime.finish() == 45 and overtime.length == 44
}

test "the overtime is the least that any start in the shift needs, by the model" (seed: u64) {
  var rng = random.new(~seed)
  for case in model.cases(seed) {
    shift = model.draw_hours(edit rng)
    if model.has_start(case.forecast.during(shift), case.visit) { continue }

    first = model.workable_halves(case.forecast, case.visit)
      .first_where(start => 2 * shift.from <= start < 2 * shift.to)
    found = overtime_for(case.forecast, case.visit, shift)
    expect found.map(overtime => 2 * overtime.start()) == first
    overtime = found else continue

    // This doesn't follow one timetable, but tries them all in a shift that never ends.
    ends = model.end_halves(case.forecast.during(hours(shift.from, 999)), case.visit)
    expect ends.min() == 2 * overtime.finish()
    expect overtime.finish() == shift.to + overtime.length
    expect overtime.timetable.first()?.work.from == overtime.start()
    expect overtime.timetable.last()?.work.to == overtime.finish()
  }
}
