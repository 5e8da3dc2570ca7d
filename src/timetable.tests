import ./helpers { every_ten, step }
import ./visit { Pause }

test "each range has a timetable for its first start" {
  [early, late] = find_openings(every_ten([5, 6, 9, 2, 3]), [step(4, 8), step(3, 7)])
    else panic("expected two ranges")
  expect early.starts == Span { from: 0, to: 3 } and late.starts == Span { from: 30, to: 33 }
  expect late.timetable == [
    Slot { work: Period { from: 30, to: 34, limit: 8, peak: 3 }, pause: none },
    Slot { work: Period { from: 34, to: 37, limit: 7, peak: 3 }, pause: none },
  ]
  expect early.tightest_margin() == 1 and late.tightest_margin() == 4
}

test "a pause is as short as it can be, and may have the tightest margin" {
  visit = [step(5, 9, Pause { limit: 9.5 }), step(10, 7)]
  [opening] = find_openings(every_ten([7.5, 7.5, 9, 5, 5, 5]), visit) else panic("expected a range")
  expect opening.timetable[0].pause == Period { from: 5, to: 30, limit: 9.5, peak: 9 }
  expect opening.tightest_margin() == 0.5
}

test "the crew waits past a calm spell that leads nowhere" {
  visit = [step(10, 1, Pause { limit: 9 }), step(10, 5), step(10, 3)]
  forecast = every_ten([1, 1, 5, 9, 5, 3, 3])
  [opening] = find_openings(forecast, visit) else panic("expected a range")
  expect opening.timetable.map(slot => slot.work.from) == [0, 40, 50]
}

test "no pause is taken after the last step" {
  [opening] = find_openings(every_ten([1, 1]), [step(10, 1, Pause { limit: 0 })])
    else panic("expected a range")
  expect opening.timetable[0].pause is none
}
