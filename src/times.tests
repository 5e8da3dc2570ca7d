import ./helpers { spans }

test "spans that overlap or touch are joined, in any order" {
  expect TimeSet.of(spans([(5, 9), (0, 5), (6, 7), (20, 20)])).spans == spans([(0, 9), (20, 20)])
  expect TimeSet.of([]).spans.is_empty()
}

test "spans that are a second apart aren't joined" {
  expect TimeSet.of(spans([(0, 4), (5, 9)])).spans == spans([(0, 4), (5, 9)])
}

test "the next time in a set" {
  set = TimeSet.of(spans([(2, 4), (8, 9)]))
  expect [0, 3, 4, 5, 10].map(time => set.next_from(time)) == [2, 3, 4, 8, none]
}

test "the parts inside some bounds include a single shared instant" {
  set = TimeSet.of(spans([(0, 1), (2, 4), (6, 7), (8, 12)]))
  expect set.inside(Span { from: 4, to: 9 }) == spans([(4, 4), (6, 7), (8, 9)])
  expect set.inside(Span { from: 5, to: 5 }).is_empty()
}
