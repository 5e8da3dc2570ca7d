// Times, spans of time, and sets of times. The search works on whole spans, so it never has to try
// start times one by one.

// Seconds since the start of 1970, in UTC. A timestamp's year is from 0 to 9999.
pub type Time = Int where first_time <= it <= last_time

pub const first_time = -62_167_219_200
const last_time = 253_402_300_799

// A time in half seconds, so `2 * time` is the same moment as a Time. Only claims use it. In whole
// seconds, they couldn't tell one span from two that are a second apart.
pub type Half = i128

// A length of time, which is no more than a Duration can hold.
pub type Seconds = Int where 0 < it <= 1_152_921_504_606

// All the times from `from` to `to`, including both.
pub data Span { from: Time, to: Time } where from <= to

pub fn Span.length(self) -> Int { @to - @from }

pub spec fn Span.holds(self, half: Int) -> Bool { 2 * @from <= half <= 2 * @to }

// When a shift begins and ends.
pub type Hours = Span where it.from < it.to

pub spec fn covers(spans: [Span], half: Int) -> Bool {
  any span in spans { span.holds(half) }
}

// The spans are in order, and no two share even an instant.
pub spec fn are_apart(spans: [Span]) -> Bool {
  every i in 0..spans.size {
    every j in i + 1..spans.size { spans[i].to < spans[j].from }
  }
}

pub type TimeSet { pub readonly spans: List<Span> }
  claim are_apart(@spans)

// Joins the spans that overlap or touch. Spans that are a second apart stay apart, since the times
// between them are in neither.
pub fn TimeSet.of(spans: [Span]) -> TimeSet {
  claim every time: Half { covers(result.spans, time) == covers(spans, time) }

  sorted = spans.sorted_by(span => span.from)
  var joined = List<Span>()
  for at, span in sorted {
    invariant every done in joined {
      every i in at..sorted.size { done.from <= sorted[i].from }
    }

    invariant every time: Half { covers(joined, time) == covers(sorted[..at], time) }

    if joined.last() is some(last) and span.from <= last.to {
      joined[joined.size - 1] = Span { from: last.from, to: max(last.to, span.to) }
    } else {
      joined.push(span)
    }
  }

  TimeSet { spans: joined }
}

pub fn TimeSet.including(self, more: [Span]) -> TimeSet {
  claim every time: Half {
    covers(result.spans, time) == (covers(@spans, time) or covers(more, time))
  }

  TimeSet.of(@spans + more)
}

pub fn TimeSet.later_by(self, length: Seconds) -> TimeSet {
  proved require every time: Half {
    if covers(@spans, time) { time + 2 * length <= 2 * last_time }
  }

  claim every time: Half {
    covers(result.spans, time) == covers(@spans, time - 2 * length)
  }

  prove every span in @spans { covers(@spans, 2 * span.to) }
  TimeSet { spans: @spans.map(span => Span { from: span.from + length, to: span.to + length }) }
}

// Returns the position of the first span that hasn't ended before `time`.
fn TimeSet.first_reaching(self, time: Time) -> Size {
  claim result <= @spans.size
  claim every i in 0..@spans.size { (i < result) == (@spans[i].to < time) }

  @spans.partition_point(span => span.to < time)
}

// Returns the earliest time in the set that isn't before `time`.
pub fn TimeSet.next_from(self, time: Time) -> Time? {
  claim if result is some(next) { next >= time and covers(@spans, 2 * next) }
  claim every other: Half {
    if other >= 2 * time and covers(@spans, other) { result is some(next) and 2 * next <= other }
  }

  span = try @spans.get(@first_reaching(time))
  max(span.from, time)
}

// Pairs the end of each span with the next time in `other`, if there is one.
pub fn TimeSet.gaps_to(self, other: TimeSet) -> List<(Time, Time)> {
  proved require every time: Half { not (covers(@spans, time) and covers(other.spans, time)) }
  claim every gap in result {
    gap.0 < gap.1 and covers(@spans, 2 * gap.0) and covers(other.spans, 2 * gap.1)
  }

  // There's no way from this set to the other that doesn't cross one of the gaps.
  claim every from: Half, to: Half {
    if from < to and covers(@spans, from) and covers(other.spans, to) {
      any gap in result { from <= 2 * gap.0 and 2 * gap.1 <= to }
    }
  }

  @spans.filter_map(span => other.next_from(span.to).map(next => (span.to, next)))
}

// Returns the parts of the set that lie inside `bounds`.
pub fn TimeSet.inside(self, bounds: Span) -> List<Span> {
  claim every part in result { bounds.from <= part.from and part.to <= bounds.to }
  claim every time: Half {
    covers(result, time) == (covers(@spans, time) and bounds.holds(time))
  }

  first = @first_reaching(bounds.from)
  end = @spans.partition_point(span => span.from <= bounds.to)
  @spans[first..end].map(span => {
    Span { from: max(span.from, bounds.from), to: min(span.to, bounds.to) }
  })
}
