// Places in a recording, counted in whole seconds from its start.

// 99:59:59 is the most that a timecode can show.
pub const last_second = 359_999

pub type Second = Int where 0 <= it <= last_second

// The seconds from `from` up to, but not including, `to`. A span is never empty.
pub data Span { from: Second, to: Second } where from < to

pub fn Span.seconds(self) -> Int { @to - @from }

pub fn Span.has(self, second: Int) -> Bool { @from <= second < @to }

pub fn Span.overlaps(self, other: Span) -> Bool {
  claim result == (@has(max(@from, other.from)) and other.has(max(@from, other.from)))
  claim every second: Int {
    if @has(second) and other.has(second) { result }
  }

  @from < other.to and other.from < @to
}

pub fn share_a_second(spans: [Span], others: [Span]) -> Bool {
  claim result == any second: Int {
    spans.any(span => span.has(second)) and others.any(other => other.has(second))
  }

  spans.any(span => others.any(other => span.overlaps(other)))
}

// Moves the start. If that passes the end, the whole span slides along, as far as `length` allows.
pub fn Span.starting_at(self, from: Second, length: Second) -> Span {
  require from < length

  Span { from, to: if from < @to { @to } else { min(from + @seconds(), length) } }
}

test "spans that only touch don't overlap" {
  first = Span { from: 0, to: 10 }
  expect not first.overlaps(Span { from: 10, to: 20 })
  expect first.overlaps(Span { from: 9, to: 20 })
  expect first.has(0) and not first.has(10)
}
