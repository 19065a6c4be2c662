// Settles overlapping duties into ranges that each have one governing reason.
import ./reason { Reason }
import ./span { Second, Span }

// A reason to keep part of the recording.
pub data Duty { span: Span, reason: Reason }

// A part of the recording, and the reason that governs all of it.
pub data Range { span: Span, reason: Reason }

pub spec fn is_covered(second: Int, duties: [Duty]) -> Bool {
  any duty in duties { duty.span.has(second) }
}

// The range's reason is a real duty over all of it, and no duty on any of its seconds lasts longer.
pub spec fn is_governed(range: Range, duties: [Duty]) -> Bool {
  is_real = any duty in duties {
    duty.reason == range.reason
      and duty.span.from <= range.span.from
      and range.span.to <= duty.span.to
  }

  is_latest = every duty in duties {
    if duty.span.overlaps(range.span) { not duty.reason.until().outlasts(range.reason.until()) }
  }

  is_real and is_latest
}

// Divides a recording into ranges, in order. Of two duties that end together, the one that's
// already governing carries on, and otherwise the one that's listed first takes over.
pub fn schedule(length: Second, duties: [Duty]) -> List<Range> {
  proved require every second in 0..length { is_covered(second, duties) }
  claim every second: Int {
    result.count(range => range.span.has(second)) == if 0 <= second < length { 1 } else { 0 }
  }

  claim result.sum(range => range.span.seconds()) == length
  claim every i in 1..result.size { result[i - 1].span.to == result[i].span.from }
  claim every range in result { range.span.to <= length and is_governed(range, duties) }

  var ranges = List<Range>(), at: Second = 0
  while at < length {
    range = range_from(at, length, duties)
    ranges.push(range)
    at = range.span.to
  }

  ranges
}

// The range runs until its duty ends, or until one that outlasts it begins.
fn range_from(from: Second, length: Second, duties: [Duty]) -> Range {
  proved require from < length and is_covered(from, duties)
  claim result.span.from == from and result.span.to <= length
  claim is_governed(result, duties)

  winner = latest(duties.filter(duty => duty.span.has(from))) else panic("a duty covers it")
  until = winner.reason.until()
  var to: Second = min(winner.span.to, length)
  for duty in duties {
    if from < duty.span.from < to and duty.reason.until().outlasts(until) { to = duty.span.from }
  }

  Range { span: Span { from, to }, reason: winner.reason }
}

// Returns the first duty that no other outlasts.
pub fn latest(duties: [Duty]) -> Duty? {
  claim (result is none) == duties.is_empty()
  claim if result is some(found) {
    duties.has(found)
      and every duty in duties { not duty.reason.until().outlasts(found.reason.until()) }
  }

  var winner = try duties.first()
  for duty in duties {
    if duty.reason.until().outlasts(winner.reason.until()) { winner = duty }
  }

  winner
}
