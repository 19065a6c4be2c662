// Where to cut a recording that's stored in ten-second pieces.
import ./advice { Advice }
import ./span { Second, Span }

const piece_seconds = 10

// The cuts, in the recording's order.
pub fn cuts(advice: Advice, length: Second) -> List<Span> {
  deletable_runs(advice).filter_map(run => between_marks(run, length))
}

// Joins the deletable ranges that touch.
fn deletable_runs(advice: Advice) -> List<Span> {
  var runs = List<Span>()
  for range in advice.ranges {
    if advice.action(range) is not :delete { continue }
    if runs.last() is some(last) and last.to == range.span.from {
      runs[runs.size - 1] = Span { from: last.from, to: range.span.to }
    } else {
      runs.push(range.span)
    }
  }

  runs
}

// The seconds on either side of a run are kept or held. So an end that isn't on a mark goes inward,
// even if the mark outside is nearer.
fn between_marks(run: Span, length: Second) -> Span? {
  from = Int(run.from).ceil_div(piece_seconds) * piece_seconds
  to = if run.to == length { length } else { run.to - run.to % piece_seconds }
  if from < to { Span { from, to } } else { none }
}
