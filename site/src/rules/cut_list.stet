// Where to cut a recording that's stored in ten-second pieces.
import ./advice { Advice }
import ./span { Second, Span }

const piece_seconds = 10

pub spec fn is_mark(second: Int, length: Int) -> Bool {
  second == length or (0 <= second < length and second % 10 == 0)
}

pub spec fn covers(spans: [Span], second: Int) -> Bool {
  any span in spans { span.has(second) }
}

// The spans are in order, and no two overlap or even touch.
pub spec fn are_apart(spans: [Span]) -> Bool {
  every later in 0..spans.size {
    every earlier in 0..later { spans[earlier].to < spans[later].from }
  }
}

pub spec fn says_delete(advice: Advice, second: Int) -> Bool {
  any range in advice.ranges { range.span.has(second) and advice.action(range) is :delete }
}

// The advice is to delete all of the piece that this second is stored in.
pub spec fn piece_may_go(advice: Advice, length: Int, second: Int) -> Bool {
  start = second - second % 10
  every other in start..min(start + 10, length) { says_delete(advice, other) }
}

pub fn cuts(advice: Advice, length: Second) -> List<Span> {
  require advice.is_in_order() and advice.ranges.all(range => range.span.to <= length)
  claim are_apart(result)
  claim every cut in result { is_mark(cut.from, length) and is_mark(cut.to, length) }
  claim every second in 0..length {
    covers(result, second) == piece_may_go(advice, length, second)
  }

  runs = deletable_runs(advice)
  prove every run in runs { run.to <= length } by { prove covers(runs, run.to - 1) }
  found = runs.filter_map(run => between_marks(run, length))
  prove every second in 0..length {
    covers(found, second) == piece_may_go(advice, length, second)
  } by {
    piece_is_in_one_run(advice, length, runs, second)
    prove covers(found, second) == any run in runs { has_piece(run, length, second) }
  }

  found
}

spec fn has_piece(run: Span, length: Int, second: Int) -> Bool {
  start = second - second % 10
  run.from <= start and min(start + 10, length) <= run.to
}

// Runs never touch, so a piece that may go isn't split between two.
proof fn piece_is_in_one_run(advice: Advice, length: Int, runs: [Span], second: Int) {
  require 0 <= second < length and are_apart(runs)
  require every other: Int { covers(runs, other) == says_delete(advice, other) }
  claim piece_may_go(advice, length, second) == any run in runs { has_piece(run, length, second) }

  if piece_may_go(advice, length, second) {
    prove every run in runs {
      if run.has(second) { has_piece(run, length, second) }
    } by {
      prove not covers(runs, run.from - 1) and not covers(runs, run.to)
    }
  }
}

// Joins the deletable ranges that touch.
fn deletable_runs(advice: Advice) -> List<Span> {
  require advice.is_in_order()
  claim are_apart(result)
  claim every second: Int { covers(result, second) == says_delete(advice, second) }

  var runs = List<Span>()
  for index, range in advice.ranges {
    invariant are_apart(runs)
    invariant every run in runs { index > 0 and run.to <= advice.ranges[index - 1].span.to }

    if advice.action(range) is not :delete { continue }
    if runs.last() is some(last) and last.to == range.span.from {
      runs[runs.size - 1] = Span { from: last.from, to: range.span.to }
    } else {
      runs.push(range.span)
    }
  }

  runs
}

// The seconds on either side of a run are kept or held. So an end that isn't on a mark goes inward,
// even if the mark outside is nearer.
fn between_marks(run: Span, length: Second) -> Span? {
  proved require run.to <= length
  claim if result is some(cut) {
    run.from <= cut.from
      and cut.to <= run.to
      and is_mark(cut.from, length)
      and is_mark(cut.to, length)
  }

  claim every second in 0..length {
    (result is some(cut) and cut.has(second)) == has_piece(run, length, second)
  }

  from = Int(run.from).ceil_div(piece_seconds) * piece_seconds
  to = if run.to == length { length } else { run.to - run.to % piece_seconds }
  if from < to { Span { from, to } } else { none }
}
