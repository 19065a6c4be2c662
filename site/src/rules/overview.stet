// The whole shelf at a glance, with a line for each recording.
import fields
import time { Date }
import ./advice { Action, Verdict }
import ./questions { first_unfinished }
import ./report { next_review }
import ./shelf_advice { Advised }

// The three times are in seconds. `freed` is in gigabytes, and is none if the size isn't known.
pub data Line {
  number: Int,
  name: Text,
  is_unfinished: Bool,
  verdict: Verdict,
  keep: Int,
  hold: Int,
  delete: Int,
  freed: F64?,
  review: Date?,
}

pub Line is fields.Fields

pub fn line_for(recording: Advised) -> Line {
  claim result.verdict == recording.advice.verdict() and result.name == recording.name
  claim every action: Action { result.seconds(action) == recording.advice.seconds(action) }
  claim (result.freed is none) == (recording.dossier.gigabytes is none)

  (dossier, advice) = (recording.dossier, recording.advice)
  Line {
    number: recording.number,
    name: recording.name,
    is_unfinished: first_unfinished(dossier) is not none,
    verdict: advice.verdict(),
    keep: advice.seconds(:keep),
    hold: advice.seconds(:hold),
    delete: advice.seconds(:delete),
    freed: dossier.gigabytes.map(size => advice.freed_gigabytes(size)),
    review: next_review(dossier, advice),
  }
}

pub fn Line.seconds(self, action: Action) -> Int {
  match action {
    :keep => @keep
    :hold => @hold
    :delete => @delete
  }
}

pub table Order | label: Str {
  space         | "Most space freed"
  review        | "Next review"
}

// A line with no size, or no review to come, goes last. Ties stay in the order that they're given.
pub fn in_order(take lines: List<Line>, order: Order) -> List<Line> {
  claim is_permutation(result, old lines)

  lines.sort_with((one, other) => match order {
    :space => one.freed is some(mine) and not (other.freed is some(theirs) and theirs >= mine)
    :review => one.review is some(mine) and not (other.review is some(theirs) and theirs <= mine)
  })

  lines
}

// Adds up the recordings whose sizes are known.
pub fn total_freed(lines: [Line]) -> F64 { lines.filter_map(line => line.freed).sum() }
