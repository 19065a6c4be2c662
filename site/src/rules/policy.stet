// The sample retention policy. It was made up for this page.
import json { Json }

pub type Years = Int where 0 <= it <= 100, "Give a whole number of years from 0 to 100."

// Each rule keeps footage for some years after an event of its own. The last two have no event to
// wait for, so they last until the archivist finds the answer.
pub table Rule | title: Str       | usual_years: Years? | event: Str {
  milestone    | "Milestone"      | 20                  | "the recording is made"
  drill        | "Training drill" | 5                   | "the procedure is replaced"
  interview    | "Interview"      | 7                   | "the release form runs out"
  incident     | "Incident"       | 10                  | "the investigation closes"
  general      | "General views"  | 3                   | "the recording is made"
  filler       | "Filler"         | 1                   | "the recording is made"
  project      | "Project"        | 6                   | "the project closes"
  dispute      | "Dispute"        | 2                   | "the dispute is settled"
  film         | "Finished film"  | 4                   | "the film is withdrawn"
  unidentified | "Not identified" | none                | "someone says what it shows"
  unanswered   | "Open question"  | none                | "the question is answered"
}

// The periods that the archivist has changed. The other rules keep their usual ones.
pub data Policy { changed: Map<Rule, Years> = Map() }

pub Policy is Json

pub fn Policy.years(self, rule: Rule) -> Years? {
  claim (result is none) == (rule is :unidentified | :unanswered)
  claim if result is some(years) { years == @changed.get(rule) or not @changed.has(rule) }
  claim if not @changed.has(rule) { result == rule.usual_years }

  usual = try rule.usual_years
  @changed.get(rule) else usual
}

pub fn Policy.set_years(edit self, rule: Rule, years: Years) {
  if rule.usual_years == years { _ = @changed.swap_remove(rule) } else { @changed[rule] = years }
}

test "a period can be changed, and changed back" {
  var policy = Policy {}
  policy.set_years(:drill, 12)
  expect policy.years(:drill) == 12 and policy.years(:interview) == 7
  policy.set_years(:drill, 5)
  expect policy == Policy {}
}
