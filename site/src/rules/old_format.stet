// What the page saved before it had a shelf: the answers for one recording, with their periods.
// Browsers and files may still have it, so it's still read, but it's never written.
import json { Json }
import time { Date }
import ./dossier { Dossier, Gigabytes, Kind, Matter }
import ./policy { Policy }
import ./reel { Reel }

// These fields stay as they are, whatever becomes of `Dossier`.
pub data OldAnswers {
  title: Text = "",
  recorded: Date? = none,
  gigabytes: Gigabytes? = none,
  reel: Reel,
  matters: Map<Int, Matter> = Map(),
  answered: List<Kind> = [],
  policy: Policy = Policy {},
}

pub OldAnswers is Json { is_saved = true }

// A field that isn't known is refused, since it may be a misspelled hold. The answers are vetted
// later, as a shelf.
pub fn read(text: Str) -> Dossier? {
  answers = json.decode_strict<OldAnswers>(text) catch _ { return none }
  OldAnswers { title, recorded, gigabytes, reel, matters, answered, policy } = take answers
  Dossier { title, recorded, gigabytes, reel, matters, answered, policy }
}

pub proof fn old_answers_read_back(answers: OldAnswers) {
  claim read(json.encode(answers)) is some(dossier)
    and (dossier.title, dossier.recorded) == (answers.title, answers.recorded)
    and (dossier.gigabytes, dossier.reel) == (answers.gigabytes, answers.reel)
    and (dossier.matters, dossier.answered) == (answers.matters, answers.answered)
    and dossier.policy == answers.policy
}
