// The interview's steps, and what it asks about the event that starts each clock.
import ./dossier { Dossier, Kind }
import ./policy { Rule }

pub table Step | label: Str  | kind: Kind? | reminder: Str {
  recording    | "Recording" | none        | "say when it was recorded"
  stretches    | "Stretches" | none        | "say what each stretch shows"
  projects     | "Projects"  | :project    | "say which projects it served"
  disputes     | "Disputes"  | :dispute    | "say whether it's in a dispute"
  films        | "Films"     | :film       | "say which films use it"
}

pub fn Step.asking_about(kind: Kind) -> Step {
  Step.all.first_where(step => step.kind == kind) else panic("every kind has a step")
}

pub fn Step.is_done(self, dossier: Dossier) -> Bool {
  if @kind is some(kind) { return dossier.answered.has(kind) }
  if self is :recording { return dossier.recorded is not none }
  dossier.reel.stretches.all(stretch => stretch.footage.subject is not :unidentified)
}

pub fn first_unfinished(dossier: Dossier) -> Step? {
  Step.all.first_where(step => not step.is_done(dossier))
}

pub data EventQuestion { text: Text, no: Text, yes: Text }

// Returns none for a rule whose event the archivist doesn't have to date.
pub fn event_question(rule: Rule) -> EventQuestion? {
  (text, no, yes) = match rule {
    :drill => ("Is the procedure in this drill still current?", "Current", "Replaced")
    :interview => ("Is the speaker's release form still valid?", "Valid", "Ran out")
    :incident => ("Is the investigation still open?", "Open", "Closed")
    :project => ("Is the project still open?", "Open", "Closed")
    :dispute => ("Is the dispute still pending?", "Pending", "Settled")
    :film => ("Is the film still in use?", "In use", "Withdrawn")
    :milestone | :general | :filler | :unidentified | :unanswered => return none
  }

  EventQuestion { text, no, yes }
}
