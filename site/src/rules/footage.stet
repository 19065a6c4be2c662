// What the archivist says about one stretch of a recording.
import time { Date }
import ./policy { Rule }

pub table Subject | rule: Rule    | examples: Str {
  milestone       | :milestone    | "An opening, a first flight or a royal visit"
  drill           | :drill        | "An exercise or a rehearsal of a procedure"
  interview       | :interview    | "Someone speaking to camera, under a release form"
  incident        | :incident     | "A real accident, emergency or near miss"
  general         | :general      | "Aircraft, halls and crowds on an ordinary day"
  filler          | :filler       | "Bars, black, or a camera left running"
  unidentified    | :unidentified | "Footage that nobody has watched yet"
}

// `matters` has the stretch's ticks: the ids of the projects, disputes and films that concern all
// of it.
pub data Footage {
  name: Text = "",
  subject: Subject = :unidentified,
  event: Date? = none,
  matters: List<Int> = [],
}

pub fn Footage.title(self) -> Text {
  if @name.is_blank() { @subject.rule.title } else { @name.trim() }
}

// The date answered the old subject's question, so it mustn't start the new subject's clock.
pub fn Footage.set_subject(edit self, subject: Subject) {
  if subject == @subject { return }
  @subject = subject
  @event = none
}

pub fn Footage.set_tick(edit self, matter: Int, is_ticked: Bool) {
  claim every id: Int {
    @matters.has(id) == if id == matter { is_ticked } else { (old @matters).has(id) }
  }

  claim identical(self, Footage { ..old self, matters: @matters })

  @matters.retain(id => id != matter)
  if is_ticked { @matters.push(matter) }
}

// Every tick is still there, and the subject and its date are either the same or asked for again.
pub spec fn Footage.is_as_careful_as(self, before: Footage) -> Bool {
  is_unchanged = @subject == before.subject and @event == before.event
  (is_unchanged or @subject is :unidentified) and every id in before.matters { @matters.has(id) }
}

// Footage that was described in two different ways has to be identified again, since either answer
// could be wrong for half of it.
pub fn Footage.joined(self, next: Footage) -> Footage {
  claim result.is_as_careful_as(self) and result.is_as_careful_as(next)
  claim every id: Int {
    result.matters.has(id) == (@matters.has(id) or next.matters.has(id))
  }

  matters = @matters + next.matters.filter(id => not @matters.has(id))
  if @subject == next.subject and @event == next.event {
    Footage { ..self, matters }
  } else {
    Footage { matters }
  }
}
