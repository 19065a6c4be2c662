// Everything that the archivist has said about one recording, as the rules and the interview take
// it. A dossier is never saved. The shelf is, and makes one for each of its recordings.
import time { Date }
import ./policy { Policy, Rule }
import ./reel { Reel }
import ./span { Second, Span }

pub table Kind | rule: Rule | plural: Str {
  project      | :project   | "projects"
  dispute      | :dispute   | "disputes"
  film         | :film      | "films"
}

// A project, a dispute or a finished film. `ended` is the day that it closed, was settled or was
// withdrawn. It concerns its `clips`, and any whole stretches that are ticked for it.
pub data Matter { kind: Kind, name: Text = "", ended: Date? = none, clips: List<Span> = [] }

pub fn Matter.title(self) -> Text {
  if @name.is_blank() { "Unnamed {@kind.name}" } else { @name.trim() }
}

pub type Gigabytes = Int where 1 <= it <= 1_000_000, "Give a whole number from 1 to 1,000,000."

// `answered` has the kinds of matter whose lists the archivist says are complete.
pub data Dossier {
  title: Text = "",
  recorded: Date? = none,
  gigabytes: Gigabytes? = none,
  reel: Reel,
  matters: Map<Int, Matter> = Map(),
  answered: List<Kind> = [],
  policy: Policy = Policy {},
}

pub spec fn clips_fit(dossier: Dossier) -> Bool {
  every _, matter in dossier.matters {
    every clip in matter.clips { clip.to <= dossier.reel.length() }
  }
}

pub fn Dossier.whole(self) -> Span { Span { from: 0, to: @reel.length() } }

pub fn Dossier.ids_of(self, kind: Kind) -> List<Int> {
  @matters.keys().filter(id => @matters.get(id)?.kind == kind)
}

pub fn Dossier.add_matter(edit self, kind: Kind) -> Int {
  claim not (old @matters).has(result) and @matters.get(result) == Matter { kind }
  claim every second in 0..@reel.length() { concerns(self, result, Matter { kind }, second) }
  claim every id, matter in old @matters { @matters.get(id) == matter }
  claim identical(self, Dossier { ..old self, matters: @matters })

  id = @reel.free_id(@matters)
  @matters[id] = Matter { kind }
  id
}

// The ticks go too, since a later matter may be given the same id.
pub fn Dossier.remove_matter(edit self, id: Int) {
  claim not @matters.has(id)
  claim every other, matter in old @matters {
    other == id
      or @matters.get(other) == matter and every second: Int {
        concerns(self, other, matter, second) == concerns(old self, other, matter, second)
      }
  }

  @matters.retain((other, _) => other != id)
  for index in 0..@reel.stretches.size {
    @reel.describe(index, footage => footage.set_tick(id, false))
  }
}

// Every matter is still listed as it was, and none has lost a second.
pub spec fn Dossier.holds_as_much_as(self, before: Dossier) -> Bool {
  @reel.length() == before.reel.length() and every id, was in before.matters {
    @matters.get(id) is some(now)
      and now == Matter { ..was, clips: now.clips }
      and every second: Int {
        if concerns(before, id, was, second) { concerns(self, id, now, second) }
      }
  }
}

// Moves the edge at the end of this stretch. Ticks move with it, so a matter is given an exact
// range for any seconds that it would lose.
pub fn Dossier.move_edge(edit self, index: Int, to: Int) {
  require 0 <= index < @reel.stretches.size - 1
  claim @holds_as_much_as(old self)
  claim if old @reel.span(index).from < to < old @reel.span(index + 1).to {
    @reel.span(index).to == to
  }

  was = @reel.span(index).to
  @reel.move_edge(index, to)
  now = @reel.span(index).to
  if now == was { return }

  moved = Span { from: min(was, now), to: max(was, now) }
  (shrunk, grown) = if now < was { (index, index + 1) } else { (index + 1, index) }
  lost = @reel.stretches[shrunk].footage.matters
  gained = @reel.stretches[grown].footage.matters
  for id, edit matter in @matters {
    if lost.has(id) and not gained.has(id) { matter.clips.push(moved) }
  }

  // A ticked second is still in its stretch, unless it's one of those that moved.
  prove every other in 0..@reel.stretches.size {
    every second: Int {
      if (old @reel).span(other).has(second) {
        @reel.span(other).has(second)
          or other == shrunk and moved.has(second) and @reel.span(grown).has(second)
      }
    }
  }

  prove every id, before in old @matters {
    is_lost = lost.has(id) and not gained.has(id)
    @matters.get(id) is some(after)
      and after == Matter { ..before, clips: after.clips }
      and if is_lost { after.clips == before.clips + [moved] } else { after.clips == before.clips }
  }
}

pub fn Dossier.set_answered(edit self, kind: Kind, is_answered: Bool) {
  @answered = Kind.all.filter(each => if each == kind { is_answered } else { @answered.has(each) })
}

pub fn Dossier.open_questions(self) -> List<Kind> {
  Kind.all.filter(kind => not @answered.has(kind))
}

// The recording can't be shortened past its last edge, or past the end of a clip.
pub fn Dossier.least_length(self) -> Second {
  clip_ends = @matters.values().flat_map(matter => matter.clips.map(clip => clip.to))
  max(@reel.last_edge() + 1, clip_ends.max() else 0)
}

pub fn Dossier.names_footage(self, id: Int, matter: Matter) -> Bool {
  matter.clips.size > 0 or @reel.has_tick(id)
}

// Until a matter names some footage, it's taken to concern all of it. Otherwise a dispute that was
// only half entered would hold nothing.
pub spec fn concerns(dossier: Dossier, id: Int, matter: Matter, second: Int) -> Bool {
  reel = dossier.reel
  is_in_clip = any clip in matter.clips { clip.has(second) }
  is_in_stretch = any index in 0..reel.stretches.size {
    reel.stretches[index].footage.matters.has(id) and reel.span(index).has(second)
  }

  is_unplaced = matter.clips.is_empty()
    and every stretch in reel.stretches { not stretch.footage.matters.has(id) }
  is_in_clip or is_in_stretch or (is_unplaced and 0 <= second < reel.length())
}

pub fn Dossier.spans_of(self, id: Int, matter: Matter) -> List<Span> {
  claim result.size > 0
  claim every second: Int {
    result.any(span => span.has(second)) == concerns(self, id, matter, second)
  }

  if not @names_footage(id, matter) { return [@whole()] }

  var spans = copy matter.clips
  for index, stretch in @reel.stretches {
    invariant spans.size >= matter.clips.size
    invariant if @reel.stretches[..index].any(seen => seen.footage.matters.has(id)) {
      spans.size > 0
    }

    if stretch.footage.matters.has(id) { spans.push(@reel.span(index)) }
  }

  spans
}
