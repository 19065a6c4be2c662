// The recordings that tests start from.
import time { Date }
import ./dossier { Dossier, Kind, Matter }
import ./reel { Reel }
import ./sample { sample_dossier }
import ./shelf { Shelf }
import ./span { Span }

// Filler with all three lists complete. Unless it's given a later day, all of it may go.
pub fn old_filler(seconds: Int, recorded: Date? = Date.of(2010, 1, 1)) -> Dossier {
  var dossier = Dossier { reel: Reel(seconds), recorded, answered: Kind.all }
  dossier.reel.describe(0, it => it.set_subject(:filler))
  dossier
}

// An hour of old filler, with a pending dispute over this second alone.
pub fn one_held_second(second: Int) -> Dossier {
  var dossier = old_filler(3600)
  dossier.matters[1] = Matter { kind: :dispute, clips: [Span { from: second, to: second + 1 }] }
  dossier
}

pub fn tape_a() -> Dossier {
  var dossier = Dossier { ..old_filler(600), title: "Tape A", gigabytes: 20 }
  dossier.matters[1] = Matter {
    kind: :film,
    name: "Safety film",
    ended: Date.of(2018, 1, 1),
    clips: [Span { from: 60, to: 300 }],
  }

  dossier.matters[2] = Matter {
    kind: :dispute,
    name: "Ankle claim",
    clips: [Span { from: 120, to: 124 }],
  }

  dossier
}

pub fn tape_b() -> Dossier {
  Dossier { ..old_filler(1200, recorded: Date.of(2012, 6, 1)), title: "Tape B", gigabytes: 60 }
}

// Two tapes that share a film, which a dispute holds on the first.
pub fn pair(first: Dossier = tape_a()) -> Shelf {
  var shelf = Shelf.of(first)
  _ = shelf.add(Shelf.of(tape_b()))
  id = shelf.pick(1, 1)
  edit film = shelf.recordings[1].listings.get(id) else panic("it was just picked")
  film.clips = [Span { from: 600, to: 900 }]
  shelf
}

pub fn two_samples() -> Shelf {
  var shelf = Shelf.of(Dossier { ..sample_dossier(), title: "Mine" })
  _ = shelf.add(Shelf.of(sample_dossier()))
  shelf
}
