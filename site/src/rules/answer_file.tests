import ./dossier { Dossier, Matter }
import ./reel { Reel }
import ./vetting { vetted }

test "whatever is saved opens, with the same answers" (first: Dossier, second: Dossier?) {
  var shelf = vetted(Shelf.of(first)) else return
  if second is some(dossier) and vetted(Shelf.of(dossier)) is some(added) { _ = shelf.add(added) }
  expect read(write(shelf) else panic("those answers are small"))
    == Shelf { ..shelf, recordings: shelf.recordings.map(without_stray_ticks) }
}

fn titled(size: Int) -> Shelf {
  Shelf.of(Dossier { title: "x".repeat(size), reel: Reel(60) })
}

test "a file of just 50 MB is written and read, and one with a byte more is neither" {
  set_time_limit(120s)
  room = 50_000_000 - (write(titled(1)) else panic("that's small")).size + 1
  text = write(titled(room)) else panic("that just fits")
  expect text.size == 50_000_000 and read(text) == titled(room)
  expect write(titled(room + 1)) is none and not fits(50_000_001)
}

test "answers that fill a browser's storage can still be saved" {
  set_time_limit(120s)
  characters = 5 * 1024 * 1024
  expect write(Shelf.of(Dossier { title: "✈".repeat(characters), reel: Reel(60) })) is not none

  // Nothing grows more than a tick does when it's indented.
  var ticked = Dossier { reel: Reel(60) }
  ticked.matters[1] = Matter { kind: :project }
  ticked.reel.describe(0, it => it.matters = List.filled(characters / 2, 1))
  expect write(Shelf.of(ticked)) is not none
}
