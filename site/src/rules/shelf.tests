import ./tapes { two_samples }

fn titled(title: Str) -> Shelf { Shelf.of(Dossier { title, reel: Reel(60) }) }

test "an untouched sample or blank gives way only when it's alone, whatever the periods are" {
  var start = each(sample_dossier(), blank())
  start.policy.set_years(:filler, 30)
  var shelf = Shelf.of(start)
  expect shelf.add(titled("Mine")) == 1 and titles.names(shelf.recordings) == ["Mine"]
  expect shelf.policy.years(:filler) == 30
  expect shelf.add(Shelf.of(start)) == 2 and shelf.add(titled("Next")) == 3
}

test "entries with the same names and ids aren't shared" {
  var shelf = two_samples()
  expect shelf.entries.size == 14 and is_sample(shelf.dossier(1))
  var first = shelf.dossier(0)
  for _, edit matter in first.matters { matter.name = "Changed" }
  first.remove_matter(4)
  shelf.put(0, first)
  expect shelf.dossier(0) == first and is_sample(shelf.dossier(1)) and shelf.entries.size == 13
}

test "a picked entry covers the whole recording, even if a tick there names nothing" {
  var stray = Dossier { title: "Mine", reel: Reel(60) }
  stray.reel.split(30)
  stray.reel.describe(0, footage => footage.set_tick(1, true))
  var shelf = Shelf.of(stray)
  _ = shelf.add(Shelf.of(sample_dossier()))
  id = shelf.pick(0, 4)
  dossier = shelf.dossier(0)
  expect dossier.spans_of(id, dossier.matters.get(id) else panic("it's listed"))
    == [dossier.whole()]
}
