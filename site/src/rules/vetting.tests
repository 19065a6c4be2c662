import ./tapes { two_samples }

test "a shelf whose parts don't fit together is refused" {
  saved = json.encode(two_samples())
  expect read(saved) == two_samples()
  for (sound, damaged) in [
    (`"number":2`, `"number":1`),
    (`"entry":4,`, `"entry":99,`),
    (`"entry":4,`, `"entry":11,`),
    (`"listings":[`, `"listings":[[9,{"entry":4}],`),
    (`"to":3300`, `"to":9000`),
    (`"listings"`, `"listing"`),
  ] {
    expect read(saved.replace(sound, damaged)) is none
  }

  expect read(`{"recordings":[]}`) is none
}

test "a date before 1900 on a saved shelf counts as no date" {
  saved = json.encode(two_samples()).replace(`"20`, `"10`)
  dossier = (read(saved) else panic("that can be mended")).dossier(1)
  expect dossier.recorded is none and dossier.matters.all((_, matter) => matter.ended is none)
  expect dossier.reel.stretches.all(stretch => stretch.footage.event is none)
}
