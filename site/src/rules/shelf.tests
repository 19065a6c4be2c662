fn titled(title: Str) -> Shelf { Shelf.of(Dossier { title, reel: Reel(60) }) }

fn two_samples() -> Shelf {
  var shelf = Shelf.of(Dossier { ..sample_dossier(), title: "Mine" })
  _ = shelf.add(Shelf.of(sample_dossier()))
  shelf
}

test "an untouched sample or blank gives way only when it's alone, whatever the periods are" {
  var start = each(sample_dossier(), blank())
  start.policy.set_years(:filler, 30)
  var shelf = Shelf.of(start)
  expect shelf.add(titled("Mine")) == 1 and shelf.names() == ["Mine"]
  expect shelf.policy.years(:filler) == 30
  expect shelf.add(Shelf.of(start)) == 2 and shelf.add(titled("Next")) == 3
}

test "entries with the same names and ids aren't shared" {
  var shelf = two_samples()
  expect shelf.entries.size == 14 and is_sample(shelf.dossier(1))
  var first = shelf.dossier(0)
  for _, edit matter in first.matters { matter.name = "Changed" }
  first.remove_matter(4)
  shelf.put(0, first)
  expect shelf.dossier(0) == first and is_sample(shelf.dossier(1)) and shelf.entries.size == 13
}

fn names_for(titles: [Str]) -> List<Text> {
  Shelf {
    recordings: List.filled_by(titles.size, index => Recording {
      number: index + 1,
      title: titles[index],
      reel: Reel(1),
    }),
  }.names()
}

test "only equal titles are numbered" {
  expect names_for(["Tape 12", "Tape 13", " tape  12", "", "Untitled recording"]) == [
    "Tape 12 (#1)",
    "Tape 13",
    "tape  12 (#3)",
    "Untitled recording (#4)",
    "Untitled recording (#5)",
  ]
  expect names_for(["A", "A", "A (#2)"]) == ["A (#1)", "A (#2) (#2)", "A (#2)"]
}

type Pick = Int where 0 <= it < 7

test "no two recordings have the same name" (picks: List<Pick>) {
  titles = ["A", "a ", "A (#1)", "A (#2)", "A (#2) (#2)", "", "Untitled recording"]
  names = names_for(picks.map(pick => titles[pick]))
  expect Set.of(names.map(name => name.lower_ascii())).size == picks.size
}

test "a shelf whose parts don't fit together is refused" {
  saved = json.encode(two_samples())
  expect Shelf.read(saved) == two_samples()
  for (sound, damaged) in [
    (`"number":2`, `"number":1`),
    (`"entry":4,`, `"entry":99,`),
    (`"entry":4,`, `"entry":11,`),
    (`"listings":[`, `"listings":[[9,{"entry":4}],`),
    (`"to":3300`, `"to":9000`),
    (`"listings"`, `"listing"`),
  ] {
    expect Shelf.read(saved.replace(sound, damaged)) is none
  }

  expect Shelf.read(`{"recordings":[]}`) is none
}

test "a date before 1900 on a saved shelf counts as no date" {
  saved = json.encode(two_samples()).replace(`"20`, `"10`)
  dossier = (Shelf.read(saved) else panic("that can be mended")).dossier(1)
  expect dossier.recorded is none and dossier.matters.all((_, matter) => matter.ended is none)
  expect dossier.reel.stretches.all(stretch => stretch.footage.event is none)
}

test "a picked entry covers the whole recording, even if a tick there names nothing" {
  var stray = Dossier { title: "Mine", reel: Reel(60) }
  stray.reel.cut(30)
  stray.reel.describe(0, footage => footage.link(1, true))
  var shelf = Shelf.of(stray)
  _ = shelf.add(Shelf.of(sample_dossier()))
  id = shelf.pick(0, 4)
  dossier = shelf.dossier(0)
  expect dossier.spans_of(id, dossier.matters.get(id) else panic("it's listed"))
    == [dossier.whole()]
}

// Every character that has Unicode's property White_Space.
const white_space = "\t\n\u{b}\u{c}\r \u{85}\u{a0}\u{1680}\u{2000}\u{2001}\u{2002}\u{2003}\u{2004}\u{2005}\u{2006}\u{2007}\u{2008}\u{2009}\u{200a}\u{2028}\u{2029}\u{202f}\u{205f}\u{3000}"

test "any white space counts as a space, and each title keeps its own" {
  for space in white_space.chars {
    for title in ["Tape{space}12", "Tape {space}{space}12", "{space}Tape 12{space}"] {
      expect names_for(["Tape 12", title, "Tape12"])
        == ["Tape 12 (#1)", "{title.trim()} (#2)", "Tape12"]
    }

    expect names_for(["A", "A", "A{space}(#2)"]) == ["A (#1)", "A (#2) (#2)", "A{space}(#2)"]
  }
}

test "other characters that look alike still differ" {
  titles = ["Tape 12", "Tape12", "Tape\u{200b}12", "Tape\u{feff}12", "T\u{430}pe 12"]
  expect names_for(titles) == titles.map(title => Text(title))
}
