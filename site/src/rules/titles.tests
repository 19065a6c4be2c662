import ./reel { Reel }

fn names_for(titles: [Str]) -> List<Text> {
  names(List.filled_by(titles.size, index => Recording {
    number: index + 1,
    title: titles[index],
    reel: Reel(1),
  }))
}

test "only equal titles are numbered" {
  expect names_for(["Tape 12", "Tape 13", " tape  12", "", "Untitled recording"]) == [
    "Tape 12 (#1)",
    "Tape 13",
    "tape  12 (#3)",
    "Untitled recording (#4)",
    "Untitled recording (#5)",
  ]
  expect names_for(["A", "A", "A (#2)"]) == ["A (#1)", "A (#2) (#2)", "A (#2)"]
}

type Pick = Int where 0 <= it < 7

test "no two recordings have the same name" (picks: List<Pick>) {
  titles = ["A", "a ", "A (#1)", "A (#2)", "A (#2) (#2)", "", "Untitled recording"]
  given = names_for(picks.map(pick => titles[pick]))
  expect Set.of(given.map(name => name.lower_ascii())).size == picks.size
}

// Every character that has Unicode's property White_Space.
const white_space = "\t\n\u{b}\u{c}\r \u{85}\u{a0}\u{1680}\u{2000}\u{2001}\u{2002}\u{2003}\u{2004}\u{2005}\u{2006}\u{2007}\u{2008}\u{2009}\u{200a}\u{2028}\u{2029}\u{202f}\u{205f}\u{3000}"

test "any white space counts as a space, and each title keeps its own" {
  for space in white_space.chars {
    for title in ["Tape{space}12", "Tape {space}{space}12", "{space}Tape 12{space}"] {
      expect names_for(["Tape 12", title, "Tape12"])
        == ["Tape 12 (#1)", "{title.trim()} (#2)", "Tape12"]
    }

    expect names_for(["A", "A", "A{space}(#2)"]) == ["A (#1)", "A (#2) (#2)", "A{space}(#2)"]
  }
}

test "other characters that look alike still differ" {
  titles = ["Tape 12", "Tape12", "Tape\u{200b}12", "Tape\u{feff}12", "T\u{430}pe 12"]
  expect names_for(titles) == titles.map(title => Text(title))
}
