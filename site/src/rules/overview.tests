import ./dossier { Dossier, Gigabytes }
import ./helpers { day }
import ./reel { Reel }
import ./shelf { Shelf }
import ./shelf_advice { advise_all }
import ./tapes { old_filler }

// Ten minutes of filler.
fn tape(title: Str, recorded: Str, gigabytes: Gigabytes?) -> Dossier {
  Dossier { ..old_filler(600, recorded: day(recorded)), title, gigabytes }
}

fn lines_for(dossiers: [Dossier]) -> List<Line> {
  var shelf = Shelf.of(dossiers[0])
  for dossier in dossiers[1..] { _ = shelf.add(Shelf.of(dossier)) }
  advise_all(shelf.spread(), day("2027-03-01")).map(line_for)
}

test "unknown sizes and finished reviews go last, and ties stay in the order added" {
  lines = lines_for([
    tape("a", "2010-01-01", none),
    tape("b", "2026-09-01", 500),
    tape("c", "2010-01-01", 9),
    tape("d", "2026-06-01", none),
    tape("e", "2010-01-01", 10),
    tape("f", "2026-06-01", 1),
    tape("g", "2011-01-01", 9),
  ])
  expect in_order(lines, :space).map(line => line.name).join("") == "ecgbfad"
  expect in_order(lines, :review).map(line => line.name).join("") == "dfbaceg"
  expect total_freed(lines) == 28.0
}

test "an interview is unfinished until all five questions are answered" {
  done = tape("", "2010-01-01", none)
  lines = lines_for([
    done,
    Dossier { ..done, recorded: none },
    Dossier { ..done, reel: Reel(600) },
    Dossier { ..done, answered: [:project, :dispute] },
  ])
  expect lines.map(line => line.is_unfinished) == [false, true, true, true]
}
