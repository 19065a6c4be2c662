import ./advice { advise }
import ./dossier { Kind, Matter }
import ./helpers { day }
import ./judge { slow_cuts }
import ./tapes { old_filler }

// A project, dispute or film over some seconds of old filler.
data Cover { kind: Kind, ended: Text?, from: Int, to: Int }

fn cuts_with(length: Int, covers: [Cover]) -> List<(Int, Int)> {
  var dossier = old_filler(length)
  for id, cover in covers {
    clips: List<Span> = [Span { from: cover.from, to: cover.to }]
    dossier.matters[id] = Matter { kind: cover.kind, ended: cover.ended.map(day), clips }
  }

  cuts(advise(dossier, Map(), day("2027-03-01")), length).map(cut => (Int(cut.from), Int(cut.to)))
}

fn open_project(from: Int, to: Int) -> Cover { Cover { kind: :project, ended: none, from, to } }

test "no cut takes a kept or held second, even where that's the way to the nearest mark" {
  (kind, ended) = (each(Kind.all), each<Text?>(none, "2026-06-01"))
  (from, to) = each((127, 253), (125, 251), (129, 254))
  expect cuts_with(600, [Cover { kind, ended, from, to }]) == [(0, 120), (260, 600)]
}

test "one held second saves its whole piece, and the cuts on either side stay apart" {
  from = each(120..130)
  hold = Cover { kind: :dispute, ended: none, from, to: from + 1 }
  expect cuts_with(600, [hold]) == [(0, 120), (130, 600)]
}

test "no cut takes a held film's source" {
  film = Cover { kind: :film, ended: "2018-01-01", from: 68, to: 302 }
  hold = Cover { kind: :dispute, ended: none, from: 120, to: 124 }
  expect cuts_with(600, [film]) == [(0, 600)]
  expect cuts_with(600, [film, hold]) == [(0, 60), (310, 600)]
}

test "the recording's end is a mark, so its short last piece goes only if all of it may" {
  expect cuts_with(607, [open_project(0, 600)]) == [(600, 607)]
  expect cuts_with(607, [open_project(0, 601)]) == []
  expect cuts_with(607, [open_project(606, 607)]) == [(0, 600)]
  expect cuts_with(1, []) == [(0, 1)]
  expect cuts_with(359_999, [open_project(0, 359_981)]) == [(359_990, 359_999)]
  expect cuts_with(359_999, [open_project(0, 359_991)]) == []
}

type Place = Int where 0 <= it < 90
type Width = Int where 1 <= it <= 25
type Projects = List<(Place, Width, Bool)> where it.size <= 6

test "the cuts are the slow model's" (last: Place, projects: Projects) {
  length = last + 1
  covers = projects.map(((place, width, is_open)) => Cover {
    ..open_project(place % length, min(place % length + width, length)),
    ended: if is_open { none } else { "2012-01-01" },
  })

  may_go = List.filled_by(length, second => {
    not covers.any(cover => cover.ended is none and cover.from <= second < cover.to)
  })

  expect cuts_with(length, covers) == slow_cuts(may_go)
}
