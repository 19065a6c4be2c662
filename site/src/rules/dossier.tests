fn three_stretches() -> Dossier {
  var reel = Reel(100)
  for at in [30, 60] { reel.split(at) }
  Dossier { reel }
}

fn spans(dossier: Dossier, id: Int) -> List<(Int, Int)> {
  matter = dossier.matters.get(id) else panic("there's no such matter")
  dossier.spans_of(id, matter).map(span => (Int(span.from), Int(span.to)))
}

test "a matter concerns the whole recording until it names some footage" {
  var dossier = three_stretches()
  id = dossier.add_matter(:dispute)
  expect spans(dossier, id) == [(0, 100)]
  dossier.reel.describe(1, footage => footage.set_tick(id, true))
  expect spans(dossier, id) == [(30, 60)]
}

test "a ticked stretch follows its edges, and a clip stays where it is" {
  var dossier = three_stretches()
  dossier.matters[1] = Matter { kind: :film, clips: [Span { from: 5, to: 30 }] }
  dossier.reel.describe(1, footage => footage.set_tick(1, true))
  dossier.move_edge(0, 20)
  expect spans(dossier, 1) == [(5, 30), (20, 60)]
}

test "the seconds that leave a ticked stretch stay with its project, dispute or film" {
  var dossier = three_stretches()
  kind = each(Kind.project, Kind.dispute, Kind.film)
  id = dossier.add_matter(kind)
  dossier.matters[id] = Matter { kind, ended: each(none, Date.of(2020, 1, 1)) }
  dossier.reel.describe(1, footage => footage.set_tick(id, true))
  dossier.move_edge(0, 35)
  dossier.move_edge(1, 50)
  expect spans(dossier, id) == [(30, 35), (50, 60), (35, 50)]
}

test "a new matter doesn't inherit the ticks of a removed one" {
  var dossier = three_stretches()
  removed = dossier.add_matter(:project)
  dossier.reel.describe(1, footage => footage.set_tick(removed, true))
  dossier.remove_matter(removed)
  added = dossier.add_matter(:dispute)
  expect spans(dossier, added) == [(0, 100)]
  expect dossier.ids_of(:project).is_empty() and dossier.ids_of(:dispute) == [added]
}

test "the least length leaves room for every edge and clip" {
  var dossier = three_stretches()
  expect dossier.least_length() == 61
  dossier.matters[1] = Matter { kind: :film, clips: [Span { from: 5, to: 80 }] }
  expect dossier.least_length() == 80
}

test "a question can be answered, and opened again" {
  var dossier = three_stretches()
  for kind in [Kind.film, :project, :film] { dossier.set_answered(kind, true) }
  expect dossier.open_questions() == [:dispute]
  dossier.set_answered(:film, false)
  expect dossier.open_questions() == [:dispute, :film]
}

test "a new matter doesn't take over a tick that names no matter" {
  var dossier = three_stretches()
  dossier.reel.describe(1, footage => footage.set_tick(1, true))
  added = dossier.add_matter(:dispute)
  expect spans(dossier, added) == [(0, 100)]
}
