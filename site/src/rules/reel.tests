import ./helpers { day }

fn outline(reel: Reel) -> List<Text> {
  reel.stretches.map(stretch => "{stretch.footage.title()} to {stretch.end}")
}

fn drill_reel() -> Reel {
  var reel = Reel(100)
  reel.describe(0, it => it = Footage { name: "Foam", subject: :drill, matters: [7] })
  reel
}

test "what follows a split is asked about again, and keeps its ticks" {
  var reel = drill_reel()
  reel.split(40)
  expect outline(reel) == ["Foam to 40", "Not identified to 100"]
  expect reel.stretches.all(stretch => stretch.footage.matters == [7])
  expect reel.index_at(39) == 0 and reel.index_at(40) == 1
}

test "a split at either end, or on an edge, does nothing" {
  var reel = drill_reel()
  for at in [40, 40, 0, 100, 101] { reel.split(at) }
  expect reel.stretches.size == 2
}

test "stretches that show the same thing join as they are" {
  var reel = drill_reel()
  reel.split(40)
  reel.describe(1, it => it.set_subject(:drill))
  reel.join(0)
  expect reel == drill_reel()
}

test "joining different subjects asks again, and loses no tick" {
  var reel = drill_reel()
  reel.split(40)
  reel.describe(0, it => it = Footage { subject: :filler, matters: [8] })
  reel.join(0)
  expect reel.stretches == [Stretch { end: 100, footage: Footage { matters: [8, 7] } }]
}

test "an edge stops a second short of its neighbors" {
  var reel = drill_reel()
  for at in [40, 60] { reel.split(at) }
  reel.move_edge(0, 500)
  expect reel.span(1) == Span { from: 59, to: 60 }
  reel.move_edge(0, -5)
  expect reel.span(0) == Span { from: 0, to: 1 }
}

test "added time is not identified" {
  var reel = drill_reel()
  reel.resize(120)
  reel.resize(130)
  expect outline(reel) == ["Foam to 100", "Not identified to 130"]
}

test "a new subject forgets the old one's date" {
  var footage = Footage { subject: :drill, event: day("2020-03-01") }
  footage.set_subject(:drill)
  expect footage.event is not none
  footage.set_subject(:interview)
  expect footage.event is none
}
