import ./helpers { day }
import ./sample { sample_dossier }
import ./timecode

fn outline(advice: Advice) -> List<Text> {
  advice.ranges.map(range => {
    "{timecode.write_span(range.span)} {advice.action(range).name} {range.reason.about()}"
  })
}

test "the sample is trimmed, as worked out by hand" {
  advice = advise(sample_dossier(), Map(), day("2027-01-08"))
  expect outline(advice) == [
    "0:00:00–0:05:00 delete Bars and tone",
    "0:05:00–0:08:00 keep Terminal 2 opening",
    "0:08:00–0:13:00 keep Welcome to Northfield",
    "0:13:00–0:22:00 keep Terminal 2 opening",
    "0:22:00–0:27:00 delete Terminal 2 works",
    "0:27:00–0:33:00 keep Welcome to Northfield",
    "0:33:00–0:38:00 delete Terminal 2 works",
    "0:38:00–0:42:00 delete Fire safety course",
    "0:42:00–0:48:00 keep Ninety Seconds to Safety",
    "0:48:00–0:55:00 hold Slide injury claim",
    "0:55:00–1:06:00 delete Fire safety course",
    "1:06:00–1:22:00 keep Oral history",
    "1:22:00–1:30:00 delete Camera left running",
  ]
  expect advice.verdict() == :trim
  expect Action.all.map(action => advice.seconds(action) / 60) == [45, 7, 38]
}

test "nothing may go while the recording is new" {
  expect advise(sample_dossier(), Map(), day("2017-05-12")).verdict() == :keep
  expect advise(sample_dossier(), Map(), day("2017-05-13")).verdict() == :trim
}

test "a hold, a held film's source and a film in use outlast any wait" {
  advice = advise(sample_dossier(), Map(), day("9999-12-31"))
  expect Action.all.map(action => advice.seconds(action) / 60) == [17, 7, 66]
}

test "it may all go once the last clock has run out" {
  var dossier = sample_dossier()
  for _, edit matter in dossier.matters { matter.ended = day("2026-01-01") }
  expect advise(dossier, Map(), day("2036-05-12")).verdict() == :trim
  expect advise(dossier, Map(), day("2036-05-13")).verdict() == :delete
}
