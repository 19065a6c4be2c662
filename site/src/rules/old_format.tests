import ./shelf { Shelf }
import ./vetting

// The text that the page would have saved for these answers, before it had a shelf.
pub fn in_old_format(dossier: Dossier) -> Text {
  Dossier { title, recorded, gigabytes, reel, matters, answered, policy } = dossier
  json.encode(OldAnswers { title, recorded, gigabytes, reel, matters, answered, policy })
}

fn believed(date: Date?) -> Date? {
  if (try date).year < 1900 { none } else { date }
}

// What vetting has to make of one recording's answers, worked out with no shelf.
fn as_if_typed(take dossier: Dossier) -> Dossier? {
  dossier.recorded = believed(dossier.recorded)
  for index in 0..dossier.reel.stretches.size {
    dossier.reel.describe(index, footage => footage.event = believed(footage.event))
  }

  for _, edit matter in dossier.matters { matter.ended = believed(matter.ended) }
  if dossier.least_length() > dossier.reel.length() { none } else { dossier }
}

test "answers from before there was a shelf are its one recording, once they're vetted" (
  dossier: Dossier,
) {
  for text in [in_old_format(dossier), json.pretty(in_old_format(dossier))] {
    shelf = vetting.read(text)
    expect shelf?.dossier(0) == as_if_typed(dossier)
    if shelf is some(found) { expect found.recordings.size == 1 }
  }
}

test "the first day of 1900 is a date, and the day before isn't" {
  first = Dossier { reel: Reel(60), recorded: Date.of(1900, 1, 1) }
  expect vetting.read(in_old_format(first)) == Shelf.of(first)
  expect vetting.read(in_old_format(Dossier { ..first, recorded: Date.of(1899, 12, 31) }))
    == Shelf.of(Dossier { reel: Reel(60) })
}
