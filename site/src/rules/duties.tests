import ./footage { Subject }
import ./helpers { day }
import ./period { Until }
import ./reel { Reel }
import ./span { Span }

fn until_of(subject: Subject) -> Until {
  calendar = calendar_of(Dossier { reel: Reel(60), recorded: day("2010-01-01") }, day("2027-01-08"))
  footage_period(calendar, Footage { subject, event: day("2015-06-30") }).until
}

test "different subjects start different clocks from different events" {
  expect until_of(:milestone) == :day(day("2030-01-01"))
  expect until_of(:general) == :day(day("2013-01-01"))
  expect until_of(:filler) == :day(day("2011-01-01"))
  expect until_of(:drill) == :day(day("2020-06-30"))
  expect until_of(:interview) == :day(day("2022-06-30"))
  expect until_of(:incident) == :day(day("2025-06-30"))
  expect until_of(:unidentified) == :open_ended
}

test "every stretch, clip and open question is a duty" {
  var dossier = Dossier { reel: Reel(60), answered: [:project, :film] }
  dossier.reel.split(20)
  clips: List<Span> = [Span { from: 5, to: 10 }, Span { from: 15, to: 30 }]
  dossier.matters[1] = Matter { kind: :film, name: "Reel one", clips }
  duties = duties_of(dossier, Map(), calendar_of(dossier, day("2027-01-08")))
  expect duties.map(duty => "{duty.span.from}-{duty.span.to} {duty.reason.about()}") == [
    "0-20 Not identified",
    "20-60 Not identified",
    "5-10 Reel one",
    "15-30 Reel one",
    "0-60 disputes",
  ]
}
