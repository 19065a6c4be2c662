import ./advice { action_for, advise }
import ./helpers { day }
import ./sample { sample_dossier }
import ./span { Span }

fn outline(dossier: Dossier) -> List<Text> {
  advice = advise(dossier, Map(), day("2027-01-08"))
  dossier.ids_of(:film).map(id => {
    period = film_period(dossier, advice, id, dossier.matters.get(id) else panic("it's listed"))
    "{action_for(period.until, advice.today).name}: {period.about}"
  })
}

test "a film takes on the holds and clocks of its footage, but not those of other films" {
  expect outline(sample_dossier())
    == ["keep: Welcome to Northfield", "hold: Slide injury claim", "delete: Terminal 2 works"]
}

test "a film that stops where a hold begins isn't held" {
  var dossier = sample_dossier()
  edit film = dossier.matters.get(6) else panic("it's in the sample")
  film.clips = [Span { from: 42 * 60, to: 48 * 60 }]
  expect outline(dossier)[1] == "keep: Ninety Seconds to Safety"
}
