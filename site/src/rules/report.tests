import ./advice { advise }
import ./chart
import ./sample { sample_dossier }

test "a range that crosses an edge names both stretches, and one that ends there doesn't" {
  expect shown_in(sample_dossier(), Span { from: 0, to: 300 }) == "Bars and tone"
  expect shown_in(sample_dossier(), Span { from: 299, to: 301 })
    == "Bars and tone, Terminal 2 opening"
}

test "whatever a file holds can be reported and charted" (dossier: Dossier, today: Date) {
  advice = advise(dossier, Map(), today)
  lines = csv.rows(spreadsheet([Advised { number: 1, name: dossier.title, dossier, advice }]), ',')
  expect lines.size == 1 + advice.ranges.size + dossier.ids_of(:film).size

  years = chart.years_for(advice, dossier.recorded)
  expect years.labeled().size <= 7
  expect advice.duties.all(duty => 0.0 <= years.height(duty.reason.until()) <= 100.0)
}
