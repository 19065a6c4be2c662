import ./advice { advise }
import ./helpers { day }
import ./sample { sample_dossier }

test "the sample's calendar runs from its recording to past its last period" {
  years = years_for(advise(sample_dossier(), Map(), day("2027-01-08")), day("2016-05-12"))
  expect years == Years { first: 2016, last: 2038 }
  expect years.labeled() == [2020, 2025, 2030, 2035]
}

test "a date's height is in proportion, and below any period that has no end" {
  years = Years { first: 2020, last: 2030 }
  expect years.height(:day(day("2025-01-01"))) == 43.0
  expect years.height(:day(day("2029-12-31"))) < top_of_dates
  expect years.height(:held) == 100.0 and years.height(:open_ended) == 100.0
}

test "there are a few labels at any size" {
  expect labeled_seconds(5400) == [0, 900, 1800, 2700, 3600, 4500, 5400]
  expect labeled_seconds(1) == [0, 1]
  expect labeled_seconds(359_999).size == 5
  expect Years { first: 0, last: 10_000 }.labeled().size == 6
}
