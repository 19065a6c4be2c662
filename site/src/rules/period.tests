import ./helpers { day }

fn calendar(today: Str) -> Calendar {
  Calendar { policy: Policy {}, recorded: day("2016-05-12"), today: day(today) }
}

test "each rule counts its own years from its event" {
  now = calendar("2027-01-08")
  expect now.period(:drill, "", day("2020-03-01")).until == :day(day("2025-03-01"))
  expect now.period(:project, "", day("2020-03-01")).until == :day(day("2026-03-01"))
  expect now.period(:dispute, "", day("2020-03-01")).until == :day(day("2022-03-01"))
}

test "a clock that starts on a leap day ends on the last day of February" {
  expect calendar("2027-01-08").period(:drill, "", day("2020-02-29")).until
    == :day(day("2025-02-28"))
}

test "the last day is kept, and the next isn't" {
  until = Until.day(day("2025-03-01"))
  expect not until.has_expired(day("2025-03-01"))
  expect until.has_expired(day("2025-03-02"))
}

test "a planned event starts its clock only on the day" {
  expect calendar("2027-01-07").period(:project, "", day("2027-01-08")).until == :open_ended
  expect calendar("2027-01-07").period(:dispute, "", day("2027-01-08")).until == :held
  expect calendar("2027-01-08").period(:dispute, "", day("2027-01-08")).until
    == :day(day("2029-01-08"))
}

test "an event before the recording counts from the recording" {
  expect calendar("2027-01-08").period(:project, "", day("2001-01-01")).until
    == :day(day("2022-05-12"))
}

test "no clock starts while the day of the recording is unknown" {
  undated = Calendar { ..calendar("2027-01-08"), recorded: none }
  expect undated.period(:project, "", day("2001-01-01")).until == :open_ended
}

test "a period that would end past the calendar never does" {
  expect calendar("9999-12-31").period(:project, "", day("9998-01-01")).until == :open_ended
}

fn review(rule: Rule, event: Date?, today: Str) -> Date? {
  calendar(today).period(rule, "", event).review_day(day(today))
}

test "a running clock is reviewed on the first day that it allows deletion" {
  expect review(:project, day("2025-02-28"), "2027-01-08") == day("2031-03-01")
  expect review(:project, day("2018-09-30"), "2027-01-08") is none
}

test "a hold is reviewed each quarter, and an unstarted clock each year" {
  expect review(:dispute, none, "2027-03-31") == day("2027-04-01")
  expect review(:dispute, none, "2027-04-01") == day("2027-07-01")
  expect review(:dispute, none, "2027-11-30") == day("2028-01-01")
  expect review(:project, none, "2027-01-01") == day("2028-01-01")
}

test "a planned event brings the review forward, and never puts it back" {
  expect review(:project, day("2027-06-30"), "2027-01-08") == day("2027-06-30")
  expect review(:project, day("2040-06-30"), "2027-01-08") == day("2028-01-01")
}

test "a planned event brings the review forward, even while the recording has no date" {
  undated = Calendar { ..calendar("2027-01-08"), recorded: none }
  period = undated.period(each(Rule.project, :dispute), "", day("2027-02-01"))
  expect period.review_day(undated.today) == day("2027-02-01")
}
