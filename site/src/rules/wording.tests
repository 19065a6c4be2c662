import ./helpers
import ./period { Calendar }
import ./policy { Policy }

fn reason_for(rule: Rule, event: Str, recorded: Str = "2016-05-12") -> Text {
  calendar = Calendar {
    policy: Policy {},
    recorded: Date.parse(recorded),
    today: helpers.day("2027-01-08"),
  }

  explanation(:clock(calendar.period(rule, "", Date.parse(event))))
}

test "a running clock names its years and its event" {
  expect reason_for(:filler, "2016-05-12") == "1 year after it was recorded on 12 May 2016."
  expect reason_for(:drill, "2020-02-29")
    == "5 years after the procedure was replaced on 29 Feb 2020."
  expect reason_for(:project, "2016-01-01")
    == "6 years after the recording on 12 May 2016, since the project closed before that."
}

test "a clock that hasn't started says what it's waiting for" {
  expect reason_for(:film, "") == "The film is still in use, so its clock hasn't started."
  expect reason_for(:film, "2030-01-01") == "Its clock isn't due to start until 1 Jan 2030."
  expect reason_for(:film, "2020-01-01", recorded: "")
    == "The recording has no date, so its clock hasn't started."
  expect reason_for(:dispute, "2030-01-01")
    == "The dispute is pending, so nothing that it touches may go."
}
