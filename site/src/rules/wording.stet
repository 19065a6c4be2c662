// Puts dates and reasons into words.
import time { Date }
import ./period { Period, Until }
import ./policy { Policy, Rule }
import ./reason { Reason }

// The month is spelled out, so that nobody can take it for the day.
pub fn day(date: Date) -> Text {
  "{date.day} {time.month_names[date.month - 1].first_bytes(3)} {date.year}"
}

pub fn keep_until(until: Until) -> Text {
  match until {
    :day(last_day) => day(last_day)
    :open_ended => "No end date"
    :held => "On hold"
  }
}

pub fn quoted(names: [Text]) -> Text { names.map(name => "“{name}”").join(", ") }

// Lists the periods that differ, each as in "Filler from 3 years to 1".
pub fn policy_changes(before: Policy, after: Policy) -> List<Text> {
  claim result.is_empty() == every rule: Rule { before.years(rule) == after.years(rule) }

  Rule.all.filter_map(rule => {
    (was, now) = (try before.years(rule), try after.years(rule))
    if was == now {
      none
    } else {
      "{rule.title} from {was.with_noun("year", "years")} to {now}"
    }
  })
}

// Names what a reason is about.
pub fn cause(reason: Reason) -> Text {
  about = reason.about()
  if reason.rule() is :unanswered { "Are there any other {about}?" } else { about }
}

pub fn explanation(reason: Reason) -> Text {
  match reason {
    :clock(period) => {
      origin = period.recording.map(name => " This comes from “{name}”.") else ""
      "{clock_sentence(period)}{origin}"
    }
    :held_source(film, hold) => {
      place = hold.recording.map(name => " on “{name}”") else ""
      source_sentence(film, "is on hold for “{hold.about}”{place}")
    }
    :unsure_source(film, name) =>
      source_sentence(film, "may be in a dispute on “{name}”, whose list of disputes is incomplete")
  }
}

fn source_sentence(film: Str, obstacle: Str) -> Text {
  "“{film}” {obstacle}, so all the footage that it uses is kept."
}

// Says how a period's clock stands.
fn clock_sentence(period: Period) -> Text {
  match period.until {
    :day(last_day) => running_sentence(period, last_day)
    :held => "The dispute is pending, so nothing that it touches may go."
    :open_ended => waiting_sentence(period)
  }
}

fn running_sentence(period: Period, last_day: Date) -> Text {
  start = period.start else panic("a clock that ends has started")
  years = (last_day.year - start.year).with_noun("year", "years")
  if period.event == start {
    "{years} after {happened(period.rule)} on {day(start)}."
  } else {
    "{years} after the recording on {day(start)}, since {happened(period.rule)} before that."
  }
}

fn waiting_sentence(period: Period) -> Text {
  if period.rule is :unanswered { return "Nothing may go until this is answered." }
  if period.start is some(due) { return "Its clock isn't due to start until {day(due)}." }

  obstacle = if period.event is none { awaited(period.rule) } else { undated }
  "{obstacle}, so its clock hasn't started."
}

const undated = "The recording has no date"

table happened(rule: Rule) -> Str {
  :drill     => "the procedure was replaced"
  :interview => "the release form ran out"
  :incident  => "the investigation closed"
  :project   => "the project closed"
  :dispute   => "the dispute was settled"
  :film      => "the film was withdrawn"
  else       => "it was recorded"
}

table awaited(rule: Rule) -> Str {
  :drill        => "The procedure is still current"
  :interview    => "The release form is still valid"
  :incident     => "The investigation is still open"
  :project      => "The project is still open"
  :film         => "The film is still in use"
  :unidentified => "Nobody has said what this shows"
  else          => undated
}
