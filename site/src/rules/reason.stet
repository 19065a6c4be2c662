// Why some footage has to be kept.
import time { Date }
import ./period { Period, Until, next_new_year }
import ./policy { Rule }

// The period of a dispute that's pending.
pub type Hold = Period where it.until is :held

// Most reasons are a clock. The other two keep a film's source, which is all the footage that it
// uses, while the film is on hold or another of its recordings has an incomplete list of disputes.
pub type Reason =
  | clock(Period)
  | held_source(film: Text, hold: Hold)
  | unsure_source(film: Text, recording: Text)

// A film's source has no end date, but isn't itself on hold.
pub fn Reason.until(self) -> Until {
  claim if self is :clock(period) { result == period.until } else { result is :open_ended }

  match self {
    :clock(period) => period.until
    :held_source(_, _) | :unsure_source(_, _) => :open_ended
  }
}

// A film's source comes under the rule for films, so it doesn't pass to another film.
pub fn Reason.rule(self) -> Rule {
  claim if self is :clock(period) { result == period.rule } else { result is :film }

  match self {
    :clock(period) => period.rule
    :held_source(_, _) | :unsure_source(_, _) => :film
  }
}

pub fn Reason.about(self) -> Str {
  match self {
    :clock(period) => period.about
    :held_source(film, _) | :unsure_source(film, _) => film
  }
}

// The day on which the clock behind it started or is due to, if that's known.
pub fn Reason.start(self) -> Date? {
  match self {
    :clock(period) => period.start
    :held_source(_, hold) => hold.start
    :unsure_source(_, _) => none
  }
}

// The day to look at it again, or none if it has expired.
pub fn Reason.review_day(self, today: Date) -> Date? {
  claim if result is some(day) { day > today }
  claim if today.year < 9999 and @until() is not :day(_) { result is not none }
  claim if self is :clock(period) { result == period.review_day(today) }
  claim if self is :held_source(_, hold) { result == hold.review_day(today) }
  claim if self is :unsure_source(_, _) { result == Date.of(today.year + 1, 1, 1) }

  match self {
    :clock(period) => period.review_day(today)
    :held_source(_, hold) => hold.review_day(today)
    :unsure_source(_, _) => next_new_year(today)
  }
}
