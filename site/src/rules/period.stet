// Keeping periods: when a rule's clock starts, and when it runs out.
import time { Date }
import ./policy { Policy, Rule }

// The last day on which something has to be kept, or the reason that there's no such day yet.
pub type Until = day(Date) | not_started | held

// The latest date wins. A clock that hasn't started beats every date, and a hold beats everything.
pub fn Until.outlasts(self, other: Until) -> Bool {
  claim if self is :day(mine) and other is :day(theirs) { result == (mine > theirs) }
  claim if self is :day(_) and other is not :day(_) { not result }
  claim if self is :not_started { result == (other is :day(_)) }
  claim if self is :held { result == (other is not :held) }

  @rank() > other.rank()
}

const after_every_day = 10_000_000

fn Until.rank(self) -> Int {
  match self {
    :day(day) => day.day_number()
    :not_started => after_every_day
    :held => after_every_day + 1
  }
}

// The last day is itself kept, so a period expires the day after.
pub fn Until.has_expired(self, today: Date) -> Bool { self is :day(last_day) and last_day < today }

// One rule, applied to one thing. `about` names that thing, and `start` is the day on which the
// clock started or is due to, if that's known. It's later than `event` if the recording is.
// If it keeps a held film's source, `held_by` names the dispute, and the two dates are the
// dispute's. `awaits_disputes` says that it keeps a film's source until a list of disputes is
// complete. `recording` names the recording that it comes from, if that's another one.
pub data Period {
  rule: Rule,
  about: Text,
  event: Date?,
  start: Date?,
  until: Until,
  held_by: Text? = none,
  awaits_disputes: Bool = false,
  recording: Text? = none,
}

pub fn Period.is_for_source(self) -> Bool { @held_by is not none or @awaits_disputes }

// The period that keeps a film's source while this hold is on the film. It isn't a hold itself, and
// like the film's own period, it doesn't pass to another film.
pub fn Period.for_source_of(self, film: Str) -> Period {
  claim result.rule is :film and result.until is :not_started
  claim result.about == film and result.held_by == @about and result.recording == @recording
  claim every today: Date {
    if @until is :held { result.review_day(today) == @review_day(today) }
  }

  Period { ..self, rule: :film, about: film, until: :not_started, held_by: @about }
}

// The period that keeps a film's source while that recording's list of disputes is incomplete.
pub fn Period.for_unsure_source(film: Str, recording: Str) -> Period {
  claim result.about == film and result.recording == recording
  claim every today: Date { result.review_day(today) == Date.of(today.year + 1, 1, 1) }

  Period {
    rule: :film,
    about: film,
    event: none,
    start: none,
    until: :not_started,
    awaits_disputes: true,
    recording,
  }
}

// What all the clocks of one recording depend on.
pub data Calendar { policy: Policy, recorded: Date?, today: Date }

// Works out the period of a rule whose event falls on `event`, which is none if it hasn't happened.
pub fn Calendar.period(self, rule: Rule, about: Str, event: Date?) -> Period {
  spec has_happened = event is some(day) and day <= @today
  claim result.rule == rule and result.about == about and result.event == event
  claim not result.is_for_source() and result.recording is none
  claim result.start
    == if event is some(day) and @recorded is some(recorded) {
      some(max(day, recorded))
    } else {
      none
    }

  claim if not (@recorded is some(recorded) and recorded <= @today) { result.until is not :day(_) }
  claim if not has_happened { result.until is not :day(_) }
  claim (result.until is :held) == (rule is :dispute and not has_happened)
  claim if result.until is :day(last_day) {
    event is some(day)
      and @recorded is some(recorded)
      and @policy.years(rule) is some(years)
      and last_day == max(day, recorded).plus_months(12 * years)
  }

  claim if event is some(day)
      and @recorded is some(recorded)
      and @policy.years(rule) is some(years) {
    is_in_calendar =
      @today.year + years <= 9999 or max(day, recorded).plus_months(12 * years) is not none
    if day <= @today and recorded <= @today and is_in_calendar { result.until is :day(_) }
  }

  is_pending = not (event is some(day) and day <= @today)
  start = @start(event)
  until: Until = if rule is :dispute and is_pending {
    :held
  } else if @last_day(rule, start) is some(last_day) {
    :day(last_day)
  } else {
    :not_started
  }

  Period { rule, about, event, start, until }
}

// No clock starts before the footage exists, even if its project closed before the shoot.
fn Calendar.start(self, event: Date?) -> Date? { max(try event, try @recorded) }

// An event that's only planned may yet be put off, so it doesn't start a clock until its day comes.
fn Calendar.last_day(self, rule: Rule, start: Date?) -> Date? {
  day = try start
  if day > @today { return none }
  day.plus_months(12 * try @policy.years(rule))
}

// The day to look at a period again, or none if it has expired. Holds and the sources of held films
// come up each quarter, and clocks that haven't started each new year, unless their event is due
// sooner. Those days are fixed in the calendar, so that a review doesn't slip away each time that
// the page is opened.
pub fn Period.review_day(self, today: Date) -> Date? {
  claim if result is some(day) { day > today }
  claim if today.year < 9999 and @until is not :day(_) { result is not none }
  claim if @until is :day(last_day) and last_day.year < 9999 {
    (result is none) == @until.has_expired(today)
  }

  claim if @until is :day(last_day) and result is some(day) {
    day.day_number() == last_day.day_number() + 1
  }

  // Any other period is reviewed on the first day that's a regular one or its event's.
  claim if @until is not :day(_) and result is some(day) {
    @is_review_day(day) and every sooner: Date {
      if today < sooner < day { not @is_review_day(sooner) }
    }
  }

  if @until is :day(last_day) {
    return if last_day < today { none } else { last_day.plus_days(1) }
  }

  is_quarterly = @until is :held or @held_by is not none
  regular = try if is_quarterly { next_quarter(today) } else { Date.of(today.year + 1, 1, 1) }
  planned = if @start is none { @event } else { @start }
  if planned is some(due) and due > today { min(due, regular) } else { regular }
}

spec fn Period.is_review_day(self, day: Date) -> Bool {
  follows_a_hold = @until is :held or @held_by is not none
  is_regular = day.day == 1 and (day.month == 1 or follows_a_hold and day.month is 4 | 7 | 10)
  is_regular or @start == day or (@start is none and @event == day)
}

fn next_quarter(today: Date) -> Date? { today.with_day(1).plus_months(3 - (today.month - 1) % 3) }
