// Keeping periods: when a rule's clock starts, and when it runs out.
import time { Date }
import ./policy { Policy, Rule }

// The last day on which something has to be kept, if there is one yet. It's open-ended while a
// clock hasn't started, and for a film's source.
pub type Until = day(Date) | open_ended | held

// The latest date wins. Having no end date beats every date, and a hold beats everything.
pub fn Until.outlasts(self, other: Until) -> Bool {
  claim if self is :day(mine) and other is :day(theirs) { result == (mine > theirs) }
  claim if self is :day(_) and other is not :day(_) { not result }
  claim if self is :open_ended { result == (other is :day(_)) }
  claim if self is :held { result == (other is not :held) }

  @rank() > other.rank()
}

const after_every_day = 10_000_000

fn Until.rank(self) -> Int {
  match self {
    :day(day) => day.day_number()
    :open_ended => after_every_day
    :held => after_every_day + 1
  }
}

// The last day is itself kept, so a period expires the day after.
pub fn Until.has_expired(self, today: Date) -> Bool { self is :day(last_day) and last_day < today }

// One rule's clock, for one thing. `about` names that thing, and `start` is the day on which the
// clock started or is due to, if that's known. It's later than `event` if the recording is.
// `recording` names the recording that it comes from, if that's another one.
pub data Period {
  rule: Rule,
  about: Text,
  event: Date?,
  start: Date?,
  until: Until,
  recording: Text? = none,
}

// What all the clocks of one recording depend on.
pub data Calendar { policy: Policy, recorded: Date?, today: Date }

// Works out the period of a rule whose event falls on `event`, which is none if it hasn't happened.
pub fn Calendar.period(self, rule: Rule, about: Str, event: Date?) -> Period {
  spec has_happened = event is some(day) and day <= @today
  claim result.rule == rule and result.about == about and result.event == event
  claim result.recording is none
  claim result.start
    == if event is some(day) and @recorded is some(recorded) {
      some(max(day, recorded))
    } else {
      none
    }

  claim if not (@recorded is some(recorded) and recorded <= @today) { result.until is not :day(_) }
  claim if not has_happened { result.until is not :day(_) }
  claim (result.until is :held) == (rule is :dispute and not has_happened)
  claim if result.until is :day(last_day) {
    event is some(day)
      and @recorded is some(recorded)
      and @policy.years(rule) is some(years)
      and last_day == max(day, recorded).plus_months(12 * years)
  }

  claim if event is some(day)
      and @recorded is some(recorded)
      and @policy.years(rule) is some(years) {
    is_in_calendar =
      @today.year + years <= 9999 or max(day, recorded).plus_months(12 * years) is not none
    if day <= @today and recorded <= @today and is_in_calendar { result.until is :day(_) }
  }

  is_pending = not (event is some(day) and day <= @today)
  start = @start(event)
  until: Until = if rule is :dispute and is_pending {
    :held
  } else if @last_day(rule, start) is some(last_day) {
    :day(last_day)
  } else {
    :open_ended
  }

  Period { rule, about, event, start, until }
}

// No clock starts before the footage exists, even if its project closed before the shoot.
fn Calendar.start(self, event: Date?) -> Date? { max(try event, try @recorded) }

// An event that's only planned may yet be put off, so it doesn't start a clock until its day comes.
fn Calendar.last_day(self, rule: Rule, start: Date?) -> Date? {
  day = try start
  if day > @today { return none }
  day.plus_months(12 * try @policy.years(rule))
}

// The day to look at a period again, or none if it has expired. Holds come up each quarter, and
// clocks that haven't started each new year, unless their event is due sooner. Those days are fixed
// in the calendar, so that a review doesn't slip away each time that the page is opened.
pub fn Period.review_day(self, today: Date) -> Date? {
  claim if result is some(day) { day > today }
  claim if today.year < 9999 and @until is not :day(_) { result is not none }
  claim if @until is :day(last_day) and last_day.year < 9999 {
    (result is none) == @until.has_expired(today)
  }

  claim if @until is :day(last_day) and result is some(day) {
    day.day_number() == last_day.day_number() + 1
  }

  // Any other period is reviewed on the first day that's a regular one or its event's.
  claim if @until is not :day(_) and result is some(day) {
    @is_review_day(day) and every sooner: Date {
      if today < sooner < day { not @is_review_day(sooner) }
    }
  }

  if @until is :day(last_day) {
    return if last_day < today { none } else { last_day.plus_days(1) }
  }

  regular = try if @until is :held { next_quarter(today) } else { next_new_year(today) }
  planned = if @start is none { @event } else { @start }
  if planned is some(due) and due > today { min(due, regular) } else { regular }
}

spec fn Period.is_review_day(self, day: Date) -> Bool {
  is_regular = day.day == 1 and (day.month == 1 or @until is :held and day.month is 4 | 7 | 10)
  is_regular or @start == day or (@start is none and @event == day)
}

fn next_quarter(today: Date) -> Date? { today.with_day(1).plus_months(3 - (today.month - 1) % 3) }

pub fn next_new_year(today: Date) -> Date? { Date.of(today.year + 1, 1, 1) }
