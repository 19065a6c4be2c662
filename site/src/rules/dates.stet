// Which dates are believed, whether they're typed or come from a file.
import time { Date }

pub spec fn is_early(date: Date?) -> Bool { date is some(day) and day.year < 1900 }

// A slip such as 1021 for 2021 would expire anything, so it counts as no date.
pub fn plausible(date: Date?) -> Date? {
  claim result == if date is some(day) and day.year < 1900 { none } else { date }

  if date is some(day) and day.year >= 1900 { day } else { none }
}
