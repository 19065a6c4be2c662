// Where things go on the timeline. Positions are percentages of its width or height.
import time { Date }
import ./advice { Action, Advice }
import ./period { Until }
import ./schedule { Range }

// Dates stop at this height. The sky above it is for periods that have no end.
pub const top_of_dates = 86.0

// The calendar runs up the side, from the start of the first year to the start of the last.
pub data Years { first: Int, last: Int } where first < last

// Chooses years that take in the recording, the day of the advice and the end of every period,
// with a year to spare.
pub fn years_for(advice: Advice, recorded: Date?) -> Years {
  var days =
    advice.duties.filter_map(duty => if duty.reason.until() is :day(day) { day } else { none })
  days += [advice.today, recorded else advice.today]
  years = days.map(day => Int(day.year))
  first = years.min() else panic("today is one of them")
  last = years.max() else panic("today is one of them")
  Years { first, last: max(last + 2, first + 5) }
}

pub fn Years.height_of_year(self, year: F64) -> F64 {
  top_of_dates * (year - F64(@first)) / F64(@last - @first)
}

pub fn Years.height_of_day(self, day: Date) -> F64 {
  @height_of_year(F64(day.year) + F64(day.day_of_year() - 1) / 366.0)
}

pub fn Years.height(self, until: Until) -> F64 {
  if until is :day(last_day) { @height_of_day(last_day) } else { 100.0 }
}

// The years to label up the side.
pub fn Years.labeled(self) -> List<Int> {
  multiples(@first, @last, [1, 2, 5, 10, 20, 50, 100, 2000])
}

// The seconds to label on a recording of this length.
pub fn labeled_seconds(length: Int) -> List<Int> {
  multiples(0, length, [1, 5, 15, 30, 60, 120, 300, 600, 900, 1800, 3600, 7200, 18_000, 72_000])
}

const most_gaps = 6

// Counts by the smallest of these steps that doesn't crowd the labels.
fn multiples(from: Int, to: Int, steps: [Int]) -> List<Int> {
  step =
    steps.first_where(step => to - from <= step * most_gaps) else panic("the last step is enough")
  var found = List<Int>(), next = from.ceil_div(step) * step
  while next <= to {
    found.push(next)
    next += step
  }

  found
}

pub fn percent(seconds: Int, length: Int) -> F64 { 100.0 * F64(seconds) / F64(length) }

// However short a range is, it's drawn this wide. A kept one still shows on both sides of a hold.
pub table least_pixels(action: Action) -> Int {
  :hold   => 6
  :keep   => 14
  :delete => 2
}

// Widened ranges overlap, so holds are drawn over kept ranges, and those over deletable ones.
pub fn back_to_front(advice: Advice) -> List<Range> {
  [Action.delete, :keep, :hold].flat_map(
    action => advice.ranges.filter(range => advice.action(range) == action)
  )
}
