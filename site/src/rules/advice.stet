// The answer to the question: what to keep, what to hold and what may go.
import time { Date }
import ./dossier { Dossier }
import ./duties { calendar_of, duties_of, is_reason }
import ./elsewhere { Elsewhere }
import ./period { Until }
import ./reason { Reason }
import ./schedule { Duty, Range, schedule }

pub table Action | label: Str {
  keep           | "Keep"
  hold           | "Hold"
  delete         | "Delete"
}

pub fn action_for(until: Until, today: Date) -> Action {
  claim (result is :hold) == (until is :held)
  claim (result is :delete) == (until is :day(last_day) and last_day < today)

  if until is :held { :hold } else if until.has_expired(today) { :delete } else { :keep }
}

pub type Verdict = keep | trim | delete

pub data Advice { today: Date, elsewhere: Elsewhere, duties: List<Duty>, ranges: List<Range> }

// Each range begins where the one before it ends.
pub fn Advice.is_in_order(self) -> Bool {
  every index in 1..@ranges.size { @ranges[index - 1].span.to == @ranges[index].span.from }
}

pub fn advise(dossier: Dossier, elsewhere: Elsewhere, today: Date) -> Advice {
  spec calendar = calendar_of(dossier, today)
  spec length = dossier.reel.length()
  claim result.today == today and identical(result.elsewhere, elsewhere)
  claim result.duties == duties_of(dossier, elsewhere, calendar)

  // Every second of the recording is in exactly one range, and no range has any other.
  claim every second: Int {
    result.ranges.count(range => range.span.has(second)) == if 0 <= second < length { 1 } else { 0 }
  }

  claim every range in result.ranges { range.span.to <= length }
  claim result.is_in_order()
  claim result.seconds(:keep) + result.seconds(:hold) + result.seconds(:delete) == length

  // A range's reason applies to all of it, and no other reason on any of its seconds lasts longer.
  claim every range in result.ranges {
    every second in range.span.from..range.span.to {
      is_reason(dossier, elsewhere, calendar, range.reason, second) and every other: Reason {
        if is_reason(dossier, elsewhere, calendar, other, second) {
          not other.until().outlasts(range.reason.until())
        }
      }
    }
  }

  duties = duties_of(dossier, elsewhere, calendar_of(dossier, today))
  Advice { today, elsewhere, ranges: schedule(dossier.reel.length(), duties), duties }
}

pub fn Advice.action(self, range: Range) -> Action {
  claim (result is :delete) == (range.reason.until() is :day(last_day) and last_day < @today)

  action_for(range.reason.until(), @today)
}

pub fn Advice.seconds(self, action: Action) -> Int {
  @ranges.sum(range => if @action(range) == action { range.span.seconds() } else { 0 })
}

pub fn Advice.verdict(self) -> Verdict {
  claim (result is :keep) == @ranges.all(range => @action(range) is not :delete)
  claim (result is :delete)
    == (@ranges.size > 0 and @ranges.all(range => @action(range) is :delete))

  deletable = @ranges.count(range => @action(range) is :delete)
  if deletable == 0 { :keep } else if deletable < @ranges.size { :trim } else { :delete }
}

pub fn Advice.range_at(self, second: Int) -> Range {
  @ranges.first_where(range => range.span.has(second)) else panic("that's outside the recording")
}

// Every reason to keep this second, once each: the governing one, and then the latest first.
pub fn Advice.reasons_at(self, second: Int) -> List<Reason> {
  var reasons: List<Reason> = [@range_at(second).reason]
  for duty in @duties {
    if duty.span.has(second) and not reasons.has(duty.reason) { reasons.push(duty.reason) }
  }

  reasons.sort_with((one, other) => one.until().outlasts(other.until()))
  reasons
}

pub fn Advice.freed_gigabytes(self, gigabytes: Int) -> F64 {
  @space_for(@seconds(:delete), gigabytes)
}

// The space that these seconds take up, if every second takes as much as any other.
pub fn Advice.space_for(self, seconds: Int, gigabytes: Int) -> F64 {
  F64(gigabytes) * F64(seconds) / F64(@ranges.sum(range => range.span.seconds()))
}
