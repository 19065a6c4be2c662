// Keep-until dates for the finished films that use the recording.
import time { Date }
import ./advice { Advice, advise }
import ./dossier { Dossier, Matter, concerns }
import ./duties { applies, calendar_of, lists, matter_period }
import ./elsewhere { Elsewhere }
import ./period { Period, Until }
import ./reason { Reason }
import ./schedule { Duty, latest }
import ./span { share_a_second }

// A film is kept by its footage on all its recordings. In a tie, this one gives the reason.
pub fn film_period(dossier: Dossier, advice: Advice, id: Int, film: Matter) -> Period {
  claim never panics

  here = film_period_here(dossier, advice, id, film)
  there = advice.elsewhere.get(id)?.period else return here
  if there.until.outlasts(here.until) { there } else { here }
}

// A film is a copy of its footage, so the reasons to keep that footage pass to it. Another film
// that happens to use the same seconds is no reason to keep this one.
pub fn film_period_here(dossier: Dossier, advice: Advice, id: Int, film: Matter) -> Period {
  spec own_period = matter_period(calendar_of(dossier, advice.today), film)

  claim never panics

  // The reason is the film's own, or is one on a second that the film uses.
  claim result == own_period
    or result.rule is not :film and any second: Int {
      concerns(dossier, id, film, second) and lists(advice.duties, :clock(result), second)
    }

  // No such reason lasts longer.
  claim not own_period.until.outlasts(result.until)
  claim every other: Reason {
    every second: Int {
      if concerns(dossier, id, film, second)
          and lists(advice.duties, other, second)
          and other.rule() is not :film {
        not other.until().outlasts(result.until)
      }
    }
  }

  spans = dossier.spans_of(id, film)
  own = Duty {
    span: spans[0],
    reason: :clock(matter_period(calendar_of(dossier, advice.today), film)),
  }

  inherited = advice.duties.filter(duty => {
    duty.reason.rule() is not :film and spans.any(span => span.overlaps(duty.span))
  })

  winner = latest([own] + inherited) else panic("a film has a duty of its own")
  spec shared = spans.first_where(span => span.overlaps(winner.span))
  prove if winner.reason != :clock(own_period) {
    shared is some(span)
      and concerns(dossier, id, film, max(span.from, winner.span.from))
      and lists(advice.duties, winner.reason, max(span.from, winner.span.from))
  }

  :clock(period) = winner.reason else panic("only a clock passes to a film")
  period
}

// The latest day on which a hold on the film's footage here is due to end.
pub fn release_day(dossier: Dossier, advice: Advice, id: Int, film: Matter) -> Date? {
  spans = dossier.spans_of(id, film)
  holds = advice.duties.filter(duty => {
    duty.reason.until() is :held and share_a_second([duty.span], spans)
  })

  holds.filter_map(hold => if hold.reason is :clock(period) { period.event } else { none }).max()
}

// The answers give this as a reason to keep the film: its own clock, or one on a second that it
// uses.
pub spec fn is_reason_for_film(period: Period, dossier: Dossier, today: Date, id: Int) -> Bool {
  calendar = calendar_of(dossier, today)
  film = dossier.matters.get(id) else return false
  period == matter_period(calendar, film)
    or period.rule is not :film and any second: Int {
      concerns(dossier, id, film, second) and applies(dossier, calendar, :clock(period), second)
    }
}

// Some such reason lasts just this long.
pub spec fn keeps_film(until: Until, dossier: Dossier, today: Date, id: Int) -> Bool {
  opaque
  any period: Period {
    is_reason_for_film(period, dossier, today, id) and period.until == until
  }
}

// None lasts longer.
pub spec fn is_longest_on_film(until: Until, dossier: Dossier, today: Date, id: Int) -> Bool {
  opaque
  every period: Period {
    if is_reason_for_film(period, dossier, today, id) { not period.until.outlasts(until) }
  }
}

// What other recordings keep of a film's source makes no difference to the film.
pub proof fn longest_reason_here(
  dossier: Dossier,
  elsewhere: Elsewhere,
  today: Date,
  id: Int,
  film: Matter,
) {
  require dossier.matters.get(id) == film

  spec until = film_period_here(dossier, advise(dossier, elsewhere, today), id, film).until
  claim keeps_film(until, dossier, today, id) and is_longest_on_film(until, dossier, today, id)

  prove is_reason_for_film(
    film_period_here(dossier, advise(dossier, elsewhere, today), id, film),
    dossier,
    today,
    id,
  )
}
