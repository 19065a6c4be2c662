// Applies the policy to a dossier, to find every reason to keep each part of the recording.
import time { Date }
import ./dossier { Dossier, Kind, Matter, concerns }
import ./elsewhere { Elsewhere, source_periods }
import ./footage { Footage }
import ./period { Calendar, Period }
import ./schedule { Duty, is_covered }
import ./span { Span, share_a_second }

pub fn calendar_of(dossier: Dossier, today: Date) -> Calendar {
  Calendar { policy: dossier.policy, recorded: dossier.recorded, today }
}

pub fn footage_period(calendar: Calendar, footage: Footage) -> Period {
  event = match footage.subject {
    :unidentified => none
    :milestone | :general | :filler => calendar.recorded
    :drill | :interview | :incident => footage.event
  }

  calendar.period(footage.subject.rule, footage.title(), event)
}

pub fn matter_period(calendar: Calendar, matter: Matter) -> Period {
  calendar.period(matter.kind.rule, matter.title(), matter.ended)
}

// What keeps a film's footage while this dispute holds the film.
pub fn source_period(calendar: Calendar, film: Matter, dispute: Matter) -> Period {
  spec hold = matter_period(calendar, dispute)
  claim result.about == film.title() and result.held_by == dispute.title()
  claim if hold.until is :held {
    result.review_day(calendar.today) == hold.review_day(calendar.today)
  }

  matter_period(calendar, dispute).for_source_of(film.title())
}

// Any second could turn out to be in a project, a dispute or a film that hasn't been listed yet.
pub fn question_period(calendar: Calendar, kind: Kind) -> Period {
  calendar.period(:unanswered, kind.plural, none)
}

// The dossier gives this period as a reason to keep this second.
pub spec fn applies(dossier: Dossier, calendar: Calendar, period: Period, second: Int) -> Bool {
  comes_from_stretch(dossier, calendar, period, second)
    or comes_from_matter(dossier, calendar, period, second)
    or comes_from_held_film(dossier, calendar, period, second)
    or comes_from_question(dossier, calendar, period, second)
}

// Either the dossier or the rest of the shelf does.
pub spec fn is_reason(
  dossier: Dossier,
  elsewhere: Elsewhere,
  calendar: Calendar,
  period: Period,
  second: Int,
) -> Bool {
  applies(dossier, calendar, period, second)
    or comes_from_elsewhere(dossier, elsewhere, period, second)
}

pub spec fn lists(duties: [Duty], period: Period, second: Int) -> Bool {
  any duty in duties { duty.period == period and duty.span.has(second) }
}

// Lists every reason, and no other. The first listed wins a tie, so a film that keeps its source
// comes before the matters, which are reviewed less often, and open questions come last.
pub fn duties_of(dossier: Dossier, elsewhere: Elsewhere, calendar: Calendar) -> List<Duty> {
  claim every second in 0..dossier.reel.length() { is_covered(second, result) }
  claim every period: Period {
    every second: Int {
      lists(result, period, second) == is_reason(dossier, elsewhere, calendar, period, second)
    }
  }

  stretch_duties(dossier, calendar)
    + source_duties(dossier, calendar)
    + elsewhere_duties(dossier, elsewhere)
    + matter_duties(dossier, calendar)
    + question_duties(dossier, calendar)
}

spec fn comes_from_stretch(
  dossier: Dossier,
  calendar: Calendar,
  period: Period,
  second: Int,
) -> Bool {
  any index in 0..dossier.reel.stretches.size {
    dossier.reel.span(index).has(second)
      and period == footage_period(calendar, dossier.reel.stretches[index].footage)
  }
}

fn stretch_duties(dossier: Dossier, calendar: Calendar) -> List<Duty> {
  claim every second in 0..dossier.reel.length() { is_covered(second, result) }
  claim every period: Period {
    every second: Int {
      lists(result, period, second) == comes_from_stretch(dossier, calendar, period, second)
    }
  }

  reel = dossier.reel
  List.filled_by(reel.stretches.size, index => Duty {
    span: reel.span(index),
    period: footage_period(calendar, reel.stretches[index].footage),
  })
}

spec fn comes_from_matter(
  dossier: Dossier,
  calendar: Calendar,
  period: Period,
  second: Int,
) -> Bool {
  any id, matter in dossier.matters {
    concerns(dossier, id, matter, second) and period == matter_period(calendar, matter)
  }
}

fn matter_duties(dossier: Dossier, calendar: Calendar) -> List<Duty> {
  claim every period: Period {
    every second: Int {
      lists(result, period, second) == comes_from_matter(dossier, calendar, period, second)
    }
  }

  var duties = List<Duty>()
  for id, matter in dossier.matters {
    invariant every period: Period {
      every second: Int {
        lists(duties, period, second) == any done, other in dossier.matters {
          not _rest.has(done)
            and concerns(dossier, done, other, second)
            and period == matter_period(calendar, other)
        }
      }
    }

    duties += dossier.spans_of(id, matter)
      .map(span => Duty { span, period: matter_period(calendar, matter) })
  }

  duties
}

// The matter with this id is a pending dispute, which shares a second with the film.
pub spec fn holds(
  dossier: Dossier,
  calendar: Calendar,
  id: Int,
  film_id: Int,
  film: Matter,
) -> Bool {
  dossier.matters.get(id) is some(dispute)
    and matter_period(calendar, dispute).until is :held
    and any second: Int {
      concerns(dossier, id, dispute, second) and concerns(dossier, film_id, film, second)
    }
}

// Of several disputes that hold a film, the first is the one that its own row gives.
pub spec fn first_hold(dossier: Dossier, calendar: Calendar, id: Int, film: Matter) -> Int? {
  opaque

  claim if result is some(found) { holds(dossier, calendar, found, id, film) }
  claim every other: Int {
    if holds(dossier, calendar, other, id, film) { result is not none }
  }

  dossier.matters.keys().first_where(other => holds(dossier, calendar, other, id, film))
}

// The footage that a matter holds, which is none unless it's a pending dispute.
fn held_spans(dossier: Dossier, calendar: Calendar, id: Int) -> List<Span> {
  claim is_held_by(result, dossier, calendar, id)

  matter = dossier.matters.get(id) else return []
  if matter_period(calendar, matter).until is :held { dossier.spans_of(id, matter) } else { [] }
}

spec fn is_held_by(spans: [Span], dossier: Dossier, calendar: Calendar, id: Int) -> Bool {
  every second: Int {
    spans.any(span => span.has(second))
      == (dossier.matters.get(id) is some(dispute)
        and matter_period(calendar, dispute).until is :held
        and concerns(dossier, id, dispute, second))
  }
}

// `held` has the footage that each of the dossier's matters holds, in their order.
fn hold_on(
  dossier: Dossier,
  calendar: Calendar,
  held: [List<Span>],
  id: Int,
  film: Matter,
) -> Int? {
  spec ids = dossier.matters.keys()
  proved require held.size == ids.size
    and every index, spans in held { is_held_by(spans, dossier, calendar, ids[index]) }
  claim result == first_hold(dossier, calendar, id, film)

  used = dossier.spans_of(id, film)
  prove every index, spans in held {
    share_a_second(spans, used) == holds(dossier, calendar, ids[index], id, film)
  }

  index = try held.find_where(spans => share_a_second(spans, used))
  dossier.matters.keys()[index]
}

// The matter is a film on hold, and this is the period that keeps all the footage in it.
spec fn keeps_source(
  dossier: Dossier,
  calendar: Calendar,
  period: Period,
  id: Int,
  film: Matter,
) -> Bool {
  film.kind is :film
    and first_hold(dossier, calendar, id, film) is some(hold)
    and dossier.matters.get(hold) is some(dispute)
    and period == source_period(calendar, film, dispute)
}

spec fn comes_from_held_film(
  dossier: Dossier,
  calendar: Calendar,
  period: Period,
  second: Int,
) -> Bool {
  any id, film in dossier.matters {
    concerns(dossier, id, film, second) and keeps_source(dossier, calendar, period, id, film)
  }
}

fn source_duties(dossier: Dossier, calendar: Calendar) -> List<Duty> {
  claim every period: Period {
    every second: Int {
      lists(result, period, second) == comes_from_held_film(dossier, calendar, period, second)
    }
  }

  held = dossier.matters.keys().map(id => held_spans(dossier, calendar, id))
  var duties = List<Duty>()
  for id, film in dossier.matters {
    invariant every period: Period {
      every second: Int {
        lists(duties, period, second) == any done, other in dossier.matters {
          not _rest.has(done)
            and concerns(dossier, done, other, second)
            and keeps_source(dossier, calendar, period, done, other)
        }
      }
    }

    if film.kind is :film
        and hold_on(dossier, calendar, held, id, film) is some(hold)
        and dossier.matters.get(hold) is some(dispute) {
      duties += dossier.spans_of(id, film)
        .map(span => Duty { span, period: source_period(calendar, film, dispute) })
    }
  }

  duties
}

pub spec fn comes_from_elsewhere(
  dossier: Dossier,
  elsewhere: Elsewhere,
  period: Period,
  second: Int,
) -> Bool {
  any id, film in dossier.matters {
    concerns(dossier, id, film, second) and source_periods(elsewhere, id, film).has(period)
  }
}

fn elsewhere_duties(dossier: Dossier, elsewhere: Elsewhere) -> List<Duty> {
  claim every period: Period {
    every second: Int {
      lists(result, period, second) == comes_from_elsewhere(dossier, elsewhere, period, second)
    }
  }

  var duties = List<Duty>()
  for id, film in dossier.matters {
    invariant every period: Period {
      every second: Int {
        lists(duties, period, second) == any done, other in dossier.matters {
          not _rest.has(done)
            and concerns(dossier, done, other, second)
            and source_periods(elsewhere, done, other).has(period)
        }
      }
    }

    duties += film_duties(dossier, id, film, source_periods(elsewhere, id, film))
  }

  // A hold is reviewed sooner than an incomplete list is.
  duties.filter(duty => not duty.period.awaits_disputes)
    + duties.filter(duty => duty.period.awaits_disputes)
}

fn film_duties(dossier: Dossier, id: Int, film: Matter, periods: [Period]) -> List<Duty> {
  claim every period: Period {
    every second: Int {
      lists(result, period, second) == (periods.has(period) and concerns(dossier, id, film, second))
    }
  }

  periods.flat_map(period => dossier.spans_of(id, film).map(span => Duty { span, period }))
}

spec fn comes_from_question(
  dossier: Dossier,
  calendar: Calendar,
  period: Period,
  second: Int,
) -> Bool {
  any kind in dossier.open_questions() {
    dossier.whole().has(second) and period == question_period(calendar, kind)
  }
}

fn question_duties(dossier: Dossier, calendar: Calendar) -> List<Duty> {
  claim every period: Period {
    every second: Int {
      lists(result, period, second) == comes_from_question(dossier, calendar, period, second)
    }
  }

  dossier.open_questions()
    .map(kind => Duty { span: dossier.whole(), period: question_period(calendar, kind) })
}
