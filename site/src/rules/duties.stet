// Applies the policy to a dossier, to find every reason to keep each part of the recording.
import time { Date }
import ./dossier { Dossier, Kind, Matter, concerns }
import ./elsewhere { Elsewhere, reasons_from }
import ./footage { Footage }
import ./period { Calendar, Period }
import ./reason { Reason }
import ./schedule { Duty, is_covered }
import ./span { Span, share_a_second }

pub fn calendar_of(dossier: Dossier, today: Date) -> Calendar {
  Calendar { policy: dossier.policy, recorded: dossier.recorded, today }
}

pub fn footage_period(calendar: Calendar, footage: Footage) -> Period {
  event = match footage.subject {
    :unidentified => none
    :milestone | :general | :filler => calendar.recorded
    :drill | :interview | :incident => footage.event
  }

  calendar.period(footage.subject.rule, footage.title(), event)
}

pub fn matter_period(calendar: Calendar, matter: Matter) -> Period {
  calendar.period(matter.kind.rule, matter.title(), matter.ended)
}

// Any second could turn out to be in a project, a dispute or a film that hasn't been listed yet.
pub fn question_period(calendar: Calendar, kind: Kind) -> Period {
  calendar.period(:unanswered, kind.plural, none)
}

// The dossier gives this reason to keep this second.
pub spec fn applies(dossier: Dossier, calendar: Calendar, reason: Reason, second: Int) -> Bool {
  comes_from_stretch(dossier, calendar, reason, second)
    or comes_from_matter(dossier, calendar, reason, second)
    or comes_from_held_film(dossier, calendar, reason, second)
    or comes_from_question(dossier, calendar, reason, second)
}

// Either the dossier or the rest of the shelf does.
pub spec fn is_reason(
  dossier: Dossier,
  elsewhere: Elsewhere,
  calendar: Calendar,
  reason: Reason,
  second: Int,
) -> Bool {
  applies(dossier, calendar, reason, second)
    or comes_from_elsewhere(dossier, elsewhere, reason, second)
}

pub spec fn lists(duties: [Duty], reason: Reason, second: Int) -> Bool {
  any duty in duties { duty.reason == reason and duty.span.has(second) }
}

// Lists every reason, and no other. The first listed wins a tie, so a film that keeps its source
// comes before the matters, which are reviewed less often, and open questions come last.
pub fn duties_of(dossier: Dossier, elsewhere: Elsewhere, calendar: Calendar) -> List<Duty> {
  claim every second in 0..dossier.reel.length() { is_covered(second, result) }
  claim every reason: Reason {
    every second: Int {
      lists(result, reason, second) == is_reason(dossier, elsewhere, calendar, reason, second)
    }
  }

  stretch_duties(dossier, calendar)
    + held_film_duties(dossier, calendar)
    + elsewhere_duties(dossier, elsewhere)
    + matter_duties(dossier, calendar)
    + question_duties(dossier, calendar)
}

spec fn comes_from_stretch(
  dossier: Dossier,
  calendar: Calendar,
  reason: Reason,
  second: Int,
) -> Bool {
  any index in 0..dossier.reel.stretches.size {
    dossier.reel.span(index).has(second)
      and reason == :clock(footage_period(calendar, dossier.reel.stretches[index].footage))
  }
}

fn stretch_duties(dossier: Dossier, calendar: Calendar) -> List<Duty> {
  claim every second in 0..dossier.reel.length() { is_covered(second, result) }
  claim every reason: Reason {
    every second: Int {
      lists(result, reason, second) == comes_from_stretch(dossier, calendar, reason, second)
    }
  }

  reel = dossier.reel
  List.filled_by(reel.stretches.size, index => Duty {
    span: reel.span(index),
    reason: :clock(footage_period(calendar, reel.stretches[index].footage)),
  })
}

spec fn comes_from_matter(
  dossier: Dossier,
  calendar: Calendar,
  reason: Reason,
  second: Int,
) -> Bool {
  any id, matter in dossier.matters {
    concerns(dossier, id, matter, second) and reason == :clock(matter_period(calendar, matter))
  }
}

fn matter_duties(dossier: Dossier, calendar: Calendar) -> List<Duty> {
  claim every reason: Reason {
    every second: Int {
      lists(result, reason, second) == comes_from_matter(dossier, calendar, reason, second)
    }
  }

  var duties = List<Duty>()
  for id, matter in dossier.matters {
    invariant every reason: Reason {
      every second: Int {
        lists(duties, reason, second) == any done, other in dossier.matters {
          not _rest.has(done)
            and concerns(dossier, done, other, second)
            and reason == :clock(matter_period(calendar, other))
        }
      }
    }

    duties += dossier.spans_of(id, matter)
      .map(span => Duty { span, reason: :clock(matter_period(calendar, matter)) })
  }

  duties
}

// The matter with this id is a pending dispute, which shares a second with the film.
pub spec fn holds(
  dossier: Dossier,
  calendar: Calendar,
  id: Int,
  film_id: Int,
  film: Matter,
) -> Bool {
  dossier.matters.get(id) is some(dispute)
    and matter_period(calendar, dispute).until is :held
    and any second: Int {
      concerns(dossier, id, dispute, second) and concerns(dossier, film_id, film, second)
    }
}

// Of several disputes that hold a film, the first is the one that its own row gives.
pub spec fn first_hold(dossier: Dossier, calendar: Calendar, id: Int, film: Matter) -> Int? {
  opaque

  claim if result is some(found) { holds(dossier, calendar, found, id, film) }
  claim every other: Int {
    if holds(dossier, calendar, other, id, film) { result is not none }
  }

  dossier.matters.keys().first_where(other => holds(dossier, calendar, other, id, film))
}

// The footage that a matter holds, which is none unless it's a pending dispute.
fn held_spans(dossier: Dossier, calendar: Calendar, id: Int) -> List<Span> {
  claim is_held_by(result, dossier, calendar, id)

  matter = dossier.matters.get(id) else return []
  if matter_period(calendar, matter).until is :held { dossier.spans_of(id, matter) } else { [] }
}

spec fn is_held_by(spans: [Span], dossier: Dossier, calendar: Calendar, id: Int) -> Bool {
  every second: Int {
    spans.any(span => span.has(second))
      == (dossier.matters.get(id) is some(dispute)
        and matter_period(calendar, dispute).until is :held
        and concerns(dossier, id, dispute, second))
  }
}

// `held` has the footage that each of the dossier's matters holds, in their order.
fn hold_on(
  dossier: Dossier,
  calendar: Calendar,
  held: [List<Span>],
  id: Int,
  film: Matter,
) -> Int? {
  spec ids = dossier.matters.keys()
  proved require held.size == ids.size
    and every index, spans in held { is_held_by(spans, dossier, calendar, ids[index]) }
  claim result == first_hold(dossier, calendar, id, film)

  used = dossier.spans_of(id, film)
  prove every index, spans in held {
    share_a_second(spans, used) == holds(dossier, calendar, ids[index], id, film)
  }

  index = try held.find_where(spans => share_a_second(spans, used))
  dossier.matters.keys()[index]
}

// The matter is a film on hold, and this is the reason to keep all the footage in it.
spec fn keeps_source(
  dossier: Dossier,
  calendar: Calendar,
  reason: Reason,
  id: Int,
  film: Matter,
) -> Bool {
  film.kind is :film
    and first_hold(dossier, calendar, id, film) is some(hold)
    and dossier.matters.get(hold) is some(dispute)
    and reason is :held_source(title, period)
    and title == film.title()
    and period == matter_period(calendar, dispute)
}

spec fn comes_from_held_film(
  dossier: Dossier,
  calendar: Calendar,
  reason: Reason,
  second: Int,
) -> Bool {
  any id, film in dossier.matters {
    concerns(dossier, id, film, second) and keeps_source(dossier, calendar, reason, id, film)
  }
}

fn held_film_duties(dossier: Dossier, calendar: Calendar) -> List<Duty> {
  claim every reason: Reason {
    every second: Int {
      lists(result, reason, second) == comes_from_held_film(dossier, calendar, reason, second)
    }
  }

  held = dossier.matters.keys().map(id => held_spans(dossier, calendar, id))
  var duties = List<Duty>()
  for id, film in dossier.matters {
    invariant every reason: Reason {
      every second: Int {
        lists(duties, reason, second) == any done, other in dossier.matters {
          not _rest.has(done)
            and concerns(dossier, done, other, second)
            and keeps_source(dossier, calendar, reason, done, other)
        }
      }
    }

    if film.kind is :film
        and hold_on(dossier, calendar, held, id, film) is some(hold)
        and dossier.matters.get(hold) is some(dispute) {
      source = Reason.held_source(film.title(), matter_period(calendar, dispute))
      duties += duties_over(dossier, id, film, [source])
    }
  }

  duties
}

pub spec fn comes_from_elsewhere(
  dossier: Dossier,
  elsewhere: Elsewhere,
  reason: Reason,
  second: Int,
) -> Bool {
  any id, film in dossier.matters {
    concerns(dossier, id, film, second) and reasons_from(elsewhere, id, film).has(reason)
  }
}

fn elsewhere_duties(dossier: Dossier, elsewhere: Elsewhere) -> List<Duty> {
  claim every reason: Reason {
    every second: Int {
      lists(result, reason, second) == comes_from_elsewhere(dossier, elsewhere, reason, second)
    }
  }

  var duties = List<Duty>()
  for id, film in dossier.matters {
    invariant every reason: Reason {
      every second: Int {
        lists(duties, reason, second) == any done, other in dossier.matters {
          not _rest.has(done)
            and concerns(dossier, done, other, second)
            and reasons_from(elsewhere, done, other).has(reason)
        }
      }
    }

    duties += duties_over(dossier, id, film, reasons_from(elsewhere, id, film))
  }

  // A hold is reviewed sooner than an incomplete list is.
  duties.filter(duty => duty.reason is :held_source(_, _))
    + duties.filter(duty => duty.reason is not :held_source(_, _))
}

// Each of these reasons keeps all the footage that the film uses.
fn duties_over(dossier: Dossier, id: Int, film: Matter, reasons: [Reason]) -> List<Duty> {
  claim every reason: Reason {
    every second: Int {
      lists(result, reason, second) == (reasons.has(reason) and concerns(dossier, id, film, second))
    }
  }

  reasons.flat_map(reason => dossier.spans_of(id, film).map(span => Duty { span, reason }))
}

spec fn comes_from_question(
  dossier: Dossier,
  calendar: Calendar,
  reason: Reason,
  second: Int,
) -> Bool {
  any kind in dossier.open_questions() {
    dossier.whole().has(second) and reason == :clock(question_period(calendar, kind))
  }
}

fn question_duties(dossier: Dossier, calendar: Calendar) -> List<Duty> {
  claim every reason: Reason {
    every second: Int {
      lists(result, reason, second) == comes_from_question(dossier, calendar, reason, second)
    }
  }

  dossier.open_questions()
    .map(kind => Duty { span: dossier.whole(), reason: :clock(question_period(calendar, kind)) })
}
