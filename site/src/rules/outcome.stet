// What the advice on each second has to be, worked out from the answers alone. These definitions
// are written from README.md, apart from the code, so that a slip in one doesn't change the other.
import time { Date }
import ./advice { Action, action_for, advise }
import ./dossier { Dossier, Kind, Matter, clips_fit, concerns }
import ./duties {
  applies, calendar_of, comes_from_elsewhere, first_hold, footage_period, holds, matter_period,
  question_period,
}
import ./elsewhere { Elsewhere, keeps_source_from, reasons_from }
import ./films { film_period }
import ./footage { Footage }
import ./period { Until }
import ./policy { Rule }
import ./reason { Reason }

// The rule's years have passed since both the event and the recording.
spec fn has_run_out(dossier: Dossier, today: Date, rule: Rule, event: Date?) -> Bool {
  event is some(day)
    and dossier.recorded is some(recorded)
    and max(day, recorded) <= today
    and dossier.policy.years(rule) is some(years)
    and max(day, recorded).plus_months(12 * years) is some(last_day)
    and last_day < today
}

pub spec fn footage_has_run_out(dossier: Dossier, today: Date, footage: Footage) -> Bool {
  match footage.subject {
    :milestone => has_run_out(dossier, today, :milestone, dossier.recorded)
    :general => has_run_out(dossier, today, :general, dossier.recorded)
    :filler => has_run_out(dossier, today, :filler, dossier.recorded)
    :drill => has_run_out(dossier, today, :drill, footage.event)
    :interview => has_run_out(dossier, today, :interview, footage.event)
    :incident => has_run_out(dossier, today, :incident, footage.event)
    :unidentified => false
  }
}

pub spec fn matter_has_run_out(dossier: Dossier, today: Date, matter: Matter) -> Bool {
  match matter.kind {
    :project => has_run_out(dossier, today, :project, matter.ended)
    :dispute => has_run_out(dossier, today, :dispute, matter.ended)
    :film => has_run_out(dossier, today, :film, matter.ended)
  }
}

pub spec fn is_pending_dispute(matter: Matter, today: Date) -> Bool {
  matter.kind is :dispute and not (matter.ended is some(day) and day <= today)
}

pub spec fn is_held(dossier: Dossier, today: Date, second: Int) -> Bool {
  any id, matter in dossier.matters {
    is_pending_dispute(matter, today) and concerns(dossier, id, matter, second)
  }
}

pub spec fn is_held_film(dossier: Dossier, today: Date, id: Int, film: Matter) -> Bool {
  opaque
  film.kind is :film and any second: Int {
    concerns(dossier, id, film, second) and is_held(dossier, today, second)
  }
}

// Nothing keeps this second, unless a film does.
pub spec fn is_free_but_for_films(dossier: Dossier, today: Date, second: Int) -> Bool {
  reel = dossier.reel
  is_answered = every kind: Kind { dossier.answered.has(kind) }
  is_old = every index in 0..reel.stretches.size {
    if reel.span(index).has(second) {
      footage_has_run_out(dossier, today, reel.stretches[index].footage)
    }
  }

  is_answered and is_old and every id, matter in dossier.matters {
    if matter.kind is not :film and concerns(dossier, id, matter, second) {
      matter_has_run_out(dossier, today, matter)
    }
  }
}

pub spec fn may_go(dossier: Dossier, today: Date, second: Int) -> Bool {
  is_free_but_for_films(dossier, today, second) and every id, matter in dossier.matters {
    if matter.kind is :film and concerns(dossier, id, matter, second) {
      matter_has_run_out(dossier, today, matter) and not is_held_film(dossier, today, id, matter)
    }
  }
}

// A film that uses this second is held on another recording, or may yet turn out to be.
pub spec fn is_kept_from_elsewhere(dossier: Dossier, elsewhere: Elsewhere, second: Int) -> Bool {
  any id, film in dossier.matters {
    concerns(dossier, id, film, second) and keeps_source_from(elsewhere, id)
  }
}

// The action says to hold exactly if the second is held, and to delete exactly if it may go and no
// other recording keeps it.
pub spec fn suits(
  action: Action,
  dossier: Dossier,
  elsewhere: Elsewhere,
  today: Date,
  second: Int,
) -> Bool {
  (action is :hold) == is_held(dossier, today, second)
    and (action is :delete)
      == (may_go(dossier, today, second) and not is_kept_from_elsewhere(dossier, elsewhere, second))
}

// A film is held exactly if one of its seconds is. It may go exactly if its own clock has run out,
// and nothing but a film keeps any of its seconds, here or on its other recordings.
pub spec fn suits_film(
  action: Action,
  dossier: Dossier,
  elsewhere: Elsewhere,
  today: Date,
  id: Int,
  film: Matter,
) -> Bool {
  has_held_second = any second in 0..dossier.reel.length() {
    concerns(dossier, id, film, second) and is_held(dossier, today, second)
  }

  is_free = every second in 0..dossier.reel.length() {
    if concerns(dossier, id, film, second) { is_free_but_for_films(dossier, today, second) }
  }

  there = elsewhere.get(id)?.period.until
  is_free_there = if there is some(until) { until.has_expired(today) }
  (action is :hold) == (has_held_second or there == Until.held)
    and (action is :delete)
      == (is_free and is_free_there and matter_has_run_out(dossier, today, film))
}

pub proof fn ranges_get_their_due(dossier: Dossier, elsewhere: Elsewhere, today: Date) {
  spec advice = advise(dossier, elsewhere, today)
  claim every range in advice.ranges {
    every second in range.span.from..range.span.to {
      suits(advice.action(range), dossier, elsewhere, today, second)
    }
  }

  prove every range in advice.ranges {
    every second in range.span.from..range.span.to {
      suits(advice.action(range), dossier, elsewhere, today, second)
    }
  } by {
    if applies(dossier, calendar_of(dossier, today), range.reason, second) {
      reason_has_a_cause(dossier, today, range.reason, second)
    }

    prove every id, film in dossier.matters {
      if concerns(dossier, id, film, second) and keeps_source_from(elsewhere, id) {
        range.reason.until() is not :day(_)
      }
    } by {
      if concerns(dossier, id, film, second) and keeps_source_from(elsewhere, id) {
        source_is_kept_from_elsewhere(dossier, elsewhere, today, id, film, second)
      }
    }

    latest_misses_nothing(dossier, today, range.reason.until(), second, true)
  }
}

// A range with any of a held film's footage in it has no keep-until date, however far off.
pub proof fn sources_get_no_end_date(
  dossier: Dossier,
  elsewhere: Elsewhere,
  today: Date,
  id: Int,
  film: Matter,
  second: Int,
) {
  require dossier.matters.get(id) == film and is_held_film(dossier, today, id, film)
  require concerns(dossier, id, film, second)

  claim every range in advise(dossier, elsewhere, today).ranges {
    if range.span.has(second) { range.reason.until() is not :day(_) }
  }

  held_film_keeps_its_source(dossier, today, id, film, second)
}

pub proof fn films_get_their_due(
  dossier: Dossier,
  elsewhere: Elsewhere,
  today: Date,
  id: Int,
  film: Matter,
) {
  require dossier.matters.get(id) == film and film.kind is :film and clips_fit(dossier)

  spec period = film_period(dossier, advise(dossier, elsewhere, today), id, film)
  claim suits_film(action_for(period.until, today), dossier, elsewhere, today, id, film)

  prove every second in 0..dossier.reel.length() {
    if concerns(dossier, id, film, second) {
      (if is_held(dossier, today, second) { period.until is :held })
        and if period.until.has_expired(today) { is_free_but_for_films(dossier, today, second) }
    }
  } by {
    latest_misses_nothing(dossier, today, period.until, second, false)
  }

  prove every second: Int {
    if concerns(dossier, id, film, second)
        and applies(dossier, calendar_of(dossier, today), :clock(period), second) {
      dossier.whole().has(second)
        and (if period.until is :held { is_held(dossier, today, second) })
        and if is_free_but_for_films(dossier, today, second) and period.rule is not :film {
          period.until.has_expired(today)
        }
    }
  } by {
    reason_has_a_cause(dossier, today, :clock(period), second)
  }
}

// A range has no keep-until date if it has footage whose film another recording keeps.
pub proof fn source_is_kept_from_elsewhere(
  dossier: Dossier,
  elsewhere: Elsewhere,
  today: Date,
  id: Int,
  film: Matter,
  second: Int,
) {
  require dossier.matters.get(id) == film and concerns(dossier, id, film, second)
  require keeps_source_from(elsewhere, id)
  claim every range in advise(dossier, elsewhere, today).ranges {
    if range.span.has(second) { range.reason.until() is not :day(_) }
  }

  prove comes_from_elsewhere(dossier, elsewhere, reasons_from(elsewhere, id, film)[0], second)
}

proof fn reason_has_a_cause(dossier: Dossier, today: Date, reason: Reason, second: Int) {
  require applies(dossier, calendar_of(dossier, today), reason, second)
  claim if reason.until() is :held { is_held(dossier, today, second) }
  claim if may_go(dossier, today, second) { reason.until().has_expired(today) }
  claim if is_free_but_for_films(dossier, today, second) and reason.rule() is not :film {
    reason.until().has_expired(today)
  }

  prove every id, film in dossier.matters {
    if film.kind is :film
        and first_hold(dossier, calendar_of(dossier, today), id, film) is not none {
      is_held_film(dossier, today, id, film)
    }
  } by {
    held_film_keeps_its_source(dossier, today, id, film, second)
  }
}

proof fn held_film_keeps_its_source(
  dossier: Dossier,
  today: Date,
  id: Int,
  film: Matter,
  second: Int,
) {
  spec calendar = calendar_of(dossier, today)
  spec hold = first_hold(dossier, calendar, id, film)

  require dossier.matters.get(id) == film

  claim is_held_film(dossier, today, id, film) == (film.kind is :film and hold is not none)
  claim if is_held_film(dossier, today, id, film) and concerns(dossier, id, film, second) {
    any reason: Reason {
      reason.until() is :open_ended and applies(dossier, calendar, reason, second)
    }
  }

  prove every other, dispute in dossier.matters {
    every at: Int {
      if is_pending_dispute(dispute, today)
          and concerns(dossier, other, dispute, at)
          and concerns(dossier, id, film, at) {
        holds(dossier, calendar, other, id, film)
      }
    }
  }

  if film.kind is :film
      and concerns(dossier, id, film, second)
      and hold is some(found)
      and dossier.matters.get(found) is some(dispute) {
    spec source = Reason.held_source(film.title(), matter_period(calendar, dispute))
    prove applies(dossier, calendar, source, second)
  }
}

// A date that no reason outlasts respects every answer.
proof fn latest_misses_nothing(
  dossier: Dossier,
  today: Date,
  until: Until,
  second: Int,
  counts_films: Bool,
) {
  spec calendar = calendar_of(dossier, today)

  require dossier.whole().has(second)
  require every other: Reason {
    if applies(dossier, calendar, other, second) and (counts_films or other.rule() is not :film) {
      not other.until().outlasts(until)
    }
  }

  claim if is_held(dossier, today, second) { until is :held }
  claim if until.has_expired(today) { is_free_but_for_films(dossier, today, second) }
  claim if until.has_expired(today) and counts_films { may_go(dossier, today, second) }

  prove every kind in dossier.open_questions() {
    applies(dossier, calendar, :clock(question_period(calendar, kind)), second)
  }

  prove every index in 0..dossier.reel.stretches.size {
    reason = Reason.clock(footage_period(calendar, dossier.reel.stretches[index].footage))
    if dossier.reel.span(index).has(second) { applies(dossier, calendar, reason, second) }
  }

  prove every id, matter in dossier.matters {
    if concerns(dossier, id, matter, second) {
      applies(dossier, calendar, :clock(matter_period(calendar, matter)), second)
    }
  }

  prove every id, film in dossier.matters {
    if counts_films and until.has_expired(today) and concerns(dossier, id, film, second) {
      not is_held_film(dossier, today, id, film)
    }
  } by {
    held_film_keeps_its_source(dossier, today, id, film, second)
  }
}
