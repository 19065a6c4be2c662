// The harms that must never happen. Their claims speak only of the archivist's own answers, and
// not of periods or the policy, so a mistake in those can't hide here too.
import time { Date }
import ./advice { Action, action_for, advise }
import ./dossier { Dossier, Kind, Matter, concerns }
import ./duties { applies, calendar_of, footage_period, lists, matter_period, question_period }
import ./elsewhere { Elsewhere }
import ./films { film_period }
import ./outcome { is_held, is_held_film, ranges_get_their_due }
import ./period { Period }

spec fn has_happened(event: Date?, today: Date) -> Bool { event is some(day) and day <= today }

spec fn is_marked(
  dossier: Dossier,
  elsewhere: Elsewhere,
  today: Date,
  second: Int,
  action: Action,
) -> Bool {
  advice = advise(dossier, elsewhere, today)
  any range in advice.ranges { range.span.has(second) and advice.action(range) == action }
}

// Footage isn't deleted while its project is open, its film is in use or its dispute is pending.
pub proof fn live_matters_are_safe(
  dossier: Dossier,
  elsewhere: Elsewhere,
  today: Date,
  id: Int,
  matter: Matter,
  second: Int,
) {
  require dossier.matters.get(id) == matter
  require concerns(dossier, id, matter, second) and not has_happened(matter.ended, today)
  claim not is_marked(dossier, elsewhere, today, second, :delete)
  claim if matter.kind is :dispute { not is_marked(dossier, elsewhere, today, second, :keep) }

  is_respected(
    dossier,
    elsewhere,
    today,
    matter_period(calendar_of(dossier, today), matter),
    second,
  )
}

// A stretch isn't deleted while nobody knows what it shows, or while its own event is still to
// come.
pub proof fn waiting_stretches_are_safe(
  dossier: Dossier,
  elsewhere: Elsewhere,
  today: Date,
  index: Int,
  second: Int,
) {
  require 0 <= index < dossier.reel.stretches.size and dossier.reel.span(index).has(second)

  spec footage = dossier.reel.stretches[index].footage
  spec is_waiting =
    footage.subject is :drill | :interview | :incident and not has_happened(footage.event, today)
  claim if footage.subject is :unidentified or is_waiting {
    not is_marked(dossier, elsewhere, today, second, :delete)
  }

  is_respected(
    dossier,
    elsewhere,
    today,
    footage_period(calendar_of(dossier, today), footage),
    second,
  )
}

// Nothing is deleted until the lists of projects, disputes and films are all said to be complete.
pub proof fn unfinished_interviews_are_safe(
  dossier: Dossier,
  elsewhere: Elsewhere,
  today: Date,
  kind: Kind,
  second: Int,
) {
  require not dossier.answered.has(kind) and dossier.whole().has(second)
  claim not is_marked(dossier, elsewhere, today, second, :delete)

  is_respected(
    dossier,
    elsewhere,
    today,
    question_period(calendar_of(dossier, today), kind),
    second,
  )
}

// Nothing is deleted while the recording has no date, or has one that's still to come.
pub proof fn undated_recordings_are_safe(
  dossier: Dossier,
  elsewhere: Elsewhere,
  today: Date,
  second: Int,
) {
  require not has_happened(dossier.recorded, today)
  claim not is_marked(dossier, elsewhere, today, second, :delete)

  // The second's own stretch is reason enough, since its clock hasn't started.
  if dossier.whole().has(second) {
    spec footage = dossier.reel.stretches[dossier.reel.index_at(second)].footage
    is_respected(
      dossier,
      elsewhere,
      today,
      footage_period(calendar_of(dossier, today), footage),
      second,
    )
  }
}

// A film isn't deleted while it's in use or the recording has no date, and is held if even a second
// of it is in a pending dispute.
pub proof fn films_are_safe(
  dossier: Dossier,
  elsewhere: Elsewhere,
  today: Date,
  id: Int,
  film: Matter,
  dispute_id: Int,
  second: Int,
) {
  spec action =
    action_for(film_period(dossier, advise(dossier, elsewhere, today), id, film).until, today)
  claim if not has_happened(film.ended, today) { action is not :delete }
  claim if not has_happened(dossier.recorded, today) { action is not :delete }
  claim if dossier.matters.get(dispute_id) is some(dispute) and dispute.kind is :dispute {
    is_shared =
      concerns(dossier, id, film, second) and concerns(dossier, dispute_id, dispute, second)
    if is_shared and not has_happened(dispute.ended, today) { action is :hold }
  }

  if dossier.matters.get(dispute_id) is some(dispute)
      and concerns(dossier, dispute_id, dispute, second) {
    prove lists(
      advise(dossier, elsewhere, today).duties,
      :clock(matter_period(calendar_of(dossier, today), dispute)),
      second,
    )
  }
}

// No second of a film is deleted while a pending dispute covers any other second of it.
pub proof fn sources_of_held_films_are_safe(
  dossier: Dossier,
  elsewhere: Elsewhere,
  today: Date,
  id: Int,
  film: Matter,
  dispute_id: Int,
  disputed: Int,
  second: Int,
) {
  require dossier.matters.get(id) == film and film.kind is :film
  require concerns(dossier, id, film, disputed) and concerns(dossier, id, film, second)
  require dossier.matters.get(dispute_id) is some(dispute)
    and dispute.kind is :dispute
    and concerns(dossier, dispute_id, dispute, disputed)
    and not has_happened(dispute.ended, today)

  claim not is_marked(dossier, elsewhere, today, second, :delete)

  prove is_held(dossier, today, disputed) and is_held_film(dossier, today, id, film)

  ranges_get_their_due(dossier, elsewhere, today)
}

proof fn is_respected(
  dossier: Dossier,
  elsewhere: Elsewhere,
  today: Date,
  period: Period,
  second: Int,
) {
  require applies(dossier, calendar_of(dossier, today), :clock(period), second)
  claim if not period.until.has_expired(today) {
    not is_marked(dossier, elsewhere, today, second, :delete)
  }

  claim if period.until is :held { not is_marked(dossier, elsewhere, today, second, :keep) }
}
