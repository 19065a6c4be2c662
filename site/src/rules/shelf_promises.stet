// What must hold across the shelf. `advise_all` and `advise_on` claim what these lemmas require of
// `elsewhere`, and `Shelf.spread` claims that each dossier has its recording's answers.
import time { Date }
import ./advice { advise }
import ./dossier { Matter, concerns }
import ./duties { calendar_of, matter_period }
import ./elsewhere { Elsewhere, keeps_source_from }
import ./films {
  film_period, is_longest_on_film, is_reason_for_film, keeps_film, longest_reason_here,
}
import ./outcome { is_held_film }
import ./period { Until }
import ./shelf { Shelved }
import ./shelf_advice { is_same_film, is_the_rest, is_unsure, sums_up }

// A pending dispute covers a second that the film uses on this recording.
spec fn is_held_on(one: Shelved, today: Date, id: Int) -> Bool {
  one.dossier.matters.get(id) is some(film) and is_held_film(one.dossier, today, id, film)
}

// No second of a film has a keep-until date, let alone one that has passed, while another recording
// has a pending dispute on the film, or may have one that isn't listed yet.
pub proof fn sources_are_safe_on_every_recording(
  shelf: [Shelved],
  index: Int,
  elsewhere: Elsewhere,
  today: Date,
  id: Int,
  other: Int,
  other_id: Int,
  second: Int,
) {
  require is_same_film(shelf, index, id, other, other_id)
  require is_the_rest(elsewhere, shelf, index, today)
  require is_held_on(shelf[other], today, other_id) or is_unsure(shelf[other])

  spec dossier = shelf[index].dossier

  require dossier.matters.get(id) is some(film) and concerns(dossier, id, film, second)

  spec advice = advise(dossier, elsewhere, today)
  claim every range in advice.ranges {
    if range.span.has(second) {
      range.reason.until() is not :day(_) and advice.action(range) is not :delete
    }
  }

  only_holds_and_doubts_cross_over(shelf, index, elsewhere, today, id)
  if dossier.matters.get(id) is some(film) {
    outcome.source_is_kept_from_elsewhere(dossier, elsewhere, today, id, film, second)
  }
}

// Nothing else on another recording keeps a source, and nothing else there holds a film.
pub proof fn only_holds_and_doubts_cross_over(
  shelf: [Shelved],
  index: Int,
  elsewhere: Elsewhere,
  today: Date,
  id: Int,
) {
  require is_the_rest(elsewhere, shelf, index, today)

  spec is_held_there = any other in 0..shelf.size {
    any other_id: Int {
      is_same_film(shelf, index, id, other, other_id) and is_held_on(shelf[other], today, other_id)
    }
  }

  spec is_in_doubt = any other in 0..shelf.size {
    any other_id: Int {
      is_same_film(shelf, index, id, other, other_id) and is_unsure(shelf[other])
    }
  }

  claim (elsewhere.get(id)?.period.until == Until.held) == is_held_there
  claim keeps_source_from(elsewhere, id) == (is_held_there or is_in_doubt)

  if elsewhere.get(id) is some(standing) {
    until = standing.period.until
    prove every other in 0..shelf.size {
      every other_id: Int {
        if is_same_film(shelf, index, id, other, other_id) {
          (if is_held_on(shelf[other], today, other_id) { until is :held })
            and if until is :held and keeps_film(until, shelf[other].dossier, today, other_id) {
              is_held_on(shelf[other], today, other_id)
            }
        }
      }
    } by {
      holds_are_reasons(shelf[other], today, other_id, until)
    }
  }
}

proof fn holds_are_reasons(one: Shelved, today: Date, id: Int, until: Until) {
  spec dossier = one.dossier
  spec calendar = calendar_of(dossier, today)
  spec is_film = dossier.matters.get(id) is some(film) and film.kind is :film
  claim if is_held_on(one, today, id) and is_longest_on_film(until, dossier, today, id) {
    until is :held
  }

  claim if is_film and until is :held and keeps_film(until, dossier, today, id) {
    is_held_on(one, today, id)
  }

  if dossier.matters.get(id) is some(film) {
    prove every dispute_id, dispute in dossier.matters {
      every second: Int {
        if dispute.kind is :dispute
            and concerns(dossier, id, film, second)
            and concerns(dossier, dispute_id, dispute, second) {
          is_reason_for_film(matter_period(calendar, dispute), dossier, today, id)
        }
      }
    }
  }
}

// A film's keep-until date is the latest that any of its recordings gives it.
pub proof fn films_are_kept_by_all_their_footage(
  shelf: [Shelved],
  index: Int,
  elsewhere: Elsewhere,
  today: Date,
  id: Int,
  film: Matter,
) {
  require 0 <= index < shelf.size and is_the_rest(elsewhere, shelf, index, today)

  spec dossier = shelf[index].dossier

  require dossier.matters.get(id) == film

  spec until = film_period(dossier, advise(dossier, elsewhere, today), id, film).until
  claim is_latest_anywhere(until, shelf, index, id, today)

  prove sums_up(elsewhere.get(id), shelf, index, id, today)
  longest_reason_here(dossier, elsewhere, today, id, film)
}

spec fn is_latest_anywhere(
  until: Until,
  shelf: [Shelved],
  index: Int,
  id: Int,
  today: Date,
) -> Bool {
  is_longest = every other in 0..shelf.size {
    every other_id: Int {
      if (other, other_id) == (index, id) or is_same_film(shelf, index, id, other, other_id) {
        is_longest_on_film(until, shelf[other].dossier, today, other_id)
      }
    }
  }

  is_longest and any other in 0..shelf.size {
    any other_id: Int {
      ((other, other_id) == (index, id) or is_same_film(shelf, index, id, other, other_id))
        and keeps_film(until, shelf[other].dossier, today, other_id)
    }
  }
}

// So any two recordings give it the same date, and with that the same advice. A shelf that lists a
// film twice on one recording is refused.
pub proof fn films_get_one_answer(
  shelf: [Shelved],
  today: Date,
  index: Int,
  id: Int,
  until: Until,
  other: Int,
  other_id: Int,
  other_until: Until,
) {
  require is_same_film(shelf, index, id, other, other_id)
  require every one in shelf {
    every first, listing in one.listings {
      every second, again in one.listings { first == second or listing.entry != again.entry }
    }
  }

  require is_latest_anywhere(until, shelf, index, id, today)
  require is_latest_anywhere(other_until, shelf, other, other_id, today)
  claim until == other_until
}
