// What must hold of the archivist's changes to a recording's stretches.
//
// Splitting, joining and lengthening only rearrange the answers, so they must let nothing go.
// `Reel.split`, `Reel.join` and `Reel.resize` each claim what these lemmas require of the new reel.
// Moving an edge gives some seconds another subject, so it may let them go, but never from a
// project, a dispute or a film. `Dossier.move_edge` claims what the lemmas about that require.
import time { Date }
import ./advice { Action }
import ./dossier { Dossier, Matter, concerns }
import ./elsewhere { Elsewhere }
import ./outcome { is_free_but_for_films, is_held, is_held_film, may_go, suits_film }
import ./reel { Reel }

pub proof fn rearranging_lets_no_second_go(before: Dossier, reel: Reel, today: Date, second: Int) {
  require reel.is_as_careful_as(before.reel) and 0 <= second < reel.length()

  spec after = Dossier { ..before, reel }
  claim if is_held(before, today, second) { is_held(after, today, second) }
  claim if may_go(after, today, second) {
    before.whole().has(second) and may_go(before, today, second)
  }

  loses_no_reason(before, reel, today, second)
  prove every id, film in before.matters {
    if is_held_film(before, today, id, film) { is_held_film(after, today, id, film) }
  } by {
    loses_no_held_film(before, reel, today, id, film)
  }
}

pub proof fn rearranging_lets_no_film_go(
  before: Dossier,
  reel: Reel,
  elsewhere: Elsewhere,
  today: Date,
  id: Int,
  film: Matter,
  was: Action,
  now: Action,
) {
  spec after = Dossier { ..before, reel }

  require reel.is_as_careful_as(before.reel)
  require suits_film(was, before, elsewhere, today, id, film)
    and suits_film(now, after, elsewhere, today, id, film)

  claim if was is :hold { now is :hold }
  claim if now is :delete { was is :delete }

  prove every second in 0..before.reel.length() {
    (if concerns(before, id, film, second) { concerns(after, id, film, second) })
      and (if is_held(before, today, second) { is_held(after, today, second) })
      and if is_free_but_for_films(after, today, second) {
        is_free_but_for_films(before, today, second)
      }
  } by {
    loses_no_reason(before, reel, today, second)
  }
}

pub proof fn moving_an_edge_frees_no_held_second(
  before: Dossier,
  after: Dossier,
  today: Date,
  second: Int,
) {
  require after.holds_as_much_as(before)
  claim if is_held(before, today, second) { is_held(after, today, second) }
}

pub proof fn moving_an_edge_frees_no_held_film(
  before: Dossier,
  after: Dossier,
  elsewhere: Elsewhere,
  today: Date,
  id: Int,
  action: Action,
) {
  require after.holds_as_much_as(before)
  require before.matters.get(id) is some(film)
    and film.kind is :film
    and suits_film(:hold, before, elsewhere, today, id, film)
  require after.matters.get(id) is some(film)
    and suits_film(action, after, elsewhere, today, id, film)

  claim action is :hold
}

proof fn loses_no_held_film(before: Dossier, reel: Reel, today: Date, id: Int, film: Matter) {
  require reel.is_as_careful_as(before.reel)

  spec after = Dossier { ..before, reel }
  claim if is_held_film(before, today, id, film) { is_held_film(after, today, id, film) }

  prove every second: Int {
    if concerns(before, id, film, second) and is_held(before, today, second) {
      concerns(after, id, film, second) and is_held(after, today, second)
    }
  } by {
    if 0 <= second < reel.length() { loses_no_reason(before, reel, today, second) }
  }
}

proof fn loses_no_reason(before: Dossier, reel: Reel, today: Date, second: Int) {
  require reel.is_as_careful_as(before.reel) and 0 <= second < reel.length()

  spec after = Dossier { ..before, reel }
  claim every id: Int {
    every matter: Matter {
      if concerns(before, id, matter, second) { concerns(after, id, matter, second) }
    }
  }

  claim if is_free_but_for_films(after, today, second) {
    before.whole().has(second) and is_free_but_for_films(before, today, second)
  }

  if second < before.reel.length() {
    prove reel.stretches[reel.index_at(second)].footage.is_as_careful_as(
      before.reel.stretches[before.reel.index_at(second)].footage
    )
  }
}
