// Advice for a recording on the shelf, whose films may also use other recordings.
import time { Date }
import ./advice { Advice, advise }
import ./dossier { Dossier, Kind }
import ./elsewhere { Elsewhere, Standing }
import ./films { film_period_here, is_longest_on_film, keeps_film, release_day }
import ./period { Period }
import ./shelf { Shelved }

pub data Advised { number: Int, name: Text, dossier: Dossier, advice: Advice }

pub fn advise_all(shelf: [Shelved], today: Date) -> List<Advised> {
  claim result.size == shelf.size and every index, advised in result {
    elsewhere = advised.advice.elsewhere
    advised.name == shelf[index].name
      and identical(advised.dossier, shelf[index].dossier)
      and identical(advised.advice, advise(shelf[index].dossier, elsewhere, today))
      and is_the_rest(elsewhere, shelf, index, today)
  }

  parts = parts_of(shelf, none, today)
  List.filled_by(shelf.size, index => {
    one = shelf[index]
    advice = advise(one.dossier, elsewhere_for(shelf, index, parts, today), today)
    Advised { number: one.number, name: one.name, dossier: one.dossier, advice }
  })
}

// The same for one recording, without the work on those that share nothing with it.
pub fn advise_on(shelf: [Shelved], index: Int, today: Date) -> Advice {
  require 0 <= index < shelf.size
  claim identical(result, advise(shelf[index].dossier, result.elsewhere, today))
  claim is_the_rest(result.elsewhere, shelf, index, today)

  wanted = Set.of(shelf[index].listings.values().map(listing => listing.entry))
  parts = parts_of(shelf, wanted, today)
  advise(shelf[index].dossier, elsewhere_for(shelf, index, parts, today), today)
}

// The key of the film that a recording lists under this id, if it does.
pub spec fn film_key(shelf: [Shelved], index: Int, id: Int) -> Int? {
  one = try shelf.get(index)
  if one.dossier.matters.get(id)?.kind == Kind.film { one.listings.get(id)?.entry } else { none }
}

pub spec fn is_same_film(shelf: [Shelved], index: Int, id: Int, other: Int, other_id: Int) -> Bool {
  other != index
    and film_key(shelf, index, id) is some(key)
    and film_key(shelf, other, other_id) == key
}

pub spec fn is_unsure(one: Shelved) -> Bool { not one.dossier.answered.has(:dispute) }

// This is just what the other recordings say about one's films.
pub spec fn is_the_rest(elsewhere: Elsewhere, shelf: [Shelved], index: Int, today: Date) -> Bool {
  every id: Int { sums_up(elsewhere.get(id), shelf, index, id, today) }
}

pub spec fn sums_up(
  standing: Standing?,
  shelf: [Shelved],
  index: Int,
  id: Int,
  today: Date,
) -> Bool {
  misses_nothing = every other in 0..shelf.size {
    every other_id: Int {
      if is_same_film(shelf, index, id, other, other_id) {
        standing is some(found)
          and is_longest_on_film(found.period.until, shelf[other].dossier, today, other_id)
          and if is_unsure(shelf[other]) { found.unsure is not none }
      }
    }
  }

  found = standing else return misses_nothing
  has_a_cause = any other in 0..shelf.size {
    any other_id: Int {
      is_same_film(shelf, index, id, other, other_id)
        and keeps_film(found.period.until, shelf[other].dossier, today, other_id)
    }
  }

  has_a_doubt = any other in 0..shelf.size {
    any other_id: Int {
      is_same_film(shelf, index, id, other, other_id) and is_unsure(shelf[other])
    }
  }

  misses_nothing and has_a_cause and (found.unsure is none or has_a_doubt)
}

// How a film stands by the answers for one recording alone, so nothing passes on through a third.
// `index` is that recording's place on the shelf, and `id` is the film's there.
data Part { entry: Int, index: Int, id: Int, standing: Standing }

// Each film's parts, by its key on the shelf, in the recordings' order.
type Parts = Map<Int, List<Part>>

spec fn Part.is_true_to(self, shelf: [Shelved], today: Date) -> Bool {
  film_key(shelf, @index, @id) == @entry
    and keeps_film(@standing.period.until, shelf[@index].dossier, today, @id)
    and is_longest_on_film(@standing.period.until, shelf[@index].dossier, today, @id)
    and (@standing.unsure is not none) == is_unsure(shelf[@index])
}

// These are the film's parts on all its recordings, and nothing else.
spec fn are_all_parts(parts: [Part], entry: Int, shelf: [Shelved], today: Date) -> Bool {
  (every part in parts { part.entry == entry and part.is_true_to(shelf, today) })
    and every index in 0..shelf.size {
      every id: Int {
        if film_key(shelf, index, id) == entry {
          any part in parts { part.index == index and part.id == id }
        }
      }
    }
}

// Leaves out the recordings that list none of the `wanted` entries, if those are given.
fn parts_of(shelf: [Shelved], wanted: Set<Int>?, today: Date) -> Parts {
  claim every entry: Int {
    if wanted?.has(entry) != false {
      are_all_parts(result.get(entry) else [], entry, shelf, today)
    }
  }

  var all = List<Part>()
  for index, one in shelf {
    invariant every part in all { part.is_true_to(shelf, today) }
    invariant every done in 0..index {
      every id: Int {
        if film_key(shelf, done, id) is some(entry) and wanted?.has(entry) != false {
          any part in all { part.index == done and part.id == id }
        }
      }
    }

    if one.listings.any((_, listing) => wanted?.has(listing.entry) != false) {
      all += parts_on(shelf, index, today)
    }
  }

  by_entry(all)
}

fn parts_on(shelf: [Shelved], index: Int, today: Date) -> List<Part> {
  require 0 <= index < shelf.size
  claim every part in result { part.index == index and part.is_true_to(shelf, today) }
  claim every id: Int {
    if film_key(shelf, index, id) is not none {
      any part in result { part.id == id }
    }
  }

  (name, dossier, listings) = (shelf[index].name, shelf[index].dossier, shelf[index].listings)
  alone = advise(dossier, Elsewhere(), today)
  var parts = List<Part>()
  for id, listing in listings {
    invariant every part in parts { part.index == index and part.is_true_to(shelf, today) }
    invariant every done: Int {
      if film_key(shelf, index, done) is not none and not _rest.has(done) {
        any part in parts { part.id == done }
      }
    }

    film = dossier.matters.get(id) else panic("each listing has a matter")
    if film.kind is not :film { continue }
    proof films.longest_reason_here(dossier, Elsewhere(), today, id, film)
    standing = Standing {
      period: Period { ..film_period_here(dossier, alone, id, film), recording: name },
      unsure: if dossier.answered.has(:dispute) { none } else { name },
      release: release_day(dossier, alone, id, film),
    }

    parts.push(Part { entry: listing.entry, index, id, standing })
  }

  parts
}

fn by_entry(all: [Part]) -> Parts {
  claim every entry: Int {
    (result.get(entry) else []) == all.filter(part => part.entry == entry)
  }

  var parts = Parts()
  for part in all { parts.get_or_insert(part.entry, []).push(part) }
  parts
}

fn elsewhere_for(shelf: [Shelved], index: Int, parts: Parts, today: Date) -> Elsewhere {
  require 0 <= index < shelf.size
  proved require every _, listing in shelf[index].listings {
    are_all_parts(parts.get(listing.entry) else [], listing.entry, shelf, today)
  }

  claim is_the_rest(result, shelf, index, today)

  (dossier, listings) = (shelf[index].dossier, shelf[index].listings)
  var elsewhere = Elsewhere()
  for id, listing in listings {
    invariant every done: Int {
      if _rest.has(done) {
        not elsewhere.has(done)
      } else {
        sums_up(elsewhere.get(done), shelf, index, done, today)
      }
    }

    if dossier.matters.get(id)?.kind != Kind.film { continue }
    found = parts.get(listing.entry) else panic("a film has a part on its own recording")
    others = apart_from(found, index)
    proof parts_sum_up(others, found, shelf, index, id, today)
    if others is some(standing) { elsewhere[id] = standing }
  }

  elsewhere
}

spec fn stands_for(standing: Standing?, parts: [Part], index: Int) -> Bool {
  found = standing else return every part in parts { part.index == index }
  (any part in parts { part.index != index and part.standing.period == found.period })
    and (every part in parts {
      part.index == index or not part.standing.period.until.outlasts(found.period.until)
    })
    and (found.unsure is not none)
      == any part in parts { part.index != index and part.standing.unsure is not none }
}

// Puts together the parts on every other recording. Of two that tie, the first counts.
fn apart_from(parts: [Part], index: Int) -> Standing? {
  claim stands_for(result, parts, index)

  var standing = copy (try parts.first_where(part => part.index != index)).standing
  for part in parts {
    if part.index == index { continue }
    next = part.standing
    if next.period.until.outlasts(standing.period.until) { standing.period = next.period }
    if standing.unsure is none { standing.unsure = next.unsure }
    if next.release is some(day) { standing.release = max(day, standing.release else day) }
  }

  standing
}

proof fn parts_sum_up(
  standing: Standing?,
  parts: [Part],
  shelf: [Shelved],
  index: Int,
  id: Int,
  today: Date,
) {
  require film_key(shelf, index, id) is some(entry) and are_all_parts(parts, entry, shelf, today)
  require stands_for(standing, parts, index)
  claim sums_up(standing, shelf, index, id, today)
}
