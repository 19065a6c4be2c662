// Advice for a recording on the shelf, whose films may also be cut from other recordings.
import time { Date }
import ./advice { Advice, advise }
import ./dossier { Dossier }
import ./edits { film_period_here, release_day }
import ./elsewhere { Elsewhere, Standing }
import ./period { Period }
import ./shelf { Shelf }

// How a film stands by the answers for one recording alone, so nothing passes on through a third.
data Part { index: Int, standing: Standing }

// Each film's parts, by its key on the shelf, in the recordings' order.
type Parts = Map<Int, List<Part>>

pub fn advise_on(shelf: Shelf, index: Int, today: Date) -> Advice {
  wanted = Set.of(shelf.recordings[index].listings.map((_, listing) => listing.entry))
  advise(shelf.dossier(index), elsewhere_for(shelf, index, parts_of(shelf, wanted, today)), today)
}

pub data Advised { number: Int, name: Text, dossier: Dossier, advice: Advice }

// Gives the same advice as `advise_on`, but works out each film's parts only once.
pub fn advise_all(shelf: Shelf, today: Date) -> List<Advised> {
  (names, parts) = (shelf.names(), parts_of(shelf, Set.of(shelf.entries.keys()), today))
  List.filled_by(shelf.recordings.size, index => {
    dossier = shelf.dossier(index)
    advice = advise(dossier, elsewhere_for(shelf, index, parts), today)
    Advised { number: shelf.recordings[index].number, name: names[index], dossier, advice }
  })
}

fn parts_of(shelf: Shelf, wanted: Set<Int>, today: Date) -> Parts {
  names = shelf.names()
  var parts = Parts()
  for index, recording in shelf.recordings {
    if not recording.listings.any((_, listing) => wanted.has(listing.entry)) { continue }
    dossier = shelf.dossier(index)
    alone = advise(dossier, Elsewhere(), today)
    for id, listing in recording.listings {
      film = shelf.matter(listing)
      if film.kind is not :film { continue }
      standing = Standing {
        period: Period { ..film_period_here(dossier, alone, id, film), recording: names[index] },
        unsure: if dossier.answered.has(:dispute) { none } else { names[index] },
        release: release_day(dossier, alone, id, film),
      }

      parts.get_or_insert(listing.entry, []).push(Part { index, standing })
    }
  }

  parts
}

fn elsewhere_for(shelf: Shelf, index: Int, parts: Parts) -> Elsewhere {
  var elsewhere = Elsewhere()
  for id, listing in shelf.recordings[index].listings {
    if parts.get(listing.entry) is some(found) and apart_from(found, index) is some(standing) {
      elsewhere[id] = standing
    }
  }

  elsewhere
}

// Puts together the parts on every other recording. Of two that tie, the first counts.
fn apart_from(parts: [Part], index: Int) -> Standing? {
  var standing = copy (try parts.first_where(part => part.index != index)).standing
  for part in parts {
    if part.index == index { continue }
    next = part.standing
    if next.period.until.outlasts(standing.period.until) { standing.period = next.period }
    if standing.unsure is none { standing.unsure = next.unsure }
    if next.release is some(day) { standing.release = max(day, standing.release else day) }
  }

  standing
}
