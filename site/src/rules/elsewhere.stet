// What the rest of the shelf has to say about one recording's films.
import time { Date }
import ./dossier { Matter }
import ./period { Period }
import ./reason { Reason }

// How a film stands on its other recordings.
pub data Standing {
  // The period that keeps it longest there, which is a hold if it has one.
  period: Period,
  // The name of the first of them whose list of disputes is incomplete.
  unsure: Text?,
  // The latest day on which a hold there is due to end.
  release: Date?,
}

// By each film's id in the dossier. A film that's on no other recording isn't in it.
pub type Elsewhere = Map<Int, Standing>

pub spec fn keeps_source_from(elsewhere: Elsewhere, id: Int) -> Bool {
  elsewhere.get(id) is some(standing)
    and (standing.period.until is :held or standing.unsure is not none)
}

// The reasons to keep a film's source here, because of its other recordings.
pub fn reasons_from(elsewhere: Elsewhere, id: Int, film: Matter) -> List<Reason> {
  claim (result.size > 0) == keeps_source_from(elsewhere, id)
  claim every reason in result { reason is not :clock(_) and reason.about() == film.title() }

  standing = elsewhere.get(id) else return []
  var reasons = List<Reason>()
  if standing.period.until is :held { reasons.push(:held_source(film.title(), standing.period)) }
  if standing.unsure is some(recording) { reasons.push(:unsure_source(film.title(), recording)) }
  reasons
}
