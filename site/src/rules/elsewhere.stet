// What the rest of the shelf has to say about one recording's films.
import time { Date }
import ./dossier { Matter }
import ./period { Period }

// How a film stands on its other recordings.
pub data Standing {
  // The reason that keeps it longest there, which is a hold if it has one.
  period: Period,
  // The name of the first of them whose list of disputes is incomplete.
  unsure: Text?,
  // The latest day on which a hold there is due to end.
  release: Date?,
}

// By each film's id in the dossier. A film that's on no other recording isn't in it.
pub type Elsewhere = Map<Int, Standing>

pub spec fn keeps_source_from(elsewhere: Elsewhere, id: Int) -> Bool {
  elsewhere.get(id) is some(standing)
    and (standing.period.until is :held or standing.unsure is not none)
}

// The periods that keep a film's source here, because of its other recordings.
pub fn source_periods(elsewhere: Elsewhere, id: Int, film: Matter) -> List<Period> {
  claim (result.size > 0) == keeps_source_from(elsewhere, id)
  claim every period in result {
    period.rule is :film and period.until is :not_started and period.about == film.title()
  }

  standing = elsewhere.get(id) else return []
  var periods = List<Period>()
  if standing.period.until is :held { periods.push(standing.period.for_source_of(film.title())) }
  if standing.unsure is some(recording) {
    periods.push(Period.for_unsure_source(film.title(), recording))
  }

  periods
}
