// When more of a recording may go, if planned events happen on time.
import time { Date }
import ./advice { Advice }
import ./dossier { Dossier }
import ./duties { calendar_of, matter_period }
import ./films { release_day }
import ./period { Period }
import ./schedule { Duty, is_covered, schedule }
import ./shelf { Shelved }
import ./shelf_advice { advise_on }

// The advice once every event that's planned has happened, so that all their clocks have an end.
pub fn advise_as_planned(shelf: [Shelved], index: Int, advice: Advice) -> Advice {
  require 0 <= index < shelf.size
  claim every second in 0..shelf[index].dossier.reel.length() { is_covered(second, result.duties) }

  days = advice.duties.filter_map(duty => duty.reason.start())
    + advice.elsewhere.values().filter_map(standing => standing.release)
  advise_on(shelf, index, max(days.max() else advice.today, advice.today))
}

// The first day after that of the advice on which more footage may go.
pub fn next_expiry(shelf: [Shelved], index: Int, advice: Advice) -> Date? {
  dossier = shelf[index].dossier
  duties = advise_as_planned(shelf, index, advice).duties + sources_as_planned(dossier, advice)
  dated = schedule(dossier.reel.length(), duties).filter(range => range.reason.until() is :day(_))
  dated.filter_map(range => range.reason.review_day(advice.today)).min()
}

// Keeps each held film's source until the day before the last of its holds is due to end.
fn sources_as_planned(dossier: Dossier, advice: Advice) -> List<Duty> {
  calendar = calendar_of(dossier, advice.today)
  var duties = List<Duty>()
  for id, film in dossier.matters {
    if film.kind is not :film { continue }
    ends = [release_day(dossier, advice, id, film), advice.elsewhere.get(id)?.release]
    last_day = ends.filter_map(day => day).max()?.plus_days(-1) else continue
    period = Period { ..matter_period(calendar, film), until: :day(last_day) }
    duties += dossier.spans_of(id, film).map(span => Duty { span, reason: :clock(period) })
  }

  duties
}
