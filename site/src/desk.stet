// The dossier that's open, and the advice on it.
import locale
import time { Date }
import ./rules/advice { advise }
import ./rules/sample { sample_dossier }

pub var today = current_day()
pub var dossier = sample_dossier()

pub live advice = advise(@dossier, @today)

fn current_day() -> Date { locale.local_date(Clock.now()) else time.date(Clock.now()) }

// A tab may be left open overnight, while a period runs out.
task follow_calendar {
  loop {
    await sleep(1m)
    @today = current_day()
  }
}
