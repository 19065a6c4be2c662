// The dossier that's open, and the advice on it.
import locale
import time { Date }
import ./rules/advice { advise }
import ./rules/sample { sample_dossier }

pub var today = current_day()
pub var dossier = sample_dossier()

pub live advice = advise(@dossier, @today)
pub live length = @dossier.reel.length()

// This starts inside the sample's hold, where the most clocks overlap.
var wanted_second = 49 * 60

// The second that's being looked at. It stays inside the recording, even if that gets shorter.
pub live playhead = @wanted_second.clamp(0, @length - 1)

pub fn seek(second: Int) { @wanted_second = second }

fn current_day() -> Date { locale.local_date(Clock.now()) else time.date(Clock.now()) }

// A tab may be left open overnight, while a period runs out.
task follow_calendar {
  loop {
    await sleep(1m)
    @today = current_day()
  }
}
