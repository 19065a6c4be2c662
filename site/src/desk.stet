// The dossier that's open, which is saved in the browser, and the advice on it.
import locale
import storage
import time { Date }
import ./rules/advice { advise }
import ./rules/dossier { Dossier, Matter }
import ./rules/sample { sample_dossier }

live store = storage.slot("dossier", sample_dossier())

pub var today = current_day()

pub live dossier = @store.value
pub live advice = advise(@dossier, @today)
pub live length = @dossier.reel.length()

// This starts inside the sample's hold, where the most clocks overlap.
var wanted_second = 49 * 60

// The second that's being looked at. It stays inside the recording, even if that gets shorter.
pub live playhead = @wanted_second.clamp(0, @length - 1)

pub fn change(make_change: fn(edit Dossier)) {
  // Another tab may have saved a moment ago.
  @store.read_again()
  var changed = copy @store.value
  make_change(edit changed)
  @store.set(changed)
}

pub fn change_matter(id: Int, make_change: fn(edit Matter)) {
  change(it => if edit it.matters.get(id) is some(matter) { make_change(edit matter) })
}

pub fn seek(second: Int) { @wanted_second = second }

fn current_day() -> Date { locale.local_date(Clock.now()) else time.date(Clock.now()) }

// A tab may be left open overnight, while a period runs out.
task follow_calendar {
  loop {
    await sleep(1m)
    @today = current_day()
  }
}
