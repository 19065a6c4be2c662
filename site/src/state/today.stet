// The day that all advice is given for.
import locale
import time { Date }

pub var date = current_day()

fn current_day() -> Date { locale.local_date(Clock.now()) else time.date(Clock.now()) }

// A tab may be left open overnight, while a period runs out.
task follow_calendar {
  loop {
    await sleep(1m)
    @date = current_day()
  }
}
