// Today's date where the viewer is. It only arranges the screens, and no rule depends on it.
import locale
import time

pub var today = local_today()

task follow_midnight {
  loop {
    await sleep(10m)
    @today = local_today()
  }
}

fn local_today() -> time.Date { locale.local_date(Clock.now()) else time.date(Clock.now()) }
