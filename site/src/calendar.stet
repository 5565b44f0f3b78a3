// The driver's own date, which is kept current while the page is open.
import locale
import time { Date }

pub var today = local_today()

task follow_calendar {
  loop {
    await sleep(1m)
    @today = local_today()
  }
}

// A phone keeps a page open from one fill to the next, with its timers stopped.
task catch_up_on_waking {
  loop {
    await Window.wait_for(["focus", "visibilitychange"])
    @today = local_today()
  }
}

fn local_today() -> Date { locale.local_date(Clock.now()) else time.date(Clock.now()) }
