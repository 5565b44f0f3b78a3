// The page's state: the log that's saved in the browser, and all that follows from it.
import locale
import storage
import time { Date }
import ./rules/economy { measure }
import ./rules/log { FuelLog, Refusal }
import ./rules/review { review }
import ./rules/stretches { route_of }

live saved = storage.slot("fuel-log", FuelLog(), area: :unsent)

pub live current: FuelLog = @saved.value
pub live route = route_of(@current)
pub live reviewed = review(@route.stretches)
pub live overall = measure(@route.stretches)

pub var today = local_today()

task follow_calendar {
  loop {
    await sleep(1m)
    @today = local_today()
  }
}

// A phone keeps a page open from one fill to the next, with its timers stopped.
task catch_up_on_waking {
  loop {
    await Window.wait_for(["focus", "visibilitychange"])
    @today = local_today()
  }
}

fn local_today() -> Date { locale.local_date(Clock.now()) else time.date(Clock.now()) }

pub fn change(make_change: pure fn(edit FuelLog) fails Refusal) fails Refusal {
  @saved.change(make_change)
}
