// The page's state: the log that's saved in the browser, and all that follows from it.
import locale
import storage
import time { Date }
import ./rules/economy { measure }
import ./rules/log { FuelLog, Refusal }
import ./rules/review { review }
import ./rules/sample { sample_log }
import ./rules/stretches { route_of }

live saved = storage.slot("fuel-log", FuelLog(), area: :unsent)
pub live is_unreadable = @saved.is_unreadable

// While the sample is open it takes every change, so it never mixes with real receipts.
var sample: FuelLog? = none
pub live is_sample = @sample is not none

pub live current: FuelLog = @sample else @saved.value
pub live route = route_of(@current)
pub live reviewed = review(@route.stretches)
pub live overall = measure(@route.stretches)

pub var today = local_today()

task follow_calendar {
  loop {
    await sleep(1m)
    @today = local_today()
  }
}

// A phone keeps a page open from one fill to the next, with its timers stopped.
task catch_up_on_waking {
  loop {
    await Window.wait_for(["focus", "visibilitychange"])
    @today = local_today()
  }
}

fn local_today() -> Date { locale.local_date(Clock.now()) else time.date(Clock.now()) }

pub fn change(make_change: pure fn(edit FuelLog) fails Refusal) fails Refusal {
  if edit @sample is some(log) { make_change(edit log) } else { @saved.change(make_change) }
}

pub fn open_sample() { @sample = sample_log(@today) }

pub fn close_sample() { @sample = none }
