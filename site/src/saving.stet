// The cars that are saved in the browser. The rest of the page gets them from household.stet.
import browser
import storage
import uuid { Uuid }
import ./history
import ./rules/garage { Garage, from_saved }

live slot = storage.slot(
  "fuel-log",
  Garage(),
  from_text: from_saved,
  area: :unsent,
  shows_notice: false,
  on.outside_change: history.forget(),
)

pub live has_failed = @slot.has_failed
pub live is_unreadable = @slot.is_unreadable

// A new or older log lacks ids. It gets them from this, and they're saved with its next change or
// export. Saving them as the page opens could overwrite what's being recovered after a crash.
var older_log_seed = new_seed()

pub live garage = @slot.value.with_ids(@older_log_seed)

// The browser asks before he leaves. The router could do that, but would also take over scrolling.
task guard_unsaved_changes {
  run while @has_failed

  window.on_beforeunload(event => event.prevent_default())
  await until not @has_failed
}

pub fn new_seed() -> Uuid { uuid.v4(Random.bytes(16)) }

pub fn lacks_ids() -> Bool { @slot.value != @garage }

// Returns the cars as they were, which may be newer than those on show if another tab has just
// saved.
pub fn save<E>(make_change: pure fn(edit Garage) fails E) -> Garage fails E {
  seed = @older_log_seed
  @slot.change(cars => {
    cars = cars.with_ids(seed)
    before = copy cars
    make_change(edit cars)
    before
  })
}

// If another tab has saved a moment ago, its work stands.
pub fn save_in_place_of(shown: Garage, version: Garage) {
  @slot.change(cars => if cars == shown { cars = copy version })
}
