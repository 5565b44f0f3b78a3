// The page's state: the cars that are saved in the browser, and all that follows from them.
import browser
import page
import storage
import uuid { Uuid }
import extra/undo
import widgets/toasts
import ./calendar
import ./choice
import ./words
import ./rules/adding { add_to }
import ./rules/car_rows { FileCar }
import ./rules/fill { Fill }
import ./rules/garage { Car, Garage, Name, from_saved }
import ./rules/importing { ImportRefusal, import_cars, with_ids }
import ./rules/log { FuelLog, Refusal, WaitingGap }
import ./rules/merging { Gap, add_waiting_gaps }
import ./rules/review { Reviewed }
import ./rules/sample { sample_garage }
import ./rules/stretches { Stretch }

live saved = storage.slot(
  "fuel-log",
  Garage(),
  from_text: from_saved,
  area: :unsent,
  shows_notice: false,
  on.outside_change: forget_history(),
)

pub live has_save_failed = @saved.has_failed
pub live is_unreadable = @saved.is_unreadable

// The sample has nothing to save.
pub fn is_all_saved() -> Bool { @is_sample or not @has_save_failed }

// The browser asks before he leaves. The router could do that, but would also take over scrolling.
task guard_unsaved_changes {
  run while @has_save_failed

  window.on_beforeunload(event => event.prevent_default())
  await until not @has_save_failed
}

// While the sample is open it takes every change, so it never mixes with real receipts.
var sample: Garage? = none
pub live is_sample = @sample is not none

// A new or older log lacks ids. It gets them from this, and they're saved with its next change or
// export. Saving them as the page opens could overwrite what's being recovered after a crash.
var older_log_seed = new_seed()

pub live household: Garage = @sample else @saved.value.with_ids(@older_log_seed)
pub live has_several_cars = @household.cars.size > 1

// A log that can't be read hasn't had a car removed, so he starts with the new log's.
var own_choice = if @is_unreadable { uuid.nil } else { choice.recall(@saved.value) }
var sample_choice = uuid.nil

// Looking at all the cars leaves the choice as it is.
var wants_all = false
pub live shows_all = @wants_all and @has_several_cars

// Otherwise a tab that had never chosen would take another's choice when it's reloaded.
task keep_first_choice { choice.remember(@own_choice, :session) }

pub live chosen_id = if @is_sample { @sample_choice } else { @own_choice }

// This is none once another tab has removed the car.
pub live chosen: Car? = @household.car(@chosen_id)
pub live current: FuelLog = @chosen?.log else FuelLog()

var history = undo.History<Garage>.new(max_steps: 50)
pub live can_undo = @history.can_undo()
pub live can_redo = @history.can_redo()

fn new_seed() -> Uuid { uuid.v4(Random.bytes(16)) }

pub fn show_all() { @wants_all = true }

pub fn choose(id: Uuid) {
  @wants_all = false
  if @is_sample {
    @sample_choice = id
  } else {
    @own_choice = id
    for area in [page.StorageArea.session, :local] { choice.remember(id, area) }
  }
}

// When a change of the driver's own takes his car away, he gets the first.
fn keep_choice(id: Uuid, before: Garage) {
  if before.car(id) is none { return }
  kept = (@household.car(id) else @household.cars[0]).id
  if kept != @chosen_id { choose(kept) }
}

pub fn add_car(name: Name) fails Refusal {
  car = Car { id: new_seed(), backup_id: new_seed(), name }
  change(cars => cars.add(car))
  choose(car.id)
}

pub fn rename_car(id: Uuid, name: Name) fails Refusal { change(cars => cars.rename(id, name)) }

pub fn remove_car(car: Car) {
  change_with_undo("{car.name} removed.", cars => cars.remove(car))
}

// `closing` is a stretch that the fill was missing from.
pub fn add(fill: Fill, closing: read Stretch? = none) fails Refusal {
  receipt = fill.with_id(new_seed())
  change_log(log => add_to(edit log, receipt, closing), what: "fill")
}

pub fn correct(original: Fill, corrected: Fill) fails Refusal {
  change_log(log => log.correct(original, corrected))
}

pub fn move_to(car: Uuid, original: Fill, corrected: Fill) fails Refusal {
  from = @chosen_id
  change(cars => cars.move_fill(from, original, car, corrected))
}

pub fn delete(fill: Fill) {
  passes_gap = fill.follows_gap and @current.fills.size > 1
  news = if passes_gap {
    "Fill deleted. Its gap passes to your next fill."
  } else {
    "Fill deleted."
  }

  change_log_with_undo(news, log => log.delete(fill))
}

pub fn leave_out(stretch: Stretch) {
  news = "That stretch is left out of your mpg. Its receipts still count as spent."
  change_log_with_undo(news, log => log.set_gap(stretch.start.odometer, stretch.end.odometer, true))
}

pub fn count_again(stretch: Stretch) {
  news = "That stretch counts toward your mpg again."
  change_log_with_undo(
    news,
    log => log.set_gap(stretch.start.odometer, stretch.end.odometer, false),
  )
}

pub fn confirm(doubt: Reviewed) {
  mpg = doubt.measure?.mpg() else return
  change_log_with_undo(
    "Good driving. {words.mpg(mpg)} it is.",
    log => log.confirm(doubt.stretch.end, mpg),
  )
}

pub fn import_backup(file: [FileCar]) fails ImportRefusal {
  (known, seed) = (with_ids(file, new_seed()), new_seed())
  change(cars => import_cars(edit cars, known, seed))
}

// A backup's ids are of use only if the saved log has them too.
pub fn save_ids() {
  if @is_sample or @saved.value == @household { return }
  change(_ => {})
}

pub fn mark_missing(car: Uuid, gaps: [Gap], waiting: [WaitingGap]) {
  change_with_undo("Those miles are left out of your mpg.", cars => cars.change_log(car, log => {
    for gap in gaps { log.set_gap(gap.from, gap.to, true) }
    add_waiting_gaps(edit log, waiting)
  }))
}

pub fn erase() {
  car = Car { id: new_seed(), backup_id: new_seed() }
  change_with_undo("Log erased.", cars => { cars = Garage(car) })
}

fn change_log(make_change: pure fn(edit FuelLog) fails Refusal, what: Str = "change")
    fails Refusal {
  id = @chosen_id
  change(cars => cars.change_log(id, make_change), what: what)
}

fn change_log_with_undo(news: Str, make_change: pure fn(edit FuelLog) fails Refusal) {
  id = @chosen_id
  change_with_undo(news, cars => cars.change_log(id, make_change))
}

fn change<E>(make_change: pure fn(edit Garage) fails E, what: Str = "change") fails E {
  (seed, id) = (@older_log_seed, @chosen_id)
  before = if edit @sample is some(cars) {
    apply(edit cars, make_change)
  } else {
    @saved.change(cars => {
      cars = cars.with_ids(seed)
      apply(edit cars, make_change)
    })
  }

  offer_undo.stop()
  keep_choice(id, before)
  if before != @household { @history.record(before) }
  warn_if_unsaved(what)
}

// The notice at the top of the page may be far out of sight.
fn warn_if_unsaved(what: Str) {
  if not is_all_saved() {
    toasts.show("This browser couldn't save that {what}.", kind: :error)
  }
}

// Gives the news of a change, unless the driver has just been told that it wasn't saved.
pub fn announce(news: Str) {
  if is_all_saved() { toasts.show(news, kind: :success) }
}

// Returns the cars as they were, which may be newer than those on show if another tab has just
// saved.
fn apply<E>(edit cars: Garage, make_change: pure fn(edit Garage) fails E) -> Garage fails E {
  before = copy cars
  make_change(edit cars)
  before
}

// For a change that's made with one press, and has no form to show a refusal in.
fn change_with_undo(news: Str, make_change: pure fn(edit Garage) fails Refusal) {
  change(make_change) catch reason {
    toasts.show(words.refusal(reason), kind: :error)
    return
  }

  if is_all_saved() { offer_undo(news) }
}

// Any later change stops this, so the toast's button can only undo what the toast names.
action offer_undo(news: Text) {
  restart if running

  if await toasts.show_with_button(news, "Undo") { step_back() }
}

pub fn undo_change() {
  offer_undo.stop()
  step_back()
}

fn step_back() {
  var cars = copy @household
  if @history.undo(edit cars) { restore(cars) }
}

pub fn redo_change() {
  var cars = copy @household
  if @history.redo(edit cars) { restore(cars) }
}

fn restore(version: Garage) {
  (shown, id) = (copy @household, @chosen_id)
  if @is_sample {
    @sample = version
  } else {
    // If another tab has saved a moment ago, its work stands.
    @saved.change(cars => if cars == shown { cars = copy version })
  }

  if @household == version { keep_choice(id, shown) }
  warn_if_unsaved("change")
}

// Otherwise Undo would erase another tab's work, or save the sample over the driver's log.
fn forget_history() {
  offer_undo.stop()
  @history.clear()
}

pub fn open_sample() {
  @sample = sample_garage(calendar.today).with_ids(new_seed())
  choose(uuid.nil)
  forget_history()
}

pub fn close_sample() {
  (@sample, @wants_all) = (none, false)
  forget_history()
}
