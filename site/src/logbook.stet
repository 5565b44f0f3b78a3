// Everything that the driver can do to his cars and their logs. To add an action, call one of the
// first two functions: `change` if a form or an import reports how it went, and `change_with_undo`
// if it's made with one press.
import uuid { Uuid }
import widgets/toasts
import ./choice
import ./history
import ./household
import ./news
import ./saving { new_seed }
import ./words
import ./rules/adding { add_to }
import ./rules/car_rows { FileCar }
import ./rules/fill { Fill }
import ./rules/garage { Car, Garage, Name }
import ./rules/importing { ImportRefusal, import_cars, with_ids }
import ./rules/log { Refusal, WaitingGap }
import ./rules/merging { Gap, add_waiting_gaps }
import ./rules/review { Reviewed }
import ./rules/stretches { Stretch }

// Makes the change and saves it, or fails with the refusal. If the browser can't save it, the
// warning calls it `what`.
fn change<E>(make_change: pure fn(edit Garage) fails E, what: Str = "change") fails E {
  before = household.write(make_change)
  history.record(before)
  choice.follow_change(before)
  news.warn_if_unsaved(what)
}

// The same, but a toast gives the refusal, or else `message` and an Undo button.
fn change_with_undo(message: Str, make_change: pure fn(edit Garage) fails Refusal) {
  change(make_change) catch reason {
    toasts.show(words.refusal(reason), kind: :error)
    return
  }

  if news.is_all_saved() { history.offer_undo(message) }
}

pub fn add_car(name: Name) fails Refusal {
  car = Car { id: new_seed(), backup_id: new_seed(), name }
  change(cars => cars.add(car))
  choice.choose(car.id)
}

pub fn rename_car(id: Uuid, name: Name) fails Refusal { change(cars => cars.rename(id, name)) }

pub fn remove_car(car: Car) {
  change_with_undo("{car.name} removed.", cars => cars.remove(car))
}

pub fn erase() {
  car = Car { id: new_seed(), backup_id: new_seed() }
  change_with_undo("Log erased.", cars => { cars = Garage(car) })
}

// `closing` is a stretch that the fill was missing from.
pub fn add(fill: Fill, closing: read Stretch? = none) fails Refusal {
  (car, receipt) = (choice.car_id, fill.with_id(new_seed()))
  change(cars => cars.change_log(car, log => add_to(edit log, receipt, closing)), what: "fill")
}

pub fn correct(original: Fill, corrected: Fill) fails Refusal {
  car = choice.car_id
  change(cars => cars.change_log(car, log => log.correct(original, corrected)))
}

pub fn move_to(car: Uuid, original: Fill, corrected: Fill) fails Refusal {
  from = choice.car_id
  change(cars => cars.move_fill(from, original, car, corrected))
}

pub fn delete(fill: Fill) {
  passes_gap = fill.follows_gap and choice.log.fills.size > 1
  message = if passes_gap {
    "Fill deleted. Its gap passes to your next fill."
  } else {
    "Fill deleted."
  }

  car = choice.car_id
  change_with_undo(message, cars => cars.change_log(car, log => log.delete(fill)))
}

pub fn leave_out(stretch: Stretch) {
  message = "That stretch is left out of your mpg. Its receipts still count as spent."
  (car, from, to) = (choice.car_id, stretch.start.odometer, stretch.end.odometer)
  change_with_undo(message, cars => cars.change_log(car, log => log.set_gap(from, to, true)))
}

pub fn count_again(stretch: Stretch) {
  message = "That stretch counts toward your mpg again."
  (car, from, to) = (choice.car_id, stretch.start.odometer, stretch.end.odometer)
  change_with_undo(message, cars => cars.change_log(car, log => log.set_gap(from, to, false)))
}

pub fn confirm(doubt: Reviewed) {
  mpg = doubt.measure?.mpg() else return
  message = "Good driving. {words.mpg(mpg)} it is."
  car = choice.car_id
  change_with_undo(
    message,
    cars => cars.change_log(car, log => log.confirm(doubt.stretch.end, mpg)),
  )
}

pub fn import_backup(file: [FileCar]) fails ImportRefusal {
  (known, seed) = (with_ids(file, new_seed()), new_seed())
  change(cars => import_cars(edit cars, known, seed))
}

pub fn mark_missing(car: Uuid, gaps: [Gap], waiting: [WaitingGap]) {
  change_with_undo("Those miles are left out of your mpg.", cars => cars.change_log(car, log => {
    for gap in gaps { log.set_gap(gap.from, gap.to, true) }
    add_waiting_gaps(edit log, waiting)
  }))
}

// A backup's ids are of use only if the saved log has them too.
pub fn save_ids() {
  if not household.is_sample and saving.lacks_ids() {
    change(_ => {})
  }
}
