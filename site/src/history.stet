// Undo and Redo, which cover every change to every car.
import extra/undo
import widgets/toasts
import ./choice
import ./household
import ./news
import ./rules/garage { Garage }

var versions = undo.History<Garage>.new(max_steps: 50)
pub live can_undo = @versions.can_undo()
pub live can_redo = @versions.can_redo()

// `before` is the cars as they were before the change that has just been made.
pub fn record(before: Garage) {
  offer_undo.stop()
  if before != household.garage { @versions.record(before) }
}

// Otherwise Undo would erase another tab's work, or save the sample over the driver's log.
pub fn forget() {
  offer_undo.stop()
  @versions.clear()
}

// Any later change stops this, so the toast's button can only undo what the toast names.
pub action offer_undo(message: Text) {
  restart if running

  if await toasts.show_with_button(message, "Undo") { step_back() }
}

pub fn undo_change() {
  offer_undo.stop()
  step_back()
}

fn step_back() {
  var cars = copy household.garage
  if @versions.undo(edit cars) { restore(cars) }
}

pub fn redo_change() {
  var cars = copy household.garage
  if @versions.redo(edit cars) { restore(cars) }
}

fn restore(version: Garage) {
  shown = copy household.garage
  household.put_back(shown, version)
  if household.garage == version { choice.follow_change(shown) }
  news.warn_if_unsaved("change")
}
