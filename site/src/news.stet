// Tells the driver how a change went. Good news is given only if everything is saved.
import widgets/toasts
import ./household
import ./saving

// The sample has nothing to save.
pub fn is_all_saved() -> Bool { household.is_sample or not saving.has_failed }

// Gives the news of a change, unless the driver has just been told that it wasn't saved.
pub fn announce(message: Str) {
  if is_all_saved() { toasts.show(message, kind: :success) }
}

// The notice at the top of the page may be far out of sight.
pub fn warn_if_unsaved(what: Str) {
  if not is_all_saved() {
    toasts.show("This browser couldn't save that {what}.", kind: :error)
  }
}
