// The dialog in which a fill is corrected or deleted.
import widgets/dialog
import widgets/toasts
import ../logbook
import ../words
import ../rules/entry { Entry }
import ../rules/fill { Fill }
import ./fill_fields { FillFields }

var editing: Fill? = none

pub fn correct(fill: Fill) { @editing = fill }

pub view Editor() {
  if @editing is some(fill) {
    <dialog.AlertDialog aria-label="Edit fill" on.close={@editing = none}>
      <Correction key={fill.odometer} original={fill}/>
    </dialog.AlertDialog>
  }
}

view Correction(original: Fill) {
  var entry = Entry.from(original)
  var problem = ""

  fn save() {
    corrected = @entry.fill() else return
    logbook.correct(original, corrected) catch reason {
      @problem = words.refusal(reason)
      return
    }

    @editing = none
    toasts.show("Fill updated.", kind: :success)
  }

  fn delete() {
    logbook.delete(original)
    @editing = none
  }

  <form autocomplete="off" on.submit={save()} on.input={@problem = ""}>
    <h2>"Edit fill"</h2>
    <FillFields entry={edit @entry}/>
    if not @problem.is_empty() { <p class="alert danger" role="alert">{@problem}</p> }
    <div class="row">
      <button type="button" class="ghost danger" on.click={delete()}>"Delete"</button>
      <button type="button" class="end" on.click={@editing = none}>"Cancel"</button>
      <button class="primary">"Save changes"</button>
    </div>
  </form>
}
