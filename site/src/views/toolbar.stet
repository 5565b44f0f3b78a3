// The buttons that act on the whole log.
import icons { Icon }
import ../logbook

pub view Toolbar() {
  <div class="row end">
    <button
      class="ghost icon"
      aria-label="Undo last change"
      data-tip="Undo"
      disabled={not logbook.can_undo}
      on.click={logbook.undo_change()}
    >
      <Icon name={icons.undo_2}/>
    </button>
    <button
      class="ghost icon"
      aria-label="Redo"
      data-tip="Redo"
      disabled={not logbook.can_redo}
      on.click={logbook.redo_change()}
    >
      <Icon name={icons.redo_2}/>
    </button>
  </div>
}
