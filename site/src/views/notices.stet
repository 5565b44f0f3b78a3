// Says so when the log on show isn't the one that the driver saved, or his car has gone.
import ../logbook

pub view Notices() {
  if logbook.is_sample {
    <div class="alert primary row" role="status">
      <span><b>"This is a sample."</b> " Try anything, since nothing here is saved."</span>
      <button class="small end" on.click={logbook.close_sample()}>"Back to my log"</button>
    </div>
  } else if logbook.has_save_failed {
    <p class="alert danger" role="alert">
      "This browser couldn't save your last change. Export your log before you close the page."
    </p>
  } else if logbook.is_unreadable {
    <p class="alert danger" role="alert">
      "The log saved in this browser can't be read. You can import a backup, or start a new log."
    </p>
  }
  if logbook.chosen is none {
    <p class="alert danger" role="alert">
      "Your car has been removed in another tab. Choose a car before you save a fill."
    </p>
  }
}
