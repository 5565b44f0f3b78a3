// Says so when the log on show isn't the one that the driver saved, or his car has gone.
import ../choice
import ../household
import ../saving

pub view Notices() {
  if household.is_sample {
    <div class="alert primary row" role="status">
      <span><b>"This is a sample."</b> " Try anything, since nothing here is saved."</span>
      <button class="small end" on.click={household.close_sample()}>"Back to my log"</button>
    </div>
  } else if saving.has_failed {
    <p class="alert danger" role="alert">
      "This browser couldn't save your last change. Export your log before you close the page."
    </p>
  } else if saving.is_unreadable {
    <p class="alert danger" role="alert">
      "The log saved in this browser can't be read. You can import a backup, or start a new log."
    </p>
  }
  if choice.car is none {
    <p class="alert danger" role="alert">
      "Your car has been removed in another tab. Choose a car before you save a fill."
    </p>
  }
}
