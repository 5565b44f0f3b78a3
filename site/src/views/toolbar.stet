// The buttons that act on the whole log.
import browser
import icons { Icon }
import uploads
import widgets/dialog
import ../calendar
import ../history
import ../household
import ../logbook
import ../rules/backup
import ../rules/garage { default_name }
import ./importer { import_files }

pub view Toolbar() {
  live is_empty = household.garage.cars.all(car => car.log.fills.is_empty())
  live is_new = @is_empty and household.garage.cars.all(car => car.name == default_name)

  <div class="row end">
    <button
      class="ghost icon"
      aria-label="Undo last change"
      data-tip="Undo"
      disabled={not history.can_undo}
      on.click={history.undo_change()}
    >
      <Icon name={icons.undo_2}/>
    </button>
    <button
      class="ghost icon"
      aria-label="Redo"
      data-tip="Redo"
      disabled={not history.can_redo}
      on.click={history.redo_change()}
    >
      <Icon name={icons.redo_2}/>
    </button>
    // A real log that was imported into the sample would be lost with it.
    if not household.is_sample {
      <uploads.FileButton
        class="ghost"
        aria-label="Import"
        accept=".csv,text/csv"
        multiple={false}
        on.files={import_files(value)}
      >
        <Icon name={icons.upload}/><span class="wide-only">"Import"</span>
      </uploads.FileButton>
    }
    <button class="ghost" aria-label="Export" disabled={@is_empty} on.click={export_file()}>
      <Icon name={icons.download}/><span class="wide-only">"Export"</span>
    </button>
    if not household.is_sample {
      <button
        class="ghost icon"
        aria-label="Erase log"
        data-tip="Erase log"
        disabled={@is_new}
        on.click={erase()}
      >
        <Icon name={icons.trash_2}/>
      </button>
    }
  </div>
}

fn export_file() {
  logbook.save_ids()
  name = if household.is_sample { "sample" } else { "{calendar.today}" }
  Files.download(File([backup.to_csv(household.garage)], "fill-up-{name}.csv"))
}

action erase() {
  skip if running

  detail =
    "This erases every car and all of its receipts. Export first if you'd like to keep a copy."
  if await dialog.confirm(
    "Erase the whole log?",
    detail: detail,
    accept: "Erase",
    is_destructive: true,
  ) {
    logbook.erase()
  }
}
