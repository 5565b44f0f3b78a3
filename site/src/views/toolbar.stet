// The buttons that act on the whole log.
import browser
import icons { Icon }
import uploads
import widgets/dialog
import widgets/toasts
import ../calendar
import ../logbook
import ../words
import ../rules/backup { Backup }
import ../rules/garage { Garage }

var chosen_files: List<File> = []

pub view Toolbar() {
  live is_empty = logbook.household.cars.all(car => car.log.fills.is_empty())
  live is_new = @is_empty and logbook.household.cars.all(car => car.name == Garage().cars[0].name)

  <div class="row end">
    <button
      class="ghost icon"
      aria-label="Undo last change"
      data-tip="Undo"
      disabled={not logbook.can_undo}
      on.click={logbook.undo_change()}
    >
      <Icon name={icons.undo_2}/>
    </button>
    <button
      class="ghost icon"
      aria-label="Redo"
      data-tip="Redo"
      disabled={not logbook.can_redo}
      on.click={logbook.redo_change()}
    >
      <Icon name={icons.redo_2}/>
    </button>
    // A real log that was imported into the sample would be lost with it.
    if not logbook.is_sample {
      <uploads.FileButton
        class="ghost"
        aria-label="Import"
        accept=".csv,text/csv"
        multiple={false}
        on.files={@chosen_files.extend(value)}
      >
        <Icon name={icons.upload}/><span class="wide-only">"Import"</span>
      </uploads.FileButton>
    }
    <button class="ghost" aria-label="Export" disabled={@is_empty} on.click={export_file()}>
      <Icon name={icons.download}/><span class="wide-only">"Export"</span>
    </button>
    if not logbook.is_sample {
      <button
        class="ghost icon"
        aria-label="Erase log"
        data-tip="Erase log"
        disabled={@is_new}
        on.click={erase()}
      >
        <Icon name={icons.trash_2}/>
      </button>
    }
  </div>
}

fn export_file() {
  logbook.save_ids()
  name = if logbook.is_sample { "sample" } else { "{calendar.today}" }
  Files.download(File([backup.to_csv(logbook.household)], "fill-up-{name}.csv"))
}

// This is a task because a question is withdrawn if it comes from the file button's own action.
task import_chosen_files {
  run while not @chosen_files.is_empty()

  while @chosen_files.first() is some(file) {
    await import_file(file)
    _ = @chosen_files.remove(0)
  }
}

fn import_file(file: File) {
  text = await Files.read_text(file) else return refuse_import("The file isn't UTF-8 text.")
  contents = backup.from_csv(text, calendar.today) catch problem {
    return refuse_import("Check the file: {problem.reason}.")
  }

  in_file = match contents {
    :unnamed(rows) => rows
    :named([car]) => car.rows
    :named(_) => return refuse_import("A file can have only one car for now.")
  }

  settled = await settle_readings(in_file.matched_by_id(logbook.current))
  count_before = logbook.current.fills.size
  logbook.import_backup(settled) catch reason { return refuse_import(words.refusal(reason)) }

  added = logbook.current.fills.size - count_before
  var news = "Imported {added.with_noun("fill", "fills")}."
  if added < settled.fills.size {
    news.add(" Skipped {settled.fills.size - added} that you already have.")
  }

  toasts.show(news, kind: :success)
  await settle_gaps(settled)
}

// Two real fills can be alike, so only the driver can say whether these are.
fn settle_readings(file: Backup) -> Backup {
  corrected = backup.with_corrected_readings(file.fills, logbook.current)
  var pairs = List<Text>()
  for i, fill in file.fills {
    if corrected[i] == fill { continue }
    pairs.push("{words.stop(fill)}, which you have at {words.miles(corrected[i].odometer)}")
  }

  if pairs.is_empty() { return file }
  are_different = await dialog.confirm(
    "Skip {pairs.size.with_noun("receipt", "receipts")} that you seem to have already?",
    detail: "The date, the amount and the total match, but the reading doesn't. The file has {words.first_few(pairs)}.",
    accept: "Import anyway",
    decline: "Skip",
  )
  if are_different { file } else { file.with_readings_of(corrected) }
}

fn settle_gaps(file: Backup) {
  gaps = backup.disputed_gaps(file.fills, logbook.current)
  waiting = backup.disputed_waiting_gaps(file, logbook.current)
  var named = gaps.map(gap => "before {words.miles(gap.to)}")
  for gap in waiting {
    place = "{gap.side.name} {words.miles(gap.reading)}"
    if not named.has(place) { named.push(place) }
  }

  if named.is_empty() { return }
  places = words.first_few(named)
  if await dialog.confirm(
    "Is a fill still missing?",
    detail: "The file says that you missed a fill {places}. Your log doesn't, which is right if you've settled that since you saved the file.",
    accept: "A fill is missing",
    decline: "My log is right",
  ) {
    logbook.mark_missing(gaps, waiting)
  }
}

fn refuse_import(reason: Str) {
  toasts.show("Nothing was imported. {reason}", kind: :error, duration: 0s)
}

action erase() {
  skip if running

  detail =
    "This erases every car and all of its receipts. Export first if you'd like to keep a copy."
  if await dialog.confirm(
    "Erase the whole log?",
    detail: detail,
    accept: "Erase",
    is_destructive: true,
  ) {
    logbook.erase()
  }
}
