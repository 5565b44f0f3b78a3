// Imports a file, and asks the driver what only he can say about it.
import browser
import widgets/dialog
import widgets/toasts
import ../calendar
import ../household
import ../logbook
import ../news
import ../words
import ../rules/backup
import ../rules/car_rows { FileCar }
import ../rules/fill { Fill }
import ../rules/garage { Car }
import ../rules/importing { destination, free_name, namesake, rows_for }
import ../rules/merging { disputed_gaps, disputed_waiting_gaps }
import ../rules/twins { find_twins }

// Each of these asks which of the driver's cars a file's rows are for, if any.
type Question = which_car | same_car(from: FileCar, own: Car)
type Answer = mine(Car) | another

var chosen_files: List<File> = []
var question: Question? = none
var answer: Answer? = none

pub fn import_files(files: [File]) { @chosen_files.extend(files) }

// This is a task because a question is withdrawn if it comes from the file button's own action.
task import_chosen_files {
  run while not @chosen_files.is_empty()

  while @chosen_files.first() is some(file) {
    await import_file(file)
    _ = @chosen_files.remove(0)
  }
}

fn import_file(file: File) {
  text = await Files.read_text(file) else return refuse_import("The file isn't UTF-8 text.")
  contents = backup.from_csv(text, calendar.today) catch problem {
    return refuse_import("Check the file: {problem.reason}.")
  }

  in_file: List<FileCar> = match contents {
    :named(cars) => await settle_namesake(cars) else return
    :unnamed(rows) => {
      car = await which_car() else return
      [FileCar { name: car.name, backup_id: car.backup_id, rows }]
    }
  }

  settled = await settle_readings(in_file)
  count_before = household.garage.fills().size
  logbook.import_backup(settled) catch reason { return refuse_import(words.import_refusal(reason)) }

  added = household.garage.fills().size - count_before
  skipped = in_file.sum(car => car.rows.fills.size) - added
  var message = "Imported {added.with_noun("fill", "fills")}."
  if skipped > 0 { message.add(" Skipped {skipped} that you already have.") }
  news.announce(message)
  for car in settled { await settle_gaps(car) }
}

// These three return none if he cancels.
fn which_car() -> Car? {
  if not household.has_several_cars { return household.garage.cars[0] }
  if await ask(:which_car) is some(:mine(car)) { car } else { none }
}

fn settle_namesake(take file: List<FileCar>) -> List<FileCar>? {
  for at in 0..file.size {
    own = namesake(household.garage, file[at]) else continue
    reply = try await ask(:same_car(file[at], own))
    if reply == :another { file[at].name = free_name(household.garage, file) }
  }

  file
}

fn ask(take asked: Question) -> Answer? {
  @question = asked
  await until @question is none
  @answer.take()
}

fn reply_with(take reply: Answer?) { (@question, @answer) = (none, reply) }

pub view ImportQuestion() {
  if @question is some(question) {
    <dialog.AlertDialog aria-labelledby="import-title" on.close={reply_with(none)}>
      <div class="stack">
        match question {
          :which_car => <WhichCar/>
          :same_car(from, own) => <SameCar from={from} own={own}/>
        }
        <button class="ghost" autofocus on.click={reply_with(none)}>"Cancel"</button>
      </div>
    </dialog.AlertDialog>
  }
}

view WhichCar() {
  <hgroup>
    <h2 id="import-title">"Which car is this file for?"</h2>
    <p>"It doesn't name one."</p>
  </hgroup>
  for car in household.garage.cars {
    <button class="car" on.click={reply_with(:mine(car))}>{car.name}</button>
  }
}

view SameCar(from: FileCar, own: Car) {
  <hgroup>
    <h2 id="import-title">"Is this the same car?"</h2>
    <p>
      "The file's car and yours are both named {own.name}, but have no receipt in common. The file's was last at {latest(from.rows.fills)}, and yours at {latest(own.log.fills)}."
    </p>
  </hgroup>
  <button on.click={reply_with(:mine(own))}>"Yes, it's the same car"</button>
  <button on.click={reply_with(:another)}>"No, it's a different car"</button>
}

fn latest(fills: [Fill]) -> Text {
  words.stop(fills.max_by(fill => fill.odometer) else panic("both cars have receipts"))
}

// Two real fills can be alike, so only the driver can say whether these are.
fn settle_readings(file: List<FileCar>) -> List<FileCar> {
  (twins, skipping) = find_twins(household.garage, file)
  if twins.is_empty() { return file }
  pairs = twins.map(twin => {
    owner = twin.elsewhere.map(name => "{name} has") else "you have"
    "{words.stop(twin.row)}, which {owner} at {words.miles(twin.reading)}"
  })

  differing = if twins.all(it => it.elsewhere is none) { "reading" } else { "car or the reading" }
  are_different = await dialog.confirm(
    "Skip {pairs.size.with_noun("receipt", "receipts")} that you seem to have already?",
    detail: "The date, the amount and the total match, but the {differing} doesn't. The file has {words.first_few(pairs)}.",
    accept: "Import anyway",
    decline: "Skip",
  )
  if are_different { file } else { skipping }
}

fn settle_gaps(from: FileCar) {
  car = destination(household.garage, from) else return
  file = rows_for(household.garage, from)
  gaps = disputed_gaps(file.fills, car.log)
  waiting = disputed_waiting_gaps(file, car.log)
  var named = gaps.map(gap => "before {words.miles(gap.to)}")
  for gap in waiting {
    place = "{gap.side.name} {words.miles(gap.reading)}"
    if not named.has(place) { named.push(place) }
  }

  if named.is_empty() { return }
  places = words.first_few(named)
  if await dialog.confirm(
    if household.has_several_cars {
      "Is a fill still missing from {car.name}?"
    } else {
      "Is a fill still missing?"
    },
    detail: "The file says that you missed a fill {places}. Your log doesn't, which is right if you've settled that since you saved the file.",
    accept: "A fill is missing",
    decline: "My log is right",
  ) {
    logbook.mark_missing(car.id, gaps, waiting)
  }
}

fn refuse_import(reason: Str) {
  toasts.show("Nothing was imported. {reason}", kind: :error, duration: 0s)
}
