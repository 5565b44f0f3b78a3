// The dialog in which a fill is corrected, moved or deleted, or a forgotten one is added.
import uuid { Uuid }
import widgets/dialog
import ../choice
import ../household
import ../logbook
import ../news
import ../words
import ../rules/entry { Entry }
import ../rules/fill { Fill }
import ../rules/stretches { Stretch }
import ./fill_fields { FillFields }

type Job = correct(Fill) | add_missing(Stretch)

var open_job: Job? = none

pub fn correct(fill: Fill) { @open_job = :correct(fill) }
pub fn add_missing(stretch: Stretch) { @open_job = :add_missing(stretch) }

pub view Editor() {
  if @open_job is some(job) {
    <dialog.AlertDialog aria-labelledby="editor-title" on.close={@open_job = none}>
      // The dialog is modal, so it always closes between one job and the next.
      <Form key="job" job={job}/>
    </dialog.AlertDialog>
  }
}

view Form(job: Job) {
  var entry = if job is :correct(fill) { Entry.from(fill) } else { Entry { date: none } }
  var car_id = choice.car_id
  var problem = ""

  live new_car = if @car_id == choice.car_id { none } else { household.garage.car(@car_id) }

  fn save() {
    fill = @entry.fill() else return
    carry_out(job, fill, @car_id) catch reason {
      lead = if @new_car is some(car) { "It can't be moved to {car.name}. " } else { "" }
      @problem = lead + words.refusal(reason)
      return
    }

    done = if job is :correct(_) { "Fill updated." } else { "Fill added." }
    news.announce(@new_car.map(car => "Fill moved to {car.name}.") else done)
    @open_job = none
  }

  <form autocomplete="off" on.submit={save()} on.input={@problem = ""}>
    if job is :add_missing(stretch) {
      <hgroup>
        <h2 id="editor-title">"Add the missing fill"</h2>
        <p>
          "It belongs between {words.stop(stretch.start)} and {words.stop(stretch.end)}. If you don't know the reading, guess it and choose Partial fill. The guess then won't affect your mpg."
        </p>
      </hgroup>
      <FillFields entry={edit @entry} gap_label="Another fill is still missing from this stretch"/>
    } else {
      <h2 id="editor-title">"Edit fill"</h2>
      if household.has_several_cars or @car_id != choice.car_id {
        <label>
          "Car"
          <select value={@car_id} on.change={@car_id = value}>
            for car in household.garage.cars {
              <option value="{car.id}">{car.name}</option>
            }
          </select>
        </label>
      }
      <FillFields entry={edit @entry}/>
    }
    if not @problem.is_empty() { <p class="alert danger" role="alert">{@problem}</p> }
    <div class="row">
      if job is :correct(original) {
        <button type="button" class="ghost danger" on.click={delete(original)}>"Delete"</button>
      }
      <button type="button" class="end" on.click={@open_job = none}>"Cancel"</button>
      <button class="primary">
        if job is :correct(_) { "Save changes" } else { "Add fill" }
      </button>
    </div>
  </form>
}

fn carry_out(job: Job, fill: Fill, car: Uuid) {
  match job {
    :correct(original) if car != choice.car_id => logbook.move_to(car, original, fill)
    :correct(original) => logbook.correct(original, fill)
    :add_missing(stretch) => logbook.add(fill, closing: stretch)
  }
}

fn delete(fill: Fill) {
  logbook.delete(fill)
  @open_job = none
}
