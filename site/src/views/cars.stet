// A tab for each car and one for them all, and the buttons that add, rename and remove them.
import browser
import icons { Icon }
import uuid { Uuid }
import widgets/dialog
import widgets/menus
import widgets/tabs
import ../choice
import ../household
import ../logbook
import ../standings
import ../words
import ../rules/garage { Car, max_cars, max_name_length, name_from }

type Tab = car(Uuid) | all_cars
type Job = add | rename(Car)

var open_job: Job? = none

pub view Cars() {
  live cars = household.garage.cars
  live items = @cars.map(car => Tab.car(car.id))
  live selected = if choice.shows_all { Tab.all_cars } else { Tab.car(choice.car_id) }

  task follow_choice {
    restart on @selected

    await next_draw()
    if Window.matches_media("(width < 960px)") { scroll_to_selected() }
  }

  <div class="cars">
    <tabs.Tabs
      id="cars"
      class="car-tabs"
      aria-label="Cars"
      items={if household.has_several_cars { @items + [Tab.all_cars] } else { @items }}
      selected={@selected}
      on.select={if value is :car(id) { choice.choose(id) } else { choice.show_all() }}
    >
      view label(tab) {
        if tab is :car(id) { <Label id={id}/> } else { "All cars" }
      }
    </tabs.Tabs>
    <menus.Menu class="ghost" aria-label="Edit cars">
      view label() {
        <Icon name={icons.car}/>
        <span class.wide-only={household.has_several_cars}>"Edit cars"</span>
      }
      <menus.MenuItem disabled={@cars.size == max_cars} on.click={@open_job = :add}>
        if @cars.size == max_cars { "Add a car ({max_cars} at most)" } else { "Add a car" }
      </menus.MenuItem>
      if choice.car is some(car) {
        <menus.MenuItem on.click={@open_job = :rename(car)}>"Rename {car.name}"</menus.MenuItem>
        <menus.MenuItem disabled={@cars.size == 1} on.click={remove(car)}>
          "Remove {car.name}"
        </menus.MenuItem>
      }
    </menus.Menu>
  </div>
  if @open_job is some(job) {
    <dialog.Dialog aria-labelledby="name-title" on.close={@open_job = none}>
      // The dialog is modal, so it always closes between one job and the next.
      <NameForm key="job" job={job}/>
    </dialog.Dialog>
  }
}

// This scrolls only the box of tabs, where `scroll_into_view` would move the page too.
fn scroll_to_selected() {
  tab = document.query_selector(".car-tabs [aria-selected=true]") else return
  list = tab.closest(".car-tabs") else return
  (inner, outer) = (tab.get_bounding_client_rect(), list.get_bounding_client_rect())
  if inner.top < outer.top or inner.bottom > outer.bottom {
    list.scroll_top += (inner.top + inner.bottom - outer.top - outer.bottom) / 2.0
  }
}

view Label(id: Uuid) {
  car = household.garage.car(id) else return

  <span class="name">{car.name}</span>
  if household.has_several_cars and standings.by_car.get(id) is some(brief) {
    if not brief.questioned.is_empty() { " " <span class="badge warning">"Question"</span> }
    if brief.has_decline { " " <span class="badge danger">"Decline"</span> }
  }
}

view NameForm(job: Job) {
  var typed: Text = if job is :rename(car) { car.name } else { "" }
  var problem = ""

  fn save() {
    name = name_from(@typed) else {
      @problem = "A name needs 1 to {max_name_length} characters."
      return
    }

    match job {
      :add => logbook.add_car(name)
      :rename(car) => logbook.rename_car(car.id, name)
    } catch reason {
      @problem = words.refusal(reason)
      return
    }

    @open_job = none
  }

  <form autocomplete="off" on.submit={save()} on.input={@problem = ""}>
    <h2 id="name-title">
      if job is :rename(car) { "Rename {car.name}" } else { "Add a car" }
    </h2>
    <label>"Name" <input autofocus value={edit @typed}/></label>
    if not @problem.is_empty() { <p class="alert danger" role="alert">{@problem}</p> }
    <div class="row">
      <button type="button" class="end" on.click={@open_job = none}>"Cancel"</button>
      <button class="primary">
        if job == :add { "Add car" } else { "Rename" }
      </button>
    </div>
  </form>
}

action remove(car: Car) {
  skip if running

  receipts = car.log.fills.size.with_noun("receipt", "receipts")
  if await dialog.confirm(
    "Remove {car.name}?",
    detail: "That removes its {receipts} and {words.dollars(car.log.spent())} of spending.",
    accept: "Remove",
    is_destructive: true,
  ) {
    logbook.remove_car(car)
  }
}
