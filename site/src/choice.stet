// The chosen car. Each tab has its own choice, and a new one starts with the latest.
import page
import uuid { Uuid }
import ./household
import ./saving
import ./rules/garage { Car, Garage }
import ./rules/log { FuelLog }

const storage_key = "chosen-car"

// A log that can't be read hasn't had a car removed, so he starts with the new log's.
var own_choice = if saving.is_unreadable { uuid.nil } else { recall(saving.garage) }
var sample_choice = uuid.nil

pub live car_id = if household.is_sample { @sample_choice } else { @own_choice }

// This is none once another tab has removed the car.
pub live car: Car? = household.garage.car(@car_id)
pub live log: FuelLog = @car?.log else FuelLog()

// Looking at all the cars leaves the choice as it is.
var wants_all = false
pub live shows_all = @wants_all and household.has_several_cars

// Otherwise a tab that had never chosen would take another's choice when it's reloaded.
task keep_first_choice { remember(@own_choice, :session) }

pub fn show_all() { @wants_all = true }
pub fn show_one() { @wants_all = false }

pub fn choose(id: Uuid) {
  show_one()
  if household.is_sample {
    @sample_choice = id
  } else {
    @own_choice = id
    for area in [page.StorageArea.session, :local] { remember(id, area) }
  }
}

// When a change of the driver's own takes his car away, he gets the first.
pub fn follow_change(before: Garage) {
  was_there = before.car(@car_id) is not none
  if was_there and @car is none { choose(household.garage.cars[0].id) }
}

// A tab's own choice stands even if that car has gone, so a reload doesn't choose for the driver.
fn recall(cars: Garage) -> Uuid {
  if read_from(:session) is some(id) { return id }
  if read_from(:local) is some(id) and cars.car(id) is not none { return id }
  cars.cars[0].id
}

fn read_from(area: page.StorageArea) -> Uuid? { uuid.parse(try Storage.get(area, storage_key)) }

// If the browser can't keep it, the choice still lasts until he leaves.
fn remember(id: Uuid, area: page.StorageArea) {
  claim before Storage.set(_, name, _) { name == "chosen-car" }

  _ = Storage.set(area, storage_key, "{id}")
}
