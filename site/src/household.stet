// The cars on show. They're the saved ones, unless the driver has opened the sample.
import uuid
import ./calendar
import ./choice
import ./history
import ./saving
import ./rules/garage { Garage }
import ./rules/sample { sample_garage }

// While the sample is open it takes every change, so it never mixes with real receipts.
var sample: Garage? = none
pub live is_sample = @sample is not none

pub live garage: Garage = @sample else saving.garage
pub live has_several_cars = @garage.cars.size > 1

pub fn open_sample() {
  @sample = sample_garage(calendar.today).with_ids(saving.new_seed())
  choice.choose(uuid.nil)
  history.forget()
}

pub fn close_sample() {
  @sample = none
  choice.show_one()
  history.forget()
}

// This is the step of `logbook.change` that writes. It returns the cars as they were.
pub fn write<E>(make_change: pure fn(edit Garage) fails E) -> Garage fails E {
  if edit @sample is some(cars) {
    before = copy cars
    make_change(edit cars)
    before
  } else {
    saving.save(make_change)
  }
}

// This is the step of Undo and Redo that writes.
pub fn put_back(shown: Garage, version: Garage) {
  if @is_sample { @sample = version } else { saving.save_in_place_of(shown, version) }
}
