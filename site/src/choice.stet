// Remembers the chosen car. Each tab has its own choice, and a new one starts with the latest.
import page
import uuid { Uuid }
import ./rules/garage { Garage }

const storage_key = "chosen-car"

// A tab's own choice stands even if that car has gone, so a reload doesn't choose for the driver.
pub fn recall(cars: Garage) -> Uuid {
  if read_from(:session) is some(id) { return id }
  if read_from(:local) is some(id) and cars.car(id) is not none { return id }
  cars.cars[0].id
}

fn read_from(area: page.StorageArea) -> Uuid? { uuid.parse(try Storage.get(area, storage_key)) }

// If the browser can't keep it, the choice still lasts until he leaves.
pub fn remember(id: Uuid, area: page.StorageArea) {
  claim before Storage.set(_, name, _) { name == "chosen-car" }

  _ = Storage.set(area, storage_key, "{id}")
}
