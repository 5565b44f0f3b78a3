// Gives each of a file's cars to one of the household's. Its rows are then merged as in backup.stet.
import uuid { Uuid }
import ./backup { Backup, FileCar, import_into }
import ./fill { Fill }
import ./garage { Car, Garage, Name, is_same_name, seed_for_car }
import ./log { FuelLog, Refusal }

// Each case starts with the name of the car that can't be imported.
pub type ImportRefusal =
  | misfit(Name, Refusal)
  | shares_car(Name, other: Name, shared: Name)
  | no_room(Name)

pub fn destination(garage: Garage, from: FileCar) -> read Car? {
  garage.cars.first_where(car => is_origin(car, from))
    else garage.cars.first_where(car => is_same_name(car.name, from.name))
}

fn is_origin(car: Car, from: FileCar) -> Bool {
  car.backup_id is not none and car.backup_id == from.backup_id
}

// The rows as they concern the car that they go to. Those that it has are under its own readings,
// and those that another car has are gone.
pub fn rows_for(garage: Garage, from: FileCar) -> Backup {
  own = destination(garage, from)
  others = garage.cars.filter(car => car.id != own?.id)
  elsewhere = Set.of(others.flat_map(car => car.log.fills).filter_map(fill => fill.id))
  from.rows
    .without(fill => fill.id is some(id) and elsewhere.has(id))
    .matched_by_id(own?.log else FuelLog())
}

// Gives an id to each car and receipt that has none.
pub fn with_ids(file: [FileCar], seed: Uuid) -> List<FileCar> {
  List.filled_by(file.size, at => {
    (car, own_seed) = (file[at], seed_for_car(seed, at))
    rows = Backup { ..car.rows, fills: car.rows.fills.map(fill => fill.with_id(own_seed)) }
    FileCar { ..car, backup_id: car.backup_id else own_seed, rows }
  })
}

// New cars get their ids from `seed`.
pub fn import_cars(edit garage: Garage, file: [FileCar], seed: Uuid) fails ImportRefusal {
  claim if fails { identical(garage, old garage) }

  var next = if gives_way(garage, file) { Garage(new_car(file[0], seed)) } else { garage }
  var senders = Map<Uuid, Name>()
  for at, from in file {
    rows = rows_for(next, from)
    if destination(next, from) is some(car) {
      if senders.get(car.id) is some(other) {
        fail ImportRefusal.shares_car(from.name, other, car.name)
      }
    } else {
      if rows.fills.is_empty() { continue }
      next.add(new_car(from, seed_for_car(seed, at))) catch _ {
        fail ImportRefusal.no_room(from.name)
      }
    }

    car = destination(next, from) else panic("the car was found or made")
    (id, name) = (car.id, copy car.name)
    senders[id] = from.name
    next.change_log(id, log => import_into(edit log, rows)) catch reason {
      fail ImportRefusal.misfit(name, reason)
    }
  }

  garage = next
}

// One empty car gives way to the file's, unless it's one of them.
fn gives_way(garage: Garage, file: [FileCar]) -> Bool {
  only = garage.cars[0]
  garage.cars.size == 1
    and only.log.fills.is_empty()
    and not file.is_empty()
    and not file.any(from => is_origin(only, from))
}

fn new_car(from: FileCar, id: Uuid) -> Car { Car { id, backup_id: from.backup_id, name: from.name } }
