// Gives each of a file's cars to one of the household's. Its rows are then merged as in
// merging.stet.
import uuid { Uuid }
import ./car_rows { CarRows, FileCar }
import ./garage { Car, Garage, Name, default_name, is_same_name, seed_for_car }
import ./log { FuelLog, Refusal, has_all_keeping_marks, has_id }
import ./matching { matched_by_id }
import ./merging { import_into }

// Each case starts with the name of the car that can't be imported.
pub type ImportRefusal =
  | misfit(Name, Refusal)
  | shares_car(Name, other: Name, shared: Name)
  | no_room(Name)

pub fn destination(garage: Garage, from: FileCar) -> read Car? {
  spec has_origin = from.backup_id is not none
    and any car in garage.cars { car.backup_id == from.backup_id }
  spec has_name = any car in garage.cars { is_same_name(car.name, from.name) }
  claim match result {
    some(car) => garage.cars.has(car)
      and if has_origin {
        car.backup_id == from.backup_id
      } else if has_name {
        is_same_name(car.name, from.name)
      } else {
        was_imported_as(car, from)
      }
    none => not has_origin
      and not has_name
      and every car in garage.cars { not was_imported_as(car, from) }
  }

  garage.cars.first_where(car => is_origin(car, from))
    else garage.cars.first_where(car => is_same_name(car.name, from.name))
    else garage.cars.first_where(car => was_imported_as(car, from))
}

// An export that has another car's id needs more than a name which this one no longer has.
fn was_imported_as(car: Car, from: FileCar) -> Bool {
  car.imported_as is some(name)
    and is_same_name(name, from.name)
    and (from.backup_id is none or shares_receipt(car, from))
}

fn is_origin(car: Car, from: FileCar) -> Bool {
  car.backup_id is not none and car.backup_id == from.backup_id
}

fn shares_receipt(car: Car, from: FileCar) -> Bool {
  claim result == any row in from.rows.fills { has_id(car.log.fills, row.id) }

  ids = receipt_ids([car])
  from.rows.fills.any(row => row.id is some(id) and ids.has(id))
}

// Every log starts with a car of one name, so that name is no sign that an exported car is this
// one. Returns the car that it would go to for no better reason.
pub fn namesake(garage: Garage, from: FileCar) -> read Car? {
  spec is_stranger = from.backup_id is not none
    and is_same_name(from.name, "My car")
    and every car in garage.cars { car.backup_id != from.backup_id }
  claim (result is not none)
    == (is_stranger and any car in garage.cars {
      is_same_name(car.name, "My car")
        and not car.log.fills.is_empty()
        and every row in from.rows.fills { not has_id(car.log.fills, row.id) }
    })

  if from.backup_id is none or not is_same_name(from.name, default_name) { return none }
  car = try destination(garage, from)
  if is_origin(car, from) or car.log.fills.is_empty() or shares_receipt(car, from) { return none }
  car
}

// The first numbered name that no car has, and that none of the file's cars is about to take.
pub fn free_name(garage: Garage, file: [FileCar]) -> Name {
  claim every car in garage.cars { not is_same_name(car.name, result) }

  arriving = file.filter(from => not garage.cars.any(car => is_origin(car, from)))
  var number = 2
  loop {
    name = Name.of("{default_name} {number}") else panic("a number fits in a name")
    is_taken = garage.cars.any(car => is_same_name(car.name, name))
      or arriving.any(from => is_same_name(from.name, name))
    if not is_taken { return name }
    number += 1
  }
}

// The rows as they concern the car that they go to. Those that it has are under its own readings,
// and those that another car has are gone.
pub fn rows_for(garage: Garage, from: FileCar) -> CarRows {
  claim every car in garage.cars {
    car.id == destination(garage, from)?.id
      or every row in result.fills { not has_id(car.log.fills, row.id) }
  }

  own = destination(garage, from)
  others = garage.cars.filter(car => car.id != own?.id)
  elsewhere = receipt_ids(others)
  kept = from.rows.without(fill => fill.id is some(id) and elsewhere.has(id))
  matched_by_id(kept, own?.log else FuelLog())
}

fn receipt_ids(cars: [Car]) -> Set<Uuid> {
  claim every id: Uuid {
    result.has(id) == any car in cars { has_id(car.log.fills, id) }
  }

  var ids = Set<Uuid>()
  for car in cars {
    for fill in car.log.fills {
      if fill.id is some(id) { ids.add(id) }
    }
  }

  ids
}

// Gives an id to each receipt that has none.
pub fn with_ids(file: [FileCar], seed: Uuid) -> List<FileCar> {
  List.filled_by(file.size, at => {
    (car, own_seed) = (file[at], seed_for_car(seed, at))
    rows = CarRows { ..car.rows, fills: car.rows.fills.map(fill => fill.with_id(own_seed)) }
    FileCar { ..car, rows }
  })
}

// New cars get their ids from `seed`.
pub fn import_cars(edit garage: Garage, file: [FileCar], seed: Uuid) fails ImportRefusal {
  claim if fails { identical(garage, old garage) }

  // Each car keeps its name and its receipts, unless it's one empty car.
  claim (old garage.cars.size == 1 and (old garage.cars)[0].log.fills.is_empty())
    or keeps_cars(old garage, garage)

  // Wherever a receipt has been moved, no other car gets it again.
  claim doubles_none(old garage, garage)

  var next = if gives_way(garage, file) { Garage(new_car(file[0], seed)) } else { garage }
  spec start = next
  var senders = Map<Uuid, Name>()
  for at, from in file {
    invariant keeps_cars(start, next) and doubles_none(start, next)

    if destination(next, from) is none {
      if rows_for(next, from).fills.is_empty() { continue }
      next.add(new_car(from, seed_for_car(seed, at))) catch _ {
        fail ImportRefusal.no_room(from.name)
      }
    }

    car = destination(next, from) else panic("the car was found or made")
    if senders.get(car.id) is some(other) {
      fail ImportRefusal.shares_car(from.name, other, car.name)
    }

    senders[car.id] = from.name
    spec previous = next
    import_rows(edit next, from)
    proof imports_add_up(start, previous, next)
  }

  garage = next
}

fn import_rows(edit garage: Garage, from: FileCar) fails ImportRefusal {
  claim keeps_cars(old garage, garage) and doubles_none(old garage, garage)

  // Neither the rows nor their gaps reach another car.
  claim garage.cars.size == old garage.cars.size and every i, car in old garage.cars {
    car.id == destination(old garage, from)?.id or garage.cars[i] == car
  }

  car = copy (destination(garage, from) else panic("the car was found or made"))
  rows = rows_for(garage, from)
  garage.change_log(car.id, log => import_into(edit log, rows)) catch reason {
    fail ImportRefusal.misfit(car.name, reason)
  }
}

proof fn imports_add_up(first: Garage, second: Garage, third: Garage) {
  require keeps_cars(first, second) and doubles_none(first, second)
  require keeps_cars(second, third) and doubles_none(second, third)
  claim keeps_cars(first, third)
  claim doubles_none(first, third)
}

spec fn keeps_cars(before: Garage, after: Garage) -> Bool {
  after.cars.size >= before.cars.size and every i, car in before.cars {
    after.cars[i] == Car { ..car, log: after.cars[i].log }
      and has_all_keeping_marks(after.cars[i].log.fills, car.log.fills)
  }
}

// A car has the id of a receipt that was in the household only if it had that receipt itself.
spec fn doubles_none(before: Garage, after: Garage) -> Bool {
  every i, car in after.cars {
    every fill in car.log.fills {
      (i < before.cars.size and has_id(before.cars[i].log.fills, fill.id))
        or every other in before.cars { not has_id(other.log.fills, fill.id) }
    }
  }
}

// One empty car gives way to the file's, unless it's one of them.
fn gives_way(garage: Garage, file: [FileCar]) -> Bool {
  only = garage.cars[0]
  garage.cars.size == 1
    and only.log.fills.is_empty()
    and not file.is_empty()
    and not file.any(from => is_origin(only, from) or was_imported_as(only, from))
}

fn new_car(from: FileCar, id: Uuid) -> Car {
  Car { id, backup_id: from.backup_id else id, name: from.name, imported_as: from.name }
}
