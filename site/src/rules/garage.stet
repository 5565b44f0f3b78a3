// The household's cars, each of which has a log of its own.
import json { Json }
import unicode
import uuid { Uuid }
import ./fill { Fill, Money }
import ./log { FuelLog, Refusal, after_adding, after_deleting, cost_of, has_room_for }

pub const max_cars = 12
pub const max_name_length = 30

pub type Name = Text where 1 <= unicode.grapheme_count(it) <= max_name_length

pub data Car {
  // This is how the page knows the car. It's nil for the one that a log starts with, so that two
  // tabs agree on it before either has saved.
  key id: Uuid,
  // This is how a backup knows it, so two households' first cars mustn't share it. It's none until
  // the logbook takes the car in.
  backup_id: Uuid? = none,
  name: Name = "My car",
  log: FuelLog = FuelLog(),
  // If an import made the car, this is the name that it came with. A sheet has no id to find it by.
  imported_as: Name? = none,
}

pub Car is Json

// A new log's one car has this name.
pub const default_name: Name = Car { id: uuid.nil }.name

pub type Garage { pub readonly cars: List<Car> }
  claim 1 <= @cars.size <= max_cars
  claim are_distinct(@cars)

// Before there were cars, the page saved one log.
pub Garage is Json {
  is_saved = true
  version = 2
  fn upgrade(take old: FuelLog) -> Garage { Garage(Car { id: uuid.nil, log: old.upgraded() }) }
}

pub fn from_saved(text: Str) -> Garage? { json.try_decode<Garage>(text) }

fn are_distinct(cars: [Car]) -> Bool {
  // The page's own claims rest on this always having an answer.
  claim never panics
  claim terminates

  every later in 0..cars.size {
    every earlier in 0..later {
      cars[earlier].id != cars[later].id and not is_same_name(cars[earlier].name, cars[later].name)
    }
  }
}

pub fn is_same_name(a: Str, b: Str) -> Bool { unicode.name_key(a) == unicode.name_key(b) }

pub fn name_from(typed: Str) -> Name? { Name.of(Text(unicode.trim(typed))) }

pub fn Garage.new(car: Car = Car { id: uuid.nil }) -> Garage { Garage { cars: [car] } }

// Gives an id to each car and receipt that has none.
pub fn Garage.with_ids(self, seed: Uuid) -> Garage {
  cars = List.filled_by(@cars.size, at => {
    (car, own_seed) = (@cars[at], seed_for_car(seed, at))
    Car { ..car, backup_id: car.backup_id else own_seed, log: car.log.with_ids(own_seed) }
  })

  Garage { cars }
}

// Two cars may share a reading, so their receipts' ids can't come from one seed.
pub fn seed_for_car(seed: Uuid, at: Size) -> Uuid { Uuid { ..seed, high: seed.high ^ u64(at) } }

pub fn Garage.car(self, id: Uuid) -> read Car? { @cars.first_where(car => car.id == id) }

pub fn Garage.fills(self) -> List<Fill> { @cars.flat_map(car => car.log.fills) }

pub fn Garage.spent(self) -> Money {
  // The cars' spending adds up to that of all the receipts.
  claim result == cost_of(@cars.flat_map(car => car.log.fills))

  @cars.sum(car => car.log.spent())
}

fn Garage.position(self, id: Uuid) -> Size {
  @cars.find_where(car => car.id == id) else fail Refusal.car_gone
}

pub fn Garage.add(edit self, car: Car) {
  require @cars.all(other => other.id != car.id)
  claim succeeds
    == (old @cars.size < 12 and every other in old @cars { not is_same_name(other.name, car.name) })
  claim if fails { identical(self, old self) } else { @cars == old @cars + [car] }

  if @cars.size == max_cars { fail Refusal.too_many_cars }
  if @cars.first_where(other => is_same_name(other.name, car.name)) is some(other) {
    fail Refusal.name_taken(other.name)
  }

  @cars.push(car)
}

pub fn Garage.rename(edit self, id: Uuid, name: Name) {
  spec is_free = every other in old @cars { other.id == id or not is_same_name(other.name, name) }
  claim succeeds == (is_free and any car in old @cars { car.id == id })
  claim if fails { identical(self, old self) }
  claim @cars.size == old @cars.size and every i, car in old @cars {
    @cars[i] == if succeeds and car.id == id { Car { ..car, name } } else { car }
  }

  at = @position(id)
  if @cars.first_where(other => other.id != id and is_same_name(other.name, name)) is some(other) {
    fail Refusal.name_taken(other.name)
  }

  @cars[at].name = name
}

// The car has to be as the driver saw it, so no receipt goes that he wasn't told of.
pub fn Garage.remove(edit self, car: Car) {
  claim succeeds == (old @cars.size > 1 and old @cars.has(car))
  claim if fails { identical(self, old self) }
  claim every at, other in old @cars {
    if succeeds and other == car { @cars == (old @cars)[..at] + (old @cars)[at + 1..] }
  }

  at = @position(car.id)
  if @cars[at] != car { fail Refusal.car_changed }
  if @cars.size == 1 { fail Refusal.last_car }
  _ = @cars.remove(at)
}

// Whatever is done to one car's log, it can't reach another's.
pub fn Garage.change_log(edit self, id: Uuid, make_change: pure fn(edit FuelLog) fails Refusal) {
  claim if fails {
    identical(self, old self)
  } else {
    any car in old @cars { car.id == id }
  }

  claim @cars.size == old @cars.size and every i, car in old @cars {
    @cars[i] == if car.id == id { Car { ..car, log: @cars[i].log } } else { car }
  }

  at = @position(id)
  var changed = copy @cars[at].log
  make_change(edit changed)
  @cars[at].log = changed
}

// For the old car this is a deletion, and for the new one an addition. An mpg that the driver
// confirmed was the old car's, so that lapses.
pub fn Garage.move_fill(edit self, from: Uuid, original: Fill, to: Uuid, corrected: Fill) {
  require from != to
  spec moved = Fill { ..corrected, id: original.id, confirmed_mpg: none }
  spec is_there = any car in old @cars { car.id == from and car.log.fills.has(original) }
  spec fits = any car in old @cars { car.id == to and has_room_for(car.log.fills, moved) }

  claim succeeds == (is_there and fits)
  claim if fails { identical(self, old self) }
  claim @cars.size == old @cars.size and every i, car in old @cars {
    if succeeds and car.id == from {
      if after_deleting(car.log, original) returns left { @cars[i] == Car { ..car, log: left } }
    } else if succeeds and car.id == to {
      if after_adding(car.log, moved) returns joined { @cars[i] == Car { ..car, log: joined } }
    } else {
      @cars[i] == car
    }
  }

  // The receipt is neither lost nor doubled.
  claim @cars.sum(car => car.log.fills.size) == old @cars.sum(car => car.log.fills.size)
  claim if succeeds {
    @cars.sum(car => cost_of(car.log.fills))
      == old @cars.sum(car => cost_of(car.log.fills)) - original.cost() + corrected.cost()
  }

  (source, target) = (@position(from), @position(to))
  var left = copy @cars[source].log, joined = copy @cars[target].log
  left.delete(original)
  joined.add(Fill { ..corrected, id: original.id, confirmed_mpg: none })
  @cars[source].log = left
  @cars[target].log = joined
}
