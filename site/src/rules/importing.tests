import ./examples {
  after_gap, car_id, car_of, day, exported, fills_and_gaps, full, garage_of, log_of, seed, sheet,
}
import ./fill { Fill, Money }
import ./twins { find_twins }

test "two cars that have swapped names each get their own rows back" {
  fills = [full(0), full(300, paid: 70)]
  var garage = garage_of([car_of(0, "A", fills[..1]), car_of(1, "B", fills[1..])]).with_ids(seed)
  file = exported(garage)
  for (number, name) in [(u8(0), "C"), (1, "A"), (0, "B")] { garage.rename(car_id(number), name) }
  renamed = copy garage
  for car in renamed.cars {
    garage.change_log(car.id, log => { log = FuelLog() })
  }

  import_cars(edit garage, file, seed)
  expect garage == renamed
}

test "one empty car gives way to the file's, unless it's one of them" {
  both = garage_of([car_of(0, "Civic", [full(0)]), car_of(1, "Truck", [full(0)])]).with_ids(seed)
  (backup_id, name) = each((seed, "Ford"), (uuid.max_value, "Civic"))
  var garage = Garage(Car { id: uuid.nil, backup_id, name: "Ford" })
  import_cars(edit garage, exported(both), uuid.max_value)
  expect garage.cars.map(car => Text(car.name)) == [name, "Truck"]
}

type Position = Int where 0 <= it < 8
type CarNumber = u8 where it < 3
type Step = move(Position, to: CarNumber) | delete(Position) | mark(Position)

// Eight receipts, told apart by what was paid. The first and the last pairs share a reading.
fn three_cars() -> Garage {
  fills = List.filled_by(8, i => {
    stop = i.clamp(1, 6)
    Fill { ..full(300 * stop, on_day: 7 * stop), paid: Money.units(100 << i) }
  })

  garage_of([
    car_of(0, "Civic", fills[1..5]),
    car_of(1, "Truck", [fills[0], fills[5], fills[6]]),
    car_of(2, "Van", fills[7..]),
  ]).with_ids(seed)
}

fn take_step(edit garage: Garage, step: Step) {
  at = match step {
    :move(at, _) | :delete(at) | :mark(at) => at
  }

  fill = garage.fills().first_where(it => it.paid.units == 100 << at) else return
  owner = garage.cars.first_where(car => car.log.fills.has(fill))?.id else panic("it's in a car")
  before = copy garage
  var touched = [owner, owner]
  match step {
    :move(_, to) => if car_id(to) != owner {
      touched[1] = car_id(to)
      _ = garage.move_fill(owner, fill, car_id(to), fill) catch _ { expect garage == before }
      expect ids_of(garage) == ids_of(before) and garage.spent() == before.spent()
    }
    :delete(_) => garage.change_log(owner, log => log.delete(fill))
    :mark(_) => garage.change_log(owner, log => log.correct(fill, after_gap(fill)))
  }

  for i, car in before.cars { expect touched.has(car.id) or garage.cars[i] == car }
}

fn ids_of(garage: Garage) -> List<Text> {
  garage.fills().map(it => "{it.id else uuid.nil}").sorted()
}

fn after(take garage: Garage, steps: [Step]) -> Garage {
  for step in steps { take_step(edit garage, step) }
  garage
}

test "a backup restores every receipt and every gap to its own car" (steps: List<Step>) {
  garage = after(three_cars(), steps)
  var restored = Garage().with_ids(uuid.max_value)
  import_cars(edit restored, exported(garage), seed)
  (found, expected) = (restored.cars, garage.cars.filter(car => not car.log.fills.is_empty()))
  if expected.is_empty() { return }
  expect found.map(car => (car.backup_id, car.name, fills_and_gaps(car.log)))
    == expected.map(car => (car.backup_id, car.name, fills_and_gaps(car.log)))
}

test "whatever has been moved since a backup, importing it changes no receipt and no gap" (
  steps: List<Step>,
  moves: List<(Position, CarNumber)>,
) {
  saved = after(three_cars(), steps)
  moved = after(saved, moves.map(((at, to)) => Step.move(at, to)))
  var garage = copy moved
  expect find_twins(garage, exported(saved)).0.is_empty()
  import_cars(edit garage, exported(saved), seed)
  expect garage == moved
}

test "after moves and deletions, a backup doubles or moves no receipt, and brings back the rest" (
  steps: List<Step>,
) {
  (saved, changed) = (three_cars(), after(three_cars(), steps))
  var garage = copy changed
  import_cars(edit garage, exported(saved), seed)
  expect Set.of(ids_of(garage)).size == garage.fills().size
  for i, car in garage.cars {
    expect changed.cars[i].log.fills.all(fill => car.log.fills.any(it => it.id == fill.id))

    // As with one car, a row is also skipped if its car has that reading.
    for fill in saved.cars[i].log.fills {
      expect garage.fills().any(it => it.id == fill.id)
        or car.log.fills.any(it => it.odometer == fill.odometer)
    }
  }
}

test "rows that are left out of a file pass on their gaps as deleted fills do" {
  for marks in 0..32 {
    for gone in 0..31 {
      // The two outer fills are deleted first, which leaves gaps waiting at both ends.
      fills = List.filled_by(7, i => Fill {
        ..full(300 * i, on_day: i),
        follows_gap: i == 6 or (i > 0 and ((marks >> (i - 1)) & 1) == 1),
      })

      var log = log_of(fills)
      log.delete(fills[0])
      if marks % 3 == 0 { log.delete(fills[6]) } else { log = log_of(log.fills[..5]) }
      file = exported(Garage(Car { id: uuid.nil, log }))[0].rows
      readings = [1, 2, 3, 4, 5].filter(i => ((gone >> (i - 1)) & 1) == 1).map(i => 300 * i)
      var imported = FuelLog()
      import_into(edit imported, file.without(row => readings.has(row.odometer)))

      // Going inward from the ends, no deletion makes a waiting gap longer than it was.
      while log.fills.last() is some(fill) and readings.has(fill.odometer) { log.delete(copy fill) }
      while log.fills.first_where(it => readings.has(it.odometer)) is some(fill) {
        log.delete(copy fill)
      }

      expect fills_and_gaps(imported) == fills_and_gaps(log)
    }
  }
}

type Leaving = deleted | moved | skipped

test "however a marked first fill leaves, its gap reaches back to a lower reading or an earlier day" {
  (next, goes_on) =
    each((full(600, on_day: 5), true), (full(599, on_day: 5), false), (full(601, on_day: 4), false))
  first = after_gap(full(600, on_day: 5))
  var log = log_of([first, full(900, on_day: 9)])
  match each(Leaving.all) {
    :deleted => log.delete(first)
    :moved => log.correct(first, full(1200, on_day: 9))
    :skipped => {
      rows = CarRows { fills: log.fills }.without(row => row == first)
      log = FuelLog()
      import_into(edit log, rows)
    }
  }

  for fill in [next, full(300), full(0)] { log.add(fill) }
  expect log.fills[..4].map(fill => fill.follows_gap) == [false, false, goes_on, true]
}

test "a different car takes the first number that neither the log nor the file needs" {
  garage =
    garage_of([car_of(0, "My car"), car_of(1, "my CAR 2"), car_of(2, "My car 5")]).with_ids(seed)
  expect free_name(garage, []) == "My car 3"
  expect free_name(garage, [sheet("My car 3", [])]) == "My car 4"

  // This one goes to the car that it came from, so it doesn't need its name.
  returning = FileCar { ..sheet("My car 3", []), backup_id: garage.cars[2].backup_id }
  expect free_name(garage, [returning]) == "My car 3"
}

fn import_file(edit garage: Garage, file: [FileCar], number: u8) {
  own_seed = Uuid { high: u64(number) << 16, low: 0 }
  import_cars(edit garage, with_ids(file, own_seed), own_seed)
}

// The same car, from a sheet or from one of two devices that each had it from elsewhere.
type Source = by_sheet | from_laptop | from_phone

fn civic_from(source: Source, count: Size) -> List<FileCar> {
  fills = List.filled_by(count, i => full(300 * (i + 10 * Int(source))))
  if source == :by_sheet { return [sheet("Civic", fills)] }
  device = Uuid { high: u64(Int(source)) << 32, low: 0 }
  exported(garage_of([car_of(0, "Civic", fills)]).with_ids(device))
}

test "however a car that an import made is renamed, its files go where they would have" (
  renames: List<(Bool, CarNumber)>,
) {
  (first, second) = (each(Source.all), each(Source.all))
  var garage = if each(true, false) { Garage() } else { garage_of([car_of(0, "Van", [full(7)])]) }
  import_file(edit garage, civic_from(first, 1), 1)
  import_file(edit garage, civic_from(second, 2), 2)
  var renamed = copy garage
  names: List<Name> = ["Honda", "Van", "Blue"]
  for (is_first, number) in renames {
    id = renamed.cars[if is_first { 0 } else { renamed.cars.size - 1 }].id
    _ = renamed.rename(id, names[number]) catch _ { continue }
  }

  for source in [first, second] {
    import_file(edit garage, civic_from(source, 3), 3)
    import_file(edit renamed, civic_from(source, 3), 3)
    expect renamed.cars.map(car => car.log) == garage.cars.map(car => car.log)
  }
}

test "a renamed car keeps its sheet while it's empty, and doesn't take a stranger's export" {
  var garage = Garage()
  import_file(edit garage, civic_from(:by_sheet, 1), 1)
  id = garage.cars[0].id
  garage.rename(id, "Honda")
  garage.change_log(id, log => { log = FuelLog() })
  import_file(edit garage, civic_from(:by_sheet, 2), 2)
  import_file(edit garage, civic_from(:from_phone, 3), 3)
  expect garage.cars.map(car => (Text(car.name), car.log.fills.size))
    == [("Honda", 2), ("Civic", 3)]
}
