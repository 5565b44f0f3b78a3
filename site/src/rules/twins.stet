// Finds a file's rows that look like receipts which the household has, for the driver to say
// whether they're the same ones.
import time { Date }
import ./car_rows { FileCar }
import ./fill { Fill, Odometer }
import ./garage { Garage, Name }
import ./importing { destination, rows_for }
import ./log { FuelLog }
import ./matching { look_alike, with_corrected_readings }

// A row that looks like the receipt at `reading`. That's in its own car, unless `elsewhere` names
// one.
pub data Twin { row: Fill, reading: Odometer, elsewhere: Name? = none }

// Returns the twins of receipts that the file doesn't otherwise account for, and the file as it is
// if they're skipped.
pub fn find_twins(garage: Garage, file: [FileCar]) -> (List<Twin>, List<FileCar>) {
  (own, matched) = twins_in_own_cars(garage, file)
  spares = spare_receipts(garage, file, matched)
  (elsewhere, skipping) = twins_in_other_cars(garage, matched, spares)
  (own + elsewhere, skipping)
}

// Such a row is skipped by giving it its twin's reading.
fn twins_in_own_cars(garage: Garage, file: [FileCar]) -> (List<Twin>, List<FileCar>) {
  var twins = List<Twin>(), skipping = List<FileCar>()
  for from in file {
    rows = rows_for(garage, from)
    corrected = with_corrected_readings(rows.fills, destination(garage, from)?.log else FuelLog())
    for i, row in rows.fills {
      if corrected[i] != row { twins.push(Twin { row, reading: corrected[i].odometer }) }
    }

    skipping.push(FileCar { ..from, rows: rows.with_readings_of(corrected) })
  }

  (twins, skipping)
}

// Such a row is skipped by taking it out of the file.
fn twins_in_other_cars(
  garage: Garage,
  take file: List<FileCar>,
  take spares: Map<Date, List<Spare>>,
) -> (List<Twin>, List<FileCar>) {
  var twins = List<Twin>()

  // A receipt that has kept its reading is the likelier twin, so those are paired first.
  for needs_same_reading in [true, false] {
    for edit from in file {
      own = destination(garage, from)
      known = Set.of((own?.log else FuelLog()).fills.map(fill => fill.odometer))
      var paired = Set<Odometer>()
      for row in from.rows.fills {
        if known.has(row.odometer) { continue }
        if edit spares.get(row.date) is some(same_day)
            and same_day.find_where(spare => {
              spare.car != own?.name
                and look_alike(spare.fill, row)
                and (spare.fill.odometer == row.odometer or not needs_same_reading)
            }) is some(at) {
          spare = same_day.remove(at)
          twins.push(Twin { row, reading: spare.fill.odometer, elsewhere: spare.car })
          paired.add(row.odometer)
        }
      }

      from.rows = from.rows.without(row => paired.has(row.odometer))
    }
  }

  (twins, file)
}

data Spare { car: Name, fill: Fill }

// The receipts that no row stands for, either by its id or as its twin in the same car.
fn spare_receipts(garage: Garage, file: [FileCar], matched: [FileCar]) -> Map<Date, List<Spare>> {
  ids = Set.of(file.flat_map(from => from.rows.fills).filter_map(row => row.id))
  var spares = Map<Date, List<Spare>>()
  for car in garage.cars {
    given = matched.filter(from => destination(garage, from)?.id == car.id)
    rows = Map.of(given.flat_map(from => from.rows.fills), row => (row.odometer, row))
    for fill in car.log.fills {
      if fill.id is some(id) and ids.has(id) { continue }
      if rows.get(fill.odometer) is some(row) and look_alike(fill, row) { continue }
      spares.get_or_insert(fill.date, []).push(Spare { car: car.name, fill })
    }
  }

  spares
}
