// Short ways to write fills in tests.
import time { Date }
import uuid { Uuid }
import ./backup { from_csv, to_csv }
import ./car_rows { CarRows, FileCar }
import ./fill { Amount, Fill, Odometer, Paid, Stop }
import ./garage { Car, Garage, Name }
import ./log { FuelLog }

// These are the columns that every sheet needs.
pub const headings = "date,odometer,amount,unit,paid,full"

// An export had just these columns before receipts had ids.
pub const old_headings =
  "date,odometer,amount,unit,paid,currency,rate,full,missed_before,confirmed_mpg,note"

// Day 0 is January 1, 2025.
pub fn day(number: Int) -> Date {
  Date { year: 2025, month: 1, day: 1 }.plus_days(number) else panic("that's too far off")
}

pub fn full(odometer: Odometer, amount: Amount = 10, paid: Paid = 30, on_day: Int = 0) -> Fill {
  Fill { odometer, date: day(on_day), amount, paid }
}

pub fn partial(odometer: Odometer, amount: Amount = 5, paid: Paid = 15, on_day: Int = 0) -> Fill {
  Fill { odometer, date: day(on_day), amount, paid, is_full: false }
}

pub fn dated(odometer: Odometer, date: Str) -> Fill {
  Fill { ..full(odometer), date: Date.parse(date) else panic("that isn't a date") }
}

// Four weekly fills at 30 mpg. A test's today is March 1, 2027.
pub fn january(year: Int) -> List<Fill> {
  [
    dated(50_000, "{year}-01-01"),
    dated(50_300, "{year}-01-08"),
    dated(50_600, "{year}-01-15"),
    dated(50_900, "{year}-01-22"),
  ]
}

// January's four, and then a fill that follows a gap.
pub fn january_and_gap(year: Int) -> List<Fill> {
  january(year) + [after_gap(dated(51_280, "{year}-02-05"))]
}

// Two weekly fills at 15 mpg, whose readings `january` has too.
pub fn truck_fills() -> List<Fill> {
  [truck_fill(50_300, "2027-01-02"), truck_fill(50_600, "2027-01-09")]
}

pub fn truck_fill(odometer: Odometer, date: Str) -> Fill {
  Fill { ..dated(odometer, date), amount: 20, paid: 70 }
}

pub fn after_gap(fill: Fill) -> Fill { Fill { ..fill, follows_gap: true } }

pub fn log_of(fills: [Fill]) -> FuelLog {
  var log = FuelLog()
  for fill in fills {
    log.add(fill) catch _ { panic("the example's fills contradict each other") }
  }

  log
}

// Every receipt with its mark, and the gaps that wait. That's all that a backup has of a log.
pub fn fills_and_gaps(log: FuelLog) -> (List<Fill>, Stop?, Stop?) {
  (log.fills, log.gap_start, log.gap_end)
}

// The first car that a log has is number 0.
pub fn car_id(number: u8) -> Uuid { Uuid { high: 0, low: number } }

pub fn car_of(number: u8, name: Name, fills: [Fill] = []) -> Car {
  Car { id: car_id(number), name, log: log_of(fills) }
}

pub fn garage_of(cars: [Car]) -> Garage {
  var garage = Garage(cars[0])
  for car in cars[1..] {
    garage.add(car) catch _ { panic("the example's cars clash") }
  }

  garage
}

// The export of a household whose one car has this log.
pub fn csv_of(log: FuelLog) -> Text { to_csv(Garage(Car { id: car_id(0), log })) }

// The rows of a file that has one car, named or not.
pub fn rows_in(text: Str, today: Date) -> CarRows {
  match from_csv(text, today) {
    :unnamed(rows) => rows
    :named([car]) => car.rows
    :named(_) => panic("the file hasn't just one car")
  }
}

pub const seed = Uuid { high: 0x100, low: 0 }

pub fn sheet(name: Name, fills: List<Fill>) -> FileCar { FileCar { name, rows: CarRows { fills } } }

pub fn exported(garage: Garage) -> List<FileCar> {
  :named(cars) = from_csv(to_csv(garage), day(99)) else panic("an export names its cars")
  cars
}
