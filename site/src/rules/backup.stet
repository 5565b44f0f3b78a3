// Writes the cars' logs as a CSV file, for a spreadsheet or another device, and reads such a file
// into each car's rows. importing.stet takes those from there.
import csv
import time { Date }
import unicode
import uuid { Uuid }
import ./car_rows { CarRows, FileCar }
import ./fill { Amount, Currency, Exchange, Fill, Mpg, Odometer, Paid, Rate, Stop, Unit }
import ./garage { Garage, Name, max_name_length, name_from }
import ./log { Side, WaitingGap }

data Row {
  date: Date,
  odometer: Odometer,
  amount: Amount,
  unit: Unit,
  paid: Paid,
  currency: Currency?,
  rate: Rate?,
  full: Bool,
  missed_before: Bool = false,
  confirmed_mpg: Mpg?,
  note: Text = "",
  // A driver's own sheet may well have a column called "id".
  fill_up_id: Uuid?,
  // These are for a gap that waits before the oldest row, and one that waits after the newest.
  gap_start_odometer: Odometer? = none,
  gap_start_date: Date? = none,
  gap_end_odometer: Odometer? = none,
  gap_end_date: Date? = none,
  car: Text = "",
  // This finds the car after it has been renamed.
  fill_up_car_id: Uuid? = none,
}

Row is csv.Csv { is_saved = true }

const first_optional_columns: List<Str> = [
  "currency", "rate", "missed_before", "confirmed_mpg", "note",
]

const later_columns: List<Str> = [
  "fill_up_id", "gap_start_odometer", "gap_start_date", "gap_end_odometer", "gap_end_date",
]

const car_columns: List<Str> = ["car", "fill_up_car_id"]

pub type Contents = named(List<FileCar>) | unnamed(CarRows)
pub data BadFile { reason: Text }

fn row_of(fill: Fill) -> Row {
  claim fill_of(result) == fill

  Row {
    date: fill.date,
    odometer: fill.odometer,
    amount: fill.amount,
    unit: fill.unit,
    paid: fill.paid,
    currency: fill.exchange?.currency,
    rate: fill.exchange?.rate,
    full: fill.is_full,
    missed_before: fill.follows_gap,
    confirmed_mpg: fill.confirmed_mpg,
    note: fill.note,
    fill_up_id: fill.id,
  }
}

fn fill_of(row: Row) -> Fill? {
  var exchange: Exchange? = none
  if row.currency is not none or row.rate is not none {
    exchange = Exchange { currency: try row.currency, rate: try row.rate }
  }

  Fill {
    odometer: row.odometer,
    date: row.date,
    amount: row.amount,
    unit: row.unit,
    paid: row.paid,
    exchange,
    is_full: row.full,
    follows_gap: row.missed_before,
    confirmed_mpg: row.confirmed_mpg,
    note: row.note,
    id: row.fill_up_id,
  }
}

fn gaps_of(row: Row) -> List<WaitingGap>? {
  var gaps = List<WaitingGap>()
  for (side, odometer, date) in [
    (Side.before, row.gap_start_odometer, row.gap_start_date),
    (Side.after, row.gap_end_odometer, row.gap_end_date),
  ] {
    if odometer is none and date is none { continue }
    limit = Stop { odometer: try odometer, date: try date }
    gaps.push(WaitingGap { side, reading: row.odometer, limit })
  }

  gaps
}

pub fn to_csv(garage: Garage) -> Text {
  var sheet = csv.Writer.for_people(',')
  sheet.write_header<Row>()
  for car in garage.cars {
    log = car.log
    for at, fill in log.fills {
      var row = row_of(fill)
      (row.car, row.fill_up_car_id) = (car.name, car.backup_id)
      if at == 0 and log.gap_start is some(start) {
        (row.gap_start_odometer, row.gap_start_date) = (start.odometer, start.date)
      }

      if at == log.fills.size - 1 and log.gap_end is some(end) {
        (row.gap_end_odometer, row.gap_end_date) = (end.odometer, end.date)
      }

      sheet.write_record(row) catch _ { panic("every field fits in a cell") }
    }
  }

  // Excel needs this mark to read accents.
  "\u{feff}{sheet.take_text()}"
}

pub fn from_csv(text: Str, today: Date) -> Contents {
  claim if succeeds {
    match result {
      :named(cars) => every car in cars { has_no_future(car.rows, today) }
      :unnamed(rows) => has_no_future(rows, today)
    }
  }

  optional = first_optional_columns + later_columns + car_columns
  options = csv.RecordOptions { allow_missing: optional, unescape_formulas: true }

  // Only the headings get a say, since a note can hold any marks.
  first_line = text.trim().cut('\n').0.cut('\r').0
  separator = csv.guess_separator(first_line)
  (rows, headings) = (
    csv.decode<Row>(text, separator, options),
    headings_of(text, separator),
  ) catch problem {
    fail BadFile { reason: "{problem}" }
  }

  check_headings(headings)
  check_ids(rows)
  if rows.first_where(row => not row.names_car()) is some(stray) {
    named = rows.first_where(row => row.names_car()) else return :unnamed(car_rows_of(rows, today))
    fail BadFile {
      reason: "only some rows name a car. The fill at {named.place()} does, and the one at {stray.place()} doesn't",
    }
  }

  :named(cars_of(rows, today))
}

spec fn has_no_future(rows: CarRows, today: Date) -> Bool {
  every fill in rows.fills { fill.date <= today }
}

fn Row.names_car(self) -> Bool { not unicode.trim(@car).is_empty() }

fn Row.place(self) -> Text {
  reading = "{@odometer.with_commas()} mi"
  if @names_car() { "{reading} for {unicode.trim(@car)}" } else { reading }
}

// A row that was added by hand has no car id, so rows are grouped by name. Where the ids disagree
// with the names, only the driver can say which are right.
fn cars_of(rows: [Row], today: Date) -> List<FileCar> {
  claim if succeeds {
    every car in result { has_no_future(car.rows, today) }
  }

  var groups = Map<Text, List<Row>>()
  for row in rows {
    groups.get_or_insert(unicode.name_key(row.car), []).push(row)
  }

  var cars = List<FileCar>(), names = Map<Uuid, Name>()
  for _, group in groups {
    typed = group[0].car
    name = name_from(typed)
      else fail BadFile { reason: "the name “{typed}” has more than {max_name_length} characters" }
    ids = group.filter_map(row => row.fill_up_car_id)
    if ids.first() is some(id) {
      if ids.any(other => other != id) {
        fail BadFile {
          reason: "the rows for {name} come from two cars. If they're one, empty their fill_up_car_id",
        }
      }

      if names.get(id) is some(other) {
        fail BadFile {
          reason: "{other} and {name} would go to one car. If they're two, empty the fill_up_car_id of the one that was copied",
        }
      }

      names[id] = name
    }

    cars.push(FileCar { name, backup_id: ids.first(), rows: car_rows_of(group, today) })
  }

  cars
}

fn car_rows_of(rows: [Row], today: Date) -> CarRows {
  claim if succeeds { has_no_future(result, today) }

  var fills = List<Fill>(), waiting = List<WaitingGap>(), readings = Set<Int>()
  for row in rows {
    which = "the fill at {row.place()}"
    if readings.has(row.odometer) { fail BadFile { reason: "{which} is in the file twice" } }
    if row.date > today { fail BadFile { reason: "{which} is dated in the future" } }
    readings.add(row.odometer)
    fills.push(fill_of(row)
      else fail BadFile { reason: "{which} needs both a currency and a rate" })
    waiting.append(gaps_of(row)
      else fail BadFile { reason: "the gap beside {which} needs both a reading and a date" })
  }

  CarRows { fills, waiting }
}

fn headings_of(text: Str, separator: csv.Separator) -> List<Text> {
  repaired = csv.repair(text, separator)
  var reader = csv.reader(repaired, separator)
  if reader.next() { reader.row } else { [] }
}

// A sheet may leave out optional columns, or add its own. If it does both, one may be misspelled.
// An older export hasn't left out the columns that came later.
fn check_headings(headings: [Text]) {
  names = csv.column_names<Row>()
  is_older = not later_columns.any(name => headings.any(it => it.lower_ascii().contains(name)))

  // A driver's own "card" is no sign of a column of cars, but "Car" is.
  has_cars = headings.any(it => {
    heading = it.trim().lower_ascii()
    heading.contains("fill_up_car_id") or (heading == "car" and it != "car")
  })

  missing = names.filter(name => {
    is_excused = if car_columns.has(name) {
      not has_cars
    } else {
      is_older and later_columns.has(name)
    }

    not headings.has(name) and not is_excused
  })

  if missing.is_empty() { return }
  unknown = headings.first_where(it => not it.is_blank() and not names.has(it)) else return
  fail BadFile {
    reason: "remove the column “{unknown}”, or rename it to one of {missing.join(", ")}",
  }
}

fn check_ids(rows: [Row]) {
  var positions = Map<Uuid, Size>()
  for at, row in rows {
    id = row.fill_up_id else continue
    if positions.get(id) is some(first) {
      both = "{rows[first].place()} and {row.place()}"
      fail BadFile {
        reason: "the fills at {both} have the same id. If they're different receipts, empty the fill_up_id of the one that was copied",
      }
    }

    positions[id] = at
  }
}
