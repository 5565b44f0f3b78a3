import ./examples { car_of, csv_of, day, full, garage_of, headings, log_of, old_headings, rows_in }
import ./log { FuelLog }
import ./merging { import_into }

test "any fill reads back as it was written" (fill: Fill) {
  expect rows_in(csv_of(log_of([fill])), fill.date) == CarRows { fills: [fill] }
}

test "a log of twenty years reads back as it was written" {
  fills =
    List.filled_by(1040, i => Fill { ..full(300 * i, on_day: 7 * i), follows_gap: i % 9 == 0 })
  var log = FuelLog()
  import_into(edit log, rows_in(csv_of(log_of(fills)), day(7 * 1040)))
  expect log.fills == fills
}

test "a note's punctuation doesn't change how its file is read" {
  fill = Fill { ..full(300), note: "oil{each(";", "\t", "|")}\n".repeat(each(3, 30, 300)) }
  expect rows_in(csv_of(log_of([fill])), day(0)) == CarRows { fills: [fill] }
}

test "a note that's made only of the marks that CSV uses reads back as it was written" (
  picks: List<u8>,
) {
  marks = [";", "\n", ",", "\r", "\t", "|", "\"", "'", "="]
  fill = Fill { ..full(300), note: picks.map(pick => marks[Int(pick) % marks.size]).join("") }
  expect rows_in(csv_of(log_of([fill])), day(0)) == CarRows { fills: [fill] }
}

test "a hand-made sheet needs only six columns" {
  sheet = "odometer,date,amount,unit,paid,full\n300,2025-01-01,10,gallons,30,TRUE\n"
  expect rows_in(sheet, day(0)) == CarRows { fills: [full(300)] }
}

test "pesos aren't read as dollars because a heading has a capital" {
  sheet = "{headings},Currency,Rate\n2025-01-01,300,40,liters,900,true,mxn,0.05"
  expect rows_in(sheet, day(0)) fails BadFile { .. }
}

test "however its headings are spoiled, a file is refused or read in full" (fill: Fill) {
  names = csv.column_names<Row>()
  (first, count, mark) = (each(0..names.size), each(1, 2), each(" ", "s"))
  var spoiled = copy names
  for i in first..min(first + count, names.size) { spoiled[i].add(mark) }
  rows = csv_of(log_of([fill])).cut('\n').1 else panic("a file has a header")
  found = rows_in("{spoiled.join(",")}\n{rows}", fill.date) catch _ { CarRows { fills: [] } }
  expect found.fills.is_empty() or found == CarRows { fills: [fill] }
}

test "an export can have more columns, and any sheet can have blank ones" {
  end = each("\n", "\r\n", "\r")
  lines = csv_of(log_of([full(300)])).lines()
  expect rows_in("{lines[0]},tax,tax{end}{lines[1]},1,2", day(0)) == CarRows { fills: [full(300)] }
  sheet = "odometer;date;amount;unit;paid;full;;{end}300;2025-01-01;10;gallons;30;TRUE;;"
  expect rows_in(sheet, day(0)) == CarRows { fills: [full(300)] }
}

test "a file with a bad row is refused" {
  row = each(
    "2025-01-02,400,10,gallons,30,,,true",
    "2025-01-01,300,11,gallons,33,,,true",
    "2025-01-01,400,0,gallons,30,,,true",
    "2025-01-01,400,10,pints,30,,,true",
    "2025-01-01,400,10,liters,30,cad,,true",
    "2025-01-01,400,10,liters,30,,0.7,true",
  )
  good = "date,odometer,amount,unit,paid,currency,rate,full\n2025-01-01,300,10,gallons,30,,,true\n"
  expect rows_in(good, day(0)) == CarRows { fills: [full(300)] }
  expect rows_in(good + row, day(0)) fails BadFile { .. }
}

test "an export from before there were ids can still have a column of the driver's own" {
  sheet = "{old_headings},{each("tax", "id")}\n2025-01-01,300,10,gallons,30,,,true,false,,,7"
  expect rows_in(sheet, day(0)) == CarRows { fills: [full(300)] }
}

test "a waiting gap that has lost its reading or its date is refused" {
  columns = csv.column_names<Row>().join(",")
  row = "2025-01-01,300,10,gallons,30,,,true,true,,,"
  expect rows_in("{columns}\n{row},0,2025-01-01,900,2025-01-01,,", day(0)).waiting.size == 2
  cells = each("0,,,", ",2025-01-01,,", ",,900,", ",,,2025-01-01")
  expect rows_in("{columns}\n{row},{cells},,", day(0)) fails BadFile { .. }
}

test "each car's name, id and rows read back, whatever it's called" (typed: Text) {
  name = name_from(each(typed, "=1+1", "'=1", "007", "true", "Mom's, \"old\"")) else return
  other: Name = if unicode.name_key(name) == "van" { "Bus" } else { "Van" }
  garage = garage_of([car_of(0, other, [full(0)]), car_of(1, name, [full(0), full(300)])])
    .with_ids(uuid.nil)
  expected = garage.cars.map(car => {
    FileCar { name: car.name, backup_id: car.backup_id, rows: CarRows { fills: car.log.fills } }
  })

  expect from_csv(to_csv(garage), day(0)) == :named(expected)
}

// Each of `cells` has a row's reading, its car and its car's id.
fn sheet_of(cells: [Text]) -> Text {
  rows = cells.map(it => "2025-01-01,10,gallons,30,true,{it}")
  "date,amount,unit,paid,full,odometer,car,fill_up_car_id\n{rows.join("\n")}"
}

test "rows are grouped by name, in any order and any case" {
  sheet = sheet_of(["0, Civic,", "0,Van,", "300,CIVIC ,{uuid.nil}"])
  expect from_csv(sheet, day(0)) == :named([
    FileCar { name: "Civic", backup_id: uuid.nil, rows: CarRows { fills: [full(0), full(300)] } },
    FileCar { name: "Van", rows: CarRows { fills: [full(0)] } },
  ])
  expect from_csv(sheet_of(["0, ,"]), day(0)) == :unnamed(CarRows { fills: [full(0)] })
}

test "a file whose cars are unclear is refused, with the car named" {
  (row, expected) = each(
    ("300, ,", "The fill at 0 mi for Van does, and the one at 300 mi doesn't"),
    ("0,van,", "the fill at 0 mi for van is in the file twice"),
    ("300,Van,{uuid.max_value}", "the rows for Van come from two cars"),
    ("300,Civic,{uuid.nil}", "Van and Civic would go to one car"),
    ("300,{"x".repeat(31)},", "xxx” has more than 30 characters"),
  )
  _ = from_csv(sheet_of(["0,Van,{uuid.nil}", row]), day(0)) catch problem {
    expect problem.reason.contains(expected)
    return
  }

  panic("the file was read")
}

test "an export from before there were cars names none, even with a column of the driver's own" {
  columns = "{old_headings},{later_columns.join(",")}"
  row = "2025-01-01,300,10,gallons,30,,,true,false,,,,,,,"
  expected = Contents.unnamed(CarRows { fills: [full(300)] })
  expect from_csv("{columns}\n{row}", day(0)) == expected
  expect from_csv("{columns},{each("card", "tax")}\n{row},7", day(0)) == expected

  // Otherwise two cars' rows would go to one because a heading has a capital.
  expect from_csv("{columns},Car\n{row},Van", day(0)) fails BadFile { .. }
}
