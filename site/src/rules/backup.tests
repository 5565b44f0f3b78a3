import ./examples {
  after_gap, car_of, csv_of, day, fills_and_gaps, full, garage_of, headings, log_of, old_headings,
  rows_in,
}
import ./log { Refusal }
import ./retyping { Toggle, marked, six_receipts, toggle }
import ./stretches { route_of }

test "any fill reads back as it was written" (fill: Fill) {
  expect rows_in(csv_of(log_of([fill])), fill.date) == Backup { fills: [fill] }
}

test "a log of twenty years reads back as it was written" {
  fills =
    List.filled_by(1040, i => Fill { ..full(300 * i, on_day: 7 * i), follows_gap: i % 9 == 0 })
  var log = FuelLog()
  import_into(edit log, rows_in(csv_of(log_of(fills)), day(7 * 1040)))
  expect log.fills == fills
}

test "a note's punctuation doesn't change how its file is read" {
  fill = Fill { ..full(300), note: "oil{each(";", "\t", "|")}\n".repeat(each(3, 30, 300)) }
  expect rows_in(csv_of(log_of([fill])), day(0)) == Backup { fills: [fill] }
}

test "a note that's made only of the marks that CSV uses reads back as it was written" (
  picks: List<u8>,
) {
  marks = [";", "\n", ",", "\r", "\t", "|", "\"", "'", "="]
  fill = Fill { ..full(300), note: picks.map(pick => marks[Int(pick) % marks.size]).join("") }
  expect rows_in(csv_of(log_of([fill])), day(0)) == Backup { fills: [fill] }
}

test "a hand-made sheet needs only six columns" {
  sheet = "odometer,date,amount,unit,paid,full\n300,2025-01-01,10,gallons,30,TRUE\n"
  expect rows_in(sheet, day(0)) == Backup { fills: [full(300)] }
}

test "pesos aren't read as dollars because a heading has a capital" {
  sheet = "{headings},Currency,Rate\n2025-01-01,300,40,liters,900,true,mxn,0.05"
  expect rows_in(sheet, day(0)) fails BadFile { .. }
}

test "however its headings are spoiled, a file is refused or read in full" (fill: Fill) {
  names = csv.column_names<Row>()
  (first, count, mark) = (each(0..names.size), each(1, 2), each(" ", "s"))
  var spoiled = copy names
  for i in first..min(first + count, names.size) { spoiled[i].add(mark) }
  rows = csv_of(log_of([fill])).cut('\n').1 else panic("a file has a header")
  found = rows_in("{spoiled.join(",")}\n{rows}", fill.date) catch _ { Backup { fills: [] } }
  expect found.fills.is_empty() or found == Backup { fills: [fill] }
}

test "an export can have more columns, and any sheet can have blank ones" {
  end = each("\n", "\r\n", "\r")
  lines = csv_of(log_of([full(300)])).lines()
  expect rows_in("{lines[0]},tax,tax{end}{lines[1]},1,2", day(0)) == Backup { fills: [full(300)] }
  sheet = "odometer;date;amount;unit;paid;full;;{end}300;2025-01-01;10;gallons;30;TRUE;;"
  expect rows_in(sheet, day(0)) == Backup { fills: [full(300)] }
}

test "a file with a bad row is refused" {
  row = each(
    "2025-01-02,400,10,gallons,30,,,true",
    "2025-01-01,300,11,gallons,33,,,true",
    "2025-01-01,400,0,gallons,30,,,true",
    "2025-01-01,400,10,pints,30,,,true",
    "2025-01-01,400,10,liters,30,cad,,true",
    "2025-01-01,400,10,liters,30,,0.7,true",
  )
  good = "date,odometer,amount,unit,paid,currency,rate,full\n2025-01-01,300,10,gallons,30,,,true\n"
  expect rows_in(good, day(0)) == Backup { fills: [full(300)] }
  expect rows_in(good + row, day(0)) fails BadFile { .. }
}

test "merging adds each receipt once, in any order, and moves no gap" {
  fills = [
    full(0), full(100), after_gap(full(200)), after_gap(full(300)), full(400), after_gap(full(500)),
  ]
  var log = log_of([fills[3]])
  merge(edit log, fills.reversed())
  merge(edit log, fills)
  expect log.fills == fills
}

test "a merge keeps a correction, and is all or nothing" {
  var log = log_of([full(300, paid: 31)])
  merge(edit log, [full(300)])
  expect merge(edit log, [full(200), full(100, on_day: 5)]) fails Refusal.dated_after(_)
  expect log.fills == [full(300, paid: 31)]
}

test "a file's gap isn't lost because the log has the fill that follows it" {
  var log = log_of([full(600)])
  merge(edit log, [full(0), after_gap(full(600))])
  expect log.fills == [full(0), after_gap(full(600))]
}

test "half of a file's gap isn't lost because the log has a fill inside it" {
  var log = log_of([full(500)])
  merge(edit log, [full(0), after_gap(full(900))])
  expect log.fills == [full(0), after_gap(full(500)), after_gap(full(900))]
}

test "an old backup doesn't reopen a gap that has been closed since" {
  var log = log_of([full(0), full(300), full(600)])
  merge(edit log, [full(0), after_gap(full(600)), full(900)])
  expect log.fills == [full(0), full(300), full(600), full(900)]
}

// A car that always makes 30 mpg has stopped six times, and `stops` has a bit for each one that was
// logged. The driver has reported every fill that he skipped after his first.
fn logged(stops: Int) -> List<Fill> {
  var fills = List<Fill>()
  for stop in 0..6 {
    if ((stops >> stop) & 1) == 0 { continue }
    has_skipped = fills.last() is some(last) and last.odometer < 300 * (stop - 1)
    fills.push(Fill { ..full(300 * stop), follows_gap: has_skipped })
  }

  fills
}

test "however a log and a backup overlap, joining them never flatters the car" {
  for in_log in 0..64 {
    for middle in 0..16 {
      // The backup has the first and the last stop, so it knows of every fill that it lacks.
      in_file = 1 + 2 * middle + 32
      var log = log_of(logged(in_log))
      merge(edit log, logged(in_file))
      expect log.spent() == log_of(logged(in_log | in_file)).spent()
      expect route_of(log).stretches.all(it => it.has_gap() or it.miles() == 300)
    }
  }
}

test "a receipt is taken for one of the log's only if its date, amount and total all match" {
  log = log_of([full(300)])
  others = [full(310, on_day: 1), full(320, 11), full(330, paid: 31)]
  expect with_corrected_readings(others, log) == others
  expect with_corrected_readings([full(310), full(600)], log) == [full(300), full(600)]
}

test "an export from before there were ids can still have a column of the driver's own" {
  sheet = "{old_headings},{each("tax", "id")}\n2025-01-01,300,10,gallons,30,,,true,false,,,7"
  expect rows_in(sheet, day(0)) == Backup { fills: [full(300)] }
}

fn log_after(marks: u8, steps: [Toggle]) -> FuelLog {
  receipts = six_receipts(7)
  var log = log_of(marked(receipts, marks))
  log.set_gap(0, 300, (marks & 1) == 1)
  for step in steps { toggle(edit log, step, receipts) }
  log.with_ids(uuid.nil)
}

test "a backup restores any log in full, with every gap" (marks: u8, steps: List<Toggle>) {
  log = log_after(marks, steps)
  var restored = FuelLog()
  import_into(edit restored, rows_in(csv_of(log), day(99)))
  expect fills_and_gaps(restored) == fills_and_gaps(log)
}

test "a log that has fills can take all of a backup's gaps, and is then asked no more" (
  marks: u8,
  steps: List<Toggle>,
  own_marks: u8,
  own_steps: List<Toggle>,
) {
  file = rows_in(csv_of(log_after(marks, steps)), day(99))
  var log = log_after(own_marks, own_steps)
  import_into(edit log, file)
  (gaps, waiting) = (disputed_gaps(file.fills, log), disputed_waiting_gaps(file, log))
  for gap in gaps { log.set_gap(gap.from, gap.to, true) }
  add_waiting_gaps(edit log, waiting)
  settled = copy log
  import_into(edit log, file)
  expect log == settled
  expect disputed_gaps(file.fills, log).is_empty() and disputed_waiting_gaps(file, log).is_empty()

  // A mark beyond the file's own fills is one that was waiting.
  merge(edit log, six_receipts(7))
  (first, last) = (file.fills[0].odometer, file.fills[file.fills.size - 1].odometer)
  waited = marked(six_receipts(7), marks).filter(it => not (first < it.odometer <= last))
  for fill in waited + file.fills + marked(six_receipts(7), own_marks) {
    expect log.fills[fill.odometer / 300 - 1].follows_gap or not fill.follows_gap
  }
}

test "a waiting gap that has lost its reading or its date is refused" {
  columns = csv.column_names<Row>().join(",")
  row = "2025-01-01,300,10,gallons,30,,,true,true,,,"
  expect rows_in("{columns}\n{row},0,2025-01-01,900,2025-01-01,,", day(0)).waiting.size == 2
  cells = each("0,,,", ",2025-01-01,,", ",,900,", ",,,2025-01-01")
  expect rows_in("{columns}\n{row},{cells},,", day(0)) fails BadFile { .. }
}

test "each car's name, id and rows read back, whatever it's called" (typed: Text) {
  name = name_from(each(typed, "=1+1", "'=1", "007", "true", "Mom's, \"old\"")) else return
  other: Name = if unicode.name_key(name) == "van" { "Bus" } else { "Van" }
  garage = garage_of([car_of(0, other, [full(0)]), car_of(1, name, [full(0), full(300)])])
    .with_ids(uuid.nil)
  expected = garage.cars.map(car => {
    FileCar { name: car.name, backup_id: car.backup_id, rows: Backup { fills: car.log.fills } }
  })

  expect from_csv(to_csv(garage), day(0)) == :named(expected)
}

// Each of `cells` has a row's reading, its car and its car's id.
fn sheet_of(cells: [Text]) -> Text {
  rows = cells.map(it => "2025-01-01,10,gallons,30,true,{it}")
  "date,amount,unit,paid,full,odometer,car,fill_up_car_id\n{rows.join("\n")}"
}

test "rows are grouped by name, in any order and any case" {
  sheet = sheet_of(["0, Civic,", "0,Van,", "300,CIVIC ,{uuid.nil}"])
  expect from_csv(sheet, day(0)) == :named([
    FileCar { name: "Civic", backup_id: uuid.nil, rows: Backup { fills: [full(0), full(300)] } },
    FileCar { name: "Van", rows: Backup { fills: [full(0)] } },
  ])
  expect from_csv(sheet_of(["0, ,"]), day(0)) == :unnamed(Backup { fills: [full(0)] })
}

test "a file whose cars are unclear is refused, with the car named" {
  (row, expected) = each(
    ("300, ,", "The fill at 0 mi for Van does, and the one at 300 mi doesn't"),
    ("0,van,", "the fill at 0 mi for van is in the file twice"),
    ("300,Van,{uuid.max_value}", "the rows for Van come from two cars"),
    ("300,Civic,{uuid.nil}", "Van and Civic would go to one car"),
    ("300,{"x".repeat(31)},", "xxx” has more than 30 characters"),
  )
  _ = from_csv(sheet_of(["0,Van,{uuid.nil}", row]), day(0)) catch problem {
    expect problem.reason.contains(expected)
    return
  }

  panic("the file was read")
}

test "an export from before there were cars names none, even with a column of the driver's own" {
  columns = "{old_headings},{later_columns.join(",")}"
  row = "2025-01-01,300,10,gallons,30,,,true,false,,,,,,,"
  expected = Contents.unnamed(Backup { fills: [full(300)] })
  expect from_csv("{columns}\n{row}", day(0)) == expected
  expect from_csv("{columns},{each("card", "tax")}\n{row},7", day(0)) == expected

  // Otherwise two cars' rows would go to one because a heading has a capital.
  expect from_csv("{columns},Car\n{row},Van", day(0)) fails BadFile { .. }
}
