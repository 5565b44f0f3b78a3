// The cars' logs as a CSV file, for a spreadsheet or another device.
import csv
import time { Date }
import unicode
import uuid { Uuid }
import ./fill { Amount, Currency, Exchange, Fill, Mpg, Odometer, Paid, Rate, Stop, Unit }
import ./garage { Garage, Name, max_name_length, name_from }
import ./log {
  FuelLog, Side, WaitingGap, agree, all_are_in_order, cost_of, end_with, first_reading,
  has_room_for, is_in_gap, last_reading, marked_if, only_gains_gaps, runs_past, start_with,
  would_follow_gap,
}

part proofs/backup

data Row {
  date: Date,
  odometer: Odometer,
  amount: Amount,
  unit: Unit,
  paid: Paid,
  currency: Currency?,
  rate: Rate?,
  full: Bool,
  missed_before: Bool = false,
  confirmed_mpg: Mpg?,
  note: Text = "",
  // A driver's own sheet may well have a column called "id".
  fill_up_id: Uuid?,
  // These are for a gap that waits before the oldest row, and one that waits after the newest.
  gap_start_odometer: Odometer? = none,
  gap_start_date: Date? = none,
  gap_end_odometer: Odometer? = none,
  gap_end_date: Date? = none,
  car: Text = "",
  // This finds the car after it has been renamed.
  fill_up_car_id: Uuid? = none,
}

Row is csv.Csv { is_saved = true }

const first_optional_columns: List<Str> = [
  "currency", "rate", "missed_before", "confirmed_mpg", "note",
]

const later_columns: List<Str> = [
  "fill_up_id", "gap_start_odometer", "gap_start_date", "gap_end_odometer", "gap_end_date",
]

const car_columns: List<Str> = ["car", "fill_up_car_id"]

// This is what a file has for one car.
pub data Backup { fills: List<Fill>, waiting: List<WaitingGap> = [] }
pub data FileCar { name: Name, backup_id: Uuid? = none, rows: Backup }
pub type Contents = named(List<FileCar>) | unnamed(Backup)
pub data BadFile { reason: Text }

pub fn to_csv(garage: Garage) -> Text {
  var sheet = csv.Writer.for_people(',')
  sheet.write_header<Row>()
  for car in garage.cars {
    log = car.log
    for at, fill in log.fills {
      var row = row_of(fill)
      (row.car, row.fill_up_car_id) = (car.name, car.backup_id)
      if at == 0 and log.gap_start is some(start) {
        (row.gap_start_odometer, row.gap_start_date) = (start.odometer, start.date)
      }

      if at == log.fills.size - 1 and log.gap_end is some(end) {
        (row.gap_end_odometer, row.gap_end_date) = (end.odometer, end.date)
      }

      sheet.write_record(row) catch _ { panic("every field fits in a cell") }
    }
  }

  // Excel needs this mark to read accents.
  "\u{feff}{sheet.take_text()}"
}

pub fn from_csv(text: Str, today: Date) -> Contents {
  claim if succeeds {
    match result {
      :named(cars) => every car in cars { has_no_future(car.rows, today) }
      :unnamed(rows) => has_no_future(rows, today)
    }
  }

  optional = first_optional_columns + later_columns + car_columns
  options = csv.RecordOptions { allow_missing: optional, unescape_formulas: true }

  // Only the headings get a say, since a note can hold any marks.
  first_line = text.trim().cut('\n').0.cut('\r').0
  separator = csv.guess_separator(first_line)
  (rows, headings) = (
    csv.decode<Row>(text, separator, options),
    headings_of(text, separator),
  ) catch problem {
    fail BadFile { reason: "{problem}" }
  }

  check_headings(headings)
  check_ids(rows)
  if rows.first_where(row => not row.names_car()) is some(stray) {
    named = rows.first_where(row => row.names_car()) else return :unnamed(backup_of(rows, today))
    fail BadFile {
      reason: "only some rows name a car. The fill at {named.place()} does, and the one at {stray.place()} doesn't",
    }
  }

  :named(cars_of(rows, today))
}

spec fn has_no_future(rows: Backup, today: Date) -> Bool {
  every fill in rows.fills { fill.date <= today }
}

fn Row.names_car(self) -> Bool { not unicode.trim(@car).is_empty() }

fn Row.place(self) -> Text {
  reading = "{@odometer.with_commas()} mi"
  if @names_car() { "{reading} for {unicode.trim(@car)}" } else { reading }
}

// A row that was added by hand has no car id, so rows are grouped by name. Where the ids disagree
// with the names, only the driver can say which are right.
fn cars_of(rows: [Row], today: Date) -> List<FileCar> {
  claim if succeeds {
    every car in result { has_no_future(car.rows, today) }
  }

  var groups = Map<Text, List<Row>>()
  for row in rows {
    groups.get_or_insert(unicode.name_key(row.car), []).push(row)
  }

  var cars = List<FileCar>(), names = Map<Uuid, Name>()
  for _, group in groups {
    typed = group[0].car
    name = name_from(typed)
      else fail BadFile { reason: "the name “{typed}” has more than {max_name_length} characters" }
    ids = group.filter_map(row => row.fill_up_car_id)
    if ids.first() is some(id) {
      if ids.any(other => other != id) {
        fail BadFile {
          reason: "the rows for {name} come from two cars. If they're one, empty their fill_up_car_id",
        }
      }

      if names.get(id) is some(other) {
        fail BadFile {
          reason: "{other} and {name} would go to one car. If they're two, empty the fill_up_car_id of the one that was copied",
        }
      }

      names[id] = name
    }

    cars.push(FileCar { name, backup_id: ids.first(), rows: backup_of(group, today) })
  }

  cars
}

fn backup_of(rows: [Row], today: Date) -> Backup {
  claim if succeeds { has_no_future(result, today) }

  var fills = List<Fill>(), waiting = List<WaitingGap>(), readings = Set<Int>()
  for row in rows {
    which = "the fill at {row.place()}"
    if readings.has(row.odometer) { fail BadFile { reason: "{which} is in the file twice" } }
    if row.date > today { fail BadFile { reason: "{which} is dated in the future" } }
    readings.add(row.odometer)
    fills.push(fill_of(row)
      else fail BadFile { reason: "{which} needs both a currency and a rate" })
    waiting.append(gaps_of(row)
      else fail BadFile { reason: "the gap beside {which} needs both a reading and a date" })
  }

  Backup { fills, waiting }
}

fn headings_of(text: Str, separator: csv.Separator) -> List<Text> {
  repaired = csv.repair(text, separator)
  var reader = csv.reader(repaired, separator)
  if reader.next() { reader.row } else { [] }
}

// A sheet may leave out optional columns, or add its own. If it does both, one may be misspelled.
// An older export hasn't left out the columns that came later.
fn check_headings(headings: [Text]) {
  names = csv.column_names<Row>()
  is_older = not later_columns.any(name => headings.any(it => it.lower_ascii().contains(name)))

  // A driver's own "card" is no sign of a column of cars, but "Car" is.
  has_cars = headings.any(it => {
    heading = it.trim().lower_ascii()
    heading.contains("fill_up_car_id") or (heading == "car" and it != "car")
  })

  missing = names.filter(name => {
    is_excused = if car_columns.has(name) {
      not has_cars
    } else {
      is_older and later_columns.has(name)
    }

    not headings.has(name) and not is_excused
  })

  if missing.is_empty() { return }
  unknown = headings.first_where(it => not it.is_blank() and not names.has(it)) else return
  fail BadFile {
    reason: "remove the column “{unknown}”, or rename it to one of {missing.join(", ")}",
  }
}

fn check_ids(rows: [Row]) {
  var positions = Map<Uuid, Size>()
  for at, row in rows {
    id = row.fill_up_id else continue
    if positions.get(id) is some(first) {
      both = "{rows[first].place()} and {row.place()}"
      fail BadFile {
        reason: "the fills at {both} have the same id. If they're different receipts, empty the fill_up_id of the one that was copied",
      }
    }

    positions[id] = at
  }
}

// Gives each fill whose id the log has the reading that it has there, so that `merge` skips it.
fn with_own_readings(fills: [Fill], log: FuelLog) -> List<Fill> {
  claim result.size == fills.size
  claim every i, fill in fills {
    if has_id(log.fills, fill.id) {
      any own in log.fills {
        own.id == fill.id and result[i] == Fill { ..fill, odometer: own.odometer }
      }
    } else {
      result[i] == fill
    }
  }

  var readings = Map<Uuid, Odometer>()
  for own in log.fills {
    if own.id is some(id) { readings[id] = own.odometer }
  }

  fills.map(fill => {
    if fill.id is some(id) and readings.get(id) is some(odometer) {
      Fill { ..fill, odometer }
    } else {
      fill
    }
  })
}

pub spec fn has_id(fills: [Fill], id: Uuid?) -> Bool {
  id is not none and any fill in fills { fill.id == id }
}

// A fill that isn't known by its id may have had its reading corrected too. So if it looks like a
// fill that only the log has, this gives it that one's reading, and `merge` then skips it.
pub fn with_corrected_readings(fills: [Fill], log: FuelLog) -> List<Fill> {
  claim result.size == fills.size
  claim every i, fill in fills { result[i] == fill or is_matched(fill, result[i], fills, log) }

  // No receipt is left that the log has under one reading and the file under another.
  claim every fill in result {
    has_reading(log.fills, fill.odometer) or every own in log.fills {
      has_reading(result, own.odometer) or not look_alike(own, fill)
    }
  }

  (known, in_file) = (readings_of(log), Set.of(fills.map(fill => fill.odometer)))
  var unmatched = log.fills.filter(own => not in_file.has(own.odometer)), corrected = List<Fill>()
  for at, fill in fills {
    invariant corrected.size == at
    invariant every i, it in corrected { it == fills[i] or is_matched(fills[i], it, fills, log) }
    invariant every own in unmatched { log.fills.has(own) and not has_reading(fills, own.odometer) }
    invariant every own in log.fills {
      unmatched.has(own) or has_reading(corrected, own.odometer) or has_reading(fills, own.odometer)
    }

    invariant every it in corrected {
      has_reading(log.fills, it.odometer) or every own in unmatched { not look_alike(own, it) }
    }

    if not known.has(fill.odometer)
        and unmatched.find_where(own => look_alike(own, fill)) is some(twin) {
      corrected.push(Fill { ..fill, odometer: unmatched.remove(twin).odometer })
    } else {
      corrected.push(fill)
    }
  }

  corrected
}

pub fn look_alike(a: Fill, b: Fill) -> Bool {
  a.date == b.date and a.amount == b.amount and a.paid == b.paid
}

spec fn is_matched(fill: Fill, corrected: Fill, file: [Fill], log: FuelLog) -> Bool {
  corrected == Fill { ..fill, odometer: corrected.odometer }
    and not has_reading(log.fills, fill.odometer)
    and not has_reading(file, corrected.odometer)
    and any own in log.fills { own.odometer == corrected.odometer and look_alike(own, fill) }
}

// The same file, with its fills under other readings. A waiting gap stays with its fill.
pub fn Backup.with_readings_of(self, fills: [Fill]) -> Backup {
  require fills.size == @fills.size
  claim result.fills == fills and result.waiting.size == @waiting.size
  claim if fills == @fills { result == self }

  waiting = @waiting.map(gap => {
    at = @fills.find_where(fill => fill.odometer == gap.reading)
      else panic("each gap came from a row")
    WaitingGap { ..gap, reading: fills[at].odometer }
  })

  Backup { fills, waiting }
}

pub fn Backup.matched_by_id(self, log: FuelLog) -> Backup {
  claim result.fills == with_own_readings(@fills, log) and result.waiting.size == @waiting.size
  claim every fill in result.fills {
    any row in @fills { row.id == fill.id }
  }

  @with_readings_of(with_own_readings(@fills, log))
}

// The same file, as if some rows had been deleted from its log. So their gaps pass to the next row,
// or wait beyond the rows that are left.
pub fn Backup.without(self, is_gone: pure fn(Fill) -> Bool) -> Backup {
  // Just those rows go, and the others can only gain a gap.
  claim has_all_keeping_marks(result.fills, @fills.filter(fill => not is_gone(fill)))
  claim every kept in result.fills {
    any fill in @fills {
      not is_gone(fill) and kept == marked_if(fill, kept.follows_gap)
    }
  }

  if not @fills.any(is_gone) { return self }
  sorted = in_order(@fills)
  var fills = List<Fill>(), start: Stop? = none, end: Stop? = none
  for at, fill in sorted {
    invariant every row in sorted[..at] {
      is_gone(row) or any kept in fills { kept == marked_if(row, kept.follows_gap) }
    }

    if fill.follows_gap and fills.is_empty() and start is none {
      if at > 0 {
        start = sorted[at - 1].stop()
      } else if is_gone(fill) {
        start = fill.stop().just_before()
      }
    }

    if is_gone(fill) {
      if fill.follows_gap { end = fill.stop() }
    } else {
      fills.push(Fill { ..fill, follows_gap: fill.follows_gap or end is not none })
      end = none
    }
  }

  var waiting = @waiting.filter_map(gap => {
    beside = match gap.side {
      :before => fills.first_where(fill => fill.odometer >= gap.reading)
      :after => fills.last_where(fill => fill.odometer <= gap.reading)
    }

    WaitingGap { ..gap, reading: (try beside).odometer }
  })

  if fills.first() is some(oldest) and start is some(limit) {
    waiting.push(WaitingGap { side: :before, reading: oldest.odometer, limit })
  }

  if fills.last() is some(newest) and end is some(limit) {
    waiting.push(WaitingGap { side: :after, reading: newest.odometer, limit })
  }

  Backup { fills, waiting }
}

// A waiting gap comes in with its fill. But if the log already had that, the driver may have closed
// the gap since, so that's left to `disputed_waiting_gaps`.
pub fn import_into(edit log: FuelLog, file: Backup) {
  spec added = with_own_readings(file.fills, old log)
    .filter(fill => not has_reading(old log.fills, fill.odometer))
  claim succeeds == all_fit(added, old log.fills)
  claim if fails { identical(log, old log) }
  claim if succeeds {
    cost_of(log.fills) == cost_of(old log.fills) + cost_of(added)
  }

  claim if succeeds {
    has_all_keeping_marks(log.fills, old log.fills) and has_all_keeping_marks(log.fills, added)
  }

  // An empty log gets every waiting gap.
  claim if succeeds and old log.fills.is_empty() {
    every gap in file.waiting { log.covers(gap) }
  }

  // However a receipt has been corrected, it's never added again.
  claim every fill in log.fills {
    has_reading(old log.fills, fill.odometer) or not has_id(old log.fills, fill.id)
  }

  claim every fill in log.fills {
    fill.id is none or has_id(old log.fills, fill.id) or has_id(file.fills, fill.id)
  }

  (matched, known) = (file.matched_by_id(log), readings_of(log))
  prove every fill in added { not has_id(log.fills, fill.id) }
  prove every fill in added {
    any row in file.fills { row.id == fill.id }
  }

  merge(edit log, matched.fills)
  spec merged = log
  gaps = matched.waiting.filter(gap => not known.has(gap.reading))
  add_waiting_gaps(edit log, gaps)
  proof gaps_change_no_receipt(old log.fills, added, merged, log)
  proof ids_come_from_either(old log, added, log)
}

// Each of `receipts` is among `fills`, though it may have gained a gap.
pub spec fn has_all_keeping_marks(fills: [Fill], receipts: [Fill]) -> Bool {
  every receipt in receipts {
    any fill in fills { fill == marked_if(receipt, fill.follows_gap) }
  }
}

pub fn add_waiting_gaps(edit log: FuelLog, gaps: [WaitingGap]) {
  claim only_gains_gaps(old log, log) and cost_of(log.fills) == cost_of(old log.fills)
  claim every gap in gaps { log.covers(gap) }

  for gap in gaps { log = log.with_gap(gap) }
}

pub fn disputed_waiting_gaps(file: Backup, log: FuelLog) -> List<WaitingGap> {
  claim result == file.waiting.filter(gap => not log.covers(gap))

  file.waiting.filter(gap => log.with_gap(gap) != log)
}

// Adds the fills whose readings the log doesn't have. Where it has one, its own version stands,
// though the file may report a gap before it.
pub fn merge(edit log: FuelLog, fills: [Fill]) {
  spec before = old log.fills
  spec added = fills.filter(fill => not has_reading(before, fill.odometer))
  spec file = in_order(fills)
  claim succeeds == all_fit(added, before)
  claim if fails { identical(log, old log) }

  // Each new receipt is counted once, and the old ones are kept.
  claim if succeeds { log.fills.size == before.size + added.size }
  claim if succeeds { cost_of(log.fills) == cost_of(before) + cost_of(added) }
  claim if succeeds {
    every fill in before {
      log.fills.has(marked_if(fill, brings_gap(file, before, fill.odometer)))
    }
  }

  claim if succeeds {
    every fill in added {
      has_gap = inherits_gap(old log, added, fill) or brings_gap(file, before, fill.odometer)
      log.fills.has(marked_if(fill, has_gap))
    }
  }

  claim if succeeds { still_waits(old log, added, log) }
  claim has_no_other_ids(before, added, log.fills)

  // So a second import finds nothing new, and changes nothing.
  claim if succeeds {
    every fill in fills { has_reading(log.fills, fill.odometer) }
  }

  claim if added.is_empty() { log.fills == before }

  known = readings_of(log)
  fresh = fills.filter(fill => not known.has(fill.odometer))
  prove fresh == added
  var merged = copy log
  outward = outward_from(log.fills.first()?.odometer else 0, fresh)
  add_all(edit merged, outward)
  spec unmarked = merged.fills
  proof order_changes_no_gap(log, outward, added, unmarked)
  mark_gaps(edit merged, in_order(fills), log)
  proof marking_keeps_fills(log, file, added, unmarked, merged.fills)
  proof marking_keeps_ids(log, file, outward, added, unmarked, merged.fills)
  prove every fill in fills { has_reading(unmarked, fill.odometer) }

  log = merged
}

// A fill is missing somewhere between these two readings.
pub data Gap { from: Int, to: Odometer }

// The gaps that the file reports, and that the log doesn't have even after a merge. The driver may
// have closed them since he saved the file, or the file may be the newer of the two.
pub fn disputed_gaps(fills: [Fill], log: FuelLog) -> List<Gap> {
  claim every i in 0..log.fills.size {
    if is_disputed(log.fills[i], fills) {
      any gap in result { gap.to == log.fills[i].odometer }
    }
  }

  claim every gap in result {
    any own in log.fills { own.odometer == gap.to and is_disputed(own, fills) }
  }

  claim every gap in result {
    gap.from < gap.to and every fill in fills { not (gap.from < fill.odometer < gap.to) }
  }

  reported = fills.filter(fill => fill.follows_gap).map(fill => fill.odometer)
  var gaps = List<Gap>()
  for own in log.fills {
    to = own.odometer
    if own.follows_gap or not reported.has(to) { continue }
    earlier = fills.map(fill => Int(fill.odometer)).filter(reading => reading < to)
    gaps.push(Gap { from: earlier.max() else (to - 1), to })
  }

  gaps
}

spec fn is_disputed(own: Fill, file: [Fill]) -> Bool {
  not own.follows_gap and any fill in file { fill.odometer == own.odometer and fill.follows_gap }
}

fn in_order(fills: [Fill]) -> List<Fill> {
  claim is_permutation(result, fills)
  claim every i in 1..result.size { result[i - 1].odometer <= result[i].odometer }

  fills.sorted_by(fill => fill.odometer)
}

fn readings_of(log: FuelLog) -> Set<Odometer> {
  claim every reading: Odometer { result.has(reading) == has_reading(log.fills, reading) }

  Set.of(log.fills.map(fill => fill.odometer))
}

spec fn has_reading(fills: [Fill], reading: Int) -> Bool {
  any fill in fills { fill.odometer == reading }
}

// None of `added` contradicts another, or a fill of the log's.
spec fn all_fit(added: [Fill], log: [Fill]) -> Bool {
  (every fill in added { has_room_for(log, fill) }) and every later in 0..added.size {
    every earlier in 0..later { agree(added[earlier], added[later]) }
  }
}

// Whether one of `added` lands in a gap of the log's, which none of the others has reached the end
// of.
spec fn inherits_gap(log: FuelLog, added: [Fill], fill: Fill) -> Bool {
  would_follow_gap(log, fill) and every other in added {
    if last_reading(log.fills) < other.odometer < fill.odometer { runs_past(log.gap_end, other) }
  }
}

// A gap at either end of the log waits until one of `added` reaches its far side.
spec fn still_waits(before: FuelLog, added: [Fill], after: FuelLog) -> Bool {
  keeps_end = every fill in added { end_with(before, fill) == before.gap_end }
  keeps_start = every fill in added { start_with(before, fill) == before.gap_start }
  after.gap_end == (if keeps_end { before.gap_end } else { none })
    and after.gap_start == (if keeps_start { before.gap_start } else { none })
}

// Whether the file reports a gap around this mile, at least one of whose ends is new to the log.
spec fn brings_gap(file: [Fill], log: [Fill], mile: Int) -> Bool {
  any i in 1..file.size {
    (from, to) = (file[i - 1].odometer, file[i].odometer)
    file[i].follows_gap
      and from < mile <= to
      and not (has_reading(log, from) and has_reading(log, to))
  }
}

// Working outward from the log's first fill, none can land in a gap of the file's own and spread
// it.
fn outward_from(first: Odometer, fills: [Fill]) -> List<Fill> {
  claim is_permutation(result, fills) and is_outward(first, result)

  sorted = in_order(fills)
  older = sorted.partition_point(fill => fill.odometer < first)
  sorted[..older].reversed() + sorted[older..]
}

fn add_all(edit log: FuelLog, fills: [Fill]) {
  proved require is_outward(first_reading(log.fills), fills)
  spec before = old log.fills
  claim succeeds == all_fit(fills, before)
  claim if succeeds { has_gained(old log, fills, fills.size, log.fills) }
  claim if succeeds { has_only(old log, fills, fills.size, log.fills) }
  claim if succeeds { still_waits(old log, fills, log) }
  claim if succeeds { cost_of(log.fills) == cost_of(before) + cost_of(fills) }
  claim if fills.is_empty() { log.fills == before }

  for at, fill in fills {
    // The log has its old fills and those added so far, which have opened no gap for the rest.
    invariant all_fit(fills[..at], before)
      and has_gained(old log, fills, at, log.fills)
      and has_only(old log, fills, at, log.fills)
      and has_same_gaps_ahead(before, fills[..at], log.fills)

    // A waiting gap lasts until a fill reaches its far side.
    invariant still_waits(old log, fills[..at], log)

    spec previous = log
    proof fits_next(old log, fills, at, log.fills)
    log.add(fill)
    proof lands_in_no_new_gap(old log, fills, at, previous)
    proof takes_waiting_gap(old log, fills, at, previous, log)
    proof gains_next(old log, fills, at, previous.fills, log.fills)
    proof keeps_gaps_ahead(old log, fills, at, previous, log.fills)
  }
}

// A gap in the file covers every fill between its two ends. But if the log already had both ends,
// the driver may have closed it since, so that's left to `disputed_gaps`.
fn mark_gaps(edit log: FuelLog, file: [Fill], original: FuelLog) {
  spec before = old log.fills
  claim cost_of(log.fills) == cost_of(before)
  claim log.gap_end == old log.gap_end and log.gap_start == old log.gap_start
  claim are_marked(before, log.fills, file, original)

  known = readings_of(original)
  for i in 1..file.size {
    invariant are_marked(before, log.fills, file[..min(i, file.size)], original)

    (from, to) = (file[i - 1].odometer, file[i].odometer)
    if file[i].follows_gap and not (known.has(from) and known.has(to)) {
      log.set_gap(from, to, true)
    }
  }
}

fn row_of(fill: Fill) -> Row {
  claim fill_of(result) == fill

  Row {
    date: fill.date,
    odometer: fill.odometer,
    amount: fill.amount,
    unit: fill.unit,
    paid: fill.paid,
    currency: fill.exchange?.currency,
    rate: fill.exchange?.rate,
    full: fill.is_full,
    missed_before: fill.follows_gap,
    confirmed_mpg: fill.confirmed_mpg,
    note: fill.note,
    fill_up_id: fill.id,
  }
}

fn fill_of(row: Row) -> Fill? {
  var exchange: Exchange? = none
  if row.currency is not none or row.rate is not none {
    exchange = Exchange { currency: try row.currency, rate: try row.rate }
  }

  Fill {
    odometer: row.odometer,
    date: row.date,
    amount: row.amount,
    unit: row.unit,
    paid: row.paid,
    exchange,
    is_full: row.full,
    follows_gap: row.missed_before,
    confirmed_mpg: row.confirmed_mpg,
    note: row.note,
    id: row.fill_up_id,
  }
}

fn gaps_of(row: Row) -> List<WaitingGap>? {
  var gaps = List<WaitingGap>()
  for (side, odometer, date) in [
    (Side.before, row.gap_start_odometer, row.gap_start_date),
    (Side.after, row.gap_end_odometer, row.gap_end_date),
  ] {
    if odometer is none and date is none { continue }
    limit = Stop { odometer: try odometer, date: try date }
    gaps.push(WaitingGap { side, reading: row.odometer, limit })
  }

  gaps
}
