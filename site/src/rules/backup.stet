// The log as a CSV file, for a spreadsheet or another device.
import csv
import time { Date }
import ./fill { Amount, Currency, Exchange, Fill, Mpg, Odometer, Paid, Rate, Unit }
import ./log { FuelLog }

data Row {
  date: Date,
  odometer: Odometer,
  amount: Amount,
  unit: Unit,
  paid: Paid,
  currency: Currency?,
  rate: Rate?,
  full: Bool,
  missed_before: Bool = false,
  confirmed_mpg: Mpg?,
  note: Text = "",
}

Row is csv.Csv { is_saved = true }

pub data BadFile { reason: Text }

pub fn to_csv(log: FuelLog) -> Text {
  var sheet = csv.Writer.for_people(',')
  sheet.write_header<Row>()
  for fill in log.fills {
    sheet.write_record(row_of(fill)) catch _ { panic("every field fits in a cell") }
  }

  // Excel needs this mark to read accents.
  "\u{feff}{sheet.take_text()}"
}

pub fn from_csv(text: Str, today: Date) -> List<Fill> {
  options = csv.RecordOptions {
    allow_missing: ["currency", "rate", "missed_before", "confirmed_mpg", "note"],
    unescape_formulas: true,
  }

  rows = csv.decode<Row>(text, csv.guess_separator(text), options) catch problem {
    fail BadFile { reason: "{problem}" }
  }

  var fills = List<Fill>(), readings = Set<Int>()
  for row in rows {
    which = "the fill at {row.odometer.with_commas()} mi"
    if readings.has(row.odometer) { fail BadFile { reason: "{which} is in the file twice" } }
    if row.date > today { fail BadFile { reason: "{which} is dated in the future" } }
    readings.add(row.odometer)
    fills.push(fill_of(row)
      else fail BadFile { reason: "{which} needs both a currency and a rate" })
  }

  fills
}

// Adds the fills whose readings the log doesn't have. Where it has one, its own version stands,
// though the file may report a gap before it.
pub fn merge(edit log: FuelLog, fills: [Fill]) {
  claim if fails { identical(log, old log) }

  known = Set.of(log.fills.map(fill => fill.odometer))
  file = fills.sorted_by(fill => fill.odometer)
  fresh = file.filter(fill => not known.has(fill.odometer))
  older = fresh.count(fill => fill.odometer < (log.fills.first()?.odometer else 0))

  // Working outward from the log's first fill, none can land in a gap of the file's own and spread
  // it.
  var merged = copy log
  for fill in fresh[..older].reversed() + fresh[older..] { merged.add(fill) }

  mark_gaps(edit merged, file, known)
  log = merged
}

// A gap in the file covers every fill between its two ends. But if the log already had both ends,
// the driver may have closed it since, so the log's word stands.
fn mark_gaps(edit log: FuelLog, file: [Fill], known: Set<Odometer>) {
  for i in 1..file.size {
    (from, to) = (file[i - 1].odometer, file[i].odometer)
    if file[i].follows_gap and not (known.has(from) and known.has(to)) {
      log.set_gap(from, to, true)
    }
  }
}

fn row_of(fill: Fill) -> Row {
  Row {
    date: fill.date,
    odometer: fill.odometer,
    amount: fill.amount,
    unit: fill.unit,
    paid: fill.paid,
    currency: fill.exchange?.currency,
    rate: fill.exchange?.rate,
    full: fill.is_full,
    missed_before: fill.follows_gap,
    confirmed_mpg: fill.confirmed_mpg,
    note: fill.note,
  }
}

fn fill_of(row: Row) -> Fill? {
  var exchange: Exchange? = none
  if row.currency is not none or row.rate is not none {
    exchange = Exchange { currency: try row.currency, rate: try row.rate }
  }

  Fill {
    odometer: row.odometer,
    date: row.date,
    amount: row.amount,
    unit: row.unit,
    paid: row.paid,
    exchange,
    is_full: row.full,
    follows_gap: row.missed_before,
    confirmed_mpg: row.confirmed_mpg,
    note: row.note,
  }
}
