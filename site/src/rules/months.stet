// How far the cars went in a month, and on how much fuel.
import time { YearMonth }
import ./economy { Measure, combined, is_tank_to_tank, measure_between }
import ./fill { Fill, Gallons }
import ./log { FuelLog, all_are_in_order, first_reading, last_reading }

// `measure` is what the mpg comes from. `left_out` counts the cars that bought fuel and aren't in
// it.
pub data Driving {
  miles: Int = 0,
  gallons: Gallons = 0,
  measure: Measure? = none,
  is_in_question: Bool = false,
  left_out: Int = 0,
}

// `questioned` are the fills that are marked "Too good?".
pub fn driving_in(month: YearMonth, log: FuelLog, questioned: [Fill]) -> Driving {
  claim result.miles == miles_in(month, log.fills)
  claim result.gallons == gallons_in(month, log.fills)

  // There's an mpg just when those miles lie between two full tanks with no known gap.
  spec bought = fills_in(month, log.fills)
  claim (result.measure is not none)
    == (last_before(month, log.fills)?.is_full == true
      and bought.last()?.is_full == true
      and every fill in bought { not fill.follows_gap })
  claim if result.measure is some(it) { it.miles == result.miles and it.gallons == result.gallons }
  claim result.is_in_question
    == (result.measure is not none and any fill in bought { questioned.has(fill) })
  claim result.left_out == if result.measure is none and result.gallons > 0 { 1 } else { 0 }

  // Whatever the calendar does, no half-empty tank or forgotten fill can bend a month's mpg.
  claim if result.measure is some(it) {
    any start in log.fills {
      any end in log.fills { is_tank_to_tank(it, start, end, log.fills) }
    }
  }

  proof all_are_in_order(log.fills)
  own = log.fills.filter(fill => fill.date.year_month() == month)
  last = own.last() else return Driving {}
  before = log.fills.last_where(fill => fill.date.year_month() < month)
  proof if before is some(start) { lies_between(month, log, start, last) }
  measure = if before is some(start) { measure_between(start, last, log) } else { none }
  prove if measure is some(it) and before is some(start) {
    is_tank_to_tank(it, start, last, log.fills)
  }

  Driving {
    miles: last.odometer - (before else log.fills[0]).odometer,
    gallons: own.sum(fill => fill.gallons()),
    measure,
    is_in_question: measure is not none and own.any(fill => questioned.has(fill)),
    left_out: if measure is none { 1 } else { 0 },
  }
}

// Several cars' driving in the same month.
pub fn together(cars: [Driving]) -> Driving {
  claim result.miles == cars.sum(it => it.miles) and result.gallons == cars.sum(it => it.gallons)

  // The mpg comes from the miles and gallons of the cars that have one.
  spec measures = cars.filter_map(it => it.measure)
  claim (result.measure is none) == measures.is_empty()
  claim if result.measure is some(total) {
    total.miles == measures.sum(it => it.miles) and total.gallons == measures.sum(it => it.gallons)
  }

  claim result.is_in_question == any car in cars { car.is_in_question }
  claim result.left_out == cars.sum(it => it.left_out)

  Driving {
    miles: cars.sum(it => it.miles),
    gallons: cars.sum(it => it.gallons),
    measure: combined(cars.filter_map(it => it.measure)),
    is_in_question: cars.any(it => it.is_in_question),
    left_out: cars.sum(it => it.left_out),
  }
}

spec fn fills_in(month: YearMonth, fills: [Fill]) -> [Fill] {
  fills.filter(fill => fill.date.year_month() == month)
}

spec fn last_before(month: YearMonth, fills: [Fill]) -> Fill? {
  fills.filter(fill => fill.date.year_month() < month).last()
}

spec fn miles_in(month: YearMonth, fills: [Fill]) -> Int {
  last = fills_in(month, fills).last() else return 0
  last.odometer - (last_before(month, fills)?.odometer else first_reading(fills))
}

spec fn gallons_in(month: YearMonth, fills: [Fill]) -> Gallons {
  fills_in(month, fills).sum(fill => fill.gallons())
}

proof fn lies_between(month: YearMonth, log: FuelLog, start: Fill, end: Fill) {
  require last_before(month, log.fills) == start and fills_in(month, log.fills).last() == end
  claim fills_in(month, log.fills)
    == log.fills.filter(fill => start.odometer < fill.odometer <= end.odometer)

  all_are_in_order(log.fills)
  prove every fill in log.fills {
    (fill.date.year_month() == month) == (start.odometer < fill.odometer <= end.odometer)
  }
}

// No mile or gallon is lost between two months, or counted in both.
pub proof fn months_add_up(log: FuelLog, months: [YearMonth]) {
  require every fill in log.fills { months.count(it => it == fill.date.year_month()) == 1 }
  claim months.sum(month => miles_in(month, log.fills))
    == last_reading(log.fills) - first_reading(log.fills)
  claim months.sum(month => gallons_in(month, log.fills)) == log.fills.sum(fill => fill.gallons())

  fills_add_up(log.fills, months)
}

proof fn fills_add_up(fills: [Fill], months: [YearMonth]) {
  require are_by_date(fills)
  require every fill in fills { months.count(it => it == fill.date.year_month()) == 1 }
  claim months.sum(month => miles_in(month, fills)) == last_reading(fills) - first_reading(fills)
  claim months.sum(month => gallons_in(month, fills)) == fills.sum(fill => fill.gallons())

  if fills.size > 0 {
    fills_add_up(fills[..fills.size - 1], months)
    newest_counts_once(fills, months)
  }
}

spec fn are_by_date(fills: [Fill]) -> Bool {
  every later in 0..fills.size {
    every earlier in 0..later { fills[earlier].date <= fills[later].date }
  }
}

// The newest fill adds its miles and fuel to its own month, and nothing to any other.
proof fn newest_counts_once(fills: [Fill], months: [YearMonth]) {
  require fills.size > 0 and are_by_date(fills)

  spec older = fills[..fills.size - 1]
  spec newest = fills[fills.size - 1]
  spec times = months.count(it => it == newest.date.year_month())
  spec miles = newest.odometer - (older.last() else newest).odometer
  claim months.sum(month => miles_in(month, fills))
    == months.sum(month => miles_in(month, older)) + times * miles
  claim months.sum(month => gallons_in(month, fills))
    == months.sum(month => gallons_in(month, older)) + newest.gallons() * times

  if months.size > 0 {
    newest_counts_once(fills, months[..months.size - 1])
    newest_joins(fills, months[months.size - 1])
  }
}

proof fn newest_joins(fills: [Fill], month: YearMonth) {
  require fills.size > 0 and are_by_date(fills)

  spec older = fills[..fills.size - 1]
  spec newest = fills[fills.size - 1]
  spec is_own = newest.date.year_month() == month
  spec miles = newest.odometer - (older.last() else newest).odometer
  claim miles_in(month, fills) == miles_in(month, older) + (if is_own { miles } else { 0 })
  claim gallons_in(month, fills)
    == gallons_in(month, older) + (if is_own { newest.gallons() } else { 0 })
}
