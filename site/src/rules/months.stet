// How far the cars went in a month, and on how much fuel.
import time { YearMonth }
import ./economy { Measure, combined, measure_run }
import ./fill { Fill, Gallons }
import ./log { FuelLog, all_are_in_order, first_reading, is_in_gap, last_reading }

// `measure` is what the mpg comes from. `left_out` counts the cars that bought fuel and aren't in
// it.
pub data Driving {
  miles: Int = 0,
  gallons: Gallons = 0,
  measure: Measure? = none,
  is_in_question: Bool = false,
  left_out: Int = 0,
}

// `doubts` are the fills that are marked "Too good?".
pub fn driving_in(month: YearMonth, log: FuelLog, doubts: [Fill]) -> Driving {
  claim result.miles == miles_in(month, log.fills)
  claim result.gallons == gallons_in(month, log.fills)

  // There's an mpg just when those miles lie between two full tanks with no known gap.
  spec bought = fills_in(month, log.fills)
  claim (result.measure is not none)
    == (last_before(month, log.fills)?.is_full == true
      and bought.last()?.is_full == true
      and every fill in bought { not fill.follows_gap })
  claim if result.measure is some(it) { it.miles == result.miles and it.gallons == result.gallons }
  claim result.is_in_question
    == (result.measure is not none and any fill in bought { doubts.has(fill) })
  claim result.left_out == if result.measure is none and result.gallons > 0 { 1 } else { 0 }

  own = log.fills.filter(fill => fill.date.year_month() == month)
  last = own.last() else return Driving {}
  before = log.fills.last_where(fill => fill.date.year_month() < month)
  measure = if before is some(start) { measure_run(start, own) } else { none }
  Driving {
    miles: last.odometer - (before else log.fills[0]).odometer,
    gallons: own.sum(fill => fill.gallons()),
    measure,
    is_in_question: measure is not none and own.any(fill => doubts.has(fill)),
    left_out: if measure is none { 1 } else { 0 },
  }
}

// Several cars' driving in the same month.
pub fn together(cars: [Driving]) -> Driving {
  claim result.miles == cars.sum(it => it.miles) and result.gallons == cars.sum(it => it.gallons)

  // The mpg comes from the miles and gallons of the cars that have one.
  spec measures = cars.filter_map(it => it.measure)
  claim (result.measure is none) == measures.is_empty()
  claim if result.measure is some(total) {
    total.miles == measures.sum(it => it.miles) and total.gallons == measures.sum(it => it.gallons)
  }

  claim result.is_in_question == any car in cars { car.is_in_question }
  claim result.left_out == cars.sum(it => it.left_out)

  Driving {
    miles: cars.sum(it => it.miles),
    gallons: cars.sum(it => it.gallons),
    measure: combined(cars.filter_map(it => it.measure)),
    is_in_question: cars.any(it => it.is_in_question),
    left_out: cars.sum(it => it.left_out),
  }
}

spec fn fills_in(month: YearMonth, fills: [Fill]) -> [Fill] {
  fills.filter(fill => fill.date.year_month() == month)
}

spec fn last_before(month: YearMonth, fills: [Fill]) -> Fill? {
  fills.filter(fill => fill.date.year_month() < month).last()
}

spec fn miles_in(month: YearMonth, fills: [Fill]) -> Int {
  last = fills_in(month, fills).last() else return 0
  last.odometer - (last_before(month, fills)?.odometer else first_reading(fills))
}

spec fn gallons_in(month: YearMonth, fills: [Fill]) -> Gallons {
  fills_in(month, fills).sum(fill => fill.gallons())
}
