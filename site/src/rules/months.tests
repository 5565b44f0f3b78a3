import ./economy { measure }
import ./examples { after_gap, day, full, log_of, partial }
import ./fill { Amount, Mpg }
import ./stretches { route_of }

// Days 0, 31 and 59 begin January, February and March.
fn month_of(number: Int) -> YearMonth { day(number).year_month() }

fn figures(fills: [Fill], on_day: Int) -> (Int, Gallons, Mpg?) {
  driving = driving_in(month_of(on_day), log_of(fills), [])
  (driving.miles, driving.gallons, driving.measure?.mpg())
}

test "a month runs from the last reading before it, or from the first fill" {
  fills = [full(100, 9), full(400, on_day: 30), full(700, on_day: 31), full(980, 11, on_day: 58)]
  expect figures(fills, 0) == (300, 19, none)
  expect figures(fills, 31) == (580, 21, 27.6)
  for on_day in [-1, 59] { expect figures(fills, on_day) == (0, 0, none) }
  expect figures([], 0) == (0, 0, none)
}

test "the same month of another year is another month" {
  fills = [full(0), full(250, on_day: 365)]
  expect figures(fills, 0) == (0, 10, none) and figures(fills, 365) == (250, 10, 25.0)
}

test "a partial fill at the turn of a month leaves both months without an mpg" {
  fills = [full(0), full(300, on_day: 31), partial(600, on_day: 58), full(900, 15, on_day: 59)]
  expect figures(fills, 31) == (600, 15, none) and figures(fills, 59) == (300, 15, none)
}

test "a partial fill inside a month counts toward its mpg" {
  expect figures([full(0), partial(200, on_day: 31), full(450, on_day: 40)], 31) == (450, 15, 30.0)
}

test "a gap takes the mpg of just the month whose miles it's in" {
  fills = [
    full(0),
    full(300, on_day: 31),
    after_gap(full(900, on_day: 59)),
    full(1200, on_day: 60),
    full(1500, on_day: 90),
  ]
  expect figures(fills, 31) == (300, 10, 30.0)
  expect figures(fills, 59) == (900, 20, none)
  expect figures(fills, 90) == (300, 10, 30.0)
}

test "only a month's own fill puts it in question, and only if it has an mpg" {
  log = log_of([full(0), full(900), full(1800, on_day: 31), full(2100, on_day: 59)])
  expect [0, 31, 59].map(it => driving_in(month_of(it), log, log.fills[1..3]).is_in_question)
    == [false, true, false]
}

test "the cars' mpg isn't an average, and leaves out those that bought fuel but have none" {
  logs = [
    log_of([full(0), full(900, 30, on_day: 31)]),
    log_of([full(0), full(100, on_day: 31)]),
    log_of([full(0), partial(200, on_day: 31)]),
    log_of([full(0)]),
  ]
  all = together(logs.map(log => driving_in(month_of(31), log, [])))
  expect (all.miles, all.gallons, all.left_out) == (1200, 45, 1) and all.measure?.mpg() == 25.0
}

data Leg { miles: u8, days: u8, amount: Amount, is_metric: Bool, is_full: Bool, luck: u8 }

test "months add up, and one's mpg is that of the stretches that end in it" (legs: List<Leg>) {
  var fills = List<Fill>(), odometer = 0, on_day = 0
  for leg in legs {
    odometer += Int(leg.miles) + 1
    on_day += leg.days % 40
    fills.push(Fill {
      ..full(odometer, leg.amount, on_day: on_day),
      unit: if leg.is_metric { :liters } else { :gallons },
      is_full: leg.is_full,
      follows_gap: leg.luck % 8 == 7,
    })
  }

  log = log_of(fills)
  var miles = 0, gallons = Gallons(0)
  for month in month_of(-1).through(month_of(on_day + 31)) {
    driving = driving_in(month, log, [])
    miles += driving.miles
    gallons += driving.gallons
    measured = measure(route_of(log).stretches.filter(it => it.end.date.year_month() == month))
    if driving.measure is not none { expect driving.measure == measured }
  }

  expect miles == odometer - (fills.first()?.odometer else 0)
  expect gallons == fills.sum(fill => fill.gallons())
}
