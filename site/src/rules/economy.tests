import ./examples { after_gap, full, log_of, partial }
import ./fill { Amount, Fill, Unit }
import ./stretches { route_of }

fn overall(fills: [Fill]) -> Measure? { measure(route_of(log_of(fills)).stretches) }

test "a stretch burns its partial fills and its last, and not its first" {
  total = overall([full(0, 14, 50), partial(200, 4, 13), full(390, 9, 32), partial(500, 3, 11)])
  expect total?.mpg() == 30.0 and total?.cents_per_mile() == 11.5
}

test "overall economy is total miles over total gallons" {
  // The stretches make 10 and 40 mpg, whose average would be 25.
  expect overall([full(0), full(20, 2), full(420, 10)])?.mpg() == 35.0
}

test "a stretch with a gap gives neither its miles nor its fuel" {
  expect overall([full(0), after_gap(full(600))]) is none
  expect overall([full(0), full(300), after_gap(full(900)), full(1220)])?.mpg() == 31.0
}

test "two fills have a measure only if both are full, with no gap anywhere between" {
  log = log_of([full(0), partial(100), full(450), after_gap(full(900)), full(1200)])
  [first, top_up, second, third, last] = log.fills else panic("there are five")
  expect measure_between(first, second, log) == overall(log.fills[..3])
  expect measure_between(third, last, log)?.mpg() == 30.0
  for (start, end) in [(first, top_up), (top_up, second), (first, last)] {
    expect measure_between(start, end, log) is none
  }
}

data Stop { miles: u8, amount: Amount, unit: Unit, is_full: Bool, follows_gap: Bool }

test "overall economy agrees with a driver who keeps a running tally" (stops: List<Stop>) {
  var fills = List<Fill>(), odometer = 0, miles = 0, gallons = 0.0
  var trip_miles = 0, trip_gallons = 0.0, is_trip_sound = false
  for stop in stops {
    odometer += Int(stop.miles) + 1
    fills.push(Fill {
      ..full(odometer, stop.amount),
      unit: stop.unit,
      is_full: stop.is_full,
      follows_gap: stop.follows_gap,
    })

    trip_miles += Int(stop.miles) + 1
    trip_gallons += F64(stop.amount) / (if stop.unit == :liters { 3.785411784 } else { 1.0 })
    if stop.follows_gap { is_trip_sound = false }
    if not stop.is_full { continue }
    if is_trip_sound {
      (miles, gallons) = (miles + trip_miles, gallons + trip_gallons)
    }

    (trip_miles, trip_gallons, is_trip_sound) = (0, 0.0, true)
  }

  total = overall(fills)
  expect (total?.miles else 0) == miles
  expect (F64(total?.gallons else 0) - gallons).abs() <= 0.0000005 * F64(stops.size)
}
