import ./examples { day, full, log_of }
import ./fill { Fill }
import ./review { review }
import ./stretches { route_of }

// Ten gallons go in every ten days for 500 days, so the season is days 420 to 500, and last year's
// is days 50 to 130. `miles_by` gives the length of the stretch that ends on a day.
fn driven(miles_by: fn(Int) -> Int, days: Int = 500) -> List<Stretch> {
  var fills: List<Fill> = [full(0)], odometer = 0
  for on_day in 10..days + 1 by 10 {
    odometer += miles_by(on_day)
    fills.push(full(odometer, on_day: on_day))
  }

  trusted(review(route_of(log_of(fills)).stretches))
}

fn is_decline(miles_by: fn(Int) -> Int) -> Bool? { compare(driven(miles_by))?.is_decline }

test "a season that's 10% down is a decline" {
  found =
    compare(driven(on_day => if on_day > 400 { 270 } else { 300 })) else panic("no comparison")
  expect found.is_decline and found.percent() == -10
  expect (found.now.mpg(), found.year_ago.mpg()) == (27.0, 30.0)
  expect found.stretch_count == 9 and found.low_days.first() == day(420)
  expect found.extra_cost().round() == 27.0
}

test "a decline starts at 5% below last year" {
  expect is_decline(on_day => if on_day > 400 { 285 } else { 300 }) == true
  expect is_decline(on_day => if on_day > 400 { 286 } else { 300 }) == false
}

test "six low stretches in nine are a decline, and five aren't" {
  expect is_decline(on_day => if on_day >= 450 { 260 } else { 300 }) == true
  expect is_decline(on_day => if on_day >= 460 { 260 } else { 300 }) == false
}

test "a winter like the last one isn't a decline" {
  expect is_decline(on_day => if on_day % 365 < 180 { 260 } else { 300 }) == false
}

test "a few terrible tanks aren't a decline" {
  expect is_decline(on_day => if on_day is 430 | 460 | 500 { 200 } else { 300 }) == false
}

test "a slump that has ended isn't a decline" {
  expect is_decline(on_day => if 400 < on_day < 500 { 260 } else { 300 }) == true
  expect is_decline(on_day => if 400 < on_day < 490 { 260 } else { 300 }) == false
}

test "one hard trip isn't a decline" {
  expect not is_lasting([day(0), day(1), day(29)], 4) and is_lasting([day(0), day(1), day(30)], 4)
}

test "a stretch in question doesn't hide a decline" {
  expect is_decline(on_day => if on_day == 450 { 540 } else if on_day > 400 { 270 } else { 300 })
    == true
}

// `lost` has a bit for each of the first sixteen stretches, which are all that's compared.
fn is_decline_without(lost: u16, miles_by: fn(Int) -> Int) -> Bool? {
  var kept = List<Stretch>()
  for i, stretch in driven(miles_by) {
    if ((Int(lost) >> i) & 1) == 0 { kept.push(stretch) }
  }

  compare(kept)?.is_decline
}

test "holes in last year's log neither hide a decline nor invent one" (lost: u16) {
  expect is_decline_without(lost, on_day => if on_day > 400 { 260 } else { 300 }) != false

  // This car has recovered, and the next does a little worse each week of every autumn.
  expect is_decline_without(lost, on_day => if 400 < on_day < 490 { 260 } else { 300 }) != true
  expect is_decline_without(lost, on_day => 360 - min(on_day % 365, 170) * 2 / 5) != true
}

test "there's no comparison without three stretches in each year" {
  expect compare([]) is none
  expect compare(driven(_ => 300, days: 390)) is none
  expect compare(driven(_ => 300, days: 400)) is not none
}

test "last year's figure takes in a month on each side" {
  expect year_before(driven(on_day => 300 + on_day / 10), day(465))?.miles == 7 * 310
}

test "a car that shows 0.0 mpg in both years hasn't declined" {
  fills = List.filled_by(51, i => full(i, 25, on_day: 10 * i))
  expect compare(route_of(log_of(fills)).stretches)?.is_decline == false
}

test "a season is its last day and the 89 before, and last year's is 365 days earlier" {
  // Each stretch has its own power of two for a length, so a total says which were counted.
  days = [0, 45, 46, 100, 135, 136, 410, 411, 450, 500]
  fills = List.filled_by(days.size, i => full(2.pow(i), on_day: days[i]))
  found = compare(route_of(log_of(fills)).stretches)
  expect found?.year_ago.miles == 2 + 4 + 8 and found?.now.miles == 64 + 128 + 256
}
