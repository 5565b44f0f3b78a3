// Economy and cost per mile. Only this file can make a Measure, and each has only miles that lie
// between two full tanks with no known gap. `measure` and `measure_between` claim that of what they
// make, and `combined` only adds those up.
import ./fill { Fill, Gallons, Money, Mpg, rounded }
import ./log { FuelLog, all_are_in_order, is_in_gap }
import ./stretches { Stretch }

pub type Cents = Decimal(1)

pub type Measure {
  pub readonly miles: Int,
  pub readonly gallons: Gallons,
  pub readonly cost: Money,
}
  claim @miles > 0 and @gallons > 0 and @cost >= 0

// Adds up the stretches that have no known gap. Overall economy is this total's, and not an average
// of each stretch's, which would give a short stretch as much weight as a long one.
pub fn measure(stretches: [Stretch]) -> Measure? {
  claim (result is none) == whole(stretches).is_empty()
  claim if result is some(total) {
    total.miles == whole(stretches).sum(stretch => stretch.miles())
      and total.gallons == whole(stretches).sum(stretch => stretch.gallons())
      and total.cost == whole(stretches).sum(stretch => stretch.cost())
  }

  claim result?.mpg().units == tenths_of(stretches)

  var miles = 0, gallons = Gallons(0), cost = Money(0)
  for at, stretch in stretches {
    invariant miles == whole(stretches[..at]).sum(it => it.miles())
    invariant gallons == whole(stretches[..at]).sum(it => it.gallons())
    invariant gallons == whole(stretches[..at]).sum(it => it.fills().sum(fill => fill.gallons()))
    invariant cost == whole(stretches[..at]).sum(it => it.cost())
    invariant whole(stretches[..at]).is_empty() or (miles > 0 and gallons > 0 and cost >= 0)

    if stretch.has_gap() { continue }
    miles += stretch.miles()
    gallons += stretch.gallons()
    cost += stretch.cost()
  }

  if miles > 0 { Measure { miles, gallons, cost } } else { none }
}

spec fn whole(stretches: [Stretch]) -> [Stretch] {
  stretches.filter(stretch => not stretch.has_gap())
}

// However far he drove on a fill that he forgot, it can't flatter his economy.
pub proof fn a_gap_changes_nothing(
  before: [Stretch],
  gapped: Stretch,
  after: [Stretch],
  all: [Stretch],
) {
  require all == before + [gapped] + after
  require any fill in gapped.fills() { fill.follows_gap }
  claim measure(all) == measure(before + after)
}

// Measures the miles between two of a log's fills, if those make up whole stretches that have no
// known gap.
pub fn measure_between(start: Fill, end: Fill, log: FuelLog) -> Measure? {
  proved require log.fills.has(start) and log.fills.has(end) and start.odometer < end.odometer
  spec between = log.fills.filter(fill => start.odometer < fill.odometer <= end.odometer)
  claim (result is not none)
    == (start.is_full and end.is_full and every fill in between { not fill.follows_gap })
  claim if result is some(it) {
    is_tank_to_tank(it, start, end, log.fills) and it.cost == between.sum(fill => fill.cost())
  }

  if not start.is_full or not end.is_full { return none }
  fills = log.fills.filter(fill => start.odometer < fill.odometer <= end.odometer)
  if fills.any(fill => fill.follows_gap) { return none }
  proof all_are_in_order(log.fills)
  prove fills.has(end)
  Measure {
    miles: end.odometer - start.odometer,
    gallons: fills.sum(fill => fill.gallons()),
    cost: fills.sum(fill => fill.cost()),
  }
}

pub spec fn is_tank_to_tank(measure: Measure, start: Fill, end: Fill, fills: [Fill]) -> Bool {
  between = fills.filter(fill => start.odometer < fill.odometer <= end.odometer)
  start.is_full
    and end.is_full
    and measure.miles == end.odometer - start.odometer
    and measure.gallons == between.sum(fill => fill.gallons())
    and every mile in start.odometer + 1..=end.odometer { not is_in_gap(fills, mile) }
}

// Several cars' economy comes from all their miles and fuel. An average of their figures would give
// a car that's seldom driven as much weight as the others.
pub fn combined(measures: [Measure]) -> Measure? {
  claim (result is none) == measures.is_empty()
  claim if result is some(total) {
    total.miles == measures.sum(it => it.miles)
      and total.gallons == measures.sum(it => it.gallons)
      and total.cost == measures.sum(it => it.cost)
  }

  if measures.is_empty() { return none }
  Measure {
    miles: measures.sum(it => it.miles),
    gallons: measures.sum(it => it.gallons),
    cost: measures.sum(it => it.cost),
  }
}

pub fn Measure.mpg(self) -> Mpg {
  // It's miles over gallons, to the nearest tenth.
  spec error = result.units * @gallons.units - @miles * 10_000_000
  claim -@gallons.units <= 2 * error <= @gallons.units

  Mpg.units(rounded(@miles * 10_000_000, @gallons.units))
}

// The economy of those that have no gap, in tenths of an mpg. This can't overflow, as `measure`
// can.
pub spec fn tenths_of(stretches: [Stretch]) -> Int? {
  miles = whole(stretches).sum(stretch => stretch.miles())
  fuel = whole(stretches).sum(stretch => stretch.fills().sum(fill => fill.gallons())).units
  if fuel > 0 { (miles * 10_000_000 + fuel / 2) / fuel } else { none }
}

pub fn Measure.cents_per_mile(self) -> Cents {
  // It's cents over miles, to the nearest tenth.
  claim -@miles <= 2 * (result.units * @miles - @cost.units * 10) <= @miles

  Cents.units(rounded(@cost.units * 10, @miles))
}
