// Joins fills into stretches, each of which runs from one full tank to the next.
import ./fill { Fill, Gallons, Money, Odometer }
import ./log { FuelLog, all_are_in_order, is_in_gap }

pub type Stretch {
  pub readonly start: Fill,
  pub readonly partials: List<Fill>,
  pub readonly end: Fill,
}
  claim @start.is_full and @end.is_full and @start.odometer < @end.odometer
  claim every fill in @partials { not fill.is_full }

// The fills that replaced what was burned. The one at the start belongs to the stretch before.
pub spec fn Stretch.fills(self) -> [Fill] { @partials + [@end] }

pub fn Stretch.miles(self) -> Int {
  claim @start.odometer + result == @end.odometer and result > 0

  @end.odometer - @start.odometer
}

pub fn Stretch.gallons(self) -> Gallons {
  claim result == @fills().sum(fill => fill.gallons()) and result > 0

  @partials.sum(fill => fill.gallons()) + @end.gallons()
}

pub fn Stretch.cost(self) -> Money {
  claim result == @fills().sum(fill => fill.cost()) and result >= 0

  @partials.sum(fill => fill.cost()) + @end.cost()
}

pub fn Stretch.has_gap(self) -> Bool {
  claim result == any fill in @fills() { fill.follows_gap }

  @end.follows_gap or @partials.any(fill => fill.follows_gap)
}

// A whole log, in three parts.
pub data Route {
  // These run up to and including the first full tank. They replaced fuel that nobody measured.
  opening: List<Fill> = [],
  stretches: List<Stretch> = [],
  // These are the partial fills since the last full tank, which wait for the next one.
  carried: List<Fill> = [],
}

pub fn route_of(log: FuelLog) -> Route {
  // Every fill is in exactly one part, in its order.
  claim result.opening + result.stretches.flat_map(stretch => stretch.fills()) + result.carried
    == log.fills

  // Each stretch starts with the fill just before its own, so no mile is skipped or counted twice.
  claim are_joined(result.opening, result.stretches)

  claim are_by_date(result.stretches)

  // Every full tank after the first ends a stretch.
  claim every i in 1..result.opening.size { not result.opening[i - 1].is_full }
  claim every fill in result.carried { not fill.is_full }
  claim result.opening == log.fills or result.opening.last()?.is_full == true

  // A stretch has a gap just when one of its miles lies in a gap of the log's.
  claim every stretch in result.stretches { stretch.has_gap() == crosses_gap(stretch, log) }

  fills = log.fills
  first = fills.find_where(fill => fill.is_full) else return Route { opening: fills }
  var stretches = List<Stretch>(), partials = List<Fill>(), start = fills[first]
  spec var start_at = first
  for at in first + 1..fills.size {
    invariant fills[..first + 1] + stretches.flat_map(stretch => stretch.fills()) + partials
      == fills[..at]
    invariant are_joined(fills[..first + 1], stretches)
    invariant start == (stretches.last()?.end else fills[first])
    invariant start.is_full and start.odometer <= fills[at - 1].odometer
    invariant are_by_date(stretches) and start.date <= fills[at - 1].date

    // The stretch that's under way began at `start_at`.
    invariant 0 <= start_at < at
      and start == fills[start_at]
      and partials == fills[start_at + 1..at]

    fill = fills[at]
    if fill.is_full {
      stretch = Stretch { start, partials, end: fill }
      proof has_the_gaps_that_it_crosses(stretch, log, start_at, at)
      stretches.push(stretch)
      spec start_at = at
      (start, partials) = (fill, [])
    } else {
      partials.push(fill)
    }
  }

  Route { opening: fills[..first + 1], stretches, carried: partials }
}

spec fn are_joined(opening: [Fill], stretches: [Stretch]) -> Bool {
  every i, stretch in stretches {
    if i == 0 { opening.last() == stretch.start } else { stretches[i - 1].end == stretch.start }
  }
}

pub spec fn are_by_date(stretches: [Stretch]) -> Bool {
  every later in 0..stretches.size {
    every earlier in 0..later { stretches[earlier].end.date <= stretches[later].end.date }
  }
}

spec fn crosses_gap(stretch: Stretch, log: FuelLog) -> Bool {
  any mile: Odometer { stretch.covers(mile) and is_in_gap(log.fills, mile) }
}

spec fn Stretch.covers(self, mile: Int) -> Bool { @start.odometer < mile <= @end.odometer }

proof fn has_the_gaps_that_it_crosses(stretch: Stretch, log: FuelLog, from: Int, to: Int) {
  require 0 <= from < to < log.fills.size
  require stretch.start == log.fills[from] and stretch.end == log.fills[to]
  require stretch.partials == log.fills[from + 1..to]
  claim stretch.has_gap() == crosses_gap(stretch, log)

  all_are_in_order(log.fills)
  prove every i in from + 1..=to {
    if log.fills[i].follows_gap {
      stretch.covers(log.fills[i].odometer) and is_in_gap(log.fills, log.fills[i].odometer)
    }
  }
}

// The stretch that a fill at this reading pays toward.
pub fn Route.stretch_at(self, odometer: Int) -> Stretch? {
  claim match result {
    some(stretch) => @stretches.has(stretch) and stretch.covers(odometer)
    none => every stretch in @stretches { not stretch.covers(odometer) }
  }

  @stretches.first_where(stretch => stretch.start.odometer < odometer <= stretch.end.odometer)
}
