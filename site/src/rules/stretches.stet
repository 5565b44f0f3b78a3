// Joins fills into stretches, each of which runs from one full tank to the next.
import ./fill { Fill, Gallons, Money }
import ./log { FuelLog }

pub type Stretch {
  pub readonly start: Fill,
  pub readonly partials: List<Fill>,
  pub readonly end: Fill,
}
  claim @start.is_full and @end.is_full and @start.odometer < @end.odometer
  claim every fill in @partials { not fill.is_full }

// The fills that replaced what was burned. The one at the start belongs to the stretch before.
pub spec fn Stretch.fills(self) -> [Fill] { @partials + [@end] }

pub fn Stretch.miles(self) -> Int {
  claim @start.odometer + result == @end.odometer and result > 0

  @end.odometer - @start.odometer
}

pub fn Stretch.gallons(self) -> Gallons {
  claim result == @fills().sum(fill => fill.gallons()) and result > 0

  @partials.sum(fill => fill.gallons()) + @end.gallons()
}

pub fn Stretch.cost(self) -> Money {
  claim result == @fills().sum(fill => fill.cost()) and result >= 0

  @partials.sum(fill => fill.cost()) + @end.cost()
}

pub fn Stretch.has_gap(self) -> Bool {
  claim result == any fill in @fills() { fill.follows_gap }

  @end.follows_gap or @partials.any(fill => fill.follows_gap)
}

// A whole log, in three parts.
pub data Route {
  // These run up to and including the first full tank. They replaced fuel that nobody measured.
  opening: List<Fill> = [],
  stretches: List<Stretch> = [],
  // These are the partial fills since the last full tank, which wait for the next one.
  carried: List<Fill> = [],
}

pub fn route_of(log: FuelLog) -> Route {
  // Every fill is in exactly one part, in its order.
  claim result.opening + result.stretches.flat_map(stretch => stretch.fills()) + result.carried
    == log.fills

  // Each stretch starts with the fill just before its own, so no mile is skipped or counted twice.
  claim are_joined(result.opening, result.stretches)

  // Every full tank after the first ends a stretch.
  claim every i in 1..result.opening.size { not result.opening[i - 1].is_full }
  claim every fill in result.carried { not fill.is_full }

  fills = log.fills
  first = fills.find_where(fill => fill.is_full) else return Route { opening: fills }
  var stretches = List<Stretch>(), partials = List<Fill>(), start = fills[first]
  for at in first + 1..fills.size {
    invariant fills[..first + 1] + stretches.flat_map(stretch => stretch.fills()) + partials
      == fills[..at]
    invariant are_joined(fills[..first + 1], stretches)
    invariant start == (stretches.last()?.end else fills[first])
    invariant start.is_full and start.odometer <= fills[at - 1].odometer
    invariant every fill in partials { not fill.is_full }

    fill = fills[at]
    if fill.is_full {
      stretches.push(Stretch { start, partials, end: fill })
      (start, partials) = (fill, [])
    } else {
      partials.push(fill)
    }
  }

  Route { opening: fills[..first + 1], stretches, carried: partials }
}

spec fn are_joined(opening: [Fill], stretches: [Stretch]) -> Bool {
  every i, stretch in stretches {
    if i == 0 { opening.last() == stretch.start } else { stretches[i - 1].end == stretch.start }
  }
}

// The stretch that a fill at this reading pays toward.
pub fn Route.stretch_at(self, odometer: Int) -> Stretch? {
  @stretches.first_where(stretch => stretch.start.odometer < odometer <= stretch.end.odometer)
}
