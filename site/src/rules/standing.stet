// All that the page works out about a car. It comes from that car's log alone.
import ./economy { Measure, measure }
import ./fill { Fill }
import ./log { FuelLog }
import ./review { Reviewed, review }
import ./seasons { Comparison, compare, trusted }
import ./stretches { Route, Stretch, route_of }

pub data Standing {
  route: Route,
  overall: Measure?,
  reviewed: List<Reviewed>,
  // These look too good, and the driver hasn't answered for them.
  doubts: List<Reviewed>,
  // These have no gap and aren't in doubt, so only they are compared with last year.
  believed: List<Stretch>,
  comparison: Comparison?,
}

pub fn standing_of(log: FuelLog) -> Standing {
  route = route_of(log)
  reviewed = review(route.stretches)
  believed = trusted(reviewed)
  (overall, comparison) = (measure(route.stretches), compare(believed))
  doubts = reviewed.filter(it => it.verdict == :doubtful)
  Standing { route, overall, reviewed, doubts, believed, comparison }
}

pub fn Standing.has_decline(self) -> Bool { @comparison?.is_decline == true }

// What a car's tab, All cars and a month need. `questioned` are the fills marked "Too good?".
pub data Brief { overall: Measure?, questioned: List<Fill>, has_decline: Bool }

pub fn Standing.in_brief(self) -> Brief {
  questioned = @doubts.map(it => it.stretch.end)
  Brief { overall: @overall, questioned, has_decline: @has_decline() }
}
