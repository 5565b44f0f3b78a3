// How a car is doing, in brief. It's worked out from that car's log alone.
import ./economy { Measure, measure }
import ./log { FuelLog }
import ./review { review }
import ./seasons { compare, trusted }
import ./stretches { route_of }

pub data Standing { overall: Measure?, doubt_count: Int, has_decline: Bool }

pub fn standing_of(log: FuelLog) -> Standing {
  stretches = route_of(log).stretches
  reviewed = review(stretches)
  Standing {
    overall: measure(stretches),
    doubt_count: reviewed.count(it => it.verdict == :doubtful),
    has_decline: compare(trusted(reviewed))?.is_decline == true,
  }
}
