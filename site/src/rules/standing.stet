// How a car is doing, in brief. It's worked out from that car's log alone.
import ./economy { Measure, measure }
import ./fill { Fill }
import ./log { FuelLog }
import ./review { review }
import ./seasons { compare, trusted }
import ./stretches { route_of }

// `doubts` are the fills that are marked "Too good?".
pub data Standing { overall: Measure?, doubts: List<Fill>, has_decline: Bool }

pub fn standing_of(log: FuelLog) -> Standing {
  stretches = route_of(log).stretches
  reviewed = review(stretches)
  Standing {
    overall: measure(stretches),
    doubts: reviewed.filter(it => it.verdict == :doubtful).map(it => it.stretch.end),
    has_decline: compare(trusted(reviewed))?.is_decline == true,
  }
}
