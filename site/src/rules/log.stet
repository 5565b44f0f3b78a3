// The driver's receipts, in the order that he drove past them, and every way to change them.
import json { Json }
import ./fill { Fill, Money, Mpg, Odometer }

pub type FuelLog { pub readonly fills: List<Fill> = [] }
  // The odometer only goes up, and time never runs backward.
  claim every i in 1..@fills.size { are_in_order(@fills[i - 1], @fills[i]) }

pub FuelLog is Json

fn are_in_order(first: Fill, second: Fill) -> Bool {
  first.odometer < second.odometer and first.date <= second.date
}

// So no two receipts have the same reading, and none can be in the log twice.
proof fn all_are_in_order(fills: [Fill]) {
  require every i in 1..fills.size { are_in_order(fills[i - 1], fills[i]) }
  claim every later in 0..fills.size {
    every earlier in 0..later { are_in_order(fills[earlier], fills[later]) }
  }

  if fills.size > 1 { all_are_in_order(fills[..fills.size - 1]) }
}

// Why a change can't be made. A case that holds a fill has the one that's in the way.
pub type Refusal =
  | same_reading(Fill)
  | dated_before(Fill)
  | dated_after(Fill)
  | outside(from: Odometer, to: Odometer)
  | gone

pub fn FuelLog.new() -> FuelLog { FuelLog {} }

pub fn FuelLog.spent(self) -> Money { @fills.sum(fill => fill.cost()) }

// Returns where a fill belongs, or fails if it contradicts one of its neighbors there.
fn FuelLog.place_for(self, fill: Fill) -> Size {
  claim succeeds == every other in @fills { are_in_order(other, fill) or are_in_order(fill, other) }
  claim if succeeds {
    result <= @fills.size and every i, other in @fills {
      if i < result { are_in_order(other, fill) } else { are_in_order(fill, other) }
    }
  }

  proof all_are_in_order(@fills)
  at = @fills.find_where(other => other.odometer >= fill.odometer) else @fills.size
  if @fills.get(at) is some(next) {
    if next.odometer == fill.odometer { fail Refusal.same_reading(next) }
    if next.date < fill.date { fail Refusal.dated_after(next) }
  }

  if at > 0 and @fills[at - 1].date > fill.date { fail Refusal.dated_before(@fills[at - 1]) }
  at
}

// A fill that lands in a known gap leaves a gap on both of its sides, since the missing one could
// be on either. A gap before the very first fill doesn't spread back through older receipts.
pub fn FuelLog.add(edit self, fill: Fill) {
  claim succeeds
    == every other in old @fills { are_in_order(other, fill) or are_in_order(fill, other) }
  claim if fails { identical(self, old self) } else { @spent() == old @spent() + fill.cost() }
  claim every other in old @fills { @fills.has(other) }
  claim if succeeds {
    @fills.size == old @fills.size + 1
      and (@fills.has(fill) or @fills.has(Fill { ..fill, follows_gap: true }))
  }

  at = @place_for(fill)
  is_in_gap = 0 < at < @fills.size and @fills[at].follows_gap
  @fills.insert(at, Fill { ..fill, follows_gap: fill.follows_gap or is_in_gap })
}

// A gap before the fill passes to the next one, since deleting a receipt doesn't find another.
pub fn FuelLog.remove(edit self, fill: Fill) {
  claim succeeds == old @fills.has(fill)
  claim if fails { identical(self, old self) } else { @spent() == old @spent() - fill.cost() }
  claim every at in 0..@fills.size {
    if succeeds and (old @fills)[at] == fill and fill.follows_gap { @fills[at].follows_gap }
  }

  at = @fills.find(fill) else fail Refusal.gone
  _ = @fills.remove(at)
  if fill.follows_gap and at < @fills.size { @fills[at].follows_gap = true }
}

pub fn FuelLog.replace(edit self, original: Fill, corrected: Fill) {
  claim if fails {
    identical(self, old self)
  } else {
    @spent() == old @spent() - original.cost() + corrected.cost()
  }

  at = @fills.find(original) else fail Refusal.gone
  var others = copy self
  others.remove(original)

  // A fill that stays in its place leaves its neighbors' gaps as they were.
  if others.place_for(corrected) == at {
    @fills[at] = corrected
  } else {
    others.add(corrected)
    self = others
  }
}

// Records whether a fill is missing somewhere between two readings.
pub fn FuelLog.set_gap(edit self, from: Odometer, to: Odometer, is_missing: Bool) {
  claim @spent() == old @spent()
  claim @fills.size == old @fills.size
  claim every i, fill in old @fills {
    @fills[i]
      == if from < fill.odometer <= to { Fill { ..fill, follows_gap: is_missing } } else { fill }
  }

  @fills = @fills.map(fill => {
    if from < fill.odometer <= to { Fill { ..fill, follows_gap: is_missing } } else { fill }
  })
}

// Adds the fill that was missing between two readings. That closes the gap there, unless the fill
// says that there's another.
pub fn FuelLog.add_missing(edit self, fill: Fill, from: Odometer, to: Odometer) {
  claim if fails { identical(self, old self) } else { @spent() == old @spent() + fill.cost() }

  if not (from < fill.odometer < to) { fail Refusal.outside(from, to) }
  @add(fill)
  @set_gap(from, to, fill.follows_gap)
}

// Records that `mpg` is right for the stretch that `end` closes.
pub fn FuelLog.confirm(edit self, end: Fill, mpg: Mpg) {
  claim @spent() == old @spent()

  at = @fills.find(end) else fail Refusal.gone
  @fills[at].confirmed_mpg = mpg
}
