// The lemmas behind `merge`. In each, `before` is the log as it was when the import began.
part of merging

spec fn is_outward(first: Int, fills: [Fill]) -> Bool {
  every i, later in fills {
    every j in 0..i {
      if later.odometer < first {
        later.odometer <= fills[j].odometer
      } else {
        fills[j].odometer <= later.odometer
      }
    }
  }
}

spec fn are_marked(before: [Fill], after: [Fill], file: [Fill], original: FuelLog) -> Bool {
  after.size == before.size and every i, fill in before {
    after[i] == marked_if(fill, brings_gap(file, original.fills, fill.odometer))
  }
}

spec fn as_added(fill: Fill, before: FuelLog, fills: [Fill]) -> Fill {
  marked_if(fill, inherits_gap(before, fills, fill))
}

// In these two, the first `count` of `fills` have been added.
spec fn has_gained(before: FuelLog, fills: [Fill], count: Int, now: [Fill]) -> Bool {
  now.size == before.fills.size + count
    and (every fill in before.fills { now.has(fill) })
    and every fill in fills[..count] { now.has(as_added(fill, before, fills)) }
}

spec fn has_only(before: FuelLog, fills: [Fill], count: Int, now: [Fill]) -> Bool {
  every kept in now {
    before.fills.has(kept) or any fill in fills[..count] { kept == as_added(fill, before, fills) }
  }
}

spec fn has_same_gaps_ahead(before: [Fill], added: [Fill], now: [Fill]) -> Bool {
  every mile: Odometer {
    if mile > first_reading(before) and every fill in added { fill.odometer < mile } {
      is_in_gap(now, mile) == is_in_gap(before, mile)
    }
  }
}

proof fn fits_next(before: FuelLog, fills: [Fill], at: Size, now: [Fill]) {
  require at < fills.size and all_fit(fills[..at], before.fills)
  require has_gained(before, fills, at, now) and has_only(before, fills, at, now)

  spec fits = has_room_for(now, fills[at])
  claim if fits { all_fit(fills[..at + 1], before.fills) } else { not all_fit(fills, before.fills) }
}

// An older fill is before all the others, and a newer one is past every gap that has been added.
proof fn lands_in_no_new_gap(before: FuelLog, fills: [Fill], at: Size, now: FuelLog) {
  require at < fills.size and is_outward(first_reading(before.fills), fills)
  require has_gained(before, fills, at, now.fills)
  require has_only(before, fills, at, now.fills)
  require has_same_gaps_ahead(before.fills, fills[..at], now.fills)

  spec mile = fills[at].odometer

  require not has_reading(now.fills, mile)

  claim is_in_gap(now.fills, mile) == is_in_gap(before.fills, mile)

  if mile <= first_reading(before.fills) {
    all_are_in_order(before.fills)
  } else {
    prove every fill in fills[..at] { fill.odometer < mile }
  }
}

// Fills are added outward, so each takes a waiting gap until one has reached its far side.
proof fn takes_waiting_gap(before: FuelLog, fills: [Fill], at: Size, now: FuelLog, next: FuelLog) {
  require at < fills.size and is_outward(first_reading(before.fills), fills)
  require has_gained(before, fills, at, now.fills) and has_only(before, fills, at, now.fills)
  require still_waits(before, fills[..at], now)
  require next.gap_end == end_with(now, fills[at]) and next.gap_start == start_with(now, fills[at])

  spec mile = fills[at].odometer

  require is_in_gap(now.fills, mile) == is_in_gap(before.fills, mile)
  require has_room_for(now.fills, fills[at])

  claim would_follow_gap(now, fills[at]) == inherits_gap(before, fills, fills[at])
  claim still_waits(before, fills[..at + 1], next)

  all_are_in_order(before.fills)
  all_are_in_order(now.fills)
}

proof fn gains_next(before: FuelLog, fills: [Fill], at: Size, now: [Fill], next: [Fill]) {
  require at < fills.size
  require has_gained(before, fills, at, now) and has_only(before, fills, at, now)

  spec fill = as_added(fills[at], before, fills)

  require next.size == now.size + 1 and next.has(fill)
  require every other in now { next.has(other) }
  require every kept in next { now.has(kept) or kept == fill }

  claim has_gained(before, fills, at + 1, next)
  claim has_only(before, fills, at + 1, next)
}

proof fn keeps_gaps_ahead(before: FuelLog, fills: [Fill], at: Size, now: FuelLog, next: [Fill]) {
  require at < fills.size and has_same_gaps_ahead(before.fills, fills[..at], now.fills)
  require every fill in before.fills { now.fills.has(fill) }
  require has_only(before, fills, at, now.fills)
  require every mile: Odometer {
    if mile > max(fills[at].odometer, first_reading(now.fills)) {
      is_in_gap(next, mile) == is_in_gap(now.fills, mile)
    }
  }

  claim has_same_gaps_ahead(before.fills, fills[..at + 1], next)
}

proof fn order_changes_no_gap(before: FuelLog, outward: [Fill], added: [Fill], now: [Fill]) {
  require is_permutation(outward, added) and has_gained(before, outward, outward.size, now)
  claim every fill in added { now.has(as_added(fill, before, added)) }

  prove every fill in added {
    as_added(fill, before, added) == as_added(fill, before, outward)
  }
}

proof fn marking_keeps_fills(
  before: FuelLog,
  file: [Fill],
  added: [Fill],
  now: [Fill],
  next: [Fill],
) {
  require are_marked(now, next, file, before)
  require every fill in added { now.has(as_added(fill, before, added)) }
  claim every fill in now {
    next.has(marked_if(fill, brings_gap(file, before.fills, fill.odometer)))
  }

  claim every fill in added {
    has_gap = inherits_gap(before, added, fill) or brings_gap(file, before.fills, fill.odometer)
    next.has(marked_if(fill, has_gap))
  }

  claim if every fill in file { has_reading(before.fills, fill.odometer) } { next == now }
}

spec fn has_no_other_ids(before: [Fill], added: [Fill], now: [Fill]) -> Bool {
  every kept in now {
    has_reading(before, kept.odometer) or any fill in added { fill.id == kept.id }
  }
}

proof fn gaps_change_no_receipt(before: [Fill], added: [Fill], now: FuelLog, next: FuelLog) {
  require only_gains_gaps(now, next)
  require has_all_keeping_marks(now.fills, before) and has_all_keeping_marks(now.fills, added)
  require has_no_other_ids(before, added, now.fills)
  claim has_all_keeping_marks(next.fills, before) and has_all_keeping_marks(next.fills, added)
  claim has_no_other_ids(before, added, next.fills)
}

proof fn ids_come_from_either(before: FuelLog, added: [Fill], now: FuelLog) {
  require has_all_keeping_marks(now.fills, before.fills)
    and has_no_other_ids(before.fills, added, now.fills)
  claim every fill in now.fills {
    fill.id is none or has_id(before.fills, fill.id) or has_id(added, fill.id)
  }

  all_are_in_order(now.fills)
}
