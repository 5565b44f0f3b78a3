// The steps toward `keeps_own_side`. Taking out or correcting an ender loses no other fill's mark,
// and leaves each fill on its side of the ended gaps. Playing those again then changes only the
// marks beyond them.
part of log

spec fn is_ready_to_play(before: FuelLog, ender: Fill, after: FuelLog) -> Bool {
  keeps_other_marks(before.fills, ender, after.fills)
    and keeps_sides(before, ender, after.ended_gaps)
}

spec fn keeps_other_marks(before: [Fill], changed: Fill, after: [Fill]) -> Bool {
  every fill in before {
    if fill != changed and fill.follows_gap { after.has(fill) }
  }
}

spec fn keeps_sides(before: FuelLog, ender: Fill, gaps: [EndedGap]) -> Bool {
  every fill in before.fills {
    if fill != ender and is_on_own_side(fill, ender, before.fills, before.ended_gaps) {
      is_on_own_side(fill, ender, before.fills, gaps)
    }
  }
}

// Playing the gaps that the fill at `reading` ended can't reach this one.
spec fn spares(gaps: [EndedGap], reading: Odometer, fill: Fill) -> Bool {
  every gap in gaps {
    if is_beyond(gap.waited, fill) { ender_of(gap) != reading }
  }
}

spec fn keeps_spared_marks(before: FuelLog, reading: Odometer, after: [Fill]) -> Bool {
  every fill in before.fills {
    if fill.follows_gap and spares(before.ended_gaps, reading, fill) { after.has(fill) }
  }
}

spec fn are_same_gaps(before: [EndedGap], after: [EndedGap]) -> Bool {
  after.size == before.size and every i, gap in before { is_same_gap(gap, after[i]) }
}

// It waited in the same place, and the same fill ended it.
spec fn is_same_gap(before: EndedGap, after: EndedGap) -> Bool {
  after.waited == before.waited and (before.since.is_empty() or ender_of(after) == ender_of(before))
}

spec fn has_new_reading(
  before: [EndedGap],
  from: Odometer,
  to: Odometer,
  after: [EndedGap],
) -> Bool {
  after.size == before.size and every i, gap in before {
    reading = if gap.waited.reading == from { to } else { gap.waited.reading }
    after[i].waited == WaitingGap { ..gap.waited, reading }
      and (ender_of(gap) == from or ender_of(after[i]) == ender_of(gap))
  }
}

// Any gap that has been ended since waited beyond all of the fills.
spec fn ends_only_outer_gaps(before: FuelLog, gaps: [EndedGap]) -> Bool {
  every gap in gaps {
    (any earlier in before.ended_gaps { is_same_gap(earlier, gap) })
      or every fill in before.fills { not is_beyond(gap.waited, fill) }
  }
}

// The ender's gaps have no fill of the log's own side beyond them, so their ender may change.
proof fn new_ender_keeps_sides(before: FuelLog, ender: Fill, now: [EndedGap], next: [EndedGap]) {
  require before.fills.has(ender) and keeps_sides(before, ender, now)
  require next.size == now.size and every i, gap in now {
    next[i].waited == gap.waited and (ender_of(gap) == ender.odometer or next[i] == gap)
  }

  claim keeps_sides(before, ender, next)

  all_are_in_order(before.fills)
}

proof fn new_reading_keeps_sides(
  before: FuelLog,
  ender: Fill,
  to: Odometer,
  now: [EndedGap],
  next: [EndedGap],
) {
  require before.fills.has(ender) and keeps_sides(before, ender, now)
  require has_new_reading(now, ender.odometer, to, next)
  require every other in before.fills {
    other == ender
      or (other.odometer != to and (other.odometer < ender.odometer) == (other.odometer < to))
  }

  claim keeps_sides(before, ender, next)

  all_are_in_order(before.fills)
}

proof fn adding_keeps_sides(before: FuelLog, ender: Fill, now: FuelLog, next: FuelLog) {
  require is_ready_to_play(before, ender, now) and ends_only_outer_gaps(now, next.ended_gaps)
  require every other in before.fills { other == ender or has_ignoring_mark(now.fills, other) }
  require every other in now.fills { next.fills.has(other) }
  claim is_ready_to_play(before, ender, next)
}

// `reading` is the ender's, after any correction.
proof fn playing_keeps_own_side(
  before: FuelLog,
  ender: Fill,
  reading: Odometer,
  now: FuelLog,
  next: [Fill],
) {
  require is_ready_to_play(before, ender, now) and keeps_spared_marks(now, reading, next)
  require every other in before.fills { other == ender or other.odometer != reading }
  claim keeps_own_side(before, ender, next)
}

proof fn gains_keep_own_side(before: FuelLog, ender: Fill, now: FuelLog, next: FuelLog) {
  require keeps_own_side(before, ender, now.fills) and only_gains_gaps(now, next)
  claim keeps_own_side(before, ender, next.fills)
}
