// The lemmas about a log. The three named `a_gap_outlasts_…` say that no harm comes of retyping,
// and those after them are steps in other proofs.
part of log

// So no two receipts have the same reading, and none can be in the log twice.
pub proof fn all_are_in_order(fills: [Fill]) {
  require every i in 1..fills.size { are_in_order(fills[i - 1], fills[i]) }
  claim every later in 0..fills.size {
    every earlier in 0..later { are_in_order(fills[earlier], fills[later]) }
  }

  if fills.size > 1 { all_are_in_order(fills[..fills.size - 1]) }
}

// Say that a fill was really missed at `missed`, and the log has a gap there. Whichever receipts
// from before or after it are deleted or typed in, the log still has, unless it's emptied. Deleting
// the fill that ended a waiting gap takes that back to where it waited, which
// `a_gap_outlasts_slips` covers.
pub proof fn a_gap_outlasts_retyping(log: FuelLog, missed: Stop, fill: Fill) {
  require covers_missed_fill(log, missed)
  require if fill.odometer < missed.odometer {
    fill.date <= missed.date
  } else {
    missed.date <= fill.date
  }

  claim if after_adding(log, fill) returns next { covers_missed_fill(next, missed) }
  claim if after_deleting(log, fill) returns next {
    next.fills.is_empty() or log.is_gap_ender(fill) or covers_missed_fill(next, missed)
  }

  all_are_in_order(log.fills)
  prove if after_deleting_passing_gap(log, fill) returns plain {
    plain.fills.is_empty() or covers_missed_fill(plain, missed)
  }

  gains_keep_gaps(missed)
}

// Wherever a marked fill was, deleting it leaves a gap there, which the log remembers.
pub proof fn a_gap_outlasts_its_fill(log: FuelLog, fill: Fill) {
  require log.fills.has(fill) and fill.follows_gap
  require log.has_own_mark(fill) or not log.is_gap_ender(fill)
  claim if after_deleting(log, fill) returns next {
    next.fills.is_empty() or remembers(next, fill.stop())
  }

  all_are_in_order(log.fills)
}

// Whatever is typed, corrected or deleted, a deleted fill's gap is remembered until the driver
// takes back a mark or empties the log. Whenever no slip is in its way, its last mile is in a gap.
pub proof fn a_gap_outlasts_slips(log: FuelLog, stop: Stop, original: Fill, typed: Fill) {
  require remembers(log, stop) and not log.fills.is_empty()
  claim if after_adding(log, typed) returns next { remembers(next, stop) }
  claim if after_deleting(log, original) returns next {
    next.fills.is_empty() or remembers(next, stop)
  }

  claim if after_correcting(log, original, typed) returns next {
    remembers(next, stop) or (original.follows_gap and not typed.follows_gap)
  }

  spec agrees = every fill in log.fills {
    if fill.odometer < stop.odometer { fill.date <= stop.date } else { stop.date <= fill.date }
  }

  claim if agrees and first_reading(log.fills) < stop.odometer <= last_reading(log.fills) {
    is_in_gap(log.fills, stop.odometer)
  }

  all_are_in_order(log.fills)
}

// Taking out the fill at `at` changes no gap beyond its neighbors.
proof fn lands_as_before(log: FuelLog, at: Size, left: FuelLog, moved: Fill) {
  require at < log.fills.size and is_removed(log.fills, at, left.fills)
  require (at > 0 and moved.odometer < log.fills[at - 1].odometer)
    or (at + 1 < log.fills.size and moved.odometer > log.fills[at + 1].odometer)
  require left.gap_end == end_without(log, log.fills[at])
  require left.gap_start == start_without(log, log.fills[at])
  claim would_follow_gap(left, moved) == would_follow_gap(log, moved)

  all_are_in_order(log.fills)
  prove is_in_gap(left.fills, moved.odometer) == is_in_gap(log.fills, moved.odometer)
}

proof fn others_outlast_a_move(before: [Fill], at: Size, rest: [Fill], after: [Fill]) {
  require at < before.size and is_removed(before, at, rest)
  require every i, other in before { (other == before[at]) == (i == at) }
  require every other in rest { after.has(other) }
  claim keeps_others(before, after, before[at], before[at].follows_gap)
  claim every other in before { other == before[at] or has_ignoring_mark(after, other) }
}

proof fn gains_keep_gaps(missed: Stop) {
  claim every before: FuelLog {
    every after: FuelLog {
      if only_gains_gaps(before, after) and covers_missed_fill(before, missed) {
        covers_missed_fill(after, missed)
      }
    }
  }
}

proof fn marks_change_no_receipt(
  before: [Fill],
  original: Fill,
  corrected: Fill,
  now: [Fill],
  next: [Fill],
) {
  require is_corrected(before, original, corrected, now) and are_same_receipts(now, next)
  claim is_corrected(before, original, corrected, next)
}
