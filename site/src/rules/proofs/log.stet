// The lemmas behind deleting and correcting a fill.
part of log

// Taking out the fill at `at` changes no gap beyond its neighbors.
proof fn lands_as_before(log: FuelLog, at: Size, left: FuelLog, moved: Fill) {
  require at < log.fills.size and is_removed(log.fills, at, left.fills)
  require (at > 0 and moved.odometer < log.fills[at - 1].odometer)
    or (at + 1 < log.fills.size and moved.odometer > log.fills[at + 1].odometer)
  require left.gap_end == end_without(log, log.fills[at])
  require left.gap_start == start_without(log, log.fills[at])
  claim would_follow_gap(left, moved) == would_follow_gap(log, moved)

  all_are_in_order(log.fills)
  prove is_in_gap(left.fills, moved.odometer) == is_in_gap(log.fills, moved.odometer)
}

proof fn others_outlast_a_move(before: [Fill], at: Size, rest: [Fill], after: [Fill]) {
  require at < before.size and is_removed(before, at, rest)
  require every i, other in before { (other == before[at]) == (i == at) }
  require every other in rest { after.has(other) }
  claim keeps_others(before, after, before[at], before[at].follows_gap)
  claim every other in before { other == before[at] or has_ignoring_mark(after, other) }
}

proof fn gains_keep_gaps(missed: Stop) {
  claim every before: FuelLog {
    every after: FuelLog {
      if only_gains_gaps(before, after) and covers_missed_fill(before, missed) {
        covers_missed_fill(after, missed)
      }
    }
  }
}

proof fn marks_change_no_receipt(
  before: [Fill],
  original: Fill,
  corrected: Fill,
  now: [Fill],
  next: [Fill],
) {
  require is_corrected(before, original, corrected, now) and are_same_receipts(now, next)
  claim is_corrected(before, original, corrected, next)
}
