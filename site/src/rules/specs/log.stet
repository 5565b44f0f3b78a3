// What the claims about a log are written in. None of this runs, and it's kept apart from the code
// that it checks, so that one mistake can't change both.
part of log

// Two fills can be in one log if their readings differ, and their dates don't run the other way.
pub spec fn agree(a: Fill, b: Fill) -> Bool {
  a.odometer != b.odometer
    and if a.odometer < b.odometer { a.date <= b.date } else { b.date <= a.date }
}

pub spec fn has_room_for(fills: [Fill], fill: Fill) -> Bool {
  every other in fills { agree(other, fill) }
}

spec fn can_correct(fills: [Fill], original: Fill, corrected: Fill) -> Bool {
  fills.has(original) and every other in fills { other == original or agree(other, corrected) }
}

pub spec fn first_reading(fills: [Fill]) -> Int { fills.first()?.odometer else 0 }

pub spec fn last_reading(fills: [Fill]) -> Int { fills.last()?.odometer else 0 }

// Unlike `spent`, this can't overflow, so a proof can follow it through several changes.
pub spec fn cost_of(fills: [Fill]) -> Money { fills.sum(fill => fill.cost()) }

// The same fill, which also follows a gap if `has_gap` is true.
pub spec fn marked_if(fill: Fill, has_gap: Bool) -> Fill {
  Fill { ..fill, follows_gap: fill.follows_gap or has_gap }
}

pub spec fn has_reading(fills: [Fill], reading: Int) -> Bool {
  any fill in fills { fill.odometer == reading }
}

pub spec fn has_id(fills: [Fill], id: Uuid?) -> Bool {
  id is not none and any fill in fills { fill.id == id }
}

// Whether the mile up to this reading lies between two fills that have one missing between them.
pub spec fn is_in_gap(fills: [Fill], mile: Int) -> Bool {
  any i in 1..fills.size {
    fills[i].follows_gap and fills[i - 1].odometer < mile <= fills[i].odometer
  }
}

// Whether this fill, if it were added, would come just after a missing one.
pub spec fn would_follow_gap(log: FuelLog, fill: Fill) -> Bool {
  is_in_gap(log.fills, fill.odometer)
    or (log.gap_end is not none and fill.odometer > last_reading(log.fills))
    or (begins_before(log.gap_start, fill) and fill.odometer < first_reading(log.fills))
}

// Whether a fill that was really missed here lies in a gap, between two fills or waiting at an end.
spec fn covers_missed_fill(log: FuelLog, missed: Stop) -> Bool {
  if missed.odometer > last_reading(log.fills) {
    log.gap_end is some(end) and missed.odometer <= end.odometer and missed.date <= end.date
  } else if missed.odometer <= first_reading(log.fills) {
    log.gap_start is some(start) and start.odometer < missed.odometer and start.date <= missed.date
  } else {
    is_in_gap(log.fills, missed.odometer)
  }
}

// Whether the log has all of the gap, between its fills or waiting beyond them.
pub spec fn FuelLog.covers(self, gap: WaitingGap) -> Bool {
  if @fills.is_empty() { return true }
  is_marked = every i, fill in @fills { fill.follows_gap or not gap.leads_to(@fills, i) }
  is_marked and match gap.side {
    :before => not gap.starts_before(@fills[0]) or is_no_later(@gap_start, gap.limit)
    :after => not gap.ends_after(@fills[@fills.size - 1]) or is_no_later(gap.limit, @gap_end)
  }
}

// Whether there's a gap between the two fills that this place lies between, or one waits for it.
spec fn honors_deleted_mark(log: FuelLog, stop: Stop) -> Bool {
  every i, fill in log.fills {
    is_next =
      begins_before(stop.just_before(), fill) and (i == 0 or runs_past(stop, log.fills[i - 1]))
    (if is_next { fill.follows_gap })
      and (if is_next and i == 0 { is_no_later(log.gap_start, stop.just_before()) })
      and if i == log.fills.size - 1 and runs_past(stop, fill) { is_no_later(stop, log.gap_end) }
  }
}

spec fn remembers(log: FuelLog, stop: Stop) -> Bool {
  log.deleted_marks.has(stop) and honors_deleted_mark(log, stop)
}

// The places that are remembered once this fill has been deleted.
spec fn marks_without(log: FuelLog, fill: Fill) -> [Stop] {
  is_reported = fill.follows_gap and (log.has_own_mark(fill) or not log.is_gap_ender(fill))
  log.deleted_marks + if is_reported { [fill.stop()] } else { [] }
}

spec fn is_no_later(first: Stop?, second: Stop?) -> Bool {
  first is some(a) and second is some(b) and a.odometer <= b.odometer and a.date <= b.date
}

// These four are what waits at each end, once a fill has been added or deleted.
pub spec fn end_with(log: FuelLog, fill: Fill) -> Stop? {
  if fill.odometer <= last_reading(log.fills) or runs_past(log.gap_end, fill) {
    log.gap_end
  } else {
    none
  }
}

pub spec fn start_with(log: FuelLog, fill: Fill) -> Stop? {
  if fill.odometer >= first_reading(log.fills) or begins_before(log.gap_start, fill) {
    log.gap_start
  } else {
    none
  }
}

spec fn end_without(log: FuelLog, fill: Fill) -> Stop? {
  ends_gap = log.fills.last() == fill and fill.follows_gap
  if ends_gap { furthest_on(log.gap_end, fill.stop()) } else { log.gap_end }
}

spec fn start_without(log: FuelLog, fill: Fill) -> Stop? {
  if log.fills.size < 2 or log.fills[0] != fill { return log.gap_start }
  if fill.follows_gap {
    return furthest_back(log.gap_start, fill.stop().just_before())
  }

  if log.fills[1].follows_gap { furthest_back(log.gap_start, fill.stop()) } else { log.gap_start }
}

// These five are the log after a change, which leaves it as it was if it's refused.
pub spec fn after_adding(log: FuelLog, fill: Fill) -> FuelLog {
  var next = log
  next.add(fill) catch _ { return log }
  next
}

pub spec fn after_deleting(log: FuelLog, fill: Fill) -> FuelLog {
  var next = log
  next.delete(fill) catch _ { return log }
  next
}

spec fn after_correcting(log: FuelLog, original: Fill, corrected: Fill) -> FuelLog {
  var next = log
  next.correct(original, corrected) catch _ { return log }
  next
}

spec fn after_deleting_passing_gap(log: FuelLog, fill: Fill) -> FuelLog {
  var next = log
  next.delete_passing_gap(fill) catch _ { return log }
  next
}

spec fn after_correcting_passing_gap(log: FuelLog, original: Fill, corrected: Fill) -> FuelLog {
  var next = log
  next.correct_passing_gap(original, corrected) catch _ { return log }
  next
}

// The fill at `at` has gone, and has passed any gap of its own to the next.
spec fn is_removed(before: [Fill], at: Int, after: [Fill]) -> Bool {
  after.size == before.size - 1 and every i, fill in after {
    is_passed_gap = i == at and before[i].follows_gap
    fill == marked_if(if i < at { before[i] } else { before[i + 1] }, is_passed_gap)
  }
}

// The fill at `at` has gone. In this and the next three, any mark may have come or gone.
spec fn has_the_others(before: [Fill], at: Int, after: [Fill]) -> Bool {
  after.size == before.size - 1 and every i, fill in after {
    fill == Fill { ..if i < at { before[i] } else { before[i + 1] }, follows_gap: fill.follows_gap }
  }
}

spec fn is_corrected(before: [Fill], original: Fill, corrected: Fill, after: [Fill]) -> Bool {
  after.size == before.size
    and has_ignoring_mark(after, corrected)
    and every other in before { other == original or has_ignoring_mark(after, other) }
}

spec fn are_same_receipts(before: [Fill], after: [Fill]) -> Bool {
  after.size == before.size and every i, fill in before {
    after[i] == Fill { ..fill, follows_gap: after[i].follows_gap }
  }
}

spec fn has_ignoring_mark(fills: [Fill], receipt: Fill) -> Bool {
  any fill in fills { fill == Fill { ..receipt, follows_gap: fill.follows_gap } }
}

// Each of `receipts` is among `fills`, and may have gained a mark but not lost one.
pub spec fn has_all_keeping_marks(fills: [Fill], receipts: [Fill]) -> Bool {
  every receipt in receipts {
    any fill in fills { fill == marked_if(receipt, fill.follows_gap) }
  }
}

// Every fill but `changed` is as it was, except that the next may have been passed a gap.
spec fn keeps_others(before: [Fill], after: [Fill], changed: Fill, passes_gap: Bool) -> Bool {
  every i, other in before {
    other == changed
      or after.has(marked_if(other, passes_gap and i > 0 and before[i - 1] == changed))
  }
}

// No mile has come out of a gap, unless the log no longer reaches it.
spec fn keeps_gaps(before: [Fill], after: [Fill]) -> Bool {
  every mile: Odometer {
    if is_in_gap(before, mile)
        and after.size > 0
        and after[0].odometer < mile <= after[after.size - 1].odometer {
      is_in_gap(after, mile)
    }
  }
}

// The gap before the oldest fill goes only if the driver has taken back that fill's mark.
spec fn keeps_waiting_gaps(before: FuelLog, after: FuelLog) -> Bool {
  is_marked = after.fills.size > 0 and after.fills[0].follows_gap
  after.gap_end == before.gap_end
    and after.gap_start == if is_marked { before.gap_start } else { none }
}

pub spec fn only_gains_gaps(before: FuelLog, after: FuelLog) -> Bool {
  after.fills.size == before.fills.size
    and (every i, fill in before.fills {
      after.fills[i] == marked_if(fill, after.fills[i].follows_gap)
    })
    and (before.gap_start is none or is_no_later(after.gap_start, before.gap_start))
    and (before.gap_end is none or is_no_later(before.gap_end, after.gap_end))
}

// The log has only gained gaps, and is just as it was unless it had lost a deleted fill's.
spec fn only_restores(before: FuelLog, after: FuelLog) -> Bool {
  only_gains_gaps(before, after)
    and (after == before
      or any stop in before.deleted_marks { not honors_deleted_mark(before, stop) })
}

spec fn changes_only_gaps(before: FuelLog, after: FuelLog) -> Bool {
  are_same_receipts(before.fills, after.fills)
    and cost_of(after.fills) == cost_of(before.fills)
    and after.deleted_marks == before.deleted_marks
}

// Each marked fill on the log's own side of the gaps that `ender` ended is still there, and marked.
spec fn keeps_own_side(before: FuelLog, ender: Fill, after: [Fill]) -> Bool {
  every fill in before.fills {
    if fill != ender
        and fill.follows_gap
        and is_on_own_side(fill, ender, before.fills, before.ended_gaps) {
      after.has(fill)
    }
  }
}

// If the fill lies beyond where one of these gaps waited, some other fill than `ender` ended that.
spec fn is_on_own_side(fill: Fill, ender: Fill, fills: [Fill], gaps: [EndedGap]) -> Bool {
  every gap in gaps {
    if is_beyond(gap.waited, fill) {
      any other in fills { other != ender and ender_of(gap) == other.odometer }
    }
  }
}

spec fn is_beyond(gap: WaitingGap, fill: Fill) -> Bool {
  if gap.side == :after { fill.odometer > gap.reading } else { fill.odometer < gap.reading }
}

spec fn ender_of(gap: EndedGap) -> Odometer? { gap.since.first()?.odometer }
