// The driver's receipts, in the order that he drove past them, and every way to change them.
import json { Json }
import uuid { Uuid }
import ./fill { Fill, Money, Mpg, Odometer, Stop }

part gap_enders, proofs/log

pub type FuelLog {
  pub readonly fills: List<Fill> = [],
  // Where a gap ended, if deleting or moving fills has left one waiting beyond the newest.
  pub readonly gap_end: Stop? = none,
  // Where the gap before the oldest fill began, if deleting or moving fills has left it waiting.
  pub readonly gap_start: Stop? = none,
  // Where each fill that followed a gap was, when it was deleted or moved. The gap has passed to
  // another fill, which may be mistyped, so this keeps it from going where that's corrected to.
  deleted_marks: List<Stop> = [],
  ended_gaps: List<EndedGap> = [],
  // Only an older saved log has this, and `upgraded` turns it into a `gap_end`.
  ends_in_gap: Bool = false,
}
  // The odometer only goes up, and time never runs backward.
  claim every i in 1..@fills.size { are_in_order(@fills[i - 1], @fills[i]) }
  claim @fills.size > 0 or (@gap_end is none and not @ends_in_gap)
  claim @gap_start is none or (@fills.size > 0 and @fills[0].follows_gap)

pub FuelLog is Json

fn are_in_order(first: Fill, second: Fill) -> Bool {
  first.odometer < second.odometer and first.date <= second.date
}

// Two fills can be in one log if their readings differ, and their dates don't run the other way.
pub spec fn agree(a: Fill, b: Fill) -> Bool {
  a.odometer != b.odometer
    and if a.odometer < b.odometer { a.date <= b.date } else { b.date <= a.date }
}

pub spec fn has_room_for(fills: [Fill], fill: Fill) -> Bool {
  every other in fills { agree(other, fill) }
}

spec fn can_correct(fills: [Fill], original: Fill, corrected: Fill) -> Bool {
  fills.has(original) and every other in fills { other == original or agree(other, corrected) }
}

// So no two receipts have the same reading, and none can be in the log twice.
pub proof fn all_are_in_order(fills: [Fill]) {
  require every i in 1..fills.size { are_in_order(fills[i - 1], fills[i]) }
  claim every later in 0..fills.size {
    every earlier in 0..later { are_in_order(fills[earlier], fills[later]) }
  }

  if fills.size > 1 { all_are_in_order(fills[..fills.size - 1]) }
}

// Whether the mile up to this reading lies between two fills that have one missing between them.
pub spec fn is_in_gap(fills: [Fill], mile: Int) -> Bool {
  any i in 1..fills.size {
    fills[i].follows_gap and fills[i - 1].odometer < mile <= fills[i].odometer
  }
}

pub spec fn first_reading(fills: [Fill]) -> Int { fills.first()?.odometer else 0 }
pub spec fn last_reading(fills: [Fill]) -> Int { fills.last()?.odometer else 0 }

// Whether a gap that ended at `end` goes on past this fill. The date keeps a mistyped reading from
// spoiling later months.
pub fn runs_past(end: Stop?, fill: Fill) -> Bool {
  end is some(stop) and fill.odometer < stop.odometer and fill.date <= stop.date
}

fn begins_before(start: Stop?, fill: Fill) -> Bool {
  start is some(stop) and stop.odometer < fill.odometer and stop.date <= fill.date
}

fn furthest_on(end: Stop?, stop: Stop) -> Stop {
  other = end else return stop
  Stop { odometer: max(stop.odometer, other.odometer), date: max(stop.date, other.date) }
}

fn furthest_back(start: Stop?, stop: Stop) -> Stop {
  other = start else return stop
  Stop { odometer: min(stop.odometer, other.odometer), date: min(stop.date, other.date) }
}

// Whether this fill, if it were added, would come just after a missing one.
pub spec fn would_follow_gap(log: FuelLog, fill: Fill) -> Bool {
  is_in_gap(log.fills, fill.odometer)
    or (log.gap_end is not none and fill.odometer > last_reading(log.fills))
    or (begins_before(log.gap_start, fill) and fill.odometer < first_reading(log.fills))
}

// These four are what waits at each end, once a fill has been added or deleted.
pub spec fn end_with(log: FuelLog, fill: Fill) -> Stop? {
  if fill.odometer <= last_reading(log.fills) or runs_past(log.gap_end, fill) {
    log.gap_end
  } else {
    none
  }
}

pub spec fn start_with(log: FuelLog, fill: Fill) -> Stop? {
  if fill.odometer >= first_reading(log.fills) or begins_before(log.gap_start, fill) {
    log.gap_start
  } else {
    none
  }
}

spec fn end_without(log: FuelLog, fill: Fill) -> Stop? {
  ends_gap = log.fills.last() == fill and fill.follows_gap
  if ends_gap { furthest_on(log.gap_end, fill.stop()) } else { log.gap_end }
}

spec fn start_without(log: FuelLog, fill: Fill) -> Stop? {
  if log.fills.size < 2 or log.fills[0] != fill { return log.gap_start }
  if fill.follows_gap {
    return furthest_back(log.gap_start, fill.stop().just_before())
  }

  if log.fills[1].follows_gap { furthest_back(log.gap_start, fill.stop()) } else { log.gap_start }
}

// The same fill, which also follows a gap if `has_gap` is true.
pub spec fn marked_if(fill: Fill, has_gap: Bool) -> Fill {
  Fill { ..fill, follows_gap: fill.follows_gap or has_gap }
}

// Why a change can't be made. A case that holds a fill has the one that's in the way.
pub type Refusal =
  | same_reading(Fill)
  | dated_before(Fill)
  | dated_after(Fill)
  | outside(from: Odometer, to: Odometer)
  | gone
  | stretch_changed
  | car_gone
  | car_changed
  | last_car
  | too_many_cars
  | name_taken(Text)

pub fn FuelLog.new() -> FuelLog { FuelLog {} }

// An older log doesn't say where its waiting gap ended, so that reaches just past its newest fill.
pub fn FuelLog.upgraded(self) -> FuelLog {
  claim result.fills == @fills

  if not @ends_in_gap { return self }
  newest = @fills[@fills.size - 1]
  odometer = Odometer.of(newest.odometer + 1) else newest.odometer
  FuelLog { ..self, gap_end: Stop { odometer, date: newest.date }, ends_in_gap: false }
}

pub fn FuelLog.with_ids(self, seed: Uuid) -> FuelLog {
  FuelLog { ..self, fills: @fills.map(fill => fill.with_id(seed)) }
}

pub fn FuelLog.spent(self) -> Money { @fills.sum(fill => fill.cost()) }

// Unlike `spent`, this can't overflow, so a proof can follow it through several changes.
pub spec fn cost_of(fills: [Fill]) -> Money { fills.sum(fill => fill.cost()) }

// Returns where a fill belongs, or fails if it contradicts one of its neighbors there.
fn FuelLog.place_for(self, fill: Fill) -> Size {
  claim succeeds == has_room_for(@fills, fill)
  claim if succeeds {
    result <= @fills.size and every i, other in @fills {
      if i < result { are_in_order(other, fill) } else { are_in_order(fill, other) }
    }
  }

  proof all_are_in_order(@fills)
  at = @fills.find_where(other => other.odometer >= fill.odometer) else @fills.size
  if @fills.get(at) is some(next) {
    if next.odometer == fill.odometer { fail Refusal.same_reading(next) }
    if next.date < fill.date { fail Refusal.dated_after(next) }
  }

  if at > 0 and @fills[at - 1].date > fill.date { fail Refusal.dated_before(@fills[at - 1]) }
  at
}

// A fill that lands in a known gap leaves a gap on both of its sides, since the missing one could
// be on either. A gap that never had a fill before it doesn't spread back through older receipts.
pub fn FuelLog.add(edit self, fill: Fill) {
  claim succeeds == has_room_for(old @fills, fill)
  claim if fails { identical(self, old self) } else { @spent() == old @spent() + fill.cost() }
  claim if succeeds { cost_of(@fills) == cost_of(old @fills) + fill.cost() }
  claim every other in old @fills { @fills.has(other) }
  spec added = marked_if(fill, would_follow_gap(old self, fill))
  claim if succeeds { @fills.size == old @fills.size + 1 and @fills.has(added) }

  claim every kept in @fills { old @fills.has(kept) or kept == added }
  claim if succeeds {
    @gap_end == end_with(old self, fill) and @gap_start == start_with(old self, fill)
  }

  // No mile comes out of a gap, and none further on goes into one.
  claim every mile: Odometer {
    if is_in_gap(old @fills, mile) { is_in_gap(@fills, mile) }
  }

  claim every mile: Odometer {
    if mile > max(fill.odometer, first_reading(old @fills)) {
      is_in_gap(@fills, mile) == is_in_gap(old @fills, mile)
    }
  }

  at = @place_for(fill)
  var lands_in_gap = false
  if at == @fills.size {
    lands_in_gap = @gap_end is not none
    if not runs_past(@gap_end, fill) and @gap_end.take() is some(limit) {
      @ended_gaps.push(EndedGap(:after, @fills[at - 1], limit))
    }
  } else if at == 0 {
    lands_in_gap = begins_before(@gap_start, fill)
    if not lands_in_gap and @gap_start.take() is some(limit) {
      @ended_gaps.push(EndedGap(:before, @fills[0], limit))
    }
  } else {
    lands_in_gap = @fills[at].follows_gap
  }

  note_entry(edit @ended_gaps, fill)
  @fills.insert(at, Fill { ..fill, follows_gap: fill.follows_gap or lands_in_gap })
}

pub fn FuelLog.delete(edit self, fill: Fill) {
  claim succeeds == old @fills.has(fill)
  claim if fails { identical(self, old self) } else { @spent() == old @spent() - fill.cost() }
  claim if succeeds { cost_of(@fills) == cost_of(old @fills) - fill.cost() }
  claim if succeeds { @fills.size == old @fills.size - 1 }
  claim every at, other in old @fills {
    if other == fill { has_the_others(old @fills, at, @fills) }
  }

  claim if not old @is_gap_ender(fill)
      and after_deleting_passing_gap(old self, fill) returns plain {
    only_restores(plain, self)
  }

  claim if succeeds and @fills.size > 0 {
    every stop in marks_without(old self, fill) { remembers(self, stop) }
  }

  if @is_gap_ender(fill) { @delete_gap_ender(fill) } else { @delete_passing_gap(fill) }
  @restore_gaps()
}

// A gap before the fill passes to the next one, since deleting a receipt doesn't find another.
fn FuelLog.delete_passing_gap(edit self, fill: Fill) {
  claim succeeds == old @fills.has(fill)
  claim if fails { identical(self, old self) } else { @spent() == old @spent() - fill.cost() }
  claim if succeeds { cost_of(@fills) == cost_of(old @fills) - fill.cost() }
  claim every at in 0..@fills.size {
    if succeeds and (old @fills)[at] == fill and fill.follows_gap { @fills[at].follows_gap }
  }

  claim every at, other in old @fills {
    if other == fill { is_removed(old @fills, at, @fills) }
  }

  claim keeps_gaps(old @fills, @fills)

  // A gap that the log no longer reaches waits for its fills to come back.
  claim if @fills.size > 0 {
    @gap_end == end_without(old self, fill) and @gap_start == start_without(old self, fill)
  }

  claim if succeeds and @fills.size > 0 {
    @deleted_marks == old @deleted_marks + if fill.follows_gap { [fill.stop()] } else { [] }
  }

  proof all_are_in_order(@fills)
  at = @fills.find(fill) else fail Refusal.gone
  _ = @fills.remove(at)
  note_deletion(edit @ended_gaps, fill)
  if fill.follows_gap { @deleted_marks.push(fill.stop()) }
  if @fills.is_empty() {
    self = FuelLog()
  } else if at == @fills.size {
    if fill.follows_gap { @gap_end = furthest_on(@gap_end, fill.stop()) }
  } else {
    if fill.follows_gap { @fills[at].follows_gap = true }
    if at == 0 and @fills[0].follows_gap {
      start = if fill.follows_gap { fill.stop().just_before() } else { fill.stop() }
      @gap_start = furthest_back(@gap_start, start)
    }
  }
}

// Say that a fill was really missed at `missed`, and the log has a gap there. Whichever receipts
// from before or after it are deleted or typed in, the log still has, unless it's emptied. Deleting
// the fill that ended a waiting gap takes that back to where it waited, which
// `a_gap_outlasts_slips` covers.
pub proof fn a_gap_outlasts_retyping(log: FuelLog, missed: Stop, fill: Fill) {
  require covers_missed_fill(log, missed)
  require if fill.odometer < missed.odometer {
    fill.date <= missed.date
  } else {
    missed.date <= fill.date
  }

  claim if after_adding(log, fill) returns next { covers_missed_fill(next, missed) }
  claim if after_deleting(log, fill) returns next {
    next.fills.is_empty() or log.is_gap_ender(fill) or covers_missed_fill(next, missed)
  }

  all_are_in_order(log.fills)
  prove if after_deleting_passing_gap(log, fill) returns plain {
    plain.fills.is_empty() or covers_missed_fill(plain, missed)
  }

  gains_keep_gaps(missed)
}

// Wherever a marked fill was, deleting it leaves a gap there, which the log remembers.
pub proof fn a_gap_outlasts_its_fill(log: FuelLog, fill: Fill) {
  require log.fills.has(fill) and fill.follows_gap
  require log.has_own_mark(fill) or not log.is_gap_ender(fill)
  claim if after_deleting(log, fill) returns next {
    next.fills.is_empty() or remembers(next, fill.stop())
  }

  all_are_in_order(log.fills)
}

spec fn covers_missed_fill(log: FuelLog, missed: Stop) -> Bool {
  if missed.odometer > last_reading(log.fills) {
    log.gap_end is some(end) and missed.odometer <= end.odometer and missed.date <= end.date
  } else if missed.odometer <= first_reading(log.fills) {
    log.gap_start is some(start) and start.odometer < missed.odometer and start.date <= missed.date
  } else {
    is_in_gap(log.fills, missed.odometer)
  }
}

pub spec fn after_adding(log: FuelLog, fill: Fill) -> FuelLog {
  var next = log
  next.add(fill) catch _ { return log }
  next
}

pub spec fn after_deleting(log: FuelLog, fill: Fill) -> FuelLog {
  var next = log
  next.delete(fill) catch _ { return log }
  next
}

spec fn after_deleting_passing_gap(log: FuelLog, fill: Fill) -> FuelLog {
  var next = log
  next.delete_passing_gap(fill) catch _ { return log }
  next
}

spec fn after_correcting_passing_gap(log: FuelLog, original: Fill, corrected: Fill) -> FuelLog {
  var next = log
  next.correct_passing_gap(original, corrected) catch _ { return log }
  next
}

// The fill at `at` has gone, and has passed any gap of its own to the next.
spec fn is_removed(before: [Fill], at: Int, after: [Fill]) -> Bool {
  after.size == before.size - 1 and every i, fill in after {
    is_passed_gap = i == at and before[i].follows_gap
    fill == marked_if(if i < at { before[i] } else { before[i + 1] }, is_passed_gap)
  }
}

// Every fill but `changed` is as it was, except that the next may have been passed a gap.
spec fn keeps_others(before: [Fill], after: [Fill], changed: Fill, passes_gap: Bool) -> Bool {
  every i, other in before {
    other == changed
      or after.has(marked_if(other, passes_gap and i > 0 and before[i - 1] == changed))
  }
}

// No mile has come out of a gap, unless the log no longer reaches it.
spec fn keeps_gaps(before: [Fill], after: [Fill]) -> Bool {
  every mile: Odometer {
    if is_in_gap(before, mile)
        and after.size > 0
        and after[0].odometer < mile <= after[after.size - 1].odometer {
      is_in_gap(after, mile)
    }
  }
}

// The gap before the oldest fill goes only if the driver has taken back that fill's mark.
spec fn keeps_waiting_gaps(before: FuelLog, after: FuelLog) -> Bool {
  is_marked = after.fills.size > 0 and after.fills[0].follows_gap
  after.gap_end == before.gap_end
    and after.gap_start == if is_marked { before.gap_start } else { none }
}

pub fn FuelLog.correct(edit self, original: Fill, corrected: Fill) {
  claim succeeds == can_correct(old @fills, original, corrected)
  claim if fails {
    identical(self, old self)
  } else {
    @spent() == old @spent() - original.cost() + corrected.cost()
  }

  claim if succeeds { is_corrected(old @fills, original, corrected, @fills) }
  claim if not old @is_gap_ender(original)
      and after_correcting_passing_gap(old self, original, corrected) returns plain {
    only_restores(plain, self)
  }

  claim if succeeds and (corrected.follows_gap or not original.follows_gap) {
    every stop in old @deleted_marks { remembers(self, stop) }
  }

  if @is_gap_ender(original) {
    @correct_gap_ender(original, corrected)
  } else {
    @correct_passing_gap(original, corrected)
  }

  spec plain_fills = @fills
  @restore_gaps()
  proof marks_change_no_receipt(old @fills, original, corrected, plain_fills, @fills)
}

// A correction that moves a fill past another is a deletion and then an addition.
fn FuelLog.correct_passing_gap(edit self, original: Fill, corrected: Fill) {
  claim succeeds == can_correct(old @fills, original, corrected)
  claim if fails {
    identical(self, old self)
  } else {
    @spent() == old @spent() - original.cost() + corrected.cost()
  }

  spec moves = any other in old @fills {
    other != original
      and (other.odometer < original.odometer) != (other.odometer < corrected.odometer)
  }

  claim @fills.size == old @fills.size
  claim if succeeds {
    @fills.has(marked_if(corrected, moves and would_follow_gap(old self, corrected)))
  }

  claim if succeeds {
    cost_of(@fills) == cost_of(old @fills) - original.cost() + corrected.cost()
  }

  claim if succeeds { is_corrected(old @fills, original, corrected, @fills) }
  claim if succeeds {
    keeps_others(old @fills, @fills, original, moves and original.follows_gap)
  }

  claim if moves { keeps_gaps(old @fills, @fills) }
  claim if succeeds and moves {
    @gap_end
      == if old @fills.last() == original {
        end_without(old self, original)
      } else {
        end_with(old self, corrected)
      }
  }

  claim if succeeds and moves {
    @gap_start
      == if old @fills.first() == original {
        start_without(old self, original)
      } else {
        start_with(old self, corrected)
      }
  }

  claim if not moves { keeps_waiting_gaps(old self, self) }
  claim if corrected.follows_gap or not original.follows_gap {
    every stop in old @deleted_marks { @deleted_marks.has(stop) }
  }

  at = @fills.find(original) else fail Refusal.gone
  var others = copy self
  others.delete_passing_gap(original)
  spec before = @fills
  spec rest = others.fills
  prove every i, other in before { (other == original) == (i == at) }
  prove is_removed(before, at, rest)
  prove every i in 0..at { before[i] == rest[i] }
  prove can_correct(before, original, corrected) == has_room_for(rest, corrected)

  // A fill that stays in its place leaves its neighbors' gaps as they were.
  if others.place_for(corrected) == at {
    prove not moves
    if corrected.follows_gap != original.follows_gap {
      @note_answer(original.odometer - 1, original.odometer, corrected.follows_gap)
    }

    note_reading(edit @ended_gaps, original.odometer, corrected.odometer)
    @fills[at] = corrected
    if not @fills[0].follows_gap { @gap_start = none }
  } else {
    prove moves
    spec left = others
    proof lands_as_before(old self, at, left, corrected)
    others.add(corrected)
    spec after = others.fills
    prove after.has(marked_if(corrected, would_follow_gap(old self, corrected)))
    proof others_outlast_a_move(before, at, rest, after)
    prove keeps_gaps(before, rest)
    proof all_are_in_order(rest)
    prove at > 0 or after[0].odometer >= rest[0].odometer
    prove at < rest.size or after[after.size - 1].odometer <= rest[rest.size - 1].odometer
    prove every mile: Odometer {
      if is_in_gap(before, mile) {
        before[0].odometer < mile <= before[before.size - 1].odometer
      }
    }

    self = others
  }
}

// Records whether a fill is missing somewhere between two readings.
pub fn FuelLog.set_gap(edit self, from: Int, to: Odometer, is_missing: Bool) {
  claim @spent() == old @spent()
  claim @fills.size == old @fills.size and keeps_waiting_gaps(old self, self)
  claim every i, fill in old @fills {
    @fills[i]
      == if from < fill.odometer <= to { Fill { ..fill, follows_gap: is_missing } } else { fill }
  }

  @note_answer(from, to, is_missing)
  @fills = @fills.map(fill => {
    if from < fill.odometer <= to { Fill { ..fill, follows_gap: is_missing } } else { fill }
  })

  if @fills.first()?.follows_gap == false { @gap_start = none }
}

pub type Side = before | after

// A gap that waited at one end of another log. It runs from the fill at `reading` to `limit`.
pub data WaitingGap { side: Side, reading: Odometer, limit: Stop }

fn WaitingGap.starts_before(self, fill: Fill) -> Bool {
  match @side {
    :before => @reading <= fill.odometer or begins_before(@limit, fill)
    :after => @reading < fill.odometer
  }
}

fn WaitingGap.ends_after(self, fill: Fill) -> Bool {
  match @side {
    :before => fill.odometer < @reading
    :after => fill.odometer <= @reading or runs_past(@limit, fill)
  }
}

fn WaitingGap.leads_to(self, fills: [Fill], at: Size) -> Bool {
  @starts_before(fills[at]) and (at == 0 or @ends_after(fills[at - 1]))
}

// Marks the fills that the gap would have, had they been added to that other log. What's left of it
// waits here.
pub fn FuelLog.with_gap(self, gap: WaitingGap) -> FuelLog {
  claim result.covers(gap)
  claim result.fills.size == @fills.size
    and every i, fill in @fills { result.fills[i] == marked_if(fill, gap.leads_to(@fills, i)) }

  claim only_gains_gaps(self, result)
  claim (result == self) == @covers(gap)

  var gap_start = @gap_start, gap_end = @gap_end
  if gap.side == :before and @fills.first() is some(oldest) and gap.starts_before(oldest) {
    gap_start = furthest_back(gap_start, gap.limit)
  }

  if gap.side == :after and @fills.last() is some(newest) and gap.ends_after(newest) {
    gap_end = furthest_on(gap_end, gap.limit)
  }

  fills = List.filled_by(@fills.size, i => Fill {
    ..@fills[i],
    follows_gap: @fills[i].follows_gap or gap.leads_to(@fills, i),
  })

  FuelLog { ..copy self, fills, gap_start, gap_end }
}

// Whether the log has all of the gap, between its fills or waiting beyond them.
pub spec fn FuelLog.covers(self, gap: WaitingGap) -> Bool {
  if @fills.is_empty() { return true }
  is_marked = every i, fill in @fills { fill.follows_gap or not gap.leads_to(@fills, i) }
  is_marked and match gap.side {
    :before => not gap.starts_before(@fills[0]) or is_no_later(@gap_start, gap.limit)
    :after => not gap.ends_after(@fills[@fills.size - 1]) or is_no_later(gap.limit, @gap_end)
  }
}

pub spec fn only_gains_gaps(before: FuelLog, after: FuelLog) -> Bool {
  after.fills.size == before.fills.size
    and (every i, fill in before.fills {
      after.fills[i] == marked_if(fill, after.fills[i].follows_gap)
    })
    and (before.gap_start is none or is_no_later(after.gap_start, before.gap_start))
    and (before.gap_end is none or is_no_later(before.gap_end, after.gap_end))
}

spec fn is_no_later(first: Stop?, second: Stop?) -> Bool {
  first is some(a) and second is some(b) and a.odometer <= b.odometer and a.date <= b.date
}

// Adds the fill that was missing between two readings. That closes the gap there, unless the fill
// says that there's another.
pub fn FuelLog.add_missing(edit self, fill: Fill, from: Odometer, to: Odometer) {
  claim succeeds == (from < fill.odometer < to and has_room_for(old @fills, fill))
  claim if fails { identical(self, old self) } else { @spent() == old @spent() + fill.cost() }
  claim if succeeds { @fills.size == old @fills.size + 1 and @fills.has(fill) }
  claim if first_reading(old @fills) <= from and to <= last_reading(old @fills) {
    @gap_end == old @gap_end and @gap_start == old @gap_start
  }

  claim every other in old @fills {
    if succeeds and from < other.odometer <= to {
      @fills.has(Fill { ..other, follows_gap: fill.follows_gap })
    } else {
      @fills.has(other)
    }
  }

  if not (from < fill.odometer < to) { fail Refusal.outside(from, to) }
  @add(fill)
  @set_gap(from, to, fill.follows_gap)
}

// Records that `mpg` is right for the stretch that `end` closes.
pub fn FuelLog.confirm(edit self, end: Fill, mpg: Mpg) {
  claim succeeds == old @fills.has(end)
  claim @spent() == old @spent()
  claim @fills.size == old @fills.size and keeps_waiting_gaps(old self, self)
  claim every i, fill in old @fills {
    @fills[i] == if fill == end { Fill { ..fill, confirmed_mpg: mpg } } else { fill }
  }

  proof all_are_in_order(@fills)
  at = @fills.find(end) else fail Refusal.gone
  @fills[at].confirmed_mpg = mpg
}
