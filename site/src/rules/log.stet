// The driver's receipts, in the order that he drove past them, and every way to change them.
// gaps.stet tells what those changes do to a gap, so read its opening comment first.
import json { Json }
import uuid { Uuid }
import ./fill { Fill, Money, Mpg, Odometer, Stop }

part gaps, gap_enders, old_log, specs/log, proofs/log, proofs/own_side

pub type FuelLog {
  pub readonly fills: List<Fill> = [],
  // Where a gap ended, if deleting or moving fills has left one waiting beyond the newest.
  pub readonly gap_end: Stop? = none,
  // Where the gap before the oldest fill began, if deleting or moving fills has left it waiting.
  pub readonly gap_start: Stop? = none,
  // Where each marked fill was, when it was deleted or moved.
  deleted_marks: List<Stop> = [],
  // The gaps that have stopped waiting, in case the fill that ended one was mistyped.
  ended_gaps: List<EndedGap> = [],
  // This is no part of how gaps are kept. Only old_log.stet uses it, and says why it's still here.
  ends_in_gap: Bool = false,
}
  // The odometer only goes up, and time never runs backward.
  claim every i in 1..@fills.size { are_in_order(@fills[i - 1], @fills[i]) }
  claim @fills.size > 0 or (@gap_end is none and not @ends_in_gap)
  claim @gap_start is none or (@fills.size > 0 and @fills[0].follows_gap)

pub FuelLog is Json

fn are_in_order(first: Fill, second: Fill) -> Bool {
  first.odometer < second.odometer and first.date <= second.date
}

// Why a change can't be made. A case that holds a fill has the one that's in the way.
pub type Refusal =
  | same_reading(Fill)
  | dated_before(Fill)
  | dated_after(Fill)
  | outside(from: Odometer, to: Odometer)
  | gone
  | stretch_changed
  | car_gone
  | car_changed
  | last_car
  | too_many_cars
  | name_taken(Text)

pub fn FuelLog.new() -> FuelLog { FuelLog {} }

pub fn FuelLog.with_ids(self, seed: Uuid) -> FuelLog {
  FuelLog { ..self, fills: @fills.map(fill => fill.with_id(seed)) }
}

pub fn FuelLog.spent(self) -> Money { @fills.sum(fill => fill.cost()) }

// Returns where a fill belongs, or fails if it contradicts one of its neighbors there.
fn FuelLog.place_for(self, fill: Fill) -> Size {
  claim succeeds == has_room_for(@fills, fill)
  claim if succeeds {
    result <= @fills.size and every i, other in @fills {
      if i < result { are_in_order(other, fill) } else { are_in_order(fill, other) }
    }
  }

  proof all_are_in_order(@fills)
  at = @fills.find_where(other => other.odometer >= fill.odometer) else @fills.size
  if @fills.get(at) is some(next) {
    if next.odometer == fill.odometer { fail Refusal.same_reading(next) }
    if next.date < fill.date { fail Refusal.dated_after(next) }
  }

  if at > 0 and @fills[at - 1].date > fill.date { fail Refusal.dated_before(@fills[at - 1]) }
  at
}

// A fill that lands in a known gap leaves a gap on both of its sides, since the missing one could
// be on either. A gap that never had a fill before it doesn't spread back through older receipts.
pub fn FuelLog.add(edit self, fill: Fill) {
  claim succeeds == has_room_for(old @fills, fill)
  claim if fails { identical(self, old self) } else { @spent() == old @spent() + fill.cost() }
  claim if succeeds { cost_of(@fills) == cost_of(old @fills) + fill.cost() }
  claim every other in old @fills { @fills.has(other) }
  spec added = marked_if(fill, would_follow_gap(old self, fill))
  claim if succeeds { @fills.size == old @fills.size + 1 and @fills.has(added) }

  claim every kept in @fills { old @fills.has(kept) or kept == added }
  claim if succeeds {
    @gap_end == end_with(old self, fill) and @gap_start == start_with(old self, fill)
  }

  // No mile comes out of a gap, and none further on goes into one.
  claim every mile: Odometer {
    if is_in_gap(old @fills, mile) { is_in_gap(@fills, mile) }
  }

  claim every mile: Odometer {
    if mile > max(fill.odometer, first_reading(old @fills)) {
      is_in_gap(@fills, mile) == is_in_gap(old @fills, mile)
    }
  }

  claim ends_only_outer_gaps(old self, @ended_gaps)

  at = @place_for(fill)
  var lands_in_gap = false
  if at == @fills.size {
    lands_in_gap = @gap_end is not none
    if not runs_past(@gap_end, fill) and @gap_end.take() is some(limit) {
      @ended_gaps.push(EndedGap(:after, @fills[at - 1], limit))
    }
  } else if at == 0 {
    lands_in_gap = begins_before(@gap_start, fill)
    if not lands_in_gap and @gap_start.take() is some(limit) {
      @ended_gaps.push(EndedGap(:before, @fills[0], limit))
    }
  } else {
    lands_in_gap = @fills[at].follows_gap
  }

  note_entry(edit @ended_gaps, fill)
  @fills.insert(at, Fill { ..fill, follows_gap: fill.follows_gap or lands_in_gap })
}

// Deletes any fill. Its mark passes on, unless it only had that for ending a waiting gap.
pub fn FuelLog.delete(edit self, fill: Fill) {
  claim succeeds == old @fills.has(fill)
  claim if fails { identical(self, old self) } else { @spent() == old @spent() - fill.cost() }
  claim if succeeds { cost_of(@fills) == cost_of(old @fills) - fill.cost() }
  claim if succeeds { @fills.size == old @fills.size - 1 }
  claim every at, other in old @fills {
    if other == fill { has_the_others(old @fills, at, @fills) }
  }

  claim if not old @is_gap_ender(fill)
      and after_deleting_passing_gap(old self, fill) returns plain {
    only_restores(plain, self)
  }

  claim if succeeds and @fills.size > 0 {
    every stop in marks_without(old self, fill) { remembers(self, stop) }
  }

  claim keeps_own_side(old self, fill, @fills)

  if @is_gap_ender(fill) { @delete_gap_ender(fill) } else { @delete_passing_gap(fill) }
  spec plain_log = self
  @restore_gaps()
  proof gains_keep_own_side(old self, fill, plain_log, self)
}

// A gap before the fill passes to the next one, since deleting a receipt doesn't find another.
fn FuelLog.delete_passing_gap(edit self, fill: Fill) {
  claim succeeds == old @fills.has(fill)
  claim if fails { identical(self, old self) } else { @spent() == old @spent() - fill.cost() }
  claim if succeeds { cost_of(@fills) == cost_of(old @fills) - fill.cost() }
  claim every at in 0..@fills.size {
    if succeeds and (old @fills)[at] == fill and fill.follows_gap { @fills[at].follows_gap }
  }

  claim every at, other in old @fills {
    if other == fill { is_removed(old @fills, at, @fills) }
  }

  claim keeps_gaps(old @fills, @fills)

  // A gap that the log no longer reaches waits for its fills to come back.
  claim if @fills.size > 0 {
    @gap_end == end_without(old self, fill) and @gap_start == start_without(old self, fill)
  }

  claim if succeeds and @fills.size > 0 {
    @deleted_marks == old @deleted_marks + if fill.follows_gap { [fill.stop()] } else { [] }
  }

  claim is_ready_to_play(old self, fill, self)

  proof all_are_in_order(@fills)
  at = @fills.find(fill) else fail Refusal.gone
  _ = @fills.remove(at)
  note_deletion(edit @ended_gaps, fill)
  if fill.follows_gap { @deleted_marks.push(fill.stop()) }
  if @fills.is_empty() {
    self = FuelLog()
  } else if at == @fills.size {
    if fill.follows_gap { @gap_end = furthest_on(@gap_end, fill.stop()) }
  } else {
    if fill.follows_gap { @fills[at].follows_gap = true }
    if at == 0 and @fills[0].follows_gap {
      start = if fill.follows_gap { fill.stop().just_before() } else { fill.stop() }
      @gap_start = furthest_back(@gap_start, start)
    }
  }
}

// Corrects any fill. If it ended a waiting gap, that's played again with the corrected one.
pub fn FuelLog.correct(edit self, original: Fill, corrected: Fill) {
  claim succeeds == can_correct(old @fills, original, corrected)
  claim if fails {
    identical(self, old self)
  } else {
    @spent() == old @spent() - original.cost() + corrected.cost()
  }

  claim if succeeds { is_corrected(old @fills, original, corrected, @fills) }
  claim if not old @is_gap_ender(original)
      and after_correcting_passing_gap(old self, original, corrected) returns plain {
    only_restores(plain, self)
  }

  claim if succeeds and (corrected.follows_gap or not original.follows_gap) {
    every stop in old @deleted_marks { remembers(self, stop) }
  }

  claim keeps_own_side(old self, original, @fills)

  if @is_gap_ender(original) {
    @correct_gap_ender(original, corrected)
  } else {
    @correct_passing_gap(original, corrected)
  }

  spec plain_log = self
  @restore_gaps()
  proof marks_change_no_receipt(old @fills, original, corrected, plain_log.fills, @fills)
  proof gains_keep_own_side(old self, original, plain_log, self)
}

// A correction that moves a fill past another is `delete_passing_gap` and then `add`.
fn FuelLog.correct_passing_gap(edit self, original: Fill, corrected: Fill) {
  claim succeeds == can_correct(old @fills, original, corrected)
  claim if fails {
    identical(self, old self)
  } else {
    @spent() == old @spent() - original.cost() + corrected.cost()
  }

  spec moves = any other in old @fills {
    other != original
      and (other.odometer < original.odometer) != (other.odometer < corrected.odometer)
  }

  claim @fills.size == old @fills.size
  claim if succeeds {
    @fills.has(marked_if(corrected, moves and would_follow_gap(old self, corrected)))
  }

  claim if succeeds {
    cost_of(@fills) == cost_of(old @fills) - original.cost() + corrected.cost()
  }

  claim if succeeds { is_corrected(old @fills, original, corrected, @fills) }
  claim if succeeds {
    keeps_others(old @fills, @fills, original, moves and original.follows_gap)
  }

  claim if moves { keeps_gaps(old @fills, @fills) }
  claim if succeeds and moves {
    @gap_end
      == if old @fills.last() == original {
        end_without(old self, original)
      } else {
        end_with(old self, corrected)
      }
  }

  claim if succeeds and moves {
    @gap_start
      == if old @fills.first() == original {
        start_without(old self, original)
      } else {
        start_with(old self, corrected)
      }
  }

  claim if not moves { keeps_waiting_gaps(old self, self) }
  claim if not moves { keeps_sides(old self, original, @ended_gaps) }
  claim keeps_other_marks(old @fills, original, @fills)
  claim if corrected.follows_gap or not original.follows_gap {
    every stop in old @deleted_marks { @deleted_marks.has(stop) }
  }

  at = @fills.find(original) else fail Refusal.gone
  var others = copy self
  others.delete_passing_gap(original)
  spec before = @fills
  spec rest = others.fills
  prove can_correct(before, original, corrected) == has_room_for(rest, corrected)

  // A fill that stays in its place leaves its neighbors' gaps as they were.
  if others.place_for(corrected) == at {
    // This is how the code's test lines up with the claims'.
    prove not moves
    if corrected.follows_gap != original.follows_gap {
      @note_answer(original.odometer - 1, original.odometer, corrected.follows_gap)
    }

    spec gaps = @ended_gaps
    note_reading(edit @ended_gaps, original.odometer, corrected.odometer)
    proof new_reading_keeps_sides(old self, original, corrected.odometer, gaps, @ended_gaps)
    @fills[at] = corrected
    if not @fills[0].follows_gap { @gap_start = none }
  } else {
    spec left = others
    proof lands_as_before(old self, at, left, corrected)
    others.add(corrected)
    spec after = others.fills
    proof others_outlast_a_move(before, at, rest, after)
    prove at > 0 or after[0].odometer >= rest[0].odometer
    prove at < rest.size or after[after.size - 1].odometer <= rest[rest.size - 1].odometer

    self = others
  }
}

// Records whether a fill is missing somewhere between two readings.
pub fn FuelLog.set_gap(edit self, from: Int, to: Odometer, is_missing: Bool) {
  claim @spent() == old @spent()
  claim @fills.size == old @fills.size and keeps_waiting_gaps(old self, self)
  claim every i, fill in old @fills {
    @fills[i]
      == if from < fill.odometer <= to { Fill { ..fill, follows_gap: is_missing } } else { fill }
  }

  @note_answer(from, to, is_missing)
  @fills = @fills.map(fill => {
    if from < fill.odometer <= to { Fill { ..fill, follows_gap: is_missing } } else { fill }
  })

  if @fills.first()?.follows_gap == false { @gap_start = none }
}

// Adds the fill that was missing between two readings. That closes the gap there, unless the fill
// says that there's another.
pub fn FuelLog.add_missing(edit self, fill: Fill, from: Odometer, to: Odometer) {
  claim succeeds == (from < fill.odometer < to and has_room_for(old @fills, fill))
  claim if fails { identical(self, old self) } else { @spent() == old @spent() + fill.cost() }
  claim if succeeds { @fills.size == old @fills.size + 1 and @fills.has(fill) }
  claim if first_reading(old @fills) <= from and to <= last_reading(old @fills) {
    @gap_end == old @gap_end and @gap_start == old @gap_start
  }

  claim every other in old @fills {
    if succeeds and from < other.odometer <= to {
      @fills.has(Fill { ..other, follows_gap: fill.follows_gap })
    } else {
      @fills.has(other)
    }
  }

  if not (from < fill.odometer < to) { fail Refusal.outside(from, to) }
  @add(fill)

  // The oldest fill is outside the stretch, so it keeps its mark and any gap that waits before it.
  proof all_are_in_order(@fills)
  prove if old @fills.size > 0 and first_reading(old @fills) <= from { @fills[0].odometer <= from }
  @set_gap(from, to, fill.follows_gap)
}

// Records that `mpg` is right for the stretch that `end` closes.
pub fn FuelLog.confirm(edit self, end: Fill, mpg: Mpg) {
  claim succeeds == old @fills.has(end)
  claim @spent() == old @spent()
  claim @fills.size == old @fills.size and keeps_waiting_gaps(old self, self)
  claim every i, fill in old @fills {
    @fills[i] == if fill == end { Fill { ..fill, confirmed_mpg: mpg } } else { fill }
  }

  proof all_are_in_order(@fills)
  at = @fills.find(end) else fail Refusal.gone
  @fills[at].confirmed_mpg = mpg
}
