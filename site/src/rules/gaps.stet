// A gap is a place where a fill is known to be missing. This is how a log keeps one.
//
// 1. It starts as a *mark*, which is `follows_gap` on the fill after it. Stretches and months look
//    at nothing else. A fill that's added inside the gap is marked too, and one that's deleted or
//    moved passes its mark to the next.
// 2. If that leaves the gap beyond an end of the log, it *waits* there. `gap_end` or `gap_start`
//    has its far side, and each fill that's added toward that side follows a gap. A WaitingGap is
//    the same thing outside its log, as in a backup, and `with_gap` puts one back in.
// 3. The first fill to reach the far side is the gap's *ender*, and only marks are then left. But
//    the ender may be mistyped, so `add` keeps the WaitingGap in an EndedGap. If the ender is
//    deleted or corrected, gap_enders.stet plays that again, and the gap may go back to waiting.
// 4. A mark may also pass to a mistyped fill, which a correction then carries off. So
//    `deleted_marks` has the place of each marked fill that was deleted or moved, and every
//    deletion and correction ends with `restore_gaps`, which sees that those places are in a gap.
//
// Only the driver closes a gap, by taking back a mark or finding the receipt. `note_answer` then
// forgets its EndedGap and its deleted marks. An emptied log forgets everything.
part of log

pub type Side = before | after

// A gap that waited at one end of a log. It runs from the fill at `reading` to `limit`.
pub data WaitingGap { side: Side, reading: Odometer, limit: Stop }

// Whether a gap that ended at `end` goes on past this fill. The date keeps a mistyped reading from
// spoiling later months.
pub fn runs_past(end: Stop?, fill: Fill) -> Bool {
  end is some(stop) and fill.odometer < stop.odometer and fill.date <= stop.date
}

fn begins_before(start: Stop?, fill: Fill) -> Bool {
  start is some(stop) and stop.odometer < fill.odometer and stop.date <= fill.date
}

fn furthest_on(end: Stop?, stop: Stop) -> Stop {
  other = end else return stop
  Stop { odometer: max(stop.odometer, other.odometer), date: max(stop.date, other.date) }
}

fn furthest_back(start: Stop?, stop: Stop) -> Stop {
  other = start else return stop
  Stop { odometer: min(stop.odometer, other.odometer), date: min(stop.date, other.date) }
}

fn WaitingGap.starts_before(self, fill: Fill) -> Bool {
  match @side {
    :before => @reading <= fill.odometer or begins_before(@limit, fill)
    :after => @reading < fill.odometer
  }
}

fn WaitingGap.ends_after(self, fill: Fill) -> Bool {
  match @side {
    :before => fill.odometer < @reading
    :after => fill.odometer <= @reading or runs_past(@limit, fill)
  }
}

fn WaitingGap.leads_to(self, fills: [Fill], at: Size) -> Bool {
  @starts_before(fills[at]) and (at == 0 or @ends_after(fills[at - 1]))
}

// Marks the fills that the gap would have, had they been added to the log where it waited. What's
// left of it waits here.
pub fn FuelLog.with_gap(self, gap: WaitingGap) -> FuelLog {
  claim result.covers(gap)
  claim result.fills.size == @fills.size
    and every i, fill in @fills { result.fills[i] == marked_if(fill, gap.leads_to(@fills, i)) }

  claim only_gains_gaps(self, result)
  claim (result == self) == @covers(gap)

  var gap_start = @gap_start, gap_end = @gap_end
  if gap.side == :before and @fills.first() is some(oldest) and gap.starts_before(oldest) {
    gap_start = furthest_back(gap_start, gap.limit)
  }

  if gap.side == :after and @fills.last() is some(newest) and gap.ends_after(newest) {
    gap_end = furthest_on(gap_end, gap.limit)
  }

  fills = List.filled_by(@fills.size, i => Fill {
    ..@fills[i],
    follows_gap: @fills[i].follows_gap or gap.leads_to(@fills, i),
  })

  FuelLog { ..copy self, fills, gap_start, gap_end }
}

// Gives back any gap that a deletion or a correction has taken from where it's known to be.
fn FuelLog.restore_gaps(edit self) {
  claim only_restores(old self, self) and changes_only_gaps(old self, self)
  claim every stop in @deleted_marks { honors_deleted_mark(self, stop) }

  for stop in copy @deleted_marks { @restore_gap_before(stop) }
}

// As with a waiting gap, the date keeps a mistyped reading from spoiling other months.
fn FuelLog.restore_gap_before(edit self, stop: Stop) {
  claim honors_deleted_mark(self, stop) and only_gains_gaps(old self, self)
  claim if honors_deleted_mark(old self, stop) { self == old self }

  if @fills.is_empty() { return }
  at = @fills.find_where(fill => not runs_past(stop, fill)) else {
    @gap_end = furthest_on(@gap_end, stop)
    return
  }

  if not begins_before(stop.just_before(), @fills[at]) { return }
  @fills[at].follows_gap = true
  if at == 0 { @gap_start = furthest_back(@gap_start, stop.just_before()) }
}

// The driver has said whether a fill is missing between these readings. A no closes each gap that
// isn't plainly before or after those fills, since either of them may be mistyped.
fn FuelLog.note_answer(edit self, from: Int, to: Int, is_missing: Bool) {
  claim identical(self, FuelLog {
    ..old self,
    deleted_marks: @deleted_marks,
    ended_gaps: @ended_gaps,
  })

  claim if is_missing { @deleted_marks == old @deleted_marks }
  claim every gap in @ended_gaps {
    any earlier in old @ended_gaps { is_same_gap(earlier, gap) }
  }

  for edit ended in @ended_gaps {
    for edit entered in ended.since {
      if from < entered.odometer <= to { entered.is_marked = is_missing }
    }
  }

  if is_missing { return }
  @ended_gaps.retain(it => {
    (near, far) = (it.waited.reading, it.since.first()?.odometer else return false)
    to <= min(near, far) or max(near, far) <= from
  })

  first = @fills.last_where(fill => fill.odometer <= from)
  last = @fills.last_where(fill => fill.odometer <= to) else return
  @deleted_marks = @deleted_marks.filter(stop => {
    runs_past(stop, last) or (first is some(fill) and begins_before(stop.just_before(), fill))
  })
}
