// What a log remembers of its gaps, so that a slip in retyping a receipt can't lose one.
part of log

// A gap that waited until a fill reached its limit. That fill may yet turn out to be a slip, so
// this has what it takes to enter the fills again. `since` has those beyond the place where the gap
// waited, in the order that they were entered, and begins with the one that ended it.
data EndedGap { waited: WaitingGap, since: List<Entered> = [] }

// `is_marked` is for a gap that the driver reported, and not one that the fill landed in.
data Entered { odometer: Odometer, is_marked: Bool = false }

fn EndedGap.new(side: Side, beside: Fill, limit: Stop) -> EndedGap {
  EndedGap { waited: WaitingGap { side, reading: beside.odometer, limit } }
}

fn EndedGap.is_ended_by(self, fill: Fill) -> Bool { @since.first()?.odometer == fill.odometer }

fn EndedGap.faces(self, fill: Fill) -> Bool {
  match @waited.side {
    :before => fill.odometer < @waited.reading
    :after => fill.odometer > @waited.reading
  }
}

fn note_entry(edit gaps: List<EndedGap>, fill: Fill) {
  for edit gap in gaps {
    if gap.faces(fill) and not gap.is_ended_by(fill) {
      gap.since.push(Entered { odometer: fill.odometer, is_marked: fill.follows_gap })
    }
  }
}

// The fill that ended a gap stays listed, until the gap has been played again without it.
fn note_deletion(edit gaps: List<EndedGap>, fill: Fill) {
  for edit gap in gaps {
    if not gap.is_ended_by(fill) { gap.since.retain(it => it.odometer != fill.odometer) }
  }
}

// A fill's reading has been corrected, and it's still in its place.
fn note_reading(edit gaps: List<EndedGap>, from: Odometer, to: Odometer) {
  for edit gap in gaps {
    if gap.waited.reading == from { gap.waited.reading = to }
    for edit entered in gap.since {
      if entered.odometer == from { entered.odometer = to }
    }
  }
}

// Enters the fills again, as they are now, in a log where the gap still waits beside one fill.
fn EndedGap.played(self, fills: [Fill]) -> FuelLog {
  by_reading = Map.of(fills, fill => (fill.odometer, fill))
  entries = @since
    .filter_map(it => Fill { ..try by_reading.get(it.odometer), follows_gap: it.is_marked })
    .filter(fill => @faces(fill))
  (reading, limit) = (@waited.reading, @waited.limit)
  var log = match @waited.side {
    :before => {
      newest = entries.max_by(fill => fill.date) else return FuelLog()
      FuelLog { fills: [Fill { ..newest, odometer: reading, follows_gap: true }], gap_start: limit }
    }
    :after => {
      oldest = entries.min_by(fill => fill.date) else return FuelLog()
      FuelLog { fills: [Fill { ..oldest, odometer: reading }], gap_end: limit }
    }
  }

  for fill in entries {
    log.add(fill) catch _ { panic("a log's fills fit each other") }
  }

  log
}

fn FuelLog.is_gap_ender(self, fill: Fill) -> Bool { @ended_gaps.any(it => it.is_ended_by(fill)) }

fn FuelLog.has_own_mark(self, ender: Fill) -> Bool {
  @ended_gaps.any(it => it.is_ended_by(ender) and it.since[0].is_marked)
}

// The readings that follow a gap, when the gaps that this fill ended are played again.
fn FuelLog.marks_with(self, ender: Fill) -> Set<Odometer> {
  played = @ended_gaps.filter(it => it.is_ended_by(ender)).flat_map(it => it.played(@fills).fills)
  Set.of(played.filter(fill => fill.follows_gap).map(fill => fill.odometer))
}

// Deletes a fill that ended a gap. A gap that the driver reported with it passes on as usual.
fn FuelLog.delete_gap_ender(edit self, ender: Fill) {
  claim succeeds == old @fills.has(ender)
  claim if fails {
    identical(self, old self)
  } else {
    cost_of(@fills) == cost_of(old @fills) - ender.cost()
  }

  claim every at, other in old @fills {
    if other == ender { has_the_others(old @fills, at, @fills) }
  }

  claim if succeeds and @fills.size > 0 {
    every stop in old @deleted_marks { @deleted_marks.has(stop) }
  }

  claim if succeeds and @fills.size > 0 and ender.follows_gap and old @has_own_mark(ender) {
    @deleted_marks.has(ender.stop())
  }

  (marks, passes_gap) = (@marks_with(ender), @has_own_mark(ender))
  if passes_gap or @fills.size == 1 {
    @delete_passing_gap(ender)
  } else {
    @delete_passing_no_gap(ender)
  }

  @play_again(ender, marks, keeps_marks: passes_gap)
}

// Corrects a fill that ended a gap.
fn FuelLog.correct_gap_ender(edit self, ender: Fill, corrected: Fill) {
  claim succeeds == can_correct(old @fills, ender, corrected)
  claim if fails {
    identical(self, old self)
  } else {
    cost_of(@fills) == cost_of(old @fills) - ender.cost() + corrected.cost()
  }

  claim if succeeds { is_corrected(old @fills, ender, corrected, @fills) }
  claim if corrected.follows_gap or not ender.follows_gap {
    every stop in old @deleted_marks { @deleted_marks.has(stop) }
  }

  marks = @marks_with(ender)
  moves = @fills.any(other => {
    other != ender and (other.odometer < ender.odometer) != (other.odometer < corrected.odometer)
  })

  if moves {
    @move_passing_no_gap(ender, corrected)
  } else {
    @correct_passing_gap(ender, corrected)
  }

  spec plain_fills = @fills
  @play_again(corrected, marks, keeps_marks: not moves)
  proof marks_change_no_receipt(old @fills, ender, corrected, plain_fills, @fills)
}

// Unlike another fill, it leaves no gap where it was, and takes along only a mark of the driver's.
fn FuelLog.move_passing_no_gap(edit self, ender: Fill, corrected: Fill) {
  require @fills.size > 1 or not @fills.has(ender)
  claim succeeds == can_correct(old @fills, ender, corrected)
  claim if fails {
    identical(self, old self)
  } else {
    cost_of(@fills) == cost_of(old @fills) - ender.cost() + corrected.cost()
  }

  claim if succeeds { is_corrected(old @fills, ender, corrected, @fills) }
  claim @deleted_marks == old @deleted_marks

  is_marked = corrected.follows_gap and (@has_own_mark(ender) or not ender.follows_gap)
  var next = copy self
  next.delete_passing_no_gap(ender)
  entered = Entered { odometer: corrected.odometer, is_marked }
  next.ended_gaps = next.ended_gaps.map(gap => {
    if gap.is_ended_by(ender) { EndedGap { ..gap, since: [entered] + gap.since[1..] } } else { gap }
  })

  next.add(Fill { ..corrected, follows_gap: is_marked })
  spec plain_fills = next.fills
  prove is_corrected(@fills, ender, corrected, plain_fills)

  // It was entered before the fills that are now around it, so it didn't land in their gaps.
  if next.ended_gaps.any(gap => gap.is_ended_by(corrected) and gap.faces(corrected)) {
    next.set_marks(Map.of([entered], it => (it.odometer, it.is_marked)))
    proof marks_change_no_receipt(@fills, ender, corrected, plain_fills, next.fills)
  }

  self = next
}

// Takes a fill out as if it had never been entered.
fn FuelLog.delete_passing_no_gap(edit self, ender: Fill) {
  require @fills.size > 1 or not @fills.has(ender)
  claim succeeds == old @fills.has(ender)
  claim if fails {
    identical(self, old self)
  } else {
    cost_of(@fills) == cost_of(old @fills) - ender.cost()
  }

  claim every at, other in old @fills {
    if other == ender { has_the_others(old @fills, at, @fills) }
  }

  claim every other in old @fills { other == ender or has_ignoring_mark(@fills, other) }
  claim if succeeds {
    every kept in @fills {
      kept.odometer != ender.odometer and has_ignoring_mark(old @fills, kept)
    }
  }

  claim @deleted_marks == old @deleted_marks

  proof all_are_in_order(@fills)
  at = @fills.find(ender) else fail Refusal.gone
  _ = @fills.remove(at)
  note_deletion(edit @ended_gaps, ender)
  if @gap_start is not none { @fills[0].follows_gap = true }
}

// `before` is what `marks_with` gave before the ender was deleted or corrected. Only the marks that
// now come out differently are changed, so whatever else has happened to those fills stands.
fn FuelLog.play_again(edit self, ender: Fill, before: Set<Odometer>, keeps_marks: Bool) {
  claim changes_only_gaps(old self, self)

  reopened = @ended_gaps.filter(it => it.is_ended_by(ender))
  @ended_gaps.retain(it => not it.is_ended_by(ender))
  var marks = Map<Odometer, Bool>(), waiting = List<WaitingGap>()
  for ended in reopened {
    played = ended.played(@fills)
    for fill in played.fills.filter(fill => ended.faces(fill)) {
      if fill.follows_gap != before.has(fill.odometer) and (fill.follows_gap or not keeps_marks) {
        marks[fill.odometer] = fill.follows_gap
      }
    }

    if played.ended_gaps.is_empty() { waiting.push(ended.waited) }
    @ended_gaps.extend(played.ended_gaps)
  }

  @set_marks(marks)
  for gap in waiting {
    invariant changes_only_gaps(old self, self)

    self = @with_gap(gap)
  }
}

// The oldest fill keeps its mark while a gap waits before it.
fn FuelLog.set_marks(edit self, marks: Map<Odometer, Bool>) {
  claim changes_only_gaps(old self, self)

  @fills = List.filled_by(@fills.size, i => {
    is_marked = marks.get(@fills[i].odometer) else @fills[i].follows_gap
    Fill { ..@fills[i], follows_gap: is_marked or (i == 0 and @gap_start is not none) }
  })
}

// Gives back any gap that a deletion or a correction has taken from where it's known to be.
fn FuelLog.restore_gaps(edit self) {
  claim only_restores(old self, self) and changes_only_gaps(old self, self)
  claim every stop in @deleted_marks { honors_deleted_mark(self, stop) }

  for stop in copy @deleted_marks { @restore_gap_before(stop) }
}

// As with a waiting gap, the date keeps a mistyped reading from spoiling other months.
fn FuelLog.restore_gap_before(edit self, stop: Stop) {
  claim honors_deleted_mark(self, stop) and only_gains_gaps(old self, self)
  claim if honors_deleted_mark(old self, stop) { self == old self }

  if @fills.is_empty() { return }
  at = @fills.find_where(fill => not runs_past(stop, fill)) else {
    @gap_end = furthest_on(@gap_end, stop)
    return
  }

  if not begins_before(stop.just_before(), @fills[at]) { return }
  @fills[at].follows_gap = true
  if at == 0 { @gap_start = furthest_back(@gap_start, stop.just_before()) }
}

// The driver has said whether a fill is missing between these readings. A no closes each gap that
// isn't plainly before or after those fills, since either of them may be mistyped.
fn FuelLog.note_answer(edit self, from: Int, to: Int, is_missing: Bool) {
  claim identical(self, FuelLog {
    ..old self,
    deleted_marks: @deleted_marks,
    ended_gaps: @ended_gaps,
  })

  claim if is_missing { @deleted_marks == old @deleted_marks }

  for edit ended in @ended_gaps {
    for edit entered in ended.since {
      if from < entered.odometer <= to { entered.is_marked = is_missing }
    }
  }

  if is_missing { return }
  @ended_gaps.retain(it => {
    (near, far) = (it.waited.reading, it.since.first()?.odometer else return false)
    to <= min(near, far) or max(near, far) <= from
  })

  first = @fills.last_where(fill => fill.odometer <= from)
  last = @fills.last_where(fill => fill.odometer <= to) else return
  @deleted_marks = @deleted_marks.filter(stop => {
    runs_past(stop, last) or (first is some(fill) and begins_before(stop.just_before(), fill))
  })
}

// Whatever is typed, corrected or deleted, a deleted fill's gap is remembered until the driver
// takes back a mark or empties the log. Whenever no slip is in its way, its last mile is in a gap.
pub proof fn a_gap_outlasts_slips(log: FuelLog, stop: Stop, original: Fill, typed: Fill) {
  require remembers(log, stop) and not log.fills.is_empty()
  claim if after_adding(log, typed) returns next { remembers(next, stop) }
  claim if after_deleting(log, original) returns next {
    next.fills.is_empty() or remembers(next, stop)
  }

  claim if after_correcting(log, original, typed) returns next {
    remembers(next, stop) or (original.follows_gap and not typed.follows_gap)
  }

  spec agrees = every fill in log.fills {
    if fill.odometer < stop.odometer { fill.date <= stop.date } else { stop.date <= fill.date }
  }

  claim if agrees and first_reading(log.fills) < stop.odometer <= last_reading(log.fills) {
    is_in_gap(log.fills, stop.odometer)
  }

  all_are_in_order(log.fills)
}

spec fn after_correcting(log: FuelLog, original: Fill, corrected: Fill) -> FuelLog {
  var next = log
  next.correct(original, corrected) catch _ { return log }
  next
}

spec fn remembers(log: FuelLog, stop: Stop) -> Bool {
  log.deleted_marks.has(stop) and honors_deleted_mark(log, stop)
}

// The log has a gap between the two fills that this place lies between, or one waits for it.
spec fn honors_deleted_mark(log: FuelLog, stop: Stop) -> Bool {
  every i, fill in log.fills {
    is_next =
      begins_before(stop.just_before(), fill) and (i == 0 or runs_past(stop, log.fills[i - 1]))
    (if is_next { fill.follows_gap })
      and (if is_next and i == 0 { is_no_later(log.gap_start, stop.just_before()) })
      and if i == log.fills.size - 1 and runs_past(stop, fill) { is_no_later(stop, log.gap_end) }
  }
}

// The log has only gained gaps, and is just as it was unless it had lost a deleted fill's.
spec fn only_restores(before: FuelLog, after: FuelLog) -> Bool {
  only_gains_gaps(before, after)
    and (after == before
      or any stop in before.deleted_marks { not honors_deleted_mark(before, stop) })
}

// The places that are remembered once this fill has been deleted.
spec fn marks_without(log: FuelLog, fill: Fill) -> [Stop] {
  is_reported = fill.follows_gap and (log.has_own_mark(fill) or not log.is_gap_ender(fill))
  log.deleted_marks + if is_reported { [fill.stop()] } else { [] }
}

spec fn changes_only_gaps(before: FuelLog, after: FuelLog) -> Bool {
  are_same_receipts(before.fills, after.fills)
    and cost_of(after.fills) == cost_of(before.fills)
    and after.deleted_marks == before.deleted_marks
}

spec fn has_the_others(before: [Fill], at: Int, after: [Fill]) -> Bool {
  after.size == before.size - 1 and every i, fill in after {
    fill == Fill { ..if i < at { before[i] } else { before[i + 1] }, follows_gap: fill.follows_gap }
  }
}

spec fn is_corrected(before: [Fill], original: Fill, corrected: Fill, after: [Fill]) -> Bool {
  after.size == before.size
    and has_ignoring_mark(after, corrected)
    and every other in before { other == original or has_ignoring_mark(after, other) }
}

// These two allow for marks that have come or gone.
spec fn are_same_receipts(before: [Fill], after: [Fill]) -> Bool {
  after.size == before.size and every i, fill in before {
    after[i] == Fill { ..fill, follows_gap: after[i].follows_gap }
  }
}

spec fn has_ignoring_mark(fills: [Fill], receipt: Fill) -> Bool {
  any fill in fills { fill == Fill { ..receipt, follows_gap: fill.follows_gap } }
}
