// Deleting and correcting the fill that ended a waiting gap, which is step 3 in gaps.stet. The gaps
// come out as if it had never been typed, or had been typed right.
part of log

// A gap that waited until a fill reached its limit. That fill may yet turn out to be a slip, so
// this has what it takes to enter the fills again. `since` has those beyond the place where the gap
// waited, in the order that they were entered, and begins with the one that ended it.
data EndedGap { waited: WaitingGap, since: List<Entered> = [] }

// `is_marked` is for a gap that the driver reported, and not one that the fill landed in.
data Entered { odometer: Odometer, is_marked: Bool = false }

fn EndedGap.new(side: Side, beside: Fill, limit: Stop) -> EndedGap {
  EndedGap { waited: WaitingGap { side, reading: beside.odometer, limit } }
}

fn EndedGap.is_ended_by(self, fill: Fill) -> Bool { @since.first()?.odometer == fill.odometer }

fn EndedGap.faces(self, fill: Fill) -> Bool {
  match @waited.side {
    :before => fill.odometer < @waited.reading
    :after => fill.odometer > @waited.reading
  }
}

fn note_entry(edit gaps: List<EndedGap>, fill: Fill) {
  claim are_same_gaps(old gaps, gaps)

  for edit gap in gaps {
    if gap.faces(fill) and not gap.is_ended_by(fill) {
      gap.since.push(Entered { odometer: fill.odometer, is_marked: fill.follows_gap })
    }
  }
}

// The fill that ended a gap stays listed, until the gap has been played again without it.
fn note_deletion(edit gaps: List<EndedGap>, fill: Fill) {
  claim are_same_gaps(old gaps, gaps)

  for edit gap in gaps {
    if not gap.is_ended_by(fill) { gap.since.retain(it => it.odometer != fill.odometer) }
  }
}

// A fill's reading has been corrected, and it's still in its place.
fn note_reading(edit gaps: List<EndedGap>, from: Odometer, to: Odometer) {
  claim has_new_reading(old gaps, from, to, gaps)

  for edit gap in gaps {
    if gap.waited.reading == from { gap.waited.reading = to }
    for edit entered in gap.since {
      if entered.odometer == from { entered.odometer = to }
    }
  }
}

// Enters the fills again, as they are now, in a log where the gap still waits beside one fill.
fn EndedGap.played(self, fills: [Fill]) -> FuelLog {
  by_reading = Map.of(fills, fill => (fill.odometer, fill))
  entries = @since
    .filter_map(it => Fill { ..try by_reading.get(it.odometer), follows_gap: it.is_marked })
    .filter(fill => @faces(fill))
  (reading, limit) = (@waited.reading, @waited.limit)
  var log = match @waited.side {
    :before => {
      newest = entries.max_by(fill => fill.date) else return FuelLog()
      FuelLog { fills: [Fill { ..newest, odometer: reading, follows_gap: true }], gap_start: limit }
    }
    :after => {
      oldest = entries.min_by(fill => fill.date) else return FuelLog()
      FuelLog { fills: [Fill { ..oldest, odometer: reading }], gap_end: limit }
    }
  }

  for fill in entries {
    log.add(fill) catch _ { panic("a log's fills fit each other") }
  }

  log
}

fn FuelLog.is_gap_ender(self, fill: Fill) -> Bool { @ended_gaps.any(it => it.is_ended_by(fill)) }

// Whether the driver reported a gap with this ender, besides the one that it landed in.
fn FuelLog.has_own_mark(self, ender: Fill) -> Bool {
  @ended_gaps.any(it => it.is_ended_by(ender) and it.since[0].is_marked)
}

// The readings that follow a gap, when the gaps that this fill ended are played again.
fn FuelLog.marks_with(self, ender: Fill) -> Set<Odometer> {
  played = @ended_gaps.filter(it => it.is_ended_by(ender)).flat_map(it => it.played(@fills).fills)
  Set.of(played.filter(fill => fill.follows_gap).map(fill => fill.odometer))
}

// Deletes a fill that ended a gap. A gap that the driver reported with it passes on as usual.
fn FuelLog.delete_gap_ender(edit self, ender: Fill) {
  claim succeeds == old @fills.has(ender)
  claim if fails {
    identical(self, old self)
  } else {
    cost_of(@fills) == cost_of(old @fills) - ender.cost()
  }

  claim every at, other in old @fills {
    if other == ender { has_the_others(old @fills, at, @fills) }
  }

  claim if succeeds and @fills.size > 0 {
    every stop in old @deleted_marks { @deleted_marks.has(stop) }
  }

  claim if succeeds and @fills.size > 0 and ender.follows_gap and old @has_own_mark(ender) {
    @deleted_marks.has(ender.stop())
  }

  claim keeps_own_side(old self, ender, @fills)

  (marks, passes_gap) = (@marks_with(ender), @has_own_mark(ender))
  if passes_gap or @fills.size == 1 {
    @delete_passing_gap(ender)
  } else {
    @delete_passing_no_gap(ender)
  }

  spec plain_log = self
  @play_again(ender, marks, keeps_marks: passes_gap)
  proof all_are_in_order(old @fills)
  proof playing_keeps_own_side(old self, ender, ender.odometer, plain_log, @fills)
}

// Corrects a fill that ended a gap.
fn FuelLog.correct_gap_ender(edit self, ender: Fill, corrected: Fill) {
  claim succeeds == can_correct(old @fills, ender, corrected)
  claim if fails {
    identical(self, old self)
  } else {
    cost_of(@fills) == cost_of(old @fills) - ender.cost() + corrected.cost()
  }

  claim if succeeds { is_corrected(old @fills, ender, corrected, @fills) }
  claim if corrected.follows_gap or not ender.follows_gap {
    every stop in old @deleted_marks { @deleted_marks.has(stop) }
  }

  claim keeps_own_side(old self, ender, @fills)

  marks = @marks_with(ender)
  moves = @fills.any(other => {
    other != ender and (other.odometer < ender.odometer) != (other.odometer < corrected.odometer)
  })

  if moves {
    @move_passing_no_gap(ender, corrected)
  } else {
    @correct_passing_gap(ender, corrected)
  }

  spec plain_log = self
  @play_again(corrected, marks, keeps_marks: not moves)
  proof marks_change_no_receipt(old @fills, ender, corrected, plain_log.fills, @fills)
  proof playing_keeps_own_side(old self, ender, corrected.odometer, plain_log, @fills)
}

// Moves an ender past another fill. It leaves no gap where it was, and takes along only a mark of
// the driver's.
fn FuelLog.move_passing_no_gap(edit self, ender: Fill, corrected: Fill) {
  require @fills.size > 1 or not @fills.has(ender)
  claim succeeds == can_correct(old @fills, ender, corrected)
  claim if fails {
    identical(self, old self)
  } else {
    cost_of(@fills) == cost_of(old @fills) - ender.cost() + corrected.cost()
  }

  claim if succeeds { is_corrected(old @fills, ender, corrected, @fills) }
  claim @deleted_marks == old @deleted_marks
  claim is_ready_to_play(old self, ender, self)

  is_marked = corrected.follows_gap and (@has_own_mark(ender) or not ender.follows_gap)
  var next = copy self
  next.delete_passing_no_gap(ender)
  spec gaps = next.ended_gaps
  entered = Entered { odometer: corrected.odometer, is_marked }
  next.ended_gaps = next.ended_gaps.map(gap => {
    if gap.is_ended_by(ender) { EndedGap { ..gap, since: [entered] + gap.since[1..] } } else { gap }
  })

  proof new_ender_keeps_sides(self, ender, gaps, next.ended_gaps)
  spec left = next
  next.add(Fill { ..corrected, follows_gap: is_marked })
  proof adding_keeps_sides(self, ender, left, next)
  spec plain_fills = next.fills
  prove is_corrected(@fills, ender, corrected, plain_fills)

  // It was entered before the fills that are now around it, so it didn't land in their gaps.
  if next.ended_gaps.any(gap => gap.is_ended_by(corrected) and gap.faces(corrected)) {
    next.set_marks(Map.of([entered], it => (it.odometer, it.is_marked)))
    proof marks_change_no_receipt(@fills, ender, corrected, plain_fills, next.fills)
    prove every fill in @fills { fill == ender or fill.odometer != corrected.odometer }
    prove keeps_other_marks(@fills, ender, next.fills)
  }

  self = next
}

// Takes a fill out as if it had never been entered.
fn FuelLog.delete_passing_no_gap(edit self, ender: Fill) {
  require @fills.size > 1 or not @fills.has(ender)
  claim succeeds == old @fills.has(ender)
  claim if fails {
    identical(self, old self)
  } else {
    cost_of(@fills) == cost_of(old @fills) - ender.cost()
  }

  claim every at, other in old @fills {
    if other == ender { has_the_others(old @fills, at, @fills) }
  }

  claim every other in old @fills { other == ender or has_ignoring_mark(@fills, other) }
  claim if succeeds {
    every kept in @fills {
      kept.odometer != ender.odometer and has_ignoring_mark(old @fills, kept)
    }
  }

  claim @deleted_marks == old @deleted_marks
  claim is_ready_to_play(old self, ender, self)

  proof all_are_in_order(@fills)
  at = @fills.find(ender) else fail Refusal.gone
  _ = @fills.remove(at)
  note_deletion(edit @ended_gaps, ender)
  if @gap_start is not none { @fills[0].follows_gap = true }
}

// `before` is what `marks_with` gave before the ender was deleted or corrected. Only the marks that
// now come out differently are changed, so whatever else has happened to those fills stands.
fn FuelLog.play_again(edit self, ender: Fill, before: Set<Odometer>, keeps_marks: Bool) {
  claim changes_only_gaps(old self, self)
  claim keeps_spared_marks(old self, ender.odometer, @fills)

  reopened = @ended_gaps.filter(it => it.is_ended_by(ender))
  @ended_gaps.retain(it => not it.is_ended_by(ender))
  var marks = Map<Odometer, Bool>(), waiting = List<WaitingGap>()
  spec fills = @fills
  for ended in reopened {
    invariant every fill in fills {
      if spares(old @ended_gaps, ender.odometer, fill) { not marks.has(fill.odometer) }
    }

    played = ended.played(@fills)
    for fill in played.fills.filter(fill => ended.faces(fill)) {
      invariant every own in fills {
        if spares(old @ended_gaps, ender.odometer, own) { not marks.has(own.odometer) }
      }

      if fill.follows_gap != before.has(fill.odometer) and (fill.follows_gap or not keeps_marks) {
        marks[fill.odometer] = fill.follows_gap
      }
    }

    if played.ended_gaps.is_empty() { waiting.push(ended.waited) }
    @ended_gaps.extend(played.ended_gaps)
  }

  @set_marks(marks)
  spec marked = @fills
  for gap in waiting {
    invariant changes_only_gaps(old self, self)
    invariant every i, fill in marked {
      if fill.follows_gap { @fills[i].follows_gap }
    }

    self = @with_gap(gap)
  }
}

// The oldest fill keeps its mark while a gap waits before it.
fn FuelLog.set_marks(edit self, marks: Map<Odometer, Bool>) {
  claim changes_only_gaps(old self, self) and @ended_gaps == old @ended_gaps
  claim every i, fill in old @fills {
    if fill.follows_gap and not marks.has(fill.odometer) { @fills[i] == fill }
  }

  @fills = List.filled_by(@fills.size, i => {
    is_marked = marks.get(@fills[i].odometer) else @fills[i].follows_gap
    Fill { ..@fills[i], follows_gap: is_marked or (i == 0 and @gap_start is not none) }
  })
}
