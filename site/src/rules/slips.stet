// What a log remembers of its gaps, so that a slip in retyping a receipt can't lose one.
part of log

// A gap that waited until a fill reached its limit. That fill may yet turn out to be a slip, so
// this has what it takes to enter the fills again. `since` has those beyond the place where the gap
// waited, in the order that they were entered, and begins with the one that ended it.
data EndedGap { waited: WaitingGap, since: List<Entered> = [] }

// `is_marked` is for a gap that the driver reported, and not one that the fill landed in.
data Entered { odometer: Odometer, is_marked: Bool = false }

fn EndedGap.new(side: Side, beside: Fill, limit: Stop) -> EndedGap {
  EndedGap { waited: WaitingGap { side, reading: beside.odometer, limit } }
}

fn EndedGap.is_ended_by(self, fill: Fill) -> Bool { @since.first()?.odometer == fill.odometer }

fn EndedGap.faces(self, fill: Fill) -> Bool {
  match @waited.side {
    :before => fill.odometer < @waited.reading
    :after => fill.odometer > @waited.reading
  }
}

fn EndedGap.note(edit self, fill: Fill) {
  if @faces(fill) and not @is_ended_by(fill) {
    @since.push(Entered { odometer: fill.odometer, is_marked: fill.follows_gap })
  }
}

// The fill that ended the gap stays listed, until the gap has been played again without it.
fn EndedGap.drop(edit self, reading: Odometer) {
  if @since.find_where(it => it.odometer == reading) is some(at) and at > 0 {
    _ = @since.remove(at)
  }
}

// A fill's reading has been corrected, and it's still in its place.
fn EndedGap.follow(edit self, from: Odometer, to: Odometer) {
  if @waited.reading == from { @waited.reading = to }
  for edit entered in @since {
    if entered.odometer == from { entered.odometer = to }
  }
}

// Enters the fills again, as they are now, in a log where the gap still waits beside one fill.
fn EndedGap.played(self, fills: [Fill]) -> FuelLog {
  by_reading = Map.of(fills, fill => (fill.odometer, fill))
  entries = @since
    .filter_map(it => Fill { ..try by_reading.get(it.odometer), follows_gap: it.is_marked })
    .filter(fill => @faces(fill))
  (reading, limit) = (@waited.reading, @waited.limit)
  var log = match @waited.side {
    :before => {
      newest = entries.max_by(fill => fill.date) else return FuelLog()
      FuelLog { fills: [Fill { ..newest, odometer: reading, follows_gap: true }], gap_start: limit }
    }
    :after => {
      oldest = entries.min_by(fill => fill.date) else return FuelLog()
      FuelLog { fills: [Fill { ..oldest, odometer: reading }], gap_end: limit }
    }
  }

  for fill in entries {
    log.add(fill) catch _ { panic("a log's fills fit each other") }
  }

  log
}

fn FuelLog.has_ended_gap(self, fill: Fill) -> Bool { @ended_gaps.any(it => it.is_ended_by(fill)) }

fn FuelLog.has_own_mark(self, slip: Fill) -> Bool {
  @ended_gaps.any(it => it.is_ended_by(slip) and it.since[0].is_marked)
}

// The readings that follow a gap, when the gaps that this fill ended are played again.
fn FuelLog.marks_with(self, slip: Fill) -> Set<Odometer> {
  played = @ended_gaps.filter(it => it.is_ended_by(slip)).flat_map(it => it.played(@fills).fills)
  Set.of(played.filter(fill => fill.follows_gap).map(fill => fill.odometer))
}

// Deletes a fill that ended a gap. A gap that the driver reported with it passes on as usual.
fn FuelLog.remove_slip(edit self, slip: Fill) {
  (marks, passes_gap) = (@marks_with(slip), @has_own_mark(slip))
  if passes_gap or @fills.size == 1 { @take_out(slip) } else { @retract(slip) }
  @play_again(slip, marks, keeps_marks: passes_gap)
}

// Corrects a fill that ended a gap. If that moves it past another, it leaves no gap where it was,
// and takes along only a mark that the driver gave it.
fn FuelLog.correct_slip(edit self, slip: Fill, corrected: Fill) {
  marks = @marks_with(slip)
  if not @fills.any(it => it != slip and is_passed(it, slip, corrected)) {
    @rewrite(slip, corrected)
    return @play_again(corrected, marks, keeps_marks: true)
  }

  is_marked = corrected.follows_gap and (@has_own_mark(slip) or not slip.follows_gap)
  var next = copy self
  next.retract(slip)
  for edit ended in next.ended_gaps {
    if ended.is_ended_by(slip) {
      ended.since[0] = Entered { odometer: corrected.odometer, is_marked }
    }
  }

  next.add(Fill { ..corrected, follows_gap: is_marked })

  // It was entered before the fills that are now around it, so it didn't land in their gaps.
  if next.ended_gaps.any(it => it.is_ended_by(corrected) and it.faces(corrected)) {
    next.set_marks(Map.of([corrected], fill => (fill.odometer, is_marked)))
  }

  next.play_again(corrected, marks, keeps_marks: false)
  self = next
}

fn is_passed(other: Fill, original: Fill, corrected: Fill) -> Bool {
  (other.odometer < original.odometer) != (other.odometer < corrected.odometer)
}

// Takes a fill out as if it had never been entered.
fn FuelLog.retract(edit self, slip: Fill) {
  require @fills.size > 1 or not @fills.has(slip)

  at = @fills.find(slip) else fail Refusal.gone
  _ = @fills.remove(at)
  for edit ended in @ended_gaps { ended.drop(slip.odometer) }
  if @gap_start is not none { @fills[0].follows_gap = true }
}

// `before` is what `marks_with` gave before the slip was mended. Only the marks that now come out
// differently are changed, so whatever else has happened to those fills stands.
fn FuelLog.play_again(edit self, slip: Fill, before: Set<Odometer>, keeps_marks: Bool) {
  reopened = @ended_gaps.filter(it => it.is_ended_by(slip))
  @ended_gaps.retain(it => not it.is_ended_by(slip))
  var marks = Map<Odometer, Bool>(), waiting = List<WaitingGap>()
  for ended in reopened {
    played = ended.played(@fills)
    for fill in played.fills.filter(fill => ended.faces(fill)) {
      if fill.follows_gap != before.has(fill.odometer) and (fill.follows_gap or not keeps_marks) {
        marks[fill.odometer] = fill.follows_gap
      }
    }

    if played.ended_gaps.is_empty() { waiting.push(ended.waited) }
    @ended_gaps.extend(played.ended_gaps)
  }

  @set_marks(marks)
  for gap in waiting { self = @with_gap(gap) }
}

// The oldest fill keeps its mark while a gap waits before it.
fn FuelLog.set_marks(edit self, marks: Map<Odometer, Bool>) {
  @fills = List.filled_by(@fills.size, i => {
    is_marked = marks.get(@fills[i].odometer) else @fills[i].follows_gap
    Fill { ..@fills[i], follows_gap: is_marked or (i == 0 and @gap_start is not none) }
  })
}

// Gives back any gap that a deletion or a correction has taken from where it's known to be.
fn FuelLog.restore_gaps(edit self) {
  for stop in copy @deleted_marks { @restore_gap_before(stop) }
}

// As with a waiting gap, the date keeps a mistyped reading from spoiling other months.
fn FuelLog.restore_gap_before(edit self, stop: Stop) {
  if @fills.is_empty() { return }
  at = @fills.find_where(fill => not runs_past(stop, fill)) else {
    @gap_end = furthest_on(@gap_end, stop)
    return
  }

  if not begins_before(stop.just_before(), @fills[at]) { return }
  @fills[at].follows_gap = true
  if at == 0 { @gap_start = furthest_back(@gap_start, stop.just_before()) }
}

// The driver has said whether a fill is missing between these readings. A no closes each gap that
// isn't plainly before or after those fills, since either of them may be mistyped.
fn FuelLog.note_answer(edit self, from: Int, to: Int, is_missing: Bool) {
  for edit ended in @ended_gaps {
    for edit entered in ended.since {
      if from < entered.odometer <= to { entered.is_marked = is_missing }
    }
  }

  if is_missing { return }
  @ended_gaps.retain(it => {
    (near, far) = (it.waited.reading, it.since.first()?.odometer else return false)
    to <= min(near, far) or max(near, far) <= from
  })

  first = @fills.last_where(fill => fill.odometer <= from)
  last = @fills.last_where(fill => fill.odometer <= to) else return
  @deleted_marks = @deleted_marks.filter(stop => {
    runs_past(stop, last) or (first is some(fill) and begins_before(stop.just_before(), fill))
  })
}
