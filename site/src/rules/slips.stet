// What a log remembers of its gaps, so that a slip in retyping a receipt can't lose one.
part of log

// Gives back any gap that a deletion or a correction has taken from where it's known to be.
fn FuelLog.restore_gaps(edit self) {
  for stop in copy @deleted_marks { @restore_gap_before(stop) }
}

// As with a waiting gap, the date keeps a mistyped reading from spoiling other months.
fn FuelLog.restore_gap_before(edit self, stop: Stop) {
  if @fills.is_empty() { return }
  at = @fills.find_where(fill => not runs_past(stop, fill)) else {
    @gap_end = furthest_on(@gap_end, stop)
    return
  }

  if not begins_before(stop.just_before(), @fills[at]) { return }
  @fills[at].follows_gap = true
  if at == 0 { @gap_start = furthest_back(@gap_start, stop.just_before()) }
}

// The driver says that nothing is missing between these readings. That closes each gap that isn't
// plainly before or after those fills, since either of them may be mistyped.
fn FuelLog.forget_gaps(edit self, from: Int, to: Int) {
  first = @fills.last_where(fill => fill.odometer <= from)
  last = @fills.last_where(fill => fill.odometer <= to) else return
  @deleted_marks = @deleted_marks.filter(stop => {
    runs_past(stop, last) or (first is some(fill) and begins_before(stop.just_before(), fill))
  })
}
