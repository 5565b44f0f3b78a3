// What the claims about merging are written in, apart from the code that they check.
part of merging

// None of `added` contradicts another, or a fill of the log's.
spec fn all_fit(added: [Fill], log: [Fill]) -> Bool {
  (every fill in added { has_room_for(log, fill) }) and every later in 0..added.size {
    every earlier in 0..later { agree(added[earlier], added[later]) }
  }
}

// Whether one of `added` lands in a gap of the log's, which none of the others has reached the end
// of.
spec fn inherits_gap(log: FuelLog, added: [Fill], fill: Fill) -> Bool {
  would_follow_gap(log, fill) and every other in added {
    if last_reading(log.fills) < other.odometer < fill.odometer { runs_past(log.gap_end, other) }
  }
}

// A gap at either end of the log waits until one of `added` reaches its far side.
spec fn still_waits(before: FuelLog, added: [Fill], after: FuelLog) -> Bool {
  keeps_end = every fill in added { end_with(before, fill) == before.gap_end }
  keeps_start = every fill in added { start_with(before, fill) == before.gap_start }
  after.gap_end == (if keeps_end { before.gap_end } else { none })
    and after.gap_start == (if keeps_start { before.gap_start } else { none })
}

// Whether the file reports a gap around this mile, at least one of whose ends is new to the log.
spec fn brings_gap(file: [Fill], log: [Fill], mile: Int) -> Bool {
  any i in 1..file.size {
    (from, to) = (file[i - 1].odometer, file[i].odometer)
    file[i].follows_gap
      and from < mile <= to
      and not (has_reading(log, from) and has_reading(log, to))
  }
}

spec fn is_disputed(own: Fill, file: [Fill]) -> Bool {
  not own.follows_gap and any fill in file { fill.odometer == own.odometer and fill.follows_gap }
}
