// Adds one car's rows to its log, and finds the gaps that the driver has to be asked about.
import ./car_rows { CarRows, in_order }
import ./fill { Fill, Odometer }
import ./log {
  FuelLog, WaitingGap, all_are_in_order, cost_of, end_with, first_reading, has_all_keeping_marks,
  has_id, has_reading, has_room_for, is_in_gap, last_reading, marked_if, only_gains_gaps, runs_past,
  start_with, would_follow_gap, agree,
}
import ./matching { matched_by_id, readings_of, with_own_readings }

part specs/merging, proofs/merging

// A waiting gap comes in with its fill. But if the log already had that, the driver may have closed
// the gap since, so that's left to `disputed_waiting_gaps`.
pub fn import_into(edit log: FuelLog, file: CarRows) {
  spec added = with_own_readings(file.fills, old log)
    .filter(fill => not has_reading(old log.fills, fill.odometer))
  claim succeeds == all_fit(added, old log.fills)
  claim if fails { identical(log, old log) }
  claim if succeeds {
    cost_of(log.fills) == cost_of(old log.fills) + cost_of(added)
  }

  claim if succeeds {
    has_all_keeping_marks(log.fills, old log.fills) and has_all_keeping_marks(log.fills, added)
  }

  // An empty log gets every waiting gap.
  claim if succeeds and old log.fills.is_empty() {
    every gap in file.waiting { log.covers(gap) }
  }

  // However a receipt has been corrected, it's never added again.
  claim every fill in log.fills {
    has_reading(old log.fills, fill.odometer) or not has_id(old log.fills, fill.id)
  }

  claim every fill in log.fills {
    fill.id is none or has_id(old log.fills, fill.id) or has_id(file.fills, fill.id)
  }

  (matched, known) = (matched_by_id(file, log), readings_of(log))
  prove every fill in added { not has_id(log.fills, fill.id) }
  prove every fill in added {
    any row in file.fills { row.id == fill.id }
  }

  merge(edit log, matched.fills)
  spec merged = log
  gaps = matched.waiting.filter(gap => not known.has(gap.reading))
  add_waiting_gaps(edit log, gaps)
  proof gaps_change_no_receipt(old log.fills, added, merged, log)
  proof ids_come_from_either(old log, added, log)
}

// Adds the fills whose readings the log doesn't have. Where it has one, its own version stands,
// though the file may report a gap before it.
pub fn merge(edit log: FuelLog, fills: [Fill]) {
  spec before = old log.fills
  spec added = fills.filter(fill => not has_reading(before, fill.odometer))
  spec file = in_order(fills)
  claim succeeds == all_fit(added, before)
  claim if fails { identical(log, old log) }

  // Each new receipt is counted once, and the old ones are kept.
  claim if succeeds { log.fills.size == before.size + added.size }
  claim if succeeds { cost_of(log.fills) == cost_of(before) + cost_of(added) }
  claim if succeeds {
    every fill in before {
      log.fills.has(marked_if(fill, brings_gap(file, before, fill.odometer)))
    }
  }

  claim if succeeds {
    every fill in added {
      has_gap = inherits_gap(old log, added, fill) or brings_gap(file, before, fill.odometer)
      log.fills.has(marked_if(fill, has_gap))
    }
  }

  claim if succeeds { still_waits(old log, added, log) }
  claim has_no_other_ids(before, added, log.fills)

  // So a second import finds nothing new, and changes nothing.
  claim if succeeds {
    every fill in fills { has_reading(log.fills, fill.odometer) }
  }

  claim if added.is_empty() { log.fills == before }

  known = readings_of(log)
  fresh = fills.filter(fill => not known.has(fill.odometer))
  prove fresh == added
  var merged = copy log
  outward = outward_from(log.fills.first()?.odometer else 0, fresh)
  add_all(edit merged, outward)
  spec unmarked = merged.fills
  proof order_changes_no_gap(log, outward, added, unmarked)
  mark_gaps(edit merged, in_order(fills), log)
  proof marking_keeps_fills(log, file, added, unmarked, merged.fills)
  prove every fill in fills { has_reading(unmarked, fill.odometer) }

  log = merged
}

// Working outward from the log's first fill, none can land in a gap of the file's own and spread
// it.
fn outward_from(first: Odometer, fills: [Fill]) -> List<Fill> {
  claim is_permutation(result, fills) and is_outward(first, result)

  sorted = in_order(fills)
  older = sorted.partition_point(fill => fill.odometer < first)
  sorted[..older].reversed() + sorted[older..]
}

fn add_all(edit log: FuelLog, fills: [Fill]) {
  proved require is_outward(first_reading(log.fills), fills)
  spec before = old log.fills
  claim succeeds == all_fit(fills, before)
  claim if succeeds { has_gained(old log, fills, fills.size, log.fills) }
  claim if succeeds { has_only(old log, fills, fills.size, log.fills) }
  claim if succeeds { still_waits(old log, fills, log) }
  claim if succeeds { cost_of(log.fills) == cost_of(before) + cost_of(fills) }
  claim if fills.is_empty() { log.fills == before }

  for at, fill in fills {
    // The log has its old fills and those added so far, which have opened no gap for the rest.
    invariant all_fit(fills[..at], before)
      and has_gained(old log, fills, at, log.fills)
      and has_only(old log, fills, at, log.fills)
      and has_same_gaps_ahead(before, fills[..at], log.fills)

    // A waiting gap lasts until a fill reaches its far side.
    invariant still_waits(old log, fills[..at], log)

    spec previous = log
    proof fits_next(old log, fills, at, log.fills)
    log.add(fill)
    proof lands_in_no_new_gap(old log, fills, at, previous)
    proof takes_waiting_gap(old log, fills, at, previous, log)
    proof gains_next(old log, fills, at, previous.fills, log.fills)
    proof keeps_gaps_ahead(old log, fills, at, previous, log.fills)
  }
}

// A gap in the file covers every fill between its two ends. But if the log already had both ends,
// the driver may have closed it since, so that's left to `disputed_gaps`.
fn mark_gaps(edit log: FuelLog, file: [Fill], original: FuelLog) {
  spec before = old log.fills
  claim cost_of(log.fills) == cost_of(before)
  claim log.gap_end == old log.gap_end and log.gap_start == old log.gap_start
  claim are_marked(before, log.fills, file, original)

  known = readings_of(original)
  for i in 1..file.size {
    invariant are_marked(before, log.fills, file[..min(i, file.size)], original)

    (from, to) = (file[i - 1].odometer, file[i].odometer)
    if file[i].follows_gap and not (known.has(from) and known.has(to)) {
      log.set_gap(from, to, true)
    }
  }
}

pub fn add_waiting_gaps(edit log: FuelLog, gaps: [WaitingGap]) {
  claim only_gains_gaps(old log, log) and cost_of(log.fills) == cost_of(old log.fills)
  claim every gap in gaps { log.covers(gap) }

  for gap in gaps { log = log.with_gap(gap) }
}

// A fill is missing somewhere between these two readings.
pub data Gap { from: Int, to: Odometer }

// The gaps that the file reports, and that the log doesn't have even after a merge. The driver may
// have closed them since he saved the file, or the file may be the newer of the two.
pub fn disputed_gaps(fills: [Fill], log: FuelLog) -> List<Gap> {
  claim every i in 0..log.fills.size {
    if is_disputed(log.fills[i], fills) {
      any gap in result { gap.to == log.fills[i].odometer }
    }
  }

  claim every gap in result {
    any own in log.fills { own.odometer == gap.to and is_disputed(own, fills) }
  }

  claim every gap in result {
    gap.from < gap.to and every fill in fills { not (gap.from < fill.odometer < gap.to) }
  }

  reported = fills.filter(fill => fill.follows_gap).map(fill => fill.odometer)
  var gaps = List<Gap>()
  for own in log.fills {
    to = own.odometer
    if own.follows_gap or not reported.has(to) { continue }
    earlier = fills.map(fill => Int(fill.odometer)).filter(reading => reading < to)
    gaps.push(Gap { from: earlier.max() else (to - 1), to })
  }

  gaps
}

pub fn disputed_waiting_gaps(file: CarRows, log: FuelLog) -> List<WaitingGap> {
  claim result == file.waiting.filter(gap => not log.covers(gap))

  file.waiting.filter(gap => log.with_gap(gap) != log)
}
