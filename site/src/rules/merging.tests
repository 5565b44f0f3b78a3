import uuid
import ./examples { after_gap, csv_of, day, fills_and_gaps, full, log_of, rows_in }
import ./log { Refusal }
import ./retyping { Toggle, marked, six_receipts, toggle }
import ./stretches { route_of }

test "merging adds each receipt once, in any order, and moves no gap" {
  fills = [
    full(0), full(100), after_gap(full(200)), after_gap(full(300)), full(400), after_gap(full(500)),
  ]
  var log = log_of([fills[3]])
  merge(edit log, fills.reversed())
  merge(edit log, fills)
  expect log.fills == fills
}

test "a merge keeps a correction, and is all or nothing" {
  var log = log_of([full(300, paid: 31)])
  merge(edit log, [full(300)])
  expect merge(edit log, [full(200), full(100, on_day: 5)]) fails Refusal.dated_after(_)
  expect log.fills == [full(300, paid: 31)]
}

test "a file's gap isn't lost because the log has the fill that follows it" {
  var log = log_of([full(600)])
  merge(edit log, [full(0), after_gap(full(600))])
  expect log.fills == [full(0), after_gap(full(600))]
}

test "half of a file's gap isn't lost because the log has a fill inside it" {
  var log = log_of([full(500)])
  merge(edit log, [full(0), after_gap(full(900))])
  expect log.fills == [full(0), after_gap(full(500)), after_gap(full(900))]
}

test "an old backup doesn't reopen a gap that has been closed since" {
  var log = log_of([full(0), full(300), full(600)])
  merge(edit log, [full(0), after_gap(full(600)), full(900)])
  expect log.fills == [full(0), full(300), full(600), full(900)]
}

// A car that always makes 30 mpg has stopped six times, and `stops` has a bit for each one that was
// logged. The driver has reported every fill that he skipped after his first.
fn logged(stops: Int) -> List<Fill> {
  var fills = List<Fill>()
  for stop in 0..6 {
    if ((stops >> stop) & 1) == 0 { continue }
    has_skipped = fills.last() is some(last) and last.odometer < 300 * (stop - 1)
    fills.push(Fill { ..full(300 * stop), follows_gap: has_skipped })
  }

  fills
}

test "however a log and a backup overlap, joining them never flatters the car" {
  for in_log in 0..64 {
    for middle in 0..16 {
      // The backup has the first and the last stop, so it knows of every fill that it lacks.
      in_file = 1 + 2 * middle + 32
      var log = log_of(logged(in_log))
      merge(edit log, logged(in_file))
      expect log.spent() == log_of(logged(in_log | in_file)).spent()
      expect route_of(log).stretches.all(it => it.has_gap() or it.miles() == 300)
    }
  }
}

fn log_after(marks: u8, steps: [Toggle]) -> FuelLog {
  receipts = six_receipts(7)
  var log = log_of(marked(receipts, marks))
  log.set_gap(0, 300, (marks & 1) == 1)
  for step in steps { toggle(edit log, step, receipts) }
  log.with_ids(uuid.nil)
}

test "a backup restores any log in full, with every gap" (marks: u8, steps: List<Toggle>) {
  log = log_after(marks, steps)
  var restored = FuelLog()
  import_into(edit restored, rows_in(csv_of(log), day(99)))
  expect fills_and_gaps(restored) == fills_and_gaps(log)
}

test "a log that has fills can take all of a backup's gaps, and is then asked no more" (
  marks: u8,
  steps: List<Toggle>,
  own_marks: u8,
  own_steps: List<Toggle>,
) {
  file = rows_in(csv_of(log_after(marks, steps)), day(99))
  var log = log_after(own_marks, own_steps)
  import_into(edit log, file)
  (gaps, waiting) = (disputed_gaps(file.fills, log), disputed_waiting_gaps(file, log))
  for gap in gaps { log.set_gap(gap.from, gap.to, true) }
  add_waiting_gaps(edit log, waiting)
  settled = copy log
  import_into(edit log, file)
  expect log == settled
  expect disputed_gaps(file.fills, log).is_empty() and disputed_waiting_gaps(file, log).is_empty()

  // A mark beyond the file's own fills is one that was waiting.
  merge(edit log, six_receipts(7))
  (first, last) = (file.fills[0].odometer, file.fills[file.fills.size - 1].odometer)
  waited = marked(six_receipts(7), marks).filter(it => not (first < it.odometer <= last))
  for fill in waited + file.fills + marked(six_receipts(7), own_marks) {
    expect log.fills[fill.odometer / 300 - 1].follows_gap or not fill.follows_gap
  }
}
