import ./garage { from_saved }
import ./examples { after_gap, full, log_of, partial }

fn readings(log: FuelLog) -> List<Int> { log.fills.map(fill => Int(fill.odometer)) }
fn gaps(log: FuelLog) -> List<Bool> { log.fills.map(fill => fill.follows_gap) }

test "a receipt that's found later goes in its place" {
  log = log_of([full(100, on_day: 1), full(700, on_day: 9), full(400, on_day: 5)])
  expect readings(log) == [100, 400, 700] and log.spent() == 90
}

test "a receipt that contradicts another is refused, and names it" {
  (first, second) = (full(100, on_day: 3), full(400, on_day: 9))
  var log = log_of([first, second])
  expect log.add(second) fails Refusal.same_reading(Fill { odometer: 400, .. })
  expect log.add(full(399, on_day: 10)) fails Refusal.dated_after(Fill { odometer: 400, .. })
  expect log.add(full(101, on_day: 2)) fails Refusal.dated_before(Fill { odometer: 100, .. })
  expect log.fills == [first, second]
}

test "a gap outlasts a fill that's added in it, and one that's deleted after it" {
  var log = log_of([full(100), after_gap(full(700)), full(1000), full(1300)])
  log.add(full(400))
  expect gaps(log) == [false, true, true, false, false]
  log.delete(after_gap(full(700)))
  expect readings(log) == [100, 400, 1000, 1300] and gaps(log) == [false, true, true, false]
}

test "a correction in place doesn't spread a gap, and can clear one" {
  var log = log_of([full(100), after_gap(full(700)), full(1000)])
  log.correct(full(100), full(110))
  log.correct(after_gap(full(700)), after_gap(full(710, paid: 31)))
  expect gaps(log) == [false, true, false] and log.spent() == 91
  log.correct(after_gap(full(710, paid: 31)), full(710))
  expect gaps(log) == [false, false, false]
}

test "a correction can move a fill, but not onto another" {
  var log = log_of([full(100), full(400), full(700)])
  expect log.correct(full(100), full(700)) fails Refusal.same_reading(_)
  log.correct(full(100), full(1000))
  expect readings(log) == [400, 700, 1000]
  expect log.correct(full(100), full(90)) fails Refusal.gone
}

test "a gap is marked between its two readings only" {
  var log = log_of([full(100), partial(300), full(700), full(1000)])
  log.set_gap(100, 700, true)
  expect gaps(log) == [false, true, true, false]
}

test "a saved log with a receipt in it twice isn't read" {
  saved = json.encode(log_of([full(100), full(400)]))
  expect from_saved(saved) is not none
  expect from_saved(saved.replace("400", "100")) is none
}

test "a gap before the first fill doesn't spread through older receipts" {
  expect gaps(log_of([after_gap(full(900)), full(300), full(0)])) == [false, false, true]
}

test "a fill that's moved keeps its own gap, and leaves one where it was" {
  var log = log_of([full(100), after_gap(full(400)), full(700), full(1000), full(1300)])
  log.correct(after_gap(full(400)), after_gap(full(1100)))
  expect log.fills
    == [full(100), after_gap(full(700)), full(1000), after_gap(full(1100)), full(1300)]
}

test "a fill that's moved into a gap doesn't close half of it" {
  var log = log_of([full(100), after_gap(full(700)), full(1000)])
  log.correct(full(1000), full(400))
  expect log.fills == [full(100), after_gap(full(400)), after_gap(full(700))]
}

test "a found receipt closes its own stretch's gap, and not the one on either side" {
  var log = log_of([full(0), full(600), partial(700), full(1200), full(1800)])
  log.set_gap(0, 1800, true)
  log.add_missing(full(900), 600, 1200)
  expect readings(log) == [0, 600, 700, 900, 1200, 1800]
  expect gaps(log) == [false, true, false, false, false, true]
}

test "a log that was saved without `ends_in_gap` is still read" {
  saved = `{"fills":` + json.encode(log_of([full(100)]).fills) + "}"
  expect from_saved(saved)?.cars[0].log == log_of([full(100)])
}

test "an old log whose gap has no fill to wait beside isn't read" {
  expect from_saved(`{"fills":[],"ends_in_gap":false}`) is not none
  expect from_saved(`{"fills":[],"ends_in_gap":true}`) is none
}

test "a waiting gap spoils each newest fill, up to the first that reaches its reading or a later day" {
  (next, goes_on) =
    each((full(899, on_day: 5), true), (full(900, on_day: 4), false), (full(899, on_day: 6), false))
  var log = log_of([full(0), after_gap(full(900, on_day: 5))])
  log.delete(after_gap(full(900, on_day: 5)))
  log.add(next)
  log.add(full(1200, on_day: 9))
  log.add(full(1500, on_day: 9))
  expect gaps(log) == [false, true, goes_on, false]
}

test "a waiting gap spoils each oldest fill, back to the first that reaches its reading or an earlier day" {
  (next, goes_on) =
    each((full(601, on_day: 5), true), (full(600, on_day: 6), false), (full(601, on_day: 4), false))
  var log = log_of([full(600, on_day: 5), after_gap(full(1500, on_day: 9))])
  log.delete(full(600, on_day: 5))
  log.add(next)
  log.add(full(300))
  log.add(full(0))
  expect gaps(log) == [false, false, goes_on, true]
}

test "several waiting gaps reach to the furthest reading and the furthest date" {
  fills = [full(0, on_day: 4), after_gap(full(500, on_day: 5)), after_gap(full(9000, on_day: 6))]
  var log = log_of(fills)
  log.delete(fills[0])
  log.delete(fills[2])
  log.add(full(200, on_day: 4))
  log.add(full(800, on_day: 6))

  // Correcting these in place takes their dates beyond the gaps', and not their readings.
  for (reading, from, to) in [(200, 4, 1), (800, 6, 9)] {
    corrected = after_gap(full(reading, on_day: to))
    log.correct(after_gap(full(reading, on_day: from)), corrected)
    log.delete(corrected)
  }

  expect log.gap_start == full(0, on_day: 1).stop() and log.gap_end == full(9000, on_day: 9).stop()
}

test "moving a fill away from either end leaves its gap waiting, and moving it back takes it" {
  var log = log_of([full(0), after_gap(full(600)), full(900), after_gap(full(1500))])
  log.correct(full(0), full(700))
  log.correct(after_gap(full(1500)), full(800))
  expect log.gap_start == full(0).stop() and log.gap_end == full(1500).stop()
  log.correct(full(700), full(300))
  log.correct(full(800), full(1500))
  expect gaps(log) == [true, true, false, true] and log.gap_end is none
}

test "taking back the oldest fill's mark closes the gap that waited before it" {
  var log = log_of([full(0), after_gap(full(600))])
  log.delete(full(0))
  log.correct(after_gap(full(600)), full(600))
  expect log == log_of([full(600)])
}
