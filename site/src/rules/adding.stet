// Adds a fill from a form, where the driver may have said that it's the one a stretch was missing.
import ./fill { Fill }
import ./log { FuelLog, Refusal }
import ./stretches { Stretch, route_of }

// `closing` is that stretch.
pub fn add_to(edit log: FuelLog, fill: Fill, closing: read Stretch?) fails Refusal {
  // A gap is closed only in a stretch that's still just as the driver saw it.
  claim if succeeds and closing is some(seen) and route_of(old log) returns parts {
    parts.stretches.has(seen)
  }

  claim if fails { identical(log, old log) }

  stretch = closing else return log.add(fill)
  if not route_of(log).stretches.has(stretch) { fail Refusal.stretch_changed }
  log.add_missing(fill, stretch.start.odometer, stretch.end.odometer)
}
