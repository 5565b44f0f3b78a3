// Works out which of a log's receipts a file's rows stand for. A row that stands for one is given
// its reading, since that's how merging.stet knows to skip it.
import uuid { Uuid }
import ./car_rows { CarRows }
import ./fill { Fill, Odometer }
import ./log { FuelLog, has_id, has_reading }

pub fn matched_by_id(rows: CarRows, log: FuelLog) -> CarRows {
  claim result.fills == with_own_readings(rows.fills, log)
    and result.waiting.size == rows.waiting.size
  claim every fill in result.fills {
    any row in rows.fills { row.id == fill.id }
  }

  rows.with_readings_of(with_own_readings(rows.fills, log))
}

// Gives each fill whose id the log has the reading that it has there.
pub fn with_own_readings(fills: [Fill], log: FuelLog) -> List<Fill> {
  claim result.size == fills.size
  claim every i, fill in fills {
    if has_id(log.fills, fill.id) {
      any own in log.fills {
        own.id == fill.id and result[i] == Fill { ..fill, odometer: own.odometer }
      }
    } else {
      result[i] == fill
    }
  }

  var readings = Map<Uuid, Odometer>()
  for own in log.fills {
    if own.id is some(id) { readings[id] = own.odometer }
  }

  fills.map(fill => {
    if fill.id is some(id) and readings.get(id) is some(odometer) {
      Fill { ..fill, odometer }
    } else {
      fill
    }
  })
}

// A fill that isn't known by its id may have had its reading corrected too. So if it looks like a
// fill that only the log has, this gives it that one's reading.
pub fn with_corrected_readings(fills: [Fill], log: FuelLog) -> List<Fill> {
  claim result.size == fills.size
  claim every i, fill in fills { result[i] == fill or is_matched(fill, result[i], fills, log) }

  // No receipt is left that the log has under one reading and the file under another.
  claim every fill in result {
    has_reading(log.fills, fill.odometer) or every own in log.fills {
      has_reading(result, own.odometer) or not look_alike(own, fill)
    }
  }

  (known, in_file) = (readings_of(log), Set.of(fills.map(fill => fill.odometer)))
  var unmatched = log.fills.filter(own => not in_file.has(own.odometer)), corrected = List<Fill>()
  for at, fill in fills {
    invariant corrected.size == at
    invariant every i, it in corrected { it == fills[i] or is_matched(fills[i], it, fills, log) }
    invariant every own in unmatched { log.fills.has(own) and not has_reading(fills, own.odometer) }
    invariant every own in log.fills {
      unmatched.has(own) or has_reading(corrected, own.odometer) or has_reading(fills, own.odometer)
    }

    invariant every it in corrected {
      has_reading(log.fills, it.odometer) or every own in unmatched { not look_alike(own, it) }
    }

    if not known.has(fill.odometer)
        and unmatched.find_where(own => look_alike(own, fill)) is some(twin) {
      corrected.push(Fill { ..fill, odometer: unmatched.remove(twin).odometer })
    } else {
      corrected.push(fill)
    }
  }

  corrected
}

pub fn look_alike(a: Fill, b: Fill) -> Bool {
  a.date == b.date and a.amount == b.amount and a.paid == b.paid
}

pub fn readings_of(log: FuelLog) -> Set<Odometer> {
  claim every reading: Odometer { result.has(reading) == has_reading(log.fills, reading) }

  Set.of(log.fills.map(fill => fill.odometer))
}

spec fn is_matched(fill: Fill, corrected: Fill, file: [Fill], log: FuelLog) -> Bool {
  corrected == Fill { ..fill, odometer: corrected.odometer }
    and not has_reading(log.fills, fill.odometer)
    and not has_reading(file, corrected.odometer)
    and any own in log.fills { own.odometer == corrected.odometer and look_alike(own, fill) }
}
