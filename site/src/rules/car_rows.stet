// What a file has for one car, between reading it and merging it into a log.
import uuid { Uuid }
import ./fill { Fill, Stop }
import ./garage { Name }
import ./log { WaitingGap, has_all_keeping_marks, marked_if }

// Unlike a log's, these fills may be in any order, and may contradict each other.
pub data CarRows { fills: List<Fill>, waiting: List<WaitingGap> = [] }
pub data FileCar { name: Name, backup_id: Uuid? = none, rows: CarRows }

// The same rows, under other readings. A waiting gap stays with its fill.
pub fn CarRows.with_readings_of(self, fills: [Fill]) -> CarRows {
  require fills.size == @fills.size
  claim result.fills == fills and result.waiting.size == @waiting.size
  claim if fills == @fills { result == self }

  waiting = @waiting.map(gap => {
    at = @fills.find_where(fill => fill.odometer == gap.reading)
      else panic("each gap came from a row")
    WaitingGap { ..gap, reading: fills[at].odometer }
  })

  CarRows { fills, waiting }
}

// The same rows, as if some had been deleted from their log. So their gaps pass to the next row,
// or wait beyond the rows that are left.
pub fn CarRows.without(self, is_gone: pure fn(Fill) -> Bool) -> CarRows {
  // Just those rows go, and the others can only gain a gap.
  claim has_all_keeping_marks(result.fills, @fills.filter(fill => not is_gone(fill)))
  claim every kept in result.fills {
    any fill in @fills {
      not is_gone(fill) and kept == marked_if(fill, kept.follows_gap)
    }
  }

  if not @fills.any(is_gone) { return self }
  sorted = in_order(@fills)
  var fills = List<Fill>(), start: Stop? = none, end: Stop? = none
  for at, fill in sorted {
    invariant every row in sorted[..at] {
      is_gone(row) or any kept in fills { kept == marked_if(row, kept.follows_gap) }
    }

    if fill.follows_gap and fills.is_empty() and start is none {
      if at > 0 {
        start = sorted[at - 1].stop()
      } else if is_gone(fill) {
        start = fill.stop().just_before()
      }
    }

    if is_gone(fill) {
      if fill.follows_gap { end = fill.stop() }
    } else {
      fills.push(Fill { ..fill, follows_gap: fill.follows_gap or end is not none })
      end = none
    }
  }

  var waiting = @waiting.filter_map(gap => {
    beside = match gap.side {
      :before => fills.first_where(fill => fill.odometer >= gap.reading)
      :after => fills.last_where(fill => fill.odometer <= gap.reading)
    }

    WaitingGap { ..gap, reading: (try beside).odometer }
  })

  if fills.first() is some(oldest) and start is some(limit) {
    waiting.push(WaitingGap { side: :before, reading: oldest.odometer, limit })
  }

  if fills.last() is some(newest) and end is some(limit) {
    waiting.push(WaitingGap { side: :after, reading: newest.odometer, limit })
  }

  CarRows { fills, waiting }
}

pub fn in_order(fills: [Fill]) -> List<Fill> {
  claim is_permutation(result, fills)
  claim every i in 1..result.size { result[i - 1].odometer <= result[i].odometer }

  fills.sorted_by(fill => fill.odometer)
}
