// Receipts that are deleted and come back, rightly or with slips in their readings and dates.
import ./examples { after_gap, full, log_of }
import ./fill { Fill, Money }
import ./log { FuelLog, Side }
import ./merging { merge }
import ./stretches { route_of }

// A few readings and days, so that slips often land on, between and beyond the real receipts.
type Reading = Int where 0 <= it < 16
type Day = Int where 0 <= it < 8
pub type Position = Int where 0 <= it < 6

test "a fill that's deleted and comes back, by hand or from a file, still follows its gap" (
  marks: u8,
) {
  fills = List.filled_by(5, i => Fill { ..full(300 * i), follows_gap: ((marks >> i) & 1) == 1 })
  (at, is_imported) = (each(1..5), each(false, true))
  var log = log_of(fills)
  log.delete(fills[at])
  if is_imported { merge(edit log, [full(300 * at)]) } else { log.add(full(300 * at)) }
  for i, fill in fills { expect log.fills[i].follows_gap or not fill.follows_gap }

  log.add(full(1500))
  expect log.fills.last() == full(1500)
}

// If the log has that receipt, it's deleted. If not, it comes back without its mark.
pub type Toggle = by_hand(Position) | by_sheet(Position)

pub fn six_receipts(days_apart: Int) -> List<Fill> {
  List.filled_by(6, i => full(300 * (i + 1), on_day: days_apart * i))
}

pub fn marked(receipts: [Fill], marks: u8) -> List<Fill> {
  List.filled_by(6, i => Fill { ..receipts[i], follows_gap: i > 0 and ((marks >> i) & 1) == 1 })
}

pub fn toggle(edit log: FuelLog, step: Toggle, receipts: [Fill]) {
  receipt = match step {
    :by_hand(at) | :by_sheet(at) => receipts[at]
  }

  if log.fills.first_where(it => it.odometer == receipt.odometer) is some(own) {
    if log.fills.size > 1 { log.delete(own) }
  } else if step is :by_hand(_) {
    log.add(receipt)
  } else {
    merge(edit log, [receipt])
  }
}

test "in whatever order receipts are deleted and come back, no known gap gets an mpg" (
  marks: u8,
  steps: List<Toggle>,
) {
  days_apart = each(0, 7)
  receipts = six_receipts(days_apart)
  fills = marked(receipts, marks)
  var log = log_of(fills)
  for step in steps {
    toggle(edit log, step, receipts)
    route = route_of(log)
    expect fills.all(it => not it.follows_gap or route.stretch_at(it.odometer)?.has_gap() != false)
  }

  // Once they're all back, no gap is left over to spoil a stretch beyond them.
  merge(edit log, receipts + [full(0), full(2100, on_day: days_apart * 6)])
  for i, fill in fills { expect log.fills[i + 1].follows_gap or not fill.follows_gap }
  expect not log.fills[1].follows_gap and not log.fills[7].follows_gap
}

// What was paid tells the receipts apart, however they've been typed.
fn fill_at(reading: Reading, on_day: Day, number: Int) -> Fill {
  Fill { ..full(100 * reading, on_day: on_day), paid: Money.units(number) }
}

fn find(log: FuelLog, receipt: Fill) -> Fill? {
  log.fills.first_where(it => it.paid == receipt.paid)
}

// Types the receipt, or corrects it if the log has it. The form keeps the mark that it opened with.
// Returns false if that's refused.
fn type_in(edit log: FuelLog, typed: Fill) -> Bool {
  {
    match find(log, typed) {
      some(own) => log.correct(own, Fill { ..typed, follows_gap: own.follows_gap })
      none => log.add(typed)
    }
  } catch _ {
    return false
  }

  true
}

type Step = delete(Position) | retype(Position) | mistype(Position, Typed)

test "once its slips are corrected, no retyping has given a known gap an mpg" (
  marks: u8,
  steps: List<Step>,
) {
  receipts = List.filled_by(6, i => fill_at(2 * i + 3, i + 1, i))
  gap_ends = [0, 1, 2, 3, 4, 5].filter(i => ((marks >> i) & 1) == 1).map(i => receipts[i])
  var log = log_of(receipts.map(it => if gap_ends.has(it) { after_gap(it) } else { it }))
  var deleted = Set<Int>()
  for step in steps {
    match step {
      :delete(at) => if log.fills.size > 1 and find(log, receipts[at]) is some(own) {
        log.delete(own)
        deleted.add(at)
      }
      :retype(at) => _ = type_in(edit log, receipts[at])
      :mistype(at, typed) => if deleted.has(at) { _ = type_in(edit log, typed.fill(:after, at)) }
    }
  }

  // Slips that are in each other's way have to be deleted.
  while receipts.first_where(it => is_mistyped(log, it)) is some(receipt) {
    if not type_in(edit log, receipt) { log.delete(find(log, receipt) else panic("it's there")) }
  }

  for receipt in receipts + [fill_at(0, 0, 6)] {
    expect type_in(edit log, receipt)
    route = route_of(log)
    expect gap_ends.all(it => route.stretch_at(it.odometer)?.has_gap() != false)
  }
}

fn is_mistyped(log: FuelLog, receipt: Fill) -> Bool {
  find(log, receipt) is some(own) and own.stop() != receipt.stop()
}

data Typed { reading: Reading, day: Day, is_marked: Bool }

// At the oldest end, the readings and the days run the other way.
fn Typed.fill(self, side: Side, number: Int) -> Fill {
  fill = match side {
    :after => fill_at(@reading, @day, number)
    :before => fill_at(15 - @reading, 7 - @day, number)
  }

  Fill { ..fill, follows_gap: @is_marked }
}

// Two fills, and a gap that waits from the second to reading 9 on day 4.
fn waiting_at(side: Side) -> FuelLog {
  fills = [(1, 0), (4, 1), (9, 4)].map(((reading, day)) => {
    Typed { reading, day, is_marked: reading == if side == :after { 9 } else { 4 } }.fill(
      side,
      1000 + reading,
    )
  })

  var log = log_of(fills)
  log.delete(fills[2])
  log
}

fn is_waiting(log: FuelLog) -> Bool { log.gap_start is not none or log.gap_end is not none }

test "correcting the fill that ended a gap leaves the gaps as if it had been typed right" (
  slip: Typed,
  right: (Reading, Day),
  since: List<Typed>,
) {
  side = each(Side.all)
  corrected = Typed { ..slip, reading: right.0, day: right.1 }.fill(side, 0)
  var log = waiting_at(side), expected = waiting_at(side)
  if not type_in(edit log, slip.fill(side, 0)) or is_waiting(log) { return }
  if not type_in(edit expected, corrected) { return }
  type_in_both(edit log, edit expected, side, since)
  expect type_in(edit log, corrected)
  expect log == expected
}

test "deleting the fill that ended a gap leaves the gaps as if it had never been typed" (
  slip: (Reading, Day),
  since: List<Typed>,
) {
  side = each(Side.all)
  fill = Typed { reading: slip.0, day: slip.1, is_marked: false }.fill(side, 0)
  var log = waiting_at(side), expected = waiting_at(side)
  if not type_in(edit log, fill) or is_waiting(log) { return }
  type_in_both(edit log, edit expected, side, since)
  log.delete(find(log, fill) else panic("it's there"))
  expect log == expected
}

// Types those that both logs have room for, beyond the fill where the gap waited.
fn type_in_both(edit log: FuelLog, edit other: FuelLog, side: Side, entries: [Typed]) {
  for i, typed in entries {
    var first = copy log, second = copy other
    fill = typed.fill(side, i + 1)
    if typed.reading > 4 and type_in(edit first, fill) and type_in(edit second, fill) {
      (log, other) = (first, second)
    }
  }
}

test "deleting or correcting the fill that ended a gap changes no mark on the log's own side" (
  marks: u8,
  ender: Typed,
  since: List<Typed>,
  right: Typed?,
) {
  side = each(Side.all)
  var log = waiting_at(side)
  for reading in [0, 3] {
    log.add(Typed { reading, day: 0, is_marked: false }.fill(side, 2000 + reading))
  }

  for i, fill in copy log.fills {
    if ((marks >> i) & 1) == 1 { log.set_gap(fill.odometer - 1, fill.odometer, true) }
  }

  own_side = copy log.fills
  if not type_in(edit log, ender.fill(side, 0)) or is_waiting(log) { return }
  for i, typed in since { _ = type_in(edit log, typed.fill(side, i + 1)) }
  entered = find(log, ender.fill(side, 0)) else panic("it's there")
  match right {
    some(typed) => _ = log.correct(entered, typed.fill(side, 0)) catch _ { return }
    none => log.delete(entered)
  }

  expect own_side.all(fill => log.fills.has(fill))
}

type Closing = unticked | nothing_missing | found

test "however the driver closes the gap, correcting or deleting the fill doesn't bring it back" {
  (side, closing, deletes) = (each(Side.all), each(Closing.all), each(false, true))

  // The slip ends the gap by its date, or by its reading.
  (reading, day) = each((7, 7), (14, 2))
  var log = waiting_at(side)
  log.add(Typed { reading, day, is_marked: false }.fill(side, 0))
  at = log.fills.find_where(fill => fill.follows_gap) else panic("the gap has a stretch")
  (start, end) = (copy log.fills[at - 1], copy log.fills[at])
  match closing {
    :unticked => log.correct(end, Fill { ..end, follows_gap: false })
    :nothing_missing => log.set_gap(start.odometer, end.odometer, false)
    :found => log.add_missing(
      Typed { reading: 5, day: 1, is_marked: false }.fill(side, 1),
      start.odometer,
      end.odometer,
    )
  }

  right = Typed { reading: 6, day: 2, is_marked: false }.fill(side, 0)
  if deletes { log.delete(find(log, right) else panic("it's there")) }
  expect type_in(edit log, right)
  expect not is_waiting(log) and log.fills.all(fill => not fill.follows_gap)
}

test "what the driver has said about later stretches stands when a slip is corrected" {
  var log = waiting_at(:after)
  for fill in [full(1500, on_day: 7), full(900, on_day: 4), full(1000, on_day: 5)] { log.add(fill) }
  for fill in [after_gap(full(1600, on_day: 7)), full(1700, on_day: 7), full(1800, on_day: 7)] {
    log.add(fill)
  }

  log.set_gap(1500, 1600, false)
  log.set_gap(1700, 1800, true)
  log.correct(after_gap(full(1500, on_day: 7)), after_gap(full(600, on_day: 2)))
  expect log.fills.filter(it => it.follows_gap).map(it => Int(it.odometer)) == [600, 900, 1800]
}

test "a gap that the driver reported with a deleted fill passes on, and keeps the fills inside it" {
  var log = waiting_at(:after)
  ender = after_gap(full(1500, on_day: 7))
  for fill in [ender, full(900, on_day: 4), full(1000, on_day: 5)] { log.add(fill) }
  log.delete(ender)
  expect log.fills[2..].all(it => it.follows_gap) and log.gap_end == ender.stop()
}
