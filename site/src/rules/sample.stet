// Two invented cars, whose logs end near today. The first has one of everything that the page can
// notice.
import random
import time { Date }
import uuid { Uuid }
import ./fill { Exchange, Fill, Money, Thousandths }
import ./garage { Car, Garage }
import ./log { FuelLog }

const stop_count = 66
const days_per_stop = 10
const pickup_stop_count = 16
const days_per_pickup_stop = 24
const first_poor_stop = 55
const liters_per_gallon = 3.785
const radians_per_day = 0.0172

type Story = ordinary | partial | abroad | forgotten | after_lost_receipt

table story_of(stop: Int) -> Story {
  6 or 17 or 31 or 32 or 44 or 57 or 64 => :partial
  39 or 40                              => :abroad
  35 or 49                              => :forgotten
  36                                    => :after_lost_receipt
  else                                  => :ordinary
}

table note_for(stop: Int) -> Str {
  31   => "Just enough until payday"
  36   => "Lost the last receipt"
  39   => "Montréal"
  40   => "Québec City"
  54   => "New tires"
  else => ""
}

pub fn sample_garage(today: Date) -> Garage {
  var garage = Garage(Car { id: uuid.nil, name: "Hatchback", log: sample_log(today) })
  pickup = Car { id: Uuid { high: 0, low: 1 }, name: "Pickup", log: pickup_log(today) }
  garage.add(pickup) catch _ { panic("there's room for a second car") }
  garage
}

// The pickup is thirstier, is driven less, and has nothing wrong.
fn pickup_log(today: Date) -> FuelLog {
  var log = FuelLog(), dice = random.new(11), odometer = 118_400
  for stop in 0..pickup_stop_count {
    days_ago = (pickup_stop_count - stop) * days_per_pickup_stop - dice.below(9)
    date = today.plus_days(-days_ago) else continue
    miles = 300 + dice.below(70)
    odometer += miles
    amount = Thousandths.units(miles * 1000 / (165 + dice.below(15)) * 10)
    paid = Money.units(amount.units * (320 + dice.below(35)) / 1000)
    log.add(Fill { odometer, date, amount, paid }) catch _ { panic("the stops are in order") }
  }

  log
}

pub fn sample_log(today: Date) -> FuelLog {
  var log = FuelLog(), dice = random.new(7), odometer = 41_200, room = 9.0
  for stop in 0..stop_count {
    story = story_of(stop)
    date = today.plus_days((stop - stop_count) * days_per_stop + dice.below(5)) else continue
    is_short = story == :partial or story_of(stop - 1) == :partial
    miles = dice.below(60) + (if is_short { 170 } else { 290 })
    odometer += miles
    room += F64(miles) / (economy_on(date, stop) + dice.float() * 1.4)
    gallons = if story == :partial { room * 0.7 } else { room }
    room -= gallons
    if story == :forgotten { continue }
    log.add(receipt(stop, date, odometer, gallons)) catch _ { panic("the stops are in order") }
  }

  log
}

// The car does best in July, and a tenth worse since its new tires.
fn economy_on(date: Date, stop: Int) -> F64 {
  seasonal = 30.5 + 2.2 * (F64(date.day_of_year() - 200) * radians_per_day).cos()
  if stop >= first_poor_stop { seasonal * 0.9 } else { seasonal }
}

fn receipt(stop: Int, date: Date, odometer: Int, gallons: F64) -> Fill {
  story = story_of(stop)
  is_abroad = story == :abroad
  amount = if is_abroad { gallons * liters_per_gallon } else { gallons }
  price = if is_abroad { 1.629 } else { 3.35 + 0.22 * (F64(stop) / 5.0).sin() }
  Fill {
    odometer,
    date,
    amount: Thousandths.units((amount * 100.0).to_int_clamped(1, 99_999) * 10),
    unit: if is_abroad { :liters } else { :gallons },
    paid: Money.units((amount * price * 100.0).to_int_clamped(0, 999_999)),
    exchange: if is_abroad { Exchange { currency: :cad, rate: 0.73 } } else { none },
    is_full: story != :partial,
    follows_gap: story == :after_lost_receipt,
    note: note_for(stop),
  }
}
