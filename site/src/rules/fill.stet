// One receipt, kept as it was written at the pump, and what it comes to in gallons and dollars.
import json { Json }
import time { Date }
import uuid { Uuid }

pub type Money = Decimal(2)
pub type Gallons = Decimal(6)
pub type Mpg = Decimal(1)
pub type Thousandths = Decimal(3)
pub type Millionths = Decimal(6)

// These limits are the most that an odometer and a pump can show.
pub type Odometer = Int where 0 <= it <= 9_999_999, "must be from 0 to 9,999,999"
pub type Amount = Thousandths where 0 < it < 1000, "must be above 0 and under 1,000"
pub type Paid = Money where 0 <= it < 100_000, "must be from 0 to 99,999.99"
pub type Rate = Millionths where 0 < it < 100, "must be above 0 and under 100"

pub table Unit | one: Str | many: Str | symbol: Str {
  gallons      | "gallon" | "Gallons" | "gal"
  liters       | "liter"  | "Liters"  | "L"
}

pub table Currency | code: Str | title: Str {
  cad              | "CAD"     | "Canadian dollars"
  mxn              | "MXN"     | "Mexican pesos"
  eur              | "EUR"     | "Euros"
  gbp              | "GBP"     | "British pounds"
}

// `rate` is what one unit of the currency cost in US dollars.
pub data Exchange { currency: Currency, rate: Rate }

pub data Fill {
  key odometer: Odometer,
  date: Date,
  amount: Amount,
  unit: Unit = :gallons,
  // This is the receipt's total. It's in US dollars unless there's an `exchange`.
  paid: Paid,
  exchange: Exchange? = none,
  is_full: Bool = true,
  // The driver has said that a fill is missing, and it may belong just before this one.
  follows_gap: Bool = false,
  // The driver has said that this economy is right for the stretch that ends here. Keeping the
  // figure, and not just a yes, makes his answer lapse if the stretch is changed.
  confirmed_mpg: Mpg? = none,
  note: Text = "",
  // This is how a backup knows the receipt, however it has been corrected. It's none until the
  // logbook takes the fill in.
  id: Uuid? = none,
}

pub Fill is Json

// Where and when a fill was.
pub data Stop { odometer: Odometer, date: Date }

pub Stop is Json

pub fn Fill.stop(self) -> Stop { Stop { odometer: @odometer, date: @date } }

// The latest place where a gap that ends here can have begun. At a reading of 0 there's no mile
// before.
pub fn Stop.just_before(self) -> Stop { Stop { ..self, odometer: max(@odometer - 1, 0) } }

// Gives the fill an id if it has none. One random seed serves any fills whose readings differ.
pub fn Fill.with_id(self, seed: Uuid) -> Fill {
  claim result.id is not none and result == Fill { ..self, id: result.id }
  claim @id is none or result == self

  Fill { ..self, id: @id else Uuid { ..seed, low: seed.low ^ u64(@odometer) } }
}

pub proof fn new_ids_differ(a: Fill, b: Fill, seed: Uuid) {
  require a.id is none and b.id is none and a.odometer != b.odometer
  claim a.with_id(seed).id != b.with_id(seed).id
}

const nanoliters_per_gallon = 3_785_411_784

// The fuel in US gallons.
pub fn Fill.gallons(self) -> Gallons {
  claim result > 0
  claim if @unit == :gallons { result.units == @amount.units * 1000 }

  // A gallon is 231 cubic inches, and an inch is 25.4 mm. Liters go to the nearest millionth.
  spec gallon = 231 * 254 * 254 * 254
  spec error = result.units * gallon - @amount.units * 1_000_000_000_000
  claim if @unit == :liters { -gallon <= 2 * error <= gallon }

  match @unit {
    :gallons => Gallons.units(@amount.units * 1000)
    :liters => Gallons.units(rounded(@amount.units * 1_000_000_000_000, nanoliters_per_gallon))
  }
}

// The cost in US dollars. Each receipt is rounded to a cent once, here, so all totals agree.
pub fn Fill.cost(self) -> Money {
  claim result >= 0
  claim match @exchange {
    none => result == @paid
    some(exchange) =>
      -500_000 <= result.units * 1_000_000 - @paid.units * exchange.rate.units <= 500_000
  }

  exchange = @exchange else return @paid
  Money.units(rounded(@paid.units * exchange.rate.units, 1_000_000))
}

// Divides to the nearest whole number. Neither number may be negative.
pub fn rounded(dividend: Int, divisor: Int) -> Int { (dividend + divisor / 2) / divisor }
