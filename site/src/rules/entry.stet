// A form that may be half filled in, and the fill that it stands for.
import time { Date }
import uuid { Uuid }
import ./fill {
  Amount, Currency, Exchange, Fill, Money, Mpg, Odometer, Paid, Rate, Thousandths, Unit, rounded,
}
import ./log { FuelLog }

pub type UnitPrice = Thousandths where 0 <= it < 1000, "must be from 0 to 999.999"

// The price that the driver typed. The other one is worked out from it.
pub type Typed = unit_price | total

// What the form held when the driver went from one currency to another.
pub type Terms { amount: Amount?, unit: Unit, rate: Rate? }

pub data Entry {
  date: Date?,
  odometer: Odometer? = none,
  amount: Amount? = none,
  unit: Unit = :gallons,
  unit_price: UnitPrice? = none,
  paid: Paid? = none,
  typed: Typed = :unit_price,
  currency: Currency? = none,
  rate: Rate? = none,
  is_full: Bool = true,
  follows_gap: Bool = false,
  confirmed_mpg: Mpg? = none,
  note: Text = "",
  id: Uuid? = none,
  set_aside: Map<Currency?, Terms> = Map(),
}

pub fn Entry.from(fill: Fill) -> Entry {
  // Opening a fill and saving it changes nothing, and so loses no gap.
  claim result.fill() == fill

  var entry = Entry {
    date: fill.date,
    odometer: fill.odometer,
    amount: fill.amount,
    unit: fill.unit,
    paid: fill.paid,
    currency: fill.exchange?.currency,
    rate: fill.exchange?.rate,
    is_full: fill.is_full,
    follows_gap: fill.follows_gap,
    confirmed_mpg: fill.confirmed_mpg,
    note: fill.note,
    id: fill.id,
  }

  entry.price_by(:total)
  entry
}

// This is none while anything that a receipt needs is blank.
pub fn Entry.fill(self) -> Fill? {
  var exchange: Exchange? = none
  if @currency is some(currency) { exchange = Exchange { currency, rate: try @rate } }

  Fill {
    odometer: try @odometer,
    date: try @date,
    amount: try @amount,
    unit: @unit,
    paid: try @paid,
    exchange,
    is_full: @is_full,
    follows_gap: @follows_gap,
    confirmed_mpg: @confirmed_mpg,
    note: @note,
    id: @id,
  }
}

// Keeps the price that was typed, and works out the other, as a pump does.
pub fn Entry.price_by(edit self, typed: Typed) {
  @typed = typed
  match typed {
    :unit_price => @paid = @total_at_unit_price()
    :total => @unit_price = @unit_price_of_total()
  }
}

fn Entry.total_at_unit_price(self) -> Paid? {
  // It's the amount times the price, to the nearest cent.
  claim if result is some(total) {
    @amount is some(amount)
      and @unit_price is some(price)
      and -5000 < total.units * 10_000 - amount.units * price.units <= 5000
  }

  Paid.of(Money.units(rounded((try @amount).units * (try @unit_price).units, 10_000)))
}

fn Entry.unit_price_of_total(self) -> UnitPrice? {
  // It's the total over the amount, to the nearest tenth of a cent.
  claim if result is some(price) {
    @amount is some(amount)
      and @paid is some(total)
      and -amount.units <= 2 * (amount.units * price.units - total.units * 10_000) <= amount.units
  }

  UnitPrice.of(Thousandths.units(rounded((try @paid).units * 10_000, (try @amount).units)))
}

// A currency that he comes back to has the rate that it had, and the unit too unless he has changed
// the amount.
pub fn Entry.choose_currency(edit self, currency: Currency?, log: FuelLog) {
  claim @currency == currency

  @set_aside[@currency] = Terms { amount: @amount, unit: @unit, rate: @rate }
  @currency = currency
  @suit_currency(log)
  terms = @set_aside.get(currency) else return
  @rate = terms.rate
  if terms.amount == @amount { @unit = terms.unit }
}

pub proof fn a_slip_changes_nothing(entry: Entry, slip: Currency?, log: FuelLog) {
  claim after_slip(entry, slip, log).fill() == entry.fill()
}

spec fn after_slip(entry: Entry, slip: Currency?, log: FuelLog) -> Entry {
  var changed = entry
  changed.choose_currency(slip, log)
  changed.choose_currency(entry.currency, log)
  changed
}

// Offers the rate that the chosen currency had last. Foreign money always buys liters. Dollars may
// have too, on a card, so an amount that's already typed keeps its unit.
fn Entry.suit_currency(edit self, log: FuelLog) {
  @rate = log.fills.last_where(fill => fill.exchange?.currency == @currency)?.exchange?.rate
  if @currency is not none { @unit = :liters } else if @amount is none { @unit = :gallons }
}
