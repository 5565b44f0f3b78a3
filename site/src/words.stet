// How figures and refusals are written, so that they read the same all over the page.
import locale
import ./rules/economy { Cents }
import ./rules/fill { Fill, Gallons, Money, Mpg }
import ./rules/garage { max_cars }
import ./rules/importing { ImportRefusal }
import ./rules/log { Refusal }
import ./rules/stretches { Stretch }

pub fn dollars(amount: Money) -> Text { locale.money(amount, "USD") }
pub fn miles(distance: Int) -> Text { "{locale.number(distance)} mi" }
pub fn gallons(fuel: Gallons) -> Text { "{locale.number(fuel, decimals: 2)} gal" }
pub fn tenths(economy: Mpg) -> Text { locale.number(economy, decimals: 1) }
pub fn mpg(economy: Mpg) -> Text { "{tenths(economy)} mpg" }
pub fn cents(cost: Cents) -> Text { "{locale.number(cost, decimals: 1)}¢" }

pub fn dates(stretch: Stretch) -> Text {
  (from, to) = (stretch.start.date, stretch.end.date)
  if from == to { return locale.date(to) }
  first = locale.date(from, if from.year == to.year { :month_and_day } else { :medium })
  "{first} to {locale.date(to)}"
}

pub fn refusal(reason: Refusal) -> Text {
  match reason {
    :same_reading(other) => "You already have a fill at {stop(other)}. If you paid twice at one stop, edit that fill to include both."
    :dated_before(other) =>
      "The odometer was only at {stop(other)}, which is later. Check the reading and the date."
    :dated_after(other) =>
      "The odometer was already at {stop(other)}. Check the reading and the date."
    :outside(from, to) => "The missing fill has to be between {miles(from)} and {miles(to)}."
    :gone => "That fill has been changed or deleted in another tab."
    :stretch_changed =>
      "That stretch has changed meanwhile. Look at it again before you add this fill."
    :car_gone => "That car has been removed in another tab."
    :car_changed => "That car has been changed in another tab. Look at it again first."
    :last_car => "That's your only car, so it can't be removed."
    :too_many_cars => "You can keep up to {max_cars} cars."
    :name_taken(name) => "You already have a car named {name}."
  }
}

pub fn import_refusal(reason: ImportRefusal) -> Text {
  match reason {
    :misfit(name, why) => "The rows for {name} don't fit. {refusal(why)}"
    :shares_car(name, other, shared) =>
      "The file's {other} and {name} would both go to your {shared}. Rename that car first."
    :no_room(name) => "There's no room for {name}. {refusal(:too_many_cars)}"
  }
}

pub fn stop(fill: Fill) -> Text { "{miles(fill.odometer)} on {locale.date(fill.date)}" }

pub fn first_few(items: [Text]) -> Text {
  if items.size <= 3 {
    items.join("; ")
  } else {
    "{items[..3].join("; ")}; and {items.size - 3} more"
  }
}
