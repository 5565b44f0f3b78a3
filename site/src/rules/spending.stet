// Where the money went. Every receipt is in each of these breakdowns exactly once.
import time { YearMonth }
import ./fill { Money }
import ./log { FuelLog }
import ./stretches { route_of }

// Spending, by the part of the route that it paid for.
pub data Shares { opening: Money, measured: Money, left_out: Money, carried: Money }

pub fn shares_of(log: FuelLog) -> Shares {
  claim result.opening + result.measured + result.left_out + result.carried == log.spent()

  route = route_of(log)
  var measured = Money(0), left_out = Money(0)
  for at, stretch in route.stretches {
    invariant measured + left_out
      == route.stretches[..at].flat_map(it => it.fills()).sum(fill => fill.cost())

    if stretch.has_gap() { left_out += stretch.cost() } else { measured += stretch.cost() }
  }

  Shares {
    opening: route.opening.sum(fill => fill.cost()),
    measured,
    left_out,
    carried: route.carried.sum(fill => fill.cost()),
  }
}

// A month with no receipts has no entry.
pub fn by_month(log: FuelLog) -> Map<YearMonth, Money> {
  claim result.values().sum(spent => spent) == log.spent()
  claim every month: YearMonth {
    (result.get(month) else 0)
      == log.fills.filter(fill => fill.date.year_month() == month).sum(fill => fill.cost())
  }

  var months = Map<YearMonth, Money>()
  for fill in log.fills {
    months.get_or_insert(fill.date.year_month(), 0) += fill.cost()
  }

  months
}
