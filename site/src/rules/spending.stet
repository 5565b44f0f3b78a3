// Where the money went. Every receipt is in each of these breakdowns exactly once.
import time { YearMonth }
import ./fill { Fill, Money }
import ./log { FuelLog }
import ./stretches { Stretch, route_of }

// Spending, by the part of the route that it paid for.
pub data Shares { opening: Money, measured: Money, left_out: Money, carried: Money }

pub fn shares_of(log: FuelLog) -> Shares {
  claim result.opening + result.measured + result.left_out + result.carried == log.spent()
  claim if route_of(log) returns parts {
    result.opening == parts.opening.sum(fill => fill.cost())
      and result.measured == cost_of(parts.stretches, false)
      and result.left_out == cost_of(parts.stretches, true)
      and result.carried == parts.carried.sum(fill => fill.cost())
  }

  route = route_of(log)
  var measured = Money(0), left_out = Money(0)
  for at, stretch in route.stretches {
    invariant measured + left_out
      == route.stretches[..at].flat_map(it => it.fills()).sum(fill => fill.cost())
    invariant measured == cost_of(route.stretches[..at], false)
    invariant left_out == cost_of(route.stretches[..at], true)

    if stretch.has_gap() { left_out += stretch.cost() } else { measured += stretch.cost() }
  }

  Shares {
    opening: route.opening.sum(fill => fill.cost()),
    measured,
    left_out,
    carried: route.carried.sum(fill => fill.cost()),
  }
}

spec fn cost_of(stretches: [Stretch], has_gap: Bool) -> Money {
  stretches.filter(it => it.has_gap() == has_gap).sum(it => it.cost())
}

// A month with no receipts has no entry.
pub fn by_month(fills: [Fill]) -> Map<YearMonth, Money> {
  claim result.values().sum(spent => spent) == fills.sum(fill => fill.cost())
  claim every month: YearMonth {
    (result.get(month) else 0)
      == fills.filter(fill => fill.date.year_month() == month).sum(fill => fill.cost())
  }

  var months = Map<YearMonth, Money>()
  for fill in fills {
    months.get_or_insert(fill.date.year_month(), 0) += fill.cost()
  }

  months
}
