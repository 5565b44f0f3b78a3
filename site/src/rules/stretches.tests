import ./examples { after_gap, full, log_of, partial }

test "there's no stretch until there are two full tanks" {
  expect route_of(log_of([])) == Route {}
  expect route_of(log_of([partial(1), partial(2)])) == Route { opening: [partial(1), partial(2)] }
  expect route_of(log_of([full(1), partial(2)]))
    == Route { opening: [full(1)], carried: [partial(2)] }
}

test "partial fills are carried to the next full tank" {
  route =
    route_of(log_of([partial(1), full(2), partial(3), partial(4), full(5), full(6), partial(7)]))
  expect route.opening == [partial(1), full(2)] and route.carried == [partial(7)]
  expect route.stretches == [
    Stretch { start: full(2), partials: [partial(3), partial(4)], end: full(5) },
    Stretch { start: full(5), partials: [], end: full(6) },
  ]
  expect route.stretch_at(5) == route.stretches[0]
  expect route.stretch_at(2) is none and route.stretch_at(7) is none
}

test "a gap spoils its own stretch, and not the one that follows" {
  route = route_of(log_of([full(1), after_gap(full(2)), full(3), after_gap(partial(4)), full(5)]))
  expect route.stretches.map(stretch => stretch.has_gap()) == [true, false, true]
}
