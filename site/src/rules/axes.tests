import ./examples { day }

expect Scale.around([26.1, 33.4]).ticks() == [25.0, 30.0, 35.0]
expect Scale.around([30.0]).ticks() == [29.0, 30.0, 31.0]
expect [35.0, 27.0, 60.0].map(mpg => Scale.around([26.1, 33.4]).y(mpg)) == [0.0, 80.0, 0.0]

test "a scale has room for all of its values" (tenths: List<u32>) {
  values = tenths.map(it => F64(it) / 10.0)
  scale = Scale.around(values)
  expect values.all(value => scale.low <= value < scale.high())
}

test "a timeline has a few ticks, and they're all on it" (start: u8, length: u16) {
  timeline = Timeline { first: day(start), last: day(Int(start) + length) }
  expect 1 <= timeline.ticks().size <= 5
  expect timeline.ticks().all(tick => 0.0 <= timeline.x(tick) <= 100.0)
}
