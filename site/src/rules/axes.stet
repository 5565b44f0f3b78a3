// Where things go on a chart. A position is a percentage of its width, or of its height from the
// top.
import time { Date, days_between }

// The upright axis, which begins and ends on round numbers.
pub data Scale { low: F64, step: F64, steps: Int }

pub fn Scale.around(values: [F64]) -> Scale {
  least = values.min() else 0.0
  most = values.max() else 0.0

  // The margin keeps points off the edges, and gives a level line some height.
  margin = max((most - least) * 0.05, 0.5)
  step = round_step((most - least + 2.0 * margin) / 4.0)
  low = (max(least - margin, 0.0) / step).floor() * step
  Scale { low, step, steps: ((most + margin - low) / step).ceil().to_int_clamped(1, 6) }
}

// The least of 1, 2, 5, 10, 20 and so on that's large enough.
fn round_step(rough: F64) -> F64 {
  var power = 1.0
  loop {
    for digit in [1.0, 2.0, 5.0] {
      if digit * power >= rough { return digit * power }
    }

    power *= 10.0
  }
}

pub fn Scale.high(self) -> F64 { @low + @step * F64(@steps) }
pub fn Scale.ticks(self) -> List<F64> { List.filled_by(@steps + 1, i => @low + @step * F64(i)) }

// A value that's off the scale goes on its edge.
pub fn Scale.y(self, value: F64) -> F64 {
  ((@high() - value) * 100.0 / (@high() - @low)).clamp(0.0, 100.0)
}

pub data Timeline { first: Date, last: Date }

const most_date_ticks = 5

fn Timeline.days(self) -> Int { days_between(@first, @last) }

pub fn Timeline.x(self, day: Date) -> F64 {
  if @days() == 0 { 50.0 } else { F64(days_between(@first, day)) * 100.0 / F64(@days()) }
}

pub fn Timeline.is_in_months(self) -> Bool { @days() > 90 }

pub fn Timeline.ticks(self) -> List<Date> {
  days = if @is_in_months() {
    @first.year_month().through(@last.year_month())[1..].map(month => month.first_day())
  } else {
    @first.through(@last)
  }

  stride = days.size.ceil_div(most_date_ticks)
  List.filled_by(days.size.ceil_div(stride), i => days[i * stride])
}
