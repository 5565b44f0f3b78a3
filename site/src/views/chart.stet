// A line chart with a point for each stretch. It's laid out in percentages, so that it fits any
// width while its text and dots keep their size.
import locale
import ../rules/axes { Scale, Timeline }
import ../rules/economy { Measure }
import ../rules/review { Reviewed }

pub table Quantity | title: Str         | suffix: Str {
  economy          | "Miles per gallon" | ""
  cost             | "Cost per mile"    | "¢"
}

fn Quantity.value(self, measure: Measure) -> F64 {
  match self {
    :economy => F64(measure.mpg())
    :cost => F64(measure.cents_per_mile())
  }
}

pub data Point { key id: Int, reviewed: Reviewed, year_ago: Measure?, start_x: F64, x: F64 }

// `on.point` has the id of the point nearest the mouse, and `on.pick` that of one that's pressed.
pub view Chart(
  quantity: Quantity,
  points: List<Point>,
  timeline: Timeline,
  current: Int,
  on.point: Int?,
  on.pick: Int?,
) {
  live scale = scale_for(points, quantity)
  live heights = points.map(it => it.reviewed.measure.map(now => @scale.y(quantity.value(now))))
  live past_heights = points.map(it => it.year_ago.map(past => @scale.y(quantity.value(past))))

  <div
    class="chart {quantity.name}"
    role="img"
    aria-label="{quantity.title} for each stretch. The same figures are in the receipts."
  >
    <p class="title">{quantity.title}</p>
    // With a keyboard, the buttons under the charts pick a stretch.
    <svg
      role="presentation"
      on.pointermove={if not event.touch { on.point(nearest(points, event)) }}
      on.pointerleave={on.point(none)}
      on.click={on.pick(nearest(points, event))}
    >
      <Grid scale={@scale} timeline={timeline} suffix={quantity.suffix}/>
      for point in points {
        if point.reviewed.verdict == :gap {
          <rect class="gap" x="{point.start_x}%" width="{point.x - point.start_x}%" height="100%"/>
        }
        if point.id == current {
          <line class="cursor" x1="{point.x}%" x2="{point.x}%" y2="100%"/>
        }
      }
      <g class="past"><Line points={points} heights={@past_heights}/></g>
      <g class="now"><Line points={points} heights={@heights}/></g>
      for point in points {
        <Dot point={point} quantity={quantity} scale={@scale} is_current={point.id == current}/>
      }
    </svg>
  </div>
}

view Grid(scale: Scale, timeline: Timeline, suffix: Str) {
  for i, tick in scale.ticks() key i {
    <line class="rule" x2="100%" y1="{scale.y(tick)}%" y2="{scale.y(tick)}%"/>
    <text class="value-tick" x="-10" y="{scale.y(tick)}%" dy="4">
      "{locale.compact(tick)}{suffix}"
    </text>
  }
  for i, day in timeline.ticks() key i {
    <text class="date-tick" x="{timeline.x(day)}%" y="100%" dy="20">
      if timeline.is_in_months() {
        "{locale.date(day, :short_month)} ’{(day.year % 100).zero_pad(2)}"
      } else {
        "{locale.date(day, :month_and_day)}"
      }
    </text>
  }
}

// The line breaks wherever a point has no height.
view Line(points: List<Point>, heights: List<F64?>) {
  for i in 1..points.size {
    if heights[i - 1] is some(from) and heights[i] is some(to) {
      <line
        class.doubtful={points[i - 1..i + 1].any(it => it.reviewed.verdict == :doubtful)}
        x1="{points[i - 1].x}%"
        y1="{from}%"
        x2="{points[i].x}%"
        y2="{to}%"
      />
    }
  }
}

view Dot(point: Point, quantity: Quantity, scale: Scale, is_current: Bool) {
  if point.reviewed.measure is some(measure) {
    figure = quantity.value(measure)
    is_doubtful = point.reviewed.verdict == :doubtful
    <circle
      class.doubtful={is_doubtful}
      cx="{point.x}%"
      cy="{scale.y(figure)}%"
      r={if is_current or is_doubtful { 5.5 } else { 3.0 }}
    />
    if is_current or is_doubtful {
      <text class="reading" x="{point.x}%" y="{scale.y(figure)}%" dy="-11">
        "{locale.number(figure, decimals: 1)}{quantity.suffix}"
        if is_doubtful { "?" }
      </text>
    }
  }
}

// A stretch in question would flatten all the others, so it doesn't set the scale unless it's
// alone.
fn scale_for(points: [Point], quantity: Quantity) -> Scale {
  believed =
    points.filter(it => it.reviewed.verdict != :doubtful).filter_map(it => it.reviewed.measure)
  shown = if believed.is_empty() { points.filter_map(it => it.reviewed.measure) } else { believed }
  Scale.around((shown + points.filter_map(it => it.year_ago)).map(it => quantity.value(it)))
}

fn nearest(points: [Point], event: PointerEvent) -> Int? {
  x = event.x * 100.0 / event.width
  for it in points {
    if it.reviewed.verdict == :gap and it.start_x < x <= it.x { return it.id }
  }

  points.min_by(it => (it.x - x).abs())?.id
}
