// One stretch drawn as a road, with its fills along it and its sums underneath.
import icons { Icon }
import locale
import ../words
import ../rules/economy { measure }
import ../rules/fill { Fill }
import ../rules/stretches { Stretch }

pub view Road(stretch: Stretch) {
  live stops = [stretch.start] + stretch.partials + [stretch.end]

  <ol class="road" class.broken={stretch.has_gap()}>
    for i, fill in @stops {
      if i > 0 {
        miles = fill.odometer - @stops[i - 1].odometer
        <li class="leg" style.flex-grow="{miles}">{words.miles(miles)}</li>
      }
      <Stop fill={fill} is_start={i == 0}/>
    }
  </ol>
  <div class="sums">
    if measure([stretch]) is some(total) {
      <p>
        "{words.miles(total.miles)} ÷ {words.gallons(total.gallons)} = "
        <b>{words.mpg(total.mpg())}</b>
      </p>
      <p>
        "{words.dollars(total.cost)} ÷ {words.miles(total.miles)} = "
        <b>"{words.cents(total.cents_per_mile())} a mile"</b>
      </p>
    } else {
      <p>
        "A fill is missing, so there's no mpg. The "
        <b>{words.dollars(stretch.cost())}</b>
        " still counts as spent."
      </p>
    }
  </div>
}

view Stop(fill: Fill, is_start: Bool) {
  <li class="stop" class.partial={not fill.is_full}>
    <span class="sign"><Icon name={icons.fuel}/></span>
    <b>
      if fill.is_full { "Full" } else { "Partial" }
    </b>
    if is_start {
      <small>"Start"</small>
    } else {
      <small>"+{words.gallons(fill.gallons())}"</small>
      if fill.unit == :liters {
        <small>"({locale.number(fill.amount, decimals: 2)} L)"</small>
      }
    }
  </li>
}
