// The pump's display, which says what a fill comes to.
import ../words
import ../rules/economy { measure }
import ../rules/fill { Fill, Mpg }
import ../rules/stretches { Route }

pub data Readout { mpg: Mpg? = none, detail: Text }

pub view Display(title: Str, readout: Readout) {
  <div class="display">
    <h2>{title}</h2>
    <p class="digits">"{readout.mpg.map(words.tenths) else "--.-"} " <small>"mpg"</small></p>
    <p class="detail">{readout.detail}</p>
  </div>
}

pub fn Readout.sentence(self) -> Text {
  if @mpg is some(mpg) { "That stretch made {words.mpg(mpg)}." } else { @detail }
}

pub fn readout_for(fill: Fill, route: Route) -> Readout {
  stretch = route.stretch_at(fill.odometer)
    else return Readout { detail: why_unmeasured(fill, route) }
  total = measure([stretch]) else return Readout { detail: "A fill is missing, so there's no mpg." }
  per_mile = "{words.cents(total.cents_per_mile())} a mile"
  Readout {
    mpg: total.mpg(),
    detail: "{words.miles(total.miles)} · {words.gallons(total.gallons)} · {per_mile}",
  }
}

fn why_unmeasured(fill: Fill, route: Route) -> Text {
  if fill.is_full {
    "Measuring starts from this full tank."
  } else if route.carried.any(it => it.odometer == fill.odometer) {
    "{words.gallons(route.carried.sum(it => it.gallons()))} carried to the next full tank."
  } else {
    "Measuring starts at your first full tank."
  }
}
