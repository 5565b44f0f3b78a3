// The form for a new fill, under a display that says what the fill will come to.
import locale
import widgets/toasts
import ../logbook
import ../words
import ../rules/economy { measure }
import ../rules/entry { Entry }
import ../rules/fill { Fill, Mpg }
import ../rules/log { FuelLog }
import ../rules/stretches { route_of }
import ./fill_fields { FillFields }

pub view Pump() {
  var entry = Entry { date: logbook.today }
  var offered_date = logbook.today
  var problem = ""

  live latest = logbook.current.fills.last()
  live hint = @latest.map(fill => "Last: {locale.number(fill.odometer)}") else "Miles"

  task follow_today {
    restart on logbook.today

    if @entry.date == @offered_date { @entry.date = logbook.today }
    @offered_date = logbook.today
  }

  fn save() {
    fill = @entry.fill() else return
    logbook.add(fill) catch reason {
      @problem = words.refusal(reason)
      return
    }

    done = if logbook.is_sample { "Added to the sample." } else { "Saved." }
    toasts.show("{done} {readout_for(fill, logbook.current).sentence()}", kind: :success)
    (@entry, @problem) = (Entry { date: logbook.today }, "")

    // On a phone, the question would be out of sight below the form.
    if logbook.doubts.last()?.stretch.end.odometer == fill.odometer {
      Window.scroll_into_view("question")
    }
  }

  <section class="pump" aria-label="Log a fill">
    <Display pending={@entry.fill()} latest={@latest}/>
    <form autocomplete="off" on.submit={save()} on.input={@problem = ""}>
      <FillFields entry={edit @entry} odometer_hint={@hint}/>
      if not @problem.is_empty() { <p class="alert danger" role="alert">{@problem}</p> }
      <button class="primary">
        if logbook.is_sample { "Add to the sample" } else { "Save fill" }
      </button>
    </form>
  </section>
}

view Display(pending: Fill?, latest: Fill?) {
  live preview = pending.map(fill => preview_of(fill, logbook.current))
  live readout = @preview
    else latest.map(fill => readout_for(fill, logbook.current))
    else Readout { detail: "Fill the tank to set your starting point." }

  <div class="display">
    <h2>
      if pending is not none {
        "This fill"
      } else if latest is not none {
        "Last fill"
      } else {
        "First fill"
      }
    </h2>
    <p class="digits">"{@readout.mpg.map(words.tenths) else "--.-"} " <small>"mpg"</small></p>
    <p class="detail">{@readout.detail}</p>
  </div>
}

data Readout { mpg: Mpg? = none, detail: Text }

fn Readout.sentence(self) -> Text {
  if @mpg is some(mpg) { "That stretch made {words.mpg(mpg)}." } else { @detail }
}

fn preview_of(fill: Fill, take log: FuelLog) -> Readout {
  log.add(fill) catch _ {
    return Readout { detail: "Check the odometer and the date." }
  }

  readout_for(fill, log)
}

fn readout_for(fill: Fill, log: FuelLog) -> Readout {
  route = route_of(log)
  stretch = route.stretch_at(fill.odometer) else return Readout {
    detail: if fill.is_full {
      "Measuring starts from this full tank."
    } else if route.carried.any(it => it.odometer == fill.odometer) {
      "{words.gallons(route.carried.sum(it => it.gallons()))} carried to the next full tank."
    } else {
      "Measuring starts at your first full tank."
    },
  }

  total = measure([stretch]) else return Readout { detail: "A fill is missing, so there's no mpg." }
  Readout {
    mpg: total.mpg(),
    detail: "{words.miles(total.miles)} · {words.gallons(total.gallons)} · {words.cents(total.cents_per_mile())} a mile",
  }
}
