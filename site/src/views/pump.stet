// The form for a new fill, under a display that says what the fill will come to.
import locale
import uuid { Uuid }
import ../calendar
import ../choice
import ../household
import ../logbook
import ../news
import ../standings
import ../words
import ../rules/adding { add_to }
import ../rules/entry { Entry }
import ../rules/fill { Fill }
import ../rules/log { FuelLog }
import ../rules/stretches { Stretch, route_of }
import ./display { Display, Readout, readout_for }
import ./fill_fields { FillFields }

pub view Pump() {
  var entry = Entry { date: calendar.today }
  var offered_date = calendar.today

  // This is the car whose gap the fill closes, since a yes for one says nothing about another's.
  var closes_gap_of: Uuid? = none
  var problem = ""
  var saved_count = 0

  live latest = choice.log.fills.last()
  live hint = @latest.map(fill => "Last: {locale.number(fill.odometer)}") else "Miles"
  live gap = gap_around(@entry.odometer)
  live closes_gap = @closes_gap_of == choice.car_id
  live closed_gap = if @closes_gap { @gap } else { none }

  task follow_today {
    restart on calendar.today

    if @entry.date == @offered_date { @entry.date = calendar.today }
    @offered_date = calendar.today
  }

  task forget_other_cars_problem {
    restart on choice.car_id

    @problem = ""
  }

  fn save() {
    fill = @entry.fill() else return
    logbook.add(fill, closing: @closed_gap) catch reason {
      @problem = words.refusal(reason)
      return
    }

    (@entry, @closes_gap_of, @problem) = (Entry { date: calendar.today }, none, "")
    @saved_count += 1
    announce(fill)
  }

  <section class="pump" aria-label="Log a fill">
    if choice.car is none {
      <Display title="No car" readout={Readout { detail: "Choose a car for this fill." }}/>
    } else if @entry.fill() is some(fill) {
      <Display title="This fill" readout={preview_of(fill, @closed_gap, choice.log)}/>
    } else if @latest is some(fill) {
      <Display title="Last fill" readout={readout_for(fill, standings.chosen.route)}/>
    } else {
      <Display
        title="First fill"
        readout={Readout { detail: "Fill the tank to set your starting point." }}
      />
    }
    <form tabindex="-1" autocomplete="off" on.submit={save()} on.input={@problem = ""}>
      // Fresh fields follow each save, or the browser would mark the emptied ones as mistakes.
      <FillFields key={@saved_count} entry={edit @entry} odometer_hint={@hint}/>
      if @gap is not none {
        <label>
          <input
            type="checkbox"
            checked={@closes_gap}
            on.change={@closes_gap_of = if checked { choice.car_id } else { none }}
          />
          "This is the one fill that was missing"
        </label>
      }
      if not @problem.is_empty() { <p class="alert danger" role="alert">{@problem}</p> }
      <div class="save">
        if household.has_several_cars and choice.car is some(car) {
          <span id="pump-car">"For " <b>{car.name}</b></span>
        }
        <button class="primary">
          if household.is_sample { "Add to the sample" } else { "Save fill" }
        </button>
      </div>
    </form>
  </section>
}

fn gap_around(odometer: Int?) -> Stretch? {
  stretch = try standings.chosen.route.stretch_at(try odometer)
  if stretch.has_gap() { stretch } else { none }
}

fn preview_of(fill: Fill, closing: Stretch?, take log: FuelLog) -> Readout {
  add_to(edit log, fill, closing) catch _ {
    return Readout { detail: "Check the odometer and the date." }
  }

  readout_for(fill, route_of(log))
}

fn announce(fill: Fill) {
  if not news.is_all_saved() { return }
  done = if household.is_sample { "Added to the sample." } else { "Saved." }
  news.announce("{done} {readout_for(fill, standings.chosen.route).sentence()}")

  // On a phone, the question would be out of sight below the form.
  if standings.chosen.doubts.last()?.stretch.end.odometer == fill.odometer {
    Window.scroll_into_view("question")
  }
}
