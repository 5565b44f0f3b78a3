// Spending by month, and how all of it divides among the parts of the route.
import icons { Icon }
import locale
import time { YearMonth }
import widgets/floating
import ../choice
import ../standings
import ../words
import ../rules/fill { Money }
import ../rules/garage { Car }
import ../rules/months { driving_in, together }
import ../rules/spending { by_month, shares_of }

pub view Spending(cars: List<Car>, children: view() = view() {}) {
  var years_back = 0

  live spent = by_month(cars.flat_map(car => car.log.fills))
  live years = years_of(@spent.keys().sorted())
  live at = min(@years_back, @years.size - 1)

  <section class="panel">
    if @years.get(@at) is some(months) {
      <header>
        <hgroup>
          <h2>"Spending"</h2>
          total = words.dollars(months.sum(month => @spent.get(month) else 0))
          <p class="year-total">"{total} in the 12 months to {name_of(months[months.size - 1])}"</p>
        </hgroup>
        <div class="row">
          <button
            class="ghost icon"
            aria-label="Earlier months"
            disabled={@at == @years.size - 1}
            on.click={@years_back = @at + 1}
          >
            <Icon name={icons.chevron_left}/>
          </button>
          <button
            class="ghost icon"
            aria-label="Later months"
            disabled={@at == 0}
            on.click={@years_back = @at - 1}
          >
            <Icon name={icons.chevron_right}/>
          </button>
        </div>
      </header>
      <Months months={months} spent={@spent} cars={cars}/>
    }
    children()
  </section>
}

view Months(months: List<YearMonth>, spent: Map<YearMonth, Money>, cars: List<Car>) {
  // This is the bar whose figures are showing. A tooltip won't do, since a tap doesn't show one.
  var open: Int? = none

  live most = max(spent.values().max() else 0, 0.01)
  live labels =
    months.map(month => spent.get(month).map(paid => locale.money(paid, "USD", decimals: 0)))
  live longest = @labels.filter_map(label => label?.char_count()).max() else 1

  task close_on_input {
    run while @open is not none
    restart on @open

    // Tab may have scrolled to the bar, and that scroll is reported with the next frame.
    _ = await Window.next_frame()
    _ = await Window.wait_for_input(true)
    @open = none
  }

  <ol class="months" style.--label-length="{@longest}">
    for i, month in months key i {
      paid = spent.get(month) else 0
      <li
        tabindex="0"
        class.open={@open == i}
        aria-describedby={if @open == i { "month-figures" } else { none }}
        on.pointermove={if not event.touch { @open = i }}
        on.pointerleave={if not event.touch and @open == i { @open = none }}
        on.focus={@open = i}
        on.pointerup={@open = i}
      >
        <div class="bar" style.height="{paid.units * 100 / @most.units}%">
          if @labels[i] is some(label) { <span>{label}</span> }
        </div>
        <small>{locale.month_name(month.month, short: true)}</small>
      </li>
    }
  </ol>
  if @open is some(i) and months.get(i) is some(month) {
    <floating.Panel
      key={i}
      id="month-card"
      anchor={:element(".months .open")}
      placement={floating.Placement { align: :center, gap: 26 }}
    >
      <MonthFigures month={month} paid={spent.get(month) else 0} cars={cars}/>
    </floating.Panel>
  }
}

view MonthFigures(month: YearMonth, paid: Money, cars: List<Car>) {
  live driving = together(cars.map(car => {
    brief = standings.by_car.get(car.id) else panic("each car has a standing")
    driving_in(month, car.log, brief.questioned)
  }))

  <div id="month-figures" role="tooltip">
    <p><b>"{name_of(month)}: {words.dollars(paid)}"</b></p>
    <p>
      "{words.miles(@driving.miles)} · {words.gallons(@driving.gallons)} · "
      if @driving.measure is some(measure) { {words.mpg(measure.mpg())} } else { "No mpg" }
      if @driving.is_in_question { ", in question" }
    </p>
    if @driving.measure is not none and @driving.left_out > 0 {
      count = if @driving.left_out == 1 { "a car" } else { "{@driving.left_out} cars" }
      <p>"The mpg leaves out {count} that bought fuel."</p>
    }
  </div>
}

pub view Shares() {
  live shares = shares_of(choice.log)

  <h3>"Every receipt, counted once"</h3>
  <dl class="shares">
    <Share title="Up to your first full tank" paid={@shares.opening}/>
    <Share title="Measured stretches" paid={@shares.measured}/>
    <Share title="Stretches with a fill missing" paid={@shares.left_out}/>
    <Share title="Carried to your next full tank" paid={@shares.carried}/>
    <Share title="All time" paid={choice.log.spent()}/>
  </dl>
}

view Share(title: Str, paid: Money) {
  <div><dt>{title}</dt><dd>{words.dollars(paid)}</dd></div>
}

// Covers the months with runs of twelve, the newest first.
fn years_of(months: [YearMonth]) -> List<List<YearMonth>> {
  var years = List<List<YearMonth>>(), end = months.last()
  while end is some(last) and last >= months[0] {
    years.push((last.plus_months(-11) else months[0]).through(last))
    end = last.plus_months(-12)
  }

  years
}

fn name_of(month: YearMonth) -> Text { locale.date(month.first_day(), :month_and_year) }
