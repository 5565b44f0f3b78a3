// Spending by month, and how all of it divides among the parts of the route.
import icons { Icon }
import locale
import time { YearMonth }
import ../logbook
import ../words
import ../rules/fill { Fill, Money }
import ../rules/spending { by_month, shares_of }

pub view Spending(fills: List<Fill>, children: view() = view() {}) {
  var years_back = 0

  live spent = by_month(fills)
  live years = years_of(@spent.keys().sorted())
  live at = min(@years_back, @years.size - 1)

  <section class="panel">
    if @years.get(@at) is some(months) {
      <header>
        <hgroup>
          <h2>"Spending"</h2>
          total = words.dollars(months.sum(month => @spent.get(month) else 0))
          <p class="year-total">"{total} in the 12 months to {name_of(months[months.size - 1])}"</p>
        </hgroup>
        <div class="row">
          <button
            class="ghost icon"
            aria-label="Earlier months"
            disabled={@at == @years.size - 1}
            on.click={@years_back = @at + 1}
          >
            <Icon name={icons.chevron_left}/>
          </button>
          <button
            class="ghost icon"
            aria-label="Later months"
            disabled={@at == 0}
            on.click={@years_back = @at - 1}
          >
            <Icon name={icons.chevron_right}/>
          </button>
        </div>
      </header>
      <Months months={months} spent={@spent}/>
    }
    children()
  </section>
}

view Months(months: List<YearMonth>, spent: Map<YearMonth, Money>) {
  live most = max(spent.values().max() else 0, 0.01)

  <ol class="months">
    for i, month in months key i {
      paid = spent.get(month) else 0
      <li tabindex="0" data-tip="{name_of(month)}: {words.dollars(paid)}">
        <div class="bar" style.height="{paid.units * 100 / @most.units}%">
          if spent.has(month) { <span>{locale.money(paid, "USD", decimals: 0)}</span> }
        </div>
        <small>{locale.month_name(month.month, short: true)}</small>
      </li>
    }
  </ol>
}

pub view Shares() {
  live shares = shares_of(logbook.current)

  <h3>"Every receipt, counted once"</h3>
  <dl class="shares">
    <Share title="Up to your first full tank" paid={@shares.opening}/>
    <Share title="Measured stretches" paid={@shares.measured}/>
    <Share title="Stretches with a fill missing" paid={@shares.left_out}/>
    <Share title="Carried to your next full tank" paid={@shares.carried}/>
    <Share title="All time" paid={logbook.current.spent()}/>
  </dl>
}

view Share(title: Str, paid: Money) {
  <div><dt>{title}</dt><dd>{words.dollars(paid)}</dd></div>
}

// Covers the months with runs of twelve, the newest first.
fn years_of(months: [YearMonth]) -> List<List<YearMonth>> {
  var years = List<List<YearMonth>>(), end = months.last()
  while end is some(last) and last >= months[0] {
    years.push((last.plus_months(-11) else months[0]).through(last))
    end = last.plus_months(-12)
  }

  years
}

fn name_of(month: YearMonth) -> Text { locale.date(month.first_day(), :month_and_year) }
