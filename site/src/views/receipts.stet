// The table of every receipt.
import fields
import icons { Icon }
import locale
import time { Date }
import extra/data_table { column }
import ../standings
import ../words
import ../rules/economy { Cents }
import ../rules/fill { Fill, Gallons, Money, Mpg }
import ../rules/review { Reviewed }
import ../rules/stretches { Route }
import ./editor

// What a receipt does for the economy figures.
table Role | label: Str     | tone: Literal {
  early    | "Before start" | ""
  start    | "Start"        | ""
  carried  | "Carried"      | ""
  measured | ""             | ""
  doubtful | "Too good?"    | "warning"
  left_out | "Left out"     | "danger"
}

data Receipt {
  date: Date,
  odometer: Int,
  gallons: Gallons,
  cost: Money,
  mpg: Mpg?,
  cents: Cents?,
  role: Role,
  fill: Fill,
}

Receipt is fields.Fields

pub view Receipts() {
  var query = data_table.Query { page_size: 10 }

  live columns = [
    column("date", "Date", cell_class: "wrap", also_shows: ["fill.note"]),
    column("odometer", "Odometer"),
    column("gallons", "Fuel"),
    column("cost", "Cost"),
    column("mpg", "Economy"),
    column("cents", "Per mile", cell_class: "wide-only"),
    data_table.actions_column("Edit"),
  ]
  live receipts = receipts_of(standings.chosen.route, standings.chosen.reviewed)
  live table = data_table.table(
    @receipts,
    it => "{it.odometer}",
    @columns,
    @query,
    default_sort: "-odometer",
    on.query: @query = value,
  )

  <section class="panel">
    <header><h2>"Receipts"</h2><data_table.Search table={@table}/></header>
    <data_table.Table table={@table} label="Receipts">
      view cell(receipt, field) { <Cell receipt={receipt} field={field}/> }
    </data_table.Table>
    <data_table.Footer table={@table}/>
  </section>
}

view Cell(receipt: Receipt, field: Str) {
  live fill = receipt.fill

  match field {
    "date" => <div>
      <time>{locale.date(@fill.date)}</time>
      if not @fill.note.is_blank() { <small>" {@fill.note}"</small> }
    </div>
    "odometer" => "{locale.number(@fill.odometer)}"
    "gallons" => <div>
      {words.gallons(receipt.gallons)}
      if @fill.unit == :liters {
        <small>" {locale.number(@fill.amount, decimals: 2)} L"</small>
      }
      if not @fill.is_full { <small>" partial"</small> }
    </div>
    "cost" => <div>
      {words.dollars(receipt.cost)}
      if @fill.exchange is some(it) {
        <small>" {locale.money(@fill.paid, it.currency.code)}"</small>
      }
    </div>
    "mpg" => <div>
      if receipt.role != :measured {
        <span class="badge {receipt.role.tone}">{receipt.role.label}</span>
      }
      if receipt.mpg is some(mpg) { <b>" {words.mpg(mpg)}"</b> }
    </div>
    "cents" => if receipt.cents is some(cents) { {words.cents(cents)} }
    else => <button
      class="ghost icon small"
      aria-label="Edit the fill at {words.miles(@fill.odometer)}"
      on.click={editor.correct(@fill)}
    >
      <Icon name={icons.pencil}/>
    </button>
  }
}

fn receipts_of(route: Route, reviewed: [Reviewed]) -> List<Receipt> {
  var receipts =
    route.opening.map(fill => receipt_of(fill, if fill.is_full { :start } else { :early }))
  for it in reviewed {
    role: Role = match it.verdict {
      :sound | :confirmed => :measured
      :doubtful => :doubtful
      :gap => :left_out
    }

    for fill in it.stretch.partials {
      receipts.push(receipt_of(fill, if role == :left_out { role } else { :carried }))
    }

    receipts.push(Receipt {
      ..receipt_of(it.stretch.end, role),
      mpg: it.measure?.mpg(),
      cents: it.measure?.cents_per_mile(),
    })
  }

  receipts + route.carried.map(fill => receipt_of(fill, :carried))
}

fn receipt_of(fill: Fill, role: Role) -> Receipt {
  Receipt {
    date: fill.date,
    odometer: fill.odometer,
    gallons: fill.gallons(),
    cost: fill.cost(),
    mpg: none,
    cents: none,
    role,
    fill,
  }
}
