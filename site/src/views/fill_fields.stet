// The fields of one receipt.
import ../calendar
import ../choice
import ../rules/entry { Entry }
import ../rules/fill { Currency, Unit }

pub view FillFields(
  edit entry: Entry,
  odometer_hint: Str = "",
  gap_label: Str = "I missed a fill before this one",
) {
  <div class="fields">
    <label>
      "Odometer"
      <input inputmode="numeric" required placeholder={odometer_hint} value={edit @entry.odometer}/>
    </label>
    <label>
      "Date"
      <input type="date" required min="1900-01-01" max="{calendar.today}" value={edit @entry.date}/>
    </label>
    <label>
      {@entry.unit.many}
      <input
        inputmode="decimal"
        required
        value={edit @entry.amount}
        on.input={@entry.price_by(@entry.typed)}
      />
    </label>
    <div class="segmented" role="group" aria-label="Unit">
      for unit in Unit.all {
        <button type="button" aria-pressed={@entry.unit == unit} on.click={@entry.unit = unit}>
          {unit.symbol}
        </button>
      }
    </div>
    <Prices entry={edit @entry}/>
    <div class="segmented whole-row" role="group" aria-label="Did you fill the tank?">
      <button type="button" aria-pressed={@entry.is_full} on.click={@entry.is_full = true}>
        <span class="tank full"></span>"Filled it up"
      </button>
      <button type="button" aria-pressed={not @entry.is_full} on.click={@entry.is_full = false}>
        <span class="tank"></span>"Partial fill"
      </button>
    </div>
    <label class="whole-row">
      "Note" <input placeholder="Optional: a place, a trip, new tires" value={edit @entry.note}/>
    </label>
    <label class="whole-row">
      <input type="checkbox" checked={edit @entry.follows_gap}/>
      {gap_label}
    </label>
  </div>
}

view Prices(edit entry: Entry) {
  <label>
    "Price per {@entry.unit.one}"
    <input
      inputmode="decimal"
      value={edit @entry.unit_price}
      on.input={@entry.price_by(:unit_price)}
    />
  </label>
  <label>
    "Total paid"
    <input
      inputmode="decimal"
      required
      value={edit @entry.paid}
      on.input={@entry.price_by(:total)}
    />
  </label>
  <label class.whole-row={@entry.currency is none}>
    "Paid in"
    <select value={@entry.currency} on.change={@entry.choose_currency(value, choice.log)}>
      <option value="">"US dollars"</option>
      for currency in Currency.all {
        <option value={currency.name}>{currency.title}</option>
      }
    </select>
  </label>
  if @entry.currency is some(currency) {
    <label>
      "US$ per {currency.code}" <input inputmode="decimal" required value={edit @entry.rate}/>
    </label>
  }
}
