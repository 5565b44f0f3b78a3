// The three headline figures, each with what it was worked out from.
import ../logbook
import ../words

pub view Figures() {
  <dl class="figures">
    if logbook.overall is some(total) {
      <Figure title="Overall economy" figure={words.mpg(total.mpg())}>
        "{words.miles(total.miles)} on {words.gallons(total.gallons)}"
        if not logbook.doubts.is_empty() {
          <span class="warning">
            ", with {logbook.doubts.size.with_noun("stretch", "stretches")} in question"
          </span>
        }
      </Figure>
      <Figure title="Cost per mile" figure={words.cents(total.cents_per_mile())}>
        "{words.dollars(total.cost)} for those miles"
      </Figure>
    } else {
      <Figure title="Overall economy" figure="Not yet">
        "It takes two full tanks with no gap"
      </Figure>
      <Figure title="Cost per mile" figure="Not yet">"It comes with your first mpg"</Figure>
    }
    <Figure title="Spent on fuel" figure={words.dollars(logbook.current.spent())}>
      {logbook.current.fills.size.with_noun("receipt", "receipts")}
    </Figure>
  </dl>
}

view Figure(title: Str, figure: Str, children: view()) {
  <div class="panel">
    <dt class="muted">{title}</dt>
    <dd class="figure">{figure}</dd>
    <dd class="basis muted">children()</dd>
  </div>
}
