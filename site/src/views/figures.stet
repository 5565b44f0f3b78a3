// The three headline figures, each with what it was worked out from.
import ../words
import ../rules/economy { Measure }
import ../rules/fill { Money }

pub view Figures(overall: Measure?, doubt_count: Int, spent: Money, receipt_count: Int) {
  <dl class="figures">
    if overall is some(total) {
      <Figure title="Overall economy" figure={words.mpg(total.mpg())}>
        "{words.miles(total.miles)} on {words.gallons(total.gallons)}"
        if doubt_count > 0 {
          <span class="warning">
            ", with {doubt_count.with_noun("stretch", "stretches")} in question"
          </span>
        }
      </Figure>
      <Figure title="Cost per mile" figure={words.cents(total.cents_per_mile())}>
        "{words.dollars(total.cost)} for those miles"
      </Figure>
    } else {
      <Figure title="Overall economy" figure="Not yet">
        "It takes two full tanks with no gap"
      </Figure>
      <Figure title="Cost per mile" figure="Not yet">"It comes with your first mpg"</Figure>
    }
    <Figure title="Spent on fuel" figure={words.dollars(spent)}>
      {receipt_count.with_noun("receipt", "receipts")}
    </Figure>
  </dl>
}

view Figure(title: Str, figure: Str, children: view()) {
  <div class="panel">
    <dt class="muted">{title}</dt>
    <dd class="figure">{figure}</dd>
    <dd class="basis muted">children()</dd>
  </div>
}
