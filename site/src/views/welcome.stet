// What shows while the log is empty.
import icons { Icon }
import ../calendar
import ../household
import ../rules/sample { sample_log }
import ../rules/stretches { route_of }
import ./road { Road }

pub view Welcome() {
  live example =
    route_of(sample_log(calendar.today)).stretches.first_where(it => it.partials.size == 1)

  <section class="panel welcome">
    <hgroup>
      <h2>"What does your car really get?"</h2>
      <p>"Log each fill at the pump. Your economy is measured from one full tank to the next."</p>
    </hgroup>
    if @example is some(stretch) {
      <figure><figcaption>"For example"</figcaption><Road stretch={stretch}/></figure>
    }
    <ul>
      <li>
        <h3><Icon name={icons.route}/>"Partial fills are fine"</h3>
        "They're carried to your next full tank. Liters and foreign money are converted."
      </li>
      <li>
        <h3><Icon name={icons.receipt}/>"So is a lost receipt"</h3>
        "If a stretch looks too good to be true, you're asked whether you forgot a fill."
      </li>
      <li>
        <h3><Icon name={icons.snowflake}/>"Winter is no alarm"</h3>
        "You hear of a decline only when it lasts, against the same season last year."
      </li>
    </ul>
    <div class="row">
      <button on.click={explore()}>
        "Explore a sample log"<Icon name={icons.arrow_right}/>
      </button>
      <span class="muted">"There's no account. Your log stays in this browser."</span>
    </div>
  </section>
}

fn explore() {
  household.open_sample()
  Window.scroll_into_view("top")
}
