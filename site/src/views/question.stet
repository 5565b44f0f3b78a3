// Asks about the newest stretch that looks too good to be true.
import icons { Icon }
import locale
import ../logbook
import ../standings
import ../words
import ../rules/review { Reviewed }
import ./editor

pub view Question() {
  if standings.chosen.doubts.last() is some(doubt) {
    <section id="question" class="panel callout asking" aria-live="polite">
      <header>
        <h2><Icon name={icons.receipt}/>"Did you forget a fill?"</h2>
        if standings.chosen.doubts.size > 1 {
          <span class="badge warning">"1 of {standings.chosen.doubts.size}"</span>
        }
      </header>
      <p>{evidence(doubt)}</p>
      <div class="row">
        <button on.click={editor.add_missing(doubt.stretch)}>"Yes, I have the receipt"</button>
        // The next question takes this one's place, where a double click would answer it unread.
        <button on.click={if event.click_count < 2 { logbook.leave_out(doubt.stretch) }}>
          "Yes, it's lost"
        </button>
        <button on.click={if event.click_count < 2 { logbook.confirm(doubt) }}>
          "No, that's right"
        </button>
        <button class="ghost" on.click={editor.correct(doubt.stretch.end)}>"Fix a typo"</button>
      </div>
    </section>
  }
}

fn evidence(doubt: Reviewed) -> Text {
  total = doubt.measure else panic("only a measured stretch is questioned")
  facts = "{words.dates(doubt.stretch)}: {words.miles(total.miles)} on {words.gallons(total.gallons)} is {words.mpg(total.mpg())}"
  usual = doubt.usual else return "{facts}, which few cars can do."
  missing = doubt.missing_gallons() else return "{facts}."
  "{facts}, and you usually get {words.tenths(usual)}. About {locale.number(missing, decimals: 1)} gallons may be missing."
}
