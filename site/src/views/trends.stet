// The two charts, and under them the stretch that's picked in either.
import icons { Icon }
import time { days_between }
import ../logbook
import ../standings
import ../words
import ../rules/axes { Timeline }
import ../rules/review { Reviewed }
import ../rules/seasons { year_before }
import ./chart { Chart, Point, Quantity }
import ./editor
import ./road { Road }

table Period | label: Str | days: Int? {
  season     | "90 days"  | 90
  year       | "Year"     | 365
  everything | "All"      | none
}

pub view Trends(latest: Reviewed) {
  var period = Period.year
  var picked: Int? = none
  var pointed: Int? = none

  live last_day = latest.stretch.end.date
  live shown = standings.chosen.reviewed.filter(
    it => @period.covers(days_between(it.stretch.end.date, @last_day))
  )
  live timeline = Timeline {
    first: (@shown.first() else latest).stretch.start.date,
    last: @last_day,
  }

  live points = @shown.map(it => point_for(it, @timeline))
  live at = @points.find_where(it => it.id == (@pointed else @picked)) else @points.size - 1

  // A new stretch is the one that he'll want to see.
  task show_latest {
    restart on latest.stretch.end.odometer

    @picked = none
  }

  <section class="panel">
    <header>
      <hgroup><h2>"Tank to tank"</h2><p>"Click or tap a stretch to keep it open below."</p></hgroup>
      <div class="segmented" role="group" aria-label="Period">
        for choice in Period.all {
          <button aria-pressed={@period == choice} on.click={@period = choice}>
            {choice.label}
          </button>
        }
      </div>
    </header>
    if @points.get(@at) is some(current) {
      for quantity in Quantity.all {
        <Chart
          quantity={quantity}
          points={@points}
          timeline={@timeline}
          current={current.id}
          on.point={@pointed = value}
          on.pick={@picked = value}
        />
      }
      <Legend points={@points}/>
      <Detail reviewed={current.reviewed}>
        <button
          class="ghost icon"
          aria-label="Earlier stretch"
          disabled={@at == 0}
          on.click={@picked = @points.get(@at - 1)?.id}
        >
          <Icon name={icons.chevron_left}/>
        </button>
        <button
          class="ghost icon"
          aria-label="Later stretch"
          disabled={@at == @points.size - 1}
          on.click={@picked = @points.get(@at + 1)?.id}
        >
          <Icon name={icons.chevron_right}/>
        </button>
      </Detail>
    }
  </section>
}

view Legend(points: List<Point>) {
  <ul class="legend">
    if points.any(it => it.year_ago is not none) { <li class="past">"Same season last year"</li> }
    if points.any(it => it.reviewed.verdict == :doubtful) {
      <li class="doubtful">"Too good to be true?"</li>
    }
    if points.any(it => it.reviewed.verdict == :gap) { <li class="gap">"A fill is missing"</li> }
  </ul>
}

view Detail(reviewed: Reviewed, children: view()) {
  live stretch = reviewed.stretch

  <div class="stretch">
    <header><h3 aria-live="polite">{words.dates(@stretch)}</h3>children()</header>
    <Road stretch={@stretch}/>
    for fill in @stretch.partials + [@stretch.end] {
      if not fill.note.is_blank() { <q class="muted">{fill.note}</q> }
    }
    if reviewed.verdict == :gap {
      <div class="row">
        <button on.click={editor.add_missing(@stretch)}>"I found the receipt"</button>
        <button on.click={logbook.count_again(@stretch)}>"Nothing is missing"</button>
      </div>
    }
  </div>
}

fn Period.covers(self, days_ago: Int) -> Bool {
  days = @days else return true
  days_ago < days
}

fn point_for(reviewed: Reviewed, timeline: Timeline) -> Point {
  stretch = reviewed.stretch
  Point {
    id: stretch.end.odometer,
    reviewed,
    year_ago: year_before(standings.chosen.believed, stretch.end.date),
    start_x: timeline.x(stretch.start.date),
    x: timeline.x(stretch.end.date),
  }
}
