// How the latest season compares with the same one last year.
import icons { Icon }
import locale
import ../words
import ../rules/fill { Mpg }
import ../rules/seasons { Comparison, least_stretches, season_days }

pub view Season(comparison: Comparison?) {
  <section class="panel callout season" class.decline={comparison?.is_decline == true}>
    if comparison is some(found) {
      <h2>
        if found.is_decline {
          <Icon name={icons.trending_down}/>
          "Your economy is down {-found.percent()}% from last year"
        } else {
          <Icon name={icons.calendar_check}/>"No lasting decline from last year"
        }
      </h2>
      <div class="sides">
        <p>{explanation(found)}</p>
        <dl>
          best = max(found.now.mpg(), found.year_ago.mpg())
          <Bar
            title="{season_days} days to {locale.date(found.last_day)}"
            mpg={found.now.mpg()}
            best={best}
          />
          <Bar title="Same days a year earlier" mpg={found.year_ago.mpg()} best={best}/>
        </dl>
      </div>
    } else {
      <h2><Icon name={icons.calendar}/>"This season and last year's"</h2>
      <p class="muted">
        "These are compared once you have {least_stretches} measured stretches in your latest {season_days} days, and {least_stretches} in the same days a year earlier."
      </p>
    }
  </section>
}

view Bar(title: Str, mpg: Mpg, best: Mpg) {
  <div>
    <dt>{title}</dt>
    <dd>{words.mpg(mpg)}</dd>
    <dd class="bar" style.width="{mpg.units * 100 / max(best.units, 1)}%"></dd>
  </div>
}

fn explanation(found: Comparison) -> Text {
  percent = found.percent()
  unmatched = found.stretch_count - found.matched_count
  caveat = if unmatched == 0 {
    ""
  } else {
    "Last year's log has nothing to compare {unmatched} of them with. "
  }

  if found.is_decline {
    extra = locale.money(found.extra_cost(), "USD", decimals: 0)
    "{found.low_days.size} of your last {found.stretch_count} stretches were low for the time of year. "
      + caveat
      + "The drop has cost about {extra} in {season_days} days. "
      + "Check your tire pressure first, and think about what else has changed."
  } else if percent < 0 and unmatched > 0 {
    "You're {-percent}% below the same season last year, but last year's log has nothing to compare {unmatched} of your last {found.stretch_count} stretches with."
  } else if percent < 0 {
    "You're {-percent}% below the same season last year, but the drop is small, brief or over."
  } else if percent > 0 {
    "You're doing {percent}% better than in the same season last year."
  } else {
    "You're level with the same season last year."
  }
}
