// Compares recent economy with the same season last year. Every car does worse in the cold, so a
// comparison with last month would raise an alarm each autumn.
import time { Date, days_between }
import ./economy { Measure, measure, tenths_of }
import ./log { FuelLog }
import ./review { Reviewed, review }
import ./stretches { Stretch, are_by_date, route_of }

pub const season_days = 90
pub const least_stretches = 3
const year_days = 365
const month_days = 30
const low_percent = 95

pub data Comparison {
  last_day: Date,
  now: Measure,
  year_ago: Measure,
  stretch_count: Int,
  // This many of them have a figure from their own time of last year.
  matched_count: Int,
  // These are the days on which a stretch ended that was low for its own time of year.
  low_days: List<Date>,
  is_decline: Bool,
}

// A stretch that's still in question is left out too. It could hide a decline this year, or invent
// one next year.
pub fn trusted(reviewed: [Reviewed]) -> List<Stretch> {
  claim result
    == reviewed.filter(it => it.verdict != :doubtful and it.verdict != :gap).map(it => it.stretch)
  claim if are_by_date(reviewed.map(it => it.stretch)) { are_by_date(result) }

  reviewed.filter(it => it.verdict is :sound | :confirmed).map(it => it.stretch)
}

// The claims below are for stretches in order of date, which is what the page gives them.
pub proof fn trusted_are_by_date(log: FuelLog) {
  claim if route_of(log) returns route and review(route.stretches) returns reviewed {
    are_by_date(trusted(reviewed))
  }
}

// What the car did within a month either side of this day, a year earlier.
pub fn year_before(stretches: [Stretch], day: Date) -> Measure? {
  claim if are_by_date(stretches) { result == measure(ended(stretches, day, 335, 395)) }
  claim if are_by_date(stretches) {
    result?.mpg().units == tenths_of(ended(stretches, day, 335, 395))
  }

  measure(same_time_last_year(stretches, day))
}

fn same_time_last_year(stretches: [Stretch], day: Date) -> [Stretch] {
  ended_between(stretches, day, year_days + month_days, year_days - month_days)
}

// Compares the 90 days up to the latest stretch with the same days last year, if both have enough.
pub fn compare(stretches: [Stretch]) -> Comparison? {
  // Nobody is sent to a mechanic for a bad tank or two, or for a season that's under 5% worse.
  claim if result is some(it) and it.is_decline {
    it.low_days.size >= 3 and it.now.mpg().units * 20 <= it.year_ago.mpg().units * 19
  }

  // It compares the right days, with a year taken as 365 of them.
  spec season = ended_lately(stretches, 0, 89)
  spec last_season = ended_lately(stretches, 365, 454)
  claim if are_by_date(stretches) {
    (result is none)
      == (season.size < 3
        or last_season.size < 3
        or tenths_of(season) is none
        or tenths_of(last_season) is none)
  }

  claim if are_by_date(stretches) and result is some(it) {
    it.last_day == stretches.last()?.end.date
      and it.stretch_count == season.size
      and it.now == measure(season)
      and it.year_ago == measure(last_season)
  }

  // And every decline that has lasted is reported.
  spec lows = season.filter(it => is_down_for_season(it, stretches))
  spec matched = season.count(it => is_matched(it, stretches))
  claim if are_by_date(stretches) and result is some(it) {
    it.low_days == lows.map(low => low.end.date) and it.matched_count == matched
  }

  claim if are_by_date(stretches) and result is some(it) {
    it.is_decline
      == (is_down(season, last_season)
        and lows.size >= 3
        and 3 * lows.size >= 2 * matched
        and days_between(lows[0].end.date, lows[lows.size - 1].end.date) >= 30
        and any latest in season[season.size - 2..] {
          is_still_down(latest, stretches, last_season)
        })
  }

  last_day = (try stretches.last()).end.date
  recent = ended_between(stretches, last_day, season_days - 1, 0)
  earlier = ended_between(stretches, last_day, year_days + season_days - 1, year_days)
  if recent.size < least_stretches or earlier.size < least_stretches { return none }

  (now, year_ago) = (try measure(recent), try measure(earlier))
  low_days = low_days_among(recent, stretches)
  matched_count = count_matched(recent, stretches)
  has_recovered = not recent[recent.size - 2..].any(it => is_still_low(it, stretches, earlier))
  is_decline = is_low(recent, earlier) and is_lasting(low_days, matched_count) and not has_recovered
  Comparison {
    last_day,
    now,
    year_ago,
    stretch_count: recent.size,
    matched_count,
    low_days,
    is_decline,
  }
}

// The stretches that ended from `least` to `most` days before `day`.
spec fn ended(stretches: [Stretch], day: Date, least: Int, most: Int) -> [Stretch] {
  stretches.filter(it => least <= days_between(it.end.date, day) <= most)
}

spec fn ended_lately(stretches: [Stretch], least: Int, most: Int) -> [Stretch] {
  latest = stretches.last() else return []
  ended(stretches, latest.end.date, least, most)
}

// Whether the economy that's shown has dropped, by at least 5%.
spec fn is_down(now: [Stretch], year_ago: [Stretch]) -> Bool {
  (some(after), some(before)) = (tenths_of(now), tenths_of(year_ago)) else return false
  after < before and 20 * (before - after) >= before
}

spec fn is_down_for_season(stretch: Stretch, all: [Stretch]) -> Bool {
  is_down([stretch], ended(all, stretch.end.date, 335, 395))
}

spec fn is_matched(stretch: Stretch, all: [Stretch]) -> Bool {
  tenths_of(ended(all, stretch.end.date, 335, 395)) is not none
}

spec fn is_still_down(stretch: Stretch, all: [Stretch], last_season: [Stretch]) -> Bool {
  if is_matched(stretch, all) {
    is_down_for_season(stretch, all)
  } else {
    is_down([stretch], last_season)
  }
}

// Two stretches in three have to be low, and over more than one trip with a trailer would take.
fn is_lasting(low_days: [Date], matched_count: Int) -> Bool {
  low_days.size >= least_stretches
    and low_days.size * 3 >= matched_count * 2
    and days_between(low_days[0], low_days[low_days.size - 1]) >= month_days
}

fn low_days_among(recent: [Stretch], all: [Stretch]) -> List<Date> {
  claim if are_by_date(all) {
    result == recent.filter(it => is_down_for_season(it, all)).map(it => it.end.date)
  }

  var days = List<Date>()
  for stretch in recent {
    if is_low_for_season(stretch, all) { days.push(stretch.end.date) }
  }

  days
}

fn count_matched(recent: [Stretch], all: [Stretch]) -> Int {
  claim if are_by_date(all) { result == recent.count(it => is_matched(it, all)) }

  var count = 0
  for stretch in recent {
    if has_figure(stretch, all) { count += 1 }
  }

  count
}

fn has_figure(stretch: Stretch, all: [Stretch]) -> Bool {
  claim if are_by_date(all) { result == is_matched(stretch, all) }

  same_time_last_year(all, stretch.end.date).any(it => not it.has_gap())
}

fn is_low_for_season(stretch: Stretch, all: [Stretch]) -> Bool {
  claim if are_by_date(all) { result == is_down_for_season(stretch, all) }

  is_low([stretch], same_time_last_year(all, stretch.end.date))
}

// A stretch with no figure from its own time of year is held against all of last year's season.
fn is_still_low(stretch: Stretch, all: [Stretch], last_season: [Stretch]) -> Bool {
  claim if are_by_date(all) { result == is_still_down(stretch, all, last_season) }

  if has_figure(stretch, all) {
    is_low_for_season(stretch, all)
  } else {
    is_low([stretch], last_season)
  }
}

fn is_low(recent: [Stretch], earlier: [Stretch]) -> Bool {
  claim result == is_down(recent, earlier)

  (some(now), some(year_ago)) = (measure(recent), measure(earlier)) else return false
  year_ago.mpg() > 0 and now.mpg().units * 100 <= year_ago.mpg().units * low_percent
}

// The stretches that ended from `most` to `least` days before `day`. They have to be in order.
fn ended_between(stretches: [Stretch], day: Date, most: Int, least: Int) -> [Stretch] {
  claim if are_by_date(stretches) { result == ended(stretches, day, least, most) }

  rest = stretches[stretches.partition_point(it => days_between(it.end.date, day) > most)..]
  rest[..rest.partition_point(it => days_between(it.end.date, day) >= least)]
}

// The change in economy, in whole percent. It's negative for a drop.
pub fn Comparison.percent(self) -> Int {
  ((1.0 / @fuel_ratio() - 1.0) * 100.0).round().to_int() else panic("a Measure is never zero")
}

// What the season's fuel cost beyond what last year's economy would have needed, in dollars.
pub fn Comparison.extra_cost(self) -> F64 { F64(@now.cost) * (1.0 - 1.0 / @fuel_ratio()) }

fn Comparison.fuel_ratio(self) -> F64 {
  F64(@now.gallons) / F64(@now.miles) / (F64(@year_ago.gallons) / F64(@year_ago.miles))
}
