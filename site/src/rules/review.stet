// Spots the stretch that looks too good to be true. A forgotten fill leaves its miles in the log
// and takes its fuel out, so that stretch seems far better than those around it.
import ./economy { Measure, measure }
import ./fill { Mpg }
import ./stretches { Stretch }

// A highway trip can beat the usual by a quarter. A forgotten third of a tank beats it by more.
const doubtful_percent = 130
const neighbors_each_side = 4

// A stretch with nothing to compare it with is questioned only above this.
const most_believable: Mpg = 70

pub type Verdict = sound | doubtful | confirmed | gap

// `usual` is what the nearby stretches made, if there are any.
pub data Reviewed { stretch: Stretch, measure: Measure?, usual: Mpg?, verdict: Verdict }

pub fn review(stretches: [Stretch]) -> List<Reviewed> {
  claim result.size == stretches.size
  claim every i, it in result {
    it.stretch == stretches[i]
      and (it.verdict == :gap) == it.stretch.has_gap()
      and (it.measure is none) == it.stretch.has_gap()
  }

  // The figures in the table and the charts are each stretch's own.
  claim every it in result { it.has_own_measure() }

  // Each is judged by its own economy, against those of its neighbors.
  claim every it in result { it.has_right_verdict() }
  spec all_economies = result.map(it => it.measure?.mpg())
  claim every i, it in result { is_median(it.usual, neighbors(all_economies, i)) }

  economies = stretches.map(stretch => measure([stretch])?.mpg())
  var reviewed = List<Reviewed>()
  for at, stretch in stretches {
    invariant reviewed.size == at
    invariant every it in reviewed { it.has_own_measure() }
    invariant every it in reviewed { it.has_right_verdict() }
    invariant every i, it in reviewed { it.measure?.mpg() == economies[i] }
    invariant every i, it in reviewed { is_median(it.usual, neighbors(economies, i)) }

    measured = measure([stretch])
    usual = usual_near(economies, at)
    verdict = verdict_on(measured?.mpg(), usual, stretch.end.confirmed_mpg)
    reviewed.push(Reviewed { stretch, measure: measured, usual, verdict })
  }

  prove reviewed.map(it => it.measure?.mpg()) == economies
  reviewed
}

spec fn Reviewed.has_own_measure(self) -> Bool {
  own = @measure else return @stretch.has_gap()
  own.miles == @stretch.miles()
    and own.gallons == @stretch.gallons()
    and own.cost == @stretch.cost()
}

spec fn Reviewed.has_right_verdict(self) -> Bool {
  mpg = @measure?.mpg() else return @verdict == :gap
  is_confirmed = @stretch.end.confirmed_mpg == mpg
  is_high = if @usual is some(usual) {
    10 * (mpg.units - usual.units) > 3 * usual.units
  } else {
    mpg > 70
  }

  (@verdict == :confirmed) == is_confirmed
    and (@verdict == :doubtful) == (is_high and not is_confirmed)
}

// The measured ones among the four stretches on each side.
spec fn neighbors(economies: [Mpg?], at: Int) -> [Mpg] {
  (economies[max(at - 4, 0)..at] + economies[at + 1..min(at + 5, economies.size)]).filter_map(
    it => it
  )
}

// The average of the two middle figures, which may be one and the same. A half goes up.
spec fn is_median(median: Mpg?, all: [Mpg]) -> Bool {
  average = median else return all.is_empty()
  any low in all {
    is_lower_middle(low, all) and any high in all {
      is_upper_middle(high, all) and 0 <= 2 * average.units - (low.units + high.units) <= 1
    }
  }
}

spec fn is_lower_middle(middle: Mpg, all: [Mpg]) -> Bool {
  2 * all.count(it => it < middle) < all.size <= 2 * all.count(it => it <= middle)
}

spec fn is_upper_middle(middle: Mpg, all: [Mpg]) -> Bool {
  2 * all.count(it => it < middle) <= all.size < 2 * all.count(it => it <= middle)
}

fn verdict_on(economy: Mpg?, usual: Mpg?, confirmed: Mpg?) -> Verdict {
  // He's never asked about a gap that he has reported, or a figure that he has confirmed.
  claim if result == :doubtful { economy is not none and economy != confirmed }

  mpg = economy else return :gap
  if confirmed == mpg { :confirmed } else if is_too_good(mpg, usual) { :doubtful } else { :sound }
}

fn is_too_good(mpg: Mpg, usual: Mpg?) -> Bool {
  typical = usual else return mpg > most_believable
  mpg.units * 100 > typical.units * doubtful_percent
}

// Of two middle figures, the lower would let one poor tank cast doubt on the rest, and the higher
// would let two forgotten fills hide each other. So this takes their average.
fn usual_near(economies: [Mpg?], at: Size) -> Mpg? {
  require at < economies.size
  claim is_median(result, neighbors(economies, at))

  var nearby = List<Mpg>()
  for i in max(at - neighbors_each_side, 0)..min(at + neighbors_each_side + 1, economies.size) {
    invariant nearby
      == (economies[max(at - 4, 0)..min(i, at)] + economies[at + 1..max(i, at + 1)]).filter_map(
        it => it
      )

    if i != at and economies[i] is some(mpg) { nearby.push(mpg) }
  }

  if nearby.is_empty() { return none }
  sorted = nearby.sorted()
  proof middle_is_median(sorted)
  (low, high) = (sorted[(sorted.size - 1) / 2], sorted[sorted.size / 2])
  Mpg.units((low.units + high.units).ceil_div(2))
}

proof fn middle_is_median(sorted: [Mpg]) {
  require sorted.size > 0 and every i in 0..sorted.size {
    every j in 0..i { sorted[j] <= sorted[i] }
  }

  claim is_lower_middle(sorted[(sorted.size - 1) / 2], sorted)
  claim is_upper_middle(sorted[sorted.size / 2], sorted)
}

// How much more fuel the stretch would have needed at the usual economy.
pub fn Reviewed.missing_gallons(self) -> F64? {
  usual = try @usual
  if usual == 0 { return none }
  F64(@stretch.miles()) / F64(usual) - F64(@stretch.gallons())
}
