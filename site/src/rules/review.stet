// Spots the stretch that looks too good to be true. A forgotten fill leaves its miles in the log
// and takes its fuel out, so that stretch seems far better than those around it.
import ./economy { Measure, measure }
import ./fill { Mpg }
import ./stretches { Stretch }

// A highway trip can beat the usual by a quarter. A forgotten third of a tank beats it by more.
const doubtful_percent = 130
const neighbors_each_side = 4

// A stretch with nothing to compare it with is questioned only above this.
const most_believable: Mpg = 70

pub type Verdict = sound | doubtful | confirmed | gap

// `usual` is what the nearby stretches made, if there are any.
pub data Reviewed { stretch: Stretch, measure: Measure?, usual: Mpg?, verdict: Verdict }

pub fn review(stretches: [Stretch]) -> List<Reviewed> {
  claim result.size == stretches.size
  claim every i, it in result {
    it.stretch == stretches[i]
      and (it.verdict == :gap) == it.stretch.has_gap()
      and (it.measure is none) == it.stretch.has_gap()
  }

  economies = stretches.map(stretch => measure([stretch])?.mpg())
  var reviewed = List<Reviewed>()
  for at, stretch in stretches {
    measured = measure([stretch])
    usual = usual_near(economies, at)
    verdict = verdict_on(measured?.mpg(), usual, stretch.end.confirmed_mpg)
    reviewed.push(Reviewed { stretch, measure: measured, usual, verdict })
  }

  reviewed
}

fn verdict_on(economy: Mpg?, usual: Mpg?, confirmed: Mpg?) -> Verdict {
  // He's never asked about a gap that he has reported, or a figure that he has confirmed.
  claim if result == :doubtful { economy is not none and economy != confirmed }

  mpg = economy else return :gap
  if confirmed == mpg { :confirmed } else if is_too_good(mpg, usual) { :doubtful } else { :sound }
}

fn is_too_good(mpg: Mpg, usual: Mpg?) -> Bool {
  typical = usual else return mpg > most_believable
  mpg.units * 100 > typical.units * doubtful_percent
}

// This is a median, and the lower one in a tie, so a second forgotten fill can't hide the first.
fn usual_near(economies: [Mpg?], at: Size) -> Mpg? {
  var nearby = List<Mpg>()
  for i in max(at - neighbors_each_side, 0)..min(at + neighbors_each_side + 1, economies.size) {
    if i != at and economies[i] is some(mpg) { nearby.push(mpg) }
  }

  if nearby.is_empty() { none } else { nearby.sorted()[(nearby.size - 1) / 2] }
}

// How much more fuel the stretch would have needed at the usual economy.
pub fn Reviewed.missing_gallons(self) -> F64? {
  usual = try @usual
  if usual == 0 { return none }
  F64(@stretch.miles()) / F64(usual) - F64(@stretch.gallons())
}
