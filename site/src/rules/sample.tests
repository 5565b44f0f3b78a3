import ./examples { day }
import ./review { review }
import ./seasons { compare, trusted }
import ./stretches { route_of }

test "in any season, the sample has one gap, one question and a decline" {
  for number in 0..365 by 7 {
    reviewed = review(route_of(sample_log(day(number))).stretches)
    expect reviewed.map(it => it.verdict).filter(it => it != :sound) == [:gap, :doubtful]
    expect compare(trusted(reviewed))?.is_decline == true
  }
}
