import ./examples { day }
import ./review { review }
import ./seasons { compare, trusted }
import ./standing { standing_of }
import ./stretches { route_of }

test "in any season, the sample has one gap, one question and a decline" {
  for number in 0..365 by 7 {
    reviewed = review(route_of(sample_log(day(number))).stretches)
    expect reviewed.map(it => it.verdict).filter(it => it != :sound) == [:gap, :doubtful]
    expect compare(trusted(reviewed))?.is_decline == true
  }
}

test "the second car has an economy, and nothing to ask or report" {
  standing = standing_of(sample_garage(day(0)).cars[1].log)
  expect standing.overall is not none and standing.doubts.is_empty() and not standing.has_decline()
}
