import ./examples { full, log_of, partial }
import ./log { FuelLog }
import ./stretches { route_of }

// Each stretch takes ten gallons, so 300 miles is 30 mpg.
fn driven(distances: [Int]) -> FuelLog {
  log_of(List.filled_by(distances.size + 1, i => full(distances[..i].sum())))
}

fn reviewed(log: FuelLog) -> List<Reviewed> { review(route_of(log).stretches) }
fn verdicts(log: FuelLog) -> List<Verdict> { reviewed(log).map(it => it.verdict) }

test "a forgotten tank is questioned, with an estimate of its size" {
  log = driven([300, 310, 600, 290])
  expect verdicts(log) == [:sound, :sound, :doubtful, :sound]
  expect reviewed(log)[2].usual == 30.0 and reviewed(log)[2].missing_gallons() == 10.0
}

test "a stretch is questioned from over 30% above the usual, and a poor one never is" {
  expect verdicts(driven([300, 300, 390])).last() == :sound
  expect verdicts(driven([300, 300, 391])).last() == :doubtful
  expect verdicts(driven([300, 300, 300, 100])) == [:sound, :sound, :sound, :sound]
}

test "one forgotten fill doesn't hide another" {
  expect verdicts(driven([300, 600, 600])) == [:sound, :doubtful, :doubtful]
}

test "a lone stretch is questioned only if hardly any car could do it" {
  expect verdicts(driven([700])) == [:sound] and verdicts(driven([701])) == [:doubtful]
}

test "stretches with gaps don't raise the usual" {
  var log = driven([600, 600, 300, 600])
  log.set_gap(0, 1200, true)
  expect verdicts(log) == [:gap, :gap, :sound, :doubtful]
}

test "a confirmation lasts until the stretch's economy changes" {
  var log = driven([300, 300, 600])
  log.confirm(full(1200), 60.0)
  expect verdicts(log).last() == :confirmed
  log.add(partial(900, 1))
  expect verdicts(log).last() == :doubtful
}

test "the usual comes from four stretches on each side, and no more or fewer" {
  distances = [100, 200, 400, 300, 310, 320, 330]
  expect reviewed(driven(distances))[0].usual == 30.5
  expect reviewed(driven(distances.reversed()))[6].usual == 30.5

  // Only the first and the last are measured, with three gaps between them and then with four.
  for (gap_count, usual) in [(3, some(Mpg(30))), (4, none)] {
    var log = driven(List.filled(gap_count + 2, 300))
    log.set_gap(300, 300 + 300 * gap_count, true)
    expect reviewed(log)[0].usual == usual and reviewed(log)[gap_count + 1].usual == usual
  }
}

test "the average of two middle figures goes up at a half" {
  expect reviewed(driven([300, 300, 301]))[0].usual == 30.1
}
