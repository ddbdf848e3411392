import random

// Each fragment is when it arrives and its lag, and each answer is when to fall back and how far.
fn fall_backs(fragments: [(Uptime, Millis)]) -> List<(Int, Int)> {
  var timer = LagTimer(), answers = List<(Int, Int)>()
  for (local, lag_ms) in fragments {
    if timer.note(lag_ms, local) is some(back_ms) { answers.push((local, back_ms)) }
  }

  answers
}

test fall_backs {
  [(0, 90), (999, 51), (1998, 90), (2997, 90), (3000, 70)]  => [(3000, 51)]
  [(0, 90), (999, 51), (1998, 90), (2997, 90), (2999, 70)]  => []
  [(0, 90), (999, 50), (1998, 90), (2997, 90), (3000, 70)]  => []
  [(0, 90), (1000, 51), (1998, 90), (2997, 90), (3000, 70)] => []
}

// The rule in PROTOCOL.md's words, which looks back from each fragment over all that came before.
fn model(fragments: [(Uptime, Millis)]) -> List<(Int, Int)> {
  var answers = List<(Int, Int)>(), after_fall_back = 0
  for last, (local, _) in fragments {
    for first in after_fall_back..last {
      run = fragments[first..last + 1]
      kept_arriving = every at in 1..run.size { run[at].0 - run[at - 1].0 < 1000 }
      least_ms = run.map(each => each.1).sorted()[0]
      if kept_arriving and least_ms > 50 and local - run[0].0 >= 3000 {
        answers.push((local, least_ms))
        after_fall_back = last + 1
        break
      }
    }
  }

  answers
}

test "the timer agrees with a model that remembers every fragment" (seed: u64) {
  var rng = random.new(seed), fragments = List<(Uptime, Millis)>(), local = 0
  for _ in 0..100 {
    local += if rng.chance(0.1) { rng.between(999, 1001) } else { 250 * rng.below(4) }
    lag_ms = if rng.chance(0.1) { rng.between(49, 52) } else { rng.below(2000) }
    fragments.push((local, lag_ms))
  }

  expect fall_backs(fragments) == model(fragments)
}
