import random
import ./samples { Sketch, budget_at, damaged }

// One fragment can go out every 10 ms.
fn best_at(now: Millis, delivery: Delivery) -> Repair? {
  best(delivery, budget_at(now, 100), quota: none)
}

test "a frame that others depend on comes before a cheaper one that stands alone" {
  delivery = damaged([
    Sketch { lost: 1 },
    Sketch { lost: 2 },
    Sketch { needs: [1] },
    Sketch { needs: [2], ready_at: 40 },
  ])
  expect best_at(0, delivery) == Repair { first: 1, cost: 2, worth: 9, due_at: 300 }
}

test "a repair gets no credit for frames that would still be broken" {
  delivery = damaged([
    Sketch { lost: 2 },
    Sketch { needs: [0], lost: 4 },
    Sketch { needs: [1] },
    Sketch { lost: 1 },
  ])
  expect best_at(0, delivery)?.first == 3
}

test "of two equal repairs, the more urgent comes first" {
  delivery = damaged([Sketch { lost: 1 }, Sketch { lost: 1, due_at: 200 }])
  expect best_at(0, delivery)?.first == 1
}

test "a late frame is repaired for the frames that depend on it, until they're late too" {
  delivery = damaged([Sketch { lost: 1, due_at: 100 }, Sketch { needs: [0], due_at: 200 }])
  expect best_at(190, delivery) == Repair { first: 0, cost: 1, worth: 3, due_at: 200 }
  expect best_at(191, delivery) is none
}

fn repair_of(lost: samples.LossCount, scene: Scene) -> Repair {
  best_at(0, damaged([Sketch { lost }], scene)) else panic("there's time for it")
}

test "a rally comes before a break, unless it costs over three times as much" {
  expect repair_of(each(1, 2), :rally).beats(repair_of(1, :break))
  expect repair_of(1, :break).beats(repair_of(4, :rally))
}

// The model plays out each repair, a fragment at a time, and counts the frames that it makes whole.
fn is_broken(sketches: [Sketch], position: Int) -> Bool {
  sketches[position].lost > 0 or sketches[position].needs.any(need => is_broken(sketches, need))
}

fn depends_on(sketches: [Sketch], position: Int, other: Int) -> Bool {
  position == other or sketches[position].needs.any(need => depends_on(sketches, need, other))
}

data Trial { first: Int, sent: Int, rescued: Int }

// One fragment goes out every 10 ms. Returns none unless `target` is rescued.
fn play_out(sketches: [Sketch], target: Int) -> Trial? {
  var mended = copy sketches, order = List<Int>(), rescued = Set<Int>()
  for position in 0..=target {
    while depends_on(sketches, target, position) and mended[position].lost > 0 {
      mended[position].lost -= 1
      order.push(position)
      for frame, sketch in sketches {
        is_mended = is_broken(sketches, frame) and not is_broken(mended, frame)
        if is_mended and 10 * order.size <= sketch.due_at { rescued.add(frame) }
      }
    }
  }

  if not rescued.has(target) { return none }
  Trial { first: order[0], sent: order.size, rescued: rescued.size }
}

fn random_sketches(seed: u64) -> List<Sketch> {
  var rng = random.new(seed), sketches = List<Sketch>()
  for position in 0..rng.between(1, 10) {
    var needs = List<Position>()
    for need in 0..position {
      if rng.chance(0.3) { needs.push(need) }
    }

    lost = if rng.chance(0.5) { rng.between(1, 4) } else { 0 }
    sketches.push(Sketch { needs, lost, due_at: 5 * rng.below(25) })
  }

  sketches
}

test "no repair that the model plays out rescues more for each fragment" (seed: u64) {
  sketches = random_sketches(seed)
  trials =
    List.filled_by(sketches.size, target => target).filter_map(target => play_out(sketches, target))
  repair = best_at(0, damaged(sketches, :break)) else {
    expect trials == []
    return
  }

  expect trials.has(Trial { first: repair.first, sent: repair.cost, rescued: repair.worth })
  expect trials.all(trial => trial.rescued * repair.cost <= repair.worth * trial.sent)
}
