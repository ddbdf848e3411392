// Small groups for tests.
import ./bucket { Budget, Rate }
import ./delivery { Delivery }
import ./group { Frame, Group, Millis, Position, Scene }
import ./transfer { Receipt }

pub type LossCount = Int where 0 <= it <= 4

// A frame of four fragments, which loses the first `lost` of them.
pub data Sketch {
  needs: List<Position> = [],
  lost: LossCount = 0,
  ready_at: Millis = 0,
  due_at: Millis = 300,
}

// The frames that are ready at time 0 have been sent, and the screen has reported on them.
pub fn damaged(sketches: [Sketch], scene: Scene = :rally) -> Delivery {
  frames = sketches.map(sketch => Frame {
    fragment_count: 4,
    needs: sketch.needs,
    ready_at: sketch.ready_at,
    due_at: sketch.due_at,
  })

  var delivery = Delivery(Group(0, scene, frames))
  _ = delivery.send_ready(0)
  delivery.acknowledge(sketches.map(sketch => receipt_without(sketch.lost)), 0)
  delivery
}

fn receipt_without(lost: LossCount) -> Receipt {
  if lost == 0 { :whole(0) } else { :partial(u32(16 - (1 << lost))) }
}

// Nothing has been saved up.
pub fn budget_at(now: Millis, rate: Rate) -> Budget {
  var budget = bucket.new_budget(rate)
  budget.advance(now)
  while budget.can_spend() { budget.spend() }
  budget
}

// This doesn't use a group's own `chains`, so that tests can judge those too.
pub fn depends_on(frames: [Frame], position: Int, other: Int) -> Bool {
  var chain = Set.of([position])
  for each in reverse 0..=position {
    if chain.has(each) {
      for need in frames[each].needs { chain.add(need) }
    }
  }

  chain.has(other)
}
