// Decides which of a delivery's lost fragments are most worth resending.
import ./bucket { Budget, Quota }
import ./delivery { Delivery }
import ./group { Millis, Position, Scene, max_fragments, max_frames, relies_on }
import ./transfer { LossCount }

type Cost = Int where 0 <= it <= max_frames * max_fragments
type FrameWorth = Int where 1 <= it <= 3

table frame_worth(scene: Scene) -> FrameWorth {
  :rally => 3
  :break => 1
}

// A plan to resend all that one frame is waiting for, earliest frames first. Half a chain rescues
// nothing, so it's valued as a whole.
pub data Repair {
  first: Position,  // the frame to start with
  cost: Cost,       // how many fragments it takes
  worth: u8,        // the worth of all the frames that it rescues
  due_at: Millis,
}

// The better repair rescues more for each fragment. In a tie, it's the more urgent.
pub fn Repair.beats(self, other: Repair) -> Bool {
  ours = Int(@worth) * other.cost
  theirs = Int(other.worth) * @cost
  ours > theirs or (ours == theirs and @due_at < other.due_at)
}

// A quota rules out the fragments that it would leave useless. It doesn't change any repair's
// value.
pub fn best(delivery: Delivery, budget: Budget, quota: Quota?) -> Repair? {
  claim if result is some(repair) { delivery.is_worth_resending(repair.first, budget, quota) }

  // Nothing that's worth resending is overlooked.
  claim if result is none {
    every position in 0..delivery.transfers.size {
      not delivery.is_worth_resending(position, budget, quota)
    }
  }

  losses = delivery.losses()
  if losses.all(lost => lost == 0) { return none }

  is_helpful = quota.map(own => delivery.find_helpful(losses, budget, own))
  var leader: Repair? = none
  for target in 0..losses.size {
    invariant if leader is some(repair) { delivery.is_worth_resending(repair.first, budget, quota) }

    invariant if leader is none {
      every done in 0..target {
        every position, lost in losses {
          if lost > 0 and relies_on(delivery.group.frames, done, position) {
            not delivery.can_be_mended_by(done, budget)
              or (quota is some(own) and not delivery.can_be_mended_by(done, own))
          }
        }
      }
    }

    first = first_damaged(delivery.group.chains[target], losses) else continue
    if is_helpful is some(helps) and not helps[first] { continue }
    if not delivery.has_hope(target, losses, budget) { continue }
    (cost, worth) = appraise(delivery, target, losses, budget)
    repair = Repair { first, cost, worth, due_at: delivery.group.frames[target].due_at }
    if leader is some(rival) and not repair.beats(rival) { continue }
    leader = repair
  }

  leader
}

fn first_damaged(chain: [Bool; max_frames], losses: [LossCount]) -> Position? {
  require losses.size <= max_frames

  for position, lost in losses {
    if chain[position] and lost > 0 { return position }
  }

  none
}

// Returns the cost of mending `target`'s chain, and the worth of every frame which that rescues.
// Fragments that are in flight or not yet sent are expected to arrive.
fn appraise(
  delivery: Delivery,
  target: Position,
  losses: [LossCount],
  budget: Budget,
) -> (Cost, u8) {
  require losses.size == delivery.transfers.size

  // How many of the repair's fragments each frame waits for, or none if they aren't enough.
  var waits: [Cost?; max_frames] = [none; max_frames]
  var cost = 0, rescued = 0
  for position, frame in delivery.group.frames {
    var wait = longest_wait(waits, frame.needs) else continue
    if losses[position] > 0 {
      if not delivery.group.chains[target][position] { continue }
      cost += losses[position]
      wait = cost
    }

    waits[position] = wait
    if wait > 0 and not delivery.is_abandoned[position] and budget.can_send(wait, frame.due_at) {
      rescued += 1
    }
  }

  (cost, u8(rescued * frame_worth(delivery.group.scene)))
}

fn longest_wait(waits: [Cost?; max_frames], needs: [Position]) -> Cost? {
  var longest: Cost = 0
  for need in needs { longest = max(longest, try waits[need]) }
  longest
}
