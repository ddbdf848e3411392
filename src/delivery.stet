// One group of frames on its way to one screen.
part proofs/delivery

import ./bucket { Bucket, Budget, Quota }
import ./group { FragmentIndex, Group, Millis, Position, max_frames, relies_on }
import ./tally { Outcome }
import ./transfer { LossCount, Receipt, Transfer }

pub type Delivery {
  pub readonly group: Group,
  pub readonly transfers: List<Transfer>,
  pub readonly is_abandoned: [Bool; max_frames] = [false; max_frames],
} where transfers.size == group.frames.size
  claim every position, frame in @group.frames {
    @transfers[position].fragments.size == frame.fragment_count
  }

  // A chain is abandoned as a whole.
  claim every position in 0..@transfers.size {
    every other in 0..@transfers.size {
      if relies_on(@group.frames, position, other) and @is_abandoned[other] {
        @is_abandoned[position]
      }
    }
  }

  // What's abandoned stays abandoned.
  claim every method {
    every position in 0..old @transfers.size {
      if (old @is_abandoned)[position] { @is_abandoned[position] }
    }
  }

  // Only a screen's receipt records that a frame is whole.
  claim every method except [acknowledge] {
    @transfers.size == old @transfers.size
      and every position, was in old @transfers { @transfers[position].whole_at == was.whole_at }
  }

  // Only the search for hopeless chains gives up on a frame.
  claim every method except [abandon_hopeless, abandon_chain] { @is_abandoned == old @is_abandoned }

pub fn Delivery.new(take group: Group) -> Delivery {
  claim result.is_fresh(0)

  transfers = group.frames.map(frame => Transfer(frame.fragment_count))
  Delivery { group, transfers }
}

pub spec fn Delivery.relies_on_abandoned(self, position: Int) -> Bool {
  any other in 0..@transfers.size {
    relies_on(@group.frames, position, other) and @is_abandoned[other]
  }
}

// Rule 2, for a frame that would be sent for the first time.
pub spec fn Delivery.is_ready(self, position: Int, now: Int) -> Bool {
  @group.frames.get(position) is some(frame)
    and frame.ready_at <= now
    and @transfers[position].fragments[0] is :unsent
    and not @relies_on_abandoned(position)
}

// Returns the frames that are to go out now for the first time.
pub fn Delivery.send_ready(edit self, now: Millis) -> List<Position> {
  claim every position: Position { result.has(position) == (old self).is_ready(position, now) }
  claim every position: Position { not @is_ready(position, now) }
  claim @has_marks_of(old self)

  var sent = List<Position>()
  for position, frame in @group.frames {
    invariant every each: Position {
      sent.has(each) == (each < position and (old self).is_ready(each, now))
    }

    invariant every each in 0..position { not @is_ready(each, now) }
    invariant every each in position..@transfers.size {
      identical(@transfers[each], (old @transfers)[each])
    }

    if frame.ready_at <= now and @transfers[position].is_unsent() and not @is_abandoned[position] {
      @transfers[position].send(now)
      sent.push(position)
    }
  }

  sent
}

pub spec fn Delivery.has_taken_in(
  self,
  earlier: Delivery,
  receipts: [Receipt],
  through: Int,
) -> Bool {
  identical(@group, earlier.group) and every position, transfer in @transfers {
    transfer.has_taken_in(
      earlier.transfers[position],
      receipts.get(position) else :partial(0),
      through,
    )
  }
}

// The screen has nothing of the frames past the end of `receipts`.
pub fn Delivery.acknowledge(edit self, receipts: [Receipt], through: Millis) {
  claim @has_taken_in(old self, receipts, through)

  for position in 0..@transfers.size {
    @transfers[position].acknowledge(receipts.get(position) else :partial(0), through)
  }
}

// The lost fragments that `target` is waiting for, among the first `count` frames.
spec fn losses_behind(group: Group, transfers: [Transfer], target: Int, count: Int) -> Int {
  decreases max(count, 0)

  transfer = transfers.get(count - 1) else return 0
  lost = if relies_on(group.frames, target, count - 1) {
    transfer.fragments.count(status => status is :lost)
  } else {
    0
  }

  losses_behind(group, transfers, target, count - 1) + lost
}

// Whether all that `target` is waiting for could be resent before it has to play. This hopes for
// the best: that it gets all that `payer` holds and earns, and that nothing more is lost.
pub spec fn Delivery.can_be_mended_by<Owner>(self, target: Int, payer: Bucket<Owner>) -> Bool {
  frame = @group.frames.get(target) else return false
  not @is_abandoned[target]
    and payer.allows(losses_behind(@group, @transfers, target, @transfers.size), frame.due_at)
}

pub fn Delivery.losses(self) -> List<LossCount> {
  @transfers.map(transfer => transfer.lost_count())
}

// `losses` is passed in so that it's counted once for all the frames.
pub fn Delivery.has_hope<Owner>(
  self,
  target: Position,
  losses: [LossCount],
  payer: Bucket<Owner>,
) -> Bool {
  require target < losses.size, losses.size == @transfers.size
  proved require every position, lost in losses { lost == @transfers[position].lost_count() }
  claim result == @can_be_mended_by(target, payer)

  var cost = 0
  for other, lost in losses {
    invariant cost == losses_behind(@group, @transfers, target, other)

    if @group.chains[target][other] { cost += lost }
  }

  not @is_abandoned[target] and payer.can_send(cost, @group.frames[target].due_at)
}

// Whether the budget could mend this frame in time, and so could any quota of its screen's.
spec fn Delivery.can_be_shown(self, target: Int, budget: Budget, quota: Quota?) -> Bool {
  @can_be_mended_by(target, budget) and (quota is not some(own) or @can_be_mended_by(target, own))
}

// Whether sending some of this frame could help any frame, itself or another, to be shown.
pub spec fn Delivery.can_help(self, position: Int, budget: Budget, quota: Quota?) -> Bool {
  any target in 0..@transfers.size {
    relies_on(@group.frames, target, position) and @can_be_shown(target, budget, quota)
  }
}

// Rule 1.
pub spec fn Delivery.is_worth_resending(
  self,
  position: Int,
  budget: Budget,
  quota: Quota?,
) -> Bool {
  @transfers.get(position) is some(transfer)
    and transfer.lost_count() > 0
    and @can_help(position, budget, quota)
}

pub spec fn Delivery.has_repair_worth_making(self, budget: Budget, quota: Quota?) -> Bool {
  any position in 0..@transfers.size { @is_worth_resending(position, budget, quota) }
}

pub fn Delivery.find_helpful(
  self,
  losses: [LossCount],
  budget: Budget,
  quota: Quota?,
) -> List<Bool> {
  require losses.size == @transfers.size
  proved require every position, lost in losses { lost == @transfers[position].lost_count() }
  claim result.size == losses.size
    and every position, is_helpful in result { is_helpful == @can_help(position, budget, quota) }

  has_hope = List.filled_by(losses.size, target => {
    @has_hope(target, losses, budget) and (quota is not some(own) or @has_hope(target, losses, own))
  })

  List.filled_by(losses.size, position => {
    any target in 0..losses.size { @group.chains[target][position] and has_hope[target] }
  })
}

// Whether a frame that plays at `deadline` needs this one, and the budget could mend it in time.
pub spec fn Delivery.is_needed_at(self, position: Int, deadline: Int, budget: Budget) -> Bool {
  any target, frame in @group.frames {
    frame.due_at == deadline
      and relies_on(@group.frames, target, position)
      and @can_be_mended_by(target, budget)
  }
}

// Rule 2 for a lost fragment, and how late its repair may leave. That time goes by the budget
// alone. Whether a quota allows the repair is for `is_worth_resending` to say.
pub spec fn Delivery.is_useful_until(
  self,
  position: Int,
  index: Int,
  deadline: Int,
  budget: Budget,
) -> Bool {
  @transfers.get(position) is some(transfer)
    and transfer.fragments.get(index) is some(:lost)
    and @is_needed_at(position, deadline, budget)
    and not @relies_on_abandoned(position)
}

// Whether this is `earlier`, but for at most `count` lost fragments that are on their way again.
pub spec fn Delivery.is_mending_of(self, earlier: Delivery, count: Int) -> Bool {
  identical(@group, earlier.group)
    and @is_abandoned == earlier.is_abandoned
    and (every position, transfer in @transfers {
      earlier.transfers.get(position) is some(was) and transfer.is_mending_of(was)
    })
    and every target in 0..@transfers.size {
      losses_behind(@group, earlier.transfers, target, @transfers.size)
        <= losses_behind(@group, @transfers, target, @transfers.size) + count
    }
}

// `useful_until` is the last deadline that the fragment can help a frame to meet.
pub data Resend { index: FragmentIndex, useful_until: Millis }

// This is the only way to send a fragment again, so every caller has to prove that it's worth it
// by the budget. `Station.resend`, which holds any quota, asks the same with the quota.
pub fn Delivery.resend(edit self, position: Position, edit budget: Budget) -> Resend {
  require position < @transfers.size, budget.can_spend()
  proved require @is_worth_resending(position, budget, quota: none)
  claim not @relies_on_abandoned(position)
  claim (old @transfers)[position].fragments[result.index] is :lost
  claim result.index < @group.frames[position].fragment_count
  claim (old self).is_useful_until(position, result.index, result.useful_until, old budget)
  claim @is_mending_of(old self, 1) and budget.is_left_of(old budget, 1)

  useful_until = @last_deadline_helped(position, budget)
  budget.spend()
  index = @transfers[position].resend(budget.now)
  prove every target in 0..@transfers.size {
    losses_behind(@group, old @transfers, target, @transfers.size)
      <= losses_behind(@group, @transfers, target, @transfers.size) + 1
  } by {
    one_resend_mends_one_loss(@group, old @transfers, @transfers, position, target, @transfers.size)
  }

  Resend { index, useful_until }
}

fn Delivery.last_deadline_helped(self, position: Position, budget: Budget) -> Millis {
  claim result == budget.now or @is_needed_at(position, result, budget)
  claim every target, frame in @group.frames {
    if relies_on(@group.frames, target, position) and @can_be_mended_by(target, budget) {
      frame.due_at <= result
    }
  }

  losses = @losses()
  var latest = budget.now
  for target, frame in @group.frames {
    if frame.due_at > latest
        and @group.chains[target][position]
        and @has_hope(target, losses, budget) {
      latest = frame.due_at
    }
  }

  latest
}

spec fn Delivery.is_hopeless(self, position: Int, budget: Budget, quota: Quota?) -> Bool {
  @transfers.get(position) is some(transfer)
    and transfer.needs_sending()
    and not @can_help(position, budget, quota)
}

fn Delivery.find_hopeless(self, budget: Budget, quota: Quota?) -> List<Bool> {
  claim result.size == @transfers.size
  claim every position, is_found in result { is_found == @is_hopeless(position, budget, quota) }

  is_helpful = @find_helpful(@losses(), budget, quota)
  List.filled_by(is_helpful.size, position => {
    @transfers[position].needs_sending() and not is_helpful[position]
  })
}

// Rule 4. Whether this is `earlier` with its hopeless frames abandoned, and none that had hope.
pub spec fn Delivery.is_pruning_of(self, earlier: Delivery, budget: Budget, quota: Quota?) -> Bool {
  identical(@group, earlier.group)
    and identical(@transfers, earlier.transfers)
    and every position in 0..@transfers.size {
      if @is_abandoned[position] {
        not earlier.can_be_shown(position, budget, quota)
      } else {
        not earlier.is_abandoned[position] and not earlier.is_hopeless(position, budget, quota)
      }
    }
}

// Whether nothing has been sent, and only frames that have already had to play are abandoned.
pub spec fn Delivery.is_fresh(self, now: Int) -> Bool {
  (every transfer in @transfers { transfer.fragments.all(status => status is :unsent) })
    and every position, frame in @group.frames {
      if @is_abandoned[position] { frame.due_at < now }
    }
}

// Gives up on each incomplete frame that can no longer help, and on all that depends on it.
pub fn Delivery.abandon_hopeless(edit self, budget: Budget, quota: Quota?) {
  claim @is_pruning_of(old self, budget, quota)

  is_hopeless = @find_hopeless(budget, quota)
  spec before = self
  for position in 0..is_hopeless.size {
    invariant every target in 0..@transfers.size {
      if before.is_abandoned[target] or (target < position and is_hopeless[target]) {
        @is_abandoned[target]
      }
    }

    if is_hopeless[position] { @abandon_chain(position) }
  }
}

fn Delivery.abandon_chain(edit self, root: Position) {
  claim every position in 0..@transfers.size {
    @is_abandoned[position]
      == (old @is_abandoned[position] or relies_on(@group.frames, position, root))
  }

  prove every position in 0..@transfers.size {
    every other in 0..@transfers.size {
      if relies_on(@group.frames, position, other) and relies_on(@group.frames, other, root) {
        relies_on(@group.frames, position, root)
      }
    }
  } by {
    group.reliance_is_transitive(@group.frames, position, other, root)
  }

  // Only the finished chain meets the type's claim, so it's marked on a copy.
  var is_abandoned = @is_abandoned
  for position in 0..max_frames {
    if @group.chains[position][root] { is_abandoned[position] = true }
  }

  @is_abandoned = is_abandoned
}

spec fn Delivery.arrived_whole(self, position: Int, deadline: Int) -> Bool {
  transfer = @transfers.get(position) else return false
  transfer.fragments.size == @group.frames[position].fragment_count
    and (every status in transfer.fragments { status is :arrived })
    and transfer.whole_at is some(at)
    and at <= deadline
}

fn Delivery.is_viewable(self, position: Position) -> Bool {
  require position < @transfers.size

  // A frame is viewable just when it and everything it depends on arrived whole and in time.
  claim result == every other in 0..@transfers.size {
    if relies_on(@group.frames, position, other) {
      @arrived_whole(other, @group.frames[position].due_at)
    }
  }

  due_at = @group.frames[position].due_at
  for other, transfer in @transfers {
    if @group.chains[position][other] and not transfer.is_whole_by(due_at) { return false }
  }

  true
}

// Rule 3, and what the other marks mean.
pub spec fn Delivery.deserves(self, position: Int, outcome: Outcome) -> Bool {
  frame = @group.frames.get(position) else return false
  was_on_time = every other in 0..@transfers.size {
    if relies_on(@group.frames, position, other) { @arrived_whole(other, frame.due_at) }
  }

  was_sent = @transfers[position].fragments[0] is not :unsent
  match outcome {
    :viewable => was_on_time
    :abandoned => not was_on_time and @is_abandoned[position] and was_sent
    :withheld => not was_on_time and @is_abandoned[position] and not was_sent
    :missed => not was_on_time and not @is_abandoned[position]
  }
}

pub spec fn Delivery.has_marks_of(self, other: Delivery) -> Bool {
  identical(@group, other.group) and every position in 0..@transfers.size {
    every outcome: Outcome {
      @deserves(position, outcome) == other.deserves(position, outcome)
    }
  }
}

pub fn Delivery.outcomes(self) -> List<Outcome> {
  claim result.size == @transfers.size
  claim every position, outcome in result { @deserves(position, outcome) }

  List.filled_by(@transfers.size, position => @outcome(position))
}

fn Delivery.outcome(self, position: Position) -> Outcome {
  require position < @transfers.size

  if @is_viewable(position) { return :viewable }
  if not @is_abandoned[position] { return :missed }
  if @transfers[position].is_unsent() { :withheld } else { :abandoned }
}
