// Lemmas about the losses along a chain.
part of delivery

proof fn one_resend_mends_one_loss(
  group: Group,
  before: [Transfer],
  after: [Transfer],
  position: Int,
  target: Int,
  count: Int,
) {
  require before.size == after.size
  require every at, transfer in before {
    transfer.lost_count() == after[at].lost_count() + if at == position { 1 } else { 0 }
  }

  claim losses_behind(group, before, target, count)
    <= losses_behind(group, after, target, count) + if position < count { 1 } else { 0 }
  decreases max(count, 0)

  if count > 0 {
    one_resend_mends_one_loss(group, before, after, position, target, count - 1)
  }
}

pub proof fn pruning_leaves_it_fresh(
  delivery: Delivery,
  earlier: Delivery,
  budget: Budget,
  quota: Quota?,
) {
  require delivery.is_pruning_of(earlier, budget, quota), earlier.is_fresh(0)
  require quota is not some(own) or own.now == budget.now
  claim delivery.is_fresh(budget.now)
}
