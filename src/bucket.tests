type SmallRate = Int where 0 <= it <= 3000
type Ticks = Int where 0 <= it <= 200

fn Bucket.spend_all(edit self) -> Int {
  var count = 0
  while @can_spend() {
    @spend()
    count += 1
  }

  count
}

test "the forecast is exactly what can then be spent" (rate: SmallRate, idle: Ticks, busy: Ticks) {
  var budget = new_budget(rate), spent = 0
  budget.advance(10 * idle)
  forecast = budget
  for tick in idle..=idle + busy {
    budget.advance(10 * tick)
    spent += budget.spend_all()
  }

  expect forecast.can_send(spent, budget.now) and not forecast.can_send(spent + 1, budget.now)
}

test "a long rest saves up only a short burst" {
  var budget = new_budget(200)
  budget.advance(3_600_000)
  expect budget.spend_all() == 11
}

test "nothing can be sent by a deadline that has passed" {
  var budget = new_budget(200)
  budget.advance(100)
  expect budget.can_send(1, 100) and not budget.can_send(0, 99)
}

fn quota_after_resting(rate: ShareRate, rest_ms: Millis) -> Int {
  var quota = new_quota(rate, 7003)
  quota.advance(7003 + rest_ms)
  quota.spend_all()
}

test quota_after_resting {
  80, 0                => 0
  80, 100              => 8
  80, 3_600_000        => 41
  1, 999               => 0
  1, 1000              => 1
  1, 3_600_000         => 1
  1_000_000, 3_600_000 => 500_001
}

fn allowance_after_resting(rate: ShareRate, rest_ms: Millis) -> Int {
  var allowance = new_allowance(rate)
  allowance.advance(rest_ms)
  allowance.spend_all()
}

test allowance_after_resting {
  80, 0         => 0
  80, 100       => 8
  80, 3_600_000 => 41
  1, 999        => 0
  1, 1000       => 1
  1, 3_600_000  => 1
  2, 3_600_000  => 2
}
