fn spent_after_resting(rate: ReservedRate, rest_ms: Millis) -> Int {
  var allowance = Allowance(rate), count = 0
  allowance.advance(rest_ms)
  while allowance.can_spend() {
    allowance.spend()
    count += 1
  }

  count
}

test spent_after_resting {
  80, 0         => 0
  80, 100       => 8
  80, 3_600_000 => 41
  1, 999        => 0
  1, 1000       => 1
  1, 3_600_000  => 1
  2, 3_600_000  => 2
}
