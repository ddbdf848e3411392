import random
import ./group { FragmentIndex, Frame }

const north = Join { court: 1, name: "north" }

// Half of a group's key frame.
fn half(index: FragmentIndex, sent_at: Millis, number: u32 = 0) -> Message {
  frame = Frame { fragment_count: 2, needs: [], ready_at: 0, due_at: 300 }
  :fragment(Fragment { sent_at, group: number, position: 0, index, frame })
}

test "a frame is whole when its last fragment arrives, and a duplicate adds nothing" {
  var screen = Screen(north)
  _ = screen.receive(half(1, 500), 7000)
  _ = screen.receive(half(1, 500), 7001)
  expect screen.holdings[0].receipts == [:partial(0b10)]

  _ = screen.receive(half(0, 500), 7080)  // It was held up for 80 ms.
  _ = screen.receive(half(0, 500), 7090)
  expect screen.holdings[0].receipts == [:whole(580)]
}

test "a frame that was held up is late, even if it's the first to arrive" {
  var screen = Screen(north)
  for index in 0..2 { _ = screen.receive(half(index, 500), 7000) }
  _ = screen.receive(half(0, 1500, 2), 7000)
  expect screen.report(7000)?.holdings.first() == Holding { group: 0, receipts: [:whole(1500)] }
}

test "a screen's clock that runs fast doesn't make frames look late" {
  var screen = Screen(north)
  for second in 0..3600 {
    _ = screen.receive(half(0, 1000 * second), 1000 * second + second / 10)
  }

  _ = screen.receive(half(1, 3_600_000), 3_600_360)
  expect screen.holdings[0].receipts == [:whole(3_600_000)]
}

test "a report leaves time for stragglers, and a screen that hears nothing joins again" {
  var screen = Screen(north)
  _ = screen.receive(half(0, 500), 0)
  expect screen.report(5)?.through == 485
  expect screen.report(999)?.through == 499
  expect screen.next_request(1000).command == :join(north)
}

test "one fragment that's overtaken by 300 ms makes a screen allow 100 ms, for five seconds" {
  var screen = Screen(north)
  for now in 1000..8000 by 20 {
    _ = screen.receive(half(0, now), now)
    if now == 2000 { _ = screen.receive(half(1, 1700), now) }
    expect screen.report(now)?.through == now - if 2000 <= now < 7000 { 100 } else { 20 }
  }
}

test "a pause partway through a frame doesn't make the rest of it lost" {
  var screen = Screen(north), sent = transfer.Transfer(2)
  sent.send(500)
  _ = screen.receive(half(0, 500), 0)
  report = screen.report(50) else panic("footage has arrived")
  sent.acknowledge(report.holdings[0].receipts[0], report.through)
  expect sent.lost_count() == 0
}

test "only a new token makes a screen start afresh" {
  var screen = Screen(north)
  _ = screen.receive(:challenge(7), 0)
  _ = screen.receive(half(0, 500), 0)
  _ = screen.receive(:challenge(7), 0)
  expect screen.holdings.size == 1

  _ = screen.receive(:challenge(8), 0)
  expect screen.holdings == []
  expect screen.next_request(0) == Request { token: 8, command: :join(north) }
}

test "a screen keeps the newest groups that aren't settled" {
  var screen = Screen(north)
  for number in 0..10 { _ = screen.receive(half(0, 500, u32(number)), 0) }
  _ = screen.receive(half(0, 500, 1), 0)
  expect screen.holdings.map(holding => holding.group) == [3, 4, 5, 6, 7, 8, 9]

  _ = screen.receive(:summary(wire.Summary { group: 7, scene: :rally, outcomes: [] }), 0)
  expect screen.holdings.map(holding => holding.group) == [8, 9]
}

test "a straggler from an earlier server doesn't stop the reports for good" {
  var screen = Screen(north)
  _ = screen.receive(half(0, 900_000, 1800), 0)
  _ = screen.receive(half(0, 3500, 7), 3500)
  expect screen.report(3520)
    == Report { through: 3499, holdings: [Holding { group: 7, receipts: [:partial(1)] }] }
}

test "a repeat that ends an outage doesn't make a screen forget what it holds" {
  var screen = Screen(north)
  _ = screen.receive(half(0, 480), 480)
  _ = screen.receive(half(0, 500, 1), 500)
  _ = screen.receive(half(0, 480), 1600)
  _ = screen.receive(half(1, 1620, 1), 1620)
  expect screen.holdings.last() == Holding { group: 1, receipts: [:whole(1620)] }
}

// The link is prompt at first, and then slower. The screen falls back as the frame of group 1
// becomes whole, at 3100 + `delay_ms`.
fn just_fallen_back(delay_ms: Int) -> Screen {
  var screen = Screen(north)
  _ = screen.receive(half(0, 0), 0)
  for sent_at in 100..3100 by 500 { _ = screen.receive(half(0, sent_at, 1), sent_at + delay_ms) }
  expect screen.receive(half(1, 3100, 1), 3100 + delay_ms) == delay_ms - 3
  screen
}

test "a late frame stays late through a fall back, a repeat and a slightly faster fragment" {
  var screen = just_fallen_back(400)
  _ = screen.receive(half(1, 3100, 1), 3505)
  _ = screen.receive(half(0, 3120, 2), 3510)
  expect screen.holdings[1] == Holding { group: 1, receipts: [:whole(3497)] }
}

test "a screen that has fallen back catches up with one prompt fragment" {
  var screen = just_fallen_back(400)
  _ = screen.receive(half(0, 3600, 2), 3600)
  _ = screen.receive(half(1, 3600, 2), 4000)
  expect screen.holdings[2] == Holding { group: 2, receipts: [:whole(4000)] }
}

data Landing { at: Uptime, sent_at: Millis, number: u32, index: FragmentIndex }

// The first fragment arrives at once, and the others are sparse, repeated, and maybe seconds late.
fn random_landings(seed: u64) -> List<Landing> {
  var rng = random.new(seed)
  var landings: List<Landing> = [Landing { at: 0, sent_at: 0, number: 0, index: 0 }]
  for _ in 0..12 {
    number = rng.below(max_report_groups)
    sent_at = 500 * number + rng.below(2500)
    delay = if rng.chance(0.5) { rng.below(8000) } else { 0 }
    landings.push(Landing {
      at: sent_at + delay,
      sent_at,
      number: u32(number),
      index: rng.below(2),
    })
  }

  landings.sorted_by(landing => landing.at)
}

test "a screen knows what arrived, and when, for as long as its group may be open" (seed: u64) {
  var screen = Screen(north), arrived_at = Map<(u32, Int), Int>(), last_prompt = 0
  for landing in random_landings(seed) {
    _ = screen.receive(half(landing.index, landing.sent_at, landing.number), landing.at)
    _ = arrived_at.get_or_insert((landing.number, landing.index), landing.at)
    if landing.at == landing.sent_at { last_prompt = landing.at }
    for (number, index), at in arrived_at {
      // Even at the longest delay, a group is summed up three seconds after it begins.
      if landing.at >= 500 * Int(number) + 3000 { continue }
      receipt =
        screen.holdings.first_where(each => each.group == number)?.receipts.first() else :partial(0)
      expect receipt.has(index)

      // After a longer outage than that, a screen may set its clock as a new one would.
      if receipt is :whole(whole_at) and landing.at - last_prompt <= 3000 {
        expect whole_at >= at - at / 1000
      }
    }
  }
}

// The rule in PROTOCOL.md's words, which looks back over every fragment that has arrived.
fn time_allowed(arrivals: [Arrival], local: Int) -> Int {
  var latest = 0, largest = 0
  for arrival in arrivals {
    latest = max(latest, arrival.sent_at)
    if local - arrival.local < 5000 { largest = max(largest, latest - arrival.sent_at) }
  }

  min(20 + largest, 100)
}

test "a report allows for just the overtaking that a model has seen" (seed: u64) {
  var rng = random.new(seed), screen = Screen(north), arrivals = List<Arrival>()
  for now in 1000..20_000 by 250 {
    by_ms = if rng.chance(0.2) { rng.below(100) } else { 0 }
    for sent_at in [now, now - by_ms] {
      _ = screen.receive(half(0, sent_at), now)
      arrivals.push(Arrival { sent_at, local: now })
    }

    // The time runs on while the link is quiet, but the newest batch is never reported lost.
    local = now + rng.below(120)
    allowed = time_allowed(arrivals, local)
    counted_to = if allowed > 20 and local > now { local - 1 } else { local }
    expect screen.report(local)?.through == min(counted_to - allowed, now - 1)
  }
}
