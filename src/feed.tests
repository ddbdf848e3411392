fn feed_from(now: Uptime) -> Feed { Feed(Join { court: 0, name: "north" }, 300, now, 0) }

fn Feed.sent_at(edit self, now: Uptime) -> List<(u32, Position)> {
  @advance(now)
  var frames = @send_ready(now).map(fragment => (fragment.group, fragment.position))
  frames.dedup()
  frames
}

test "a feed starts at a key frame, and sends each frame once, when it's ready" {
  var feed = feed_from(730)
  expect feed.sent_at(990) == []
  expect feed.sent_at(1000) == [(2, 0)]
  expect feed.sent_at(1010) == []
  expect feed.sent_at(1040) == [(2, 1), (2, 2)]
}

test "a report that comes after a group has played still counts, until the group is settled" {
  var feed = feed_from(0)
  for now in 0..500 by 20 { _ = feed.sent_at(now) }
  expect feed.settle(1299) == []

  holding = wire.Holding { group: 0, receipts: [:whole(0), :whole(20)] }
  feed.acknowledge(Report { through: 20, holdings: [holding] })
  [summary] = feed.settle(1300)[..] else panic("one group has played")
  expect summary.outcomes[..3] == [:viewable, :viewable, :missed]
  expect feed.tally(1300).rallies == tally.Score { viewable: 2, frames: 25 }
}

test "a report has room for every open group" {
  var feed = Feed(Join { court: 0, name: "north" }, 2000, 0, 0)
  for now in 0..5000 by 10 {
    feed.advance(now)
    expect feed.open.size <= wire.max_report_groups
    _ = feed.settle(now)
  }
}
