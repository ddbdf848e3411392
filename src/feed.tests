fn feed_from(now: Uptime) -> Feed { Feed(Join { court: 0, name: "north" }, 300, now) }

fn Feed.sent_at(edit self, now: Uptime) -> List<(u32, Position)> {
  @advance(now)
  var frames = @send_ready(now).map(fragment => (fragment.group, fragment.position))
  frames.dedup()
  frames
}

test "a feed starts at a key frame, and sends each frame once, when it's ready" {
  var feed = feed_from(730)
  expect feed.sent_at(990) == []
  expect feed.sent_at(1000) == [(2, 0)]
  expect feed.sent_at(1010) == []
  expect feed.sent_at(1040) == [(2, 1), (2, 2)]
}
