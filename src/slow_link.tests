// A real screen watches a server with the default settings, over a link whose delay changes. The
// tests go by what the two of them print.
import fake_net
import net
import sim
import tasks
import ./totals
import ./venue { printed }

// What the server sends from this time on takes this long. If `survivors` is set, all but the first
// so many datagrams are lost.
data Stretch { from_ms: Int, delay_ms: Int, survivors: Int? = none }

fn delayed(from_ms: Int, delay_ms: Int) -> Stretch { Stretch { from_ms, delay_ms } }

data Queued { due_ms: Int, to: net.Peer, bytes: List<u8> }

// It keeps datagrams in order, and lets them out when the server listens, as it does in each tick.
type SlowLink { stretches: List<Stretch>, queue: Deque<Queued> = Deque() }

SlowLink is Udp {
  forward listen, connect, connect_public, write, write_all, send, send_public
  forward receive_now, reply_all, close

  fn reply(edit self, _socket: net.Socket, to: net.Peer, bytes: [u8]) -> Udp.reply {
    edit stretch = @stretches.last_where(each => each.from_ms <= Sim.now())
      else panic("the first stretch begins at 0")
    if stretch.survivors == 0 { return :sent }
    stretch.survivors = stretch.survivors.map(count => count - 1)
    @queue.push_back(Queued { due_ms: Sim.now() + stretch.delay_ms, to, bytes })
    :sent
  }

  fn receive(edit self, socket: net.Socket, edit into: List<u8>, max_bytes: Int) -> Udp.receive {
    while @queue.first() is some(next) and next.due_ms <= Sim.now() {
      _ = Udp.reply(socket, next.to, next.bytes)
      _ = @queue.pop_front()
    }

    Udp.receive(socket, edit into, max_bytes)
  }
}

// The way from the screen to the server. It lets datagrams out when the screen next writes.
type WayBack { stretch: Stretch, queue: Deque<(Int, List<u8>)> = Deque() }

WayBack is Udp {
  forward listen, connect, connect_public, write_all, send, send_public
  forward receive, receive_now, reply, reply_all, close

  fn write(edit self, socket: net.Socket, bytes: [u8]) -> Udp.write {
    delay_ms = if Sim.now() >= @stretch.from_ms { @stretch.delay_ms } else { 0 }
    @queue.push_back((Sim.now() + delay_ms, copy bytes))
    while @queue.first() is some((due_ms, next)) and due_ms <= Sim.now() {
      _ = Udp.write(socket, next)
      _ = @queue.pop_front()
    }

    :sent
  }
}

fn watch_over(stretches: [Stretch], stay_ms: Int, back: Stretch = delayed(0, 0)) {
  sim.set_max_delay(0ms)  // The delays are the link's alone.
  var network = SlowLink { stretches: [delayed(0, 0)] + stretches }
  _ = tasks.all(
    () => with Udp = edit network { venue.serve_until(stay_ms + 100) },
    () => with Udp = WayBack { stretch: back } { venue.watch_for(Duration.from_ms(stay_ms)) },
  )
}

// Each group from the one that begins at `first_ms` to the one at `last_ms` has this score.
fn expect_groups(first_ms: Int, last_ms: Int, score: Str) {
  for start in first_ms..=last_ms by 500 {
    label = "{start / 1000}.{start % 1000 / 100}s"
    line = printed().first_where(each => each.trim().starts_with(label)) else "no line for {label}"
    expect line.ends_with(" {score}")
  }
}

// The screen has fallen back just so many times, and each is within 20 ms of its figure.
fn expect_fall_backs(figures: [Int]) {
  lines = printed().filter(line => line.starts_with("fell back"))
  expect lines.size == figures.size
  for at, figure in figures {
    expect any ms in figure - 20..=figure + 20 { lines[at] == "fell back {ms} ms" }
  }
}

test "the picture comes back when a link stays 400 ms slower" with fake_net {
  watch_over([delayed(3000, 400)], 30_000)
  expect_groups(500, 2500, "25/25")
  expect_groups(3000, 5000, "0/25")
  expect_groups(7000, 28_000, "25/25")
  expect_fall_backs([400])

  // Of the whole stay's 1,461 frames, six groups were late, and seven were yet to be confirmed.
  expect totals.ended_stays(venue.output(), "north").size == 1
  expect printed().has(
    "screen=north court=1 state=left rally=575/575 break=729/886 abandoned=0 withheld=0 resent=0"
  )
}

test "a screen falls back three seconds after the first slow fragment arrives" with fake_net {
  stay_ms = each(6380, 6420)
  watch_over([delayed(3000, 400)], stay_ms)
  expect printed().has("fell back 397 ms") == (stay_ms > 6400)
}

test "two short spells of delay don't add up to a fall back" with fake_net {
  watch_over([delayed(3000, 400), delayed(5000, 0), delayed(6000, 400), delayed(8000, 0)], 15_000)
  expect_fall_backs([])
  expect_groups(3000, 4500, "0/25")
  expect_groups(6000, 7500, "0/25")
  expect_groups(8500, 13_500, "25/25")
}

test "a screen doesn't fall back for 40 ms" with fake_net {
  watch_over([delayed(3000, 40)], 15_000)
  expect_fall_backs([])
  expect_groups(500, 13_500, "25/25")
}

test "a screen falls back for 100 ms, and loses no frame by it" with fake_net {
  watch_over([delayed(3000, 100)], 15_000)
  expect_fall_backs([100])
  expect_groups(500, 13_500, "25/25")
}

test "a screen falls back again when its link slows again" with fake_net {
  watch_over([delayed(3000, 300), delayed(10_000, 600)], 20_000)
  expect_fall_backs([300, 300])
  expect_groups(14_000, 18_000, "25/25")
}

test "a screen that has fallen back goes on playing when its link recovers" with fake_net {
  watch_over([delayed(3000, 400), delayed(12_000, 0)], 20_000)
  expect_fall_backs([400])
  expect_groups(13_000, 18_500, "25/25")
}

test "two slow fragments in an outage don't make a screen fall back" with fake_net {
  watch_over(
    [
      Stretch { from_ms: 3000, delay_ms: 0, survivors: 0 },
      Stretch { from_ms: 3100, delay_ms: 400, survivors: 1 },
      Stretch { from_ms: 6400, delay_ms: 400, survivors: 1 },
      delayed(7000, 0),
    ],
    12_000,
  )
  expect_fall_backs([])
  expect_groups(7000, 10_500, "25/25")
}

// The start of the last group to have played out, which takes 800 ms from when it begins to arrive.
fn last_played_by(time_ms: Int, delay_ms: Int) -> Int { (time_ms - delay_ms - 800) / 500 * 500 }

// With a rise on top, a longer one would be too slow for a group's last reports to count.
type FirstDelay = Int where 0 <= it <= 150
type Rise = Int where 0 <= it <= 600
type Onset = Int where 0 <= it <= 4000

test "within five seconds of any lasting step up in delay, a screen shows whole groups" (
  first_ms: FirstDelay,
  rise_ms: Rise,
  onset_ms: Onset,
) with fake_net {
  set_time_limit(120s)
  delay_ms = first_ms + rise_ms
  watch_over([delayed(0, first_ms), delayed(onset_ms, delay_ms)], onset_ms + 10_000)
  expect_groups(last_played_by(onset_ms + 5000, delay_ms), onset_ms + 7500, "25/25")
}

test "a screen shows whole groups however the two directions share a step of 600 ms" (down_ms: Rise)
    with fake_net {
  set_time_limit(120s)
  watch_over([delayed(1000, down_ms)], 10_000, delayed(1000, 600 - down_ms))
  expect_groups(last_played_by(6000, down_ms), 7500, "25/25")
}

type RiseLength = Int where 0 <= it <= 6000

// The smallest lag is then from early in the rise, so it can take one more fall back.
test "within eight seconds of the end of a gradual rise, a screen shows whole groups" (
  rise_ms: Rise,
  over_ms: RiseLength,
) with fake_net {
  set_time_limit(120s)
  delay_ms = each(rise_ms, 600)
  end_ms = 1000 + over_ms
  steps = List.filled_by(31, step => delayed(1000 + over_ms * step / 30, delay_ms * step / 30))
  watch_over(steps, end_ms + 11_000)
  expect_groups(last_played_by(end_ms + 8000, delay_ms), end_ms + 8500, "25/25")
}

// Every frame is sent at least 260 ms before it has to play.
type HarmlessDelay = Int where 0 <= it <= 260
type SpellLength = Int where 2500 <= it <= 4500

fn expect_harmless(delay_ms: HarmlessDelay, for_ms: SpellLength) {
  watch_over([delayed(3000, delay_ms), delayed(3000 + for_ms, 0)], 10_000)
  expect_groups(500, 8500, "25/25")
}

test "catching up just after a fall back doesn't count the delay twice" with fake_net {
  expect_harmless(200, 3400)
  expect_fall_backs([200])
}

test "a delay that makes no frame late costs none, whenever it ends" (
  delay_ms: HarmlessDelay,
  for_ms: SpellLength,
) with fake_net {
  set_time_limit(120s)
  expect_harmless(delay_ms, for_ms)
}
