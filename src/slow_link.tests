// A real screen watches a server with the default settings, over a link whose delay changes. The
// tests go by what the two of them print.
import fake_net
import net
import settings
import sim
import tasks
import server/fakes { FakeSignal }
import ./server
import ./station { Settings }
import ./watch
import ./wire { Join }

// What the server sends from this time on takes this long.
data Stretch { from_ms: Int, delay_ms: Int }

fn delayed(from_ms: Int, delay_ms: Int) -> Stretch { Stretch { from_ms, delay_ms } }

data Queued { due_ms: Int, to: net.Peer, bytes: List<u8> }

// It keeps datagrams in order, and lets them out when the server listens, as it does in each tick.
type SlowLink { stretches: List<Stretch>, queue: Deque<Queued> = Deque() }

SlowLink is Udp {
  forward listen, connect, connect_public, write, write_all, send, send_public
  forward receive_now, reply_all, close

  fn reply(edit self, _socket: net.Socket, to: net.Peer, bytes: [u8]) -> Udp.reply {
    stretch = @stretches.last_where(each => each.from_ms <= Sim.now()) else delayed(0, 0)
    @queue.push_back(Queued { due_ms: Sim.now() + stretch.delay_ms, to, bytes })
    :sent
  }

  fn receive(edit self, socket: net.Socket, edit into: List<u8>, max_bytes: Int) -> Udp.receive {
    while @queue.first() is some(next) and next.due_ms <= Sim.now() {
      _ = Udp.reply(socket, next.to, next.bytes)
      _ = @queue.pop_front()
    }

    Udp.receive(socket, edit into, max_bytes)
  }
}

fn watch_over(stretches: [Stretch], stay_ms: Int) {
  sim.set_max_delay(0ms)  // The delays are the link's alone.
  options = Settings { capacity: 200, delay: 300, screens_per_host: 16 }
  address = settings.parse_peer("127.0.0.1:8090") else panic("that's an address")
  var network = SlowLink { stretches }
  _ = tasks.all(
    () => with Udp = edit network, Signal = FakeSignal { at_ms: stay_ms + 100 } {
      server.serve(net.listen_udp("127.0.0.1", 8090), options)
    },
    () => with Signal = FakeSignal {} {
      watch.watch(address, Join { court: 1, name: "north" }, 0, Duration.from_ms(stay_ms))
    },
  )
}

fn printed() -> List<Text> { Console.print.calls.map(call => call.args.t) }

// Each group from the one that begins at `first_ms` to the one at `last_ms` has this score.
fn expect_groups(first_ms: Int, last_ms: Int, score: Str) {
  for start in first_ms..=last_ms by 500 {
    label = "{start / 1000}.{start % 1000 / 100}s"
    line = printed().first_where(each => each.trim().starts_with(label)) else "no line for {label}"
    expect line.ends_with(" {score}")
  }
}

test "the picture comes back when a link stays 400 ms slower" with fake_net {
  watch_over([delayed(3000, 400)], 30_000)
  expect_groups(500, 2500, "25/25")
  expect_groups(3000, 5000, "0/25")
  expect_groups(7000, 28_000, "25/25")
}

// With a rise on top, a longer one would be too slow for a group's last reports to count.
type FirstDelay = Int where 0 <= it <= 150
type Rise = Int where 0 <= it <= 600
type Onset = Int where 0 <= it <= 4000

test "within five seconds of any lasting rise in delay, a screen shows whole groups" (
  first_ms: FirstDelay,
  rise_ms: Rise,
  onset_ms: Onset,
) with fake_net {
  set_time_limit(120s)
  delay_ms = first_ms + rise_ms
  watch_over([delayed(0, first_ms), delayed(onset_ms, delay_ms)], onset_ms + 10_000)

  // A group has played to its end 800 ms after it began to arrive.
  latest_start = onset_ms + 5000 - delay_ms - 800
  expect_groups(latest_start / 500 * 500, onset_ms + 7500, "25/25")
}
