// A real screen watches over a link that loses nothing, but whose datagrams overtake each other.
import fake_net
import net
import random
import sim
import tasks
import ./bucket { Rate }
import ./config { Settings }
import ./totals
import ./venue

data Delayed { due_ms: Int, sender: net.Peer, bytes: List<u8> }

// It delays each datagram on its way to the screen by 0 to `max_delay_ms`.
type UnevenLink { max_delay_ms: Int, rng: random.Rng, in_the_air: List<Delayed> = [] }

UnevenLink is Udp {
  forward listen, connect, connect_public, write, write_all, send, send_public
  forward receive_now, reply, reply_all, close

  fn receive(edit self, socket: net.Socket, edit into: List<u8>, max_bytes: Int) -> Udp.receive {
    loop {
      next = @in_the_air.find_min_by(each => each.due_ms)
      due_ms = next.map(at => @in_the_air[at].due_ms) else Int.max_value()
      if next is some(at) and due_ms <= Sim.now() {
        landed = @in_the_air.remove(at)
        into.extend(landed.bytes)
        return :ok(landed.bytes.size, landed.sender)
      }

      var bytes = List<u8>()
      wait = Duration.from_ms(due_ms - Sim.now())
      received = tasks.limit_waits(wait, () => Udp.receive(socket, edit bytes, max_bytes))
      if received is :ok(_, sender) {
        delay_ms = @rng.between(0, @max_delay_ms)
        @in_the_air.push(Delayed { due_ms: Sim.now() + delay_ms, sender, bytes })
      } else if Sim.now() < due_ms {
        return received
      }
    }
  }
}

fn expect_whole_picture(capacity: Rate, max_delay_ms: Int, seed: u64, stay_ms: Int) {
  sim.set_max_delay(0ms)  // The delays are the link's alone.
  var network = UnevenLink { max_delay_ms, rng: random.new(seed) }
  _ = tasks.all(
    () => with Udp = edit network { venue.watch_for(Duration.from_ms(stay_ms)) },
    () => venue.serve_until(stay_ms + 100, Settings { ..venue.defaults, capacity }),
  )

  groups = venue.printed_by_screens()
  first = groups.find_where(line => line.starts_with("    3.0s")) else panic("no line for 3.0s")
  expect groups[first..].map(line => line.last_bytes(6))
    == List.filled((stay_ms - 4000) / 500, " 25/25")
  expect totals.ended_stays(venue.output(), "north").last() is some(stay) and stay.tally.resent < 50
}

test "a link that delays each datagram by 0 to 60 ms shows every frame, and needs few repairs"
    with fake_net {
  expect_whole_picture(each(20, 0, 200), 60, 1, 22_000)
}

test "a fragment that arrives in the last millisecond of the wait isn't reported lost"
    with fake_net {
  expect_whole_picture(0, 60, each(3, 1001, 2000), 22_000)
}

type MaxDelay = Int where 0 <= it <= 60

test "a link that only reorders costs no frame, once the screen has seen how much" (
  max_delay_ms: MaxDelay,
  seed: u64,
) with fake_net {
  set_time_limit(120s)
  expect_whole_picture(0, each(max_delay_ms, 60), seed, 10_000)
}
