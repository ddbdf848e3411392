// A real screen watches one server and then its successor, on a network that repeats one of the
// first server's datagrams after the restart.
import fake_net
import sim
import server/fakes { FakeSignal }
import ./server
import ./station { Settings }

// Sends the datagram numbered `original` again, with the first that leaves at `again_at_ms` or
// later.
type Echo { original: Int, again_at_ms: Int, count: Int = 0, kept: (net.Peer, List<u8>)? = none }

Echo is Udp {
  forward listen, connect, connect_public, write, write_all, send, send_public
  forward receive, receive_now, reply_all, close

  fn reply(edit self, socket: net.Socket, to: net.Peer, bytes: [u8]) -> Udp.reply {
    if @count == @original { @kept = (to, copy bytes) }
    @count += 1
    if Sim.now() >= @again_at_ms and @kept.take() is some((peer, straggler)) {
      _ = Udp.reply(socket, peer, straggler)
    }

    Udp.reply(socket, to, bytes)
  }
}

const restart_ms = 1300

fn expect_clean_restart(take echo: Echo) {
  options = Settings { capacity: 0, delay: 300, screens_per_host: 1 }
  address = settings.parse_peer("127.0.0.1:8090") else panic("that's an address")
  var network = echo
  _ = tasks.all(
    () => for stop_at_ms in [restart_ms, restart_ms + 2400] {
      with Udp = edit network, Signal = FakeSignal { at_ms: stop_at_ms } {
        server.serve(net.listen_udp("127.0.0.1", 8090), options)
      }
    },
    () => with Signal = FakeSignal {} { watch(address, Join { court: 1, name: "north" }, 0, 4s) },
  )

  expect network.count > network.original and network.kept is none
  lines = Console.print.calls.map(call => call.args.t)
  expect lines.filter(line => not line.starts_with("screen=")) == [
    "    0.5s rally ######################### 25/25",
    "    1.0s rally ######################### 25/25",
  ]
}

test "a fragment from a server that ran for a second doesn't make all of the next one's late"
    with fake_net {
  expect_clean_restart(Echo { original: 200, again_at_ms: restart_ms + 500 })
}

// The first server sends more datagrams than this, and the first of them is a challenge.
type Original = Int where 0 <= it <= 200
type Lateness = Int where 0 <= it <= 2000

test "nothing that the first server sent spoils the next one's footage" (
  original: Original,
  lateness_ms: Lateness,
) with fake_net {
  expect_clean_restart(Echo { original: each(original, 0), again_at_ms: restart_ms + lateness_ms })
}
