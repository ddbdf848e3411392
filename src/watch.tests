// A real screen watches one server and then its successor, on a network that repeats one of the
// first server's datagrams after the restart.
import fake_net
import sim
import ./config { Settings }
import ./venue

// Sends the datagram numbered `original` again, with the first that leaves at `again_at_ms` or
// later.
type Echo { original: Int, again_at_ms: Int, count: Int = 0, kept: (net.Peer, List<u8>)? = none }

Echo is Udp {
  forward listen, connect, connect_public, write, write_all, send, send_public
  forward receive, receive_now, reply_all, close

  fn reply(edit self, socket: net.Socket, to: net.Peer, bytes: [u8]) -> Udp.reply {
    if @count == @original { @kept = (to, copy bytes) }
    @count += 1
    if Sim.now() >= @again_at_ms and @kept.take() is some((peer, straggler)) {
      _ = Udp.reply(socket, peer, straggler)
    }

    Udp.reply(socket, to, bytes)
  }
}

const restart_ms = 1300

fn expect_clean_restart(take echo: Echo) {
  options = Settings { capacity: 0, delay: 300, screens_per_host: 1 }
  var network = echo
  _ = tasks.all(
    () => for stop_at_ms in [restart_ms, restart_ms + 2400] {
      with Udp = edit network { venue.serve_until(stop_at_ms, options) }
    },
    () => venue.watch_for(4s),
  )

  expect network.count > network.original and network.kept is none
  expect venue.printed_by_screens() == [
    "    0.5s rally ######################### 25/25",
    "    1.0s rally ######################### 25/25",
  ]
}

test "a fragment from a server that ran for a second doesn't make all of the next one's late"
    with fake_net {
  expect_clean_restart(Echo { original: 200, again_at_ms: restart_ms + 500 })
}

// The first server sends more datagrams than this, and the first of them is a challenge.
type Original = Int where 0 <= it <= 200
type Lateness = Int where 0 <= it <= 2000

test "nothing that the first server sent spoils the next one's footage" (
  original: Original,
  lateness_ms: Lateness,
) with fake_net {
  expect_clean_restart(Echo { original: each(original, 0), again_at_ms: restart_ms + lateness_ms })
}

const long_run_ms = 15 * 60_000

// Sends the first server's last fragment again, half a second after the second's footage begins,
// and notes when the second gets a report that it accepts.
type Handover {
  straggler: (net.Peer, List<u8>)? = none,
  again_at_ms: Int? = none,
  tokens: Map<net.Peer, u64> = Map(),
  seated: net.Peer? = none,
  accepted_at_ms: List<Int> = [],
}

Handover is Udp {
  forward listen, connect, connect_public, write, write_all, send, send_public
  forward receive_now, reply_all, close

  fn reply(edit self, socket: net.Socket, to: net.Peer, bytes: [u8]) -> Udp.reply {
    match wire.decode_message(bytes) else panic("the server sends only messages") {
      :fragment(_) if Sim.now() <= long_run_ms => @straggler = (to, copy bytes)
      :fragment(_) => {
        @again_at_ms = @again_at_ms else (Sim.now() + 500)
        @seated = to
      }
      :challenge(token) => @tokens[to] = token
      :summary(_) | :full => {}
    }

    if Sim.now() == @again_at_ms and @straggler.take() is some((peer, straggler)) {
      _ = Udp.reply(socket, peer, straggler)
    }

    Udp.reply(socket, to, bytes)
  }

  fn receive(edit self, socket: net.Socket, edit into: List<u8>, max_bytes: Int) -> Udp.receive {
    received = Udp.receive(socket, edit into, max_bytes)
    if received is :ok(_, sender)
        and sender == @seated
        and wire.decode_request(into) is some(request)
        and request.token == @tokens.get(sender)
        and request.command is :report(report)
        and report.through <= Sim.now() - long_run_ms {
      @accepted_at_ms.push(Sim.now())
    }

    received
  }
}

test "a fragment from a server that ran for 15 minutes doesn't stop the reports for a second"
    with fake_net {
  set_time_limit(120s)
  var network = Handover {}
  _ = tasks.all(
    () => for stop_at_ms in [long_run_ms, long_run_ms + 6000] {
      with Udp = edit network { venue.serve_until(stop_at_ms) }
    },
    () => {
      _ = tasks.sleep(Duration.from_ms(long_run_ms - 900))
      venue.watch_until(long_run_ms + 5900)
    },
  )

  again_at_ms = network.again_at_ms else panic("the second server sent no footage")
  expect network.straggler is none

  // The first report after the straggler may have been on its way already.
  expect network.accepted_at_ms.any(at => 20 < at - again_at_ms <= 1000)
  expect venue.printed_by_screens().map(line => line.last_bytes(6)) == List.filled(9, " 25/25")
}
