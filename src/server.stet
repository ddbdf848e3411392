// Connects the station to a socket. One task owns all the state.
import net
import siphash
import tasks
import ./footage { Uptime }
import ./station { Settings, Standing, Station }
import ./wire { Message, Request }

const tick_ms = 10
const standings_interval_ms = 10_000

type Server {
  socket: net.Socket,
  started: MonotonicTime,
  token_key: [u8; 16],
  station: Station<net.Peer>,
}

// Returns true if it was told to stop, and false if the socket failed.
pub fn serve(take socket: net.Socket, settings: Settings) -> Bool {
  var server = Server {
    socket,
    started: Clock.monotonic(),
    token_key: new_token_key(),
    station: station.new(settings),
  }

  was_told_to_stop = tasks.cancel_when(() => server.run(), () => { _ = Signal.wait_for_term() })
  print_standings(server.station.take_departures())
  print_standings(server.station.standings(server.now()))
  was_told_to_stop
}

fn print_standings(standings: [Standing]) {
  for standing in standings { Console.print(standing.line()) }
}

fn new_token_key() -> [u8; 16] {
  var key = [u8(0); 16]
  for at, byte in Random.bytes(16) { key[at] = byte }
  key
}

fn Server.now(self) -> Uptime {
  Uptime.of((Clock.monotonic() - @started).ms()) else panic("the server has run for 34 years")
}

fn Server.run(edit self) -> Bool {
  var next_standings = standings_interval_ms
  while not tasks.is_canceled() {
    now = @now()
    for outgoing in @station.tick(now) {
      if outgoing.useful_until is some(deadline) and @now() > deadline { continue }
      @send(outgoing.to, outgoing.message)
    }

    print_standings(@station.take_departures())
    if now >= next_standings {
      print_standings(@station.standings(now))
      next_standings = now + standings_interval_ms
    }

    next_tick = @started + Duration.from_ms((now + 1).round_up(tick_ms))

    // Even a server that's running behind has to hear from its screens.
    if not @receive_until(max(next_tick, Clock.monotonic() + 2ms)) { return false }
  }

  true
}

// Returns false if the socket failed.
fn Server.receive_until(edit self, deadline: MonotonicTime) -> Bool {
  while Clock.monotonic() < deadline {
    // The deadline covers only the wait, or it could cut off a reply.
    var datagram = List<u8>()
    received = tasks.limit_waits(
      deadline - Clock.monotonic(),
      () => Udp.receive(@socket, edit datagram, wire.max_datagram_size),
    )
    match received {
      :ok(_, peer) => if wire.decode_request(datagram) is some(request) { @handle(peer, request) }
      :refused => {}
      :timed_out | :canceled => break
      :closed | :malformed => return false
    }
  }

  true
}

fn Server.handle(edit self, peer: net.Peer, request: Request) {
  endpoint = peer.endpoint() else return

  // A sender's address can be forged. Until its token comes back, it gets one small reply for each
  // request, and the server keeps nothing about it.
  token = siphash.siphash(@token_key, "{endpoint}")
  if request.token != token { return @send(peer, :challenge(token)) }

  match request.command {
    :join(screen) => if not @station.join(peer, endpoint.address, screen, @now()) {
      @send(peer, :full)
    }
    :report(report) => @station.acknowledge(peer, report, @now())
    :leave => @station.leave(peer, @now())
  }
}

// A datagram that can't be sent is one more loss, which the protocol already allows for.
fn Server.send(self, peer: net.Peer, message: Message) {
  _ = Udp.reply(@socket, peer, message.encode())
}
