// Connects the station to a socket. One task owns all the state.
import net
import siphash
import tasks
import ./footage { Uptime }
import ./link
import ./station { Outgoing, Settings, Standing, Station }
import ./wire { Message, Request }

const tick_ms = 10
const standings_interval_ms = 10_000

type Server {
  socket: net.Socket,
  started: MonotonicTime,
  token_key: [u8; 16],
  station: Station<net.Peer>,
}

// Runs until the program is told to stop.
pub fn serve(take socket: net.Socket, settings: Settings) {
  var server = Server {
    socket,
    started: Clock.monotonic(),
    token_key: new_token_key(),
    station: station.new(settings),
  }

  tasks.cancel_when(() => server.run(), () => { _ = Signal.wait_for_term() })
  print_standings(server.station.take_departures())
  print_standings(server.station.standings(server.now()))
}

fn print_standings(standings: [Standing]) {
  for standing in standings { Console.print(standing.line()) }
}

fn new_token_key() -> [u8; 16] {
  var key = [u8(0); 16]
  for at, byte in Random.bytes(16) { key[at] = byte }
  key
}

fn Server.now(self) -> Uptime { link.uptime(@started) }

fn Server.run(edit self) {
  var next_standings = standings_interval_ms
  while not tasks.is_canceled() {
    now = @now()
    for outgoing in @station.tick(now) { @send_unless_late(outgoing) }

    print_standings(@station.take_departures())
    if now >= next_standings {
      print_standings(@station.standings(now))
      next_standings = now + standings_interval_ms
    }

    next_tick = @started + Duration.from_ms((now + 1).round_up(tick_ms))

    // Even a server that's running behind has to hear from its screens.
    deadline = max(next_tick, Clock.monotonic() + 2ms)
    while link.receive_by(@socket, deadline) is some(datagram) {
      if wire.decode_request(datagram.bytes) is some(request) { @handle(datagram.sender, request) }
    }
  }
}

fn Server.handle(edit self, peer: net.Peer, request: Request) {
  endpoint = peer.endpoint() else return

  // A sender's address can be forged. Until its token comes back, it gets one small reply for each
  // request, and the server keeps nothing about it.
  token = siphash.siphash(@token_key, "{endpoint}")
  if request.token != token {
    _ = @send(peer, :challenge(token))
    return
  }

  match request.command {
    :join(screen) => if not @station.join(peer, endpoint.address, screen, @now()) {
      _ = @send(peer, :full)
    }
    :report(report) => @station.acknowledge(peer, report, @now())
    :leave => @station.leave(peer, @now())
  }
}

// Time passes between choosing a repair and sending it, so the clock is read again.
fn Server.send_unless_late(edit self, outgoing: Outgoing<net.Peer>) {
  claim before Server.send(_, _, _) {
    if outgoing.useful_until is some(deadline) {
      last Server.now(_) returned now and now <= deadline
    }
  }

  // A repair is counted just when it has left, and for the screen that it went to.
  claim Station.count_resend.calls.size
    == if outgoing.useful_until is not none and Udp.reply returned :sent { 1 } else { 0 }
  claim before Station<net.Peer>.count_resend(_, peer) { peer == outgoing.to }

  deadline = outgoing.useful_until else {
    _ = @send(outgoing.to, outgoing.message)
    return
  }

  if @now() > deadline { return }

  // A send waits while the socket's buffer is full, and a repair mustn't outwait its use.
  too_late = @started + Duration.from_ms(deadline + 1)
  if tasks.limit_waits(too_late - Clock.monotonic(), () => @send(outgoing.to, outgoing.message)) {
    @station.count_resend(outgoing.to)
  }
}

// Returns whether it left. One that didn't is one more loss, which the protocol allows for.
fn Server.send(self, peer: net.Peer, message: Message) -> Bool {
  Udp.reply(@socket, peer, message.encode()) is :sent
}
