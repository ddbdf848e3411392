// Connects the station to a socket. One task owns all the state.
import net
import siphash
import tasks
import ./bucket { tick_ms }
import ./config { Settings }
import ./feed
import ./footage { Uptime }
import ./link
import ./outgoing { Outgoing }
import ./standing { Standing }
import ./station { Station }
import ./wire { Join, Message, Request }

const standings_interval_ms = 10_000

// Even a server that's running behind listens for this long, so that it hears from its screens.
const min_listening = 2ms

type Server {
  socket: net.Socket,
  started: MonotonicTime,
  token_key: [u8; 16],
  station: Station<net.Peer>,
}

// Runs until the program is told to stop.
pub fn serve(take socket: net.Socket, settings: Settings) {
  // There's no way round the claims of the functions that are listed here.
  claim never uses Udp except [Server.send, link.receive_by]
  claim never uses Server.send except [Server.run]
  claim never uses Server.send except [Server.send_unless_late, Server.handle]
  claim never uses Server.send_unless_late except [Server.tick]
  claim never uses Station.count_resend except [Server.send_unless_late]
  claim never uses feed.Feed.resend except [Station.resend]
  claim never uses Station.join except [Server.handle]
  claim never uses Station.acknowledge except [Server.handle]
  claim never uses Station.leave except [Server.handle]

  var server = Server {
    socket,
    started: Clock.monotonic(),
    token_key: new_token_key(),
    station: station.new(settings),
  }

  tasks.cancel_when(() => server.run(), () => { _ = Signal.wait_for_term() })
  now = server.wake()
  print_standings(server.station.take_departures())
  print_totals(server.station, now)
}

fn print_totals(station: Station<net.Peer>, now: Uptime) {
  proved require station.is_awake_at(now)

  print_standings(station.standings(now))
  for standing in station.reserve_standings() { Console.print(standing.line()) }
}

fn print_standings(standings: [Standing]) {
  for standing in standings { Console.print(standing.line()) }
}

fn new_token_key() -> [u8; 16] {
  var key = [u8(0); 16]
  for at, byte in Random.bytes(16) { key[at] = byte }
  key
}

fn Server.now(self) -> Uptime { link.uptime(@started) }

// Returns the time to give the station, which has to learn of any pause first.
fn Server.wake(edit self) -> Uptime {
  now = @now()
  @station.wake(now)
  now
}

// Two links can each have a sender at one link-local address, which only the zone tells apart.
fn token_for(key: [u8; 16], peer: net.Peer) -> u64? {
  endpoint = try peer.endpoint()
  siphash.siphash(key, "{endpoint}%{peer.zone}")
}

// Whether this join has come from `peer`, with that address's token.
spec fn has_asked(key: [u8; 16], peer: net.Peer, screen: Join) -> Bool {
  any Server.handle(_, sender, request, _) returned _ {
    sender == peer and token_for(key, peer) == request.token and request.command == :join(screen)
  }
}

spec fn Server.seats_only_those_who_asked(self) -> Bool {
  every peer: net.Peer {
    every screen: Join {
      if @station.is_watching(peer, screen) { has_asked(@token_key, peer, screen) }
    }
  }
}

fn Server.run(edit self) {
  proved require every peer: net.Peer {
    every screen: Join { not @station.is_watching(peer, screen) }
  }

  // Footage only goes to an address that asked for it, and a token only to its own address.
  claim before Server.send(_, to, message) {
    match message {
      :fragment(_) | :summary(_) => any screen: Join {
        has_asked(old @token_key, to, screen) and feed.is_from_court(message, screen.court)
      }
      :challenge(token) => token_for(old @token_key, to) == token
      :full => true
    }
  }

  claim before Server.handle(_, peer, request, _) {
    last link.receive_by returned some(datagram)
      and datagram.sender == peer
      and wire.decode_request(datagram.bytes) == request
  }

  // Deadlines are judged by the clock's latest reading.
  claim before Server.tick(_, time) { last Server.now(_) returned reading and reading == time }

  var next_standings = standings_interval_ms
  while not tasks.is_canceled() {
    invariant @seats_only_those_who_asked()

    now = @wake()
    @tick(now)

    print_standings(@station.take_departures())
    if now >= next_standings {
      print_totals(@station, now)
      next_standings = now + standings_interval_ms
    }

    next_tick = @started + Duration.from_ms((now + 1).round_up(tick_ms))
    was_held_up = @listen_until(next_tick)

    // Screens mustn't be judged with their reports unread. But the tick is only put off once, so
    // that repeated holdups can't stop the footage.
    if was_held_up { _ = @listen_until(next_tick) }
  }
}

// Handles requests until the next tick is due. Returns whether the server was held up meanwhile.
fn Server.listen_until(edit self, next_tick: MonotonicTime) -> Bool {
  deadline = max(next_tick, Clock.monotonic() + min_listening)
  while link.receive_by(@socket, deadline) is some(datagram) {
    if wire.decode_request(datagram.bytes) is some(request) {
      heard_at = @wake()
      @handle(datagram.sender, request, heard_at)
    }
  }

  (Clock.monotonic() - deadline).ms() >= tick_ms
}

fn Server.tick(edit self, now: Uptime) {
  proved require @station.is_awake_at(now)

  // All that the station chose is passed on as it is, and nothing else.
  claim before Server.send_unless_late(_, outgoing) {
    last Station<net.Peer>.tick returned chosen
      and chosen.get(Server.send_unless_late.calls.size) == outgoing
  }

  claim last Station<net.Peer>.tick returned chosen
    and Server.send_unless_late.calls.size == chosen.size

  for outgoing in @station.tick(now) { @send_unless_late(outgoing) }
}

fn Server.handle(edit self, peer: net.Peer, request: Request, now: Uptime) {
  proved require @station.is_awake_at(now)
  spec is_genuine = token_for(old @token_key, peer) == request.token

  // A request without its address's token changes nothing, and none touches another's seat.
  claim if not is_genuine { identical(@station, old @station) }
  claim @station.differs_only_for(peer, old @station)
  claim every screen: Join {
    if @station.is_watching(peer, screen) {
      (old @station).is_watching(peer, screen) or request.command == :join(screen)
    }
  }

  // Only its sender is answered, and once at most.
  claim before Server.send(_, to, message) { to == peer and message is :challenge(_) | :full }
  claim Server.send.calls.size <= 1

  // A genuine request is carried out.
  claim if is_genuine {
    match request.command {
      :join(screen) => Station<net.Peer>.join(peer: peer, screen: screen) called
      :report(report) => Station<net.Peer>.acknowledge(peer: peer, report: report) called
      :leave => Station<net.Peer>.leave(peer: peer) called
    }
  }

  endpoint = peer.endpoint() else return

  // A sender's address can be forged. Until its token comes back, it gets one small reply for each
  // request, and the server keeps nothing about it.
  token = token_for(@token_key, peer) else return
  if request.token != token {
    _ = @send(peer, :challenge(token))
    return
  }

  match request.command {
    :join(screen) => if not @station.join(peer, endpoint.address, screen, now) {
      _ = @send(peer, :full)
    }
    :report(report) => @station.acknowledge(peer, report, now)
    :leave => @station.leave(peer, now)
  }
}

// Time passes between choosing a repair and sending it, so the clock is read again.
fn Server.send_unless_late(edit self, outgoing: Outgoing<net.Peer>) {
  claim before Server.send(_, _, _) {
    if outgoing.purpose is :repair(deadline, _) {
      last Server.now(_) returned now and now <= deadline
    }
  }

  claim before Server.send(_, to, message) { to == outgoing.to and message == outgoing.message }
  claim Udp.reply.calls.size <= 1
  claim Udp.reply called
    or (outgoing.purpose is :repair(deadline, _)
      and last Server.now(_) returned now
      and now > deadline)

  // A repair is counted just when it has left, and for the screen and the allowance that it names.
  claim Station.count_resend.calls.size
    == if outgoing.is_repair() and Udp.reply returned :sent { 1 } else { 0 }
  claim before Station<net.Peer>.count_resend(_, peer, allowance) {
    peer == outgoing.to and outgoing.purpose is :repair(_, named) and allowance == named
  }

  :repair(deadline, allowance) = outgoing.purpose else {
    _ = @send(outgoing.to, outgoing.message)
    return
  }

  if @now() > deadline { return }

  // A send waits while the socket's buffer is full, and a repair mustn't outwait its use.
  too_late = @started + Duration.from_ms(deadline + 1)
  if tasks.limit_waits(too_late - Clock.monotonic(), () => @send(outgoing.to, outgoing.message)) {
    @station.count_resend(outgoing.to, allowance)
  }
}

// Returns whether it left. One that didn't is one more loss, which the protocol allows for.
fn Server.send(self, peer: net.Peer, message: Message) -> Bool {
  claim before Udp.reply(_, to, bytes) { to == peer and bytes == message.encode() }
  claim never uses Udp except [Udp.reply]

  Udp.reply(@socket, peer, message.encode()) is :sent
}
