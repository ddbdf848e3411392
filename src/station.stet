// All the screens that are watching. `Peer` is whatever the caller needs in order to reach one.
import addr { Addr }
import ./feed { Feed }
import ./footage { Delay, Uptime }
import ./wire { Join, Message }

pub const max_screens = 128

pub data Settings { delay: Delay, screens_per_host: Int }
pub data Outgoing<Peer> { to: Peer, message: Message }

type Seat<Peer> { peer: Peer, host: Addr, feed: Feed }

pub type Station<Peer: Plain + Equal> { settings: Settings, seats: List<Seat<Peer>> = [] }

pub fn new<Peer: Plain + Equal>(settings: Settings) -> Station<Peer> { Station { settings } }

// Returns false if there's no room. A screen repeats its join until footage arrives, so a repeat
// changes nothing.
pub fn Station.join(edit self, peer: Peer, host: Addr, screen: Join, now: Uptime) -> Bool {
  if @seats.any(seat => seat.peer == peer and seat.feed.screen == screen) { return true }
  @leave(peer)
  if not @has_room_for(host) { return false }
  @seats.push(Seat { peer, host, feed: Feed(screen, @settings.delay, now) })
  true
}

fn Station.has_room_for(self, host: Addr) -> Bool {
  @seats.size < max_screens and @seats.count(seat => seat.host == host) < @settings.screens_per_host
}

pub fn Station.leave(edit self, peer: Peer) { @seats.retain(seat => seat.peer != peer) }

// Moves on to `now`, and returns what to send.
pub fn Station.tick(edit self, now: Uptime) -> List<Outgoing<Peer>> {
  var outgoing = List<Outgoing<Peer>>()
  for edit seat in @seats {
    seat.feed.advance(now)
    for fragment in seat.feed.send_ready(now) {
      outgoing.push(Outgoing { to: seat.peer, message: :fragment(fragment) })
    }
  }

  outgoing
}
