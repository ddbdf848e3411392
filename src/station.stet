// All the screens that are watching. `Peer` is whatever the caller needs in order to reach one.
import addr { Addr }
import ./wire { Join }

pub const max_screens = 128

pub data Settings { screens_per_host: Int }

type Seat<Peer> { peer: Peer, host: Addr, screen: Join }

pub type Station<Peer: Plain + Equal> { settings: Settings, seats: List<Seat<Peer>> = [] }

pub fn new<Peer: Plain + Equal>(settings: Settings) -> Station<Peer> { Station { settings } }

// Returns false if there's no room. A screen repeats its join until footage arrives, so a repeat
// changes nothing.
pub fn Station.join(edit self, peer: Peer, host: Addr, screen: Join) -> Bool {
  if @seats.any(seat => seat.peer == peer and seat.screen == screen) { return true }
  @leave(peer)
  if not @has_room_for(host) { return false }
  @seats.push(Seat { peer, host, screen })
  true
}

fn Station.has_room_for(self, host: Addr) -> Bool {
  @seats.size < max_screens and @seats.count(seat => seat.host == host) < @settings.screens_per_host
}

pub fn Station.leave(edit self, peer: Peer) { @seats.retain(seat => seat.peer != peer) }
