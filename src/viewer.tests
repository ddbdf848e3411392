// A screen that a test can give faults and habits. Unlike `watch`, it never gives up on the server,
// and it keeps a record of what it was sent.
import random
import ./link
import ./screen { Screen }
import ./venue
import ./wire { Fragment, Join, Name, Summary }

pub type Fault =
  | loses_key_start  // the first sending of fragments 0 to 4 of each key frame
  | never_satisfied  // every sending of fragment 0 of each key frame
  | loses_percent(Int)

fn Fault.loses(self, fragment: Fragment, is_repair: Bool, edit rng: random.Rng) -> Bool {
  match self {
    :loses_key_start => fragment.position == 0 and fragment.index < 5 and not is_repair
    :never_satisfied => fragment.position == 0 and fragment.index == 0
    :loses_percent(percent) => rng.below(100) < percent
  }
}

pub data Viewer {
  name: Name,
  fault: Fault? = none,
  court: u8 = 1,
  stay_ms: Int? = none,        // after each stay, it leaves and joins again from a new port
  switch_ms: Int? = none,      // how often it switches between courts 1 and 2, on the same port
  repeats_join: Bool = false,  // along with each report
}

pub data Viewing {
  summaries: List<Summary> = [],
  repairs: List<Fragment> = [],
  arrivals_ms: List<Int> = [],  // when each fragment arrived, from the start of its stay
}

// It keeps its token.
fn on_court(screen: Screen, court: u8) -> Screen {
  if screen.join.court == court { return screen }
  var switched = Screen(Join { ..screen.join, court })
  _ = switched.receive(:challenge(screen.farewell().token), 0)
  switched
}

pub fn Viewing.stay(edit self, viewer: Viewer, stay_ms: Int, edit rng: random.Rng) {
  address = venue.server_address()
  :ok(socket) = Udp.connect(address.host, address.port) else panic("no socket")
  started = Clock.monotonic()
  var screen = Screen(Join { court: viewer.court, name: viewer.name })
  var seen = Set<(u32, Int, Int)>()
  while link.uptime(started) < stay_ms {
    if viewer.switch_ms is some(every_ms) {
      screen = on_court(screen, u8(1 + link.uptime(started) / every_ms % 2))
    }

    request = screen.next_request(link.uptime(started))
    _ = Udp.write(socket, request.encode())
    if viewer.repeats_join {
      _ = Udp.write(socket, wire.Request { ..request, command: :join(screen.join) }.encode())
    }

    next_report = Clock.monotonic() + 20ms
    while link.receive_by(socket, next_report) is some(datagram) {
      message = wire.decode_message(datagram.bytes) else panic("the server sends only messages")
      if message is :summary(summary) { @summaries.push(summary) }
      if message is :fragment(fragment) {
        @arrivals_ms.push(link.uptime(started))
        is_repair = not seen.add((fragment.group, fragment.position, fragment.index))
        if is_repair { @repairs.push(fragment) }
        if viewer.fault is some(fault) and fault.loses(fragment, is_repair, edit rng) { continue }
      }

      _ = screen.receive(message, link.uptime(started))
    }
  }

  _ = Udp.write(socket, screen.farewell().encode())
}
