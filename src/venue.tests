// The real server and real screens, for tests that run them side by side on a simulated network.
// To give one of them a bad link, provide `Udp` around its call.
import net
import settings
import server/fakes { FakeSignal }
import ./config { Settings }
import ./server
import ./watch
import ./wire { Join }

pub const defaults = Settings { capacity: 200, delay: 300, screens_per_host: 16 }

const north = Join { court: 1, name: "north" }

pub fn server_address() -> settings.Peer {
  settings.parse_peer("127.0.0.1:8090") else panic("that's an address")
}

// The server is told to stop this long after the test began.
pub fn serve_until(stop_at_ms: Int, options: Settings = defaults) {
  with Signal = FakeSignal { at_ms: stop_at_ms } {
    server.serve(net.listen_udp("127.0.0.1", 8090), options)
  }
}

pub fn watch_for(stay: Duration, screen: Join = north) {
  with Signal = FakeSignal {} { watch.watch(server_address(), screen, 0, stay) }
}

pub fn watch_until(stop_at_ms: Int) {
  with Signal = FakeSignal { at_ms: stop_at_ms } {
    watch.watch(server_address(), north, 0, forever)
  }
}

// All that the server and the screens have printed, in order.
pub fn printed() -> List<Text> { Console.print.calls.map(call => call.args.t) }

pub fn output() -> Text { printed().join("\n") }

// This is for a server with no reserves, whose every line is about a screen.
pub fn printed_by_screens() -> List<Text> {
  printed().filter(line => not line.starts_with("screen="))
}
