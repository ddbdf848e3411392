// One task serves every screen, so a panic would black them all out.
must only panic explicitly

import cli
import net
import serving
import settings
import ./bucket { Rate, ShareRate }
import ./config { Settings }
import ./footage { Delay }
import ./reserve { Reserves }
import ./server
import ./station
import ./watch { Percent }
import ./wire { Join, Name }

type ScreenCount = Int where 1 <= it <= station.max_screens

data Serve {
  listen: net.Address,  // where screens write to
  capacity: Rate = 200,  // how many fragments a second may be resent, to all screens together
  delay_ms: Delay = 300,  // how far behind the action the screens play
  screens_per_host: ScreenCount = 16,  // how many screens may share an IP address
  reserve: List<Text>,  // keep a seat and RATE repairs a second for the screen NAME at ADDRESS
  repairs_per_screen: ShareRate?,  // limit each screen without a reserve to RATE repairs a second
}

Serve is cli.Cli {
  reserve as "--reserve NAME@ADDRESS=RATE"
  repairs_per_screen as "--repairs-per-screen RATE"
}

data Watch {
  server: settings.Peer,  // where the server listens
  name: Name,             // what the server's reports call this screen
  court: u8 = 1,          // which court to watch
  loss: Percent = 0,      // the percentage of datagrams to drop, in each direction
  duration: Duration?,    // how long to watch, if not until it's stopped
}

// Sends courtside video over UDP, and resends the lost fragments that are still worth it.
type Command =
  | serve(Serve)  // run the server
  | watch(Watch)  // be a screen, and print what it could show

Command is cli.Cli

fn serve(options: Serve, reserves: Reserves) {
  _serving = serving.begin()
  socket = net.listen_udp(options.listen.host, options.listen.port)
  local_port = LocalPort.of_socket(socket) else panic("a socket that's listening has a port")
  Console.line("listening on {options.listen.line_with_port(local_port)}")
  server.serve(socket, Settings {
    capacity: options.capacity,
    delay: options.delay_ms,
    screens_per_host: options.screens_per_host,
    reserves,
    repairs_per_screen: options.repairs_per_screen,
  })
}

// The exit code is 2 for a bad option, and 1 for any other failure.
fn main() -> u8 {
  command = cli.read<Command>("courtside") catch e { return cli.report(e) }
  match command {
    :serve(options) => {
      reserves = reserve.parse_all(options.reserve, options.capacity) catch e {
        return cli.report(cli.invalid("courtside", "{e}"))
      }

      serve(options, reserves)
    }
    :watch(options) => {
      join = Join { court: options.court, name: options.name }
      watch.watch(options.server, join, options.loss, options.duration else forever)
    }
  }

  0
}
