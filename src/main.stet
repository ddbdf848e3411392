import cli
import io
import net
import serving
import ./budget { Rate }
import ./footage { Delay }
import ./server
import ./station

type ScreenCount = Int where 1 <= it <= station.max_screens

data Serve {
  listen: net.Address,  // where screens write to
  capacity: Rate = 200,  // how many fragments a second may be resent, to all screens together
  delay_ms: Delay = 300,  // how far behind the action the screens play
  screens_per_host: ScreenCount = 16,  // how many screens may share an IP address
}

// Sends courtside video over UDP, and resends the lost fragments that are still worth it.
type Command =
  | serve(Serve)  // run the server

Command is cli.Cli

fn serve(options: Serve) -> u8 {
  _serving = serving.begin()
  socket = net.listen_udp(options.listen.host, options.listen.port) catch e {
    return io.report(1, "courtside: {e}")
  }

  Console.line("listening on {options.listen}")
  settings = station.Settings {
    capacity: options.capacity,
    delay: options.delay_ms,
    screens_per_host: options.screens_per_host,
  }

  was_told_to_stop = server.serve(socket, settings)
  if was_told_to_stop { 0 } else { io.report(1, "courtside: the socket failed") }
}

fn main() -> u8 {
  command = cli.read<Command>("courtside") catch e { return cli.report(e) }
  match command {
    :serve(options) => serve(options)
  }
}
