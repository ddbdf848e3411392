// Connects the station to a socket. One task owns all the state.
import net
import siphash
import tasks
import ./station { Settings, Station }
import ./wire { Message, Request }

type Server { socket: net.Socket, token_key: [u8; 16], station: Station<net.Peer> }

// Returns true if it was told to stop, and false if the socket failed.
pub fn serve(take socket: net.Socket, settings: Settings) -> Bool {
  var server = Server { socket, token_key: new_token_key(), station: station.new(settings) }
  tasks.cancel_when(() => server.run(), () => { _ = Signal.wait_for_term() })
}

fn Server.run(edit self) -> Bool {
  @receive()
  tasks.is_canceled()
}

fn new_token_key() -> [u8; 16] {
  var key = [u8(0); 16]
  for at, byte in Random.bytes(16) { key[at] = byte }
  key
}

fn Server.receive(edit self) {
  loop {
    var datagram = List<u8>()
    match Udp.receive(@socket, edit datagram, wire.max_datagram_size) {
      :ok(_, peer) => if wire.decode_request(datagram) is some(request) { @handle(peer, request) }
      :refused => {}
      :timed_out | :canceled | :closed | :malformed => return
    }
  }
}

fn Server.handle(edit self, peer: net.Peer, request: Request) {
  endpoint = peer.endpoint() else return

  // A sender's address can be forged. Until its token comes back, it gets one small reply for each
  // request, and the server keeps nothing about it.
  token = siphash.siphash(@token_key, "{endpoint}")
  if request.token != token { return @send(peer, :challenge(token)) }

  match request.command {
    :join(screen) => if not @station.join(peer, endpoint.address, screen) { @send(peer, :full) }
    :leave => @station.leave(peer)
  }
}

// A datagram that can't be sent is one more loss, which the protocol already allows for.
fn Server.send(self, peer: net.Peer, message: Message) {
  _ = Udp.reply(@socket, peer, message.encode())
}
