// The clock and the wait that the server's loop and a screen's have in common.
import net
import tasks
import ./footage { Uptime }
import ./wire

pub data Datagram { sender: net.Peer, bytes: List<u8> }
pub data SocketFailed {}

pub SocketFailed is Shown {
  fn text(self) -> LogLine { "the socket failed" }
}

pub fn uptime(started: MonotonicTime) -> Uptime {
  Uptime.of((Clock.monotonic() - started).ms()) else panic("the program has run for 34 years")
}

// Returns none once the deadline has passed, or if the task is canceled.
pub fn receive_by(socket: net.Socket, deadline: MonotonicTime) -> Datagram? {
  claim if succeeds and result is some(datagram) {
    any Udp.receive(_, bytes) returned :ok(_, sender) {
      sender == datagram.sender and bytes == datagram.bytes
    }
  }

  claim never uses Udp except [Udp.receive]

  while Clock.monotonic() < deadline {
    var bytes = List<u8>()
    received = tasks.limit_waits(
      deadline - Clock.monotonic(),
      () => Udp.receive(socket, edit bytes, wire.max_datagram_size),
    )
    match received {
      :ok(_, sender) => return Datagram { sender, bytes }
      :refused => {}  // Nothing listens at the other end just now.
      :timed_out | :canceled => break
      :closed | :malformed => fail SocketFailed {}
    }
  }

  none
}
