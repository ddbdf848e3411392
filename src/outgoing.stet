// A datagram that a tick has chosen to send, and why.
import ./group { Millis }
import ./wire { Message }

pub type Purpose =
  | owed  // a first sending or a summary, which goes out however late it is
  // A repair mustn't be sent after `useful_until`. If it went first, it took from `allowance`.
  | repair(useful_until: Millis, allowance: Size?)

pub data Outgoing<Peer> { to: Peer, message: Message, purpose: Purpose }

pub fn Outgoing.is_repair(self) -> Bool { @purpose is :repair(_, _) }

pub spec fn Outgoing.took_from(self, allowance: Int) -> Bool {
  @purpose is :repair(_, some(at)) and at == allowance
}
