// The datagrams that screens and the server exchange.
import cursor { Cursor }

const magic = "FW"

// This fits in one Ethernet or Wi-Fi packet.
pub const max_datagram_size = 1400

// A name goes into the server's reports, so it can't hold spaces or control characters.
pub type Name = Text where is_name(it), "has to be 1 to 32 letters, digits or dashes"

fn is_name(text: Str) -> Bool {
  1 <= text.size <= 32 and text.bytes.all(c => c.is_letter() or c.is_digit() or c == '-')
}

pub data Join { court: u8, name: Name }
pub type Command = join(Join) | leave

// What a screen sends. The token shows that it can receive at the address that it writes from.
pub data Request { token: u64, command: Command }

// What the server sends.
pub type Message = challenge(token: u64) | full

pub data Malformed {}

// The two directions share no kind, so two servers can't be made to answer each other.
table Kind  | code: u8 {
  join      | 'J'
  leave     | 'L'
  challenge | 'c'
  full      | 'x'
}

fn begin(kind: Kind) -> List<u8> { concat([magic, [kind.code]]) }

fn read_kind(edit input: Cursor) -> Kind {
  if input.bytes(magic.size) != magic.bytes { fail Malformed {} }
  code = input.u8()
  Kind.all.first_where(kind => kind.code == code) else fail Malformed {}
}

pub fn Request.encode(self) -> List<u8> {
  var out = begin(match @command {
    :join(_) => :join
    :leave => :leave
  })

  out.put_be64(@token)
  match @command {
    :join(join) => {
      out.push(join.court)
      out.extend(join.name)
    }
    :leave => {}
  }

  out
}

pub fn decode_request(datagram: [u8]) -> Request? {
  var input = cursor.new(datagram)
  request = read_request(edit input) catch _ { return none }
  if input.is_at_end() { request } else { none }
}

fn read_request(edit input: Cursor) -> Request {
  kind = read_kind(edit input)
  token = input.be64()
  command: Command = match kind {
    :join => :join(read_join(edit input))
    :leave => :leave
    :challenge | :full => fail Malformed {}
  }

  Request { token, command }
}

fn read_join(edit input: Cursor) -> Join {
  court = input.u8()
  text = input.bytes(input.remaining()).utf8() else fail Malformed {}
  name = Name.of(text) else fail Malformed {}
  Join { court, name }
}

pub fn Message.encode(self) -> List<u8> {
  match self {
    :challenge(token) => concat([begin(:challenge), token.be_bytes()])
    :full => begin(:full)
  }
}

pub fn decode_message(datagram: [u8]) -> Message? {
  var input = cursor.new(datagram)
  message = read_message(edit input) catch _ { return none }
  if input.is_at_end() { message } else { none }
}

fn read_message(edit input: Cursor) -> Message {
  match read_kind(edit input) {
    :challenge => :challenge(input.be64())
    :full => :full
    :join | :leave => fail Malformed {}
  }
}
