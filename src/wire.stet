// The datagrams that screens and the server exchange.
import cursor { Cursor }
import ./group { FragmentCount, FragmentIndex, Frame, Millis, Position, max_frames }

const magic = "FW"

// This fits in one Ethernet or Wi-Fi packet.
pub const max_datagram_size = 1400

// The frames are made up, so every fragment carries the same filler.
const payload = [u8(0x55); 1100]

// A name goes into the server's reports, so it can't hold spaces or control characters.
pub type Name = Text where is_name(it), "has to be 1 to 32 letters, digits or dashes"

fn is_name(text: Str) -> Bool {
  1 <= text.size <= 32 and text.bytes.all(c => c.is_letter() or c.is_digit() or c == '-')
}

pub data Join { court: u8, name: Name }
pub type Command = join(Join) | leave

// What a screen sends. The token shows that it can receive at the address that it writes from.
pub data Request { token: u64, command: Command }

// Each fragment describes its whole frame, since any of the others may be lost.
pub data Fragment {
  sent_at: Millis,
  group: u32,
  position: Position,
  index: FragmentIndex,
  frame: Frame,
} where index < frame.fragment_count

// What the server sends.
pub type Message = challenge(token: u64) | full | fragment(Fragment)

pub data Malformed {}

// The two directions share no kind, so two servers can't be made to answer each other.
table Kind  | code: u8 {
  join      | 'J'
  leave     | 'L'
  challenge | 'c'
  full      | 'x'
  fragment  | 'f'
}

fn begin(kind: Kind) -> List<u8> { concat([magic, [kind.code]]) }

fn read_kind(edit input: Cursor) -> Kind {
  if input.bytes(magic.size) != magic.bytes { fail Malformed {} }
  code = input.u8()
  Kind.all.first_where(kind => kind.code == code) else fail Malformed {}
}

fn put_time(edit out: List<u8>, time: Millis) { out.extend(u64(time).be_bytes()[2..]) }

fn read_time(edit input: Cursor) -> Millis { Millis.of(input.be_uint(6)) else fail Malformed {} }

fn read_position(edit input: Cursor) -> Position { Position.of(input.u8()) else fail Malformed {} }

fn read_count(edit input: Cursor, limit: Int) -> Int {
  claim if succeeds { 0 <= result <= limit }

  count = input.u8()
  if count > limit { fail Malformed {} }
  count
}

pub fn Request.encode(self) -> List<u8> {
  var out = begin(match @command {
    :join(_) => :join
    :leave => :leave
  })

  out.put_be64(@token)
  match @command {
    :join(join) => {
      out.push(join.court)
      out.extend(join.name)
    }
    :leave => {}
  }

  out
}

pub fn decode_request(datagram: [u8]) -> Request? {
  var input = cursor.new(datagram)
  request = read_request(edit input) catch _ { return none }
  if input.is_at_end() { request } else { none }
}

fn read_request(edit input: Cursor) -> Request {
  kind = read_kind(edit input)
  token = input.be64()
  command: Command = match kind {
    :join => :join(read_join(edit input))
    :leave => :leave
    :challenge | :full | :fragment => fail Malformed {}
  }

  Request { token, command }
}

fn read_join(edit input: Cursor) -> Join {
  court = input.u8()
  text = input.bytes(input.remaining()).utf8() else fail Malformed {}
  name = Name.of(text) else fail Malformed {}
  Join { court, name }
}

pub fn Message.encode(self) -> List<u8> {
  match self {
    :challenge(token) => concat([begin(:challenge), token.be_bytes()])
    :full => begin(:full)
    :fragment(fragment) => fragment.encode()
  }
}

fn Fragment.encode(self) -> List<u8> {
  var out = begin(:fragment)
  put_time(edit out, @sent_at)
  out.put_be32(@group)
  out.extend([u8(@position), u8(@index), u8(@frame.fragment_count)])
  put_time(edit out, @frame.ready_at)
  put_time(edit out, @frame.due_at)
  out.push(u8(@frame.needs.size))
  for need in @frame.needs { out.push(u8(need)) }
  out.extend(payload)
  out
}

pub fn decode_message(datagram: [u8]) -> Message? {
  var input = cursor.new(datagram)
  message = read_message(edit input) catch _ { return none }
  if input.is_at_end() { message } else { none }
}

fn read_message(edit input: Cursor) -> Message {
  match read_kind(edit input) {
    :challenge => :challenge(input.be64())
    :full => :full
    :fragment => :fragment(read_fragment(edit input))
    :join | :leave => fail Malformed {}
  }
}

fn read_fragment(edit input: Cursor) -> Fragment {
  sent_at = read_time(edit input)
  number = input.be32()
  position = read_position(edit input)
  index = input.u8()
  frame = read_frame(edit input)
  if index >= frame.fragment_count { fail Malformed {} }
  _ = input.bytes(payload.size)
  Fragment { sent_at, group: number, position, index, frame }
}

fn read_frame(edit input: Cursor) -> Frame {
  fragment_count = FragmentCount.of(input.u8()) else fail Malformed {}
  ready_at = read_time(edit input)
  due_at = read_time(edit input)
  var needs = List<Position>()
  for _ in 0..read_count(edit input, max_frames) { needs.push(read_position(edit input)) }
  Frame { fragment_count, needs, ready_at, due_at }
}
