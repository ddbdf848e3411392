// The datagrams that screens and the server exchange.
import cursor { Cursor }
import ./group { FragmentCount, FragmentIndex, Frame, Millis, Position, Scene, max_frames }
import ./tally { Outcome }
import ./transfer { Receipt }

const magic = "FW"

// This fits in one Ethernet or Wi-Fi packet.
pub const max_datagram_size = 1400

// The frames are made up, so every fragment carries the same filler.
const payload = [u8(0x55); 1100]

// A name goes into the server's reports, so it can't hold spaces or control characters.
pub type Name = Text where is_name(it), "has to be 1 to 32 letters, digits or dashes"

fn is_name(text: Str) -> Bool {
  1 <= text.size <= 32 and text.bytes.all(c => c.is_letter() or c.is_digit() or c == '-')
}

pub data Join { court: u8, name: Name }

// No more groups than this are open at once, even with the longest delay.
pub const max_report_groups = 7

pub data Holding { group: u32, receipts: List<Receipt> } where receipts.size <= max_frames

// All that a screen holds. Whatever else was sent up to the time `through` is lost.
pub data Report { through: Millis, holdings: List<Holding> }
  where holdings.size <= max_report_groups

pub type Command = join(Join) | report(Report) | leave

// What a screen sends. The token shows that it can receive at the address that it writes from.
pub data Request { token: u64, command: Command }

// Each fragment describes its whole frame, since any of the others may be lost.
pub data Fragment {
  sent_at: Millis,
  group: u32,
  position: Position,
  index: FragmentIndex,
  frame: Frame,
} where index < frame.fragment_count

// The server's last word on a group.
pub data Summary { group: u32, scene: Scene, outcomes: List<Outcome> }
  where outcomes.size <= max_frames

// What the server sends.
pub type Message = challenge(token: u64) | full | fragment(Fragment) | summary(Summary)

pub data Malformed {}

// The two directions share no kind, so two servers can't be made to answer each other.
table Kind  | code: u8 {
  join      | 'J'
  report    | 'R'
  leave     | 'L'
  challenge | 'c'
  full      | 'x'
  fragment  | 'f'
  summary   | 's'
}

fn begin(kind: Kind) -> List<u8> { concat([magic, [kind.code]]) }

fn read_kind(edit input: Cursor) -> Kind {
  if input.bytes(magic.size) != magic.bytes { fail Malformed {} }
  code = input.u8()
  Kind.all.first_where(kind => kind.code == code) else fail Malformed {}
}

fn put_time(edit out: List<u8>, time: Millis) { out.extend(u64(time).be_bytes()[2..]) }

fn read_time(edit input: Cursor) -> Millis { Millis.of(input.be_uint(6)) else fail Malformed {} }

fn put_flag(edit out: List<u8>, flag: Bool) {
  out.push(if flag { 1 } else { 0 })
}

fn read_flag(edit input: Cursor) -> Bool { read_count(edit input, 1) == 1 }

fn read_position(edit input: Cursor) -> Position { Position.of(input.u8()) else fail Malformed {} }

fn read_count(edit input: Cursor, limit: Int) -> Int {
  claim if succeeds { 0 <= result <= limit }

  count = input.u8()
  if count > limit { fail Malformed {} }
  count
}

pub fn Request.encode(self) -> List<u8> {
  var out = begin(match @command {
    :join(_) => :join
    :report(_) => :report
    :leave => :leave
  })

  out.put_be64(@token)
  match @command {
    :join(join) => {
      out.push(join.court)
      out.extend(join.name)
    }
    :report(report) => put_report(edit out, report)
    :leave => {}
  }

  out
}

fn put_report(edit out: List<u8>, report: Report) {
  put_time(edit out, report.through)
  out.push(u8(report.holdings.size))
  for holding in report.holdings {
    out.put_be32(holding.group)
    out.push(u8(holding.receipts.size))
    for receipt in holding.receipts {
      put_flag(edit out, receipt is :whole(_))
      match receipt {
        :partial(held) => out.put_be32(held)
        :whole(at) => put_time(edit out, at)
      }
    }
  }
}

pub fn decode_request(datagram: [u8]) -> Request? {
  var input = cursor.new(datagram)
  request = read_request(edit input) catch _ { return none }
  if input.is_at_end() { request } else { none }
}

fn read_request(edit input: Cursor) -> Request {
  kind = read_kind(edit input)
  token = input.be64()
  command: Command = match kind {
    :join => :join(read_join(edit input))
    :report => :report(read_report(edit input))
    :leave => :leave
    :challenge | :full | :fragment | :summary => fail Malformed {}
  }

  Request { token, command }
}

fn read_join(edit input: Cursor) -> Join {
  court = input.u8()
  text = input.bytes(input.remaining()).utf8() else fail Malformed {}
  name = Name.of(text) else fail Malformed {}
  Join { court, name }
}

fn read_report(edit input: Cursor) -> Report {
  through = read_time(edit input)
  var holdings = List<Holding>()
  for _ in 0..read_count(edit input, max_report_groups) { holdings.push(read_holding(edit input)) }
  Report { through, holdings }
}

fn read_holding(edit input: Cursor) -> Holding {
  number = input.be32()
  var receipts = List<Receipt>()
  for _ in 0..read_count(edit input, max_frames) {
    is_whole = read_flag(edit input)
    receipts.push(if is_whole { :whole(read_time(edit input)) } else { :partial(input.be32()) })
  }

  Holding { group: number, receipts }
}

pub fn Message.encode(self) -> List<u8> {
  match self {
    :challenge(token) => concat([begin(:challenge), token.be_bytes()])
    :full => begin(:full)
    :fragment(fragment) => fragment.encode()
    :summary(summary) => summary.encode()
  }
}

fn Fragment.encode(self) -> List<u8> {
  var out = begin(:fragment)
  put_time(edit out, @sent_at)
  out.put_be32(@group)
  out.extend([u8(@position), u8(@index), u8(@frame.fragment_count)])
  put_time(edit out, @frame.ready_at)
  put_time(edit out, @frame.due_at)
  out.push(u8(@frame.needs.size))
  for need in @frame.needs { out.push(u8(need)) }
  out.extend(payload)
  out
}

fn Summary.encode(self) -> List<u8> {
  var out = begin(:summary)
  out.put_be32(@group)
  put_flag(edit out, @scene is :rally)
  out.push(u8(@outcomes.size))
  for outcome in @outcomes { out.push(outcome.mark) }
  out
}

pub fn decode_message(datagram: [u8]) -> Message? {
  var input = cursor.new(datagram)
  message = read_message(edit input) catch _ { return none }
  if input.is_at_end() { message } else { none }
}

fn read_message(edit input: Cursor) -> Message {
  match read_kind(edit input) {
    :challenge => :challenge(input.be64())
    :full => :full
    :fragment => :fragment(read_fragment(edit input))
    :summary => :summary(read_summary(edit input))
    :join | :report | :leave => fail Malformed {}
  }
}

fn read_fragment(edit input: Cursor) -> Fragment {
  sent_at = read_time(edit input)
  number = input.be32()
  position = read_position(edit input)
  index = input.u8()
  frame = read_frame(edit input)
  if index >= frame.fragment_count { fail Malformed {} }
  _ = input.bytes(payload.size)
  Fragment { sent_at, group: number, position, index, frame }
}

fn read_frame(edit input: Cursor) -> Frame {
  fragment_count = FragmentCount.of(input.u8()) else fail Malformed {}
  ready_at = read_time(edit input)
  due_at = read_time(edit input)
  var needs = List<Position>()
  for _ in 0..read_count(edit input, max_frames) { needs.push(read_position(edit input)) }
  Frame { fragment_count, needs, ready_at, due_at }
}

fn read_summary(edit input: Cursor) -> Summary {
  number = input.be32()
  scene: Scene = if read_flag(edit input) { :rally } else { :break }
  var outcomes = List<Outcome>()
  for _ in 0..read_count(edit input, max_frames) {
    mark = input.u8()
    outcomes.push(Outcome.all.first_where(outcome => outcome.mark == mark) else fail Malformed {})
  }

  Summary { group: number, scene, outcomes }
}
