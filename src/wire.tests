import codec

test "a request reads back as it was written" (request: Request) {
  expect decode_request(request.encode()) == request
  expect request.encode().size <= max_datagram_size
}

test "a message reads back as it was written, and never as a request" (message: Message) {
  expect decode_message(message.encode()) == message
  expect decode_request(message.encode()) is none
  expect message.encode().size <= max_datagram_size
}

test "a message that's cut short or padded is refused" (message: Message) {
  bytes = message.encode()
  expect decode_message(bytes[..bytes.size - 1]) is none
  expect decode_message(bytes + [0]) is none
}

test "a challenge is no larger than the request that draws it" (request: Request, token: u64) {
  expect Message.challenge(token).encode().size <= request.encode().size
}

test "a name that could forge a line of a report is refused" {
  header = concat(["FWJ", [0, 0, 0, 0, 0, 0, 0, 7, 2]])
  expect decode_request(concat([header, "north-1"]))
    == Request { token: 7, command: :join(Join { court: 2, name: "north-1" }) }
  expect decode_request(concat([header, each("", "a b", "a\nb", "é")])) is none
  expect decode_request(concat([header, "a".repeat(33)])) is none
}

test "the largest report fits in a datagram" {
  holding = Holding { group: 0, receipts: List.filled(max_frames, Receipt.whole(0)) }
  report = Report { through: 0, holdings: List.filled(max_report_groups, holding) }
  expect Request { token: 0, command: :report(report) }.encode().size <= max_datagram_size
}

test "the bytes are laid out as PROTOCOL.md says" {
  holding = Holding { group: 3, receipts: [:whole(4), :partial(5)] }
  report = Request { token: 1, command: :report(Report { through: 2, holdings: [holding] }) }
  expect report.encode()
    == datagram("FWR", "0000000000000001 000000000002 01 00000003 02 01 000000000004 00 00000005")

  frame = Frame { fragment_count: 5, needs: [0, 2], ready_at: 6, due_at: 7 }
  fragment = Fragment { sent_at: 1, group: 2, position: 3, index: 4, frame }
  header = datagram("FWf", "000000000001 00000002 03 04 05 000000000006 000000000007 02 00 02")
  expect fragment.encode().starts_with(header) and fragment.encode().size == header.size + 1100

  summary = Summary { group: 9, scene: :rally, outcomes: [:viewable, :withheld] }
  expect summary.encode() == datagram("FWs", "00000009 01 02 23 2d")
}

fn datagram(start: Str, hex: Str) -> List<u8> {
  concat([start, codec.from_hex(hex.replace(" ", "")) else panic("that isn't hex")])
}
