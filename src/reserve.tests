fn address(text: Str) -> Addr { addr.parse(text) else panic("that's an address") }

test "reserves are kept in the order given" {
  expect parse_all(["umpire@10.0.0.7=80", "jury-2@fe80::1=1"], 81) == [
    Reserve { name: "umpire", host: address("10.0.0.7"), rate: 80 },
    Reserve { name: "jury-2", host: address("fe80::1"), rate: 1 },
  ]
}

test "a reserve covers exactly its name, at any spelling of its address" {
  spellings = ["10.0.0.7", "::ffff:10.0.0.7", "0:0:0:0:0:FFFF:a00:7"]
  reserve = parse("umpire@{each(spellings)}=5")
  expect spellings.all(spelling => reserve.covers("umpire", address(spelling)))
  expect ["Umpire", "umpire2", "ump"].all(name => not reserve.covers(name, address("10.0.0.7")))
  expect ["10.0.0.8", "::10.0.0.7"].all(other => not reserve.covers("umpire", address(other)))
}

test "a malformed reserve is refused for the part that's wrong" {
  for text in ["", "umpire=20", "umpire@10.0.0.7", "umpire=20@10.0.0.7"] {
    expect parse(text) fails :bad_form(_)
  }

  for name in ["", "the umpire", "ümpire", "n".repeat(33)] {
    expect parse("{name}@10.0.0.7=5") fails :bad_name(_)
  }

  for host in ["", "hall", "[::1]", "10.0.0.7:80", "10.0.7", "fe80::1%eth0", "b@10.0.0.7"] {
    expect parse("a@{host}=5") fails :bad_address(_)
  }

  for rate in ["", "0", "-1", "+1", "1.5", " 5", "5=5", "1000001", "9".repeat(30)] {
    expect parse("a@10.0.0.7={rate}") fails :bad_rate(_)
  }
}

test "a 33rd reserve is refused" {
  texts = List.filled_by(33, n => "screen-{n}@10.0.0.7=1")
  expect parse_all(texts[..32], 200).size == 32
  expect parse_all(texts, 200) fails :too_many
}

test "two reserves can't cover the same screen" {
  expect parse_all(["a@::1=5", "b@::1=5", "a@0::0:1=6"], 200) fails :repeated("a@0::0:1=6")
}

test "the rates can't add up to more than the capacity" {
  expect parse_all([], 0) == []
  expect parse_all(["a@::1=1"], 0) fails :over_capacity(1, 0)
  expect parse_all(["a@::1=1000000"], 1_000_000).size == 1
  expect parse_all(["a@::1=1000000", "b@::1=1"], 1_000_000) fails :over_capacity(1_000_001, _)
}
