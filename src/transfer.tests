fn sent_at_100() -> Transfer {
  var transfer = Transfer(3)
  transfer.send(100)
  transfer
}

test "a fragment is lost only once a report covers the time when it was sent" {
  var transfer = sent_at_100()
  transfer.acknowledge(:partial(0b001), 99)
  expect transfer.fragments == [:arrived, :in_flight(100), :in_flight(100)]
  transfer.acknowledge(:partial(0b101), 100)
  expect transfer.fragments == [:arrived, :lost, :arrived]
}

test "an old report doesn't take back what a newer one said" {
  var transfer = sent_at_100()
  transfer.acknowledge(:partial(0b011), 120)
  transfer.acknowledge(:partial(0b001), 110)
  expect transfer.fragments == [:arrived, :arrived, :lost]

  transfer.acknowledge(:whole(130), 130)
  transfer.acknowledge(:partial(0b011), 120)
  expect transfer.is_whole_by(130) and not transfer.is_whole_by(129)
}

test "a corrected time stands, whichever report comes first" {
  var transfer = sent_at_100()
  for at in each([130, 900], [900, 130]) { transfer.acknowledge(:whole(at), at) }
  expect transfer.whole_at == 900
}

test "a frame that was never sent can't have arrived" {
  var transfer = Transfer(2)
  transfer.acknowledge(each(:whole(50), :partial(0b11)), 100)
  expect transfer == Transfer(2)
}
