fn new_station() -> Station<Int> {
  new(Settings { capacity: 100, delay: 300, screens_per_host: 2 })
}

fn Station.admits(edit self, peer: Peer, host: Int) -> Bool {
  address = addr.parse("10.0.0.{host}") else panic("that's an address")
  @join(peer, address, Join { court: 0, name: "north" }, 0)
}

test "one host can't take every seat, and a repeated join takes none" {
  var station = new_station()
  expect station.admits(1, 1) and station.admits(1, 1) and station.admits(2, 1)
  expect not station.admits(3, 1)
  for peer in 3..=max_screens { expect station.admits(peer, peer) }

  expect not station.admits(200, 200)
  station.leave(1, 0)
  expect station.admits(200, 200)
}

test "a screen loses its seat after five seconds without a believable report" {
  var station = new_station()
  expect station.admits(1, 1) and station.admits(2, 1)
  station.acknowledge(1, Report { through: 101, holdings: [] }, 100)
  station.acknowledge(2, Report { through: 100, holdings: [] }, 100)
  _ = station.tick(4990)
  expect station.take_departures() == []

  outgoing = station.tick(5000)
  expect not outgoing.is_empty() and outgoing.all(each => each.to == 2)
  expect station.take_departures().map(standing => standing.presence) == [:silent]
}
