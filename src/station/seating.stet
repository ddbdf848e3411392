// How a stay begins and ends. The terms that the claims use are at the end.
part of station

pub const max_screens = 128

// The claims of `Feed.advance` and `Feed.catch_up`, and `is_awake_at`, have numbers that follow
// from this one.
const max_pause_ms = 10_000

// Returns false if there's no room. A screen repeats its join until footage arrives, so a repeat
// changes nothing.
pub fn Station.join(edit self, peer: Peer, host: Addr, screen: Join, now: Uptime) -> Bool {
  proved require @is_awake_at(now)
  claim @differs_only_for(peer, old self)
  claim every asked: Join { @is_watching(peer, asked) == (result and asked == screen) }
  claim if (old self).has_room_for(host, (old @settings).reserve_of(screen, host)) { result }
  claim if (old self).is_watching(peer, screen) { identical(self, old self) }

  // A new stay begins with an empty quota.
  claim (old self).is_watching(peer, screen) or every seat in @seats {
    if seat.peer == peer and seat.quota is some(quota) { quota.credit == 0 and quota.now == now }
  }

  // Rule 12.
  claim result or every reserved in old @settings.reserves {
    if reserved.covers(screen.name, host) {
      any seat in @seats { reserved.covers(seat.feed.screen.name, seat.host) }
    }
  }

  if @seats.any(seat => seat.peer == peer and seat.feed.screen == screen) { return true }
  @leave(peer, now)
  reserve = @settings.reserve_of(screen, host)
  if not @has_room_for(host, reserve) { return false }
  @seats.push(Seat {
    peer,
    host,
    reserve,
    quota: @settings.new_quota(reserve, now),
    heard_at: now,
    feed: Feed(screen, @settings.delay, now, @next_group),
  })

  true
}

fn Station.has_room_for(self, host: Addr, reserve: Size?) -> Bool {
  if reserve is not none and not @seats.any(seat => seat.reserve == reserve) { return true }

  ordinary = @ordinary_hosts()
  ordinary.size < max_screens - @settings.reserves.size
    and ordinary.count(each => each == host) < @settings.screens_per_host
}

// How many of these seats are ordinary, in all or for one host.
spec fn count_ordinary<Peer: Plain + Equal>(seats: [Seat<Peer>], host: Addr?) -> Int {
  last = seats.last() else return 0
  earlier = seats[..seats.size - 1]
  is_kept = last.reserve is not none and every seat in earlier { seat.reserve != last.reserve }
  count_ordinary(earlier, host) + Int(not is_kept and (host is none or host == last.host))
}

// The host in each ordinary seat. The first of a reserve's screens is in its kept seat, so when
// that one goes, the next takes its place.
fn Station.ordinary_hosts(self) -> List<Addr> {
  claim result.size == count_ordinary(@seats, none)
  claim every host: Addr {
    result.count(each => each == host) == count_ordinary(@seats, host)
  }

  var hosts = List<Addr>()
  for at, seat in @seats {
    if seat.reserve is none or @seats[..at].any(earlier => earlier.reserve == seat.reserve) {
      hosts.push(seat.host)
    }
  }

  hosts
}

pub fn Station.leave(edit self, peer: Peer, now: Uptime) {
  proved require @is_awake_at(now)
  claim @differs_only_for(peer, old self) and not @has_seat(peer)
  claim every host: Addr? {
    count_ordinary(@seats, host) <= count_ordinary(old @seats, host)
  }

  at = @seats.find_where(seat => seat.peer == peer) else return
  @seats.remove(at).depart(edit @departures, :left, now)
}

fn Station.drop_silent(edit self, now: Uptime) {
  claim every seat in @seats {
    not seat.is_silent(now) and any was in old @seats { identical(was, seat) }
  }

  claim every was in old @seats { was.is_silent(now) or @has_seat(was.peer) }

  while @seats.find_where(seat => seat.is_silent(now)) is some(at) {
    @seats.remove(at).depart(edit @departures, :silent, now)
  }
}

// Whether no long pause has gone unnoticed.
pub spec fn Station.is_awake_at(self, now: Int) -> Bool { @awake_at <= now <= @awake_at + 10_000 }

// A long pause ends every stay, as of when it began. Call this before using a new time.
pub fn Station.wake(edit self, now: Uptime) {
  claim @is_awake_at(now)
  claim if (old self).is_awake_at(now) { identical(self, old self) } else { @seats.is_empty() }

  if now < @awake_at { panic("the clock never goes backward") }
  if now - @awake_at <= max_pause_ms { return }
  for seat in replace(edit @seats, []) { seat.depart(edit @departures, :silent, @awake_at) }
  @awake_at = now
}

pub spec fn Station.is_watching(self, peer: Peer, screen: Join) -> Bool {
  any seat in @seats { seat.peer == peer and seat.feed.screen == screen }
}

// Whether the two have the same seats, apart from `peer`'s.
pub spec fn Station.differs_only_for(self, peer: Peer, other: Station<Peer>) -> Bool {
  (every seat in @seats {
    seat.peer == peer or any each in other.seats { identical(each, seat) }
  })
    and every seat in other.seats {
      seat.peer == peer or any each in @seats { identical(each, seat) }
    }
}

spec fn Station.has_seat(self, peer: Peer) -> Bool {
  any seat in @seats { seat.peer == peer }
}
