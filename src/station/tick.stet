// What the station does in a tick. The terms that the claims use are at the end.
part of station

// Moves on to `now`, and returns what to send. Repairs come first, as they're the most urgent.
pub fn Station.tick(edit self, now: Uptime) -> List<Outgoing<Peer>> {
  proved require @is_awake_at(now)
  claim @awake_at == now

  spec ready = (old self).caught_up(now)
  claim every outgoing in result {
    if outgoing.is_repair() { ready.is_useful_repair(outgoing) }
  }

  // The rest is exactly what's due.
  claim every outgoing: Outgoing<Peer> {
    if outgoing.purpose is :owed { result.has(outgoing) == ready.owes(outgoing, now) }
  }

  // All of it is from a court that its recipient asked for.
  claim every outgoing in result {
    any screen: Join {
      (old self).is_watching(outgoing.to, screen)
        and feed.is_from_court(outgoing.message, screen.court)
    }
  }

  // Just the repairs that are returned are paid for.
  claim @budget.is_left_of(ready.budget, result.count(outgoing => outgoing.is_repair()))

  claim @has_charged(ready, result)
  claim @has_charged_quotas(ready, result)

  // Rule 13. What a screen gets, and what it has left, come from what it had and has since earned.
  claim every was in old @seats {
    every seat in @seats {
      if seat.peer == was.peer and was.quota is some(had) {
        seat.quota is some(left)
          and left.now == now
          and 1000 * count_repairs(result, seat.peer) + left.credit
            <= had.credit + had.rate * (now - had.now)
      }
    }
  }

  // Sending leaves nothing due, and changes no frame's mark.
  claim @is_paid_up_from(ready, now)

  @catch_up(now)
  spec before = self
  repairs = @spend_on_repairs()
  proof mending_changes_nothing_else(self, before, repairs.size, now)
  owed = @take_owed(now)
  prove owed.count(outgoing => outgoing.is_repair()) == 0
  prove every at in 0..@allowances.size { owed.count(each => each.took_from(at)) == 0 }
  prove every at in 0..@allowances.size {
    (repairs + owed).count(each => each.took_from(at)) == repairs.count(each => each.took_from(at))
  }

  prove identical(before.allowances, ready.allowances)
  prove @has_charged(before, repairs)
  prove every seat in @seats { count_repairs(owed, seat.peer) == 0 }
  prove every seat in @seats {
    count_repairs(repairs + owed, seat.peer) == count_repairs(repairs, seat.peer)
  }

  prove identical(before.seats, ready.seats)
  prove @has_charged_quotas(before, repairs)
  repairs + owed
}

// Drops the silent screens, opens the groups that have begun, and abandons the hopeless chains.
fn Station.catch_up(edit self, now: Uptime) {
  proved require @is_awake_at(now)
  claim @budget.now == now and @awake_at == now
  claim every at, was in old @allowances {
    @allowances[at].credit == min(was.credit + was.rate * (now - was.now), was.rate * 500 + 1000)
  }

  claim every seat in @seats {
    any was in old @seats {
      was.peer == seat.peer
        and seat.feed.has_caught_up_from(was.feed, @budget, seat.quota)
        and seat.has_earned_from(was, now)
    }
  }

  claim every was in old @seats { was.is_silent(now) or @has_seat(was.peer) }

  if now < @budget.now { panic("the clock never goes backward") }
  @budget.advance(now)
  for edit each in @allowances { each.advance(now) }
  @next_group = u32(now / group_ms + 1)
  @drop_silent(now)
  for edit seat in @seats {
    seat.earn_quota(now)
    seat.feed.catch_up(now, @budget, seat.quota)
  }

  @awake_at = now
}

// The station as it is when a tick decides what to send. Only claims and tests call this.
fn Station.caught_up(self, now: Uptime) -> Station<Peer> {
  proved require @is_awake_at(now)

  var station = self
  station.catch_up(now)
  station
}

fn Station.take_owed(edit self, now: Uptime) -> List<Outgoing<Peer>> {
  claim every outgoing: Outgoing<Peer> { result.has(outgoing) == (old self).owes(outgoing, now) }
  claim @is_paid_up_from(old self, now)
  claim every at, was in old @seats { identical(@seats[at].quota, was.quota) }

  var owed = List<Outgoing<Peer>>()
  for at in 0..@seats.size {
    invariant every outgoing: Outgoing<Peer> {
      owed.has(outgoing) == any done in 0..at { (old @seats)[done].is_owed(outgoing, now) }
    }

    owed.append(@seats[at].take_owed(now))
  }

  owed
}

// Whether the screen that this repair is addressed to has a use for it, going by the budget alone.
spec fn Station.is_useful_repair(self, outgoing: Outgoing<Peer>) -> Bool {
  outgoing.message is :fragment(fragment)
    and outgoing.purpose is :repair(deadline, _)
    and any seat in @seats {
      seat.peer == outgoing.to and seat.feed.is_useful_until(fragment, deadline, @budget)
    }
}

// Whether this is a first sending or a summary that's due, to the screen that it's addressed to.
spec fn Station.owes(self, outgoing: Outgoing<Peer>, now: Int) -> Bool {
  any seat in @seats { seat.is_owed(outgoing, now) }
}

spec fn Station.is_paid_up_from(self, earlier: Station<Peer>, now: Int) -> Bool {
  @seats.size == earlier.seats.size
    and every at, seat in @seats { seat.is_paid_up_from(earlier.seats[at], now) }
}
