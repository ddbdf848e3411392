// All the screens that are watching. `Peer` is whatever the caller needs in order to reach one.
part station/seating, station/tick, station/bidding, proofs/station

import addr { Addr }
import ./bids { Bid, Bids }
import ./bucket { Allowance, Budget, fragment_price }
import ./config { Settings }
import ./feed { Feed }
import ./footage { Uptime, group_ms }
import ./group { Position }
import ./outgoing { Outgoing }
import ./repair { Repair }
import ./seat { Seat }
import ./standing { ReserveStanding, Standing }
import ./wire { Join, Report }

pub type Station<Peer: Plain + Equal> {
  settings: Settings,
  budget: Budget,
  allowances: List<Allowance>,  // one for each reserve
  used: List<Size>,             // how many repairs took from each allowance, and left the server
  seats: List<Seat<Peer>> = [],
  departures: List<Standing> = [],
  next_group: u32 = 0,   // the first that no tick has opened
  awake_at: Uptime = 0,  // the time of the last tick, or the end of a long pause since
}
  // An address has one seat at most, so it says whose feed a datagram belongs to.
  claim every at, seat in @seats {
    every earlier in 0..at { @seats[earlier].peer != seat.peer }
  }

  // A tick only has to catch up on what has begun since the station was last awake.
  claim every seat in @seats { seat.feed.has_reached(@awake_at) }
  claim every method except [wake, tick, catch_up] { @awake_at == old @awake_at }

  // The budget grows no faster than the capacity that was set, and saves up only a short burst.
  claim @budget.rate == @settings.capacity
  claim @budget.max_credit == @settings.capacity * 50 + 1000
  claim every method {
    @budget.credit <= old @budget.credit + old @settings.capacity * (@budget.now - old @budget.now)
  }

  // Each reserve has its own allowance, and each screen is with the reserve that covers it.
  claim @allowances.size == @settings.reserves.size and every at, allowance in @allowances {
    allowance.rate == @settings.reserves[at].rate
      and allowance.max_credit == allowance.rate * 500 + 1000
      and allowance.now == @budget.now
  }

  claim @used.size == @allowances.size
  claim every seat in @seats {
    seat.reserve == @settings.reserve_of(seat.feed.screen, seat.host)
  }

  // An allowance grows no faster than its rate, and only in a tick.
  claim every method {
    identical(@settings, old @settings) and every at, was in old @allowances {
      @allowances[at].credit <= was.credit + was.rate * (@budget.now - old @budget.now)
    }
  }

  claim every method except [tick, catch_up, spend_on_repairs, resend] {
    every at, was in old @allowances { @allowances[at].credit == was.credit }
  }

  // With the option, each screen that has no reserve has a quota, and no other screen does.
  claim every seat in @seats {
    match seat.quota {
      some(quota) => seat.reserve is none
        and @settings.repairs_per_screen == quota.rate
        and quota.max_credit == quota.rate * 500 + 1000
      none => seat.reserve is not none or @settings.repairs_per_screen is none
    }
  }

  // Only a tick changes the quota of a screen that stays.
  claim every method except [join, tick, catch_up, spend_on_repairs, resend] {
    every seat in @seats {
      any was in old @seats { was.peer == seat.peer and identical(was.quota, seat.quota) }
    }
  }

  // Only a join seats a screen, or changes what it watches.
  claim every method except [join] {
    every seat in @seats { (old self).is_watching(seat.peer, seat.feed.screen) }
  }

pub fn new<Peer: Plain + Equal>(settings: Settings) -> Station<Peer> {
  claim result.budget.now == 0 and every allowance in result.allowances { allowance.credit == 0 }

  Station {
    settings,
    budget: bucket.new_budget(settings.capacity),
    allowances: settings.reserves.map(each => bucket.new_allowance(each.rate)),
    used: List.filled(settings.reserves.size, 0),
  }
}

pub fn Station.acknowledge(edit self, peer: Peer, report: Report, now: Uptime) {
  // A report goes to its sender's feed, and to no other.
  claim @seats.size == old @seats.size and every at, was in old @seats {
    if was.peer == peer and report.through <= now {
      @seats[at].peer == peer
        and @seats[at].heard_at == now
        and @seats[at].feed.has_taken_in(was.feed, report)
    } else {
      identical(@seats[at], was)
    }
  }

  // A report from the future would declare fragments lost as soon as they're sent.
  if report.through > now { return }
  edit seat = @seats.first_where(each => each.peer == peer) else return
  seat.heard_at = now
  seat.feed.acknowledge(report)
}

// A repair that a tick returns may never leave, so the caller says when one has.
pub fn Station.count_resend(edit self, peer: Peer, allowance: Size?) {
  edit seat = @seats.first_where(each => each.peer == peer)
    else panic("no seat is given up while a tick's datagrams are sent")
  seat.feed.count_resend()

  at = allowance else return
  edit count = @used.get(at) else panic("a tick only names the station's own allowances")
  count += 1
}

pub fn Station.standings(self, now: Uptime) -> List<Standing> {
  proved require @is_awake_at(now)

  @seats.map(seat => seat.standing(:watching, now))
}

pub fn Station.reserve_standings(self) -> List<ReserveStanding> {
  List.filled_by(@allowances.size, at => ReserveStanding {
    reserve: @settings.reserves[at],
    screens: @seats.count(seat => seat.reserve == at),
    used: @used[at],
  })
}

// Returns the final standing of each screen that has gone since the last call.
pub fn Station.take_departures(edit self) -> List<Standing> { replace(edit @departures, []) }
