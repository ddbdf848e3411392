// All the screens that are watching. `Peer` is whatever the caller needs in order to reach one.
part proofs/station

import addr { Addr }
import ./bids { Bid, Bids }
import ./bucket { Allowance, Budget, fragment_price }
import ./config { Settings }
import ./feed { Feed }
import ./footage { Uptime, group_ms }
import ./group { Position }
import ./outgoing { Outgoing }
import ./repair { Repair }
import ./seat { Seat }
import ./standing { ReserveStanding, Standing }
import ./wire { Join, Report }

pub const max_screens = 128
const max_pause_ms = 10_000

pub type Station<Peer: Plain + Equal> {
  settings: Settings,
  budget: Budget,
  allowances: List<Allowance>,  // one for each reserve
  used: List<Size>,             // how many repairs took from each allowance, and left the server
  seats: List<Seat<Peer>> = [],
  departures: List<Standing> = [],
  next_group: u32 = 0,   // the first that no tick has opened
  awake_at: Uptime = 0,  // the time of the last tick, or the end of a long pause since
}
  // An address has one seat at most, so it says whose feed a datagram belongs to.
  claim every at, seat in @seats {
    every earlier in 0..at { @seats[earlier].peer != seat.peer }
  }

  // A tick only has to catch up on what has begun since the station was last awake.
  claim every seat in @seats { seat.feed.has_reached(@awake_at) }
  claim every method except [wake, tick, catch_up] { @awake_at == old @awake_at }

  // The budget grows no faster than the capacity that was set, and saves up only a short burst.
  claim @budget.rate == @settings.capacity
  claim @budget.max_credit == @settings.capacity * 50 + 1000
  claim every method {
    @budget.credit <= old @budget.credit + old @settings.capacity * (@budget.now - old @budget.now)
  }

  // Each reserve has its own allowance, and each screen is with the reserve that covers it.
  claim @allowances.size == @settings.reserves.size and every at, allowance in @allowances {
    allowance.rate == @settings.reserves[at].rate
      and allowance.max_credit == allowance.rate * 500 + 1000
      and allowance.now == @budget.now
  }

  claim @used.size == @allowances.size
  claim every seat in @seats {
    seat.reserve == @settings.reserve_of(seat.feed.screen, seat.host)
  }

  // An allowance grows no faster than its rate, and only in a tick.
  claim every method {
    identical(@settings, old @settings) and every at, was in old @allowances {
      @allowances[at].credit <= was.credit + was.rate * (@budget.now - old @budget.now)
    }
  }

  claim every method except [tick, catch_up, spend_on_repairs, resend] {
    every at, was in old @allowances { @allowances[at].credit == was.credit }
  }

  // With the option, each screen that has no reserve has a quota, and no other screen does.
  claim every seat in @seats {
    match seat.quota {
      some(quota) => seat.reserve is none
        and @settings.repairs_per_screen == quota.rate
        and quota.max_credit == quota.rate * 500 + 1000
      none => seat.reserve is not none or @settings.repairs_per_screen is none
    }
  }

  // Only a tick changes the quota of a screen that stays.
  claim every method except [join, tick, catch_up, spend_on_repairs, resend] {
    every seat in @seats {
      any was in old @seats { was.peer == seat.peer and identical(was.quota, seat.quota) }
    }
  }

  // Only a join seats a screen, or changes what it watches.
  claim every method except [join] {
    every seat in @seats { (old self).is_watching(seat.peer, seat.feed.screen) }
  }

pub spec fn Station.is_watching(self, peer: Peer, screen: Join) -> Bool {
  any seat in @seats { seat.peer == peer and seat.feed.screen == screen }
}

// Whether the two have the same seats, apart from `peer`'s.
pub spec fn Station.differs_only_for(self, peer: Peer, other: Station<Peer>) -> Bool {
  (every seat in @seats {
    seat.peer == peer or any each in other.seats { identical(each, seat) }
  })
    and every seat in other.seats {
      seat.peer == peer or any each in @seats { identical(each, seat) }
    }
}

spec fn Station.has_seat(self, peer: Peer) -> Bool {
  any seat in @seats { seat.peer == peer }
}

pub fn new<Peer: Plain + Equal>(settings: Settings) -> Station<Peer> {
  claim result.budget.now == 0 and every allowance in result.allowances { allowance.credit == 0 }

  Station {
    settings,
    budget: bucket.new_budget(settings.capacity),
    allowances: settings.reserves.map(each => bucket.new_allowance(each.rate)),
    used: List.filled(settings.reserves.size, 0),
  }
}

// Whether no long pause has gone unnoticed.
pub spec fn Station.is_awake_at(self, now: Int) -> Bool { @awake_at <= now <= @awake_at + 10_000 }

// A long pause ends every stay, as of when it began. Call this before using a new time.
pub fn Station.wake(edit self, now: Uptime) {
  claim @is_awake_at(now)
  claim if (old self).is_awake_at(now) { identical(self, old self) } else { @seats.is_empty() }

  if now < @awake_at { panic("the clock never goes backward") }
  if now - @awake_at <= max_pause_ms { return }
  for seat in replace(edit @seats, []) { seat.depart(edit @departures, :silent, @awake_at) }
  @awake_at = now
}

// Returns false if there's no room. A screen repeats its join until footage arrives, so a repeat
// changes nothing.
pub fn Station.join(edit self, peer: Peer, host: Addr, screen: Join, now: Uptime) -> Bool {
  proved require @is_awake_at(now)
  claim @differs_only_for(peer, old self)
  claim every asked: Join { @is_watching(peer, asked) == (result and asked == screen) }
  claim if (old self).has_room_for(host, (old @settings).reserve_of(screen, host)) { result }
  claim if (old self).is_watching(peer, screen) { identical(self, old self) }

  // A new stay begins with an empty quota.
  claim (old self).is_watching(peer, screen) or every seat in @seats {
    if seat.peer == peer and seat.quota is some(quota) { quota.credit == 0 and quota.now == now }
  }

  // Rule 12.
  claim result or every reserved in old @settings.reserves {
    if reserved.covers(screen.name, host) {
      any seat in @seats { reserved.covers(seat.feed.screen.name, seat.host) }
    }
  }

  if @seats.any(seat => seat.peer == peer and seat.feed.screen == screen) { return true }
  @leave(peer, now)
  reserve = @settings.reserve_of(screen, host)
  if not @has_room_for(host, reserve) { return false }
  @seats.push(Seat {
    peer,
    host,
    reserve,
    quota: @settings.new_quota(reserve, now),
    heard_at: now,
    feed: Feed(screen, @settings.delay, now, @next_group),
  })

  true
}

fn Station.has_room_for(self, host: Addr, reserve: Size?) -> Bool {
  if reserve is not none and not @seats.any(seat => seat.reserve == reserve) { return true }

  ordinary = @ordinary_hosts()
  ordinary.size < max_screens - @settings.reserves.size
    and ordinary.count(each => each == host) < @settings.screens_per_host
}

// How many of these seats are ordinary, in all or for one host.
spec fn count_ordinary<Peer: Plain + Equal>(seats: [Seat<Peer>], host: Addr?) -> Int {
  last = seats.last() else return 0
  earlier = seats[..seats.size - 1]
  is_kept = last.reserve is not none and every seat in earlier { seat.reserve != last.reserve }
  count_ordinary(earlier, host) + Int(not is_kept and (host is none or host == last.host))
}

// The host in each ordinary seat. The first of a reserve's screens is in its kept seat, so when
// that one goes, the next takes its place.
fn Station.ordinary_hosts(self) -> List<Addr> {
  claim result.size == count_ordinary(@seats, none)
  claim every host: Addr {
    result.count(each => each == host) == count_ordinary(@seats, host)
  }

  var hosts = List<Addr>()
  for at, seat in @seats {
    if seat.reserve is none or @seats[..at].any(earlier => earlier.reserve == seat.reserve) {
      hosts.push(seat.host)
    }
  }

  hosts
}

pub fn Station.acknowledge(edit self, peer: Peer, report: Report, now: Uptime) {
  // A report goes to its sender's feed, and to no other.
  claim @seats.size == old @seats.size and every at, was in old @seats {
    if was.peer == peer and report.through <= now {
      @seats[at].peer == peer
        and @seats[at].heard_at == now
        and @seats[at].feed.has_taken_in(was.feed, report)
    } else {
      identical(@seats[at], was)
    }
  }

  // A report from the future would declare fragments lost as soon as they're sent.
  if report.through > now { return }
  edit seat = @seats.first_where(each => each.peer == peer) else return
  seat.heard_at = now
  seat.feed.acknowledge(report)
}

pub fn Station.leave(edit self, peer: Peer, now: Uptime) {
  proved require @is_awake_at(now)
  claim @differs_only_for(peer, old self) and not @has_seat(peer)
  claim every host: Addr? {
    count_ordinary(@seats, host) <= count_ordinary(old @seats, host)
  }

  at = @seats.find_where(seat => seat.peer == peer) else return
  @seats.remove(at).depart(edit @departures, :left, now)
}

fn Station.drop_silent(edit self, now: Uptime) {
  claim every seat in @seats {
    not seat.is_silent(now) and any was in old @seats { identical(was, seat) }
  }

  claim every was in old @seats { was.is_silent(now) or @has_seat(was.peer) }

  while @seats.find_where(seat => seat.is_silent(now)) is some(at) {
    @seats.remove(at).depart(edit @departures, :silent, now)
  }
}

pub fn Station.standings(self, now: Uptime) -> List<Standing> {
  proved require @is_awake_at(now)

  @seats.map(seat => seat.standing(:watching, now))
}

pub fn Station.reserve_standings(self) -> List<ReserveStanding> {
  List.filled_by(@allowances.size, at => ReserveStanding {
    reserve: @settings.reserves[at],
    screens: @seats.count(seat => seat.reserve == at),
    used: @used[at],
  })
}

// Returns the final standing of each screen that has gone since the last call.
pub fn Station.take_departures(edit self) -> List<Standing> { replace(edit @departures, []) }

// Whether the screen that this repair is addressed to has a use for it, going by the budget alone.
spec fn Station.is_useful_repair(self, outgoing: Outgoing<Peer>) -> Bool {
  outgoing.message is :fragment(fragment)
    and outgoing.purpose is :repair(deadline, _)
    and any seat in @seats {
      seat.peer == outgoing.to and seat.feed.is_useful_until(fragment, deadline, @budget)
    }
}

// Whether this is a first sending or a summary that's due, to the screen that it's addressed to.
spec fn Station.owes(self, outgoing: Outgoing<Peer>, now: Int) -> Bool {
  any seat in @seats { seat.is_owed(outgoing, now) }
}

spec fn Station.is_paid_up_from(self, earlier: Station<Peer>, now: Int) -> Bool {
  @seats.size == earlier.seats.size
    and every at, seat in @seats { seat.is_paid_up_from(earlier.seats[at], now) }
}

// Drops the silent screens, opens the groups that have begun, and abandons the hopeless chains.
fn Station.catch_up(edit self, now: Uptime) {
  proved require @is_awake_at(now)
  claim @budget.now == now and @awake_at == now
  claim every at, was in old @allowances {
    @allowances[at].credit == min(was.credit + was.rate * (now - was.now), was.rate * 500 + 1000)
  }

  claim every seat in @seats {
    any was in old @seats {
      was.peer == seat.peer
        and seat.feed.has_caught_up_from(was.feed, @budget, seat.quota)
        and seat.has_earned_from(was, now)
    }
  }

  claim every was in old @seats { was.is_silent(now) or @has_seat(was.peer) }

  if now < @budget.now { panic("the clock never goes backward") }
  @budget.advance(now)
  for edit each in @allowances { each.advance(now) }
  @next_group = u32(now / group_ms + 1)
  @drop_silent(now)
  for edit seat in @seats {
    seat.earn_quota(now)
    seat.feed.catch_up(now, @budget, seat.quota)
  }

  @awake_at = now
}

// The station as it is when a tick decides what to send. Only claims and tests call this.
fn Station.caught_up(self, now: Uptime) -> Station<Peer> {
  proved require @is_awake_at(now)

  var station = self
  station.catch_up(now)
  station
}

// Moves on to `now`, and returns what to send. Repairs come first, as they're the most urgent.
pub fn Station.tick(edit self, now: Uptime) -> List<Outgoing<Peer>> {
  proved require @is_awake_at(now)
  claim @awake_at == now

  spec ready = (old self).caught_up(now)
  claim every outgoing in result {
    if outgoing.is_repair() { ready.is_useful_repair(outgoing) }
  }

  // The rest is exactly what's due.
  claim every outgoing: Outgoing<Peer> {
    if outgoing.purpose is :owed { result.has(outgoing) == ready.owes(outgoing, now) }
  }

  // All of it is from a court that its recipient asked for.
  claim every outgoing in result {
    any screen: Join {
      (old self).is_watching(outgoing.to, screen)
        and feed.is_from_court(outgoing.message, screen.court)
    }
  }

  // Just the repairs that are returned are paid for.
  claim @budget.is_left_of(ready.budget, result.count(outgoing => outgoing.is_repair()))

  claim @has_charged(ready, result)
  claim @has_charged_quotas(ready, result)

  // Rule 13. What a screen gets, and what it has left, come from what it had and has since earned.
  claim every was in old @seats {
    every seat in @seats {
      if seat.peer == was.peer and was.quota is some(had) {
        seat.quota is some(left)
          and left.now == now
          and 1000 * count_repairs(result, seat.peer) + left.credit
            <= had.credit + had.rate * (now - had.now)
      }
    }
  }

  // Sending leaves nothing due, and changes no frame's mark.
  claim @is_paid_up_from(ready, now)

  @catch_up(now)
  spec before = self
  repairs = @spend_on_repairs()
  proof mending_changes_nothing_else(self, before, repairs.size, now)
  owed = @take_owed(now)
  prove owed.count(outgoing => outgoing.is_repair()) == 0
  prove every at in 0..@allowances.size { owed.count(each => each.took_from(at)) == 0 }
  prove every at in 0..@allowances.size {
    (repairs + owed).count(each => each.took_from(at)) == repairs.count(each => each.took_from(at))
  }

  prove identical(before.allowances, ready.allowances)
  prove @has_charged(before, repairs)
  prove every seat in @seats { count_repairs(owed, seat.peer) == 0 }
  prove every seat in @seats {
    count_repairs(repairs + owed, seat.peer) == count_repairs(repairs, seat.peer)
  }

  prove identical(before.seats, ready.seats)
  prove @has_charged_quotas(before, repairs)
  repairs + owed
}

fn Station.take_owed(edit self, now: Uptime) -> List<Outgoing<Peer>> {
  claim every outgoing: Outgoing<Peer> { result.has(outgoing) == (old self).owes(outgoing, now) }
  claim @is_paid_up_from(old self, now)
  claim every at, was in old @seats { identical(@seats[at].quota, was.quota) }

  var owed = List<Outgoing<Peer>>()
  for at in 0..@seats.size {
    invariant every outgoing: Outgoing<Peer> {
      owed.has(outgoing) == any done in 0..at { (old @seats)[done].is_owed(outgoing, now) }
    }

    owed.append(@seats[at].take_owed(now))
  }

  owed
}

// A repair that a tick returns may never leave, so the caller says when one has.
pub fn Station.count_resend(edit self, peer: Peer, allowance: Size?) {
  edit seat = @seats.first_where(each => each.peer == peer)
    else panic("no seat is given up while a tick's datagrams are sent")
  seat.feed.count_resend()

  at = allowance else return
  edit count = @used.get(at) else panic("a tick only names the station's own allowances")
  count += 1
}

fn Station.has_allowance(self, seat: Size) -> Bool {
  require seat < @seats.size

  @seats[seat].reserve is some(at) and @allowances[at].can_spend()
}

// Whether this screen's reserve holds a whole fragment, and this group has a repair worth making.
spec fn Station.must_go_first(self, seat: Int, slot: Int) -> Bool {
  @seats.get(seat) is some(bidder)
    and bidder.reserve is some(at)
    and @allowances.get(at) is some(allowance)
    and allowance.credit >= 1000
    and bidder.feed.open.get(slot) is some(delivery)
    and delivery.has_repair_worth_making(@budget, bidder.quota)
}

// Whether this group has a repair worth making, which any quota of its screen's allows just now.
spec fn Station.needs_only_capacity(self, seat: Int, slot: Int) -> Bool {
  @seats.get(seat) is some(bidder)
    and (bidder.quota is not some(quota) or quota.credit >= 1000)
    and bidder.feed.open.get(slot) is some(delivery)
    and delivery.has_repair_worth_making(@budget, bidder.quota)
}

fn Station.best_repair(self, seat: Size, slot: Size) -> Repair? {
  claim if @needs_only_capacity(seat, slot) { result is not none }

  bidder = @seats.get(seat) else panic("no seat is given up during the bidding")
  delivery = bidder.feed.open.get(slot) else panic("no group is settled during the bidding")
  if bidder.is_waiting_for_quota() { return none }
  repair.best(delivery, @budget, bidder.quota)
}

fn Station.add_bid(self, edit bids: Bids, seat: Size, slot: Size) {
  claim if @must_go_first(seat, slot) { bids.puts_first(seat, slot) }
  claim every was in old bids.first.items() { bids.puts_first(was.seat, was.slot) }
  claim if @needs_only_capacity(seat, slot) { bids.has(seat, slot) }
  claim every was in old bids.rest.items() { bids.has(was.seat, was.slot) }

  best = @best_repair(seat, slot) else return
  bids.add(Bid { seat, slot, repair: best, goes_first: @has_allowance(seat) })
}

spec fn Station.is_mending_of(self, earlier: Station<Peer>, count: Int) -> Bool {
  @seats.size == earlier.seats.size and every at, seat in @seats {
    seat.peer == earlier.seats[at].peer
      and seat.reserve == earlier.seats[at].reserve
      and seat.feed.is_mending_of(earlier.seats[at].feed, count)
  }
}

// Whether each allowance is what remains of `earlier`'s after paying for the repairs that name it.
spec fn Station.has_charged(self, earlier: Station<Peer>, sent: [Outgoing<Peer>]) -> Bool {
  @allowances.size == earlier.allowances.size and every at, allowance in @allowances {
    allowance.credit
      == earlier.allowances[at].credit - fragment_price * sent.count(each => each.took_from(at))
  }
}

spec fn count_repairs<Peer: Plain + Equal>(sent: [Outgoing<Peer>], peer: Peer) -> Int {
  sent.count(each => each.to == peer and each.is_repair())
}

// Whether each quota is what remains of `earlier`'s after paying for its own screen's repairs.
spec fn Station.has_charged_quotas(self, earlier: Station<Peer>, sent: [Outgoing<Peer>]) -> Bool {
  @seats.size == earlier.seats.size and every at, seat in @seats {
    seat.has_paid_from(earlier.seats[at], count_repairs(sent, seat.peer))
  }
}

// Gives each fragment of the budget to the best repair on any screen, those with allowance first.
fn Station.spend_on_repairs(edit self) -> List<Outgoing<Peer>> {
  // Every resend is paid for.
  claim @budget.is_left_of(old @budget, result.size)
  claim @has_charged(old self, result)
  claim @has_charged_quotas(old self, result)
  claim every outgoing in result { (old self).is_useful_repair(outgoing) }
  claim @is_mending_of(old self, result.size)

  // Rule 14. Whoever is waiting, no capacity is left over that another screen could use.
  claim @budget.credit < 1000 or every seat: Size {
    every slot: Size { not @needs_only_capacity(seat, slot) }
  }

  var outgoing = List<Outgoing<Peer>>(), bids = @gather_bids()
  while @budget.can_spend() and bids.take_best() is some(bid) {
    invariant @is_mending_of(old self, outgoing.size)
    invariant @has_bid_first_in(bids)
    invariant @has_bid_in(bids)

    // Spending on others can only make a repair worse, or use up its allowance or quota. So a bid
    // that still stands is the best.
    current = @best_repair(bid.seat, bid.slot) else continue
    if not bid.repair.beats(current) and bid.goes_first == @has_allowance(bid.seat) {
      proof feed.mending_adds_no_hope(
        @seats[bid.seat].feed,
        (old @seats)[bid.seat].feed,
        @budget,
        old @budget,
        outgoing.size,
      )
      outgoing.push(@resend(bid.seat, bid.slot, current.first))
    }

    @add_bid(edit bids, bid.seat, bid.slot)
  }

  outgoing
}

spec fn Station.has_bid_first_in(self, bids: Bids) -> Bool {
  every seat: Size {
    every slot: Size {
      if @must_go_first(seat, slot) { bids.puts_first(seat, slot) }
    }
  }
}

spec fn Station.has_bid_in(self, bids: Bids) -> Bool {
  every seat: Size {
    every slot: Size {
      if @needs_only_capacity(seat, slot) { bids.has(seat, slot) }
    }
  }
}

fn Station.gather_bids(self) -> Bids {
  claim @has_bid_first_in(result)
  claim @has_bid_in(result)

  var bids = Bids()
  for seat in 0..@seats.size {
    for slot in 0..@seats[seat].feed.open.size {
      invariant every done in 0..=seat {
        every each: Size {
          if (done < seat or each < slot) and @must_go_first(done, each) {
            bids.puts_first(done, each)
          }
        }
      }

      invariant every done in 0..=seat {
        every each: Size {
          if (done < seat or each < slot) and @needs_only_capacity(done, each) {
            bids.has(done, each)
          }
        }
      }

      @add_bid(edit bids, seat, slot)
    }
  }

  bids
}

fn Station.resend(edit self, seat: Size, slot: Size, position: Position) -> Outgoing<Peer> {
  require seat < @seats.size, slot < @seats[seat].feed.open.size, @budget.can_spend()
  require position < @seats[seat].feed.open[slot].transfers.size
  proved require @seats[seat].feed.open[slot].is_worth_resending(
    position,
    @budget,
    @seats[seat].quota,
  )
  proved require not @seats[seat].is_waiting_for_quota()

  // Rule 10.
  proved require @must_go_first(seat, slot) or every other: Size {
    every each: Size { not @must_go_first(other, each) }
  }

  // A repair takes from its own reserve's allowance just when it goes first.
  claim result.purpose is :repair(_, payer)
    and payer
      == if (old self).must_go_first(seat, slot) { (old @seats)[seat].reserve } else { none }
  claim @has_charged(old self, [result])
  claim every at, was in old @seats { @seats[at].has_paid_from(was, Int(at == seat)) }
  claim result.to == (old @seats)[seat].peer
    and result.message is :fragment(fragment)
    and result.purpose is :repair(deadline, _)
    and (old @seats)[seat].feed.is_useful_until(fragment, deadline, old @budget)
  claim @is_mending_of(old self, 1) and @budget.is_left_of(old @budget, 1)
  claim every other: Size {
    every each: Size {
      if @must_go_first(other, each) { (old self).must_go_first(other, each) }
    }
  } by {
    resend_puts_nobody_first(self, old self, other, each)
  }

  claim every other: Size {
    every each: Size {
      if @needs_only_capacity(other, each) { (old self).needs_only_capacity(other, each) }
    }
  } by {
    resend_adds_no_bidder(self, old self, seat, other, each)
  }

  allowance = if @has_allowance(seat) { @seats[seat].reserve } else { none }
  if allowance is some(at) { @allowances[at].spend() }
  if edit @seats[seat].quota is some(quota) { quota.spend() }
  (fragment, useful_until) = @seats[seat].feed.resend(slot, position, edit @budget)
  Outgoing {
    to: @seats[seat].peer,
    message: :fragment(fragment),
    purpose: :repair(useful_until, allowance),
  }
}
