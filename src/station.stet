// All the screens that are watching. `Peer` is whatever the caller needs in order to reach one.
part proofs/station

import addr { Addr }
import ./allowance { Allowance }
import ./budget { Budget, Rate, fragment_price }
import ./feed { Feed }
import ./footage { Delay, Uptime, group_ms }
import ./group { Millis }
import ./repair { Repair }
import ./reserve { Reserve, Reserves }
import ./tally { Tally }
import ./wire { Join, Message, Report }

pub const max_screens = 128
const max_silence_ms = 5000

pub data Settings { capacity: Rate, delay: Delay, screens_per_host: Int, reserves: Reserves = [] }

pub data Outgoing<Peer> {
  to: Peer,
  message: Message,
  useful_until: Millis? = none,  // A repair that's held up past this mustn't be sent.
  allowance: Size? = none,       // the one that a repair took from, if it went first
}

pub type Presence = watching | left | silent
pub data Standing { screen: Join, presence: Presence, tally: Tally }

pub fn Standing.line(self) -> Text {
  "screen={@screen.name} court={@screen.court} state={@presence.name} {@tally}"
}

pub data ReserveStanding { reserve: Reserve, screens: Size, used: Size }

pub fn ReserveStanding.line(self) -> Text {
  "reserve={@reserve.name}@{@reserve.host} rate={@reserve.rate} screens={@screens} used={@used}"
}

type Seat<Peer: Plain + Equal> {
  peer: Peer,
  host: Addr,
  reserve: Size?,  // which of the reserves the screen belongs to
  heard_at: Uptime,
  feed: Feed,
}

fn Seat.is_silent(self, now: Uptime) -> Bool { now - @heard_at >= max_silence_ms }

fn Seat.standing(self, presence: Presence, now: Uptime) -> Standing {
  Standing { screen: @feed.screen, presence, tally: @feed.tally(now) }
}

// A stay in which nothing played isn't reported, or a flood of joins would bury the real totals.
fn Seat.depart(self, edit departures: List<Standing>, presence: Presence, now: Uptime) {
  standing = @standing(presence, now)
  if standing.tally.has_frames() { departures.push(standing) }
}

spec fn Seat.is_owed(self, outgoing: Outgoing<Peer>, now: Int) -> Bool {
  outgoing.to == @peer and outgoing.useful_until is none and @feed.owes(outgoing.message, now)
}

spec fn Seat.is_paid_up_from(self, earlier: Seat<Peer>, now: Int) -> Bool {
  @peer == earlier.peer
    and @feed.is_remainder_of(earlier.feed)
    and every message: Message { not @feed.owes(message, now) }
}

fn Seat.take_owed(edit self, now: Uptime) -> List<Outgoing<Peer>> {
  claim every outgoing: Outgoing<Peer> { result.has(outgoing) == (old self).is_owed(outgoing, now) }
  claim @is_paid_up_from(old self, now)

  fragments = @feed.send_ready(now)
  summaries = @feed.settle(now)
  prove every summary: wire.Summary {
    summaries.has(summary) == (old @feed).is_summed_up_by(summary, now)
  }

  messages = fragments.map(fragment => Message.fragment(fragment))
    + summaries.map(summary => Message.summary(summary))
  prove every message: Message { messages.has(message) == (old @feed).owes(message, now) }
  messages.map(message => Outgoing { to: @peer, message })
}

pub type Station<Peer: Plain + Equal> {
  settings: Settings,
  budget: Budget,
  allowances: List<Allowance>,  // one for each reserve
  seats: List<Seat<Peer>> = [],
  departures: List<Standing> = [],
  next_group: u32 = 0,  // the first that no tick has opened
}
  // An address has one seat at most, so it says whose feed a datagram belongs to.
  claim every at, seat in @seats {
    every earlier in 0..at { @seats[earlier].peer != seat.peer }
  }

  // The budget grows no faster than the capacity that was set.
  claim @budget.rate == @settings.capacity
  claim every method {
    @budget.credit <= old @budget.credit + old @settings.capacity * (@budget.now - old @budget.now)
  }

  // Only a join seats a screen, or changes what it watches.
  claim every method except [join] {
    every seat in @seats { (old self).is_watching(seat.peer, seat.feed.screen) }
  }

pub spec fn Station.is_watching(self, peer: Peer, screen: Join) -> Bool {
  any seat in @seats { seat.peer == peer and seat.feed.screen == screen }
}

// Whether the two have the same seats, apart from `peer`'s.
pub spec fn Station.differs_only_for(self, peer: Peer, other: Station<Peer>) -> Bool {
  (every seat in @seats {
    seat.peer == peer or any each in other.seats { identical(each, seat) }
  })
    and every seat in other.seats {
      seat.peer == peer or any each in @seats { identical(each, seat) }
    }
}

spec fn Station.has_seat(self, peer: Peer) -> Bool {
  any seat in @seats { seat.peer == peer }
}

pub fn new<Peer: Plain + Equal>(settings: Settings) -> Station<Peer> {
  allowances = settings.reserves.map(each => Allowance(each.rate))
  Station { settings, budget: Budget(settings.capacity), allowances }
}

// Returns false if there's no room. A screen repeats its join until footage arrives, so a repeat
// changes nothing.
pub fn Station.join(edit self, peer: Peer, host: Addr, screen: Join, now: Uptime) -> Bool {
  claim @differs_only_for(peer, old self)
  claim every asked: Join { @is_watching(peer, asked) == (result and asked == screen) }
  claim if (old self).has_room_for(host, (old self).reserve_of(screen, host)) { result }
  claim if (old self).is_watching(peer, screen) { identical(self, old self) }

  if @seats.any(seat => seat.peer == peer and seat.feed.screen == screen) { return true }
  @leave(peer, now)
  reserve = @reserve_of(screen, host)
  if not @has_room_for(host, reserve) { return false }
  @seats.push(Seat {
    peer,
    host,
    reserve,
    heard_at: now,
    feed: Feed(screen, @settings.delay, now, @next_group),
  })

  true
}

fn Station.reserve_of(self, screen: Join, host: Addr) -> Size? {
  @settings.reserves.find_where(each => each.covers(screen.name, host))
}

fn Station.has_room_for(self, host: Addr, reserve: Size?) -> Bool {
  if reserve is not none and not @seats.any(seat => seat.reserve == reserve) { return true }

  ordinary = @ordinary_hosts()
  ordinary.size < max_screens - @settings.reserves.size
    and ordinary.count(each => each == host) < @settings.screens_per_host
}

// The host in each ordinary seat. The first of a reserve's screens is in its kept seat, so when
// that one goes, the next takes its place.
fn Station.ordinary_hosts(self) -> List<Addr> {
  var hosts = List<Addr>()
  for at, seat in @seats {
    if seat.reserve is none or @seats[..at].any(earlier => earlier.reserve == seat.reserve) {
      hosts.push(seat.host)
    }
  }

  hosts
}

pub fn Station.acknowledge(edit self, peer: Peer, report: Report, now: Uptime) {
  // A report goes to its sender's feed, and to no other.
  claim @seats.size == old @seats.size and every at, was in old @seats {
    if was.peer == peer and report.through <= now {
      @seats[at].peer == peer
        and @seats[at].heard_at == now
        and @seats[at].feed.has_taken_in(was.feed, report)
    } else {
      identical(@seats[at], was)
    }
  }

  // A report from the future would declare fragments lost as soon as they're sent.
  if report.through > now { return }
  edit seat = @seats.first_where(each => each.peer == peer) else return
  seat.heard_at = now
  seat.feed.acknowledge(report)
}

pub fn Station.leave(edit self, peer: Peer, now: Uptime) {
  claim @differs_only_for(peer, old self) and not @has_seat(peer)

  at = @seats.find_where(seat => seat.peer == peer) else return
  @seats.remove(at).depart(edit @departures, :left, now)
}

fn Station.drop_silent(edit self, now: Uptime) {
  claim every seat in @seats {
    not seat.is_silent(now) and any was in old @seats { identical(was, seat) }
  }

  claim every was in old @seats { was.is_silent(now) or @has_seat(was.peer) }

  while @seats.find_where(seat => seat.is_silent(now)) is some(at) {
    @seats.remove(at).depart(edit @departures, :silent, now)
  }
}

pub fn Station.standings(self, now: Uptime) -> List<Standing> {
  @seats.map(seat => seat.standing(:watching, now))
}

pub fn Station.reserve_standings(self) -> List<ReserveStanding> {
  List.filled_by(@allowances.size, at => ReserveStanding {
    reserve: @settings.reserves[at],
    screens: @seats.count(seat => seat.reserve == at),
    used: @allowances[at].used,
  })
}

// Returns the final standing of each screen that has gone since the last call.
pub fn Station.take_departures(edit self) -> List<Standing> { replace(edit @departures, []) }

// Whether the rules allow this repair, for the screen that it's addressed to.
spec fn Station.allows_repair(self, outgoing: Outgoing<Peer>) -> Bool {
  outgoing.message is :fragment(fragment)
    and outgoing.useful_until is some(deadline)
    and any seat in @seats {
      seat.peer == outgoing.to and seat.feed.may_resend(fragment, deadline, @budget)
    }
}

// Whether this is a first sending or a summary that's due, to the screen that it's addressed to.
spec fn Station.owes(self, outgoing: Outgoing<Peer>, now: Int) -> Bool {
  any seat in @seats { seat.is_owed(outgoing, now) }
}

spec fn Station.is_paid_up_from(self, earlier: Station<Peer>, now: Int) -> Bool {
  @seats.size == earlier.seats.size
    and every at, seat in @seats { seat.is_paid_up_from(earlier.seats[at], now) }
}

// Drops the silent screens, opens the groups that have begun, and abandons the hopeless chains.
fn Station.catch_up(edit self, now: Uptime) {
  claim @budget.now == now
  claim every seat in @seats {
    any was in old @seats {
      was.peer == seat.peer and seat.feed.has_caught_up_from(was.feed, @budget)
    }
  }

  claim every was in old @seats { was.is_silent(now) or @has_seat(was.peer) }

  if now < @budget.now { panic("the clock never goes backward") }
  @budget.advance(now)
  for edit each in @allowances { each.advance(now) }
  @next_group = u32(now / group_ms + 1)
  @drop_silent(now)
  for edit seat in @seats { seat.feed.catch_up(now, @budget) }
}

// The station as it is when a tick decides what to send. Only claims and tests call this.
fn Station.caught_up(self, now: Uptime) -> Station<Peer> {
  var station = self
  station.catch_up(now)
  station
}

// Moves on to `now`, and returns what to send. Repairs come first, as they're the most urgent.
pub fn Station.tick(edit self, now: Uptime) -> List<Outgoing<Peer>> {
  spec ready = (old self).caught_up(now)
  claim every outgoing in result {
    if outgoing.useful_until is not none { ready.allows_repair(outgoing) }
  }

  // The rest is exactly what's due.
  claim every outgoing: Outgoing<Peer> {
    if outgoing.useful_until is none { result.has(outgoing) == ready.owes(outgoing, now) }
  }

  // All of it is from a court that its recipient asked for.
  claim every outgoing in result {
    any screen: Join {
      (old self).is_watching(outgoing.to, screen)
        and feed.is_from_court(outgoing.message, screen.court)
    }
  }

  // Just the repairs that are returned are paid for.
  claim @budget.is_left_of(
    ready.budget,
    result.count(outgoing => outgoing.useful_until is not none),
  )

  // Sending leaves nothing due, and changes no frame's mark.
  claim @is_paid_up_from(ready, now)

  @catch_up(now)
  spec before = self
  repairs = @spend_on_repairs()
  proof mending_changes_nothing_else(self, before, repairs.size, now)
  owed = @take_owed(now)
  prove owed.count(outgoing => outgoing.useful_until is not none) == 0
  repairs + owed
}

fn Station.take_owed(edit self, now: Uptime) -> List<Outgoing<Peer>> {
  claim every outgoing: Outgoing<Peer> { result.has(outgoing) == (old self).owes(outgoing, now) }
  claim @is_paid_up_from(old self, now)

  var owed = List<Outgoing<Peer>>()
  for at in 0..@seats.size {
    invariant every outgoing: Outgoing<Peer> {
      owed.has(outgoing) == any done in 0..at { (old @seats)[done].is_owed(outgoing, now) }
    }

    owed.append(@seats[at].take_owed(now))
  }

  owed
}

// A repair that a tick returns may never leave, so the caller says when one has.
pub fn Station.count_resend(edit self, peer: Peer, allowance: Size?) {
  edit seat = @seats.first_where(each => each.peer == peer)
    else panic("no seat is given up while a tick's datagrams are sent")
  seat.feed.count_resend()

  at = allowance else return
  edit payer = @allowances.get(at) else panic("a tick only names the station's own allowances")
  payer.count_use()
}

// The best repair in one of a seat's open groups, as it was when last valued.
type Bid { seat: Size, slot: Size, repair: Repair, goes_first: Bool }

fn outbids(bid: Bid, other: Bid) -> Bool {
  if bid.goes_first == other.goes_first { bid.repair.beats(other.repair) } else { bid.goes_first }
}

fn Station.has_allowance(self, seat: Size) -> Bool {
  @seats[seat].reserve is some(at) and @allowances[at].can_spend()
}

fn Station.best_repair(self, seat: Size, slot: Size) -> Repair? {
  bidder = @seats.get(seat) else panic("no seat is given up during the bidding")
  delivery = bidder.feed.open.get(slot) else panic("no group is settled during the bidding")
  repair.best(delivery, @budget)
}

fn Station.bid(self, seat: Size, slot: Size) -> Bid? {
  Bid { seat, slot, repair: try @best_repair(seat, slot), goes_first: @has_allowance(seat) }
}

fn Station.add_bid(self, edit bids: Heap<Bid>, seat: Size, slot: Size) {
  if @bid(seat, slot) is some(bid) { bids.push(bid, outbids) }
}

spec fn Station.is_mending_of(self, earlier: Station<Peer>, count: Int) -> Bool {
  @seats.size == earlier.seats.size and every at, seat in @seats {
    seat.peer == earlier.seats[at].peer and seat.feed.is_mending_of(earlier.seats[at].feed, count)
  }
}

// Gives each fragment of the budget to the best repair on any screen, those with allowance first.
fn Station.spend_on_repairs(edit self) -> List<Outgoing<Peer>> {
  // Every resend is paid for.
  claim result.size * fragment_price + @budget.credit == old @budget.credit
  claim @budget.is_left_of(old @budget, result.size)
  claim every outgoing in result { (old self).allows_repair(outgoing) }
  claim @is_mending_of(old self, result.size)

  var outgoing = List<Outgoing<Peer>>(), bids = Heap<Bid>()
  for seat in 0..@seats.size {
    for slot in 0..@seats[seat].feed.open.size { @add_bid(edit bids, seat, slot) }
  }

  while @budget.can_spend() and bids.pop(outbids) is some(bid) {
    invariant @is_mending_of(old self, outgoing.size)

    // Spending on others can only make a repair worse, or use up its allowance. So a bid that still
    // stands is the best.
    current = @bid(bid.seat, bid.slot) else continue
    if not outbids(bid, current) {
      edit seat = @seats[bid.seat]
      allowance = if current.goes_first { seat.reserve } else { none }
      if allowance is some(at) { @allowances[at].spend() }
      proof feed.mending_adds_no_hope(
        seat.feed,
        (old @seats)[bid.seat].feed,
        @budget,
        old @budget,
        outgoing.size,
      )
      (fragment, useful_until) = seat.feed.resend(bid.slot, current.repair.first, edit @budget)
      outgoing.push(Outgoing {
        to: seat.peer,
        message: :fragment(fragment),
        useful_until,
        allowance,
      })
    }

    @add_bid(edit bids, bid.seat, bid.slot)
  }

  outgoing
}
