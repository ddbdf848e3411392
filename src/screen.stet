// A screen's side of the protocol. `local` is the screen's own clock, in milliseconds.
import ./footage { Uptime, group_ms }
import ./group { Millis }
import ./lag { LagTimer }
import ./overtaking { Overtakings }
import ./transfer { Receipt }
import ./wire { Fragment, Holding, Join, Message, Report, Request, max_report_groups }

// After this long without footage, the screen may have lost its seat.
const rejoin_ms = 1000

// After this long without footage, every group that the screen holds has been summed up.
const forget_ms = max_report_groups * group_ms

// When a fragment left, by the server's clock, and when it arrived, by the screen's.
type Arrival { sent_at: Millis, local: Uptime }

// How long a fragment took, plus the unknown difference between the two clocks.
type Transit = Int where -(1 << 48) < it < 1 << 40

fn Arrival.transit(self) -> Transit { @local - @sent_at }

// This runs slow by one part in a thousand, so that it never drifts ahead of the server.
fn Arrival.server_time(self, local: Uptime) -> Int {
  elapsed = local - @local
  @sent_at + elapsed - elapsed / 1000
}

// What a screen held when it last fell back, and the transit that those frames' times allow for.
type EarlierHoldings { holdings: List<Holding> = [], transit: Transit = 0 }

fn EarlierHoldings.has_whole(self, group: u32, position: Int) -> Bool {
  @holdings.any(each => each.group == group and each.receipts.get(position) is some(:whole(_)))
}

pub type Screen {
  pub readonly join: Join,
  token: u64 = 0,
  fastest: Arrival? = none,  // sets the clock that frames play by
  newest: Arrival? = none,
  lag_timer: LagTimer = LagTimer(),
  overtakings: Overtakings = Overtakings(),
  holdings: List<Holding> = [],
  earlier: EarlierHoldings = EarlierHoldings {},
} where holdings.size <= max_report_groups
  // No group is held twice, so a frame has one receipt at most.
  claim every at, holding in @holdings {
    every other in 0..at { @holdings[other].group < holding.group }
  }

// Rule 9. Whether each frame that was whole is still whole, and no sooner, if its group is held.
spec fn Screen.backdates_nothing_of(self, before: Screen) -> Bool {
  every was in before.holdings {
    every holding in @holdings {
      if holding.group == was.group { is_no_sooner(holding.receipts, was.receipts) }
    }
  }
}

spec fn is_no_sooner(receipts: [Receipt], before: [Receipt]) -> Bool {
  every position, was in before {
    if was is :whole(was_at) { receipts.get(position) is some(:whole(at)) and at >= was_at }
  }
}

// Whether only footage older than the newest has come for 3.5 seconds.
spec fn Screen.is_stale_at(self, sent_at: Int, local: Int) -> Bool {
  @newest is some(newest) and sent_at < newest.sent_at and local - newest.local >= 3500
}

pub fn Screen.new(take join: Join) -> Screen { Screen { join } }

pub fn Screen.is_from_new_server(self, message: Message) -> Bool {
  message is :challenge(token) and @token != 0 and token != @token
}

// Returns how far the screen fell back, if it did.
pub fn Screen.receive(edit self, message: Message, local: Uptime) -> Millis? {
  claim @backdates_nothing_of(old self)
    or (message is :fragment(fragment) and (old self).is_stale_at(fragment.sent_at, local))

  // The clock goes back by just that much, and never to before the fragment was sent.
  claim if result is some(back_ms) {
    message is :fragment(fragment)
      and (old @fastest) is some(was)
      and @fastest is some(fastest)
      and fastest.server_time(local) == was.server_time(local) - back_ms
      and fastest.server_time(local) >= fragment.sent_at
  }

  match message {
    // A new token may come from a new server, with a clock and groups of its own.
    :challenge(token) => if token != @token { self = Screen { join: @join, token } }
    :fragment(fragment) => return @take_in(fragment, local)
    :summary(summary) => @holdings.retain(holding => holding.group > summary.group)
    :full => {}
  }

  none
}

// The fragment that brings on a fall back arrived before it, so it's held first.
fn Screen.take_in(edit self, fragment: Fragment, local: Uptime) -> Millis? {
  claim @backdates_nothing_of(old self) or (old self).is_stale_at(fragment.sent_at, local)

  arrival = Arrival { sent_at: fragment.sent_at, local }
  @forget_if_stale(arrival)
  @note_order(arrival)
  now = try @set_clock(arrival)
  @hold(fragment, now)
  back_ms = try @lag_timer.note(now - fragment.sent_at, local)
  fastest = @fastest else panic("the clock has just been set")
  @earlier = EarlierHoldings { holdings: @holdings, transit: fastest.transit() }
  @fastest = Arrival { sent_at: now - back_ms, local }
  back_ms
}

// If only older footage has come for so long, the newest may have been another server's.
fn Screen.forget_if_stale(edit self, arrival: Arrival) {
  newest = @newest else return
  if arrival.sent_at < newest.sent_at and arrival.local - newest.local >= forget_ms {
    self = Screen { join: @join, token: @token }
  }
}

// A fragment has either been overtaken, or is the newest.
fn Screen.note_order(edit self, arrival: Arrival) {
  overtaken_ms = (@newest else arrival).sent_at - arrival.sent_at
  if overtaken_ms > 0 { @overtakings.note(overtaken_ms, arrival.local) } else { @newest = arrival }
}

// Moves the playing clock forward if this is the fastest fragment yet. Returns the time on that
// clock, or none if it's past what the protocol can express.
fn Screen.set_clock(edit self, arrival: Arrival) -> Millis? {
  fastest = @fastest else arrival
  now = fastest.server_time(arrival.local)
  if arrival.sent_at < now { return Millis.of(now) }

  @fastest = arrival
  gain_ms = fastest.transit() - arrival.transit()
  if gain_ms > 0 { @correct_receipts(gain_ms, arrival) }
  arrival.sent_at
}

// The clock was `gain_ms` behind, so each frame became whole that much later, though not after
// `faster` arrived. A time from before a fall back was never set back, so it only moves once the
// clock has made that up.
fn Screen.correct_receipts(edit self, gain_ms: Size, faster: Arrival) {
  claim @holdings.size == old @holdings.size and every slot, was in old @holdings {
    @holdings[slot].group == was.group and is_no_sooner(@holdings[slot].receipts, was.receipts)
  }

  earlier_gain_ms = max(@earlier.transit - faster.transit(), 0)
  @earlier.transit -= earlier_gain_ms
  for edit holding in @holdings {
    for position, edit receipt in holding.receipts {
      if receipt is :whole(at) and at < faster.sent_at {
        by_ms = if @earlier.has_whole(holding.group, position) { earlier_gain_ms } else { gain_ms }
        receipt = :whole(min(at + by_ms, faster.sent_at))
      }
    }
  }
}

fn Screen.hold(edit self, fragment: Fragment, now: Millis) {
  claim @backdates_nothing_of(old self)

  if not @holdings.any(holding => holding.group == fragment.group) {
    all = @holdings + [Holding { group: fragment.group, receipts: [] }]
    @holdings = all.sorted_by(holding => holding.group).last_items(max_report_groups)
  }

  // A straggler's group may be too old to have been kept.
  edit holding = @holdings.first_where(each => each.group == fragment.group) else return
  holding.receipts.grow_to(fragment.position + 1, :partial(0))
  holding.receipts[fragment.position] =
    with_fragment(holding.receipts[fragment.position], fragment, now)
}

fn with_fragment(receipt: Receipt, fragment: Fragment, now: Millis) -> Receipt {
  :partial(held) = receipt else return receipt
  more = Receipt.partial(held | (u32(1) << fragment.index))
  if every index in 0..fragment.frame.fragment_count { more.has(index) } {
    :whole(now)
  } else {
    more
  }
}

pub fn Screen.next_request(self, local: Uptime, was_held_up: Bool = false) -> Request {
  claim if result.command is :report(report) { report.holdings == @holdings }

  match @report(local, was_held_up) {
    some(report) => Request { token: @token, command: :report(report) }
    none => Request { token: @token, command: :join(@join) }
  }
}

// A report stops short of the newest fragment's time, since others of that time may be on their
// way. So while nothing gets through, no more losses are reported, and no repairs are wasted on a
// link that's paused or dead. A screen that was held up doesn't yet know that the link was quiet.
fn Screen.report(self, local: Uptime, was_held_up: Bool = false) -> Report? {
  newest = try @newest
  quiet_ms = Uptime.of(local - newest.local) else panic("the clock never goes backward")
  if quiet_ms >= rejoin_ms { return none }
  waited_ms = if was_held_up { 0 } else { quiet_ms }
  unsettled_ms = max(@overtakings.wait_left_ms(waited_ms, local), 1)
  Report { through: try Millis.of(newest.sent_at - unsettled_ms), holdings: @holdings }
}

pub fn Screen.farewell(self) -> Request { Request { token: @token, command: :leave } }
