// All that the station keeps for one screen's stay.
import addr { Addr }
import ./bucket { Quota }
import ./feed { Feed }
import ./footage { Uptime }
import ./outgoing { Outgoing }
import ./standing { Presence, Standing }
import ./wire { Message }

const max_silence_ms = 5000

pub data Seat<Peer: Plain + Equal> {
  peer: Peer,
  host: Addr,
  reserve: Size?,  // which of the reserves the screen belongs to
  quota: Quota?,
  heard_at: Uptime,
  feed: Feed,
}

pub fn Seat.is_silent(self, now: Uptime) -> Bool { now - @heard_at >= max_silence_ms }

pub fn Seat.is_waiting_for_quota(self) -> Bool { @quota is some(quota) and not quota.can_spend() }

// Whether any quota is `earlier`'s, plus what it has earned by `now` and has room for.
pub spec fn Seat.has_earned_from(self, earlier: Seat<Peer>, now: Int) -> Bool {
  was = earlier.quota else return @quota is none
  @quota is some(quota)
    and quota.now == now
    and quota.credit == min(was.credit + was.rate * (now - was.now), was.max_credit)
}

// Whether any quota is what remains of `earlier`'s after paying for `count` repairs.
pub spec fn Seat.has_paid_from(self, earlier: Seat<Peer>, count: Int) -> Bool {
  was = earlier.quota else return @quota is none
  @quota is some(quota) and quota.is_left_of(was, count)
}

pub fn Seat.earn_quota(edit self, now: Uptime) {
  edit quota = @quota else return
  if now < quota.now { panic("the clock never goes backward") }
  quota.advance(now)
}

pub fn Seat.standing(self, presence: Presence, now: Uptime) -> Standing {
  Standing { screen: @feed.screen, presence, tally: @feed.tally(now) }
}

// A stay in which nothing played isn't reported, or a flood of joins would bury the real totals.
pub fn Seat.depart(self, edit departures: List<Standing>, presence: Presence, now: Uptime) {
  standing = @standing(presence, now)
  if standing.tally.has_frames() { departures.push(standing) }
}

pub spec fn Seat.is_owed(self, outgoing: Outgoing<Peer>, now: Int) -> Bool {
  outgoing.to == @peer and outgoing.purpose is :owed and @feed.owes(outgoing.message, now)
}

pub spec fn Seat.is_paid_up_from(self, earlier: Seat<Peer>, now: Int) -> Bool {
  @peer == earlier.peer
    and @feed.is_remainder_of(earlier.feed)
    and every message: Message { not @feed.owes(message, now) }
}

pub fn Seat.take_owed(edit self, now: Uptime) -> List<Outgoing<Peer>> {
  claim every outgoing: Outgoing<Peer> { result.has(outgoing) == (old self).is_owed(outgoing, now) }
  claim @is_paid_up_from(old self, now)

  fragments = @feed.send_ready(now)
  summaries = @feed.settle(now)
  prove every summary: wire.Summary {
    summaries.has(summary) == (old @feed).is_summed_up_by(summary, now)
  }

  messages = fragments.map(fragment => Message.fragment(fragment))
    + summaries.map(summary => Message.summary(summary))
  prove every message: Message { messages.has(message) == (old @feed).owes(message, now) }
  messages.map(message => Outgoing { to: @peer, message, purpose: :owed })
}
