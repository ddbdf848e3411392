// The token buckets that limit repairs. They all earn, save and spend in the same way, and can say
// what they will allow by a deadline.
import ./group { Millis }

// Fragments a second.
pub type Rate = Int where 0 <= it <= 1_000_000

// The rate of one screen's quota, or of one reserve's allowance.
pub type ShareRate = Int where 1 <= it <= 1_000_000

// Credit is in thousandths of a fragment, so that each millisecond adds exactly `rate`.
pub const fragment_price = 1000

// The server sends at each multiple of this.
pub const tick_ms = 10

// Unused capacity is kept for this long, since losses come in bursts.
const capacity_burst_ms = 50

// A quota or an allowance is kept for longer, so that it can be saved from one key frame to the
// next.
const share_burst_ms = 500

// `Owner` is only there so that one kind of bucket can't be passed for another.
pub type Bucket<Owner> {
  pub readonly rate: Rate,
  // A burst and one more fragment, or a low rate could never save up for any.
  pub readonly max_credit: Size,
  pub readonly now: Millis = 0,
  pub readonly credit: Size = 0,
}
  claim @credit <= @max_credit

pub data AllScreens {}
pub data OneScreen {}
pub data OneReserve {}

// The capacity, which pays for every repair.
pub type Budget = Bucket<AllScreens>

// How many more repairs a screen may get.
pub type Quota = Bucket<OneScreen>

// How many more repairs a reserve may put first.
pub type Allowance = Bucket<OneReserve>

pub fn new_budget(capacity: Rate) -> Budget { empty(capacity, capacity_burst_ms, 0) }

pub fn new_quota(rate: ShareRate, now: Millis) -> Quota { empty(rate, share_burst_ms, now) }

pub fn new_allowance(rate: ShareRate) -> Allowance { empty(rate, share_burst_ms, 0) }

fn empty<Owner>(rate: Rate, burst_ms: u16, now: Millis) -> Bucket<Owner> {
  Bucket { rate, max_credit: rate * burst_ms + fragment_price, now }
}

// What the credit would come to by `time`, if none were spent and it had no limit.
fn Bucket.credit_by(self, time: Millis) -> i128 { @credit + i128(@rate) * (time - @now) }

pub fn Bucket.advance(edit self, now: Millis) {
  require now >= @now
  claim @now == now and @rate == old @rate
  claim @credit <= old @credit + @rate * (now - old @now)

  @credit = Int(min(@credit_by(now), @max_credit))
  @now = now
}

// What's earned after the last tick before a deadline comes too late to be spent.
fn Bucket.last_chance(self, deadline: Int) -> Int { max(deadline - deadline % tick_ms, @now) }

// Whether `count` more fragments could go out by `deadline`, if nothing else were paid for.
pub spec fn Bucket.allows(self, count: Int, deadline: Int) -> Bool {
  @now <= deadline and count <= (@credit + @rate * (@last_chance(deadline) - @now)) / fragment_price
}

pub fn Bucket.can_send(self, count: Int, deadline: Millis) -> Bool {
  claim result == @allows(count, deadline)

  @now <= deadline and i128(count) * fragment_price <= @credit_by(@last_chance(deadline))
}

// Whether this is what remains of `earlier` after paying for `count` fragments.
pub spec fn Bucket.is_left_of(self, earlier: Bucket<Owner>, count: Int) -> Bool {
  @rate == earlier.rate
    and @max_credit == earlier.max_credit
    and @now == earlier.now
    and @credit == earlier.credit - count * fragment_price
}

pub fn Bucket.can_spend(self) -> Bool { @credit >= fragment_price }

pub fn Bucket.spend(edit self) {
  require @can_spend()

  @credit -= fragment_price
}
