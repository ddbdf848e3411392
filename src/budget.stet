// The capacity for repairs, or one screen's quota of them. It's a token bucket that can also say
// what it will allow by a deadline.
import ./group { Millis }

// Fragments a second.
pub type Rate = Int where 0 <= it <= 1_000_000
pub type QuotaRate = Int where 1 <= it <= 1_000_000

// Credit is in thousandths of a fragment, so that each millisecond adds exactly `rate`.
pub const fragment_price = 1000

// The server sends at each multiple of this.
pub const tick_ms = 10

// Unused capacity is kept for this long, since losses come in bursts.
const capacity_burst_ms = 50

// A quota is kept for longer, so that it can be saved from one key frame to the next.
const quota_burst_ms = 500

pub type Budget {
  pub readonly rate: Rate,
  // A burst and one more fragment, or a low rate could never save up for any.
  pub readonly max_credit: Size,
  pub readonly now: Millis = 0,
  pub readonly credit: Size = 0,
}
  claim @credit <= @max_credit

pub fn Budget.new(rate: Rate) -> Budget {
  Budget { rate, max_credit: rate * capacity_burst_ms + fragment_price }
}

pub fn Budget.quota(rate: QuotaRate, now: Millis) -> Budget {
  Budget { rate, max_credit: rate * quota_burst_ms + fragment_price, now }
}

// What the credit would come to by `time`, if none were spent and it had no limit.
fn Budget.credit_by(self, time: Millis) -> i128 { @credit + i128(@rate) * (time - @now) }

pub fn Budget.advance(edit self, now: Millis) {
  require now >= @now
  claim @now == now and @rate == old @rate
  claim @credit <= old @credit + @rate * (now - old @now)

  @credit = Int(min(@credit_by(now), @max_credit))
  @now = now
}

// What's earned after the last tick before a deadline comes too late to be spent.
fn Budget.last_chance(self, deadline: Int) -> Int { max(deadline - deadline % tick_ms, @now) }

// Whether `count` more fragments could go out by `deadline`, if they had all the capacity.
pub spec fn Budget.allows(self, count: Int, deadline: Int) -> Bool {
  @now <= deadline and count <= (@credit + @rate * (@last_chance(deadline) - @now)) / fragment_price
}

pub fn Budget.can_send(self, count: Int, deadline: Millis) -> Bool {
  claim result == @allows(count, deadline)

  @now <= deadline and i128(count) * fragment_price <= @credit_by(@last_chance(deadline))
}

// Whether this is what remains of `earlier` after paying for `count` fragments.
pub spec fn Budget.is_left_of(self, earlier: Budget, count: Int) -> Bool {
  @rate == earlier.rate
    and @max_credit == earlier.max_credit
    and @now == earlier.now
    and @credit == earlier.credit - count * fragment_price
}

pub fn Budget.can_spend(self) -> Bool { @credit >= fragment_price }

pub fn Budget.spend(edit self) {
  require @can_spend()

  @credit -= fragment_price
}
