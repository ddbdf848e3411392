// How many more repairs a reserve may put first. The budget still has to pay for each of them.
import ./budget { fragment_price }
import ./group { Millis }
import ./reserve { ReservedRate }

// It saves up half a second's worth, and one fragment.
fn max_credit(rate: ReservedRate) -> Size { rate * 500 + fragment_price }

pub type Allowance {
  pub readonly rate: ReservedRate,
  pub readonly now: Millis = 0,
  pub readonly credit: Size = 0,
  pub readonly used: Size = 0,  // the repairs that it paid for and that left the server
}
  claim @credit <= max_credit(@rate)

pub fn Allowance.new(rate: ReservedRate) -> Allowance { Allowance { rate } }

pub fn Allowance.advance(edit self, now: Millis) {
  require now >= @now

  @credit = Int(min(@credit + i128(@rate) * (now - @now), max_credit(@rate)))
  @now = now
}

pub fn Allowance.can_spend(self) -> Bool { @credit >= fragment_price }

pub fn Allowance.spend(edit self) {
  require @can_spend()

  @credit -= fragment_price
}

pub fn Allowance.count_use(edit self) { @used += 1 }
