// When a screen falls back, and how far. A fragment's lag is how long after its time sent it
// arrived, by the playing clock.
import ./footage { Uptime }
import ./group { Millis }

const tolerated_ms = 50
const patience_ms = 3000

// A gap this long between fragments ends a spell.
const gap_ms = 1000

// An unbroken run of lagging fragments. Its times are by the screen's own clock.
type Spell { first: Uptime, last: Uptime, least_ms: Millis }

pub type LagTimer { spell: Spell? = none }

pub fn LagTimer.new() -> LagTimer { LagTimer {} }

// Notes that a fragment has arrived. Returns how far to fall back, if it's time to.
pub fn LagTimer.note(edit self, lag_ms: Millis, local: Uptime) -> Millis? {
  claim if result is some(back_ms) { back_ms <= lag_ms }

  earlier = @spell.take()
  if lag_ms <= tolerated_ms { return none }
  spell = if earlier is some(run) and local - run.last < gap_ms {
    Spell { first: run.first, last: local, least_ms: min(run.least_ms, lag_ms) }
  } else {
    Spell { first: local, last: local, least_ms: lag_ms }
  }

  if local - spell.first >= patience_ms { return spell.least_ms }
  @spell = spell
  none
}
