// How long a screen waits for a fragment before it reports it lost. A fragment is overtaken by the
// amount that its time sent is earlier than the latest seen.
import ./footage { Uptime }
import ./group { Millis }

const margin_ms = 20
const max_wait_ms = 100
const memory_ms = 5000

type Wait = Int where margin_ms <= it <= max_wait_ms

// The wait that a fragment called for, and when it arrived, by the screen's own clock.
type Overtaking { wait_ms: Wait, local: Uptime }

// One is forgotten when a later one is as large, so there's one for each wait at most.
pub type Overtakings { largest_first: List<Overtaking> = [] }

pub fn Overtakings.new() -> Overtakings { Overtakings {} }

pub fn Overtakings.note(edit self, by_ms: Millis, local: Uptime) {
  wait_ms = min(by_ms + margin_ms, max_wait_ms)
  @largest_first.retain(earlier => earlier.wait_ms > wait_ms)
  @largest_first.push(Overtaking { wait_ms, local })
}

// How much of the wait remains, when nothing newer has come for `quiet_ms`.
pub fn Overtakings.wait_left_ms(self, quiet_ms: Uptime, local: Uptime) -> Int {
  largest = @largest_first.first_where(each => local - each.local < memory_ms)
    else return margin_ms - quiet_ms

  // This link reorders. Frames are 20 ms apart, so its overtaking only shows in steps of 20 ms, and
  // a straggler can need the whole margin. It may yet arrive in the current millisecond, which
  // therefore doesn't count. A link that keeps order has no stragglers, so on that one the extra
  // millisecond would only put off the report of a real loss.
  largest.wait_ms - max(quiet_ms - 1, 0)
}
