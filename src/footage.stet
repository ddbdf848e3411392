// The made-up footage. It depends only on the court and the time, so screens that watch the same
// court get the same frames.
import random
import ./group { FragmentCount, Frame, Group, Position, Scene, max_frames }

pub const frame_ms = 20
pub const group_ms = max_frames * frame_ms

// Each point takes 12 seconds: a rally of 3 to 8 seconds, and then a break.
const groups_per_point = 24
const min_rally_groups = 6
const max_rally_groups = 16

// The server's clock, which is good for 34 years. That leaves room to number groups in 32 bits.
pub type Uptime = Int where 0 <= it < 1 << 40

// How many milliseconds behind the action the screens play.
pub type Delay = Int where 100 <= it <= 2000

// A key frame depends on nothing. A forward frame depends on an earlier picture, and a between
// frame on the pictures to each side of it.
table Kind | min_fragments: FragmentCount | max_fragments: FragmentCount {
  key      | 20                           | 32
  forward  | 6                            | 12
  between  | 2                            | 5
}

// `picture` is the frame's place in the order of playing.
data Slot { kind: Kind, picture: Position, needs: List<Position> }

const slots: List<Slot> = lay_out_slots()

// A frame is sent after those that it depends on, so the pictures go out as 0, 4, 2, 1, 3, 8, 6…
fn lay_out_slots() -> List<Slot> {
  var layout: List<Slot> = [Slot { kind: :key, picture: 0, needs: [] }], left = 0
  for picture in 4..max_frames by 4 {
    right = picture - 3
    middle = right + 1
    layout.push(Slot { kind: :forward, picture, needs: [left] })
    layout.push(Slot { kind: :between, picture: picture - 2, needs: [left, right] })
    layout.push(Slot { kind: :between, picture: picture - 3, needs: [left, middle] })
    layout.push(Slot { kind: :between, picture: picture - 1, needs: [right, middle] })
    left = right
  }

  layout
}

fn scene_at(court: u8, number: u32) -> Scene {
  // The courts are out of step, so that one's rally competes with another's break.
  played = Int(number) + 7 * Int(court)
  var rng = random.stream(court, played / groups_per_point)
  rally_groups = rng.between(min_rally_groups, max_rally_groups)
  if played % groups_per_point < rally_groups { :rally } else { :break }
}

pub fn film(court: u8, number: u32, delay: Delay) -> Group {
  claim result.number == number

  scene = scene_at(court, number)
  start = Int(number) * group_ms
  var rng = random.stream(number, court), frames = List<Frame>()
  for position, slot in slots {
    size = rng.between(slot.kind.min_fragments, slot.kind.max_fragments)
    is_nearly_still = scene is :break and slot.kind is not :key
    frames.push(Frame {
      fragment_count: if is_nearly_still { size.ceil_div(2) } else { size },
      needs: slot.needs,
      ready_at: start + position * frame_ms,
      due_at: start + slot.picture * frame_ms + delay,
    })
  }

  Group(number, scene, frames)
}
