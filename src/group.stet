// A group of frames, and which of them depend on which. No frame depends on one in another group.

pub const max_frames = 25
pub const max_fragments = 32

// Milliseconds since the server started.
pub type Millis = Int where 0 <= it < 1 << 48

// A frame's place in its group, in the order of sending.
pub type Position = Int where 0 <= it < max_frames
pub type FragmentCount = Int where 1 <= it <= max_fragments
pub type FragmentIndex = Int where 0 <= it < max_fragments

pub type Scene = rally | break

pub data Frame {
  fragment_count: FragmentCount,
  needs: List<Position>,  // the frames that it depends on directly
  ready_at: Millis,       // when it can first be sent
  due_at: Millis,         // when it has to play
} where needs.size <= max_frames

// Whether `frame` can't be shown without `other`. Every frame relies on itself.
pub spec fn relies_on(frames: [Frame], frame: Int, other: Int) -> Bool {
  claim if result { 0 <= other <= frame < frames.size }
  decreases max(frame, 0)

  if not (0 <= frame < frames.size) { return false }
  frame == other
    or any need in frames[frame].needs { need < frame and relies_on(frames, need, other) }
}

pub proof fn reliance_is_transitive(frames: [Frame], frame: Int, middle: Int, other: Int) {
  claim if relies_on(frames, frame, middle) and relies_on(frames, middle, other) {
    relies_on(frames, frame, other)
  }
}

pub type Group {
  pub readonly number: u32,
  pub readonly scene: Scene,
  pub readonly frames: List<Frame>,

  // `chains[frame][other]` says whether `frame` relies on `other`.
  pub readonly chains: [[Bool; max_frames]; max_frames],
} where frames.size <= max_frames
  claim every frame in 0..@frames.size {
    every other in 0..max_frames { @chains[frame][other] == relies_on(@frames, frame, other) }
  }

pub fn Group.new(number: u32, scene: Scene, take frames: List<Frame>) -> Group {
  require frames.size <= max_frames
  require every position, frame in frames {
    every need in frame.needs { need < position }
  }

  var chains = [[false; max_frames]; max_frames]
  for position, frame in frames {
    // A frame needs only earlier ones, whose chains are already complete.
    invariant every done in 0..position {
      every other in 0..max_frames { chains[done][other] == relies_on(frames, done, other) }
    }

    var chain = [false; max_frames]
    for other in 0..max_frames {
      chain[other] = other == position or frame.needs.any(need => chains[need][other])
    }

    chains[position] = chain
  }

  Group { number, scene, frames, chains }
}
