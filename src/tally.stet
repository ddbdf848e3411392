// What a screen could show.
import ./group { Scene }

pub table Outcome | mark: u8 {
  viewable        | '#'
  abandoned       | 'x'  // given up after it was sent
  withheld        | '-'  // given up before it was sent
  missed          | '.'  // never given up, but late or never confirmed
}

pub data Score { viewable: Size = 0, frames: Size = 0 }

Score is Shown {
  fn text(self) -> LogLine { "{@viewable}/{@frames}" }
}

pub data Tally {
  rallies: Score = Score {},
  breaks: Score = Score {},
  resent: Size = 0,  // fragments, where the others count frames
  abandoned: Size = 0,
  withheld: Size = 0,
}

pub fn Tally.add(edit self, scene: Scene, outcome: Outcome) {
  edit score = if scene is :rally { @rallies } else { @breaks }
  score.frames += 1
  match outcome {
    :viewable => score.viewable += 1
    :abandoned => @abandoned += 1
    :withheld => @withheld += 1
    :missed => {}
  }
}

pub fn Tally.has_frames(self) -> Bool { @rallies.frames > 0 or @breaks.frames > 0 }

pub Tally is Shown {
  fn text(self) -> LogLine {
    "rally={@rallies} break={@breaks} abandoned={@abandoned} withheld={@withheld} resent={@resent}"
  }
}
