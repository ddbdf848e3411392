// What a screen could show.
import ./group { Scene }

// A frame is missed if it, or one that it depends on, was incomplete when it had to play.
pub table Outcome | mark: u8 {
  viewable        | '#'
  missed          | '.'
}

pub data Score { viewable: Size = 0, frames: Size = 0 }

Score is Shown {
  fn text(self) -> LogLine { "{@viewable}/{@frames}" }
}

pub data Tally { rallies: Score = Score {}, breaks: Score = Score {} }

pub fn Tally.add(edit self, scene: Scene, outcomes: [Outcome]) {
  edit score = if scene is :rally { @rallies } else { @breaks }
  score.viewable += outcomes.count(outcome => outcome is :viewable)
  score.frames += outcomes.size
}

pub Tally is Shown {
  fn text(self) -> LogLine { "rally={@rallies} break={@breaks}" }
}
