// Reads back the totals that the server prints. A line that isn't in README.md's form is a panic.
import ./tally { Score, Tally }

pub data ScreenLine { name: Text, court: Int, state: Text, tally: Tally }

pub fn ScreenLine.frames(self) -> Int { @tally.rallies.frames + @tally.breaks.frames }

// The lines about the screens of this name, in order.
pub fn lines_for(output: Str, name: Str) -> List<ScreenLine> {
  output.lines().filter(line => line.starts_with("screen={name} ")).map(read_screen_line)
}

pub fn last_line_for(output: Str, name: Str) -> ScreenLine {
  lines_for(output, name).last() else panic("no line for {name}")
}

// The last line of each stay that has ended.
pub fn ended_stays(output: Str, name: Str) -> List<ScreenLine> {
  lines_for(output, name).filter(line => line.state != "watching")
}

fn read_screen_line(line: Str) -> ScreenLine {
  fields = values(line, "screen court state rally break abandoned withheld resent")
  [name, court, state, rallies, breaks, abandoned, withheld, resent] =
    fields[..] else panic("not a screen's line: {line}")
  tally = Tally {
    rallies: read_score(rallies),
    breaks: read_score(breaks),
    abandoned: read_count(abandoned),
    withheld: read_count(withheld),
    resent: read_count(resent),
  }

  ScreenLine { name, court: read_count(court), state, tally }
}

pub data ReserveLine { reserve: Text, rate: Int, screens: Int, used: Int }

// The output has to end with a reserve's line.
pub fn last_reserve_line(output: Str) -> ReserveLine {
  line = output.lines().last() else panic("nothing was printed")
  fields = values(line, "reserve rate screens used")
  [reserve, rate, screens, used] = fields[..] else panic("not a reserve's line: {line}")
  ReserveLine {
    reserve,
    rate: read_count(rate),
    screens: read_count(screens),
    used: read_count(used),
  }
}

// Returns nothing unless the line has just these keys, in this order.
fn values(line: Str, keys: Str) -> List<Text> {
  pairs = line.split(' ').map(word => word.cut('='))
  if pairs.map(pair => pair.0).join(" ") != keys { return [] }
  pairs.filter_map(pair => pair.1)
}

fn read_score(text: Str) -> Score {
  (viewable, some(frames)) = text.cut('/') else panic("{text} isn't a score")
  Score { viewable: read_count(viewable), frames: read_count(frames) }
}

fn read_count(text: Str) -> Size {
  if text.to_int() is some(count) and count >= 0 and text == "{count}" { return count }
  panic("{text} isn't a count")
}
