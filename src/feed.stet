// One screen's footage, from when it joins until it leaves.
import ./delivery { Delivery }
import ./footage { Delay, Uptime, group_ms }
import ./group { FragmentIndex, Group, Millis, Position }
import ./wire { Fragment, Join }

pub type Feed {
  pub readonly screen: Join,
  delay: Delay,
  next_group: u32,
  open: List<Delivery> = [],  // oldest first
}

// A feed starts with the next group, since nothing can be shown without a key frame.
pub fn Feed.new(take screen: Join, delay: Delay, now: Uptime) -> Feed {
  Feed { screen, delay, next_group: u32(now.ceil_div(group_ms)) }
}

// Opens the groups that have begun.
pub fn Feed.advance(edit self, now: Uptime) {
  while @next_group <= now / group_ms {
    @open.push(Delivery(footage.film(@screen.court, @next_group, @delay)))
    @next_group += 1
  }
}

// Returns the fragments that are to go out now for the first time.
pub fn Feed.send_ready(edit self, now: Millis) -> List<Fragment> {
  var fragments = List<Fragment>()
  for edit delivery in @open {
    for position in delivery.send_ready(now) {
      for index in 0..delivery.group.frames[position].fragment_count {
        fragments.push(fragment_of(delivery.group, position, index, now))
      }
    }
  }

  fragments
}

fn fragment_of(group: Group, position: Position, index: FragmentIndex, now: Millis) -> Fragment {
  Fragment { sent_at: now, group: group.number, position, index, frame: group.frames[position] }
}
