// One screen's footage, from when it joins until it leaves.
part proofs/feed

import ./bucket { Budget, Quota }
import ./delivery { Delivery }
import ./footage { Delay, Uptime, group_ms }
import ./group { FragmentIndex, Group, Millis, Position }
import ./tally { Tally }
import ./wire { Fragment, Join, Message, Report, Summary }

// After a group has played, its last reports get this long to arrive.
const report_grace_ms = 500

pub type Feed {
  pub readonly screen: Join,
  delay: Delay,
  next_group: u32,
  pub readonly open: List<Delivery> = [],  // oldest first
  settled: Tally = Tally {},
}
  // No group is open twice, so a datagram's group number says which delivery it's about.
  claim every slot, delivery in @open { delivery.group.number == @next_group - @open.size + slot }

  // A screen only gets the court that it asked for.
  claim every delivery in @open {
    identical(delivery.group, footage.film(@screen.court, delivery.group.number, @delay))
  }

  // No group is opened again, so what's abandoned stays abandoned.
  claim every method {
    @screen == old @screen and @next_group >= old @next_group and every delivery in @open {
      delivery.group.number >= old @next_group or any was in old @open {
        was.group.number == delivery.group.number and every position in 0..was.transfers.size {
          if was.is_abandoned[position] { delivery.is_abandoned[position] }
        }
      }
    }
  }

// A feed starts with the next group, since nothing can be shown without a key frame. One that
// begins just now may already have gone out on the screen's last feed, which `earliest` rules out.
pub fn Feed.new(take screen: Join, delay: Delay, now: Uptime, earliest: u32) -> Feed {
  Feed { screen, delay, next_group: max(u32(now.ceil_div(group_ms)), earliest) }
}

// Whether no group that began before `time` is still to be opened.
pub spec fn Feed.has_reached(self, time: Int) -> Bool { time <= @next_group * group_ms }

// Opens the groups that have begun. Each takes memory and time, so there mustn't be many.
fn Feed.advance(edit self, now: Uptime) {
  // The station ends every stay after a pause of over `max_pause_ms`, which is 10,000, and at most
  // 21 groups begin in that time, counting both ends. The claims spell these numbers out, so that
  // a longer limit can't loosen them unnoticed.
  proved require @has_reached(now - 10_000)
  claim @open.size <= old @open.size + 21
  claim @next_group > now / group_ms and @open.size >= old @open.size
  claim every slot, delivery in @open {
    if (old @open).get(slot) is some(was) { identical(delivery, was) } else { delivery.is_fresh(0) }
  }

  while @next_group <= now / group_ms {
    invariant every delivery in @open {
      identical(delivery.group, footage.film(@screen.court, delivery.group.number, @delay))
    }

    @open.push(Delivery(footage.film(@screen.court, @next_group, @delay)))
    @next_group += 1
  }
}

// Whether this is `earlier` with every group that has begun, and its hopeless chains abandoned.
pub spec fn Feed.has_caught_up_from(self, earlier: Feed, budget: Budget, quota: Quota?) -> Bool {
  @screen == earlier.screen
    and @next_group > budget.now / group_ms
    and @open.size >= earlier.open.size
    and every slot, delivery in @open {
      if earlier.open.get(slot) is some(was) {
        delivery.is_pruning_of(was, budget, quota)
      } else {
        delivery.is_fresh(budget.now)
      }
    }
}

pub fn Feed.catch_up(edit self, now: Uptime, budget: Budget, quota: Quota?) {
  proved require budget.now == now, @has_reached(now - 10_000)  // `max_pause_ms`, as in `advance`
  proved require quota is not some(own) or own.now == now
  claim @has_caught_up_from(old self, budget, quota)

  @advance(now)
  spec opened = @open
  for edit each in @open { each.abandon_hopeless(budget, quota) }
  prove every slot in old @open.size..@open.size { @open[slot].is_fresh(now) } by {
    delivery.pruning_leaves_it_fresh(@open[slot], opened[slot], budget, quota)
  }
}

pub spec fn Feed.is_ready(self, fragment: Fragment, now: Int) -> Bool {
  any delivery in @open {
    is_cut_from(fragment, delivery.group, now) and delivery.is_ready(fragment.position, now)
  }
}

// Returns the fragments that are to go out now for the first time.
pub fn Feed.send_ready(edit self, now: Millis) -> List<Fragment> {
  claim every fragment: Fragment { result.has(fragment) == (old self).is_ready(fragment, now) }
  claim every fragment: Fragment { not @is_ready(fragment, now) }
  claim @has_marks_of(old self)

  var fragments = List<Fragment>()
  for slot in 0..@open.size {
    invariant every fragment: Fragment {
      fragments.has(fragment) == any done in 0..slot {
        is_cut_from(fragment, (old @open)[done].group, now)
          and (old @open)[done].is_ready(fragment.position, now)
      }
    }

    positions = @open[slot].send_ready(now)
    fragments.append(cut_up(@open[slot].group, positions, now))
  }

  fragments
}

fn cut_up(group: Group, positions: [Position], now: Millis) -> List<Fragment> {
  require every position in positions { position < group.frames.size }
  claim every fragment: Fragment {
    result.has(fragment) == (is_cut_from(fragment, group, now) and positions.has(fragment.position))
  }

  var fragments = List<Fragment>()
  for position in positions {
    spec before = fragments
    for index in 0..group.frames[position].fragment_count {
      invariant every fragment: Fragment {
        fragments.has(fragment)
          == (before.has(fragment)
            or (is_cut_from(fragment, group, now)
              and fragment.position == position
              and fragment.index < index))
      }

      fragments.push(fragment_of(group, position, index, now))
    }
  }

  fragments
}

// Whether `fragment` is labeled as a part of one of `group`'s frames, sent at `now`.
spec fn is_cut_from(fragment: Fragment, group: Group, now: Int) -> Bool {
  fragment.group == group.number
    and group.frames.get(fragment.position) == fragment.frame
    and fragment.sent_at == now
}

pub spec fn is_from_court(message: Message, court: u8) -> Bool {
  any delay: Delay {
    match message {
      :fragment(fragment) =>
        is_cut_from(fragment, footage.film(court, fragment.group, delay), fragment.sent_at)
      :summary(summary) => summary.scene == footage.film(court, summary.group, delay).scene
      :challenge(_) | :full => false
    }
  }
}

pub spec fn Feed.is_useful_until(self, fragment: Fragment, deadline: Int, budget: Budget) -> Bool {
  any delivery in @open {
    is_cut_from(fragment, delivery.group, budget.now)
      and delivery.is_useful_until(fragment.position, fragment.index, deadline, budget)
  }
}

pub spec fn Feed.is_mending_of(self, earlier: Feed, count: Int) -> Bool {
  @screen == earlier.screen
    and @delay == earlier.delay
    and @open.size == earlier.open.size
    and every slot, delivery in @open { delivery.is_mending_of(earlier.open[slot], count) }
}

// Returns a lost fragment of a frame in `open[slot]`, and the time after which it's of no use.
pub fn Feed.resend(
  edit self,
  slot: Size,
  position: Position,
  edit budget: Budget,
) -> (Fragment, Millis) {
  require slot < @open.size, position < @open[slot].transfers.size, budget.can_spend()
  proved require @open[slot].is_worth_resending(position, budget, quota: none)
  claim result.0.group == (old @open)[slot].group.number and result.0.position == position
  claim (old self).is_useful_until(result.0, result.1, old budget)
  claim @is_mending_of(old self, 1) and budget.is_left_of(old budget, 1)

  resend = @open[slot].resend(position, edit budget)
  (fragment_of(@open[slot].group, position, resend.index, budget.now), resend.useful_until)
}

pub fn Feed.count_resend(edit self) { @settled.resent += 1 }

fn fragment_of(group: Group, position: Position, index: FragmentIndex, now: Millis) -> Fragment {
  require position < group.frames.size, index < group.frames[position].fragment_count

  Fragment { sent_at: now, group: group.number, position, index, frame: group.frames[position] }
}

// Whether each open group has been given its own receipts from the report.
pub spec fn Feed.has_taken_in(self, earlier: Feed, report: Report) -> Bool {
  @open.size == earlier.open.size and every slot, was in earlier.open {
    match report.holdings.find_where(holding => holding.group == was.group.number) {
      some(at) => @open[slot].has_taken_in(was, report.holdings[at].receipts, report.through)
      none => @open[slot].has_taken_in(was, [], report.through)
    }
  }
}

pub fn Feed.acknowledge(edit self, report: Report) {
  claim @has_taken_in(old self, report)

  for edit delivery in @open {
    match report.holdings.first_where(holding => holding.group == delivery.group.number) {
      some(holding) => delivery.acknowledge(holding.receipts, report.through)
      none => delivery.acknowledge([], report.through)
    }
  }
}

// Whether this is the true summary of a group that has played.
pub spec fn Feed.is_summed_up_by(self, summary: Summary, now: Int) -> Bool {
  any delivery in @open {
    @settles_at(delivery.group) <= now and sums_up(summary, delivery)
  }
}

spec fn sums_up(summary: Summary, delivery: Delivery) -> Bool {
  summary.group == delivery.group.number
    and summary.scene == delivery.group.scene
    and summary.outcomes.size == delivery.group.frames.size
    and every position, outcome in summary.outcomes { delivery.deserves(position, outcome) }
}

pub spec fn Feed.has_marks_of(self, other: Feed) -> Bool {
  @delay == other.delay
    and @open.size == other.open.size
    and every slot, delivery in @open { delivery.has_marks_of(other.open[slot]) }
}

// Whether this is a first sending or a summary that's due.
pub spec fn Feed.owes(self, message: Message, now: Int) -> Bool {
  match message {
    :fragment(fragment) => @is_ready(fragment, now)
    :summary(summary) => @is_summed_up_by(summary, now)
    :challenge(_) | :full => false
  }
}

// Whether the groups that are still open stand as they did in `earlier`.
pub spec fn Feed.is_remainder_of(self, earlier: Feed) -> Bool {
  closed = earlier.open.size - @open.size
  closed >= 0
    and every slot, delivery in @open { delivery.has_marks_of(earlier.open[closed + slot]) }
}

// Closes the groups that have played, and says what the screen could show of each.
pub fn Feed.settle(edit self, now: Millis) -> List<Summary> {
  claim every summary in result { (old self).is_summed_up_by(summary, now) }
  claim every summary: Summary {
    if (old self).is_summed_up_by(summary, now) { result.has(summary) }
  }

  claim result.size <= old @open.size and identical(@open[..], (old @open)[result.size..])
  claim every delivery in @open { now < @settles_at(delivery.group) }

  var summaries = List<Summary>()
  while not @open.is_empty() and @settles_at(@open[0].group) <= now {
    invariant summaries.size <= old @open.size
      and identical(@open[..], (old @open)[summaries.size..])
    invariant every slot, summary in summaries {
      @settles_at((old @open)[slot].group) <= now and sums_up(summary, (old @open)[slot])
    }

    delivery = @open.remove(0)
    outcomes = delivery.outcomes()
    for outcome in outcomes { @settled.add(delivery.group.scene, outcome) }
    summaries.push(Summary { group: delivery.group.number, scene: delivery.group.scene, outcomes })
  }

  summaries
}

fn Feed.settles_at(self, group: Group) -> Int {
  (Int(group.number) + 1) * group_ms + @delay + report_grace_ms
}

// Counts every frame that has had to play by `now`.
pub fn Feed.tally(self, now: Millis) -> Tally {
  var total = @settled
  for delivery in @open {
    for position, outcome in delivery.outcomes() {
      if delivery.group.frames[position].due_at <= now { total.add(delivery.group.scene, outcome) }
    }
  }

  total
}
