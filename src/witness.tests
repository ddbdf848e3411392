// An onlooker at the station's door. From the datagrams that pass, it works out for itself which
// frames are past saving and which are viewable, and expects the station to act accordingly. It
// shares only the footage with the station, so keep it clear of the station's other code.
import ./config { Settings }
import ./group { Frame, Scene }
import ./outgoing { Outgoing, Purpose }
import ./samples { depends_on }
import ./tally { Outcome, Score, Tally }
import ./wire { Fragment, Report, Summary }
import ./footage

type Fate = unsent | on_its_way(since: Int) | missing | confirmed

data FrameLog {
  frame: Frame,
  chain: List<Int>,  // itself, and all that it depends on
  fates: List<Fate>,
  whole_at: Int? = none,
  is_abandoned: Bool = false,
}

data GroupLog { peer: Int, number: u32, scene: Scene, logs: List<FrameLog> }

fn GroupLog.new(peer: Int, number: u32, delay: footage.Delay) -> GroupLog {
  filmed = footage.film(u8(peer), number, delay)
  positions = List.filled_by(filmed.frames.size, position => position)
  logs = positions.map(position => FrameLog {
    frame: filmed.frames[position],
    chain: positions.filter(other => depends_on(filmed.frames, position, other)),
    fates: List.filled(filmed.frames[position].fragment_count, Fate.unsent),
  })

  GroupLog { peer, number, scene: filmed.scene, logs }
}

fn GroupLog.missing_for(self, log: FrameLog) -> Int {
  log.chain.sum(other => @logs[other].fates.count(fate => fate is :missing))
}

fn GroupLog.outcome(self, log: FrameLog) -> Outcome {
  if log.chain.all(other => @logs[other].whole_at is some(at) and at <= log.frame.due_at) {
    return :viewable
  }

  if not log.is_abandoned {
    :missed
  } else if log.fates.has(:unsent) {
    :withheld
  } else {
    :abandoned
  }
}

data Played { peer: Int, scene: Scene, outcome: Outcome }

data Quota { rate: Int, saved: Int = 0 }

// Screen n is named screen-n, and has watched court n since time 0.
pub type Witness {
  settings: Settings,
  screen_count: Int,
  now: Int = 0,
  spare: Int = 0,  // the capacity that's saved up, in thousandths of a fragment
  quotas: List<Quota?>,
  next_group: u32 = 0,
  open: List<GroupLog> = [],
  summed_up: List<Played> = [],
}

pub fn Witness.new(settings: Settings, screen_count: Int) -> Witness {
  quotas = List.filled_by(screen_count, peer => {
    is_reserved = settings.reserves.any(each => each.name == "screen-{peer}")
    if is_reserved { none } else { settings.repairs_per_screen.map(rate => Quota { rate }) }
  })

  Witness { settings, screen_count, quotas }
}

pub fn Witness.see_report(edit self, peer: Int, report: Report) {
  for edit group in @open {
    if group.peer != peer { continue }
    holding = report.holdings.first_where(each => each.group == group.number)
    for position in 0..group.logs.size {
      edit log = group.logs[position]
      receipt = holding?.receipts.get(position) else :partial(0)
      if receipt is :whole(at) and at >= (log.whole_at else 0) { log.whole_at = at }
      for index in 0..log.fates.size {
        if receipt is not :partial(held) or (held & (u32(1) << index)) != 0 {
          log.fates[index] = :confirmed
        } else if log.fates[index] is :on_its_way(since) and since <= report.through {
          log.fates[index] = :missing
        }
      }
    }
  }
}

pub fn Witness.see_tick(edit self, now: Int, sent: [Outgoing<Int>]) {
  @spare = min(@spare + @settings.capacity * (now - @now), @settings.capacity * 50 + 1000)
  for edit each in @quotas {
    edit quota = each else continue
    quota.saved = min(quota.saved + quota.rate * (now - @now), quota.rate * 500 + 1000)
  }

  @now = now
  while Int(@next_group) * 500 <= now {
    for peer in 0..@screen_count { @open.push(GroupLog(peer, @next_group, @settings.delay)) }
    @next_group += 1
  }

  @abandon_hopeless()
  for outgoing in sent {
    match outgoing.message {
      :fragment(fragment) => @see_fragment(outgoing.to, fragment, outgoing.purpose)
      :summary(summary) => @see_summary(outgoing.to, summary)
      :challenge(_) | :full => panic("the station doesn't send those")
    }
  }

  @expect_nothing_neglected()
}

fn Witness.could_be_shown(self, group: GroupLog, log: FrameLog) -> Bool {
  time_left = log.frame.due_at - @now
  price = 1000 * group.missing_for(log)
  not log.is_abandoned
    and time_left >= 0
    and price <= @spare + @settings.capacity * time_left
    and (@quotas[group.peer] is not some(quota) or price <= quota.saved + quota.rate * time_left)
}

fn Witness.is_waiting_for_quota(self, peer: Int) -> Bool {
  @quotas[peer] is some(quota) and quota.saved < 1000
}

fn Witness.abandon_hopeless(edit self) {
  for slot in 0..@open.size {
    var wanted = Set<Int>()
    for log in @open[slot].logs {
      if @could_be_shown(@open[slot], log) { wanted.extend(log.chain) }
    }

    is_incomplete = @open[slot].logs.map(log => log.fates.any(fate => fate is :unsent | :missing))
    for edit log in @open[slot].logs {
      if log.chain.any(other => is_incomplete[other] and not wanted.has(other)) {
        log.is_abandoned = true
      }
    }
  }
}

fn Witness.slot_of(self, peer: Int, number: u32) -> Int {
  @open.find_where(group => group.peer == peer and group.number == number)
    else panic("screen {peer} isn't waiting for group {number}")
}

fn Witness.see_fragment(edit self, peer: Int, fragment: Fragment, purpose: Purpose) {
  slot = @slot_of(peer, fragment.group)
  group = @open[slot]
  log = group.logs[fragment.position]
  expect fragment.frame == log.frame and fragment.sent_at == @now and log.frame.ready_at <= @now

  // Rule 2.
  expect log.chain.all(other => not group.logs[other].is_abandoned)

  if log.fates[fragment.index] is :unsent {
    expect purpose is :owed
  } else {
    // Rules 1 and 5.
    helped =
      group.logs.filter(each => each.chain.has(fragment.position) and @could_be_shown(group, each))
    expect log.fates[fragment.index] is :missing and not helped.is_empty() and @spare >= 1000
    expect purpose is :repair(useful_until, _)
      and useful_until == helped.map(each => Int(each.frame.due_at)).max()
    @spare -= 1000

    // Rule 13.
    expect not @is_waiting_for_quota(peer)
    if edit @quotas[peer] is some(quota) { quota.saved -= 1000 }
  }

  @open[slot].logs[fragment.position].fates[fragment.index] = :on_its_way(@now)
}

// Rules 3 and 4, in both directions.
fn Witness.see_summary(edit self, peer: Int, summary: Summary) {
  group = @open.remove(@slot_of(peer, summary.group))
  expect @now >= @summary_due_at(group) and summary.scene == group.scene
  expect summary.outcomes == group.logs.map(log => group.outcome(log))
  for outcome in summary.outcomes {
    @summed_up.push(Played { peer, scene: group.scene, outcome })
  }
}

fn Witness.summary_due_at(self, group: GroupLog) -> Int {
  Int(group.number) * 500 + @settings.delay + 1000
}

// Rule 4. A chain that's given up too soon does become hopeless in the end, so its summary looks
// right. What gives it away is that it's left waiting.
fn Witness.expect_nothing_neglected(self) {
  for group in @open {
    expect @now < @summary_due_at(group)
    for log in group.logs {
      if log.frame.ready_at <= @now { expect log.is_abandoned or not log.fates.has(:unsent) }

      // This is rule 14 too.
      if @spare >= 1000 and @could_be_shown(group, log) and not @is_waiting_for_quota(group.peer) {
        expect group.missing_for(log) == 0
      }
    }
  }
}

// This leaves out `resent`, which is counted at the socket.
pub fn Witness.totals(self, peer: Int) -> Tally {
  var played = @summed_up.filter(each => each.peer == peer)
  for group in @open {
    for log in group.logs {
      if group.peer == peer and log.frame.due_at <= @now {
        played.push(Played { peer, scene: group.scene, outcome: group.outcome(log) })
      }
    }
  }

  Tally {
    rallies: score(played.filter(each => each.scene is :rally)),
    breaks: score(played.filter(each => each.scene is :break)),
    abandoned: played.count(each => each.outcome is :abandoned),
    withheld: played.count(each => each.outcome is :withheld),
  }
}

fn score(played: [Played]) -> Score {
  Score { viewable: played.count(each => each.outcome is :viewable), frames: played.size }
}
