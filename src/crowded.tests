// A station and its screens, on a network that loses, delays, reorders and repeats datagrams. The
// rules are checked from the traffic alone, without asking the station what it believes. A witness
// judges each decision, and the checks here go by what really reached the screens.
import addr
import random
import ./bucket { Rate, ShareRate }
import ./config { Settings }
import ./footage { Uptime }
import ./group { Frame }
import ./reserve
import ./samples { depends_on }
import ./screen { Screen }
import ./station { Station }
import ./tally { Score, Tally }
import ./wire { Fragment, Join, Message, Report, Summary }
import ./witness { Witness }

const delay_ms = 200
const screen_count = 4

data Conditions {
  capacity: Rate,
  loss: F64,
  max_jitter_ms: Int = 0,
  max_stall_ms: Int = 0,
  max_pause_ms: Int = 0,
  backlog_ms: Int = 0,  // how long the first footage is queued, which takes twice that to clear
  reserves: List<Text> = [],
  repairs_per_screen: ShareRate? = none,
}

// The last hop to a screen. It may pause after any datagram, and keeps the rest in order.
data Hop { paused_until: Int = 0, waiting: Deque<Message> = Deque() }

type Cargo = down(Message) | up(Report)
data Packet { peer: Int, cargo: Cargo }
data FrameId { peer: Int, group: u32, position: Int }

fn FrameId.frames(self) -> List<Frame> { footage.film(u8(@peer), @group, delay_ms).frames }

type Arena {
  conditions: Conditions,
  rng: random.Rng,
  station: Station<Int>,
  witness: Witness,
  screens: List<Screen> = [],
  hops: List<Hop> = [],
  now: Uptime = 0,
  stalled_until: Int = 0,
  in_the_air: Map<Int, List<Packet>> = Map(),  // by when they land
  sent: Map<FrameId, Set<Int>> = Map(),
  arrived_at: Map<(FrameId, Int), Int> = Map(),
  reported_whole: Set<FrameId> = Set(),
  resent_at: List<Int> = [],
  tally: Tally = Tally {},
}

fn play(conditions: Conditions, seed: u64, seconds: Int) -> Tally {
  settings = Settings {
    capacity: conditions.capacity,
    delay: delay_ms,
    screens_per_host: screen_count,
    reserves: reserve.parse_all(conditions.reserves, conditions.capacity),
    repairs_per_screen: conditions.repairs_per_screen,
  }

  var arena = Arena {
    conditions,
    rng: random.new(seed),
    station: station.new(settings),
    witness: Witness(settings, screen_count),
  }

  host = addr.parse("10.0.0.1") else panic("that's an address")
  for peer in 0..screen_count {
    join = Join { court: u8(peer), name: "screen-{peer}" }
    expect arena.station.join(peer, host, join, 0)
    arena.screens.push(Screen(join))
    arena.hops.push(Hop {})
  }

  while arena.now < 1000 * seconds { arena.step() }
  Tally { ..arena.tally, resent: arena.resent_at.size }
}

fn Arena.tick(edit self) {
  outgoings = @station.tick(@now)
  @witness.see_tick(@now, outgoings)
  if @now % 100 == 0 {
    for peer, standing in @station.standings(@now) {
      expect standing.tally == @witness.totals(peer)
    }
  }

  for outgoing in outgoings {
    match outgoing.message {
      :fragment(fragment) => @check_fragment(outgoing.to, fragment)
      :summary(summary) => @check_summary(outgoing.to, summary)
      :challenge(_) | :full => panic("the station doesn't send those")
    }

    @transmit(Packet { peer: outgoing.to, cargo: :down(outgoing.message) })
  }

  if @conditions.max_stall_ms > 0 and @rng.chance(0.02) {
    @stalled_until = @now + @rng.between(0, @conditions.max_stall_ms)
  }
}

fn Arena.step(edit self) {
  if @now >= @stalled_until { @tick() }
  for peer in 0..screen_count {
    if @now % 20 == 0 and @screens[peer].next_request(@now).command is :report(report) {
      @transmit(Packet { peer, cargo: :up(report) })
    }
  }

  landed = @in_the_air.swap_remove(@now) else []
  for packet in landed { @land(packet) }
  for peer in 0..screen_count { @drain_hop(peer) }
  @now += 10
}

fn Arena.transmit(edit self, packet: Packet) {
  copies = if @rng.chance(@conditions.loss) { 0 } else if @rng.chance(0.05) { 2 } else { 1 }
  queued = if packet.cargo is :down(_) { max(@conditions.backlog_ms - @now / 2, 0) } else { 0 }
  for _ in 0..copies {
    jitter = if @rng.chance(0.2) { @rng.between(0, @conditions.max_jitter_ms) } else { 0 }
    @in_the_air.get_or_insert(@now + (queued + jitter).round_up(10), []).push(packet)
  }
}

fn Arena.land(edit self, packet: Packet) {
  match packet.cargo {
    :up(report) => {
      @station.acknowledge(packet.peer, report, @now)
      @witness.see_report(packet.peer, report)
      for holding in report.holdings {
        for position, receipt in holding.receipts {
          id = FrameId { peer: packet.peer, group: holding.group, position }
          if receipt is :whole(_) { @reported_whole.add(id) }
        }
      }
    }
    :down(message) => @hops[packet.peer].waiting.push_back(message)
  }
}

fn Arena.drain_hop(edit self, peer: Int) {
  while @now >= @hops[peer].paused_until and @hops[peer].waiting.pop_front() is some(message) {
    @deliver(peer, message)
    if @conditions.max_pause_ms > 0 and @rng.chance(0.01) {
      @hops[peer].paused_until = @now + @rng.between(0, @conditions.max_pause_ms)
    }
  }
}

fn Arena.deliver(edit self, peer: Int, message: Message) {
  _ = @screens[peer].receive(message, @now)
  :fragment(fragment) = message else return
  id = FrameId { peer, group: fragment.group, position: fragment.position }
  _ = @arrived_at.get_or_insert((id, fragment.index), @now)
}

fn Arena.check_fragment(edit self, peer: Int, fragment: Fragment) {
  id = FrameId { peer, group: fragment.group, position: fragment.position }
  is_first_sending = @sent.get_or_insert(id, Set()).add(fragment.index)
  if is_first_sending { return }

  frames = id.frames()
  expect any target, frame in frames {
    frame.due_at >= @now and depends_on(frames, target, id.position)
  }

  // No stretch of time has more resends than the capacity and one burst allow.
  @resent_at.push(@now)
  for first, since in @resent_at {
    expect @resent_at.size - first <= 1 + @conditions.capacity * (@now - since + 50) / 1000
  }
}

fn Arena.check_summary(edit self, peer: Int, summary: Summary) {
  frames = FrameId { peer, group: summary.group, position: 0 }.frames()
  for position, outcome in summary.outcomes {
    @tally.add(summary.scene, outcome)
    id = FrameId { peer, group: summary.group, position }
    expect (outcome is :withheld) == not @sent.has(id)

    // A viewable frame really was on time, and one that was on time is viewable if it was reported.
    chain = List
      .filled_by(frames.size, other => FrameId { ..id, position: other })
      .filter(other => depends_on(frames, position, other.position))
    was_on_time =
      chain.all(other => @had_arrived(other, frames[other.position], frames[position].due_at))
    if outcome is :viewable { expect was_on_time }
    if was_on_time and chain.all(other => @reported_whole.has(other)) {
      expect outcome is :viewable
    }

    // Nothing was sent that could never be shown for want of a frame which wasn't.
    if @sent.has(id) { expect chain.all(other => @sent.has(other)) }
  }
}

fn Arena.had_arrived(self, id: FrameId, frame: Frame, deadline: Int) -> Bool {
  every index in 0..frame.fragment_count {
    @arrived_at.get((id, index)) is some(at) and at <= deadline
  }
}

test "the rules hold on a bad network" {
  set_time_limit(120s)
  conditions = Conditions {
    capacity: each(0, 15, 150, 5000),
    loss: each(0.05, 0.3, 0.6),
    max_jitter_ms: each(0, 400),
  }

  tally = play(conditions, 1, 3)
  expect tally.rallies.frames + tally.breaks.frames == screen_count * 4 * 25
}

type Percent = Int where 0 <= it <= 60
type SmallRate = Int where 0 <= it <= 1000

test "the rules hold on any such network, though the server stalls" (
  capacity: SmallRate,
  loss: Percent,
  seed: u64,
) {
  set_time_limit(120s)
  _ = play(
    Conditions {
      capacity,
      loss: F64(loss) / 100.0,
      max_jitter_ms: 100,
      max_stall_ms: each(200, 1500),
    },
    seed,
    3,
  )
}

test "the rules hold though some screens go first" (spare: SmallRate, loss: Percent, seed: u64) {
  set_time_limit(120s)
  conditions = Conditions {
    capacity: 65 + spare,
    loss: F64(loss) / 100.0,
    max_jitter_ms: 100,
    max_stall_ms: 200,
    reserves: ["screen-1@10.0.0.1=60", "screen-3@10.0.0.1=5"],
  }

  _ = play(conditions, seed, 3)
}

type SmallQuota = Int where 1 <= it <= 100

test "the rules hold though some screens wait for their quotas" (
  spare: SmallRate,
  rate: SmallQuota,
  loss: Percent,
  seed: u64,
) {
  set_time_limit(120s)
  conditions = Conditions {
    capacity: 5 + spare,
    loss: F64(loss) / 100.0,
    max_jitter_ms: 100,
    max_stall_ms: 200,
    reserves: ["screen-1@10.0.0.1=5"],
    repairs_per_screen: rate,
  }

  _ = play(conditions, seed, 3)
}

test "nothing is resent or abandoned on a network that pauses, but loses nothing" (
  capacity: SmallRate,
  seed: u64,
) {
  set_time_limit(120s)
  tally = play(Conditions { capacity, loss: 0.0, max_pause_ms: each(100, 1500) }, seed, 2)
  expect (tally.resent, tally.abandoned, tally.withheld) == (0, 0, 0)
}

// A longer one is still there at the first summary, and until then it's like a steady delay.
type Backlog = Int where 0 <= it <= 500

test "the rules hold for screens that join behind a backlog" (backlog_ms: Backlog, seed: u64) {
  set_time_limit(120s)
  _ = play(Conditions { capacity: 200, loss: 0.0, backlog_ms }, seed, 2)
}

fn percent_shown(score: Score) -> Int { 100 * score.viewable / score.frames }

// Thirteen seconds cover a whole point on every court.
fn play_point(capacity: Rate) -> Tally { play(Conditions { capacity, loss: 0.1 }, 1, 13) }

test "ample capacity hides the loss of a tenth of the datagrams" {
  tally = play_point(5000)
  expect percent_shown(tally.rallies) == 100 and percent_shown(tally.breaks) == 100
}

test "scarce capacity goes mostly to the rallies" {
  tally = play_point(50)
  expect percent_shown(tally.rallies) >= 65
  expect percent_shown(tally.rallies) >= percent_shown(tally.breaks) + 25
}

test "with no capacity, most of the frames that a loss has spoiled are never sent" {
  tally = play_point(0)
  expect tally.withheld > 2 * tally.abandoned
}
