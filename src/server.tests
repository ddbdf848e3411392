// The server and real screens on a simulated network, with a tap on the server's socket. What the
// server prints is compared with the datagrams that really left.
import fake_net
import random
import sim
import ./reserve { Reserves }
import ./samples { depends_on }
import ./tally { Outcome, Score, Tally }
import ./totals { ScreenLine }
import ./venue { printed }
import ./wire { Join }
import ./group { Scene }

const delay_ms = 150
const screen_count = 3
const stay = 3600ms

// Trouble and losses end early, so each group that they touch is summed up before the screens go.
const calm_from_ms = 2000

// What becomes of one fragment in fifty.
type Trouble =
  | stall    // It leaves, and then the machine is busy for a while.
  | jam      // It has to wait for room in the socket's buffer.
  | refusal  // The system won't send it.

// A repair is a fragment that the server has tried to send to that screen before.
data Departure { at: Int, message: Message, is_repair: Bool }

type Tap {
  trouble: Trouble,
  rng: random.Rng,
  tried: Set<(net.Peer, u32, Int, Int)> = Set(),
  departures: Map<net.Peer, List<Departure>> = Map(),
}

Tap is Udp {
  forward listen, connect, connect_public, write, write_all, send, send_public
  forward receive, receive_now, reply_all, close

  fn reply(edit self, socket: net.Socket, to: net.Peer, bytes: [u8]) -> Udp.reply {
    message = wire.decode_message(bytes) else panic("the server sends only messages")
    is_repair = message is :fragment(fragment)
      and not @tried.add((to, fragment.group, fragment.position, fragment.index))
    is_at_risk = message is :fragment(_) and Sim.now() < calm_from_ms
    is_troubled = is_at_risk and @rng.chance(0.02)
    if is_troubled and @trouble is :refusal { return :refused }
    if is_troubled and @trouble is :jam and tasks.sleep(200ms) is not :woke { return :timed_out }

    is_garbled = is_at_risk and @rng.chance(0.3)
    answer = Udp.reply(socket, to, if is_garbled { bytes[1..] } else { bytes })
    if answer is :sent {
      @departures.get_or_insert(to, []).push(Departure { at: Sim.now(), message, is_repair })
    }

    if is_troubled and @trouble is :stall { _ = tasks.sleep(60ms) }
    answer
  }
}

// Returns what left for each screen. Screen n watches court n, and is the nth to be answered.
fn play(
  trouble: Trouble,
  seed: u64,
  stop_at_ms: Int,
  reserves: Reserves = [],
) -> List<List<Departure>> {
  options = Settings { capacity: 400, delay: delay_ms, screens_per_host: screen_count, reserves }
  var tap = Tap { trouble, rng: random.new(seed) }
  _ = tasks.all(
    () => with Udp = edit tap { venue.serve_until(stop_at_ms, options) },
    () => tasks.map_index(screen_count, n => {
      _ = tasks.sleep(Duration.from_ms(n + 1))
      venue.watch_for(stay, Join { court: u8(n), name: "screen" })
    }),
  )

  expect tap.departures.size == screen_count
  tap.departures.values()
}

fn last_line(court: Int) -> ScreenLine? {
  totals.lines_for(venue.output(), "screen").last_where(line => line.court == court)
}

// A group that has had no summary yet was sent in the calm, so all of it was viewable.
fn frames_played(court: u8, departures: [Departure]) -> List<(Scene, Outcome)> {
  var summaries = Map<u32, List<Outcome>>(), played = List<(Scene, Outcome)>()
  for each in departures {
    if each.message is :summary(summary) { summaries[summary.group] = summary.outcomes }
  }

  for number in 1..=stay.ms() / footage.group_ms {
    filmed = footage.film(court, u32(number), delay_ms)
    outcomes = summaries.get(filmed.number) else List.filled(25, Outcome.viewable)
    for position, frame in filmed.frames {
      if frame.due_at <= stay.ms() { played.push((filmed.scene, outcomes[position])) }
    }
  }

  played
}

fn score(played: [(Scene, Outcome)], scene: Scene) -> Score {
  Score {
    viewable: played.count(each => each == (scene, :viewable)),
    frames: played.count(each => each.0 == scene),
  }
}

test "a screen's totals are those of the datagrams that left a busy machine" (seed: u64)
    with fake_net {
  for court, departures in play(:stall, seed, 4000) {
    played = frames_played(u8(court), departures)
    tally = Tally {
      rallies: score(played, :rally),
      breaks: score(played, :break),
      abandoned: played.count(each => each.1 is :abandoned),
      withheld: played.count(each => each.1 is :withheld),
      resent: departures.count(each => each.is_repair),
    }

    expect last_line(court) == ScreenLine { name: "screen", court, state: "left", tally }
  }
}

test "a repair that's refused, jammed or cut off by a stop isn't counted" (seed: u64)
    with fake_net {
  for court, departures in play(each(Trouble.all), seed, 1500) {
    expect last_line(court)?.tally.resent == departures.count(each => each.is_repair)
  }
}

// A reserve that earns the whole capacity always has allowance, so every repair takes from it.
test "a reserve's total leaves out a repair that's refused, jammed or cut off" (seed: u64)
    with fake_net {
  reserves = reserve.parse_all(["screen@127.0.0.1=400"], 400)
  resent = play(each(Trouble.all), seed, 1500, reserves)
    .sum(departures => departures.count(each => each.is_repair))
  expect printed().last() == "reserve=screen@127.0.0.1 rate=400 screens=3 used={resent}"
}

fn expect_no_late_repair(trouble: Trouble, seed: u64) {
  for court, departures in play(trouble, seed, calm_from_ms) {
    for departure in departures {
      :fragment(fragment) = departure.message else continue
      if not departure.is_repair { continue }
      frames = footage.film(u8(court), fragment.group, delay_ms).frames
      expect any target, frame in frames {
        frame.due_at >= departure.at and depends_on(frames, target, fragment.position)
      }
    }
  }
}

test "no repair leaves after the last frame that needs it has played" (seed: u64) with fake_net {
  expect_no_late_repair(each(:stall, :jam), seed)
}

test "a repair doesn't wait out a jam that lasts past its deadline" with fake_net {
  expect_no_late_repair(:jam, 5)
}
