import random
import ./bucket { Rate, ShareRate }
import ./footage { Delay }
import ./group { Millis }
import ./reserve
import ./transfer

// In the first group, court 0 has a rally and court 3 a break.
const rally_court: u8 = 0
const break_court: u8 = 3

const umpire_on_break = Join { court: break_court, name: "umpire" }
const umpire_on_rally = Join { court: rally_court, name: "umpire" }
const spectator = Join { court: rally_court, name: "north" }

fn spectators(courts: [u8]) -> List<Join> { courts.map(court => Join { ..spectator, court }) }

fn host_at(number: Int) -> Addr {
  addr.parse("10.0.0.{number}") else panic("that's an address")
}

// Screen n is `screens[n]`, and has been sent its key frame. By default, one repair fits in each
// tick.
fn station_with(
  screens: [Join],
  reserved: [Text] = [],
  capacity: Rate = 100,
  delay: Delay = 300,
  repairs_per_screen: ShareRate? = none,
  screens_per_host: Int = max_screens,
) -> Station<Int> {
  reserves = reserve.parse_all(reserved, capacity) catch e { panic("{e}") }
  var station =
    new<Int>(Settings { capacity, delay, screens_per_host, reserves, repairs_per_screen })
  for peer, screen in screens { expect station.join(peer, host_at(1), screen, 0) }

  if not screens.is_empty() { _ = station.tick(0) }
  station
}

fn Station.admits(edit self, peer: Peer, host: Int) -> Bool {
  @join(peer, host_at(host), spectator, 0)
}

test "one host can't take every seat, and a repeated join takes none" {
  var station = station_with([], screens_per_host: 2)
  expect station.admits(1, 1) and station.admits(1, 1) and station.admits(2, 1)
  expect not station.admits(3, 1)
  for peer in 3..=max_screens { expect station.admits(peer, peer) }

  expect not station.admits(200, 200)
  station.leave(1, 0)
  expect station.admits(200, 200)
}

test "a screen loses its seat after five seconds without a believable report" {
  var station = station_with([], screens_per_host: 2)
  expect station.admits(1, 1) and station.admits(2, 1)
  station.acknowledge(1, Report { through: 101, holdings: [] }, 100)
  station.acknowledge(2, Report { through: 100, holdings: [] }, 100)
  _ = station.tick(4990)
  expect station.take_departures() == []

  outgoing = station.tick(5000)
  expect not outgoing.is_empty() and outgoing.all(each => each.to == 2)
  expect station.take_departures().map(standing => standing.presence) == [:silent]
}

test "a kept seat passes on when its screen falls silent" {
  var station = station_with([], ["north@10.0.0.1=1"], screens_per_host: 1)
  expect station.admits(1, 1) and station.admits(2, 1) and not station.admits(3, 1)
  station.acknowledge(2, Report { through: 100, holdings: [] }, 100)
  _ = station.tick(5000)
  expect station.admits(3, 1) and not station.admits(4, 1)
}

fn Station.switch_court(edit self, peer: Peer, court: u8, now: Uptime) {
  expect @join(peer, host_at(1), Join { ..spectator, court }, now)
}

test "a receipt for one court's key frame doesn't count for the next court's" {
  var station = station_with(spectators([1]))
  _ = station.tick(500)
  station.switch_court(0, 2, 500)
  _ = station.tick(510)
  holding = wire.Holding { group: 1, receipts: [:whole(500)] }
  station.acknowledge(0, Report { through: 499, holdings: [holding] }, 510)
  shown = station.standings(1000)[0].tally
  expect shown.rallies.viewable + shown.breaks.viewable == 0
}

test "a flood of joins doesn't become a flood of totals" {
  var station = station_with([], screens_per_host: 2)
  for n in 0..1000 { station.switch_court(0, u8(n % 2), n) }
  expect station.take_departures().size == 0
}

type Move = watch_rally | watch_break | leave | tick | wait_a_moment | wait_for_group

// What a screen that keeps changing its mind has caused.
data Aftermath {
  sent: List<Outgoing<Int>>,
  departures: List<Standing>,
  now: Uptime,
  allowance: Int,
}

fn make_moves(moves: [Move], reserved: [Text] = []) -> Aftermath {
  var station = station_with([], reserved, screens_per_host: 2)
  var sent = List<Outgoing<Int>>(), now = 0
  for move in moves {
    match move {
      :watch_rally => station.switch_court(0, rally_court, now)
      :watch_break => station.switch_court(0, break_court, now)
      :leave => station.leave(0, now)
      :tick => sent.append(station.tick(now))
      :wait_a_moment => now += 1
      :wait_for_group => now = (now + 1).round_up(500)
    }
  }

  Aftermath {
    sent,
    departures: station.take_departures(),
    now,
    allowance: station.allowances.sum(each => each.credit),
  }
}

test "however a screen comes and goes, no two first sendings share a label" (moves: List<Move>) {
  var labels = Set<(u32, Int, Int)>()
  for outgoing in make_moves(moves).sent {
    :fragment(fragment) = outgoing.message else continue
    expect labels.add((fragment.group, fragment.position, fragment.index))
  }
}

test "however a screen comes and goes, it gets one last line for each group at most" (
  moves: List<Move>,
) {
  aftermath = make_moves(moves)
  expect aftermath.departures.size <= aftermath.now / 500 + 1
}

fn Station.lose_from_key_frame(edit self, peer: Peer, lost: u32) {
  the_rest = List.filled(24, transfer.Receipt.whole(@budget.now))
  holding = wire.Holding { group: 0, receipts: [transfer.Receipt.partial(~lost)] + the_rest }
  @acknowledge(peer, Report { through: @budget.now, holdings: [holding] }, @budget.now)
}

// Returns the screen and the index of each fragment that's resent.
fn Station.repairs_until(edit self, end: Uptime) -> List<(Peer, Int)> {
  var repairs = List<(Peer, Int)>()
  while @budget.now < end {
    for outgoing in @tick(@budget.now + 10) {
      if outgoing.message is :fragment(fragment) and outgoing.is_repair() {
        repairs.push((outgoing.to, fragment.index))
      }
    }
  }

  repairs
}

test "the cheapest rescue on any screen is finished first, and nothing is resent twice" {
  var station = station_with(spectators([rally_court, rally_court, rally_court]))
  station.lose_from_key_frame(0, 0b111)
  station.lose_from_key_frame(1, 0b1000)
  station.lose_from_key_frame(2, 0b110)
  expect station.repairs_until(30) == [(1, 3), (2, 1), (2, 2)]
  expect station.repairs_until(200) == [(0, 0), (0, 1), (0, 2)]
}

test "one screen's rally comes before another's cheaper break" {
  var station = station_with(spectators([break_court, rally_court]))
  station.lose_from_key_frame(0, 0b1)
  station.lose_from_key_frame(1, 0b11)
  expect station.repairs_until(100) == [(1, 0), (1, 1), (0, 0)]
}

test "a reserve's dear break comes before another's cheap rally, until its allowance is gone" {
  var station = station_with([umpire_on_break, spectator], ["umpire@10.0.0.1=10"])
  _ = station.tick(200)
  station.lose_from_key_frame(0, 0b1111)
  station.lose_from_key_frame(1, 0b1)
  expect station.repairs_until(210) == [(0, 0), (0, 1), (1, 0), (0, 2), (0, 3)]

  // The last two took nothing, so the allowance has a whole fragment again at 300.
  now = each(290, 300)
  _ = station.tick(now - 10)
  station.lose_from_key_frame(0, 0b1)
  station.lose_from_key_frame(1, 0b1)
  expect station.repairs_until(now) == if now == 300 { [(0, 0), (1, 0)] } else { [(1, 0), (0, 0)] }
}

test "a reserve's screens share its allowance, and the better repair gets it" {
  var station = station_with([umpire_on_break, umpire_on_rally, spectator], ["umpire@10.0.0.1=10"])
  _ = station.tick(200)
  station.lose_from_key_frame(0, 0b1)
  station.lose_from_key_frame(1, 0b11)
  station.lose_from_key_frame(2, 0b1)
  expect station.repairs_until(210) == [(1, 0), (1, 1), (2, 0), (0, 0)]
}

test "nothing is held back for a reserve that has no repair to make" {
  var station = station_with([umpire_on_rally, spectator], ["umpire@10.0.0.1=100"])
  station.lose_from_key_frame(1, 0b111)
  expect station.repairs_until(30) == [(1, 0), (1, 1), (1, 2)]
}

test "a repair that's lost is sent again" {
  var station = station_with([spectator])
  station.lose_from_key_frame(0, 0b100)
  expect station.repairs_until(10) == [(0, 2)]
  station.lose_from_key_frame(0, 0b100)
  expect station.repairs_until(100) == [(0, 2)]
}

test "a key frame is repaired up to the last deadline in its group, and no later" {
  var station = station_with([spectator])
  station.lose_from_key_frame(0, 0b1)
  now = each(780, 781)
  repairs = station.tick(now).filter(outgoing => outgoing.is_repair())
  expect repairs.map(each => each.purpose) == if now == 780 { [:repair(780, none)] } else { [] }
}

test "a repair isn't begun if no tick would come in time to finish it" {
  var station = station_with([spectator], capacity: 200, delay: 309)
  station.lose_from_key_frame(0, (1 << 14) - 1)

  // Eleven fragments are saved up, the tick at 780 adds two, and the last deadline is 789.
  expect station.tick(770).count(outgoing => outgoing.is_repair()) == 0
}

type SmallRate = Int where 0 <= it <= 400
type SmallQuota = Int where 1 <= it <= 60
type TicksLeft = Int where 0 <= it <= 20

// A key frame has lost some fragments, and the ticks resume just before its group's last deadline.
fn expect_all_or_nothing(capacity: Rate, quota: ShareRate?, delay: Delay, ticks_left: TicksLeft) {
  var station = station_with([spectator], [], capacity, delay, quota)
  lost = each(1..=20)
  station.lose_from_key_frame(0, u32((1 << lost) - 1))
  last_tick = (480 + delay) / 10 * 10
  first_tick = last_tick - 10 * ticks_left
  var resent = 0
  for now in first_tick..=last_tick + 10 by 10 {
    resent += station.tick(now).count(outgoing => outgoing.is_repair())
  }

  var room = min(capacity * first_tick, capacity * 50 + 1000) + capacity * 10 * ticks_left
  if quota is some(rate) {
    room = min(room, min(rate * first_tick, rate * 500 + 1000) + rate * 10 * ticks_left)
  }

  expect resent == if 1000 * lost <= room { lost } else { 0 }
}

test "at any delay, a lone repair is sent in full if the ticks allow it, and else not at all" (
  capacity: SmallRate,
  delay: Delay,
  ticks_left: TicksLeft,
) {
  expect_all_or_nothing(capacity, none, delay, ticks_left)
}

test "a lone repair is sent in full if the quota and the capacity allow it, and else not at all" (
  capacity: SmallRate,
  rate: SmallQuota,
  delay: Delay,
  ticks_left: TicksLeft,
) {
  expect_all_or_nothing(capacity, rate, delay, ticks_left)
}

// Each fragment is lost one time in sixteen.
fn random_report(edit rng: random.Rng, through: Millis) -> Report {
  holdings = [u32(0), 1].map(group => wire.Holding {
    group,
    receipts: List.filled_by(25, _ => {
      var held = u32(0)
      for index in 0..32 {
        if rng.below(16) > 0 { held |= u32(1) << index }
      }

      transfer.Receipt.partial(held)
    }),
  })

  Report { through, holdings }
}

// An allowance or a quota, worked out from the ticks alone. `peers` are the screens that draw on
// it.
data Savings { peers: List<Int>, rate: Int, credit: Int = 0, now: Int = 0 }

fn Savings.earn(edit self, now: Int) {
  @credit = min(@credit + @rate * (now - @now), @rate * 500 + 1000)
  @now = now
}

data Ledger { allowances: List<Savings> = [], quotas: List<Savings> = [] }

fn Ledger.earn(edit self, now: Int) {
  for edit allowance in @allowances { allowance.earn(now) }
  for edit quota in @quotas { quota.earn(now) }
}

fn Ledger.goes_first(self, peer: Int) -> Bool {
  @allowances.any(allowance => allowance.peers.has(peer) and allowance.credit >= 1000)
}

fn Ledger.is_waiting(self, peer: Int) -> Bool {
  @quotas.any(quota => quota.peers.has(peer) and quota.credit < 1000)
}

fn Ledger.charge(edit self, peer: Int) {
  for edit allowance in @allowances {
    if allowance.peers.has(peer) and allowance.credit >= 1000 { allowance.credit -= 1000 }
  }

  for edit quota in @quotas {
    if quota.peers.has(peer) { quota.credit -= 1000 }
  }
}

// The best repair in each open group of each screen that isn't waiting for its quota.
fn rivals(station: Station<Int>, ledger: Ledger) -> List<(Int, Repair)> {
  var found = List<(Int, Repair)>()
  for seat in station.seats {
    if ledger.is_waiting(seat.peer) { continue }
    for delivery in seat.feed.open {
      if repair.best(delivery, station.budget, seat.quota) is some(best) {
        found.push((seat.peer, best))
      }
    }
  }

  found
}

// The station keeps bids that may be stale. This replays a tick, and values every repair afresh for
// each fragment.
fn expect_unbeaten_tick(edit station: Station<Int>, edit ledger: Ledger, now: Uptime) {
  ledger.earn(now)
  var replay = station.caught_up(now)
  for outgoing in station.tick(now) {
    if not outgoing.is_repair() { continue }
    :fragment(fragment) = outgoing.message else panic("only fragments are resent")
    (winner, slot) = (outgoing.to, Int(fragment.group))
    chosen = replay.best_repair(winner, slot) else panic("nothing there is worth resending")
    expect chosen.first == fragment.position and not ledger.is_waiting(winner)
    for (peer, rival) in rivals(replay, ledger) {
      expect ledger.goes_first(winner) or not ledger.goes_first(peer)
      if ledger.goes_first(peer) == ledger.goes_first(winner) { expect not rival.beats(chosen) }
    }

    ledger.charge(winner)
    if edit replay.seats[winner].quota is some(quota) { quota.spend() }
    var budget = replay.budget
    _ = replay.seats[winner].feed.resend(slot, chosen.first, edit budget)
    replay.budget = budget
  }

  // No capacity is left idle, or kept for a screen that's waiting.
  expect not replay.budget.can_spend() or rivals(replay, ledger).is_empty()
  expect station.allowances.map(each => Int(each.credit))
    == ledger.allowances.map(each => each.credit)
  for quota in ledger.quotas {
    expect quota.peers.all(peer => station.seats[peer].quota?.credit == quota.credit)
  }
}

// Each screen reports random losses in two groups at 560, and then the ticks are 50 ms apart.
fn expect_no_resend_beaten(
  take station: Station<Int>,
  take ledger: Ledger,
  first_tick: Uptime,
  seed: u64,
) {
  var rng = random.new(seed)
  for now in 20..=560 by 20 { _ = station.tick(now) }
  for peer in 0..station.seats.size { station.acknowledge(peer, random_report(edit rng, 560), 560) }

  for now in first_tick..1000 by 50 { expect_unbeaten_tick(edit station, edit ledger, now) }
}

test "no resend is beaten by a repair in any group on any screen" (seed: u64) {
  station = station_with(spectators([rally_court, break_court, 1, 2]))
  expect_no_resend_beaten(station, Ledger {}, 570, seed)
}

type ShareOfRate = Int where 1 <= it <= 50

test "no resend is beaten by a repair with allowance, or by one of its own kind" (
  seed: u64,
  rates: [ShareOfRate; 2],
) {
  jury = Join { court: 1, name: "jury" }
  station = station_with(
    [umpire_on_break, umpire_on_rally, jury, spectator, spectator],
    ["umpire@10.0.0.1={rates[0]}", "jury@10.0.0.1={rates[1]}"],
  )
  ledger = Ledger {
    allowances: [Savings { peers: [0, 1], rate: rates[0] }, Savings { peers: [2], rate: rates[1] }],
  }

  expect_no_resend_beaten(station, ledger, 610, seed)
}

test "no resend is beaten by a repair on a screen whose quota holds a fragment" (
  seed: u64,
  rate: SmallQuota,
) {
  station = station_with(spectators([rally_court, break_court, 1, 2]), repairs_per_screen: rate)
  ledger = Ledger { quotas: List.filled_by(4, peer => Savings { peers: [peer], rate }) }
  expect_no_resend_beaten(station, ledger, 610, seed)
}

test "however a screen comes and goes, its allowance is what time has earned" (moves: List<Move>) {
  aftermath = make_moves(moves + [:tick], ["north@10.0.0.1=3"])
  expect aftermath.allowance == min(3 * aftermath.now, 2500)
}

test "a screen waits for its quota, though nobody else wants the capacity" {
  var station = station_with([spectator], repairs_per_screen: 10)
  station.lose_from_key_frame(0, 0b11)
  expect station.repairs_until(90) == []
  expect station.repairs_until(100) == [(0, 0)]
  expect station.repairs_until(190) == []
  expect station.repairs_until(200) == [(0, 1)]
}

test "when the best repair runs out of quota, a worse one goes in the same tick" {
  var station = station_with([spectator, umpire_on_break], repairs_per_screen: 10)
  _ = station.tick(200)
  station.lose_from_key_frame(0, 0b111)
  station.lose_from_key_frame(1, 0b11)
  expect station.repairs_until(210) == [(0, 0), (0, 1), (1, 0), (1, 1)]
}

test "a quota adds nothing to the capacity" {
  var station = station_with([spectator], repairs_per_screen: 1000)
  station.lose_from_key_frame(0, 0b1111)
  expect station.repairs_until(20) == [(0, 0), (0, 1)]
}

test "a repeated join leaves the quota alone" {
  var station = station_with([spectator], repairs_per_screen: 10)
  _ = station.tick(190)
  station.switch_court(0, rally_court, 195)
  station.lose_from_key_frame(0, 0b111)
  expect station.repairs_until(200) == [(0, 0), (0, 1)]
}

test "a screen that returns, or changes its name or court, earns its quota afresh" {
  var station = station_with([spectator], repairs_per_screen: 10)
  _ = station.tick(490)
  screen = each(spectator, umpire_on_rally, Join { ..spectator, court: 1 })
  if screen == spectator { station.leave(0, 495) }
  expect station.join(0, host_at(1), screen, 495)
  _ = station.tick(500)
  holding = wire.Holding { group: 1, receipts: [:partial(~u32(1))] }
  station.acknowledge(0, Report { through: 500, holdings: [holding] }, 500)
  expect station.repairs_until(590) == []
  expect station.repairs_until(600) == [(0, 0)]
}

test "none of a reserve's screens has a quota, even when its allowance is empty" {
  screens = [umpire_on_rally, umpire_on_break, spectator]
  var station = station_with(screens, ["umpire@10.0.0.1=1"], repairs_per_screen: 10)
  for peer in 0..3 { station.lose_from_key_frame(peer, 0b11) }
  expect station.repairs_until(90) == [(0, 0), (0, 1), (1, 0), (1, 1)]
}
