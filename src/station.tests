import random
import ./transfer

fn new_station(reserved: [Text] = []) -> Station<Int> {
  reserves = reserve.parse_all(reserved, 100) catch e { panic("{e}") }
  new(Settings { capacity: 100, delay: 300, screens_per_host: 2, reserves })
}

fn Station.admits(edit self, peer: Peer, host: Int) -> Bool {
  address = addr.parse("10.0.0.{host}") else panic("that's an address")
  @join(peer, address, Join { court: 0, name: "north" }, 0)
}

test "one host can't take every seat, and a repeated join takes none" {
  var station = new_station()
  expect station.admits(1, 1) and station.admits(1, 1) and station.admits(2, 1)
  expect not station.admits(3, 1)
  for peer in 3..=max_screens { expect station.admits(peer, peer) }

  expect not station.admits(200, 200)
  station.leave(1, 0)
  expect station.admits(200, 200)
}

test "a screen loses its seat after five seconds without a believable report" {
  var station = new_station()
  expect station.admits(1, 1) and station.admits(2, 1)
  station.acknowledge(1, Report { through: 101, holdings: [] }, 100)
  station.acknowledge(2, Report { through: 100, holdings: [] }, 100)
  _ = station.tick(4990)
  expect station.take_departures() == []

  outgoing = station.tick(5000)
  expect not outgoing.is_empty() and outgoing.all(each => each.to == 2)
  expect station.take_departures().map(standing => standing.presence) == [:silent]
}

test "a kept seat passes on when its screen falls silent" {
  reserves = reserve.parse_all(["north@10.0.0.1=1"], 100)
  var station = new<Int>(Settings { capacity: 100, delay: 300, screens_per_host: 1, reserves })
  expect station.admits(1, 1) and station.admits(2, 1) and not station.admits(3, 1)
  station.acknowledge(2, Report { through: 100, holdings: [] }, 100)
  _ = station.tick(5000)
  expect station.admits(3, 1) and not station.admits(4, 1)
}

// In the first group, court 0 has a rally and court 3 a break.
const rally_court: u8 = 0
const break_court: u8 = 3

// Screen n watches `courts[n]`, and has been sent its key frame. By default, one repair fits in
// each tick.
fn station_watching(courts: [u8], capacity: Rate = 100, delay: Delay = 300) -> Station<Int> {
  station_with(courts.map(court => Join { court, name: "north" }), [], capacity, delay)
}

fn station_with(
  screens: [Join],
  reserved: [Text],
  capacity: Rate = 100,
  delay: Delay = 300,
  repairs_per_screen: QuotaRate? = none,
) -> Station<Int> {
  reserves = reserve.parse_all(reserved, capacity) catch e { panic("{e}") }
  var station = new<Int>(Settings {
    capacity,
    delay,
    screens_per_host: screens.size,
    reserves,
    repairs_per_screen,
  })

  host = addr.parse("10.0.0.1") else panic("that's an address")
  for peer, screen in screens { expect station.join(peer, host, screen, 0) }

  _ = station.tick(0)
  station
}

fn Station.switch_court(edit self, peer: Peer, court: u8, now: Uptime) {
  host = addr.parse("10.0.0.1") else panic("that's an address")
  expect @join(peer, host, Join { court, name: "north" }, now)
}

test "a receipt for one court's key frame doesn't count for the next court's" {
  var station = station_watching([1])
  _ = station.tick(500)
  station.switch_court(0, 2, 500)
  _ = station.tick(510)
  holding = wire.Holding { group: 1, receipts: [:whole(500)] }
  station.acknowledge(0, Report { through: 499, holdings: [holding] }, 510)
  shown = station.standings(1000)[0].tally
  expect shown.rallies.viewable + shown.breaks.viewable == 0
}

test "a flood of joins doesn't become a flood of totals" {
  var station = new_station()
  for n in 0..1000 { station.switch_court(0, u8(n % 2), n) }
  expect station.take_departures().size == 0
}

type Move = watch_rally | watch_break | leave | tick | wait_a_moment | wait_for_group

// What a screen that keeps changing its mind has caused.
data Aftermath {
  sent: List<Outgoing<Int>>,
  departures: List<Standing>,
  now: Uptime,
  allowance: Int,
}

fn make_moves(moves: [Move], reserved: [Text] = []) -> Aftermath {
  var station = new_station(reserved), sent = List<Outgoing<Int>>(), now = 0
  for move in moves {
    match move {
      :watch_rally => station.switch_court(0, rally_court, now)
      :watch_break => station.switch_court(0, break_court, now)
      :leave => station.leave(0, now)
      :tick => sent.append(station.tick(now))
      :wait_a_moment => now += 1
      :wait_for_group => now = (now + 1).round_up(500)
    }
  }

  Aftermath {
    sent,
    departures: station.take_departures(),
    now,
    allowance: station.allowances.sum(each => each.credit),
  }
}

test "however a screen comes and goes, no two first sendings share a label" (moves: List<Move>) {
  var labels = Set<(u32, Int, Int)>()
  for outgoing in make_moves(moves).sent {
    :fragment(fragment) = outgoing.message else continue
    expect labels.add((fragment.group, fragment.position, fragment.index))
  }
}

test "however a screen comes and goes, it gets one last line for each group at most" (
  moves: List<Move>,
) {
  aftermath = make_moves(moves)
  expect aftermath.departures.size <= aftermath.now / 500 + 1
}

fn Station.lose_from_key_frame(edit self, peer: Peer, lost: u32) {
  the_rest = List.filled(24, transfer.Receipt.whole(@budget.now))
  holding = wire.Holding { group: 0, receipts: [transfer.Receipt.partial(~lost)] + the_rest }
  @acknowledge(peer, Report { through: @budget.now, holdings: [holding] }, @budget.now)
}

// Returns the screen and the index of each fragment that's resent.
fn Station.repairs_until(edit self, end: Uptime) -> List<(Peer, Int)> {
  var repairs = List<(Peer, Int)>()
  while @budget.now < end {
    for outgoing in @tick(@budget.now + 10) {
      if outgoing.message is :fragment(fragment) and outgoing.useful_until is not none {
        repairs.push((outgoing.to, fragment.index))
      }
    }
  }

  repairs
}

test "the cheapest rescue on any screen is finished first, and nothing is resent twice" {
  var station = station_watching([rally_court, rally_court, rally_court])
  station.lose_from_key_frame(0, 0b111)
  station.lose_from_key_frame(1, 0b1000)
  station.lose_from_key_frame(2, 0b110)
  expect station.repairs_until(30) == [(1, 3), (2, 1), (2, 2)]
  expect station.repairs_until(200) == [(0, 0), (0, 1), (0, 2)]
}

test "one screen's rally comes before another's cheaper break" {
  var station = station_watching([break_court, rally_court])
  station.lose_from_key_frame(0, 0b1)
  station.lose_from_key_frame(1, 0b11)
  expect station.repairs_until(100) == [(1, 0), (1, 1), (0, 0)]
}

const umpire_on_break = Join { court: break_court, name: "umpire" }
const umpire_on_rally = Join { court: rally_court, name: "umpire" }
const spectator = Join { court: rally_court, name: "north" }

test "a reserve's dear break comes before another's cheap rally, until its allowance is gone" {
  var station = station_with([umpire_on_break, spectator], ["umpire@10.0.0.1=10"])
  _ = station.tick(200)
  station.lose_from_key_frame(0, 0b1111)
  station.lose_from_key_frame(1, 0b1)
  expect station.repairs_until(210) == [(0, 0), (0, 1), (1, 0), (0, 2), (0, 3)]

  // The last two took nothing, so the allowance has a whole fragment again at 300.
  now = each(290, 300)
  _ = station.tick(now - 10)
  station.lose_from_key_frame(0, 0b1)
  station.lose_from_key_frame(1, 0b1)
  expect station.repairs_until(now) == if now == 300 { [(0, 0), (1, 0)] } else { [(1, 0), (0, 0)] }
}

test "a reserve's screens share its allowance, and the better repair gets it" {
  var station = station_with([umpire_on_break, umpire_on_rally, spectator], ["umpire@10.0.0.1=10"])
  _ = station.tick(200)
  station.lose_from_key_frame(0, 0b1)
  station.lose_from_key_frame(1, 0b11)
  station.lose_from_key_frame(2, 0b1)
  expect station.repairs_until(210) == [(1, 0), (1, 1), (2, 0), (0, 0)]
}

test "nothing is held back for a reserve that has no repair to make" {
  var station = station_with([umpire_on_rally, spectator], ["umpire@10.0.0.1=100"])
  station.lose_from_key_frame(1, 0b111)
  expect station.repairs_until(30) == [(1, 0), (1, 1), (1, 2)]
}

test "a repair that's lost is sent again" {
  var station = station_watching([rally_court])
  station.lose_from_key_frame(0, 0b100)
  expect station.repairs_until(10) == [(0, 2)]
  station.lose_from_key_frame(0, 0b100)
  expect station.repairs_until(100) == [(0, 2)]
}

test "a key frame is repaired up to the last deadline in its group, and no later" {
  var station = station_watching([rally_court])
  station.lose_from_key_frame(0, 0b1)
  now = each(780, 781)
  deadlines = station.tick(now).filter_map(outgoing => outgoing.useful_until)
  expect deadlines == if now == 780 { [780] } else { [] }
}

test "a repair isn't begun if no tick would come in time to finish it" {
  var station = station_watching([rally_court], capacity: 200, delay: 309)
  station.lose_from_key_frame(0, (1 << 14) - 1)

  // Eleven fragments are saved up, the tick at 780 adds two, and the last deadline is 789.
  expect station.tick(770).count(outgoing => outgoing.useful_until is not none) == 0
}

type SmallRate = Int where 0 <= it <= 400
type TicksLeft = Int where 0 <= it <= 20

test "at any delay, a lone repair is sent in full if the ticks allow it, and else not at all" (
  capacity: SmallRate,
  delay: Delay,
  ticks_left: TicksLeft,
) {
  var station = station_watching([rally_court], capacity, delay)
  lost = each(1..=20)
  station.lose_from_key_frame(0, u32((1 << lost) - 1))
  last_tick = (480 + delay) / 10 * 10
  first_tick = last_tick - 10 * ticks_left
  var resent = 0
  for now in first_tick..=last_tick + 10 by 10 {
    resent += station.tick(now).count(outgoing => outgoing.useful_until is not none)
  }

  saved_up = min(capacity * first_tick, capacity * 50 + 1000)
  room = (saved_up + capacity * (last_tick - first_tick)) / 1000
  expect resent == if lost <= room { lost } else { 0 }
}

fn Station.all_best_repairs(self) -> List<Repair> {
  @seats.flat_map(seat => seat.feed.open.filter_map(delivery => repair.best(delivery, @budget)))
}

// Each fragment is lost one time in sixteen.
fn random_report(edit rng: random.Rng, through: Millis) -> Report {
  holdings = [u32(0), 1].map(group => wire.Holding {
    group,
    receipts: List.filled_by(25, _ => {
      var held = u32(0)
      for index in 0..32 {
        if rng.below(16) > 0 { held |= u32(1) << index }
      }

      transfer.Receipt.partial(held)
    }),
  })

  Report { through, holdings }
}

// The station keeps bids that may be stale. This values every repair afresh for each fragment.
test "no resend is beaten by a repair in any group on any screen" (seed: u64) {
  var rng = random.new(seed), station = station_watching([rally_court, break_court, 1, 2])
  for now in 20..=560 by 20 { _ = station.tick(now) }
  for peer in 0..4 { station.acknowledge(peer, random_report(edit rng, 560), 560) }

  for now in 570..1000 by 50 {
    var replay = station.caught_up(now)
    for outgoing in station.tick(now) {
      if outgoing.useful_until is none { continue }
      :fragment(fragment) = outgoing.message else panic("only fragments are resent")
      slot = Int(fragment.group)
      chosen = replay.best_repair(outgoing.to, slot) else panic("nothing there is worth resending")
      expect chosen.first == fragment.position
      expect not replay.all_best_repairs().any(rival => rival.beats(chosen))
      var budget = replay.budget
      _ = replay.seats[outgoing.to].feed.resend(slot, chosen.first, edit budget)
      replay.budget = budget
    }
  }
}

type ShareOfRate = Int where 1 <= it <= 50

// The same with reserves, whose allowances are worked out here from the ticks alone. Screens 0 and
// 1 share one, screen 2 has the other, and the last two have none.
test "no resend is beaten by a repair with allowance, or by one of its own kind" (
  seed: u64,
  rates: [ShareOfRate; 2],
) {
  screens = [
    umpire_on_break,
    umpire_on_rally,
    Join { court: 1, name: "jury" },
    spectator,
    spectator,
  ]
  reserved: List<Text> = ["umpire@10.0.0.1={rates[0]}", "jury@10.0.0.1={rates[1]}"]
  var rng = random.new(seed), station = station_with(screens, reserved)
  for now in 20..=560 by 20 { _ = station.tick(now) }
  for peer in 0..5 { station.acknowledge(peer, random_report(edit rng, 560), 560) }

  var saved = rates.map(rate => Int(rate) * 560)
  for now in 610..1000 by 50 {
    for at, rate in rates { saved[at] = min(saved[at] + rate * 50, rate * 500 + 1000) }
    var replay = station.caught_up(now)
    for outgoing in station.tick(now) {
      if outgoing.useful_until is none { continue }
      :fragment(fragment) = outgoing.message else panic("only fragments are resent")
      slot = Int(fragment.group)
      chosen = replay.best_repair(outgoing.to, slot) else panic("nothing there is worth resending")
      expect chosen.first == fragment.position

      has_allowance = [saved[0] >= 1000, saved[0] >= 1000, saved[1] >= 1000, false, false]
      for peer, seat in replay.seats {
        for rival in seat.feed.open.filter_map(delivery => repair.best(delivery, replay.budget)) {
          expect has_allowance[outgoing.to] or not has_allowance[peer]
          if has_allowance[peer] == has_allowance[outgoing.to] { expect not rival.beats(chosen) }
        }
      }

      if has_allowance[outgoing.to] { saved[outgoing.to / 2] -= 1000 }
      var budget = replay.budget
      _ = replay.seats[outgoing.to].feed.resend(slot, chosen.first, edit budget)
      replay.budget = budget
    }

    // No capacity is left idle.
    expect not replay.budget.can_spend() or replay.all_best_repairs().is_empty()
    expect station.allowances.map(each => Int(each.credit)) == saved
  }
}

test "however a screen comes and goes, its allowance is what time has earned" (moves: List<Move>) {
  aftermath = make_moves(moves + [:tick], ["north@10.0.0.1=3"])
  expect aftermath.allowance == min(3 * aftermath.now, 2500)
}

test "a screen waits for its quota, though nobody else wants the capacity" {
  var station = station_with([spectator], [], repairs_per_screen: 10)
  station.lose_from_key_frame(0, 0b11)
  expect station.repairs_until(90) == []
  expect station.repairs_until(100) == [(0, 0)]
  expect station.repairs_until(190) == []
  expect station.repairs_until(200) == [(0, 1)]
}

test "when the best repair runs out of quota, a worse one goes in the same tick" {
  var station = station_with([spectator, umpire_on_break], [], repairs_per_screen: 10)
  _ = station.tick(200)
  station.lose_from_key_frame(0, 0b111)
  station.lose_from_key_frame(1, 0b11)
  expect station.repairs_until(210) == [(0, 0), (0, 1), (1, 0), (1, 1)]
}

test "a quota adds nothing to the capacity" {
  var station = station_with([spectator], [], repairs_per_screen: 1000)
  station.lose_from_key_frame(0, 0b1111)
  expect station.repairs_until(20) == [(0, 0), (0, 1)]
}

test "a repeated join leaves the quota alone" {
  var station = station_with([spectator], [], repairs_per_screen: 10)
  _ = station.tick(190)
  station.switch_court(0, rally_court, 195)
  station.lose_from_key_frame(0, 0b111)
  expect station.repairs_until(200) == [(0, 0), (0, 1)]
}

test "a screen that returns, or changes its name or court, earns its quota afresh" {
  var station = station_with([spectator], [], repairs_per_screen: 10)
  _ = station.tick(490)
  host = addr.parse("10.0.0.1") else panic("that's an address")
  screen = each(spectator, umpire_on_rally, Join { ..spectator, court: 1 })
  if screen == spectator { station.leave(0, 495) }
  expect station.join(0, host, screen, 495)
  _ = station.tick(500)
  holding = wire.Holding { group: 1, receipts: [:partial(~u32(1))] }
  station.acknowledge(0, Report { through: 500, holdings: [holding] }, 500)
  expect station.repairs_until(590) == []
  expect station.repairs_until(600) == [(0, 0)]
}

test "none of a reserve's screens has a quota, even when its allowance is empty" {
  screens = [umpire_on_rally, umpire_on_break, spectator]
  var station = station_with(screens, ["umpire@10.0.0.1=1"], repairs_per_screen: 10)
  for peer in 0..3 { station.lose_from_key_frame(peer, 0b11) }
  expect station.repairs_until(90) == [(0, 0), (0, 1), (1, 0), (1, 1)]
}

type SmallQuota = Int where 1 <= it <= 60

test "a lone repair is sent in full if the quota and the capacity allow it, and else not at all" (
  capacity: SmallRate,
  rate: SmallQuota,
  delay: Delay,
  ticks_left: TicksLeft,
) {
  var station = station_with([spectator], [], capacity, delay, rate)
  lost = each(1..=20)
  station.lose_from_key_frame(0, u32((1 << lost) - 1))
  last_tick = (480 + delay) / 10 * 10
  first_tick = last_tick - 10 * ticks_left
  var resent = 0
  for now in first_tick..=last_tick + 10 by 10 {
    resent += station.tick(now).count(outgoing => outgoing.useful_until is not none)
  }

  room = min(capacity * first_tick, capacity * 50 + 1000) + capacity * 10 * ticks_left
  earned = min(rate * first_tick, rate * 500 + 1000) + rate * 10 * ticks_left
  expect resent == if 1000 * lost <= min(room, earned) { lost } else { 0 }
}

// The quotas are worked out here from the ticks alone. Each screen has two groups that draw on one.
test "no resend is beaten by a repair on a screen whose quota holds a fragment" (
  seed: u64,
  rate: SmallQuota,
) {
  screens = [rally_court, break_court, 1, 2].map(court => Join { court, name: "north" })
  var rng = random.new(seed), station = station_with(screens, [], repairs_per_screen: rate)
  for now in 20..=560 by 20 { _ = station.tick(now) }
  for peer in 0..4 { station.acknowledge(peer, random_report(edit rng, 560), 560) }

  var saved = List.filled(4, Int(rate) * 560)
  for now in 610..1000 by 50 {
    saved = saved.map(credit => min(credit + rate * 50, rate * 500 + 1000))
    var replay = station.caught_up(now)
    for outgoing in station.tick(now) {
      if outgoing.useful_until is none { continue }
      :fragment(fragment) = outgoing.message else panic("only fragments are resent")
      slot = Int(fragment.group)
      chosen = replay.best_repair(outgoing.to, slot) else panic("nothing there is worth resending")
      expect chosen.first == fragment.position and saved[outgoing.to] >= 1000
      expect not replay.affordable_repairs(saved).any(rival => rival.beats(chosen))
      saved[outgoing.to] -= 1000
      _ = replay.resend(outgoing.to, slot, chosen.first)
    }

    // No capacity is kept for a screen that's waiting.
    expect not replay.budget.can_spend() or replay.affordable_repairs(saved).is_empty()
    for peer, seat in station.seats { expect seat.quota?.credit == saved[peer] }
  }
}

fn Station.affordable_repairs(self, saved: [Int]) -> List<Repair> {
  var repairs = List<Repair>()
  for at, seat in @seats {
    if saved[at] < 1000 { continue }
    repairs.append(seat.feed.open.filter_map(each => repair.best(each, @budget, seat.quota)))
  }

  repairs
}
