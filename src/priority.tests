// Screens with bad links compete for the repairs of a server with the default settings. The tests
// go by what reaches the screens, and by what the server prints.
import fake_net
import random
import sim
import tasks
import ./bucket { ShareRate }
import ./config { Settings }
import ./reserve
import ./totals
import ./venue { output, printed }
import ./viewer { Viewer, Viewing }
import ./wire { Summary }

const join_at_ms = 100

// The server stops when the time is up, with the screens still seated.
fn play(
  viewers: [Viewer],
  reserved: [Text],
  seconds: Int,
  repairs_per_screen: ShareRate? = none,
) -> List<Viewing> {
  sim.set_max_delay(0ms)
  reserves = reserve.parse_all(reserved, venue.defaults.capacity)
  options = Settings { ..venue.defaults, screens_per_host: 128, reserves, repairs_per_screen }
  end_ms = Sim.now() + join_at_ms + 1000 * seconds
  (_, viewings) = tasks.all(
    () => venue.serve_until(end_ms, options),
    () => tasks.map_index(viewers.size, n => {
      var viewing = Viewing {}, rng = random.new(u64(n))
      _ = tasks.sleep(Duration.from_ms(join_at_ms))
      while Sim.now() < end_ms {
        viewing.stay(viewers[n], viewers[n].stay_ms else (1000 * seconds + 20), edit rng)
      }

      viewing
    }),
  )

  viewings
}

fn resent_to(name: Str) -> Int { totals.last_line_for(output(), name).tally.resent }

fn shown(summary: Summary) -> Int { summary.outcomes.count(outcome => outcome is :viewable) }

const umpire = Viewer { name: "umpire", fault: :loses_key_start }

fn umpire_among_faulty() -> List<Viewer> {
  [umpire] + List.filled_by(15, n => Viewer { name: "faulty-{n}", fault: :never_satisfied })
}

// In nine seconds, eighteen groups begin and fifteen are summed up.
fn expect_umpire_to_see_all(viewing: Viewing) {
  expect viewing.summaries.map(shown) == List.filled(15, 25)
  expect viewing.repairs.map(fragment => Int(fragment.group)) == List.filled_by(90, n => 1 + n / 5)
  expect resent_to("umpire") == 90
}

test "faulty screens can't starve a reserved one" with fake_net {
  expect_umpire_to_see_all(play(umpire_among_faulty(), ["umpire@127.0.0.1=20"], 9)[0])
  expect printed().last() == "reserve=umpire@127.0.0.1 rate=20 screens=1 used=90"
}

test "a reserve for another address changes nobody's repairs, and the umpire starves"
    with fake_net {
  unreserved = play(umpire_among_faulty(), [], 9)
  expect unreserved[0].summaries.count(summary => shown(summary) == 0) >= 13
  expect printed().all(line => line.starts_with("screen="))

  expect play(umpire_among_faulty(), ["umpire@127.0.0.2=200"], 9) == unreserved
  expect printed().last() == "reserve=umpire@127.0.0.2 rate=200 screens=0 used=0"
}

test "a faulty reserved screen gains nothing by joining again" with fake_net {
  jury = Viewer { name: "jury", fault: :never_satisfied, stay_ms: 2000 }
  viewings = play(umpire_among_faulty() + [jury], ["umpire@127.0.0.1=20", "jury@127.0.0.1=10"], 9)
  expect_umpire_to_see_all(viewings[0])
  stays = totals.ended_stays(output(), "jury")
  expect stays.count(stay => stay.court == 1 and stay.state == "left") == 4
  expect printed().last_items(2)[0] == "reserve=umpire@127.0.0.1 rate=20 screens=1 used=90"
  line = totals.last_reserve_line(output())
  expect (line.reserve, line.rate, line.screens) == ("jury@127.0.0.1", 10, 1)
  expect 0 < line.used <= 91
}

test "a reserved screen that outruns its allowance still gets the spare capacity" with fake_net {
  expect_umpire_to_see_all(play([umpire], ["umpire@127.0.0.1=2"], 9)[0])
  line = totals.last_reserve_line(output())
  expect (line.reserve, line.rate, line.screens) == ("umpire@127.0.0.1", 2, 1)
  expect 15 <= line.used <= 18
}

fn percent_of_rallies_shown(viewings: [Viewing]) -> Int {
  rallies = viewings.flat_map(each => each.summaries.filter(summary => summary.scene is :rally))
  100 * rallies.sum(shown) / (25 * rallies.size)
}

test "the worst link in the hall shows its rallies, and so do the rest" with fake_net {
  set_time_limit(120s)
  losses = [2, 2, 3, 5, 5, 5, 8, 8, 10, 10, 20, 25]
  viewers = List.filled_by(12, n => Viewer {
    name: if n == 11 { "far" } else { "near" },
    fault: :loses_percent(losses[n]),
    court: u8(n % 3),
  })

  viewings = play(viewers, ["far@127.0.0.1=100"], 25)
  expect percent_of_rallies_shown(viewings[11..]) >= 90
  expect percent_of_rallies_shown(viewings[..11]) >= 75
}

const north = Viewer { name: "north", fault: :loses_key_start }
const faulty = Viewer { name: "faulty", fault: :never_satisfied }

fn north_among_faulty() -> List<Viewer> { [north] + List.filled(10, faulty) }

test "with quotas, ten faulty screens can't starve an honest one" with fake_net {
  viewings = play(north_among_faulty(), [], 9, repairs_per_screen: 15)
  expect viewings[0].summaries.filter(each => each.group >= 3).map(shown) == List.filled(13, 25)
  expect viewings.all(each => each.repairs.size <= 135)
}

test "a lone faulty screen gets its quota, and not the spare capacity" with fake_net {
  count = play([faulty], [], 9, repairs_per_screen: 10)[0].repairs.size
  expect 85 <= count <= 90 and resent_to("faulty") == count
}

test "screens with one name have a quota each, however often they repeat a join" with fake_net {
  viewers = [faulty, Viewer { ..faulty, repeats_join: true }]
  expect play(viewers, [], 9, repairs_per_screen: 10).all(each => 85 <= each.repairs.size <= 90)
}

test "a quota that covers a screen's losses costs it nothing" with fake_net {
  viewing = play([north], [], 9, repairs_per_screen: 20)[0]
  expect viewing.summaries.map(shown) == List.filled(15, 25)
  expect viewing.repairs.map(fragment => Int(fragment.group)) == List.filled_by(90, n => 1 + n / 5)
}

test "a screen that switches courts gets what each stay has earned" with fake_net {
  viewing = play([Viewer { ..faulty, switch_ms: 3000 }], [], 9, repairs_per_screen: 10)[0]
  for start in [100, 3100, 6100] {
    expect 20 <= viewing.repairs.count(each => start < each.sent_at <= start + 3000) <= 30
  }

  stays = totals.ended_stays(output(), "faulty")
  expect stays.count(stay => stay.court == 2 and stay.state == "left") == 1
}

test "a reserved screen gets the same repairs with quotas as without" with fake_net {
  jury = Viewer { ..faulty, name: "jury" }
  unlimited = play([jury], ["jury@127.0.0.1=5"], 9)
  expect unlimited[0].repairs.size > 200
  expect play([jury], ["jury@127.0.0.1=5"], 9, repairs_per_screen: 10) == unlimited
}

test "the largest quota changes nobody's repairs, and the honest screen starves" with fake_net {
  unlimited = play(north_among_faulty(), [], 9)
  expect unlimited[0].summaries.filter(each => each.group >= 3).map(shown) == List.filled(13, 0)
  expect play(north_among_faulty(), [], 9, repairs_per_screen: 1_000_000) == unlimited
}

// It can save two fragments, and earn one more by a group's last deadline, but it lacks five.
test "nothing is resent to a screen whose quota could never mend a frame in time" with fake_net {
  expect play([north], [], 9, repairs_per_screen: 2)[0].repairs == []
}

test "a quota that can't mend every group is saved up to mend some" with fake_net {
  viewing = play([north], [], 9, repairs_per_screen: 5)[0]
  expect viewing.summaries.count(summary => shown(summary) > 0) >= 7
  for summary in viewing.summaries {
    count = viewing.repairs.count(fragment => fragment.group == summary.group)
    expect count == if shown(summary) > 0 { 5 } else { 0 }
  }
}

fn withheld(summary: Summary) -> Int { summary.outcomes.count(outcome => outcome is :withheld) }

test "a chain that its screen's quota can never mend is withheld" with fake_net {
  summaries = play([north], [], 9, repairs_per_screen: 2)[0].summaries
  expect summaries.map(shown) == List.filled(15, 0) and resent_to("north") == 0
  expect summaries.all(summary => withheld(summary) >= 20)
}

test "a small quota costs a reserved screen nothing" with fake_net {
  viewing = play([north], ["north@127.0.0.1=2"], 9, repairs_per_screen: 2)[0]
  expect viewing.summaries.map(shown) == List.filled(15, 25)
}

test "a screen that's merely waiting for its quota abandons nothing" with fake_net {
  expect play([north], [], 9, repairs_per_screen: 10)[0].summaries.map(shown) == List.filled(15, 25)
}

test "a quota that can mend every other group has the rest withheld" with fake_net {
  summaries = play([north], [], 9, repairs_per_screen: 5)[0].summaries
  expect summaries.map(shown) == [9, 0, 9, 0, 9, 0, 9, 0, 9, 0, 9, 0, 9, 0, 9]
  expect summaries.all(summary => shown(summary) > 0 or withheld(summary) >= 20)
}

test "enough faulty screens together still take all the capacity" with fake_net {
  viewings = play([north] + List.filled(15, faulty), [], 9, repairs_per_screen: 15)
  expect viewings[0].summaries.filter(each => each.group >= 3).map(shown) == List.filled(13, 0)
  expect viewings.all(each => each.repairs.size <= 135)
}
