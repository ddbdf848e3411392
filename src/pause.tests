// The real main is held up, as a server or as a screen, on a simulated network and clock.
import net
import random
import sim
import tasks
import server/scenarios { HostProcess, start_command, wait }
import ./group { FragmentIndex, Frame, Millis, Position }
import ./link
import ./main
import ./totals { ended_stays }
import ./viewer { Viewer, Viewing }
import ./wire

with scenarios

const serve = "serve --listen 127.0.0.1:8090"
const watch = "watch --server 127.0.0.1:8090"

fn suspend(process: HostProcess, length: Duration) {
  process.signal(:stop)
  wait(length)
  process.signal(:cont)
}

// A group is summed up 1.3 seconds after it begins, so this one has to begin within a second.
fn expect_newcomer_to_be_served() {
  newcomer = scenarios.run_command("{watch} --name newcomer --duration 2300ms")
  lines = newcomer.stdout.lines()
  expect newcomer.exit_code == 0 and not lines.is_empty()
  expect lines.all(line => line.ends_with(" 25/25"))
}

test "an hour's pause ends 120 stays where it began, and a new screen is served at once" {
  set_time_limit(120s)
  scenarios.run(main.main, autostart: false, () => {
    server = start_command("{serve} --screens-per-host 128")
    screens = List.filled_by(120, _ => start_command("{watch} --name north"))
    wait(4s)
    suspend(server, 1h)
    expect screens.all(each => each.exit_code() == 1)
    expect_newcomer_to_be_served()
    stays = ended_stays(server.stdout(), "north")
    expect stays.size == 120 and stays.all(stay => stay.state == "silent" and stay.frames() < 200)
  })
}

test "a screen that waits out a pause has a new stay after 15 seconds, and the same one after 8" {
  scenarios.run(main.main, autostart: false, () => {
    pause_ms = each(15_000, 8000)
    resumed_ms = 4000 + pause_ms
    server = start_command(serve)
    (arrivals, _) = tasks.all(
      () => {
        var viewing = Viewing {}, rng = random.new(0)
        viewing.stay(Viewer { name: "north" }, resumed_ms + 2000, edit rng)
        viewing.arrivals_ms
      },
      () => {
        wait(4s)
        suspend(server, Duration.from_ms(pause_ms))
      },
    )

    wait(100ms)
    expect arrivals.any(at => resumed_ms < at <= resumed_ms + 1000)
    expect ended_stays(server.stdout(), "north").map(stay => stay.state).join(" ")
      == if pause_ms == 8000 { "left" } else { "silent left" }
  })
}

test "a reserve's total still counts the repairs of a stay that a long pause ended" {
  scenarios.run(main.main, autostart: false, () => {
    server = start_command("{serve} --reserve umpire@127.0.0.1=200")
    umpire = start_command("{watch} --name umpire --loss 10")
    wait(3s)
    umpire.signal(:kill)
    suspend(server, 11s)
    wait(100ms)

    [stay] = totals.lines_for(server.stdout(), "umpire")[..] else panic("the umpire gets one line")
    expect stay.state == "silent" and stay.tally.resent > 0
    expect server.stdout().lines()[2..]
      == ["reserve=umpire@127.0.0.1 rate=200 screens=0 used={stay.tally.resent}"]
  })
}

type PauseStart = Int where 1000 <= it <= 2000
type LongPause = Int where 10_000 < it <= 60_000

// What happens as the pause begins, which decides what the server finds when it resumes.
type Meanwhile = screen_goes_on | screen_leaves | screen_dies | server_is_told_to_stop

test "any long pause ends a stay where it began, and frees its seat, whatever happens meanwhile" (
  at_ms: PauseStart,
  for_ms: LongPause,
  meanwhile: Meanwhile,
) {
  set_time_limit(120s)
  scenarios.run(main.main, autostart: false, () => {
    server = start_command("{serve} --screens-per-host 2")
    north = start_command("{watch} --name north")
    south = start_command("{watch} --name south")
    wait(Duration.from_ms(at_ms))
    server.signal(:stop)
    south.signal(:kill)
    match meanwhile {
      :screen_goes_on => {}
      :screen_leaves => north.signal(:term)
      :screen_dies => north.signal(:kill)
      :server_is_told_to_stop => server.signal(:term)
    }

    wait(Duration.from_ms(for_ms))
    server.signal(:cont)
    if meanwhile is :server_is_told_to_stop {
      expect server.wait_for_exit(1s) == 0
    } else {
      expect_newcomer_to_be_served()
    }

    // The first frame plays at 800, and the server knows when the pause began to within a tick.
    played = (at_ms - 800) / 20 + 1
    for name in ["north", "south"] {
      expect ended_stays(server.stdout(), name).first() is some(stay)
        and stay.state == "silent"
        and played - 1 <= stay.frames() <= played
    }
  })
}

// A print waits for as long as the terminal is held, as it is between Ctrl-S and Ctrl-Q.
data HeldTerminal { from_ms: Int, until_ms: Int }

HeldTerminal is Console {
  forward line

  fn print(self, text: Str) {
    if @from_ms <= Sim.now() < @until_ms { sim.block_core(Duration.from_ms(@until_ms - Sim.now())) }

    Console.print(text)
  }
}

// In this scene, the program named "held" prints to `terminal`.
fn with_terminal(terminal: HeldTerminal, scene: fn()) {
  scenarios.run(
    main.main,
    autostart: false,
    other_programs: _ => with Console = terminal { main.main() },
    scene,
  )
}

test "a screen whose output is held up for 11 seconds joins again and goes on" {
  with_terminal(HeldTerminal { from_ms: 3000, until_ms: 14_000 }, () => {
    _ = start_command(serve)
    north = scenarios.run_command("{watch} --name north --duration 20s", program: "held")
    expect north.exit_code == 0
    lines = north.stdout.lines()
    expect lines.last_items(9)[0].starts_with("   14.5s")
    expect lines.last_items(9).all(line => line.ends_with(" 25/25"))
  })
}

test "a screen that was held up gives a server that has stopped its ten seconds" {
  with_terminal(HeldTerminal { from_ms: 3000, until_ms: 14_000 }, () => {
    server = start_command(serve)
    north = start_command("{watch} --name north", program: "held")
    wait(5s)
    server.signal(:term)
    expect north.wait_for_exit(18s) is none and north.wait_for_exit(2s) == 1
    expect north.stderr().contains("the server doesn't answer")
  })
}

type Holdup = terminal | suspension
type HoldupLength = Int where 0 <= it <= 30_000
type ServerLife = Int where 500 < it <= 5000

test "a screen gives up after ten seconds of listening in vain, however it's held up" (
  holdup: Holdup,
  for_ms: HoldupLength,
  gone_ms: ServerLife,
) {
  set_time_limit(120s)

  // This is when the screen prints its first line, if the server lasts that long.
  from_ms = 1800
  until_ms = from_ms + for_ms
  is_suspended = holdup is :suspension or gone_ms <= from_ms
  with_terminal(HeldTerminal { from_ms, until_ms }, () => {
    server = start_command(serve)
    north = start_command("{watch} --name north", if is_suspended { "main" } else { "held" })
    _ = tasks.all(
      () => {
        wait(Duration.from_ms(from_ms))
        if is_suspended { suspend(north, Duration.from_ms(for_ms)) }
      },
      () => {
        wait(Duration.from_ms(gone_ms))
        server.signal(:kill)
      },
    )

    expect north.wait_for_exit(1m) == 1 and north.stderr().contains("the server doesn't answer")
    due_ms = 10_000 + if gone_ms < from_ms { gone_ms + for_ms } else { max(gone_ms, until_ms) }

    // Frames are 20 ms apart, and a screen can't notice a holdup that ends within its wait.
    expect due_ms - 50 <= Sim.now() <= due_ms + 50
  })
}

// Half of a frame of the first group.
fn half(position: Position, index: FragmentIndex, sent_at: Millis) -> List<u8> {
  frame = Frame { fragment_count: 2, needs: [], ready_at: 0, due_at: 300 }
  wire.Message.fragment(wire.Fragment { sent_at, group: 0, position, index, frame }).encode()
}

test "a screen that was held up reports nothing lost that's waiting in its socket" {
  scenarios.run(main.main, autostart: false, () => {
    socket = net.listen_udp("127.0.0.1", 8090)
    north = start_command("{watch} --name north")
    join = link.receive_by(socket, Clock.monotonic() + 1s) else panic("no join")
    _ = Udp.reply(socket, join.sender, half(1, 0, 110))
    wait(5ms)
    north.signal(:stop)
    for index in 0..2 { _ = Udp.reply(socket, join.sender, half(0, index, 100)) }
    wait(each(30ms, 100ms, 900ms))
    north.signal(:cont)

    for _ in 0..3 {
      datagram = link.receive_by(socket, Clock.monotonic() + 1s) else panic("no report")
      expect wire.decode_request(datagram.bytes)?.command is some(:report(report))
        and (report.through < 100 or report.holdings[0].receipts[0] is :whole(_))
    }
  })
}
