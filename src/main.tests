// These tests run the real main on a simulated network and clock.
import sim
import tasks
import server/scenarios {
  checkpoint, run_command, send_sigterm, start_command, udp_connect_to, wait, write_bytes,
}
import ./totals
import ./wire { Join, Message, Request }

with scenarios

fn with_server(options: [Str], scenario: fn()) {
  var settings: List<Str> = ["serve", "--listen", "127.0.0.1:8090"]
  settings.extend(options)
  scenarios.run(main, settings: settings, scenario)
}

type Client { name: wire.Name, socket: Text, token: u64 }

// Gets a token for a new address.
fn connect(name: wire.Name, label: Str = "first") -> Client {
  socket = "{label} {name}"
  udp_connect_to(socket, 8090)
  some(:challenge(token)) = Client { name, socket, token: 0 }.join() else panic("no challenge")
  Client { name, socket, token }
}

// Returns the next message, if one arrives within a second.
fn Client.send(self, command: wire.Command) -> Message? {
  request = Request { token: @token, command }
  wire.decode_message(write_bytes(@socket, request.encode(), 1s).bytes())
}

fn Client.join(self) -> Message? { @send(:join(Join { court: 1, name: @name })) }

fn Client.next_fragment(self) -> wire.Fragment {
  some(:fragment(fragment)) =
    wire.decode_message(write_bytes(@socket, [], 1s).bytes()) else panic("no fragment")
  fragment
}

test "an address that hasn't returned its token is sent no footage" {
  with_server([], () => {
    north = connect("north")
    expect write_bytes(north.socket, [], 2s).bytes().is_empty()
  })
}

test "a screen that joins is sent a whole key frame first" {
  with_server([], () => {
    north = connect("north")
    some(:fragment(first)) = north.join() else panic("no fragment")
    expect first.position == 0 and first.index == 0 and first.frame.needs == []
    for index in 1..first.frame.fragment_count {
      expect north.next_fragment() == wire.Fragment { ..first, index }
    }
  })
}

test "a token is only good from the address that it was sent to" {
  with_server([], () => {
    north = connect("north")
    south = connect("south")
    expect Client { ..south, token: north.token }.join() == :challenge(south.token)
    expect north.join() is some(:fragment(_))
  })
}

test "a leave with the wrong token doesn't end a screen's footage" {
  with_server([], () => {
    north = connect("north")
    _ = north.join()
    since = checkpoint()
    _ = Client { ..north, token: north.token ^ 1 }.send(:leave)
    wait(1s)
    expect since.output() == ""
  })
}

test "a join or a report with the wrong token changes nothing for a screen" {
  with_server([], () => {
    north = connect("north")
    forger = Client { ..north, token: connect("south").token }
    since = checkpoint()
    some(:fragment(first)) = north.join() else panic("no fragment")
    holding = wire.Holding { group: first.group, receipts: [:whole(first.sent_at)] }
    _ = forger.send(
      each(
        wire.Command.join(Join { court: 2, name: "forged" }),
        wire.Command.report(wire.Report { through: first.sent_at, holdings: [holding] }),
      )
    )
    wait(390ms)
    _ = north.send(:leave)
    wait(100ms)
    expect since.output()
      == "screen=north court=1 state=left rally=0/5 break=0/0 abandoned=0 withheld=0 resent=0\n"
  })
}

test "a token is no good once the server has restarted" {
  with_server([], () => {
    north = connect("north")
    scenarios.kill()
    scenarios.start(["serve", "--listen", "127.0.0.1:8090"])
    expect north.join() is some(:challenge(token)) and token != north.token
  })
}

test "screens that join at once can't share the last seat, and leaving frees it" {
  with_server(["--screens-per-host", "1"], () => {
    clients = [connect("north"), connect("south"), connect("east")]
    replies = simulate(only: [], () => tasks.map(clients, client => client.join()))
    expect replies.count(reply => reply == :full) == 2
    expect replies.count(reply => reply is some(:fragment(_))) == 1

    for client in clients { _ = client.send(:leave) }
    expect connect("west").join() is some(:fragment(_))
  })
}

// A screen that's seated hears nothing until the next group, and one that's refused is told at
// once.
fn Client.takes_seat(self) -> Bool {
  match @join() {
    some(:fragment(_)) => true
    some(:full) => false
    else => panic("no answer")
  }
}

test "a reserve keeps one of the 128 seats, though everyone joins at once" {
  with_server(["--screens-per-host", "128", "--reserve", "umpire@127.0.0.1=20"], () => {
    spectators = List.filled_by(128, n => connect("spectator-{n}"))
    (umpire, second_umpire) = (connect("umpire"), connect("umpire", "second"))
    expect tasks.map(spectators, each => each.takes_seat()).count(is_seated => is_seated) == 127
    expect umpire.takes_seat()
    expect not second_umpire.takes_seat()
  })
}

test "a kept seat isn't counted for its host, and passes to a further screen of its reserve" {
  with_server(["--screens-per-host", "2", "--reserve", "umpire@127.0.0.1=20"], () => {
    (a, b, c) = (connect("a"), connect("b"), connect("c"))
    (umpire, second_umpire) = (connect("umpire"), connect("umpire", "second"))
    expect a.takes_seat() and b.takes_seat() and not c.takes_seat() and umpire.takes_seat()
    _ = a.send(:leave)
    expect second_umpire.takes_seat() and not c.takes_seat()
    _ = umpire.send(:leave)
    expect c.takes_seat()
  })
}

test "a datagram that isn't a request gets no reply" {
  with_server([], () => {
    udp_connect_to("stranger", 8090)
    expect write_bytes("stranger", each("F", "FWJ", "FWx", "GET / HTTP/1.1"), 1s).bytes().is_empty()
  })
}

// A report with a wrong token, written by hand so that it can break the limits.
fn raw_report(holdings: Int, receipts: Int, receipt: [u8]) -> List<u8> {
  var bytes = concat(["FWR", [u8(0); 8], [u8(0); 6], [u8(holdings)]])
  for number in 0..holdings {
    bytes.put_be32(u32(number))
    bytes.push(u8(receipts))
    for _ in 0..receipts { bytes.extend(receipt) }
  }

  bytes
}

test "the largest report is read, and one that's too large or malformed gets no reply" {
  with_server([], () => {
    north = connect("north")
    receipt: List<u8> = each([0, 0, 0, 0, 0], [1, 0, 0, 0, 0, 0, 0])
    largest = raw_report(7, 25, receipt)
    expect wire.decode_message(write_bytes(north.socket, largest, 1s).bytes())
      == :challenge(north.token)

    malformed = each(
      raw_report(8, 1, receipt),
      raw_report(8, 25, receipt),
      raw_report(1, 26, receipt),
      raw_report(1, 1, concat([[2], receipt[1..]])),
      largest + [0],
    )
    expect write_bytes(north.socket, malformed, 1s).bytes().is_empty()
  })
}

test "the server prints what a screen could show when it leaves" {
  with_server([], () => {
    north = connect("north")
    since = checkpoint()
    some(:fragment(first)) = north.join() else panic("no fragment")
    holding = wire.Holding { group: first.group, receipts: [:whole(first.sent_at)] }
    _ = north.send(:report(wire.Report { through: first.sent_at, holdings: [holding] }))
    wait(390ms)
    _ = north.send(:leave)
    wait(100ms)
    expect since.output()
      == "screen=north court=1 state=left rally=1/5 break=0/0 abandoned=0 withheld=0 resent=0\n"
  })
}

test "the server reports on its screens, and stops cleanly, when it's told to" {
  with_server([], () => {
    _ = connect("north").join()
    since = checkpoint()
    send_sigterm()
    expect since.exit_codes() == [0]
    expect since.output().starts_with("screen=north court=1 state=watching rally=0/0 break=0/0")
  })
}

test "the reserves' lines follow the screens', every ten seconds and at the end" {
  scenarios.run(main, autostart: false, () => {
    reserves = "--reserve umpire@::ffff:127.0.0.1=20 --reserve jury@0::1=5"
    served = start_command("serve --listen 127.0.0.1:8090 {reserves}")
    for _ in 0..2 {
      _ = start_command("watch --server 127.0.0.1:8090 --name umpire")
    }

    wait(10_500ms)
    served.signal(:term)
    expect served.wait_for_exit(1s) == 0
    totals = [
      "screen=umpire",
      "screen=umpire",
      "reserve=umpire@127.0.0.1 rate=20 screens=2 used=0",
      "reserve=jury@::1 rate=5 screens=0 used=0",
    ]
    output = served.stdout()
    expect output.lines()[1..].map(line => line.cut_text(" court=").0) == totals[..] + totals
  })
}

const watch_north = "watch --server 127.0.0.1:8090 --name north"

test "on a clean link, a screen shows every frame and nothing is resent" {
  with_server([], () => {
    since = checkpoint()
    watched = run_command("{watch_north} --duration 2400ms")
    expect watched.exit_code == 0
    expect watched.stdout.lines() == [
      "    0.5s rally ######################### 25/25",
      "    1.0s rally ######################### 25/25",
    ]
    wait(100ms)
    expect since.output().contains("abandoned=0 withheld=0 resent=0")
  })
}

test "a server that's given port 0 prints the one where screens can find it" {
  scenarios.run(main, autostart: false, () => {
    host = each("127.0.0.1", "[::1]")
    started = start_command("serve --listen {host}:0")
    wait(100ms)
    number = started.stdout().trim().strip_prefix("listening on {host}:")?.to_int()
      else panic("it printed {started.stdout()}")
    expect number > 0
    watched = run_command("watch --server {host}:{number} --name north --duration 2s")
    expect watched.stdout == "    0.5s rally ######################### 25/25\n"
  })
}

test "a second server on a port that's in use says so, and the first one's screen goes on" {
  with_server([], () => {
    north = start_command("{watch_north} --duration 4s")
    wait(1s)
    second = run_command("serve --listen 127.0.0.1:8090")
    expect second.exit_code == 1 and second.stdout == ""
    expect second.stderr.contains("already in use")

    expect north.wait_for_exit(5s) == 0
    shown = north.stdout()
    expect shown.lines().map(line => line.last_bytes(6)) == List.filled(5, " 25/25")
  })
}

test "the last court plays at the shortest delay and at the longest" {
  (delay_ms, starts) = each(("100", "0.5s 1.0s 1.5s 2.0s 2.5s"), ("2000", "0.5s"))
  with_server(["--delay-ms", delay_ms], () => {
    wait(100ms)
    watched = run_command("{watch_north} --court 255 --duration 3700ms")
    expect watched.exit_code == 0
    expect watched.stdout
      == starts.words().map(start => "    {start} break ######################### 25/25\n").join("")
  })
}

test "a screen picks up again after the server is killed and restarted" {
  scenarios.run(main, autostart: false, () => {
    first_server = start_command("serve --listen 127.0.0.1:8090")
    north = start_command("{watch_north} --duration 4s")
    wait(2s)
    expect north.stdout().lines().size == 1
    first_server.signal(:kill)
    expect first_server.wait_for_exit(1s) == 137
    _ = start_command("serve --listen 127.0.0.1:8090")
    expect north.wait_for_exit(5s) == 0
    expect north.stdout() == "    0.5s rally ######################### 25/25\n".repeat(2)
  })
}

fn expect_freeze_to_lose_no_report(at_ms: Int, for_ms: Int) {
  scenarios.run(main, autostart: false, () => {
    frozen = start_command("serve --listen 127.0.0.1:8090")
    screens = List.filled_by(2, _ => start_command(watch_north))
    wait(Duration.from_ms(at_ms))
    frozen.signal(:stop)
    wait(Duration.from_ms(for_ms))
    frozen.signal(:cont)
    wait(1500ms)
    expect not frozen.stdout().contains("state=silent")

    sent_before = "#".repeat((at_ms - 500).ceil_div(20))
    for screen in screens {
      expect screen.stdout().starts_with("    0.5s rally {sent_before}")
    }
  })
}

test "screens whose reports wait in a frozen server's socket aren't dropped as silent" {
  expect_freeze_to_lose_no_report(905, 5500)
}

// A screen has nothing to report until its first key frame has left, at 500.
type InFirstGroup = Int where 500 < it < 1000

// A screen reports for a second after its footage stops, and then has five more.
type FreezeLength = Int where 0 <= it <= 5900

test "no freeze costs a screen its seat, or the frames that it has reported" (
  at_ms: InFirstGroup,
  for_ms: FreezeLength,
) {
  set_time_limit(120s)
  expect_freeze_to_lose_no_report(at_ms, for_ms)
}

test "a screen says so if the server is full, or isn't there" {
  with_server(["--screens-per-host", "1"], () => {
    _ = connect("south").join()
    refused = run_command(watch_north)
    expect refused.exit_code == 1 and refused.stderr.contains("no room")

    send_sigterm()
    ignored = run_command(watch_north)
    expect ignored.exit_code == 1 and ignored.stderr.contains("doesn't answer")
  })
}

test "a screen that loses every datagram gives up, and the server never knows of it" {
  scenarios.run(main, autostart: false, () => {
    served = start_command("serve --listen 127.0.0.1:8090")
    north = start_command("{watch_north} --loss 100 --duration 2s")
    expect north.wait_for_exit(1990ms) is none and north.wait_for_exit(50ms) == 1
    expect north.stdout() == "" and north.stderr().contains("the server doesn't answer")

    wait(100ms)
    served.signal(:term)
    expect served.wait_for_exit(1s) == 0 and served.stdout() == "listening on 127.0.0.1:8090\n"
  })
}

test "a join that's repeated after its leave holds a seat for five seconds, and shows nothing" {
  with_server(["--screens-per-host", "1"], () => {
    since = checkpoint()
    north = connect("north")  // This takes 100 ms.
    join = wire.Command.join(Join { court: 1, name: "north" })
    for command in [join, :leave, join] {
      _ = write_bytes(north.socket, Request { token: north.token, command }.encode(), 0s)
    }

    watch_south = "watch --server 127.0.0.1:8090 --name south --duration 2s"
    wait(1900ms)
    refused = run_command(watch_south)
    expect refused.exit_code == 1 and refused.stderr.contains("no room")

    wait(Duration.from_ms(6000 - Sim.now()))
    expect run_command(watch_south).stdout.lines() is [line] and line.ends_with(" 25/25")

    send_sigterm()
    [last] = totals.lines_for(since.output(), "north")[..] else panic("north gets one line")
    expect last.state == "silent" and last.tally.resent == 0
    expect last.tally.rallies.viewable + last.tally.breaks.viewable == 0
  })
}

test "a bad option stops a screen, and it says which" {
  scenarios.run(main, autostart: false, () => {
    (options, culprit) = each(
      ("--name north --loss 101", "--loss"),
      ("--name north --court 256", "--court"),
      (`--name "north stand"`, "--name"),
      ("--name abcdefghijklmnopqrstuvwxyzabcdefg", "--name"),
      ("", "--name"),
    )
    refused = run_command("watch --server 127.0.0.1:8090 {options}")
    expect refused.exit_code == 2 and refused.stdout == ""
    expect refused.stderr.lines()[0].contains(culprit)
  })
}

test "a setting that's out of range is refused" {
  scenarios.run(main, autostart: false, () => {
    option = each("--capacity -1", "--delay-ms 99", "--delay-ms 2001", "--screens-per-host 0")
    expect run_command("serve --listen 127.0.0.1:8090 {option}").exit_code == 2
  })
}

test "a bad reserve stops the server before it listens, and it says what's wrong" {
  scenarios.run(main, autostart: false, () => {
    (options, complaint) = each(
      ("--reserve umpire=20", "NAME@ADDRESS=RATE"),
      ("--reserve umpire@hall=20", "IPv4 or IPv6 address"),
      ("--reserve umpire@10.0.0.7=0", "whole number from 1"),
      ("--reserve a@10.0.0.7=5 --reserve a@::ffff:10.0.0.7=5", "same name and address"),
      ("--reserve a@10.0.0.7=150 --reserve b@10.0.0.7=51", "add up to 201"),
    )
    refused = run_command("serve --listen 127.0.0.1:8090 {options}")
    expect refused.exit_code == 2 and refused.stdout == "" and refused.stderr.contains(complaint)
  })
}

test "reserves may share an address or a name, and add up to the whole capacity" {
  scenarios.run(main, autostart: false, () => {
    options = each(
      "--reserve a@10.0.0.7=150 --reserve b@10.0.0.7=50",
      "--reserve a@10.0.0.7=5 --reserve a@::1=5",
    )
    started = start_command("serve --listen 127.0.0.1:8090 {options}")
    wait(100ms)
    expect started.stdout() == "listening on 127.0.0.1:8090\n"
  })
}

test "a bad rate for the quotas stops the server before it listens, and it says what's wrong" {
  scenarios.run(main, autostart: false, () => {
    rate = each("0", "-1", "1.5", "1000001", "many")
    refused = run_command("serve --listen 127.0.0.1:8090 --repairs-per-screen {rate}")
    expect refused.exit_code == 2 and refused.stdout == ""
    expect refused.stderr.contains("--repairs-per-screen")
  })
}

test "the quotas' rate may be above the capacity" {
  scenarios.run(main, autostart: false, () => {
    options = "--capacity 0 --repairs-per-screen {each(1, 1_000_000)}"
    started = start_command("serve --listen 127.0.0.1:8090 {options}")
    wait(100ms)
    expect started.stdout() == "listening on 127.0.0.1:8090\n"
  })
}

test "a lossy screen gets no more repairs than the option allows" {
  with_server(["--repairs-per-screen", "10"], () => {
    since = checkpoint()
    expect run_command("{watch_north} --loss 15 --duration 4s").exit_code == 0
    send_sigterm()
    expect totals.lines_for(since.output(), "north") is [line] and 0 < line.tally.resent <= 40
  })
}
