// A screen for the terminal, on a link that can be made to lose datagrams.
import net
import settings
import tasks
import ./footage { group_ms }
import ./link
import ./screen { Screen }
import ./wire { Join, Request, Summary }

const report_interval = 20ms
const max_silence = 10s

// A wait that ends this late shows that the screen itself was held up.
const min_holdup = 10ms

pub type Percent = Int where 0 <= it <= 100

pub type WatchError = unreachable | no_answer | full

pub WatchError is Shown {
  fn text(self) -> LogLine {
    match self {
      :unreachable => "the server's address can't be reached"
      :no_answer => "the server doesn't answer"
      :full => "the server has no room for this screen"
    }
  }
}

type Watcher {
  server: settings.Peer,
  socket: net.Socket,
  loss: Percent,
  screen: Screen,
  started: MonotonicTime,
  heard_at: MonotonicTime? = none,
  silence: Duration = 0s,     // how long it has listened without hearing anything
  was_held_up: Bool = false,  // in its latest wait
}

// Prints a line for each group, until `duration` has passed or the program is told to stop.
pub fn watch(server: settings.Peer, join: Join, loss: Percent, duration: Duration) {
  :ok(socket) = Udp.connect(server.host, server.port) else fail WatchError.unreachable
  var watcher = Watcher { server, socket, loss, screen: Screen(join), started: Clock.monotonic() }
  tasks.cancel_when(() => watcher.run(duration), () => { _ = Signal.wait_for_term() })
  _ = Udp.write(watcher.socket, watcher.screen.farewell().encode())
  if watcher.heard_at is none { fail WatchError.no_answer }
}

fn Watcher.run(edit self, duration: Duration) {
  while not tasks.is_canceled() and Clock.monotonic() - @started < duration {
    if @silence >= max_silence { fail WatchError.no_answer }
    @send(@screen.next_request(link.uptime(@started), @was_held_up))
    @listen()
  }
}

// Waits until the next report is due. A holdup leaves datagrams unread, so it's no sign of silence.
fn Watcher.listen(edit self) {
  began = Clock.monotonic()
  deadline = began + report_interval
  while link.receive_by(@socket, deadline) is some(datagram) { @receive(datagram.bytes) }

  ended = Clock.monotonic()
  @was_held_up = ended - deadline >= min_holdup
  if not @was_held_up { @silence += ended - max(began, @heard_at else began) }
}

fn Watcher.loses_datagram(self) -> Bool { Random.below(100) < @loss }

// If this fails, the next request says all that it did.
fn Watcher.send(self, request: Request) {
  if not @loses_datagram() { _ = Udp.write(@socket, request.encode()) }
}

fn Watcher.receive(edit self, datagram: [u8]) {
  if @loses_datagram() { return }
  message = wire.decode_message(datagram) else return
  @heard_at = Clock.monotonic()
  @silence = 0s
  if @screen.is_from_new_server(message) and @start_afresh() { return }
  if @screen.receive(message, link.uptime(@started)) is some(back_ms) {
    Console.print("fell back {back_ms} ms")
  }

  match message {
    :summary(summary) => Console.print(summary_line(summary))
    :full => fail WatchError.full
    :challenge(_) | :fragment(_) => {}
  }
}

// Nothing says which server a datagram is from, so a new port leaves the old one's stragglers
// behind. Returns false if there's none to be had.
fn Watcher.start_afresh(edit self) -> Bool {
  :ok(socket) = Udp.connect(@server.host, @server.port) else return false
  @send(@screen.farewell())  // The challenge may have been forged, and the seat still be held.
  @socket = socket
  @screen = Screen(@screen.join)
  true
}

fn summary_line(summary: Summary) -> Text {
  seconds = (F64(Int(summary.group) * group_ms) / 1000.0).to_fixed(1).pad_start(7)
  scene = if summary.scene is :rally { "rally" } else { "break" }
  marks = summary.outcomes.map(outcome => outcome.mark).utf8_lossy()
  viewable = summary.outcomes.count(outcome => outcome is :viewable)
  "{seconds}s {scene} {marks} {viewable}/{summary.outcomes.size}"
}

expect summary_line(Summary {
  group: 3,
  scene: :break,
  outcomes: [:viewable, :missed, :abandoned, :withheld],
}) == "    1.5s break #.x- 1/4"
