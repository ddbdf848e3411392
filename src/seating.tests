// The station's seats, against a model that hands each kept seat from screen to screen.
import addr { Addr }
import ./config { Settings }
import ./reserve
import ./station
import ./wire { Join }

// The first two have reserves. The others have only a reserve's name, or only its address.
table Role  | screen: Str | host: Str {
  umpire    | "umpire"    | "10.0.0.1"
  jury      | "jury"      | "10.0.0.2"
  impostor  | "umpire"    | "10.0.0.2"
  spectator | "north"     | "10.0.0.1"
}

type Port = Int where 0 <= it < 3
type Court = u8 where it < 2
type Peer = (Addr, Int)
type Step = join(Role, Port, Court) | leave(Role, Port)

fn address(text: Str) -> Addr { addr.parse(text) else panic("that's an address") }

data Sitter { peer: Peer, role: Role, is_in_kept_seat: Bool }
data Model { ordinary_seats: Int, per_host: Int, sitters: List<Sitter> = [] }

fn Model.leave(edit self, peer: Peer) {
  gone = @sitters.remove(@sitters.find_where(each => each.peer == peer) else return)
  if gone.is_in_kept_seat
      and edit @sitters.last_where(each => each.role == gone.role) is some(heir) {
    heir.is_in_kept_seat = true
  }
}

fn Model.join(edit self, peer: Peer, role: Role) -> Bool {
  @leave(peer)
  is_in_kept_seat =
    role is :umpire | :jury and not @sitters.any(each => each.role == role and each.is_in_kept_seat)
  ordinary = @sitters.filter(each => not each.is_in_kept_seat)
  is_full = ordinary.size == @ordinary_seats
    or ordinary.count(each => each.role.host == role.host) == @per_host
  if is_full and not is_in_kept_seat { return false }
  @sitters.push(Sitter { peer, role, is_in_kept_seat })
  true
}

type Vacancies = Int where 0 <= it <= 4
type PerHost = Int where 1 <= it <= 3
type Steps = List<Step> where it.size <= 40

// The crowd comes from hosts of its own, and leaves just `vacancies` ordinary seats.
test "screens are seated as the model seats them" (
  vacancies: Vacancies,
  per_host: PerHost,
  steps: Steps,
) {
  reserves = reserve.parse_all(["umpire@10.0.0.1=5", "jury@::ffff:10.0.0.2=5"], 10)
  var hall =
    station.new<Peer>(Settings { capacity: 10, delay: 300, screens_per_host: per_host, reserves })
  crowd = List.filled_by(126 - vacancies, n => (address("10.0.1.{n}"), 0))
  for peer in crowd {
    expect hall.join(peer, peer.0, Join { court: 0, name: "crowd" }, 0)
  }

  var model = Model { ordinary_seats: vacancies, per_host }
  for step in steps {
    match step {
      :join(role, port, court) => {
        peer = (address(role.host), port)
        expect hall.join(peer, peer.0, Join { court, name: role.screen }, 0)
          == model.join(peer, role)
      }
      :leave(role, port) => {
        peer = (address(role.host), port)
        hall.leave(peer, 0)
        model.leave(peer)
      }
    }

    expect hall.standings(0).size == crowd.size + model.sitters.size <= 128
  }
}
