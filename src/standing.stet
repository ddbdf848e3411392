// The lines of totals that the server prints.
import ./reserve { Reserve }
import ./tally { Tally }
import ./wire { Join }

pub type Presence = watching | left | silent
pub data Standing { screen: Join, presence: Presence, tally: Tally }

pub fn Standing.line(self) -> Text {
  "screen={@screen.name} court={@screen.court} state={@presence.name} {@tally}"
}

pub data ReserveStanding { reserve: Reserve, screens: Size, used: Size }

pub fn ReserveStanding.line(self) -> Text {
  "reserve={@reserve.name}@{@reserve.host} rate={@reserve.rate} screens={@screens} used={@used}"
}
