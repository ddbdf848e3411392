// Lemmas about a tick.
part of station

proof fn mending_changes_nothing_else<Peer: Plain + Equal>(
  station: Station<Peer>,
  earlier: Station<Peer>,
  count: Int,
  now: Int,
) {
  require station.is_mending_of(earlier, count)
  claim every outgoing: Outgoing<Peer> {
    station.owes(outgoing, now) == earlier.owes(outgoing, now)
  } by {
    prove every at, seat in station.seats {
      seat.is_owed(outgoing, now) == earlier.seats[at].is_owed(outgoing, now)
    } by {
      feed.mending_owes_the_same(seat.feed, earlier.seats[at].feed, count, outgoing.message, now)
    }
  }

  claim every at, seat in station.seats { seat.feed.has_marks_of(earlier.seats[at].feed) } by {
    feed.mending_keeps_marks(seat.feed, earlier.seats[at].feed, count)
  }
}
