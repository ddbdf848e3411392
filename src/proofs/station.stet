// Lemmas about a tick.
part of station

proof fn mending_changes_nothing_else<Peer: Plain + Equal>(
  station: Station<Peer>,
  earlier: Station<Peer>,
  count: Int,
  now: Int,
) {
  require station.is_mending_of(earlier, count)
  claim every outgoing: Outgoing<Peer> {
    station.owes(outgoing, now) == earlier.owes(outgoing, now)
  } by {
    prove every at, seat in station.seats {
      seat.is_owed(outgoing, now) == earlier.seats[at].is_owed(outgoing, now)
    } by {
      feed.mending_owes_the_same(seat.feed, earlier.seats[at].feed, count, outgoing.message, now)
    }
  }

  claim every at, seat in station.seats { seat.feed.has_marks_of(earlier.seats[at].feed) } by {
    feed.mending_keeps_marks(seat.feed, earlier.seats[at].feed, count)
  }
}

// So a group that has no bid among the first never needs one later in the tick.
proof fn resend_puts_nobody_first<Peer: Plain + Equal>(
  station: Station<Peer>,
  earlier: Station<Peer>,
  seat: Int,
  slot: Int,
) {
  require station.is_mending_of(earlier, 1), station.budget.is_left_of(earlier.budget, 1)
  require station.allowances.size == earlier.allowances.size
  require every at, each in station.allowances { each.credit <= earlier.allowances[at].credit }
  claim if station.must_go_first(seat, slot) { earlier.must_go_first(seat, slot) }
}

// So a group that has no bid at all never needs one later in the tick.
proof fn resend_adds_no_bidder<Peer: Plain + Equal>(
  station: Station<Peer>,
  earlier: Station<Peer>,
  payer: Int,
  seat: Int,
  slot: Int,
) {
  require station.is_mending_of(earlier, 1), station.budget.is_left_of(earlier.budget, 1)
  require every at, was in earlier.seats {
    if at == payer {
      station.seats[at].has_paid_from(was, 1)
    } else {
      identical(station.seats[at], was)
    }
  }

  claim if station.needs_only_capacity(seat, slot) { earlier.needs_only_capacity(seat, slot) }
}
