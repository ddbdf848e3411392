// Who gets the next repair. The terms that the claims use are at the end.
part of station

// Gives each fragment of the budget to the best repair on any screen, those with allowance first.
fn Station.spend_on_repairs(edit self) -> List<Outgoing<Peer>> {
  // Every resend is paid for.
  claim @budget.is_left_of(old @budget, result.size)
  claim @has_charged(old self, result)
  claim @has_charged_quotas(old self, result)
  claim every outgoing in result { (old self).is_useful_repair(outgoing) }
  claim @is_mending_of(old self, result.size)

  // Rule 14. Whoever is waiting, no capacity is left over that another screen could use.
  claim @budget.credit < 1000 or every seat: Size {
    every slot: Size { not @needs_only_capacity(seat, slot) }
  }

  var outgoing = List<Outgoing<Peer>>(), bids = @gather_bids()
  while @budget.can_spend() and bids.take_best() is some(bid) {
    invariant @is_mending_of(old self, outgoing.size)
    invariant @has_bid_first_in(bids)
    invariant @has_bid_in(bids)

    // Spending on others can only make a repair worse, or use up its allowance or quota. So a bid
    // that still stands is the best.
    current = @best_repair(bid.seat, bid.slot) else continue
    if not bid.repair.beats(current) and bid.goes_first == @has_allowance(bid.seat) {
      proof feed.mending_adds_no_hope(
        @seats[bid.seat].feed,
        (old @seats)[bid.seat].feed,
        @budget,
        old @budget,
        outgoing.size,
      )
      outgoing.push(@resend(bid.seat, bid.slot, current.first))
    }

    @add_bid(edit bids, bid.seat, bid.slot)
  }

  outgoing
}

fn Station.gather_bids(self) -> Bids {
  claim @has_bid_first_in(result)
  claim @has_bid_in(result)

  var bids = Bids()
  for seat in 0..@seats.size {
    for slot in 0..@seats[seat].feed.open.size {
      invariant every done in 0..=seat {
        every each: Size {
          if (done < seat or each < slot) and @must_go_first(done, each) {
            bids.puts_first(done, each)
          }
        }
      }

      invariant every done in 0..=seat {
        every each: Size {
          if (done < seat or each < slot) and @needs_only_capacity(done, each) {
            bids.has(done, each)
          }
        }
      }

      @add_bid(edit bids, seat, slot)
    }
  }

  bids
}

fn Station.add_bid(self, edit bids: Bids, seat: Size, slot: Size) {
  claim if @must_go_first(seat, slot) { bids.puts_first(seat, slot) }
  claim every was in old bids.first.items() { bids.puts_first(was.seat, was.slot) }
  claim if @needs_only_capacity(seat, slot) { bids.has(seat, slot) }
  claim every was in old bids.rest.items() { bids.has(was.seat, was.slot) }

  best = @best_repair(seat, slot) else return
  bids.add(Bid { seat, slot, repair: best, goes_first: @has_allowance(seat) })
}

fn Station.best_repair(self, seat: Size, slot: Size) -> Repair? {
  claim if @needs_only_capacity(seat, slot) { result is not none }

  bidder = @seats.get(seat) else panic("no seat is given up during the bidding")
  delivery = bidder.feed.open.get(slot) else panic("no group is settled during the bidding")
  if bidder.is_waiting_for_quota() { return none }
  repair.best(delivery, @budget, bidder.quota)
}

fn Station.has_allowance(self, seat: Size) -> Bool {
  require seat < @seats.size

  @seats[seat].reserve is some(at) and @allowances[at].can_spend()
}

fn Station.resend(edit self, seat: Size, slot: Size, position: Position) -> Outgoing<Peer> {
  require seat < @seats.size, slot < @seats[seat].feed.open.size, @budget.can_spend()
  require position < @seats[seat].feed.open[slot].transfers.size

  // Rules 1 and 13.
  proved require @seats[seat].feed.open[slot].is_worth_resending(
    position,
    @budget,
    @seats[seat].quota,
  )
  proved require not @seats[seat].is_waiting_for_quota()

  // Rule 10.
  proved require @must_go_first(seat, slot) or every other: Size {
    every each: Size { not @must_go_first(other, each) }
  }

  // A repair takes from its own reserve's allowance just when it goes first.
  spec goes_first = (old self).must_go_first(seat, slot)
  claim result.purpose is :repair(_, payer)
    and payer == if goes_first { (old @seats)[seat].reserve } else { none }
  claim @has_charged(old self, [result])
  claim every at, was in old @seats { @seats[at].has_paid_from(was, Int(at == seat)) }
  claim result.to == (old @seats)[seat].peer
    and result.message is :fragment(fragment)
    and result.purpose is :repair(deadline, _)
    and (old @seats)[seat].feed.is_useful_until(fragment, deadline, old @budget)
  claim @is_mending_of(old self, 1) and @budget.is_left_of(old @budget, 1)
  claim every other: Size {
    every each: Size {
      if @must_go_first(other, each) { (old self).must_go_first(other, each) }
    }
  } by {
    resend_puts_nobody_first(self, old self, other, each)
  }

  claim every other: Size {
    every each: Size {
      if @needs_only_capacity(other, each) { (old self).needs_only_capacity(other, each) }
    }
  } by {
    resend_adds_no_bidder(self, old self, seat, other, each)
  }

  allowance = if @has_allowance(seat) { @seats[seat].reserve } else { none }
  if allowance is some(at) { @allowances[at].spend() }
  if edit @seats[seat].quota is some(quota) { quota.spend() }
  (fragment, useful_until) = @seats[seat].feed.resend(slot, position, edit @budget)
  Outgoing {
    to: @seats[seat].peer,
    message: :fragment(fragment),
    purpose: :repair(useful_until, allowance),
  }
}

// Whether this screen's reserve holds a whole fragment, and this group has a repair worth making.
spec fn Station.must_go_first(self, seat: Int, slot: Int) -> Bool {
  @seats.get(seat) is some(bidder)
    and bidder.reserve is some(at)
    and @allowances.get(at) is some(allowance)
    and allowance.credit >= 1000
    and bidder.feed.open.get(slot) is some(delivery)
    and delivery.has_repair_worth_making(@budget, bidder.quota)
}

// Whether this group has a repair worth making, which any quota of its screen's allows just now.
spec fn Station.needs_only_capacity(self, seat: Int, slot: Int) -> Bool {
  @seats.get(seat) is some(bidder)
    and (bidder.quota is not some(quota) or quota.credit >= 1000)
    and bidder.feed.open.get(slot) is some(delivery)
    and delivery.has_repair_worth_making(@budget, bidder.quota)
}

spec fn Station.has_bid_first_in(self, bids: Bids) -> Bool {
  every seat: Size {
    every slot: Size {
      if @must_go_first(seat, slot) { bids.puts_first(seat, slot) }
    }
  }
}

spec fn Station.has_bid_in(self, bids: Bids) -> Bool {
  every seat: Size {
    every slot: Size {
      if @needs_only_capacity(seat, slot) { bids.has(seat, slot) }
    }
  }
}

spec fn Station.is_mending_of(self, earlier: Station<Peer>, count: Int) -> Bool {
  @seats.size == earlier.seats.size and every at, seat in @seats {
    seat.peer == earlier.seats[at].peer
      and seat.reserve == earlier.seats[at].reserve
      and seat.feed.is_mending_of(earlier.seats[at].feed, count)
  }
}

// Whether each allowance is what remains of `earlier`'s after paying for the repairs that name it.
spec fn Station.has_charged(self, earlier: Station<Peer>, sent: [Outgoing<Peer>]) -> Bool {
  @allowances.size == earlier.allowances.size and every at, allowance in @allowances {
    allowance.credit
      == earlier.allowances[at].credit - fragment_price * sent.count(each => each.took_from(at))
  }
}

spec fn count_repairs<Peer: Plain + Equal>(sent: [Outgoing<Peer>], peer: Peer) -> Int {
  sent.count(each => each.to == peer and each.is_repair())
}

// Whether each quota is what remains of `earlier`'s after paying for its own screen's repairs.
spec fn Station.has_charged_quotas(self, earlier: Station<Peer>, sent: [Outgoing<Peer>]) -> Bool {
  @seats.size == earlier.seats.size and every at, seat in @seats {
    seat.has_paid_from(earlier.seats[at], count_repairs(sent, seat.peer))
  }
}
