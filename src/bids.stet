// The repairs that compete in one tick, best first. Those with allowance come before all the rest.
import ./repair { Repair }

// The best repair in one of a seat's open groups, as it was when last valued.
pub data Bid { seat: Size, slot: Size, repair: Repair, goes_first: Bool }

fn outbids(bid: Bid, other: Bid) -> Bool { bid.repair.beats(other.repair) }

pub type Bids { pub readonly first: Heap<Bid> = Heap(), pub readonly rest: Heap<Bid> = Heap() }
  claim every bid in @first.items() { bid.goes_first }

pub fn Bids.new() -> Bids { Bids {} }

pub spec fn Bids.puts_first(self, seat: Int, slot: Int) -> Bool {
  any bid in @first.items() { bid.seat == seat and bid.slot == slot }
}

pub spec fn Bids.has(self, seat: Int, slot: Int) -> Bool {
  @puts_first(seat, slot) or any bid in @rest.items() { bid.seat == seat and bid.slot == slot }
}

pub fn Bids.add(edit self, bid: Bid) {
  claim if bid.goes_first { @puts_first(bid.seat, bid.slot) }
  claim every was in old @first.items() { @puts_first(was.seat, was.slot) }
  claim @has(bid.seat, bid.slot) and every was in old @rest.items() { @has(was.seat, was.slot) }

  if bid.goes_first { @first.push(bid, outbids) } else { @rest.push(bid, outbids) }
}

pub fn Bids.take_best(edit self) -> Bid? {
  claim if result is some(best) {
    (best.goes_first or old @first.items().size == 0) and every was in old @first.items() {
      identical(was, best) or @puts_first(was.seat, was.slot)
    }
  }

  claim if result is none { old @first.items().size == 0 and old @rest.items().size == 0 }
  claim if result is some(best) {
    every was in old @rest.items() { identical(was, best) or @has(was.seat, was.slot) }
  }

  @first.pop(outbids) else @rest.pop(outbids)
}
