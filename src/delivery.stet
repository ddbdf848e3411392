// One group of frames on its way to one screen.
import ./group { Group, Millis, Position, relies_on }
import ./tally { Outcome }
import ./transfer { Receipt, Transfer }

pub type Delivery { pub readonly group: Group, pub readonly transfers: List<Transfer> }
  where transfers.size == group.frames.size
  claim every position, frame in @group.frames {
    @transfers[position].fragments.size == frame.fragment_count
  }

pub fn Delivery.new(take group: Group) -> Delivery {
  transfers = group.frames.map(frame => Transfer(frame.fragment_count))
  Delivery { group, transfers }
}

// Returns the frames that are to go out now for the first time.
pub fn Delivery.send_ready(edit self, now: Millis) -> List<Position> {
  var sent = List<Position>()
  for position, frame in @group.frames {
    if frame.ready_at <= now and @transfers[position].is_unsent() {
      @transfers[position].send(now)
      sent.push(position)
    }
  }

  sent
}

// The screen has nothing of the frames past the end of `receipts`.
pub fn Delivery.acknowledge(edit self, receipts: [Receipt], through: Millis) {
  for position in 0..@transfers.size {
    @transfers[position].acknowledge(receipts.get(position) else :partial(0), through)
  }
}

spec fn Delivery.arrived_whole(self, position: Int, deadline: Int) -> Bool {
  transfer = @transfers.get(position) else return false
  transfer.fragments.size == @group.frames[position].fragment_count
    and (every status in transfer.fragments { status is :arrived })
    and transfer.whole_at is some(at)
    and at <= deadline
}

fn Delivery.is_viewable(self, position: Position) -> Bool {
  require position < @transfers.size

  // A frame is viewable just when it and everything it depends on arrived whole and in time.
  claim result == every other in 0..@transfers.size {
    if relies_on(@group.frames, position, other) {
      @arrived_whole(other, @group.frames[position].due_at)
    }
  }

  due_at = @group.frames[position].due_at
  for other, transfer in @transfers {
    if @group.chains[position][other] and not transfer.is_whole_by(due_at) { return false }
  }

  true
}

pub fn Delivery.outcomes(self) -> List<Outcome> {
  claim result.size == @transfers.size
  claim every position, outcome in result { (outcome is :viewable) == @is_viewable(position) }

  List.filled_by(@transfers.size, position => @outcome(position))
}

fn Delivery.outcome(self, position: Position) -> Outcome {
  require position < @transfers.size

  if @is_viewable(position) { :viewable } else { :missed }
}
