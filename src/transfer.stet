// What has become of each fragment of one frame, on its way to one screen.
import ./group { FragmentCount, FragmentIndex, Millis, max_fragments }

pub type LossCount = Int where 0 <= it <= max_fragments
pub type Status = unsent | in_flight(sent_at: Millis) | lost | arrived

// What a screen says that it has of a frame. `held` has a bit for each fragment, lowest first.
pub type Receipt = partial(held: u32) | whole(at: Millis)

pub fn Receipt.has(self, index: FragmentIndex) -> Bool {
  match self {
    :partial(held) => ((held >> index) & 1) == 1
    :whole(_) => true
  }
}

pub type Transfer { pub readonly fragments: List<Status>, pub readonly whole_at: Millis? = none }
  where 1 <= fragments.size <= max_fragments
  claim if @whole_at is not none {
    every status in @fragments { status is :arrived }
  }

pub fn Transfer.new(count: FragmentCount) -> Transfer {
  claim result.fragments.size == count

  Transfer { fragments: List.filled(count, Status.unsent) }
}

pub fn Transfer.is_unsent(self) -> Bool { @fragments[0] is :unsent }

pub fn Transfer.lost_count(self) -> LossCount { @fragments.count(status => status is :lost) }

pub fn Transfer.needs_sending(self) -> Bool { @is_unsent() or @fragments.has(:lost) }

pub fn Transfer.is_whole_by(self, deadline: Millis) -> Bool {
  @whole_at is some(at) and at <= deadline
}

// A frame's fragments first go out all together.
pub fn Transfer.send(edit self, now: Millis) {
  require @is_unsent()
  claim @whole_at == old @whole_at and every status in @fragments { status == :in_flight(now) }

  for edit status in @fragments { status = :in_flight(now) }
}

// Whether this is `earlier`, but for lost fragments that are on their way again.
pub spec fn Transfer.is_mending_of(self, earlier: Transfer) -> Bool {
  @whole_at == earlier.whole_at
    and @fragments.size == earlier.fragments.size
    and every index, status in earlier.fragments {
      @fragments[index] == status or (status is :lost and @fragments[index] is :in_flight(_))
    }
}

// Returns the lost fragment that is to go out again.
pub fn Transfer.resend(edit self, now: Millis) -> FragmentIndex {
  proved require @lost_count() > 0
  claim (old @fragments)[result] is :lost and @fragments.size == old @fragments.size
  claim @fragments[result] == :in_flight(now)
  claim @is_mending_of(old self) and @lost_count() == (old self).lost_count() - 1

  index = @fragments.find(:lost) else panic("callers prove that a fragment is lost")
  @fragments[index] = :in_flight(now)
  index
}

// Whether this is `earlier` with all that the receipt says of it, and no more.
pub spec fn Transfer.has_taken_in(self, earlier: Transfer, receipt: Receipt, through: Int) -> Bool {
  if earlier.fragments[0] is :unsent { return identical(self, earlier) }

  has_the_time = match receipt {
    :whole(at) if earlier.whole_at is some(later) and later > at => @whole_at == later
    :whole(at) => @whole_at == at
    :partial(_) => @whole_at == earlier.whole_at
  }

  has_the_time
    and @fragments.size == earlier.fragments.size
    and every index, was in earlier.fragments {
      if receipt.has(index) {
        @fragments[index] is :arrived
      } else if was is :in_flight(sent_at) and sent_at <= through {
        @fragments[index] is :lost
      } else {
        @fragments[index] == was
      }
    }
}

// The receipt accounts for all that was sent up to `through`. So a report that's old or repeated
// says nothing of a fragment that has been sent since.
pub fn Transfer.acknowledge(edit self, receipt: Receipt, through: Millis) {
  // Nothing counts as arrived unless the screen says so.
  claim @has_taken_in(old self, receipt, through)

  if @is_unsent() { return }
  if @whole_at is none {
    @fragments = List.filled_by(@fragments.size, index => match @fragments[index] {
      _ if receipt.has(index) => Status.arrived
      :in_flight(sent_at) if sent_at <= through => Status.lost
      else => @fragments[index]
    })
  }

  // A screen only ever corrects a time forward, so the latest is right in any order of reports.
  if receipt is :whole(at) { @whole_at = max(@whole_at else at, at) }
}
