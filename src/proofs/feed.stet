// Lemmas about what a tick's repairs leave as it was.
part of feed

// A resend costs as much as it mends. So a repair that's useful later in a tick was useful at its
// start.
pub proof fn mending_adds_no_hope(
  feed: Feed,
  earlier: Feed,
  budget: Budget,
  earlier_budget: Budget,
  count: Int,
) {
  require feed.is_mending_of(earlier, count), budget.is_left_of(earlier_budget, count)
  claim every fragment: Fragment {
    every deadline: Millis {
      if feed.is_useful_until(fragment, deadline, budget) {
        earlier.is_useful_until(fragment, deadline, earlier_budget)
      }
    }
  }
}

pub proof fn mending_keeps_marks(feed: Feed, earlier: Feed, count: Int) {
  require feed.is_mending_of(earlier, count)
  claim feed.has_marks_of(earlier)
}

pub proof fn mending_owes_the_same(
  feed: Feed,
  earlier: Feed,
  count: Int,
  message: Message,
  now: Int,
) {
  require feed.is_mending_of(earlier, count)
  claim feed.owes(message, now) == earlier.owes(message, now)

  mending_keeps_marks(feed, earlier, count)
  prove every slot, delivery in feed.open {
    every position: Position {
      delivery.is_ready(position, now) == earlier.open[slot].is_ready(position, now)
    }
  }
}
