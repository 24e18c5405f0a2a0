// Fits the oldest of the items that are waiting on the maintainer into the time available.
import time
import ./names { ItemName }
import ./turns { Event, Holder, Turn }

pub type Minutes = Int where it >= 1

// What sets aside an item that would be waiting on the maintainer.
pub type Hold = mark(until: time.Date?) | label

// Where an item stands, and how long the maintainer expects it to take.
pub data Standing {
  number: Int,
  title: Text,
  url: Text = "",
  turn: Turn,
  // The votes that answered a request for details. Only the replay can tell which did, and marks
  // and labels, which are applied afterwards, count them as coming back.
  answering_votes: List<Event> = [],
  hold: Hold? = none,
  blockers: List<ItemName> = [],
  // Blockers that don't count, because they're waiting on this item in turn.
  circular_blockers: List<ItemName> = [],
  estimate: Minutes,
}

pub fn Standing.since(self) -> Moment { @turn.handover.at }

pub fn Standing.waits_on(self, holder: Holder) -> Bool { @hold is none and @turn.holder == holder }

// Both lists have the longest wait first.
pub data Evening { chosen: List<Standing> = [], passed_over: List<Standing> = [] }

pub fn plan(standings: [Standing], available: Minutes) -> Evening {
  // **The evening fits.**
  claim result.chosen.sum(item => item.estimate) <= available

  // **Each item that's waiting on me is chosen or passed over, once.** No other item is, such as
  // one that's set aside.
  claim is_permutation(result.chosen + result.passed_over, standings.filter(is_waiting_on_me))

  // **The longest wait comes first,** and the lower number wins a tie.
  claim is_oldest_first(result.chosen) and is_oldest_first(result.passed_over)

  // **Nothing gives way to a younger item.**
  claim every item in result.passed_over {
    minutes_up_to(result.chosen, item) + item.estimate > available
  }

  queue = standings
    .filter(item => item.waits_on(:maintainer))
    .sorted_by(item => (item.since(), item.number))
  var evening = Evening {}, left: Int = available
  for done, item in queue {
    // All the time that's been spent went to items at least as old as those still to come.
    invariant left == available - evening.chosen.sum(each => each.estimate)
    invariant every later in done..queue.size {
      minutes_up_to(evening.chosen, queue[later]) == available - left
    }

    // So whatever didn't fit was crowded out by those alone.
    invariant every passed in evening.passed_over {
      minutes_up_to(evening.chosen, passed) + passed.estimate > available
    }

    // The two lists share out the queue so far, and keep its order.
    invariant is_permutation(evening.chosen + evening.passed_over, queue[..done])
    invariant every later in done..queue.size {
      evening.chosen.all(each => may_precede(each, queue[later]))
        and evening.passed_over.all(each => may_precede(each, queue[later]))
    }

    if item.estimate <= left {
      left -= item.estimate
      evening.chosen.push(item)
    } else {
      evening.passed_over.push(item)
    }
  }

  evening
}

spec fn is_waiting_on_me(item: Standing) -> Bool {
  item.turn.holder == :maintainer and item.hold is none
}

spec fn may_precede(item: Standing, other: Standing) -> Bool {
  item.since() < other.since() or (item.since() == other.since() and item.number <= other.number)
}

// The time that goes to items that come no later than `last`.
spec fn minutes_up_to(items: [Standing], last: Standing) -> Int {
  items.sum(item => if may_precede(item, last) { item.estimate } else { 0 })
}

spec fn is_oldest_first(items: [Standing]) -> Bool {
  every later in 0..items.size {
    every earlier in 0..later { may_precede(items[earlier], items[later]) }
  }
}
