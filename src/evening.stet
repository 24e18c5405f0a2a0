// Fits the oldest of the items that are waiting on the maintainer into the time available.
import ./names { ItemName }
import ./turns { Turn }

pub type Minutes = Int where it >= 1

// Where an item stands, and how long the maintainer expects it to take.
pub data Standing {
  number: Int,
  title: Text,
  turn: Turn,
  blockers: List<ItemName> = [],
  // Blockers that don't count, because they're waiting on this item in turn.
  circular_blockers: List<ItemName> = [],
  estimate: Minutes,
}

pub fn Standing.since(self) -> Moment { @turn.handover.at }

// Both lists have the longest wait first.
pub data Evening { chosen: List<Standing> = [], passed_over: List<Standing> = [] }

// Items that have waited equally long are taken in the order given.
pub fn plan(standings: [Standing], available: Minutes) -> Evening {
  // **The evening fits.**
  claim result.chosen.sum(item => item.estimate) <= available

  // **It has only the maintainer's items,** and none of those is forgotten.
  claim every item in result.chosen { item.turn.holder == :maintainer and standings.has(item) }
  claim every item in standings {
    if item.turn.holder == :maintainer { result.chosen.has(item) or result.passed_over.has(item) }
  }

  // **Nothing gives way to a younger item.**
  claim every item in result.passed_over {
    minutes_up_to(result.chosen, item.since()) + item.estimate > available
  }

  queue = standings.filter(item => item.turn.holder == :maintainer).sorted_by(item => item.since())
  var evening = Evening {}, left: Int = available
  for done, item in queue {
    // All the time that's been spent went to items at least as old as those still to come.
    invariant left == available - evening.chosen.sum(each => each.estimate)
    invariant every later in done..queue.size {
      minutes_up_to(evening.chosen, queue[later].since()) == available - left
    }

    // So whatever didn't fit was crowded out by those alone.
    invariant every passed in evening.passed_over {
      minutes_up_to(evening.chosen, passed.since()) + passed.estimate > available
    }

    if item.estimate <= left {
      left -= item.estimate
      evening.chosen.push(item)
    } else {
      evening.passed_over.push(item)
    }
  }

  evening
}

// The time that goes to items whose wait began no later than `latest`.
spec fn minutes_up_to(items: [Standing], latest: Moment) -> Int {
  items.sum(item => if item.since() <= latest { item.estimate } else { 0 })
}
