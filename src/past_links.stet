// When each link stood. A link that was ignored as circular mustn't come to count once a comment
// lifts it, or that comment would restart the wait.
import ./names { ItemName }
import ./turns { Event }

data Span { blocker: ItemName, from: Moment, ending: Event? = none }

fn Span.stood_just_before(self, at: Moment) -> Bool { @from < at <= (@ending?.at else at) }

pub type PastLinks { by_item: Map<ItemName, List<Span>> }

pub fn PastLinks.new() -> PastLinks { PastLinks { by_item: Map() } }

// `events` are in order of time.
pub fn PastLinks.add(edit self, name: ItemName, events: [Event]) {
  var spans = List<Span>(), starts = Map<ItemName, Moment>()
  for event in events {
    match event.act {
      :linked(blocker) => if not starts.has(blocker) { starts[blocker] = event.at }
      :unlinked(blocker) | :blocker_closed(blocker) => {
        from = starts.swap_remove(blocker) else continue
        spans.push(Span { blocker, from, ending: event })
      }
      else => {}
    }
  }

  @by_item[name] = spans + starts.map((blocker, from) => Span { blocker, from })
}

fn PastLinks.led_to(self, start: ItemName, goal: ItemName, at: Moment) -> Bool {
  var reached = Set.of([start]), waiting: List<ItemName> = [start]
  while waiting.pop() is some(name) {
    if name == goal { return true }
    for span in @by_item.get(name) else continue {
      if span.stood_just_before(at) and not reached.has(span.blocker) {
        reached.add(span.blocker)
        waiting.push(span.blocker)
      }
    }
  }

  false
}

// For each (blocked, blocker), the last time that a comment lifted it while it was in a circle.
pub fn PastLinks.lifted_circles(self) -> Map<(ItemName, ItemName), Moment> {
  var lifted = Map<(ItemName, ItemName), Moment>()
  for name, spans in @by_item {
    for span in spans {
      some(Event { source: :post(_), at, .. }) = span.ending else continue
      if span.from < at and @led_to(span.blocker, name, at) { lifted[(name, span.blocker)] = at }
    }
  }

  lifted
}
