// Limits the blockers that contributors' words can name on one item. Each can cost a call on every
// run, so a stranger mustn't be able to name thousands.
import ./names { ItemName }
import ./turns { Event }

const max_contributor_blockers = 20

fn blocker_in_contributor_words(event: Event) -> ItemName? {
  if event.role != :contributor or event.source == :record { return none }
  if event.act is :linked(blocker) { blocker } else { none }
}

fn is_allowed(event: Event, blockers: [ItemName]) -> Bool {
  blocker = blocker_in_contributor_words(event) else return true
  blockers.has(blocker)
}

// `events` are in order of time.
pub fn without_excess_links(events: [Event]) -> List<Event> {
  claim turns.has_same_talk(events, result) and turns.ends_as(result, events)
  claim names_few_blockers(result)
  claim if turns.is_in_order(events) { turns.is_in_order(result) }

  written = events
    .filter(event => blocker_in_contributor_words(event) is not none)
    .sorted_by(event => event.source != :description)
  var allowed = List<ItemName>()
  for blocker in written.filter_map(blocker_in_contributor_words) {
    if allowed.size < max_contributor_blockers { allowed.push_unique(blocker) }
  }

  kept = events.filter(event => is_allowed(event, allowed))
  proof turns.dropping_links_ends_alike(events, event => is_allowed(event, allowed))
  prove names_only(kept, allowed)
  kept
}

spec fn names_only(events: [Event], blockers: [ItemName]) -> Bool {
  every event in events {
    if event.role == :contributor
        and event.source is :description | :post(_)
        and event.act is :linked(blocker) {
      blockers.has(blocker)
    }
  }
}

pub spec fn names_few_blockers(events: [Event]) -> Bool {
  opaque
  any blockers: List<ItemName> { blockers.size <= 20 and names_only(events, blockers) }
}
