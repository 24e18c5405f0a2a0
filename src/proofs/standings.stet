// The rules about turns, all the way from a project's entries to its standings.
part of standings

// ## Answers, promises and requests

// An item whose entries end with an answer is the maintainer's. With a promise or an approval it
// isn't a contributor's, and with a request a contributor's item isn't the maintainer's.
spec fn fits_entries(holder: Holder, item: Item, reader: Reader) -> Bool {
  opaque
  timeline = item.current_timeline() else return false
  entries = timeline.entries.filter(entry => not roles.is_robot_talk(entry, reader.config))
  summary = item.summary
  match holder {
    :maintainer => not (reader.role_of(summary.author) == :contributor
      and reader.ends_sent_back(summary, entries))
    :contributor => not (reader.ends_answered(summary, entries)
      or reader.ends_taken_on(summary, entries, item.check_results()))
    :another_item => not reader.ends_answered(summary, entries)
  }
}

spec fn fits_history(holder: Holder, found: History) -> Bool {
  match holder {
    :maintainer =>
      not (turns.is_contributor_comment(found.opening) and turns.ends_sent_back(found.events))
    :contributor => not (turns.ends_answered(found.events) or turns.ends_taken_on(found.events))
    :another_item => not turns.ends_answered(found.events)
  }
}

spec fn is_history_of(found: History, item: Item, reader: Reader) -> Bool {
  turns.is_in_order(found.events) and found.opening.act is :opened(_) and every holder: Holder {
    if fits_history(holder, found) { fits_entries(holder, item, reader) }
  }
}

spec fn stands_for(standing: Standing, found: History) -> Bool {
  standing.number == found.name.number
    and (standing.turn.holder != :another_item or not standing.blockers.is_empty())
    and (found.opening.act is not :opened(_)
      or every blocker in standing.blockers { turns.is_linked_to(found.events, blocker) })
    and (fits_history(standing.turn.holder, found) or not turns.is_in_order(found.events))
}

proof fn turn_fits_history(found: History, events: [Event]) {
  require turns.ends_as(events, found.events)
  claim if turns.is_in_order(events) {
    fits_history(turns.replay(found.opening, events).turn.holder, found)
  }

  // Each way of ending has its own lemma.
  if turns.is_in_order(events) {
    turns.last_answer_decides(found.opening, events)
    turns.last_promise_decides(found.opening, events)
    turns.last_request_decides(found.opening, events)
  }
}

proof fn closings_keep_decisions(events: [Event], project: Project) {
  claim turns.keeps_decisions(events.flat_map(event => with_closing(event, project)), events)

  parts = events.map(event => with_closing(event, project))
  flat_map_same(events, event => with_closing(event, project), parts, part => part)
  prove every decision: turns.Decision {
    every last in 0..events.size {
      if turns.is_decided_by(events, decision, last) {
        turns.is_decided_at(parts.flat_map(part => part), decision, events[last].at)
      }
    }
  } by {
    turns.flattening_keeps_decision(parts, last, decision, events[last].at)
  }
}

proof fn histories_are_distinct(by_item: [History?]) {
  require every later in 0..by_item.size {
    every earlier in 0..later {
      if by_item[earlier] is some(a) and by_item[later] is some(b) {
        a.name.number != b.name.number
      }
    }
  }

  claim by_item.filter_map(found => found).all_distinct(found => found.name.number)

  if not by_item.is_empty() { histories_are_distinct(by_item[..by_item.size - 1]) }
}

// ## Blockers

spec fn links_only_open_items(events: [Event], project: Project) -> Bool {
  every blocker: ItemName {
    if turns.is_linked_to(events, blocker) { project.state_of(blocker) is some(:open) }
  }
}

proof fn closings_end_links(events: [Event], project: Project) {
  require turns.is_in_order(events)
  require every event in events {
    if event.act is :linked(blocker) and project.state_of(blocker) is not some(:open) {
      any closing in events {
        closing.act == :blocker_closed(blocker) and closing.at > event.at
      }
    }
  }

  claim links_only_open_items(events, project)

  // A closing is dated after its link, so it's replayed after it.
  prove every blocker: ItemName {
    if turns.is_linked_to(events, blocker) { project.state_of(blocker) is some(:open) }
  } by {
    // A link that still stands has no closing after it.
    turns.standing_link_is_not_closed(events, blocker)
  }
}

spec fn has_links_of(pairs: Set<(ItemName, ItemName)>, found: History) -> Bool {
  every blocker: ItemName {
    if turns.is_linked_to(found.events, blocker) { pairs.has((found.name, blocker)) }
  }
}

proof fn kept_link_was_linked(links: Links, name: ItemName, events: [Event], blocker: ItemName) {
  claim if turns.is_linked_to(events.filter(event => not links.ignores(name, event)), blocker) {
    turns.is_linked_to(events, blocker) and not links.is_circular(name, blocker)
  }

  if not events.is_empty() {
    kept_link_was_linked(links, name, events[..events.size - 1], blocker)
  }
}

spec fn name_of(standing: Standing, home: Repository) -> ItemName {
  ItemName { repository: home, number: standing.number }
}

// Whether any group of these items has one that's waiting on nothing in that group.
spec fn has_no_circle(items: [Standing], home: Repository) -> Bool {
  opaque
  every group: List<Standing> {
    if not group.is_empty() and group.all(item => items.has(item)) { has_free_item(group, home) }
  }
}

spec fn has_free_item(group: [Standing], home: Repository) -> Bool {
  any free in group {
    every other in group { not free.blockers.has(name_of(other, home)) }
  }
}

spec fn is_ranked(items: [Standing], links: Links, home: Repository) -> Bool {
  every item in items {
    every blocker in item.blockers { links.rank(blocker) < links.rank(name_of(item, home)) }
  }
}

proof fn ranks_rule_out_circles(items: [Standing], links: Links, home: Repository) {
  require is_ranked(items, links, home)
  claim has_no_circle(items, home)

  prove every group: List<Standing> {
    if not group.is_empty() and group.all(item => items.has(item)) { has_free_item(group, home) }
  } by {
    if group.min_by(item => links.rank(name_of(item, home))) is some(lowest) {
      prove every other in group { not lowest.blockers.has(name_of(other, home)) }
    }
  }
}

// ## Robots

// **Robots' comments and reviews change nothing,** on their own item or on any other.
pub proof fn robot_talk_changes_no_standing(a: Project, b: Project, config: Config) {
  require roles.differ_only_in_robot_talk(a, b, config)
  claim standings(a, config) == standings(b, config)

  history.alike_projects_have_same_reader(a, b, config)
  reader = Reader(a, config)
  (ones, others) = (a.items.entry_list(), b.items.entry_list())
  prove every name: ItemName { a.state_of(name) == b.state_of(name) }
  prove every i in 0..ones.size {
    history_of(ones[i].key, ones[i].value, reader, a)
      == history_of(others[i].key, others[i].value, reader, b)
  } by {
    alike_items_have_same_history(ones[i].key, ones[i].value, others[i].value, reader, a, b)
  }
}

proof fn alike_items_have_same_history(
  number: Int,
  one: Item,
  other: Item,
  reader: Reader,
  a: Project,
  b: Project,
) {
  require roles.are_alike(one, other, reader.config), a.repository == b.repository
  require every name: ItemName { a.state_of(name) == b.state_of(name) }
  claim history_of(number, one, reader, a) == history_of(number, other, reader, b)

  history.alike_items_have_same_events(reader, one, other)
  if one.timeline is some(timeline) {
    events = reader.events_to_replay(one, timeline)
    prove every event in events { with_closing(event, a) == with_closing(event, b) }
    prove events.flat_map(event => with_closing(event, a))
      == events.flat_map(event => with_closing(event, b))
    prove with_closings(events, a) == with_closings(events, b)
  }
}
