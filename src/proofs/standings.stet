// The rules about turns, all the way from a project's entries to its standings.
part of standings

// ## Answers, promises and requests

// An item whose entries end with an answer is the maintainer's. With a promise or an approval it
// isn't a contributor's, and with a request a contributor's item isn't the maintainer's.
spec fn fits_entries(holder: Holder, item: Item, reader: Reader) -> Bool {
  opaque
  timeline = item.current_timeline() else return false
  entries = timeline.entries.filter(entry => not history.is_robot_talk(entry, reader.config))
  summary = item.summary
  match holder {
    :maintainer => not (reader.role_of(summary.author) == :contributor
      and reader.ends_sent_back(summary, entries))
    :contributor => not (reader.ends_answered(summary, entries)
      or reader.ends_taken_on(summary, entries, item.check_results()))
    :another_item => not reader.ends_answered(summary, entries)
  }
}

spec fn fits_history(holder: Holder, found: History) -> Bool {
  match holder {
    :maintainer =>
      not (turns.is_contributor_comment(found.opening) and turns.ends_sent_back(found.events))
    :contributor => not (turns.ends_answered(found.events) or turns.ends_taken_on(found.events))
    :another_item => not turns.ends_answered(found.events)
  }
}

spec fn is_history_of(found: History, item: Item, reader: Reader) -> Bool {
  turns.is_in_order(found.events) and every holder: Holder {
    if fits_history(holder, found) { fits_entries(holder, item, reader) }
  }
}

spec fn stands_for(standing: Standing, found: History) -> Bool {
  standing.number == found.name.number
    and (fits_history(standing.turn.holder, found) or not turns.is_in_order(found.events))
}

proof fn turn_fits_history(found: History, events: [Event]) {
  require turns.has_same_talk(found.events, events)
  claim if turns.is_in_order(events) {
    fits_history(turns.replay(found.opening, events).turn.holder, found)
  }

  turns.same_talk_ends_alike(found.events, events)
  if turns.is_in_order(events) {
    turns.last_answer_decides(found.opening, events)
    turns.last_promise_decides(found.opening, events)
    turns.last_request_decides(found.opening, events)
  }
}

// ## Robots

// **Robots' comments and reviews change nothing,** on their own item or on any other.
pub proof fn robot_talk_changes_no_standing(a: Project, b: Project, config: Config) {
  require history.differ_only_in_robot_talk(a, b, config)
  claim standings(a, config) == standings(b, config)

  history.alike_projects_have_same_reader(a, b, config)
  reader = Reader(a, config)
  (ones, others) = (a.items.entry_list(), b.items.entry_list())
  prove every name: ItemName { a.state_of(name) == b.state_of(name) }
  prove every i in 0..ones.size {
    history_of(ones[i].key, ones[i].value, reader, a)
      == history_of(others[i].key, others[i].value, reader, b)
  } by {
    alike_items_have_same_history(ones[i].key, ones[i].value, others[i].value, reader, a, b)
  }
}

proof fn alike_items_have_same_history(
  number: Int,
  one: Item,
  other: Item,
  reader: Reader,
  a: Project,
  b: Project,
) {
  require history.are_alike(one, other, reader.config), a.repository == b.repository
  require every name: ItemName { a.state_of(name) == b.state_of(name) }
  claim history_of(number, one, reader, a) == history_of(number, other, reader, b)

  history.alike_items_have_same_events(reader, one, other)
  if one.timeline is some(timeline) {
    events = reader.events(one, timeline)
    prove every event in events { with_closing(event, a) == with_closing(event, b) }
    prove events.flat_map(event => with_closing(event, a))
      == events.flat_map(event => with_closing(event, b))
    prove with_closings(events, a) == with_closings(events, b)
  }
}
