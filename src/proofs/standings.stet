// The rules about turns, all the way from a project's entries to its standings.
part of standings

// **Robots' comments and reviews change nothing,** on their own item or on any other.
pub proof fn robot_talk_changes_no_standing(a: Project, b: Project, config: Config) {
  require history.differ_only_in_robot_talk(a, b, config)
  claim standings(a, config) == standings(b, config)

  history.alike_projects_have_same_reader(a, b, config)
  reader = Reader(a, config)
  (ones, others) = (a.items.entry_list(), b.items.entry_list())
  prove every name: ItemName { a.state_of(name) == b.state_of(name) }
  prove every i in 0..ones.size {
    history_of(ones[i].key, ones[i].value, reader, a)
      == history_of(others[i].key, others[i].value, reader, b)
  } by {
    alike_items_have_same_history(ones[i].key, ones[i].value, others[i].value, reader, a, b)
  }
}

proof fn alike_items_have_same_history(
  number: Int,
  one: Item,
  other: Item,
  reader: Reader,
  a: Project,
  b: Project,
) {
  require history.are_alike(one, other, reader.config), a.repository == b.repository
  require every name: ItemName { a.state_of(name) == b.state_of(name) }
  claim history_of(number, one, reader, a) == history_of(number, other, reader, b)

  history.alike_items_have_same_events(reader, one, other)
  if one.timeline is some(timeline) {
    events = reader.events(one, timeline)
    prove every event in events { with_closing(event, a) == with_closing(event, b) }
    prove events.flat_map(event => with_closing(event, a))
      == events.flat_map(event => with_closing(event, b))
    prove with_closings(events, a) == with_closings(events, b)
  }
}
