// Decides where each item of a project stands, which takes in the state of its blockers.
part proofs/standings

import graph
import ./config { Config }
import ./evening { Minutes, Standing }
import ./history { Reader }
import ./names { ItemName }
import ./project { Item, Project }
import ./turns { Event }

type History { name: ItemName, title: Text, estimate: Minutes, opening: Event, events: List<Event> }

// Returns none if the item's timeline is out of date.
fn history_of(number: Int, item: Item, reader: Reader, project: Project) -> History? {
  events = reader.events(item, try item.current_timeline())
  summary = item.summary
  History {
    name: ItemName { repository: project.repository, number },
    title: summary.title,
    estimate: reader.config.minutes.for_item(number, summary.labels, summary.is_pull_request),
    opening: reader.opening(summary),
    events: with_closings(events, project),
  }
}

fn histories(project: Project, config: Config) -> List<History?> {
  reader = Reader(project, config)
  project.items.map((number, item) => history_of(number, item, reader, project))
}

// Every item that has ever been named as a blocker. One that no longer is still dates a wait.
pub fn named_blockers(project: Project, config: Config) -> List<ItemName> {
  reader = Reader(project, config)
  var names = Set<ItemName>()
  for _, item in project.items {
    for event in reader.events(item, item.current_timeline() else continue) {
      if event.act is :linked(blocker) { names.add(blocker) }
    }
  }

  names.keys()
}

// A link is dropped unless its blocker is known to have been open at the time, so that a mistyped
// number can't hide an item for ever.
fn with_closing(event: Event, project: Project) -> List<Event> {
  :linked(blocker) = event.act else return [event]
  match project.state_of(blocker) {
    some(:open) => [event]
    some(:closed(at, url)) if at > event.at => [
      Event { at, role: :robot, act: :blocker_closed(blocker), url },
      event,
    ]
    some(:closed(_, _)) | some(:missing) | none => []
  }
}

fn with_closings(events: [Event], project: Project) -> List<Event> {
  events.flat_map(event => with_closing(event, project)).sorted_by(event => event.at)
}

// Returns the links, as (blocked, blocker), that lead back to where they started.
fn circular_links(histories: [History]) -> Set<(ItemName, ItemName)> {
  var links = List<(ItemName, ItemName)>(), names = Set<ItemName>()
  for history in histories {
    for blocker in turns.replay(history.opening, history.events).blockers() {
      links.push((history.name, blocker))
      names.extend([history.name, blocker])
    }
  }

  var groups = Map<ItemName, Int>()
  for index, group in graph.strongly_connected_components(names.keys(), links) {
    for name in group { groups[name] = index }
  }

  Set.of(links.filter(((blocked, blocker)) => groups.get(blocked) == groups.get(blocker)))
}

// Items that block each other would all wait for ever, so those links don't count.
fn History.standing(self, circular: Set<(ItemName, ItemName)>) -> Standing {
  var events = List<Event>(), circular_blockers = List<ItemName>()
  for event in @events {
    if event.act is :linked(blocker) and circular.has((@name, blocker)) {
      circular_blockers.push_unique(blocker)
    } else {
      events.push(event)
    }
  }

  conversation = turns.replay(@opening, events)
  Standing {
    number: @name.number,
    title: @title,
    turn: conversation.turn,
    blockers: copy conversation.blockers(),
    circular_blockers,
    estimate: @estimate,
  }
}

fn standings_of(by_item: [History?]) -> List<Standing> {
  all = by_item.filter_map(history => history)
  circular = circular_links(all)
  all.map(history => history.standing(circular)).sorted_by(item => (item.since(), item.number))
}

// The longest wait comes first, and the lowest number wins a tie.
pub fn standings(project: Project, config: Config) -> List<Standing> {
  standings_of(histories(project, config))
}
