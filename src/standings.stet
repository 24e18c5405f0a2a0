// Decides where each item of a project stands, which takes in the state of its blockers.
part proofs/standings

import graph
import ./config { Config }
import ./evening { Minutes, Standing }
import ./history { Reader }
import ./names { ItemName }
import ./project { Item, Project }
import ./turns { Event, Holder }

type History { name: ItemName, title: Text, estimate: Minutes, opening: Event, events: List<Event> }

// Returns none if the item's timeline is out of date.
fn history_of(number: Int, item: Item, reader: Reader, project: Project) -> History? {
  claim (result is none) == (item.current_timeline() is none)
  claim if result is some(found) {
    found.name.number == number and is_history_of(found, item, reader)
  }

  events = reader.events(item, try item.current_timeline())
  summary = item.summary
  History {
    name: ItemName { repository: project.repository, number },
    title: summary.title,
    estimate: reader.config.minutes.for_item(number, summary.labels, summary.is_pull_request),
    opening: reader.opening(summary),
    events: with_closings(events, project),
  }
}

fn histories(project: Project, config: Config) -> List<History?> {
  reader = Reader(project, config)
  project.items.map((number, item) => history_of(number, item, reader, project))
}

// Every item that has ever been named as a blocker. One that no longer is still dates a wait.
pub fn named_blockers(project: Project, config: Config) -> List<ItemName> {
  reader = Reader(project, config)
  var names = Set<ItemName>()
  for _, item in project.items {
    for event in reader.events(item, item.current_timeline() else continue) {
      if event.act is :linked(blocker) { names.add(blocker) }
    }
  }

  names.keys()
}

// A link is dropped unless its blocker is known to have been open at the time, so that a mistyped
// number can't hide an item for ever.
fn with_closing(event: Event, project: Project) -> List<Event> {
  :linked(blocker) = event.act else return [event]
  match project.state_of(blocker) {
    some(:open) => [event]
    some(:closed(at, url)) if at > event.at => [
      Event { at, role: :robot, act: :blocker_closed(blocker), url },
      event,
    ]
    some(:closed(_, _)) | some(:missing) | none => []
  }
}

fn with_closings(events: [Event], project: Project) -> List<Event> {
  claim turns.is_in_order(result) and turns.ends_as(result, events)

  kept = events.flat_map(event => with_closing(event, project)).sorted_by(event => event.at)
  proof turns.same_talk_ends_alike(events, kept)
  kept
}

// Returns the links, as (blocked, blocker), that lead back to where they started.
fn circular_links(histories: [History]) -> Set<(ItemName, ItemName)> {
  var links = List<(ItemName, ItemName)>(), names = Set<ItemName>()
  for history in histories {
    for blocker in turns.replay(history.opening, history.events).blockers() {
      links.push((history.name, blocker))
      names.extend([history.name, blocker])
    }
  }

  var groups = Map<ItemName, Int>()
  for index, group in graph.strongly_connected_components(names.keys(), links) {
    for name in group { groups[name] = index }
  }

  Set.of(links.filter(((blocked, blocker)) => groups.get(blocked) == groups.get(blocker)))
}

fn History.circular_blocker(self, event: Event, circular: Set<(ItemName, ItemName)>) -> ItemName? {
  if event.act is :linked(blocker) and circular.has((@name, blocker)) { blocker } else { none }
}

// Items that block each other would all wait for ever, so those links don't count.
fn History.standing(self, circular: Set<(ItemName, ItemName)>) -> Standing {
  claim stands_for(result, self)

  var circular_blockers = List<ItemName>()
  for event in @events {
    if @circular_blocker(event, circular) is some(blocker) {
      circular_blockers.push_unique(blocker)
    }
  }

  events = @events.filter(event => @circular_blocker(event, circular) is none)
  conversation = turns.replay(@opening, events)
  proof turn_fits_history(self, events)
  Standing {
    number: @name.number,
    title: @title,
    turn: conversation.turn,
    blockers: copy conversation.blockers(),
    circular_blockers,
    estimate: @estimate,
  }
}

fn standings_of(by_item: [History?]) -> List<Standing> {
  claim every standing in result {
    any found in by_item { found is some(history) and stands_for(standing, history) }
  }

  claim every found in by_item {
    if found is some(history) {
      result.any(standing => standing.number == history.name.number)
    }
  }

  all = by_item.filter_map(history => history)
  circular = circular_links(all)
  all.map(history => history.standing(circular)).sorted_by(item => (item.since(), item.number))
}

// The longest wait comes first, and the lowest number wins a tie.
pub fn standings(project: Project, config: Config) -> List<Standing> {
  // **Just the items whose timelines are up to date have a standing.**
  claim every number, item in project.items {
    result.any(standing => standing.number == number) == (item.current_timeline() is not none)
  }

  // **An answer, a promise and a request each decide the turn,** as `fits_entries` says.
  claim every standing in result {
    project.items.get(standing.number) is some(item)
      and fits_entries(standing.turn.holder, item, Reader(project, config))
  }

  standings_of(histories(project, config))
}
