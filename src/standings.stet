// Decides where each item of a project stands, which takes in the state of its blockers.
import graph
import ./config { Config }
import ./evening { Standing }
import ./history { Reader }
import ./names { ItemName }
import ./project { Project, Summary }
import ./turns { Event }

type History { summary: Summary, name: ItemName, opening: Event, events: List<Event> }

// Leaves out the items whose timelines are out of date.
fn histories(project: Project, config: Config) -> List<History> {
  reader = Reader(project, config)
  project.items.filter_map((number, item) => {
    events = reader.events(item, try item.current_timeline())
    name = ItemName { repository: project.repository, number }
    some(History { summary: item.summary, name, opening: reader.opening(item.summary), events })
  })
}

// Every item that has ever been named as a blocker. One that no longer is still dates a wait.
pub fn named_blockers(project: Project, config: Config) -> List<ItemName> {
  var names = Set<ItemName>()
  for history in histories(project, config) {
    for event in history.events {
      if event.act is :linked(blocker) { names.add(blocker) }
    }
  }

  names.keys()
}

// Adds the closing of each blocker. A link is dropped unless its blocker is known to have been open
// at the time, so that a mistyped number can't hide an item for ever.
fn with_closings(events: [Event], project: Project) -> List<Event> {
  var kept = List<Event>()
  for event in events {
    if event.act is :linked(blocker) {
      match project.state_of(blocker) {
        some(:open) => {}
        some(:closed(at, url)) if at > event.at =>
          kept.push(Event { at, role: :robot, act: :blocker_closed(blocker), url })
        some(:closed(_, _)) | some(:missing) | none => continue
      }
    }

    kept.push(event)
  }

  kept.sorted_by(event => event.at)
}

// Returns the links, as (blocked, blocker), that lead back to where they started.
fn circular_links(histories: [History]) -> Set<(ItemName, ItemName)> {
  var links = List<(ItemName, ItemName)>(), names = Set<ItemName>()
  for history in histories {
    for blocker in turns.replay(history.opening, history.events).blockers() {
      links.push((history.name, blocker))
      names.extend([history.name, blocker])
    }
  }

  var groups = Map<ItemName, Int>()
  for index, group in graph.strongly_connected_components(names.keys(), links) {
    for name in group { groups[name] = index }
  }

  Set.of(links.filter(((blocked, blocker)) => groups.get(blocked) == groups.get(blocker)))
}

// The longest wait comes first, and the lowest number wins a tie.
pub fn standings(project: Project, config: Config) -> List<Standing> {
  var all = histories(project, config)
  for edit history in all { history.events = with_closings(history.events, project) }

  // Items that block each other would all wait for ever, so those links don't count.
  circular = circular_links(all)
  var found = List<Standing>()
  for history in all {
    var events = List<Event>(), circular_blockers = List<ItemName>()
    for event in history.events {
      if event.act is :linked(blocker) and circular.has((history.name, blocker)) {
        circular_blockers.push_unique(blocker)
      } else {
        events.push(event)
      }
    }

    conversation = turns.replay(history.opening, events)
    summary = history.summary
    found.push(Standing {
      number: summary.number,
      title: summary.title,
      turn: conversation.turn,
      blockers: copy conversation.blockers(),
      circular_blockers,
      estimate: config.minutes.for_item(summary.number, summary.labels, summary.is_pull_request),
    })
  }

  found.sorted_by(item => (item.since(), item.number))
}
