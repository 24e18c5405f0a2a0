// Decides where each item of a project stands, which takes in the state of its blockers.
part proofs/standings

import graph
import ./config { Config }
import ./evening { Minutes, Standing }
import ./history { Reader }
import ./names { ItemName, Repository }
import ./past_links { PastLinks }
import ./project { Item, Project }
import ./roles
import ./turns { Event, Holder }

type History { name: ItemName, title: Text, estimate: Minutes, opening: Event, events: List<Event> }

// Returns none if the item's timeline is out of date.
fn history_of(number: Int, item: Item, reader: Reader, project: Project) -> History? {
  claim (result is none) == (item.current_timeline() is none)
  claim if result is some(found) {
    found.name.number == number and is_history_of(found, item, reader)
  }

  claim if result is some(found) {
    links_only_open_items(found.events, project) and found.name.repository == project.repository
  }

  events = reader.events_to_replay(item, try item.current_timeline())
  summary = item.summary
  History {
    name: ItemName { repository: project.repository, number },
    title: summary.title,
    estimate: reader.config.minutes.for_item(number, summary.labels, summary.is_pull_request),
    opening: reader.opening(summary),
    events: with_closings(events, project),
  }
}

fn histories(project: Project, config: Config) -> List<History?> {
  claim result.filter_map(found => found).all_distinct(found => found.name.number)
  claim every found in result {
    if found is some(history) {
      project.items.get(history.name.number) is some(item)
        and is_history_of(history, item, Reader(project, config))
    }
  }

  reader = Reader(project, config)
  by_item = project.items.map((number, item) => history_of(number, item, reader, project))
  proof histories_are_distinct(by_item)
  by_item
}

// Every item that has ever been named as a blocker. One that no longer is still dates a wait.
pub fn named_blockers(project: Project, config: Config) -> List<ItemName> {
  reader = Reader(project, config)
  var names = Set<ItemName>()
  for _, item in project.items {
    for event in reader.events_to_replay(item, item.current_timeline() else continue) {
      if event.act is :linked(blocker) { names.add(blocker) }
    }
  }

  names.keys()
}

// A link is dropped unless its blocker is known to have been open at the time, so that a mistyped
// number can't hide an item for ever.
fn with_closing(event: Event, project: Project) -> List<Event> {
  :linked(blocker) = event.act else return [event]
  match project.state_of(blocker) {
    some(:open) => [event]
    some(:closed(at, url)) if at > event.at => [
      Event { at, role: :robot, act: :blocker_closed(blocker), url },
      event,
    ]
    some(:closed(_, _)) | some(:missing) | none => []
  }
}

fn with_closings(events: [Event], project: Project) -> List<Event> {
  claim turns.is_in_order(result) and turns.ends_as(result, events)
  claim links_only_open_items(result, project)
  claim every event in events {
    result.has(event)
      or (event.act is :linked(blocker) and project.state_of(blocker) is not some(:open))
  }

  var kept = events.flat_map(event => with_closing(event, project))
  spec unsorted = kept
  kept.sort_by(event => event.at)
  proof turns.same_talk_keeps_answers(events, kept)
  proof closings_keep_decisions(events, project)
  proof turns.sorting_keeps_decisions(unsorted, kept)
  proof closings_end_links(kept, project)
  kept
}

// The links that stand, as (blocked, blocker). Items that block each other share a rank, and any
// other blocker ranks below what it blocks.
type Links {
  pairs: Set<(ItemName, ItemName)>,
  ranks: Map<ItemName, Int>,
  lifted_circles: Map<(ItemName, ItemName), Moment>,
}

fn lifted_circles(histories: [History]) -> Map<(ItemName, ItemName), Moment> {
  var past = PastLinks()
  for found in histories { past.add(found.name, found.events) }
  past.lifted_circles()
}

fn Links.new(histories: [History]) -> Links {
  claim every found in histories { has_links_of(result.pairs, found) }

  var pairs = Set<(ItemName, ItemName)>(), names = Set<ItemName>()
  for done, found in histories {
    // No pair is ever taken out.
    invariant every earlier in 0..done { has_links_of(pairs, histories[earlier]) }

    prove every blocker: ItemName {
      if turns.is_linked_to(found.events, blocker) {
        turns.is_linked_to([found.opening] + found.events, blocker)
      }
    } by {
      turns.opening_links_nothing(found.opening, found.events, blocker)
    }

    for blocker in turns.replay(found.opening, found.events).blockers() {
      // Without this, the proof takes a long search.
      invariant every earlier in 0..done { has_links_of(pairs, histories[earlier]) }

      pairs.add((found.name, blocker))
      names.extend([found.name, blocker])
    }

    // The replay's blockers are all the links that stand.
    prove has_links_of(pairs, found)
  }

  var ranks = Map<ItemName, Int>()
  for rank, group in graph.strongly_connected_components(names.keys(), pairs.keys()) {
    for name in group { ranks[name] = rank }
  }

  Links { pairs, ranks, lifted_circles: lifted_circles(histories) }
}

// An item with no links could have any rank.
fn Links.rank(self, name: ItemName) -> Int { @ranks.get(name) else 0 }

fn Links.is_circular(self, blocked: ItemName, blocker: ItemName) -> Bool {
  @pairs.has((blocked, blocker)) and @rank(blocker) >= @rank(blocked)
}

fn Links.circular_blocker(self, blocked: ItemName, event: Event) -> ItemName? {
  if event.act is :linked(blocker) and @is_circular(blocked, blocker) { blocker } else { none }
}

// Whether `event` makes a link that's circular, or that was when a comment lifted it.
fn Links.ignores(self, blocked: ItemName, event: Event) -> Bool {
  :linked(blocker) = event.act else return false
  @is_circular(blocked, blocker)
    or (@lifted_circles.get((blocked, blocker)) is some(lifted_at) and event.at < lifted_at)
}

// Items that block each other would all wait for ever, so those links don't count.
fn History.standing(self, links: Links) -> Standing {
  claim stands_for(result, self)
  claim if @opening.act is :opened(_) and has_links_of(links.pairs, self) {
    every blocker in result.blockers { links.rank(blocker) < links.rank(@name) }
  }

  var circular_blockers = List<ItemName>()
  for event in @events {
    if links.circular_blocker(@name, event) is some(blocker) {
      circular_blockers.push_unique(blocker)
    }
  }

  events = @events.filter(event => not links.ignores(@name, event))
  conversation = turns.replay(@opening, events)
  proof turns.dropping_links_ends_alike(@events, event => not links.ignores(@name, event))
  proof turn_fits_history(self, events)
  prove every blocker in conversation.blockers() {
    if @opening.act is :opened(_) {
      turns.is_linked_to(@events, blocker) and not links.is_circular(@name, blocker)
    }
  } by {
    turns.opening_links_nothing(@opening, events, blocker)
    kept_link_was_linked(links, @name, @events, blocker)
  }

  Standing {
    number: @name.number,
    title: @title,
    url: @opening.url,
    turn: conversation.turn,
    answering_votes: conversation.answering_votes,
    blockers: copy conversation.blockers(),
    circular_blockers,
    estimate: @estimate,
  }
}

fn standings_of(by_item: [History?]) -> List<Standing> {
  claim every standing in result {
    any found in by_item { found is some(history) and stands_for(standing, history) }
  }

  claim every found in by_item {
    if found is some(history) {
      result.any(standing => standing.number == history.name.number)
    }
  }

  claim if by_item.filter_map(found => found).all_distinct(found => found.name.number) {
    result.all_distinct(standing => standing.number)
  }

  claim every home: Repository {
    if every found in by_item {
      if found is some(history) {
        history.name.repository == home and history.opening.act is :opened(_)
      }
    } {
      has_no_circle(result, home)
    }
  }

  all = by_item.filter_map(history => history)
  links = Links(all)
  sorted =
    all.map(history => history.standing(links)).sorted_by(item => (item.since(), item.number))

  // Each blocker that counts ranks below what it blocks, so the lowest of any group is free.
  prove every home: Repository {
    if is_ranked(sorted, links, home) { has_no_circle(sorted, home) }
  } by {
    ranks_rule_out_circles(sorted, links, home)
  }

  sorted
}

// The longest wait comes first, and the lowest number wins a tie.
pub fn standings(project: Project, config: Config) -> List<Standing> {
  // **Just the items whose timelines are up to date have a standing,** and each has one.
  claim every number, item in project.items {
    result.any(standing => standing.number == number) == (item.current_timeline() is not none)
  }

  claim result.all_distinct(standing => standing.number)

  // **An answer, a promise and a request each decide the turn,** as `fits_entries` says.
  claim every standing in result {
    project.items.get(standing.number) is some(item)
      and fits_entries(standing.turn.holder, item, Reader(project, config))
  }

  // **Only an open item blocks another, and never in a circle.**
  claim every standing in result {
    (standing.turn.holder != :another_item or not standing.blockers.is_empty())
      and every blocker in standing.blockers { project.state_of(blocker) is some(:open) }
  }

  claim has_no_circle(result, project.repository)

  standings_of(histories(project, config))
}
