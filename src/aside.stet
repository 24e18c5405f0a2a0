// Sets aside some of the items that would be waiting on the maintainer. It never changes whose turn
// it is.
import time
import ./config { Config }
import ./evening { Standing }
import ./history { Reader, Step }
import ./labels
import ./marks { Ending, Mark, Marks }
import ./project { Item, Project, Summary, Timeline, traces }
import ./turns { Event }

fn position_of(event: Event, steps: [Step]) -> Int? {
  steps.find_last_where(step => step.events.has(event))
}

// The wait begins with the last of these. Within a second, they go by the order of `steps`.
fn last_of(handover: Event, restarts: [Event], steps: [Step]) -> Event {
  ([handover] + restarts).max_by(event => (event.at, position_of(event, steps) else -1))
    else panic("the handover is among them")
}

fn with_hold(
  take standing: Standing,
  mark: read Mark?,
  summary: Summary,
  steps: [Step],
  reader: Reader,
) -> Standing {
  if standing.turn.holder != :maintainer { return standing }

  by_label = labels.replay(reader.role_of(summary.author), summary.labels, steps, reader.config)
  restarts = by_label.endings.last_items(1).filter_map(index => steps[index].comeback())
  standing.turn.handover = last_of(standing.turn.handover, restarts, steps)
  standing.hold = if mark is some(holding) {
    :mark(holding.until)
  } else if by_label.holds_now {
    :label
  } else {
    none
  }

  standing
}

// What a project has for an item with a standing.
fn item_of(standing: Standing, project: Project) -> read Item {
  project.items.get(standing.number) else panic("only listed items have standings")
}

fn timeline_of(item: Item) -> read Timeline {
  item.current_timeline() else panic("an item with a standing has been read")
}

// Whether this list knows enough to end a mark for good. It may be older than the mark, and while
// some timeline is unread, a link in a circle may pass for a blocker.
fn is_final(ending: Ending, mark: Mark, project: Project) -> Bool {
  listed_at = project.listed_at else return false
  listed_at >= mark.listed_at and match ending {
    :came_back | :handed_over => true
    :shifted => project.unread().is_empty()
    :expired => mark.is_over_at(listed_at)
  }
}

// Also takes out the marks that have ended. `standings` are those of `project`, and are sorted
// again, since some waits change.
pub fn apply(
  standings: [Standing],
  project: Project,
  config: Config,
  edit marks: Marks,
  now: Moment,
) -> List<Standing> {
  reader = Reader(project, config)
  var found = List<Standing>()
  for standing in standings {
    number = standing.number
    if config.aside_labels.is_empty() and not marks.by_item.has(number) {
      found.push(standing)
      continue
    }

    item = item_of(standing, project)
    steps = reader.steps(item.summary, timeline_of(item))
    mark: read Mark? = marks.by_item.get(number)
    ending = mark?.ending(standing.turn, steps, item.check_results(), now)
    found.push(
      with_hold(standing, if ending is none { mark } else { none }, item.summary, steps, reader)
    )
    if mark is some(ended) and ending is some(why) and is_final(why, ended, project) {
      _ = marks.by_item.swap_remove(number)
    }
  }

  found.sorted_by(standing => (standing.since(), standing.number))
}

// `standing` is one of `project`'s, before anything is set aside.
pub fn add_mark(standing: Standing, until: time.Date?, project: Project, edit marks: Marks) {
  require standing.turn.holder == :maintainer

  marks.by_item[standing.number] = Mark {
    until,
    listed_at: project.listed_at else panic("a project with items has been listed"),
    handed_over_at: standing.since(),
    seen: Set.of(traces(timeline_of(item_of(standing, project)).entries)),
  }
}
