// Sets aside some of the items that would be waiting on the maintainer. It never changes whose turn
// it is.
import ./config { Config }
import ./evening { Standing }
import ./history { Reader, Step }
import ./labels
import ./project { Item, Project }
import ./turns { Event }

fn position_of(event: Event, steps: [Step]) -> Int? {
  steps.find_last_where(step => step.events.has(event))
}

// The wait begins with the last of these. Within a second, they go by the order of `steps`.
fn last_of(handover: Event, restarts: [Event], steps: [Step]) -> Event {
  ([handover] + restarts).max_by(event => (event.at, position_of(event, steps) else -1))
    else panic("the handover is among them")
}

fn with_hold(take standing: Standing, item: Item, reader: Reader) -> Standing {
  if standing.turn.holder != :maintainer or reader.config.aside_labels.is_empty() {
    return standing
  }

  summary = item.summary
  timeline = item.current_timeline() else panic("an item with a standing has been read")
  steps = reader.steps(summary, timeline)
  by_label = labels.replay(reader.role_of(summary.author), summary.labels, steps, reader.config)
  restarts = by_label.endings.last_items(1).filter_map(index => steps[index].comeback())
  standing.turn.handover = last_of(standing.turn.handover, restarts, steps)
  standing.hold = if by_label.holds_now { :label } else { none }
  standing
}

// `standings` are those of `project`. Some waits change, so they're sorted again.
pub fn apply(standings: [Standing], project: Project, config: Config) -> List<Standing> {
  reader = Reader(project, config)
  standings
    .map(standing => {
      item = project.items.get(standing.number) else panic("only listed items have standings")
      with_hold(standing, item, reader)
    })
    .sorted_by(standing => (standing.since(), standing.number))
}
