// Sets aside some of the items that would be waiting on the maintainer. It never changes whose turn
// it is.
import ./config { Config }
import ./evening { Standing }
import ./history { Reader, Step }
import ./project { Item, Project }
import ./turns { Role }

fn is_maintainers_act(step: Step, config: Config) -> Bool {
  step.role == :maintainer and match step.deed {
    :comment(_) | :review(_, _) => true
    :labeled(label) => config.sets_aside(label)
    else => false
  }
}

// Whether a maintainer has acted since a contributor last opened the item or came back.
fn has_acted(opened_by: Role, steps: [Step], config: Config) -> Bool {
  last = steps.last_where(step => step.comeback() is not none or is_maintainers_act(step, config))
  if last is some(step) { step.comeback() is none } else { opened_by == :maintainer }
}

fn with_hold(standing: Standing, item: Item, reader: Reader) -> Standing {
  (summary, config) = (item.summary, reader.config)
  has_label = summary.labels.any(label => config.sets_aside(label))
  if standing.turn.holder != :maintainer or not has_label { return standing }

  timeline = item.current_timeline() else panic("an item with a standing has been read")
  steps = reader.steps(summary, timeline)
  is_held = has_acted(reader.role_of(summary.author), steps, config)
  Standing { ..standing, hold: if is_held { :label } else { none } }
}

// `standings` are those of `project`.
pub fn apply(standings: [Standing], project: Project, config: Config) -> List<Standing> {
  reader = Reader(project, config)
  standings.map(standing => {
    item = project.items.get(standing.number) else panic("only listed items have standings")
    with_hold(standing, item, reader)
  })
}
