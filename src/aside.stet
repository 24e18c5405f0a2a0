// Sets aside some of the items that would be waiting on the maintainer. It never changes whose turn
// it is.
import time
import ./config { Config }
import ./evening { Standing }
import ./history { Reader }
import ./labels { LabelHolds }
import ./legacy
import ./marks { Comeback, Ending, Mark, Marks, has_seen_every_comeback, keeps_others }
import ./project { Account, Item, Project, Timeline, traces }
import ./roles
import ./steps { Step, steps_of }
import ./turns { Event }

fn position_of(event: Event, steps: [Step]) -> Int? {
  steps.find_last_where(step => step.events.has(event))
}

// The wait begins with the last of these. Within a second, they go by the order of `steps`.
fn last_of(handover: Event, restarts: [Event], steps: [Step]) -> Event {
  ([handover] + restarts).max_by(event => (event.at, position_of(event, steps) else -1))
    else panic("the handover is among them")
}

// Where both a mark and a label held the item, the mark decides.
fn restarts(
  by_label: LabelHolds,
  comebacks: [Comeback],
  steps: [Step],
  reader: Reader,
) -> List<Event> {
  after_label = by_label.endings
    .filter(index => not comebacks.any(comeback => comeback.trace == steps[index].trace))
    .last_items(1)
    .filter_map(index => steps[index].comeback())

  // The config may since have told of a robot.
  after_marks = comebacks
    .filter(comeback => comeback.restarts_wait)
    .map(comeback => comeback.event)
    .filter(event => reader.role_of(Account { login: event.by }) == :contributor)
  after_label + after_marks
}

// Also returns what has ended the item's mark, if anything has.
fn with_hold(
  take standing: Standing,
  item: Item,
  reader: Reader,
  marks: Marks,
  now: Moment,
) -> (Standing, Ending?) {
  claim differs_only_in_hold(result.0, old standing)
  claim if (old standing).hold is none { hides_nothing(result.0, item, reader, marks) }

  summary = item.summary
  steps = steps_of(reader, summary, timeline_of(item), standing.answering_votes)
  mark: read Mark? = marks.by_item.get(standing.number)
  ending = mark?.ending(standing.turn, steps, item.check_results(), now)
  if standing.turn.holder != :maintainer { return (standing, ending) }

  by_label = labels.replay(reader.role_of(summary.author), summary.labels, steps, reader.config)
  if mark is some(holding) and ending is none {
    standing.hold = :mark(holding.until)
  } else if by_label.holds_now {
    standing.hold = :label
  }

  var comebacks: List<Comeback> = marks.comebacks.get(standing.number) else []
  if ending is some(:came_back(comeback)) { comebacks.push(comeback) }
  standing.turn.handover =
    last_of(standing.turn.handover, restarts(by_label, comebacks, steps, reader), steps)
  (standing, ending)
}

// What a project has for an item with a standing.
fn item_of(standing: Standing, project: Project) -> read Item {
  project.items.get(standing.number) else panic("only listed items have standings")
}

fn timeline_of(item: Item) -> read Timeline {
  item.current_timeline() else panic("an item with a standing has been read")
}

// Whether this list knows enough to end a mark for good. It may be older than the mark, and while
// some timeline is unread, a link in a circle may pass for a blocker.
fn is_final(ending: Ending, mark: Mark, project: Project) -> Bool {
  listed_at = project.listed_at else return false
  listed_at >= mark.listed_at and match ending {
    :came_back(_) | :handed_over => true
    :shifted => project.unread().is_empty()
    :expired => mark.is_over_at(listed_at)
  }
}

// Also takes out the marks that have ended. `standings` are those of `project`, and are sorted
// again, since some waits change.
pub fn apply(
  standings: [Standing],
  project: Project,
  config: Config,
  edit marks: Marks,
  now: Moment,
) -> List<Standing> {
  // **No item comes or goes, and no turn changes.**
  claim result.size == standings.size
  claim every was in standings {
    any now_held in result { differs_only_in_hold(now_held, was) }
  }

  // **No mark or label hides a contributor's coming back.**
  claim if standings.all(item => item.hold is none) {
    every held in result {
      is_fairly_held(held, project, Reader(project, config), old marks)
    }
  }

  // **It makes no mark, and touches only those of these items.**
  claim every number, mark in marks.by_item {
    identical((old marks).by_item.get(number), some(mark))
  }

  claim keeps_others(old marks, marks, standings.map(item => item.number))

  reader = Reader(project, config)
  var found = List<Standing>()
  for standing in standings {
    invariant if standings.all(item => item.hold is none) {
      every held in found { is_fairly_held(held, project, reader, old marks) }
    }

    number = standing.number
    if config.aside_labels.is_empty()
        and not marks.by_item.has(number)
        and not marks.comebacks.has(number) {
      found.push(standing)
      continue
    }

    (held, ending) = with_hold(standing, item_of(standing, project), reader, marks, now)
    found.push(held)
    if ending is some(why)
        and marks.by_item.get(number) is some(mark)
        and is_final(why, mark, project) {
      marks.end(number, why)
    }
  }

  found.sorted_by(standing => (standing.since(), standing.number))
}

// `standings` are of `project`, from before anything is set aside.
pub fn add_marks(
  standings: [Standing],
  until: time.Date?,
  project: Project,
  config: Config,
  edit marks: Marks,
  now: Moment,
) {
  // **Each of these items gets its mark, and no other mark changes.**
  claim every standing in standings {
    marks.by_item.get(standing.number) is some(mark) and mark.until == until
  }

  claim keeps_others(old marks, marks, standings.map(item => item.number))

  // A list that was stopped may have read the end of an old mark, which still dates the wait.
  _ = apply(standings, project, config, edit marks, now)
  for standing in standings {
    item = item_of(standing, project)
    marks.by_item[standing.number] = Mark {
      until,
      listed_at: project.listed_at else panic("a project with items has been listed"),
      handed_over_at: standing.since(),
      seen: Set.of(traces(timeline_of(item).entries)),
      is_legacy: legacy.needs_rereading(item),
    }
  }
}

// Only the maintainer's items may get a hold, or a wait that begins later.
spec fn differs_only_in_hold(now: Standing, was: Standing) -> Bool {
  now == was
    or (was.turn.holder == :maintainer
      and now.turn.holder == :maintainer
      and now.since() >= was.since()
      and Standing { ..now, turn: was.turn, hold: was.hold } == was)
}

spec fn hides_nothing(held: Standing, item: Item, reader: Reader, marks: Marks) -> Bool {
  timeline = item.current_timeline() else return false
  steps = steps_of(reader, item.summary, timeline, held.answering_votes)
  match held.hold {
    none => true
    some(:mark(_)) =>
      marks.by_item.get(held.number) is some(mark) and has_seen_every_comeback(mark, steps)
    some(:label) => labels.has_acted_last(reader.role_of(item.summary.author), steps, reader.config)
  }
}

spec fn is_fairly_held(held: Standing, project: Project, reader: Reader, marks: Marks) -> Bool {
  held.hold is none
    or (project.items.get(held.number) is some(item) and hides_nothing(held, item, reader, marks))
}

// **Robots' comments and reviews neither set an item aside nor bring it back,** and move no wait.
pub proof fn robot_talk_changes_no_hold(
  standing: Standing,
  a: Item,
  b: Item,
  reader: Reader,
  marks: Marks,
  now: Moment,
) {
  require roles.are_alike(a, b, reader.config), a.current_timeline() is not none
  claim if with_hold(standing, a, reader, marks, now) returns one
      and with_hold(standing, b, reader, marks, now) returns other {
    one == other
  }

  steps.alike_items_have_same_steps(reader, a, b, standing.answering_votes)
}
