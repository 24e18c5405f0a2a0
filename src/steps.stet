// An item's timeline as marks and labels need it. They go by its entries as well as its events,
// since a mark records entries, and most labels make no event.
import ./commit_dates { with_commits_dated }
import ./history { Reader }
import ./project { Entry, Item, Summary, Timeline, Trace, traces }
import ./roles
import ./turns { Event, Role }

// A dated entry, with the events that it makes.
pub data Step {
  trace: Trace,
  entry: Entry,
  role: Role,
  events: List<Event>,
  answering_vote: Event?,  // Its vote, if that answered a request for details.
}

// For marks and labels, a vote that answers is coming back too.
pub fn Step.comeback(self) -> Event? {
  @answering_vote else @events.first_where(event => event.is_comeback())
}

fn step_for(
  reader: Reader,
  dated: Entry,
  trace: Trace,
  summary: Summary,
  answers: [Event],
) -> Step {
  claim if reader.is_contributor_comment(dated) {
    has_comeback(result) == (not reader.is_vote(dated, summary) or has_vote_among(result, answers))
  }

  claim if has_vote_among(result, answers) { has_comeback(result) }

  events = reader.entry_events(dated, summary)
  answering_vote: Event? = events.first_where(event => event.act == :voted and answers.has(event))
  Step { trace, entry: dated, role: reader.role_of(dated.by), events, answering_vote }
}

fn dated_steps(
  reader: Reader,
  summary: Summary,
  entries: [Entry],
  read_at: Moment,
  answers: [Event],
) -> List<Step> {
  claim every step in result {
    if has_vote_among(step, answers) { has_comeback(step) }
  }

  claim every entry in entries {
    if reader.is_contributor_comment(entry) and not reader.is_vote(entry, summary) {
      any step in result { is_comeback_for(step, entry) }
    }
  }

  (dated, found) = (with_commits_dated(reader.roles, entries, summary, read_at), traces(entries))
  var steps = List.filled_by(entries.size, index => {
    step_for(reader, dated[index], found[index], summary, answers)
  })

  steps.sort_by(step => step.entry.at)
  steps
}

// The item's entries, dated and ordered as their events are. `answers` are the votes that answered.
pub fn steps_of(
  reader: Reader,
  summary: Summary,
  timeline: Timeline,
  answers: [Event],
) -> List<Step> {
  // **A vote that answers is coming back.**
  claim every step in result {
    if has_vote_among(step, answers) { has_comeback(step) }
  }

  // **No contributor's comment or review is lost,** unless it's a vote.
  claim every entry in timeline.entries {
    if reader.is_contributor_comment(entry) and not reader.is_vote(entry, summary) {
      any step in result { is_comeback_for(step, entry) }
    }
  }

  entries = reader.roles.without_robot_talk(timeline.entries)
  dated_steps(reader, summary, entries, timeline.read_at, answers)
}

pub spec fn has_comeback(step: Step) -> Bool {
  step.answering_vote is not none
    or any event in step.events { turns.comes_back(event) and event.act is not :opened(_) }
}

spec fn has_vote_among(step: Step, votes: [Event]) -> Bool {
  any event in step.events { event.act == :voted and votes.has(event) }
}

spec fn is_comeback_for(step: Step, entry: Entry) -> Bool {
  has_comeback(step)
    and step.entry.at == entry.at
    and step.trace.at == entry.at
    and step.trace.by == entry.by.login
}

pub proof fn alike_items_have_same_steps(reader: Reader, a: Item, b: Item, answers: [Event]) {
  require roles.are_alike(a, b, reader.config)
  claim if a.timeline is some(one) and b.timeline is some(other) {
    steps_of(reader, a.summary, one, answers) == steps_of(reader, b.summary, other, answers)
  }

  if a.timeline is some(one) and b.timeline is some(other) {
    roles.drops_just_robot_talk(reader.roles, one.entries, reader.config)
  }
}
