// Turns what the tracker said about an item into the events that are replayed.
part proofs/history

import ./blocker_limit { names_few_blockers, without_excess_links }
import ./checks {
  adds_checks_to, follows_failures, has_every_check, in_order_with_checks,
  keeps_decisions_through_checks,
}
import ./commit_dates { with_commits_dated }
import ./config { Config }
import ./names { ItemName, Repository }
import ./project { Account, CheckResult, Entry, Item, Project, Summary, Timeline, Verdict }
import ./roles { Roles, are_alike, differ_only_in_robot_talk, is_robot, is_robot_talk }
import ./turns { Act, Event, Role, Source, Tone }
import ./wording

pub type Reader { home: Repository, pub readonly config: Config, pub readonly roles: Roles }
  claim @roles.has_robots_of(@config)

pub fn Reader.new(project: Project, config: Config) -> Reader {
  Reader { home: project.repository, config, roles: Roles(project, config) }
}

pub fn Reader.role_of(self, account: Account) -> Role {
  // **A robot is a robot,** even if it's a member of the project, and nobody else is one.
  claim (result == :robot) == is_robot(account, @config)

  @roles.role_of(account)
}

fn tone_of(role: Role, body: Str) -> Tone {
  match role {
    :maintainer => wording.maintainer_tone(body)
    :contributor => wording.contributor_tone(body)
    :robot => :tells
  }
}

// A passer-by's "we're blocked by #3" is about their own work, and mustn't hide the item.
fn Reader.links_in(self, body: Str, writer: Account, summary: Summary) -> List<Act> {
  claim every act in result { act is :linked(_) | :unlinked(_) }

  role = @role_of(writer)
  if role == :robot or (role == :contributor and writer.login != summary.author.login) { return [] }

  own = ItemName { repository: @home, number: summary.number }
  wording.links(body, own, summary.url).map(link => match link {
    :blocked_by(blocker) => Act.linked(blocker)
    :no_longer_blocked_by(blocker) => Act.unlinked(blocker)
  })
}

// An approval that asks for something is only a request, as a promise that does so is.
table review_acts(verdict: Verdict, tone: Tone) -> List<Act> {
  :approved          | :asks => [:commented(:asks)]
  :approved          | _     => [:approved]
  :changes_requested | :asks => [:requested_changes, :commented(:asks)]
  :changes_requested | _     => [:requested_changes]
}

fn Reader.acts_in(self, entry: Entry, summary: Summary) -> List<Act> {
  // **Only a vote is read as one,** and it does nothing else.
  claim if @is_vote(entry, summary) { result == [Act.voted] } else { not result.has(:voted) }

  role = @role_of(entry.by)
  if role == :contributor
      and entry.deed is :comment(body)
      and wording.is_vote(body)
      and not entry.may_be_in_review(summary) {
    return [:voted]
  }

  match entry.deed {
    // A maintainer's links come first. Their words end an answer's hold on the turn, so a blocker
    // that they're lifting would otherwise have it for an instant, and restart the wait.
    :review(verdict, body) if role == :maintainer =>
      @links_in(body, entry.by, summary) + review_acts(verdict, tone_of(role, body))
    :comment(body) if role == :maintainer =>
      @links_in(body, entry.by, summary) + [Act.commented(tone_of(role, body))]
    // Anybody else's verdict is only advice.
    :comment(body) | :review(_, body) =>
      [Act.commented(tone_of(role, body))] + @links_in(body, entry.by, summary)
    :labeled(label) if @config.asks_for_details(label) => [:labeled_needs_details(label)]
    :unlabeled(label) if @config.asks_for_details(label) => [:unlabeled_needs_details(label)]
    :labeled(_) | :unlabeled(_) => []
    :reopened => [:reopened]
    :review_requested => [:requested_review]
    :converted_to_draft => [:marked_draft]
    :ready_for_review => [:marked_ready]
    :force_pushed | :committed => [:pushed]
    :blocker_added(blocker) => [:linked(blocker)]
    :blocker_removed(blocker) => [:unlinked(blocker)]
    :dismissed_request(review_id) => [:dismissed_request(review_id)]
  }
}

fn was_opened_as_draft(summary: Summary, entries: [Entry]) -> Bool {
  first = entries.first_where(entry => entry.deed is :converted_to_draft | :ready_for_review)
  if first is some(entry) { entry.deed == :ready_for_review } else { summary.is_draft }
}

// Only the title can make the opening a question, since templates fill a body with their own.
pub fn Reader.opening(self, summary: Summary) -> Event {
  role = @role_of(summary.author)
  act = Act.opened(tone_of(role, summary.title))
  Event {
    at: summary.created_at,
    role,
    act,
    is_by_author: true,
    by: summary.author.login,
    url: summary.url,
  }
}

// What was true of the item from the start.
fn Reader.first_events(self, summary: Summary, entries: [Entry]) -> List<Event> {
  claim every event in result { is_first_event(event, summary) }

  opening = @opening(summary)
  var events = @links_in(summary.body, summary.author, summary)
    .map(act => Event { ..opening, act, source: :description })
  if was_opened_as_draft(summary, entries) { events.push(Event { ..opening, act: :marked_draft }) }
  events
}

// The events that one entry makes.
pub fn Reader.entry_events(self, entry: Entry, summary: Summary) -> List<Event> {
  claim @is_kept_in(entry, result, summary)
  claim every event in result { @comes_from(event, entry, summary) }

  role = @role_of(entry.by)
  source: Source = if entry.deed is :comment(_) | :review(_, _) {
    :post(entry.post)
  } else {
    :record
  }

  is_by_author = entry.by.login == summary.author.login
  url = if entry.url.is_empty() { summary.url } else { entry.url }
  @acts_in(entry, summary).map(act => Event {
    at: entry.at,
    role,
    act,
    source,
    is_by_author,
    by: entry.by.login,
    url,
    review_id: entry.review_id,
  })
}

// The first events, and then each entry's, in the order of the timeline.
fn Reader.timeline_events(self, dated: [Entry], entries: [Entry], summary: Summary) -> List<Event> {
  claim @are_events_of(result, dated, summary) and @has_decisions_of(result, dated, summary)

  first = @first_events(summary, entries)
  parts = dated.map(entry => @entry_events(entry, summary))
  proof decisions_become_events(self, dated, first, parts, summary)
  events = first + parts.flat_map(part => part)
  prove every index, entry in dated { @is_kept_in(entry, events, summary) } by {
    prove @is_kept_in(entry, parts[index], summary)
    prove every event in parts[index] { events.has(event) }
  }

  events
}

// Those of the timeline and those of the checks, in order of time.
fn Reader.timeline_and_check_events(
  self,
  summary: Summary,
  entries: [Entry],
  read_at: Moment,
  results: [CheckResult],
) -> List<Event> {
  claim turns.is_in_order(result) and has_every_check(result, results)
  claim if @ends_answered(summary, entries) { turns.ends_answered(result) }
  claim if @ends_taken_on(summary, entries, results) { turns.ends_taken_on(result) }
  claim if @ends_sent_back(summary, entries) { turns.ends_sent_back(result) }

  dated = with_commits_dated(@roles, entries, summary, read_at)
  from_timeline = @timeline_events(dated, entries, summary)
  events = in_order_with_checks(from_timeline, results, summary)

  spec stages = Stages { entries, dated, from_timeline, events }

  // Neither dating nor checks put anyone's words between a request and its answer.
  proof answer_is_kept(self, stages, results, summary)

  // A commit undoes no promise, and an earlier failure stays before it.
  proof promise_is_kept(self, stages, results, summary)

  // No commit is dated after a request that was the last word.
  proof request_is_kept(self, stages, results, summary)
  events
}

// All that followed the opening, in order of time, but for links past a contributor's limit.
pub fn Reader.events_to_replay(self, item: Item, timeline: Timeline) -> List<Event> {
  // **No check is lost,** or dated before it finished.
  claim has_every_check(result, item.check_results())

  // **Dating and sorting lose no answer, promise or request.**
  spec talk = timeline.entries.filter(entry => not is_robot_talk(entry, @config))
  claim if @ends_answered(item.summary, talk) { turns.ends_answered(result) }
  claim if @ends_taken_on(item.summary, talk, item.check_results()) { turns.ends_taken_on(result) }
  claim if @ends_sent_back(item.summary, talk) { turns.ends_sent_back(result) }

  // **Contributors' words name no more than 20 blockers.**
  claim names_few_blockers(result)

  proof roles.drops_just_robot_talk(@roles, timeline.entries, @config)
  entries = @roles.without_robot_talk(timeline.entries)
  without_excess_links(
    @timeline_and_check_events(item.summary, entries, timeline.read_at, item.check_results())
  )
}
