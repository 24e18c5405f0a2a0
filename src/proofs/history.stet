// The terms that claims about entries use, and the lemmas behind them.
part of history

// ## Robots

pub proof fn alike_items_have_same_events(reader: Reader, a: Item, b: Item) {
  require are_alike(a, b, reader.config)
  claim if a.timeline is some(one) and b.timeline is some(other) {
    reader.events_to_replay(a, one) == reader.events_to_replay(b, other)
  }

  if a.timeline is some(one) and b.timeline is some(other) {
    roles.drops_just_robot_talk(reader.roles, one.entries, reader.config)
  }
}

pub proof fn alike_projects_have_same_reader(a: Project, b: Project, config: Config) {
  require differ_only_in_robot_talk(a, b, config)
  claim identical(Reader(a, config), Reader(b, config))

  roles.alike_projects_have_same_roles(a, b, config)
}

// ## Votes

pub spec fn Reader.is_vote(self, entry: Entry, summary: Summary) -> Bool {
  @role_of(entry.by) == :contributor
    and entry.deed is :comment(body)
    and wording.is_vote(body)
    and not entry.may_be_in_review(summary)
}

// ## Answers, promises and requests

spec fn Reader.is_request(self, entry: Entry) -> Bool {
  opaque
  @role_of(entry.by) == :maintainer and match entry.deed {
    :comment(body) | :review(_, body) => wording.maintainer_tone(body) == :asks
    :labeled(label) => @config.asks_for_details(label)
    else => false
  }
}

spec fn Reader.asks_for_something(self, entry: Entry) -> Bool {
  @is_request(entry)
    or (@role_of(entry.by) == :maintainer and entry.deed is :review(:changes_requested, _))
}

spec fn Reader.takes_on(self, entry: Entry) -> Bool {
  opaque
  @role_of(entry.by) == :maintainer and match entry.deed {
    :comment(body) => wording.maintainer_tone(body) == :promises
    :review(:approved, body) => wording.maintainer_tone(body) != :asks
    else => false
  }
}

pub spec fn Reader.is_contributor_comment(self, entry: Entry) -> Bool {
  @role_of(entry.by) == :contributor and entry.deed is :comment(_) | :review(_, _)
}

// Whether `other` would leave `answer` nothing to answer, if it came first.
spec fn Reader.answers_for(self, summary: Summary, other: Entry, answer: Entry) -> Bool {
  @is_contributor_comment(other)
    and (other.by.login == summary.author.login or answer.by.login != summary.author.login)
}

// Whether `answer` is the first comment since `request` by a contributor, or by the author, and no
// maintainer has done anything since. On a maintainer's own item, any commit might be such a thing.
spec fn Reader.is_answered_by(
  self,
  summary: Summary,
  entries: [Entry],
  request: Entry,
  answer: Entry,
) -> Bool {
  @is_request(request)
    and @is_contributor_comment(answer)
    and request.at < answer.at
    and summary.created_at < answer.at
    and every other in entries {
      if other.deed == :committed {
        @role_of(summary.author) != :maintainer
      } else {
        not (@answers_for(summary, other, answer) and request.at <= other.at < answer.at)
          and not (@role_of(other.by) == :maintainer and other.at >= answer.at)
      }
    }
}

spec fn Reader.decides(self, entry: Entry, decision: turns.Decision) -> Bool {
  match decision {
    :taken_on => @takes_on(entry)
    :sent_back => @asks_for_something(entry)
  }
}

// A maintainer's comment that doesn't take the item on.
spec fn Reader.is_remark(self, entry: Entry) -> Bool {
  @role_of(entry.by) == :maintainer and entry.deed is :comment(_) and not @takes_on(entry)
}

spec fn Reader.may_undo(self, entry: Entry, decision: turns.Decision) -> Bool {
  role = @role_of(entry.by)
  match decision {
    :taken_on => entry.deed == :converted_to_draft
      or (role == :maintainer and entry.deed != :committed and not @takes_on(entry))
    :sent_back => role != :robot and not @asks_for_something(entry) and not @is_remark(entry)
  }
}

// Entries in one second, such as a review's comments and its verdict, go by their order.
spec fn is_earlier(entries: [Entry], index: Int, last: Int) -> Bool {
  0 <= index < entries.size
    and 0 <= last < entries.size
    and (entries[index].at < entries[last].at
      or (entries[index].at == entries[last].at and index < last))
}

spec fn Reader.is_decided_by(
  self,
  summary: Summary,
  entries: [Entry],
  decision: turns.Decision,
  last: Int,
) -> Bool {
  0 <= last < entries.size
    and @decides(entries[last], decision)
    and summary.created_at < entries[last].at
    and every index, other in entries {
      not @may_undo(other, decision) or is_earlier(entries, index, last)
    }
}

// Whether nothing that a person did came after the entry at `last`, but for a maintainer's requests
// and remarks in that second. A commit goes by its place in the list, and may have any date.
spec fn Reader.is_last_word(self, summary: Summary, entries: [Entry], last: Int) -> Bool {
  0 <= last < entries.size
    and entries[last].is_in_order
    and entries[last].deed is not :committed | :dismissed_request(_)
    and @role_of(entries[last].by) != :robot
    and summary.created_at < entries[last].at
    and every index, other in entries {
      if other.deed == :committed {
        index < last
      } else {
        index == last
          or is_earlier(entries, index, last)
          or @role_of(other.by) == :robot
          or (other.at == entries[last].at and not @may_undo(other, :sent_back))
      }
    }
}

pub spec fn Reader.ends_answered(self, summary: Summary, entries: [Entry]) -> Bool {
  opaque
  any request in entries {
    any answer in entries { @is_answered_by(summary, entries, request, answer) }
  }
}

// Whether a promise came after every failed check, and since then no maintainer has done anything
// else and it hasn't been made a draft. Commits may have any dates.
pub spec fn Reader.ends_taken_on(
  self,
  summary: Summary,
  entries: [Entry],
  results: [CheckResult],
) -> Bool {
  opaque
  any last in 0..entries.size {
    @is_decided_by(summary, entries, :taken_on, last)
      and follows_failures(entries[last].at, results)
  }
}

pub spec fn Reader.ends_sent_back(self, summary: Summary, entries: [Entry]) -> Bool {
  opaque
  any last in 0..entries.size {
    @asks_for_something(entries[last]) and @is_last_word(summary, entries, last)
  }
}

// **Those terms take in a maintainer's review,** however many comments share its second.
pub proof fn reviews_are_covered(
  reader: Reader,
  summary: Summary,
  entries: [Entry],
  start: Int,
  results: [CheckResult],
) {
  require 0 <= start < entries.size and summary.created_at < entries[start].at
  require every index, entry in entries {
    if index < start {
      entry.at < entries[start].at
    } else {
      entry.at == entries[start].at
        and entry.is_in_order
        and reader.role_of(entry.by) == :maintainer
        and entry.deed is :comment(_) | :review(_, _)
    }
  }

  spec last = entries.size - 1
  claim if reader.takes_on(entries[last]) and follows_failures(entries[last].at, results) {
    reader.ends_taken_on(summary, entries, results)
  }

  claim every request in start..entries.size {
    if reader.asks_for_something(entries[request])
        and every later in request + 1..entries.size { reader.is_remark(entries[later]) } {
      reader.ends_sent_back(summary, entries)
    }
  }
}

// Whether `event` has the time and the doer of `entry`, and means no more than it does.
spec fn Reader.comes_from(self, event: Event, entry: Entry, summary: Summary) -> Bool {
  event.at == entry.at
    and event.is_by_author == (entry.by.login == summary.author.login)
    and event.role == @role_of(entry.by)
    and (@is_contributor_comment(entry) or not turns.is_contributor_comment(event))
    and (@may_undo(entry, :sent_back) or not turns.may_take_back(event))
    and (@may_undo(entry, :taken_on) or not turns.may_hand_back(event))
}

// Whether `events` have the request, the comment or the promise that `entry` makes.
spec fn Reader.is_kept_in(self, entry: Entry, events: [Event], summary: Summary) -> Bool {
  (not @is_request(entry)
      or any event in events { event.at == entry.at and turns.is_request(event) })
    and (not @asks_for_something(entry)
      or any event in events { event.at == entry.at and turns.asks_for_something(event) })
    and (not @takes_on(entry)
      or any event in events { event.at == entry.at and turns.is_promise_or_approval(event) })
    and (not @is_contributor_comment(entry) or any event in events {
      event.at == entry.at
        and turns.is_contributor_comment(event)
        and event.is_by_author == (entry.by.login == summary.author.login)
    })
}

spec fn Reader.are_events_of(
  self,
  from_timeline: [Event],
  dated: [Entry],
  summary: Summary,
) -> Bool {
  opaque
  (every entry in dated { @is_kept_in(entry, from_timeline, summary) })
    and every event in from_timeline {
      is_first_event(event, summary) or any entry in dated { @comes_from(event, entry, summary) }
    }
}

spec fn Reader.has_decisions_of(
  self,
  from_timeline: [Event],
  dated: [Entry],
  summary: Summary,
) -> Bool {
  every decision: turns.Decision {
    every last in 0..dated.size {
      if @is_decided_by(summary, dated, decision, last) {
        turns.is_decided_at(from_timeline, decision, dated[last].at)
      }
    }
  }
}

proof fn decisions_become_events(
  reader: Reader,
  dated: [Entry],
  first: [Event],
  parts: [List<Event>],
  summary: Summary,
) {
  require every event in first { is_first_event(event, summary) }
  require parts.size == dated.size
  require every index, entry in dated {
    reader.is_kept_in(entry, parts[index], summary)
      and every event in parts[index] { reader.comes_from(event, entry, summary) }
  }

  claim reader.has_decisions_of(first + parts.flat_map(part => part), dated, summary)

  later = parts.flat_map(part => part)
  prove every decision: turns.Decision {
    every last in 0..dated.size {
      if reader.is_decided_by(summary, dated, decision, last) {
        turns.is_decided_at(first + later, decision, dated[last].at)
      }
    }
  } by {
    turns.flattening_keeps_decision(parts, last, decision, dated[last].at)
  }
}

spec fn is_first_event(event: Event, summary: Summary) -> Bool {
  event.at == summary.created_at and event.act is :linked(_) | :unlinked(_) | :marked_draft
}

// The stages by which entries become events.
spec data Stages {
  entries: List<Entry>,
  dated: List<Entry>,
  from_timeline: List<Event>,
  events: List<Event>,
}

spec fn Reader.are_stages(self, stages: Stages, results: [CheckResult], summary: Summary) -> Bool {
  commit_dates.is_dating_of(@roles, stages.dated, stages.entries, summary)
    and @are_events_of(stages.from_timeline, stages.dated, summary)
    and @has_decisions_of(stages.from_timeline, stages.dated, summary)
    and adds_checks_to(stages.events, stages.from_timeline, results, summary)
    and keeps_decisions_through_checks(stages.events, stages.from_timeline, results, summary)
}

proof fn answer_is_kept(reader: Reader, stages: Stages, results: [CheckResult], summary: Summary) {
  require reader.are_stages(stages, results, summary)
  claim if reader.ends_answered(summary, stages.entries) { turns.ends_answered(stages.events) }

  prove every request in stages.entries {
    every answer in stages.entries {
      if reader.is_answered_by(summary, stages.entries, request, answer) {
        turns.ends_answered(stages.events)
      }
    }
  } by {
    prove any event in stages.events { event.at == request.at and turns.is_request(event) }
    is_by_author = answer.by.login == summary.author.login
    prove any event in stages.events {
      event.at == answer.at
        and turns.is_contributor_comment(event)
        and event.is_by_author == is_by_author
    }

    prove every other in stages.dated {
      not (reader.answers_for(summary, other, answer) and request.at <= other.at < answer.at)
        and not (reader.role_of(other.by) == :maintainer and other.at >= answer.at)
    }

    prove every other in stages.events {
      not (turns.is_contributor_comment(other)
          and (other.is_by_author or not is_by_author)
          and request.at <= other.at < answer.at)
        and not (other.role == :maintainer and other.at >= answer.at)
    }
  }
}

proof fn promise_is_kept(reader: Reader, stages: Stages, results: [CheckResult], summary: Summary) {
  require reader.are_stages(stages, results, summary)
  claim if reader.ends_taken_on(summary, stages.entries, results) {
    turns.ends_taken_on(stages.events)
  }

  // Dating moves only commits, which undo no promise.
  prove every last in 0..stages.entries.size {
    if reader.is_decided_by(summary, stages.entries, :taken_on, last) {
      reader.is_decided_by(summary, stages.dated, :taken_on, last)
        and stages.dated[last] == stages.entries[last]
    }
  }
}

proof fn request_is_kept(reader: Reader, stages: Stages, results: [CheckResult], summary: Summary) {
  require reader.are_stages(stages, results, summary)
  claim if reader.ends_sent_back(summary, stages.entries) { turns.ends_sent_back(stages.events) }
}
