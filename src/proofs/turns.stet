// Three rules about turns, put in terms of the events' times, and of their order within a second,
// so that they hold through a stable sort.
part of turns

pub spec fn is_in_order(events: [Event]) -> Bool {
  every later in 0..events.size {
    every earlier in 0..later { events[earlier].at <= events[later].at }
  }
}

// Whether `answer` is the first comment since `request` by a contributor, or by the author, and no
// maintainer has done anything since.
pub spec fn is_answered_by(events: [Event], request: Event, answer: Event) -> Bool {
  is_request(request)
    and is_contributor_comment(answer)
    and request.at < answer.at
    and every other in events {
      not (answers_for(other, answer) and request.at <= other.at < answer.at)
        and not (other.role == :maintainer and other.at >= answer.at)
    }
}

// Whether `other` would leave `answer` nothing to answer, if it came first.
pub spec fn answers_for(other: Event, answer: Event) -> Bool {
  is_contributor_comment(other) and (other.is_by_author or not answer.is_by_author)
}

// What a maintainer can settle, until something undoes it.
pub spec type Decision = taken_on | sent_back

pub spec fn decides(event: Event, decision: Decision) -> Bool {
  match decision {
    :taken_on => is_promise_or_approval(event)
    :sent_back => asks_for_something(event)
  }
}

pub spec fn may_undo(event: Event, decision: Decision) -> Bool {
  match decision {
    :taken_on => may_hand_back(event)
    :sent_back => may_take_back(event)
  }
}

// Whether it's decided at `last`, and whatever may undo it is earlier, or is above in that second.
pub spec fn is_decided_by(events: [Event], decision: Decision, last: Int) -> Bool {
  0 <= last < events.size and decides(events[last], decision) and every index, other in events {
    not may_undo(other, decision)
      or other.at < events[last].at
      or (other.at == events[last].at and index < last)
  }
}

pub spec fn is_decided_at(events: [Event], decision: Decision, at: Moment) -> Bool {
  opaque
  any last in 0..events.size {
    events[last].at == at and is_decided_by(events, decision, last)
  }
}

pub spec fn ends_answered(events: [Event]) -> Bool {
  opaque
  any request in events {
    any answer in events { is_answered_by(events, request, answer) }
  }
}

pub spec fn ends_taken_on(events: [Event]) -> Bool {
  any at: Moment { is_decided_at(events, :taken_on, at) }
}

pub spec fn ends_sent_back(events: [Event]) -> Bool {
  any at: Moment { is_decided_at(events, :sent_back, at) }
}

pub proof fn last_answer_decides(opening: Event, events: [Event]) {
  require is_in_order(events)
  claim if ends_answered(events) { replay(opening, events).turn.holder == :maintainer }

  // The replay's own claim goes by the positions of the request and the answer.
  prove every request in 0..events.size {
    every answer in 0..events.size {
      if is_answered_by(events, events[request], events[answer]) {
        replay(opening, events).turn.holder == :maintainer
      }
    }
  }
}

pub proof fn last_promise_decides(opening: Event, events: [Event]) {
  require is_in_order(events)
  claim if ends_taken_on(events) { replay(opening, events).turn.holder != :contributor }
}

pub proof fn last_request_decides(opening: Event, events: [Event]) {
  require is_in_order(events)
  claim if is_contributor_comment(opening) and ends_sent_back(events) {
    replay(opening, events).turn.holder != :maintainer
  }
}

// Whether `other` has the same events, but for some links and the closings of blockers.
pub spec fn has_same_talk(events: [Event], other: [Event]) -> Bool {
  (every event in events { other.has(event) or event.act is :linked(_) }) and every event in other {
    events.has(event) or (event.role == :robot and event.act is :blocker_closed(_))
  }
}

pub spec fn keeps_decisions(other: [Event], events: [Event]) -> Bool {
  every decision: Decision {
    every at: Moment {
      if is_decided_at(events, decision, at) { is_decided_at(other, decision, at) }
    }
  }
}

pub spec fn ends_as(other: [Event], events: [Event]) -> Bool {
  (ends_answered(other) or not ends_answered(events)) and keeps_decisions(other, events)
}

pub proof fn same_talk_keeps_answers(events: [Event], other: [Event]) {
  require has_same_talk(events, other)
  claim if ends_answered(events) { ends_answered(other) }
}

pub proof fn dropping_links_ends_alike(events: [Event], keep: fn(Event) -> Bool) {
  require every event in events { keep(event) or event.act is :linked(_) }
  claim ends_as(events.filter(keep), events)

  same_talk_keeps_answers(events, events.filter(keep))
}

pub proof fn sorting_keeps_decisions(events: [Event], sorted: [Event]) {
  require keeps_ties(sorted, events, (a, b) => a.at < b.at)
  claim keeps_decisions(sorted, events)
}

pub proof fn joining_keeps_decision(
  above: [Event],
  events: [Event],
  below: [Event],
  decision: Decision,
  at: Moment,
) {
  require is_decided_at(events, decision, at)
  require every event in above { not may_undo(event, decision) or event.at <= at }
  require every event in below { not may_undo(event, decision) or event.at < at }
  claim is_decided_at(above + events + below, decision, at)
}

pub spec fn is_decided_in(parts: [List<Event>], last: Int, decision: Decision, at: Moment) -> Bool {
  0 <= last < parts.size
    and (any event in parts[last] { event.at == at and decides(event, decision) })
    and every index, part in parts {
      every event in part {
        not may_undo(event, decision) or event.at < at or (event.at == at and index < last)
      }
    }
}

pub proof fn flattening_keeps_decision(
  parts: [List<Event>],
  last: Int,
  decision: Decision,
  at: Moment,
) {
  require is_decided_in(parts, last, decision, at)
  claim is_decided_at(parts.flat_map(part => part), decision, at)

  (above, below) = (parts[..last], parts[last + 1..])
  joining_keeps_decision(
    above.flat_map(part => part),
    parts[last],
    below.flat_map(part => part),
    decision,
    at,
  )
}

// ## Links

pub proof fn opening_links_nothing(opening: Event, events: [Event], blocker: ItemName) {
  claim if is_linked_to(events, blocker) or opening.act is :opened(_) {
    is_linked_to([opening] + events, blocker) == is_linked_to(events, blocker)
  }

  if not events.is_empty() {
    opening_links_nothing(opening, events[..events.size - 1], blocker)
  }
}

pub proof fn standing_link_is_not_closed(events: [Event], blocker: ItemName) {
  claim if is_linked_to(events, blocker) {
    any link in 0..events.size {
      events[link].act == :linked(blocker)
        and every later in link + 1..events.size { events[later].act != :blocker_closed(blocker) }
    }
  }

  if not events.is_empty() {
    standing_link_is_not_closed(events[..events.size - 1], blocker)
  }
}
