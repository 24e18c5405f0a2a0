// Three rules about turns, put in terms of the events' times, so that they hold through a sort.
part of turns

pub spec fn is_in_order(events: [Event]) -> Bool {
  every later in 0..events.size {
    every earlier in 0..later { events[earlier].at <= events[later].at }
  }
}

// Whether `answer` is the first comment since `request` by a contributor, or by the author, and no
// maintainer has done anything since.
pub spec fn is_answered_by(events: [Event], request: Event, answer: Event) -> Bool {
  is_request(request)
    and is_contributor_comment(answer)
    and request.at < answer.at
    and every other in events {
      not (answers_for(other, answer) and request.at <= other.at < answer.at)
        and not (other.role == :maintainer and other.at >= answer.at)
    }
}

// Whether `other` would leave `answer` nothing to answer, if it came first.
pub spec fn answers_for(other: Event, answer: Event) -> Bool {
  is_contributor_comment(other) and (other.is_by_author or not answer.is_by_author)
}

pub spec fn is_taken_on_by(events: [Event], promise: Event) -> Bool {
  is_promise_or_approval(promise)
    and every other in events { other.at < promise.at or not may_hand_back(other) }
}

pub spec fn is_sent_back_by(events: [Event], request: Event) -> Bool {
  asks_for_something(request)
    and every other in events { other.at < request.at or not may_take_back(other) }
}

pub spec fn ends_answered(events: [Event]) -> Bool {
  opaque
  any request in events {
    any answer in events { is_answered_by(events, request, answer) }
  }
}

pub spec fn ends_taken_on(events: [Event]) -> Bool {
  opaque
  any promise in events { is_taken_on_by(events, promise) }
}

pub spec fn ends_sent_back(events: [Event]) -> Bool {
  opaque
  any request in events { is_sent_back_by(events, request) }
}

pub proof fn last_answer_decides(opening: Event, events: [Event]) {
  require is_in_order(events)
  claim if ends_answered(events) { replay(opening, events).turn.holder == :maintainer }

  // The replay's own claim goes by the positions of the request and the answer.
  prove every request in 0..events.size {
    every answer in 0..events.size {
      if is_answered_by(events, events[request], events[answer]) {
        replay(opening, events).turn.holder == :maintainer
      }
    }
  }
}

pub proof fn last_promise_decides(opening: Event, events: [Event]) {
  require is_in_order(events)
  claim if ends_taken_on(events) { replay(opening, events).turn.holder != :contributor }
}

pub proof fn last_request_decides(opening: Event, events: [Event]) {
  require is_in_order(events)
  claim if is_contributor_comment(opening) and ends_sent_back(events) {
    replay(opening, events).turn.holder != :maintainer
  }
}

// Whether `other` has the same events, but for some links and the closings of blockers.
pub spec fn has_same_talk(events: [Event], other: [Event]) -> Bool {
  (every event in events { other.has(event) or event.act is :linked(_) }) and every event in other {
    events.has(event) or (event.role == :robot and event.act is :blocker_closed(_))
  }
}

pub spec fn ends_as(other: [Event], events: [Event]) -> Bool {
  (ends_answered(other) or not ends_answered(events))
    and (ends_taken_on(other) or not ends_taken_on(events))
    and (ends_sent_back(other) or not ends_sent_back(events))
}

pub proof fn same_talk_ends_alike(events: [Event], other: [Event]) {
  require has_same_talk(events, other)
  claim ends_as(other, events)
}

// ## Links

pub proof fn opening_links_nothing(opening: Event, events: [Event], blocker: ItemName) {
  claim if is_linked_to(events, blocker) or opening.act is :opened(_) {
    is_linked_to([opening] + events, blocker) == is_linked_to(events, blocker)
  }

  if not events.is_empty() {
    opening_links_nothing(opening, events[..events.size - 1], blocker)
  }
}

pub proof fn standing_link_is_not_closed(events: [Event], blocker: ItemName) {
  claim if is_linked_to(events, blocker) {
    any link in 0..events.size {
      events[link].act == :linked(blocker)
        and every later in link + 1..events.size { events[later].act != :blocker_closed(blocker) }
    }
  }

  if not events.is_empty() {
    standing_link_is_not_closed(events[..events.size - 1], blocker)
  }
}
