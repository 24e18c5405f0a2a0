// The terms that the claims in turns.stet use, apart from the table, and a lemma behind them.
part of turns

spec fn replayed(opening: Event, events: [Event]) -> Conversation {
  last = events.last() else return Conversation(opening)
  replayed(opening, events[..events.size - 1]).after(last)
}

spec fn is_robot_comment_or_approval(event: Event) -> Bool {
  event.role == :robot and event.act is :commented(_) | :approved
}

spec fn are_one_post(a: Event, b: Event) -> Bool {
  a.source is :post(_) and (a.source, a.at, a.by) == (b.source, b.at, b.by)
}

// Whether the events from `start` on are all of one person's comment or review.
spec fn is_last_post(events: [Event], start: Int) -> Bool {
  0 <= start < events.size
    and (every index in 0..start { not are_one_post(events[start], events[index]) })
    and every index in start..events.size {
      are_one_post(events[start], events[index]) and events[index].role != :robot
    }
}

pub spec fn is_request(event: Event) -> Bool {
  event.role == :maintainer and event.act is :commented(:asks) | :labeled_needs_details(_)
}

pub spec fn is_contributor_comment(event: Event) -> Bool {
  event.role == :contributor and event.act is :commented(_) | :opened(_) | :voted
}

pub spec fn is_vote(event: Event) -> Bool { event.role == :contributor and event.act == :voted }

pub spec fn is_author_comment(event: Event) -> Bool {
  is_contributor_comment(event) and event.is_by_author
}

// A word from the side that's waiting, other than one that takes the item on.
spec fn is_nudge(event: Event, holder: Holder) -> Bool {
  match holder {
    :maintainer => is_contributor_comment(event)
    :contributor => asks_for_something(event) or is_remark(event)
    :another_item => event.role == :maintainer and event.act is :commented(_)
  }
}

// Whether details were requested at `request`, and no contributor commented before `end`.
spec fn is_open_request(events: [Event], request: Int, end: Int) -> Bool {
  0 <= request < end <= events.size
    and is_request(events[request])
    and every between in request + 1..end { not is_contributor_comment(events[between]) }
}

// The same, but others than the author may have commented.
spec fn is_open_to_author(events: [Event], request: Int, end: Int) -> Bool {
  0 <= request < end <= events.size
    and is_request(events[request])
    and every between in request + 1..end { not is_author_comment(events[between]) }
}

// Whether `answer` answers `request`, and no maintainer has done anything since.
spec fn is_unseen_answer(events: [Event], request: Int, answer: Int) -> Bool {
  answer < events.size
    and (is_open_request(events, request, answer)
      or (is_open_to_author(events, request, answer) and events[answer].is_by_author))
    and is_contributor_comment(events[answer])
    and every later in answer + 1..events.size { events[later].role != :maintainer }
}

spec fn has_answering_votes(conversation: Conversation, events: [Event], end: Int) -> Bool {
  every answer, vote in events {
    every request in 0..answer {
      if answer < end
          and is_vote(vote)
          and (is_open_request(events, request, answer)
            or (is_open_to_author(events, request, answer) and vote.is_by_author)) {
        conversation.answering_votes.has(vote)
      }
    }
  }
}

pub spec fn is_promise_or_approval(event: Event) -> Bool {
  event.role == :maintainer and event.act is :commented(:promises) | :approved
}

// A maintainer's plain comment is here because it may reply to a question.
pub spec fn may_hand_back(event: Event) -> Bool {
  is_request(event)
    or (event.role == :maintainer and event.act is :requested_changes | :commented(:tells))
    or event.act is :check_failed(_) | :marked_draft
}

// Whether a maintainer took the item on at `start`, and nothing since could have handed it back.
spec fn is_still_taken_on(events: [Event], start: Int) -> Bool {
  0 <= start < events.size
    and is_promise_or_approval(events[start])
    and every later in start + 1..events.size { not may_hand_back(events[later]) }
}

// Whether a maintainer asked for something at `start`, and nothing since could have taken it back.
spec fn is_still_sent_back(events: [Event], start: Int) -> Bool {
  0 <= start < events.size
    and asks_for_something(events[start])
    and every later in start + 1..events.size { not may_take_back(events[later]) }
}

spec fn leaves_contributors_nothing(facts: Facts) -> Bool {
  not facts.is_sent_back()
    and facts.failing_checks.is_empty()
    and (facts.is_draft_taken_on or not facts.is_draft)
}

proof fn replayed_without_robots(opening: Event, events: [Event]) {
  claim replayed(opening, events)
    == replayed(opening, events.filter(event => not is_robot_comment_or_approval(event)))

  if not events.is_empty() { replayed_without_robots(opening, events[..events.size - 1]) }
}
