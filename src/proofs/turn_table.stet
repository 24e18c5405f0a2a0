// README.md's table of whose turn it is. It looks back over the events where the code keeps running
// facts, and shares nothing with the code that it checks.
part of turns

// `events` begin with the opening.
spec fn holder_by_table(events: [Event], opened_by: Role) -> Holder {
  opaque
  if has_unseen_answer(events) { return :maintainer }
  if any blocker: ItemName { is_linked_to(events, blocker) } { return :another_item }
  if has_open_question(events) { return :maintainer }
  if was_sent_back(events) and has_joined_in(events) { return :contributor }
  if opened_by == :contributor and (counts_as_draft(events) or has_failed_check(events)) {
    return :contributor
  }

  :maintainer
}

// The last event that changed the holder or reopened the item, or else the opening. It passes over
// a post that left the item as it stood.
spec fn last_handover(opening: Event, events: [Event]) -> Event {
  last = events.last() else return opening
  if post_start(events) is some(start) and stand_alike(opening, events[..start], events) {
    return last_handover(opening, events[..start])
  }

  earlier = events[..events.size - 1]
  has_changed = holder_by_table([opening] + events, opening.role)
    != holder_by_table([opening] + earlier, opening.role)
  if has_changed or last.act == :reopened { last } else { last_handover(opening, earlier) }
}

// Where the post that `events` end with began, or none if they don't end with one.
spec fn post_start(events: [Event]) -> Int? {
  claim if result is some(start) { 0 <= start < events.size }

  last = events.last() else return none
  earlier_start = post_start(events[..events.size - 1])
  if is_robot_comment_or_approval(last) { return earlier_start }
  if earlier_start is some(start) and are_one_post(last, events[start]) { return start }
  if last.source is :post(_) { events.size - 1 } else { none }
}

// Whether both have the same holder, and a blocker in common if that's another item.
spec fn stand_alike(opening: Event, was: [Event], now: [Event]) -> Bool {
  holder = holder_by_table([opening] + now, opening.role)
  holder == holder_by_table([opening] + was, opening.role)
    and (holder != :another_item or any blocker: ItemName {
      is_linked_to([opening] + was, blocker) and is_linked_to([opening] + now, blocker)
    })
}

// Whether something was begun, and hasn't been ended since.
spec fn stands(events: [Event], begins: fn(Event) -> Bool, ends: fn(Event) -> Bool) -> Bool {
  last = events.last() else return false
  begins(last) or (not ends(last) and stands(events[..events.size - 1], begins, ends))
}

spec fn has_unseen_answer(events: [Event]) -> Bool {
  last = events.last() else return false
  earlier = events[..events.size - 1]
  (is_contributor_comment(last) and stands(earlier, is_request, is_contributor_comment))
    or (is_author_comment(last) and stands(earlier, is_request, is_author_comment))
    or ((last.role != :maintainer or last.act is :dismissed_request(_))
      and has_unseen_answer(earlier))
}

pub spec fn is_linked_to(events: [Event], blocker: ItemName) -> Bool {
  stands(
    events,
    event => event.act == :linked(blocker),
    event => event.act == :unlinked(blocker) or event.act == :blocker_closed(blocker),
  )
}

spec fn has_open_question(events: [Event]) -> Bool {
  stands(
    events,
    event => event.role == :contributor and event.act is :opened(:asks) | :commented(:asks),
    event => asks_for_something(event) or is_remark(event) or is_promise_or_approval(event),
  )
}

spec fn wants_changes(events: [Event]) -> Bool {
  any review_id: Int? { is_wanting(events, review_id) }
}

spec fn is_wanting(events: [Event], review_id: Int?) -> Bool {
  stands(
    events,
    event => event.role == :maintainer
      and event.act == :requested_changes
      and event.review_id == review_id,
    event => (event.role == :maintainer and event.act is :dismissed_request(id) and review_id == id)
      or comes_back(event)
      or is_promise_or_approval(event),
  )
}

spec fn is_asking(events: [Event], label: Text) -> Bool {
  stands(
    events,
    event => event.role == :maintainer
      and event.act is :labeled_needs_details(added)
      and added == label,
    event => (event.act is :unlabeled_needs_details(removed) and removed == label)
      or comes_back(event)
      or is_vote(event)
      or is_promise_or_approval(event),
  )
}

spec fn has_asking_label(events: [Event]) -> Bool {
  any label: Text { is_asking(events, label) }
}

// Whether a review or a label still asks for something.
spec fn has_review_or_label_request(events: [Event]) -> Bool {
  wants_changes(events) or has_asking_label(events)
}

spec fn was_sent_back(events: [Event]) -> Bool { wants_changes(events) or wants_reply(events) }

spec fn wants_reply(events: [Event]) -> Bool {
  last = events.last() else return false
  earlier = events[..events.size - 1]
  if is_request(last) or (is_remark(last) and has_open_question(earlier)) { return true }
  is_idle = last.act is :dismissed_request(_)
    or (is_vote(last) and not stands(earlier, is_request, is_contributor_comment))
  (not may_take_back(last) or is_idle or has_asking_label(events)) and wants_reply(earlier)
}

// Whether a contributor has come back, or has voted while nothing was left sent back.
spec fn has_joined_in(events: [Event]) -> Bool {
  last = events.last() else return false
  comes_back(last)
    or (is_vote(last) and not was_sent_back(events))
    or has_joined_in(events[..events.size - 1])
}

spec fn counts_as_draft(events: [Event]) -> Bool {
  is_draft(events) and not is_draft_taken_on(events)
}

spec fn is_draft(events: [Event]) -> Bool {
  stands(events, event => event.act == :marked_draft, event => event.act == :marked_ready)
}

spec fn is_draft_taken_on(events: [Event]) -> Bool {
  stands(
    events,
    is_promise_or_approval,
    event => asks_for_something(event) or event.act == :marked_draft,
  )
}

spec fn has_failed_check(events: [Event]) -> Bool {
  any name: Text { is_failing(events, name) }
}

spec fn is_failing(events: [Event], name: Text) -> Bool {
  stands(
    events,
    event => event.act is :check_failed(failed) and failed == name,
    event => (event.act is :check_cleared(cleared) and cleared == name)
      or event.act == :pushed
      or comes_back(event)
      or is_promise_or_approval(event),
  )
}

pub spec fn asks_for_something(event: Event) -> Bool {
  is_request(event) or (event.role == :maintainer and event.act == :requested_changes)
}

spec fn is_remark(event: Event) -> Bool {
  event.role == :maintainer and event.act == :commented(:tells)
}

pub spec fn comes_back(event: Event) -> Bool {
  (is_contributor_comment(event) and not is_vote(event))
    or (event.role == :contributor
      and event.act is :pushed | :requested_review | :marked_ready | :reopened)
}

pub spec fn may_take_back(event: Event) -> Bool {
  comes_back(event)
    or is_vote(event)
    or is_promise_or_approval(event)
    or (event.role == :maintainer
      and event.act is :unlabeled_needs_details(_) | :dismissed_request(_))
}

// ## The proof

spec fn sums_up(facts: Facts, events: [Event]) -> Bool {
  opaque
  facts.has_answer == has_unseen_answer(events)
    and facts.awaits_details == stands(events, is_request, is_contributor_comment)
    and facts.awaits_author == stands(events, is_request, is_author_comment)
    and (facts.floor == :question) == has_open_question(events)
    and (facts.floor == :handed_over) == wants_reply(events)
    and (every id: Int? { facts.asking_reviews.has(id) == is_wanting(events, id) })
    and (every label: Text { facts.asking_labels.has(label) == is_asking(events, label) })
    and facts.has_contributor == has_joined_in(events)
    and facts.is_draft == is_draft(events)
    and facts.is_draft_taken_on == is_draft_taken_on(events)
    and (every name: Text { facts.failing_checks.has(name) == is_failing(events, name) })
    and every blocker: ItemName { facts.blockers.has(blocker) == is_linked_to(events, blocker) }
}

proof fn sums_up_one_more(conversation: Conversation, events: [Event], event: Event) {
  require sums_up(conversation.facts, events)
  claim sums_up(conversation.after(event).facts, events + [event])

  prove (events + [event])[..events.size] == events

  // Taking a label off depends on the requests that are left afterwards.
  facts = conversation.after(event).facts
  prove every label: Text {
    facts.asking_labels.has(label) == is_asking(events + [event], label)
  }

  prove if facts.asking_labels.first() is some(label) { is_asking(events + [event], label) }
  prove has_asking_label(events + [event]) == not facts.asking_labels.is_empty()
}

proof fn holder_follows_table(facts: Facts, events: [Event], opened_by: Role) {
  require sums_up(facts, events), facts.is_by_contributor == (opened_by == :contributor)
  claim facts.holder() == holder_by_table(events, opened_by)
}

spec fn is_found_after(post: Post, opening: Event, events: [Event]) -> Bool {
  post.turn.holder == holder_by_table([opening] + events, opening.role)
    and post.turn.handover == last_handover(opening, events)
    and every blocker: ItemName {
      post.blockers.has(blocker) == is_linked_to([opening] + events, blocker)
    }
}

spec fn has_wait_of(conversation: Conversation, opening: Event, events: [Event]) -> Bool {
  opaque
  conversation.turn.handover == last_handover(opening, events)
    and match (conversation.post, post_start(events)) {
      (some(post), some(start)) =>
        post.first == events[start] and is_found_after(post, opening, events[..start])
      (none, none) => true
      else => false
    }
}

spec fn has_turn_of(conversation: Conversation, opening: Event, events: [Event]) -> Bool {
  conversation.turn.holder == holder_by_table([opening] + events, opening.role)
    and every blocker: ItemName {
      conversation.facts.blockers.has(blocker) == is_linked_to([opening] + events, blocker)
    }
}

proof fn wait_after_one_more(
  conversation: Conversation,
  opening: Event,
  events: [Event],
  event: Event,
) {
  require has_wait_of(conversation, opening, events), has_turn_of(conversation, opening, events)
  claim if has_turn_of(conversation.after(event), opening, events + [event]) {
    has_wait_of(conversation.after(event), opening, events + [event])
  }

  (next, longer) = (conversation.after(event), events + [event])
  if has_turn_of(next, opening, longer)
      and next.post is some(post)
      and post_start(longer) is some(start) {
    prove post.first == longer[start] and is_found_after(post, opening, longer[..start])
    prove post.leaves_turn(next.facts) == stand_alike(opening, longer[..start], longer)
  }
}

proof fn last_post_starts_there(events: [Event], start: Int) {
  require is_last_post(events, start)
  claim post_start(events) == start

  if start < events.size - 1 { last_post_starts_there(events[..events.size - 1], start) }
}
