// README.md's table of whose turn it is. It looks back over the events where the code keeps running
// facts, and shares nothing with the code that it checks.
part of turns

// `events` begin with the opening.
spec fn holder_by_table(events: [Event], opened_by: Role) -> Holder {
  opaque
  if has_unseen_answer(events) { return :maintainer }
  if any blocker: ItemName { is_linked_to(events, blocker) } { return :another_item }
  if has_open_question(events) { return :maintainer }
  if was_sent_back(events) and events.any(comes_back) { return :contributor }
  if opened_by == :contributor and (counts_as_draft(events) or has_failed_check(events)) {
    return :contributor
  }

  :maintainer
}

// The last event that changed the holder or reopened the item, or else the opening.
spec fn last_handover(opening: Event, events: [Event]) -> Event {
  last = events.last() else return opening
  earlier = events[..events.size - 1]
  has_changed = holder_by_table([opening] + events, opening.role)
    != holder_by_table([opening] + earlier, opening.role)
  if has_changed or last.act == :reopened { last } else { last_handover(opening, earlier) }
}

// Whether something was begun, and hasn't been ended since.
spec fn stands(events: [Event], begins: fn(Event) -> Bool, ends: fn(Event) -> Bool) -> Bool {
  last = events.last() else return false
  begins(last) or (not ends(last) and stands(events[..events.size - 1], begins, ends))
}

spec fn has_unseen_answer(events: [Event]) -> Bool {
  last = events.last() else return false
  earlier = events[..events.size - 1]
  (is_contributor_comment(last) and stands(earlier, is_request, is_contributor_comment))
    or (is_author_comment(last) and stands(earlier, is_request, is_author_comment))
    or (last.role != :maintainer and has_unseen_answer(earlier))
}

pub spec fn is_linked_to(events: [Event], blocker: ItemName) -> Bool {
  stands(
    events,
    event => event.act == :linked(blocker),
    event => event.act == :unlinked(blocker) or event.act == :blocker_closed(blocker),
  )
}

spec fn has_open_question(events: [Event]) -> Bool {
  stands(
    events,
    event => event.role == :contributor and event.act is :opened(:asks) | :commented(:asks),
    event => asks_for_something(event) or is_remark(event) or is_promise_or_approval(event),
  )
}

spec fn wants_changes(events: [Event]) -> Bool {
  stands(
    events,
    event => event.role == :maintainer and event.act == :requested_changes,
    event => comes_back(event) or is_promise_or_approval(event),
  )
}

spec fn is_asking(events: [Event], label: Text) -> Bool {
  stands(
    events,
    event => event.role == :maintainer
      and event.act is :labeled_needs_details(added)
      and added == label,
    event => (event.act is :unlabeled_needs_details(removed) and removed == label)
      or comes_back(event)
      or is_promise_or_approval(event),
  )
}

// Whether a review or a label still asks for something.
spec fn has_marked_request(events: [Event]) -> Bool {
  wants_changes(events) or any label: Text { is_asking(events, label) }
}

spec fn was_sent_back(events: [Event]) -> Bool {
  last = events.last() else return false
  earlier = events[..events.size - 1]
  if asks_for_something(last) or (is_remark(last) and has_open_question(earlier)) { return true }
  (not may_take_back(last) or has_marked_request(events)) and was_sent_back(earlier)
}

spec fn counts_as_draft(events: [Event]) -> Bool { is_draft(events) and not is_set_aside(events) }

spec fn is_draft(events: [Event]) -> Bool {
  stands(events, event => event.act == :marked_draft, event => event.act == :marked_ready)
}

spec fn is_set_aside(events: [Event]) -> Bool {
  stands(
    events,
    is_promise_or_approval,
    event => asks_for_something(event) or event.act == :marked_draft,
  )
}

spec fn has_failed_check(events: [Event]) -> Bool {
  any name: Text { is_failing(events, name) }
}

spec fn is_failing(events: [Event], name: Text) -> Bool {
  stands(
    events,
    event => event.act is :check_failed(failed) and failed == name,
    event => (event.act is :check_cleared(cleared) and cleared == name)
      or event.act == :pushed
      or comes_back(event)
      or is_promise_or_approval(event),
  )
}

pub spec fn asks_for_something(event: Event) -> Bool {
  is_request(event) or (event.role == :maintainer and event.act == :requested_changes)
}

spec fn is_remark(event: Event) -> Bool {
  event.role == :maintainer and event.act == :commented(:tells)
}

spec fn comes_back(event: Event) -> Bool {
  is_contributor_comment(event)
    or (event.role == :contributor
      and event.act is :pushed | :requested_review | :marked_ready | :reopened)
}

pub spec fn may_take_back(event: Event) -> Bool {
  comes_back(event)
    or is_promise_or_approval(event)
    or (event.role == :maintainer and event.act is :unlabeled_needs_details(_))
}

// ## The proof

spec fn sums_up(facts: Facts, events: [Event]) -> Bool {
  opaque
  facts.has_answer == has_unseen_answer(events)
    and facts.awaits_details == stands(events, is_request, is_contributor_comment)
    and facts.awaits_author == stands(events, is_request, is_author_comment)
    and (facts.floor == :question) == has_open_question(events)
    and (facts.floor == :handed_over) == was_sent_back(events)
    and facts.awaits_changes == wants_changes(events)
    and (every label: Text { facts.asking_labels.has(label) == is_asking(events, label) })
    and facts.has_contributor == events.any(comes_back)
    and facts.is_draft == is_draft(events)
    and facts.is_draft_set_aside == is_set_aside(events)
    and (every name: Text { facts.failing_checks.has(name) == is_failing(events, name) })
    and every blocker: ItemName { facts.blockers.has(blocker) == is_linked_to(events, blocker) }
}

proof fn sums_up_one_more(conversation: Conversation, events: [Event], event: Event) {
  require sums_up(conversation.facts, events)
  claim sums_up(conversation.after(event).facts, events + [event])

  prove (events + [event])[..events.size] == events

  // Taking a label off depends on the requests that are left afterwards.
  facts = conversation.after(event).facts
  prove every label: Text {
    facts.asking_labels.has(label) == is_asking(events + [event], label)
  }

  prove if facts.asking_labels.first() is some(label) { is_asking(events + [event], label) }
  prove has_marked_request(events + [event])
    == (facts.awaits_changes or not facts.asking_labels.is_empty())
}

proof fn holder_follows_table(facts: Facts, events: [Event], opened_by: Role) {
  require sums_up(facts, events), facts.is_by_contributor == (opened_by == :contributor)
  claim facts.holder() == holder_by_table(events, opened_by)
}
