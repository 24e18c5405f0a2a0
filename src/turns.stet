// Replays one item's events, to find whose turn it is and since when. Nothing here knows about a
// tracker, or reads anybody's words.
part proofs/replay, proofs/turn_table, proofs/turns

import ./names { ItemName }

pub type Role = maintainer | contributor | robot

// What a comment does in the conversation.
pub type Tone = asks | promises | tells

pub type Act =
  | opened(Tone)
  | commented(Tone)
  | labeled_needs_details(label: Text)
  | unlabeled_needs_details(label: Text)
  | reopened
  | approved
  | requested_changes
  | requested_review
  | pushed
  | marked_draft
  | marked_ready
  | check_failed(name: Text)
  | check_cleared(name: Text)
  | linked(blocker: ItemName)
  | unlinked(blocker: ItemName)
  | blocker_closed(blocker: ItemName)
  | voted  // A comment such as "+1". It moves a turn only by answering a request for details.
  | dismissed_request(review_id: Int)

// What an event was read from. A post is one comment, or one review with all its comments on lines,
// and may make several events. They have the same time, writer and number.
pub type Source = description | post(number: Int) | record

// Something that happened to an item. `url` is only there to be shown.
pub data Event {
  at: Moment,
  role: Role,
  act: Act,
  source: Source = :record,
  is_by_author: Bool = false,
  by: Text = "",
  url: Text = "",
  review_id: Int? = none,  // The review whose verdict or text made it.
}

pub fn Event.takes_on(self) -> Bool {
  @role == :maintainer and @act is :commented(:promises) | :approved
}

pub fn Event.is_comeback(self) -> Bool {
  @role == :contributor
    and @act is :commented(_) | :reopened | :requested_review | :pushed | :marked_ready
}

pub type Holder = maintainer | contributor | another_item

// The wait began with `handover`, which is the event that gave the turn to its holder.
pub data Turn { holder: Holder, handover: Event }

// Who owes the next word, going by the talk alone. Requests for changes are kept apart from this,
// since each can be withdrawn by itself.
type Floor =
  | open         // Nobody has been asked for anything.
  | question     // A contributor has asked, and no maintainer has replied.
  | handed_over  // A maintainer has asked or replied, and no contributor has come back.

type Facts {
  floor: Floor = :open,
  has_contributor: Bool = false,
  is_by_contributor: Bool = false,
  is_draft: Bool = false,
  // A maintainer has promised or approved, so being a draft doesn't make it a contributor's.
  is_draft_taken_on: Bool = false,
  failing_checks: List<Text> = [],
  blockers: List<ItemName> = [],
  // What a maintainer has asked for by reviews and by labels, since a contributor last came back.
  asking_reviews: List<Int?> = [],
  asking_labels: List<Text> = [],
  // Since the last request for details, no contributor has commented, and the author hasn't.
  awaits_details: Bool = false,
  awaits_author: Bool = false,
  // Details have come, and no maintainer has done anything since.
  has_answer: Bool = false,
}

// The first line that applies decides.
fn Facts.holder(self) -> Holder {
  if @has_answer { return :maintainer }
  if not @blockers.is_empty() { return :another_item }
  if @floor == :question { return :maintainer }
  if @is_sent_back() and @has_contributor { return :contributor }
  if @is_by_contributor and @is_draft and not @is_draft_taken_on { return :contributor }
  if @is_by_contributor and not @failing_checks.is_empty() { return :contributor }
  :maintainer
}

fn Facts.is_sent_back(self) -> Bool { @floor == :handed_over or not @asking_reviews.is_empty() }

fn Facts.note_maintainer(edit self, act: Act, review_id: Int?) {
  if act is :dismissed_request(dismissed) {
    @asking_reviews.retain(other => other != dismissed)
    return
  }

  @has_answer = false
  match act {
    :commented(:asks) | :labeled_needs_details(_) => {
      @floor = :handed_over
      @is_draft_taken_on = false
      @awaits_details = true
      @awaits_author = true
      if act is :labeled_needs_details(label) { @asking_labels.push_unique(label) }
    }
    :requested_changes => {
      if @floor == :question { @floor = :open }
      @is_draft_taken_on = false
      @asking_reviews.push(review_id)
    }
    :commented(:promises) | :approved => @take_on()
    :commented(:tells) => if @floor == :question { @floor = :handed_over }
    :unlabeled_needs_details(_) => @end_request()
    else => {}
  }
}

// A request for details is over, though a label may still ask for something.
fn Facts.end_request(edit self) {
  if @floor == :handed_over and @asking_labels.is_empty() { @floor = :open }
}

fn Facts.clear_demands(edit self) {
  @asking_reviews.clear()
  @asking_labels.clear()
  @failing_checks.clear()
}

fn Facts.take_on(edit self) {
  @floor = :open
  @clear_demands()
  @is_draft_taken_on = true
}

fn Facts.note_contributor(edit self, act: Act, is_author: Bool) {
  match act {
    :opened(tone) | :commented(tone) => {
      @come_back()
      if tone == :asks { @floor = :question }
      @note_any_answer(is_author)
    }
    :voted => {
      @asking_labels.clear()
      if @awaits_details { @end_request() }

      // A voter can be asked for something later, but doesn't take on what was already sent back.
      if not @is_sent_back() { @has_contributor = true }
      @note_any_answer(is_author)
    }
    :reopened | :requested_review | :pushed | :marked_ready => @come_back()
    else => {}
  }
}

fn Facts.awaits_answer(self, is_author: Bool) -> Bool {
  @awaits_details or (@awaits_author and is_author)
}

fn Facts.note_any_answer(edit self, is_author: Bool) {
  if @awaits_answer(is_author) { @has_answer = true }
  @awaits_details = false
  if is_author { @awaits_author = false }
}

// Whatever was sent back to the contributors has had a response, even if that's only "the failure
// is unrelated".
fn Facts.come_back(edit self) {
  @has_contributor = true
  @clear_demands()
  if @floor == :handed_over { @floor = :open }
}

// These change the item itself, so they count whoever did them.
fn Facts.note_change(edit self, act: Act) {
  match act {
    :pushed => @failing_checks.clear()
    :marked_draft => {
      @is_draft = true
      @is_draft_taken_on = false
    }
    :marked_ready => @is_draft = false
    :unlabeled_needs_details(label) => @asking_labels.retain(other => other != label)
    :check_failed(name) => @failing_checks.push_unique(name)
    :check_cleared(name) => @failing_checks.retain(failing => failing != name)
    :linked(blocker) => @blockers.push_unique(blocker)
    :unlinked(blocker) | :blocker_closed(blocker) => @blockers.retain(other => other != blocker)
    else => {}
  }
}

fn Facts.note(edit self, event: Event) {
  @note_change(event.act)
  match event.role {
    :maintainer => @note_maintainer(event.act, event.review_id)
    :contributor => @note_contributor(event.act, event.is_by_author)
    :robot => {}
  }
}

// The first event of a post, and the turn and the blockers that it found.
type Post { first: Event, turn: Turn, blockers: List<ItemName> }

fn Post.has(self, event: Event) -> Bool {
  event.source is :post(_)
    and event.source == @first.source
    and event.at == @first.at
    and event.by == @first.by
}

fn Post.leaves_turn(self, facts: Facts) -> Bool {
  is_swap = @turn.holder == :another_item and not facts.blockers.any(kept => @blockers.has(kept))
  facts.holder() == @turn.holder and not is_swap
}

// `post` is the one that the last event was in. `answering_votes` are the votes that answered a
// request for details.
pub type Conversation {
  facts: Facts,
  pub readonly turn: Turn,
  post: Post? = none,
  pub readonly answering_votes: List<Event> = [],
}
  claim @turn.holder == @facts.holder()
  claim if @post is some(post) and post.leaves_turn(@facts) { @turn == post.turn }

fn Conversation.new(opening: Event) -> Conversation {
  var facts = Facts { is_by_contributor: opening.role == :contributor }
  facts.note(opening)
  Conversation { facts, turn: Turn { holder: facts.holder(), handover: opening } }
}

pub fn Conversation.blockers(self) -> [ItemName] { @facts.blockers }

fn Conversation.after(take self, event: Event) -> Conversation {
  claim if is_robot_comment_or_approval(event) { identical(result, old self) }

  // **A promise or an approval takes the turn,** unless the item is blocked. The wait begins with
  // it, or goes on if the turn was already the maintainer's, or was when its post began.
  claim if is_promise_or_approval(event) {
    if not (old self).blockers().is_empty() {
      result.turn.holder == :another_item
    } else if (old @turn).holder == :maintainer {
      result.turn == old @turn
    } else if old @post is some(post) and post.has(event) and post.turn.holder == :maintainer {
      result.turn == post.turn
    } else {
      result.turn == Turn { holder: :maintainer, handover: event }
    }
  }

  // **A nudge leaves the wait running.**
  claim if is_nudge(event, (old @turn).holder) { result.turn == old @turn }

  if event.role == :robot and event.act is :commented(_) | :approved { return self }

  var facts = take @facts, post = take @post, answering_votes = take @answering_votes
  if event.source is not :post(_) {
    post = none
  } else if post?.has(event) != true {
    post = Post { first: event, turn: @turn, blockers: facts.blockers }
  }

  if event.act == :voted and facts.awaits_answer(event.is_by_author) { answering_votes.push(event) }
  facts.note(event)
  holder = facts.holder()

  // A nudge doesn't restart the wait, but nobody was waiting while the item was closed.
  is_handover = holder != @turn.holder or event.act == :reopened
  turn = if post is some(found) and found.leaves_turn(facts) {
    found.turn
  } else if is_handover {
    Turn { holder, handover: event }
  } else {
    @turn
  }

  Conversation { facts, turn, post, answering_votes }
}

// `events` are what followed the opening, in the order in which they happened.
pub fn replay(opening: Event, events: [Event]) -> Conversation {
  claim identical(result, replayed(opening, events))
  claim sums_up(result.facts, [opening] + events)

  // **The turn is the one that README.md's table gives,** so a request, a draft and a failed check
  // each hand it to a contributor.
  claim result.turn.holder == holder_by_table([opening] + events, opening.role)
  claim every blocker: ItemName {
    result.blockers().has(blocker) == is_linked_to([opening] + events, blocker)
  }

  // **The wait begins with the last event that changed the holder,** or that reopened the item. A
  // post that leaves the turn where it found it changes nothing.
  claim result.turn.handover == last_handover(opening, events)

  // **Nothing is left to a contributor without a cause.**
  claim if result.turn.holder == :contributor {
    may_hand_back(opening) or events.any(may_hand_back)
  }

  // **An answer returns the turn,** and it stays returned until a maintainer acts. The author's
  // does so whoever has commented in between.
  claim every request in 0..events.size {
    every answer in request + 1..events.size {
      if is_unseen_answer(events, request, answer) { result.turn.holder == :maintainer }
    }
  }

  // **Each vote that answers is found.**
  claim has_answering_votes(result, events, events.size)

  // **What a maintainer took on isn't a contributor's,** until something new hands it back.
  claim every start in 0..events.size {
    if is_still_taken_on(events, start) { result.turn.holder != :contributor }
  }

  // **A request on a contributor's item isn't the maintainer's,** until something takes it back.
  claim every start in 0..events.size {
    if is_contributor_comment(opening) and is_still_sent_back(events, start) {
      result.turn.holder != :maintainer
    }
  }

  // **Taking a label off withdraws neither a request for changes nor another label's request.**
  // A vote withdraws no request for changes either, but it returns the turn if it's an answer.
  claim if is_contributor_comment(opening) and has_review_or_label_request([opening] + events) {
    result.turn.holder != :maintainer
      or (events.any(is_vote) and has_unseen_answer([opening] + events))
  }

  var conversation = Conversation(opening)
  for done, event in events {
    invariant identical(conversation, replayed(opening, events[..done]))
    invariant has_answering_votes(conversation, events, done)
    invariant every request in 0..done {
      if is_open_request(events, request, done) { conversation.facts.awaits_details }
    }

    invariant every request in 0..done {
      if is_open_to_author(events, request, done) { conversation.facts.awaits_author }
    }

    invariant every request in 0..done {
      every answer in request + 1..done {
        if is_unseen_answer(events[..done], request, answer) { conversation.facts.has_answer }
      }
    }

    invariant every start in 0..done {
      if is_still_taken_on(events[..done], start) {
        leaves_contributors_nothing(conversation.facts)
      }
    }

    invariant every start in 0..done {
      if is_still_sent_back(events[..done], start) {
        conversation.facts.is_sent_back() and not conversation.facts.has_answer
      }
    }

    invariant conversation.facts.asking_labels.is_empty()
      or conversation.facts.floor == :handed_over
    invariant if not conversation.facts.asking_reviews.is_empty()
        or not conversation.facts.asking_labels.is_empty() {
      conversation.facts.floor != :question
        and (not conversation.facts.has_answer or events[..done].any(is_vote))
    }

    // The facts sum up the events so far, as the table reads them.
    invariant if is_contributor_comment(opening) { conversation.facts.has_contributor }
    invariant conversation.facts.is_by_contributor == (opening.role == :contributor)
    invariant sums_up(conversation.facts, [opening] + events[..done])
    invariant has_wait_of(conversation, opening, events[..done])
    invariant may_hand_back(opening)
      or events[..done].any(may_hand_back)
      or leaves_contributors_nothing(conversation.facts)

    proof holder_follows_table(conversation.facts, [opening] + events[..done], opening.role)
    proof sums_up_one_more(conversation, [opening] + events[..done], event)
    proof wait_after_one_more(conversation, opening, events[..done], event)
    prove events[..done + 1] == events[..done] + [event]
    prove [opening] + events[..done + 1] == [opening] + events[..done] + [event]
    conversation = conversation.after(event)
    proof holder_follows_table(conversation.facts, [opening] + events[..done + 1], opening.role)
  }

  proof holder_follows_table(conversation.facts, [opening] + events, opening.role)
  conversation
}

// **A comment or a review that leaves the turn where it found it doesn't restart the wait,** unless
// the item is blocked, and by none of the same items.
pub proof fn post_keeps_wait(opening: Event, events: [Event], start: Int) {
  require is_last_post(events, start)

  spec was = replay(opening, events[..start])
  spec now = replay(opening, events)
  claim if now.turn.holder == was.turn.holder
      and (now.turn.holder != :another_item
        or now.blockers().any(kept => was.blockers().has(kept))) {
    now.turn == was.turn
  }

  last_post_starts_there(events, start)
}

// **A vote changes no turn and no wait,** unless it answers a request for details.
pub proof fn vote_keeps_turn(opening: Event, events: [Event]) {
  require not events.is_empty()

  spec (earlier, last) = (events[..events.size - 1], events[events.size - 1])
  claim if is_vote(last)
      and not stands([opening] + earlier, is_request, is_contributor_comment)
      and not (last.is_by_author and stands([opening] + earlier, is_request, is_author_comment)) {
    replay(opening, events).turn == replay(opening, earlier).turn
  }
}

// **A dismissal changes no turn and no wait,** unless a maintainer withdraws a request that still
// stood. All it can do then is to hand over a contributor's turn, with a wait that begins there.
pub proof fn dismissal_only_withdraws(opening: Event, events: [Event]) {
  require not events.is_empty()

  spec (earlier, last) = (events[..events.size - 1], events[events.size - 1])
  spec (was, now) = (replay(opening, earlier).turn, replay(opening, events).turn)
  claim if last.act is :dismissed_request(id) and last.source == :record and now != was {
    last.role == :maintainer
      and is_wanting([opening] + earlier, id)
      and was.holder == :contributor
      and now == Turn { holder: :maintainer, handover: last }
  }
}

// **Robots' comments, promises and approvals count for nothing.** Without them, the holder and the
// handover are the same.
pub proof fn robot_comments_and_approvals_are_ignored(opening: Event, events: [Event]) {
  claim replay(opening, events).turn
    == replay(opening, events.filter(event => not is_robot_comment_or_approval(event))).turn

  replayed_without_robots(opening, events)
}
