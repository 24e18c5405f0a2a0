type Step = (Role, Act)

fn event_at(hour: Int, step: Step) -> Event {
  Event { at: Moment.epoch() + 1h * hour, role: step.0, act: step.1 }
}

// Replays one step an hour, and returns the holder and the hour at which the wait began.
fn turn_after(steps: [Step]) -> (Holder, Int) {
  events = List.filled_by(steps.size, hour => event_at(hour, steps[hour]))
  turn = replay(events[0], events[1..]).turn
  (turn.holder, (turn.handover.at - Moment.epoch()) / 1h)
}

const report: Step = (:contributor, :opened(:tells))
const request: Step = (:maintainer, :commented(:asks))
const remark: Step = (:maintainer, :commented(:tells))
const promise: Step = (:maintainer, :commented(:promises))
const comment: Step = (:contributor, :commented(:tells))
const question: Step = (:contributor, :commented(:asks))

test "a new item waits on the maintainer, whoever opened it" {
  expect turn_after([(each(Role.all), :opened(each(Tone.all)))]) == (:maintainer, 0)
}

test "a request hands the turn over, and the answer returns it" {
  asking: Step = (:maintainer, each(Act.commented(:asks), Act.labeled_needs_details("needs info")))
  expect turn_after([report, asking]) == (:contributor, 1)
  expect turn_after([report, asking, comment]) == (:maintainer, 2)
  expect turn_after([report, asking, comment, asking]) == (:contributor, 3)
}

test "a nudge from either side doesn't restart the wait" {
  expect turn_after([report, comment, question]) == (:maintainer, 0)
  expect turn_after([report, request, request, remark]) == (:contributor, 1)
}

test "a remark hands the turn over only if it replies to a question" {
  expect turn_after([report, remark]) == (:maintainer, 0)
  expect turn_after([report, question, comment, remark]) == (:contributor, 3)
  expect turn_after([(:contributor, :opened(:asks)), remark]) == (:contributor, 1)
  expect turn_after([report, question, remark, comment]) == (:maintainer, 3)
}

test "a promise keeps the turn, or takes it back" {
  expect turn_after([report, question, promise]) == (:maintainer, 0)
  expect turn_after([report, request, promise]) == (:maintainer, 2)
}

test "taking the label off takes the turn back" {
  expect turn_after([report, request, (:maintainer, :unlabeled_needs_details("needs info"))])
    == (:maintainer, 2)
}

test "of two labels, taking off the last that still asks takes the turn back" {
  add_a: Step = (:maintainer, :labeled_needs_details("a"))
  add_b: Step = (:maintainer, :labeled_needs_details("b"))
  remove_a: Step = (each(Role.maintainer, Role.robot), :unlabeled_needs_details("a"))
  remove_b: Step = (:maintainer, :unlabeled_needs_details("b"))
  expect turn_after([report, add_a, add_b, remove_b]) == (:contributor, 1)
  expect turn_after([report, add_a, add_b, remove_a, remove_b]) == (:maintainer, 4)
  expect turn_after([report, add_a, comment, add_b, remove_b]) == (:maintainer, 4)
}

test "a maintainer who is talking to nobody keeps the turn" {
  note: Step = (:maintainer, :opened(:tells))
  expect turn_after([note, request]) == (:maintainer, 0)
  expect turn_after([note, comment, request]) == (:contributor, 2)
}

test "a robot neither asks nor answers" {
  robot: Step =
    (:robot, each(Act.commented(each(Tone.all)), Act.labeled_needs_details("needs info")))
  expect turn_after([report, robot]) == (:maintainer, 0)
  expect turn_after([report, request, robot]) == (:contributor, 1)
}

test "reopening restarts the wait" {
  expect turn_after([report, (:maintainer, :reopened)]) == (:maintainer, 1)
  expect turn_after([report, request, (:maintainer, :reopened)]) == (:contributor, 2)
  expect turn_after([report, request, (:contributor, :reopened)]) == (:maintainer, 2)
}

// ## Pull requests

const changes: Step = (:maintainer, :requested_changes)
const approval: Step = (:maintainer, :approved)
const push: Step = (:contributor, :pushed)
const draft: Step = (:contributor, :marked_draft)
const lint_fails: Step = (:robot, :check_failed("lint"))

test "requested changes wait for the contributor's next move" {
  move: Step = (:contributor, each(Act.pushed, Act.requested_review, Act.commented(:tells)))
  expect turn_after([report, changes]) == (:contributor, 1)
  expect turn_after([report, changes, move]) == (:maintainer, 2)
  expect turn_after([report, changes, (:robot, :pushed)]) == (:contributor, 1)
}

test "an approved pull request waits to be merged" {
  expect turn_after([report, changes, approval]) == (:maintainer, 2)
}

test "a draft is its author's until it's ready, or they ask something" {
  expect turn_after([report, draft, push, comment]) == (:contributor, 1)
  expect turn_after([report, draft, (:contributor, :marked_ready)]) == (:maintainer, 2)
  expect turn_after([report, draft, question]) == (:maintainer, 2)
}

test "a failed check is the contributor's until it clears or they respond" {
  lint_clears: Step = (:robot, :check_cleared("lint"))
  expect turn_after([report, lint_fails]) == (:contributor, 1)
  expect turn_after([report, lint_fails, each(lint_clears, push, comment)]) == (:maintainer, 2)
  expect turn_after([report, lint_fails, (:robot, :check_cleared("docs"))]) == (:contributor, 1)
}

test "a failed check stays with the maintainer if no contributor wrote the change" {
  opening: Step = (each(Role.maintainer, Role.robot), :opened(:tells))
  expect turn_after([opening, comment, lint_fails]) == (:maintainer, 0)
}

test "an answer outranks a draft and a failed check, until the maintainer has seen it" {
  setback = each(draft, lint_fails)
  expect turn_after([report, setback, request, comment]) == (:maintainer, 3)
  expect turn_after([report, request, comment, setback]) == (:maintainer, 2)
  expect turn_after([report, request, comment, setback, remark]) == (:contributor, 4)
}

test "a promise or an approval takes on a draft and the checks that have failed so far" {
  setback = each(draft, lint_fails)
  taking_on = each(promise, approval)
  expect turn_after([report, setback, taking_on]) == (:maintainer, 2)
  expect turn_after([report, setback, taking_on, each(push, comment, remark)]) == (:maintainer, 2)
  expect turn_after([report, setback, question, taking_on]) == (:maintainer, 2)
  expect turn_after([report, setback, taking_on, each(draft, lint_fails)]) == (:contributor, 3)
}

test "a draft that was taken on counts again once details or changes are asked for" {
  asking = each(request, changes, (Role.maintainer, Act.labeled_needs_details("needs info")))
  expect turn_after([report, draft, promise, asking, push]) == (:contributor, 3)
  expect turn_after([report, draft, promise, asking, push, promise]) == (:maintainer, 5)
}

test "a draft that was taken on stays so after a reply, or a failure that's mended" {
  expect turn_after([report, draft, promise, question, remark, push]) == (:maintainer, 5)
  expect turn_after([report, draft, promise, lint_fails, push]) == (:maintainer, 4)
}

test "taking the label off takes on neither a draft nor a failed check" {
  label: Step = (:maintainer, :labeled_needs_details("needs info"))
  unlabel: Step = (:maintainer, :unlabeled_needs_details("needs info"))
  expect turn_after([report, label, each(draft, lint_fails), unlabel]) == (:contributor, 1)
  expect turn_after([report, draft, promise, label, unlabel]) == (:contributor, 3)
}

test "only a maintainer can take a pull request on" {
  other: Step = (each(Role.robot, Role.contributor), each(Act.approved, Act.commented(:promises)))
  expect turn_after([report, draft, other]) == (:contributor, 1)
}

// ## Votes

const vote: Step = (:contributor, :voted)

test "a vote leaves a contributor's turn as it was" {
  expect turn_after([report, each(changes, lint_fails, draft), vote, vote]) == (:contributor, 1)
  expect turn_after([report, question, remark, vote]) == (:contributor, 2)
  expect turn_after([report, request, comment, changes, vote]) == (:contributor, 3)
}

test "a vote answers a request for details, and settles nothing else" {
  asking: Step = (:maintainer, each(Act.commented(:asks), Act.labeled_needs_details("needs info")))
  expect turn_after([report, asking, vote, remark]) == (:maintainer, 2)

  setback = each(changes, lint_fails)
  expect turn_after([report, setback, asking, vote, vote]) == (:maintainer, 3)
  expect turn_after([report, setback, asking, vote, remark, vote]) == (:contributor, 4)
}

test "on my own item a voter can be asked for something, but a vote hands nothing over" {
  note: Step = (:maintainer, :opened(:tells))
  expect turn_after([note, vote, request]) == (:contributor, 2)
  expect turn_after([note, each(changes, request), vote]) == (:maintainer, 0)
}

// ## Blockers

fn item(number: Int) -> ItemName {
  ItemName { repository: names.Repository { owner: "ann", name: "kite" }, number }
}

fn link(number: Int) -> Step { (:maintainer, :linked(item(number))) }
fn close(number: Int) -> Step { (:robot, :blocker_closed(item(number))) }

test "an item is blocked until its last blocker is gone" {
  expect turn_after([report, link(1), link(2), close(1), question]) == (:another_item, 1)
  expect turn_after([report, link(1), link(2), close(1), close(2)]) == (:maintainer, 4)
  expect turn_after([report, link(1), link(1), (:maintainer, :unlinked(item(1)))])
    == (:maintainer, 3)
}

test "a request outlasts a blocker, and its answer outranks one" {
  expect turn_after([report, request, link(1), close(1)]) == (:contributor, 3)
  expect turn_after([report, request, link(1), comment]) == (:maintainer, 3)
  expect turn_after([report, request, link(1), comment, remark]) == (:another_item, 4)
}
