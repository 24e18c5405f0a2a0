// Answers to a request for details, and when a wait restarts.
import server/scenarios { Peers }
import ../fake_github
import ./moves { Move, open_pull_request }
import ./setup { mine_from_the_start, status, with_items }

with scenarios
with Peers = fake_github.new()

test "the author's answer returns the turn after a passer-by's comment, but only once" {
  is_draft = each(false, true)
  with_items([if is_draft { :draft } else { :issue }, :issue], () => {
    Peers.comment(1, day: 2, "ann", if is_draft { "Which OS?" } else { "Blocked by #2. Which OS?" })
    Peers.comment(1, day: 3, "cy", "+1")
    Peers.comment(1, day: 4, "ann", "Thanks, cy.")
    Peers.comment(1, day: 5, "bob", "Linux.")
    expect status(1) == "Waiting on you for 24 days, since bob replied on 2027-02-05"

    Peers.comment(1, day: 6, "ann", "Thanks.")
    Peers.comment(1, day: 7, "bob", "Any update?")
    holder = if is_draft { "a contributor" } else { "#2" }
    expect status(1) == "Waiting on {holder} for 23 days, since ann replied on 2027-02-06"
  })
}

test "an approval with a question on a line doesn't restart my wait" {
  with_items([:pull_request], () => {
    Peers.review(1, day: 9, "ann", "approved", lines: ["Why is this needed?"])
    expect status(1) == mine_from_the_start
  })
}

test "a comment that lifts a blocker and promises doesn't restart my wait" {
  with_items([:draft, :issue], () => {
    Peers.comment(1, day: 2, "ann", "Blocked by #2. Which OS?")
    Peers.comment(1, day: 3, "bob", "Linux.")
    Peers.comment(1, day: 9, "ann", "No longer blocked by #2. I'll finish this myself.")
    expect status(1) == "Waiting on you for 26 days, since bob replied on 2027-02-03"
  })
}

test "two comments or reviews aren't one, though they're sent in the same second" {
  with_items([:pull_request], () => {
    if each(false, true) {
      Peers.comment(1, day: 9, "ann", "Why is this needed?")
    } else {
      Peers.review(1, day: 9, "ann", "commented", lines: ["Why is this needed?"])
    }

    Peers.review(1, day: 9, "ann", "approved")
    expect status(1) == "Waiting on you for 20 days, since ann approved it on 2027-02-09"
  })
}

// ## Comments on lines

test "an answer returns the turn, though it was drafted before the last request" {
  with_items([:pull_request], () => {
    Peers.comment(1, day: 2, "ann", "Why is this needed?")
    Peers.comment(1, day: 4, "ann", "Could you answer that?")
    Peers.review_a_line(1, day: 5, written: 3, "bob", "For high winds.")
    expect status(1) == "Waiting on you for 24 days, since bob replied on 2027-02-05"
  })
}

test "a commit from a clock that's ahead doesn't respond to a later request on a line" {
  with_items([:pull_request], () => {
    Peers.commit(1, day: 2, dated: 6)
    Peers.review_a_line(1, day: 3, written: 3, "ann", "Why is this needed?")
    expect status(1)
      == "Waiting on a contributor for 26 days, since ann asked for details on 2027-02-03"
  })
}

test "a question on a review's second line is a request" {
  with_items([:pull_request], () => {
    Peers.review(1, day: 3, "ann", "commented", lines: ["Nice.", "Why is this needed?"])
    expect status(1)
      == "Waiting on a contributor for 26 days, since ann asked for details on 2027-02-03"
  })
}

type LineMove = Move where it is :says(_) | :says_on_a_line(_, _) | :commits(_)
type LineMoves = List<LineMove> where it.size <= 6

test "a comment on a line counts as a plain one would, made when its review was sent" (
  moves: LineMoves,
) {
  set_time_limit(120s)
  with_items([], () => {
    open_pull_request(moves)
    with_lines = status(1, cache: "lines")

    open_pull_request(moves.map(move => {
      if move is :says_on_a_line(remark, _) { Move.says(remark) } else { move }
    }))

    expect status(1, cache: "plain") == with_lines
  })
}
