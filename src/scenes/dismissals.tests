// Reviews that have been dismissed.
import server/scenarios { Peers }
import ../fake_github
import ./moves { Move, Remark, ReviewMove, Verdict, open_pull_request, play }
import ./setup { mine_from_the_start, status, with_items }

with scenarios
with Peers = fake_github.new()

test "an approval still counts once a robot's push has dismissed it" {
  with_items([:pull_request, :issue, :issue], () => {
    Peers.comment(1, day: 2, "bob", "Is this right?")
    Peers.review(1, day: 3, "ann", "approved", "Looks good.")
    Peers.push(1, day: 20, "dependabot[bot]")
    Peers.dismiss(1, day: 20, "dependabot[bot]")
    expect status(1) == mine_from_the_start
  })
}

test "an approved draft stays mine once its author's push has dismissed the approval" {
  with_items([:draft, :issue, :issue], () => {
    Peers.review(1, day: 2, "ann", "approved")
    approved = status(1)
    Peers.push(1, day: 4, "bob")
    Peers.dismiss(1, day: 4, "bob")
    expect status(1) == approved
    expect approved == "Waiting on you for 27 days, since ann approved it on 2027-02-02"
  })
}

test "dismissing my request for changes withdraws just that request, from then on" {
  with_items([:pull_request, :issue, :issue], () => {
    Peers.review(1, day: 2, "ann", "changes_requested", "This leaks memory.")
    line = match each(Meanwhile.all) {
      :nothing =>
        "Waiting on you for 8 days, since ann dismissed a request for changes on 2027-02-21"
      :push => {
        Peers.push(1, day: 20, "bob")
        "Waiting on you for 9 days, since bob pushed on 2027-02-20"
      }
      :question => {
        Peers.comment(1, day: 20, "ann", "Which OS?")
        "Waiting on a contributor for 27 days, since ann requested changes on 2027-02-02"
      }
    }

    Peers.dismiss(1, day: 21, "ann")
    expect status(1) == line
  })
}

type Meanwhile = nothing | push | question

test "a request for details in a dismissed review stands" {
  with_items([:pull_request, :issue, :issue], () => {
    Peers.review(1, day: 2, "ann", "changes_requested", "Please rebase.")
    Peers.dismiss(1, day: 21, "ann")
    expect status(1)
      == "Waiting on a contributor for 27 days, since ann requested changes on 2027-02-02"
  })
}

type ReviewMoves = List<ReviewMove> where it.size <= 4

test "any dismissal but mine of a request for changes changes nothing, then or later" (
  earlier: ReviewMoves,
  review: (Verdict, Remark?),
  later: ReviewMoves,
  is_draft: Bool,
) {
  set_time_limit(120s)
  with_items([:pull_request, :issue, :issue], () => {
    dismissers: [Str] = ["nobody", "bob", if review.0 == :approved { "ann" } else { "ci[bot]" }]
    lines = dismissers.map(login => {
      open_pull_request(earlier + [Move.reviews(review.0, review.1)], is_draft)
      id = earlier.count(move => move is :reviews(_, _))
      if login != "nobody" { Peers.dismiss(1, day: 7, login, id) }
      for index, move in later { play(move, day: 8 + index) }
      status(1, cache: login[..2])
    })

    expect lines[1] == lines[0] and lines[2] == lines[0]
  })
}

test "my dismissals leave each turn and wait as it was, or else hand me the turn just then" (
  earlier: ReviewMoves,
  later: ReviewMoves,
  is_draft: Bool,
) {
  set_time_limit(120s)
  with_items([:pull_request, :issue, :issue], () => {
    moves = earlier + [Move.reviews(:changes_requested, none)] + later
    open_pull_request(moves, is_draft)
    var was = status(1)
    for id in 0..moves.count(move => move is :reviews(_, _)) {
      Peers.dismiss(1, day: 20, "ann", id)
      now = status(1)
      if now != was {
        expect was.starts_with("Waiting on a contributor")
        expect now
          == "Waiting on you for 9 days, since ann dismissed a request for changes on 2027-02-20"
      }

      was = now
    }
  })
}
