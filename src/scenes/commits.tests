// Commits that are dated ahead, or that a rebase takes out of the timeline.
import server/scenarios { Peers, wait }
import ../fake_github
import ./moves { ReviewMove, open_pull_request, play }
import ./setup { age_cache, counts, expect_prints, status, with_items }

with scenarios
with Peers = fake_github.new()

// Ann requests changes on the 2nd, Bob pushes on the 3rd, and a list is run.
fn with_met_request(scene: fn()) {
  with_items([:pull_request, :issue, :issue], () => {
    Peers.review(1, day: 2, "ann", "changes_requested")
    Peers.commit(1, day: 3, dated: 3)
    expect status(1) == "Waiting on you for 26 days, since bob pushed on 2027-02-03"
    wait(48h)
    scene()
  })
}

test "a rebase doesn't restart my wait" {
  with_met_request(() => {
    if each(false, true) { age_cache() }
    Peers.rebase(1, day: 30)
    expect status(1) == "Waiting on you for 28 days, since bob pushed on 2027-02-03"
    Peers.comment(1, day: 31, "stale[bot]", "Is this still wanted?")
    expect status(1) == "Waiting on you for 28 days, since bob pushed on 2027-02-03"
  })
}

test "a push still counts after its pull request has been closed, reopened and rebased" {
  with_met_request(() => {
    Peers.close(1, day: 5)
    expect counts().starts_with("ann/kite: 2 waiting on you")
    Peers.reopen(1, day: 10, "ann")
    Peers.rebase(1, day: 30)
    expect status(1) == "Waiting on you for 21 days, since ann reopened it on 2027-02-10"
  })
}

test "a rebase is still a coming back" {
  with_met_request(() => {
    if each(false, true) {
      Peers.review(1, day: 4, "ann", "changes_requested")
    } else {
      expect_prints("--aside 1", "#1 is set aside\n")
    }

    Peers.rebase(1, day: 30)
    expect status(1) == "Waiting on you for 1 day, since bob pushed on 2027-03-02"
  })
}

test "a rebase doesn't make a lost commit's date believable" {
  with_items([:pull_request, :issue, :issue], () => {
    Peers.review(1, day: 2, "ann", "changes_requested")
    Peers.commit(1, day: 3, dated: 30)
    expect status(1) == "Waiting on you for 27 days, since bob pushed on 2027-02-02"
    wait(96h)
    for day in 31..=32 {
      Peers.rebase(1, day)
      expect status(1) == "Waiting on you for 31 days, since bob pushed on 2027-02-02"
    }
  })
}

// Each day has a move, and says whether the commits so far go before it.
type Rewrites = List<(ReviewMove, Bool)> where it.size <= 5

test "once a list has read some commits, it doesn't matter when the timeline loses them" (
  days: Rewrites,
  is_draft: Bool,
) {
  set_time_limit(120s)
  with_items([:pull_request, :issue, :issue], () => {
    lists = [false, true].map(loses_commits => {
      open_pull_request([:reviews(:changes_requested, none), :commits(3)], is_draft)
      var lines: List<Text> = [status(1, cache: "cache-{loses_commits}")]
      for index, (move, is_rewritten) in days {
        if loses_commits and is_rewritten { Peers.drop_commits(1) }
        play(move, day: 4 + index)
        lines.push(status(1, cache: "cache-{loses_commits}"))
      }

      lines
    })

    expect lists[0] == lists[1]
  })
}

test "reading a timeline again for a robot's comment doesn't move a commit that's dated ahead" {
  with_items([:pull_request], () => {
    Peers.review(1, day: 2, "ann", "changes_requested")
    Peers.commit(1, day: 3, dated: 30)
    expect status(1) == "Waiting on you for 27 days, since bob pushed on 2027-02-02"

    wait(48h)
    Peers.comment(1, day: 31, "stale[bot]", "Is this still wanted?")
    expect status(1) == "Waiting on you for 29 days, since bob pushed on 2027-02-02"

    Peers.review(1, day: 31, "ann", "changes_requested")
    wait(48h)
    Peers.commit(1, day: 32, dated: 32)
    expect status(1) == "Waiting on you for 1 day, since bob pushed on 2027-03-04"
  })
}
