// What a vote such as "+1" does, and what it leaves alone.
import server/scenarios { Peers, run_command }
import ../fake_github
import ./setup { expect_prints, help_wanted, status, with_first_list }

with scenarios
with Peers = fake_github.new()

test "votes don't end a mark, and a comment that says more does" {
  with_first_list([:issue, :pull_request], help_wanted, () => {
    expect_prints("--aside 1", "#1 is set aside\n")
    votes: [(Int, Str, Str)] = [(4, "cy", "+1"), (5, "cy", "Me too!!"), (6, "bob", " 👍\n")]
    for (day, login, vote) in votes {
      Peers.comment(1, day, login, vote)
      expect status(1) == "Set aside"
    }

    Peers.comment(1, day: 7, "cy", "+1, and it crashes on Linux too.")
    expect status(1) == "Waiting on you for 23 days, since cy replied on 2027-02-07"
  })
}

test "a vote doesn't end a label's hold, or restart my wait" {
  with_first_list([:issue, :pull_request], help_wanted, () => {
    Peers.label(1, day: 3, "ann", "labeled", "help wanted")
    expect status(1) == "Set aside by a label"
    Peers.comment(1, day: 4, "cy", "Same here.")
    expect status(1) == "Set aside by a label"
    Peers.label(1, day: 5, "ann", "unlabeled", "help wanted")
    expect status(1) == "Waiting on you for 29 days, since bob opened it on 2027-02-01"
  })
}

test "a vote doesn't respond to a request for changes" {
  with_first_list([:issue, :pull_request], help_wanted, () => {
    Peers.review(2, day: 3, "ann", "changes_requested")
    Peers.comment(2, day: 4, "bob", ":+1:")
    expect status(2)
      == "Waiting on a contributor for 27 days, since ann requested changes on 2027-02-03"
    Peers.push(2, day: 5, "bob")
    expect status(2) == "Waiting on you for 25 days, since bob pushed on 2027-02-05"
  })
}

test "a vote doesn't respond to a failed check" {
  with_first_list([:issue, :pull_request], help_wanted, () => {
    Peers.finish_check(2, day: 3, "failure", name: "test")
    Peers.comment(2, day: 4, "cy", "BUMP")
    expect status(2)
      == `Waiting on a contributor for 27 days, since the check "test" failed on 2027-02-03`
  })
}

test "a vote doesn't respond to my reply to a question" {
  with_first_list([:issue, :pull_request], help_wanted, () => {
    Peers.comment(1, day: 3, "cy", "How do I turn it off?")
    Peers.comment(1, day: 4, "ann", "Use the red switch.")
    Peers.comment(1, day: 5, "cy", "👍")
    expect status(1) == "Waiting on a contributor for 26 days, since ann replied on 2027-02-04"
  })
}

test "other wordings, reviews and comments on lines aren't votes" {
  with_first_list([:issue, :pull_request], help_wanted, () => {
    expect_prints("--aside 1,2", "#1 is set aside\n#2 is set aside\n")
    text = each("+10", "+1 +1", "bump the version", "Me too?")
    Peers.comment(1, day: 4, "cy", text)
    match each(none, some("commented"), some("approved")) {
      some(state) => Peers.review(2, day: 4, "cy", state, "+1")
      none => Peers.review_a_line(2, day: 4, written: 4, "cy", "+1")
    }

    deed = if text == "Me too?" { "asked a question" } else { "replied" }
    expect status(1) == "Waiting on you for 26 days, since cy {deed} on 2027-02-04"
    expect status(2) == "Waiting on you for 26 days, since cy replied on 2027-02-04"
  })
}

test "a maintainer's +1 isn't a vote" {
  with_first_list([:issue, :pull_request], help_wanted, () => {
    Peers.label(1, day: 3, "ann", "labeled", "help wanted")
    Peers.comment(1, day: 4, "cy", "I have a patch.")
    expect status(1) == "Waiting on you for 26 days, since cy replied on 2027-02-04"
    Peers.comment(1, day: 5, "ann", "+1")
    expect status(1) == "Set aside by a label"
  })
}

test "the author's vote brings back an item that's set aside, if it answers my question" {
  with_first_list([:issue, :pull_request], help_wanted, () => {
    has_label = each(true, false)
    if has_label { Peers.label(1, day: 2, "ann", "labeled", "help wanted") }
    Peers.comment(1, day: 3, "ann", "Does it still happen?")
    Peers.comment(1, day: 4, "cy", "No.")
    Peers.comment(1, day: 5, "ann", "Thanks.")
    if not has_label {
      _ = run_command("ann/kite")
      expect_prints("--aside 1", "#1 is set aside\n")
    }

    Peers.comment(1, day: 6, "cy", "+1")
    expect status(1) == if has_label { "Set aside by a label" } else { "Set aside" }
    Peers.comment(1, day: 7, "bob", "Same here")
    expect status(1) == "Waiting on you for 23 days, since bob replied on 2027-02-07"

    expect_prints("--aside 1", "#1 is set aside\n")
    expect status(1) == "Set aside"
    Peers.comment(1, day: 8, "bob", "👍\u{fe0f}")
    expect status(1) == "Set aside"
  })
}
