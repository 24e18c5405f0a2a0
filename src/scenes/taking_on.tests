// Taking on a pull request, by a promise or an approval.
import server/scenarios { Peers, run_command }
import ../fake_github
import ./setup { fail_check, mine_from_the_start, status, with_failing_pull_request, with_items }

with scenarios
with Peers = fake_github.new()

test "a promise takes on a failed check, and brings the item into the evening" {
  with_failing_pull_request(() => {
    Peers.comment(1, day: 3, "ann", "The failure is unrelated. I'll merge this tomorrow.")
    expect status(1) == "Waiting on you for 26 days, since ann took it on on 2027-02-03"
    expect run_command("ann/kite").stdout.contains("Tonight: 30 of 60 min\n\n#1 Item 1")
  })
}

test "an approval takes on a failed check, until it fails again" {
  with_failing_pull_request(() => {
    Peers.review(1, day: 3, "ann", "approved")
    expect status(1) == "Waiting on you for 26 days, since ann approved it on 2027-02-03"

    fail_check(day: 4)
    expect status(1)
      == `Waiting on a contributor for 25 days, since the check "test" failed on 2027-02-04`
  })
}

test "a promise doesn't restart a wait that was already the maintainer's" {
  with_items([:pull_request], () => {
    Peers.comment(1, day: 2, "bob", "Is the approach right?")
    fail_check(day: 3)
    Peers.comment(1, day: 4, "ann", "Yes. I'll fix the test myself.")
    expect status(1) == mine_from_the_start
  })
}

test "a draft that was taken on is the maintainer's, until they request changes" {
  with_items([:draft], () => {
    Peers.comment(1, day: 3, "ann", "I'll finish this myself.")
    Peers.push(1, day: 4, "bob")
    expect status(1) == "Waiting on you for 26 days, since ann took it on on 2027-02-03"

    Peers.review(1, day: 5, "ann", "changes_requested")
    Peers.push(1, day: 6, "bob")
    expect status(1)
      == "Waiting on a contributor for 24 days, since ann requested changes on 2027-02-05"
  })
}

test "a blocker holds a pull request that was taken on, until it closes" {
  with_failing_pull_request(() => {
    Peers.open(9, day: 1)
    Peers.comment(1, day: 3, "ann", "Blocked by #9. I'll merge it after that.")
    expect status(1).starts_with("Waiting on #9 for 26 days")

    Peers.close(9, day: 5)
    expect status(1) == "Waiting on you for 24 days, since its blocker #9 was closed on 2027-02-05"
  })
}

test "a robot's approval and promise take nothing on" {
  with_failing_pull_request(() => {
    Peers.review(1, day: 3, "merger[bot]", "approved", "I'll merge this.")
    expect status(1)
      == `Waiting on a contributor for 27 days, since the check "test" failed on 2027-02-02`
  })
}

test "a failed check still counts once a label that asks for details is taken off" {
  with_items([:pull_request], () => {
    Peers.label(1, day: 2, "ann", "labeled", "needs info")
    fail_check(day: 3)
    Peers.label(1, day: 4, "ann", "unlabeled", "needs info")
    expect status(1)
      == "Waiting on a contributor for 27 days, since ann labeled it as needing details on 2027-02-02"
  })
}

test "a promise or an approval that asks for something doesn't take on a failed check" {
  with_failing_pull_request(() => {
    Peers.comment(1, day: 3, "ann", "Could you rebase? I'll merge it then.")
    Peers.review(1, day: 4, "ann", "approved", "Please rebase.")
    expect status(1)
      == `Waiting on a contributor for 27 days, since the check "test" failed on 2027-02-02`
  })
}

test "an approval that asks for something doesn't restart a contributor's wait" {
  with_items([:pull_request], () => {
    Peers.review(1, day: 2, "ann", "changes_requested")
    Peers.review(1, day: 4, "ann", "approved", "Please rebase.")
    expect status(1)
      == "Waiting on a contributor for 27 days, since ann requested changes on 2027-02-02"
  })
}

test "a draft is its author's after they push" {
  with_items([:draft], () => {
    Peers.push(1, day: 4, "bob")
    expect status(1)
      == "Waiting on a contributor for 28 days, since bob made it a draft on 2027-02-01"
  })
}
