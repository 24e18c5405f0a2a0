// Promises and links in a maintainer's words.
import server/scenarios { Peers }
import ../fake_github
import ./setup { mine_from_the_start, status, with_items }

with scenarios
with Peers = fake_github.new()

test "my promise keeps the turn after a question, however it's put" {
  with_items([:issue, :issue, :issue], () => {
    promise = each(
      "Yes—I'll fix it.",
      "Hmm...I'll fix it.",
      "Yes, we'll fix it.",
      "I'm going to fix it.",
      "Let me look into it.",
      "Will do.",
      "Will merge tomorrow.",
    )
    Peers.comment(1, day: 2, "bob", "Can this be fixed?")
    Peers.comment(1, day: 5, "ann", promise)
    expect status(1) == mine_from_the_start
  })
}

test "a reply that only looks like a promise hands the turn over" {
  with_items([:issue, :issue, :issue], () => {
    reply = each(
      "I'm not going to fix it.",
      "We'll see.",
      "That will do.",
      "Will will fix it.",
      "Will not fix.",
      "Let me know.",
    )
    Peers.comment(1, day: 2, "bob", "Can this be fixed?")
    Peers.comment(1, day: 5, "ann", reply)
    deed = if reply == "Let me know." { "asked for details" } else { "replied" }
    expect status(1) == "Waiting on a contributor for 24 days, since ann {deed} on 2027-02-05"
  })
}

test "what somebody else will do isn't my promise" {
  with_items([:pull_request, :issue, :issue], () => {
    (text, line) = each(
      (
        each(
          "Emily will fix the tests.",
          "José will fix the tests.",
          "`git rebase main` will fix that.",
        ),
        "Waiting on a contributor for 27 days, since ann requested changes on 2027-02-02",
      ),
      (
        each("I really will fix the tests.", "@bob will fix the tests."),
        "Waiting on you for 24 days, since ann took it on on 2027-02-05",
      ),
    )
    Peers.review(1, day: 2, "ann", "changes_requested")
    Peers.comment(1, day: 5, "ann", text)
    expect status(1) == line
  })
}

test "a polite promise is no request, though a request may stand beside one" {
  with_items([:issue, :issue, :issue], () => {
    (text, line) = each(
      (
        each("Please bear with me, I'll fix it next week.", "I'll fix it, please be patient."),
        mine_from_the_start,
      ),
      (
        each(
          "I'll fix it, but please attach a log.",
          "Please attach a log and I'll fix it.",
          "Attach a log, please.",
        ),
        "Waiting on a contributor for 24 days, since ann asked for details on 2027-02-05",
      ),
    )
    Peers.comment(1, day: 5, "ann", text)
    expect status(1) == line
  })
}

test "another item's blocker doesn't block this one" {
  with_items([:issue, :issue, :issue], () => {
    (text, line) = each(
      (
        each(
          "Note that #3 is blocked by #2.",
          "#3 still depends on #2.",
          "- [ ] #3 (blocked by #2)",
        ),
        mine_from_the_start,
      ),
      (
        each("#1 is blocked by #2.", "Like #3, this is blocked by #2.", "Fixes #3, depends on #2."),
        "Waiting on #2 for 24 days, since ann said that #2 blocks it on 2027-02-05",
      ),
    )
    Peers.comment(1, day: 5, "ann", text)
    expect status(1) == line
  })
}

test "a denial about another item lifts nothing here" {
  with_items([:issue, :issue, :issue], () => {
    Peers.comment(1, day: 2, "ann", "Blocked by #2.")
    Peers.comment(1, day: 5, "ann", "#3 is not blocked by #2.")
    expect status(1) == "Waiting on #2 for 27 days, since ann said that #2 blocks it on 2027-02-02"
  })
}

// README.md gives these two among the known limits.
test "a link in brackets is taken for that of the item before it" {
  with_items([:issue, :issue, :issue], () => {
    Peers.comment(1, day: 5, "ann", "Closes #3 (depends on #2)")
    expect status(1) == mine_from_the_start
  })
}

test "what I will need is taken for a promise" {
  with_items([:issue, :issue, :issue], () => {
    Peers.comment(1, day: 2, "ann", "Which OS?")
    Peers.comment(1, day: 5, "ann", "Will need a log.")
    expect status(1) == "Waiting on you for 24 days, since ann took it on on 2027-02-05"
  })
}
