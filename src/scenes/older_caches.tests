// Caches that an earlier version saved.
import server/scenarios { Peers, checkpoint, run_command, set_peer }
import ../fake_github
import ./setup { age_cache, help_wanted, paragraph_on, status, with_first_list, with_items }

with scenarios
with Peers = fake_github.new()

test "votes are found in an older cache, and only a pull request's timeline is read again" {
  with_first_list([:issue, :pull_request], help_wanted, () => {
    (is_vote, anchor) = each(
      (true, "#issuecomment-7"),
      (false, each("#pullrequestreview-7", "#discussion_r7")),
      (each(false, true), ""),
    )
    Peers.label(1, day: 3, "ann", "labeled", "help wanted")
    Peers.comment(1, day: 4, "cy", "+1")
    Peers.review(2, day: 3, "ann", "changes_requested")
    if is_vote {
      Peers.comment(2, day: 4, "bob", "+1")
    } else {
      Peers.review(2, day: 4, "bob", "commented", "+1")
    }

    _ = run_command("ann/kite")
    age_cache(anchor)
    if anchor != "" {
      set_peer("github", :status(503))
      shown = paragraph_on(2, run_command("ann/kite --all")) else panic("it's in the cache")
      expect shown.contains("Waiting on a contributor") == is_vote
      set_peer("github", :ok)
    }

    since = checkpoint()
    expect status(1) == "Set aside by a label"
    expect status(2)
      .starts_with(if is_vote { "Waiting on a contributor" } else { "Waiting on you" })
    expect since.outgoing_calls("GET /repos/ann/kite/issues/").size == 1
  })
}

test "an older cache's pull request is read again for its dismissals, once" {
  with_items([:pull_request, :issue, :issue], () => {
    Peers.review(1, day: 2, "ann", "changes_requested")
    Peers.comment(1, day: 21, "stale[bot]", "Is this still wanted?")
    _ = run_command("ann/kite")
    age_cache()

    // This leaves the list of items as it was.
    Peers.dismiss(1, day: 21, "ann")
    line = "Waiting on you for 8 days, since ann dismissed a request for changes on 2027-02-21"
    expect status(1) == line
    since = checkpoint()
    expect status(1) == line and since.outgoing_calls("GET /repos/ann/kite/issues/").is_empty()
  })
}
