// Blockers that are missing, hidden or too many.
import server/scenarios { Behavior, Peers, checkpoint, run_command, set_peer_behavior }
import ../fake_github
import ./setup { mine_from_the_start, status, up_to_date, with_items, with_project }

with scenarios
with Peers = fake_github.new()

test "a blocker that doesn't exist holds nothing" {
  with_project(() => {
    Peers.comment(4, day: 11, "ann", "Blocked by #404 and bob/private#1")
    expect run_command("ann/kite") == up_to_date
  })
}

// As in "#101 #102 #103".
fn numbers(first: Int, last: Int) -> Text {
  List.filled_by(last - first + 1, index => "#{first + index}").join(" ")
}

test "a stranger's 500 blockers cost 20 calls" {
  with_items([:issue, :issue], () => {
    Peers.describe(1, "Depends on {numbers(1000, 1499)}")
    since = checkpoint()
    expect status(1) == mine_from_the_start

    calls = since.outgoing_calls("GET /repos/ann/kite/issues/")
    asked = calls.filter(call => not call.contains("/timeline"))
    expect asked.size == 20
    for index, call in asked { expect call.contains("/issues/{1000 + index}") }
  })
}

test "the author's 20th blocker counts, and the 21st only if a maintainer names it" {
  with_items([:issue, :issue], () => {
    Peers.describe(1, "Depends on {numbers(101, 119)} #2")
    expect status(1) == "Waiting on #2 for 28 days, since bob said that #2 blocks it on 2027-02-01"

    Peers.describe(1, "Depends on {numbers(101, 120)} #2")
    expect status(1) == mine_from_the_start

    Peers.comment(1, day: 3, "ann", "Blocked by #2.")
    expect status(1) == "Waiting on #2 for 26 days, since ann said that #2 blocks it on 2027-02-03"
  })
}

test "a blocker that I may not see holds nothing, and leaves the list complete" {
  with_items([:issue, :issue], () => {
    Peers.comment(1, day: 2, "ann", "Blocked by corp/lib#3.")
    set_peer_behavior("github", Behavior {
      path: "/repos/corp/",
      response: :status(each(403, 451)),
    })

    expect status(1) == mine_from_the_start
  })
}

test "any other trouble with a blocker, or a refusal in my own project, makes the list incomplete" {
  with_items([:issue, :issue], () => {
    project = each("corp/lib", "ann/other", "Ann/Kite")
    status = each(400, 401, 403, 404, 410, 422, 429, 451, 500)
    Peers.comment(1, day: 2, "ann", "Blocked by {project}#3.")
    path = "/repos/{project.lower_ascii()}/issues/3"
    set_peer_behavior("github", Behavior { path, response: :status(status) })

    is_missing = status is 404 | 410 or (status is 403 | 451 and project != "Ann/Kite")
    run = run_command("ann/kite --all")
    expect run.exit_code == if is_missing { 0 } else { 3 }
    expect run.stdout.starts_with("INCOMPLETE") == not is_missing
  })
}

test "a blocker's 403 that's about the rate limit begins a pause" {
  with_items([:issue, :issue], () => {
    Peers.comment(1, day: 2, "ann", "Blocked by corp/lib#3.")
    refusal = Behavior { path: "/repos/corp/", response: :status(403) }
    set_peer_behavior(
      "github",
      each(
        Behavior { ..refusal, body: `{"message": "API rate limit exceeded"}` },
        Behavior { ..refusal, headers: [("retry-after", "300")] },
      ),
    )
    run = run_command("ann/kite --all")
    expect run.exit_code == 3 and run.stdout.starts_with("INCOMPLETE")

    since = checkpoint()
    expect run_command("ann/kite").exit_code == 3 and since.outgoing_calls("GET").is_empty()
  })
}

test "a link to a mirror names no blocker, and doesn't hide the one beside it" {
  with_items([:issue, :issue], () => {
    blocked = "Waiting on #2 for 27 days, since ann said that #2 blocks it on 2027-02-02"
    (blockers, line) = each(
      ("https://mirror.example/ann/kite/issues/2", mine_from_the_start),
      ("https://tracker.example/ann/kite/issues/2", blocked),
      ("https://mirror.example/ann/kite/issues/7 and #2", blocked),
    )
    Peers.comment(1, day: 2, "ann", "Blocked by {blockers}")
    expect status(1) == line
  })
}
