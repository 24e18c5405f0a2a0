// Calls to the tracker that fail, and items that change while they're being read.
import server/scenarios {
  Behavior, Peers, checkpoint, run_command, set_peer, set_peer_behavior, wait,
}
import ../fake_github { Surprise }
import ./setup {
  evening_of_an_hour, paragraph_on, status, up_to_date, with_failing_pull_request, with_items,
  with_project,
}

with scenarios
with Peers = fake_github.new()

test "an item that can't be read doesn't hold up the rest" {
  with_project(() => {
    path = "/repos/ann/kite/issues/1/"
    set_peer_behavior(
      "github",
      each(Behavior { path, response: :status(502) }, Behavior { path, body: "<html>" }),
    )
    run = run_command("ann/kite")
    expect run.exit_code == 3 and run.stderr.contains("can't read the timeline of #1")
    expect run.stdout.contains("It leaves out #1.") and run.stdout.contains("#5 Item 5")
  })
}

test "a list is incomplete if it misses a pull request's latest commit, and so its checks" {
  with_failing_pull_request(() => {
    Peers.miss_among_pulls(1)
    run = run_command("ann/kite")
    expect run.exit_code == 3 and run.stderr.contains("can't read the checks of #1")
    expect run.stdout.starts_with("INCOMPLETE")
  })
}

test "a tracker that goes down is given up on" {
  with_project(() => {
    set_peer_behavior("github", Behavior {
      path: "/repos/ann/kite/issues/",
      response: :status(500),
    })

    since = checkpoint()
    expect run_command("ann/kite").exit_code == 3
    expect since.outgoing_calls("GET /repos/ann/kite/issues/").size == 9
  })
}

test "there's no list if the project can't be read" {
  with_project(() => {
    run = run_command("ann/typo")
    expect run.exit_code == 1 and run.stdout == "" and run.stderr.contains("it doesn't exist")

    set_peer("github", :status(401))
    expect run_command("ann/kite").stderr.contains("didn't accept GITHUB_TOKEN")
  })
}

test "the token is sent, and never shown" {
  with_project(() => {
    since = checkpoint()
    run = run_command("GITHUB_TOKEN=placeholder-token ann/kite")
    expect run == up_to_date
    expect since.outgoing_calls("GET").all(call => call.contains("Bearer placeholder-token"))
  })
}

test "when the tracker is down, the last list is shown as old" {
  with_project(() => {
    _ = run_command("ann/kite")
    set_peer("github", :status(503))
    run = run_command("ann/kite")
    expect run.exit_code == 3 and run.stdout.ends_with(evening_of_an_hour)
    expect run.stdout.starts_with(
      "INCOMPLETE: this has the items that were open at 2027-03-01T09:00"
    )
  })
}

test "whatever fails, a list is right or says that it's incomplete, and the next is right" {
  set_time_limit(120s)
  with_project(() => {
    run = simulate(() => run_command("ann/kite"))
    if run.exit_code == 0 { expect run.stdout == evening_of_an_hour }
    expect evening_of_an_hour.starts_with(run.stdout) or run.stdout.starts_with("INCOMPLETE")

    wait(10m)
    expect run_command("ann/kite") == up_to_date
  })
}

// ## Changes during a run

test "an item that closes between two pages of the list doesn't hide another" {
  with_project(() => {
    Peers.after_call(1, :closes(2))
    run = run_command("ann/kite --all")
    expect run.exit_code == 0 and run.stdout.contains("#3 Item 3")
  })
}

test "a robot's comment that's deleted between two pages doesn't hide an answer" {
  with_items([:issue], () => {
    Peers.comment(1, day: 2, "ann", "Which version?")
    Peers.comment(1, day: 3, "stale[bot]", "Is this still a problem?")
    Peers.comment(1, day: 4, "bob", "Version 3.")
    Peers.after_call(2, :deletes(1, entry: 1))
    expect status(1) == "Waiting on you for 25 days, since bob replied on 2027-02-04"
  })
}

const surprises = List.filled_by(5, at => Surprise.closes(at + 1))
  + List.filled_by(5, at => Surprise.reopens(at + 1))
  + List.filled_by(4, at => Surprise.deletes(1, entry: at))

test "whenever a change comes, a run shows each item as it was before it or after it" {
  set_time_limit(120s)
  with_project(() => {
    surprise = surprises[each(0..surprises.size)]
    if surprise is :reopens(number) { Peers.close(number, day: 22) }
    before = run_command("XDG_CACHE_HOME=before ann/kite --all")

    calls = Peers.call_count()
    Peers.after_call(calls + each(1..=calls), surprise)
    during = run_command("ann/kite --all")
    if surprise == :closes(5) and during.stderr.contains("missing from the list of pull requests") {
      // It was merged between the two lists, so its checks can't be read.
      expect during.exit_code == 3 and during.stdout.ends_with(before.stdout)
    } else {
      after = run_command("XDG_CACHE_HOME=after ann/kite --all")
      expect during.exit_code == 0
      for number in 1..=5 {
        shown = paragraph_on(number, during)
        expect shown == paragraph_on(number, before) or shown == paragraph_on(number, after)
      }
    }
  })
}
