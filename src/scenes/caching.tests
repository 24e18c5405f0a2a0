// What the cache carries from one run to the next.
import server/scenarios {
  Behavior, Peers, checkpoint, run_command, set_peer, set_peer_behavior, start_command, wait,
  write_file,
}
import ../fake_github
import ./moves { Move, play }
import ./setup { cache_file, evening_of_an_hour, up_to_date, with_project }

with scenarios
with Peers = fake_github.new()

test "checks and blockers move turns, though the items themselves haven't changed" {
  with_project(() => {
    expect run_command("ann/kite --all").stdout.contains("Waiting on #4 for 19 days")
    Peers.close(4, day: 22)
    Peers.finish_check(5, day: 23, "failure")
    list = run_command("ann/kite --all").stdout
    expect list.contains("on you for 7 days, since its blocker #4 was closed")
    expect list.contains(`on a contributor for 6 days, since the check "lint" failed`)

    Peers.finish_check(5, day: 24, "success")
    expect run_command("ann/kite").stdout.contains(`5 days, since the check "lint" stopped failing`)
  })
}

test "only changed timelines are fetched again" {
  with_project(() => {
    expect run_command("ann/kite") == up_to_date
    unchanged = checkpoint()
    expect run_command("Ann/Kite") == up_to_date
    expect unchanged.outgoing_calls("GET /repos/ann/kite/issues/").is_empty()

    Peers.comment(4, day: 25, "ann", "Can you reproduce it?")
    changed = checkpoint()
    expect not run_command("ann/kite").stdout.contains("#4")
    expect changed.outgoing_calls("GET /repos/ann/kite/issues/").size == 1
  })
}

test "a blocker that has closed is asked about once, until it's reopened" {
  with_project(() => {
    Peers.close(4, day: 22)
    since = checkpoint()
    expect run_command("ann/kite") == run_command("ann/kite")
    expect since.outgoing_calls("GET /repos/ann/kite/issues/4").size == 1

    Peers.open(4, day: 4)
    expect run_command("ann/kite") == up_to_date
    Peers.close(4, day: 26)
    expect run_command("ann/kite --all").stdout.contains("#4 was closed on 2027-02-26")
  })
}

test "a blocker that's reopened and closed between two runs dates the wait anew" {
  with_project(() => {
    Peers.close(4, day: 22)
    _ = run_command("ann/kite")
    Peers.reopen(4, day: 23, "ann")
    Peers.close(4, day: 26)
    expect run_command("ann/kite --all").stdout.contains("#4 was closed on 2027-02-26")
  })
}

type Number = Int where 3 <= it <= 5
type Changes = List<(Number, Move)> where it.size <= 5

test "after any changes, a run with a cache shows what a run without one does" (changes: Changes) {
  set_time_limit(120s)
  with_project(() => {
    _ = run_command("ann/kite")
    for step, (number, move) in changes {
      play(move, day: 22 + step, number, blocker: 3)
      cached = run_command("ann/kite --all")
      expect cached.exit_code == 0
        and cached == run_command("XDG_CACHE_HOME=new-{step} ann/kite --all")
    }
  })
}

type Happening = closes_or_reopens | links | remarks | runs

test "a cache changes no list, however much happens to a blocker between runs" {
  set_time_limit(120s)
  with_project(() => {
    var is_closed = true
    Peers.close(4, day: 22)
    _ = run_command("ann/kite")
    for day in 23..=26 {
      match each(Happening.all) {
        :closes_or_reopens => {
          if is_closed { Peers.reopen(4, day, "ann") } else { Peers.close(4, day) }
          is_closed = not is_closed
        }
        :links => Peers.comment(5, day, "ann", "Blocked by #4")
        :remarks => Peers.comment(2, day, "ann", "Thanks.")
        :runs => _ = run_command("ann/kite")
      }
    }

    cached = run_command("ann/kite --all")
    expect cached.exit_code == 0 and cached == run_command("XDG_CACHE_HOME=new ann/kite --all")
  })
}

test "a new config applies to timelines that were already fetched" {
  with_project(() => {
    _ = run_command("ann/kite")
    write_file("whose-turn.json", `{"robots": ["bob"]}`)
    expect run_command("ann/kite").stdout.contains("4 waiting on you, 0 on contributors")
  })
}

test "a damaged cache is fetched again" {
  with_project(() => {
    _ = run_command("ann/kite")
    write_file(cache_file(), "nonsense")
    run = run_command("ann/kite")
    expect run.stdout == evening_of_an_hour and run.stderr.contains("damaged")
    expect run_command("ann/kite") == up_to_date
  })
}

test "a run that's killed keeps most of what it fetched" {
  with_project(() => {
    set_peer_behavior("github", Behavior { delay: 6s })
    process = start_command("ann/kite")
    wait(68s)
    process.signal(:kill)

    set_peer("github", :ok)
    since = checkpoint()
    expect run_command("ann/kite") == up_to_date
    expect since.outgoing_calls("GET /repos/ann/kite/issues/1/").is_empty()
  })
}
