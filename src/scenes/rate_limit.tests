// Keeping within the tracker's rate limit, in one run and across runs.
import tasks
import server/scenarios { Peers, checkpoint, run_command, set_peer, wait }
import ../fake_github
import ./setup { up_to_date, with_project }

with scenarios
with Peers = fake_github.new()

test "the rate limit ends the run, and the list says what it leaves out" {
  with_project(() => {
    Peers.limit_to(10)
    run = run_command("ann/kite")
    expect run.exit_code == 3
      and run.stderr.contains("the rate limit is used up until 2027-03-01T10")
    expect run.stdout.starts_with("INCOMPLETE") and run.stdout.contains("It leaves out #3, #4, #5.")
  })
}

test "runs wait out the rate limit, and each goes on where the last stopped" {
  with_project(() => {
    Peers.limit_to(10)
    expect run_command("ann/kite").stdout.contains("It leaves out #3, #4, #5.")

    since = checkpoint()
    wait(59m)
    expect run_command("ann/kite").exit_code == 3 and run_command("ann/other").exit_code == 1
    expect since.outgoing_calls("GET").is_empty()

    wait(2m)
    expect run_command("ann/kite").stderr.contains("can't read the checks of #5")
    wait(61m)
    expect run_command("ann/kite") == up_to_date
  })
}

test "a refusal's pause holds the next run, with a token or without" {
  with_project(() => {
    command = each("ann/kite", "GITHUB_TOKEN=placeholder-token ann/kite")
    set_peer("github", :status(429))
    expect run_command(command).exit_code == 1

    set_peer("github", :ok)
    since = checkpoint()
    wait(55s)
    expect run_command(command).exit_code == 1 and since.outgoing_calls("GET").is_empty()
    wait(10s)
    expect run_command(command) == up_to_date
  })
}

test "a token isn't held to the limit on calls without one" {
  with_project(() => {
    Peers.limit_to(1)
    expect run_command("ann/kite").exit_code == 1
    Peers.limit_to(5000)
    expect run_command("GITHUB_TOKEN=placeholder-token ann/kite") == up_to_date
  })
}

test "runs at the same time share the rate limit" {
  with_project(() => {
    Peers.limit_to(17)
    runs = simulate(only: [], () => tasks.map_index(3, _ => run_command("ann/kite")))
    expect runs.map(run => run.exit_code).sorted() == [0, 3, 3]
  })
}
