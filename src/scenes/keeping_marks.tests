// Where marks are saved, and that no failure or other run loses one.
import tasks
import server/scenarios {
  Behavior, CommandResult, Peers, check_all_or_nothing, check_concurrent, main_host,
  read_file_bytes, remove_file, run_command, set_peer, set_peer_behavior, start_command, wait,
  write_file,
}
import ../fake_github
import ./setup {
  cache_file, counts, expect_prints, expect_refusal, marks_file, status, with_first_list,
  with_items,
}

with scenarios
with Peers = fake_github.new()

test "marks belong to one project on one tracker, and are kept in the state folder" {
  with_first_list(() => {
    expect_prints("--aside 1", "#1 is set aside\n")
    expect read_file_bytes(marks_file()) is not none
    for other in [
      "ann/other",
      "GITHUB_API_URL=https://other.example ann/kite",
      "XDG_STATE_HOME=state ann/kite",
    ] {
      expect run_command("{other} --back 1") == CommandResult { stdout: "#1 has no mark\n" }
    }

    expect run_command("XDG_STATE_HOME=state ann/kite --aside 2,3").exit_code == 0
    expect counts("XDG_STATE_HOME=state ann/kite").ends_with(", 2 set aside")
    expect run_command("Ann/Kite --back 1,2").stdout == "#1 is back\n#2 has no mark\n"
  })
}

test "without a home, a list has no marks, and none can be made" {
  with_items([:issue], setting: "XDG_CACHE_HOME=cache", () => {
    expect run_command("ann/kite").exit_code == 0
    expect_refusal("ann/kite {each("--aside", "--back")} 1", 1, ["HOME"])
  })
}

test "nothing can be marked once the cache is deleted or damaged" {
  with_first_list(() => {
    if each(false, true) { remove_file(cache_file()) } else { write_file(cache_file(), "nonsense") }
    expect_refusal("ann/kite --aside 1", 1, ["#1"])
  })
}

fn expect_marks_unusable(command: Str) {
  before = read_file_bytes(marks_file())
  run = run_command("ann/kite {command}")
  expect run.exit_code == 1 and run.stdout == "" and run.stderr.contains("can't use the marks")
  expect read_file_bytes(marks_file()) == before
}

test "marks that can't be read are left as they were" {
  with_first_list(() => {
    expect_prints("--aside 1", "#1 is set aside\n")
    saved = read_file_bytes(marks_file()) else panic("they were saved")
    for size in [0, 1, saved.size / 2, saved.size - 1] {
      write_file(marks_file(), saved[..size])
      for command in ["", "--all", "--aside 2", "--back 1"] { expect_marks_unusable(command) }
    }
  })
}

test "marks that can't be saved are left as they were, and a list saves them only if one has ended" {
  with_first_list(() => {
    expect_prints("--aside 1,2", "#1 is set aside\n#2 is set aside\n")
    main_host().edit_disk(disk => { disk.free_bytes = 0 })
    expect run_command("ann/kite").exit_code == 0

    Peers.comment(2, day: 30, "cy", "Mine broke.")
    for command in ["", "--aside 3", "--back 1"] { expect_marks_unusable(command) }
  })
}

test "a mark is made or lifted whole, whatever fails, and lasts once it's confirmed" {
  set_time_limit(120s)
  with_first_list(() => {
    (is_first, options) = each((true, "--aside 2,3"), (false, "--aside 2,3"), (false, "--back 1"))
    if not is_first { expect_prints("--aside 1", "#1 is set aside\n") }
    check_all_or_nothing("ann/kite {options}", reads: ["ann/kite --all"], ignored_files: [
      cache_file(),
    ])
  })
}

test "commands and lists at the same time lose no mark" {
  set_time_limit(120s)
  with_first_list(() => {
    expect_prints("--aside 1,2", "#1 is set aside\n#2 is set aside\n")

    // The list has to save the marks too, since this ends one.
    Peers.comment(1, day: 30, "cy", "Mine broke.")
    commands: [Str] = ["ann/kite", "ann/kite --back 2", "ann/kite --aside 3"]
    runs = simulate(only: [], () => tasks.map(commands, command => run_command(command)))
    expect runs.all(run => run.exit_code == 0)
    expect run_command("ann/kite --back 1,2,3").stdout
      == "#1 has no mark\n#2 has no mark\n#3 is back\n"
  })
}

test "two commands at once do what they would in turn" {
  set_time_limit(120s)
  with_first_list(() => {
    check_concurrent(
      "ann/kite --aside 1,2",
      each("ann/kite --aside 3", "ann/kite --back 1"),
      reads: ["ann/kite --all"],
    )
  })
}

test "a mark that's made while a list is fetching hides nothing that it brings" {
  with_first_list(() => {
    Peers.comment(1, day: 30, "cy", "Mine broke.")
    set_peer_behavior("github", Behavior { delay: 5s })
    listing = start_command("ann/kite")
    wait(1s)
    expect run_command("ann/kite --aside 1,2").exit_code == 0
    expect listing.wait_for_exit(5m) == 0

    set_peer("github", :ok)
    expect status(1) == "Waiting on you for less than a day, since cy replied on 2027-03-02"
      and status(2) == "Set aside"
  })
}
