// What marks and labels do to a list.
import server/scenarios { Peers, remove_file, run_command, wait, write_file }
import ../fake_github
import ./setup {
  all_mine, cache_file, counts, expect_prints, expect_refusal, help_wanted, paragraph_on, status,
  with_first_list, with_items,
}

with scenarios
with Peers = fake_github.new()

test "a label sets an item aside until a contributor comes back, and my reply does so again" {
  with_items([:issue, :issue, :pull_request], days_apart: 1, () => {
    write_file("whose-turn.json", help_wanted)
    Peers.label(1, day: 4, "ann", "labeled", "Help-Wanted")
    Peers.label(2, day: 4, "triage[bot]", "labeled", "Help-Wanted")
    expect paragraph_on(1, run_command("ann/kite --all"))
      == "#1 Item 1 (15 min)\n  Set aside by a label\n  https://tracker.example/1"
    expect status(2) == "Waiting on you for 27 days, since bob opened it on 2027-02-02"

    Peers.comment(1, day: 10, "cy", "I have a patch.")
    expect status(1) == "Waiting on you for 19 days, since cy replied on 2027-02-10"
    Peers.comment(1, day: 11, "ann", "Thanks.")
    expect status(1) == "Set aside by a label"
    Peers.comment(1, day: 12, "ann", "Which branch?")
    expect status(1)
      == "Waiting on a contributor for 17 days, since ann asked for details on 2027-02-12"
    Peers.comment(1, day: 13, "cy", "main")
    expect status(1) == "Waiting on you for 16 days, since cy replied on 2027-02-13"
    Peers.comment(1, day: 14, "ann", "Thanks.")
    expect status(1) == "Set aside by a label"
    Peers.label(1, day: 15, "ann", "unlabeled", "Help-Wanted")
    expect status(1) == "Waiting on you for 16 days, since cy replied on 2027-02-13"
  })
}

test "marks outlive the cache, and my wait begins where a contributor ends one" {
  with_first_list(() => {
    expect_prints("--aside 2,1,2", "#2 is set aside\n#1 is set aside\n")
    remove_file(cache_file())
    Peers.comment(1, day: 30, "ann", "Fixed on main.")
    Peers.comment(2, day: 30, "stale[bot]", "Is this still a problem?")
    expect run_command("ann/kite").stdout == """
      ann/kite: 1 waiting on you, 0 on contributors, 0 on other items, 2 set aside

      Tonight: 30 of 60 min

      #3 Item 3 (30 min)
        Waiting on you for 27 days, since bob opened it on 2027-02-03
        https://tracker.example/3

      """

    wait(48h)
    Peers.comment(1, day: 31, "cy", "+1")
    Peers.comment(1, day: 32, "bob", "Any update?")
    headings = run_command("ann/kite").stdout.lines().filter(line => line.starts_with("#"))
    expect headings == ["#3 Item 3 (30 min)", "#1 Item 1 (15 min)"]

    remove_file(cache_file())
    expect_prints("--back 2,3", "#2 is back\n#3 has no mark\n")
    expect status(1) == "Waiting on you for less than a day, since bob replied on 2027-03-04"
    expect status(2) == "Waiting on you for 30 days, since bob opened it on 2027-02-02"
  })
}

test "a mark with a date holds until then, unless there's news" {
  with_first_list(() => {
    expect_prints("--aside 1 --until 2027-03-12", "#1 is set aside until 2027-03-12\n")
    match each(Sequel.all) {
      :quiet => {
        wait(24h * 9 + 14h + 59m)
        expect run_command("ann/kite --all").stdout.ends_with(
          "#1 Item 1 (15 min)\n  Set aside until 2027-03-12\n  https://tracker.example/1\n"
        )
        wait(1m)
        expect_prints("--back 1", "#1 has no mark\n")
        expect status(1) == "Waiting on you for 39 days, since bob opened it on 2027-02-01"
      }
      :comment => {
        wait(24h * 5)
        Peers.comment(1, day: 35, "cy", "Mine broke.")
        expect status(1) == "Waiting on you for 34 days, since bob opened it on 2027-02-01"
      }
      :blocker => {
        wait(24h * 2)
        Peers.comment(1, day: 32, "ann", "Blocked by #2.")
        if each(false, true) { expect status(1).starts_with("Waiting on #2 for") }
        wait(24h * 2)
        Peers.close(2, day: 34)
        expect status(1)
          == "Waiting on you for less than a day, since its blocker #2 was closed on 2027-03-06"
      }
    }
  })
}

type Sequel = quiet | comment | blocker

test "a mark hides nothing that no list had read, and one refused item refuses them all" {
  with_first_list(() => {
    Peers.comment(1, day: 30, "bob", "Any update?")
    expect_prints("--aside 1,3", "#1 is set aside\n#3 is set aside\n")
    Peers.commit(3, day: 30, dated: 20)
    expect counts() == all_mine

    Peers.comment(2, day: 30, "ann", "Which version?")
    _ = run_command("ann/kite")
    expect_refusal("ann/kite --aside 1,2", 1, ["#2"])
    expect counts() == "ann/kite: 2 waiting on you, 1 on contributors, 0 on other items"
    expect_prints("--back 1,3", "#1 has no mark\n#3 has no mark\n")
  })
}

test "a new mark replaces the old, and outranks a label, which --back doesn't lift" {
  with_first_list(() => {
    write_file("whose-turn.json", `{"aside_labels": ["roadmap"]}`)
    Peers.label(1, day: 30, "ann", "labeled", "roadmap")
    expect status(1) == "Set aside by a label"
    expect_prints("--aside 1 --until 2027-04-01", "#1 is set aside until 2027-04-01\n")
    expect_prints("--aside 1", "#1 is set aside\n")
    expect status(1) == "Set aside"
    expect_prints("--back 1,1", "#1 is back\n")
    expect status(1) == "Set aside by a label"
  })
}

test "an item that's set aside still blocks others" {
  with_first_list(() => {
    expect_prints("--aside 2", "#2 is set aside\n")
    Peers.comment(1, day: 30, "ann", "Blocked by #2.")
    expect counts()
      == "ann/kite: 1 waiting on you, 0 on contributors, 1 on other items, 1 set aside"
  })
}
