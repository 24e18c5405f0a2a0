// The evening's list and the command line, through the real main. scenes/ has the other tests that
// run it, by subject.
import server/scenarios { Peers, checkpoint, run_command, start_command, write_file }
import ./fake_github
import ./scenes/setup {
  all_mine, counts, expect_prints, expect_refusal, up_to_date, with_first_list, with_items,
  with_project,
}

with scenarios
with Peers = fake_github.new()

test "an evening of an hour" {
  with_project(() => { expect run_command("ann/kite") == up_to_date })
}

test "the maintainer's time and estimates decide what fits" {
  with_project(() => {
    write_file("whose-turn.json", `{"minutes": {"issue": 10, "items": {"4": 5}}}`)
    list = run_command("ann/kite --time 34m59s").stdout
    expect list.contains("Tonight: 15 of 34 min") and list.ends_with("No time for: #5 (30 min)\n")

    write_file("other.json", `{"minutes": {"pull_request": 1}}`)
    expect run_command("ann/kite -c other.json").stdout.contains("Tonight: 31 of 60 min")
  })
}

test "a mistake in the command or the config is refused before any call" {
  with_project(() => {
    write_file("bad.json", `{"minutes": {"issue": 0}}`)
    since = checkpoint()
    arguments = each("", "kite", "ann/kite -t 59s", "ann/kite -c bad.json", "ann/kite -c none.json")
    expect run_command(arguments).exit_code == 2 and since.outgoing_calls("GET").is_empty()
  })
}

test "a mistake is refused by the name of its option or its file" {
  with_items([], () => {
    expect_refusal("ann/kite/issues", 2, ["OWNER/NAME"])
    expect_refusal("ann/kite --back 4 --time 59s", 2, ["--time"])
    expect_refusal("ann/kite --back 4,0", 2, ["--back"])

    write_file("mine.json", `{"minutes": {"pull_request": 0}}`)
    write_file("whose-turn.json", `{}`)
    expect_refusal("ann/kite --config mine.json", 2, ["mine.json"])
    write_file("whose-turn.json", `{`)
    expect_refusal("ann/never-listed --aside 4", 2, ["whose-turn.json"])
  })
}

test "a reader that goes away ends the tool with 141" {
  with_project(() => {
    process = start_command("ann/kite")
    process.close_output()
    expect process.wait_for_exit(1m) == 141
  })
}

test "a mistake in marking is refused, by the names of its options" {
  with_first_list(() => {
    expect_refusal("ann/never-listed --aside 4", 1, ["#4"])
    expect_refusal("ann/kite --until 2099-03-01", 2, ["--until", "--aside"])
    expect_refusal("ann/kite --back 1 --until 2099-03-01", 2, ["--until", "--aside"])
    expect_refusal("ann/kite --aside 4 --back 9", 2, ["--aside", "--back"])
    for date in ["2020-03-01", "2027-03-02", "2028-02-30", "soon"] {
      expect_refusal("ann/kite --aside 4 --until {date}", 2, ["--until"])
    }

    for option in ["--aside", "--back"] {
      expect_refusal("ann/kite {option} 1 --all", 2, [option, "--all"])
      for items in ["", "0", "-1", "+1", "1,", "1,,2", "1,x", "1.5", "9223372036854775808"] {
        expect_refusal("ann/kite {option}={items}", 2, [option])
      }
    }

    expect counts() == all_mine
    expect_prints("--aside 1 --until 2027-03-03", "#1 is set aside until 2027-03-03\n")
  })
}

test "a broken config stops a list and --aside, but not --back" {
  with_first_list(() => {
    expect_prints("--aside 1", "#1 is set aside\n")
    write_file("whose-turn.json", `{`)
    expect_refusal("ann/kite", 2, ["whose-turn.json"])
    expect_refusal("ann/kite --aside 2", 2, ["whose-turn.json"])
    expect_prints("--back 2,1", "#2 has no mark\n#1 is back\n")
  })
}
