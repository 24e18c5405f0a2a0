// What the scenes share. Each runs the real main against a fake GitHub, on a simulated machine.
// Day 1 is 2027-02-01, and a scene begins on day 29, which is 2027-03-01, at 09:00 UTC.
import bytes { Bytes }
import server/scenarios {
  CommandResult, Peers, checkpoint, peer_address, read_file_bytes, run_command, wait, write_file,
}
import ../fake_github { Kind }
import ../main
import ../project { Project }

with scenarios
with Peers = fake_github.new()

// ## Projects

// Bob opens an item of each of `kinds` in Ann's project, from #1 on day 1.
pub fn with_items(kinds: [Kind], days_apart: Int = 0, setting: Str = "HOME=home", scene: fn()) {
  for index, kind in kinds { Peers.open(1 + index, day: 1 + index * days_apart, kind) }

  address = peer_address("github")
  Peers.serve_at(address)
  scenarios.run(main.main, autostart: false, settings: ["GITHUB_API_URL={address}", setting], scene)
}

// Five items, which among them wait on Ann, on a contributor and on another item.
pub fn with_project(scene: fn()) {
  with_items([:issue, :issue, :issue, :issue, :pull_request], days_apart: 1, () => {
    Peers.comment(1, day: 6, "ann", "Which version?")
    Peers.comment(1, day: 7, "stale[bot]", "Is this still a problem?")
    Peers.comment(1, day: 8, "bob", "Version 3.")
    Peers.comment(1, day: 20, "stale[bot]", "Is this still a problem?")
    Peers.comment(2, day: 9, "ann", "Please attach the log.")
    Peers.comment(2, day: 21, "stale[bot]", "Here is a log.")
    Peers.comment(3, day: 10, "ann", "Blocked by #4.")
    scene()
  })
}

pub const evening_of_an_hour = """
  ann/kite: 3 waiting on you, 1 on contributors, 1 on other items

  Tonight: 60 of 60 min

  #4 Item 4 (15 min)
    Waiting on you for 25 days, since bob opened it on 2027-02-04
    https://tracker.example/4

  #5 Item 5 (30 min)
    Waiting on you for 24 days, since bob opened it on 2027-02-05
    https://tracker.example/5

  #1 Item 1 (15 min)
    Waiting on you for 21 days, since bob replied on 2027-02-08
    https://tracker.example/1#day-8

  """

pub const up_to_date = CommandResult { stdout: evening_of_an_hour }

// Bob opens #1 on the 1st, and its check fails on the 2nd.
pub fn with_failing_pull_request(scene: fn()) {
  with_items([:pull_request], () => {
    fail_check(day: 2)
    scene()
  })
}

pub fn fail_check(day: Int) { Peers.finish_check(1, day, "failure", name: "test") }

// Each item was opened on the day of its number. It's day 30, and a list has just been run.
pub fn with_first_list(
  kinds: [Kind] = [:issue, :issue, :pull_request],
  config: Str? = none,
  scene: fn(),
) {
  with_items(kinds, days_apart: 1, () => {
    if config is some(text) { write_file("whose-turn.json", text) }
    wait(24h)
    expect run_command("ann/kite").exit_code == 0
    scene()
  })
}

pub const help_wanted = `{"aside_labels": ["help wanted"]}`

// ## What a run prints

pub fn paragraph_on(number: Int, run: CommandResult) -> Text? {
  run.stdout.trim().split_text("\n\n").first_where(paragraph => paragraph.starts_with("#{number} "))
}

// The line in which a new list says whose turn an item is, or that it's set aside.
pub fn status(number: Int, cache: Str = "home/.cache") -> Text {
  run = run_command("XDG_CACHE_HOME={cache} ann/kite --all")
  expect run.exit_code == 0
  (paragraph_on(number, run) else panic("it's open")).lines()[1].trim()
}

pub const mine_from_the_start = "Waiting on you for 28 days, since bob opened it on 2027-02-01"

pub fn counts(command: Str = "ann/kite") -> Text { run_command(command).stdout.lines()[0] }

pub const all_mine = "ann/kite: 3 waiting on you, 0 on contributors, 0 on other items"

pub fn expect_prints(options: Str, stdout: Str) {
  since = checkpoint()
  expect run_command("ann/kite {options}") == CommandResult { stdout }
  expect since.outgoing_calls("GET").is_empty()
}

pub fn expect_refusal(command: Str, exit_code: u8, named: [Str]) {
  since = checkpoint()
  run = run_command(command)
  expect run.exit_code == exit_code and run.stdout == "" and since.outgoing_calls("GET").is_empty()
  for name in named { expect run.stderr.contains(name) }
}

// ## What a run saves

fn tracker_folder() -> Text { "{peer_address("github")}/".percent_encode() }
pub fn cache_file() -> Text { "home/.cache/whose-turn/{tracker_folder()}/ann+kite" }

pub fn marks_file() -> Text {
  "home/.local/state/whose-turn/{tracker_folder()}/marks+ann+kite"
}

data Cached is Bytes { project: Project }

// Leaves the cache as an earlier version would have. One from before votes ends each entry's
// address with `anchor`.
pub fn age_cache(anchor: Str? = none) {
  saved = read_file_bytes(cache_file()) else panic("a list has been run")
  var cached = bytes.try_decode<Cached>(saved) else panic("it was just saved")
  for _, edit item in cached.project.items {
    edit timeline = item.timeline else panic("the list was complete")
    timeline.is_legacy = true
    ending = anchor else continue
    for edit entry in timeline.entries {
      entry.is_in_review = none
      entry.url = "{item.summary.url}{ending}"
    }
  }

  write_file(cache_file(), bytes.encode(cached))
}
