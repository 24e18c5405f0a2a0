// These tests run the real main against a fake GitHub, on a simulated machine. Each begins on
// 2027-03-01 at 09:00 UTC.
import bytes { Bytes }
import tasks
import server/scenarios {
  Behavior, CommandResult, Peers, check_all_or_nothing, check_concurrent, checkpoint, main_host,
  read_file_bytes, peer_address, remove_file, run_command, set_peer, set_peer_behavior,
  start_command, wait, write_file,
}
import ./fake_github { Kind, Surprise }

with scenarios
with Peers = fake_github.new()

// Bob opens an item of each of `kinds` in Ann's project, from #1 on day 1.
fn with_items(kinds: [Kind], days_apart: Int = 0, setting: Str = "HOME=home", scene: fn()) {
  for index, kind in kinds { Peers.open(1 + index, day: 1 + index * days_apart, kind) }

  address = peer_address("github")
  Peers.serve_at(address)
  scenarios.run(main, autostart: false, settings: ["GITHUB_API_URL={address}", setting], scene)
}

// Five items, which among them wait on Ann, on a contributor and on another item.
fn with_project(scene: fn()) {
  with_items([:issue, :issue, :issue, :issue, :pull_request], days_apart: 1, () => {
    Peers.comment(1, day: 6, "ann", "Which version?")
    Peers.comment(1, day: 7, "stale[bot]", "Is this still a problem?")
    Peers.comment(1, day: 8, "bob", "Version 3.")
    Peers.comment(1, day: 20, "stale[bot]", "Is this still a problem?")
    Peers.comment(2, day: 9, "ann", "Please attach the log.")
    Peers.comment(2, day: 21, "stale[bot]", "Here is a log.")
    Peers.comment(3, day: 10, "ann", "Blocked by #4.")
    scene()
  })
}

const evening_of_an_hour = """
  ann/kite: 3 waiting on you, 1 on contributors, 1 on other items

  Tonight: 60 of 60 min

  #4 Item 4 (15 min)
    Waiting on you for 25 days, since bob opened it on 2027-02-04
    https://tracker.example/4

  #5 Item 5 (30 min)
    Waiting on you for 24 days, since bob opened it on 2027-02-05
    https://tracker.example/5

  #1 Item 1 (15 min)
    Waiting on you for 21 days, since bob replied on 2027-02-08
    https://tracker.example/1#day-8

  """

const up_to_date = CommandResult { stdout: evening_of_an_hour }

test "an evening of an hour" {
  with_project(() => { expect run_command("ann/kite") == up_to_date })
}

test "the maintainer's time and estimates decide what fits" {
  with_project(() => {
    write_file("whose-turn.json", `{"minutes": {"issue": 10, "items": {"4": 5}}}`)
    list = run_command("ann/kite --time 34m59s").stdout
    expect list.contains("Tonight: 15 of 34 min") and list.ends_with("No time for: #5 (30 min)\n")

    write_file("other.json", `{"minutes": {"pull_request": 1}}`)
    expect run_command("ann/kite -c other.json").stdout.contains("Tonight: 31 of 60 min")
  })
}

test "checks and blockers move turns, though the items themselves haven't changed" {
  with_project(() => {
    expect run_command("ann/kite --all").stdout.contains("Waiting on #4 for 19 days")
    Peers.close(4, day: 22)
    Peers.finish_check(5, day: 23, "failure")
    list = run_command("ann/kite --all").stdout
    expect list.contains("on you for 7 days, since its blocker #4 was closed")
    expect list.contains(`on a contributor for 6 days, since the check "lint" failed`)

    Peers.finish_check(5, day: 24, "success")
    expect run_command("ann/kite").stdout.contains(`5 days, since the check "lint" stopped failing`)
  })
}

test "a blocker that doesn't exist holds nothing" {
  with_project(() => {
    Peers.comment(4, day: 11, "ann", "Blocked by #404 and bob/private#1")
    expect run_command("ann/kite") == up_to_date
  })
}

test "the rate limit ends the run, and the list says what it leaves out" {
  with_project(() => {
    Peers.limit_to(10)
    run = run_command("ann/kite")
    expect run.exit_code == 3
      and run.stderr.contains("the rate limit is used up until 2027-03-01T10")
    expect run.stdout.starts_with("INCOMPLETE") and run.stdout.contains("It leaves out #3, #4, #5.")
  })
}

test "an item that can't be read doesn't hold up the rest" {
  with_project(() => {
    path = "/repos/ann/kite/issues/1/"
    set_peer_behavior(
      "github",
      each(Behavior { path, response: :status(502) }, Behavior { path, body: "<html>" }),
    )
    run = run_command("ann/kite")
    expect run.exit_code == 3 and run.stderr.contains("can't read the timeline of #1")
    expect run.stdout.contains("It leaves out #1.") and run.stdout.contains("#5 Item 5")
  })
}

test "a list is incomplete if it misses a pull request's latest commit, and so its checks" {
  with_failing_pull_request(() => {
    Peers.miss_among_pulls(1)
    run = run_command("ann/kite")
    expect run.exit_code == 3 and run.stderr.contains("can't read the checks of #1")
    expect run.stdout.starts_with("INCOMPLETE")
  })
}

test "a tracker that goes down is given up on" {
  with_project(() => {
    set_peer_behavior("github", Behavior {
      path: "/repos/ann/kite/issues/",
      response: :status(500),
    })

    since = checkpoint()
    expect run_command("ann/kite").exit_code == 3
    expect since.outgoing_calls("GET /repos/ann/kite/issues/").size == 9
  })
}

test "there's no list if the project can't be read" {
  with_project(() => {
    run = run_command("ann/typo")
    expect run.exit_code == 1 and run.stdout == "" and run.stderr.contains("it doesn't exist")

    set_peer("github", :status(401))
    expect run_command("ann/kite").stderr.contains("didn't accept GITHUB_TOKEN")
  })
}

test "the token is sent, and never shown" {
  with_project(() => {
    since = checkpoint()
    run = run_command("GITHUB_TOKEN=placeholder-token ann/kite")
    expect run == up_to_date
    expect since.outgoing_calls("GET").all(call => call.contains("Bearer placeholder-token"))
  })
}

test "a mistake in the command or the config is refused before any call" {
  with_project(() => {
    write_file("bad.json", `{"minutes": {"issue": 0}}`)
    since = checkpoint()
    arguments = each("", "kite", "ann/kite -t 59s", "ann/kite -c bad.json", "ann/kite -c none.json")
    expect run_command(arguments).exit_code == 2 and since.outgoing_calls("GET").is_empty()
  })
}

test "a mistake is refused by the name of its option or its file" {
  with_items([], () => {
    expect_refusal("ann/kite/issues", 2, ["OWNER/NAME"])
    expect_refusal("ann/kite --back 4 --time 59s", 2, ["--time"])
    expect_refusal("ann/kite --back 4,0", 2, ["--back"])

    write_file("mine.json", `{"minutes": {"pull_request": 0}}`)
    write_file("whose-turn.json", `{}`)
    expect_refusal("ann/kite --config mine.json", 2, ["mine.json"])
    write_file("whose-turn.json", `{`)
    expect_refusal("ann/never-listed --aside 4", 2, ["whose-turn.json"])
  })
}

test "a reader that goes away ends the tool with 141" {
  with_project(() => {
    process = start_command("ann/kite")
    process.close_output()
    expect process.wait_for_exit(1m) == 141
  })
}

// ## Changes during a run

test "an item that closes between two pages of the list doesn't hide another" {
  with_project(() => {
    Peers.after_call(1, :closes(2))
    run = run_command("ann/kite --all")
    expect run.exit_code == 0 and run.stdout.contains("#3 Item 3")
  })
}

test "a robot's comment that's deleted between two pages doesn't hide an answer" {
  with_items([:issue], () => {
    Peers.comment(1, day: 2, "ann", "Which version?")
    Peers.comment(1, day: 3, "stale[bot]", "Is this still a problem?")
    Peers.comment(1, day: 4, "bob", "Version 3.")
    Peers.after_call(2, :deletes(1, entry: 1))
    expect status(1) == "Waiting on you for 25 days, since bob replied on 2027-02-04"
  })
}

fn paragraph_on(number: Int, run: CommandResult) -> Text? {
  run.stdout.trim().split_text("\n\n").first_where(paragraph => paragraph.starts_with("#{number} "))
}

const surprises = List.filled_by(5, at => Surprise.closes(at + 1))
  + List.filled_by(5, at => Surprise.reopens(at + 1))
  + List.filled_by(4, at => Surprise.deletes(1, entry: at))

test "whenever a change comes, a run shows each item as it was before it or after it" {
  set_time_limit(120s)
  with_project(() => {
    surprise = surprises[each(0..surprises.size)]
    if surprise is :reopens(number) { Peers.close(number, day: 22) }
    before = run_command("XDG_CACHE_HOME=before ann/kite --all")

    calls = Peers.call_count()
    Peers.after_call(calls + each(1..=calls), surprise)
    during = run_command("ann/kite --all")
    if surprise == :closes(5) and during.stderr.contains("missing from the list of pull requests") {
      // It was merged between the two lists, so its checks can't be read.
      expect during.exit_code == 3 and during.stdout.ends_with(before.stdout)
    } else {
      after = run_command("XDG_CACHE_HOME=after ann/kite --all")
      expect during.exit_code == 0
      for number in 1..=5 {
        shown = paragraph_on(number, during)
        expect shown == paragraph_on(number, before) or shown == paragraph_on(number, after)
      }
    }
  })
}

// ## Taking on a pull request

// Bob opens #1 on the 1st, and its check fails on the 2nd.
fn with_failing_pull_request(scene: fn()) {
  with_items([:pull_request], () => {
    fail_check(day: 2)
    scene()
  })
}

fn fail_check(day: Int) { Peers.finish_check(1, day, "failure", name: "test") }

test "a promise takes on a failed check, and brings the item into the evening" {
  with_failing_pull_request(() => {
    Peers.comment(1, day: 3, "ann", "The failure is unrelated. I'll merge this tomorrow.")
    expect status(1) == "Waiting on you for 26 days, since ann took it on on 2027-02-03"
    expect run_command("ann/kite").stdout.contains("Tonight: 30 of 60 min\n\n#1 Item 1")
  })
}

test "an approval takes on a failed check, until it fails again" {
  with_failing_pull_request(() => {
    Peers.review(1, day: 3, "ann", "approved")
    expect status(1) == "Waiting on you for 26 days, since ann approved it on 2027-02-03"

    fail_check(day: 4)
    expect status(1)
      == `Waiting on a contributor for 25 days, since the check "test" failed on 2027-02-04`
  })
}

test "a promise doesn't restart a wait that was already the maintainer's" {
  with_items([:pull_request], () => {
    Peers.comment(1, day: 2, "bob", "Is the approach right?")
    fail_check(day: 3)
    Peers.comment(1, day: 4, "ann", "Yes. I'll fix the test myself.")
    expect status(1) == mine_from_the_start
  })
}

test "a draft that was taken on is the maintainer's, until they request changes" {
  with_items([:draft], () => {
    Peers.comment(1, day: 3, "ann", "I'll finish this myself.")
    Peers.push(1, day: 4, "bob")
    expect status(1) == "Waiting on you for 26 days, since ann took it on on 2027-02-03"

    Peers.review(1, day: 5, "ann", "changes_requested")
    Peers.push(1, day: 6, "bob")
    expect status(1)
      == "Waiting on a contributor for 24 days, since ann requested changes on 2027-02-05"
  })
}

test "a blocker holds a pull request that was taken on, until it closes" {
  with_failing_pull_request(() => {
    Peers.open(9, day: 1)
    Peers.comment(1, day: 3, "ann", "Blocked by #9. I'll merge it after that.")
    expect status(1).starts_with("Waiting on #9 for 26 days")

    Peers.close(9, day: 5)
    expect status(1) == "Waiting on you for 24 days, since its blocker #9 was closed on 2027-02-05"
  })
}

test "a robot's approval and promise take nothing on" {
  with_failing_pull_request(() => {
    Peers.review(1, day: 3, "merger[bot]", "approved", "I'll merge this.")
    expect status(1)
      == `Waiting on a contributor for 27 days, since the check "test" failed on 2027-02-02`
  })
}

test "a failed check still counts once a label that asks for details is taken off" {
  with_items([:pull_request], () => {
    Peers.label(1, day: 2, "ann", "labeled", "needs info")
    fail_check(day: 3)
    Peers.label(1, day: 4, "ann", "unlabeled", "needs info")
    expect status(1)
      == "Waiting on a contributor for 27 days, since ann labeled it as needing details on 2027-02-02"
  })
}

test "a promise or an approval that asks for something doesn't take on a failed check" {
  with_failing_pull_request(() => {
    Peers.comment(1, day: 3, "ann", "Could you rebase? I'll merge it then.")
    Peers.review(1, day: 4, "ann", "approved", "Please rebase.")
    expect status(1)
      == `Waiting on a contributor for 27 days, since the check "test" failed on 2027-02-02`
  })
}

test "an approval that asks for something doesn't restart a contributor's wait" {
  with_items([:pull_request], () => {
    Peers.review(1, day: 2, "ann", "changes_requested")
    Peers.review(1, day: 4, "ann", "approved", "Please rebase.")
    expect status(1)
      == "Waiting on a contributor for 27 days, since ann requested changes on 2027-02-02"
  })
}

test "a draft is its author's after they push" {
  with_items([:draft], () => {
    Peers.push(1, day: 4, "bob")
    expect status(1)
      == "Waiting on a contributor for 28 days, since bob made it a draft on 2027-02-01"
  })
}

// ## Answers and waits

test "the author's answer returns the turn after a passer-by's comment, but only once" {
  is_draft = each(false, true)
  with_items([if is_draft { :draft } else { :issue }, :issue], () => {
    Peers.comment(1, day: 2, "ann", if is_draft { "Which OS?" } else { "Blocked by #2. Which OS?" })
    Peers.comment(1, day: 3, "cy", "+1")
    Peers.comment(1, day: 4, "ann", "Thanks, cy.")
    Peers.comment(1, day: 5, "bob", "Linux.")
    expect status(1) == "Waiting on you for 24 days, since bob replied on 2027-02-05"

    Peers.comment(1, day: 6, "ann", "Thanks.")
    Peers.comment(1, day: 7, "bob", "Any update?")
    holder = if is_draft { "a contributor" } else { "#2" }
    expect status(1) == "Waiting on {holder} for 23 days, since ann replied on 2027-02-06"
  })
}

test "an approval with a question on a line doesn't restart my wait" {
  with_items([:pull_request], () => {
    Peers.review(1, day: 9, "ann", "approved", lines: ["Why is this needed?"])
    expect status(1) == mine_from_the_start
  })
}

test "a comment that lifts a blocker and promises doesn't restart my wait" {
  with_items([:draft, :issue], () => {
    Peers.comment(1, day: 2, "ann", "Blocked by #2. Which OS?")
    Peers.comment(1, day: 3, "bob", "Linux.")
    Peers.comment(1, day: 9, "ann", "No longer blocked by #2. I'll finish this myself.")
    expect status(1) == "Waiting on you for 26 days, since bob replied on 2027-02-03"
  })
}

test "two comments or reviews aren't one, though they're sent in the same second" {
  with_items([:pull_request], () => {
    if each(false, true) {
      Peers.comment(1, day: 9, "ann", "Why is this needed?")
    } else {
      Peers.review(1, day: 9, "ann", "commented", lines: ["Why is this needed?"])
    }

    Peers.review(1, day: 9, "ann", "approved")
    expect status(1) == "Waiting on you for 20 days, since ann approved it on 2027-02-09"
  })
}

// ## Troublesome blockers

// As in "#101 #102 #103".
fn numbers(first: Int, last: Int) -> Text {
  List.filled_by(last - first + 1, index => "#{first + index}").join(" ")
}

test "a stranger's 500 blockers cost 20 calls" {
  with_items([:issue, :issue], () => {
    Peers.describe(1, "Depends on {numbers(1000, 1499)}")
    since = checkpoint()
    expect status(1) == mine_from_the_start

    calls = since.outgoing_calls("GET /repos/ann/kite/issues/")
    asked = calls.filter(call => not call.contains("/timeline"))
    expect asked.size == 20
    for index, call in asked { expect call.contains("/issues/{1000 + index}") }
  })
}

test "the author's 20th blocker counts, and the 21st only if a maintainer names it" {
  with_items([:issue, :issue], () => {
    Peers.describe(1, "Depends on {numbers(101, 119)} #2")
    expect status(1) == "Waiting on #2 for 28 days, since bob said that #2 blocks it on 2027-02-01"

    Peers.describe(1, "Depends on {numbers(101, 120)} #2")
    expect status(1) == mine_from_the_start

    Peers.comment(1, day: 3, "ann", "Blocked by #2.")
    expect status(1) == "Waiting on #2 for 26 days, since ann said that #2 blocks it on 2027-02-03"
  })
}

test "a blocker that I may not see holds nothing, and leaves the list complete" {
  with_items([:issue, :issue], () => {
    Peers.comment(1, day: 2, "ann", "Blocked by corp/lib#3.")
    set_peer_behavior("github", Behavior {
      path: "/repos/corp/",
      response: :status(each(403, 451)),
    })

    expect status(1) == mine_from_the_start
  })
}

test "any other trouble with a blocker, or a refusal in my own project, makes the list incomplete" {
  with_items([:issue, :issue], () => {
    project = each("corp/lib", "ann/other", "Ann/Kite")
    status = each(400, 401, 403, 404, 410, 422, 429, 451, 500)
    Peers.comment(1, day: 2, "ann", "Blocked by {project}#3.")
    path = "/repos/{project.lower_ascii()}/issues/3"
    set_peer_behavior("github", Behavior { path, response: :status(status) })

    is_missing = status is 404 | 410 or (status is 403 | 451 and project != "Ann/Kite")
    run = run_command("ann/kite --all")
    expect run.exit_code == if is_missing { 0 } else { 3 }
    expect run.stdout.starts_with("INCOMPLETE") == not is_missing
  })
}

test "a blocker's 403 that's about the rate limit begins a pause" {
  with_items([:issue, :issue], () => {
    Peers.comment(1, day: 2, "ann", "Blocked by corp/lib#3.")
    refusal = Behavior { path: "/repos/corp/", response: :status(403) }
    set_peer_behavior(
      "github",
      each(
        Behavior { ..refusal, body: `{"message": "API rate limit exceeded"}` },
        Behavior { ..refusal, headers: [("retry-after", "300")] },
      ),
    )
    run = run_command("ann/kite --all")
    expect run.exit_code == 3 and run.stdout.starts_with("INCOMPLETE")

    since = checkpoint()
    expect run_command("ann/kite").exit_code == 3 and since.outgoing_calls("GET").is_empty()
  })
}

test "a link to a mirror names no blocker, and doesn't hide the one beside it" {
  with_items([:issue, :issue], () => {
    blocked = "Waiting on #2 for 27 days, since ann said that #2 blocks it on 2027-02-02"
    (blockers, line) = each(
      ("https://mirror.example/ann/kite/issues/2", mine_from_the_start),
      ("https://tracker.example/ann/kite/issues/2", blocked),
      ("https://mirror.example/ann/kite/issues/7 and #2", blocked),
    )
    Peers.comment(1, day: 2, "ann", "Blocked by {blockers}")
    expect status(1) == line
  })
}

// ## Comments on lines

test "an answer returns the turn, though it was drafted before the last request" {
  with_items([:pull_request], () => {
    Peers.comment(1, day: 2, "ann", "Why is this needed?")
    Peers.comment(1, day: 4, "ann", "Could you answer that?")
    Peers.review_a_line(1, day: 5, written: 3, "bob", "For high winds.")
    expect status(1) == "Waiting on you for 24 days, since bob replied on 2027-02-05"
  })
}

test "a commit from a clock that's ahead doesn't respond to a later request on a line" {
  with_items([:pull_request], () => {
    Peers.commit(1, day: 2, dated: 6)
    Peers.review_a_line(1, day: 3, written: 3, "ann", "Why is this needed?")
    expect status(1)
      == "Waiting on a contributor for 26 days, since ann asked for details on 2027-02-03"
  })
}

test "a question on a review's second line is a request" {
  with_items([:pull_request], () => {
    Peers.review(1, day: 3, "ann", "commented", lines: ["Nice.", "Why is this needed?"])
    expect status(1)
      == "Waiting on a contributor for 26 days, since ann asked for details on 2027-02-03"
  })
}

table Remark | login: Str | body: Str {
  request    | "ann"      | "Why is this needed?"
  promise    | "ann"      | "I'll fix it."
  reply      | "ann"      | "That's right."
  question   | "bob"      | "Is this right?"
  answer     | "bob"      | "For high winds."
}

type Day = Int where 1 <= it <= 9
type Verdict = approved | changes_requested

// One day's step in a generated history. Each test draws the kinds that its rule is about.
type Move =
  | says(Remark)
  | says_on_a_line(Remark, written: Day)
  | reviews(Verdict, Remark?)
  | commits(dated: Day)
  | links
  | fails_check
  | passes_check
  | closes
  | reopens

fn play(move: Move, day: Int, number: Int = 1, blocker: Int = 2) {
  match move {
    :says(remark) => Peers.comment(number, day, remark.login, remark.body)
    :says_on_a_line(remark, written) =>
      Peers.review_a_line(number, day, min(written, day), remark.login, remark.body)
    :reviews(verdict, remark) =>
      Peers.review(number, day, remark?.login else "ann", verdict.name, remark?.body else "")
    :commits(dated) => Peers.commit(number, day, dated)
    :links => Peers.comment(number, day, "ann", "Blocked by #{blocker}.")
    :fails_check => Peers.finish_check(number, day, "failure")
    :passes_check => Peers.finish_check(number, day, "success")
    :closes => Peers.close(number, day)
    :reopens => Peers.reopen(number, day, "ann")
  }
}

// Opens #1 anew, and plays a move on each day from the 2nd.
fn open_pull_request(moves: [Move], is_draft: Bool = false) {
  Peers.open(1, day: 1, if is_draft { :draft } else { :pull_request })
  for index, move in moves { play(move, day: 2 + index) }
}

type LineMove = Move where it is :says(_) | :says_on_a_line(_, _) | :commits(_)
type LineMoves = List<LineMove> where it.size <= 6

test "a comment on a line counts as a plain one would, made when its review was sent" (
  moves: LineMoves,
) {
  set_time_limit(120s)
  with_items([], () => {
    open_pull_request(moves)
    with_lines = status(1, cache: "lines")

    open_pull_request(moves.map(move => {
      if move is :says_on_a_line(remark, _) { Move.says(remark) } else { move }
    }))

    expect status(1, cache: "plain") == with_lines
  })
}

// ## Setting items aside

// The line in which a new list says whose turn an item is, or that it's set aside.
fn status(number: Int, cache: Str = "home/.cache") -> Text {
  run = run_command("XDG_CACHE_HOME={cache} ann/kite --all")
  expect run.exit_code == 0
  (paragraph_on(number, run) else panic("it's open")).lines()[1].trim()
}

test "a label sets an item aside until a contributor comes back, and my reply does so again" {
  with_items([:issue, :issue, :pull_request], days_apart: 1, () => {
    write_file("whose-turn.json", help_wanted)
    Peers.label(1, day: 4, "ann", "labeled", "Help-Wanted")
    Peers.label(2, day: 4, "triage[bot]", "labeled", "Help-Wanted")
    expect paragraph_on(1, run_command("ann/kite --all"))
      == "#1 Item 1 (15 min)\n  Set aside by a label\n  https://tracker.example/1"
    expect status(2) == "Waiting on you for 27 days, since bob opened it on 2027-02-02"

    Peers.comment(1, day: 10, "cy", "I have a patch.")
    expect status(1) == "Waiting on you for 19 days, since cy replied on 2027-02-10"
    Peers.comment(1, day: 11, "ann", "Thanks.")
    expect status(1) == "Set aside by a label"
    Peers.comment(1, day: 12, "ann", "Which branch?")
    expect status(1)
      == "Waiting on a contributor for 17 days, since ann asked for details on 2027-02-12"
    Peers.comment(1, day: 13, "cy", "main")
    expect status(1) == "Waiting on you for 16 days, since cy replied on 2027-02-13"
    Peers.comment(1, day: 14, "ann", "Thanks.")
    expect status(1) == "Set aside by a label"
    Peers.label(1, day: 15, "ann", "unlabeled", "Help-Wanted")
    expect status(1) == "Waiting on you for 16 days, since cy replied on 2027-02-13"
  })
}

// Each item was opened on the day of its number. It's day 30, and a list has just been run.
fn with_first_list(
  kinds: [Kind] = [:issue, :issue, :pull_request],
  config: Str? = none,
  scene: fn(),
) {
  with_items(kinds, days_apart: 1, () => {
    if config is some(text) { write_file("whose-turn.json", text) }
    wait(24h)
    expect run_command("ann/kite").exit_code == 0
    scene()
  })
}

const help_wanted = `{"aside_labels": ["help wanted"]}`

fn expect_prints(options: Str, stdout: Str) {
  since = checkpoint()
  expect run_command("ann/kite {options}") == CommandResult { stdout }
  expect since.outgoing_calls("GET").is_empty()
}

fn expect_refusal(command: Str, exit_code: u8, named: [Str]) {
  since = checkpoint()
  run = run_command(command)
  expect run.exit_code == exit_code and run.stdout == "" and since.outgoing_calls("GET").is_empty()
  for name in named { expect run.stderr.contains(name) }
}

fn counts(command: Str = "ann/kite") -> Text { run_command(command).stdout.lines()[0] }

const all_mine = "ann/kite: 3 waiting on you, 0 on contributors, 0 on other items"

test "a mistake in marking is refused, by the names of its options" {
  with_first_list(() => {
    expect_refusal("ann/never-listed --aside 4", 1, ["#4"])
    expect_refusal("ann/kite --until 2099-03-01", 2, ["--until", "--aside"])
    expect_refusal("ann/kite --back 1 --until 2099-03-01", 2, ["--until", "--aside"])
    expect_refusal("ann/kite --aside 4 --back 9", 2, ["--aside", "--back"])
    for date in ["2020-03-01", "2027-03-02", "2028-02-30", "soon"] {
      expect_refusal("ann/kite --aside 4 --until {date}", 2, ["--until"])
    }

    for option in ["--aside", "--back"] {
      expect_refusal("ann/kite {option} 1 --all", 2, [option, "--all"])
      for items in ["", "0", "-1", "+1", "1,", "1,,2", "1,x", "1.5", "9223372036854775808"] {
        expect_refusal("ann/kite {option}={items}", 2, [option])
      }
    }

    expect counts() == all_mine
    expect_prints("--aside 1 --until 2027-03-03", "#1 is set aside until 2027-03-03\n")
  })
}

test "a broken config stops a list and --aside, but not --back" {
  with_first_list(() => {
    expect_prints("--aside 1", "#1 is set aside\n")
    write_file("whose-turn.json", `{`)
    expect_refusal("ann/kite", 2, ["whose-turn.json"])
    expect_refusal("ann/kite --aside 2", 2, ["whose-turn.json"])
    expect_prints("--back 2,1", "#2 has no mark\n#1 is back\n")
  })
}

test "marks outlive the cache, and my wait begins where a contributor ends one" {
  with_first_list(() => {
    expect_prints("--aside 2,1,2", "#2 is set aside\n#1 is set aside\n")
    remove_file(cache_file())
    Peers.comment(1, day: 30, "ann", "Fixed on main.")
    Peers.comment(2, day: 30, "stale[bot]", "Is this still a problem?")
    expect run_command("ann/kite").stdout == """
      ann/kite: 1 waiting on you, 0 on contributors, 0 on other items, 2 set aside

      Tonight: 30 of 60 min

      #3 Item 3 (30 min)
        Waiting on you for 27 days, since bob opened it on 2027-02-03
        https://tracker.example/3

      """

    wait(48h)
    Peers.comment(1, day: 31, "cy", "+1")
    Peers.comment(1, day: 32, "bob", "Any update?")
    headings = run_command("ann/kite").stdout.lines().filter(line => line.starts_with("#"))
    expect headings == ["#3 Item 3 (30 min)", "#1 Item 1 (15 min)"]

    remove_file(cache_file())
    expect_prints("--back 2,3", "#2 is back\n#3 has no mark\n")
    expect status(1) == "Waiting on you for less than a day, since bob replied on 2027-03-04"
    expect status(2) == "Waiting on you for 30 days, since bob opened it on 2027-02-02"
  })
}

test "a mark with a date holds until then, unless there's news" {
  with_first_list(() => {
    expect_prints("--aside 1 --until 2027-03-12", "#1 is set aside until 2027-03-12\n")
    match each(Sequel.all) {
      :quiet => {
        wait(24h * 9 + 14h + 59m)
        expect run_command("ann/kite --all").stdout.ends_with(
          "#1 Item 1 (15 min)\n  Set aside until 2027-03-12\n  https://tracker.example/1\n"
        )
        wait(1m)
        expect_prints("--back 1", "#1 has no mark\n")
        expect status(1) == "Waiting on you for 39 days, since bob opened it on 2027-02-01"
      }
      :comment => {
        wait(24h * 5)
        Peers.comment(1, day: 35, "cy", "Mine broke.")
        expect status(1) == "Waiting on you for 34 days, since bob opened it on 2027-02-01"
      }
      :blocker => {
        wait(24h * 2)
        Peers.comment(1, day: 32, "ann", "Blocked by #2.")
        if each(false, true) { expect status(1).starts_with("Waiting on #2 for") }
        wait(24h * 2)
        Peers.close(2, day: 34)
        expect status(1)
          == "Waiting on you for less than a day, since its blocker #2 was closed on 2027-03-06"
      }
    }
  })
}

type Sequel = quiet | comment | blocker

test "a mark hides nothing that no list had read, and one refused item refuses them all" {
  with_first_list(() => {
    Peers.comment(1, day: 30, "bob", "Any update?")
    expect_prints("--aside 1,3", "#1 is set aside\n#3 is set aside\n")
    Peers.commit(3, day: 30, dated: 20)
    expect counts() == all_mine

    Peers.comment(2, day: 30, "ann", "Which version?")
    _ = run_command("ann/kite")
    expect_refusal("ann/kite --aside 1,2", 1, ["#2"])
    expect counts() == "ann/kite: 2 waiting on you, 1 on contributors, 0 on other items"
    expect_prints("--back 1,3", "#1 has no mark\n#3 has no mark\n")
  })
}

test "a new mark replaces the old, and outranks a label, which --back doesn't lift" {
  with_first_list(() => {
    write_file("whose-turn.json", `{"aside_labels": ["roadmap"]}`)
    Peers.label(1, day: 30, "ann", "labeled", "roadmap")
    expect status(1) == "Set aside by a label"
    expect_prints("--aside 1 --until 2027-04-01", "#1 is set aside until 2027-04-01\n")
    expect_prints("--aside 1", "#1 is set aside\n")
    expect status(1) == "Set aside"
    expect_prints("--back 1,1", "#1 is back\n")
    expect status(1) == "Set aside by a label"
  })
}

test "an item that's set aside still blocks others" {
  with_first_list(() => {
    expect_prints("--aside 2", "#2 is set aside\n")
    Peers.comment(1, day: 30, "ann", "Blocked by #2.")
    expect counts()
      == "ann/kite: 1 waiting on you, 0 on contributors, 1 on other items, 1 set aside"
  })
}

// ## Votes

test "votes don't end a mark, and a comment that says more does" {
  with_first_list([:issue, :pull_request], help_wanted, () => {
    expect_prints("--aside 1", "#1 is set aside\n")
    votes: [(Int, Str, Str)] = [(4, "cy", "+1"), (5, "cy", "Me too!!"), (6, "bob", " 👍\n")]
    for (day, login, vote) in votes {
      Peers.comment(1, day, login, vote)
      expect status(1) == "Set aside"
    }

    Peers.comment(1, day: 7, "cy", "+1, and it crashes on Linux too.")
    expect status(1) == "Waiting on you for 23 days, since cy replied on 2027-02-07"
  })
}

test "a vote doesn't end a label's hold, or restart my wait" {
  with_first_list([:issue, :pull_request], help_wanted, () => {
    Peers.label(1, day: 3, "ann", "labeled", "help wanted")
    expect status(1) == "Set aside by a label"
    Peers.comment(1, day: 4, "cy", "Same here.")
    expect status(1) == "Set aside by a label"
    Peers.label(1, day: 5, "ann", "unlabeled", "help wanted")
    expect status(1) == "Waiting on you for 29 days, since bob opened it on 2027-02-01"
  })
}

test "a vote doesn't respond to a request for changes" {
  with_first_list([:issue, :pull_request], help_wanted, () => {
    Peers.review(2, day: 3, "ann", "changes_requested")
    Peers.comment(2, day: 4, "bob", ":+1:")
    expect status(2)
      == "Waiting on a contributor for 27 days, since ann requested changes on 2027-02-03"
    Peers.push(2, day: 5, "bob")
    expect status(2) == "Waiting on you for 25 days, since bob pushed on 2027-02-05"
  })
}

test "a vote doesn't respond to a failed check" {
  with_first_list([:issue, :pull_request], help_wanted, () => {
    Peers.finish_check(2, day: 3, "failure", name: "test")
    Peers.comment(2, day: 4, "cy", "BUMP")
    expect status(2)
      == `Waiting on a contributor for 27 days, since the check "test" failed on 2027-02-03`
  })
}

test "a vote doesn't respond to my reply to a question" {
  with_first_list([:issue, :pull_request], help_wanted, () => {
    Peers.comment(1, day: 3, "cy", "How do I turn it off?")
    Peers.comment(1, day: 4, "ann", "Use the red switch.")
    Peers.comment(1, day: 5, "cy", "👍")
    expect status(1) == "Waiting on a contributor for 26 days, since ann replied on 2027-02-04"
  })
}

test "other wordings, reviews and comments on lines aren't votes" {
  with_first_list([:issue, :pull_request], help_wanted, () => {
    expect_prints("--aside 1,2", "#1 is set aside\n#2 is set aside\n")
    text = each("+10", "+1 +1", "bump the version", "Me too?")
    Peers.comment(1, day: 4, "cy", text)
    match each(none, some("commented"), some("approved")) {
      some(state) => Peers.review(2, day: 4, "cy", state, "+1")
      none => Peers.review_a_line(2, day: 4, written: 4, "cy", "+1")
    }

    deed = if text == "Me too?" { "asked a question" } else { "replied" }
    expect status(1) == "Waiting on you for 26 days, since cy {deed} on 2027-02-04"
    expect status(2) == "Waiting on you for 26 days, since cy replied on 2027-02-04"
  })
}

test "a maintainer's +1 isn't a vote" {
  with_first_list([:issue, :pull_request], help_wanted, () => {
    Peers.label(1, day: 3, "ann", "labeled", "help wanted")
    Peers.comment(1, day: 4, "cy", "I have a patch.")
    expect status(1) == "Waiting on you for 26 days, since cy replied on 2027-02-04"
    Peers.comment(1, day: 5, "ann", "+1")
    expect status(1) == "Set aside by a label"
  })
}

test "the author's vote brings back an item that's set aside, if it answers my question" {
  with_first_list([:issue, :pull_request], help_wanted, () => {
    has_label = each(true, false)
    if has_label { Peers.label(1, day: 2, "ann", "labeled", "help wanted") }
    Peers.comment(1, day: 3, "ann", "Does it still happen?")
    Peers.comment(1, day: 4, "cy", "No.")
    Peers.comment(1, day: 5, "ann", "Thanks.")
    if not has_label {
      _ = run_command("ann/kite")
      expect_prints("--aside 1", "#1 is set aside\n")
    }

    Peers.comment(1, day: 6, "cy", "+1")
    expect status(1) == if has_label { "Set aside by a label" } else { "Set aside" }
    Peers.comment(1, day: 7, "bob", "Same here")
    expect status(1) == "Waiting on you for 23 days, since bob replied on 2027-02-07"

    expect_prints("--aside 1", "#1 is set aside\n")
    expect status(1) == "Set aside"
    Peers.comment(1, day: 8, "bob", "👍\u{fe0f}")
    expect status(1) == "Set aside"
  })
}

data Cached is Bytes { project: Project }

// Leaves the cache as an earlier version would have. One from before votes ends each entry's
// address with `anchor`.
fn age_cache(anchor: Str? = none) {
  saved = read_file_bytes(cache_file()) else panic("a list has been run")
  var cached = bytes.try_decode<Cached>(saved) else panic("it was just saved")
  for _, edit item in cached.project.items {
    edit timeline = item.timeline else panic("the list was complete")
    timeline.is_legacy = true
    ending = anchor else continue
    for edit entry in timeline.entries {
      entry.is_in_review = none
      entry.url = "{item.summary.url}{ending}"
    }
  }

  write_file(cache_file(), bytes.encode(cached))
}

test "votes are found in an older cache, and only a pull request's timeline is read again" {
  with_first_list([:issue, :pull_request], help_wanted, () => {
    (is_vote, anchor) = each(
      (true, "#issuecomment-7"),
      (false, each("#pullrequestreview-7", "#discussion_r7")),
      (each(false, true), ""),
    )
    Peers.label(1, day: 3, "ann", "labeled", "help wanted")
    Peers.comment(1, day: 4, "cy", "+1")
    Peers.review(2, day: 3, "ann", "changes_requested")
    if is_vote {
      Peers.comment(2, day: 4, "bob", "+1")
    } else {
      Peers.review(2, day: 4, "bob", "commented", "+1")
    }

    _ = run_command("ann/kite")
    age_cache(anchor)
    if anchor != "" {
      set_peer("github", :status(503))
      shown = paragraph_on(2, run_command("ann/kite --all")) else panic("it's in the cache")
      expect shown.contains("Waiting on a contributor") == is_vote
      set_peer("github", :ok)
    }

    since = checkpoint()
    expect status(1) == "Set aside by a label"
    expect status(2)
      .starts_with(if is_vote { "Waiting on a contributor" } else { "Waiting on you" })
    expect since.outgoing_calls("GET /repos/ann/kite/issues/").size == 1
  })
}

// ## Promises and links in my words

const mine_from_the_start = "Waiting on you for 28 days, since bob opened it on 2027-02-01"

test "my promise keeps the turn after a question, however it's put" {
  with_items([:issue, :issue, :issue], () => {
    promise = each(
      "Yes—I'll fix it.",
      "Hmm...I'll fix it.",
      "Yes, we'll fix it.",
      "I'm going to fix it.",
      "Let me look into it.",
      "Will do.",
      "Will merge tomorrow.",
    )
    Peers.comment(1, day: 2, "bob", "Can this be fixed?")
    Peers.comment(1, day: 5, "ann", promise)
    expect status(1) == mine_from_the_start
  })
}

test "a reply that only looks like a promise hands the turn over" {
  with_items([:issue, :issue, :issue], () => {
    reply = each(
      "I'm not going to fix it.",
      "We'll see.",
      "That will do.",
      "Will will fix it.",
      "Will not fix.",
      "Let me know.",
    )
    Peers.comment(1, day: 2, "bob", "Can this be fixed?")
    Peers.comment(1, day: 5, "ann", reply)
    deed = if reply == "Let me know." { "asked for details" } else { "replied" }
    expect status(1) == "Waiting on a contributor for 24 days, since ann {deed} on 2027-02-05"
  })
}

test "what somebody else will do isn't my promise" {
  with_items([:pull_request, :issue, :issue], () => {
    (text, line) = each(
      (
        each(
          "Emily will fix the tests.",
          "José will fix the tests.",
          "`git rebase main` will fix that.",
        ),
        "Waiting on a contributor for 27 days, since ann requested changes on 2027-02-02",
      ),
      (
        each("I really will fix the tests.", "@bob will fix the tests."),
        "Waiting on you for 24 days, since ann took it on on 2027-02-05",
      ),
    )
    Peers.review(1, day: 2, "ann", "changes_requested")
    Peers.comment(1, day: 5, "ann", text)
    expect status(1) == line
  })
}

test "a polite promise is no request, though a request may stand beside one" {
  with_items([:issue, :issue, :issue], () => {
    (text, line) = each(
      (
        each("Please bear with me, I'll fix it next week.", "I'll fix it, please be patient."),
        mine_from_the_start,
      ),
      (
        each(
          "I'll fix it, but please attach a log.",
          "Please attach a log and I'll fix it.",
          "Attach a log, please.",
        ),
        "Waiting on a contributor for 24 days, since ann asked for details on 2027-02-05",
      ),
    )
    Peers.comment(1, day: 5, "ann", text)
    expect status(1) == line
  })
}

test "another item's blocker doesn't block this one" {
  with_items([:issue, :issue, :issue], () => {
    (text, line) = each(
      (
        each(
          "Note that #3 is blocked by #2.",
          "#3 still depends on #2.",
          "- [ ] #3 (blocked by #2)",
        ),
        mine_from_the_start,
      ),
      (
        each("#1 is blocked by #2.", "Like #3, this is blocked by #2.", "Fixes #3, depends on #2."),
        "Waiting on #2 for 24 days, since ann said that #2 blocks it on 2027-02-05",
      ),
    )
    Peers.comment(1, day: 5, "ann", text)
    expect status(1) == line
  })
}

test "a denial about another item lifts nothing here" {
  with_items([:issue, :issue, :issue], () => {
    Peers.comment(1, day: 2, "ann", "Blocked by #2.")
    Peers.comment(1, day: 5, "ann", "#3 is not blocked by #2.")
    expect status(1) == "Waiting on #2 for 27 days, since ann said that #2 blocks it on 2027-02-02"
  })
}

// README.md gives these two among the known limits.
test "a link in brackets is taken for that of the item before it" {
  with_items([:issue, :issue, :issue], () => {
    Peers.comment(1, day: 5, "ann", "Closes #3 (depends on #2)")
    expect status(1) == mine_from_the_start
  })
}

test "what I will need is taken for a promise" {
  with_items([:issue, :issue, :issue], () => {
    Peers.comment(1, day: 2, "ann", "Which OS?")
    Peers.comment(1, day: 5, "ann", "Will need a log.")
    expect status(1) == "Waiting on you for 24 days, since ann took it on on 2027-02-05"
  })
}

// ## Dismissed reviews

test "an approval still counts once a robot's push has dismissed it" {
  with_items([:pull_request, :issue, :issue], () => {
    Peers.comment(1, day: 2, "bob", "Is this right?")
    Peers.review(1, day: 3, "ann", "approved", "Looks good.")
    Peers.push(1, day: 20, "dependabot[bot]")
    Peers.dismiss(1, day: 20, "dependabot[bot]")
    expect status(1) == mine_from_the_start
  })
}

test "an approved draft stays mine once its author's push has dismissed the approval" {
  with_items([:draft, :issue, :issue], () => {
    Peers.review(1, day: 2, "ann", "approved")
    approved = status(1)
    Peers.push(1, day: 4, "bob")
    Peers.dismiss(1, day: 4, "bob")
    expect status(1) == approved
    expect approved == "Waiting on you for 27 days, since ann approved it on 2027-02-02"
  })
}

test "dismissing my request for changes withdraws just that request, from then on" {
  with_items([:pull_request, :issue, :issue], () => {
    Peers.review(1, day: 2, "ann", "changes_requested", "This leaks memory.")
    line = match each(Meanwhile.all) {
      :nothing =>
        "Waiting on you for 8 days, since ann dismissed a request for changes on 2027-02-21"
      :push => {
        Peers.push(1, day: 20, "bob")
        "Waiting on you for 9 days, since bob pushed on 2027-02-20"
      }
      :question => {
        Peers.comment(1, day: 20, "ann", "Which OS?")
        "Waiting on a contributor for 27 days, since ann requested changes on 2027-02-02"
      }
    }

    Peers.dismiss(1, day: 21, "ann")
    expect status(1) == line
  })
}

type Meanwhile = nothing | push | question

test "a request for details in a dismissed review stands" {
  with_items([:pull_request, :issue, :issue], () => {
    Peers.review(1, day: 2, "ann", "changes_requested", "Please rebase.")
    Peers.dismiss(1, day: 21, "ann")
    expect status(1)
      == "Waiting on a contributor for 27 days, since ann requested changes on 2027-02-02"
  })
}

test "an older cache's pull request is read again for its dismissals, once" {
  with_items([:pull_request, :issue, :issue], () => {
    Peers.review(1, day: 2, "ann", "changes_requested")
    Peers.comment(1, day: 21, "stale[bot]", "Is this still wanted?")
    _ = run_command("ann/kite")
    age_cache()

    // This leaves the list of items as it was.
    Peers.dismiss(1, day: 21, "ann")
    line = "Waiting on you for 8 days, since ann dismissed a request for changes on 2027-02-21"
    expect status(1) == line
    since = checkpoint()
    expect status(1) == line and since.outgoing_calls("GET /repos/ann/kite/issues/").is_empty()
  })
}

type ReviewMove = Move where it is :says(_) | :reviews(_, _) | :commits(_) | :links | :fails_check
type ReviewMoves = List<ReviewMove> where it.size <= 4

test "any dismissal but mine of a request for changes changes nothing, then or later" (
  earlier: ReviewMoves,
  review: (Verdict, Remark?),
  later: ReviewMoves,
  is_draft: Bool,
) {
  set_time_limit(120s)
  with_items([:pull_request, :issue, :issue], () => {
    dismissers: [Str] = ["nobody", "bob", if review.0 == :approved { "ann" } else { "ci[bot]" }]
    lines = dismissers.map(login => {
      open_pull_request(earlier + [Move.reviews(review.0, review.1)], is_draft)
      id = earlier.count(move => move is :reviews(_, _))
      if login != "nobody" { Peers.dismiss(1, day: 7, login, id) }
      for index, move in later { play(move, day: 8 + index) }
      status(1, cache: login[..2])
    })

    expect lines[1] == lines[0] and lines[2] == lines[0]
  })
}

test "my dismissals leave each turn and wait as it was, or else hand me the turn just then" (
  earlier: ReviewMoves,
  later: ReviewMoves,
  is_draft: Bool,
) {
  set_time_limit(120s)
  with_items([:pull_request, :issue, :issue], () => {
    moves = earlier + [Move.reviews(:changes_requested, none)] + later
    open_pull_request(moves, is_draft)
    var was = status(1)
    for id in 0..moves.count(move => move is :reviews(_, _)) {
      Peers.dismiss(1, day: 20, "ann", id)
      now = status(1)
      if now != was {
        expect was.starts_with("Waiting on a contributor")
        expect now
          == "Waiting on you for 9 days, since ann dismissed a request for changes on 2027-02-20"
      }

      was = now
    }
  })
}

// ## Rebases

// Ann requests changes on the 2nd, Bob pushes on the 3rd, and a list is run.
fn with_met_request(scene: fn()) {
  with_items([:pull_request, :issue, :issue], () => {
    Peers.review(1, day: 2, "ann", "changes_requested")
    Peers.commit(1, day: 3, dated: 3)
    expect status(1) == "Waiting on you for 26 days, since bob pushed on 2027-02-03"
    wait(48h)
    scene()
  })
}

test "a rebase doesn't restart my wait" {
  with_met_request(() => {
    if each(false, true) { age_cache() }
    Peers.rebase(1, day: 30)
    expect status(1) == "Waiting on you for 28 days, since bob pushed on 2027-02-03"
    Peers.comment(1, day: 31, "stale[bot]", "Is this still wanted?")
    expect status(1) == "Waiting on you for 28 days, since bob pushed on 2027-02-03"
  })
}

test "a push still counts after its pull request has been closed, reopened and rebased" {
  with_met_request(() => {
    Peers.close(1, day: 5)
    expect counts().starts_with("ann/kite: 2 waiting on you")
    Peers.reopen(1, day: 10, "ann")
    Peers.rebase(1, day: 30)
    expect status(1) == "Waiting on you for 21 days, since ann reopened it on 2027-02-10"
  })
}

test "a rebase is still a coming back" {
  with_met_request(() => {
    if each(false, true) {
      Peers.review(1, day: 4, "ann", "changes_requested")
    } else {
      expect_prints("--aside 1", "#1 is set aside\n")
    }

    Peers.rebase(1, day: 30)
    expect status(1) == "Waiting on you for 1 day, since bob pushed on 2027-03-02"
  })
}

test "a rebase doesn't make a lost commit's date believable" {
  with_items([:pull_request, :issue, :issue], () => {
    Peers.review(1, day: 2, "ann", "changes_requested")
    Peers.commit(1, day: 3, dated: 30)
    expect status(1) == "Waiting on you for 27 days, since bob pushed on 2027-02-02"
    wait(96h)
    for day in 31..=32 {
      Peers.rebase(1, day)
      expect status(1) == "Waiting on you for 31 days, since bob pushed on 2027-02-02"
    }
  })
}

// Each day has a move, and says whether the commits so far go before it.
type Rewrites = List<(ReviewMove, Bool)> where it.size <= 5

test "once a list has read some commits, it doesn't matter when the timeline loses them" (
  days: Rewrites,
  is_draft: Bool,
) {
  set_time_limit(120s)
  with_items([:pull_request, :issue, :issue], () => {
    lists = [false, true].map(loses_commits => {
      open_pull_request([:reviews(:changes_requested, none), :commits(3)], is_draft)
      var lines: List<Text> = [status(1, cache: "cache-{loses_commits}")]
      for index, (move, is_rewritten) in days {
        if loses_commits and is_rewritten { Peers.drop_commits(1) }
        play(move, day: 4 + index)
        lines.push(status(1, cache: "cache-{loses_commits}"))
      }

      lines
    })

    expect lists[0] == lists[1]
  })
}

// ## Keeping the marks

fn marks_file() -> Text {
  "home/.local/state/whose-turn/{tracker_folder()}/marks+ann+kite"
}

test "marks belong to one project on one tracker, and are kept in the state folder" {
  with_first_list(() => {
    expect_prints("--aside 1", "#1 is set aside\n")
    expect read_file_bytes(marks_file()) is not none
    for other in [
      "ann/other",
      "GITHUB_API_URL=https://other.example ann/kite",
      "XDG_STATE_HOME=state ann/kite",
    ] {
      expect run_command("{other} --back 1") == CommandResult { stdout: "#1 has no mark\n" }
    }

    expect run_command("XDG_STATE_HOME=state ann/kite --aside 2,3").exit_code == 0
    expect counts("XDG_STATE_HOME=state ann/kite").ends_with(", 2 set aside")
    expect run_command("Ann/Kite --back 1,2").stdout == "#1 is back\n#2 has no mark\n"
  })
}

test "without a home, a list has no marks, and none can be made" {
  with_items([:issue], setting: "XDG_CACHE_HOME=cache", () => {
    expect run_command("ann/kite").exit_code == 0
    expect_refusal("ann/kite {each("--aside", "--back")} 1", 1, ["HOME"])
  })
}

test "nothing can be marked once the cache is deleted or damaged" {
  with_first_list(() => {
    if each(false, true) { remove_file(cache_file()) } else { write_file(cache_file(), "nonsense") }
    expect_refusal("ann/kite --aside 1", 1, ["#1"])
  })
}

fn expect_marks_unusable(command: Str) {
  before = read_file_bytes(marks_file())
  run = run_command("ann/kite {command}")
  expect run.exit_code == 1 and run.stdout == "" and run.stderr.contains("can't use the marks")
  expect read_file_bytes(marks_file()) == before
}

test "marks that can't be read are left as they were" {
  with_first_list(() => {
    expect_prints("--aside 1", "#1 is set aside\n")
    saved = read_file_bytes(marks_file()) else panic("they were saved")
    for size in [0, 1, saved.size / 2, saved.size - 1] {
      write_file(marks_file(), saved[..size])
      for command in ["", "--all", "--aside 2", "--back 1"] { expect_marks_unusable(command) }
    }
  })
}

test "marks that can't be saved are left as they were, and a list saves them only if one has ended" {
  with_first_list(() => {
    expect_prints("--aside 1,2", "#1 is set aside\n#2 is set aside\n")
    main_host().edit_disk(disk => { disk.free_bytes = 0 })
    expect run_command("ann/kite").exit_code == 0

    Peers.comment(2, day: 30, "cy", "Mine broke.")
    for command in ["", "--aside 3", "--back 1"] { expect_marks_unusable(command) }
  })
}

test "a mark is made or lifted whole, whatever fails, and lasts once it's confirmed" {
  set_time_limit(120s)
  with_first_list(() => {
    (is_first, options) = each((true, "--aside 2,3"), (false, "--aside 2,3"), (false, "--back 1"))
    if not is_first { expect_prints("--aside 1", "#1 is set aside\n") }
    check_all_or_nothing("ann/kite {options}", reads: ["ann/kite --all"], ignored_files: [
      cache_file(),
    ])
  })
}

test "commands and lists at the same time lose no mark" {
  set_time_limit(120s)
  with_first_list(() => {
    expect_prints("--aside 1,2", "#1 is set aside\n#2 is set aside\n")

    // The list has to save the marks too, since this ends one.
    Peers.comment(1, day: 30, "cy", "Mine broke.")
    commands: [Str] = ["ann/kite", "ann/kite --back 2", "ann/kite --aside 3"]
    runs = simulate(only: [], () => tasks.map(commands, command => run_command(command)))
    expect runs.all(run => run.exit_code == 0)
    expect run_command("ann/kite --back 1,2,3").stdout
      == "#1 has no mark\n#2 has no mark\n#3 is back\n"
  })
}

test "two commands at once do what they would in turn" {
  set_time_limit(120s)
  with_first_list(() => {
    check_concurrent(
      "ann/kite --aside 1,2",
      each("ann/kite --aside 3", "ann/kite --back 1"),
      reads: ["ann/kite --all"],
    )
  })
}

test "a mark that's made while a list is fetching hides nothing that it brings" {
  with_first_list(() => {
    Peers.comment(1, day: 30, "cy", "Mine broke.")
    set_peer_behavior("github", Behavior { delay: 5s })
    listing = start_command("ann/kite")
    wait(1s)
    expect run_command("ann/kite --aside 1,2").exit_code == 0
    expect listing.wait_for_exit(5m) == 0

    set_peer("github", :ok)
    expect status(1) == "Waiting on you for less than a day, since cy replied on 2027-03-02"
      and status(2) == "Set aside"
  })
}

// ## From one run to the next

test "only changed timelines are fetched again" {
  with_project(() => {
    expect run_command("ann/kite") == up_to_date
    unchanged = checkpoint()
    expect run_command("Ann/Kite") == up_to_date
    expect unchanged.outgoing_calls("GET /repos/ann/kite/issues/").is_empty()

    Peers.comment(4, day: 25, "ann", "Can you reproduce it?")
    changed = checkpoint()
    expect not run_command("ann/kite").stdout.contains("#4")
    expect changed.outgoing_calls("GET /repos/ann/kite/issues/").size == 1
  })
}

test "reading a timeline again for a robot's comment doesn't move a commit that's dated ahead" {
  with_items([:pull_request], () => {
    Peers.review(1, day: 2, "ann", "changes_requested")
    Peers.commit(1, day: 3, dated: 30)
    expect status(1) == "Waiting on you for 27 days, since bob pushed on 2027-02-02"

    wait(48h)
    Peers.comment(1, day: 31, "stale[bot]", "Is this still wanted?")
    expect status(1) == "Waiting on you for 29 days, since bob pushed on 2027-02-02"

    Peers.review(1, day: 31, "ann", "changes_requested")
    wait(48h)
    Peers.commit(1, day: 32, dated: 32)
    expect status(1) == "Waiting on you for 1 day, since bob pushed on 2027-03-04"
  })
}

test "a blocker that has closed is asked about once, until it's reopened" {
  with_project(() => {
    Peers.close(4, day: 22)
    since = checkpoint()
    expect run_command("ann/kite") == run_command("ann/kite")
    expect since.outgoing_calls("GET /repos/ann/kite/issues/4").size == 1

    Peers.open(4, day: 4)
    expect run_command("ann/kite") == up_to_date
    Peers.close(4, day: 26)
    expect run_command("ann/kite --all").stdout.contains("#4 was closed on 2027-02-26")
  })
}

test "a blocker that's reopened and closed between two runs dates the wait anew" {
  with_project(() => {
    Peers.close(4, day: 22)
    _ = run_command("ann/kite")
    Peers.reopen(4, day: 23, "ann")
    Peers.close(4, day: 26)
    expect run_command("ann/kite --all").stdout.contains("#4 was closed on 2027-02-26")
  })
}

type Number = Int where 3 <= it <= 5
type Changes = List<(Number, Move)> where it.size <= 5

test "after any changes, a run with a cache shows what a run without one does" (changes: Changes) {
  set_time_limit(120s)
  with_project(() => {
    _ = run_command("ann/kite")
    for step, (number, move) in changes {
      play(move, day: 22 + step, number, blocker: 3)
      cached = run_command("ann/kite --all")
      expect cached.exit_code == 0
        and cached == run_command("XDG_CACHE_HOME=new-{step} ann/kite --all")
    }
  })
}

type Happening = closes_or_reopens | links | remarks | runs

test "a cache changes no list, however much happens to a blocker between runs" {
  set_time_limit(120s)
  with_project(() => {
    var is_closed = true
    Peers.close(4, day: 22)
    _ = run_command("ann/kite")
    for day in 23..=26 {
      match each(Happening.all) {
        :closes_or_reopens => {
          if is_closed { Peers.reopen(4, day, "ann") } else { Peers.close(4, day) }
          is_closed = not is_closed
        }
        :links => Peers.comment(5, day, "ann", "Blocked by #4")
        :remarks => Peers.comment(2, day, "ann", "Thanks.")
        :runs => _ = run_command("ann/kite")
      }
    }

    cached = run_command("ann/kite --all")
    expect cached.exit_code == 0 and cached == run_command("XDG_CACHE_HOME=new ann/kite --all")
  })
}

test "a new config applies to timelines that were already fetched" {
  with_project(() => {
    _ = run_command("ann/kite")
    write_file("whose-turn.json", `{"robots": ["bob"]}`)
    expect run_command("ann/kite").stdout.contains("4 waiting on you, 0 on contributors")
  })
}

test "runs wait out the rate limit, and each goes on where the last stopped" {
  with_project(() => {
    Peers.limit_to(10)
    expect run_command("ann/kite").stdout.contains("It leaves out #3, #4, #5.")

    since = checkpoint()
    wait(59m)
    expect run_command("ann/kite").exit_code == 3 and run_command("ann/other").exit_code == 1
    expect since.outgoing_calls("GET").is_empty()

    wait(2m)
    expect run_command("ann/kite").stderr.contains("can't read the checks of #5")
    wait(61m)
    expect run_command("ann/kite") == up_to_date
  })
}

test "a refusal's pause holds the next run, with a token or without" {
  with_project(() => {
    command = each("ann/kite", "GITHUB_TOKEN=placeholder-token ann/kite")
    set_peer("github", :status(429))
    expect run_command(command).exit_code == 1

    set_peer("github", :ok)
    since = checkpoint()
    wait(55s)
    expect run_command(command).exit_code == 1 and since.outgoing_calls("GET").is_empty()
    wait(10s)
    expect run_command(command) == up_to_date
  })
}

test "a token isn't held to the limit on calls without one" {
  with_project(() => {
    Peers.limit_to(1)
    expect run_command("ann/kite").exit_code == 1
    Peers.limit_to(5000)
    expect run_command("GITHUB_TOKEN=placeholder-token ann/kite") == up_to_date
  })
}

test "runs at the same time share the rate limit" {
  with_project(() => {
    Peers.limit_to(17)
    runs = simulate(only: [], () => tasks.map_index(3, _ => run_command("ann/kite")))
    expect runs.map(run => run.exit_code).sorted() == [0, 3, 3]
  })
}

test "when the tracker is down, the last list is shown as old" {
  with_project(() => {
    _ = run_command("ann/kite")
    set_peer("github", :status(503))
    run = run_command("ann/kite")
    expect run.exit_code == 3 and run.stdout.ends_with(evening_of_an_hour)
    expect run.stdout.starts_with(
      "INCOMPLETE: this has the items that were open at 2027-03-01T09:00"
    )
  })
}

fn tracker_folder() -> Text { "{peer_address("github")}/".percent_encode() }
fn cache_file() -> Text { "home/.cache/whose-turn/{tracker_folder()}/ann+kite" }

test "a damaged cache is fetched again" {
  with_project(() => {
    _ = run_command("ann/kite")
    write_file(cache_file(), "nonsense")
    run = run_command("ann/kite")
    expect run.stdout == evening_of_an_hour and run.stderr.contains("damaged")
    expect run_command("ann/kite") == up_to_date
  })
}

test "a run that's killed keeps most of what it fetched" {
  with_project(() => {
    set_peer_behavior("github", Behavior { delay: 6s })
    process = start_command("ann/kite")
    wait(68s)
    process.signal(:kill)

    set_peer("github", :ok)
    since = checkpoint()
    expect run_command("ann/kite") == up_to_date
    expect since.outgoing_calls("GET /repos/ann/kite/issues/1/").is_empty()
  })
}

test "whatever fails, a list is right or says that it's incomplete, and the next is right" {
  set_time_limit(120s)
  with_project(() => {
    run = simulate(() => run_command("ann/kite"))
    if run.exit_code == 0 { expect run.stdout == evening_of_an_hour }
    expect evening_of_an_hour.starts_with(run.stdout) or run.stdout.starts_with("INCOMPLETE")

    wait(10m)
    expect run_command("ann/kite") == up_to_date
  })
}
