import ./samples {
  ann, bob, bot, cy, did, failed, hour, item, name, project_of, said, said_on_a_line, with_checks,
}

fn events_of(subject: Item, config: Config = Config {}) -> List<Event> {
  timeline = subject.timeline else panic("a sample has a timeline")
  Reader(project_of([subject]), config).events_to_replay(subject, timeline)
}

fn acts_of(subject: Item) -> List<Act> { events_of(subject).map(event => event.act) }

test "the owner and members are maintainers, unless the config names others" {
  member = Account { login: "dee", is_member: true }
  subject = item(1, [
    said(1, ann, ""),
    did(2, Account { login: "dee" }, :reopened),
    said(3, member, ""),
    said(4, cy, ""),
  ])
  expect events_of(subject).map(event => event.role)
    == [:maintainer, :maintainer, :maintainer, :contributor]
  expect events_of(subject, Config { maintainers: ["Cy"] }).map(event => event.role)
    == [:contributor, :contributor, :contributor, :maintainer]
}

test "a robot is known by its type, its name or the config, even if it's a member" {
  robot = each(bot, Account { login: "ci[bot]" }, Account { login: "helper", is_member: true })
  entries = [said(1, robot, "Blocked by #2"), did(2, robot, :labeled("needs info"))]
  events = events_of(item(1, entries), Config { robots: ["Helper"] })
  expect events.map(event => (event.role, event.act))
    == [(:robot, :labeled_needs_details("needs info"))]
}

test "only the author and the maintainers can name a blocker" {
  entries = [said(1, cy, "Blocked by #3"), said(2, ann, "Not blocked by #2")]
  expect acts_of(item(1, entries, body: "Depends on #2"))
    == [:linked(name(2)), :commented(:tells), :unlinked(name(2)), :commented(:tells)]
}

test "only a maintainer's review is a verdict, and it may ask something too" {
  entries = [
    did(1, cy, :review(:changes_requested, "")),
    did(2, ann, :review(:changes_requested, "I'll merge it after that")),
    did(3, ann, :review(:approved, "Thanks")),
    did(4, ann, :review(:changes_requested, "Please rebase")),
  ]
  expect acts_of(item(1, entries))
    == [:commented(:tells), :requested_changes, :approved, :requested_changes, :commented(:asks)]
}

test "an approval that asks for something is only a request" {
  expect acts_of(item(1, [did(1, ann, :review(:approved, "Please rebase"))])) == [:commented(:asks)]
}

test "only some labels ask for details" {
  expect acts_of(item(1, [did(1, ann, :labeled("bug")), did(2, ann, :labeled("needs-info"))]))
    == [:labeled_needs_details("needs-info")]
}

test "a pull request that was made ready began as a draft" {
  expect acts_of(item(1, [did(1, bob, :ready_for_review)])) == [:marked_draft, :marked_ready]

  var draft = item(1, [])
  draft.summary.is_draft = true
  expect acts_of(draft) == [:marked_draft]
}

test "a commit with an impossible date is dated by the last thing that a person did" {
  commit = did(each(1, 99_999), Account { login: "Bob Jones" }, :committed)
  events = events_of(item(1, [said(5, ann, "Why?"), said(7, bot, ""), commit]))
  expect events[1]
    == Event { at: hour(5), role: :contributor, act: :pushed, is_by_author: true, by: "bob" }
}

test "a commit stays before what a person did next, though not before a comment on a line" {
  commit = did(9, bob, :committed)
  expect events_of(item(1, [commit, said(5, ann, "")]))[0].at == hour(5) - 1s
  expect events_of(item(1, [commit, said_on_a_line(5, ann, "")]))[1].at == hour(9)
}

test "checks come after the push that they're for, and an earlier push's are dropped" {
  pull = item(1, [did(5, bob, :committed), said(9, ann, "")])
  results = [failed(4, "lint")]
  expect acts_of(with_checks(pull, results)) == [:pushed, :check_failed("lint"), :commented(:tells)]
  expect acts_of(with_checks(pull, results, head: "old")) == [:pushed, :commented(:tells)]
}

test "a check keeps its side of a promise, however late its push is dated" {
  pull = item(1, [did(9, bob, :committed), said_on_a_line(5, ann, "I'll fix it")])
  results = [failed(4, "before"), failed(each(5, 6), "after")]
  expect acts_of(with_checks(pull, results))
    == [:check_failed("before"), :commented(:promises), :pushed, :check_failed("after")]
}

fn links_on(page: Str, body: Str) -> List<Act> {
  var subject = item(1, [], body)
  subject.summary.url = page
  acts_of(subject)
}

test "an address names an item on the host of the project's pages, however either is spelled" {
  hosts: [Str] = [
    "tracker.example", "Tracker.EXAMPLE", "www.tracker.example", "WWW.tracker.example:443",
  ]
  expect links_on(
    "https://{each(hosts)}/ann/kite/issues/1",
    "Blocked by https://{each(hosts)}/ann/kite/pull/2",
  ) == [:linked(name(2))]
  expect links_on(
    "https://git.example:8443/1",
    "Blocked by https://git.example:8443/ann/kite/pull/2",
  ) == [:linked(name(2))]
}

test "any other address names nothing, and the items beside it still count" {
  host = each(
    "mirror.example",
    "tracker.example.org",
    "mytracker.example",
    "api.tracker.example",
    "wwwtracker.example",
    "www.www.tracker.example",
    "tracker.example@mirror.example",
    "mirror.example?@tracker.example",
    "tracker.example:8443",
    "",
  )
  address = each(
    "https://{host}/ann/kite/issues/7",
    "<https://{host}/ann/kite/pull/7#issuecomment-9>",
    "http://{host}/ann/kite/issues/7",
    "https://{host}/show_bug.cgi?id=7",
    "www.mirror.example/ann/kite/issues/7",
  )
  list = each("#2, {address} and #3", "\n- {address}\n- #2\n- #3")
  page = "https://tracker.example/ann/kite/issues/1"
  expect links_on(page, "Blocked by {list}") == [:linked(name(2)), :linked(name(3))]
  expect links_on(page, "Not blocked by {list}") == [:unlinked(name(2)), :unlinked(name(3))]
}

test "a link or a denial counts unless another item is its subject, however that's named" {
  page = "https://tracker.example/ann/kite/issues/1"
  naming = each(
    each("#N", "**#N**", "PR #N", "Ann/Kite#N", "- [x] #N", "#4 and #N"),
    "https://tracker.example/ann/kite/pull/N",
    "[#N](https://{each("tracker", "mirror")}.example/ann/kite/issues/N)",
  )
  (own, other) = (naming.replace("N", "1"), each(naming.replace("N", "3"), "bob/string#1"))
  (between, act) = each(
    (each("", "(", "( ", "is ", "are still ", "(currently ", "only "), Act.linked(name(2))),
    (
      each("isn’t ", "is no longer ", "(not ", "does not ", "is not really "),
      Act.unlinked(name(2)),
    ),
  )
  for verb in ["blocked by", "depends on", "waiting for"] {
    link = "{between}{verb} #2"
    expect links_on(page, "{other} {link}") == []
    expect links_on(page, "{own} {link}") == [act]
    for parting in [", ", ": ", ". ", "—", " - ", " and ", " says it ", "\n", "\n- ", "\n* "] {
      expect links_on(page, "{other}{parting}{link}") == [act]
    }
  }
}
