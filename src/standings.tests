import ./project { Account, Deed, Entry, Item, Verdict }
import ./samples {
  ann, bob, bot, cy, did, failed, hour, hour_of, item, name, project_of, said, said_on_a_line,
  standing_of, with_checks,
}
import ./turns { Holder, Turn }

// Each item's number, its holder, and the hour at which its wait began.
fn turns_in(project: Project) -> List<(Int, Holder, Int)> {
  standings(project, Config {}).map(each => (each.number, each.turn.holder, hour_of(each.since())))
}

type Hour = Int where 0 <= it <= 9

// `entries` are those of #1, on which a different check fails at each hour in `failures`.
fn standings_after(
  entries: [Entry],
  failures: [Hour] = [],
  is_draft: Bool = false,
) -> List<Standing> {
  var subject = with_checks(item(1, entries), failures.map(at => failed(at, "test {at}")))
  subject.summary.is_draft = is_draft
  standings(project_of([subject, item(2, []), item(3, [])]), Config {})
}

fn turn_after(entries: [Entry], failures: [Hour] = []) -> Turn {
  standing_of(1, standings_after(entries, failures)).turn
}

// Whose turn #1 is, and since when.
fn holder_after(entries: [Entry], failures: [Hour] = []) -> (Holder, Moment) {
  turn = turn_after(entries, failures)
  (turn.holder, turn.handover.at)
}

fn blocked(number: Int, by: Int) -> Item { item(number, [said(5, ann, "Blocked by #{by}")]) }

test "an open blocker holds an item" {
  expect turns_in(project_of([blocked(1, by: 2), item(2, [])]))
    == [(2, :maintainer, 0), (1, :another_item, 5)]
}

test "the wait begins when the blocker closes" {
  var project = project_of([blocked(1, by: 2)])
  expect named_blockers(project, Config {}) == [name(2)]
  project.other_blockers[name(2)] = :closed(hour(8), "")
  expect turns_in(project) == [(1, :maintainer, 8)]
}

test "a blocker that's unknown, missing or already closed holds nothing" {
  var project = project_of([blocked(1, by: 2)])
  expect turns_in(project) == [(1, :maintainer, 0)]
  project.other_blockers[name(2)] = each(:missing, :closed(hour(4), ""), :closed(hour(5), ""))
  expect turns_in(project) == [(1, :maintainer, 0)]
}

test "items that block each other go to the maintainer, and still hold others" {
  project = project_of([blocked(1, by: 2), blocked(2, by: 1), blocked(3, by: 1), blocked(4, by: 4)])
  expect turns_in(project)
    == [(1, :maintainer, 0), (2, :maintainer, 0), (4, :maintainer, 0), (3, :another_item, 5)]
  expect standings(project, Config {})[0].circular_blockers == [name(2)]
}

test "lifting a link that was ignored as circular doesn't restart my wait" {
  lifted = item(1, [said(5, ann, "Blocked by #2"), said(9, ann, "No longer blocked by #2")])
  expect turns_in(project_of([lifted, blocked(2, by: 1)]))
    == [(1, :maintainer, 0), (2, :another_item, 5)]
}

fn link_or_lift(edit entries: List<Entry>, at: Int, blocker: Int) {
  is_linked =
    entries.count(entry => entry.deed is :comment(body) and body.ends_with("#{blocker}")) % 2 == 1
  entries.push(
    said(at, ann, if is_linked { "Not blocked by #{blocker}" } else { "Blocked by #{blocker}" })
  )
}

fn first_standing(timelines: [List<Entry>]) -> Standing {
  items = List.filled_by(timelines.size, number => item(number, timelines[number]))
  standing_of(0, standings(project_of(items), Config {}))
}

test "among three items, no comment about a link restarts a wait that it leaves mine" {
  set_time_limit(120s)
  var timelines: List<List<Entry>> = [[], [], []]
  for at in 1..=3 { link_or_lift(edit timelines[each(0..3)], at, each(0..3)) }

  // The items are alike, so the last comment need only be tried on one.
  before = first_standing(timelines)
  link_or_lift(edit timelines[0], 4, each(0..3))
  after = first_standing(timelines)
  if before.turn.holder == :maintainer and after.turn.holder == :maintainer {
    expect after.since() <= before.since()
  } else if before.turn.holder == :another_item and after.turn.holder == :maintainer {
    expect after.since() == hour(4)
  }
}

test "among three items, a link is ignored just if it leads back to where it began" {
  for graph_bits in 0..512 {
    targets =
      List.filled_by(3, from => [0, 1, 2].filter(to => ((graph_bits >> (3 * from + to)) & 1) == 1))
    items = List.filled_by(
      3,
      from => item(from, targets[from].map(to => did(5, ann, :blocker_added(name(to))))),
    )
    for standing in standings(project_of(items), Config {}) {
      from = standing.number
      circular =
        targets[from].filter(to => targets[to].any(next => next == from or targets[next].has(from)))
      expect standing.circular_blockers == circular.map(name)
      expect standing.blockers == targets[from].filter(to => not circular.has(to)).map(name)
    }
  }
}

test "an item whose timeline has changed has no standing until it's read again" {
  var changed = item(1, [])
  changed.summary.version.comments = 1
  expect turns_in(project_of([changed, item(2, [])])) == [(2, :maintainer, 0)]
}

test "a promise takes on a failed check, even if the commit's own date is later" {
  promise = each(said(5, ann, "I'll fix it."), said_on_a_line(5, ann, "I'll fix it."))
  pull = with_checks(item(1, [did(9, bob, :committed), promise]), [failed(4)])
  expect turns_in(project_of([pull])) == [(1, :maintainer, 5)]
}

test "a commit from a clock that's ahead doesn't respond to a request that came after it" {
  turn = turn_after([did(9, bob, :committed), did(5, ann, :review(:changes_requested, ""))])
  expect (turn.holder, turn.handover.at) == (:contributor, hour(5))
}

test "nor does it undo a contributor's response to its failed check" {
  turn = turn_after([did(9, bob, :committed), said(5, bob, "It's unrelated.")], failures: [4])
  expect (turn.holder, turn.handover.at) == (:maintainer, hour(5))
}

test "a robot's comment doesn't make a maintainer of a person who has its name" {
  robot = Account { ..cy, is_bot: true, is_member: true }
  entries = [said(1, ann, "Which version?"), said(2, cy, "Version 3."), said(7, robot, "")]
  expect turns_in(project_of([item(1, entries)])) == [(1, :maintainer, 2)]
}

test "lifting a blocker doesn't restart a wait that was already the maintainer's" {
  entries = [
    said(1, ann, "Blocked by #2. Which version?"),
    said(2, bob, "Version 3."),
    said(7, ann, "No longer blocked by #2"),
  ]
  expect turns_in(project_of([item(1, entries), item(2, [])]))[1] == (1, :maintainer, 2)
}

test "taking a label off doesn't withdraw a request for changes, or another label's request" {
  entries = [
    did(1, ann, :labeled("needs info")),
    said(2, bob, "Version 3."),
    did(3, ann, each(Deed.review(:changes_requested, ""), Deed.labeled("needs reproduction"))),
    did(4, ann, :unlabeled("needs info")),
  ]
  expect turns_in(project_of([item(1, entries)])) == [(1, :contributor, 3)]
}

// ## Dismissed reviews

fn rejection(at: Int, by: Account = ann) -> Entry {
  Entry { ..did(at, by, :review(:changes_requested, "")), review_id: at }
}

fn dismissal(at: Int, review_id: Int) -> Entry { did(at, ann, :dismissed_request(review_id)) }

test "of two requests for changes, each stands until it's dismissed" {
  (first, second) = each((1, 2), (2, 1))
  entries = [rejection(0, cy), rejection(1), rejection(2), dismissal(4, 0), dismissal(5, first)]
  expect holder_after(entries) == (:contributor, hour(1))
  expect holder_after(entries + [dismissal(6, second)]) == (:maintainer, hour(6))
}

test "a dismissal leaves standing a label, a reply, a draft and a failed check" {
  withdrawn = [rejection(3), dismissal(4, 3)]
  cause: List<Entry> = each(
    [did(2, ann, :labeled("needs info"))],
    [said(1, bob, "Is this right?"), said(2, ann, "No.")],
    [did(2, bob, :converted_to_draft)],
  )
  expect holder_after(cause + withdrawn) == (:contributor, hour(2))
  expect holder_after(withdrawn, failures: [2]) == (:contributor, hour(2))
}

test "a dismissal doesn't give an answered item back to its blocker" {
  answered = [
    rejection(1),
    said(2, ann, "Blocked by #2. Which OS?"),
    said(3, bob, each("Linux.", "+1")),
  ]
  expect holder_after(answered + [dismissal(4, 1)]) == (:maintainer, hour(3))
}

test "a contributor's dismissal dates no commit" {
  (idle, commit) = (did(5, bob, :dismissed_request(1)), did(each(3, 7), bob, :committed))
  expect holder_after([rejection(1)] + each([idle, commit], [commit, idle]))
    == (:maintainer, commit.at)
}

// ## The rules about turns, from the tracker's entries onward

table Person | account: Account {
  owner      | ann
  author     | bob
  passer_by  | cy
}

table Words  | text: Str {
  question   | "Which version?"
  promise    | "I'll fix it."
  link       | "Blocked by #2"
  unlink     | "No longer blocked by #2"
  other_link | "Blocked by #3"
  plain      | "Version 3."
  vote       | "+1"
}

type Move = says(Words) | labels | rejects | approves | commits | drafts | readies | reopens

fn entry_for(at: Int, person: Person, move: Move) -> Entry {
  deed: Deed = match move {
    :says(words) => :comment(words.text)
    :labels => :labeled("needs info")
    :rejects => :review(:changes_requested, "")
    :approves => :review(:approved, "")
    :commits => :committed
    :drafts => :converted_to_draft
    :readies => :ready_for_review
    :reopens => :reopened
  }

  did(at, person.account, deed)
}

test "robots' comments change nothing, wherever they come and whatever they say" (
  steps: List<(Hour, Person, Move, (Hour, Words)?)>,
) {
  var quiet = List<Entry>(), noisy = List<Entry>()
  for (at, person, move, noise) in steps {
    quiet.push(entry_for(at, person, move))
    noisy.push(entry_for(at, person, move))
    if noise is some((noise_at, words)) { noisy.push(said(noise_at, bot, words.text)) }
  }

  expect standings_after(noisy) == standings_after(quiet)
}

test "unless I ask for details, votes change nothing, wherever they come" (
  steps: List<(Person, Move, Bool?)>,
  failures: List<Hour>,
  is_draft: Bool,
) {
  var quiet = List<Entry>(), noisy = List<Entry>()
  for at, (person, move, author_votes) in steps {
    if person == :owner and move is :says(:question) | :labels { continue }
    quiet.push(entry_for(at, person, move))
    noisy.push(entry_for(at, person, move))
    if author_votes is some(is_author) {
      noisy.push(Entry { ..said(at, if is_author { bob } else { cy }, "+1"), post: 1 })
    }
  }

  expect standings_after(noisy, failures, is_draft) == standings_after(quiet, failures, is_draft)
}

test "an answer returns the turn, whatever came before and whatever it says" (
  before: List<(Hour, Person, Move)>,
  answer: Words,
) {
  var entries = before.map(((at, person, move)) => entry_for(at, person, move))
  entries.push(said(10, ann, "Which version?"))
  entries.push(said(11, bob, answer.text))
  expect standings_after(entries).all(each => each.turn.holder == :maintainer)
}

test "on a blocked item, just the first comment and the author's first are answers" {
  var entries: List<Entry> = [said(1, ann, "Blocked by #2. Which version?")]
  var since_request = List<Person>(), is_mine = false
  reply = each("Thanks.", "+1")
  for at in 2..=6 {
    (person, asks) = each((Person.owner, true), (each(Person.all), false))
    entries.push(said(at, person.account, if asks { "Which version?" } else { reply }))
    if person == :owner {
      is_mine = false
      if asks { since_request.clear() }
    } else {
      if since_request.is_empty() or (person == :author and not since_request.has(:author)) {
        is_mine = true
      }

      since_request.push(person)
    }

    expect turn_after(entries).holder
      == if is_mine { Holder.maintainer } else { Holder.another_item }
  }
}

test "an approval that asks for something counts just as the request would" (
  before: List<(Hour, Person, Move)>,
  after: List<(Hour, Person, Move)>,
) {
  earlier = before.map(((at, person, move)) => entry_for(at, person, move))
  later = after.map(((at, person, move)) => entry_for(11 + at, person, move))
  expect standings_after(earlier + [did(10, ann, :review(:approved, "Please rebase"))] + later)
    == standings_after(earlier + [said(10, ann, "Please rebase")] + later)
}

test "a robot's promise or approval takes nothing on, even if it's a member" (
  steps: List<(Hour, Person, Move)>,
  failures: List<Hour>,
  robot_at: Hour,
) {
  entries = steps.map(((at, person, move)) => entry_for(at, person, move))
  deed = each(Deed.comment("I'll merge this."), Deed.review(:approved, "I'll merge this."))
  by_robot = did(robot_at, Account { ..bot, is_member: true }, deed)
  expect standings_after(entries + [by_robot], failures) == standings_after(entries, failures)
}

test "whatever came before a promise or an approval, the item is then mine or blocked" (
  before: List<(Hour, Person, Move)>,
  failures: List<Hour>,
  is_draft: Bool,
  is_approval: Bool,
  git_clock_ahead: Hour,
) {
  var entries = before.map(((at, person, move)) => {
    entry_for(if move == :commits { at + 3 * git_clock_ahead } else { at }, person, move)
  })

  entries.push(entry_for(10, :owner, if is_approval { :approves } else { :says(:promise) }))
  for standing in standings_after(entries, failures, is_draft) {
    expect standing.turn.holder
      == if standing.blockers.is_empty() { Holder.maintainer } else { Holder.another_item }
  }
}

test "an entry restarts the wait only if the turn changes hands" (
  before: List<(Hour, Person, Move)>,
  failures: List<Hour>,
  person: Person,
  move: Move,
) {
  // The first of these makes it plain that the item wasn't opened as a draft.
  earlier = [entry_for(0, :author, :drafts), entry_for(0, :author, :readies)]
    + before.map(((at, by, what)) => entry_for(at, by, what))

  // Checks belong to the latest commit, so two histories that end in different ones can't share
  // any.
  checks = if move == :commits { [] } else { failures }
  was = turn_after(earlier, checks)
  now = turn_after(earlier + [entry_for(10, person, move)], checks)
  if now.holder == was.holder and move != :reopens {
    expect now == was
  } else {
    expect now.handover.at == hour(10)
  }
}

// ## One comment, or one review

type Form = comment | review(Verdict?)

// In a review, each of `words` is on a line of its own.
fn post(person: Person, form: Form, words: [Words]) -> List<Entry> {
  texts = words.map(sentence => "{sentence.text}")
  :review(verdict) = form else return [said(10, person.account, texts.join("\n"))]
  var entries = texts.map(text => Entry { ..said(10, person.account, text), is_in_review: true })
  if verdict is some(given) { entries.push(did(10, person.account, :review(given, ""))) }
  entries
}

fn expect_wait_kept_unless_moved(earlier: [Entry], failures: [Hour], entries: [Entry]) {
  was = standing_of(1, standings_after(earlier, failures))
  now = standing_of(1, standings_after(earlier + entries, failures))
  if now.turn.holder != was.turn.holder {
    expect now.since() == hour(10)
  } else if now.turn.holder != :another_item or now.blockers.any(kept => was.blockers.has(kept)) {
    expect now.turn == was.turn
  }
}

const ways_to_stand: List<List<Entry>> = [
  [],
  [said(1, bob, "Is this right?")],
  [said(1, ann, "Which version?")],
  [said(1, ann, "Blocked by #2")],
  [said(1, ann, "Blocked by #2. Which version?")],
  [said(1, ann, "Blocked by #2. Which version?"), said(2, bob, "Version 3.")],
]

test "a comment or a review restarts the wait only if it leaves the turn elsewhere" {
  set_time_limit(120s)
  draft: List<Entry> = if each(false, true) { [did(0, bob, :converted_to_draft)] } else { [] }
  earlier = draft + ways_to_stand[each(0..ways_to_stand.size)]
  form = each(Form.comment, Form.review(none), Form.review(each(Verdict.all)))
  person = each(Person.owner, Person.author)
  for first in Words.all {
    for second in Words.all {
      expect_wait_kept_unless_moved(earlier, [], post(person, form, [first, second]))
    }
  }
}

test "that holds for a comment or a review of any length, whatever came before" (
  before: List<(Hour, Person, Move)>,
  failures: List<Hour>,
  person: Person,
  form: Form,
  words: List<Words>,
) {
  earlier = before.map(((at, by, move)) => entry_for(at, by, move))
  expect_wait_kept_unless_moved(earlier, failures, post(person, form, words))
}

test "lifting the last blocker and then naming another restarts the wait" {
  form = each(Form.comment, Form.review(none))
  person = each(Person.owner, Person.author)
  earlier: List<Entry> = [said(1, ann, "Blocked by #2")]
  expect turn_after(earlier + post(person, form, [:unlink, :other_link])).handover.at == hour(10)
  expect turn_after(earlier + post(person, form, [:other_link, :unlink])).handover.at == hour(1)
}

// ## The limit on a contributor's blockers

type Naming = in_comment | in_review | on_a_stray_line | denied | by_the_tracker
type Number = Int where 2 <= it <= 40

// From `first` to `last`, which may count down.
fn numbers(first: Int, last: Int) -> List<Int> {
  List.filled_by((last - first).abs() + 1, index => first + index * (last - first).sign())
}

fn blocked_by(blockers: [Int]) -> Text {
  "blocked by {blockers.map(number => "#{number}").join(", ")}"
}

test "a run asks about the author's first 20 blockers, and all of a maintainer's or the tracker's" (
  described: (Number, Number),
  steps: List<(Person, Naming, Number, Number)>,
) {
  var entries = List<Entry>(), stray = List<Entry>()
  var written = numbers(described.0, described.1), unlimited = List<Int>()
  body = blocked_by(written)
  for index, (person, naming, first, last) in steps {
    (at, by, blockers) = (index + 1, person.account, numbers(first, last))
    match naming {
      :in_comment => entries.push(said(at, by, blocked_by(blockers)))
      :in_review => entries.push(did(at, by, :review(:approved, blocked_by(blockers))))
      :on_a_stray_line => stray.push(said_on_a_line(at, by, blocked_by(blockers)))
      :denied => entries.push(said(at, by, "No longer {blocked_by(blockers)}"))
      :by_the_tracker =>
        entries += blockers.map(number => did(at, by, :blocker_added(name(number))))
    }

    if naming == :by_the_tracker or (naming != :denied and person == :owner) {
      unlimited += blockers
    } else if naming != :denied and person == :author {
      for number in blockers { written.push_unique(number) }
    }
  }

  asked = named_blockers(project_of([item(1, entries + stray, body)]), Config {})
  expect Set.of(asked) == Set.of((written.first_items(20) + unlimited).map(name))
}

test "with no places left, the author can still lift any blocker, and name one of theirs again" {
  body = blocked_by([2] + numbers(101, 119))
  var entries: List<Entry> = [
    said(1, ann, "Blocked by #3"),
    said(2, bob, "Not blocked by #2 and #3"),
  ]
  others = [item(2, []), item(3, [])]
  expect turns_in(project_of([item(1, entries, body)] + others)).has((1, :maintainer, 2))

  entries += [said(3, bob, "Blocked by #3"), said(4, bob, "Blocked by #2")]
  expect turns_in(project_of([item(1, entries, body)] + others)).has((1, :another_item, 4))
}
