import ./evening { Hold }
import ./project { Account, CheckResult, Deed, Entry }
import ./samples {
  ann, bob, bot, cy, did, failed, hour, hour_of, item, name, passed, project_of, said,
  said_on_a_line, standing_of, with_checks,
}
import ./standings { standings }
import ./turns { Holder }

const settings = Config { aside_labels: ["help wanted", "roadmap"] }

// Item #1, with the labels that its entries leave on it.
fn first_item(entries: [Entry]) -> Item {
  var subject = item(1, entries)
  for entry in entries {
    if entry.deed is :labeled(label) { subject.summary.labels.push_unique(label) }
    if entry.deed is :unlabeled(label) { subject.summary.labels.retain(other => other != label) }
  }

  subject
}

// #2 is there to block it.
fn project_with(subject: Item) -> Project { project_of([subject, item(2, [])]) }

// What a list says of #1.
fn list(
  project: Project,
  edit marks: Marks,
  config: Config = settings,
  now: Int = 1000,
) -> Standing {
  standing_of(1, apply(standings(project, config), project, config, edit marks, hour(now)))
}

// What a list says of #1 if it has no mark.
fn unmarked(subject: Item, config: Config = settings) -> Standing {
  var marks = Marks {}
  list(project_with(subject), edit marks, config)
}

fn hold_after(entries: [Entry]) -> Hold? { unmarked(first_item(entries)).hold }

fn label(at: Int, by: Account = ann) -> Entry { did(at, by, :labeled("Help_Wanted")) }

// ## Labels

test "only a label that the config names sets an item aside" {
  expect hold_after([label(1)]) == :label
  expect hold_after([did(1, ann, :labeled("bug"))]) is none
  expect unmarked(first_item([label(1)]), Config {}).hold is none
}

test "anyone's label counts once a maintainer has commented, reviewed or put such a label on" {
  put_on = label(each(1, 3), each(bob, bot))
  act = each(Deed.comment("Thanks."), Deed.review(:approved, ""), Deed.labeled("roadmap"))
  expect hold_after([put_on]) is none
  expect hold_after([put_on, did(2, ann, act)]) == :label
}

test "nothing else that a maintainer does is acting" {
  deed = each(Deed.labeled("bug"), Deed.unlabeled("roadmap"), Deed.reopened, Deed.force_pushed)
  expect hold_after([label(1, bot), did(2, ann, deed)]) is none
}

test "opening an item is acting, if a maintainer does it" {
  var subject = first_item([label(1, bot)])
  subject.summary.author = each(ann, bob, bot)
  expect (unmarked(subject).hold == :label) == (subject.summary.author == ann)
}

const ways_back: List<Deed> = [
  :comment("Mine broke."),
  :review(:approved, ""),
  :committed,
  :force_pushed,
  :review_requested,
  :ready_for_review,
  :reopened,
]

test "each way of coming back ends a label's hold, even in the same second or dated earlier" {
  deed = ways_back[each(0..ways_back.size)]
  expect hold_after([label(5), did(each(5, 6), cy, deed)]) is none
  expect hold_after([did(5, cy, deed), label(5)]) == :label
  expect hold_after([label(5), did(each(1, 99_999), bob, :committed)]) is none
}

test "a label sets aside only what would be waiting on me" {
  expect hold_after([label(1), said(2, ann, each("Which version?", "Blocked by #2"))]) is none
}

test "a label doesn't give an answered item back to its blocker" {
  answered = [said(1, ann, "Blocked by #2. Which version?"), said(2, bob, "Version 3."), label(3)]
  expect hold_after(answered) == :label
  expect unmarked(first_item(answered + [did(4, ann, :unlabeled("Help_Wanted"))]))
    .waits_on(:maintainer)
}

// ## The wait after a label

// Who began the wait, and at what hour.
fn handover_of(standing: Standing) -> (Text, Int) {
  (standing.turn.handover.by, hour_of(standing.since()))
}

fn handover_after(entries: [Entry]) -> (Text, Int) { handover_of(unmarked(first_item(entries))) }

fn unlabel(at: Int) -> Entry { did(at, ann, :unlabeled("Help_Wanted")) }

test "my wait begins with the comment that ends a label's hold, and not with the next" {
  back = [label(1), said(2, cy, "Mine broke."), said(3, bob, "Any update?")]
  expect handover_after(back) == ("cy", 2)
  expect handover_after(back + [said(4, ann, "Thanks."), unlabel(5), said(6, bob, "Mine broke.")])
    == ("cy", 2)
  expect handover_after(back + [said(4, ann, "Thanks."), said(6, bob, "Mine broke.")]) == ("bob", 6)
}

test "a comment restarts no wait unless a label held the item just then" {
  expect handover_after([label(1, bot), said(2, cy, "Mine broke.")]) == ("bob", 0)
  expect handover_after([label(1), unlabel(2), said(3, cy, "Mine broke.")]) == ("bob", 0)
  expect handover_after([said(1, ann, "Thanks."), said(2, cy, "Mine broke."), label(3, bot)])
    == ("bob", 0)
}

test "either of two labels holds an item" {
  entries = [label(1), did(2, ann, :labeled(each("roadmap", "help wanted"))), unlabel(3)]
  expect hold_after(entries) == :label
    and handover_after(entries + [said(4, cy, "Mine broke.")]) == ("cy", 4)
}

test "a label that came with no entry was always there, and one that went with none never was" {
  var unrecorded = item(1, [said(1, ann, "Thanks."), said(2, cy, "Mine broke.")])
  unrecorded.summary.labels = ["roadmap"]
  expect handover_of(unmarked(unrecorded)) == ("cy", 2)
  expect handover_of(unmarked(item(1, [label(1), said(2, cy, "Mine broke.")]))) == ("bob", 0)
}

test "of a handover and the end of a hold in one second, the later begins the wait" {
  (asks, promises) =
    (said(2, ann, "Which version?"), Entry { ..said(2, ann, "I'll fix it."), post: 1 })
  expect handover_after([label(1), said(2, cy, "Mine broke."), asks, promises]) == ("Ann", 2)
  expect handover_after([label(1), asks, promises, said(2, cy, "Mine broke.")]) == ("cy", 2)
}

test "a label restarts no wait but mine" {
  blocked =
    unmarked(first_item([label(1), said(2, ann, "Blocked by #2"), said(3, cy, "Mine broke.")]))
  expect blocked.waits_on(:another_item) and blocked.since() == hour(2)
}

// ## Marks

// This begins at hour 1008, just after the samples are read.
const soon = time.date(hour(1008))

fn after(entries: [Entry]) -> Project { project_with(first_item(entries)) }

fn mark(project: Project, edit marks: Marks, until: time.Date? = none, now: Int = 1000) {
  first = standing_of(1, standings(project, settings))
  add_marks([first], until, project, settings, edit marks, hour(now))
}

fn marked(project: Project, until: time.Date? = none) -> Marks {
  var marks = Marks {}
  mark(project, edit marks, until)
  marks
}

// Whether a mark that was made on `was` holds on `now`. If not, it has to be gone for good.
fn lasts(was: Project, now: Project) -> Bool {
  var marks = marked(was)
  holds = list(now, edit marks).hold == :mark(none)
  expect marks.by_item.has(1) == holds
  holds
}

test "each way of coming back ends a mark, even in a second that was read or dated earlier" {
  deed = ways_back[each(0..ways_back.size)]
  read: List<Entry> = [did(5, bob, deed)]
  expect lasts(after(read), after(read))
  expect not lasts(after(read), after(read + [did(each(4, 5, 6, 99_999), each(bob, cy), deed)]))
}

test "a comment or a commit that takes the place of another ends a mark" {
  expect not lasts(
    after([said(5, cy, "Mine broke.")]),
    after([each(said(6, cy, "Mine broke."), said(5, bob, "Mine broke."))]),
  )

  commit = did(5, bob, :committed)
  expect not lasts(after([Entry { ..commit, url: "a1" }]), after([Entry { ..commit, url: "b2" }]))
}

test "a mark outlasts what leaves the turn mine, if no contributor comes back" {
  entry = each(
    said(6, ann, each("Fixed on main.", "I'll fix it.")),
    said(6, bot, "Is this still a problem?"),
    did(6, each(ann, bot), :force_pushed),
    did(6, each(ann, cy, bot), :labeled(each("bug", "roadmap"))),
  )
  expect lasts(after([said(5, cy, "Mine broke.")]), after([said(5, cy, "Mine broke."), entry]))
}

test "editing, dismissing or deleting what was read isn't coming back" {
  (asks, nudge) = (said(1, ann, "Which version?"), said(3, cy, "Mine broke."))
  was = after([asks, did(2, bob, :review(:approved, "Version 3.")), nudge])
  expect lasts(was, after([asks, said(2, bob, "Version 4."), nudge]))
  expect lasts(was, after([asks, nudge])) and lasts(was, after([]))
}

test "nor is a commit whose date is believed once the cache has been deleted" {
  was = after([did(1, ann, :review(:changes_requested, "")), did(1500, bob, :committed)])
  var now = copy was
  edit subject = now.items.get(1) else panic("it's listed")
  subject.timeline = subject.timeline.map(timeline => Timeline { ..timeline, read_at: hour(2000) })
  expect lasts(was, now)
}

test "a mark ends if the turn changes hands, even if it's mine again by the next list" {
  (away, back) =
    each(("Which version?", "I'll fix it."), ("Blocked by #2", "No longer blocked by #2"))
  expect not lasts(after([]), after([said(0, ann, away)]))
  expect not lasts(after([]), after([said(0, ann, away), Entry { ..said(0, ann, back), post: 1 }]))
  expect not lasts(after([]), after([did(0, each(ann, bot), :reopened)]))
}

fn checked(entries: [Entry], results: [CheckResult]) -> Project {
  project_with(with_checks(item(1, entries), results))
}

test "a check's failure ends a mark, unless it had been read" {
  mended = checked([], [failed(1), passed(2)])
  expect not lasts(after([]), each(checked([], [failed(1)]), mended))
  expect lasts(mended, each(after([]), checked([], [failed(1), passed(2), passed(3)])))

  promise = [said(2, ann, "I'll fix it.")]
  expect not lasts(after(promise), checked(promise, [failed(1)]))
}

test "a blocker that was reopened and closed again ends a mark" {
  unknown = after([said(1, ann, "Blocked by #3")])
  var was = copy unknown, now = copy unknown
  was.other_blockers[name(3)] = :closed(hour(2), "")
  now.other_blockers[name(3)] = each(:open, :closed(hour(3), ""))
  expect lasts(was, was) and lasts(was, unknown) and not lasts(was, now)
}

test "a list that lacks half of a circle, or is older than the mark, doesn't end it for good" {
  circle = project_of([item(1, [], "Blocked by #2"), item(2, [], "Blocked by #1")])
  half = project_of([item(1, [], "Blocked by #2"), Item { ..item(2, []), timeline: none }])
  older = Project { ..after([said(1, ann, "Which version?")]), listed_at: hour(999) }
  var marks = marked(circle)
  expect list(each(half, older), edit marks).hold is none
  expect list(circle, edit marks).hold == :mark(none)
}

test "a mark ends as its date begins, and until then outranks a label" {
  project = after([label(1)])
  var marks = marked(project, soon)
  expect list(project, edit marks, now: 1007).hold == :mark(soon)
  expect list(project, edit marks, now: 1008).hold == :label
  expect not marks.lift(1, hour(1008)) and marks.lift(1, hour(1008) - 1ms)
  expect list(project, edit marks).hold == :label
}

// ## The wait after a mark

// What two lists in a row say, of which only the first finds the mark.
fn handover_after_mark(was: [Entry], until: time.Date?, news: [Entry]) -> (Text, Int) {
  var marks = marked(after(was), until)
  first = list(after(was + news), edit marks)
  expect list(after(was + news), edit marks) == first
  handover_of(first)
}

test "coming back restarts my wait if the mark had no date, whether or not a label held too" {
  was: List<Entry> = if each(false, true) { [label(1)] } else { [] }
  news = [said(5, cy, "Mine broke."), said(6, bob, "Any update?")]
  expect handover_after_mark(was, none, news) == ("cy", 5)
  expect handover_after_mark(was, soon, news) == ("bob", 0)
}

test "a label decides the wait again once the mark has ended" {
  twice = [said(5, cy, "Mine broke."), said(6, ann, "Thanks."), said(7, bob, "Mine broke.")]
  expect handover_after_mark([label(1)], each(none, some(soon)), twice) == ("bob", 7)
  expect handover_after_mark([label(1)], soon, [said(1008, cy, "Mine broke.")]) == ("cy", 1008)
}

test "a comment restarts no wait if the turn's changing hands had ended the mark" {
  news = [said(5, ann, "Which version?"), said(6, ann, "I'll fix it."), said(7, cy, "Mine broke.")]
  expect handover_after_mark([], none, news) == ("Ann", 6)
}

test "a mark whose date has passed still decides for what came before, until that's been read" {
  var marks = marked(after([label(1)]), soon)
  _ = list(after([label(1)]), edit marks, now: 1010)
  back = Project { ..after([label(1), said(1005, cy, "Mine broke.")]), listed_at: hour(1011) }
  expect handover_of(list(back, edit marks, now: 1011)) == ("bob", 0)
}

test "a wait that began at the end of a mark outlasts the next mark, and the comment's deletion" {
  var marks = marked(after([]))
  back = after([said(5, cy, "Mine broke.")])
  if each(false, true) { _ = list(back, edit marks) }
  mark(back, edit marks, soon)
  expect marks.lift(1, hour(1000))
  expect handover_of(list(each(back, after([])), edit marks, Config {})) == ("cy", 5)
  expect handover_of(list(back, edit marks, Config { robots: ["cy"] })) == ("bob", 0)
}

// ## Votes

test "a label doesn't hide a vote that returned the turn, until a maintainer acts" {
  answered = [label(1), said(2, ann, "Is it so on 2.1?"), said(3, each(bob, cy), "Same here.")]
  expect unmarked(first_item(answered)).waits_on(:maintainer)
  expect hold_after(answered + [each(said(4, bob, "+1"), did(4, bot, :reopened))]) is none
  expect handover_after(answered + [said(4, bob, "Any update?")]).1 == 3

  // The author's first vote is an answer too.
  hold = hold_after(answered + [said(4, ann, "Thanks."), said(5, bob, "+1")])
  expect hold == if answered[2].by == bob { some(Hold.label) } else { none }
}

test "a vote ends a hold if a request was never answered, unless the mark had read it" {
  was = [
    label(1),
    said(2, ann, "Could you rebase?"),
    did(3, bob, :committed),
    said(4, ann, "Good."),
  ]
  now = was[..] + [said(5, each(bob, cy), "+1")]
  expect hold_after(now) is none and not lasts(after(was), after(now))
  expect lasts(after(now), after(now + [said(6, cy, "+1")]))
}

test "a vote that came after a mark ends it once it's edited to say more" {
  var marks = marked(after([]))
  expect list(after([said(5, cy, "+1")]), edit marks).hold == :mark(none)
  expect list(after([said(5, cy, "+1. Edit: it's a crash.")]), edit marks).waits_on(:maintainer)
}

// An earlier version read "+1" just as this one reads an ordinary comment.
test "a mark that a vote had ended stays ended, with the wait that it gave" {
  var marks = marked(after([]))
  _ = list(after([said(5, cy, "Mine broke.")]), edit marks)
  now = list(after([said(5, cy, "+1")]), edit marks)
  expect now.waits_on(:maintainer) and handover_of(now) == ("cy", 5)
}

// ## Marks on what an earlier version read

fn read_earlier(entries: [Entry]) -> Project {
  var pull = item(1, entries)
  pull.summary.is_pull_request = true
  pull.timeline = pull.timeline.map(timeline => Timeline { ..timeline, is_legacy: true })
  project_with(pull)
}

fn dismissed(at: Int, by: Account, review: Deed) -> Entry {
  Entry { ..did(at, by, review), review_id: at, is_dismissed: true }
}

test "a mark isn't lost to a dismissal that its list had fetched" {
  (review, dismissal) = (Deed.review(:changes_requested, "It leaks."), Deed.dismissed_request(1))
  (was, now) = ([said(1, ann, "It leaks.")], [dismissed(1, ann, review), did(2, ann, dismissal)])
  expect lasts(read_earlier(was), after(now))
  expect not lasts(each(after(was), read_earlier([])), after(now))
  expect not lasts(read_earlier(was), after([now[0], did(1001, ann, dismissal)]))
}

test "nor to a blank review that had been dismissed, though any other review ends it" {
  (approval, rejection) = (Deed.review(:approved, ""), Deed.review(:changes_requested, ""))
  was = read_earlier([])
  expect lasts(was, after([dismissed(1, ann, rejection), did(2, ann, :dismissed_request(1))]))
  expect lasts(was, after([dismissed(1, cy, approval)]))
  news = each(
    did(1, cy, approval),
    dismissed(1001, cy, approval),
    dismissed(1, cy, :review(:approved, "Nice.")),
  )
  expect not lasts(was, after([news]))
}

test "nor to a comment on a line that was dated from its drafting" {
  (drafted, sent) = (said_on_a_line(1, cy, "Nice."), said_on_a_line(2, cy, "Nice."))
  expect lasts(read_earlier([drafted]), after([sent]))
  expect not lasts(read_earlier([drafted]), after([drafted, sent]))
  expect not lasts(
    read_earlier([drafted]),
    after([each(said(2, cy, "Nice."), Entry { ..sent, by: bob })]),
  )
}

test "a mark from when a vote counted isn't lost to a check's rerun that had been read" {
  (results, vote) = ([failed(1), passed(3)], [said(2, cy, "bump")])
  var marks = marked(checked([said(2, cy, "Mine broke.")], results))
  edit made = marks.by_item.get(1) else panic("it was just made")
  made.is_legacy = true
  expect list(checked(vote, results), edit marks).hold == :mark(none)
  expect list(checked(vote, results[..] + [failed(1001), passed(1002)]), edit marks).hold is none

  // A mark of today's still ends, if they hadn't been read.
  expect not lasts(after(vote), checked(vote, results))
}

// ## A plain model

// `returns` is whether a contributor comes back, and `acts` whether a maintainer acts.
table Happening | by: Account | deed: Deed                              | returns: Bool = false | acts: Bool = false {
  nudge         | cy          | Deed.comment("Mine broke.")             | true
  vote          | cy          | Deed.comment("+1")
  authors_vote  | bob         | Deed.comment("Same here")
  push          | bob         | Deed.committed                          | true
  remark        | ann         | Deed.comment("Thanks.")                 | false                 | true
  request       | ann         | Deed.comment("Which version?")          | false                 | true
  promise       | ann         | Deed.comment("I'll fix it.")            | false                 | true
  link          | ann         | Deed.comment("Blocked by #2")           | false                 | true
  unlink        | ann         | Deed.comment("No longer blocked by #2") | false                 | true
  reopening     | ann         | Deed.reopened
  my_label      | ann         | Deed.labeled("roadmap")                 | false                 | true
  robots_label  | bot         | Deed.labeled("roadmap")
  label_off     | bot         | Deed.unlabeled("roadmap")
  robots_talk   | bot         | Deed.comment("Is this still a problem?")
}

// README.md's rules, for someone who sees each thing as it happens. Times are in days.
type Model {
  holder: Holder = :maintainer,
  since: Int = 0,
  mark: Hold? = none,
  has_label: Bool = false,
  has_acted: Bool = false,
  // Who has commented since my last request for details, if I've made one.
  heard: List<Account>? = none,
}

fn Model.hold(self) -> Hold? {
  if @mark is not none { return @mark }
  if @holder == :maintainer and @has_label and @has_acted { :label } else { none }
}

fn Model.see(edit self, happening: Happening, day: Int, holder: Holder) {
  if holder != @holder or happening == :reopening {
    @since = day
    @mark = none
  }

  var answers = false
  if happening == :request { @heard = some([]) }
  if happening is :nudge | :vote | :authors_vote and edit @heard is some(heard) {
    answers = heard.is_empty() or (happening.by == bob and not heard.has(bob))
    heard.push(happening.by)
  }

  if happening.returns or answers {
    if @hold() is some(:label | :mark(none)) { @since = day }
    @mark = none
    @has_acted = false
  }

  if happening.acts { @has_acted = true }
  if happening.deed is :labeled(_) { @has_label = true }
  if happening.deed is :unlabeled(_) { @has_label = false }
  @holder = holder
}

type Days = Int where 1 <= it <= 4
type Command = nothing | lists | marks | marks_for(Days) | lifts
type Diary = List<(Happening, Command)> where it.size <= 30

fn read_on(day: Int, entries: [Entry]) -> Project {
  Project { ..after(entries), listed_at: hour(24 * day) }
}

// A list is run before each command, and on no other day.
fn expect_as_model(diary: [(Happening, Command)]) {
  var model = Model {}, marks = Marks {}, entries = List<Entry>()
  for index, (happening, command) in diary {
    day = index + 1
    now = 24 * day
    if model.mark is some(:mark(some(until))) and until == time.date(hour(now)) {
      model.mark = none
    }

    if not (happening.deed is :labeled(_) and model.has_label)
        and not (happening == :label_off and not model.has_label) {
      entries.push(did(now, happening.by, happening.deed))
      model.see(happening, day, standing_of(1, standings(after(entries), settings)).turn.holder)
    }

    if command == :nothing { continue }
    project = read_on(day, entries)
    shown = list(project, edit marks, now: now)
    expect (shown.hold, shown.since()) == (model.hold(), hour(24 * model.since))

    if command == :lifts {
      expect marks.lift(1, hour(now)) == (model.mark is not none)
      model.mark = none
    } else if command != :lists and model.holder == :maintainer {
      until = if command is :marks_for(days) {
        some(time.date(hour(now + 24 * days)))
      } else {
        none
      }

      mark(project, edit marks, until, now)
      model.mark = :mark(until)
    }
  }
}

test "however seldom lists are run, each agrees with a model that sees everything at once" (
  diary: Diary,
) {
  expect_as_model(diary)
}

test "that holds for any three things that follow a mark or a label" {
  set_time_limit(120s)
  start = (
    each(Happening.remark, Happening.my_label),
    each(Command.lists, Command.marks, Command.marks_for(3)),
  )
  for first in Happening.all {
    for second in Happening.all {
      for third in Happening.all {
        expect_as_model([start, (first, :nothing), (second, :nothing), (third, :lists)])
      }
    }
  }
}

test "and for any two, where a request may still be answered" {
  start: List<(Happening, Command)> = [
    (:request, :nothing),
    (each(Happening.nudge, Happening.vote, Happening.push, Happening.promise), :nothing),
    (
      each(Happening.remark, Happening.my_label),
      each(Command.lists, Command.marks, Command.marks_for(3)),
    ),
  ]
  for first in Happening.all {
    for second in Happening.all {
      expect_as_model(start + [(first, Command.nothing), (second, Command.lists)])
    }
  }
}
