import ./evening { Hold }
import ./project { Account, Deed, Entry }
import ./samples { ann, bob, bot, cy, did, hour, item, project_of, said }
import ./standings { standings }

const settings = Config { aside_labels: ["help wanted", "roadmap"] }

// Item #1, with the labels that its entries leave on it.
fn first_item(entries: [Entry]) -> Item {
  var subject = item(1, entries)
  for entry in entries {
    if entry.deed is :labeled(label) { subject.summary.labels.push_unique(label) }
    if entry.deed is :unlabeled(label) { subject.summary.labels.retain(other => other != label) }
  }

  subject
}

// #2 is there to block it.
fn standing_of(subject: Item, config: Config = settings) -> Standing {
  project = project_of([subject, item(2, [])])
  apply(standings(project, config), project, config).first_where(each => each.number == 1)
    else panic("#1 has been read")
}

fn hold_after(entries: [Entry]) -> Hold? { standing_of(first_item(entries)).hold }

fn label(at: Int, by: Account = ann) -> Entry { did(at, by, :labeled("Help_Wanted")) }

// ## Labels

test "only a label that the config names sets an item aside" {
  expect hold_after([label(1)]) == :label
  expect hold_after([did(1, ann, :labeled("bug"))]) is none
  expect standing_of(first_item([label(1)]), Config {}).hold is none
}

test "anyone's label counts once a maintainer has commented, reviewed or put such a label on" {
  put_on = label(each(1, 3), each(bob, bot))
  act = each(Deed.comment("Thanks."), Deed.review(:approved, ""), Deed.labeled("roadmap"))
  expect hold_after([put_on]) is none
  expect hold_after([put_on, did(2, ann, act)]) == :label
}

test "nothing else that a maintainer does is acting" {
  deed = each(Deed.labeled("bug"), Deed.unlabeled("roadmap"), Deed.reopened, Deed.force_pushed)
  expect hold_after([label(1, bot), did(2, ann, deed)]) is none
}

test "opening an item is acting, if a maintainer does it" {
  var subject = first_item([label(1, bot)])
  subject.summary.author = each(ann, bob, bot)
  expect (standing_of(subject).hold == :label) == (subject.summary.author == ann)
}

test "each way of coming back ends a label's hold, even in the same second or dated earlier" {
  deed = each(
    Deed.comment("+1"),
    Deed.review(:approved, ""),
    Deed.committed,
    Deed.force_pushed,
    Deed.review_requested,
    Deed.ready_for_review,
    Deed.reopened,
  )
  expect hold_after([label(5), did(each(5, 6), cy, deed)]) is none
  expect hold_after([did(5, cy, deed), label(5)]) == :label
  expect hold_after([label(5), did(each(1, 99_999), bob, :committed)]) is none
}

test "a label sets aside only what would be waiting on me" {
  expect hold_after([label(1), said(2, ann, each("Which version?", "Blocked by #2"))]) is none
}

test "a label doesn't give an answered item back to its blocker" {
  answered = [said(1, ann, "Blocked by #2. Which version?"), said(2, bob, "Version 3."), label(3)]
  expect hold_after(answered) == :label
  expect standing_of(first_item(answered + [did(4, ann, :unlabeled("Help_Wanted"))]))
    .waits_on(:maintainer)
}

// ## The wait after a label

fn wait_of(standing: Standing) -> (Text, Int) {
  (standing.turn.handover.by, (standing.since() - hour(0)) / 1h)
}

fn wait_after(entries: [Entry]) -> (Text, Int) { wait_of(standing_of(first_item(entries))) }

fn unlabel(at: Int) -> Entry { did(at, ann, :unlabeled("Help_Wanted")) }

test "my wait begins with the comment that ends a label's hold, and not with the next" {
  back = [label(1), said(2, cy, "+1"), said(3, bob, "Any update?")]
  expect wait_after(back) == ("cy", 2)
  expect wait_after(back + [said(4, ann, "Thanks."), unlabel(5), said(6, bob, "+1")]) == ("cy", 2)
  expect wait_after(back + [said(4, ann, "Thanks."), said(6, bob, "+1")]) == ("bob", 6)
}

test "a comment restarts no wait unless a label held the item just then" {
  expect wait_after([label(1, bot), said(2, cy, "+1")]) == ("bob", 0)
  expect wait_after([label(1), unlabel(2), said(3, cy, "+1")]) == ("bob", 0)
  expect wait_after([said(1, ann, "Thanks."), said(2, cy, "+1"), label(3, bot)]) == ("bob", 0)
}

test "either of two labels holds an item" {
  entries = [label(1), did(2, ann, :labeled(each("roadmap", "help wanted"))), unlabel(3)]
  expect hold_after(entries) == :label and wait_after(entries + [said(4, cy, "+1")]) == ("cy", 4)
}

test "a label that came with no entry was always there, and one that went with none never was" {
  var unrecorded = item(1, [said(1, ann, "Thanks."), said(2, cy, "+1")])
  unrecorded.summary.labels = ["roadmap"]
  expect wait_of(standing_of(unrecorded)) == ("cy", 2)
  expect wait_of(standing_of(item(1, [label(1), said(2, cy, "+1")]))) == ("bob", 0)
}

test "of a handover and the end of a hold in one second, the later begins the wait" {
  (asks, promises) =
    (said(2, ann, "Which version?"), Entry { ..said(2, ann, "I'll fix it."), post: 1 })
  expect wait_after([label(1), said(2, cy, "+1"), asks, promises]) == ("Ann", 2)
  expect wait_after([label(1), asks, promises, said(2, cy, "+1")]) == ("cy", 2)
}

test "a label restarts no wait but mine" {
  blocked = standing_of(first_item([label(1), said(2, ann, "Blocked by #2"), said(3, cy, "+1")]))
  expect blocked.waits_on(:another_item) and blocked.since() == hour(2)
}
