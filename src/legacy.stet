// All the allowances for the timelines and marks that earlier versions saved. Today's rules can be
// read without them.
//
// The first version lacked all of these, and later ones gained them in this order:
//
// 1. The order of entries (`Entry.is_in_order`), so no commit is moved back to stay above one.
// 2. The time when a comment on a line was sent. It dated the comment from its drafting.
// 3. The posts (`Entry.post`), so all that one person wrote in one second is one post.
// 4. Votes, and so which comments are in reviews (`Entry.is_in_review`). A vote was a comment like
//    any other. Marks came before votes did.
// 5. Dismissals (`Entry.review_id` and `Entry.is_dismissed`). It dropped each one, and read a
//    dismissed review as a comment, or dropped it if it was blank. It also read some promises,
//    requests and links differently.
//
// `Timeline.is_legacy` and `Mark.is_legacy` stand for any of those versions.
import ./marks { Mark }
import ./project { Entry, Item, Summary, Trace }
import ./steps { Step }
import ./turns { Event }

// ## Timelines

// Whether the item's entries may be different once they're read again. Nearly all that was lacking
// is about reviews and commits, which an issue doesn't have. A pull request's entries can't show
// that they're complete, since a review that was dropped left no sign.
pub fn needs_rereading(item: Item) -> Bool {
  item.summary.is_pull_request and item.current_timeline()?.is_legacy == true
}

// Stands in for `Entry.is_in_review`, going by the address that GitHub gives a plain comment.
pub fn may_be_in_review(entry: Entry, summary: Summary) -> Bool {
  summary.is_pull_request and not entry.url.contains("#issuecomment-")
}

// ## Marks
// A legacy mark mustn't end just because today's version sees more in the same history.

fn is_dropped_review(entry: Entry) -> Bool {
  entry.is_dismissed and entry.deed is :review(_, body) and body.is_blank()
}

// Whether the mark has a comment of this writer's at an earlier time, where there's none now.
fn was_dated_from_drafting(mark: Mark, trace: Trace, present: Set<Trace>) -> Bool {
  mark.seen.any(drafted => {
    (drafted.by, drafted.deed) == (trace.by, trace.deed)
      and drafted.at < trace.at
      and not present.has(drafted)
  })
}

// Whether the mark's list fetched this step, but dropped it or gave it another time.
fn was_overlooked(mark: Mark, step: Step, steps: [Step], present: Set<Trace>) -> Bool {
  entry = step.entry
  if entry.at > mark.listed_at { return false }
  if entry.deed is :dismissed_request(id) {
    return steps.any(other => {
      other.entry.review_id == id and (mark.seen.has(other.trace) or is_dropped_review(other.entry))
    })
  }

  entry.is_in_review == true
    and (is_dropped_review(entry) or was_dated_from_drafting(mark, step.trace, present))
}

// `unseen` are those of an item's `steps` that its mark has no trace of.
pub fn without_overlooked(take unseen: List<Step>, mark: Mark, steps: [Step]) -> List<Step> {
  claim every step in result { (old unseen).has(step) }
  claim every step in old unseen {
    result.has(step) or was_dropped_or_redated(mark, step, steps)
  }

  if not mark.is_legacy { return unseen }

  present = Set.of(steps.map(step => step.trace))
  unseen.filter(step => not was_overlooked(mark, step, steps, present))
}

// Whether the mark's list may have dated this wait earlier, though nothing has happened since. It
// could have begun the wait at a vote, a review or some words that now count differently.
pub fn may_have_misdated(mark: Mark, handover: Event, steps: [Step]) -> Bool {
  mark.is_legacy
    and handover.at <= mark.listed_at
    and (handover.act is :blocker_closed(_)
      or steps.any(step => step.entry.deed is :comment(_) | :review(_, _)))
}

// ## The exception in the claims about marks

// Whether the mark's list was an earlier version's, which left out this step or gave it another
// time.
pub spec fn was_dropped_or_redated(mark: Mark, step: Step, steps: [Step]) -> Bool {
  mark.is_legacy
    and step.entry.at <= mark.listed_at
    and (dismisses_fetched_review(mark, step, steps)
      or (step.entry.is_in_review == true
        and (is_blank_dismissed_review(step) or is_on_record_earlier(mark, step, steps))))
}

spec fn is_blank_dismissed_review(step: Step) -> Bool {
  step.entry.deed is :review(_, body) and body.is_blank() and step.entry.is_dismissed
}

spec fn dismisses_fetched_review(mark: Mark, step: Step, steps: [Step]) -> Bool {
  step.entry.deed is :dismissed_request(id) and any review in steps {
    review.entry.review_id == id
      and (mark.seen.has(review.trace) or is_blank_dismissed_review(review))
  }
}

// Whether the mark has an earlier comment of its writer's that no step has.
spec fn is_on_record_earlier(mark: Mark, step: Step, steps: [Step]) -> Bool {
  any earlier in mark.seen {
    earlier.by == step.trace.by
      and earlier.deed == step.trace.deed
      and earlier.at < step.trace.at
      and every other in steps { other.trace != earlier }
  }
}
