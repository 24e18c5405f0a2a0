// The marks by which the maintainer sets items aside, and what ends them.
import bytes { Bytes }
import time
import ./legacy
import ./project { CheckResult, Trace }
import ./steps { Step, has_comeback }
import ./turns { Event, Turn }

// Besides its date, a mark has what the last list had read when it was made. News can't be told by
// its time, since a commit may have any date.
pub data Mark {
  until: time.Date?,
  listed_at: Moment,
  handed_over_at: Moment,
  seen: Set<Trace>,
  // Whether it rests on the list of an earlier version, for which legacy.stet makes allowances.
  is_legacy: Bool = true,
}

pub Mark is Bytes {
  is_legacy as "predates_dismissals"
  removed = ["predates_votes"]
}

// A contributor's coming back that ended a mark. The timeline doesn't say that there was a mark, so
// this is kept to date the wait.
pub data Comeback { trace: Trace, event: Event, restarts_wait: Bool }

// One project's marks, by the numbers of their items.
pub data Marks { by_item: Map<Int, Mark> = Map(), comebacks: Map<Int, List<Comeback>> = Map() }

pub type Ending =
  | came_back(Comeback)
  | handed_over  // A new entry changed the turn, or reopened the item.
  | shifted      // Something else changed the turn, such as a check, a blocker or an edit.
  | expired

pub fn Mark.is_over_at(self, at: Moment) -> Bool {
  @until is some(date) and at >= date.start_of_day()
}

// Checks and the closings of blockers have no entries, so they go by their times.
fn Mark.has_shifted(self, handover: Event, steps: [Step], checks: [CheckResult]) -> Bool {
  handover.at > @handed_over_at
    and (handover.act is :check_cleared(_) | :blocker_closed(_)
      or checks.any(check => check.has_failed and @handed_over_at < check.at <= handover.at))
    and not legacy.may_have_misdated(self, handover, steps)
}

// The steps that the mark's list hadn't read.
fn Mark.news(self, steps: [Step]) -> List<Step> {
  unseen = steps.filter(step => not @seen.has(step.trace))
  legacy.without_overlooked(unseen, self, steps)
}

// Returns none if the mark still holds.
pub fn Mark.ending(self, turn: Turn, steps: [Step], checks: [CheckResult], now: Moment) -> Ending? {
  // **A mark holds only on my turn, before its date, and over comebacks that it has seen.**
  claim if result is none {
    turn.holder == :maintainer
      and (@until is none or (@until is some(date) and now < date.start_of_day()))
      and has_seen_every_comeback(self, steps)
  }

  // **It doesn't end while nothing has happened.**
  claim if turn.holder == :maintainer
      and turn.handover.at <= @handed_over_at
      and (@until is none or (@until is some(date) and now < date.start_of_day()))
      and every step in steps {
        @seen.has(step.trace) or (not has_comeback(step) and not step.events.has(turn.handover))
      } {
    result is none
  }

  news = @news(steps)
  if news.any(step => step.events.has(turn.handover)) { return :handed_over }
  if turn.holder != :maintainer or @has_shifted(turn.handover, steps, checks) { return :shifted }
  for step in news {
    event = step.comeback() else continue
    if @is_over_at(event.at) { return :expired }
    return :came_back(Comeback { trace: step.trace, event, restarts_wait: @until is none })
  }

  if @is_over_at(now) { :expired } else { none }
}

pub fn Marks.end(edit self, number: Int, ending: Ending) {
  _ = @by_item.swap_remove(number)
  if ending is :came_back(comeback) { @comebacks.get_or_insert(number, []).push_unique(comeback) }
}

// Returns false if there was no mark to end.
pub fn Marks.lift(edit self, number: Int, now: Moment) -> Bool {
  claim keeps_others(old self, self, [number])

  mark = @by_item.get(number) else return false
  if mark.is_over_at(now) { return false }
  _ = @by_item.swap_remove(number)
  true
}

pub spec fn has_seen_every_comeback(mark: Mark, steps: [Step]) -> Bool {
  every step in steps {
    mark.seen.has(step.trace)
      or not has_comeback(step)
      or legacy.was_dropped_or_redated(mark, step, steps)
  }
}

// Whether every item but those in `numbers` has the mark that it had.
pub spec fn keeps_others(was: Marks, now: Marks, numbers: [Int]) -> Bool {
  every other: Int {
    numbers.has(other) or identical(now.by_item.get(other), was.by_item.get(other))
  }
}
