// The marks by which the maintainer sets items aside, and what ends them.
import time
import ./history { Step }
import ./project { CheckResult, Trace }
import ./turns { Event, Turn }

// Besides its date, a mark has what the last list had read when it was made. News can't be told by
// its time, since a commit may have any date.
pub data Mark { until: time.Date?, listed_at: Moment, handed_over_at: Moment, seen: Set<Trace> }

// One project's marks.
pub data Marks { by_item: Map<Int, Mark> = Map() }

pub type Ending =
  | came_back
  | handed_over  // A new entry changed the turn, or reopened the item.
  | shifted      // Something else changed the turn, such as a check, a blocker or an edit.
  | expired

pub fn Mark.is_over_at(self, at: Moment) -> Bool {
  @until is some(date) and at >= date.start_of_day()
}

// Checks and the closings of blockers have no entries, so they go by their times.
fn Mark.has_shifted(self, handover: Event, checks: [CheckResult]) -> Bool {
  handover.at > @handed_over_at
    and (handover.act is :check_cleared(_) | :blocker_closed(_)
      or checks.any(check => check.has_failed and @handed_over_at < check.at <= handover.at))
}

// Returns none if the mark still holds.
pub fn Mark.ending(self, turn: Turn, steps: [Step], checks: [CheckResult], now: Moment) -> Ending? {
  news = steps.filter(step => not @seen.has(step.trace))
  if news.any(step => step.events.has(turn.handover)) { return :handed_over }
  if turn.holder != :maintainer or @has_shifted(turn.handover, checks) { return :shifted }
  if news.any(step => step.comeback() is not none) { return :came_back }
  if @is_over_at(now) { :expired } else { none }
}

// Returns false if there was no mark to end.
pub fn Marks.lift(edit self, number: Int, now: Moment) -> Bool {
  mark = @by_item.get(number) else return false
  if mark.is_over_at(now) { return false }
  _ = @by_item.swap_remove(number)
  true
}
