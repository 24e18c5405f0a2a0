// Places the results of a pull request's checks among its other events.
part proofs/checks

import ./project { CheckResult, Summary }
import ./turns { Act, Event }

// Checks are for the last push, however late it's dated. But one that finished before a promise or
// an approval has to stay before it, or a failure that was taken on would look new.
fn check_events(results: [CheckResult], others: [Event], summary: Summary) -> List<Event> {
  claim every event in result { is_check_event(event, results, others, summary) }
  claim has_every_check(result, results)

  pushes = others.filter(event => event.act == :pushed)
  pushed_at = pushes.map(event => event.at).max() else summary.created_at
  taken_on_at = others.filter(event => event.takes_on()).map(event => event.at)
  results.sorted_by(check => check.at).map(check => {
    act: Act = if check.has_failed { :check_failed(check.name) } else { :check_cleared(check.name) }
    is_taken_on = taken_on_at.any(taken => check.at < taken <= pushed_at)
    at = max(summary.created_at, if is_taken_on { check.at } else { max(check.at, pushed_at) })
    Event { at, role: :robot, act, url: if check.url.is_empty() { summary.url } else { check.url } }
  })
}

pub fn in_order_with_checks(
  others: [Event],
  results: [CheckResult],
  summary: Summary,
) -> List<Event> {
  claim turns.is_in_order(result) and adds_checks_to(result, others, results, summary)
  claim has_every_check(result, results)
  claim keeps_decisions_through_checks(result, others, results, summary)

  checks = check_events(results, others, summary)
  proof checks_keep_decisions(others, checks, results, summary)
  var events = others + checks
  spec unsorted = events
  events.sort_by(event => event.at)
  proof turns.sorting_keeps_decisions(unsorted, events)
  events
}
