// The terms that claims about checks use, and the lemma behind them.
part of checks

pub spec fn follows_failures(at: Moment, results: [CheckResult]) -> Bool {
  every check in results { check.at < at or not check.has_failed }
}

// Whether `event` is a check's, and is still before each promise that came after all the failures.
spec fn is_check_event(
  event: Event,
  results: [CheckResult],
  others: [Event],
  summary: Summary,
) -> Bool {
  event.role == :robot
    and event.act is :check_failed(_) | :check_cleared(_)
    and every promise in others {
      if event.act is :check_failed(_)
          and turns.is_promise_or_approval(promise)
          and summary.created_at < promise.at <= event.at {
        any check in results { check.has_failed and check.at >= promise.at }
      }
    }
}

pub spec fn has_every_check(events: [Event], results: [CheckResult]) -> Bool {
  every check in results {
    act: Act = if check.has_failed { :check_failed(check.name) } else { :check_cleared(check.name) }
    any event in events { event.act == act and event.at >= check.at }
  }
}

pub spec fn adds_checks_to(
  events: [Event],
  others: [Event],
  results: [CheckResult],
  summary: Summary,
) -> Bool {
  opaque
  (every event in others { events.has(event) }) and every event in events {
    others.has(event) or is_check_event(event, results, others, summary)
  }
}

// Only a failed check can undo a decision, and only a promise or an approval that it doesn't
// precede.
pub spec fn keeps_decisions_through_checks(
  events: [Event],
  others: [Event],
  results: [CheckResult],
  summary: Summary,
) -> Bool {
  every decision: turns.Decision {
    every at: Moment {
      if turns.is_decided_at(others, decision, at)
          and (decision == :sent_back
            or (summary.created_at < at and follows_failures(at, results))) {
        turns.is_decided_at(events, decision, at)
      }
    }
  }
}

proof fn checks_keep_decisions(
  others: [Event],
  checks: [Event],
  results: [CheckResult],
  summary: Summary,
) {
  require every event in checks { is_check_event(event, results, others, summary) }
  claim keeps_decisions_through_checks(others + checks, others, results, summary)
}
