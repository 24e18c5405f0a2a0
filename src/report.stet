// Words the evening's list. Titles, logins and addresses are other people's text, so each line is
// made safe for a terminal.
import printf
import time
import ./evening { Hold, Minutes, Standing }
import ./names { ItemName, Repository }
import ./turns { Event, Holder }

const max_examples = 5

// As in "#1, #2 and 7 more".
pub fn first_few(names: [Text]) -> Text {
  shown = names.first_items(max_examples).join(", ")
  if names.size <= max_examples { shown } else { "{shown} and {names.size - max_examples} more" }
}

fn listed(items: [ItemName], home: Repository) -> Text {
  items.map(item => item.seen_from(home)).join(", ")
}

fn describe(event: Event, home: Repository) -> Text {
  by = event.by
  match event.act {
    :opened(_) => "{by} opened it"
    :commented(:asks) if event.role == :maintainer => "{by} asked for details"
    :commented(:asks) => "{by} asked a question"
    :commented(:promises) => "{by} took it on"
    :commented(:tells) | :voted => "{by} replied"
    :labeled_needs_details(_) => "{by} labeled it as needing details"
    :unlabeled_needs_details(_) => "{by} said that it no longer needs details"
    :reopened => "{by} reopened it"
    :approved => "{by} approved it"
    :requested_changes => "{by} requested changes"
    :dismissed_request(_) => "{by} dismissed a request for changes"
    :requested_review => "{by} asked for a review"
    :pushed => "{by} pushed"
    :marked_draft => "{by} made it a draft"
    :marked_ready => "{by} marked it ready for review"
    :check_failed(name) => "the check \"{name}\" failed"
    :check_cleared(name) => "the check \"{name}\" stopped failing"
    :linked(blocker) => "{by} said that {blocker.seen_from(home)} blocks it"
    :unlinked(blocker) => "{by} said that {blocker.seen_from(home)} no longer blocks it"
    :blocker_closed(blocker) => "its blocker {blocker.seen_from(home)} was closed"
  }
}

fn describe_wait(wait: Duration) -> Text {
  if wait < 24h { "less than a day" } else { (wait / 24h).with_noun("day", "days") }
}

fn heading(item: Standing) -> Text { "#{item.number} {item.title} ({item.estimate} min)" }

fn item_lines(item: Standing, home: Repository, now: Moment) -> List<Text> {
  claim result.filter(is_heading) == [heading_of(item)]

  holder: Text = match item.turn.holder {
    :maintainer => "you"
    :contributor => "a contributor"
    :another_item => listed(item.blockers, home)
  }

  handover = item.turn.handover
  since = "since {describe(handover, home)} on {time.date(handover.at)}"
  var lines: List<Text> = [
    "",
    heading(item),
    "  Waiting on {holder} for {describe_wait(now - handover.at)}, {since}",
    "  {handover.url}",
  ]
  if not item.circular_blockers.is_empty() {
    lines.push("  Its link to {listed(item.circular_blockers, home)} is circular, and is ignored")
  }

  lines
}

fn describe_hold(hold: Hold) -> Text {
  match hold {
    :mark(none) => "Set aside"
    :mark(some(until)) => "Set aside until {until}"
    :label => "Set aside by a label"
  }
}

fn headline(standings: [Standing], home: Repository) -> Text {
  claim not is_heading(result)

  yours = standings.count(item => item.waits_on(:maintainer))
  theirs = standings.count(item => item.waits_on(:contributor))
  blocked = standings.count(item => item.waits_on(:another_item))
  held = standings.count(item => item.hold is not none)
  aside = if held == 0 { "" } else { ", {held} set aside" }
  "{home}: {yours} waiting on you, {theirs} on contributors, {blocked} on other items{aside}"
}

fn printable(lines: [Text]) -> Text {
  // **Nobody's text can add a line,** such as one that looks like an item.
  claim result.bytes.count(byte => byte == '\n') == lines.size
  claim result == lines.flat_map(line => printf.replace_control_chars(line).bytes + ['\n'])

  var text = ""
  for line in lines { text.add("{printf.replace_control_chars(line)}\n") }

  text
}

fn evening_lines(
  standings: [Standing],
  available: Minutes,
  home: Repository,
  now: Moment,
) -> List<Text> {
  // **The items shown are the plan's,** in its order and with their estimates, below their total.
  spec chosen = evening.plan(standings, available).chosen
  claim result.filter(is_heading) == chosen.map(heading_of)
  claim result.size >= 3
    and result[2] == "Tonight: {chosen.sum(item => item.estimate)} of {available} min"

  plan = evening.plan(standings, available)
  total = plan.chosen.sum(item => item.estimate)
  var lines: List<Text> = [headline(standings, home), "", "Tonight: {total} of {available} min"]
  for done, item in plan.chosen {
    invariant lines.filter(is_heading) == plan.chosen[..done].map(heading_of)

    lines += item_lines(item, home, now)
  }

  if not plan.passed_over.is_empty() {
    next = first_few(plan.passed_over.map(item => "#{item.number} ({item.estimate} min)"))
    lines += ["", "No time for: {next}"]
  }

  lines
}

pub fn evening_list(
  standings: [Standing],
  available: Minutes,
  home: Repository,
  now: Moment,
) -> Text {
  // This carries the claims about those lines to the text.
  claim result == printable(evening_lines(standings, available, home, now))

  printable(evening_lines(standings, available, home, now))
}

// Every item, with the maintainer's first and those that are set aside last.
pub fn full_list(standings: [Standing], home: Repository, now: Moment) -> Text {
  var lines: List<Text> = [headline(standings, home)]
  for holder in Holder.all {
    for item in standings {
      if item.waits_on(holder) { lines += item_lines(item, home, now) }
    }
  }

  for item in standings.sorted_by(item => item.number) {
    hold = item.hold else continue
    lines += ["", heading(item), "  {describe_hold(hold)}", "  {item.url}"]
  }

  printable(lines)
}

spec fn is_heading(line: Text) -> Bool { line.size > 0 and line[0] == '#' }

spec fn heading_of(item: Standing) -> [u8] { "#{item.number} {item.title} ({item.estimate} min)" }
