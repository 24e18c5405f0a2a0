// whose-turn OWNER/NAME [--time 1h] [--config FILE] [--all]
// whose-turn OWNER/NAME --aside 4,9 [--until 2027-03-01]
// whose-turn OWNER/NAME --back 4,9
//
// Finds which of a project's open items are waiting on its maintainer, and fits the oldest into the
// time available.
import cli
import io
import time
import ./api { Api }
import ./aside
import ./cache
import ./config { Config }
import ./evening { Minutes, Standing }
import ./fetching { fetch }
import ./marks { Marks, keeps_others }
import ./names { Repository }
import ./options { Options }
import ./output { show, warn }
import ./project { Project }
import ./report
import ./standings
import ./state { MarkFile }
import ./troubles { describe_gaps, describe_setback }

// Every call goes through the two functions whose claims keep to the rate limit.
claim never uses network except [fetch]
claim never uses network except [Api.send_once]

const no_list: u8 = 1
const nothing_changed: u8 = 1
const bad_setting: u8 = 2
const incomplete_list: u8 = 3

// Sets items aside, and saves the marks if some have ended.
fn with_marks(
  found: [Standing],
  project: Project,
  config: Config,
  tracker_address: Str,
) -> List<Standing> {
  claim before aside.apply(items, subject, _, _, _) {
    items == found and identical(subject, project)
  }

  claim if succeeds { last aside.apply returned held and result == held }

  file = state.open_if_any(tracker_address, project.repository)
  saved = if file is some(opened) { opened.read() } else { Marks {} }
  var marks = copy saved
  held = aside.apply(found, project, config, edit marks, Clock.now())
  if file is some(opened) and marks != saved { opened.save(marks) }
  held
}

fn run(home: Repository, available: Minutes, options: Options) -> u8 {
  // **After any setback, the list begins by saying so,** and the exit code isn't 0.
  claim never uses Stdout except [show]
  claim before show(text) {
    not show called
      and last fetch returned (_, met)
      and (met.is_empty() or text.starts_with("INCOMPLETE"))
  }

  claim if result == 0 {
    show returned _ and last fetch returned (_, met) and met.is_empty()
  }

  // **The evening that's shown is the one for what was fetched,** and for the time available.
  claim before standings.standings(subject, _) {
    last fetch returned (fetched, _) and identical(subject, fetched)
  }

  claim before with_marks(items, subject, _, _) {
    last standings.standings(judged, _) returned all and items == all and identical(subject, judged)
  }

  claim before report.evening_list(items, minutes, _, _) {
    minutes == available and last with_marks returned all and items == all
  }

  claim before show(text) {
    options.all or (last report.evening_list returned made and text.ends_with(made))
  }

  (config, tracker, root) = (options.read_config(), api.from_settings(), cache.root()) catch e {
    return io.report(bad_setting, "whose-turn: {e}")
  }

  address = tracker.address()
  (project, setbacks) = fetch(home, tracker, config, root) catch e {
    return io.report(no_list, "whose-turn: can't use the cache: {e}")
  }

  for setback in setbacks { warn(describe_setback(setback, home)) }
  listed_at = project.listed_at else return no_list

  found = with_marks(standings.standings(project, config), project, config, address) catch e {
    return io.report(no_list, "whose-turn: can't use the marks: {e}")
  }

  list = if options.all {
    report.full_list(found, home, Clock.now())
  } else {
    report.evening_list(found, available, home, Clock.now())
  }

  // The caveat is part of the list, so that it isn't lost when the list is saved or mailed.
  caveat = if setbacks.is_empty() { "" } else { "{describe_gaps(project, listed_at)}\n\n" }
  show(caveat + list) catch e { return io.report(no_list, "whose-turn: {e}") }

  if setbacks.is_empty() { 0 } else { incomplete_list }
}

fn confirm(lines: [Text]) -> u8 {
  show(lines.map(line => "{line}\n").join("")) catch e { return io.report(1, "whose-turn: {e}") }
  0
}

fn set_aside(home: Repository, numbers: [Int], options: Options) -> u8 {
  // **A mark is confirmed only once it's saved,** along with all the others that were there.
  claim before confirm(_) {
    last MarkFile.save(_, saved) returned _
      and every number in numbers { saved.by_item.has(number) }
  }

  claim before MarkFile.save(_, saved) {
    last MarkFile.read returned found and keeps_others(found, saved, numbers)
  }

  (config, address, root) = (
    options.read_config(),
    api.from_settings().address(),
    cache.root(),
  ) catch e {
    return io.report(bad_setting, "whose-turn: {e}")
  }

  project = cache.last_read(root, address, home) catch e {
    cache.Damaged(_) =
      e else return io.report(nothing_changed, "whose-turn: can't use the cache: {e}")
    warn("the saved copy of {home} is damaged, so run a list first")
    Project { repository: home }
  }

  chosen = standings.standings(project, config)
    .filter(item => item.turn.holder == :maintainer and numbers.has(item.number))
  refused = numbers.filter(number => not chosen.any(item => item.number == number))
  if not refused.is_empty() {
    names = refused.map(number => "#{number}").join(", ")
    warn("nothing was set aside, since the last list didn't find {names} waiting on you")
    return nothing_changed
  }

  {
    file = state.open(address, home)
    var marks = file.read()
    aside.add_marks(chosen, options.until, project, config, edit marks, Clock.now())
    file.save(marks)
  } catch e {
    return io.report(nothing_changed, "whose-turn: can't use the marks: {e}")
  }

  until = if options.until is some(date) { " until {date}" } else { "" }
  confirm(numbers.map(number => "#{number} is set aside{until}"))
}

fn bring_back(home: Repository, numbers: [Int]) -> u8 {
  claim before MarkFile.save(_, saved) {
    last MarkFile.read returned found and keeps_others(found, saved, numbers)
  }

  address = api.from_settings().address() catch e {
    return io.report(bad_setting, "whose-turn: {e}")
  }

  var lines = List<Text>()
  {
    file = state.open(address, home)
    var marks = file.read()
    for number in numbers {
      had_mark = marks.lift(number, Clock.now())
      lines.push(if had_mark { "#{number} is back" } else { "#{number} has no mark" })
    }

    file.save(marks)
  } catch e {
    return io.report(nothing_changed, "whose-turn: can't use the marks: {e}")
  }

  confirm(lines)
}

pub fn main() -> u8 {
  // The time is rounded down, and by less than a minute.
  claim before run(_, minutes, given) { minutes * 60 <= given.time.seconds() < (minutes + 1) * 60 }

  options = cli.read<Options>("whose-turn") catch e { return cli.report(e) }
  (home, available, command) = (
    options.repository(),
    options.minutes(),
    options.command(time.date(Clock.now())),
  ) catch e {
    return cli.report(e)
  }

  match command {
    :list => run(home, available, options)
    :aside(numbers) => set_aside(home, numbers, options)
    :back(numbers) => bring_back(home, numbers)
  }
}
