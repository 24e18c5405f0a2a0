// whose-turn OWNER/NAME [--time 1h] [--config FILE] [--all]
// whose-turn OWNER/NAME --aside 4,9 [--until 2027-03-01]
// whose-turn OWNER/NAME --back 4,9
//
// Finds which of a project's open items are waiting on its maintainer, and fits the oldest into the
// time available.
import cli
import io
import settings
import system
import time
import ./api { Api, Trouble }
import ./aside
import ./cache { Cache }
import ./config { Config }
import ./evening { Minutes, Standing }
import ./marks { Marks, keeps_others }
import ./names { Repository }
import ./project { Project }
import ./report
import ./standings
import ./state { MarkFile }
import ./sync { Setback }

// Lists the items that have waited longest on a project's maintainer, to fit one evening.
data Options {
  project: Text,
  time: Duration = 1h,  // the time that you have, such as 45m or 1h30m
  config: cli.File?,    // your estimates, if they aren't in ./whose-turn.json
  all: Bool,            // list every open item and whose turn it is
  aside: Text?,         // set these items aside, as in 4,9
  until: time.Date?,    // with --aside, the date on which they come back
  back: Text?,          // end these items' marks
}

Options is cli.Cli {
  project as "PROJECT",
  time as "-t --time",
  config as "-c --config",
  aside as "--aside ITEMS",
  until as "--until DATE",
  back as "--back ITEMS"
}

// Every call goes through the two functions whose claims keep to the rate limit.
claim never uses network except [fetch]
claim never uses network except [Api.send_once]

const no_list: u8 = 1
const nothing_changed: u8 = 1
const bad_setting: u8 = 2
const incomplete_list: u8 = 3

// A run that's interrupted loses no more than this much fetching.
const save_interval: Duration = 10s

fn warn(message: Str) { Log.line("whose-turn: {system.unquoted_line(message)}") }

fn read_config(file: cli.File?) -> Config {
  if file is some(named) { return settings.json_file<Config>(named.path()) }
  settings.json_file_if_exists<Config>("whose-turn.json") else Config {}
}

fn describe_trouble(trouble: Trouble) -> Text {
  match trouble {
    :rate_limited(until) => {
      advice = if api.has_token() { "" } else { " (GITHUB_TOKEN would raise it)" }
      "the rate limit is used up until {time.format(until)}{advice}"
    }
    :bad_token => "the tracker didn't accept GITHUB_TOKEN"
    :missing => "it doesn't exist, or needs a GITHUB_TOKEN that may read it"
    :refused(status) => "the tracker refused, with status {status}"
    :unavailable(reason) => "the tracker is unavailable: {reason}"
    :unreadable(reason) => "the tracker's reply makes no sense: {reason}"
  }
}

fn describe_setback(setback: Setback, home: Repository) -> Text {
  subject = match setback.fetch {
    :list => "{home}"
    :timeline(number) => "the timeline of #{number}"
    :blocker(name) => "the blocker {name.seen_from(home)}"
    :checks(number, _) => "the checks of #{number}"
  }

  "can't read {subject}: {describe_trouble(setback.trouble)}"
}

fn describe_gaps(project: Project, listed_at: Moment) -> Text {
  unread = project.unread().map(number => "#{number}")
  left_out = if unread.is_empty() { "" } else { " It leaves out {report.first_few(unread)}." }
  "INCOMPLETE: this has the items that were open at {time.format(listed_at)}, "
    + "and not all that has happened to them.{left_out}"
}

// The list is still right if this fails, so the run goes on.
fn save(saved: Cache, project: Project) {
  saved.save_project(project) catch e { warn("the next run will have to fetch again: {e}") }
}

fn fetch(
  home: Repository,
  take tracker: Api,
  config: Config,
  root: Path,
) -> (Project, List<Setback>) {
  // **A run keeps the pause that the last one left,** and leaves its own for the next.
  claim never uses network except [sync.refresh]
  claim before sync.refresh(_, caller, _, _) {
    Cache.pause called
      and every Cache.pause(_, _) returned left { api.lasts_as_long(caller.paused_until, left) }
  }

  claim if succeeds {
    last sync.refresh(_, caller, _, _) returned _ and match caller.paused_until {
      some(until) => Cache.save_pause(until: until) called
        or any Cache.pause(_, _) returned left { left == until }
      none => true
    }
  }

  // No setback is dropped.
  claim if succeeds {
    last sync.refresh(refreshed, _, _, _) returned met
      and identical(result.0, refreshed)
      and result.1 == met
  }

  saved = cache.open(root, tracker.address())
  var project = saved.project(home) catch cache.Damaged(_) {
    warn("the saved copy of {home} is damaged, so it's being fetched again")
    Project { repository: home }
  }

  earlier_pause = saved.pause(api.has_token()) catch cache.Damaged(_) { none }
  if earlier_pause is some(until) { tracker.pause(until) }

  var saved_at = Clock.monotonic()
  setbacks = sync.refresh(edit project, edit tracker, config, so_far => {
    if Clock.monotonic() - saved_at >= save_interval {
      save(saved, so_far)
      saved_at = Clock.monotonic()
    }
  })

  if tracker.paused_until is some(until) and until != earlier_pause {
    saved.save_pause(api.has_token(), until) catch e { warn("can't save the pause: {e}") }
  }

  if project.listed_at is not none { save(saved, project) }
  (project, setbacks)
}

fn show(text: Str) {
  claim if succeeds { io.printed() == text.bytes }

  io.with_stdout(print => print(text))
}

// Sets items aside, and saves the marks if some have ended.
fn with_marks(
  found: [Standing],
  project: Project,
  config: Config,
  tracker_address: Str,
) -> List<Standing> {
  claim before aside.apply(items, subject, _, _, _) {
    items == found and identical(subject, project)
  }

  claim if succeeds { last aside.apply returned held and result == held }

  file = state.open_if_any(tracker_address, project.repository)
  saved = if file is some(opened) { opened.read() } else { Marks {} }
  var marks = copy saved
  held = aside.apply(found, project, config, edit marks, Clock.now())
  if file is some(opened) and marks != saved { opened.save(marks) }
  held
}

fn run(home: Repository, available: Minutes, options: Options) -> u8 {
  // **After any setback, the list begins by saying so,** and the exit code isn't 0.
  claim never uses Stdout except [show]
  claim before show(text) {
    not show called
      and last fetch returned (_, met)
      and (met.is_empty() or text.starts_with("INCOMPLETE"))
  }

  claim if result == 0 {
    show returned _ and last fetch returned (_, met) and met.is_empty()
  }

  // **The evening that's shown is the one for what was fetched,** and for the time available.
  claim before standings.standings(subject, _) {
    last fetch returned (fetched, _) and identical(subject, fetched)
  }

  claim before with_marks(items, subject, _, _) {
    last standings.standings(judged, _) returned all and items == all and identical(subject, judged)
  }

  claim before report.evening_list(items, minutes, _, _) {
    minutes == available and last with_marks returned all and items == all
  }

  claim before show(text) {
    options.all or (last report.evening_list returned made and text.ends_with(made))
  }

  (config, tracker, root) = (
    read_config(options.config),
    api.from_settings(),
    cache.root(),
  ) catch e {
    return io.report(bad_setting, "whose-turn: {e}")
  }

  address = tracker.address()
  (project, setbacks) = fetch(home, tracker, config, root) catch e {
    return io.report(no_list, "whose-turn: can't use the cache: {e}")
  }

  for setback in setbacks { warn(describe_setback(setback, home)) }
  listed_at = project.listed_at else return no_list

  found = with_marks(standings.standings(project, config), project, config, address) catch e {
    return io.report(no_list, "whose-turn: can't use the marks: {e}")
  }

  list = if options.all {
    report.full_list(found, home, Clock.now())
  } else {
    report.evening_list(found, available, home, Clock.now())
  }

  // The caveat is part of the list, so that it isn't lost when the list is saved or mailed.
  caveat = if setbacks.is_empty() { "" } else { "{describe_gaps(project, listed_at)}\n\n" }
  show(caveat + list) catch e { return io.report(no_list, "whose-turn: {e}") }

  if setbacks.is_empty() { 0 } else { incomplete_list }
}

fn confirm(lines: [Text]) -> u8 {
  show(lines.map(line => "{line}\n").join("")) catch e { return io.report(1, "whose-turn: {e}") }
  0
}

fn set_aside(home: Repository, numbers: [Int], options: Options) -> u8 {
  // **A mark is confirmed only once it's saved,** along with all the others that were there.
  claim before confirm(_) {
    last MarkFile.save(_, saved) returned _
      and every number in numbers { saved.by_item.has(number) }
  }

  claim before MarkFile.save(_, saved) {
    last MarkFile.read returned found and keeps_others(found, saved, numbers)
  }

  (config, address, root) = (
    read_config(options.config),
    api.from_settings().address(),
    cache.root(),
  ) catch e {
    return io.report(bad_setting, "whose-turn: {e}")
  }

  project = cache.last_read(root, address, home) catch e {
    cache.Damaged(_) =
      e else return io.report(nothing_changed, "whose-turn: can't use the cache: {e}")
    warn("the saved copy of {home} is damaged, so run a list first")
    Project { repository: home }
  }

  chosen = standings.standings(project, config)
    .filter(item => item.turn.holder == :maintainer and numbers.has(item.number))
  refused = numbers.filter(number => not chosen.any(item => item.number == number))
  if not refused.is_empty() {
    names = refused.map(number => "#{number}").join(", ")
    warn("nothing was set aside, since the last list didn't find {names} waiting on you")
    return nothing_changed
  }

  {
    file = state.open(address, home)
    var marks = file.read()
    aside.add_marks(chosen, options.until, project, config, edit marks, Clock.now())
    file.save(marks)
  } catch e {
    return io.report(nothing_changed, "whose-turn: can't use the marks: {e}")
  }

  until = if options.until is some(date) { " until {date}" } else { "" }
  confirm(numbers.map(number => "#{number} is set aside{until}"))
}

fn bring_back(home: Repository, numbers: [Int]) -> u8 {
  claim before MarkFile.save(_, saved) {
    last MarkFile.read returned found and keeps_others(found, saved, numbers)
  }

  address = api.from_settings().address() catch e {
    return io.report(bad_setting, "whose-turn: {e}")
  }

  var lines = List<Text>()
  {
    file = state.open(address, home)
    var marks = file.read()
    for number in numbers {
      had_mark = marks.lift(number, Clock.now())
      lines.push(if had_mark { "#{number} is back" } else { "#{number} has no mark" })
    }

    file.save(marks)
  } catch e {
    return io.report(nothing_changed, "whose-turn: can't use the marks: {e}")
  }

  confirm(lines)
}

// Reads "4,9,4" as 4 and 9.
fn item_numbers(text: Str) -> List<Int>? {
  var numbers = Set<Int>()
  for digits in text.split(',') {
    number = try Int.of(try digits.parse_digits(10))
    if number == 0 { return none }
    numbers.add(number)
  }

  numbers.keys()
}

type Command = list | aside(numbers: List<Int>) | back(numbers: List<Int>)

fn mistake(message: Str) -> cli.Error { cli.invalid("whose-turn", system.unquoted_line(message)) }

fn Options.command(self, today: time.Date) -> Command {
  var given = List<Text>()
  if @aside is not none { given.push("--aside") }
  if @back is not none { given.push("--back") }
  if @all { given.push("--all") }
  if given.size > 1 { fail mistake("{given.join(" and ")} can't be used together") }
  if @until is some(date) {
    if @aside is none { fail mistake("--until needs --aside") }
    if date <= today {
      fail mistake("--until has to be after today, which is {today} in UTC")
    }
  }

  items = @aside else @back else return :list
  numbers = item_numbers(items) else fail mistake("{given[0]} takes items' numbers, as in 4,9")
  if @aside is none { :back(numbers) } else { :aside(numbers) }
}

pub fn main() -> u8 {
  // The time is rounded down, and by less than a minute.
  claim before run(_, minutes, given) { minutes * 60 <= given.time.seconds() < (minutes + 1) * 60 }

  options = cli.read<Options>("whose-turn") catch e { return cli.report(e) }
  home = Repository.parse(options.project)
    else return cli.report(cli.invalid("whose-turn", "PROJECT has to be OWNER/NAME"))
  available = Minutes.of(options.time / 1m)
    else return cli.report(cli.invalid("whose-turn", "--time has to be at least a minute"))
  command = options.command(time.date(Clock.now())) catch e { return cli.report(e) }
  match command {
    :list => run(home, available, options)
    :aside(numbers) => set_aside(home, numbers, options)
    :back(numbers) => bring_back(home, numbers)
  }
}
