// The command that prints the evening's list, or with --all every item.
import ./api
import ./aside
import ./cache
import ./config { Config }
import ./evening { Minutes, Standing }
import ./exit_codes
import ./fetching { fetch }
import ./marks { Marks }
import ./names { Repository }
import ./options { Options }
import ./output { show, warn }
import ./project { Project }
import ./report
import ./standings
import ./state
import ./troubles { describe_gaps, describe_setback }

// Sets items aside, and saves the marks if some have ended.
fn with_marks(
  found: [Standing],
  project: Project,
  config: Config,
  tracker_address: Str,
) -> List<Standing> {
  claim before aside.apply(items, subject, _, _, _) {
    items == found and identical(subject, project)
  }

  claim if succeeds { last aside.apply returned held and result == held }

  file = state.open_if_any(tracker_address, project.repository)
  saved = if file is some(opened) { opened.read() } else { Marks {} }
  var marks = copy saved
  held = aside.apply(found, project, config, edit marks, Clock.now())
  if file is some(opened) and marks != saved { opened.save(marks) }
  held
}

pub fn print_list(home: Repository, available: Minutes, options: Options) -> u8 {
  // **After any setback, the list begins by saying so,** and the exit code isn't 0.
  claim never uses Stdout except [show]
  claim before show(text) {
    not show called
      and last fetch returned (_, met)
      and (met.is_empty() or text.starts_with("INCOMPLETE"))
  }

  claim if succeeds and result == 0 {
    show returned _ and last fetch returned (_, met) and met.is_empty()
  }

  // **The evening that's shown is the one for what was fetched,** and for the time available.
  claim before standings.standings(subject, _) {
    last fetch returned (fetched, _) and identical(subject, fetched)
  }

  claim before with_marks(items, subject, _, _) {
    last standings.standings(judged, _) returned all and items == all and identical(subject, judged)
  }

  claim before report.evening_list(items, minutes, _, _) {
    minutes == available and last with_marks returned all and items == all
  }

  claim before show(text) {
    options.all or (last report.evening_list returned made and text.ends_with(made))
  }

  (config, tracker, root) = (options.read_config(), api.from_settings(), cache.root())
  address = tracker.address()
  (project, setbacks) = fetch(home, tracker, config, root)
  for setback in setbacks { warn(describe_setback(setback, home)) }
  listed_at = project.listed_at else return exit_codes.failure

  found = with_marks(standings.standings(project, config), project, config, address)
  list = if options.all {
    report.full_list(found, home, Clock.now())
  } else {
    report.evening_list(found, available, home, Clock.now())
  }

  // The caveat is part of the list, so that it isn't lost when the list is saved or mailed.
  caveat = if setbacks.is_empty() { "" } else { "{describe_gaps(project, listed_at)}\n\n" }
  show(caveat + list)

  if setbacks.is_empty() { exit_codes.success } else { exit_codes.incomplete_list }
}
