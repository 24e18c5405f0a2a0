// Brings a project up to date, with the calls that matter most first, in case the rate limit ends
// the run.
import ./api { Api, Trouble }
import ./config { Config }
import ./github
import ./legacy
import ./names { ItemName }
import ./project { Checks, Item, Project, adds_only_lost_commits }
import ./standings

// After this many outages, the tracker is taken to be down, and not just slow on one item.
const max_outages = 3

pub type Fetch = list | timeline(number: Int) | blocker(ItemName) | checks(number: Int, head: Text?)

pub data Setback { fetch: Fetch, trouble: Trouble }

fn changed_timelines(project: Project) -> List<Fetch> {
  project.unread().map(number => Fetch.timeline(number))
}

fn legacy_timelines(project: Project) -> List<Fetch> {
  project.items.filter_map((number, item) => {
    if legacy.needs_rereading(item) { some(Fetch.timeline(number)) } else { none }
  })
}

// Reading the list shows any change to a closed item of this project, so once is enough.
fn unsettled_blockers(project: Project, config: Config) -> List<Fetch> {
  standings.named_blockers(project, config)
    .filter(name => {
      is_closed = project.state_of(name) is some(:closed(_, _))
      not project.has_open(name) and not (is_closed and name.repository == project.repository)
    })
    .sorted_by(name => project.other_blockers.has(name))
    .map(name => Fetch.blocker(name))
}

// A check's result doesn't mark its pull request as changed, so all are read, the stalest first.
fn all_checks(project: Project) -> List<Fetch> {
  project.items
    .filter_map((number, item) => {
      if not item.summary.is_pull_request { return none }
      read_at = item.current_checks()?.read_at else Moment.epoch()
      some((read_at, Fetch.checks(number, item.summary.version.head)))
    })
    .sorted_by(((read_at, _)) => read_at)
    .map(((_, fetch)) => fetch)
}

fn listed_item(edit project: Project, number: Int) -> edit Item {
  project.items.get(number) else panic("fetches are only planned for listed items")
}

// A blocker may have been reopened and closed again since the last list. The latest change in that
// list says how far to look back, by the tracker's own clock.
fn update_closed_blockers(edit project: Project, edit api: Api) {
  home = project.repository
  if not project.other_blockers.any(
    (name, state) => name.repository == home and state is :closed(_, _)
  ) {
    return
  }

  since = project.items.map((_, item) => item.summary.version.updated_at).max() else {
    project.other_blockers.clear()
    return
  }

  for (name, state) in github.closed_items(edit api, home, since) {
    if project.other_blockers.has(name) { project.other_blockers[name] = state }
  }
}

fn perform(edit project: Project, edit api: Api, fetch: Fetch) {
  // **What it keeps is what the tracker has just said,** and the commits that it has lost.
  claim if succeeds and fetch == :list {
    last github.open_items returned summaries
      and (every summary in summaries { project.items.has(summary.number) })
      and every number, item in project.items {
        summaries.has(item.summary) and item.summary.number == number
      }
  }

  claim if succeeds and fetch is :timeline(number) {
    last github.timeline returned entries
      and project.items.get(number) is some(item)
      and item.current_timeline() is some(timeline)
      and adds_only_lost_commits(timeline.entries, entries)
  }

  claim if succeeds and fetch is :blocker(name) {
    last github.blocker_state returned state and project.other_blockers.get(name) == state
  }

  claim if succeeds and fetch is :checks(number, head) {
    last github.check_results returned results
      and project.items.get(number) is some(item)
      and item.checks is some(checks)
      and checks.head == head
      and checks.results == results
  }

  claim if fetch != :list { keeps_list(old project, project) }

  home = project.repository
  match fetch {
    :list => {
      summaries = github.open_items(edit api, home)
      update_closed_blockers(edit project, edit api)
      project.replace_list(summaries, Clock.now())
    }
    :timeline(number) => {
      edit item = listed_item(edit project, number)
      entries = github.timeline(edit api, home, item.summary)
      item.replace_timeline(entries, Clock.now())
    }
    :blocker(name) => project.other_blockers[name] = github.blocker_state(edit api, name, home)
    :checks(_, none) => fail Trouble.unreadable("it's missing from the list of pull requests")
    :checks(number, some(head)) => {
      results = github.check_results(edit api, home, head)
      listed_item(edit project, number).checks = Checks { head, read_at: Clock.now(), results }
    }
  }
}

// One item that can't be read mustn't keep the others from being read.
fn should_stop(setbacks: [Setback]) -> Bool {
  last = setbacks.last() else return false
  last.fetch == :list
    or last.trouble is :rate_limited(_) | :bad_token
    or setbacks.count(setback => setback.trouble is :unavailable(_)) >= max_outages
}

type Stage = list | timelines | blockers | checks

fn fetches_for(stage: Stage, project: Project, config: Config) -> List<Fetch> {
  claim result.has(:list) == (stage == :list)
  claim every number, item in project.items {
    if stage == :timelines and item.current_timeline() is none { result.has(:timeline(number)) }
  }

  claim every number, item in project.items {
    if stage == :checks and item.summary.is_pull_request {
      result.has(:checks(number, item.summary.version.head))
    }
  }

  match stage {
    :list => [:list]
    :timelines => changed_timelines(project) + legacy_timelines(project)
    :blockers => unsettled_blockers(project, config)
    :checks => all_checks(project)
  }
}

fn perform_all(
  edit project: Project,
  edit api: Api,
  fetches: [Fetch],
  edit setbacks: List<Setback>,
  on_progress: fn(Project),
) {
  claim if setbacks.is_empty() { (old setbacks).is_empty() and perform never failed }
  claim every wanted in fetches {
    if setbacks.is_empty() { perform(fetch: wanted) returned _ }
  }

  claim if not fetches.has(:list) { keeps_list(old project, project) }
  claim every wanted in fetches {
    if setbacks.is_empty() and not fetches.has(:list) { has_read(project, wanted) }
  }

  for fetch in fetches {
    perform(edit project, edit api, fetch) catch trouble {
      setbacks.push(Setback { fetch, trouble })
      if should_stop(setbacks) { return }
    }

    on_progress(project)
  }
}

// Returns what went wrong, which is nothing if the project is now up to date.
pub fn refresh(
  edit project: Project,
  edit api: Api,
  config: Config,
  on_progress: fn(Project),
) -> List<Setback> {
  // **Unless it reports a setback,** nothing failed, this call read the list and every pull
  // request's checks, and each timeline is the version that the list gave.
  claim if result.is_empty() { perform never failed and perform(fetch: :list) returned _ }
  claim if result.is_empty() { has_every_timeline(project) }
  claim every number, item in project.items {
    if result.is_empty() and item.summary.is_pull_request {
      perform(fetch: :checks(number, item.summary.version.head)) returned _
    }
  }

  // It also asked about each blocker that those timelines name, unless the list settles it.
  claim if result.is_empty() { has_asked_about_blockers() }

  var setbacks = List<Setback>()
  for done, stage in Stage.all {
    invariant if setbacks.is_empty() { perform never failed }
    invariant if setbacks.is_empty() and done > Int(Stage.list) { perform(fetch: :list) returned _ }
    invariant if setbacks.is_empty() and done > Int(Stage.timelines) { has_every_timeline(project) }
    invariant if setbacks.is_empty() and done > Int(Stage.blockers) { has_asked_about_blockers() }
    invariant every number, item in project.items {
      if setbacks.is_empty() and done > Int(Stage.checks) and item.summary.is_pull_request {
        perform(fetch: :checks(number, item.summary.version.head)) returned _
      }
    }

    fetches = fetches_for(stage, project, config)
    perform_all(edit project, edit api, fetches, edit setbacks, on_progress)
    if should_stop(setbacks) { break }
  }

  setbacks
}

spec fn has_every_timeline(project: Project) -> Bool {
  every _, item in project.items {
    item.timeline is some(timeline) and timeline.version == item.summary.version
  }
}

spec fn has_asked_about_blockers() -> Bool {
  any standings.named_blockers(project, _) returned names {
    has_every_timeline(project) and every name in names {
      is_settled(project, name) or perform(fetch: :blocker(name)) returned _
    }
  }
}

// Whether it's an item of this project that's in the list, or that was last seen closed.
spec fn is_settled(project: Project, name: ItemName) -> Bool {
  name.repository == project.repository
    and (project.items.has(name.number) or project.other_blockers.get(name) is some(:closed(_, _)))
}

spec fn has_read(project: Project, fetch: Fetch) -> Bool {
  :timeline(number) = fetch else return true
  project.items.get(number) is some(item) and item.current_timeline() is not none
}

// Whether the same items are listed, and no timeline has gone out of date.
spec fn keeps_list(was: Project, now: Project) -> Bool {
  every number: Int {
    match (was.items.get(number), now.items.get(number)) {
      (some(before), some(after)) => before.summary == after.summary
        and (before.current_timeline() is none or after.current_timeline() is not none)
      (none, none) => true
      else => false
    }
  }
}
