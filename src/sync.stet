// Brings a project up to date, with the calls that matter most first, in case the rate limit ends
// the run.
import ./api { Api, Trouble }
import ./config { Config }
import ./github
import ./names { ItemName }
import ./project { Checks, Item, Project, Timeline }
import ./standings

// After this many outages, the tracker is taken to be down, and not just slow on one item.
const max_outages = 3

pub type Fetch = list | timeline(number: Int) | blocker(ItemName) | checks(number: Int, head: Text?)

pub data Setback { fetch: Fetch, trouble: Trouble }

fn changed_timelines(project: Project) -> List<Fetch> {
  project.unread().map(number => Fetch.timeline(number))
}

// A closed item of this project would be in the list if it were reopened, so once is enough.
fn unsettled_blockers(project: Project, config: Config) -> List<Fetch> {
  standings.named_blockers(project, config)
    .filter(name => {
      is_closed = project.state_of(name) is some(:closed(_, _))
      not project.has_open(name) and not (is_closed and name.repository == project.repository)
    })
    .sorted_by(name => project.other_blockers.has(name))
    .map(name => Fetch.blocker(name))
}

// A check's result doesn't mark its pull request as changed, so all are read, the stalest first.
fn all_checks(project: Project) -> List<Fetch> {
  project.items.values()
    .filter(item => item.summary.is_pull_request)
    .sorted_by(item => item.current_checks()?.read_at else Moment.epoch())
    .map(item => Fetch.checks(item.summary.number, item.summary.version.head))
}

fn listed_item(edit project: Project, number: Int) -> edit Item {
  project.items.get(number) else panic("fetches are only planned for listed items")
}

fn perform(edit project: Project, edit api: Api, fetch: Fetch) {
  home = project.repository
  match fetch {
    :list => project.replace_list(github.open_items(edit api, home), Clock.now())
    :timeline(number) => {
      edit item = listed_item(edit project, number)
      entries = github.timeline(edit api, home, item.summary)
      item.replace_timeline(entries, Clock.now())
    }
    :blocker(name) => project.other_blockers[name] = github.blocker_state(edit api, name)
    :checks(_, none) => fail Trouble.unreadable("it's missing from the list of pull requests")
    :checks(number, some(head)) => {
      results = github.check_results(edit api, home, head)
      listed_item(edit project, number).checks = Checks { head, read_at: Clock.now(), results }
    }
  }
}

// One item that can't be read mustn't keep the others from being read.
fn should_stop(setbacks: [Setback]) -> Bool {
  last = setbacks.last() else return false
  last.fetch == :list
    or last.trouble is :rate_limited(_) | :bad_token
    or setbacks.count(setback => setback.trouble is :unavailable(_)) >= max_outages
}

type Stage = list | timelines | blockers | checks

// Returns what went wrong, which is nothing if the project is now up to date.
pub fn refresh(
  edit project: Project,
  edit api: Api,
  config: Config,
  on_progress: fn(Project),
) -> List<Setback> {
  var setbacks = List<Setback>()
  for stage in Stage.all {
    fetches: List<Fetch> = match stage {
      :list => [:list]
      :timelines => changed_timelines(project)
      :blockers => unsettled_blockers(project, config)
      :checks => all_checks(project)
    }

    for fetch in fetches {
      perform(edit project, edit api, fetch) catch trouble {
        setbacks.push(Setback { fetch, trouble })
        if should_stop(setbacks) { return setbacks }
      }

      on_progress(project)
    }
  }

  setbacks
}
