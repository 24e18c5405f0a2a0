// Brings the cached copy of a project up to date, and carries any pause from one run to the next.
import ./api { Api }
import ./cache { Cache }
import ./config { Config }
import ./names { Repository }
import ./output { warn }
import ./project { Project }
import ./sync { Setback }

// A run that's interrupted loses no more than this much fetching.
const save_interval: Duration = 10s

// The list is still right if this fails, so the run goes on.
fn save(saved: Cache, project: Project) {
  saved.save_project(project) catch e { warn("the next run will have to fetch again: {e}") }
}

pub fn fetch(
  home: Repository,
  take tracker: Api,
  config: Config,
  root: Path,
) -> (Project, List<Setback>) {
  // **A run keeps the pause that the last one left,** and leaves its own for the next.
  claim never uses network except [sync.refresh]
  claim before sync.refresh(_, caller, _, _) {
    Cache.pause called
      and every Cache.pause(_, _) returned left { api.lasts_as_long(caller.paused_until, left) }
  }

  claim if succeeds {
    last sync.refresh(_, caller, _, _) returned _ and match caller.paused_until {
      some(until) => Cache.save_pause(until: until) called
        or any Cache.pause(_, _) returned left { left == until }
      none => true
    }
  }

  // No setback is dropped.
  claim if succeeds {
    last sync.refresh(refreshed, _, _, _) returned met
      and identical(result.0, refreshed)
      and result.1 == met
  }

  saved = cache.open(root, tracker.address())
  var project = saved.project(home) catch cache.Damaged(_) {
    warn("the saved copy of {home} is damaged, so it's being fetched again")
    Project { repository: home }
  }

  earlier_pause = saved.pause(api.has_token()) catch cache.Damaged(_) { none }
  if earlier_pause is some(until) { tracker.pause(until) }

  var saved_at = Clock.monotonic()
  setbacks = sync.refresh(edit project, edit tracker, config, so_far => {
    if Clock.monotonic() - saved_at >= save_interval {
      save(saved, so_far)
      saved_at = Clock.monotonic()
    }
  })

  if tracker.paused_until is some(until) and until != earlier_pause {
    saved.save_pause(api.has_token(), until) catch e { warn("can't save the pause: {e}") }
  }

  if project.listed_at is not none { save(saved, project) }
  (project, setbacks)
}
