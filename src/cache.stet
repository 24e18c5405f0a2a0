// What one run leaves for the next: each project's timelines, and any pause in the calls. It can
// hold a private project's comments, so only the user may read it.
import bytes { Bytes }
import io
import settings
import ./names { Repository }
import ./project { Project }

data SavedProject { project: Project }
SavedProject is Bytes { is_saved = true }

data SavedPause { until: Moment }
SavedPause is Bytes { is_saved = true }

// A damaged file can be fetched again, but a run can't go on if it can't read the cache at all.
pub data Damaged {}
pub data Unusable { reason: io.Error }

pub Unusable is Shown {
  fn text(self) -> LogLine { "can't use the cache: {@reason}" }
}

// Runs take turns, since they share a rate limit as well as these files.
pub type Cache { folder: Path, lock: io.Lock }

pub fn root() -> Path {
  settings.path("XDG_CACHE_HOME/whose-turn")
    else settings.path("LOCALAPPDATA/whose-turn")
    else settings.path("HOME/.cache/whose-turn")
    else fail settings.invalid("HOME", "it isn't set")
}

fn folder_in(root: Path, tracker_address: Str) -> Path {
  "{root}/{tracker_address.percent_encode()}"
}

pub fn open(root: Path, tracker_address: Str) -> Cache {
  folder = folder_in(root, tracker_address)
  io.make_private_folders(folder) catch reason { fail Unusable { reason } }
  lock = io.lock("{folder}/") catch reason { fail Unusable { reason } }
  Cache { folder, lock }
}

fn load<T: Bytes<bytes.Anywhere> + Owned>(file: Path) -> T? {
  saved = io.read(file) catch e {
    if e.reason is :missing { return none }
    fail Unusable { reason: e }
  }

  some(bytes.try_decode<T>(saved) else fail Damaged {})
}

fn project_file(folder: Path, repository: Repository) -> Path {
  "{folder}/{repository.owner}+{repository.name}"
}

fn project_in(folder: Path, repository: Repository) -> Project {
  load<SavedProject>(project_file(folder, repository))?.project else Project { repository }
}

pub fn Cache.project(self, repository: Repository) -> Project { project_in(@folder, repository) }

// This doesn't wait for a run that's fetching, which may bring news that the user hasn't had.
pub fn last_read(root: Path, tracker_address: Str, repository: Repository) -> Project {
  project_in(folder_in(root, tracker_address), repository)
}

pub fn Cache.save_project(self, project: Project) {
  io.save_private(project_file(@folder, project.repository), bytes.encode(SavedProject { project }))
}

// Calls with a token and calls without one have separate limits, which cover all projects.
fn Cache.pause_file(self, has_token: Bool) -> Path {
  if has_token { "{@folder}/pause-with-token" } else { "{@folder}/pause" }
}

pub fn Cache.pause(self, has_token: Bool) -> Moment? {
  // **A pause reads back as it was saved.**
  claim if succeeds { io.read called }
  claim every io.read(file, _) returned saved {
    file.display() == @pause_file(has_token).display() and every until: Moment {
      if saved == bytes.encode(SavedPause { until }) { succeeds and result == until }
    }
  }

  load<SavedPause>(@pause_file(has_token))?.until
}

pub fn Cache.save_pause(self, has_token: Bool, until: Moment) {
  claim if succeeds {
    any io.save_private(file, saved) returned _ {
      file.display() == @pause_file(has_token).display()
        and saved == bytes.encode(SavedPause { until })
    }
  }

  io.save_private(@pause_file(has_token), bytes.encode(SavedPause { until }))
}
