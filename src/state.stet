// Keeps each project's marks. Unlike the cache, they can't be fetched again, so a file that can't
// be read is never replaced.
import bytes { Bytes }
import io
import settings
import ./marks { Marks }
import ./names { Repository }

data SavedMarks { marks: Marks }
SavedMarks is Bytes { is_saved = true }

// The only way in which this module fails.
pub data Unusable { reason: LogLine }

pub Unusable is Shown {
  fn text(self) -> LogLine { "can't use the marks: {@reason}" }
}

// Other runs wait while this is open, so that none saves over another's change.
pub type MarkFile { file: Path, lock: io.Lock }

fn root() -> Path? {
  settings.path("XDG_STATE_HOME/whose-turn") else settings.path("HOME/.local/state/whose-turn")
}

fn folder_in(root: Path, tracker_address: Str) -> Path {
  "{root}/{tracker_address.percent_encode()}"
}

fn open_in(folder: Path, repository: Repository) -> MarkFile {
  MarkFile {
    file: "{folder}/marks+{repository.owner}+{repository.name}",
    lock: io.lock("{folder}/"),
  }
}

pub fn open(tracker_address: Str, repository: Repository) -> MarkFile {
  {
    top = root() else fail settings.invalid("HOME", "it isn't set")
    folder = folder_in(top, tracker_address)

    // Each call syncs just its own folder's name, if a run that was stopped has already made it.
    io.make_private_folders(top)
    io.make_private_folders(folder)
    open_in(folder, repository)
  } catch e {
    fail Unusable { reason: "{e}" }
  }
}

// Returns none if nothing has ever been marked on this tracker.
pub fn open_if_any(tracker_address: Str, repository: Repository) -> MarkFile? {
  some(open_in(folder_in(try root(), tracker_address), repository)) catch e {
    if e is io.Error { reason: :missing, .. } { return none }
    fail Unusable { reason: "{e}" }
  }
}

pub fn MarkFile.read(self) -> Marks {
  saved = io.read(@file) catch e {
    if e.reason is :missing { return Marks {} }
    fail Unusable { reason: "{e}" }
  }

  bytes.try_decode<SavedMarks>(saved)?.marks
    else fail Unusable { reason: "{@file} is damaged, or is from a later version" }
}

pub fn MarkFile.save(self, marks: Marks) {
  io.save_private(@file, bytes.encode(SavedMarks { marks })) catch e {
    fail Unusable { reason: "{e}" }
  }
}
