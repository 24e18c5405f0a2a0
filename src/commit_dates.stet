// Dates commits. The tracker doesn't say who pushed one or when, only where it comes in the
// timeline. So each is kept between the entries by people around it.
import ./project { Entry, Summary }
import ./roles { Roles }

// Moves each commit back, if it's dated after a person's entry that the timeline has below it.
fn with_late_commits_moved(roles: Roles, entries: [Entry], read_at: Moment) -> List<Entry> {
  claim result.size == entries.size
  claim every index in 0..entries.size {
    may_be_moved_to(roles, entries, index, result[index], read_at)
  }

  var moved = copy entries, next = read_at
  for index, entry in reverse entries {
    invariant every below in index..entries.size {
      if bounds_commits(roles, entries[below]) { next <= entries[below].at }
    }

    if bounds_commits(roles, entry) {
      next = min(next, entry.at)
    } else if entry.deed == :committed and next < entry.at <= read_at {
      // The second leaves room for its checks, which would otherwise come after that entry.
      moved[index].at = next - 1s
    }
  }

  moved
}

fn bounds_commits(roles: Roles, entry: Entry) -> Bool {
  entry.is_in_order and entry.deed != :committed and may_date_commits(roles, entry)
}

// A robot's entry, or a dismissal that withdraws nothing, mustn't move a wait.
fn may_date_commits(roles: Roles, entry: Entry) -> Bool {
  role = roles.role_of(entry.by)
  role == :maintainer or (role == :contributor and entry.deed is not :dismissed_request(_))
}

// Also makes the item's author the doer of each commit that no robot wrote.
pub fn with_commits_dated(
  roles: Roles,
  entries: [Entry],
  summary: Summary,
  read_at: Moment,
) -> List<Entry> {
  claim is_dating_of(roles, result, entries, summary)

  var dated = with_late_commits_moved(roles, entries, read_at), latest = summary.created_at
  spec moved = dated
  for index in 0..entries.size {
    invariant every below in index..entries.size { dated[below] == moved[below] }
    invariant every above in 0..index {
      may_be_dated_as(roles, entries[above], dated[above], summary)
    }

    invariant every last in index..entries.size {
      if is_last_act(roles, summary, entries, last) { latest <= entries[last].at }
    }

    invariant every last in 0..entries.size {
      if is_last_act(roles, summary, entries, last) {
        every above in 0..index {
          dated[above].deed != :committed or dated[above].at <= entries[last].at
        }
      }
    }

    edit entry = dated[index]
    if entry.deed == :committed {
      if not (latest <= entry.at <= min(read_at, entry.kept_from else read_at)) {
        entry.at = latest
      }

      if roles.role_of(entry.by) != :robot { entry.by = summary.author }
    }

    if may_date_commits(roles, entry) { latest = max(latest, entry.at) }
  }

  dated
}

// Whether no person did anything later than the entry at `last`, and every commit is above it.
pub spec fn is_last_act(roles: Roles, summary: Summary, entries: [Entry], last: Int) -> Bool {
  0 <= last < entries.size
    and entries[last].is_in_order
    and entries[last].deed is not :committed | :dismissed_request(_)
    and roles.role_of(entries[last].by) != :robot
    and summary.created_at < entries[last].at
    and every index, other in entries {
      if other.deed == :committed {
        index < last
      } else {
        other.at <= entries[last].at or roles.role_of(other.by) == :robot
      }
    }
}

// Whether `dated` differs only in its commits, none of which has passed the last act.
pub spec fn is_dating_of(roles: Roles, dated: [Entry], entries: [Entry], summary: Summary) -> Bool {
  opaque
  dated.size == entries.size
    and (every index in 0..entries.size {
      may_be_dated_as(roles, entries[index], dated[index], summary)
    })
    and every last in 0..entries.size {
      if is_last_act(roles, summary, entries, last) {
        every entry in dated { entry.deed != :committed or entry.at <= entries[last].at }
      }
    }
}

spec fn may_be_moved_to(
  roles: Roles,
  entries: [Entry],
  index: Int,
  moved: Entry,
  read_at: Moment,
) -> Bool {
  entry = entries.get(index) else return false
  if entry.deed != :committed { return moved == entry }
  moved.deed == :committed and every below in index + 1..entries.size {
    next = entries[below].at
    not bounds_commits(roles, entries[below]) or moved.at > read_at or moved.at <= next
  }
}

spec fn may_be_dated_as(roles: Roles, entry: Entry, dated: Entry, summary: Summary) -> Bool {
  if entry.deed != :committed { return dated == entry }
  dated.deed == :committed and (dated.by == summary.author or roles.role_of(dated.by) == :robot)
}
