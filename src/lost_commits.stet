// A rebase takes commits out of a timeline, but they were still pushed. This puts back those that
// had been read.
import ./project {
  Entry, Timeline, Trace, adds_only_lost_commits, has_commits_of, is_listed, traces,
}

// `not_before` has, for each of `commits`, the latest time in the timeline as far as that commit.
// `counts_above` says how many of them were above each other entry.
type Lost {
  commits: List<Entry> = [],
  not_before: List<Moment> = [],
  counts_above: Map<Trace, Int> = Map(),
  updated_at: Moment,
}

fn identity(commit: Entry) -> (Moment, Text, Text) { (commit.at, commit.by.login, commit.url) }

fn Lost.new(known: Timeline, fetched: [Entry]) -> Lost {
  claim every commit in result.commits { not is_listed(commit) }
  claim has_commits_of(fetched + result.commits, known.entries)

  listed = Set.of(fetched.filter(entry => entry.deed == :committed).map(identity))
  var lost = Lost { updated_at: known.version.updated_at }, latest = Moment.epoch()
  for index, trace in traces(known.entries) {
    entry = known.entries[index]
    if entry.at <= known.read_at or entry.deed != :committed { latest = max(latest, entry.at) }

    // One that a later push brings back is listed anew, and doesn't replace this.
    if entry.deed == :committed
        and (entry.kept_from is not none or not listed.has(identity(entry))) {
      lost.commits.push(Entry { ..entry, kept_from: entry.kept_from else known.read_at })
      lost.not_before.push(latest)
    } else if entry.is_in_order or entry.deed == :committed {
      lost.counts_above[trace] = lost.commits.size
    }
  }

  lost
}

// How many of the commits go above a fetched entry. Returns none for a new commit, whose date says
// nothing of its place.
fn Lost.count_above(self, entry: Entry, trace: Trace) -> Int? {
  if @counts_above.get(trace) is some(count) { return count }
  if entry.deed == :committed { return none }
  if entry.at >= @updated_at or not entry.is_in_order { return @commits.size }

  // It's old, but looks different now, as when its writer has been renamed.
  @not_before.partition_point(at => at < entry.at)
}

pub fn restore(known: Timeline, take fetched: List<Entry>) -> List<Entry> {
  claim has_commits_of(result, known.entries) and adds_only_lost_commits(result, old fetched)

  if not known.has_commits() { return fetched }

  (lost, found) = (Lost(known, fetched), traces(fetched))
  var entries = List<Entry>(), restored = 0, copied = 0
  for index, entry in fetched {
    invariant copied <= index and entries.filter(is_listed) == fetched[..copied].filter(is_listed)
    invariant every done in fetched[..copied] { entries.has(done) }
    invariant every done in lost.commits[..restored] { entries.has(done) }

    above = max(restored, lost.count_above(entry, found[index]) else continue)
    entries += lost.commits[restored..above] + fetched[copied..index + 1]
    restored = above
    copied = index + 1
  }

  entries + lost.commits[restored..] + fetched[copied..]
}
