// What the tracker has said about a project. Nothing in it depends on the maintainer's config, so
// the config can change without anything being fetched again.
import bytes { Bytes }
import ./legacy
import ./lost_commits
import ./names { ItemName, Repository }

pub data Account { login: Text, is_bot: Bool = false, is_member: Bool = false }

pub type Verdict = approved | changes_requested

pub type Deed =
  | comment(body: Text)
  | review(Verdict, body: Text)
  | labeled(Text)
  | unlabeled(Text)
  | reopened
  | review_requested
  | converted_to_draft
  | ready_for_review
  | force_pushed
  | committed  // Its time and its account's name are whatever the committer's git said.
  | blocker_added(ItemName)
  | blocker_removed(ItemName)
  | dismissed_request(review_id: Int)  // The review's own entry stays a request for changes.

// One entry of an item's timeline. `url` is empty if it has no page of its own. legacy.stet says
// which fields the earlier versions lacked, and so left at their defaults.
pub data Entry {
  at: Moment,
  by: Account,
  deed: Deed,
  url: Text = "",
  // Whether it's known to have come after the entries above it. A comment on a line of the code
  // isn't if the timeline lacks its review.
  is_in_order: Bool = false,
  // Tells apart the comments and reviews that an account sent in one second. A review shares it
  // with its comments on lines.
  post: Int = 0,
  // Whether it's a review or a comment on a line, either of which may be read as a comment. Only an
  // earlier version left it as none, so ask `may_be_in_review`.
  is_in_review: Bool? = none,
  review_id: Int? = none,  // Only a review's own entry has one.
  is_dismissed: Bool = false,
  // For a commit that the tracker no longer lists, the `read_at` of the last timeline that had it.
  kept_from: Moment? = none,
}

pub fn Entry.may_be_in_review(self, summary: Summary) -> Bool {
  @is_in_review else legacy.may_be_in_review(self, summary)
}

// Tells an entry from the others, and from any that come later. It leaves out what was written,
// which can be edited. `repeat` counts the entries above it that are otherwise the same.
pub data Trace { at: Moment, by: Text, deed: Deed, commit_url: Text, repeat: Int }

fn Entry.trace(self) -> Trace {
  // A dismissed review is read as a comment if the tracker doesn't say what it was.
  deed: Deed = if @deed is :comment(_) | :review(_, _) { :comment("") } else { @deed }
  commit_url = if deed == :committed { @url } else { "" }
  Trace { at: @at, by: @by.login, deed, commit_url, repeat: 0 }
}

pub fn traces(entries: [Entry]) -> List<Trace> {
  claim result.size == entries.size
  claim every index, entry in entries {
    result[index].at == entry.at and result[index].by == entry.by.login
  }

  var found = List<Trace>(), counts = Map<Trace, Int>()
  for entry in entries {
    first = entry.trace()
    edit repeat = counts.get_or_insert(first, 0)
    found.push(Trace { ..first, repeat })
    repeat += 1
  }

  found
}

// If any of this is different in the tracker's list, the timeline has changed. The counts catch a
// change in the same second as the last one, or one that doesn't touch `updated_at`.
pub data Version { updated_at: Moment, comments: Int = 0, blockers: Int = 0, head: Text? = none }

// An open item, as the tracker lists it.
pub data Summary {
  number: Int,
  title: Text,
  body: Text = "",
  url: Text = "",
  author: Account,
  created_at: Moment,
  labels: List<Text> = [],
  is_pull_request: Bool = false,
  is_draft: Bool = false,
  version: Version,
}

// `read_at` is when it was first read with these commits, so none of them was pushed later.
pub data Timeline {
  version: Version,
  read_at: Moment,
  entries: List<Entry>,
  // Whether an earlier version read it, for which legacy.stet makes allowances.
  is_legacy: Bool = true,
}

pub Timeline is Bytes { is_legacy as "predates_dismissals" }

pub fn Timeline.has_commits(self) -> Bool { @entries.any(entry => entry.deed == :committed) }

pub data CheckResult { name: Text, at: Moment, has_failed: Bool, url: Text = "" }
pub data Checks { head: Text, read_at: Moment, results: List<CheckResult> }

pub data Item { summary: Summary, timeline: Timeline? = none, checks: Checks? = none }

// Returns none if the timeline has changed since it was read.
pub fn Item.current_timeline(self) -> read Timeline? {
  timeline = try @timeline
  if timeline.version == @summary.version { timeline } else { none }
}

fn commit_dates(entries: [Entry]) -> List<Moment> {
  entries.filter(entry => entry.deed == :committed).map(entry => entry.at)
}

pub fn Item.replace_timeline(edit self, take entries: List<Entry>, now: Moment) {
  claim @current_timeline() is some(timeline)
    and adds_only_lost_commits(timeline.entries, old entries)

  // **No commit that has been read is forgotten.**
  claim if old @timeline is some(known) and @timeline is some(timeline) {
    has_commits_of(timeline.entries, known.entries)
  }

  // **Only a change in the commits moves `read_at`.** Otherwise a robot's comment, which has the
  // timeline read again, could make a commit's date believable and so move a wait.
  claim if old @timeline is some(known)
      and @timeline is some(timeline)
      and commit_dates(known.entries) == commit_dates(timeline.entries) {
    timeline.read_at == known.read_at
  }

  var read_at = now
  if @timeline is some(known) {
    entries = lost_commits.restore(known, entries)
    if commit_dates(known.entries) == commit_dates(entries) { read_at = known.read_at }
  }

  @timeline = Timeline { version: @summary.version, read_at, entries, is_legacy: false }
}

// Returns none if there has been a push since they were read.
pub fn Item.current_checks(self) -> read Checks? {
  checks = try @checks
  if @summary.version.head == checks.head { checks } else { none }
}

pub fn Item.check_results(self) -> [CheckResult] {
  checks = @current_checks() else return []
  checks.results
}

pub type BlockerState = open | closed(at: Moment, url: Text) | missing

pub data Project {
  repository: Repository,
  listed_at: Moment? = none,
  items: Map<Int, Item> = Map(),
  // Blockers that aren't among `items`, because they're closed or in another project.
  other_blockers: Map<ItemName, BlockerState> = Map(),
  // The timelines with commits of items that have closed, since one may be reopened and rebased.
  closed_timelines: Map<Int, Timeline> = Map(),
}

pub fn Project.has_open(self, name: ItemName) -> Bool {
  name.repository == @repository and @items.has(name.number)
}

// Returns none if the tracker hasn't been asked yet.
pub fn Project.state_of(self, blocker: ItemName) -> BlockerState? {
  if @has_open(blocker) { :open } else { @other_blockers.get(blocker) }
}

// The items whose timelines are missing or out of date, oldest first.
pub fn Project.unread(self) -> List<Int> {
  @items
    .filter_map((number, item) => if item.current_timeline() is none { some(number) } else { none })
    .sorted()
}

// Keeps what was read of the items that are still open. The timeline of one that has closed is kept
// too, if it has commits, and is given back if the item is reopened.
pub fn Project.replace_list(edit self, summaries: [Summary], now: Moment) {
  @listed_at = now
  open = Set.of(summaries.map(summary => summary.number))
  for number, item in @items {
    if not open.has(number) and item.timeline is some(timeline) and timeline.has_commits() {
      @closed_timelines[number] = timeline
    }
  }

  @items = Map.of(summaries, summary => {
    known: read Item? = @items.get(summary.number)
    timeline = known?.timeline else @closed_timelines.get(summary.number)
    (summary.number, Item { summary, timeline, checks: known?.checks })
  })

  @closed_timelines.retain((number, _) => not open.has(number))

  // A blocker that has been reopened will have a new time when it closes again.
  home = @repository
  @other_blockers.retain((name, _) => not (name.repository == home and open.has(name.number)))
}

pub spec fn has_commits_of(entries: [Entry], others: [Entry]) -> Bool {
  every other in others {
    other.deed != :committed or any entry in entries {
      (entry.deed, entry.at, entry.by.login, entry.url)
        == (other.deed, other.at, other.by.login, other.url)
    }
  }
}

pub spec fn is_listed(entry: Entry) -> Bool { entry.deed != :committed or entry.kept_from is none }

pub spec fn adds_only_lost_commits(entries: [Entry], fetched: [Entry]) -> Bool {
  entries.filter(is_listed) == fetched.filter(is_listed)
}
