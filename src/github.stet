// What is asked of GitHub's REST API, and how its JSON maps to this program's own types.
import json { Json, RawJson }
import time
import ./api { Api, Trouble }
import ./names { ItemName, Repository }
import ./project { Account, BlockerState, CheckResult, Deed, Entry, Summary, Version }

data User { login: Text = "ghost", kind: Text = "User" }
User is Json { kind as "type" }

data Label is Json { name: Text }

// A deleted account is null, and GitHub's own pages call it "ghost".
fn account_of(user: User?, association: Str) -> Account {
  known = user else User {}
  Account {
    login: known.login,
    is_bot: known.kind == "Bot",
    is_member: association is "OWNER" | "MEMBER" | "COLLABORATOR",
  }
}

fn path_of(repository: Repository) -> Url { "/repos/{repository.owner}/{repository.name}" }

// ## The list of open items

data Issue is Json {
  number: Int,
  title: Text,
  body: Text? = none,
  html_url: Text,
  user: User? = none,
  author_association: Text = "",
  created_at: Moment,
  updated_at: Moment,
  comments: Int = 0,
  labels: List<Label> = [],
  pull_request: PullRequestMark? = none,
  draft: Bool? = none,
  issue_dependencies_summary: Dependencies? = none,
}

data PullRequestMark {}
data Dependencies { total_blocked_by: Int = 0 }
data PullRequest is Json { number: Int, head: Head }
data Head { sha: Text }

fn Issue.summary(self, head: Text?) -> Summary {
  blockers = @issue_dependencies_summary?.total_blocked_by else 0
  Summary {
    number: @number,
    title: @title,
    body: @body else "",
    url: @html_url,
    author: account_of(@user, @author_association),
    created_at: @created_at,
    labels: @labels.map(label => label.name),
    is_pull_request: @pull_request is not none,
    is_draft: @draft == true,
    version: Version { updated_at: @updated_at, comments: @comments, blockers, head },
  }
}

// The oldest come first, so that an item opened meanwhile doesn't shift the pages.
pub fn open_items(edit api: Api, repository: Repository) -> List<Summary> {
  base = path_of(repository)
  issues = api.get_rows<Issue, Int>(
    "{base}/issues?state=open&direction=asc&per_page=100",
    issue => issue.number,
  )

  var heads = Map<Int, Text>()
  if issues.any(issue => issue.pull_request is not none) {
    pulls = api.get_rows<PullRequest, Int>(
      "{base}/pulls?state=open&direction=asc&per_page=100",
      pull => pull.number,
    )
    for pull in pulls { heads[pull.number] = pull.head.sha }
  }

  issues.map(issue => issue.summary(heads.get(issue.number)))
}

// ## Timelines

data Kind is Json { event: Text = "" }

// The fields of all the kinds of entry that are read.
data Record is Json {
  id: Int? = none,
  pull_request_review_id: Int? = none,
  user: User? = none,
  actor: User? = none,
  author_association: Text = "",
  created_at: Moment? = none,
  submitted_at: Moment? = none,
  html_url: Text = "",
  body: Text? = none,
  state: Text = "",
  label: Label? = none,
  author: Signature? = none,
  committer: Signature? = none,
  blocked_by: Reference? = none,
  dismissed_review: Dismissal? = none,
}

data Dismissal { review_id: Int, state: Text }
data Signature { name: Text, date: Moment }
data Reference { number: Int, repository: RepositoryName? = none }
data RepositoryName { full_name: Text }

// GitHub has dozens of other kinds, in other shapes, and adds more.
type KnownKind =
  | commented
  | reviewed
  | review_dismissed
  | labeled
  | unlabeled
  | reopened
  | review_requested
  | convert_to_draft
  | ready_for_review
  | head_ref_force_pushed
  | committed
  | blocked_by_added
  | blocked_by_removed

// Returns none for a blocker that the user isn't allowed to see.
fn Record.blocker(self, home: Repository) -> ItemName? {
  reference = try @blocked_by
  ItemName.parse("{reference.repository?.full_name else ""}#{reference.number}", home)
}

fn Record.deed(self, kind: KnownKind, state: Str, home: Repository) -> Deed? {
  body = @body else ""
  match kind {
    :commented => :comment(body)
    :reviewed => match state.lower_ascii() {
      "approved" => :review(:approved, body)
      "changes_requested" => :review(:changes_requested, body)
      // A pending review hasn't been sent, and a blank one only holds comments on lines.
      else => if @submitted_at is none or body.is_blank() { none } else { :comment(body) }
    }
    :review_dismissed => {
      review = try @dismissed_review
      if review.state.lower_ascii() != "changes_requested" { return none }
      :dismissed_request(review.review_id)
    }
    :labeled => :labeled((try @label).name)
    :unlabeled => :unlabeled((try @label).name)
    :reopened => :reopened
    :review_requested => :review_requested
    :convert_to_draft => :converted_to_draft
    :ready_for_review => :ready_for_review
    :head_ref_force_pushed => :force_pushed
    :committed => :committed
    :blocked_by_added => :blocker_added(try @blocker(home))
    :blocked_by_removed => :blocker_removed(try @blocker(home))
  }
}

fn Record.entry(self, deed: Deed, is_in_review: Bool) -> Entry {
  at = @submitted_at
    else @created_at
    else @committer?.date
    else fail Trouble.unreadable("an entry has no time")
  by = if @author is some(signature) {
    Account { login: signature.name }
  } else {
    account_of(@user else @actor, @author_association)
  }

  Entry { at, by, deed, url: @html_url, is_in_review }
}

fn decode<T: Json + Owned>(raw: RawJson) -> T {
  raw.decode<T>() catch e { fail Trouble.unreadable("{e}") }
}

// Not every kind of entry has an id, so they're told apart by all their text.
fn get_entries(edit api: Api, path: Url) -> List<RawJson> {
  api.get_rows<RawJson, Text>(path, raw => raw.json())
}

// The timeline doesn't have what was said on a line of the code. This gives it by its review's id.
fn line_comments(
  edit api: Api,
  repository: Repository,
  summary: Summary,
) -> Map<Int?, List<Entry>> {
  var by_review = Map<Int?, List<Entry>>()
  if not summary.is_pull_request { return by_review }

  base = path_of(repository)
  for raw in get_entries(edit api, "{base}/pulls/{summary.number}/comments?per_page=100") {
    record = decode<Record>(raw)
    comment = record.entry(:comment(record.body else ""), is_in_review: true)
    by_review.get_or_insert(record.pull_request_review_id, []).push(comment)
  }

  by_review
}

// Each account's are counted apart, so that a robot's comment changes nobody else's entries.
fn numbered(posts: [List<Entry>]) -> List<Entry> {
  var entries = List<Entry>(), counts = Map<Text, Int>()
  for parts in posts {
    first = parts.first() else continue
    edit post = counts.get_or_insert(first.by.login, 0)
    entries += parts.map(entry => Entry { ..entry, post })
    post += 1
  }

  entries
}

fn known_records(rows: [RawJson]) -> List<(KnownKind, Record)> {
  rows.filter_map(
    raw => some((try KnownKind.from_name(decode<Kind>(raw).event), decode<Record>(raw)))
  )
}

// GitHub overwrites the state of a review that's dismissed. This gives what it was, by its id.
fn old_states(records: [(KnownKind, Record)]) -> Map<Int?, Text> {
  var states = Map<Int?, Text>()
  for (_, record) in records {
    review = record.dismissed_review else continue
    if not states.has(review.review_id) { states[review.review_id] = review.state }
  }

  states
}

pub fn timeline(edit api: Api, repository: Repository, summary: Summary) -> List<Entry> {
  base = path_of(repository)
  rows = get_entries(edit api, "{base}/issues/{summary.number}/timeline?per_page=100")
  var posts = List<List<Entry>>(), unplaced = line_comments(edit api, repository, summary)
  records = known_records(rows)
  dismissed = old_states(records)
  for (kind, record) in records {
    review_id = if kind == :reviewed { record.id } else { none }
    var entries = List<Entry>()

    // A review's comments are dated from their drafting, but nobody saw them until it was sent.
    if review_id is not none {
      comments = unplaced.swap_remove(review_id) else []
      if record.submitted_at is some(at) {
        entries += comments.map(comment => Entry { ..comment, at, is_in_order: true })
      }
    }

    if record.deed(kind, dismissed.get(review_id) else record.state, repository) is some(deed) {
      entries.push(Entry {
        ..record.entry(deed, is_in_review: kind == :reviewed),
        is_in_order: true,
        review_id,
        is_dismissed: dismissed.has(review_id),
      })
    }

    posts.push(entries)
  }

  numbered(posts + unplaced.values())
}

// ## Checks and blockers

data CheckRuns is Json { check_runs: List<CheckRun> }
data CheckRun { name: Text, conclusion: Text?, completed_at: Moment?, html_url: Text? }
data Status is Json { context: Text, state: Text, created_at: Moment, target_url: Text? }

// Returns every finished run, so that a failure and its passing rerun are both replayed. A run that
// was canceled, or that needs approval, isn't the contributor's to mend.
pub fn check_results(edit api: Api, repository: Repository, head: Str) -> List<CheckResult> {
  commit: Url = "{path_of(repository)}/commits/{head}"
  var results = List<CheckResult>()
  for page in api.get_pages<CheckRuns>("{commit}/check-runs?filter=all&per_page=100") {
    for run in page.check_runs {
      at = run.completed_at else continue
      has_failed = run.conclusion is some("failure" | "timed_out")
      results.push(CheckResult { name: run.name, at, has_failed, url: run.html_url else "" })
    }
  }

  status_pages = api.get_pages<List<Status>>("{commit}/statuses?per_page=100")
  for status in status_pages.flat_map(page => page) {
    if status.state == "pending" { continue }
    results.push(CheckResult {
      name: status.context,
      at: status.created_at,
      has_failed: status.state is "failure" | "error",
      url: status.target_url else "",
    })
  }

  // GitHub lists the newest first.
  results.reversed()
}

data IssueState is Json { state: Text, closed_at: Moment?, html_url: Text }

// Another project may be closed to the user for good, so its refusal is as good as a 404.
pub fn blocker_state(edit api: Api, name: ItemName, home: Repository) -> BlockerState {
  issue = api.get<IssueState>("{path_of(name.repository)}/issues/{name.number}") catch trouble {
    is_hidden = name.repository != home and trouble is :refused(403 | 451)
    if trouble == :missing or is_hidden { return :missing }
    fail trouble
  }

  if issue.state == "open" { return :open }

  at = issue.closed_at else fail Trouble.unreadable("a closed item has no time")
  :closed(at, issue.html_url)
}

data ClosedIssue is Json { number: Int, closed_at: Moment, html_url: Text }

// The closed items that have changed at `since` or later.
pub fn closed_items(
  edit api: Api,
  repository: Repository,
  since: Moment,
) -> List<(ItemName, BlockerState)> {
  after = time.format(since - 1s).replace(".000", "")  // GitHub asks for whole seconds.
  path: Url = "{path_of(repository)}/issues?state=closed&since={after}&direction=asc&per_page=100"
  api.get_rows<ClosedIssue, Int>(path, issue => issue.number).map(issue => {
    (
      ItemName { repository, number: issue.number },
      BlockerState.closed(issue.closed_at, issue.html_url),
    )
  })
}
