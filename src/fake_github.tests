// GitHub as it behaves on a good day, with one project, ann/kite. It fails any test in which it's
// called after it has said that the rate limit is used up.
import json
import time
import server/scenarios { FakeResponse, PeerRequest, Peers }

const page_size = 2

pub type Kind = issue | pull_request | draft

data Thread {
  created_at: Moment,
  updated_at: Moment,
  kind: Kind,
  description: Text = "",
  is_missed_among_pulls: Bool = false,
  labels: List<Text> = [],
  entries: List<Text> = [],
  review_states: List<Text> = [],  // A review's id is its position here.
  line_comments: List<Text> = [],
  commit_count: Int = 0,
  check_runs: List<Text> = [],
  closed_at: Moment? = none,
}

// Something that happens while a run is fetching.
pub type Surprise = closes(number: Int) | reopens(number: Int) | deletes(number: Int, entry: Int)

pub shared type Github {
  threads: Map<Int, Thread> = Map(),
  address: Text = "",
  calls_per_hour: Int = 5000,
  calls_made: Int = 0,
  reset_at: Moment = Moment.epoch(),
  surprises: Map<Int, Surprise> = Map(),
}

pub fn new() -> Github { Github {} }

// Scenes begin at 09:00 on day 29, so a small jump of the clock changes no count of days.
fn february(day: Int) -> Moment {
  (time.parse("2027-02-01T00:00:00Z") else panic("it's a time")) + 24h * (day - 1)
}

pub fn Github.serve_at(edit self, address: Str) { @address = address }
pub fn Github.limit_to(edit self, calls_per_hour: Int) { @calls_per_hour = calls_per_hour }

pub fn Github.open(edit self, number: Int, day: Int, kind: Kind = :issue) {
  @threads[number] = Thread { created_at: february(day), updated_at: february(day), kind }
}

fn opened(edit threads: Map<Int, Thread>, number: Int) -> edit Thread {
  threads.get(number) else panic("it was opened")
}

pub fn Github.describe(edit self, number: Int, description: Str) {
  opened(edit @threads, number).description = description
}

pub fn Github.close(edit self, number: Int, day: Int) {
  edit thread = opened(edit @threads, number)
  if thread.closed_at is not none { return }
  thread.closed_at = february(day)
  thread.updated_at = february(day)
}

pub fn Github.reopen(edit self, number: Int, day: Int, login: Str) {
  @add_entry(number, day, login, json.object().put("event", "reopened"))
  opened(edit @threads, number).closed_at = none
}

// This happens when another is merged between the calls for two pages.
pub fn Github.miss_among_pulls(edit self, number: Int) {
  opened(edit @threads, number).is_missed_among_pulls = true
}

fn Github.add_entry(edit self, number: Int, day: Int, login: Str, take details: json.Writer) {
  edit thread = opened(edit @threads, number)
  thread.updated_at = february(day)
  thread.entries.push(
    details.raw("user", json.object().put("login", login).finish())
      .put("created_at", february(day))
      .put("html_url", "https://tracker.example/{number}#day-{day}")
      .finish()
  )
}

pub fn Github.comment(edit self, number: Int, day: Int, login: Str, body: Str) {
  @add_entry(number, day, login, json.object().put("event", "commented").put("body", body))
}

// Nobody else sees `lines` until the review is sent, but GitHub dates them from their writing.
pub fn Github.review(
  edit self,
  number: Int,
  day: Int,
  login: Str,
  state: Str,
  body: Str = "",
  lines: [Str] = [],
  written: Int? = none,
) {
  edit thread = opened(edit @threads, number)
  id = thread.review_states.size
  thread.review_states.push(state)
  for line in lines {
    comment = json.object()
      .put("pull_request_review_id", id)
      .put("body", line)
      .raw("user", json.object().put("login", login).finish())
    thread.line_comments.push(comment.put("created_at", february(written else day)).finish())
  }

  details = json.object().put("event", "reviewed").put("state", state).put("body", body)
  @add_entry(number, day, login, details.put("id", id).put("submitted_at", february(day)))
}

pub fn Github.dismiss(edit self, number: Int, day: Int, login: Str, review: Int = 0) {
  edit thread = opened(edit @threads, number)
  state = replace(edit thread.review_states[review], "dismissed")
  for edit entry in thread.entries {
    if entry.contains("\"id\":{review},") { entry = entry.replace(state, "dismissed") }
  }

  record = json.object().put("review_id", review).put("state", state).finish()
  details = json.object().put("event", "review_dismissed").raw("dismissed_review", record)
  @add_entry(number, day, login, details)
}

pub fn Github.review_a_line(edit self, number: Int, day: Int, written: Int, login: Str, body: Str) {
  @review(number, day, login, "commented", lines: [body], written: written)
}

// `event` is "labeled" or "unlabeled".
pub fn Github.label(edit self, number: Int, day: Int, login: Str, event: Str, name: Str) {
  label = json.object().put("name", name).finish()
  @add_entry(number, day, login, json.object().put("event", event).raw("label", label))
  edit thread = opened(edit @threads, number)
  thread.labels.retain(other => other != label)
  if event == "labeled" { thread.labels.push(label) }
}

pub fn Github.push(edit self, number: Int, day: Int, login: Str) {
  @add_entry(number, day, login, json.object().put("event", "head_ref_force_pushed"))
}

// `dated` is the day that the committer's own clock gave.
pub fn Github.commit(edit self, number: Int, day: Int, dated: Int) {
  edit thread = opened(edit @threads, number)
  thread.updated_at = february(day)
  signature = json.object().put("name", "Bob Jones").put("date", february(dated)).finish()
  thread.commit_count += 1
  entry = json.object()
    .put("event", "committed")
    .put("html_url", "https://tracker.example/commit/{thread.commit_count}")
    .raw("author", signature)
  thread.entries.push(entry.raw("committer", signature).finish())
}

pub fn Github.drop_commits(edit self, number: Int) {
  opened(edit @threads, number).entries.retain(entry => not entry.contains(`"event":"committed"`))
}

pub fn Github.rebase(edit self, number: Int, day: Int) {
  @drop_commits(number)
  @commit(number, day, dated: day)
  @push(number, day, "bob")
}

// As on GitHub, this leaves `updated_at` alone.
pub fn Github.finish_check(edit self, number: Int, day: Int, conclusion: Str, name: Str = "lint") {
  edit thread = opened(edit @threads, number)
  run = json.object().put("name", name).put("conclusion", conclusion)
  thread.check_runs.insert(0, run.put("completed_at", february(day)).finish())
}

pub fn Github.call_count(self) -> Int { @calls_made }
pub fn Github.after_call(edit self, call: Int, surprise: Surprise) { @surprises[call] = surprise }

fn Github.spring(edit self, surprise: Surprise) {
  match surprise {
    :closes(number) => @close(number, day: 28)
    :reopens(number) => @reopen(number, day: 28, "ann")
    :deletes(number, entry) => _ = opened(edit @threads, number).entries.remove(entry)
  }
}

// This serves as an issue and as a pull request.
fn issue_json(number: Int, thread: Thread) -> Text {
  var issue = json.object()
    .put("number", number)
    .put("title", "Item {number}")
    .put("body", thread.description)
    .put("html_url", "https://tracker.example/{number}")
    .raw("user", `{"login": "bob"}`)
    .raw("head", json.object().put("sha", "{number}").finish())
    .put("created_at", thread.created_at)
    .put("updated_at", thread.updated_at)
    .raw_list("labels", thread.labels)
    .put("draft", thread.kind == :draft)
    .put("state", if thread.closed_at is none { "open" } else { "closed" })
  if thread.closed_at is some(at) { issue = issue.put("closed_at", at) }
  if thread.kind != :issue { issue = issue.raw("pull_request", "\{}") }
  issue.finish()
}

fn Github.page_of(self, rows: [Text], request: PeerRequest) -> FakeResponse {
  page = request.query.get("page")?.to_int() else 1
  shown = rows.first_items(page * page_size)[min((page - 1) * page_size, rows.size)..]
  var response = FakeResponse { body: "[{shown.join(",")}]" }
  if rows.size > page * page_size {
    filters =
      ["state", "since"].filter_map(key => request.query.get(key).map(value => "&{key}={value}"))
    next = "{@address}/{request.route[1..].join("/")}?page={page + 1}{filters.join("")}"
    response.headers.push(("link", "<{next}>; rel=\"next\""))
  }

  response
}

fn Github.answer(self, request: PeerRequest) -> FakeResponse? {
  ["GET", "repos", "ann", "kite", ..] = request.route else return none
  route = request.route[4..]
  if route is [list] {
    wants_closed = request.query.get("state") == "closed"
    since = time.parse(request.query.get("since") else "") else Moment.epoch()
    rows = @threads.filter_map((number, thread) => {
      is_among_pulls = thread.kind != :issue and not thread.is_missed_among_pulls
      is_listed = (thread.closed_at is not none) == wants_closed
        and thread.updated_at >= since
        and (list == "issues" or is_among_pulls)
      if is_listed { some(issue_json(number, thread)) } else { none }
    })

    return @page_of(rows, request)
  }

  number = try route.get(1)?.to_int()
  thread = try @threads.get(number)
  match route {
    ["issues", _] => FakeResponse { body: issue_json(number, thread) }
    ["issues", _, "timeline"] => @page_of(thread.entries, request)
    ["commits", _, "check-runs"] => FakeResponse {
      body: json.object().raw_list("check_runs", thread.check_runs).finish(),
    }
    ["pulls", _, "comments"] => @page_of(thread.line_comments, request)
    ["commits", _, "statuses"] => FakeResponse { body: "[]" }
    else => none
  }
}

pub Github is Peers {
  fn respond(edit self, request: PeerRequest) -> FakeResponse {
    if request.at >= @reset_at {
      @reset_at = Moment.from_seconds(request.at.seconds()) + 1h
      @calls_made = 0
    }

    expect @calls_made < @calls_per_hour
    @calls_made += 1
    var response = @answer(request) else FakeResponse { status: 404 }
    response.headers.push(("x-ratelimit-remaining", "{@calls_per_hour - @calls_made}"))
    response.headers.push(("x-ratelimit-reset", "{@reset_at.seconds()}"))
    if @surprises.swap_remove(@calls_made) is some(surprise) { @spring(surprise) }
    response
  }
}
