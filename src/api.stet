// Makes every call to the tracker, one at a time, and keeps within its rate limit.
import json { Json }
import rate_limit
import settings
import tasks
import time
import web

const max_attempts = 3
const max_redirects = 5
const max_page_bytes = 128 << 20  // A page can hold a hundred of the longest comments twice over.

// GitHub asks for a minute's pause where it doesn't say how long. Its own window is an hour, so a
// pause of over a day is a mistake, which mustn't lock the user out.
const shortest_pause: Duration = 1m
const longest_pause: Duration = 24h

pub type Trouble =
  | rate_limited(until: Moment)
  | bad_token
  | missing
  | refused(status: u16)
  | unavailable(reason: Text)
  | unreadable(reason: Text)

// A copy would have a pause of its own, so there can't be one.
pub unique type Api { client: web.Client, pub readonly paused_until: Moment? = none }
  // The client's own retries would get past a pause.
  claim @client.retry is none
  // **A pause is never shortened.**
  claim every method { lasts_as_long(@paused_until, old @paused_until) }

pub fn Api.new(client: web.Client) -> Api { Api { client: web.Client { ..client, retry: none } } }

pub fn Api.pause(edit self, until: Moment) {
  claim lasts_as_long(@paused_until, until)

  @paused_until = max(until, @paused_until else until)
}

pub fn has_token() -> Bool { settings.has("GITHUB_TOKEN") }

pub fn from_settings() -> Api {
  url = settings.url("GITHUB_API_URL") else "https://api.github.com"
  auth = if has_token() { some(web.bearer_from_env("GITHUB_TOKEN", url)) } else { none }
  client = web.Client {
    site: web.site(url),
    auth,
    timeout: 30s,
    headers: [("accept", "application/vnd.github+json"), ("user-agent", "whose-turn")],
    // This is GitHub's limit on bursts, which its headers don't report.
    max_rate: rate_limit.WindowLimit { n: 900, per: 1m },
  }

  Api(client)
}

pub fn Api.address(self) -> Text { @client.site.address_of("/") else panic("/ is a valid path") }

// This goes by the tracker's clock if it can, since the user's may be fast.
fn time_to_reset(response: web.Response, now: Moment) -> Duration? {
  seconds = try response.header("x-ratelimit-reset")?.to_int()
  sent_at = time.parse_http(response.header("date") else "", now) else now
  (try Moment.checked_from_seconds(seconds)) - sent_at
}

// How long a response says to make no more calls for, or none if it doesn't.
fn pause_after(response: web.Response, now: Moment) -> Duration? {
  claim if is_limit_used_up(response) {
    result is some(pause) and pause >= pause_owed(response, now)
  }

  claim if result is some(pause) { 1m <= pause <= 24h }
  claim if response.status == 200 and not is_limit_used_up(response) { result is none }

  var pauses = List<Duration>()
  if response.header("x-ratelimit-remaining") == "0" {
    pauses.push(time_to_reset(response, now) else shortest_pause)
  }

  if not response.ok() and response.retry_after(now) is some(asked) { pauses.push(asked) }
  if response.status == 429 or (response.status == 403 and response.body.contains("rate limit")) {
    pauses.push(shortest_pause)
  }

  pauses.max()?.clamp(shortest_pause, longest_pause)
}

// The claims name this and not the clock, which the HTTP client reads too.
fn read_clock() -> Moment { Clock.now() }

fn Api.send_once(edit self, path: Url) -> web.Response {
  // **No call is made during a pause.**
  claim before web.Client.send(_, _, _) {
    last read_clock returned now and lasts_as_long(now, old @paused_until)
  }

  claim web.Client.send.calls.size <= 1
  claim if succeeds { web.Client.send called }

  // **A reply that says the limit is used up begins a pause,** which lasts until it resets.
  claim after web.Client.send(_, _, _) returned answer {
    if answer is :response(response) and is_limit_used_up(response) {
      @paused_until is some(until)
        and last read_clock returned now
        and until >= now + pause_owed(response, now)
    }
  }

  now = read_clock()
  if @paused_until is some(until) and now < until { fail Trouble.rate_limited(until) }

  result = @client.send(path, web.Request { max_body: max_page_bytes, decompress: true })
  :response(response) = result else fail Trouble.unavailable(result.describe())
  answered_at = read_clock()
  if pause_after(response, answered_at) is some(pause) {
    @pause(answered_at + pause)
    if response.status >= 400 { fail Trouble.rate_limited(answered_at + pause) }
  }

  if response.status >= 500 { fail Trouble.unavailable("status {response.status}") }
  response
}

// The client's own retries and redirects aren't used, since they would get past a pause.
fn Api.send_with_retries(edit self, path: Url) -> web.Response {
  for attempt in 1..max_attempts {
    return @send_once(path) catch Trouble.unavailable(reason) {
      if tasks.sleep(1s * attempt) != :woke { fail Trouble.unavailable(reason) }
      continue
    }
  }

  @send_once(path)
}

fn Api.path_to(self, address: Str) -> Url {
  @client.site.path_to(address) else fail Trouble.unreadable("it links to another server")
}

// A project that has been renamed, or an item that has been moved, is reached by a redirect.
fn Api.fetch(edit self, path: Url) -> web.Response {
  var place = path
  for _ in 0..=max_redirects {
    response = @send_with_retries(place)
    match response.status {
      200 => return response
      301 | 302 | 307 | 308 if response.header("location") is some(to) => place = @path_to(to)
      401 => fail Trouble.bad_token
      404 | 410 => fail Trouble.missing
      else => fail Trouble.refused(response.status)
    }
  }

  fail Trouble.unreadable("its redirects never end")
}

fn decode<T: Json + Owned>(response: web.Response) -> T {
  json.decode<T>(response.body) catch e { fail Trouble.unreadable("{e}") }
}

pub fn Api.get<T: Json + Owned>(edit self, path: Url) -> T { decode<T>(@fetch(path)) }

// Reads a header such as `<https://…>; rel="prev", <https://…>; rel="next"`.
fn next_link(response: web.Response) -> Str? {
  for link in (try response.header("link")).split('<') {
    (address, some(parameters)) = link.cut('>') else continue
    if parameters.contains(`rel="next"`) { return address }
  }

  none
}

data Page<T> { path: Url, content: T }

fn Api.follow_pages<T: Json + Owned>(edit self, first: Url) -> List<Page<T>> {
  var pages = List<Page<T>>(), followed = Set<Text>(), path = first
  loop {
    response = @fetch(path)
    pages.push(Page { path, content: decode<T>(response) })
    next = next_link(response) else return pages
    if followed.has(next) { fail Trouble.unreadable("its pages never end") }
    followed.add(next)
    path = @path_to(next)
  }
}

// Returns every page of a list that never loses a row, or fails.
pub fn Api.get_pages<T: Json + Owned + Copy>(edit self, first: Url) -> List<T> {
  @follow_pages<T>(first).map(page => page.content)
}

fn Api.have_same_rows<T: Json + Owned, K: Equal + Owned>(
  edit self,
  pages: [Page<List<T>>],
  key: fn(T) -> K,
) -> Bool {
  for page in pages {
    if @get<List<T>>(page.path).map(key) != page.content.map(key) { return false }
  }

  true
}

// Returns every row of a list, or fails. If a row goes from a page that's been read, another moves
// up into that page unseen. So each page but the last is read twice, and compared by `key`.
pub fn Api.get_rows<T: Json + Owned + Copy, K: Equal + Owned>(
  edit self,
  first: Url,
  key: fn(T) -> K,
) -> List<T> {
  for _ in 0..max_attempts {
    pages = @follow_pages<List<T>>(first)
    if @have_same_rows(pages[..pages.size - 1], key) { return pages.flat_map(page => page.content) }
  }

  fail Trouble.unreadable("its pages keep changing")
}

pub spec fn lasts_as_long(pause: Moment?, other: Moment?) -> Bool {
  other_end = other else return true
  pause is some(end) and end >= other_end
}

spec fn is_limit_used_up(response: web.Response) -> Bool {
  response.header("x-ratelimit-remaining") == "0"
    or response.status == 429
    or (response.status == 403 and response.body.contains("rate limit"))
}

// The longest wait that the reply asks for, kept between a minute and a day.
spec fn pause_owed(response: web.Response, now: Moment) -> Duration {
  var owed: Duration = 1m
  if response.status >= 400 and response.retry_after(now) is some(asked) { owed = max(owed, asked) }
  if response.header("x-ratelimit-remaining") == "0"
      and time_to_reset(response, now) is some(left) {
    owed = max(owed, left)
  }

  min(owed, 24h)
}
