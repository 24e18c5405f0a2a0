import web
import ./samples { home, hour, item, name }

fn tracker() -> Api {
  Api(web.Client { site: web.site("https://tracker.example") })
}

// In a body, @5 stands for the time at hour 5.
fn serving(bodies: [Str]) -> web.FakeHttp {
  web.FakeHttp {
    replies: bodies.map(body => {
      var text: Text = body
      for count in 0..10 { text = text.replace("@{count}", "\"{hour(count)}\"") }
      web.reply(200, text)
    }),
  }
}

const issues_page = `
  [{"number": 1, "title": "Crash", "body": null, "html_url": "u1", "user": null,
    "created_at": @1, "updated_at": @2, "comments": 3, "labels": [{"id": 7, "name": "bug"}]},
   {"number": 2, "title": "Bump", "html_url": "u2", "user": {"login": "dep", "type": "Bot"},
    "created_at": @3, "updated_at": @3, "draft": true, "pull_request": {"merged_at": null}}]
  `

test "the list has issues, and pull requests with their heads" {
  var api = tracker()
  with Http = serving([issues_page, `[{"number": 2, "head": {"sha": "abc"}}]`]) {
    [issue, pull] = open_items(edit api, home) else panic("there are two items")
    expect issue == Summary {
      number: 1,
      title: "Crash",
      url: "u1",
      author: Account { login: "ghost" },
      created_at: hour(1),
      labels: ["bug"],
      version: Version { updated_at: hour(2), comments: 3 },
    }

    expect pull.is_pull_request and pull.is_draft and pull.author.is_bot
    expect pull.version.head == "abc"
  }
}

const timeline_page = `
  [{"event": "commented", "user": {"login": "dee"}, "author_association": "MEMBER",
    "body": "Why?", "created_at": @1, "html_url": "c1"},
   {"event": "something_new", "body": {"of": "another shape"}},
   {"event": "labeled", "actor": {"login": "dee"}, "label": {"name": "bug"}, "created_at": @2},
   {"event": "reviewed", "user": {"login": "dee"}, "state": "pending", "body": "Hm?"},
   {"event": "reviewed", "state": "commented", "body": null, "submitted_at": @3},
   {"event": "reviewed", "state": "changes_requested", "body": null, "submitted_at": @4},
   {"event": "committed", "author": {"name": "Bob Jones", "date": @1},
    "committer": {"name": "GitHub", "date": @5}},
   {"event": "blocked_by_added", "actor": null, "created_at": @6,
    "blocked_by": {"number": 9, "repository": {"full_name": "Ann/Kite"}}}]
  `

test "a timeline keeps the entries that can move a turn" {
  var api = tracker()
  with Http = serving([
    timeline_page,
    `[{"user": {"login": "bob"}, "body": "Done", "created_at": @7, "html_url": "c2"}]`,
  ]) {
    entries = timeline(edit api, home, Summary { ..item(1, []).summary, is_pull_request: true })
    expect entries.map(entry => (entry.at, entry.by.login, entry.deed)) == [
      (hour(1), "dee", :comment("Why?")),
      (hour(2), "dee", :labeled("bug")),
      (hour(4), "ghost", :review(:changes_requested, "")),
      (hour(5), "Bob Jones", :committed),
      (hour(6), "ghost", :blocker_added(name(9))),
      (hour(7), "bob", :comment("Done")),
    ]
    expect entries[0].by.is_member and entries[0].url == "c1"
    expect entries.map(entry => entry.is_in_order) == [true, true, true, true, true, false]
  }
}

const reviews_page = `
  [{"event": "reviewed", "id": 1, "state": "changes_requested", "submitted_at": @4},
   {"event": "reviewed", "id": 2, "state": "pending"}]
  `

const lines_page = `
  [{"pull_request_review_id": 1, "body": "Sent", "created_at": @1},
   {"pull_request_review_id": 2, "body": "Not sent", "created_at": @2},
   {"pull_request_review_id": 3, "body": "Alone", "created_at": @3}]
  `

test "a comment on a line comes just before its review's verdict, once that's sent" {
  var api = tracker()
  with Http = serving([reviews_page, lines_page]) {
    entries = timeline(edit api, home, Summary { ..item(1, []).summary, is_pull_request: true })
    expect entries.map(entry => (entry.at, entry.deed)) == [
      (hour(4), :comment("Sent")),
      (hour(4), :review(:changes_requested, "")),
      (hour(3), :comment("Alone")),
    ]
  }
}

const same_words_page = `
  [{"event": "commented", "body": "+1", "created_at": @1},
   {"event": "reviewed", "id": 1, "state": "commented", "body": "+1", "submitted_at": @2},
   {"event": "reviewed", "id": 2, "state": "dismissed", "body": "+1", "submitted_at": @3}]
  `

test "a review or a comment on a line is told from a plain comment" {
  var api = tracker()
  with Http = serving([same_words_page, lines_page]) {
    entries = timeline(edit api, home, Summary { ..item(1, []).summary, is_pull_request: true })
    expect entries.map(entry => entry.is_in_review) == [false, true, true, true, true, true]
  }
}

const dismissals_page = `
  [{"event": "reviewed", "id": 1, "state": "dismissed", "body": "A", "submitted_at": @1},
   {"event": "reviewed", "id": 2, "state": "DISMISSED", "body": null, "submitted_at": @2},
   {"event": "reviewed", "id": 3, "state": "dismissed", "body": "C", "submitted_at": @3},
   {"event": "review_dismissed", "created_at": @4,
    "dismissed_review": {"review_id": 2, "state": "CHANGES_REQUESTED", "dismissal_message": "Hm?"}},
   {"event": "review_dismissed", "created_at": @5,
    "dismissed_review": {"review_id": 1, "state": "approved", "dismissal_message": null}},
   {"event": "review_dismissed", "created_at": @6}]
  `

test "a dismissed review is what its dismissal says it was, or else a comment" {
  var api = tracker()
  with Http = serving([dismissals_page]) {
    entries = timeline(edit api, home, item(1, []).summary)
    expect entries.map(entry => entry.is_dismissed) == [true, true, false, false]
    expect entries.map(entry => entry.deed) == [
      :review(:approved, "A"),
      :review(:changes_requested, ""),
      :comment("C"),
      :dismissed_request(2),
    ]
  }
}

const two_reviews_page = `
  [{"event": "reviewed", "id": 1, "state": "commented", "submitted_at": @4},
   {"event": "reviewed", "id": 2, "state": "approved", "submitted_at": @4}]
  `

type ReviewId = Int where 1 <= it <= 3

// The timeline has reviews 1 and 2, and lacks the third.
test "every comment on a line is kept, in order and as a part of its own review" (
  reviews: List<ReviewId>,
) {
  ids = reviews + [1, 2, 3, 1, 2, 3]
  lines = List.filled_by(ids.size, index => {
    "\{\"pull_request_review_id\": {ids[index]}, \"body\": \"{index}\", \"created_at\": @1}"
  })

  var expected = List<List<Deed>>()
  for review in 1..=3 {
    var deeds = List<Deed>()
    for index, id in ids {
      if id == review { deeds.push(:comment("{index}")) }
    }

    if review == 2 { deeds.push(:review(:approved, "")) }
    expected.push(deeds)
  }

  var api = tracker()
  with Http = serving([two_reviews_page, "[{lines.join(",")}]"]) {
    entries = timeline(edit api, home, Summary { ..item(1, []).summary, is_pull_request: true })
    expect entries.chunks_by(entry => entry.post).map(post => post.map(entry => entry.deed))
      == expected
  }
}

test "a comment with no time isn't skipped" {
  var api = tracker()
  with Http = serving([`[{"event": "commented"}]`]) {
    expect timeline(edit api, home, item(1, []).summary) fails Trouble.unreadable(_)
  }
}

const check_runs_page = `
  {"check_runs": [{"name": "slow", "conclusion": null, "completed_at": null},
                  {"name": "docs", "conclusion": "cancelled", "completed_at": @4},
                  {"name": "lint", "conclusion": "failure", "completed_at": @3}]}
  `

const statuses_page = `
  [{"context": "build", "state": "error", "created_at": @2, "target_url": null},
   {"context": "build", "state": "pending", "created_at": @1}]
  `

test "checks are finished runs and statuses" {
  var api = tracker()
  with Http = serving([check_runs_page, statuses_page]) {
    expect check_results(edit api, home, "abc").map(check => (check.name, check.has_failed))
      == [("build", true), ("lint", true), ("docs", false)]
  }
}

test "a blocker is open or closed" {
  var api = tracker()
  with Http = serving([
    `{"state": "open", "closed_at": null, "html_url": "u"}`,
    `{"state": "closed", "closed_at": @4, "html_url": "u"}`,
  ]) {
    expect blocker_state(edit api, name(2), home) == :open
    expect blocker_state(edit api, name(2), home) == :closed(hour(4), "u")
  }
}
