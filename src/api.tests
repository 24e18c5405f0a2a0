fn tracker() -> Api {
  Api { client: web.Client { site: web.site("https://tracker.example") } }
}

fn reply(status: u16, body: Str = "1", headers: [(Str, Str)] = []) -> web.SendResult {
  :response(web.Response { status, headers: web.Headers.of(headers), body: copy body.bytes })
}

fn page(body: Str, next: Str) -> web.SendResult {
  reply(200, body, [
    ("link", "<https://tracker.example/first>; rel=\"prev\", <{next}>; rel=\"next\""),
  ])
}

test "pages and redirects are followed" {
  var api = tracker()
  var http = web.FakeHttp {
    replies: [
      reply(301, headers: [("location", "https://tracker.example/moved")]),
      page("1", next: "https://tracker.example/moved?page=2"),
      reply(200, "2"),
    ],
  }

  with Http = edit http { expect api.get_pages<Int>("/list") == [1, 2] }
  expect http.sent[2].url == "https://tracker.example/moved?page=2"
}

test "a list whose rows keep moving is given up on" {
  next = "https://tracker.example/list?page=2"
  attempt: List<web.SendResult> = [page("[1, 2]", next), reply(200, "[4]"), page("[2, 3]", next)]
  var api = tracker(), http = web.FakeHttp { replies: attempt + attempt + attempt }
  with Http = edit http {
    expect api.get_rows<Int, Int>("/list", row => row) fails Trouble.unreadable(
      "its pages keep changing"
    )
  }
}

test "a link that goes elsewhere or in a circle is refused" {
  next = each("https://other.example/list", "https://tracker.example/list")
  var api = tracker(), http = web.FakeHttp { replies: [page("1", next), page("1", next)] }
  with Http = edit http {
    expect api.get_pages<Int>("/list") fails Trouble.unreadable(_)
  }
}

test "an outage is tried three times, and a refusal once" {
  var api = tracker()
  var http = web.FakeHttp {
    replies: [reply(502), :timed_out, reply(200), reply(500), reply(500), reply(500), reply(403)],
  }

  with Http = edit http {
    expect api.get<Int>("/a") == 1
    expect api.get<Int>("/b") fails Trouble.unavailable("status 500")
    expect api.get<Int>("/c") fails Trouble.refused(403)
  }
}

test "the last call of the limit is used, and then none until the reset" {
  reset = Clock.now() + 30m
  spent =
    reply(200, "1", [("x-ratelimit-remaining", "0"), ("x-ratelimit-reset", "{reset.seconds()}")])
  var api = tracker(), http = web.FakeHttp { replies: [spent, reply(200, "2")] }
  with Http = edit http {
    expect api.get<Int>("/a") == 1
    _ = tasks.sleep(29m)
    expect api.get<Int>("/b") fails Trouble.rate_limited(_)
    _ = tasks.sleep(1m)
    expect api.get<Int>("/b") == 2
  }
}

test "every way of saying stop begins a pause" {
  (refusal, pause) = each(
    (reply(429), 1m),
    (reply(403, `{"message": "You have exceeded a secondary rate limit."}`), 1m),
    (reply(403, headers: [("retry-after", "300")]), 5m),
    (reply(503, headers: [("retry-after", "300")]), 5m),
    (reply(403, headers: [("x-ratelimit-remaining", "0"), ("x-ratelimit-reset", "soon")]), 1m),
    (
      reply(403, headers: [("x-ratelimit-remaining", "0"), ("x-ratelimit-reset", "99999999999")]),
      24h,
    ),
  )
  var api = tracker(), http = web.FakeHttp { replies: [refusal] }
  with Http = edit http { expect api.get<Int>("/a") fails Trouble.rate_limited(_) }
  expect api.paused_until == Clock.now() + pause and http.sent.size == 1
}

test "the reset is measured by the tracker's clock" {
  headers: [(Str, Str)] = [
    ("date", "Thu, 01 Jan 1970 00:10:00 GMT"),
    ("x-ratelimit-remaining", "0"),
    ("x-ratelimit-reset", "1800"),
  ]
  response = web.Response { status: 200, headers: web.Headers.of(headers) }
  expect pause_after(response, Clock.now()) == 20m
}
