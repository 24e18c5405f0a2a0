#!/usr/bin/env python3
# Runs the built program on one stranger's issue, whose description and comments are as long as
# GitHub allows and name nothing but blockers. To time a larger one, pass the number of comments.
import http.server
import json
import os
import subprocess
import sys
import threading
import time
import urllib.parse

comment_count = int(sys.argv[1]) if sys.argv[1:] else 10
blockers_in_each = 6000
base = "/repos/ann/kite/issues"
asked = []


def words(part):
    first = 1000 + part * blockers_in_each
    return {
        "user": {"login": "bob"},
        "created_at": "2027-01-01T00:00:00Z",
        "body": "Depends on " + " ".join(f"#{n}" for n in range(first, first + blockers_in_each)),
    }


issue = {
    **words(0),
    "number": 1,
    "title": "Crash",
    "html_url": "https://tracker.example/ann/kite/issues/1",
    "updated_at": "2027-01-01T00:00:00Z",
}
comments = [{**words(part + 1), "event": "commented"} for part in range(comment_count)]


class Tracker(http.server.BaseHTTPRequestHandler):
    protocol_version = "HTTP/1.1"
    disable_nagle_algorithm = True

    def do_GET(self):
        path = urllib.parse.urlsplit(self.path).path
        rows = {base: [issue], f"{base}/1/timeline": comments}.get(path)
        if rows is None:
            asked.append(path)

        body = json.dumps(rows).encode()
        self.send_response(404 if rows is None else 200)
        self.send_header("Content-Length", str(len(body)))
        self.end_headers()
        self.wfile.write(body)

    def log_message(self, *_):
        pass


server = http.server.ThreadingHTTPServer(("127.0.0.1", int(os.environ["PORT"])), Tracker)
threading.Thread(target=server.serve_forever, daemon=True).start()
settings = {
    "GITHUB_API_URL": f"http://127.0.0.1:{server.server_port}",
    "XDG_CACHE_HOME": os.path.abspath("cache"),
    "XDG_STATE_HOME": os.path.abspath("state"),
}

start = time.monotonic()
command = [os.environ["PROGRAM"], "ann/kite"]
output = subprocess.check_output(command, env={**os.environ, **settings}, text=True, timeout=60)
print(f"{len(asked)} blockers asked about in {time.monotonic() - start:.1f} s")
assert output.startswith("ann/kite: 1 waiting on you"), output
assert asked == [f"{base}/{number}" for number in range(1000, 1020)], asked
