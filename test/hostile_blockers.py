#!/usr/bin/env python3
# Runs the built program on one stranger's issue, whose description and comments are as long as
# GitHub allows and name nothing but blockers. To time a larger one, pass the number of comments.
import os
import subprocess
import sys
import time

from fake_tracker import Tracker

comment_count = int(sys.argv[1]) if sys.argv[1:] else 10
blockers_in_each = 6000
base = "/repos/ann/kite/issues"


def words(part):
    first = 1000 + part * blockers_in_each
    return {
        "user": {"login": "bob"},
        "created_at": "2027-01-01T00:00:00Z",
        "body": "Depends on " + " ".join(f"#{n}" for n in range(first, first + blockers_in_each)),
    }


issue = {
    **words(0),
    "number": 1,
    "title": "Crash",
    "html_url": "https://tracker.example/ann/kite/issues/1",
    "updated_at": "2027-01-01T00:00:00Z",
}
comments = [{**words(part + 1), "event": "commented"} for part in range(comment_count)]
tracker = Tracker({base: [issue], f"{base}/1/timeline": comments}.get)

start = time.monotonic()
command = [os.environ["PROGRAM"], "ann/kite"]
output = subprocess.check_output(command, env=tracker.environment(), text=True, timeout=60)
asked = [path for path in tracker.calls if tracker.rows_at(path) is None]
print(f"{len(asked)} blockers asked about in {time.monotonic() - start:.1f} s")
assert output.startswith("ann/kite: 1 waiting on you"), output
assert asked == [f"{base}/{number}" for number in range(1000, 1020)], asked
