# Runs a command against a fake tracker that has one small project, ann/kite, and keeps nothing.
#
#     python3 test/demo.py tmp/main ann/kite --all
import subprocess
import sys
import tempfile
import time

from fake_tracker import Tracker

# Each issue's title, its age in days, and its comments with their ages. bob opened them all.
issues = [
    ("Crash on start", 28, [
        (23, "ann", "Which version?"),
        (21, "bob", "Version 3."),
        (9, "stale[bot]", "Is this still a problem?"),
    ]),
    ("String gets tangled", 27, [(20, "ann", "Please attach the log.")]),
    ("Add a second tail", 26, [(19, "ann", "Blocked by #4.")]),
    ("Tail comes off in high wind", 25, []),
    ("Colors fade in the sun", 12, []),
]


def written(days_ago, login, url):
    at = time.strftime("%Y-%m-%dT%H:%M:%SZ", time.gmtime(time.time() - days_ago * 24 * 3600))
    return {"user": {"login": login}, "created_at": at, "updated_at": at, "html_url": url}


base = "/repos/ann/kite/issues"
rows = {base: []}
for number, (title, age, comments) in enumerate(issues, start=1):
    page = f"https://tracker.example/ann/kite/issues/{number}"
    rows[base].append({**written(age, "bob", page), "number": number, "title": title})
    rows[f"{base}/{number}/timeline"] = [
        {**written(days, login, f"{page}#issuecomment-{index}"), "event": "commented", "body": body}
        for index, (days, login, body) in enumerate(comments, start=1)
    ]

with tempfile.TemporaryDirectory() as folder:
    sys.exit(subprocess.call(sys.argv[1:], env=Tracker(rows.get).environment(folder)))
