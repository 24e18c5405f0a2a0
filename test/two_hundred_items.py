#!/usr/bin/env python3
# Runs the built program over a real socket, on a project of the size that SPEC.md speaks of. To
# time a larger one, pass the number of items and the number of comments on each.
import json
import os
import re
import subprocess
import sys
import time

from fake_tracker import Tracker

item_count, comment_count = map(int, sys.argv[1:] or [200, 120])


def at(hour):
    return time.strftime("%Y-%m-%dT%H:%M:%SZ", time.gmtime(1_700_000_000 + 3600 * hour))


def comment(hour, login, body):
    return {
        "event": "commented",
        "user": {"login": login, "type": "Bot" if login == "stale" else "User"},
        "author_association": "MEMBER" if login == "ann" else "NONE",
        "created_at": at(hour),
        "body": body,
    }


# By its number modulo 4, an item is new, asked about, answered, or blocked by the one before.
def timeline(number):
    entries = [comment(number, "cy", "It happens here too. " * 50) for _ in range(comment_count)]
    if number % 4 in (1, 2):
        entries.append(comment(number + 1, "ann", "Which version?"))
    if number % 4 == 2:
        entries.append(comment(number + 3, "bob", "Version 3."))
    if number % 4 == 3:
        entries.append(comment(number + 1, "ann", f"Blocked by #{number - 1}"))
    return entries + [comment(number + 500, "stale", "Is this still a problem?")]


def issue(number):
    return {
        "number": number,
        "title": f"Item {number}",
        "html_url": f"https://tracker.example/kites/kite/issues/{number}",
        "user": {"login": "bob"},
        "labels": [{"name": "roadmap"}],
        "created_at": at(number),
        "updated_at": at(number + 500),
    }


def rows_at(path):
    if path == "/api/v3/repos/kites/kite/issues":
        return [issue(number) for number in range(1, item_count + 1)]
    return timeline(int(re.fullmatch(r".*/issues/(\d+)/timeline", path)[1]))


tracker = Tracker(rows_at, prefix="/api/v3", token="placeholder-token")
calls = tracker.calls
quarter = item_count // 4


def run(*options):
    calls.clear()
    start = time.monotonic()
    command = [os.environ["PROGRAM"], "kites/kite", *options]
    output = subprocess.check_output(command, env=tracker.environment(), text=True)
    print(f"{len(calls)} calls in {time.monotonic() - start:.1f} s")
    return output


def check_evening():
    output = run()
    counts = f"{2 * quarter} waiting on you, {quarter} on contributors, {quarter} on other items"
    assert output.startswith(f"kites/kite: {counts}\n"), output
    assert re.findall(r"^#(\d+)", output, re.MULTILINE) == ["4", "2", "8", "6"], output


check_evening()
check_evening()
assert not any(path.endswith("/timeline") for path in calls), calls

# Every item that's waiting on the maintainer is marked, and then brought back.
mine = range(2, item_count + 1, 2)
numbers = ",".join(map(str, mine))
assert run("--aside", numbers) == "".join(f"#{n} is set aside\n" for n in mine) and not calls
with open("labels.json", "w") as file:
    json.dump({"aside_labels": ["roadmap"]}, file)
output = run("--all", "--config", "labels.json")
assert re.findall(r"^#(\d+) .*\n  Set aside$", output, re.MULTILINE) == list(map(str, mine)), output
assert run("--back", numbers) == "".join(f"#{n} is back\n" for n in mine) and not calls
check_evening()
