# Whose Turn Is It

Replays the timelines of a GitHub project's open issues and pull requests, to find which are waiting on the maintainer, and fits the oldest into one free evening.

    ann/kite: 3 waiting on you, 1 on contributors, 1 on other items

    Tonight: 30 of 40 min

    #4 Tail comes off in high wind (15 min)
      Waiting on you for 25 days, since bob opened it on 2027-02-04
      https://github.com/ann/kite/issues/4

    #1 Crash on start (15 min)
      Waiting on you for 21 days, since bob replied on 2027-02-08
      https://github.com/ann/kite/issues/1#issuecomment-8

    No time for: #5 (30 min)

## Running it
Build it with `stet release -o out/whose-turn`, and keep that folder together.

    out/whose-turn ann/kite               # an evening of one hour
    out/whose-turn ann/kite --time 40m
    out/whose-turn ann/kite --all         # every open item, and whose turn it is

Set `GITHUB_TOKEN` to a token that can read the project. Without one, GitHub allows 60 calls an hour, so a large project takes several runs, each going on where the last stopped. For GitHub Enterprise, set `GITHUB_API_URL` too. The program only reads from the tracker. It keeps what it has read in `~/.cache/whose-turn` (or under `XDG_CACHE_HOME`), which is safe to delete.

It exits with 0 for a current list, 1 if it can't make one, 2 for a mistake in the command or the config, and 3 for a list that's incomplete. Such a list says so in its first line.

## Your estimates
Put them in `whose-turn.json` in the working folder, or name another file with `--config`. Every field is optional.

    {
      "minutes": {
        "issue": 15,
        "pull_request": 30,
        "labels": {"docs": 5, "bug": 25},
        "items": {"12": 45}
      },
      "maintainers": ["ann"],
      "robots": ["kite-ci"],
      "details_labels": ["needs info"]
    }

- An item takes its own estimate, or else the longest of its labels', or else the one for its kind. Those are 15 and 30 minutes by default.
- Without `maintainers`, they're the project's owner, members and collaborators.
- `robots` adds to the accounts that GitHub marks as bots.
- `details_labels` replaces the usual labels that ask for details, which are in src/config.stet.

## Whose turn it is
The first line that applies decides. You take an item on by approving it, or with a promise such as "I'll merge this". NOTES.md has the finer points.

| If | It's waiting on |
|-|-|
| A contributor answered your request for details, and you've done nothing since | you |
| You or its author wrote "blocked by #3" or "depends on #3", and #3 is open | that item |
| A contributor asked a question, and you haven't replied | you |
| You asked for details or changes, or replied to a question, and since then no contributor has come back and you haven't taken it on | a contributor |
| It's a contributor's draft, unless you've taken it on and asked for nothing since | a contributor |
| A check failed on a contributor's pull request, and since then no contributor has responded and you haven't taken it on | a contributor |
| Anything else | you |

## What's proved, and what's tested
These are proved for every list of events or items:
- Taking out the robots' comments, promises and approvals changes neither whose turn it is nor the event that began the wait.
- The first comment by a contributor after a request for details puts the turn with the maintainer, where it stays at least until a maintainer acts.
- Right after a maintainer's promise or approval that asks for nothing, the item is waiting on its blockers if it has any, and otherwise on the maintainer, whose wait begins then unless the turn was already theirs.
- It then isn't waiting on a contributor at least until a check fails, it's made a draft, or a maintainer asks for something or makes a comment that isn't a promise.
- The evening's estimates add up to no more than the time available. It has only items that are waiting on the maintainer, and one is passed over only if it doesn't fit beside those that have waited at least as long.
- The function that calls the tracker sends nothing while it holds a pause that hasn't ended.

Making those events is only tested: reading GitHub's JSON, telling robots from people, recognizing a request, a promise or a link in a comment, and putting the events in order. So are the other rules about turns, such as when a draft counts again, and so are choosing each estimate, the printed list, reading the rate limit's headers, the cache, and marking a list as incomplete.

The tests use a fake GitHub, with simulated network and disk failures. The program hasn't been run against the real one. The least certain parts are the shape of `blocked_by_added` entries, and that a timeline lists a commit where it was pushed.
