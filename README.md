# Whose Turn Is It

This command is for a maintainer who has one free evening, and more open issues and pull requests than will fit in it. It reads the timeline of each of those items on GitHub, and works out whether it's waiting on you, on a contributor or on another item. It then lists the ones that have waited longest on you, as many as fit in your time.

## Trying it
You need Stet and Python 3, but no network. test/demo.py serves a made-up project of five issues, ann/kite, and runs the command that you give it. From this folder:

    $ stet build
    $ python3 test/demo.py tmp/main ann/kite --time 40m
    ann/kite: 3 waiting on you, 1 on contributors, 1 on other items

    Tonight: 30 of 40 min

    #4 Tail comes off in high wind (15 min)
      Waiting on you for 25 days, since bob opened it on 2026-12-14
      https://tracker.example/ann/kite/issues/4

    #1 Crash on start (15 min)
      Waiting on you for 21 days, since bob replied on 2026-12-18
      https://tracker.example/ann/kite/issues/1#issuecomment-2

    No time for: #5 (15 min)

Your dates will differ, since the project is dated back from today. In it you are ann. You asked bob a question on #1 and he answered, so it's your turn again, and a robot's later comment changed nothing. To see #2, where bob owes you a log, and #3, which is blocked, put `--all` in place of `--time 40m`.

## Running it on your project
Build it with `stet release -o out/whose-turn`, and keep that folder together. Then give your own project's name in place of ann/kite.

    out/whose-turn ann/kite               # an evening of one hour
    out/whose-turn ann/kite --time 40m
    out/whose-turn ann/kite --all         # every open item, and whose turn it is

The longest wait comes first, and then the lower number. An item that's too long for the time left is passed over for younger ones that fit, and is named below the list. `--time` is rounded down to whole minutes.

Set `GITHUB_TOKEN` to a token that can read the project. Without one, GitHub allows 60 calls an hour, so a large project takes several runs, each going on where the last stopped. For GitHub Enterprise, set `GITHUB_API_URL` too.

The program only reads from GitHub, which this page also calls the tracker. It keeps what it has read in `~/.cache/whose-turn` (or under `XDG_CACHE_HOME`). That's safe to delete, except that it's the only record of a push whose commits a rebase has since taken out of the timeline. Without it, or if no list read that push, your wait may date from the rebase.

It exits with 0 for a current list, 1 if it can't make one, 2 for a mistake in the command or the config, and 3 for a list that's incomplete. Such a list says so in its first line. It leaves out any item whose timeline has changed but couldn't be read, and says that too.

## Setting items aside
You can put off an item by marking it, or by giving it a label. An item that's set aside isn't waiting on you, and stays out of the evening, but still blocks other items. The first line counts them, and `--all` gives them last.

    out/whose-turn ann/kite --aside 4,9
    out/whose-turn ann/kite --aside 4 --until 2027-03-01
    out/whose-turn ann/kite --back 4,9

**By a mark.** These commands never call the tracker. You can mark what the last list found waiting on you or set aside. If you name any other item, it exits with 1 and marks none. A mark ends for good when a contributor comes back, the turn changes hands or the item is reopened, even if that happened before you marked it and no list had read it. It also ends by `--back`, or when its date begins in UTC.

Marks are kept in `~/.local/state/whose-turn` (or under `XDG_STATE_HOME`), for each project and tracker, and outlive the cache. A command or a list that can't read or save them exits with 1.

**By a label.** Name labels in the config's `aside_labels`. Such a label sets an item aside, whoever put it on, if a maintainer has opened the item, commented, reviewed or put such a label on since a contributor last opened it or came back. So a contributor's comment brings it back, unless it's a vote that answers nothing, and your reply sets it aside again. `--back` doesn't lift a label.

**The wait afterwards.** If a contributor's coming back ends a label's hold, or a mark with no date, your wait begins there. Otherwise the item gets back the wait that it had, unless the turn changed hands or it was reopened. Where a mark and a label both hold, the mark decides.

## Votes
A vote is a contributor's comment, even the author's, whose whole text is one of these six:

    +1    :+1:    👍    me too    same here    bump

Case, white space around the text, and any run of "." and "!" at its end are ignored, as is a U+FE0F after the thumb. Any other wording counts as an ordinary comment. A review, a comment on a line of the code and a description are never votes, and nor is anything that a maintainer writes.

A vote isn't coming back. It doesn't end a mark or a label's hold, or hand you an item that's waiting for changes, for a failed check to be mended, or after your reply to a question.

But a vote can answer your request for details, as any comment can. It then returns the turn, and counts as coming back for marks and labels. One that a list had read before you made a mark doesn't end it.

## Your estimates
Put them in `whose-turn.json` in the working folder, or name another file with `--config`. Every field is optional.

    {
      "minutes": {
        "issue": 15,
        "pull_request": 30,
        "labels": {"docs": 5, "bug": 25},
        "items": {"12": 45}
      },
      "maintainers": ["ann"],
      "robots": ["kite-ci"],
      "details_labels": ["needs info"],
      "aside_labels": ["help wanted"]
    }

- An item takes its own estimate, or else the longest of its labels', or else the one for its kind. Those are 15 and 30 minutes by default.
- Without `maintainers`, they're the project's owner, and the members and collaborators who have written on an open item. GitHub may hide a private membership, so name them if the project is an organization's.
- `robots` adds to the accounts that GitHub marks as bots.
- `details_labels` replaces the usual labels that ask for details, which are in src/config.stet.
- `aside_labels` is empty by default. Both lists ignore case, and take `-` and `_` for spaces.

## Whose turn it is
The first line that applies decides. You take an item on by approving it, or with a promise such as "I'll merge this". A contributor comes back by commenting, reviewing, pushing, asking for a review, marking a draft ready or reopening the item. NOTES.md has the finer points.

| If | It's waiting on |
|-|-|
| A contributor answered your request for details, and you've done nothing since | you |
| You or its author wrote "blocked by #3" or "depends on #3", and #3 is open | that item |
| A contributor asked a question, and you haven't replied | you |
| You asked for details or changes, or replied to a question, and since then no contributor has come back or given the details, and you haven't taken it on | a contributor |
| It's a contributor's draft, unless you've taken it on and asked for nothing since | a contributor |
| A check failed on a contributor's pull request, and since then no contributor has come back and you haven't taken it on | a contributor |
| Anything else | you |

The wait restarts only when the turn changes hands or the item is reopened, and sometimes when an item comes back from being set aside. Dates are in UTC.

After a request for details, the first comment by any contributor is an answer, even a passer-by's. So is the first by the item's author, if they're a contributor, whoever has commented in between. Nobody else gets this second chance, and the author's later comments aren't answers until you ask again.

A dismissed review still counts as what it was. If a maintainer dismisses a request for changes, that withdraws just that request, from then on. Any request for details in its text stands, and an answered item stays yours. Other dismissals change nothing.

A link or a denial does nothing if another item is named straight before it, with at most "(", "is", "are", a denial or words such as "still" between. So on #1, "#3 is still blocked by #2" and "#3 (blocked by #2)" do nothing, while "#1 is blocked by #2" and "Fixes #3, depends on #2" count.

On each item, a contributor's words name at most 20 different blockers: the first 20, through the description and then the comments. Later ones are ignored, and aren't asked about. A denial neither uses a place nor frees one. Maintainers' links and GitHub's own have no limit.

## Where it can mislead you

### Limits
- Promises are known by a few phrases. "Will do." is one, but "Sure, will do." and "We'll merge it." aren't. After a mention or "and", whose "will" it is is a guess: "@bob will fix the tests." and "It's slow and will look odd." count as your promises. So does a name that ends as an adverb does, such as Bradly.
- Saying what you will need is a promise too. If you ask "Which OS?" and later add "Will need a log.", the item is waiting on you from then on, though nobody has answered.
- A link in brackets belongs to the item before it. So "Closes #3 (depends on #2)", written on #1, doesn't block #1.
- A link is still this item's if more stands between it and another item, as in "#3 has been blocked by #2". And "#1 and #3 are blocked by #2" does nothing on #1.
- Your "Update branch", or a robot's rebase of a contributor's commits, counts as the author's push. So it ends your request for changes, and can return the turn.
- Checks with one name are one check, and the later result decides. One workflow's "test" passing hides another's failing, and a canceled rerun clears a failure.
- A request that you've withdrawn still gets an answer. After you take "needs info" off, the next "+1" returns the turn, even on a blocked item, and so does the author's next comment.
- A request for changes whose text asks for something, such as "Please rebase", is a request for details too. So a "👍" under it is an answer, and returns the turn until a maintainer acts.
- An approval stays one, whatever its comments on lines ask. To hand the turn over, ask in the review's own text, or request changes.
- Other projects' timelines aren't read, so a circle of blockers through one isn't noticed, and keeps an item out of every evening.
- Checks are current only if this run read them. That's two calls for each pull request, so with about 30 open you need a token to get a complete list.
- A blocker in another project that you may not see counts as missing, and holds nothing even if it's open.
- A link's text counts as well as its address. So `[#2](a mirror's address)` names your #2, though the address names nothing.
- If a contributor's account is renamed or deleted, their old comments look new, and end a mark.
- A turn that went away and came back between two lists ends no mark if it left nothing behind, as when a check fails and a robot then pushes.
- A label goes by the order of the timeline. So a label that sets an item aside can hide a new commit with an old date, if the tracker lists that above your last reply. A mark can't.

### Known bugs
- Some denials are read as links. "It's not yet blocked by #2" and "Nothing depends on #2" each leave the item waiting on #2. And "No longer blocked by #2 or #3" lifts only #2, so it goes on waiting on #3.
- If #1 and #2 block each other, both links are ignored. Yet if you then close #2, or remove GitHub's own link from #1, your wait on #1 restarts and its mark ends, though it was your turn all along.
- A list of blockers below "Depends on:" stops early. A ticked entry, "- [x] #2", is lost with all that follow it, and so are the entries after one with a remark, "- #2 (parser)". A list with numbers or "+" for bullets names no blocker.
- A question counts as yours, and hands over the turn, if it's on the second line of a quotation and that line has no ">". So does one in a heading that's underlined with "---".
- Labels ignore case only from A to Z. So "à revoir" in your config doesn't match the label "À revoir".
- If a blocker is moved to another project, and a list sees it closed there, no later list notices that it's been reopened. It holds nothing until you delete the cache.
- A list that couldn't read an item's checks or its blocker may take the turn for somebody else's. That ends the item's mark for good, even if the next list finds that the turn was yours all along.
- With a slash at its end, `GITHUB_API_URL` counts as another tracker than without one. So your marks seem to be gone until you spell it as before, and the two spellings don't share a pause for the rate limit.

## What's proved, and what's tested
A rule that's proved holds for every input, while one that's tested has held for the inputs that were tried. In short, these are proved, with a few exceptions that are given below:
- A robot's comment never changes whose turn it is, or when the wait began.
- A contributor's answer to your request for details makes it your turn.
- The evening fits in your time, and has only items that are waiting on you, the oldest first.
- Once GitHub has said that your rate limit is used up, a run makes no call until its pause is over.
- A list says that it's incomplete if anything couldn't be fetched.

The proofs rely on three jobs that are only tested: reading GitHub's replies, recognizing a request, a promise or a link in someone's words, and saving files. The tests use a fake GitHub, and the program hasn't been run against the real one.

The rest of this section gives the details, and `stet prove --list-claims` prints the claims themselves. They say nothing of a run that panics.

### Turns
This part is about turns and waits before anything is set aside. The program turns each timeline into events, such as a request, a push or a failed check, and then replays them.

Proved for any events, in the order in which they're replayed:
- The turn is always the one that the table above gives, with the finer points in NOTES.md. It's never a contributor's unless a maintainer has asked or commented, it was made a draft, or a check has failed.
- The wait begins with the last event that changed whose turn it is or reopened the item, or else with the opening.
- A comment or review that leaves the turn where it was doesn't restart the wait, unless it swaps all the item's blockers for others.
- The first comment by a contributor after a request for details makes it your turn, at least until a maintainer acts. So does the author's first, whoever commented in between.
- A contributor's item isn't yours while your request for changes, or a label's request for details, still stands, unless a vote has answered a request for details and no maintainer has acted since. Taking off some other label withdraws neither.
- When it's written, a vote changes no turn and no wait, unless it answers a request for details. It can still matter later: on your own item, it lets your next request hand the turn to a contributor.
- When it's made, a dismissal changes no turn and no wait, unless a maintainer dismisses a request for changes that still stands. All it can do then is to make a contributor's turn yours, with a wait that begins there.
- Right after your promise or approval that asks for nothing, the item is yours or blocked. It then isn't a contributor's at least until a check fails, it's made a draft, or a maintainer asks for something or makes a comment that isn't a promise.

That a list has just the turn and the wait that the replay found is only tested. These rules are proved all the way from the fetched timelines:
- An account is a robot just if GitHub marks it as one, its name ends in `[bot]`, or your config names it. Robots' comments and reviews change no item's turn or wait.
- An answer to your request for details makes it your turn, if no maintainer has acted since. This leaves out a maintainer's own pull request.
- An item isn't a contributor's if your promise or approval is later than its failed checks, its being made a draft and all else that maintainers did, whatever dates its commits have.
- A contributor's item isn't yours if your request is the last thing that a person did, and has no commit below it in the timeline. This leaves out a request on a line of the code whose review the timeline lacks, and a timeline that an earlier version saved and that hasn't been read since.
- Reading a timeline again forgets none of the commits that it had.
- Only a contributor's comment that has a vote's text and is outside any review is read as a vote, and every such comment is.
- Every finished check of the latest commit becomes an event, dated no earlier than it finished.
- The links that are read from contributors' words name at most 20 blockers on an item. That they're the first 20, and that a run asks about no others, is only tested.
- An item only waits on blockers that were open when last read, and this project's items never wait on each other in a circle.

Those rules about answers, promises and requests hold for a review with any number of comments. They leave out some ties: anything done in the second of the opening, an answer in the same second as something that a maintainer did, and a check that fails in the same second as a promise.

Only tested:
- Reading GitHub's JSON, telling a comment from a review, and finding which events belong to one of them.
- Who counts as a maintainer.
- That a dismissed review is read as what it was, so that no earlier turn or wait changes.
- That a lost commit keeps its place and its time, and is remembered while its pull request is closed.
- Recognizing a request, a question, a promise, a vote or a link in someone's words. The rules above rely on this.
- Making the events for drafts, pushes and links.
- The dates given to commits, checks, comments on lines and blockers' closings. That includes ignoring a commit's date if it's in the future.
- That only links in a circle are ignored as circular, and that lifting one restarts no wait.

### Items that are set aside
Proved:
- Setting aside drops no item and changes no turn. It touches only your items, and can only make their waits begin later.
- A mark holds an item only if it has on record each time that a contributor was found to have come back. If the mark rests on an earlier version's list, this leaves out what that version dropped or dated differently, from before that list. That's a blank review that was dismissed, the dismissal of a review that it had fetched, and a review or a comment on a line whose writer has an earlier comment on record that the timeline no longer has.
- The rule for ending marks lets none outlast its date. It ends none sooner while the turn is yours, the wait hasn't restarted, and no contributor has come back.
- A label holds an item only if a maintainer has acted since a contributor was last found to have come back.
- Every contributor's comment or review is found as coming back, unless it's a vote.
- The replay finds each vote that answers a request for details, and a vote that's given as such an answer counts as coming back.
- Robots' comments and reviews change neither an item's hold nor its wait.
- `--aside` confirms only after a save that was given a mark for each item has reported success. `--aside` and `--back` pass every other item's mark to that save unchanged.

Only tested:
- That saving really writes the marks, and that they read back the same, even after a list, two runs at once or a power cut.
- That a list applies the rule for ending marks to each one, that an ended mark stays ended, and that a label sets aside all that it should.
- That a mark records just what the last list had read, and tells anything newer from it.
- Finding the other ways of coming back, and a turn that went away and came back, and passing on the votes that the replay found.
- Whether a contributor came back before or after a maintainer acted.
- That a vote that answers nothing ends neither a mark nor a label's hold, and that an earlier version's marks are kept and hide no new review.
- Where the wait begins afterwards, and which items `--aside` refuses.

### The evening
Proved:
- Its estimates add up to no more than `--time`.
- Each item that's waiting on you is either chosen or passed over, once, and no other is, such as one that's set aside. The longest wait comes first, and then the lower number. One is passed over only if it doesn't fit beside the chosen ones ahead of it.
- The printed evening has a heading for just the chosen items, in that order and with their estimates, below their true total. No title or other text can add a line.

Only tested: choosing each estimate, the counts in the first line, the lines below each heading, "No time for", and the `--all` list.

### The rate limit
Proved:
- All calls go through one function, which sends nothing during a pause. Nothing in a run shortens a pause.
- A reply that says that the limit is used up begins a pause. That lasts from a minute to a day, and within those bounds is no shorter than the reply asks.
- A run takes up the saved pause before its first call, and tries to save a new one when it has finished fetching. A saved pause reads back as the same time.

Only tested: working out the reset from the headers, that a pause is no longer than it need be, that two runs use the same file for the pause, and that they take turns. The pause is lost if it can't be saved, if the run is killed just before saving it, or if its file is damaged or deleted. The next run then makes one call, and pauses again.

### An out-of-date list
Proved:
- A list begins with INCOMPLETE, and the exit code isn't 0, unless every fetch of that run succeeded.
- If they all did, that run read the open items and every pull request's checks, and no timeline has changed since it was read, going by GitHub's list of items. It also asked about each blocker that it found, except this project's open items and those that it had already seen closed.
- An item is left out just if its timeline is missing or out of date.

Only tested: that a complete list isn't marked INCOMPLETE, reading every page of a reply even as its rows move, finding the blockers to ask about, noticing that one has closed a second time, naming what's left out, and saving the timelines.

### The fake GitHub
The tests also simulate failures of the network and the disk. The fake may differ from the real GitHub, and its least certain parts are the shapes of `blocked_by_added` and `review_dismissed` entries, how a rebase shows, that a comment's address tells it from a review in an older cache, that a timeline lists every review, that it lists a commit where it was pushed, and that every change, such as editing a comment, shows in the list of items. One that doesn't is missed without a warning, until the item changes again.

## Finding your way in the code
src/main.stet hands over to list_command.stet or mark_commands.stet. These are the jobs in making a list, and the modules of src/ that do them.

| Job | Modules |
|-|-|
| Fetch what has changed, and cache it | fetching, sync, github, api, cache, project, lost_commits |
| Turn each timeline into events | history, roles, commit_dates, checks, blocker_limit |
| Read the words in it | wording, sentences, prose |
| Replay the events, to find whose turn it is | standings, turns, past_links |
| Set items aside | aside, steps, marks, labels, state |
| Choose the evening, and print it | evening, report |

src/legacy.stet has the allowances for what earlier versions saved. Each claim is at the top of the function that it's about, or in a `pub proof fn` if it compares two calls. The terms and lemmas that claims use are in src/proofs/, or at the end of a module that has only a few.

A module's tests are beside it. Those that run the whole command are in src/main.tests and src/scenes/, and the scripts in test/ try the built program. A change has to pass `stet prove --thorough`, and then `stet test --thorough --scripts`.
