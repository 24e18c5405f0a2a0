# Notes

## Rules that must always hold
1. A robot's comment, promise or approval never changes whose turn it is, resets the wait, sets an item aside or brings one back.
2. A contributor's answer to a request for details always returns the turn to me. The author's does so whoever commented in between.
3. The evening's estimates never add up to more than the time that I have.
4. My evening has only items that are waiting on me, and an older one is never passed over if it would have fit.
5. Once the tracker says that my rate limit is used up, it isn't called again until the limit resets.
6. I'm never shown an out-of-date list as if it were current.
7. Right after I promise or approve, asking for nothing, the item is never waiting on a contributor.
8. A comment or review that finds an item waiting on me, and leaves it so, never restarts my wait.
9. Nothing that a contributor writes on one item makes a run ask about more than 20 blockers.
10. No mark or label hides a contributor's coming back, or their answer to my request for details, if it's new. For a mark, that means that it was unread when I made the mark. For a label, it means that the timeline has it after a maintainer last acted.
11. A mark that was confirmed is never lost.
12. A comment that says anything more than a vote counts as an ordinary comment.
13. Dismissing a review changes no turn or wait from before the dismissal.
14. While I keep the cache, a push that a list has read never stops counting.

In all of these, an item that's set aside doesn't count as waiting on me, and an answer may be a vote.

## Other rules
These are the ones that neither SPEC.md nor README.md gives.

### Turns
- A maintainer's remark that asks nothing and replies to no question, such as "Confirmed, that's a bug", hands nothing over.
- Deleted accounts can't be told apart, so if an item's author is one, any of them counts as its author.
- Editing the item's description isn't an answer. Nor is a push, and it doesn't use up the author's chance to give one.
- A draft that was taken on counts as a draft again if it's made a draft anew. A push alone doesn't do that.
- If I take a draft on, request changes and then dismiss that request, the draft stays its author's.
- A dismissed review counts as a comment if the tracker has no record of what it was, or as nothing if it's also blank. No dismissal's message is read.
- Taking off a label that asks for details only withdraws the request. A draft, a failed check, a request for changes or another such label's request then still counts.
- A maintainer's own item is theirs, unless it's blocked, or a contributor has joined in and been asked or replied to. The same goes for a robot's item. A voter has joined in, but a vote never hands such an item to a contributor.
- A vote that answers a request for details settles only that. A request for changes or a failed check counts again once a maintainer acts.
- A contributor's review counts as a comment, whatever its verdict.
- A robot's labels, reviews, links and pushes neither ask nor answer. Any push clears the failed checks.

### Waits and dates
- One comment, or one review with all its comments on lines, doesn't restart the wait if it leaves the turn where it found it. The exception is lifting an item's last blocker and then naming another, which counts as changing hands. It doesn't if the new one is named first, or an old one is named again.
- A comment on a line of the code counts from when its review was sent, just before the review's verdict. If the timeline lacks that review, it counts from when it was written.
- A commit counts as a push by the item's author, unless a robot wrote it. Whatever its own date says, it stays between what people did before and after it in the timeline. One that's dated in the future takes the time of the last thing that a person did before it, and keeps that until the commits change.
- A commit that a list has read keeps its place and its time after the timeline loses it, even if the pull request was closed meanwhile. So the cache keeps closed pull requests' timelines. The rebase that lost it is still a coming back.
- Only the latest commit's checks are replayed, so a failure that a later push mended doesn't restart the wait. A canceled check isn't a failure.
- A check failed before a promise or an approval if it finished in an earlier second, whatever date its commit has.

### Reading words
- A maintainer's comment is a request if it has a question, or an English phrase such as "could you" or "please attach". Markdown's quotations, code and headings don't count, and nor does a full-width "？".
- A contributor's "any update?" isn't a question. An item opens with a question only if its title is one.
- A promise has to be about the writer. "Thanks for working on this", "A rebase will fix it", "I will not" and "I'll wait for you" promise nothing, and "I need more time" asks nothing.
- "We'll" counts as "we will", which promises only before "fix" or "look". "I'm going to" counts as "I'll", and so does "Will" at the start of a sentence or a line, even after an emoji, or after three dots. It doesn't in "Will will fix it", and nor does a "will" in lower case that carries on the line above. "Let me look" promises, unless it follows a denial.
- A name or code before "will" on its line makes it somebody else's, even with words such as "also" between.
- A promise or an approval that also asks for something in its own text is only a request. But the words after a promise, up to the next "please" or the sentence's end, don't make a "please" into one.
- "—", "–", "..." and "…" part words and clauses, even without spaces. Three dots end a sentence only before a space, and don't part an address.
- "+1 !" and a thumb with a skin tone aren't votes.

### Blockers
- GitHub's own "blocked by" links count, as do "blocked on", "waiting on" and "waiting for". A denial, such as "no longer blocked by #3" or "we don't depend on #3", lifts one. "This blocks #3" and "I don't think it's blocked by #3" do nothing, and a link in a description dates from the opening.
- A list of blockers has to come straight below "Depends on:", with no blank line between.
- A blocker that the author names uses one of their 20 places even if it's missing, closed or already linked. With none left they can still lift any blocker, and name one of their 20 again.
- An address names an item only if it begins with https:// and its host is that of the project's own web pages, as the tracker gives them, ignoring case and a leading "www.". Another port is another host. Any other address names nothing, and the items listed beside it still count.
- A blocker may be in another project. One that can't be found blocks nothing, and nor do links that form a circle. A link that a comment lifts while it's in a circle never counted, so lifting it restarts no wait.
- A blocker in another project counts as one that I may not see if the tracker answers 403 or 451, unless that's about the rate limit. Such a refusal for a blocker that's named as this project's makes the list incomplete, even if the item has been moved.

### Marks and labels
- Putting on a label that sets items aside, or taking it off, never changes whose turn it is. So it doesn't end an answer's hold on a blocked item.
- A label doesn't set aside a robot's item until a maintainer has acted.
- The list of open items says which labels an item has, and its timeline says since when. A label that the timeline never puts on was there from the opening. One that has gone with no entry, as a deleted label does, restarts no wait.
- A mark tells what's new by each entry's time, writer and kind, and a commit's address. So editing or deleting a comment isn't coming back, and a new commit is, whatever its date. But a vote that came after the mark ends it once it's edited to say more.
- A mark ends once a list finds that the turn is somebody else's, even if that's due to an edit or to another config. If nothing new in the item's own timeline ended it, that's only for good once a list has every timeline.
- A mark stays ended, and a wait that began there stays, even if the comment that ended it is deleted, or is a vote that an earlier version counted. That wait is dropped if the config comes to call its writer a robot or a maintainer.
- If I run `--back` or mark again before a list has read a contributor's comment, my command ended the old mark, so that mark restarts no wait.
- Closing an item doesn't end its mark, so `--back` still finds it. `--back` reads no config.
- An item that the last list left out can't be marked, and nor can any once the cache is deleted, until the next list. `--aside` and `--back` don't wait for a list that's fetching.
- With neither `HOME` nor `XDG_STATE_HOME` set, a list has no marks, and `--aside` and `--back` exit 1.

### Fetching
- Each run reads the list of open items (and the lately closed ones, if a blocker is closed), then changed timelines (oldest item first), then blockers, then the checks of every pull request.
- Each page of a list or a timeline but the last is read twice, in case its rows moved meanwhile. If they did, it's read from the start again, and after three tries it counts as unreadable.
- If the tracker can't be reached at all, the last list is shown, marked as incomplete.
- The list is also incomplete if the tracker doesn't give a pull request's latest commit, since its checks can't then be read.
- A run doesn't wait for the rate limit to reset. Lists that use the same tracker take turns.

### What an earlier version saved
- The next list reads again each pull request's timeline that an earlier version saved. Until then it has no dismissals. If that version didn't record which comments are in reviews, one is a vote only if its address tells it from a review.
- If that version didn't tell one post from another, all that one person wrote in one second counts as one review, until the timeline is read again.
- A mark that rests on an earlier version's list doesn't end because a review, a dismissal or some words from before that list now count differently, so long as the turn is still mine.
