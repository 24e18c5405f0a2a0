# Notes

## Open questions
- Should a draft that I approved on day 2 wait since day 1 once a push dismisses the approval? The ticket's case 4 says so. But the draft was its author's until day 2, and waits from then before the dismissal. Rule 17 outranks the case, so it stays day 2.

## Rules that must always hold
1. A robot's comment never changes whose turn it is or resets the wait.
2. A contributor's answer to a request for details always returns the turn to me.
3. The evening's estimates never add up to more than the time that I have.
4. My evening has only items that are waiting on me, and an older one is never passed over if it would have fit.
5. Once the tracker says that my rate limit is used up, it isn't called again until the limit resets.
6. I'm never shown an out-of-date list as if it were current.
7. Right after I promise or approve, asking for nothing, the item is never waiting on a contributor.
8. A robot's promise or approval never takes a turn for me.
9. The author's answer to my request returns the turn to me, whoever commented in between.
10. A comment or review that finds an item waiting on me, and leaves it so, never restarts my wait.
11. Nothing that a contributor writes on one item makes a run ask about more than 20 blockers.
12. No mark hides a contributor's coming back that was unread when I made it, and no label hides one that came after a maintainer last acted. For a label, "after" goes by the timeline's order.
13. A robot's comment never sets an item aside or brings it back.
14. A mark that was confirmed is never lost.
15. A comment that says anything more than a vote counts as an ordinary comment.
16. The rules about votes change no turn, wait or wording on an item whose timeline has none.
17. Dismissing a review changes no turn or wait from before the dismissal.
18. While I keep the cache, a push that a list has read never stops counting.
19. No mark or label hides a new answer to my request for details, even a vote.

An item that's set aside doesn't count as waiting on me, in any rule. A vote isn't a contributor's coming back, except that for marks and labels, one that answers a request for details is.

## Other rules
- Not every reply of a maintainer's hands over the turn. A request does, and so does a reply to a contributor's question. "Confirmed, that's a bug" leaves the turn where it was.
- An answer returns the turn even on a blocked item, a draft or a failing pull request, and the turn stays there until a maintainer acts.
- Deleted accounts can't be told apart, so if an item's author is one, any of them counts as its author.
- Editing the item's description isn't an answer. Nor is a push, and it doesn't use up the author's chance to give one.
- A maintainer's comment is a request if it has a question, or an English phrase such as "could you" or "please attach". Markdown's quotations, code and headings don't count, and nor does a full-width "？".
- A maintainer's promise, such as "I'll fix it", or their approval, keeps the turn or takes it back. It sets aside the checks that have failed so far, and the pull request's being a draft. An open blocker still holds the item, and a check that fails afterwards hands it over.
- A promise has to be about the writer. "Thanks for working on this", "A rebase will fix it", "I will not" and "I'll wait for you" promise nothing, and "I need more time" asks nothing.
- "We'll" counts as "we will", which promises only before "fix" or "look". "I'm going to" counts as "I'll", and so does "Will" at the start of a sentence or a line, even after an emoji, or after three dots. A "will" in lower case that carries on the line above doesn't. "Let me look" promises, unless it follows a denial.
- A name or code before "will" on its line makes it somebody else's, even with words such as "also" between. A word in "-ly" is told from a name by its ending.
- "—", "–", "..." and "…" part words and clauses, even without spaces. Three dots end a sentence only before a space, and don't part an address.
- A draft that was taken on counts as a draft again once a maintainer asks for details or changes, or it's made a draft anew. A push alone doesn't do that.
- A promise or an approval that also asks for something in its own text is only a request. But the words after a promise, up to the next "please" or the sentence's end, don't make a "please" into one.
- A dismissed review counts as what it was, by the tracker's record of the dismissal. With no record it's a comment, or nothing if it's blank.
- A maintainer's dismissal of a request for changes withdraws just that request, from then on. A request for details, another review's request, a reply, a draft or a failed check still counts, and so does an answer's hold on the turn. A draft that I had taken on before the request stays its author's. Other dismissals change nothing, and no dismissal's message is read.
- Taking off a label that asks for details only withdraws the request. A draft, a failed check, a request for changes or another such label's request then still counts.
- A contributor's "any update?" isn't a question. An item opens with a question only if its title is one.
- The wait restarts only when the turn changes hands, the item is reopened, or a contributor's coming back ends a label's hold or a mark with no date. One comment, or one review with all its comments on lines, that leaves the turn where it found it doesn't restart it. Dates are in UTC.
- The one exception is lifting an item's last blocker and then naming another, which counts as changing hands. It doesn't if the new one is named first, or an old one is named again.
- In a timeline that an earlier version saved, all that one person wrote in one second counts as one review, until it's read again.
- A maintainer's own item is theirs, unless it's blocked, or a contributor has joined in and been asked or replied to. The same goes for a robot's item.
- A robot's labels, reviews, links and pushes neither ask nor answer. Any push clears the failed checks.
- A contributor comes back by commenting, pushing, asking for a review, marking a draft ready or reopening. Their review counts as a comment.
- A vote is a contributor's comment whose whole text is "+1", ":+1:", "👍" (with or without U+FE0F), "me too", "same here" or "bump", ignoring case, white space around it and any run of "." and "!" at its end. "+1 !" and a thumb with a skin tone are other wordings. A review, a comment on a line and a description are never votes.
- A vote that answers a request for details settles only that. A request for changes or a failed check counts again once a maintainer acts.
- On a maintainer's or a robot's item, a voter has joined in, and can be asked for something. A vote never hands such an item to a contributor.
- The next list reads again each pull request's timeline that an earlier version saved. Until then it has no dismissals, and a comment there is a vote only if its address tells it from a review.
- A comment on a line of the code counts from when its review was sent, just before the review's verdict. If the timeline lacks that review, it counts from when it was written.
- A commit counts as a push by the item's author, unless a robot wrote it. Whatever its own date says, it stays between what people did before and after it in the timeline. One that's dated in the future takes the time of the last thing that a person did before it, and keeps that until the commits change.
- A commit that a list has read keeps its place and its time after the timeline loses it, even if the pull request was closed meanwhile. So the cache keeps closed pull requests' timelines. The rebase that lost it is still a coming back.
- Only the latest commit's checks are replayed, so a failure that a later push mended doesn't restart the wait. A canceled check isn't a failure.
- A check failed before a promise or an approval if it finished in an earlier second, whatever date its commit has.
- GitHub's own "blocked by" links count, as do "blocked on", "waiting on" and "waiting for". A denial, such as "no longer blocked by #3" or "we don't depend on #3", lifts one. "This blocks #3" and "I don't think it's blocked by #3" do nothing, and a link in a description dates from the opening.
- A blocker that the author names uses one of their 20 places even if it's missing, closed or already linked. With none left they can still lift any blocker, and name one of their 20 again.
- An address names an item only if it begins with https:// and its host is that of the project's own web pages, as the tracker gives them, ignoring case and a leading "www.". Another port is another host. Any other address names nothing, and the items listed beside it still count.
- A list of blockers has to come straight below "Depends on:", with no blank line between.
- A blocker may be in another project. One that can't be found blocks nothing, and nor do links that form a circle. A link that a comment lifts while it's in a circle never counted, so lifting it restarts no wait.
- A blocker in another project that the tracker refuses to show (403 or 451) counts as one that can't be found. A reply about the rate limit isn't such a refusal. One for a blocker that's named as this project's makes the list incomplete, even if the item has been moved.
- An item that's too long for the evening is passed over for younger ones that fit, and named below the list.
- Of two items that have waited equally long, the lower number comes first. `--time` is rounded down to whole minutes.
- Each run reads the list of open items (and the lately closed ones, if a blocker is closed), then changed timelines (oldest item first), then blockers, then the checks of every pull request.
- Each page of a list or a timeline but the last is read twice, in case its rows moved meanwhile. If they did, it's read from the start again, and after three tries it counts as unreadable.
- An item whose timeline has changed but couldn't be read is left out of the list, which says so. If the tracker can't be reached at all, the last list is shown, marked as incomplete.
- The list is also incomplete if the tracker doesn't give a pull request's latest commit, since its checks can't then be read.
- A run doesn't wait for the rate limit to reset. The pause that it leaves for later runs is between a minute and a day.
- Lists that use the same tracker take turns.
- Putting on a label that sets items aside, or taking it off, never changes whose turn it is. So it doesn't end an answer's hold on a blocked item.
- A label doesn't set aside a robot's item until a maintainer has acted.
- The list of open items says which labels an item has, and its timeline says since when. A label that the timeline never puts on was there from the opening. One that has gone with no entry, as a deleted label does, restarts no wait.
- A mark tells what's new by each entry's time, writer and kind, and a commit's address. So editing or deleting a comment isn't coming back, and a new commit is, whatever its date. But a vote that came after the mark ends it once it's edited to say more.
- A mark ends once a list finds that the turn is somebody else's, even if that's due to an edit or to another config. If nothing new in the item's own timeline ended it, that's only for good once a list has every timeline.
- A mark that rests on an earlier version's list doesn't end because a review, a dismissal or some words from before that list now count differently, so long as the turn is still mine.
- A mark stays ended, and a wait that began there stays, even if the comment that ended it is deleted, or is a vote that an earlier version counted. That wait is dropped if the config comes to call its writer a robot or a maintainer.
- If I run `--back` or mark again before a list has read a contributor's comment, my command ended the old mark, so that mark restarts no wait.
- Closing an item doesn't end its mark, so `--back` still finds it.
- An item that the last list left out can't be marked, and nor can any once the cache is deleted, until the next list. `--aside` and `--back` don't wait for a list that's fetching.
- With neither `HOME` nor `XDG_STATE_HOME` set, a list has no marks, and `--aside` and `--back` exit 1.
