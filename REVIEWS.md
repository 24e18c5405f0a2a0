# Reviews
Of the bugs below, these have been fixed: 1 and 3 of the first review, and 1, 2, 3 and 9 of the second, apart from "will" after a mention or "and". README.md lists the rest.

## 2027-01-08, of 0eb47b8
I ran the built program against a fake GitHub of my own, with about 50 wordings, blockers that close, reopen and form circles, votes, labels, odd options, configs, titles and dates, slow and failing calls, and the gaps listed at the end. I didn't try the real GitHub, or an earlier version's cache.

These held up: 30 `--aside` commands and 10 lists at once, files cut short, linked folders, the rate limit's pause, `--until 9999-12-31`, 600 items of 90 comments (2 s), and 100 hostile comments of 64 KB (8 s at worst).

### Bugs, worst first
ann is the maintainer. Unless a case says otherwise, bob opened the issues #1, #2 and #3 on day 1, the answer is what `--all` says of #1, and the list exits 0 with no warning.

1. **A polite promise hands the item to the contributor.** On day 2 ann writes "Please bear with me, I'll fix it next week." or "I'll fix it, please be patient."
   - Right: waiting on you, since day 1. She has promised, and asked for no details or changes (rule 7). "I'll fix it. Please be patient." does get that answer.
   - Seen: "Waiting on a contributor …, since ann asked for details". It's in no evening, while bob waits for the fix.

2. **A denial makes a link, or leaves one standing.** NOTES.md says that a denial lifts a link.
   - On day 2 ann writes "This isn't in any way blocked by #2.", "It's not yet blocked by #2.", "Nothing depends on #2." or "This is no longer blocked by #3 or waiting on #2." Right: waiting on you, since day 1. Seen, for each: "Waiting on #2 …, since ann said that #2 blocks it".
   - On day 2 ann writes "Blocked by #2 and #3.", and on day 5 "No longer blocked by #2 or #3." Right: waiting on you, since day 5. Seen: "Waiting on #3".

3. **Words about another item's blocker are applied to this one.** Neither text below says that #1 is blocked, and NOTES.md has "This blocks #3" do nothing.
   - On day 2 ann writes "Note that #3 is blocked by #2." on #1. Or #1 is her roadmap, whose description has the line `- [ ] #3 (blocked by #2)`. Right: waiting on you, since day 1. Seen: "Waiting on #2", so it's in no evening.
   - It lifts links too. On #1, ann writes "Blocked by #2." on day 2, and "#3 is not blocked by #2." on day 3. Right: waiting on #2. Seen: waiting on you, "since ann said that #2 no longer blocks it".

4. **Closing one item of a circle restarts the other's wait, and ends its mark.** Here #3 is opened on day 5. On day 2 ann writes "Blocked by #2." on #1, and "Blocked by #1." on #2. A list has #1 waiting on you since day 1, and says that its link is ignored. On day 30 ann closes #2.
   - Right: still since day 1. Links in a circle block nothing, so the turn never changed hands. If ann had run `--aside 1`, it's still set aside (rule 14).
   - Seen: "since its blocker #2 was closed" on day 30. `--time 15m` now chooses the younger #3, and passes over #1. The mark has ended.

5. **Ticking one box in a list of blockers drops the rest.** #1's description is `Depends on:\n- [ ] #2\n- [ ] #3`, and it's waiting on both. #2 is closed, and its line is edited to `- [x] #2`.
   - Right: waiting on #3, which is open. The list comes straight below "Depends on:", as NOTES.md asks.
   - Seen: waiting on you, since day 1, so it leads the evening.
   - Other such lists are lost too. In a comment of ann's, `Depends on:\n1. #2\n2. #3` and `Depends on:\n+ #2\n+ #3` name nothing, and `Depends on:\n- #2 (parser)\n- #3 (lexer)` names only #2. Each should name both.

6. **A quoted question counts as ann's own if it runs on to a second line.** On day 2 ann writes `> Is this\nreally a bug?\n\nYes. I'll fix it.`
   - Right: waiting on you. In Markdown both lines are in the quotation, and NOTES.md says that quotations don't count.
   - Seen: "Waiting on a contributor …, since ann asked for details".

7. **Labels ignore case only from A to Z.** `aside_labels` is `["à revoir"]`, and on day 2 ann puts "À revoir" on #1.
   - Right: "Set aside by a label", since README.md says that both lists ignore case.
   - Seen: waiting on you. Likewise "Нужны детали" asks for nothing when `details_labels` is `["нужны детали"]`.

### For the owner to decide
I saw each of these. They may be meant, but could hurt a user.

README.md doesn't warn of these:
- **A mark can hide a comment that no list has shown.** #1 is marked, and bob writes "This now deletes my files." A list on a slow tracker is stopped by Ctrl-C after 13 s, having printed nothing. ann runs `--aside 1,2`, and #1 stays set aside. The same happens if that list is still running, though 3 s into it #1 does come back. Has such a list "read" the comment, for rule 12?
- **Three timelines that always fail keep all later items unread.** Of 20 items, #2, #5 and #9 answer 502. Three runs in a row each left out #10 to #20 as well. The lists do say INCOMPLETE.
- **Tidying away an answered label withdraws a newer question.** ann puts on "needs info", and bob answers. She writes "Thanks. Which version?" and takes the label off. It's waiting on her.
- **A request that a push has met can still be answered by a vote.** ann writes "Can you add a test?", bob pushes, and ann requests changes with no text. A "+1" 16 days later hands her the unchanged pull request.
- **A label hides the author's answer if it's a vote.** On a "help wanted" item ann asks "Does it happen on 2.0?", cy answers, and ann thanks cy. bob's "Same here." leaves it set aside. This is NOTES.md's second open question.
- Without `maintainers`, a collaborator's "needs info" on #1 stops counting when #2, the only item that they wrote on, is closed.
- When a blocker is closed on day 3 and reopened on day 30, the wait on it dates from the link on day 2.
- "Blocked by issues #2 and #3", "Blocked by pull request #2" and `Blocked by [the parser](the address of #2)` name no blocker. "Please upload a log." and "Which version?🙂" ask nothing. A "?" in a table's cell or in `<pre>` does ask.
- `--aside 1 --aside 2` marks and confirms only #2.

README.md names these gaps, and each is as it says:
- They can hide an item that's yours: a circle through another project, a backdated commit under a label, an edit that doesn't show in the list of items, and a link whose text is `#2` but whose address is elsewhere.
- They can hand you one that isn't: your own commit on a contributor's pull request, two checks with one name, a canceled rerun, a vote after a withdrawn request or under "Please rebase", a blocker that you may not see, and a renamed account's ending a mark.

## 2027-01-08, a second review, of 2811394
The code is the same, so the bugs above are still open. With another fake GitHub I tried dismissed reviews, rebases, moved items, a renamed project, marks during incomplete lists, odd settings, the caches of three earlier versions, and about 35 more wordings, mostly promises. I didn't try the real GitHub, so bugs 1, 2 and 4 say what my fake sent.

These held up: pages with cursors and gzip, replies that are cut short or aren't JSON, bad redirects, 250 checks on a commit, commits dated from year 1 to 9999, 200 items at 60 calls a run, a circle of 600 items (0.5 s), and votes and marks from the last version. In 300 random histories with marks and labels, neither deleting the cache nor adding robots' comments changed the final list.

### Bugs, worst first
ann is the maintainer. Unless a case says otherwise, bob opened each item on day 1, the answer is what `--all` says of #1, and the list exits 0 with no warning.

1. **Dismissing a review rewrites the past, and can hide a pull request that ann approved.** The review's `state` becomes "dismissed", and the timeline gains `review_dismissed`. GitHub can be set to do this to approvals on every push.
   - On day 2 bob asks "Is this right?", and on day 3 ann approves, with "Looks good." On day 20 pre-commit-ci[bot] pushes, and the approval is dismissed. Right: still waiting on you, since day 1, as nothing was asked of bob. Seen: "Waiting on a contributor …, since ann replied" on day 3. If it's bob who pushes, the wait restarts on day 20.
   - #1 is a draft. ann approves it on day 2, and bob's push on day 4 dismisses that. Right: waiting on you, since NOTES.md says that a push alone doesn't make it count as a draft again. Seen: on a contributor, since day 1.
   - ann requests changes on day 2, with "This leaks memory." bob pushes on day 20, and ann dismisses her review on day 21. Right: still since day 20, when the turn changed hands. Seen: since day 1, so `--time 30m` passes over a pull request that has waited since day 5.

2. **A rebase sends a waiting pull request to the back of the queue.** ann requests changes on day 2, and bob pushes on day 3. A list has it waiting on you since day 3. On day 30 bob rebases, so the timeline loses the old commits, and ends with the new ones and `head_ref_force_pushed`.
   - Right: still since day 3. The turn didn't change hands, and a list had read the first push.
   - Seen: "since bob pushed" on day 30. `--time 30m` now passes over it for a pull request that was opened on day 10.

3. **Promises are missed, and found where there are none.**
   - bob asks "Can this be fixed?" on day 2. On day 3 ann writes "Yes—I'll fix it.", "Hmm...I'll fix it." or "Yes, we'll fix it." Right: waiting on you, since day 1 (rule 7), as it is for "Yes — I'll fix it." and "Yes, we will fix it." Seen: "Waiting on a contributor …, since ann replied", so it's in no evening.
   - ann requests changes on day 2. On day 3 she writes "@bob will fix the tests.", "Emily will fix the tests.", "José will fix the tests.", "`git rebase main` will fix that." or "It's slow and will look odd." Right: waiting on a contributor, as it is for "Bob will fix the tests." NOTES.md says that a promise has to be about the writer. Seen: "Waiting on you …, since ann took it on".

4. **A blocker that has been moved stays closed once a list has seen it closed.** ann writes "Blocked by #2." on day 2. #2 is moved to ann/lib#7, so its old address answers 301. It's closed there on day 4, a list is run, and it's then reopened.
   - Right: waiting on #2 (rule 6), which is the answer once the cache is deleted.
   - Seen, in each later list: waiting on you, "since its blocker #2 was closed". A new comment on #1 doesn't mend it.

5. **A list that couldn't read a check or a blocker ends a mark for good.** On the pull request #1, ann asks "Which OS?" on day 2, bob answers on day 3, and "test" fails on day 4. She runs a list and `--aside 1`. A rerun passes on day 5, and she writes "Thanks." on day 6. The next list gets 502 for the checks, and is INCOMPLETE. The one after it is complete.
   - Right: "Set aside", as it is without the 502. Nobody came back, and the turn never changed hands (rule 14).
   - Seen: waiting on you, and the mark is gone. The same happens if, in place of the check, the blocker ann/lib#7 closes on day 5 and one list can't read it.

6. **Removing GitHub's own link from a circle restarts the wait, and ends the mark.** This is akin to bug 4 of the first review. On day 2 ann gives #1 GitHub's own link to #2, and writes "Blocked by #1." on #2. She runs a list and `--aside 1`, and removes the link on day 30.
   - Right: "Set aside", as it is when comments make and lift the link. It never blocked anything.
   - Seen: waiting on you, since day 30.

7. **A slash at the end of `GITHUB_API_URL` hides every mark.** ann runs `--aside 1` with `…/api/v3`, and later a list with `…/api/v3/`.
   - Right: "Set aside", since it's the same tracker.
   - Seen: waiting on you, and `--back 1` says "#1 has no mark". The mark is still there under the first spelling. A pause for the rate limit isn't shared either, so the tracker is called during it (rule 5).

8. **An underlined heading counts as a question.** ann writes `Why does it crash?\n---\nThe buffer is short. I'll fix it.`
   - Right: waiting on you, as it is with `## Why does it crash?`. NOTES.md says that Markdown's headings don't count.
   - Seen: "Waiting on a contributor …, since ann asked for details".

9. **With the first version's cache, a robot's comment ends a mark.** cy drafts "Nice." on a line of #1, and sends the review some hours later, on day 3. A list is run by the program as of 27ecc67. With today's program ann runs `--aside 1`, and a list has it set aside. stale[bot] then comments.
   - Right: "Set aside" (rules 1 and 13), as it is with today's cache or that of db8926e or b412cf6.
   - Seen: waiting on you, "since cy replied" on day 3, where its wait had been from day 1.

### For the owner to decide
I saw each of these. They may be meant, but could hurt a user.

These can hide an item that's yours:
- After a contributor's question, "I'm going to fix it.", "Let me look into it.", "Will do." and "Will merge tomorrow." are plain replies, and hand over the turn.
- `The "Overwrite?" prompt is wrong. I'll fix it.` and "We need more tests here. I'll add them." are requests. So is a question in a link's text, or below "-----Original Message-----" in a reply by mail.
- `~~This depends on #2 for now.~~` and `This is no longer\nblocked by #2.` each make a link.
- ann answers a title's question and closes the item. She later reopens it, with "On second thought, this is a bug." It's waiting on a contributor, "since ann reopened it".
- An answer that's written on a pull request's commit (`commit-commented`) isn't read.
- A "needs info" label that's deleted from the project goes on asking.

These can hand you one that isn't:
- After ann requests changes, "I'll close this if there's no reply.", "I'll need a stack trace." and "I'll be waiting for your fix." each take the turn back.
- A review that says "I'll look at the rest tomorrow." cancels its own "Can you rename this?" on a line.
- `Depends on ~~#2~~ and #3` names no blocker.
- A robot's commit is known only by its name in git. One by "github-actions", or by "Kite CI" when `robots` is `["kite-ci"]`, is shown as "bob pushed", and ends a request for changes.
- If ann marks an item after a list that couldn't read its checks, the next list ends the mark for a failure and a rerun that are weeks old, even if she saw them before she deleted the cache.

And two others:
- Once a renamed project is listed by its new name, its marks are gone without a warning. A circle through an address with the old name isn't noticed, and hides both items.
- Without a token, a stranger's three issues that each name 20 missing blockers use up every run. No check is read, and every list is INCOMPLETE.
