# Reviews

## 2027-01-08, of 0eb47b8
I ran the built program against a fake GitHub of my own, with about 50 wordings, blockers that close, reopen and form circles, votes, labels, odd options, configs, titles and dates, slow and failing calls, and the gaps listed at the end. I didn't try the real GitHub, or an earlier version's cache.

These held up: 30 `--aside` commands and 10 lists at once, files cut short, linked folders, the rate limit's pause, `--until 9999-12-31`, 600 items of 90 comments (2 s), and 100 hostile comments of 64 KB (8 s at worst).

### Bugs, worst first
ann is the maintainer. Unless a case says otherwise, bob opened the issues #1, #2 and #3 on day 1, the answer is what `--all` says of #1, and the list exits 0 with no warning.

1. **A polite promise hands the item to the contributor.** On day 2 ann writes "Please bear with me, I'll fix it next week." or "I'll fix it, please be patient."
   - Right: waiting on you, since day 1. She has promised, and asked for no details or changes (rule 7). "I'll fix it. Please be patient." does get that answer.
   - Seen: "Waiting on a contributor …, since ann asked for details". It's in no evening, while bob waits for the fix.

2. **A denial makes a link, or leaves one standing.** NOTES.md says that a denial lifts a link.
   - On day 2 ann writes "This isn't in any way blocked by #2.", "It's not yet blocked by #2.", "Nothing depends on #2." or "This is no longer blocked by #3 or waiting on #2." Right: waiting on you, since day 1. Seen, for each: "Waiting on #2 …, since ann said that #2 blocks it".
   - On day 2 ann writes "Blocked by #2 and #3.", and on day 5 "No longer blocked by #2 or #3." Right: waiting on you, since day 5. Seen: "Waiting on #3".

3. **Words about another item's blocker are applied to this one.** Neither text below says that #1 is blocked, and NOTES.md has "This blocks #3" do nothing.
   - On day 2 ann writes "Note that #3 is blocked by #2." on #1. Or #1 is her roadmap, whose description has the line `- [ ] #3 (blocked by #2)`. Right: waiting on you, since day 1. Seen: "Waiting on #2", so it's in no evening.
   - It lifts links too. On #1, ann writes "Blocked by #2." on day 2, and "#3 is not blocked by #2." on day 3. Right: waiting on #2. Seen: waiting on you, "since ann said that #2 no longer blocks it".

4. **Closing one item of a circle restarts the other's wait, and ends its mark.** Here #3 is opened on day 5. On day 2 ann writes "Blocked by #2." on #1, and "Blocked by #1." on #2. A list has #1 waiting on you since day 1, and says that its link is ignored. On day 30 ann closes #2.
   - Right: still since day 1. Links in a circle block nothing, so the turn never changed hands. If ann had run `--aside 1`, it's still set aside (rule 14).
   - Seen: "since its blocker #2 was closed" on day 30. `--time 15m` now chooses the younger #3, and passes over #1. The mark has ended.

5. **Ticking one box in a list of blockers drops the rest.** #1's description is `Depends on:\n- [ ] #2\n- [ ] #3`, and it's waiting on both. #2 is closed, and its line is edited to `- [x] #2`.
   - Right: waiting on #3, which is open. The list comes straight below "Depends on:", as NOTES.md asks.
   - Seen: waiting on you, since day 1, so it leads the evening.
   - Other such lists are lost too. In a comment of ann's, `Depends on:\n1. #2\n2. #3` and `Depends on:\n+ #2\n+ #3` name nothing, and `Depends on:\n- #2 (parser)\n- #3 (lexer)` names only #2. Each should name both.

6. **A quoted question counts as ann's own if it runs on to a second line.** On day 2 ann writes `> Is this\nreally a bug?\n\nYes. I'll fix it.`
   - Right: waiting on you. In Markdown both lines are in the quotation, and NOTES.md says that quotations don't count.
   - Seen: "Waiting on a contributor …, since ann asked for details".

7. **Labels ignore case only from A to Z.** `aside_labels` is `["à revoir"]`, and on day 2 ann puts "À revoir" on #1.
   - Right: "Set aside by a label", since README.md says that both lists ignore case.
   - Seen: waiting on you. Likewise "Нужны детали" asks for nothing when `details_labels` is `["нужны детали"]`.

### For the owner to decide
I saw each of these. They may be meant, but could hurt a user.

README.md doesn't warn of these:
- **A mark can hide a comment that no list has shown.** #1 is marked, and bob writes "This now deletes my files." A list on a slow tracker is stopped by Ctrl-C after 13 s, having printed nothing. ann runs `--aside 1,2`, and #1 stays set aside. The same happens if that list is still running, though 3 s into it #1 does come back. Has such a list "read" the comment, for rule 12?
- **Three timelines that always fail keep all later items unread.** Of 20 items, #2, #5 and #9 answer 502. Three runs in a row each left out #10 to #20 as well. The lists do say INCOMPLETE.
- **Tidying away an answered label withdraws a newer question.** ann puts on "needs info", and bob answers. She writes "Thanks. Which version?" and takes the label off. It's waiting on her.
- **A request that a push has met can still be answered by a vote.** ann writes "Can you add a test?", bob pushes, and ann requests changes with no text. A "+1" 16 days later hands her the unchanged pull request.
- **A label hides the author's answer if it's a vote.** On a "help wanted" item ann asks "Does it happen on 2.0?", cy answers, and ann thanks cy. bob's "Same here." leaves it set aside. This is NOTES.md's second open question.
- Without `maintainers`, a collaborator's "needs info" on #1 stops counting when #2, the only item that they wrote on, is closed.
- When a blocker is closed on day 3 and reopened on day 30, the wait on it dates from the link on day 2.
- "Blocked by issues #2 and #3", "Blocked by pull request #2" and `Blocked by [the parser](the address of #2)` name no blocker. "Please upload a log." and "Which version?🙂" ask nothing. A "?" in a table's cell or in `<pre>` does ask.
- `--aside 1 --aside 2` marks and confirms only #2.

README.md names these gaps, and each is as it says:
- They can hide an item that's yours: a circle through another project, a backdated commit under a label, an edit that doesn't show in the list of items, and a link whose text is `#2` but whose address is elsewhere.
- They can hand you one that isn't: your own commit on a contributor's pull request, two checks with one name, a canceled rerun, a vote after a withdrawn request or under "Please rebase", a blocker that you may not see, and a renamed account's ending a mark.
