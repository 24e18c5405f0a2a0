# Notes

## Open questions
- **Which tracker?** SPEC.md names none. The program speaks GitHub's REST API.
- **Does every reply of the maintainer's hand over the turn?** Here it doesn't. A request does, and so does a reply to a contributor's question. "Confirmed, that's a bug" leaves the turn where it was, since hiding an item that needs the maintainer is worse than showing one that doesn't.
- **Does an answer return the turn even on a blocked item, a draft or a failing pull request?** SPEC.md says "always", so it does, and the turn stays there until a maintainer acts.
- **What if the oldest item is too long for the evening?** It's passed over for younger ones that fit, and named below the list.

## Rules that must always hold
1. A robot's comment never changes whose turn it is or resets the wait.
2. A contributor's answer to a request for details always returns the turn to me.
3. The evening's estimates never add up to more than the time that I have.
4. My evening has only items that are waiting on me, and an older one is never passed over if it would have fit.
5. Once the tracker says that my rate limit is used up, it isn't called again until the limit resets.
6. I'm never shown an out-of-date list as if it were current.
