# Reviews

## 2027-01-06, at d6afe23

One small bug, and none in handing a case over.

### Bug: a text that shows nothing is accepted, and its verdict hides unrelated posts

**Input,** on a fresh server. Each text is one left-to-right mark, which is invisible. People paste such
a character to post just a picture on a forum that demands some text.

    forum  POST /reports {"post": "p1", "text": "\u200e", "reason": "sexual", "reporter": "rita", "views": 0}
    ann    POST /claims
    ann    POST /cases/1/decision {"verdict": "remove"}
    forum  POST /reports {"post": "p2", "text": "\u200e", "reason": "other", "reporter": "sam", "views": 0}

**The right answer** is 400 for both reports, as it is for `"\u200b"`. NOTES.md says "A blank text is
refused, since a verdict on it would cover every post that has only a picture."

**What it did:** both got 201. The forum was told to hide p2, which no moderator saw, and Sam's report
was upheld. The same happened with `"\u200c"`, `"\u200d"`, `"\u3164"` and `"\ufe0f"`.

### For the owner to decide

Each of these follows the written rules, was seen on the built server, and could hurt a user.

1. **A report of danger can restore a hidden post.** A post is removed, then edited to a text that was
   kept, and reported for `child_safety`. That request reopens the text, and also tells the forum to
   restore the post, since the keep stands. Should it stay hidden until the reopened case is decided?
2. **A reporter can't raise their reason.** Rita reports a post for spam, and then for `child_safety`.
   She gets 200, the priority stays 100, and moderators see only spam.
3. **Ignoring case and line breaks can change the meaning.** Turkish `SIK` ("frequent") is hidden with
   the obscene `sik`, and can't be appealed if that verdict is final. `"Don't\nkill him"` is a copy of
   `"don't kill him"`. Moderators see only whichever was reported first.
4. **An appeal that nobody can take gets 201.** With two moderators, Ann keeps a text and Bo removes it
   on appeal. The author's appeal then waits for a third moderator, and the reply doesn't say so.
5. **Renaming a moderator gives them their own appeals,** even from `ann` to `Ann` with the same token.
6. **A colleague can't refuse a handover, and isn't told of it.** Once Ann has handed Bo some spam, his
   next claim returns it as if it were the most pressing case, while a threat is free.

You have already accepted these, and they still happen:
- Thirty `child_safety` reports that arrive while a moderator reads a case of spam are all dismissed by
  the keep, and one more such report doesn't reopen the text.
- Once one person has drawn a keep from every moderator, someone else's `child_safety` report opens a
  case that nobody can take, and an appeal gets 409.
- With 256 MB full, a verdict on 60,000 copies with 200-byte ids hid 25,500 and stopped. The log said
  so, but the decision and `/healthz` got 200. The rest were hidden after a restart with more memory.
- Without revisions, a late report restores a removed threat.
- After a backup is restored, the forum can miss an action with no error.
- `example.com?v=Ab` is hidden with `example.com?v=aB`.
- Winning an appeal doesn't restore a post that was edited and reported since.

### What was tried, with no bug found

All of it was on the built server.
- **The rules:** 60,000 random reports, edits, claims, handovers, decisions and appeals, with 300 kills,
  against a new model. Statuses, priorities, holders, hidden posts and reliabilities all matched.
- **Handovers:** 20,000 mixed requests from 16 callers at once, and retried or reused keys. After a real
  15-minute wait and a restart: both claims lapsed, a swap at the same moment, an appeal handed to its
  decider, and a moderator who had left.
- **Input:** the routes as a stranger and in the wrong role, odd ids and cursors, and broken JSON.
- **Size:** 20,000 variants of one text, and one reporter with 60,000 open cases. Ranking those again
  took 2 seconds, during which a claim went by the old order.
- **Full memory,** at 256 MB: 4,371 cases claimed, handed over and removed with idempotency keys, a
  verdict on 100,000 copies with short ids, and restarts.
- **The data folder:** a link to it works, and a second server is refused. Writes get 503 once the
  journal is replaced. A damaged or shortened journal stops startup, except one cut short after a
  kill. The store takes that for a torn write, logs it, and starts without what was cut.
