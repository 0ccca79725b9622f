# Reviews

## 2027-01-06, at d6afe23

One small bug, and none in handing a case over.

### Bug: a text that shows nothing is accepted, and its verdict hides unrelated posts

**Input,** on a fresh server. Each text is one left-to-right mark, which is invisible. People paste such
a character to post just a picture on a forum that demands some text.

    forum  POST /reports {"post": "p1", "text": "\u200e", "reason": "sexual", "reporter": "rita", "views": 0}
    ann    POST /claims
    ann    POST /cases/1/decision {"verdict": "remove"}
    forum  POST /reports {"post": "p2", "text": "\u200e", "reason": "other", "reporter": "sam", "views": 0}

**The right answer** is 400 for both reports, as it is for `"\u200b"`. NOTES.md says "A blank text is
refused, since a verdict on it would cover every post that has only a picture."

**What it did:** both got 201. The forum was told to hide p2, which no moderator saw, and Sam's report
was upheld. The same happened with `"\u200c"`, `"\u200d"`, `"\u3164"` and `"\ufe0f"`.

### For the owner to decide

Each of these follows the written rules, was seen on the built server, and could hurt a user.

1. **A report of danger can restore a hidden post.** A post is removed, then edited to a text that was
   kept, and reported for `child_safety`. That request reopens the text, and also tells the forum to
   restore the post, since the keep stands. Should it stay hidden until the reopened case is decided?
2. **A reporter can't raise their reason.** Rita reports a post for spam, and then for `child_safety`.
   She gets 200, the priority stays 100, and moderators see only spam.
3. **Ignoring case and line breaks can change the meaning.** Turkish `SIK` ("frequent") is hidden with
   the obscene `sik`, and can't be appealed if that verdict is final. `"Don't\nkill him"` is a copy of
   `"don't kill him"`. Moderators see only whichever was reported first.
4. **An appeal that nobody can take gets 201.** With two moderators, Ann keeps a text and Bo removes it
   on appeal. The author's appeal then waits for a third moderator, and the reply doesn't say so.
5. **Renaming a moderator gives them their own appeals,** even from `ann` to `Ann` with the same token.
6. **A colleague can't refuse a handover, and isn't told of it.** Once Ann has handed Bo some spam, his
   next claim returns it as if it were the most pressing case, while a threat is free.

You have already accepted these, and they still happen:
- Thirty `child_safety` reports that arrive while a moderator reads a case of spam are all dismissed by
  the keep, and one more such report doesn't reopen the text.
- Once one person has drawn a keep from every moderator, someone else's `child_safety` report opens a
  case that nobody can take, and an appeal gets 409.
- With 256 MB full, a verdict on 60,000 copies with 200-byte ids hid 25,500 and stopped. The log said
  so, but the decision and `/healthz` got 200. The rest were hidden after a restart with more memory.
- Without revisions, a late report restores a removed threat.
- After a backup is restored, the forum can miss an action with no error.
- `example.com?v=Ab` is hidden with `example.com?v=aB`.
- Winning an appeal doesn't restore a post that was edited and reported since.

### What was tried, with no bug found

All of it was on the built server.
- **The rules:** 60,000 random reports, edits, claims, handovers, decisions and appeals, with 300 kills,
  against a new model. Statuses, priorities, holders, hidden posts and reliabilities all matched.
- **Handovers:** 20,000 mixed requests from 16 callers at once, and retried or reused keys. After a real
  15-minute wait and a restart: both claims lapsed, a swap at the same moment, an appeal handed to its
  decider, and a moderator who had left.
- **Input:** the routes as a stranger and in the wrong role, odd ids and cursors, and broken JSON.
- **Size:** 20,000 variants of one text, and one reporter with 60,000 open cases. Ranking those again
  took 2 seconds, during which a claim went by the old order.
- **Full memory,** at 256 MB: 4,371 cases claimed, handed over and removed with idempotency keys, a
  verdict on 100,000 copies with short ids, and restarts.
- **The data folder:** a link to it works, and a second server is refused. Writes get 503 once the
  journal is replaced. A damaged or shortened journal stops startup, except one cut short after a
  kill. The store takes that for a torn write, logs it, and starts without what was cut.

## 2027-01-06, second review, at bc4699a

This looked where the first didn't. It found one more small bug, and no lost data. The program hasn't
changed since, so the bug above is still open.

### Bug: a short text and its close variant get separate cases if they start differently

**Input,** on a fresh server:

    forum  POST /reports {"post": "p1", "text": "hate you", "reason": "harassment", "reporter": "rita", "views": 0}
    forum  POST /reports {"post": "p2", "text": "I hate you", "reason": "harassment", "reporter": "sam", "views": 0}
    forum  POST /reports {"post": "p3", "text": "Go back to your village", "reason": "hate", "reporter": "tom", "views": 0}
    ann    POST /claims

**The right answer** is that p1 and p2 share a case at 2000, and Ann is given it, as happens if p2 is
`"hate youu"`. README.md says that close texts "share nearly half of their runs of four characters", and
both pairs share 4 of their 5. NOTES.md lets a borderline variant be missed, but 80% isn't borderline.

**What it did:** p1 and p2 got a case each, at 1000, and Ann was given p3's case, at 1500. The same
happened with `"kill you"` and `"I kill you"`, and with `"moron"` and `"u moron"`.

It isn't the estimate's bad luck. Of 500 random texts of seven letters, 458 weren't grouped with a copy
that had a letter added in front, and none was missed with the letter at the end. Texts of 43 letters,
also sharing 80%, were never missed. It goes the other way too: `"scam"` and `"scat"` share no run, and
were put in one case.

### For the owner to decide

Each of these follows the written rules, was seen on the built server, and could hurt a user.

1. **An author can dodge a removal by editing.** A threat with 1,000 views is reported, at 33000. It's
   edited to something harmless, and a friend reports that, so the threat's case falls to 3000. Removing
   it then hides nothing. If the author has put the threat back, it shows until it's reported again,
   since a report is the forum's only way to tell of an edit.
2. **A `restore` doesn't say which revision was cleared,** and an appeal can't give one. So a forum that
   lets a hidden post be edited will restore whatever it says by the time that the appeal is won.
3. **One author's appeal uses up everyone's.** Two people post the same text, and it's removed. The first
   appeals with "lol". The second, who has a real explanation, gets 409 `under_appeal`, and then 409
   `final` once the first has lost. No moderator sees their statement.
4. **Reliability is easy to raise.** Reporting 100 copies of a text that's already removed gives 98, with
   no moderator involved. And reporting plain spam for `child_safety` puts it ahead of a threat, and
   counts as upheld when the spam is removed.
5. **Unrelated links to one site add up as variants.** Sixty different YouTube links, each reported once
   for spam, made one case at 6000, ahead of a `child_safety` report at 5000.
6. **A text with half of a surrogate pair can't be reported.** It gets 400. A forum in JavaScript can send
   one by cutting a long post in the middle of an emoji.

### What was tried, with no bug found

All of it was on the built server.
- **Older data:** 30 random histories from the builds at f9c4b05 and e31b8dd, killed or stopped. Every
  case, post, reporter and action read the same after the upgrade, and hidden posts and counts of reports
  were right after 18,000 more random steps. Also an upgrade while a verdict on 20,000 copies was
  spreading, and one with memory full. Going back afterward was refused, and left the data as it was.
- **A full disk,** imitated by a limit on file size, while a verdict on 20,000 copies was spreading.
  Writes got 507, though `/healthz` got 200. Once there was room, each post was hidden once, with no restart.
- **Full memory,** at 256 MB: restarts with 100,000 small cases, 8,000 renewals with keys, cases of 100
  wordings, and ranking a reporter's 3,000 cases again.
- **Variants:** 3,000 pairs of longer texts against their exact share of runs, with none missed from 60%
  up and none grouped under 30%. Among 10,000 posts with one signature, a lead with `!` added always
  joined that lead's case, if it had room.
- **Size:** the texts that are slowest to normalize took 34 ms at most, and 64 callers at once all got
  201. A verdict with 60,000 reporters took 10 seconds to weigh their other reports again.
- **The rest:** pages of the queue across ties, a decision and a kill; ids with slashes, escapes and
  accents; odd numbers in JSON; malformed token settings; and one key sent by 16 callers at once.
