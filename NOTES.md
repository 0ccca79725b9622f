# Notes

## Open questions about the spec

None.

## Rules that must always hold

1. Reporting a post again doesn't make my report count twice.
2. My post is hidden or restored only by a moderator's verdict on its own text: either on an
   identical copy, or on a variant that the moderator confirmed.
3. My appeal, or a reopened case, never goes to a moderator who has already decided on that text, even
   by a handover.
4. A moderator is given the most pressing case that they may take, unless a colleague hands them one,
   and nobody else decides it while they hold it.
5. The forum hears of every post to hide or restore, in order, even across a crash.
6. My reliability reflects the standing verdict on each of my reports that has been judged, once each.
   A keep doesn't judge a report that comes after it, unless it's final and the reason is answered.
7. A text that I report or appeal stays in the queue until a moderator decides on it.
8. Moderators see how many reports gave each reason, but not that I made one.
9. A report of an older revision of my post never hides it, restores it or changes which text it's
   judged by, even after a crash.
10. A post's revision never goes down.
11. No text that's reported drops out of the queue because its case was too large.
12. If my report of a kept text is filed with a reason that no keep has answered, that text is in the
    queue until another moderator decides on it, even across a crash.
13. While my report waits, it counts neither for nor against me.
14. Reopening a text never hides or restores a post. Only the verdict does.
15. A reason that a keep has answered stays answered.
16. A kept text is reopened only by a report that starts to wait, and only if its reason isn't answered
    or five different people's reports are waiting.
17. Once I've handed a case over, my colleague holds it and I don't, even after a crash.
18. Nobody but me can hand over a case that I hold.
19. A handover never leaves me holding two cases.
20. If I report a post again for a graver reason that no keep has answered, moderators are shown that
    reason, and my report still counts once.
21. A report that moves my hidden post to a text that's then in the queue never restores it, even after
    a crash.
22. A report of a blank text is refused, and changes nothing.

## Other rules that a user would notice

The owner has settled these:
- Normalizing ignores only differences that can't change the meaning, since a decision spreads to the
  copies unseen. Punctuation, accents and digits count, and so does the case of a word with a slash.
- Either verdict can be appealed, since a mistaken "keep" would otherwise protect a text forever. A
  verdict is final once an appeal or a reopened case has upheld it. One that was overturned can be
  appealed again, to a third moderator, and waits if there is none.
- A variant that a decision doesn't mention isn't confirmed, so it goes back to the queue. It may have
  joined the case after the moderator read it.
- Once every moderator has decided on a text, its reopened case waits for a new moderator, and it can't
  be appealed meanwhile. One person can bring that about, by giving a graver reason after each keep.
- Giving a case back doesn't skip it: the next claim returns it, if it's still the most pressing.
- Priorities stay visible, even where one gives away a reliability, as that of a case with one report
  does. Only who reported is kept from moderators.
- An appeal stays with the text that was appealed, so winning it doesn't restore a post that has been
  edited and reported since. The new text is an ordinary case, which may go to the same moderator.
- Case is ignored in a word with no slash, even if it's a link. So `example.com?v=aB` takes the
  verdict on `example.com?v=Ab`.
- The cursor for actions is a plain count. Asking for those after a number that doesn't exist yet gets
  409 `cursor_ahead`, and the forum should then read them again from 0. A restored backup may give no
  such error, so README.md says what to do then.

The rest are as built:
- A malformed report, such as a blank one, gets 400 even if its revision is stale too.
- If a post's text has changed, a repeated report replaces the earlier one, whatever its reason. That
  one then stops counting toward its old case and toward the reporter's record.
- Other people's reports stay with the text that they reported, which stays in the queue.
- A hidden post that's edited stays hidden until its new text has a verdict. One that a keep was about
  to restore counts as hidden, if its edit is reported first.
- A hidden post that waits for a case which no moderator may take stays hidden until there's one who
  may, or it's edited and reported again.
- A post's view count is the highest that any accepted report gave.
- A later copy of a decided text takes the verdict at once and opens no case of its own, even during
  an appeal or a reopened case.
- A report that follows an edit back to a kept text waits like a new one, though that keep had
  dismissed it before. One that follows an edit away no longer counts toward the five people.
- Until a kept text is reopened or appealed, its waiting reports show in its decided case, and add to
  that case's priority unless it was an appeal or reopened. The case stays out of the queue.
- A keep of a text whose reports have all followed edits away answers nothing.
- A keep that was saved before texts could be reopened answers every report that was saved under its
  text, even one that came after it.
- An appeal covers one wording and all of its copies. Variants that were confirmed along with it
  keep their verdict, and are appealed separately. Overturning a verdict also corrects reliability.
- A moderator holds one case at a time. A lapsed claim is still good, for a decision or a handover,
  until someone else takes the case, or its holder claims again or is handed another.
- A handover to a name that isn't another moderator's gets 400 `not_a_colleague`. A path whose case id
  isn't a number gets 404 before `to` is looked at, as on the other routes.
- A decision updates 500 rows before it's answered, or none if the store has no room for them, and
  the rest just after. Its posts come first, then its reports, and then the weights of those
  reporters' other reports.
- A case's text is counted once for each wording, as it was first reported. Once a variant hasn't fit
  in a case, that case takes no more, even short ones.
- A case that was saved with more than 200,000 bytes takes no more variants. Those that its decision
  leaves unmarked are still queued again together, so their new case may be over the limit too.
- Finding variants is an estimate, so a borderline pair may go either way. That's one that shares about
  30% to 60% of its runs.
- Texts that have only punctuation and spaces all have the same empty run, so they're variants.
- A post or a reporter can be reported under an id that a path can't hold, such as `..` or one with a
  control character. It's handled like any other, but `GET /posts` and `GET /reporters` get 400 for it.
