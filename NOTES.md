# Notes

## Open questions about the spec

None.

## Rules that must always hold

1. Reporting a post again doesn't make my report count twice. If I give a graver reason that no keep
   has answered, moderators are shown that reason.
2. My post is hidden or restored only by a moderator's verdict on its own text: either on an identical
   copy, or on a variant that the moderator confirmed. Reopening a text never does either.
3. A report that moves my hidden post to a text that's then in the queue never restores it, even after
   a crash.
4. My post's revision never goes down. A report of an older one never hides it, restores it or changes
   which text it's judged by, even after a crash.
5. The forum hears of every post to hide or restore, in order, even across a crash.
6. A text that I report or appeal stays in the queue until a moderator decides on it, however large its
   case was.
7. My appeal, or a reopened case, never goes to a moderator who has already decided on that text, even
   by a handover.
8. A moderator is given the most pressing case that they may take, unless a colleague hands them one,
   and nobody else decides it while they hold it.
9. Nobody but me can hand over a case that I hold. Once I have, my colleague holds it and I don't, even
   after a crash, and neither of us holds two cases.
10. My reliability reflects the standing verdict on each of my reports that has been judged, once each.
    One that waits counts neither for nor against me. A keep doesn't judge a report that comes after it,
    unless it's final and the reason is answered.
11. A reason that a keep has answered stays answered. If my report of a kept text is filed with any
    other, that text is in the queue until another moderator decides on it, even across a crash.
12. A kept text is reopened only by a report that starts to wait, and only if its reason isn't answered
    or five different people's reports are waiting.
13. Moderators see how many reports gave each reason, but not that I made one.
14. A report of a blank text is refused, and changes nothing.

## Other rules that a user would notice

**Reports and edits**
- A malformed report, such as a blank one, gets 400 even if its revision is stale too.
- If a post's text has changed, a repeated report replaces the earlier one, whatever its reason. That
  one stops counting toward its old case, the reporter's record and the five people who reopen a text.
  Other people's reports stay with the text that they reported.
- A report that follows an edit back to a kept text waits like a new one, though that keep had
  dismissed it before.
- A hidden post that's edited stays hidden until its new text has a verdict. One that a keep was about
  to restore counts as hidden, if its edit is reported first.
- A post's view count is the highest that any accepted report gave.
- A post or a reporter can be reported under an id that a path can't hold, such as `..` or one with a
  control character, but `GET /posts` and `GET /reporters` get 400 for it.

**Cases**
- Finding variants is an estimate, so a pair that shares about 30% to 60% of its runs may go either way.
- Texts that have only punctuation and spaces all have the same empty run, so they're variants.
- A case's text is counted once for each wording, as it was first reported. Once a variant hasn't fit
  in a case, that case takes no more, even short ones.
- A case that was saved with more than 200,000 bytes takes no more variants. Those that its decision
  leaves unmarked are queued again together, so their new case may be over the limit too.
- An excerpt in the queue is the lead's first 200 bytes, less any character that would be cut.

**Claims**
- Giving a case back doesn't skip it: the next claim returns it, if it's still the most pressing.
- A lapsed claim is still good, for a decision or a handover, until someone else takes the case, or its
  holder claims again or is handed another.
- A path whose case id isn't a number gets 404, before a handover's `to` is looked at.

**Verdicts**
- A later copy of a decided text takes the verdict at once, even during an appeal or a reopened case.
- A decision updates 500 rows before it's answered, or none if the store has no room for them, and
  the rest just after. Its posts come first, then its reports, and then the weights of those
  reporters' other reports.
- Asking for the actions after a number that doesn't exist yet gets 409 `cursor_ahead`, and the forum
  should then read them again from 0.

**Appeals and reopening**
- An appeal covers one wording. Variants that were confirmed along with it keep their verdict, and are
  appealed separately.
- An appeal stays with the text that was appealed, so winning it doesn't restore a post that has been
  edited and reported since. The new text is an ordinary case, which may go to the same moderator.
- An appeal or a reopened case opens even if every moderator has decided on its text, and then stays in
  the queue until there's a new one. Meanwhile the text can't be appealed, and a post that's marked to
  wait stays hidden, unless it's edited and reported again. One person can bring that about, by giving
  a graver reason after each keep.
- Until a kept text is reopened or appealed, its waiting reports show in its decided case, and add to
  that case's priority unless it was an appeal or reopened. The case stays out of the queue.
- A keep of a text whose reports have all followed edits away answers nothing.
- A keep that was saved before texts could be reopened answers even the reports that were saved after it
  by that older build.
