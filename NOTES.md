# Notes

## Open questions about the spec

- **What is "normalized" text?** Only differences that can't change the meaning are ignored, since a
  decision spreads to the copies unseen. Punctuation, accents, digits and the case of a link all count.
- **Who may appeal, and how often?** Either verdict can be appealed, since a mistaken "keep" would
  otherwise protect a text forever. A verdict is final once an appeal has upheld it. One that was
  overturned can be appealed again, to a third moderator, and waits if there is none.
- **What about a variant that a decision doesn't mention?** It isn't confirmed, so it goes back to
  the queue. It may have joined the case after the moderator read it.
- **What about a post that's edited?** It's judged by the text in its latest report.

## Rules that must always hold

1. Reporting a post again doesn't make my report count twice.
2. My post is hidden or restored only by a moderator's verdict on its own text: either on an
   identical copy, or on a variant that the moderator confirmed.
3. My appeal never goes to a moderator who has already decided on that text.
4. A moderator is given the most pressing case that they may take, and nobody else decides it while
   they hold it.
5. The forum hears of every post to hide or restore, in order, even across a crash.
6. My reliability reflects the standing verdict on each of my reports, once each.
