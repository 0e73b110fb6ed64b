# Notes

## Open questions
- The spec doesn't say which orders are impossible. We take these: a task after closing, a task
  before acceptance, a deadline on the wrong side of the event that it's counted from, and a
  breach of an order that the offer states. Two things on the same day are never out of order.
- Is a task that's written to follow closing ("possession two days after closing") past closing?
  We say no, since no acceptance day could mend it.
- "The coming month" is taken as today through the same date next month, and not as the next
  calendar month.

## Rules that must always hold
1. Every date is the one that I'd get by counting by hand, with my office's conventions and holidays.
2. A deadline that depends on a circle, or on an event that the offer doesn't name, gets no date.
3. I'm told of every task that lands past closing or in another impossible order, and of no other.
4. Trying another acceptance day never alters my wording.
5. If a period or an office rule could mean two things, I get no date, and never a guess.
6. What I typed isn't lost, and a save doesn't replace someone else's changes, unless I say so.
