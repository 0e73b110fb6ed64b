# Notes

## Rules that must always hold
1. Every date is the one that I'd get by counting by hand, with my office's conventions and holidays.
2. A deadline that depends on a circle, or on an event that the offer doesn't name, gets no date.
3. I'm told of every task that lands past closing, unless I wrote that it belongs there, or in
   another impossible order, and of no other.
4. Trying another acceptance day never alters my wording.
5. If a period or an office rule could mean two things, I get no date, and never a guess.
6. What I typed isn't lost, and a save doesn't replace someone else's changes, unless I say so.
7. A task that's allowed only within so many days before an event is never shown a day outside that
   span, which we call its window. But a tried day is shown even outside acceptance's own window. It's
   marked only if it's after the window's end.
8. No plain letter or other typed character ever discards my unsaved work.
9. I'm never told that all fits on a day later than my offer says it must be accepted by.
   README.md has the known limits, under [An expiry that's missed](README.md#an-expiry-thats-missed).
10. A task with several limits has the date of the one that my wording picks, and is never shown a day
    later than its cap. But a tried day is shown even after acceptance's cap, and is marked.
11. If any of a task's limits has no date, the task has none.
12. An offer that uses my office's names for acceptance and closing gets the dates and marks that it would
    get with the usual words, unless it gives such a name to something else.
13. A name that my office doesn't list is read as it would be if the office listed none.
14. Rewrapping a paragraph of whole sentences changes no date or mark.
    README.md has the known limits, under [Rewrapped lines](README.md#rewrapped-lines).
15. A period that can't be counted never gets a date, whatever it's counted from.
16. I can always tell from the editor's screen when a date wasn't checked against closing.

## Other rules

### Counting
- A week is seven calendar days, and `day one` applies in both directions. Each link of a chain counts from
  the date before it as that was moved, if it was.
- A written date, and a deadline on the same day as an event, count no days. So they stay put on a closed
  day, and keep their dates whatever "days" are.
- An offer that says that days are both kinds disagrees with every office. "All days but weekends are
  business days" only defines business days.
- A period gets no date if its sentence mentions weekends, holidays, a weekday, "counting", business
  days apart from a length, or a day to include or exclude, since it may have its own way to count.

### Dates and periods
- A date in digits is read only if it has one reading: 2/26/2027, but not 3/4/2027.
- A date gets none if it's led by "before", "after", "about" or "the week of", is followed by "or
  later", or follows the wrong weekday. Nor does a period that's led by "about" or "roughly".
- "Within ten days of" means after. Of closing it could mean either side, so it gets no date.
- A length gets no date if it's joined to another ("a week and two days"), has a minus sign, or has a
  word in it that's one letter away from a number's ("fourty five").
- A length is also a period before "from", or before "beginning", "starting" or "commencing" and a date. It isn't
  in a rate ("$50 a day from"), or in "for one year from" an event. Only "from" lets it be counted. Otherwise a
  date after "from" gets none if a number, a blank or a unit of time comes just before that and isn't a price,
  or if "for one month" or the like follows.
- An event that's given two different deadlines gets no date, even if they land on the same day. "Acceptance
  is on" another day than its last is such a second deadline.

### Bans and windows
- "Will not", "can't", "never", "in no event", "agrees not to", "is not permitted", "shall make no" and
  "but not within" also forbid something in a window, or "during the day before" an event. Such words, and "is
  not", rule out a date too. Only the verb that the timing goes with counts, so another clause may forbid
  something else. A condition rules out no date, and nor do "not past" and "not until".
- "In no event" and the like read the same with or without commas around them.
- In ruling out a day, "greater than" is "more than", "fewer than" is "less than", and "sooner than" is
  "earlier than".
- "Shall not be more than five days before", or "earlier than", "sooner than" or "before", is a window,
  since it forbids the days outside one. "At least two but no more than five days before" stops short of its
  event, so it gets no date.
- A window whose first day would be off the calendar still has its date, and its note says so.

### Orders
- Two things on the same day are never out of order.
- A condition, as in "if repairs are not done before closing", states no order and no same-day deadline.
  Nor do "need not be done before", "before or after", "repairs made after the visit are a breach", and "before
  inspection or closing", even with "whichever". A phrase that leads into other words, as in "and after closing,
  Seller has no duty", isn't about the task before it.
- "Is not before" and "not until" mean on or after. "Before or at closing", "by or at closing", "no later than
  the same day as closing" and "by noon on the day of closing" mean by closing.
- Of two phrases such as "due by closing" and "due by inspection", the first gives the date, and the second is
  checked as an order. Likewise "by" several events and no date or period, as in "by funding, but no later than
  closing", dates only a task that has no other deadline. Otherwise its cap or floor is checked as an order, and
  a choice isn't.

### What's written to follow closing, or to precede acceptance
- A task is written to follow closing if it's at closing, counted forward from it or said to come after it,
  even if it's also put before closing. So is a task with any limit that's counted from such a task, unless it's
  said to come before closing. Being due by closing, in a window that ends there or counted back from it never
  writes a task to follow closing, whatever closing is counted from.
- The same goes for preceding acceptance, with the sides changed, except that a task that's due by acceptance, or
  in a window before it, is written to precede it.

### Choices, caps and floors
- A sentence gets no dates or orders if it has a "whichever" or a "later of" that isn't read as a choice.
- A period from a choice of events goes by the event that's picked, even if both counts end on one day. A period
  before two events gets no date, unless it says which, but "upon closing and funding" is at closing. "Or on such
  other date as the parties agree" changes nothing.
- "The earlier of five days after inspection or closing" has two readings, unless its limits have labels. With a
  date in place of closing it has one, since a date isn't an event. After a period from a date, a second date has two.
- A cap or a floor belongs to the deadline before it in its sentence, if that's the same task's. One that gives
  only a time of day changes nothing. Of two caps the earlier counts, and of two floors the later.
- "But not until" is a floor, and so is "but no earlier than five days before closing", which isn't a window.
  "But on or before", "and by", "and not after" and a lone "and no earlier than" each state an order instead.
- A place, a party or a way to pay or deliver isn't a limit, as in "at the title company, but no later than
  closing" and "but by appointment". With more words after it, as in "and paid by Buyer", a second name is an
  event only if the offer dates it. Before "and no later than" or "but by", a name that the offer never dates is a
  limit only after "due", "is", "are" or "upon". So "made by a plumber and no later than closing" is by closing.
- With no comma, "and no later than" after a condition is part of that condition.
- "At closing, but no later than" a day before closing is too early for closing. A floor that puts it
  after closing isn't marked.

### Acceptance
- "Must be accepted on", "may be accepted until" and "at the latest" also set a last day for acceptance. So do a
  period, as in "accepted within three days of", and a cap. A tried day before acceptance's floor isn't marked.
- "The deadline for acceptance", and the day on which the offer expires or that it's "open until", are tasks, so
  each is marked if it comes before acceptance.
- "Acceptance by Seller and the lender" is two events, so what goes by it gets no date. "By certified
  mail", "by giving notice" and "by close of business" name nobody, so that's still the offer's acceptance.
- "Today" is the local date when the program started. The tried day is never saved.

### Names and tasks
- Names match whatever their case, hyphens and articles, and with or without "date" or "deadline". A word may
  be wrapped at its hyphen, as in "walk-through". A plural, a longer name or another number ("the 2nd deposit",
  "Deposit #2") is another event. So are "closing on Buyer's home" and "the inspection is waived".
- An aside between commas that starts with "if" or "unless" never names the task. It ends at its first
  comma. A date or a period in it is the task's only if the task has none of its own and the aside is
  about no other event.
- Buyer or Seller alone never names a task. "Contingent on Buyer obtaining financing" is financing, and
  so with the other verbs that add nothing, such as "providing". "Buyer selling her home" keeps its words.
- The closing agent is a person wherever it's named. So is any other agent, broker or lender who's given a duty,
  as in "the escrow agent shall".
- A date that comes first is a task's if it "is" or "shall be" closing, a "deadline", a "date", or "the day" of
  something. A date after "was" or "dated" isn't a task's, and nor is the offer's own. One on the line below
  "Repairs:" doesn't stand alone.

### The office's file
- A listed name takes the usual word's place in "the Effective Date of this agreement" and "ratification by the
  lender" too. So "the ratification deadline" is the acceptance deadline, and not acceptance. But "the settlement
  statement" isn't "the closing statement", and "settlement on Buyer's home" isn't "closing on Buyer's home".
- "Ten days after the Effective Date for the inspection" is counted from the inspection's effective date, and so
  has no date, unless someone "has" those days. "For a loan" and "for this agreement" leave it acceptance.
- A listed name that the offer defines as something else has no date, even if the offer gives it one. A written
  date is something else too, as in `"Effective Date" means March 1, 2027`.
- In `ten days after acceptance (the "Effective Date")`, the term names acceptance and not the task. The same
  goes for any name of acceptance or closing that's put in quotes after a period from that event.
- A line of names is a mistake if one of them is blank, means the other event too, could be two names
  ("Settlement or Completion") or can't be an event's name ("Buyer", "ten days"), or if `none` is among others.
- A holiday's line is a mistake if its name could be more days: if it has a bare number in it, starts
  with a word such as "to" or "and", or has such a word, a dash or a comma before a number, a month or
  a weekday.
- A file named by `--office` has to exist.
