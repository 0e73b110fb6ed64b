# Notes

## Open questions
- Should a date that's "not checked" lose its tick? We kept the tick and the count of "fine", since you asked for
  words in the note and said that it's no conflict.
- Should "repairs may be done after closing" excuse late repairs? We say no, since it only allows them there.

## Rules that must always hold
1. Every date is the one that I'd get by counting by hand, with my office's conventions and holidays.
2. A deadline that depends on a circle, or on an event that the offer doesn't name, gets no date.
3. I'm told of every task that lands past closing, unless I wrote that it belongs there, or in
   another impossible order, and of no other.
4. Trying another acceptance day never alters my wording.
5. If a period or an office rule could mean two things, I get no date, and never a guess.
6. What I typed isn't lost, and a save doesn't replace someone else's changes, unless I say so.
7. A task that's allowed only within so many days before an event is never shown a day outside that
   span, which we call its window. But a tried day is shown even outside acceptance's own window. It's
   marked only if it's after the window's end.
8. No plain letter or other typed character ever discards my unsaved work.
9. I'm never told that all fits on a day later than my offer says it must be accepted by.
10. A task with several limits has the date of the one that my wording picks, and is never shown a day
    later than its cap. But a tried day is shown even after acceptance's cap, and is marked.
11. If any of a task's limits has no date, the task has none.
12. An offer that uses my office's names for acceptance and closing gets the dates and marks that it would
    get with the usual words, unless it gives such a name to something else.
13. A name that my office doesn't list is read as it would be if the office listed none.
14. Rewrapping a paragraph of whole sentences changes no date or mark.
15. A period that can't be counted never gets a date, whatever it's counted from.
16. I can always tell from the editor's screen when a date wasn't checked against closing.

## Other rules
- Six orders are impossible: a task after closing, a task before acceptance, a deadline on the wrong
  side of the event that it's counted from, a breach of an order that the offer states, a floor that's
  later than its cap, and acceptance after its last day. Two things on the same day are never out of order.
- "Acceptance is due on", "must be accepted on", "may be accepted until" and "at the latest" also set a
  last day for acceptance, and so does a period, as in "accepted within three days of". The day on which
  the offer expires, or that it's "open until", is a task, so it's marked if it comes before acceptance.
- "Acceptance is on" another day than its last is still a second deadline.
- A condition, as in "if repairs are not done before closing", states no order and no same-day
  deadline. Nor do "need not be done before" and "before or after". "Is not before" means on or after, and
  so does "not until".
- "In no event" and the like read the same with or without commas around them.
- A phrase that leads into other words, as in "and after closing, Seller has no duty", isn't about the task
  before it. Nor does "repairs made after the visit are a breach" state an order.
- A task is written to follow closing if it's at closing, counted forward from it or said to come
  after it, and so is whatever is counted from such a task. Likewise before acceptance.
- A task that's due by closing, or in a window that ends there, isn't written to follow it, whatever
  it or closing is counted from. Nor is one that's counted back from closing or said to come before it.
  But a task with several limits is, if another of them is, unless it's said to come before closing.
- A task that's put on both sides of closing is written to follow it, as when it's both at closing and
  by closing, or counted back from closing and said to come after it. Likewise before acceptance.
- Of two phrases such as "due by closing" and "due by inspection", the first gives the date, and the
  second is checked as an order.
- "Before or at closing", "by or at closing", "no later than the same day as closing" and "by noon on
  the day of closing" mean by closing.
- A task that's due by acceptance, or in a window before it, is written to precede it. One that's
  counted forward from acceptance or said to come after it isn't, whatever it or acceptance is counted from.
- "The coming month" is today through the same date next month.
- A written date, and a deadline on the same day as an event, stay put even on a closed day.
- Each link of a chain counts from the date before it as that was moved, if it was.
- A week is seven calendar days. `day one` applies to counts in both directions.
- "Within ten days of" means after. Of closing it could mean either side, so it gets no date.
- "At least" before a period gets the date on which the period ends. So does "no earlier than",
  before a period after an event.
- "Will not", "can't", "never", "in no event", "agrees not to", "is not permitted", "shall make no" and
  "but not within" also forbid something in a window. Only the verb that the window goes with counts, so
  another clause may forbid something else.
- "Shall not be more than five days before", or "earlier than", "sooner than" or "before", is a window
  too, since it forbids the days outside one.
- "At least two but no more than five days before" stops short of its event, so it gets no date.
- What's forbidden "during the day before" an event gets no date, as in a window.
- A window whose first day would be off the calendar still has its date, and its note says so.
- A length gets no date if it's joined to another ("a week and two days"), has a minus sign, or has a
  word in it that's one letter away from a number's ("fourty five").
- A length is also a period before "from", or before "beginning", "starting" or "commencing" and a date. It isn't
  in a rate ("$50 a day from"), or in "for one year from" an event. Only "from" lets it be counted.
- A date after "from" gets none if a number, a blank or a unit of time comes just before that and isn't a price,
  or if "for one month" or the like follows.
- A sentence gets no dates or orders if it has a "whichever" or a "later of" that isn't read as a choice.
- A period from a choice of events goes by the event that's picked, even if both counts end on one day.
- "Five days after inspection or February 20, 2027, whichever is earlier" has one reading, since a date
  isn't an event. After a period from a date, a second date has two.
- A cap or a floor belongs to the deadline before it in its sentence, if that's the same task's. One that
  gives only a time of day changes nothing. "But not until" is a floor too.
- "And no later than", "and in no event later than", "but not after" and "but by" are caps after the same
  task's deadline. They aren't if they lead into another task, as in "and no later than closing, Seller
  shall deliver the deed". "But by Seller", "by courier" and "by appointment" say who or how, and not when.
- "But on or before", "and by", "and not after" and a lone "and no earlier than" each state an order.
- If possession is after closing, "3 days before possession, and no later than closing" is written to follow
  closing, since one of its limits is. So what's counted from that task isn't marked past closing.
- Before "and no later than" or "but by", a name that the offer never dates is a limit only after "due", "is",
  "are" or "upon". So "made by a plumber and no later than closing" is by closing. With no comma, "and no later
  than" after a condition is part of that condition.
- "But no earlier than five days before closing" is a floor and not a window. If its count ends on a closed
  day it isn't moved back, since that would show a day that the wording forbids.
- "The earlier of five days after inspection or closing" has two readings, unless its limits have labels.
- "At closing, but no later than" a day before closing is too early for closing. A floor that puts it
  after closing isn't marked.
- "By" several events and no date or period, as in "by funding, but no later than closing", dates only a
  task that has no other deadline. Otherwise a cap or a floor is checked as an order, and a choice isn't.
- A place, a party or a way to pay, as in "at the title company, but no later than closing", isn't a limit.
  With more words after it, as in "and paid by Buyer", a second name is an event only if the offer dates it.
- Of two caps the earlier counts, and of two floors the later.
- A cap on acceptance is a last day for it. A tried day before acceptance's floor isn't marked.
- A period gets no date if its sentence mentions weekends, holidays, a weekday, "counting", business
  days apart from a length, or a day to include or exclude, since it may have its own way to count.
- An offer that says that days are both kinds disagrees with every office. A deadline on the same day as
  an event counts no days, so it keeps its date. "All days but weekends are business days" only defines
  business days.
- "Before inspection or closing" states no order, even with "whichever". A period before two events gets
  no date, unless it says which, but "upon closing and funding" is at closing.
  "Or on such other date as the parties agree" changes nothing.
- An event that's given two different deadlines gets no date, even if they land on the same day.
- A date gets none if it's led by "before", "after", "about" or "the week of", is followed by "or
  later", or follows the wrong weekday. Nor does a period that's led by "about" or "roughly".
- A date is ruled out by the words that forbid something in a window, and by "is not", if they go with its
  verb. A condition rules out nothing, and nor do "not past" and "not until". "Greater than" is "more than",
  "fewer than" is "less than", and "sooner than" is "earlier than".
- "Earlier than three days after" and "later than three days before" get no date, unless they're denied.
- A date in digits is read only if it has one reading: 2/26/2027, but not 3/4/2027.
- Names match whatever their case, hyphens and articles, and with or without "date" or "deadline".
  A plural, a longer name or another number ("the 2nd deposit", "Deposit #2") is another event. So are
  "closing on Buyer's home" and "the inspection is waived".
- A name that the office lists takes the usual word's place in "the Effective Date of this agreement" and
  "ratification by the lender" too. So "the ratification deadline" is the acceptance deadline, and not
  acceptance.
- With "Effective Date" or "Contract Date" listed, a lone "effective" or "this contract" is acceptance only
  where something is counted from it, as in "ten days after the contract".
- "Ten days after the Effective Date for the inspection" is counted from the inspection's effective date, and so
  has no date, unless someone "has" those days. "For a loan" and "for this agreement" leave it acceptance.
- A listed name that the offer defines as something else has no date, even if the offer gives it one. A written
  date is something else too, as in `"Effective Date" means March 1, 2027`.
- "The settlement statement" isn't "the closing statement", even with Settlement listed. Nor is "settlement on
  Buyer's home" the same as "closing on Buyer's home".
- In `ten days after acceptance (the "Effective Date")`, the term names acceptance and not the task. The same
  goes for any name of acceptance or closing that's put in quotes after a period from that event.
- A line of names is a mistake if one of them is blank, means the other event too, could be two names
  ("Settlement or Completion") or can't be an event's name ("Buyer", "ten days"), or if `none` is among others.
- "Acceptance by Seller and the lender" is two events, so what goes by it gets no date. "By certified
  mail", "by giving notice" and "by close of business" name nobody, so that's still the offer's acceptance.
- An aside between commas that starts with "if" or "unless" never names the task. It ends at its first
  comma. A date or a period in it is the task's only if the task has none of its own and the aside is
  about no other event.
- Buyer or Seller alone never names a task. "Contingent on Buyer obtaining financing" is financing, and
  so with the other verbs that add nothing, such as "providing". "Buyer selling her home" keeps its words.
- The closing agent is a person wherever it's named. So is any other agent, broker or lender who's given a duty,
  as in "the escrow agent shall".
- A date that comes first is a task's if it "is" or "shall be" closing, a "deadline", a "date", or "the day" of
  something. "The deadline for acceptance" is a task, so it's marked if it comes before acceptance.
- A date after "was" or "dated", the offer's own date and a date that stands alone aren't tasks, so
  they're never past closing or before acceptance. One on the line below "Repairs:" doesn't stand alone.
- A word may be wrapped at its hyphen, as in "walk-through".
- A tried day replaces the acceptance date that the wording gives. If the wording leaves acceptance
  with no date, as in a circle, it has none on any tried day. The tried day is never saved.
- A holiday's line is a mistake if its name could be more days: if it has a bare number in it, starts
  with a word such as "to" or "and", or has such a word, a dash or a comma before a number, a month or
  a weekday.
- "Today" is the local date when the program started.
- A file named by `--office` has to exist. A document that hasn't been changed is never written.
