# Offer Deadline Drafter

This is a terminal editor for agents who write property offers. An offer's deadlines depend on each other:
inspection is due ten days after acceptance, and repairs five business days after that. As you type, the editor
works out each date by your office's holidays and counting conventions. It shows the dates in the margin, and
marks any that land in an impossible order, such as repairs that fall due after closing.

## Checking an offer

### 1. Open an offer

Build the program, and open the sample offer as if it were accepted on February 1, 2027.

    stet build
    tmp/main sample/offer.txt --office sample/office.txt --accept 2027-02-01

An offer is a plain text file, which needn't exist yet. Without `--office`, the office's rules are in office.txt
in the current folder. Without `--accept`, acceptance is when the offer says, or else today.

### 2. Read the margin

Your wording is on the left, and each deadline has a note on the right. Scroll down if your terminal is too short
to show all of this.

    OFFER TO PURCHASE 14 ALDER LANE          │
                                             │
    Buyer shall deliver the earnest money    │
    within three (3) business days of        │ ✓ Earnest money     Thu Feb 4, 2027
    acceptance.                              │   3 business days after Acceptance
                                             │   ← Acceptance Feb 1
                                             │
    Inspection is due ten days after         │ ✓ Inspection       Thu Feb 11, 2027
    acceptance, repairs five business days   │   10 days after Acceptance
    after inspection, and a final visit two  │   ← Acceptance Feb 1
    days before closing.                     │ ✗ Repairs          Fri Feb 19, 2027
                                             │   3 days past Closing
                                             │   7 days too late for Final visit
                                             │   5 business days after Inspection
                                             │   skips Feb 15, Presidents' Day
                                             │   ← Inspection Feb 11
                                             │   ← Acceptance Feb 1
                                             │ ✓ Final visit      Fri Feb 12, 2027
                                             │   2 days before Closing
                                             │   moved from Feb 14, a Sunday
                                             │   ← Closing Feb 16
                                             │
    Repairs must be finished before the      │ ✗ Repairs, then Final visit
    final visit.                             │                        out of order
                                             │   Repairs Feb 19
                                             │   Final visit Feb 12
                                             │
    Closing is on February 16, 2027.         │ ✓ Closing          Tue Feb 16, 2027
                                             │
    Possession is two days after closing.    │ ✓ Possession       Thu Feb 18, 2027
                                             │   2 days after Closing
                                             │   ← Closing Feb 16

A note gives the date, how it was counted, and the chain of dates behind it. A tick means that nothing was found
wrong, and a cross marks an impossible order. Here the repairs land three days past closing. Possession does too,
by two days, but it has a tick because the offer puts it there. A question mark means that a deadline has no date,
and its note says why.

The editor reads by patterns of English, so it can miss a phrase or a condition on one. Check that each deadline
has a note, and that the note says what you meant. [Known limits](#known-limits) lists the wording to watch for.

### 3. Try the month

Press Ctrl-T to try every acceptance day from today through the same date next month. This is the left side of the
calendar on January 8, 2027. On another day you'll see other days, so first move the sample's closing to about six
weeks ahead.

        Mon  Tue  Wed  Thu  Fri  Sat  Sun
    Jan                      8✓   9✓  10✓
    Jan 11✓  12✓  13✓  14✓  15✓  16✓  17✓
    Jan 18✓  19✓  20✓  21✓  22✓  23✓  24✓
    Jan 25✓  26✓  27!  28!  29!  30✗  31✗
    Feb  1✗   2✗   3✗   4✗   5✗   6✗   7✗
    Feb  8✗

    ✓ Jan 8 to Jan 26: all fits
    ! Jan 27 to Jan 29
      out of order: Repairs
    ✗ Jan 30 to Feb 6
      past closing: Repairs
    ✗ Feb 7 to Feb 8
      past closing: Inspection, Repairs

So this offer works if it's accepted by January 26. Choose a day with the arrows, and press Enter to see the margin
for it. Trying a day never alters your wording.

### Keys

| Key | |
|-|-|
| Ctrl-T | Try every acceptance day in the coming month. Arrows choose a day, Enter uses it in the margin, and `r` resets that. Tab and Page Down scroll long lists. |
| Ctrl-O | Edit the office's holidays, conventions and names for acceptance and closing. |
| Tab | Go to the next problem. |
| Ctrl-Z, Ctrl-R | Undo, redo. |
| Ctrl-S, Ctrl-Q, F1 | Save, quit, help. If you quit with unsaved work, `s` saves it, Ctrl-D discards it and Escape goes back. |

If the terminal closes while you have unsaved work, that's added to drafter-unsaved.txt.

### The office's file

Press Ctrl-O to edit how your office counts. Each rule has a line, as in sample/office.txt.

| Line | Choices, with the default first |
|-|-|
| `weekend:` | `Saturday, Sunday`, other days, or `none` |
| `days:` | `calendar` or `business`, for what plain "days" are |
| `short period:` | `none`, or a length such as `5 days`, up to which plain days are business days |
| `day one:` | `next day`, or `same day` to count the event's own day |
| `closed day after:` | `next`, `previous` or `stay`, for where a deadline after an event goes if it lands on a weekend or a holiday |
| `closed day before:` | `previous`, `next` or `stay`, for a deadline before an event |
| `acceptance is called:` | `none`, or names with commas between them, such as `Effective Date, Binding Agreement Date` |
| `closing is called:` | `none`, or names such as `Settlement` |
| `holiday:` | a date and a name, such as `2027-01-18 King Day`, on a line for each. None is built in. |

## What's proved, and what's tested

The counting of dates and the finding of conflicts are proved. The proofs start from the offer and the office's
rules as the program read them. **Reading them is only tested**, so a misread sentence can get a wrong date and a
tick, and a missed one gets no note. That includes where a sentence ends, what's a cap, a window, an order or a
last day for acceptance, which task it belongs to, what the offer says "days" are, and which names mean the same
event, your office's among them. The proofs also stop short of the screen, and don't rule out a crash.

These four lists say what's proved. In them, a *cap* is a limit such as "but no later than closing", a *floor* is
one such as "but no earlier than", and a *window* is a span such as "within five days before closing".

**Dates**
- Each date is the one that the conventions, weekdays and holidays give, counted from the date before it
  in its chain. A tried day takes the place of acceptance's date, unless the wording leaves it with none.
- If neither `closed day` line says `stay`, a period of a day or more never gives a closed day, unless it's
  a window or a floor that's counted back.
- A task with several limits has the earlier or the later date of its choice, raised to any floor and then
  cut to any cap. So it's never later than its cap, unless it's acceptance on a tried day. It has a date only
  if each limit has. The limit that gives the date governs, and on a tie that's the first written.
- A floor that's counted back, as in "but no earlier than five days before closing", is never moved to an
  earlier day because the office is closed.
- A task in a window has its event's date, if any. The window's first day is where the count back ends,
  unmoved, and is never after that date.
- A period or a window in plain days has no date if the offer and the office disagree on what "days" are.
- Nothing that depends on a circle, an unnamed event or wording found unclear gets a date, even if only
  one of its limits does.
- While any line of the office's file is a mistake, the offer's margin has no dates.

**Conflicts**
- Two things are compared only if both have dates. So if closing has no date, or goes by a name that isn't
  recognized, nothing is marked past closing. No day in the calendar then fits.
- The warning that nothing was checked against closing is raised exactly when closing has no date and a task
  or acceptance has one in the margin. Drawing it, and drawing "not checked", are only tested.
- A task is found past closing, or before acceptance, exactly when it lands there, unless it's written to be
  there or is counted from a task that is, through a chain of any length. A date that isn't a task's, as
  in "the roof was replaced on", is left out too. Closing before acceptance is always found.
- A task is found too late for another exactly when it lands after one that it's said to precede or is
  counted back from. It's found too early exactly when it lands before the one that it's counted
  forward from. Of several limits, only the one that its choice picks and the one that governs count.
- A floor is marked exactly when it's later than its cap. No conflict is given twice.
- Acceptance is found late exactly when it lands after its last day.
- Each phrase that was read has a note. A deadline's note has its date or "no date", lists a problem for each
  conflict, and is marked impossible exactly when it has one. An order's note says whether it's broken.
  A date that was read as no task's has "not checked" in its note, unless it's the last day for acceptance.
  The rest of a note is only tested: the task's name, the words of a problem, the chain, the list of limits,
  a window's first day, and how a date is spelled.

**The calendar**
- Each day from today through the same date next month is tried as the day of acceptance.
- Each day lists just the events that are past closing, otherwise out of order or undated, and is marked by
  the worst of them. All fits exactly when there are none.
- No day fits that's later than the last day for acceptance.
- The ranges below the calendar cover each day once and in order, and what a range says holds for all its days.
- While the calendar is up, no key changes the wording or the text of the office's rules.

That the calendar goes by the same wording, rules and names as the margin is only tested.

**Saving**
- Apart from drafter-unsaved.txt, only a save writes a file. It writes just a document that has changed,
  and that counts as saved only once it's written. Which file each one goes to is only tested.
- Each save checks that the file is as you last opened or saved it, unless you pressed Ctrl-R when asked
  about that file. It can miss another kind of program's write in the instant after the check.
- Quitting drops unsaved work, in either document, only at Ctrl-D. Keeping it after a hangup or a signal
  is only tested, and so is noticing changes to a file that doesn't exist yet.

**Tests**

Editing, and which day is today, are only tested too. Some tests write random offers, with any conventions,
numbers in words and stated orders, and compare the margin's notes and the calendar on the screen with a model
that counts by hand (src/model.tests). Tasks with several limits have a model of their own
(src/limits_model.tests). Both kinds of offer are also written in a mix of the office's names, and have to get
the same margin. Other tests combine lists of wordings that must give no date or no order, and so cover just
those lists. Rewrapping is tested on paragraphs that are drawn from a list of sentences. Saving is tested on a
failing disk, and with two agents at once.

## Wording

These are the usual ways to give a deadline or to state an order.

    Closing is on February 16, 2027.
    Inspection is due ten days after acceptance.
    Seller shall make repairs within 5 business days of inspection.
    The final visit is two days before closing.
    Possession is at closing.
    Fri., Feb. 5, 2027 is the deadline for the survey.
    Repairs must be finished before the final visit.
    Buyer may object within a week of acceptance (the "Objection").

The editor counts days, business days, calendar days and weeks. A name in quotes, as in the last line, names that
deadline. A circle, an event that the offer never dates, or wording such as "ten (12) days" gets no date, and
the margin says why. So does a period in other units, such as "one month from February 10, 2027", whose start is
never shown as its deadline.

A line break inside a sentence reads as a space. The lines above a full stop are one sentence, back to a blank
line, a list's item, a heading, or a line that's complete and has a new statement below it. Lines that no full
stop ends are read one by one, unless a line plainly goes on. A blank line always keeps two lines apart.

A deadline gets no date if its wording rules that day out, as "shall not be on February 5, 2027" does, or
"more than three days" before or after an event. So do "less than", "earlier than" and "later than"
such a period. With "no" or "not", as in "shall not be more than", they have their dates.

Acceptance by anyone but Buyer, Seller or the parties, such as "acceptance by Seller's lender", is an event
of its own. So is acceptance by someone whom you give by name.

The examples from here on use the sample office, with acceptance on February 1, 2027, in an offer that also says
"Closing is on February 26, 2027."

### What may follow closing

A task that lands past closing is marked, unless you wrote that it, or a task that it's counted from,
is at or after closing. A task that's due "by", "on or before" or "no later than" closing, or in a window
that ends at closing, has closing's date but isn't written to follow it. So what's counted from it is
marked if it lands past closing.

Only a plain demand puts a task after closing, or before acceptance, as "repairs shall be done after closing"
and "possession is not before closing" do. In doubt the task is marked, and no order is noted. That goes for
"may be done after closing", a heading, what could be a condition, and words that follow an unrelated "not".

### What wasn't checked

A date that isn't read as a task's, such as a date of record or one that stands alone, is never compared with
closing or acceptance. It keeps its tick and counts as fine, but its note says "not checked". A last day for
acceptance that has a note of its own says "checked only against Acceptance". While a task or acceptance has a
date in the margin and closing has none, the editor says that nothing was checked against closing. None of these
is a conflict, or changes the calendar.

### Several limits

    Loan approval is due 25 days after       │ ✓ Loan approval    Fri Feb 19, 2027
    acceptance or 7 days before closing,     │   the earlier of
    whichever is earlier.                    │   25 days after Acceptance: Feb 26
                                             │   7 days before Closing: Feb 19
                                             │   (governs)
                                             │   ← Closing Feb 26

A *limit* is a written date, a period or an event's own day. These are read, within one sentence:

| Form | Wording |
|-|-|
| A choice | "A or B, whichever is earlier", also "is sooner", "comes first" or "occurs first". Likewise "is later", "comes last" or "occurs last". "The earlier of A or B", "the later of A and B", and "earliest" or "latest" of more. Labels such as "(a)" may be used. |
| A period from a choice | "Five days after the later of inspection and appraisal", or just "after inspection and appraisal" |
| A cap | "A, but no later than B", also "not later than" or "in no event later than", and each of those with "and". Also "but not after" or "but by" |
| A floor | "A, but no earlier than B", also "not earlier than" or "not before" |

A limit or a choice may have both a floor and a cap, and so may closing and the last day for acceptance.
Each limit is dated by itself, and moved off a closed day, and then they're compared. The result isn't
moved again. The note lists each limit and says which governs, which on a tie is the first written. The
chain follows that one, and the calendar picks afresh for each day.

- It's an impossible order if a cap or a floor pulls the task to the wrong side of the event that it would
  otherwise be counted from, or if the floor is later than the cap. Then the cap gives the date. A limit
  that merely loses a choice causes no conflict.
- A task is written to follow closing, or to precede acceptance, if any of its limits is. An event's own
  day means "by" that event in a cap or a choice of the earlier, and "on or after" it in a floor or a
  choice of the later.

There's no date, and the margin says why, if:
- any limit has none, even one that couldn't have governed, or a circle runs through any of them.
- a limit is a window or another choice.
- the wording has two readings, as "five days after inspection or closing, whichever is earlier" has.
  Write "or at closing", or label each limit.
- "or" doesn't say which to pick, or "whichever" picks in some other way.

These aren't read as limits:
- Another sentence. There "no later than closing" is an order, and a date or a period is a second deadline.
- A cap or a floor in other words, such as "but on or before" or a lone "and no earlier than", which is
  taken as another sentence would be.
- "And no later than" or "but by", if it leads into another task, as in "and no later than closing, Seller
  shall deliver the deed". Nor is "but by Seller" or "but by courier", though an unlisted way gives no date.
- An event that comes first with no "at", "on" or "by", unless "the earlier of" or "the later of" leads it.

### A last day for acceptance

"This offer must be accepted by January 12, 2027" dates acceptance on that day until you try another. A
tried day after it is an impossible order, in the margin and in the calendar, and the margin says how many
days late it is. The other dates still follow the tried day. The same goes for "on or before", "no later
than", "acceptance is due by" and "acceptance is due on". "Was accepted on" and "acceptance is on" set no
limit. If the offer has a last day and also "was accepted on" a date, that's acceptance's date, and it's
marked if it's late. The last day then has a note of its own.

### What "days" are

If any sentence says that days, or all periods, "mean", "are" or "are counted in" business days or
calendar days, a period in plain days gets no date where your office would count it the other way. The
margin says that the offer and the office disagree. That goes for windows too. Weeks, and periods that
name their own kind of day, keep their dates, and defining "business days" changes nothing.

### Windows

    Buyer may make a walk-through within 5   │ ✓ Walk-through     Fri Feb 26, 2027
    days prior to closing.                   │   within 5 days before Closing
                                             │   first day Feb 21
                                             │   ← Closing Feb 26

A period before an event or a date is a *window*, a span of days that ends there, if it's led by
"within", "during", "no more than", "at most", "no earlier than" or "no sooner than", also with "not"
for "no". But "during the day before closing" means just the day before.
- The task's date is the last day allowed, which is the event's own day, even if that's a closed day.
  Chains, stated orders and the calendar go by that date.
- Its note gives the first day allowed. That's counted back by the office's conventions and holidays,
  and is never moved off a closed day. It causes no conflict, even if it's before acceptance.
- If the clause forbids something in the window ("may not", "shall not", "must not", "cannot", "neither
  party may", "no showings", "is prohibited"), there's no date, and the margin says why.

The rule has limits. Only the last day is checked, so a conflict may be marked that you could avoid by
doing the task earlier in its window. And it goes by the words above: "up to five days before", "in the
five days before" and "less than five days before" get no date, and the margin asks you to reword them.
Plain "five days before", "at least", "no later than" and all periods after an event, other than those
that rule it out, give the one day on which the count ends, moved off a closed day as the office says.

### Your office's names for acceptance and closing

An offer can use a listed name wherever it could say "acceptance" or "closing", and can mix it with the usual
word. The margin and the calendar still say Acceptance and Closing. Names match as events' names do, so "the
settlement date" is closing, and "the settlement statement" is another event. "Effective", "contract",
"agreement" and "offer" are ordinary words too, so they need their "date" unless something is counted from them,
and "after this contract expires" isn't counted from one. A date that's listed for acceptance is something
else's in "the effective date for the lease", "on the policy" or "under the loan", and in "its effective date
was". The usual words aren't told apart in that way, and nor are closing's names, so "the closing date for the
lease" is closing. A line with nothing after its colon is a mistake, and so is a name that's on both lines.

If an offer defines a listed name as something else, what goes by that name gets no date, and the margin says
why. A definition says that the name "means", "refers to" or "is defined as" something, or that it's "the day"
or "the date" of something, or it puts the name in quotes and parentheses after such a day. The name keeps its
date only if the definition speaks of nothing but acceptance or the parties' signing, or for closing's names,
of closing, signing, the deed or title. Any word that isn't known to belong there takes the date away. A
definition in other words is missed, and so is one of "acceptance" or "closing" itself.

## Known limits

### Wording that can get a wrong tick

| If you write | What goes wrong |
|-|-|
| Repairs are due 30 days after acceptance, and no later than closing, the deed and keys shall be delivered. | Closing caps the repairs, which are really past it, and the deed has no note. So it is with "Seller, at Seller's expense, shall deliver the deed". |
| Buyer shall apply within 5 days after acceptance, and no later than 30 days after acceptance shall deliver the loan commitment. | The second period is taken as a cap on the first. The commitment is past closing, and has no note. |
| Repairs are due 20 days after acceptance, and no later than February 18, 2027, regardless of whether the loan is approved. | The cap is lost, so repairs are Feb 22. It's lost before "subject to any extension Buyer may grant" too. |
| Repairs are due 20 days after acceptance, but in no event shall repairs be later than inspection. | The cap is missed. |
| The survey is due no earlier than five days after acceptance and no later than 30 days after acceptance. | It has its first day, Feb 8. Its last is past closing, and isn't checked. |
| Possession is 5 days after closing. Funding is 3 days before possession, and no later than closing. Recording is five days after funding. | Recording is Mar 3 and unmarked, since one of funding's limits is written to follow closing. |
| "Days" means only business days. | It's missed, so plain days are counted as the office counts them. So are "means, unless stated otherwise, business days", "days are computed as business days", "weekends don't count" and "the inspection period is in business days". |
| Repairs are due 5 days from acceptance, including acceptance. | Its own way to count is missed, so it's Feb 8 and not Feb 5. |
| The survey is due prior to the third day after acceptance. | It gets Feb 4, the day that it rules out. So does "after the third day after". |
| The survey may be on any day except February 10, 2027. | It gets the day that it rules out. So does "Repairs shall not be done 10 days after acceptance". |
| The refund is due five days after closing falls through. | It's counted from closing. So is "after closing does not occur" and, with Settlement listed, "after settlement with the insurer". |
| Inspection must be ordered within 3 days after acceptance. Repairs are due 10 days after inspection is completed. | Repairs are counted from the deadline to order the inspection. |
| Repairs are due five days after notice from Seller. | They're counted from any notice that the offer dates. Likewise "Deposit (B)" is the deposit. |
| This agreement is conditioned upon loan approval on March 5, 2027. | It's taken for the offer's own date. It says "not checked", and isn't marked past closing. |
| The inspection deadline was extended to March 5, 2027. | It's taken for a date of record. It says "not checked", and isn't marked past closing. Nor is a form's "Repair Deadline ........ March 5, 2027". |
| `holiday: 2027-11-25 Thanksgiving and the day after` | The office is closed for just one day, as it is for "Retreat (two days)". |

### An expiry that's missed

"This agreement is open for acceptance until January 12, 2027" is taken for the offer's own date. Its note has a
tick and says "not checked", but the calendar can say that all fits on later days. The same goes for "this offer,
which expires on", and for an offer that "has an expiration date of", "ends on" or "is revoked at 5 p.m. on" a date.
Write "this offer must be accepted by" instead.

### Rewrapped lines

Rewrapping a paragraph can change a note where the words can't settle whether a line goes on.
- A short line that has no verb or timing is a heading, unless its last word and the next are side by side
  elsewhere in the offer. So "Earnest", alone on its line, is cut off from "Money is due".
- But "The Property" runs on into "Survey is due", as "The Title" would into "Objection is due".
- A line with no full stop can run on into a sentence right below it, and text that's all in one case can be
  cut at the wrong place.

### Other limits

- "Closing of this transaction shall be on" doesn't date closing, since a longer name is another event. Nor does
  "shall make full settlement on", with Settlement listed. The editor then says that nothing was checked against
  closing.
- A deadline that's counted from a date, as in "3 days after February 1, 2027", gets no date if it's said twice.
- "Within five days before closing, but not after closing" gets no date. Nor does a deadline that ends with "and no
  later than close of business".
- One sentence with hundreds of caps in it can take seconds to show.
- Ctrl-Z is undo only in the editor. In the calendar, the help and the question on quitting it suspends the
  program, and `fg` brings your work back.

## The code

The modules are in src/. An offer goes through these stages, from top to bottom.

| Stage | Modules |
|-|-|
| Words and sentences | `words` makes tokens, and `sentences` and `line_breaks` group them. `aliases` makes one token of each name that the office lists, and `redefinitions` marks those that the offer gives to something else. `definitions` reads what "days" are. |
| Phrases | `phrases` makes one token of each of the `written_dates`, `idioms`, `lengths` and `windows`. They use `numbers`, `leads` for words such as "at most", and `period_starts` for what a period runs from. |
| Clauses | `clauses` splits a sentence, and `subjects` finds each clause's task. `names` says which names mean one event, and `acceptors` whose acceptance is meant. |
| Deadlines and orders | `statements` reads dates and periods, and `relations` reads phrases such as "before closing". `denials`, `stances`, `excuses` and `choices` tell them when a timing isn't one plain demand, and `last_days` whether it's the last day for acceptance. |
| Several limits | `sayings` reads a sentence with only each task's first limit, and then adds the others as `several`. It finds them by `picks` and `bounds`, which use `lists`, `items` and `labels`. |
| The offer | `wording` runs all of the above, and makes an `offer`. `office_file` makes an `office`. |
| Dates and conflicts | `days`, `counting`, `limits`, `schedule` and `conflicts` make the offer's `timeline`, and `month` makes one for each day. Their lemmas are in src/proofs. |
| The screen | `review` gathers the notes that `margin` words, and `page` lays them out. `view`, `editor_view`, `month_view` and `dialogs` draw the `app`, whose two `document`s `storage` opens and saves. `main` starts it. |

To teach the reader a word, look first in `idioms`, `verbs`, `lexicon` and `times_of_day`. Go by a token's `text`
and `sense`, and use `written` only for showing it and for its capitals.

Each x.tests tests x.stet, and helpers.tests has what they share. The spec functions, model.tests,
limits_model.tests and the counts by hand look like copies of the code on purpose, so keep them apart from it.
test/run.stet runs the built program on a terminal. NOTES.md has the rules that must always hold.
