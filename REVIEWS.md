# Reviews

Bugs 1 and 3 of the first review, and bugs 1, 2, 3 and 5 of the second, have since been mended. A date that's left
out of the checks, and a closing that has no date, are now said on the screen. The rest is still open.

## January 8, 2027, at 4f4cad0

I read the code and ran the built program in a terminal. I tried about 300 wordings by hand, most of them caps
and the office's names, and compared about 1,600 offers in the office's words with the same in the usual words.
Only the form in bug 5 differed. 150,000 jumbled sentences caused no panic. These all worked: listing names by
Ctrl-O, the calendar, a save after someone else's change, a save through a link, CRLF lines, a hangup with
unsaved work, a tiny window and a 100 KB offer. I saw no mistake in the counting itself.

Unless it says otherwise, each offer below starts with "Closing is on February 26, 2027.", uses the sample
office, and is run with `--accept 2027-02-01`.

### Bugs, worst first

1. **With a comma after "in no event", a cap is read as its opposite.**
   - Input: "Repairs are due 30 days after acceptance but, in no event, later than closing." The same with
     ", and in no event, later than closing", or with a second sentence, "Repairs shall, in no event, be later
     than closing" or "Repairs shall not, in any event, be later than closing".
   - Right: repairs are capped at Fri Feb 26, as without the commas. With the second sentence they're Wed Mar 3
     and marked past closing (NOTES.md, rules 3 and 10). Nothing puts them after closing.
   - Seen: "✓ Repairs Wed Mar 3" and "✓ Closing, then Repairs: in order". For the first wording the calendar is
     backwards: Jan 8 to Jan 26 are "out of order", and Jan 27 to Feb 8 are "all fits".

2. **"And no later than" that leads into another task caps the first one, and the second vanishes.**
   - Input: "Repairs are due 30 days after acceptance, and no later than closing, the deed and keys shall be
     delivered." The margin is the same with "..., Seller, at Seller's expense, shall deliver the deed".
   - Right: repairs are Wed Mar 3, 5 days past closing, as with "the deed shall be delivered". README.md and
     NOTES.md both say that these words aren't a cap if they lead into another task.
   - Seen: "✓ Repairs Fri Feb 26", no note for the deed, and "Jan 8 to Feb 8: all fits".
   - Input: "Buyer shall apply for financing within 5 days after acceptance, and no later than 30 days after
     acceptance shall deliver the loan commitment."
   - Right: the commitment is Wed Mar 3, 5 days past closing, as it is with "Buyer" before "shall deliver".
   - Seen: only "✓ Apply Mon Feb 8", with Mar 3 as its cap, and "Jan 8 to Feb 8: all fits".

3. **A listed name makes something else's date acceptance.**
   - Input, with `acceptance is called: Effective Date, Binding Agreement Date` and no `--accept`, on January 8:
     "Repairs are due 60 days after acceptance. The effective date for the lease was June 1, 2025."
   - Right: repairs are Tue Mar 9, 11 days past closing, as with no names listed. A longer name is another event,
     and an unlisted one is read as before (rule 13). "The effective date of the lease" is kept apart.
   - Seen: "✓ Acceptance Sun Jun 1, 2025" and "✓ Repairs Thu Jul 31, 2025". "The effective date for Buyer's
     insurance", "the effective date on the policy" and "Its effective date" move acceptance too.
   - Input, with `acceptance is called: Contract Date`: "This contract expires on February 24, 2027. The deposit
     shall be refunded five days after this contract expires."
   - Right: no date, as with no names listed, or Mon Mar 1. It's counted from the expiry.
   - Seen: "✓ Deposit Mon Feb 8, 5 days after Acceptance". The same with "after this contract ends".

4. **A cap is lost to a trailing phrase, which is shown as a task.**
   - Input: "Repairs are due 20 days after acceptance, and no later than February 18, 2027, regardless of whether
     the loan is approved." The same with ", subject to any extension Buyer may grant".
   - Right: repairs are Thu Feb 18, as with "but no later than". There's no other task (rule 10).
   - Seen: "✓ Repairs Mon Feb 22", four days after their cap, and "✓ Regardless of whether Thu Feb 18".

5. **Minor: the usual word gets a date where the office's name gets none.**
   - Input, with the names in bug 3: "Repairs are due 5 days from acceptance, including acceptance."
   - Right: no date, as with "from the Effective Date, including the Effective Date" (rule 12). It has its own
     way to count, which would end on Fri Feb 5.
   - Seen: "✓ Repairs Mon Feb 8".

### For the owner to decide

Each of these was seen, and may be deliberate.

- **Should the margin warn when closing has no date?** An offer that's just "Closing of this transaction shall be
  on February 26, 2027. Repairs are due 30 days after acceptance." shows "2 fine", with repairs on Mar 3, since a
  longer name is another event. So does "shall make full settlement on", with Settlement listed. Only the
  calendar says that closing has no date.
- **Which end of a range is the deadline?** "The survey is due no earlier than five days after acceptance and no
  later than 30 days after acceptance" is ✓ Feb 8, its first day. Its last, Mar 3, is past closing and unmarked.
- **Should "prior to the third day after acceptance" get a date?** It gets Feb 4, the day that it rules out. So does
  "after the third day after". With "earlier than" or "later than" there's no date.
- **Should "five days after closing falls through" get a date?** It's counted from closing, as is "after closing
  does not occur". With Settlement listed, so is "after settlement with the insurer".
- **Should a window with a cap have a date?** "Within five days before closing, but not after closing" has none.
  Nor has a deadline with "and no later than close of business".
- **Are the gaps that README.md and NOTES.md name acceptable?** Each gives a tick and no warning:
  - "20 days after acceptance, but in no event shall repairs be later than inspection" is Feb 22, with inspection
    on Feb 11.
  - After "Days are computed as business days" or "Weekends don't count", ten days are still calendar days.
  - "Five days after notice from Seller" and "after Deposit (B)" are counted from any notice or deposit.
  - In NOTES.md's question on funding, "Recording is five days after funding" is Mar 3, and isn't past closing.

One 36 KB sentence, with 1,000 of "in person and no later than closing", took 19 s to show. No real offer is like that.

## January 8, 2027, second review, at f4c7508

The first review went for caps and the office's names, so I went for the rest. I ran about 400 wordings through the
built program in a terminal: lengths, written dates, wrapped lines and lists, stated orders, conditions, windows,
an offer's expiry and what "days" are. These all worked: the editing keys, paste and undo, control characters in
the file, a file deleted while open, a dangling link, one file as both offer and office, a refused save on quitting,
keys pressed in the calendar, a hangup while suspended, the years 0 and 9999, and 60 KB of prose. I saw no panic,
no lost work and no mistake in the counting. The first review's bugs aren't repeated here.

Each offer below starts with "Closing is on February 26, 2027.", unless it dates closing itself. It uses the sample
office, and is run with `--accept 2027-02-01`.

### Bugs, worst first

1. **"After closing" about something else excuses late repairs, and turns the calendar backwards.**
   - Input: "Repairs are due 30 days after acceptance, and after closing, Seller has no further obligation." The
     same with "; after closing, there is no warranty" or ", and after closing Buyer is responsible for the property".
   - Input: "Repairs are due 30 days after acceptance. If, for any reason, repairs are made after closing, Seller
     shall pay $500." The same with "If, however,", or with "Repairs completed after closing are a breach" as the
     second sentence.
   - Right: repairs are Wed Mar 3, 5 days past closing, and Jan 8 to Jan 27 fit. Nothing says that they belong after
     closing (NOTES.md, rule 3), and a condition states no order. "If for any reason", with no commas, is read rightly.
   - Seen: "✓ Repairs Wed Mar 3" and "✓ Closing, then Repairs: in order". In the calendar, Jan 8 to Jan 26 are "out of
     order", and Jan 27 to Feb 8 are "all fits".

2. **A period that can't be counted is dropped before "from" and a date, so its start becomes the deadline.**
   - Input: "Repairs are due one month from February 10, 2027." The same with "30 consecutive days from", "30 banking
     days from", "one year from" or a form's blank, "____ days from".
   - Right: no date, and a reason, as with "one month after acceptance" (rules 1 and 5). By hand, a month is Mar 10,
     which is past closing.
   - Seen: "✓ Repairs Wed Feb 10" and "Jan 8 to Feb 8: all fits". Likewise "72 hours from February 25, 2027" is
     ✓ Feb 25, and "Closing is two months from January 15, 2027" puts closing on Jan 15.

3. **A task's date is shown as a bare "Date" with a tick, and is never checked.**
   - Input: "Repairs must be finished by Fri., March 5, 2027." The same with "by Fri. Mar. 5, 2027" or "by 5:00 p.m.
     Mar. 5, 2027".
   - Input: "March 5, 2027 is the deadline for repairs."
   - Right: repairs are 7 days past closing (rule 3), as with "by Friday, Mar. 5, 2027" and "The deadline for
     repairs is March 5, 2027". None of these dates stands alone.
   - Seen: "✓ Date Fri Mar 5", no note for repairs, and "Jan 8 to Feb 8: all fits".
   - Closing is lost in the same way. "Closing is on Fri., Feb. 26, 2027. Repairs are due 30 days after acceptance."
     has "✓ Date Fri Feb 26" and "✓ Repairs Wed Mar 3". So has "February 26, 2027 is the closing date".

4. **The calendar says that all fits after the offer has expired.**
   - Input: "This agreement is open for acceptance until January 12, 2027." The same with "This offer, which expires
     on January 12, 2027, is for cash", "This offer has an expiration date of ...", "This offer ends on ..." and
     "This offer is revoked at 5 p.m. on ...".
   - Right: Jan 13 to Feb 8 don't fit (rule 9, and NOTES.md on the day that an offer expires), as with "This offer is
     open for acceptance until January 12, 2027".
   - Seen: "✓ Agreement Tue Jan 12" or "✓ Offer Tue Jan 12", and "Jan 8 to Feb 8: all fits".
   - A contingency goes unchecked too. "This agreement is conditioned upon loan approval on March 5, 2027" is
     "✓ Agreement Fri Mar 5" and all fits, though it's 7 days past closing.

5. **A line break inside a name counts from the wrong event.**
   - Input: "Inspection is due 5 days after acceptance. The Inspection Report is due 24 days after acceptance. Repairs
     are due 5 days after the Inspection Report.", with a line break before the last word, as in text pasted from a form.
   - Right: repairs are Tue Mar 2, 4 days past closing, as they are on one line or with a small "r" after the break.
   - Seen: "✓ Repairs Tue Feb 16, 5 days after Inspection". Jan 27 to Feb 2 are wrongly among the days that fit.

6. **"Days means business days" is missed if a word comes after "means".**
   - Input: `"Days" means only business days. The survey is due 20 days after acceptance.` The same with `"Days"
     means, unless stated otherwise, business days`.
   - Right: no date, as without "only". README.md promises that for any sentence that says that days "mean" business
     days. In business days the survey is Tue Mar 2, past closing.
   - Seen: "✓ Survey Mon Feb 22".

7. **Minor: a deadline that's said twice in the same words gets no date, if it's counted from a date.**
   - Input: "The survey is due 3 days after February 1, 2027.", twice.
   - Right: Thu Feb 4. "10 days after acceptance", said twice, keeps its date.
   - Seen: no date, "it's given two different deadlines".

### For the owner to decide

Each of these was seen, and may be deliberate.

- **Should a date of record get the same tick as a task that was checked?** Each of these has a tick on Mar 5, after
  closing, and all fits: "The inspection deadline was extended to March 5, 2027", and a form's "Repair Deadline
  ........ March 5, 2027". NOTES.md leaves out a date after "was" and one that stands alone, but the margin doesn't
  say that they weren't checked. Saying so would also expose bugs 3 and 4.
- **Is ordering a thing the same event as finishing it?** With "Inspection must be ordered within 3 days after
  acceptance", "10 days after inspection is completed" is counted from the ordering. And "The inspection period runs
  from February 10, 2027 for one month" dates the period Feb 10, so what follows it is counted from its start.
- **Should other words rule a day out?** "The survey may be on any day except February 10, 2027" is ✓ Feb 10. "Repairs
  shall not be done 10 days after acceptance" is ✓ Feb 11.
- **Should a holiday's line be refused if it adds a day in words?** "Thanksgiving and the day after" and "Retreat (two
  days)" are taken as names, and close just one day.
- **Should Ctrl-Z suspend the program?** It's undo in the editor, but in the calendar, the help and the question on
  quitting it drops to the shell. `fg` brings the work back.
