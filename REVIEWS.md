# Reviews

## January 8, 2027, at 4f4cad0

I read the code and ran the built program in a terminal. I tried about 300 wordings by hand, most of them caps
and the office's names, and compared about 1,600 offers in the office's words with the same in the usual words.
Only the form in bug 5 differed. 150,000 jumbled sentences caused no panic. These all worked: listing names by
Ctrl-O, the calendar, a save after someone else's change, a save through a link, CRLF lines, a hangup with
unsaved work, a tiny window and a 100 KB offer. I saw no mistake in the counting itself.

Unless it says otherwise, each offer below starts with "Closing is on February 26, 2027.", uses the sample
office, and is run with `--accept 2027-02-01`.

### Bugs, worst first

1. **With a comma after "in no event", a cap is read as its opposite.**
   - Input: "Repairs are due 30 days after acceptance but, in no event, later than closing." The same with
     ", and in no event, later than closing", or with a second sentence, "Repairs shall, in no event, be later
     than closing" or "Repairs shall not, in any event, be later than closing".
   - Right: repairs are capped at Fri Feb 26, as without the commas. With the second sentence they're Wed Mar 3
     and marked past closing (NOTES.md, rules 3 and 10). Nothing puts them after closing.
   - Seen: "✓ Repairs Wed Mar 3" and "✓ Closing, then Repairs: in order". For the first wording the calendar is
     backwards: Jan 8 to Jan 26 are "out of order", and Jan 27 to Feb 8 are "all fits".

2. **"And no later than" that leads into another task caps the first one, and the second vanishes.**
   - Input: "Repairs are due 30 days after acceptance, and no later than closing, the deed and keys shall be
     delivered." The margin is the same with "..., Seller, at Seller's expense, shall deliver the deed".
   - Right: repairs are Wed Mar 3, 5 days past closing, as with "the deed shall be delivered". README.md and
     NOTES.md both say that these words aren't a cap if they lead into another task.
   - Seen: "✓ Repairs Fri Feb 26", no note for the deed, and "Jan 8 to Feb 8: all fits".
   - Input: "Buyer shall apply for financing within 5 days after acceptance, and no later than 30 days after
     acceptance shall deliver the loan commitment."
   - Right: the commitment is Wed Mar 3, 5 days past closing, as it is with "Buyer" before "shall deliver".
   - Seen: only "✓ Apply Mon Feb 8", with Mar 3 as its cap, and "Jan 8 to Feb 8: all fits".

3. **A listed name makes something else's date acceptance.**
   - Input, with `acceptance is called: Effective Date, Binding Agreement Date` and no `--accept`, on January 8:
     "Repairs are due 60 days after acceptance. The effective date for the lease was June 1, 2025."
   - Right: repairs are Tue Mar 9, 11 days past closing, as with no names listed. A longer name is another event,
     and an unlisted one is read as before (rule 13). "The effective date of the lease" is kept apart.
   - Seen: "✓ Acceptance Sun Jun 1, 2025" and "✓ Repairs Thu Jul 31, 2025". "The effective date for Buyer's
     insurance", "the effective date on the policy" and "Its effective date" move acceptance too.
   - Input, with `acceptance is called: Contract Date`: "This contract expires on February 24, 2027. The deposit
     shall be refunded five days after this contract expires."
   - Right: no date, as with no names listed, or Mon Mar 1. It's counted from the expiry.
   - Seen: "✓ Deposit Mon Feb 8, 5 days after Acceptance". The same with "after this contract ends".

4. **A cap is lost to a trailing phrase, which is shown as a task.**
   - Input: "Repairs are due 20 days after acceptance, and no later than February 18, 2027, regardless of whether
     the loan is approved." The same with ", subject to any extension Buyer may grant".
   - Right: repairs are Thu Feb 18, as with "but no later than". There's no other task (rule 10).
   - Seen: "✓ Repairs Mon Feb 22", four days after their cap, and "✓ Regardless of whether Thu Feb 18".

5. **Minor: the usual word gets a date where the office's name gets none.**
   - Input, with the names in bug 3: "Repairs are due 5 days from acceptance, including acceptance."
   - Right: no date, as with "from the Effective Date, including the Effective Date" (rule 12). It has its own
     way to count, which would end on Fri Feb 5.
   - Seen: "✓ Repairs Mon Feb 8".

### For the owner to decide

Each of these was seen, and may be deliberate.

- **Should the margin warn when closing has no date?** An offer that's just "Closing of this transaction shall be
  on February 26, 2027. Repairs are due 30 days after acceptance." shows "2 fine", with repairs on Mar 3, since a
  longer name is another event. So does "shall make full settlement on", with Settlement listed. Only the
  calendar says that closing has no date.
- **Which end of a range is the deadline?** "The survey is due no earlier than five days after acceptance and no
  later than 30 days after acceptance" is ✓ Feb 8, its first day. Its last, Mar 3, is past closing and unmarked.
- **Should "prior to the third day after acceptance" get a date?** It gets Feb 4, the day that it rules out. So does
  "after the third day after". With "earlier than" or "later than" there's no date.
- **Should "five days after closing falls through" get a date?** It's counted from closing, as is "after closing
  does not occur". With Settlement listed, so is "after settlement with the insurer".
- **Should a window with a cap have a date?** "Within five days before closing, but not after closing" has none.
  Nor has a deadline with "and no later than close of business".
- **Are the gaps that README.md and NOTES.md name acceptable?** Each gives a tick and no warning:
  - "20 days after acceptance, but in no event shall repairs be later than inspection" is Feb 22, with inspection
    on Feb 11.
  - After "Days are computed as business days" or "Weekends don't count", ten days are still calendar days.
  - "Five days after notice from Seller" and "after Deposit (B)" are counted from any notice or deposit.
  - In NOTES.md's question on funding, "Recording is five days after funding" is Mar 3, and isn't past closing.

One 36 KB sentence, with 1,000 of "in person and no later than closing", took 19 s to show. No real offer is like that.
