import ./helpers { closes, dates_and_problems, last_detailed_note, month_of, notes_for }

const late_repairs = "Repairs are due March 3, 2027. Closing is on February 26, 2027."

test "a task past closing isn't excused by words that don't put it there" {
  words = each(
    "If repairs are not completed before closing, Buyer may cancel.",
    "Repairs shall never be done after closing.",
    "After closing, Seller shall not make repairs.",
    "After closing, repairs are Buyer's responsibility.",
  )
  expect notes_for("{late_repairs} {words}")[0].problems.has("5 days past Closing")
}

test "a task that's said not to come before closing is written to follow it" {
  expect notes_for("{late_repairs} Repairs are not before closing.")[0].status is :fine
}

// What a sentence says of the repairs and the visit.
table Meaning   | title: Str {
  repairs_first | "Repairs, then Visit"
  visit_first   | "Visit, then Repairs"
  neither       | ""
}

fn titles_for(sentence: Str) -> Text {
  notes = notes_for("Repairs are due March 3, 2027. The visit is on March 4, 2027. {sentence}")
  notes[2..].map(note => note.title).join("; ")
}

// Each way to time the repairs, with what it means and what forbidding it means.
const timings: [(Str, Meaning, Meaning); 12] = [
  ("before the visit", :repairs_first, :visit_first),
  ("prior to the visit", :repairs_first, :visit_first),
  ("earlier than the visit", :repairs_first, :visit_first),
  ("sooner than the visit", :repairs_first, :visit_first),
  ("after the visit", :visit_first, :repairs_first),
  ("later than the visit", :visit_first, :repairs_first),
  ("following the visit", :visit_first, :repairs_first),
  ("until the visit", :neither, :visit_first),
  ("till the visit", :neither, :visit_first),
  ("until after the visit", :neither, :visit_first),
  ("before or after the visit", :neither, :neither),
  ("before, at or after the visit", :neither, :neither),
]

// In each of these, * stands for the timing.
const demands: [Str; 9] = [
  "repairs are *",
  "repairs must be done *",
  "repairs are to be completed *",
  "repairs at no cost to Buyer shall occur *",
  "repairs not covered by insurance must be done *",
  "Seller shall make repairs *",
  "repairs may not be waived, but must be done *",
  "*, Seller shall make the repairs at his own cost",
  "*, repairs must be finished",
]

const bans: [Str; 18] = [
  "repairs shall, in no event, be done *",
  "repairs are required but, under no circumstances, *",
  "repairs shall not, in any event, be done *",
  "repairs shall not be done, for any reason, *",
  "repairs are not *",
  "repairs are never *",
  "repairs aren't *",
  "repairs shall not be done *",
  "repairs shall never occur *",
  "repairs cannot be made *",
  "repairs can't be made *",
  "repairs won't be done *",
  "repairs shall in no event be done *",
  "repairs shall not be billed or done *",
  "repairs are required, but not *",
  "repairs are required, but in no event *",
  "Seller shall not make repairs *",
  "*, Seller shall not make repairs",
]

const remarks: [Str; 19] = [
  "repairs are required, and *, Seller has no further obligation",
  "repairs are required; *, there is no warranty",
  "repairs are required, and * Buyer is responsible for the property",
  "repairs completed * are a breach",
  "if, for any reason, repairs are made *, Seller shall pay $500",
  "Seller shall pay $500, if, however, repairs are made *",
  "repairs are required, and no work shall be done *",
  "repairs need not be done *",
  "repairs don't have to be done *",
  "repairs are not required to be done *",
  "repairs shall not be required to be done *",
  "repairs * are Buyer's responsibility",
  "*, repairs are Buyer's responsibility",
  "*, Seller has no duty to make repairs",
  "if repairs are done *, Buyer may cancel",
  "if repairs and painting are not done *, Buyer may cancel",
  "if repairs, at Seller's cost, are done *, Buyer may cancel",
  "Buyer may cancel if repairs are not completed *",
  "Buyer may cancel unless the loan is approved and repairs are done *",
]

test "an order is read only from words that demand it, or that forbid its opposite" {
  (timing, if_demanded, if_banned) = each(timings)
  frame = each("#.", "If the loan fails, #.", "Buyer may cancel if the loan fails, and #.")
  for (wordings, expected) in [
    (demands[..], if_demanded),
    (bans[..], if_banned),
    (remarks[..], Meaning.neither),
  ] {
    for wording in wordings {
      sentence = frame.replace("#", wording.replace("*", timing))
      expect "{sentence} {titles_for(sentence)}" == "{sentence} {expected.title}"
    }
  }
}

test "a timing that comes first isn't undone by what's said of its task afterward" {
  (words, title) = each(
    ("the deed shall be recorded", "Deed"),
    ("Seller shall pay a credit not to exceed $5,000", "Credit"),
    ("Seller shall deliver title which is marketable", "Title"),
  )
  note = notes_for("{late_repairs} At closing, {words}.")[2]
  expect (note.title[..], note.value[..]) == (title, "Fri Feb 26, 2027")
}

test "a task that's not until closing is written to follow it" {
  text = """
    Closing is on February 26, 2027. Possession is 30 days after acceptance. Possession is not until
    closing.
    """
  expect dates_and_problems(text)[1..]
    == ["Possession: Wed Mar 3, 2027", "Closing, then Possession: in order"]
}

const repairs_in_30 = "{closes} Repairs are due 30 days after acceptance"

test "commas around in no event leave a cap a cap" {
  text = "{repairs_in_30}{each(" but, in no event,", ", and in no event,")} later than closing."
  expect dates_and_problems(text)[1..] == ["Repairs: Fri Feb 26, 2027"]
  expect month_of(text) == "Jan 8-Feb 8 fits"
}

test "late repairs aren't excused by other talk of what comes after closing" {
  rest = each(
    ", and after closing, Seller has no further obligation.",
    ". If, for any reason, repairs are made after closing, Seller shall pay $500.",
    ". Repairs completed after closing are a breach.",
    ". Repairs shall, in no event, be later than closing.",
  )
  text = "{repairs_in_30}{rest}"
  expect dates_and_problems(text)[1].starts_with("Repairs: Wed Mar 3, 2027 | 5 days past Closing")
  expect month_of(text) == "Jan 8-Jan 27 fits, Jan 28-Feb 8 past_closing"
}

test "repairs that shall be done after closing are unmarked" {
  expect dates_and_problems("{repairs_in_30}. Repairs shall be done after closing.")[1..]
    == ["Repairs: Wed Mar 3, 2027", "Closing, then Repairs: in order"]
}

// These don't plainly put the repairs at *, though they may be taken to for another event.
const doubts: [Str; 23] = [
  "to the extent that repairs are made *, Seller shall pay $500",
  "where, for any reason, repairs are made *, Seller pays $500",
  "repairs are required, and * Seller owes nothing",
  "repairs not covered by insurance must be done *",
  "repairs may be done *",
  "repairs made *",
  "repairs made *, however, are a breach",
  "repairs that are made * will cost Seller $500",
  "repairs not made by then shall be done *",
  "repairs are a breach when made *",
  "repairs shall be done * only if Buyer agrees",
  "repairs are required, with payment due *",
  "repairs are required, and Seller is done *",
  "repairs are required, and *, no warranty",
  "repairs are Buyer's problem, *",
  "repairs are required but not, for any reason, *",
  "*, repairs will void the warranty",
  "*, Seller may make repairs",
  "if for any reason, repairs are made *, Seller shall pay $500",
  "if Seller is late, and repairs are made *, Seller shall pay $500",
  "in the event, for any reason, repairs are made *, Seller shall pay $500",
  "nothing here means that repairs shall be done *",
  "no visits, surveys or repairs shall be done *",
]

const plain_demands: [Str; 6] = [
  "repairs take place *",
  "repairs: *",
  "repairs and painting shall be done *",
  "repairs shall be done, at Seller's cost, *",
  "the parties agree that repairs shall be done *",
  "if needed, repairs shall be done *",
]

test "a task on the wrong side of closing or acceptance is unmarked only if it's plainly put there" {
  (date, timing, opposite, mark) = each(
    (
      "March 3",
      each("after closing", "later than closing"),
      "before closing",
      "5 days past Closing",
    ),
    ("January 27", "before acceptance", "after acceptance", "5 days before Acceptance"),
  )
  dated = "Repairs are due {date}, 2027. Closing is on February 26, 2027."
  for (wordings, phrase, is_marked) in [
    (bans[..], timing, true),
    (remarks[..], timing, true),
    (doubts[..], timing, true),
    (demands[..], opposite, true),
    (remarks[..], opposite, true),
    (demands[..].filter(words => not doubts.has(words)), timing, false),
    (plain_demands[..], timing, false),
    (bans[..], opposite, false),
  ] {
    for wording in wordings {
      sentence = wording.replace("*", phrase)
      expect "{sentence}: {notes_for("{dated} {sentence}.")[0].problems.has(mark)}"
        == "{sentence}: {is_marked}"
    }
  }
}

test "what should be done after closing is put there, and what can be isn't" {
  text = """
    Closing is on February 26, 2027. The survey is due 30 days after acceptance. The survey should be done after closing.
    """
  expect dates_and_problems(text)[1..]
    == ["Survey: Wed Mar 3, 2027", "Closing, then Survey: in order"]
  expect dates_and_problems(text.replace("should", "can"))[1..]
    == ["Survey: Wed Mar 3, 2027 | 5 days past Closing"]
}

test "words that allow closing's day or any day before it mean by closing" {
  timing = each(
    "no later than the same day as",
    "on or before the same day as",
    "no later than at",
    "by or at",
    "by or on",
    "at or prior to",
  )
  expect last_detailed_note(
    "{closes} Funding is due {timing} closing. Repairs are due 3 days after funding.",
    tried: none,
  ).starts_with("Repairs: Mon Mar 1, 2027 | 3 days past Closing |")
}

test "a task that's due both by closing and at closing is at closing" {
  (first, second) = each(("by", "at"), ("at", "by"))
  funding = "Funding is due {first} closing. Funding is due {second} closing."
  expect last_detailed_note("{closes} {funding} Repairs are due 3 days after funding.", tried: none)
    .starts_with("Repairs: Mon Mar 1, 2027 | 3 days after Funding")
}

test "of two phrases that say what a task is due by, the first gives its date" {
  text = """
    {closes} Inspection is due ten days after acceptance. Funding is due by closing.
    Funding is due by inspection.
    """
  expect dates_and_problems(text)[2..] == [
    "Funding: Fri Feb 26, 2027 | 15 days too late for Inspection",
    "Funding, then Inspection: out of order",
  ]
}
