import ./helpers {
  closes, dates_and_problems, day, detailed_notes, expect_no_date, inspected, month_of, shown_for,
}
import ./offer

const loan = """
  {closes} Loan approval is due 25 days after acceptance or 7 days before closing, whichever is earlier.
  The appraisal is due three days before loan approval.
  """

test "a choice has one note, and its chain follows the limit that governs" {
  expect detailed_notes(loan)[1..] == [
    "Loan approval: Fri Feb 19, 2027 | the earlier of | 25 days after Acceptance: Feb 26 | 7 days before Closing: Feb 19 (governs) | ← Closing Feb 26",
    "Appraisal: Tue Feb 16, 2027 | 3 days before Loan approval | ← Loan approval Feb 19 ← Closing Feb 26",
  ]
  expect detailed_notes(loan, tried: day("2027-01-11"))[1..] == [
    "Loan approval: Fri Feb 5, 2027 | the earlier of | 25 days after Acceptance: Feb 5 (governs) | 7 days before Closing: Feb 19 | ← Acceptance Jan 11",
    "Appraisal: Tue Feb 2, 2027 | 3 days before Loan approval | ← Loan approval Feb 5 ← Acceptance Jan 11",
  ]
}

test "the calendar picks afresh for each day" {
  expect month_of(loan) == "Jan 8-Feb 8 fits"
  expect month_of(loan.replace("earlier", "later"))
    == "Jan 8-Feb 1 fits, Feb 2-Feb 6 past_closing, Feb 7-Feb 8 past_closing"
}

test "whichever picks the earlier or the later, in any of its wordings" {
  (words, date) = each(
    (
      each("is earlier", "is sooner", "comes first", "occurs first", "date is the earlier"),
      "Fri Feb 5, 2027",
    ),
    (each("is later", "comes last", "occurs last", "is latest"), "Fri Feb 26, 2027"),
  )
  for options in [
    "on February 5, 2027 or at closing",
    "at closing or February 5, 2027",
    "by closing or four days after acceptance",
    "within four days of acceptance by Seller, or on February 26, 2027",
    "on February 5, 2027, one day after inspection, or closing",
    "at inspection or at closing or no later than noon on February 5, 2027",
  ] {
    for pattern in [
      "The survey is due *, #.",
      "*, #, Seller shall deliver the survey.",
      "Survey: * (#).",
    ] {
      sentence = pattern.replace("*", options).replace("#", "whichever {words}")
      expect "{sentence} {dates_and_problems("{inspected} {sentence}")[2..].join("; ")}"
        == "{sentence} Survey: {date}"
    }
  }
}

test "a limit that loses a choice causes no conflict" {
  text = """
    Closing is on February 19, 2027. Inspection is due 17 days after acceptance. Repairs are due five
    days after inspection or three days before closing, whichever is earlier.
    """
  expect dates_and_problems(text)[1..]
    == ["Inspection: Thu Feb 18, 2027", "Repairs: Tue Feb 16, 2027"]
}

test "an event's own day is by it in a choice of the earlier, and on or after it in one of the later" {
  (pick, other, problem) =
    each(("earlier", "March 1", " | 3 days past Closing"), ("later", "February 5", ""))
  text = "{closes} Funding is due {each("at", "by")} closing or {other}, 2027, whichever is {pick}. Keys are due 3 days after funding."
  expect dates_and_problems(text)[1..]
    == ["Funding: Fri Feb 26, 2027", "Keys: Mon Mar 1, 2027{problem}"]
}

test "the margin says why a task with several limits has no date" {
  text = """
    {inspected} The survey is due on February 5, 2027 or ten days after funding, whichever is earlier.
    Repairs are due five days after inspection or closing, whichever is earlier. The walk-through is
    within five days before closing, but no later than February 24, 2027. The deposit is due on
    February 3, 2027 or two days after the appraisal, whichever is earlier. The appraisal is due 20 days
    after the deposit.
    """
  expect dates_and_problems(text) == [
    "Closing: Fri Feb 26, 2027",
    "Inspection: Thu Feb 11, 2027",
    `Survey: no date | depends on "Funding", and the offer doesn't say when that is`,
    "Repairs: no date | {offer.Flaw.two_readings.explanation}",
    "Walk-through: no date | {offer.Flaw.window_limit.explanation}",
    "Deposit: no date | in a circle: Deposit ← Appraisal ← Deposit",
    "Appraisal: no date | in a circle: Appraisal ← Deposit ← Appraisal",
  ]
  expect dates_and_problems(text.replace("or closing", "or at closing"))[3]
    == "Repairs: Tue Feb 16, 2027"
}

test "a choice that can't be read has one note, which says why" {
  for (timing, flaw) in [
    ("two days after acceptance or five days before closing", offer.Flaw.choice),
    ("on February 5, 2027 or closing", :choice),
    ("by closing or five days after inspection", :choice),
    ("on February 5, 2027 or at closing, whichever Buyer prefers", :other_pick),
    ("on February 5, 2027 or at closing, whichever is longer", :other_pick),
    ("on February 5, 2027 or at closing, whichever is later than inspection", :other_pick),
    ("two days after February 3, 2027 or February 9, 2027, whichever is later", :two_readings),
    ("two days after inspection, acceptance, or closing, whichever is latest", :two_readings),
    ("on February 5, 2027 or within two days before closing, whichever is later", :window_limit),
    ("on February 5, 2027 or March 3, whichever is earlier", :unclear_date),
    (
      "at inspection or closing, whichever is later, or February 5, 2027, whichever is earlier",
      :nested_choice,
    ),
    (
      "two days after inspection and closing or February 5, 2027, whichever is earlier",
      :nested_choice,
    ),
    (
      "on February 5, 2027, but no later than inspection or closing, whichever is earlier",
      :nested_choice,
    ),
    (
      "at closing or two days after acceptance, whichever is earlier, excluding weekends",
      :own_rule,
    ),
  ] {
    expect (timing, dates_and_problems("{inspected} The survey is due {timing}.")[2..])
      == (timing, ["Survey: no date | {flaw.explanation}"])
  }
}

test "a choice isn't made among just those of its options that could be read" {
  unread = each(
    "when Seller is ready",
    "about ten days after acceptance",
    "more than a week after inspection",
  )
  for options in [
    "at closing, * or February 5, 2027",
    "*, February 5, 2027 or at closing",
    "* or February 5, 2027 or at closing",
    "at closing, February 5, 2027 or *",
    "at closing or * or February 5, 2027",
  ] {
    expect_no_date("{options.replace("*", unread)}, whichever is earliest")
  }
}

test "a choice leaves the other deadlines of its sentence their dates" {
  text = """
    {closes} Inspection is due ten days after acceptance, and on February 5, 2027 or at closing,
    whichever is later, Seller shall deliver the deed, and the survey is due two days after inspection.
    """
  expect dates_and_problems(text)[1..]
    == ["Inspection: Thu Feb 11, 2027", "Deed: Fri Feb 26, 2027", "Survey: Tue Feb 16, 2027"]
}

test "an or that isn't between limits leaves a date alone" {
  rest = each(
    "by check or by money order",
    "to Seller or escrow",
    "or at Buyer's option",
    "or lose the house",
    "or terminate",
    "or give notice to Seller",
    "or the offer lapses",
    "or on a mutually agreeable date",
  )
  expect shown_for("Buyer shall pay the fee on February 5, 2027 {rest}.") == "Fri Feb 5, 2027"
}

test "the earlier or the later of some limits can come first, with or without labels" {
  (words, date) = each(
    (each("earlier", "earliest", "sooner"), "Fri Feb 5, 2027"),
    (each("later", "latest"), "Fri Feb 26, 2027"),
  )
  for options in [
    "February 5, 2027 or closing",
    "closing and February 5, 2027",
    "the closing date or four days after acceptance",
    "(a) four days after acceptance or (b) closing",
    "(1) four days after acceptance, and (2) 25 days after acceptance",
    ": (i) the day of closing; (ii) inspection; or (iii) February 5, 2027",
    "February 5, 2027, one day after inspection, or closing",
    "inspection or closing or February 5, 2027",
  ] {
    for pattern in [
      "The survey is due on *.",
      "The survey is due no later than *.",
      "The survey is *.",
      "On *, Seller shall deliver the survey.",
      "Seller shall deliver the survey by * to Buyer.",
    ] {
      sentence = pattern.replace("*", "the {words} of {options}")
      expect "{sentence} {dates_and_problems("{inspected} {sentence}")[2..].join("; ")}"
        == "{sentence} Survey: {date}"
    }
  }
}

test "closing can be a choice with a cap, which isn't moved off a closed day" {
  text = """
    Loan approval is due 30 days after acceptance. Closing is on the later of (a) February 26, 2027 or
    (b) five days after loan approval, but in no event later than March 6, 2027.
    """
  (tried, date) =
    each(("2027-02-01", "Sat Mar 6"), ("2027-01-11", "Fri Feb 26"), ("2027-01-25", "Mon Mar 1"))
  expect detailed_notes(text, tried: day(tried))[1]
    .starts_with("Closing: {date}, 2027 | the later of |")
  expect month_of(text) == "Jan 8-Feb 3 fits, Feb 4-Feb 8 past_closing"
}

test "the earlier of gets no date where its options aren't plain" {
  for (timing, flaw) in [
    ("on the earlier of five days after inspection or closing", offer.Flaw.two_readings),
    ("five days after (a) inspection or (b) closing, whichever is earlier", :two_readings),
    ("on the earlier of February 5, 2027 or the later of inspection and closing", :nested_choice),
    ("on the earlier of the later of inspection and closing or February 5, 2027", :nested_choice),
    ("on the later of inspection and closing, or February 5, 2027", :nested_choice),
    ("on the later of inspection or closing, or February 5, 2027", :nested_choice),
    ("on the later of inspection or closing, whichever is earlier", :nested_choice),
    ("on February 5, 2027, but not before the later of inspection and closing", :nested_choice),
    ("on February 5, 2027, but no later than the later of inspection and closing", :nested_choice),
    ("before the earlier of two days after inspection or February 5, 2027", :open_ended),
    ("on the earlier of February 5, 2027", :other_pick),
    ("on the earlier of February 5, 2027 or when Seller is ready", :other_pick),
    ("on the earliest of February 5, 2027 or closing or when Seller is ready", :unread_limit),
    ("on the last to occur of February 5, 2027 and closing", :other_pick),
  ] {
    expect "{timing}: {dates_and_problems("{inspected} The survey is due {timing}.")[2..].join("; ")}"
      == "{timing}: Survey: no date | {flaw.explanation}"
  }
}

test "a choice of events in an order, a condition or another sentence changes no date" {
  rest = each(
    "Repairs must be done before the earlier of inspection or closing.",
    "Repairs must be done by the earlier of inspection or closing.",
    "If repairs are not done by inspection or closing, whichever is later, Buyer may cancel.",
    "Repairs shall be credited at the later of inspection and closing.",
  )
  expect dates_and_problems("{inspected} Repairs are due on February 17, 2027. {rest}")[2..]
    == ["Repairs: Wed Feb 17, 2027"]
}

test "a lone number in parentheses isn't taken for a label" {
  expect_no_date("within (5) ten days after acceptance")
}

const appraised =
  "Inspection is due ten days after acceptance. The appraisal is due 14 days after acceptance."

test "a period can run from the earlier or the later of some events" {
  both = each("the later of inspection and appraisal", "inspection and appraisal")
  text = """
    {appraised} Repairs are due three days after {both}. The report is due one day after the earlier of
    inspection or appraisal. The survey is due on the earliest of February 17, 2027, one week after
    inspection, or 8 days after acceptance.
    """
  expect dates_and_problems(text)[2..]
    == ["Repairs: Fri Feb 19, 2027", "Report: Fri Feb 12, 2027", "Survey: Tue Feb 9, 2027"]
  expect detailed_notes(text)[2]
    == "Repairs: Fri Feb 19, 2027 | the later of | 3 days after Inspection: Feb 16 | moved from Feb 14, a Sunday | 3 days after Appraisal: Feb 19 (governs) | ← Appraisal Feb 16 ← Acceptance Feb 1"
}

test "a period from the later of some events can be worded in many ways" {
  events = each(
    "the later of inspection and appraisal",
    "the later of (a) the appraisal or (b) the inspection",
    "the later of inspection or February 16, 2027",
    "the later of February 16, 2027 and inspection",
    "the latest of acceptance, appraisal and inspection",
    "inspection and appraisal are complete",
    "inspection & appraisal",
    "acceptance, inspection, and the appraisal",
  )
  for pattern in [
    "Repairs are due three days after *.",
    "Repairs are due three days after *, but no later than March 1, 2027.",
    "Seller shall make repairs within three days of * at Seller's cost.",
    "Within three days after *, Seller shall make repairs.",
    "Within three days after * Seller shall make repairs.",
    "Seller has three days from * to make repairs.",
  ] {
    sentence = pattern.replace("*", events)
    expect "{sentence} {dates_and_problems("{appraised} {sentence}")[2..].join("; ")}"
      == "{sentence} Repairs: Fri Feb 19, 2027"
  }
}

test "a period runs from the event that's picked, even if both counts end on one day" {
  text = """
    Inspection is on February 3, 2027. The appraisal is on February 4, 2027. Repairs are due three days
    after inspection and appraisal
    """
  expect detailed_notes("{text}.")[2]
    .ends_with("(governs) | moved from Feb 7, a Sunday | ← Appraisal Feb 4")
  expect dates_and_problems("{text}, but no later than inspection.")[2]
    == "Repairs: Wed Feb 3, 2027 | 1 day too early for Appraisal"
}

test "a period from a choice can't be a window or one limit among others" {
  for (timing, flaw) in [
    ("within two days before the earlier of inspection or closing", offer.Flaw.window_limit),
    ("two days after the later of inspection or ten days after acceptance", :nested_choice),
    (
      "two days after the later of inspection and closing, or February 5, 2027, whichever is earlier",
      :nested_choice,
    ),
    (
      "on February 5, 2027 or two days after the later of inspection and closing, whichever is earlier",
      :nested_choice,
    ),
    (
      "on February 5, 2027, but no later than two days after inspection and closing",
      :nested_choice,
    ),
    (
      "on February 5, 2027, but not before two days after the later of inspection and closing",
      :nested_choice,
    ),
    ("more than two days after the later of inspection and closing", :more_than),
  ] {
    expect "{timing}: {dates_and_problems("{inspected} The survey is due {timing}.")[2..].join("; ")}"
      == "{timing}: Survey: no date | {flaw.explanation}"
  }
}

test "the subjects of the next clause aren't events that a period waits for" {
  rest = each(
    ", and inspection, appraisal and survey",
    " and inspection, appraisal and survey",
    " and inspection and survey",
  )
  text = "The fee is due one day after acceptance{rest} are due on February 5, 2027."
  expect dates_and_problems(text)[0].starts_with("Fee: no date")
    and dates_and_problems(text)[1] == "Inspection: Fri Feb 5, 2027"
}

test "more that's to be done isn't a second event that a period waits for" {
  rest = each(
    "paid by Buyer",
    "delivered to Buyer",
    "payable at the office",
    "signed by Seller and returned",
  )
  expect shown_for("The survey is due ten days after acceptance and {rest}.") == "Thu Feb 11, 2027"
}

test "a note lists all three limits of a choice of the latest" {
  text = """
    {closes} The survey is due on the latest of (a) February 10, 2027, (b) 5 days after acceptance, or (c) 14 days before closing.
    """
  expect detailed_notes(text)[1..] == [
    "Survey: Fri Feb 12, 2027 | the latest of | the written date: Feb 10 | 5 days after Acceptance: Feb 8 | moved from Feb 6, a Saturday | 14 days before Closing: Feb 12 (governs) | ← Closing Feb 26",
  ]
  expect month_of(text) == "Jan 8-Feb 8 fits"
}
