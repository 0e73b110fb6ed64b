import ./helpers { closes, dates_and_problems, detailed_notes, inspected, month_of, shown_for }

const cap_leads: [Str; 6] = [
  "but no later than",
  "but not after",
  "but by",
  "and no later than",
  "and not later than",
  "and in no event later than",
]

test "a cap shortens a deadline, and what's counted from it can land past closing" {
  cap = each(
    "no later than",
    "not later than",
    "in no event later than",
    "in any event no later than",
    "not after",
    "in no event after",
    "by",
    "in any event by",
  )
  text = "{inspected} Repairs are due 20 days after inspection, but {cap} closing. The final visit is three days after repairs."
  expect detailed_notes(text)[2..] == [
    "Repairs: Fri Feb 26, 2027 | 20 days after Inspection: Mar 3 | no later than Closing: Feb 26 (governs) | ← Closing Feb 26",
    "Final visit: Mon Mar 1, 2027 | 3 days past Closing | 3 days after Repairs | ← Repairs Feb 26 ← Closing Feb 26",
  ]
}

test "a cap can pull a task before the event that it's counted from" {
  text = """
    Closing is on February 19, 2027. Inspection is due 17 days after acceptance. Repairs are due five
    days after inspection, but no later than three days before closing.
    """
  expect dates_and_problems(text)[1..] == [
    "Inspection: Thu Feb 18, 2027",
    "Repairs: Tue Feb 16, 2027 | 2 days too early for Inspection",
  ]
}

test "a floor at closing holds a task back, and writes it to follow closing" {
  floor = each("not before", "no earlier than", "not earlier than", "no sooner than", "not until")
  (count, date) = each((20, "Fri Feb 26"), (30, "Wed Mar 3"))
  expect dates_and_problems(
    "{closes} Possession is {count} days after acceptance, but {floor} closing."
  )[1..] == ["Possession: {date}, 2027"]
}

test "a floor that's later than the cap is out of order, and the cap gives the date" {
  both = each(
    "no earlier than February 17, 2027 and no later than 14 days before closing",
    "no later than 14 days before closing, and not before February 17, 2027",
    "not before February 17, 2027 {each("nor later than", "or after")} 14 days before closing",
  )
  text = "{closes} The survey is due ten days after acceptance, but {both}."
  expect dates_and_problems(text)[1..]
    == ["Survey: Fri Feb 12, 2027 | its floor is 5 days later than its cap"]
  expect month_of(text) == "Jan 8-Feb 8 out_of_order"
}

test "a cap finds its deadline wherever it stands after it" {
  cap = "{each(cap_leads)} {each("closing", "noon on the day of closing", "the close of business on February 26, 2027")}"
  for words in [
    "Repairs are due 20 days after inspection *.",
    "Repairs are due 20 days after inspection (*).",
    "Repairs are due 20 days after inspection at Seller's cost, *.",
    "Repairs are due 20 days after inspection, weather permitting, *.",
    "Repairs are due 20 days after inspection if Buyer asks for them, *.",
    "Repairs are due 20 days after inspection, or on such other date as the parties agree, *.",
    "Within 20 days after inspection, *, Seller shall make repairs.",
    "Within 20 days after inspection, Seller shall make repairs, *.",
    "Seller has 20 days after inspection to make repairs, *.",
    "Seller has 20 days after inspection, *, to make repairs.",
    `Work is due 20 days after inspection, * (the "Repairs").`,
  ] {
    sentence = words.replace("*", cap)
    expect (sentence, dates_and_problems("{inspected} {sentence}")[2..])
      == (sentence, ["Repairs: Fri Feb 26, 2027"])
  }
}

test "a cap on another task, in another sentence or on the time of day leaves a deadline alone" {
  rest = each(
    ", and Seller shall remove the shed, but no later than closing",
    ". Repairs must be done no later than closing",
    ". Repairs may be put off, but no later than closing",
    ", but no later than 5:00 p.m. on that day",
  )
  expect dates_and_problems("{inspected} Repairs are due 20 days after inspection{rest}.")[2]
    .starts_with("Repairs: Wed Mar 3, 2027 | 5 days past Closing")
}

test "a cap or a floor that has no date leaves its task none" {
  bound = each("no later than", "no earlier than", "not before")
  for limit in [
    "funding",
    "two days after funding",
    "February 30, 2027",
    "March 3",
    "48 hours before closing",
    "about March 3, 2027",
    "the Friday before closing",
    "Seller is ready",
    "closing or funding",
    "closing and funding",
    "within five days before closing",
    "two days after the survey",
    "five days before closing, excluding weekends",
    "more than five days before closing",
    "",
  ] {
    sentence = "The survey is due on February 5, 2027, but {bound} {limit}."
    expect "{sentence} {shown_for(sentence)}" == "{sentence} no date"
  }
}

test "a window can't have a cap" {
  text = "{closes} The walk-through is within five days before closing, but no later than February 24, 2027."
  expect dates_and_problems(text)[1..]
    == ["Walk-through: no date | one of its limits is a window, which can't be compared"]
}

test "a floor that's counted back is never moved to a day that it forbids" {
  floor = each("no earlier than", "not before")
  (count, conventions, date) =
    each((4, "", "Mon Feb 22"), (5, "", "Sun Feb 21"), (5, "closed day before: next", "Mon Feb 22"))
  text = "{closes} The visit is ten days after acceptance, but {floor} {count} days before closing."
  expect dates_and_problems(text, conventions)[1..] == ["Visit: {date}, 2027"]
}

test "an event's own day can have a cap or a floor" {
  (words, expected) = each(
    ("at closing, but no later than March 1, 2027", "Fri Feb 26, 2027"),
    (
      "at closing, but no later than February 24, 2027",
      "Wed Feb 24, 2027 | 2 days too early for Closing",
    ),
    ("at closing, but not before March 1, 2027", "Mon Mar 1, 2027"),
    ("by closing, but no later than February 24, 2027", "Wed Feb 24, 2027"),
    ("by closing, but no later than inspection", "Thu Feb 11, 2027"),
    ("upon inspection, but not before closing", "Fri Feb 26, 2027"),
    (
      "at funding, but no later than {each("closing", "March 1, 2027")}",
      `no date | depends on "Funding", and the offer doesn't say when that is`,
    ),
  )
  expect dates_and_problems("{inspected} The keys and the deed are due {words}.")[2..]
    == ["Keys: {expected}", "Deed: {expected}"]
}

test "a place or a party isn't an event with a cap" {
  words = each("at the title company", "by Seller", "by a licensed contractor", "at Seller's cost")
  cap = each("closing", "February 26, 2027")
  expect shown_for("The work shall be done {words}, but no later than {cap}.") == "Fri Feb 26, 2027"
}

test "by an event with a cap states two orders, for a task that has another deadline" {
  text = "{inspected} Repairs are due by inspection, but no later than closing. Repairs are due on February 17, 2027."
  expect dates_and_problems(text)[2..] == [
    "Repairs, then Inspection: out of order",
    "Repairs, then Closing: in order",
    "Repairs: Wed Feb 17, 2027 | 6 days too late for Inspection",
  ]
}

test "or before doesn't make a floor of what follows a cap" {
  expect shown_for(
    "The survey is on February 5, 2027, but no later than closing or before inspection."
  ) == "no date"
}

test "a cap after a condition limits the task that the condition is on" {
  text = "{inspected} Repairs are due 20 days after inspection if the loan is approved by February 5, 2027, but no later than closing."
  expect dates_and_problems(text)[2..] == ["Repairs: Fri Feb 26, 2027", "Loan: Fri Feb 5, 2027"]
}

test "a cap can be worded in other ways" {
  (limit, expected) = each(
    ("closing", "Fri Feb 26, 2027"),
    ("three days before closing", "Tue Feb 23, 2027"),
    ("February 24, 2027", "Wed Feb 24, 2027"),
    ("March 9, 2027", "Wed Mar 3, 2027 | 5 days past Closing"),
    ("5:00 p.m.", "Wed Mar 3, 2027 | 5 days past Closing"),
    ("funding", `no date | depends on "Funding", and the offer doesn't say when that is`),
    ("the earlier of closing or acceptance", "no date | one of its limits is another choice"),
  )
  cap = "{each(",", "")} {each(cap_leads)} {limit}"
  expect dates_and_problems("{closes} Repairs are due 30 days after acceptance{cap}.")[1..]
    == ["Repairs: {expected}"]
}

test "a cap in other words may follow a floor or a choice" {
  first = each(
    "ten days after acceptance, but not before March 1, 2027",
    "the later of inspection and 30 days after acceptance",
    "30 days after acceptance or at closing, whichever is later",
    "20 days after inspection and acceptance",
  )
  expect shown_for("Repairs are due {first}{each(",", "")} {each(cap_leads)} closing.")
    == "Fri Feb 26, 2027"
}

test "words that lead into another task aren't a cap on the one before" {
  task = each(
    ", Seller shall deliver the deed",
    " Seller shall deliver the deed",
    ", if asked, Seller shall deliver the deed",
    ", Buyer and Seller shall sign the deed",
    ", the deed must be delivered",
    ", deliver the deed",
  )
  lead = each("but by", "and no later than")
  text = "{closes} Repairs are due 30 days after acceptance, {lead} closing{task}."
  expect dates_and_problems(text)[1].starts_with("Repairs: Wed Mar 3, 2027 | 5 days past Closing")
}

test "a cap in other words may come before a task that has its own deadline" {
  rest = each(", the survey is due", ", and the survey is due", "; Buyer shall make a survey")
  text = "{closes} Repairs are due 30 days after acceptance {each(cap_leads)} closing{rest} two days before closing."
  expect dates_and_problems(text)[1..] == ["Repairs: Fri Feb 26, 2027", "Survey: Wed Feb 24, 2027"]
}

test "a proviso after a cap isn't another task" {
  proviso =
    each("provided Buyer is ready", "otherwise Buyer may cancel", "failing which Buyer may cancel")
  text = "{closes} Repairs are due 30 days after acceptance, {each(cap_leads)} closing, {proviso}."
  expect dates_and_problems(text)[1..] == ["Repairs: Fri Feb 26, 2027"]
}

test "but by isn't a cap if it says who or how" {
  for words in [
    "Seller",
    "a licensed contractor",
    "certified mail",
    "wire transfer",
    "courier",
    "appointment only",
    "mutual agreement, the time may be extended",
    "a plumber",
    "written request may be extended",
    "no means at Buyer's cost",
  ] {
    sentence = "Repairs are due ten days after acceptance, but by {words}."
    expect "{sentence} {shown_for(sentence)}" == "{sentence} Thu Feb 11, 2027"
  }
}

test "and no later than isn't a cap unless the same task's deadline comes before it" {
  for (sentence, expected) in [
    ("Repairs shall be made by a plumber and * closing", "Fri Feb 26, 2027"),
    ("The fee is due by wire transfer and * February 5, 2027", "Fri Feb 5, 2027"),
    ("The signing shall take place at First Title and * February 5, 2027", "Fri Feb 5, 2027"),
    (
      "The fee is paid in person and * February 5, 2027, but not before acceptance",
      "Fri Feb 5, 2027",
    ),
    ("The fee is paid in person and * March 5, 2027 and * closing", "Fri Feb 26, 2027"),
    (
      "Repairs are due on February 17, 2027, and the fee is paid in person and * February 5, 2027",
      "Wed Feb 17, 2027; Fri Feb 5, 2027",
    ),
    (
      "Repairs are due on February 17, 2027 if notice is given in writing and * February 5, 2027",
      "Wed Feb 17, 2027; Fri Feb 5, 2027",
    ),
    (
      "Repairs are due on February 17, 2027 if notice is given at inspection and * February 5, 2027",
      "Wed Feb 17, 2027; Fri Feb 5, 2027",
    ),
    (
      "Repairs are due on February 17, 2027 if notice is given by February 9, 2027 and * February 5, 2027",
      "Wed Feb 17, 2027; Fri Feb 5, 2027",
    ),
  ] {
    expect "{sentence}: {shown_for("{sentence.replace("*", "no later than")}.")}"
      == "{sentence}: {expected}"
  }
}

test "and no later than limits an event's own day" {
  (words, expected) = each(
    ("shall be delivered at closing", "Fri Feb 26, 2027"),
    ("shall be delivered at inspection", "Thu Feb 11, 2027"),
    ("are due at funding", "no date"),
    ("shall be delivered upon funding", "no date"),
  )
  expect shown_for("The keys {words} and no later than March 1, 2027.") == expected
}

test "a floor may follow a cap in other words" {
  floor = each("and no earlier than", "but not before", ", but not before")
  text = "{closes} The survey is due ten days after acceptance, {each(cap_leads)} closing {floor} February 17, 2027."
  expect dates_and_problems(text)[1..] == ["Survey: Wed Feb 17, 2027"]
}
