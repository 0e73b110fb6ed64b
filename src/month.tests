import ./helpers { closes, day, month_of }

expect last_day(day("2027-01-31")) == day("2027-02-28")
expect last_day(day("2027-12-15")) == day("2028-01-15")

// Accepting on January 25 puts inspection on February 4 and repairs on the 11th, the visit's day.
// From February 3, inspection is past closing too.
test "later acceptance pushes repairs past the visit, and then past closing" {
  text = """
    Inspection is due ten days after acceptance, repairs five business days after inspection, and a
    final visit one day before closing. Closing is February 12, 2027. Repairs come before the final visit.
    """
  expect month_of(text)
    == "Jan 8-Jan 25 fits, Jan 26-Jan 26 out_of_order, Jan 27-Feb 2 past_closing, Feb 3-Feb 8 past_closing"
}

// From a Friday, closing is on Monday and the deposit is due on Tuesday. The holiday does the same
// to Saturday the 16th, a day later.
test "when closing moves with acceptance, only some weekdays fail" {
  text = "Closing is 3 days after acceptance. The deposit is due 2 business days after acceptance."
  expect month_of(text)
    .starts_with("Jan 8-Jan 8 past_closing, Jan 9-Jan 14 fits, Jan 15-Jan 16 past_closing")
}

test "no day fits an offer that has no closing" {
  expect month_of("Inspection is due ten days after acceptance.") == "Jan 8-Feb 8 undated"
}

test "no day fits a task that's counted past closing from one that's due by then" {
  timing = each("by", "on or before", "no later than", "within five days before")
  text = "Closing is February 16, 2027. Funding is due {timing} closing."
  expect month_of(text) == "Jan 8-Feb 8 fits"
  expect month_of("{text} Repairs are due 3 days after funding.") == "Jan 8-Feb 8 past_closing"
}

test "a date that a period is only counted from isn't a task" {
  text = "Closing is March 1, 2027. Notice is due 90 days before May 20, 2027."
  expect month_of(text) == "Jan 8-Feb 8 fits"
}

// Each has January 12 for the last day on which the offer can be accepted.
const limits: [Str; 36] = [
  "This offer must be accepted by *.",
  "This offer must be accepted on or before *.",
  "This offer shall be accepted no later than *.",
  "This offer is to be accepted not later than noon on *.",
  "This offer shall be accepted by 5:00 p.m. Pacific Time, *.",
  "This offer shall be accepted by the close of business on *.",
  "This offer shall be accepted by five o'clock (Pacific) on *.",
  "Acceptance is due by the end of the day on *.",
  "This offer shall be accepted by Seller, in writing, by *.",
  "This offer must be accepted on *.",
  "This offer may be accepted until *.",
  "If this offer is not accepted by *, it is void.",
  "By *, this offer shall be accepted.",
  "Acceptance is due by *.",
  "Acceptance is due on *.",
  "Acceptance is due at noon on *.",
  "Acceptance is due four days after January 8, 2027.",
  "Acceptance is due on * at the latest.",
  "Acceptance is on *. This offer must be accepted by *.",
  "This offer must be accepted by *. Acceptance is on *.",
  "This offer shall be accepted within four days of January 8, 2027.",
  "The offer date is January 8, 2027. Acceptance is due by the fourth day after the offer date.",
  "This offer must be accepted at least 45 days before closing.",
  "Seller must accept this offer by *.",
  "This offer is void unless accepted by *.",
  "This offer must be accepted by * or 30 days before closing, whichever is earlier.",
  "This offer shall be accepted by the later of 60 days before closing or *.",
  "This offer shall be accepted by closing or *, whichever comes first.",
  "The survey was on *. This offer shall be accepted by the earlier of the survey or closing.",
  "This offer must be accepted by January 20, 2027, but in no event later than *.",
  "Acceptance is due on January 9, 2027, but no earlier than *.",
  "Acceptance is on January 9, 2027, but no later than *.",
  "This offer expires on *.",
  "The acceptance deadline is *.",
  "This offer is open until *.",
  "This offer remains valid through *.",
]

test "all fits on just the days on which the offer can be accepted, however that's worded" {
  accepted = each("", " The offer was accepted on January {each(11, 14)}, 2027.")
  for limit in limits {
    // That would be two dates for acceptance.
    if not accepted.is_empty() and limit.contains("Acceptance is on") { continue }
    sentence = "{limit.replace("*", "January 12, 2027")}{accepted}"
    expect "{sentence} {month_of("{closes} {sentence}")}"
      == "{sentence} Jan 8-Jan 12 fits, Jan 13-Feb 8 out_of_order"
  }
}

test "saying when the offer is accepted sets no limit" {
  sentence = each(
    "This offer was accepted on January 12, 2027.",
    "This offer was accepted by Seller on January 12, 2027.",
    "This offer is accepted by both parties on January 12, 2027.",
    "This offer will be accepted by Seller on January 12, 2027.",
    "Acceptance is on January 12, 2027.",
    "Acceptance is 45 days before closing.",
    "This offer must be accepted no earlier than four days after January 8, 2027.",
    "Buyer must pay the fee by mail, and acceptance is on January 12, 2027.",
  )
  expect month_of("{closes} {sentence}") == "Jan 8-Feb 8 fits"
}
