import ./helpers {
  closes, dates_and_problems, day, detailed_notes, last_detailed_note, winter_office,
}
import ./schedule { Trial }
import ./timeline { Timeline }
import ./wording

test "a walk-through within five days before closing may be as late as closing" {
  text = """
    Closing is on February 26, 2027.
    Buyer may make a final walk-through within 5 days prior to closing.
    Repairs are due on February 23, 2027.
    Repairs must be finished before the final walk-through.
    """
  expect detailed_notes(text) == [
    "Closing: Fri Feb 26, 2027",
    "Final walk-through: Fri Feb 26, 2027 | within 5 days before Closing | first day Feb 21 | ← Closing Feb 26",
    "Repairs: Tue Feb 23, 2027",
    "Repairs, then Final walk-through: in order | Repairs Feb 23 | Final walk-through Feb 26",
  ]
}

test "the words that lead a period before an event can make it a window" {
  lead = each("no more than", "at most", "not earlier than", "during the")
  text = "{closes} The final visit is {lead} five days before closing."
  expect last_detailed_note(text)
    == "Final visit: Fri Feb 26, 2027 | within 5 days before Closing | first day Feb 21 | ← Closing Feb 26"
}

test "any other period before an event gives one day" {
  lead = each("", "at least", "no later than")
  text = "{closes} The final visit is {lead} five days before closing."
  expect last_detailed_note(text)
    == "Final visit: Fri Feb 19, 2027 | 5 days before Closing | moved from Feb 21, a Sunday | ← Closing Feb 26"
}

test "a window's first day is counted by the office's conventions" {
  text =
    "Closing is on February 17, 2027. The final visit is within three business days before closing."
  (day_one, first) = each(("next day", "Feb 11"), ("same day", "Feb 12"))
  expect last_detailed_note(text, "day one: {day_one}")
    == "Final visit: Wed Feb 17, 2027 | within 3 business days before Closing | first day {first} | skips Feb 15, Presidents' Day | ← Closing Feb 17"
}

test "a window moves with its event" {
  text = "Closing is 25 days after acceptance. The final visit is within five days before closing."
  expect last_detailed_note(text)
    == "Final visit: Fri Feb 26, 2027 | within 5 days before Closing | first day Feb 21 | ← Closing Feb 26 ← Acceptance Feb 1"
  expect last_detailed_note(text, tried: day("2027-02-02"))
    == "Final visit: Mon Mar 1, 2027 | within 5 days before Closing | first day Feb 24 | ← Closing Mar 1 ← Acceptance Feb 2"
}

test "a chain counts from a window's last day, and so can land past closing" {
  text = "{closes} The final visit is within five days before closing. Repairs are due three days after the final visit."
  expect last_detailed_note(text).starts_with("Repairs: Mon Mar 1, 2027 | 3 days past Closing |")
}

test "what's forbidden in a window has no date" {
  text = "{closes} Buyer may not cancel within five days before closing."
  expect last_detailed_note(text)
    == "Cancel: no date | it forbids something on those days, and sets no deadline"
}

test "a window before an undated event has no date and no first day" {
  expect last_detailed_note("The final visit is within five days before the appraisal.")
    == `Final visit: no date | depends on "Appraisal", and the offer doesn't say when that is`
}

test "a window's first day causes no conflict, however long or short the window is" {
  (count, detail) = each(
    (0, "first day Feb 26"),
    (30, "first day Jan 27"),
    (9999999, "its first day is off the calendar"),
  )
  text = "{closes} The final visit is within {count} days before closing."
  parts = last_detailed_note(text).split_text(" | ").map(part => "{part}")
  expect parts is ["Final visit: Fri Feb 26, 2027", _, shown, "← Closing Feb 26"]
    and shown == detail
}

test "a window that opens in a year with no listed holidays is noticed" {
  offer = wording.read("A visit is within 5 business days before January 5, 2027.").offer
  timeline = Timeline(offer, winter_office(), Trial { today: day("2026-12-20") })
  expect timeline.years_without_holidays(offer, winter_office()) == [2026]
}

test "a tried day is shown outside acceptance's own window, and marked only after its end" {
  (end, problem) = each(("February 26", ""), ("January 29", " | 3 days too late for Survey"))
  text = "Survey is on {end}, 2027. Acceptance is within five days before the survey."
  expect dates_and_problems(text)[1] == "Acceptance: Mon Feb 1, 2027{problem}"
}
