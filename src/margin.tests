import ./helpers {
  closes, dates_and_problems, day, days_after, days_before, detailed_notes, february_1,
  last_detailed_note, limited, notes_for, offer_with, winter_office, with_details,
}
import ./offer { Rule }
import ./schedule { Trial }

test "a note has the date and the chain behind it" {
  expect last_detailed_note(
    "Inspection is ten days after acceptance, repairs five business days after inspection.",
    tried: none,
  )
    == "Repairs: Tue Jan 26, 2027 | 5 business days after Inspection | ← Inspection Jan 19 ← Acceptance Jan 8"
}

test "a note says what the office's conventions did" {
  expect last_detailed_note("Survey is ten days after acceptance.", tried: none)
    .contains("moved from Jan 18, King Day")
  expect last_detailed_note("Survey is one day after acceptance.", tried: none)
    .contains("moved from Jan 9, a Saturday")
  expect last_detailed_note(
    "Survey is 7 days after acceptance.",
    "short period: 7 days",
    tried: none,
  )
    .contains(
      "Wed Jan 20, 2027 | 7 days after Acceptance | counted in business days | skips Jan 18, King Day"
    )
  expect last_detailed_note("Closing is February 15, 2027.", tried: none)
    == "Closing: Mon Feb 15, 2027 | falls on Presidents' Day"
}

test "a holiday on the event's own day is skipped only if that day is counted" {
  text = "Survey is January 18, 2027. Repairs are 2 business days after the survey."
  day_one = each("next day", "same day")
  expect last_detailed_note(text, "day one: {day_one}", tried: none).contains("skips Jan 18")
    == (day_one == "same day")
}

test "a long chain says how many links it leaves out" {
  var text = "Step0 is 1 day after acceptance."
  for step in 1..15 { text.add(" Step{step} is 0 days after step{step - 1}.") }
  expect last_detailed_note(text, tried: none).ends_with("← Step2 Jan 11 ← 3 more")
}

test "a note says by how much the order is impossible" {
  closes_early = "Closing is January 15, 2027."
  expect last_detailed_note("{closes_early} Survey is ten days after acceptance.", tried: none)
    .contains("| 4 days past Closing |")
  expect last_detailed_note("{closes_early} Survey is 8 days before closing.", tried: none)
    .contains("| 1 day before Acceptance |")
  expect last_detailed_note(
    "{closes_early} Survey is 1 day before closing. Closing must be before the survey.",
    tried: none,
  ) == "Closing, then Survey: out of order | Closing Jan 15 | Survey Jan 14"
}

test "a note says when a move off a closed day puts a deadline on the wrong side of its event" {
  (date, side, expected) = each(
    ("January 16", "after", "Repairs: Fri Jan 15, 2027 | 1 day too early for Survey |"),
    ("January 17", "before", "Repairs: Mon Jan 18, 2027 | 1 day too late for Survey |"),
  )
  text = "Survey is {date}, 2027. Repairs are 1 day {side} the survey."
  notes = notes_for(
    text,
    "closed day after: previous\nclosed day before: next",
    tried: none,
    holidays: "",
  )
  expect notes is [_, repairs] and with_details(repairs).starts_with(expected)
}

test "a note says why there's no date" {
  circle = "Loan is 2 days after survey. Survey is 2 days after loan."
  expect last_detailed_note(circle, tried: none)
    == "Survey: no date | in a circle: Survey ← Loan ← Survey"
  expect last_detailed_note("{circle} Closing is 2 days after loan.", tried: none)
    == "Closing: no date | depends on a circle: Closing ← Loan ← Survey ← Loan"
  expect last_detailed_note("A visit is two days before closing.", tried: none)
    == `Visit: no date | depends on "Closing", and the offer doesn't say when that is`
  expect last_detailed_note("Closing is March 3. A visit is two days before closing.", tried: none)
    == "Visit: no date | depends on Closing, whose wording is unclear"
  expect last_detailed_note("Closing is 9999999 days after acceptance.", tried: none)
    .ends_with("runs off the calendar")
  expect last_detailed_note("Closing must be after the survey.", tried: none)
    == "Survey, then Closing: not checked | Survey has no date"
}

test "a tried day isn't passed off as the written one" {
  expect last_detailed_note("Acceptance is January 11, 2027.", tried: day("2027-01-12"))
    == "Acceptance: Tue Jan 12, 2027 | the day being tried, in place of the one that's written"
}

test "a count that reaches a year with no listed holidays is noticed" {
  offer = wording.read("Closing is 30 days after acceptance.").offer
  timeline = Timeline(offer, winter_office(), Trial { today: day("2027-12-20") })
  expect timeline.years_without_holidays(offer, winter_office()) == [2028]
}

test "a walk-through within five days before closing may be as late as closing" {
  text = """
    Closing is on February 26, 2027.
    Buyer may make a final walk-through within 5 days prior to closing.
    Repairs are due on February 23, 2027.
    Repairs must be finished before the final walk-through.
    """
  expect detailed_notes(text) == [
    "Closing: Fri Feb 26, 2027",
    "Final walk-through: Fri Feb 26, 2027 | within 5 days before Closing | first day Feb 21 | ← Closing Feb 26",
    "Repairs: Tue Feb 23, 2027",
    "Repairs, then Final walk-through: in order | Repairs Feb 23 | Final walk-through Feb 26",
  ]
}

test "the words that lead a period before an event can make it a window" {
  lead = each("no more than", "at most", "not earlier than", "during the")
  text = "{closes} The final visit is {lead} five days before closing."
  expect last_detailed_note(text)
    == "Final visit: Fri Feb 26, 2027 | within 5 days before Closing | first day Feb 21 | ← Closing Feb 26"
}

test "any other period before an event gives one day" {
  lead = each("", "at least", "no later than")
  text = "{closes} The final visit is {lead} five days before closing."
  expect last_detailed_note(text)
    == "Final visit: Fri Feb 19, 2027 | 5 days before Closing | moved from Feb 21, a Sunday | ← Closing Feb 26"
}

test "a window's first day is counted by the office's conventions" {
  text =
    "Closing is on February 17, 2027. The final visit is within three business days before closing."
  (day_one, first) = each(("next day", "Feb 11"), ("same day", "Feb 12"))
  expect last_detailed_note(text, "day one: {day_one}")
    == "Final visit: Wed Feb 17, 2027 | within 3 business days before Closing | first day {first} | skips Feb 15, Presidents' Day | ← Closing Feb 17"
}

test "a window moves with its event" {
  text = "Closing is 25 days after acceptance. The final visit is within five days before closing."
  expect last_detailed_note(text)
    == "Final visit: Fri Feb 26, 2027 | within 5 days before Closing | first day Feb 21 | ← Closing Feb 26 ← Acceptance Feb 1"
  expect last_detailed_note(text, tried: day("2027-02-02"))
    == "Final visit: Mon Mar 1, 2027 | within 5 days before Closing | first day Feb 24 | ← Closing Mar 1 ← Acceptance Feb 2"
}

test "a chain counts from a window's last day, and so can land past closing" {
  text = "{closes} The final visit is within five days before closing. Repairs are due three days after the final visit."
  expect last_detailed_note(text).starts_with("Repairs: Mon Mar 1, 2027 | 3 days past Closing |")
}

test "what's forbidden in a window has no date" {
  text = "{closes} Buyer may not cancel within five days before closing."
  expect last_detailed_note(text)
    == "Cancel: no date | it forbids something on those days, and sets no deadline"
}

test "a window before an undated event has no date and no first day" {
  expect last_detailed_note("The final visit is within five days before the appraisal.")
    == `Final visit: no date | depends on "Appraisal", and the offer doesn't say when that is`
}

test "a window's first day causes no conflict, however long or short the window is" {
  (count, detail) = each(
    (0, "first day Feb 26"),
    (30, "first day Jan 27"),
    (9999999, "its first day is off the calendar"),
  )
  text = "{closes} The final visit is within {count} days before closing."
  parts = last_detailed_note(text).split_text(" | ").map(part => "{part}")
  expect parts is ["Final visit: Fri Feb 26, 2027", _, shown, "← Closing Feb 26"]
    and shown == detail
}

test "a window that opens in a year with no listed holidays is noticed" {
  offer = wording.read("A visit is within 5 business days before January 5, 2027.").offer
  timeline = Timeline(offer, winter_office(), Trial { today: day("2026-12-20") })
  expect timeline.years_without_holidays(offer, winter_office()) == [2026]
}

test "what's counted from a task that's due by closing isn't written to follow closing" {
  (timing, problem) = each(("due on or before", " | 3 days past Closing"), ("at", ""))
  text = "Closing is on February 16, 2027. Funding is {timing} closing. Repairs are due 3 days after funding."
  expect detailed_notes(text)[1..] == [
    "Funding: Tue Feb 16, 2027 | the same day as Closing | ← Closing Feb 16",
    "Repairs: Fri Feb 19, 2027{problem} | 3 days after Funding | ← Funding Feb 16 ← Closing Feb 16",
  ]
}

test "words that allow closing's day or any day before it mean by closing" {
  timing = each(
    "no later than the same day as",
    "on or before the same day as",
    "no later than at",
    "by or at",
    "by or on",
    "at or prior to",
  )
  expect last_detailed_note(
    "{closes} Funding is due {timing} closing. Repairs are due 3 days after funding.",
    tried: none,
  ).starts_with("Repairs: Mon Mar 1, 2027 | 3 days past Closing |")
}

test "a task that's due both by closing and at closing is at closing" {
  (first, second) = each(("by", "at"), ("at", "by"))
  funding = "Funding is due {first} closing. Funding is due {second} closing."
  expect last_detailed_note("{closes} {funding} Repairs are due 3 days after funding.", tried: none)
    .starts_with("Repairs: Mon Mar 1, 2027 | 3 days after Funding")
}

test "what's due by acceptance, or in a window before it, is written to precede acceptance" {
  timing = each("by", "within five days before")
  expect last_detailed_note(
    "Disclosure is due {timing} acceptance. The survey is 2 days before disclosure.",
    tried: none,
  ).starts_with("Survey: Wed Jan 6, 2027 | 2 days before Disclosure")
}

test "a task that's due by closing isn't excused by what it's counted from" {
  rest = each(
    "Closing is 3 days before possession. Funding is due by closing.",
    "Closing is 3 days before possession. Funding is within five days before closing.",
    "{closes} Funding is 3 days before possession, and on or before closing.",
    "{closes} Funding is 3 days before possession. Funding is no later than closing.",
  )
  text = "Possession is on March 1, 2027. Possession is after closing. {rest}"
  expect last_detailed_note("{text} Repairs are due 3 days after funding.", tried: none)
    .starts_with("Repairs: Mon Mar 1, 2027 | 3 days past Closing |")
}

test "a cap at closing doesn't undo another limit that's written to follow closing" {
  text = """
    {closes} Possession is on March 1, 2027. Possession is after closing. Funding is 3 days
    before possession, {each("but", "and")} no later than closing. Repairs are due 3 days after funding.
    """
  expect last_detailed_note(text, tried: none)
    .starts_with("Repairs: Mon Mar 1, 2027 | 3 days after Funding |")
}

test "a task that follows acceptance isn't excused by what it's counted from" {
  rest = each(
    "Acceptance is 3 days after disclosure. Closing is 11 days after acceptance.",
    "Closing is 14 days after disclosure. Closing is after acceptance.",
  )
  text = "Disclosure is on January 5, 2027. Disclosure is before acceptance. {rest}"
  expect last_detailed_note("{text} The survey is 13 days before closing.", tried: none)
    .starts_with("Survey: Wed Jan 6, 2027 | 2 days before Acceptance |")
}

const disagree = "no date | the offer and the office disagree on whether these are business days"

test "plain days get no date if the offer says business days and the office doesn't" {
  text = """
    Inspection is due ten days after acceptance. The appraisal is due ten business days after
    acceptance. The survey is due one week after acceptance. Days means business days.
    """
  (conventions, inspection) = each(("", disagree), ("days: business", "Tue Feb 16, 2027"))
  expect dates_and_problems(text, conventions)
    == ["Inspection: {inspection}", "Appraisal: Tue Feb 16, 2027", "Survey: Mon Feb 8, 2027"]
}

test "a short period gets no date if the offer says calendar days and the office doesn't" {
  text = """
    All periods in this offer are counted in calendar days. The deposit is due three days after
    acceptance. Inspection is due ten days after acceptance.
    """
  (short_period, deposit) = each(("5 days", disagree), ("none", "Thu Feb 4, 2027"))
  expect dates_and_problems(text, "short period: {short_period}")
    == ["Deposit: {deposit}", "Inspection: Thu Feb 11, 2027"]
}

test "a window has no date either, nor has what's counted from it, but the same day has" {
  text = """
    Days means business days. {closes} The visit is within five days before closing.
    Keys are due one business day after the visit. Possession is at closing. Funding is due by closing.
    """
  expect dates_and_problems(text)[1..] == [
    "Visit: {disagree}",
    "Keys: no date | depends on Visit, whose days the offer and the office disagree on",
    "Possession: Fri Feb 26, 2027",
    "Funding: Fri Feb 26, 2027",
  ]
}

test "of two phrases that say what a task is due by, the first gives its date" {
  text = """
    {closes} Inspection is due ten days after acceptance. Funding is due by closing.
    Funding is due by inspection.
    """
  expect dates_and_problems(text)[2..] == [
    "Funding: Fri Feb 26, 2027 | 15 days too late for Inspection",
    "Funding, then Inspection: out of order",
  ]
}

test "a task that's counted back from closing and said to come after it is written to follow it" {
  text = """
    {closes} Funding is 1 day before closing. Funding is after closing. Repairs are due
    4 days after funding.
    """
  expect dates_and_problems(text)[3] == "Repairs: Mon Mar 1, 2027"
}

test "a tried day is shown outside acceptance's own window, and marked only after its end" {
  (end, problem) = each(("February 26", ""), ("January 29", " | 3 days too late for Survey"))
  text = "Survey is on {end}, 2027. Acceptance is within five days before the survey."
  expect dates_and_problems(text)[1] == "Acceptance: Mon Feb 1, 2027{problem}"
}

test "an offer that was accepted has that date, and its last day is only a limit" {
  (accepted, acceptance_note, inspection) = each(
    ("January 11", "Mon Jan 11, 2027", "Thu Jan 21, 2027"),
    ("January 12", "Tue Jan 12, 2027", "Fri Jan 22, 2027"),
    ("January 14", "Thu Jan 14, 2027 | 2 days late, due by Jan 12", "Mon Jan 25, 2027"),
  )
  text = """
    This offer must be accepted by January 12, 2027. The offer was accepted on {accepted}, 2027.
    Inspection is due ten days after acceptance.
    """
  notes = detailed_notes(text, tried: none)
  expect notes[..2] == ["Last day to accept: Tue Jan 12, 2027", "Acceptance: {acceptance_note}"]
  expect notes[2].starts_with("Inspection: {inspection} | 10 days after Acceptance")
  expect notes_for(text, tried: none).map(note => note.caveat[..])
    == ["checked only against Acceptance", "", ""]
}

test "an accepted offer keeps its date if its last day has none, and the reverse isn't guessed" {
  accepted = "The offer was accepted on January 11, 2027."
  limit = each("January 12", "January 12, 2027. Acceptance is due on January 13, 2027")
  notes = detailed_notes("{accepted} This offer must be accepted by {limit}.", tried: none)
  expect notes[0] == "Acceptance: Mon Jan 11, 2027"
  expect notes[1].starts_with("Last day to accept: no date")

  other = each("Acceptance is on", "The offer was to be accepted on")
  expect last_detailed_note(
    "Acceptance is due on January 12, 2027. {other} January 11, 2027.",
    tried: none,
  ) == "Acceptance: no date | it's given two different deadlines"
}

// The note of a task, in an offer that's accepted on February 1 and closes on the 26th.
fn task_note(task: Rule) -> Text {
  var offer = offer_with([:on(february_1), :on(day("2027-02-26")), task, :unnamed])
  for at, name in ["Acceptance", "Closing", "Task", "Funding"] { offer.events[at].name = name }
  timeline = Timeline(offer, winter_office(), Trial { today: february_1 })
  note = deadline_note(offer, winter_office(), timeline, 2, 0)
  ([note.value] + note.problems + note.details).join(" | ")
}

test "a note lists each limit with its own date, and its chain follows the one that governs" {
  expect task_note(limited([
    (:option, days_after(26, acceptance)),
    (:option, days_before(7, closing)),
  ]))
    == "Fri Feb 19, 2027 | the earlier of | 26 days after Acceptance: Mar 1 | moved from Feb 27, a Saturday | 7 days before Closing: Feb 19 (governs) | ← Closing Feb 26"
  expect task_note(limited([(:option, days_after(25, acceptance)), (:cap, :counted(:by, closing))]))
    == "Fri Feb 26, 2027 | 25 days after Acceptance: Feb 26 (governs) | no later than Closing: Feb 26 | ← Acceptance Feb 1"
}

test "limits that fall in different years are shown with them" {
  expect task_note(limited([(:option, :on(day("2027-02-05"))), (:cap, :on(day("2028-01-05")))]))
    == "Fri Feb 5, 2027 | the written date: Feb 5, 2027 (governs) | no later than the written date: Jan 5, 2028"
}

test "a note says which limit has no date, and why" {
  (from, reason, name) = each(
    (3, `depends on "Funding", and the offer doesn't say when that is`, "Funding"),
    (2, "in a circle: Task ← Task", "Task"),
  )
  expect task_note(limited([(:option, days_after(1, acceptance)), (:cap, days_after(1, from))]))
    == "no date | {reason} | 1 day after Acceptance: Feb 2 | no later than 1 day after {name}: no date"
}

test "a tried day's note still lists the limits of the last day for acceptance" {
  text = "{closes} This offer must be accepted by January 12, 2027 or 30 days before closing, whichever is later."
  expect last_detailed_note(text)
    == "Acceptance: Mon Feb 1, 2027 | 5 days late, due by Jan 27 | the day being tried, in place of the one that's written | the later of | the written date: Jan 12 | 30 days before Closing: Jan 27 (governs)"
}
