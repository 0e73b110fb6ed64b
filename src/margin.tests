import ./helpers {
  closes, day, days_after, days_before, february_1, last_detailed_note, limited, notes_for,
  offer_with, winter_office, with_details,
}
import ./offer { Rule }
import ./schedule { Trial }

test "a note has the date and the chain behind it" {
  expect last_detailed_note(
    "Inspection is ten days after acceptance, repairs five business days after inspection.",
    tried: none,
  )
    == "Repairs: Tue Jan 26, 2027 | 5 business days after Inspection | ← Inspection Jan 19 ← Acceptance Jan 8"
}

test "a note says what the office's conventions did" {
  expect last_detailed_note("Survey is ten days after acceptance.", tried: none)
    .contains("moved from Jan 18, King Day")
  expect last_detailed_note("Survey is one day after acceptance.", tried: none)
    .contains("moved from Jan 9, a Saturday")
  expect last_detailed_note(
    "Survey is 7 days after acceptance.",
    "short period: 7 days",
    tried: none,
  )
    .contains(
      "Wed Jan 20, 2027 | 7 days after Acceptance | counted in business days | skips Jan 18, King Day"
    )
  expect last_detailed_note("Closing is February 15, 2027.", tried: none)
    == "Closing: Mon Feb 15, 2027 | falls on Presidents' Day"
}

test "a holiday on the event's own day is skipped only if that day is counted" {
  text = "Survey is January 18, 2027. Repairs are 2 business days after the survey."
  day_one = each("next day", "same day")
  expect last_detailed_note(text, "day one: {day_one}", tried: none).contains("skips Jan 18")
    == (day_one == "same day")
}

test "a long chain says how many links it leaves out" {
  var text = "Step0 is 1 day after acceptance."
  for step in 1..15 { text.add(" Step{step} is 0 days after step{step - 1}.") }
  expect last_detailed_note(text, tried: none).ends_with("← Step2 Jan 11 ← 3 more")
}

test "a note says by how much the order is impossible" {
  closes_early = "Closing is January 15, 2027."
  expect last_detailed_note("{closes_early} Survey is ten days after acceptance.", tried: none)
    .contains("| 4 days past Closing |")
  expect last_detailed_note("{closes_early} Survey is 8 days before closing.", tried: none)
    .contains("| 1 day before Acceptance |")
  expect last_detailed_note(
    "{closes_early} Survey is 1 day before closing. Closing must be before the survey.",
    tried: none,
  ) == "Closing, then Survey: out of order | Closing Jan 15 | Survey Jan 14"
}

test "a note says when a move off a closed day puts a deadline on the wrong side of its event" {
  (date, side, expected) = each(
    ("January 16", "after", "Repairs: Fri Jan 15, 2027 | 1 day too early for Survey |"),
    ("January 17", "before", "Repairs: Mon Jan 18, 2027 | 1 day too late for Survey |"),
  )
  text = "Survey is {date}, 2027. Repairs are 1 day {side} the survey."
  notes = notes_for(
    text,
    "closed day after: previous\nclosed day before: next",
    tried: none,
    holidays: "",
  )
  expect notes is [_, repairs] and with_details(repairs).starts_with(expected)
}

test "a note says why there's no date" {
  circle = "Loan is 2 days after survey. Survey is 2 days after loan."
  expect last_detailed_note(circle, tried: none)
    == "Survey: no date | in a circle: Survey ← Loan ← Survey"
  expect last_detailed_note("{circle} Closing is 2 days after loan.", tried: none)
    == "Closing: no date | depends on a circle: Closing ← Loan ← Survey ← Loan"
  expect last_detailed_note("A visit is two days before closing.", tried: none)
    == `Visit: no date | depends on "Closing", and the offer doesn't say when that is`
  expect last_detailed_note("Closing is March 3. A visit is two days before closing.", tried: none)
    == "Visit: no date | depends on Closing, whose wording is unclear"
  expect last_detailed_note("Closing is 9999999 days after acceptance.", tried: none)
    .ends_with("runs off the calendar")
  expect last_detailed_note("Closing must be after the survey.", tried: none)
    == "Survey, then Closing: not checked | Survey has no date"
}

test "a tried day isn't passed off as the written one" {
  expect last_detailed_note("Acceptance is January 11, 2027.", tried: day("2027-01-12"))
    == "Acceptance: Tue Jan 12, 2027 | the day being tried, in place of the one that's written"
}

test "a count that reaches a year with no listed holidays is noticed" {
  offer = wording.read("Closing is 30 days after acceptance.").offer
  timeline = Timeline(offer, winter_office(), Trial { today: day("2027-12-20") })
  expect timeline.years_without_holidays(offer, winter_office()) == [2028]
}

// The note of a task, in an offer that's accepted on February 1 and closes on the 26th.
fn task_note(task: Rule) -> Text {
  var offer = offer_with([:on(february_1), :on(day("2027-02-26")), task, :unnamed])
  for at, name in ["Acceptance", "Closing", "Task", "Funding"] { offer.events[at].name = name }
  timeline = Timeline(offer, winter_office(), Trial { today: february_1 })
  note = deadline_note(offer, winter_office(), timeline, 2, 0)
  ([note.value] + note.problems + note.details).join(" | ")
}

test "a note lists each limit with its own date, and its chain follows the one that governs" {
  expect task_note(limited([
    (:option, days_after(26, acceptance)),
    (:option, days_before(7, closing)),
  ]))
    == "Fri Feb 19, 2027 | the earlier of | 26 days after Acceptance: Mar 1 | moved from Feb 27, a Saturday | 7 days before Closing: Feb 19 (governs) | ← Closing Feb 26"
  expect task_note(limited([(:option, days_after(25, acceptance)), (:cap, :counted(:by, closing))]))
    == "Fri Feb 26, 2027 | 25 days after Acceptance: Feb 26 (governs) | no later than Closing: Feb 26 | ← Acceptance Feb 1"
}

test "limits that fall in different years are shown with them" {
  expect task_note(limited([(:option, :on(day("2027-02-05"))), (:cap, :on(day("2028-01-05")))]))
    == "Fri Feb 5, 2027 | the written date: Feb 5, 2027 (governs) | no later than the written date: Jan 5, 2028"
}

test "a note says which limit has no date, and why" {
  (from, reason, name) = each(
    (3, `depends on "Funding", and the offer doesn't say when that is`, "Funding"),
    (2, "in a circle: Task ← Task", "Task"),
  )
  expect task_note(limited([(:option, days_after(1, acceptance)), (:cap, days_after(1, from))]))
    == "no date | {reason} | 1 day after Acceptance: Feb 2 | no later than 1 day after {name}: no date"
}

test "a tried day's note still lists the limits of the last day for acceptance" {
  text = "{closes} This offer must be accepted by January 12, 2027 or 30 days before closing, whichever is later."
  expect last_detailed_note(text)
    == "Acceptance: Mon Feb 1, 2027 | 5 days late, due by Jan 27 | the day being tried, in place of the one that's written | the later of | the written date: Jan 12 | 30 days before Closing: Jan 27 (governs)"
}
