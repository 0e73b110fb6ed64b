import ./helpers { day, winter_office }
import ./schedule { Trial }

// The last note, for an offer that's accepted on Friday, January 8.
fn last_note(text: Str, office: Office = winter_office(), tried: Day? = none) -> Text {
  reading = wording.read(text)
  timeline = Timeline(reading.offer, office, Trial { today: day("2027-01-08"), tried })
  notes = for_offer(reading, office, timeline, tried is not none)
  note = notes[notes.size - 1]
  (["{note.title}: {note.value}"] + note.problems + note.details).join(" | ")
}

test "a note has the date and the chain behind it" {
  expect last_note(
    "Inspection is ten days after acceptance, repairs five business days after inspection."
  )
    == "Repairs: Tue Jan 26, 2027 | 5 business days after Inspection | ← Inspection Jan 19 ← Acceptance Jan 8"
}

test "a note says what the office's conventions did" {
  expect last_note("Survey is ten days after acceptance.").contains("moved from Jan 18, King Day")
  expect last_note("Survey is one day after acceptance.").contains("moved from Jan 9, a Saturday")
  expect last_note("Survey is 7 days after acceptance.", Office {
    ..winter_office(),
    short_period: 7,
  })
    .contains(
      "Wed Jan 20, 2027 | 7 days after Acceptance | counted in business days | skips Jan 18, King Day"
    )
  expect last_note("Closing is February 15, 2027.")
    == "Closing: Mon Feb 15, 2027 | falls on Presidents' Day"
}

test "a note says by how much the order is impossible" {
  closes = "Closing is January 15, 2027."
  expect last_note("{closes} Survey is ten days after acceptance.")
    .contains("| 4 days past Closing |")
  expect last_note("{closes} Survey is 8 days before closing.")
    .contains("| 1 day before Acceptance |")
  expect last_note("{closes} Survey is 1 day before closing. Closing must be before the survey.")
    == "Closing, then Survey: out of order | Closing Jan 15 | Survey Jan 14"
}

test "a note says why there's no date" {
  circle = "Loan is 2 days after survey. Survey is 2 days after loan."
  expect last_note(circle) == "Survey: no date | in a circle: Survey ← Loan ← Survey"
  expect last_note("{circle} Closing is 2 days after loan.")
    == "Closing: no date | depends on a circle: Closing ← Loan ← Survey ← Loan"
  expect last_note("A visit is two days before closing.")
    == `Visit: no date | depends on "Closing", and the offer doesn't say when that is`
  expect last_note("Closing is March 3. A visit is two days before closing.")
    == "Visit: no date | depends on Closing, whose wording is unclear"
  expect last_note("Closing is 9999999 days after acceptance.").ends_with("runs off the calendar")
  expect last_note("Closing must be after the survey.")
    == "Survey, then Closing: not checked | Survey has no date"
}

test "a tried day isn't passed off as the written one" {
  expect last_note("Acceptance is January 11, 2027.", tried: day("2027-01-12"))
    == "Acceptance: Tue Jan 12, 2027 | the day being tried, in place of the one that's written"
}

test "a count that reaches a year with no listed holidays is noticed" {
  offer = wording.read("Closing is 30 days after acceptance.").offer
  timeline = Timeline(offer, winter_office(), Trial { today: day("2027-12-20") })
  expect timeline.years_without_holidays(offer, winter_office()) == [2028]
}
