import ./helpers { closes, dates_and_problems, expect_no_date, notes_for, shown_for }
import ./model { Count }
import ./review
import ./schedule { Trial }

test "a choice of events gets no date" {
  timing = each(
    "at inspection or closing",
    "two days after inspection or receipt of the report from Seller",
  )
  expect shown_for("Survey is due {timing}.") == "no date"
}

const ties: [Str; 7] = [
  "two days after",
  "within a week of",
  "two days before",
  "within five days before",
  "at",
  "by",
  "on the same day as",
]

test "no kind of deadline is dated by the first of two events" {
  tie = each(ties)
  for rest in [
    " or closing",
    " or the appraisal",
    " or the appraisal is complete",
    " or receipt of the report from Seller",
    " or the appraisal by Lender",
    " or upon recording",
    " or after the appraisal",
    ", the appraisal or closing",
    " and/or the appraisal",
    "/appraisal",
    " (or the appraisal)",
    " and closing, whichever is later",
  ] {
    expect_no_date("{tie} inspection{rest}")
  }

  expect_no_date("{tie} recording or {tie} inspection")
}

test "a period isn't counted from the first of two events that it needs" {
  expect_no_date("two days after inspection {each("and", "&")} appraisal")
}

test "what happens otherwise isn't a second event" {
  tie = each(ties)
  rest = each(
    "this offer is void",
    "Buyer may cancel",
    "Seller forfeits the fee",
    "pay a fee",
    "pay damages",
    "on such other date as the parties agree",
    "sooner by agreement",
  )
  expect shown_for("Seller shall deliver the survey {tie} inspection or {rest}.")
    == shown_for("Seller shall deliver the survey {tie} inspection.")
}

test "a choice states no order, but a ban covers the first event too" {
  (words, count) = each(
    ("must be before inspection or closing", 0),
    ("must be before inspection and closing, whichever is later", 0),
    ("must be before inspection and closing", 1),
    ("shall not be before inspection or closing", 1),
  )
  expect notes_for("Survey is May 3, 2027. Survey {words}.").size == 1 + count
}

test "a sentence that says which days count isn't dated by the office's rule instead" {
  expect_no_date(
    each(
      "ten days (business days) after acceptance",
      "ten days after acceptance, including the day of acceptance",
    )
  )
}

// Each way to put a remark in a sentence that has a period.
fn with_remark(remark: Str) -> List<Text> {
  [
    "Survey is due ten days ({remark}) after acceptance.",
    "Survey is due ten days after acceptance ({remark}).",
    "Survey is due ten days after acceptance, {remark}.",
    "Survey is due within ten days before closing, {remark}.",
    "The survey ({remark}) is due ten days after February 3, 2027.",
  ]
}

test "no period is dated if a remark anywhere in its sentence says how to count" {
  remark = each(
    "business days",
    "business days only",
    "in calendar days",
    "measured in working days",
    "banking days",
    "weekdays only",
    "excluding non-business days",
    "including the day of acceptance",
    "excluding the first day",
    "exclusive of the date of acceptance",
    "starting with that day",
    "inclusive",
  )
  for sentence in with_remark(remark) + ["Survey is due ten days (business) after acceptance."] {
    expect "{sentence} {shown_for(sentence)}" == "{sentence} no date"
  }
}

test "the same words in another sense leave a period its date" {
  remark =
    each("during business hours", "in working order", "including the fee", "inclusive of tax")
  for sentence in with_remark(remark) { expect shown_for(sentence).ends_with("2027") }
}

test "a day that's only roughly given isn't taken for the deadline" {
  expect_no_date(
    each(
      "before the 5th day of February, 2027",
      "on or about the fifth day before closing",
      "the week of February 5, 2027",
    )
  )
}

const february_5: [Str; 6] = [
  "February 5, 2027",
  "5 February 2027",
  "the 5th of February, 2027",
  "the 5th day of February 2027",
  "2027-02-05",
  "Friday the 5th of February, 2027",
]

// Words around a date, which * stands for, and what the margin then has.
const around_a_date: [(Str, Str); 13] = [
  ("on *", "Fri Feb 5, 2027"),
  ("on or before *", "Fri Feb 5, 2027"),
  ("* or sooner", "Fri Feb 5, 2027"),
  ("*, or later by agreement", "Fri Feb 5, 2027"),
  ("four days after *", "Tue Feb 9, 2027"),
  ("before *", "no date"),
  ("after *", "no date"),
  ("on or about *", "no date"),
  ("on or around *", "no date"),
  ("roughly *", "no date"),
  ("in the week of *", "no date"),
  ("* or later", "no date"),
  ("*, or thereabouts", "no date"),
]

test "the words around a date mean the same, however the date is written" {
  date = each(february_5)
  for (words, expected) in around_a_date {
    sentence = "Seller shall deliver the survey {words.replace("*", date)}."
    expect "{sentence} {shown_for(sentence)}" == "{sentence} {expected}"
  }
}

test "a date on another weekday than it says has no date, however either is written" {
  expect_no_date("{each("Tuesday", "Tue", "Tues,", "Thu.")} {each(february_5[..5])}")
}

test "a rough period has no date, however its length is written" (count: Count, unit: model.Unit) {
  lead = each("about", "on or about", "around", "approximately", "roughly")
  for numeral in model.Numeral.all {
    expect_no_date("{lead} {model.length(count, unit, numeral)} after acceptance")
  }
}

test "a window in which neither party may do something sets no deadline" {
  ban = each("Neither party may cancel", "No showings may occur", "Buyer agrees not to cancel")
  expect shown_for("{ban} within five days before closing.") == "no date"
}

const bans: [Str; 14] = [
  "Buyer can't cancel",
  "Buyer won't cancel",
  "Buyer shall never cancel",
  "Buyer agrees not to cancel",
  "Buyer is not permitted to cancel",
  "Buyer isn't allowed to cancel",
  "Buyer is prohibited from canceling",
  "showings are forbidden",
  "neither party may cancel",
  "neither Buyer nor Seller shall cancel",
  "no showings may occur",
  "nobody may enter",
  "Seller shall make no changes",
  "in no event shall Buyer cancel",
]

// These have the same words, and forbid nothing in the window.
const permissions: [Str; 6] = [
  "Buyer may make at no cost a visit",
  "Buyer shall check for no damage",
  "Buyer may make no more than two visits",
  "no more than two visits may be made",
  "Seller shall remove prohibited items",
  "Buyer shall inspect the items not yet repaired",
]

test "a window has a date exactly when its clause doesn't forbid something in it" {
  window = each("within five days before closing", "during the two weeks prior to closing")
  pattern = each("* +.", "+, *.", "Buyer shall pay the fee, and * +.")
  for (clauses, expected) in [(bans[..], "no date"), (permissions[..], "Fri Feb 26, 2027")] {
    for clause in clauses {
      sentence = pattern.replace("*", clause).replace("+", window)
      expect "{sentence} {shown_for(sentence)}" == "{sentence} {expected}"
    }
  }
}

test "a ban on the days outside a window leaves the window" {
  ban = each("is never", "is in no event", "can't be", "is required, but never")
  lead = each("more than", "earlier than")
  expect shown_for("The visit {ban} {lead} five days before closing.") == "Fri Feb 26, 2027"
}

test "a task in the five days before closing isn't shown the seventh day before it" {
  lead = each("in the", "less than", "up to")
  expect_no_date("{lead} five days before closing")
}

// Each of these could allow only the days from the end of its count, which * stands for, to
// closing.
const spans: [Str; 17] = [
  "may not be canceled in the * before closing",
  "is within * before closing",
  "is at most * before closing",
  "is in the * before closing",
  "is any time in the last * before closing",
  "is over the final * before closing",
  "is less than * before closing",
  "is fewer than * before closing",
  "is up to * before closing",
  "is a maximum of * before closing",
  "is no greater than * before closing",
  "is on or after * before closing",
  "is not before * before closing",
  "shall not occur prior to * before closing",
  "is * before closing at the earliest",
  "is * before closing at most",
  "is * before closing or later",
]

test "a task that may be confined to a span has closing's day or none, and never an earlier one" (
  conventions: model.Conventions,
  count: Count,
  unit: model.Unit,
) {
  for span in spans {
    sentence = "The visit {span.replace("*", model.length(count + 1, unit, :digits))}."
    text = "{closes} {sentence}"
    shown =
      review.of_offer(text, conventions.file(), Trial { today: model.new_year }).notes[1].value
    expect (sentence[..], shown[..]) is (_, "Fri Feb 26, 2027" | "no date")
  }
}

test "a period that only sets a least distance keeps its one day" {
  words = each(
    "The visit is no less than",
    "The visit is not fewer than",
    "The visit shall not be less than",
    "The visit is a minimum of",
    "The visit must be before",
    "Buyer may move in",
    "Seller shall clean up",
  )
  expect shown_for("{words} three days before closing.") == "Tue Feb 23, 2027"
}

test "a day that the wording rules out isn't given as the deadline" {
  text = """
    Closing is on February 26, 2027. The inspection shall not be on February 5, 2027. The survey is
    more than three days before closing.
    """
  expect dates_and_problems(text)[1..] == [
    "Inspection: no date | it rules out that day, and sets no deadline",
    `Survey: no date | "more than" rules out the day on which the count ends: write "at least"`,
  ]
}

test "a written date is given exactly when its clause doesn't forbid something on that day" {
  day = "{each("on", "at noon on")} {each(february_5)}"
  pattern = each("* +.", "+, *.", "Buyer shall pay the fee, and * +.")
  for (clauses, expected) in [(bans[..], "no date"), (permissions[..], "Fri Feb 5, 2027")] {
    for clause in clauses {
      sentence = pattern.replace("*", clause).replace("+", day)
      expect "{sentence} {shown_for(sentence)}" == "{sentence} {expected}"
    }
  }
}

// A "not" that's about the date, which * stands for, and one that's about something else.
const denied_dates: [(Str, Str); 23] = [
  ("The survey is not on *", "no date"),
  ("The survey isn't due on *", "no date"),
  ("The survey is not to be done on *", "no date"),
  ("The survey shall not be *", "no date"),
  ("The survey may not be scheduled for *", "no date"),
  ("The survey is required, but not on *", "no date"),
  ("The survey shall not be ordered or done on *", "no date"),
  ("The survey is not scheduled on *", "no date"),
  ("The survey shall not be on or before *", "no date"),
  ("The survey shall not, in any case, be on *", "no date"),
  ("Seller shall pay a credit not to exceed $500 on *", "Fri Feb 5, 2027"),
  ("Repairs that are not covered must be done on *", "Fri Feb 5, 2027"),
  ("No extensions: the survey is on *", "Fri Feb 5, 2027"),
  ("No. 2 deposit is due on *", "Fri Feb 5, 2027"),
  ("If the survey is not done on *, Buyer may cancel", "Fri Feb 5, 2027"),
  ("If Seller cannot attend on *, Buyer may cancel", "Fri Feb 5, 2027"),
  ("The survey shall not be delayed past *", "Fri Feb 5, 2027"),
  ("The survey shall not be done until *", "Fri Feb 5, 2027"),
  ("The survey on * shall not be moved", "Fri Feb 5, 2027"),
  ("The survey date of * may not be extended", "Fri Feb 5, 2027"),
  ("The fee which shall not exceed $500 is due on *", "Fri Feb 5, 2027"),
  ("The fee shall not exceed $500, payable on *", "Fri Feb 5, 2027"),
  ("The survey may not be waived, and is on *", "Fri Feb 5, 2027"),
]

test "a denial takes a written date away only if it's about that day" {
  for (words, expected) in denied_dates {
    sentence = "{words.replace("*", "February 5, 2027")}."
    expect "{sentence} {shown_for(sentence)}" == "{sentence} {expected}"
  }
}

test "more than a period gets no date, unless that's denied" (count: Count, unit: model.Unit) {
  period = "{model.length(count, unit, :words)} {each("before", "after")}"
  event = each("closing", "February 26, 2027")
  expect_no_date("{each("more", "greater")} than {period} {event}")

  // Before an event, a denial makes a window.
  within = shown_for("The visit is within {period} {event}.")
  expect within != "no date"
  for denied in ["is no", "is not", "shall not be", "can't be", "is in no event"] {
    expect shown_for("The visit {denied} more than {period} {event}.") == within
  }
}

test "during the day before closing is the day before closing" {
  expect shown_for("The walk-through is during the day before closing.") == "Thu Feb 25, 2027"
}

test "during adds nothing to the day before or after an event" (conventions: model.Conventions) {
  day = "the {each("day", "business day", "calendar day")} {each("before", "prior to", "after")}"
  for clause in ["The visit is * closing.", "* February 16, 2027, Buyer may make a visit."] {
    (plain, during) = (clause.replace("*", day), clause.replace("*", "during {day}"))
    [expected, found] = [plain, during].map(sentence => {
      text = "Closing is on February 16, 2027. {sentence}"
      note = review.of_offer(text, conventions.file(), Trial { today: model.new_year }).notes[1]
      ([note.title, note.value] + note.problems + note.details).join(" | ")
    }) else panic("there are two sentences")

    expect found == expected
  }
}

test "within the day before is still a window, and a ban during that day still sets no deadline" {
  expect shown_for("The visit is within the day before closing.") == "Fri Feb 26, 2027"
  expect shown_for("Buyer may not cancel during the day before closing.") == "no date"
}

test "a survey that's less than three days after acceptance has no date" {
  expect dates_and_problems("The survey is less than three days after acceptance.") == [
    `Survey: no date | it rules out the day on which the count ends: write "within" or "at least"`,
  ]
}

test "a lead that leaves out the last day of a count gets no date, unless it's denied" {
  (lead, side, if_denied) = each(
    ("less than", "after", "Mon Mar 1, 2027"),
    ("fewer than", "after", "Mon Mar 1, 2027"),
    ("later than", "after", "Mon Mar 1, 2027"),
    ("earlier than", "after", "Mon Mar 1, 2027"),
    ("sooner than", "after", "Mon Mar 1, 2027"),
    ("later than", "before", "Tue Feb 23, 2027"),
    ("earlier than", "before", "Fri Feb 26, 2027"),
    ("sooner than", "before", "Fri Feb 26, 2027"),
  )
  timing = "{lead} three days {side} {each("closing", "February 26, 2027")}"
  expect_no_date(timing)
  for denied in [
    "is no",
    "is not",
    "shall not be",
    "can't be",
    "is in no event",
    "is required, but in no event",
  ] {
    sentence = "The visit {denied} {timing}."
    expect "{sentence} {shown_for(sentence)}" == "{sentence} {if_denied}"
  }
}

test "earlier than a period after, and later than a period before, have a date only with no" {
  text = """
    Closing is on February 26, 2027. The survey is * earlier than three days after acceptance. The
    final visit is * later than three days before closing.
    """
  why = `it rules out the day on which the count ends: write "within" or "at least"`
  expect dates_and_problems(text.replace("* ", ""))[1..]
    == ["Survey: no date | {why}", "Final visit: no date | {why}"]
  expect dates_and_problems(text.replace("*", "no"))[1..]
    == ["Survey: Thu Feb 4, 2027", "Final visit: Tue Feb 23, 2027"]
}
