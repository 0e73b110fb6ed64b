import ./days
import ./helpers { closes, dates_and_problems, expect_no_date, month_of, shown_for }
import ./model

fn shown(wording: Str) -> Text {
  join(words.tokens_of(wording))
    .map(token => match token.kind {
      :word | :mark => token.text
      :length(count, unit) => "<{count} {unit.name}>"
      :window(count, unit) => "<within {count} {unit.name}>"
      :date(day) => "<{days.brief(day)}>"
      :unclear_length(flaw) | :unclear_date(flaw) => "<{flaw.name}>"
    })
    .join(" ")
}

test "a length of time is one token" {
  expect shown("within ten (10) days of") == "within <10 days> of"
  expect shown("5 working days, a two-week wait") == "<5 business_days> , a <2 weeks> wait"
  expect shown("a hundred and ten calendar days") == "<110 calendar_days>"
  expect shown("the third business day following") == "the <3 business_days> after"
  expect shown("the day prior to, within a week of") == "<1 days> before , within <1 weeks> of"
}

test "a date's year isn't part of the next number" {
  expect shown("on or before May 3, 2027 and 2 days") == "by <May 3> and <2 days>"
}

test "a length that isn't a whole number of days is unclear" {
  length = each(
    "five (5) to ten (10) days",
    "ten (12) days",
    "two and a half days",
    "1.5 weeks",
    "5 - 10 days",
  )
  expect shown("{length} after") == "<unclear_number> after"
  expect shown("a few days after") == "a few <unclear_number> after"
  expect shown("5 banking days after") == "5 banking <unclear_number> after"
  expect shown("{each("48 hours", "a month", "two business weeks")} after")
    == "<unknown_unit> after"
}

test "other uses of a unit are left alone" {
  wording = each("a 30 year loan", "the day of closing", "$50 a day")
  expect shown(wording) == wording
}

test "the last part of a length isn't taken for all of it" {
  length = each("fourty five days", "-5 days", "a week and two days", "5 through 10 days")
  expect shown_for("Survey is due {length} after acceptance.") == "no date"
}

// The word with a letter dropped, added, changed or swapped with the next.
fn typos(word: Str) -> List<Text> {
  var found: List<Text> = ["{word}q"]
  for at in 0..word.size {
    (start, letter, rest) = (word[..at], word[at..at + 1], word[at + 1..])
    found += ["{start}{rest}", "{start}q{letter}{rest}", "{start}q{rest}"]
    if not rest.is_empty() { found.push("{start}{rest[..1]}{letter}{rest[1..]}") }
  }

  found.filter(typo => typo != word)
}

type Compound = Int where 21 <= it <= 999

test "a number of several words gets no date if one before the last is mistyped" (count: Compound) {
  written = model.length(count, :days, :words).replace("-", " ")
  parts = written.words().list()
  for at in 0..parts.size - 2 {
    for typo in typos(parts[at]) {
      expect_no_date("{parts[..at].join(" ")} {typo} {parts[at + 1..].join(" ")} after acceptance")
    }
  }
}

test "nothing that changes a length is dropped from in front of it" {
  last = each("5 days", "five (5) business days", "a day", "two weeks")
  for first in ["2", "two", "a week", "one month", "a year", "3 days"] {
    for joint in [" and ", " plus ", " less ", " or ", " to ", " through ", "—", " – ", "/"] {
      expect_no_date("{first}{joint}{last} after acceptance")
    }
  }

  for start in ["-", "−", "minus ", "negative ", "half of "] {
    expect_no_date("{start}{last} after acceptance")
  }
}

test "a fraction or a second number is never dropped" {
  expect_no_date(
    each(
      "(.5 days after acceptance)",
      "\n.5 days after acceptance",
      "ten days (twenty one) after acceptance",
      "5 or 9 February 2027",
      "between the 5th and the 9th of February, 2027",
    )
  )
}

test "a label, a bullet or a word that isn't a number leaves a length as it is" {
  start = each("Survey - ", "Survey–", "- ", "Notify the party ", "Rent of $50 a day, and keys ")
  expect shown_for("{start}seven days after acceptance.") == "Mon Feb 8, 2027"
}

test "a period that can't be read still has a note" {
  expect shown_for("Repairs shall be made within 10 buisness days of acceptance.") == "no date"
}

test "whether a period is noticed doesn't depend on the word for its side" {
  side = each("after", "before", "of", "from")
  for length in [
    "10 banking days", "___ days", "[ten] days", "a few days", "several weeks", "10 weekdays",
    "10 workdays",
  ] {
    sentence = "Repairs shall be made within {length} {side} acceptance."
    expect "{sentence} {shown_for(sentence)}" == "{sentence} no date"
  }
}

test "days that aren't a period have no note" {
  expect shown_for(each("Rent is prorated for the days of occupancy.", "Showings are on weekdays."))
    == ""
}

test "the start of a period that can't be counted isn't its deadline" {
  period = each(
    "one month from",
    "one month after",
    "72 hours from",
    "30 banking days from",
    "____ days from",
  )
  text = "{closes} Repairs are due {period} February 10, 2027."
  expect dates_and_problems(text)[1..] is [repairs] and repairs.starts_with("Repairs: no date")
  expect month_of(text) == "Jan 8-Feb 8 undated"
}

test "a period that can be counted runs from its date" {
  expect dates_and_problems("{closes} Repairs are due 20 days from February 10, 2027.")[1..]
    == ["Repairs: Tue Mar 2, 2027 | 4 days past Closing"]
}

const uncountable: [Str; 18] = [
  "1 banking day",
  "72 hrs.",
  "one month",
  "a month",
  "one (1) year",
  "72 hours",
  "an hour",
  "a fortnight",
  "two business weeks",
  "30 banking days",
  "30 consecutive days",
  "____ days",
  "____ day(s)",
  "a few days",
  "ten (12) days",
  "1.5 weeks",
  "about ten days",
  "a one-month period",
]

test "a period that can't be counted has one note, with no date and one reason, whatever its start" {
  words = each(
    "Repairs are due *.",
    "Seller shall make repairs within *.",
    "*, Seller shall make repairs.",
  )
  length = each(uncountable)
  expected = dates_and_problems("{closes} {words.replace("*", "{length} after acceptance")}")[1..]
  expect expected is [note] and note.contains(": no date")
  for side in ["from", "after", "following", "before", "prior to"] {
    for start in [
      "acceptance",
      "February 10, 2027",
      "Wednesday, the 10th of February, 2027",
      "2/20/2027",
      "5 p.m. on February 10, 2027",
      "the date of February 10, 2027",
      "February 10",
    ] {
      sentence = words.replace("*", "{length} {side} {start}")
      expect (sentence, dates_and_problems("{closes} {sentence}")[1..]) == (sentence, expected)
    }
  }
}

test "nor does its start date a task that has no name, closing or a limit" {
  period = "{each(uncountable)} {each("from", "beginning on", "starting")} February 10, 2027"
  for words in [
    "It is due *",
    "Closing is *",
    "Repairs are due *, but no later than March 9, 2027",
    "Repairs are due on March 9, 2027, but no later than *",
    "Repairs are due * or on March 9, 2027, whichever is earlier",
  ] {
    sentence = words.replace("*", period)
    notes = dates_and_problems("{sentence}.")
    expect not notes.is_empty() and notes.all(note => note.contains(": no date"))
  }
}

test "a date isn't the deadline if it starts a period whose length isn't even recognized" {
  expect_no_date(
    each(
      "____ from *",
      "a reasonable time from *",
      "within a reasonable time of *",
      "one quarter from *",
      "30 dyas from *",
      "one month (roughly) from *",
      "one month, counted from *",
      "one month from and including *",
      "from * for one month",
    ).replace("*", "February 10, 2027")
  )
}

test "a week from a date is counted, but a rate or a term that runs from closing is no deadline" {
  (words, expected) = each(
    ("Repairs are due a week from February 10, 2027", "Wed Feb 17, 2027"),
    ("Rent is $50 a day from February 10, 2027", "Wed Feb 10, 2027"),
    ("Buyer may use the garage from February 10, 2027", "Wed Feb 10, 2027"),
    ("Rent is $900 a month from closing", ""),
    ("Seller warrants the roof for one year from closing", ""),
    ("Rent is prorated for the days from closing to possession", ""),
    ("Buyer shall obtain a 30 year loan from the bank", ""),
  )
  expect shown_for("{words}.") == expected
}
