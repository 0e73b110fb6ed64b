import ./helpers { closes, dates_and_problems, inspected, month_of }
import ./phrases

// The keys of the subjects of each clause that has a date or a length of time.
fn about(wording: Str) -> Text {
  sentence = clauses.clauses_of(phrases.join(words.tokens_of(wording)))
  var found = List<Text>()
  for at, clause in sentence {
    if clause.has_timing() {
      found.push(subjects_of(sentence, at).map(name => name.key).join("+"))
    }
  }

  found.join(", ")
}

test "each clause has its own subject" {
  expect about(
    "It says that inspection is due in 9 days, repairs 5 days later, and a final visit 2 days later"
  ) == "inspection, repairs, finalvisit"
}

test "what someone has to do is the event" {
  expect about("Buyer shall deliver the earnest money to Seller within 3 days") == "earnestmoney"
  expect about("Smith agrees to pay a $500 fee within 3 days") == "fee"
  expect about("Buyer has 10 days after acceptance to complete the inspection") == "inspection"
  expect about("Buyer must order the appraisal within 3 days") == "orderappraisal"
  expect about("Within 3 days after acceptance Buyer shall pay the deposit") == "deposit"
  expect about("This offer is contingent upon an inspection within 3 days") == "inspection"
  expect about("Buyer shall give Seller written notice within 3 days") == "writtennotice"
  expect about("Deliver the deed within 3 days") == "deed"
  expect about("Seller shall vacate within 3 days") == "vacate"
  expect about("{each("The sale shall close", "Buyer will close escrow")} in 30 days") == "closing"
  expect about("Seller shall close the permits in 30 days") == "closepermits"
}

test "the subject can be in another clause" {
  expect about("Within 3 days after acceptance, Buyer shall pay the deposit") == "deposit"
  expect about("The inspection, at Buyer's cost, is due in 3 days, repairs in 5 days")
    == "inspection, repairs"
  expect about("Survey is due in 3 days or in 5 days") == "survey, survey"
}

test "a list shares one deadline, but a separate clause doesn't" {
  expect about("Inspection, appraisal, and survey are due in 3 days")
    == "inspection+appraisal+survey"
  expect about("Buyer shall complete the inspection and the survey in 3 days")
    == "inspection+survey"
  expect about("Buyer shall pay the taxes and the fee 3 days after closing occurs") == "taxes+fee"
  verb = each("is due", "must occur", "can occur", "occurs", "happens", "takes place", "falls")
  expect about("Seller shall pay the taxes and the survey {verb} in 3 days") == "survey"
}

test "labels, bullets and asides are seen past" {
  expect about("{each("- ", "(a) ", "b) ", "3 ", "Note: ")}Survey (at cost) is due in 3 days")
    == "survey"
  expect about("Inspection: Buyer shall look around within 3 days") == "inspection"
}

test "a start and an expiration are events of their own" {
  expect about("The lease {each("begins", "shall begin")} in 3 days") == "leasebegins"
  expect about("This offer expires in 3 days") == "offerexpiration"
  expect about("This offer was accepted on May 3, 2027") == "acceptance"
}

test "an aside that starts with if doesn't name the task" {
  text = """
    Inspection is due ten days after acceptance. Repairs, if needed, are due five days after
    inspection. The final visit is two days after repairs. The appraisal, if required, is due 21 days
    after acceptance. The survey, if required, is due 14 days after acceptance.
    """
  expect dates_and_problems(text)[1..] == [
    "Repairs: Tue Feb 16, 2027",
    "Final visit: Thu Feb 18, 2027",
    "Appraisal: Mon Feb 22, 2027",
    "Survey: Tue Feb 16, 2027",
  ]
}

// An aside can stand at each *.
const places_for_an_aside: [Str; 16] = [
  "Repairs* are due five days after inspection.",
  "Repairs* shall be completed on February 9, 2027.",
  "Repairs are due* five days after inspection.",
  "Seller* shall* make repairs* within five days after inspection.",
  "Within five days after inspection* Seller shall make repairs.",
  "At closing* Seller shall deliver the deed.",
  "The appraisal* and the survey* are due 14 days after acceptance.",
  "The survey is due 3 days after acceptance* repairs* five days after inspection.",
  "The inspection* must be finished before closing.",
  "The appraisal and* the survey are due 14 days after acceptance.",
  "The lease* begins two days after closing.",
  "Keys* are due at closing.",
  "Keys* are due soon.",
  "This offer* must be accepted by January 12, 2027.",
  "Buyer may not* cancel within five days before closing.",
  "The visit* is within five days before closing.",
]

test "a condition between commas changes nothing in the margin, wherever it stands" {
  aside = each(
    "if needed",
    "if any",
    "if required by the lender",
    "if Buyer asks for them",
    "if the appraisal is low",
    "if needed and agreed",
    "if not waived",
    "unless waived",
  )
  for pattern in places_for_an_aside {
    plain = pattern.replace("acceptance*", "acceptance,").replace("*", "")
    sentence = pattern.replace("*", ", {aside},")
    expect "{sentence} {dates_and_problems("{inspected} {sentence}")}"
      == "{sentence} {dates_and_problems("{inspected} {plain}")}"
  }
}

test "an aside with a timing of its own leaves the task its name and its deadline" {
  (aside, own) = each(
    ("if requested within 3 days", ""),
    ("if not waived within 3 days", ""),
    ("if the survey is done within 3 days", "survey"),
  )
  expect about("Repairs, {aside}, are due in 9 days") == "{own}, repairs"
  expect about("The deposit, if paid within 3 days, is refundable") == "deposit"
}

test "what an offer is contingent on Buyer obtaining is the task" {
  text = """
    This offer is contingent on Buyer obtaining financing within 21 days after acceptance. This offer
    is contingent upon Buyer obtaining insurance within 9 days after acceptance. The appraisal is due
    three days before financing.
    """
  expect dates_and_problems(text)
    == ["Financing: Mon Feb 22, 2027", "Insurance: Wed Feb 10, 2027", "Appraisal: Fri Feb 19, 2027"]
}

// In each of these, * stands for a party.
const duties: [(Str, Str); 9] = [
  ("This offer is contingent on * obtaining a loan", "Loan"),
  ("This offer is subject to * providing the disclosures", "Disclosures"),
  ("This offer is contingent upon * giving Seller notice", "Notice"),
  ("This offer is contingent on * selling a home", "* selling a home"),
  ("This offer is contingent on * closing on her home", "* closing"),
  ("This offer is contingent on * approval", "* approval"),
  ("This offer is contingent on *", "Deadline"),
  (`Jane Doe (the "*") shall respond`, "Jane Doe"),
  ("Seller shall give the Buyer *", "Deadline"),
]

test "a task is named for what's to be done, and never for Buyer or Seller alone" {
  party = each("Buyer", "Seller", "Buyers", "Purchaser")
  for (duty, title) in duties {
    sentence = "{duty.replace("*", party)} within 9 days after acceptance."
    expect "{sentence} {dates_and_problems(sentence).join("; ")}"
      == "{sentence} {title.replace("*", party)}: Wed Feb 10, 2027"
  }
}

test "a date with abbreviations in it, or one that comes first, dates its task" {
  repairs = each(
    "Repairs must be finished by Fri., March 5, 2027.",
    "Repairs must be finished by 5:00 p.m. Mar. 5, 2027.",
    "March 5, 2027 is the deadline for repairs.",
  )
  expect dates_and_problems("{closes} {repairs}")[1..]
    == ["Repairs: Fri Mar 5, 2027 | 7 days past Closing"]
}

test "and so it dates closing" {
  closing = each("Closing is on Fri., Feb. 26, 2027.", "February 26, 2027 is the closing date.")
  expect dates_and_problems("{closing} Repairs are due 30 days after acceptance.")
    == ["Closing: Fri Feb 26, 2027", "Repairs: Wed Mar 3, 2027 | 5 days past Closing"]
}

// Ways to give a task, at +, the date at *.
const datings: [Str; 8] = [
  "+ must be finished by *",
  "* is the deadline for +",
  "*, is the deadline for the +",
  "* shall be the + deadline",
  "* is the date of +",
  "* is the last day to complete the +",
  "* is the day on which the + must be done",
  "The fee is refundable, and * is the due date for +",
]

test "a date reaches its task, however it's abbreviated and whichever comes first" {
  time = each("", "5:00 p.m. ", "5 P.M., ", "9 a.m. on ")
  date =
    "{time}{each("", "Friday, ", "Fri. ", "Fri., ")}{each("March 5,", "Mar. 5,", "5 Mar.")} 2027"
  for words in datings {
    for (task, other, expected) in [
      ("survey", "Closing is on February 26", "Survey: Fri Mar 5, 2027 | 7 days past Closing"),
      ("closing", "Keys are due March 1", "Closing: Fri Mar 5, 2027"),
    ] {
      sentence = words.replace("*", date).replace("+", task)
      notes = dates_and_problems("{other}, 2027. {sentence}.")[1..]
      expect "{sentence}: {notes.join("; ").replace(" deadline:", ":")}" == "{sentence}: {expected}"
    }
  }
}

test "a date that comes first is no task's unless it's called a deadline or a date" {
  words = each("is a holiday", "is Buyer's birthday", "is not the deadline for repairs")
  expect dates_and_problems("March 5, 2027 {words}.") == ["Date: Fri Mar 5, 2027"]
}

test "the deadline for acceptance isn't the day of acceptance" {
  expect dates_and_problems("January 12, 2027 is the deadline for acceptance.")
    == dates_and_problems("The deadline for acceptance is January 12, 2027.")
}

test "the last day to close is closing" {
  text =
    "February 26, 2027 shall be the last day to close. Repairs are due 30 days after acceptance."
  expect dates_and_problems(text)
    == ["Closing: Fri Feb 26, 2027", "Repairs: Wed Mar 3, 2027 | 5 days past Closing"]
  expect month_of(text) == "Jan 8-Jan 27 fits, Jan 28-Feb 8 past_closing"
}
