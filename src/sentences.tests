import ./helpers { closes, dates_and_problems, month_of, notes_for }

fn split(wording: Str) -> Text {
  sentences_of(wording).map(tokens => tokens.map(token => token.written).join(" ")).join("|")
}

test "an abbreviation doesn't end a sentence" {
  expect split("Pay by 5 p.m. on Feb. 3. Move at 9 a.m. Rest.")
    == "Pay by 5 p m on Feb 3|Move at 9 a m|Rest"
}

test "each line of a list is a sentence" {
  expect split("Closing: May 3, 2027\nVisit: soon\n- keys: later")
    == "Closing : May 3 , 2027|Visit : soon|- keys : later"
  expect split("visit before closing\nkeys at closing") == "visit before closing|keys at closing"
}

test "a sentence can be wrapped over several lines, but not over a blank one" {
  expect split("The final\nvisit is twenty\n(20)\ndays after\nAcceptance")
    == "The final visit is twenty ( 20 ) days after Acceptance"
  expect split("Ten days after\n\nclosing") == "Ten days after|closing"
}

test "a task past closing isn't taken for a date that stands alone" {
  wording = each(
    "Repairs shall be made by 5 p.m. March 3, 2027.",
    "Repairs:\nMarch 3, 2027",
    "Repairs shall be completed\nMarch 3, 2027.",
    "The contract is to be signed on March 3, 2027.",
  )
  expect notes_for("{closes} {wording}")[1].problems == ["5 days past Closing"]
}

const timings: [Str; 5] = [
  "March 3, 2027",
  "Wednesday, March 3, 2027",
  "2027-03-03",
  "30 days after acceptance",
  "within the last 5 days before closing",
]

test "a line may be wrapped anywhere in a deadline, or just before it" {
  lead = each("Repairs:", "Repairs are due", "Repairs shall be completed", "Repairs shall occur")
  (timing, line_end) = (each(timings), each("\n", "\r\n"))
  sentence = "{lead} {timing}."
  for at in lead.size..sentence.size {
    if sentence[at] != ' ' { continue }
    wrapped = "{sentence[..at]}{line_end}{sentence[at + 1..]}"
    expect (wrapped, dates_and_problems("{closes}\n{wrapped}"))
      == (wrapped, dates_and_problems("{closes}\n{sentence}"))
  }
}

test "a time of day changes no deadline" {
  time = "{each("5 p.m.", "5:00 P.M.", "9 a.m.")}{each("", " EST", " Pacific Time", " local time")}"
  for (lead, day) in [
    ("by", "March 3, 2027"),
    ("by", "on March 3, 2027"),
    ("by", "Wednesday, March 3, 2027"),
    ("no earlier than", "on the fifth day before closing"),
  ] {
    sentence = "Repairs shall be made {lead} {time} {day}."
    expect (sentence, dates_and_problems("{closes}\n{sentence}"))
      == (
        sentence,
        dates_and_problems("{closes}\nRepairs shall be made {lead} {day.trim_prefix("on ")}."),
      )
  }
}

test "a date under a heading or an address still stands alone" {
  above = each("OFFER TO PURCHASE", "14 Alder Lane", "Buyer is Jane Doe", "Date:", "Dated:")
  expect notes_for("{above}\nJanuary 5, 2027").map(note => note.status) == [:fine]
}

test "a heading doesn't take the deadline of a task below it" {
  line = each("5 days after acceptance, Buyer shall pay the fee.", "February 8, 2027: fee")
  expect notes_for("Deadlines:\n{line}").map(note => note.title[..]) == ["Fee"]
}

// Fills each line with as many words as fit.
fn wrapped_at(text: Str, width: Int) -> Text {
  var lines = List<Text>()
  for word in text.words() {
    if lines.last() is some(last) and last.size + 1 + word.size <= width {
      lines[lines.size - 1].add(" {word}")
    } else {
      lines.push(word)
    }
  }

  lines.join("\n")
}

test "text that's pasted from a form has the same dates at any width" {
  form = """
    The Closing Date is February 26, 2027. The Inspection is due 5 days after Acceptance. The
    Inspection Report is due 24 days after Acceptance. Repairs are due 5 days after the Inspection
    Report. The Title Commitment is due 10 days after Acceptance. The Title Objection is due 5 days
    after the Title Commitment.
    """
  text = wrapped_at(form, each(10..101))
  expect dates_and_problems(text) == [
    "Closing: Fri Feb 26, 2027",
    "Inspection: Mon Feb 8, 2027",
    "Inspection Report: Thu Feb 25, 2027",
    "Repairs: Tue Mar 2, 2027 | 4 days past Closing",
    "Title Commitment: Thu Feb 11, 2027",
    "Title Objection: Tue Feb 16, 2027",
  ]

  // From February 3 on, the report is past closing too.
  expect month_of(text) == "Jan 8-Jan 26 fits, Jan 27-Feb 2 past_closing, Feb 3-Feb 8 past_closing"
}

test "deadlines on lines of their own need no full stops" {
  text = """
    {closes}{each(" ", "\n")}Inspection is due 5 days after acceptance
    Repairs are due 5 days after inspection
    Final visit is two days before closing{each("", ".")}
    """
  expect dates_and_problems(text)[1..]
    == ["Inspection: Mon Feb 8, 2027", "Repairs: Tue Feb 16, 2027", "Final visit: Wed Feb 24, 2027"]
}

// Whole sentences, with many places at which a line could seem to end.
const prose = """
  The Inspection is due 5 days after Acceptance.
  The Inspection Report is due twenty-four (24) days after Acceptance.
  Repairs are due 5 days after the Inspection Report is delivered to Buyer.
  Within 5 days after the Title Commitment Seller shall deliver the Lien Release.
  The Title Commitment is due on Wed. February 10, 2027 and the Title Objection is due a week later.
  Buyer shall deliver Earnest Money within three business days of Mutual Acceptance.
  Buyer and Seller shall sign the Closing Statement 2 days before Closing.
  The Final Walk-Through is within five days before the Closing Date.
  If the loan is denied Buyer shall give Seller written Notice by 9:00 A.M. on Feb. 9, 2027.
  The survey is due on the later of: (a) March 1, 2027; or (b) Closing.
  The fee is due 30 days after Acceptance, and at Closing Seller shall deliver the Warranty Deed.
  The appraisal is due 9 days after Acceptance; Buyer shall pay Deposit 2 in 9 days, holidays aside.
  The rent is due 3 days after Deposit 2.
  Loan Approval is due 30 days after the Effective Date of this Agreement.
  Seller agrees Buyer may make a visit 3 days after Loan Approval, but no later than Closing.
  Repairs must be finished before the Final Walk-Through.
  The key is due by 9:00 A.M. on the fifth day before Closing.
  The roof was replaced on June 1, 2025.
  This offer expires January 12, 2027.
  """

type Paragraph = List<u8> where it.size <= 8

fn paragraph_of(choices: Paragraph) -> Text {
  choices.map(choice => prose.lines()[choice % prose.lines().size]).join(" ")
}

const listed = "acceptance is called: Effective Date"

test "rewrapping a paragraph of whole sentences changes no note" (
  choices: Paragraph,
  width: u8,
  has_names: Bool,
  is_crlf: Bool,
) {
  (text, office) = ("{closes} {paragraph_of(choices)}", if has_names { listed } else { "" })
  wrapped =
    wrapped_at(text, 20 + Int(width) % 100).replace("\n", if is_crlf { "\r\n" } else { "\n" })
  expect (wrapped, dates_and_problems(wrapped, office))
    == (wrapped, dates_and_problems(text, office))
}

test "a line break at any space or hyphen in a sentence changes no note" {
  written = "{closes} {each(prose.lines())}"
  text = each(written, written.lower_ascii())
  expected = dates_and_problems(text, listed)
  for at in 0..text.size {
    if text[at] is not ' ' | '-' { continue }
    wrapped = "{text[..at + 1].trim_end()}\n{text[at + 1..]}"
    expect (wrapped, dates_and_problems(wrapped, listed)) == (wrapped, expected)
  }
}

const own_lines: [Str; 11] = [
  "KEYS: by acceptance",
  "Deed at closing",
  "Inspection is due 5 days after acceptance",
  "Repairs are due 5 days after the Inspection",
  "Title Commitment: March 1, 2027",
  "The survey is due 3 days after inspection and repairs",
  "Buyer shall pay the deposit within 3 days after Acceptance",
  "Within 3 days after acceptance, Buyer shall pay the fee",
  "Financing is due 30 days after acceptance, but no later than closing",
  "Possession is at closing",
  "February 8, 2027: rent",
]

// Says which lines they were, if it fails.
fn expect_apart(above: Str, below: Str) {
  for ending in ["", "."] {
    expect (above, below, dates_and_problems("{closes}\n{above}\n{below}{ending}"))
      == (above, below, dates_and_problems("{closes}\n{above}\n\n{below}{ending}"))
  }
}

test "a list's items and deadlines on lines of their own read as if a blank line were between them" {
  (first, second) =
    each(("", ""), ("It's agreed. ", ""), ("- ", "- "), ("1. ", "2. "), ("(a) ", "(b) "))
  above = each(own_lines)
  for below in own_lines { expect_apart("{first}{above}", "{second}{below}") }
}

test "so do a heading or a form's field, and the line below it" {
  heading = each(
    "OFFER TO PURCHASE 14 ALDER LANE",
    "Deadlines:",
    "Important dates",
    "Closing",
    "3. Title and Survey",
    "Buyer's Duties",
    "Buyer: Jane Doe",
  )
  for below in own_lines { expect_apart(heading, below) }
}

test "numbered paragraphs need no full stops, even if one is wrapped" {
  text = """
    4.1 Closing is on February 26, 2027
    4.2 Inspection is due 10 days after
    acceptance
    4.3 Repairs are due 20 days after inspection
    """
  expect dates_and_problems(text) == [
    "Closing: Fri Feb 26, 2027",
    "Inspection: Thu Feb 11, 2027",
    "Repairs: Wed Mar 3, 2027 | 5 days past Closing",
  ]
  expect month_of(text) == "Jan 8-Jan 26 fits, Jan 27-Feb 8 past_closing"
}
