import ./helpers { margin_for, month_of, notes_for }

fn split(wording: Str) -> Text {
  sentences_of(wording).map(tokens => tokens.map(token => token.written).join(" ")).join("|")
}

test "an abbreviation doesn't end a sentence" {
  expect split("Pay by 5 p.m. on Feb. 3. Move at 9 a.m. Rest.")
    == "Pay by 5 p m on Feb 3|Move at 9 a m|Rest"
}

test "each line of a list is a sentence" {
  expect split("Closing: May 3, 2027\nVisit: soon\n- keys: later")
    == "Closing : May 3 , 2027|Visit : soon|- keys : later"
  expect split("visit before closing\nkeys at closing") == "visit before closing|keys at closing"
}

test "a sentence can be wrapped over several lines, but not over a blank one" {
  expect split("The final\nvisit is twenty\n(20)\ndays after\nAcceptance")
    == "The final visit is twenty ( 20 ) days after Acceptance"
  expect split("Ten days after\n\nclosing") == "Ten days after|closing"
}

const closes = "Closing is on February 26, 2027."

test "a task past closing isn't taken for a date that stands alone" {
  wording = each(
    "Repairs shall be made by 5 p.m. March 3, 2027.",
    "Repairs:\nMarch 3, 2027",
    "Repairs shall be completed\nMarch 3, 2027.",
    "The contract is to be signed on March 3, 2027.",
  )
  expect notes_for("{closes} {wording}")[1].problems == ["5 days past Closing"]
}

// Each note's title, date and problems.
fn margin_of(wording: Str) -> List<Text> {
  notes_for("{closes}\n{wording}").map(note => "{note.title} {note.value} {note.problems}")
}

const timings: [Str; 5] = [
  "March 3, 2027",
  "Wednesday, March 3, 2027",
  "2027-03-03",
  "30 days after acceptance",
  "within the last 5 days before closing",
]

test "a line may be wrapped anywhere in a deadline, or just before it" {
  lead = each("Repairs:", "Repairs are due", "Repairs shall be completed", "Repairs shall occur")
  (timing, line_end) = (each(timings), each("\n", "\r\n"))
  sentence = "{lead} {timing}."
  for at in lead.size..sentence.size {
    if sentence[at] != ' ' { continue }
    wrapped = "{sentence[..at]}{line_end}{sentence[at + 1..]}"
    expect (wrapped, margin_of(wrapped)) == (wrapped, margin_of(sentence))
  }
}

test "a time of day changes no deadline" {
  time = "{each("5 p.m.", "5:00 P.M.", "9 a.m.")}{each("", " EST", " Pacific Time", " local time")}"
  for (lead, day) in [
    ("by", "March 3, 2027"),
    ("by", "on March 3, 2027"),
    ("by", "Wednesday, March 3, 2027"),
    ("no earlier than", "on the fifth day before closing"),
  ] {
    sentence = "Repairs shall be made {lead} {time} {day}."
    expect (sentence, margin_of(sentence))
      == (sentence, margin_of("Repairs shall be made {lead} {day.trim_prefix("on ")}."))
  }
}

test "a date under a heading or an address still stands alone" {
  above = each("OFFER TO PURCHASE", "14 Alder Lane", "Buyer is Jane Doe", "Date:", "Dated:")
  expect notes_for("{above}\nJanuary 5, 2027").map(note => note.status) == [:fine]
}

test "a heading doesn't take the deadline of a task below it" {
  line = each("5 days after acceptance, Buyer shall pay the fee.", "February 8, 2027: fee")
  expect notes_for("Deadlines:\n{line}").map(note => note.title[..]) == ["Fee"]
}

// Fills each line with as many words as fit.
fn wrapped_at(text: Str, width: Int) -> Text {
  var lines = List<Text>()
  for word in text.words() {
    if lines.last() is some(last) and last.size + 1 + word.size <= width {
      lines[lines.size - 1].add(" {word}")
    } else {
      lines.push(word)
    }
  }

  lines.join("\n")
}

test "text that's pasted from a form has the same dates at any width" {
  form = """
    The Closing Date is February 26, 2027. The Inspection is due 5 days after Acceptance. The
    Inspection Report is due 24 days after Acceptance. Repairs are due 5 days after the Inspection
    Report. The Title Commitment is due 10 days after Acceptance. The Title Objection is due 5 days
    after the Title Commitment.
    """
  text = wrapped_at(form, each(10..101))
  expect margin_for(text) == [
    "Closing: Fri Feb 26, 2027",
    "Inspection: Mon Feb 8, 2027",
    "Inspection Report: Thu Feb 25, 2027",
    "Repairs: Tue Mar 2, 2027 | 4 days past Closing",
    "Title Commitment: Thu Feb 11, 2027",
    "Title Objection: Tue Feb 16, 2027",
  ]
  expect month_of(text) == "Jan 8-Jan 26 fits, Jan 27-Feb 8 past_closing"
}

test "deadlines on lines of their own need no full stops" {
  text = """
    {closes}{each(" ", "\n")}Inspection is due 5 days after acceptance
    Repairs are due 5 days after inspection
    Final visit is two days before closing{each("", ".")}
    """
  expect margin_for(text)[1..]
    == ["Inspection: Mon Feb 8, 2027", "Repairs: Tue Feb 16, 2027", "Final visit: Wed Feb 24, 2027"]
}
