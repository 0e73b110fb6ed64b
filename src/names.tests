import ./helpers { closes, dates_and_problems, expect_no_date, notes_for, shown_for }

fn name(wording: Str) -> Name? { (try read(words.tokens_of(wording))).0 }
fn key(wording: Str) -> Text { name(wording)?.key else panic("{wording} has no name") }

test "a name ends where the rest of the sentence begins" {
  expect name("a final visit is due")?.text == "Final visit"
  expect name("the $5,000 deposit to the Seller")?.text == "Deposit"
  expect name("repairs to the roof shall be")?.text == "Repairs to the roof"
  expect name("due diligence period ends")?.text == "Due diligence period"
  expect name("acceptance to inspect")?.text == "Acceptance"
  expect name("HOA review Buyer shall")?.text == "HOA review"
  expect name(each("it is due", "the", "", "5 p m")) is none
}

test "one event can be spelled in several ways" {
  expect key(each("the Walk-Through", "walkthrough date", "the day of the walk through"))
    == "walkthrough"
  expect key(each("Mutual Acceptance", "acceptance of this offer")) == "acceptance"
  expect key(each("Close of Escrow", "the Closing Date")) == "closing"
}

test "a longer name is another event" {
  expect key("inspection report") != key("inspection")
  expect key(each("acceptance of the repairs", "acceptance deadline")) != key("acceptance")
  expect key("closing of Buyer's home") != key("closing")
  expect key("Addendum A") != key("addendum")
}

test "an event that the offer never dates isn't taken for one with a like name" {
  event = each("the 2nd inspection", "closing on Buyer's current home", "the inspection was waived")
  expect_no_date("two days after {event}")
}

// Ways to tell events of one kind apart, in which * stands for a number and + for its ordinal.
const numberings: [Str; 6] = [
  "the + payment",
  "Payment *",
  "Payment #*",
  "Payment No. *",
  "the payment for Unit #*",
  "the payment of the + installment",
]

type Few = Int where 1 <= it <= 4

fn numbered(pattern: Str, number: Few) -> Text {
  pattern.replace("*", "{number}").replace("+", ["1st", "2nd", "3rd", "4th"][number - 1])
}

test "a numbered event gives its date to just those that name its number" (dated: Few, named: Few) {
  pattern = each(numberings)
  notes = notes_for("""
    {numbered(pattern, dated)} is due on March 1, 2027.
    Keys are due 2 days after {numbered(pattern, named)}.
    """)
  expect notes.map(note => note.value[..])
    == ["Mon Mar 1, 2027", if dated == named { "Wed Mar 3, 2027" } else { "no date" }]
}

test "an event's outcome is another event in any tense, unless it's that it's done" {
  verb = each("is", "was", "has been", "are", "were", "have been")
  for outcome in ["waived", "approved", "canceled"] {
    expect_no_date("two days after the inspection {verb} {outcome}")
  }

  expect shown_for("Survey is due one day after the inspection {verb} completed.")
    == "Fri Feb 12, 2027"
}

test "the closing of Buyer's own home is another event, with either word" {
  home = each("Buyer's home", "Buyer's current residence", "the sale of Buyer's property")
  expect_no_date("{each("two days after", "at")} closing {each("of", "on")} {home}")
}

test "this sale's closing is still closing when other words follow it" {
  rest = each("on the property", "on Buyer's behalf", "by certified mail")
  expect shown_for("Survey is due 3 days after closing {rest}.") == "Mon Mar 1, 2027"
}

test "acceptance by the lender isn't the offer's acceptance" {
  text = """
    The appraisal is due ten days after acceptance by the lender. Inspection is due ten days after
    acceptance by Seller. The survey is due three days after acceptance by both parties.
    """
  expect dates_and_problems(text) == [
    `Appraisal: no date | depends on "Acceptance by the lender", and the offer doesn't say when that is`,
    "Inspection: Thu Feb 11, 2027",
    "Survey: Thu Feb 4, 2027",
  ]
}

const outsiders: [Str; 10] = [
  "the lender",
  "Seller's lender",
  "the Sellers' lender",
  "Seller's agent",
  "the bank",
  "Sterling Bank",
  "the mortgage lender",
  "the building department",
  "a third party",
  "both lenders",
]

// In each of these, * stands for who accepts.
const acceptances: [Str; 5] = [
  "acceptance by *",
  "the date of acceptance by *",
  "acceptance of this offer by *",
  "acceptance in writing by *",
  "this offer is accepted by *",
]

test "acceptance by anyone else has just the date that the offer gives to that very event" {
  dating = each("Acceptance by * is on", "This offer must be accepted by * no later than")
  acceptance = each(acceptances)
  for dated in outsiders {
    for named in outsiders {
      text = "{dating.replace("*", dated)} March 1, 2027. Keys are due 2 days after {acceptance.replace("*", named)}. Survey is due 2 days after acceptance."
      expected = if dated == named { "Wed Mar 3, 2027" } else { "no date" }
      expect "{text} {notes_for(text).map(note => note.value).join("; ")}"
        == "{text} Mon Mar 1, 2027; {expected}; Wed Feb 3, 2027"
    }
  }
}

test "who accepts is heeded in parentheses too" {
  expect_no_date("two days after acceptance (by the lender)")
  expect shown_for("Survey is due two days after acceptance (by Seller).") == "Wed Feb 3, 2027"
}

test "a period that also needs someone else's acceptance isn't counted from Seller's" {
  both = each("Seller and the lender", "Buyer, Seller and the bank", "Seller or Seller's lender")
  expect_no_date("two days after {each(acceptances).replace("*", both)}")
  expect_no_date("upon acceptance by {both}")
}

test "acceptance by Buyer, Seller or the parties, or by some means, is the offer's" {
  acceptance = each(acceptances)
  for who in [
    "Seller",
    "the Buyer",
    "the Sellers",
    "Purchaser",
    "the parties",
    "both parties",
    "all parties",
    "Buyer and Seller",
    "both Buyer and Seller",
    "either party",
    "the last party to sign",
    "both",
    "Seller or Buyer may cancel",
    "Seller, and the fee is refundable",
    "certified mail",
    "email",
    "wire transfer",
    "written notice to Seller",
    "giving notice",
    "Seller's signature",
    "5 p.m.",
    "noon",
    "close of business",
    "both sides",
    "the undersigned Purchasers",
  ] {
    sentence = "Survey is due two days after {acceptance.replace("*", who)}."
    expect "{sentence} {shown_for(sentence)}" == "{sentence} Wed Feb 3, 2027"
  }
}

test "a sender, or a letter in parentheses, doesn't make another event" {
  (dated, named) = each(("Notice", "notice from Seller"), ("The deposit", "Deposit (B)"))
  expect dates_and_problems(
    "{dated} is due on March 1, 2027. Keys are due 2 days after {named}."
  )[1] == "Keys: Wed Mar 3, 2027"
}

test "the closing agent doesn't date closing" {
  (agent, office) = each(("closing", ""), ("settlement", "closing is called: Settlement"))
  text = """
    Closing is on February 26, 2027. The {agent} agent shall record the deed within 2 business days
    after closing. The final visit is two days before closing.
    """
  expect dates_and_problems(text, office) == [
    "Closing: Fri Feb 26, 2027",
    "Record the deed: Tue Mar 2, 2027",
    "Final visit: Wed Feb 24, 2027",
  ]
}

test "a person who's named after an event reads as that person, and is never the event" {
  (event, office) =
    each(("closing", ""), ("Closing", ""), ("Settlement", "closing is called: Settlement"))
  person = if event == "closing" { "agent" } else { "Agent" }
  for words in [
    "The * shall record the deed within 2 business days after closing",
    "Within 2 days after closing, the * shall record the deed",
    "The * has until March 5, 2027 to record the deed",
    "At closing, the * shall deliver the keys",
    "The deed shall be recorded by the *",
    "Buyer shall deliver the deposit to the * within 3 days after acceptance",
    "The fee is due two days after the * receives the funds",
    "The fee is due on March 5, 2027, and shall be paid after the * is notified",
  ] {
    [found, expected] = ["{event} {person}", "agent"].map(who => {
      dates_and_problems("{closes} {words.replace("*", who)}.", office)
        .map(note => note.cut_text(" | depends").0 + "")
    }) else panic("there are two offers")

    expect (words, found) == (words, expected)
  }
}

test "a duty of an event's agent, broker or lender doesn't date that event" {
  who = "{each("closing", "acceptance", "inspection")} {each("agent", "broker", "lender")}"
  expect dates_and_problems("The {who} shall deliver the deed on March 1, 2027.")
    == ["Deed: Mon Mar 1, 2027"]
}
