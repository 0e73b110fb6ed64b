import ./days { Day }
import ./helpers { closes, dates_and_problems, day, notes_for }
import ./limits_model
import ./margin { Note }
import ./model
import ./review
import ./schedule { Trial }

const ours = """
  acceptance is called: Effective Date, Binding Agreement Date
  closing is called: Settlement
  """

test "a listed name can be mixed with the usual word, and matches as events' names do" {
  text = """
    {closes} The final visit is two days before settlement. Possession is three days after the
    settlement date. The deposit is due three business days after the binding agreement date.
    """
  expect dates_and_problems(text, ours)[1..]
    == ["Final visit: Wed Feb 24, 2027", "Possession: Mon Mar 1, 2027", "Deposit: Thu Feb 4, 2027"]
}

test "a listed name can be in a choice, a window or a cap" {
  text = """
    Settlement is 25 days after the Effective Date. Loan approval is due 21 days after the Effective
    Date or 7 days before settlement, whichever is earlier. The walk-through is within five days before
    settlement. Repairs are due 30 days after acceptance, but no later than settlement.
    """
  expect dates_and_problems(text, ours) == [
    "Closing: Fri Feb 26, 2027",
    "Loan approval: Fri Feb 19, 2027",
    "Walk-through: Fri Feb 26, 2027",
    "Repairs: Fri Feb 26, 2027",
  ]
  expect notes_for(text, ours)[2].details.has("first day Feb 21")
}

test "a longer name, or one that isn't listed, is another event" {
  text = """
    Settlement is on February 26, 2027. The settlement statement is due 30 days after acceptance. The
    survey is due three days after ratification. The closing statement is due on February 5, 2027.
    """
  expect dates_and_problems(text, ours)[1..] == [
    "Settlement statement: Wed Mar 3, 2027 | 5 days past Closing",
    `Survey: no date | depends on "Ratification", and the offer doesn't say when that is`,
    "Closing statement: Fri Feb 5, 2027",
  ]
  expect dates_and_problems(text, "closing is called:").is_empty()
}

test "a listed name can be spelled in several ways" {
  (listed, written) = each(
    (
      "Effective Date",
      each("the EFFECTIVE DATE", "the effective day", "the Effective\nDate", "effective"),
    ),
    ("Effective", "the Effective Date"),
    (
      "Effective Date",
      each("the Effective Date of this Agreement", "the day of the Effective Date"),
    ),
    (
      "Binding Agreement Date",
      each("the date of the binding agreement", "the Binding\nAgreement Date"),
    ),
    ("Sign-Off", each("signoff", "the sign off date")),
    ("the Ratification Deadline", each("ratification", "the ratification deadline")),
    ("Ratification, Contract Date", each("mutual ratification", "ratification of this contract")),
    ("Contract Date", each("the Contract Date", "the date of this contract", "the contract")),
    ("Date of Last Signature", "the date of the last signature"),
    ("Under Contract Date", "the Under Contract Date"),
    ("1st Signing", "the 1st signing"),
    ("Día de Aceptación", "DÍA DE ACEPTACIÓN"),
  )
  text = "The survey is due three days after {written} or on March 1, 2027, whichever is earlier."
  expect dates_and_problems(text, "acceptance is called: {listed}") == ["Survey: Thu Feb 4, 2027"]
}

test "a listed name doesn't take in the start of what follows it" {
  next = each(
    "\nDate: January 8, 2027",
    "\nDate of inspection: February 5, 2027",
    "\nThe date of inspection is February 5, 2027",
    "\n\nDate",
  )
  office = "closing is called: Settlement Date"
  expect dates_and_problems("{closes} Possession: at settlement{next}", office)[1]
    == "Possession: Fri Feb 26, 2027"
}

test "ordinary wording isn't taken for a listed name" {
  office = """
    acceptance is called: Effective Date, Contract Date, Under Contract Date
    closing is called: Close, Completion, Settlement
    """
  sentence = each(
    "Buyer shall obtain insurance, effective February 5, 2027",
    "Effective February 5, 2027, Seller shall pay rent",
    "This contract is contingent on financing within 21 days after acceptance",
    "This contract shall terminate on March 1, 2027",
    "Buyer shall deliver the contract within two days after acceptance",
    "Repairs under this contract are due two days after acceptance",
    "The fee is due ten days after acceptance, but no later than close of business on February 5, 2027",
    "The visit is two days after completion of repairs. Repairs are due on February 5, 2027",
    "The effective date of the policy is February 5, 2027",
    "The final settlement is on March 1, 2027. Keys are due two days after the final settlement",
    "Settlement on Buyer's home is on February 5, 2027",
  )
  expect dates_and_problems("{closes} {sentence}.", office)
    == dates_and_problems("{closes} {sentence}.")
}

// In each of these, * stands for acceptance and + for closing.
const uses: [Str; 18] = [
  "The survey is due two days after * by the lender",
  "The survey is due two days after * (by the lender)",
  "The survey is due two days after * by Seller and the lender",
  "* by the bank is on February 5, 2027. The survey is due two days after acceptance by the bank",
  "* is due by January 12, 2027",
  "* was on January 5, 2027",
  "The * deadline is February 5, 2027. The survey is due two days after the acceptance deadline",
  "The survey is due within two days of +",
  "The survey is due two days after + of the sale",
  "The survey is due two days after + is completed",
  "The survey is due two days after completion of +",
  "The survey is due by noon on the day of +",
  "The survey is due at + or upon * by Seller",
  "The survey is due before + or upon *",
  "Buyer has 40 days after * to inspect",
  "Buyer shall complete + within 30 days after *",
  "+ shall begin on February 5, 2027. The survey is due two days after closing begins",
  "The survey is on March 3, 2027, and is not until +",
]

test "a listed name is read as the usual word wherever that has a meaning of its own" {
  (accepted, closed) = each(
    ("Effective Date", "Settlement"),
    ("Agreement Date", "Agreed Transfer Date"),
    ("Ratification", "Completion"),
  )
  office = "acceptance is called: {accepted}\nclosing is called: {closed}"
  for words in uses {
    usual = words.replace("*", "acceptance").replace("+", "closing")
    listed = words.replace("*", accepted).replace("+", closed)
    expect (listed, dates_and_problems("{closes} {listed}.", office))
      == (listed, dates_and_problems("{closes} {usual}."))
  }
}

test "a period that leaves out the Effective Date has a counting rule of its own" {
  name = each("Effective Date", "Binding Agreement Date")
  expect dates_and_problems(
    "The survey is due ten days after acceptance, excluding the {name}.",
    ours,
  ) == ["Survey: no date | its sentence has a counting rule of its own"]
}

// Writes each "acceptance" and "closing" in the way that the next bit of `mix` says.
fn reworded(text: Str, mix: u32) -> Text {
  var changed = "", end = 0, count = 0
  for token in words.tokens_of(text) {
    name = match token.text[..] {
      "acceptance" => if count % 2 == 0 { "Effective Date" } else { "binding agreement date" }
      "closing" => "Settlement"
      else => continue
    }

    count += 1
    if (mix >> (count % 32)) & 1 == 1 { continue }
    changed.add("{text[end..token.span.start]}{name}")
    end = token.span.end
  }

  changed + text[end..]
}

test "any mix of the office's names and the usual words has the same margin" (
  draft: model.Draft,
  deal: limits_model.Deal,
  mix: u32,
) {
  trial = Trial { today: model.new_year, tried: Day(model.new_year + deal.accepted) }
  office = deal.conventions.file()
  for text in [draft.text(), deal.text()] {
    usual = review.of_offer(text, office, trial)
    listed = review.of_offer(reworded(text, mix), "{office}\n{ours}", trial)
    expect listed.accepted == usual.accepted
    expect listed.notes.map(note => Note { ..note, at: 0 })
      == usual.notes.map(note => Note { ..note, at: 0 })
  }
}

test "names that the office doesn't list are read as if it listed none" (draft: model.Draft) {
  (name, other) = each(
    ("settlement statement", "closing statement"),
    ("final settlement", "final closing"),
    ("effective date of the policy", "ratification"),
    ("binding agreement fee", "agreement date"),
  )
  text = draft.text().lower_ascii().replace("survey", name).replace("inspection", other)
  expect notes_for(text, ours, tried: none) == notes_for(text, tried: none)
}

test "a term in quotes that names the event counted from isn't the task's name" {
  (accepted, closed) = each(("Effective Date", "Settlement"), ("Acceptance Date", "Closing"))
  text = """
    Closing is 25 days after acceptance (the "{accepted}").
    The visit is two days before closing (the "{closed}").
    """
  expect dates_and_problems(text, ours) == ["Closing: Fri Feb 26, 2027", "Visit: Wed Feb 24, 2027"]
}

test "a listed name in quotes can date its event" {
  expect dates_and_problems(`The transfer is on February 26, 2027 (the "Settlement").`, ours)
    == ["Closing: Fri Feb 26, 2027"]
}

const papers = "acceptance is called: Effective Date, Contract Date"

test "a lease's effective date isn't acceptance" {
  text = """
    {closes} Repairs are due 60 days after acceptance. The effective date for the lease was June 1,
    2025.
    """
  repairs = review.of_offer(text, papers, Trial { today: day("2027-01-08") }).notes[1]
  expect (repairs.value[..], repairs.problems) == ("Tue Mar 9, 2027", ["11 days past Closing"])
}

test "the day on which this contract expires isn't the Contract Date" {
  text = """
    {closes} This contract expires on February 24, 2027. The deposit shall be refunded five days after
    this contract expires.
    """
  expect dates_and_problems(text, papers)[2].starts_with("Deposit: no date")
}

test "what goes by a name that the offer defines as something else has no date" {
  (meaning, inspection) = each(
    (
      "the day on which the lender approves the short sale",
      `no date | depends on "Effective Date", which this offer defines as something else`,
    ),
    (each("the date of acceptance", "the date on which the last party signs"), "Thu Feb 11, 2027"),
  )
  text = """
    {closes} "Effective Date" means {meaning}. Inspection is due ten days after the Effective Date. The
    survey is due three days after acceptance.
    """
  expect dates_and_problems(text, papers)[1..]
    == ["Inspection: {inspection}", "Survey: Thu Feb 4, 2027"]
}

test "another thing's date, and what happens to the contract, read as with no names listed" {
  date = each("effective date", "Contract Date")
  for owner in [
    "for the lease",
    "on the policy",
    "for Buyer's insurance",
    "under the loan agreement",
  ] {
    for words in [
      "The * was June 1, 2025",
      "The * is March 5, 2027",
      "Rent is due 5 days after the *",
    ] {
      text = "{closes} {words.replace("*", "{date} {owner}")}."
      expect (text, dates_and_problems(text, papers)) == (text, dates_and_problems(text))
    }
  }

  for words in [
    "expires", "ends", "is completed", "has been signed", "terminates", "for the roof",
  ] {
    text = "{closes} Its {date} is May 3, 2027. Rent is due 5 days after the contract {words}."
    expect (text, dates_and_problems(text, papers)) == (text, dates_and_problems(text))
  }
}

test "this offer's own date is still acceptance when such words follow it" {
  words = each(
    "The * for this Agreement is January 5, 2027",
    "The * on January 5, 2027 starts all periods",
    "Buyer has ten days after the * for the inspection",
    "Buyer shall apply within ten days after the * for a loan",
    "Rent is due 5 days after the * on the terms below",
    "The lease ends 30 days after its *",
  )
  expect dates_and_problems(
    "{words.replace("*", each("Effective Date", "Contract Date"))}.",
    papers,
  ) == dates_and_problems("{words.replace("*", "acceptance")}.")
}

// Ways to say that the name at * is the day at +.
const defining: [Str; 9] = [
  "'*' refers to +",
  "+ shall be the *",
  `"*" means +`,
  `The term “*”, as used in this offer, shall mean +`,
  "The * is +",
  "The * of this Agreement shall be +",
  "*: +",
  "* is defined as +",
  `All periods run from + (the "*")`,
]

// Each day, with whether it's acceptance and whether it's closing.
const meanings: [(Str, Bool, Bool); 13] = [
  ("the date of acceptance", true, false),
  ("the day on which Seller accepts this offer", true, false),
  ("the date on which the last party signs", true, true),
  (
    "the date when the last one of Buyer and Seller has signed and delivered this offer",
    true,
    true,
  ),
  ("the date of closing", false, true),
  ("the day on which the deed is recorded", false, true),
  ("the day on which the lender approves the short sale", false, false),
  ("the date of acceptance by the lender", false, false),
  ("the date of acceptance of the repairs", false, false),
  ("the date on which the association signs", false, false),
  ("the date on which both parties sign the lease", false, false),
  ("the date on which the parties have signed and the court has approved", false, false),
  ("the day that the lawsuit ends", false, false),
]

test "a listed name that the offer defines keeps its date only if it's defined as its own event" {
  (name, is_closing, date) =
    each(("Effective Date", false, "Thu Feb 4, 2027"), ("Settlement", true, "Mon Mar 1, 2027"))
  (words, is_first) = (each(defining), each(true, false))
  for (meaning, is_acceptance, means_closing) in meanings {
    definition = "{words.replace("*", name).replace("+", meaning)}."
    use = "{closes} The survey is due three days after the {name}. The fee is due at closing."
    notes = notes_for(if is_first { "{definition} {use}" } else { "{use} {definition}" }, ours)
    is_same = if is_closing { means_closing } else { is_acceptance }
    expect "{definition} {notes.map(note => note.value).join("; ")}"
      == "{definition} Fri Feb 26, 2027; {if is_same { date } else { "no date" }}; Fri Feb 26, 2027"
  }
}

test "a name that's defined as something else has no date wherever it's used" {
  use = each(
    "The survey is due 3 days after the Effective Date of this Agreement",
    "Seller shall deliver the survey on the Effective Date",
    "The survey is due on March 1, 2027, but no later than the Effective Date",
    "The Effective Date is February 5, 2027",
    `"Contract Date" means the Effective Date. The survey is due 3 days after the Contract Date`,
  )
  notes = dates_and_problems(use + `. "Effective Date" means approval by the lender.`, papers)
  expect notes is [note] and note.contains(": no date | ") and note.contains("defines")
}

test "a listed name that's also an idiom doesn't make a closing agent" {
  known = of("Never", :closing) else panic("it can be listed")
  expect phrases.join(join(words.tokens_of("never agent"), known)).map(token => token.text[..])
    == ["not", "agent"]
}
