import ./helpers { margin_for }

const ours = """
  acceptance is called: Effective Date, Binding Agreement Date
  closing is called: Settlement
  """

const closes = "Closing is on February 26, 2027."

test "a listed name can be mixed with the usual word, and matches as events' names do" {
  text = """
    {closes} The final visit is two days before settlement. Possession is three days after the
    settlement date. The deposit is due three business days after the binding agreement date.
    """
  expect margin_for(text, ours)[1..]
    == ["Final visit: Wed Feb 24, 2027", "Possession: Mon Mar 1, 2027", "Deposit: Thu Feb 4, 2027"]
}

test "a listed name can be in a choice, a window or a cap" {
  text = """
    Settlement is 25 days after the Effective Date. Loan approval is due 21 days after the Effective
    Date or 7 days before settlement, whichever is earlier. The walk-through is within five days before
    settlement. Repairs are due 30 days after acceptance, but no later than settlement.
    """
  expect margin_for(text, ours) == [
    "Closing: Fri Feb 26, 2027",
    "Loan approval: Fri Feb 19, 2027",
    "Walk-through: Fri Feb 26, 2027",
    "Repairs: Fri Feb 26, 2027",
  ]
  expect helpers.notes_for(text, ours)[2].details.has("first day Feb 21")
}

test "a longer name, or one that isn't listed, is another event" {
  text = """
    Settlement is on February 26, 2027. The settlement statement is due 30 days after acceptance. The
    survey is due three days after ratification. The closing statement is due on February 5, 2027.
    """
  expect margin_for(text, ours)[1..] == [
    "Settlement statement: Wed Mar 3, 2027 | 5 days past Closing",
    `Survey: no date | depends on "Ratification", and the offer doesn't say when that is`,
    "Closing statement: Fri Feb 5, 2027",
  ]
  expect margin_for(text, "closing is called:").is_empty()
}

test "a listed name can be spelled in several ways" {
  (listed, written) = each(
    (
      "Effective Date",
      each("the EFFECTIVE DATE", "the effective day", "the Effective\nDate", "effective"),
    ),
    ("Effective", "the Effective Date"),
    (
      "Effective Date",
      each("the Effective Date of this Agreement", "the day of the Effective Date"),
    ),
    (
      "Binding Agreement Date",
      each("the date of the binding agreement", "the Binding\nAgreement Date"),
    ),
    ("Sign-Off", each("signoff", "the sign off date")),
    ("the Ratification Deadline", each("ratification", "the ratification deadline")),
    ("Ratification, Contract Date", each("mutual ratification", "ratification of this contract")),
    ("Contract Date", each("the Contract Date", "the date of this contract", "the contract")),
    ("Date of Last Signature", "the date of the last signature"),
    ("Under Contract Date", "the Under Contract Date"),
    ("1st Signing", "the 1st signing"),
    ("Día de Aceptación", "DÍA DE ACEPTACIÓN"),
  )
  text = "The survey is due three days after {written} or on March 1, 2027, whichever is earlier."
  expect margin_for(text, "acceptance is called: {listed}") == ["Survey: Thu Feb 4, 2027"]
}

test "a listed name doesn't take in the start of what follows it" {
  next = each("\nDate: January 8, 2027", "\nDate of inspection: February 5, 2027", "\n\nDate")
  office = "closing is called: Settlement Date"
  expect margin_for("{closes} Possession: at settlement{next}", office)[1]
    == "Possession: Fri Feb 26, 2027"
}

test "ordinary wording isn't taken for a listed name" {
  office = """
    acceptance is called: Effective Date, Contract Date, Under Contract Date
    closing is called: Close, Completion, Settlement
    """
  sentence = each(
    "Buyer shall obtain insurance, effective February 5, 2027",
    "Effective February 5, 2027, Seller shall pay rent",
    "This contract is contingent on financing within 21 days after acceptance",
    "This contract shall terminate on March 1, 2027",
    "Buyer shall deliver the contract within two days after acceptance",
    "Repairs under this contract are due two days after acceptance",
    "The fee is due ten days after acceptance, but no later than close of business on February 5, 2027",
    "The visit is two days after completion of repairs. Repairs are due on February 5, 2027",
    "The effective date of the policy is February 5, 2027",
    "The final settlement is on March 1, 2027. Keys are due two days after the final settlement",
    "Settlement on Buyer's home is on February 5, 2027",
  )
  expect margin_for("{closes} {sentence}.", office) == margin_for("{closes} {sentence}.")
}
