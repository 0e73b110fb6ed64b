import ./helpers { closes, dates_and_problems }

// Whether "ten days" has a date beside this sentence, in an office that counts calendar days and in
// one that counts business days.
fn dated_beside(sentence: Str) -> (Bool, Bool) {
  text = "Inspection is due ten days after acceptance. {sentence}"
  (
    dates_and_problems(text)[0] == "Inspection: Thu Feb 11, 2027",
    dates_and_problems(text, "days: business")[0] == "Inspection: Tue Feb 16, 2027",
  )
}

// In each of these, * stands for a kind of day.
const definitions: [Str; 19] = [
  "12.3 Days means * days.",
  "Unless otherwise stated days are * days.",
  "Days mean * days.",
  `"Days" means "* days".`,
  `The term “days” shall mean * days.`,
  `"Day" means a * day.`,
  "ALL DAYS ARE * DAYS",
  "Days in this offer are * days, unless it says otherwise.",
  "Days, as used in this offer, are * days.",
  "Days (as used here) shall be * days.",
  "Unless banking days are specified, days are * days.",
  "All references to days mean * days.",
  "Time: days are counted in * days.",
  "All periods are * days.",
  "All time periods in this offer shall be counted in * days.",
  "All periods and deadlines are counted in * days.",
  "The parties agree that all periods of time are to be counted in * days.",
  `"Business days" means Monday to Friday, and "days" means * days.`,
  "Time is of the essence (all days are * days).",
]

test "plain days keep their date only in an office that counts them as the offer says" {
  (kind, expected) = each(("calendar", (true, false)), ("business", (false, true)))
  for definition in definitions {
    sentence = definition.replace("*", kind)
    expect "{sentence} {dated_beside(sentence)}" == "{sentence} {expected}"
  }
}

test "an offer that says both disagrees with any office, but denying one doesn't say it" {
  expect dated_beside("Days are business days. Days are calendar days.") == (false, false)
  expect dated_beside("Days are calendar days, not business days.") == (true, false)
}

test "defining business days, or speaking of just some days, changes nothing" {
  for sentence in [
    `"Business days" means Monday through Friday.`,
    "Business days are calendar days other than weekends and holidays.",
    `The term "business day" means a calendar day on which banks are open.`,
    "Working days are business days.",
    "Business days are days that are business days in Oregon.",
    "All days except Saturdays, Sundays and holidays are business days.",
    "Days on which the banks are open are business days.",
    "In counting days, Saturdays are business days.",
    "Days are not business days.",
    "Days shall not be counted in business days.",
    "Keys are left at the office if that day is a business day.",
    "Buyer may visit on two days, if those days are business days.",
    "The closing day shall be a business day.",
    "Showing days are business days.",
    "All notice periods are counted in business days.",
  ] {
    expect "{sentence} {dated_beside(sentence)}" == "{sentence} {(true, true)}"
  }
}

const disagree = "no date | the offer and the office disagree on whether these are business days"

test "plain days get no date if the offer says business days and the office doesn't" {
  text = """
    Inspection is due ten days after acceptance. The appraisal is due ten business days after
    acceptance. The survey is due one week after acceptance. Days means business days.
    """
  (conventions, inspection) = each(("", disagree), ("days: business", "Tue Feb 16, 2027"))
  expect dates_and_problems(text, conventions)
    == ["Inspection: {inspection}", "Appraisal: Tue Feb 16, 2027", "Survey: Mon Feb 8, 2027"]
}

test "a short period gets no date if the offer says calendar days and the office doesn't" {
  text = """
    All periods in this offer are counted in calendar days. The deposit is due three days after
    acceptance. Inspection is due ten days after acceptance.
    """
  (short_period, deposit) = each(("5 days", disagree), ("none", "Thu Feb 4, 2027"))
  expect dates_and_problems(text, "short period: {short_period}")
    == ["Deposit: {deposit}", "Inspection: Thu Feb 11, 2027"]
}

test "a window has no date either, nor has what's counted from it, but the same day has" {
  text = """
    Days means business days. {closes} The visit is within five days before closing.
    Keys are due one business day after the visit. Possession is at closing. Funding is due by closing.
    """
  expect dates_and_problems(text)[1..] == [
    "Visit: {disagree}",
    "Keys: no date | depends on Visit, whose days the offer and the office disagree on",
    "Possession: Fri Feb 26, 2027",
    "Funding: Fri Feb 26, 2027",
  ]
}
