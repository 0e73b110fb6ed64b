// What each recognized phrase was taken to mean.
fn understood(wording: Str) -> Text {
  reading = read(wording)
  events = reading.offer.events
  meanings = reading.mentions.map(mention => match mention.topic {
    :deadline(event) => "{events[event].name}: {shown(events, event)}"
    :order(order) => "{events[order.earlier].name} <= {events[order.later].name}"
  })

  meanings.join("; ")
}

fn shown(events: [Event], event: EventId) -> Text {
  match events[event].rule {
    :on(day) => days.brief(day) + if not events[event].is_task { " (no task)" } else { "" }
    :counted(offset, from) => "{offset} {events[from].name}"
    :limited(limits) => "{limits.list.size} limits"
    :unclear(flaw) => flaw.name
    :today | :unnamed => panic("a mentioned event has a rule")
  }
}

test "the spec's own sentence" {
  expect understood(
    "An agent's offer says that inspection is due ten days after acceptance, repairs five business days after inspection, and a final visit two days before closing."
  )
    == "Inspection: 10 days after Acceptance; Repairs: 5 business days after Inspection; Final visit: 2 days before Closing"
}

test "one deadline can be worded in many ways" {
  wording = each(
    "Buyer shall complete the inspection within ten (10) days of mutual acceptance.",
    "Inspection must take place no later than 5:00 p.m. on the tenth day following the date of acceptance.",
    "Within 10 days after this offer is accepted, Buyer shall obtain an inspection.",
    "Buyer has 10 days from acceptance to conduct an inspection.",
    "Buyer may look around within the 10-day period after acceptance (the “Inspection”).",
    "Inspection is due ten days (10) after acceptance.",
    "Inspection: 10 days after acceptance or this offer is void.",
    "The inspection dated May 3, 2027 is due 10 days after acceptance.",
  )
  expect understood(wording) == "Inspection: 10 days after Acceptance"
}

test "a window can be worded in many ways" {
  wording = each(
    "Buyer may make a visit during the last five (5) days preceding closing.",
    "During the five-day period prior to closing, Buyer may make a visit.",
    "The visit shall occur within a period of five days before closing.",
    "The visit is no earlier than 9:00 a.m. on the fifth day before closing.",
    "The visit is no earlier than the date that is five days before closing.",
    "The visit shall not {each("be more", "occur earlier", "take place sooner")} than five days before closing.",
    "The visit is {each("at most", "during")}\n5 days before closing.",
    "Visit: No Sooner Than the fifth day before closing.",
  )
  expect understood(wording) == "Visit: within 5 days before Closing"
}

test "a lead makes no window of a period after an event, or of one that it doesn't lead" {
  lead =
    each("within", "during the", "at most", "no more than", "no earlier than", "not sooner than")
  expect understood("The visit is {lead} five days after closing.") == "Visit: 5 days after Closing"
  expect understood("The visit is {lead} usual hours five days before closing.")
    == "Visit: 5 days before Closing"
}

test "a window in which something is forbidden sets no deadline" {
  ban = each("may not", "shall not", "must not", "cannot", "can not", "will not", "should not")
  window = "{each("within", "during the", "no more than")} five days before {each("closing", "closing occurs", "May 3, 2027")}"
  wording = each(
    "Buyer {ban} cancel {window}.",
    "Buyer {ban} cancel, amend or assign this offer {window}.",
    "Buyer {ban}, {window}, cancel this offer, and Seller shall keep the deposit.",
    "Seller {ban} remove the fixtures, which are included, {window}.",
    "{window} Buyer {ban} cancel.",
    "{window}, Buyer and Seller {ban} cancel.",
    "If the loan is approved, {window}, Buyer {ban} cancel.",
    "Buyer may cancel, but not {window}.",
  )
  expect understood(wording).cut(':').1 == " forbidden"
}

test "forbidding something else leaves a window its deadline" {
  window = "within five days before closing"
  wording = each(
    "Buyer may not assign this offer, and the visit {each("is", "occurs")} {window}.",
    "Buyer may make a visit {window}, and Seller may not refuse.",
    "Buyer may make a visit {window} which Seller cannot refuse.",
    "Visit: {window}; Seller may not refuse.",
    "If Seller cannot attend, {window}, Buyer may make a visit.",
    "The visit may not be waived, but must occur {window}.",
    "The visit, which may not be waived, is {window}.",
  )
  expect understood(wording) == "Visit: within 5 days before Closing"
}

test "a period that isn't a window keeps its date in a clause that forbids" {
  timing = each("five days before", "later than five days before", "within five days after")
  expect understood("The visit may not be {timing} closing.").starts_with("Visit: 5 days")
}

test "a date can be a deadline, the start of a period or a matter of record" {
  expect understood("Closing is on or before Feb. 26, 2027.") == "Closing: Feb 26"
  expect understood("Rent is due a week after May 3, 2027.") == "Rent: 1 week after Mon May 3, 2027"
  expect understood("The roof was replaced on June 3, 2019.") == "Roof: Jun 3 (no task)"
  expect understood("January 5, 2027\nOffer date: 2027-01-05")
    == "Date: Jan 5 (no task); Offer date: Jan 5 (no task)"
  expect understood("This agreement must be signed by May 3, 2027.") == "Agreement: May 3"
  expect understood("Repairs that were agreed are due May 3, 2027.") == "Repairs: May 3"
}

test "closing, and a task that's also due, are never just a matter of record" {
  expect understood("Closing was on May 3, 2027.") == "Closing: May 3"
  (first, second) = each(("was on", "is due"), ("is due", "was on"))
  expect understood("Survey {first} May 3, 2027. Survey {second} May 3, 2027.")
    == "Survey: May 3; Survey: May 3"
  expect understood("Survey was on May 3, 2027. Survey was on May 3, 2027.").ends_with("(no task)")
}

test "each word for a side counts that way" {
  after = each("after", "from", "following", "subsequent to", "later than")
  before = each("before", "prior to", "earlier than", "ahead of", "in advance of", "preceding")
  expect understood("Survey is 2 days {after} closing. The visit is 2 days {before} closing.")
    == "Survey: 2 days after Closing; Visit: 2 days before Closing"
}

test "a period can run from when an event is done" {
  done = each("is completed", "has been finished", "is due")
  expect understood("Repairs are due 2 days after the inspection {done}.")
    == "Repairs: 2 days after Inspection"
}

test "every month is read, by its name and by its abbreviations" {
  names = "January February March April May June July August September October November December"
  for name in names.words() {
    for written in ["{name}", "{name[..3]}", "{name[..3]}."] {
      expect understood("Closing is on {written} 13, 2027.") == "Closing: {name[..3]} 13"
    }
  }

  expect understood("Closing is on Sept. 13, 2027.") == "Closing: Sep 13"
}

test "wording that could mean two things isn't guessed at" {
  (timing, flaw) = each(
    ("upon recording", "no_timing"),
    ("on the Friday before closing", "no_timing"),
    ("within ten days", "no_event"),
    ("ten days after that", "no_event"),
    ("ten (12) days after acceptance", "unclear_number"),
    ("ten days (12) after acceptance", "unclear_number"),
    ("within 10 business days (twelve) before closing", "unclear_number"),
    ("half a day after acceptance", "unclear_number"),
    ("48 hours after acceptance", "unknown_unit"),
    ("within two days of closing", "unclear_side"),
    ("two days after February 30, 2027", "no_such_date"),
    ("on March 3", "unclear_date"),
    ("before March 3, 2027", "open_ended"),
    ("about ten days after acceptance", "open_ended"),
    ("five days after inspection or appraisal", "choice"),
    ("five days before inspection and appraisal", "choice"),
    ("five days after acceptance, whichever is first", "other_pick"),
    ("five days after acceptance, holidays aside", "own_rule"),
    ("five days after acceptance, counting that day", "own_rule"),
    ("five days after acceptance, excluding weekends", "own_rule"),
    ("five days after acceptance (excluding weekends)", "own_rule"),
    ("the first Monday ten days after closing", "own_rule"),
    ("five days after acceptance, loan approval or closing", "choice"),
    ("at least two (2) but no more than five days before closing", "unclear_number"),
    ("by at least two but no more than five days before closing", "unclear_number"),
    ("not less than two nor more than five days before closing", "unclear_number"),
    (".5 days after acceptance", "unclear_number"),
  )
  expect understood("Survey is due {timing}.") == "Survey: {flaw}"
}

test "an event may be given the same deadline twice, but not two different ones" {
  expect understood("Survey is 2 days after acceptance. The survey is two days after acceptance.")
    == "Survey: 2 days after Acceptance; Survey: 2 days after Acceptance"
  rest = each(". Survey is on May 3, 2027", " and 5 days before closing", " plus two days")
  expect understood("Survey is 2 days after acceptance{rest}.")
    == "Survey: two_deadlines; Survey: two_deadlines"
}

test "a window and a plain period of the same length are two different deadlines" {
  expect understood("Survey is at least 2 days before closing, and at most 2 days before closing.")
    == "Survey: two_deadlines; Survey: two_deadlines"
}

test "a name that only resembles an event's doesn't refer to it" {
  event = each(
    "the inspection report",
    "inspection of the roof",
    "the inspection is waived",
    "inspektion",
  )
  offer = read("Inspection is May 3, 2027. Repairs are due 2 days after {event}.").offer
  repairs = offer.events.find_where(found => found.name == "Repairs") else panic("no repairs")
  expect offer.events[repairs].rule is :counted(_, from) and offer.events[from].rule is :unnamed
}

test "closing is still closing when it's given another name" {
  expect understood(`Closing is May 3, 2027 (the "Settlement").`)
    == "Closing: May 3; Settlement: May 3"
}

test "a deadline isn't taken for the effective date" {
  expect understood(`Survey is 2 days after acceptance (the "Effective Date").`)
    == "Survey: 2 days after Acceptance"
}

test "a task can be due on the day of another event" {
  expect understood("Keys are due at possession. Possession is on the day of closing.")
    == "Keys: the same day as Possession; Possession: the same day as Closing"
  expect understood("At closing, Seller shall deliver the deed.") == "Deed: the same day as Closing"
  expect understood("Repairs must be done by closing.") == "Repairs: the same day as Closing"
}

const two_events = "Repairs are May 3, 2027. The visit is May 4, 2027."

test "an order can be stated in either direction" {
  order = each(
    "Repairs must be finished before the visit.",
    "Seller shall complete the repairs on or before the visit.",
    "The visit takes place after repairs.",
    "The visit must not occur before the repairs.",
    "The visit is {each("on or after", "no earlier than", "not earlier than", "no sooner than")} the repairs.",
  )
  expect understood("{order} {two_events}") == "Repairs <= Visit; Repairs: May 3; Visit: May 4"
}

test "a deadline and an order can share a sentence" {
  joint = each("but before", "but on or before", "and by", "and not after")
  expect understood("Repairs are due 5 days after acceptance, {joint} closing.")
    == "Repairs: 5 days after Acceptance; Repairs <= Closing"
}

test "ordinary prose about events gives them no deadline and no order" {
  prose = each(
    "Closing is at the title company.",
    "The price is $450,000, payable in cash at closing.",
    "Closing is contingent upon repairs.",
    "Repairs shall be credited at closing.",
    "Repairs are final after the visit.",
    "Repairs shall be made by a licensed contractor.",
    "This offer is binding upon acceptance.",
  )
  expect understood("{two_events} {prose}") == "Repairs: May 3; Visit: May 4"
}

const vocabulary = """
  inspection closing acceptance Buyer offer the a is shall has pay close to of due within 2 ten
  hundred May 2027 business days day after before at by not and or , . : ( ) " - é contingent dated
  during no more than most may cannot which
  """

test "any jumble of contract words can be read" (choices: List<u8>) {
  known = vocabulary.words().list()
  wording = choices.map(choice => known[choice % known.size]).join(" ")
  for mention in read(wording).mentions {
    expect mention.span.start < mention.span.end <= wording.size
  }
}

const limit_phrases = """
  the survey is due|Seller has|this offer must be accepted|Seller shall pay|to|on|at|by|closing|inspection
  acceptance|May 3, 2027|five days after|two days before|within|or|and|nor|,|;|:|(|)|(a)|(1)|(2)|.|if|that
  the later of|the earliest of|, whichever is later|whichever|but|no later than|no earlier than|not before
  in no event|in any event|not after|noon|by Seller|is complete|the
  """

test "any jumble of limits can be read" (choices: List<u8>) {
  set_time_limit(120s)
  known = limit_phrases.replace("\n", "|").split('|').map(phrase => "{phrase}")
  wording = choices.map(choice => known[choice % known.size]).join(" ")
  for mention in read(wording).mentions {
    expect mention.span.start < mention.span.end <= wording.size
  }
}
