import ./helpers {
  closes, dates_and_problems, days_after, days_before, detailed_notes, last_detailed_note, limited,
  offer_with,
}
import ./limits { Role }
import ./offer { Rule }
import ./office { Office }
import ./schedule { Trial }
import ./timeline { Timeline }

// The conflicts of the last event.
fn found(rules: [Rule], dates: [Day?], orders: [Order] = []) -> List<Conflict> {
  conflicts_of(offer_with(rules, orders), dates, rules.size - 1)
}

test "a task may be due on closing day, but not a day later" {
  rules = [Rule.today, :on(20), days_after(10, acceptance)]
  expect found(rules, [10, 20, 20]) == []
  expect found(rules, [11, 20, 21]) == [:past_closing]
  expect found(rules, [11, none, 21]) == []
}

test "a task may be due on acceptance day, but not a day sooner" {
  rules = [Rule.today, :on(20), days_before(10, closing)]
  expect found(rules, [10, 20, 10]) == []
  expect found(rules, [11, 20, 10]) == [:before_acceptance]
}

test "closing can't come before acceptance, however it's worded" {
  expect found([:today, each(Rule.on(9), days_before(1, acceptance))], [10, 9])
    == [:before_acceptance]
}

test "what's written to follow closing, or to precede acceptance, may do so" {
  expect found([:today, :on(20), days_after(2, closing)], [10, 20, 22]) == []
  expect found([:today, :on(20), days_after(5, closing), days_before(1, 2)], [10, 20, 25, 24]) == []
  expect found([:today, :on(20), :on(30)], [10, 20, 30], [Order { earlier: closing, later: 2 }])
    == []
  expect found([:today, :on(20), days_before(2, acceptance)], [10, 20, 8]) == []
}

test "a chain that starts before closing and overshoots it is past closing" {
  expect found([:today, :on(20), days_before(2, closing), days_after(5, 2)], [10, 20, 18, 23])
    == [:past_closing]
}

test "a stated order is checked, and reported once" {
  order = Order { earlier: 3, later: 2 }
  expect found([:today, :on(20), :on(15), :on(15)], [10, 20, 15, 15], [order]) == []
  expect found([:today, :on(20), :on(15), :on(16)], [10, 20, 15, 16], [order, order])
    == [:later_than(2)]
}

test "a move off a closed day can put a deadline on the wrong side of its event" {
  expect found([:today, :on(20), :on(16), days_after(1, 2)], [10, 20, 16, 15]) == [:earlier_than(2)]
  expect found([:today, :on(20), :on(17), days_before(1, 2)], [10, 20, 17, 18]) == [:later_than(2)]
}

test "what's on record isn't a task" {
  var offer = offer_with([:today, :on(20), :on(1)])
  offer.events[2].is_task = false
  expect conflicts_of(offer, [10, 20, 1], 2) == []
}

// The conflicts of the last task, with acceptance on day 10, closing on day 30 and no closed days.
fn worked_out(tasks: [Rule], orders: [Order] = []) -> List<Conflict> {
  offer = offer_with([Rule.today, :on(30)] + tasks, orders)
  Timeline(offer, Office { weekend: [] }, Trial { today: 10 }).conflicts[tasks.size + 1]
}

test "a cap or a floor can pull a task to the wrong side of its event, but a choice can't" {
  (role, is_marked) = each((Role.cap, true), (Role.option, false))
  expect worked_out([:on(20), limited([(:option, days_after(5, 2)), (role, :on(19))])])
    == if is_marked { [:earlier_than(2)] } else { [] }

  raised: Role = if role is :cap { :floor } else { :option }
  expect worked_out([:on(20), limited([(:option, days_before(5, 2)), (raised, :on(21))], :later)])
    == if is_marked { [:later_than(2)] } else { [] }
}

test "a floor may be on its cap's day, but not a day later" {
  (floor, expected): (Day, List<Conflict>) = each((20, []), (21, [:floor_after_cap(21, 20)]))
  expect worked_out([limited([(:option, :on(15)), (:floor, :on(floor)), (:cap, :on(20))])])
    == expected
}

test "a task is written to follow closing if any of its limits is, even one that doesn't govern" {
  (limit, expected): (Rule, List<Conflict>) = each(
    (:counted(:on_or_after, closing), []),
    (days_after(1, closing), []),
    (days_before(1, 2), []),
    (days_before(1, closing), [:past_closing]),
  )
  task = limited([(:option, :on(40)), (:floor, limit)])
  expect worked_out([days_after(2, closing), task]) == expected
  expect worked_out([days_after(2, closing), task, days_after(1, 3)]) == expected
}

test "by acceptance is written to precede it, and on or after acceptance isn't" {
  expect worked_out([limited([(:option, :on(5)), (:cap, :counted(:by, acceptance))])]) == []
  task = limited([(:option, :on(5)), (:floor, :counted(:on_or_after, acceptance))])
  expect worked_out([task, days_before(1, 2)]) == [:before_acceptance]
}

// The rest start from wording, and show which tasks are written to be where they land.

test "what's counted from a task that's due by closing isn't written to follow closing" {
  (timing, problem) = each(("due on or before", " | 3 days past Closing"), ("at", ""))
  text = "Closing is on February 16, 2027. Funding is {timing} closing. Repairs are due 3 days after funding."
  expect detailed_notes(text)[1..] == [
    "Funding: Tue Feb 16, 2027 | the same day as Closing | ← Closing Feb 16",
    "Repairs: Fri Feb 19, 2027{problem} | 3 days after Funding | ← Funding Feb 16 ← Closing Feb 16",
  ]
}

test "what's due by acceptance, or in a window before it, is written to precede acceptance" {
  timing = each("by", "within five days before")
  expect last_detailed_note(
    "Disclosure is due {timing} acceptance. The survey is 2 days before disclosure.",
    tried: none,
  ).starts_with("Survey: Wed Jan 6, 2027 | 2 days before Disclosure")
}

test "a task that's due by closing isn't excused by what it's counted from" {
  rest = each(
    "Closing is 3 days before possession. Funding is due by closing.",
    "Closing is 3 days before possession. Funding is within five days before closing.",
    "{closes} Funding is 3 days before possession, and on or before closing.",
    "{closes} Funding is 3 days before possession. Funding is no later than closing.",
  )
  text = "Possession is on March 1, 2027. Possession is after closing. {rest}"
  expect last_detailed_note("{text} Repairs are due 3 days after funding.", tried: none)
    .starts_with("Repairs: Mon Mar 1, 2027 | 3 days past Closing |")
}

test "a cap at closing doesn't undo another limit that's written to follow closing" {
  text = """
    {closes} Possession is on March 1, 2027. Possession is after closing. Funding is 3 days
    before possession, {each("but", "and")} no later than closing. Repairs are due 3 days after funding.
    """
  expect last_detailed_note(text, tried: none)
    .starts_with("Repairs: Mon Mar 1, 2027 | 3 days after Funding |")
}

test "a task that follows acceptance isn't excused by what it's counted from" {
  rest = each(
    "Acceptance is 3 days after disclosure. Closing is 11 days after acceptance.",
    "Closing is 14 days after disclosure. Closing is after acceptance.",
  )
  text = "Disclosure is on January 5, 2027. Disclosure is before acceptance. {rest}"
  expect last_detailed_note("{text} The survey is 13 days before closing.", tried: none)
    .starts_with("Survey: Wed Jan 6, 2027 | 2 days before Acceptance |")
}

test "a task that's counted back from closing and said to come after it is written to follow it" {
  text = """
    {closes} Funding is 1 day before closing. Funding is after closing. Repairs are due
    4 days after funding.
    """
  expect dates_and_problems(text)[3] == "Repairs: Mon Mar 1, 2027"
}
