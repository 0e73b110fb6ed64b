import ./helpers { days_after, days_before, offer_with }
import ./offer { Rule }

// The conflicts of the last event.
fn found(rules: [Rule], dates: [Day?], orders: [Order] = []) -> List<Conflict> {
  conflicts_of(offer_with(rules, orders), dates, rules.size - 1)
}

test "a task may be due on closing day, but not a day later" {
  rules = [Rule.today, :on(20), days_after(10, acceptance)]
  expect found(rules, [10, 20, 20]) == []
  expect found(rules, [11, 20, 21]) == [:past_closing]
  expect found(rules, [11, none, 21]) == []
}

test "a task may be due on acceptance day, but not a day sooner" {
  rules = [Rule.today, :on(20), days_before(10, closing)]
  expect found(rules, [10, 20, 10]) == []
  expect found(rules, [11, 20, 10]) == [:before_acceptance]
}

test "closing can't come before acceptance, however it's worded" {
  expect found([:today, each(Rule.on(9), days_before(1, acceptance))], [10, 9])
    == [:before_acceptance]
}

test "what's written to follow closing, or to precede acceptance, may do so" {
  expect found([:today, :on(20), days_after(2, closing)], [10, 20, 22]) == []
  expect found([:today, :on(20), days_after(5, closing), days_before(1, 2)], [10, 20, 25, 24]) == []
  expect found([:today, :on(20), :on(30)], [10, 20, 30], [Order { earlier: closing, later: 2 }])
    == []
  expect found([:today, :on(20), days_before(2, acceptance)], [10, 20, 8]) == []
}

test "a chain that starts before closing and overshoots it is past closing" {
  expect found([:today, :on(20), days_before(2, closing), days_after(5, 2)], [10, 20, 18, 23])
    == [:past_closing]
}

test "a stated order is checked, and reported once" {
  order = Order { earlier: 3, later: 2 }
  expect found([:today, :on(20), :on(15), :on(15)], [10, 20, 15, 15], [order]) == []
  expect found([:today, :on(20), :on(15), :on(16)], [10, 20, 15, 16], [order, order])
    == [:later_than(2)]
}

test "a move off a closed day can put a deadline on the wrong side of its event" {
  expect found([:today, :on(20), :on(16), days_after(1, 2)], [10, 20, 16, 15]) == [:earlier_than(2)]
  expect found([:today, :on(20), :on(17), days_before(1, 2)], [10, 20, 17, 18]) == [:later_than(2)]
}

test "what's on record isn't a task" {
  var offer = offer_with([:today, :on(20), :on(1)])
  offer.events[2].is_history = true
  expect conflicts_of(offer, [10, 20, 1], 2) == []
}
