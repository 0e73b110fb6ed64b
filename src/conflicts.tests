import ./helpers { days_after, days_before, limited, offer_with }
import ./limits { Role }
import ./offer { Rule }
import ./office { Office }
import ./schedule { Trial }
import ./timeline { Timeline }

// The conflicts of the last event.
fn found(rules: [Rule], dates: [Day?], orders: [Order] = []) -> List<Conflict> {
  conflicts_of(offer_with(rules, orders), dates, rules.size - 1)
}

test "a task may be due on closing day, but not a day later" {
  rules = [Rule.today, :on(20), days_after(10, acceptance)]
  expect found(rules, [10, 20, 20]) == []
  expect found(rules, [11, 20, 21]) == [:past_closing]
  expect found(rules, [11, none, 21]) == []
}

test "a task may be due on acceptance day, but not a day sooner" {
  rules = [Rule.today, :on(20), days_before(10, closing)]
  expect found(rules, [10, 20, 10]) == []
  expect found(rules, [11, 20, 10]) == [:before_acceptance]
}

test "closing can't come before acceptance, however it's worded" {
  expect found([:today, each(Rule.on(9), days_before(1, acceptance))], [10, 9])
    == [:before_acceptance]
}

test "what's written to follow closing, or to precede acceptance, may do so" {
  expect found([:today, :on(20), days_after(2, closing)], [10, 20, 22]) == []
  expect found([:today, :on(20), days_after(5, closing), days_before(1, 2)], [10, 20, 25, 24]) == []
  expect found([:today, :on(20), :on(30)], [10, 20, 30], [Order { earlier: closing, later: 2 }])
    == []
  expect found([:today, :on(20), days_before(2, acceptance)], [10, 20, 8]) == []
}

test "a chain that starts before closing and overshoots it is past closing" {
  expect found([:today, :on(20), days_before(2, closing), days_after(5, 2)], [10, 20, 18, 23])
    == [:past_closing]
}

test "a stated order is checked, and reported once" {
  order = Order { earlier: 3, later: 2 }
  expect found([:today, :on(20), :on(15), :on(15)], [10, 20, 15, 15], [order]) == []
  expect found([:today, :on(20), :on(15), :on(16)], [10, 20, 15, 16], [order, order])
    == [:later_than(2)]
}

test "a move off a closed day can put a deadline on the wrong side of its event" {
  expect found([:today, :on(20), :on(16), days_after(1, 2)], [10, 20, 16, 15]) == [:earlier_than(2)]
  expect found([:today, :on(20), :on(17), days_before(1, 2)], [10, 20, 17, 18]) == [:later_than(2)]
}

test "what's on record isn't a task" {
  var offer = offer_with([:today, :on(20), :on(1)])
  offer.events[2].is_task = false
  expect conflicts_of(offer, [10, 20, 1], 2) == []
}

// The conflicts of the last task, with acceptance on day 10, closing on day 30 and no closed days.
fn worked_out(tasks: [Rule], orders: [Order] = []) -> List<Conflict> {
  offer = offer_with([Rule.today, :on(30)] + tasks, orders)
  Timeline(offer, Office { weekend: [] }, Trial { today: 10 }).conflicts[tasks.size + 1]
}

test "a cap or a floor can pull a task to the wrong side of its event, but a choice can't" {
  (role, is_marked) = each((Role.cap, true), (Role.option, false))
  expect worked_out([:on(20), limited([(:option, days_after(5, 2)), (role, :on(19))])])
    == if is_marked { [:earlier_than(2)] } else { [] }

  raised: Role = if role is :cap { :floor } else { :option }
  expect worked_out([:on(20), limited([(:option, days_before(5, 2)), (raised, :on(21))], :later)])
    == if is_marked { [:later_than(2)] } else { [] }
}

test "a floor may be on its cap's day, but not a day later" {
  (floor, expected): (Day, List<Conflict>) = each((20, []), (21, [:floor_after_cap(21, 20)]))
  expect worked_out([limited([(:option, :on(15)), (:floor, :on(floor)), (:cap, :on(20))])])
    == expected
}

test "a task is written to follow closing if any of its limits is, even one that doesn't govern" {
  (limit, expected): (Rule, List<Conflict>) = each(
    (:counted(:on_or_after, closing), []),
    (days_after(1, closing), []),
    (days_before(1, 2), []),
    (days_before(1, closing), [:past_closing]),
  )
  task = limited([(:option, :on(40)), (:floor, limit)])
  expect worked_out([days_after(2, closing), task]) == expected
  expect worked_out([days_after(2, closing), task, days_after(1, 3)]) == expected
}

test "by acceptance is written to precede it, and on or after acceptance isn't" {
  expect worked_out([limited([(:option, :on(5)), (:cap, :counted(:by, acceptance))])]) == []
  task = limited([(:option, :on(5)), (:floor, :counted(:on_or_after, acceptance))])
  expect worked_out([task, days_before(1, 2)]) == [:before_acceptance]
}
