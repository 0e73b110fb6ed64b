import time
import ./helpers { day, winter_office }
import ./office { Roll }

fn due(office: Office, count: Size, unit: Unit, direction: Direction, from: Str) -> Day? {
  deadline(office, day(from), Period { count, unit, direction })
}

test "business days skip weekends and holidays, in both directions" {
  expect due(winter_office(), 5, :business_days, :after, "2027-01-13") == day("2027-01-21")
  expect due(winter_office(), 2, :business_days, :before, "2027-01-20") == day("2027-01-15")
  expect due(winter_office(), 1, :business_days, :after, "2027-01-16") == day("2027-01-19")
}

test "a deadline on a closed day moves as the office says" {
  var office = winter_office()
  expect due(office, 10, :days, :after, "2027-01-08") == day("2027-01-19")
  expect due(office, 2, :days, :before, "2027-01-20") == day("2027-01-15")
  (office.roll_after, office.roll_before) = (:stay, :next)
  expect due(office, 10, :days, :after, "2027-01-08") == day("2027-01-18")
  expect due(office, 2, :days, :before, "2027-01-20") == day("2027-01-19")
}

test "a short period counts business days, unless it says calendar days" {
  office = Office { short_period: 5 }
  expect due(office, 5, :days, :after, "2027-01-08") == day("2027-01-15")
  expect due(office, 6, :days, :after, "2027-01-08") == day("2027-01-14")
  expect due(office, 5, :calendar_days, :after, "2027-01-08") == day("2027-01-13")
}

test "the day of the event can be day one, but a closed day is never business day one" {
  office = Office { counts_event_day: true }
  expect due(office, 1, :weeks, :after, "2027-01-08") == day("2027-01-14")
  expect due(office, 2, :business_days, :after, "2027-01-08") == day("2027-01-11")
  expect due(office, 2, :business_days, :after, "2027-01-09") == day("2027-01-12")
}

test "the same day as an event stays there, even on a Saturday" {
  expect due(Office {}, 0, each(Unit.all), each(Direction.all), "2027-01-09") == day("2027-01-09")
}

test "a count that leaves the calendar has no date" {
  expect due(Office {}, 1, each(Unit.all), :after, "9999-12-31") is none
  expect due(Office {}, Size.largest(), each(Unit.all), :before, "0001-01-01") is none
}

// Counts with a finger on a paper calendar, and uses none of the module's code.
fn by_hand(office: Office, from: Day, period: Period) -> Day {
  forward = period.direction is :after
  length = period.count * if period.unit is :weeks { 7 } else { 1 }
  var ahead = walk(from, forward)
  if not office.counts_event_day { _ = ahead.remove(0) }
  if period.unit is :business_days
      or period.unit is :days
        and (office.plain_days_are_business or length <= office.short_period) {
    ahead.retain(next => is_open(office, next))
  }

  last = ahead[length - 1]
  roll = if forward { office.roll_after } else { office.roll_before }
  if roll is :stay { last } else { walk(last, roll is :next).filter(d => is_open(office, d))[0] }
}

fn walk(from: Day, forward: Bool) -> List<Day> {
  List.filled_by(400, i => Day(if forward { from + i } else { from - i }))
}

fn is_open(office: Office, on: Day) -> Bool {
  number = time.Date.from_day_number(on).weekday()
  office.weekend.all(closed => Int(closed) + 1 != number) and not office.holidays.has(on)
}

type Nearby = Int where -15 <= it <= 15
type Few = Int where 1 <= it <= 12

test "counting agrees with a count by hand" (
  conventions: Office,
  holidays: List<Nearby>,
  from: Nearby,
  count: Few,
  unit: Unit,
  direction: Direction,
) {
  var office = Office { ..conventions, holidays: Map() }
  office.weekend.retain(closed => closed is not :wednesday)  // An office is open on some day.
  for holiday in holidays { office.holidays[holiday] = "" }
  period = Period { count, unit, direction }
  expect deadline(office, from, period) == by_hand(office, from, period)
}
