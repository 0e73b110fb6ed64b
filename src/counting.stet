// Counts a period from a day, by an office's conventions.
import ./days { Day }
import ./office { Office }

pub table Direction | step: Int {
  after             | 1
  before            | -1
}

pub table Unit  | singular: Str  | plural: Str {
  days          | "day"          | "days"
  business_days | "business day" | "business days"
  calendar_days | "calendar day" | "calendar days"
  weeks         | "week"         | "weeks"
}

// As in "five business days after". A count of 0 means the same day as the event.
pub data Period { count: Size, unit: Unit, direction: Direction }

// Returns none if the deadline would be outside the calendar.
pub fn deadline(office: Office, event_day: Day, period: Period) -> Day? {
  if period.count == 0 { return event_day }

  last = try last_counted_day(office, event_day, period)
  roll = if period.direction is :after { office.roll_after } else { office.roll_before }
  match roll {
    :stay => last
    :next => nth_business_day(office, last, :after, 1)
    :previous => nth_business_day(office, last, :before, 1)
  }
}

pub fn counts_business_days(office: Office, period: Period) -> Bool {
  match period.unit {
    :days => office.plain_days_are_business or period.count <= office.short_period
    :business_days => true
    :calendar_days | :weeks => false
  }
}

// The day on which the count ends, before any move off a weekend or a holiday.
pub fn last_counted_day(office: Office, event_day: Day, period: Period) -> Day? {
  require period.count > 0

  step = period.direction.step
  first = try Day.of(if office.counts_event_day { event_day } else { event_day + step })
  if counts_business_days(office, period) {
    return nth_business_day(office, first, period.direction, period.count)
  }

  length = if period.unit is :weeks { 7 * period.count } else { period.count }
  Day.of(first + step * (length - 1))
}

// `first` itself is counted, if it's a business day.
fn nth_business_day(office: Office, first: Day, direction: Direction, n: Size) -> Day? {
  require n > 0

  var day = first, passed = 0
  loop {
    if office.is_business_day(day) { passed += 1 }
    if passed == n { return day }
    day = try Day.of(day + direction.step)
  }
}
