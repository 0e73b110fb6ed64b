// Counts a period from a day, by an office's conventions.
import ./days { Day }
import ./office { Office }

pub table Direction | step: Int {
  after             | 1
  before            | -1
}

pub table Unit  | singular: Str  | plural: Str {
  days          | "day"          | "days"
  business_days | "business day" | "business days"
  calendar_days | "calendar day" | "calendar days"
  weeks         | "week"         | "weeks"
}

// What an offer can say that its plain days are.
pub type DayKind = Unit where it is :business_days | :calendar_days

// As in "five business days after". A count of 0 means the same day as the event.
pub data Period { count: Size, unit: Unit, direction: Direction }

pub Period is Shown {
  fn text(self) -> Text {
    if @count == 0 { return "the same day as" }
    "{@count.with_noun(@unit.singular, @unit.plural)} {@direction.name}"
  }
}

// As in "within five days before", which allows any day from the end of the count to the event.
pub type Window = Period where it.direction is :before

// How a task is timed from an event. With `by`, it may be on the event's day or any day before.
// Only a limit is `on_or_after`, or `at_earliest`, as in "but no earlier than five days before".
pub type Offset = period(Period) | window(Window) | by | on_or_after | at_earliest(Window)

pub const same_day = Period { count: 0, unit: :days, direction: :after }

pub Offset is Shown {
  fn text(self) -> Text {
    match self {
      :period(period) => "{period}"
      :at_earliest(window) => "{window}"
      :window(window) => if window.count == 0 { "{window}" } else { "within {window}" }
      :by | :on_or_after => "{same_day}"
    }
  }
}

pub fn Offset.direction(self) -> Direction {
  claim (result is :after)
    == (self is :on_or_after or self is :period(period) and period.direction is :after)

  match self {
    :period(period) => period.direction
    :on_or_after => :after
    :window(_) | :by | :at_earliest(_) => :before
  }
}

// A task's date. If it may be done up to its event, that's the event's day, even a closed one.
pub fn due_day(office: Office, event_day: Day, offset: Offset) -> Day? {
  claim match offset {
    :period(period) => result == deadline(office, event_day, period)
    :window(_) | :by | :on_or_after => result == event_day
    :at_earliest(window) => result == floor_day(office, event_day, window)
  }

  match offset {
    :period(period) => deadline(office, event_day, period)
    :window(_) | :by | :on_or_after => event_day
    :at_earliest(window) => floor_day(office, event_day, window)
  }
}

// A floor that's counted back is dated as any deadline is, but never moved to a day that it
// forbids.
fn floor_day(office: Office, event_day: Day, window: Window) -> Day? {
  claim if result is some(day) and window.count > 0 {
    deadline(office, event_day, window) is some(usual)
      and last_counted_day(office, event_day, window) is some(first)
      and day == if usual < first { first } else { usual }
  }

  moved = try deadline(office, event_day, window)
  if window.count == 0 {
    moved
  } else {
    max(moved, try last_counted_day(office, event_day, window))
  }
}

// The first day that a window allows, or none if that would be outside the calendar.
pub fn first_day(office: Office, event_day: Day, window: Window) -> Day? {
  // It's where the count ends, and is never moved off a closed day.
  claim every day: Day {
    (result == day)
      == if window.count == 0 {
        day == event_day
      } else {
        ends_count(office, event_day, window, day)
      }
  }

  // The task's date is never outside its window.
  claim if result is some(first) {
    due_day(office, event_day, :window(window)) is some(due) and first <= due <= event_day
  }

  if window.count == 0 { event_day } else { last_counted_day(office, event_day, window) }
}

// Returns none if the deadline would be outside the calendar.
pub fn deadline(office: Office, event_day: Day, period: Period) -> Day? {
  // The result is the one day that the conventions describe, if there is such a day.
  claim every day: Day {
    (result == day) == is_deadline(office, event_day, period, day)
  }

  // An office that moves its deadlines is never given one on a day when it's closed.
  claim if office.roll_after is not :stay and office.roll_before is not :stay {
    if period.count > 0 and result is some(day) { is_open(office, day) }
  }

  // "After" never lands before its event, nor "before" after it, unless the office moves it that
  // way.
  claim if result is some(day) and distance(event_day, period.direction, day) < 0 {
    if period.direction is :after {
      office.roll_after is :previous
    } else {
      office.roll_before is :next
    }
  }

  if period.count == 0 { return event_day }

  last = try last_counted_day(office, event_day, period)
  roll = if period.direction is :after { office.roll_after } else { office.roll_before }
  match roll {
    :stay => last
    :next => nth_business_day(office, last, :after, 1)
    :previous => nth_business_day(office, last, :before, 1)
  }
}

pub fn counts_business_days(office: Office, period: Period) -> Bool {
  match period.unit {
    :days => office.plain_days_are_business or period.count <= office.short_period
    :business_days => true
    :calendar_days | :weeks => false
  }
}

// The day on which the count ends, before any move off a weekend or a holiday.
pub fn last_counted_day(office: Office, event_day: Day, period: Period) -> Day? {
  require period.count > 0
  claim every day: Day {
    (result == day) == ends_count(office, event_day, period, day)
  }

  step = period.direction.step
  first = try Day.of(if office.counts_event_day { event_day } else { event_day + step })
  if counts_business_days(office, period) {
    return nth_business_day(office, first, period.direction, period.count)
  }

  length = if period.unit is :weeks { 7 * period.count } else { period.count }
  Day.of(first + step * (length - 1))
}

// `first` itself is counted, if it's a business day.
fn nth_business_day(office: Office, first: Day, direction: Direction, n: Size) -> Day? {
  require n > 0
  claim every last: Day {
    (result == last) == is_nth(office, first, direction, n, last)
  }

  var day = first, passed = 0
  loop {
    decreases Int.max_value() - distance(first, direction, day)
    invariant distance(first, direction, day) >= 0 and passed < n
    invariant passed == open_days(office, first, direction, distance(first, direction, day))

    // The nth is still ahead, so there's none if the calendar ends first.
    invariant every other: Day {
      if is_nth(office, first, direction, n, other) { distance(day, direction, other) >= 0 }
    }

    if office.is_business_day(day) { passed += 1 }
    if passed == n {
      // No other day can also be the nth.
      prove every other: Day {
        if is_nth(office, first, direction, n, other) { other == day }
      } by {
        nth_is_unique(office, first, direction, n, day, other)
      }

      return day
    }

    day = try Day.of(day + direction.step)
  }
}

// The rest says what the conventions mean, for the claims above.

spec fn is_open(office: Office, day: Int) -> Bool {
  Day.of(day) is some(on)
    and not office.weekend.has(days.weekday(on))
    and not office.holidays.has(on)
}

spec fn distance(from: Int, direction: Direction, to: Int) -> Int {
  if direction is :after { to - from } else { from - to }
}

// How many of the `length` days that start at `first` are business days.
spec fn open_days(office: Office, first: Int, direction: Direction, length: Int) -> Int {
  if length <= 0 { return 0 }
  last = if direction is :after { first + length - 1 } else { first - length + 1 }
  open_days(office, first, direction, length - 1) + if is_open(office, last) { 1 } else { 0 }
}

spec fn is_nth(office: Office, first: Int, direction: Direction, n: Int, day: Int) -> Bool {
  is_open(office, day)
    and open_days(office, first, direction, distance(first, direction, day) + 1) == n
}

spec fn ends_count(office: Office, event_day: Int, period: Period, day: Int) -> Bool {
  day_one = if office.counts_event_day {
    event_day
  } else if period.direction is :after {
    event_day + 1
  } else {
    event_day - 1
  }

  is_business = period.unit is :business_days
    or period.unit is :days
      and (office.plain_days_are_business or period.count <= office.short_period)
  if is_business {
    return is_nth(office, day_one, period.direction, period.count, day)
  }

  distance(day_one, period.direction, day) + 1
    == period.count * if period.unit is :weeks { 7 } else { 1 }
}

spec fn rolls_to(office: Office, direction: Direction, last: Int, day: Int) -> Bool {
  match if direction is :after { office.roll_after } else { office.roll_before } {
    :stay => day == last
    :next => is_nth(office, last, :after, 1, day)
    :previous => is_nth(office, last, :before, 1, day)
  }
}

spec fn is_deadline(office: Office, event_day: Int, period: Period, day: Int) -> Bool {
  if period.count == 0 { return day == event_day }
  any last: Day {
    ends_count(office, event_day, period, last) and rolls_to(office, period.direction, last, day)
  }
}

proof fn open_days_grow(office: Office, first: Int, direction: Direction, short: Int, long: Int) {
  claim if short <= long {
    open_days(office, first, direction, short) <= open_days(office, first, direction, long)
  }
}

proof fn nth_is_unique(
  office: Office,
  first: Int,
  direction: Direction,
  n: Int,
  one: Int,
  other: Int,
) {
  require n > 0
  claim if is_nth(office, first, direction, n, one) and is_nth(office, first, direction, n, other) {
    one == other
  }

  (to_one, to_other) = (distance(first, direction, one), distance(first, direction, other))

  // The further would have at least one more business day behind it than the nearer.
  open_days_grow(office, first, direction, min(to_one, to_other) + 1, max(to_one, to_other))
}
