// An office's holidays and counting conventions.
import ./aliases { Alias }
import ./days { Day, Weekday }

// What becomes of a deadline that lands on a weekend or a holiday.
pub type Roll = next | previous | stay

pub data Office {
  weekend: List<Weekday> = [:saturday, :sunday],
  holidays: Map<Day, Text> = Map(),
  // Whether "ten days" means ten business days.
  plain_days_are_business: Bool = false,
  // Plain days are also business days in a period that's no longer than this.
  short_period: Size = 0,
  // Whether the day of the event is day one of a period.
  counts_event_day: Bool = false,
  roll_after: Roll = :next,
  roll_before: Roll = :previous,
  // Its own names for acceptance and closing.
  aliases: List<Alias> = [],
}

pub fn Office.is_business_day(self, day: Day) -> Bool {
  not @weekend.has(days.weekday(day)) and not @holidays.has(day)
}
