// Days of the calendar, and how they're shown.
import time
import zone

// A count of days from January 1, 1970, within the years 0 to 9999.
pub type Day = time.DayNumber

pub type Weekday = monday | tuesday | wednesday | thursday | friday | saturday | sunday

// Day 0 was a Thursday.
pub fn weekday(day: Day) -> Weekday {
  // It's the weekday that the standard library's calendar gives, which numbers them from Monday.
  claim time.Date.from_day_number(day).weekday() == match result {
    :monday => 1
    :tuesday => 2
    :wednesday => 3
    :thursday => 4
    :friday => 5
    :saturday => 6
    :sunday => 7
  }

  Weekday.all[(day + 3).floor_mod(7)]
}

pub fn format(pattern: Str, day: Day) -> Text {
  zone.format(pattern, time.Date.from_day_number(day).start_of_day())
}

// As in "Fri Jan 8, 2027".
pub fn full(day: Day) -> Text { format("%a %b %-d, %Y", day) }

// As in "Jan 8".
pub fn brief(day: Day) -> Text { format("%b %-d", day) }
