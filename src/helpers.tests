import time
import ./days { Day }
import ./office { Office }

pub fn day(written: Str) -> Day {
  (time.Date.parse(written) else panic("{written} isn't a date")).day_number()
}

// The usual conventions, with a holiday on two Mondays.
pub fn winter_office() -> Office {
  var office = Office {}
  office.holidays[day("2027-01-18")] = "King Day"
  office.holidays[day("2027-02-15")] = "Presidents' Day"
  office
}
