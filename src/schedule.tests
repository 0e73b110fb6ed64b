import ./helpers { day, days_after, days_before, limited, offer_with, winter_office }
import ./offer { Rule }
import ./timeline { Timeline }

fn shown(rules: [Rule], tried: Day? = none) -> Text {
  dates = dates_of(offer_with(rules), winter_office(), Trial { today: day("2027-01-08"), tried })
  dates.map(date => if date is some(on) { days.brief(on) } else { "-" }).join(", ")
}

test "a chain is followed in whatever order it's written, from each date as it was moved" {
  expect shown([:today, days_after(1, 2), days_after(1, 3), days_after(10, 0)])
    == "Jan 8, Jan 21, Jan 20, Jan 19"
}

test "a circle has no dates, and nor does what depends on it" {
  rules = [Rule.today, days_after(4, 0), days_after(1, 3), days_before(1, 2), days_after(1, 3)]
  expect shown(rules) == "Jan 8, Jan 12, -, -, -"
  expect Timeline(offer_with(rules), winter_office(), Trial { today: 0 }).chain(4) == [4, 3, 2]
  expect shown([:today, days_after(0, 1)]) == "Jan 8, -"
}

test "what depends on an unnamed or unclear event has no date" {
  expect shown([:today, each(Rule.unnamed, :unclear(:choice)), days_before(2, 1)]) == "Jan 8, -, -"
}

test "a tried day replaces the offer's acceptance day, and moves only what depends on that" {
  rules = [Rule.on(day("2027-01-11")), :on(day("2027-02-26")), days_after(1, 0), days_before(1, 1)]
  expect shown(rules) == "Jan 11, Feb 26, Jan 12, Feb 25"
  expect shown(rules, day("2027-01-20")) == "Jan 20, Feb 26, Jan 21, Feb 25"
}

test "trying a day doesn't give dates to a circle that runs through acceptance" {
  expect shown([days_before(30, 1), days_after(30, 0)], day("2027-01-20")) == "-, -"
}

test "each limit is moved off a closed day by itself, and the result isn't moved again" {
  saturday = Rule.on(day("2027-01-16"))
  expect shown([:today, limited([(:option, days_after(8, 0)), (:option, saturday)], :later)])
    == "Jan 8, Jan 19"
  expect shown([:today, limited([(:option, days_after(8, 0)), (:cap, saturday)]), days_after(3, 1)])
    == "Jan 8, Jan 16, Jan 19"
}

test "a limit with no date leaves its task none, even if it couldn't have governed" {
  for role in [limits.Role.option, :floor, :cap] {
    task = limited([(:option, :on(day("2027-01-11"))), (role, days_after(90, 2))])
    source = each(Rule.unnamed, :unclear(:choice), days_after(1, 1))
    expect shown([:today, task, source]) == "Jan 8, -, -"
  }
}
