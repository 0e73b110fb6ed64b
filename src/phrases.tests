import ./days
import ./helpers { shown_for }

fn shown(wording: Str) -> Text {
  join(words.tokens_of(wording))
    .map(token => match token.kind {
      :word | :mark => token.text
      :length(count, unit) => "<{count} {unit.name}>"
      :window(count, unit) => "<within {count} {unit.name}>"
      :date(day) => "<{days.brief(day)}>"
      :unclear_length(flaw) | :unclear_date(flaw) => "<{flaw.name}>"
    })
    .join(" ")
}

test "a length of time is one token" {
  expect shown("within ten (10) days of") == "within <10 days> of"
  expect shown("5 working days, a two-week wait") == "<5 business_days> , a <2 weeks> wait"
  expect shown("a hundred and ten calendar days") == "<110 calendar_days>"
  expect shown("the third business day following") == "the <3 business_days> after"
  expect shown("the day prior to, within a week of") == "<1 days> before , within <1 weeks> of"
}

test "a date's year isn't part of the next number" {
  expect shown("on or before May 3, 2027 and 2 days") == "by <May 3> and <2 days>"
}

test "a length that isn't a whole number of days is unclear" {
  length = each(
    "five (5) to ten (10) days",
    "ten (12) days",
    "two and a half days",
    "1.5 weeks",
    "5 - 10 days",
  )
  expect shown("{length} after") == "<unclear_number> after"
  expect shown("a few days after") == "a few <unclear_number> after"
  expect shown("5 banking days after") == "5 banking <unclear_number> after"
  expect shown("{each("48 hours", "a month", "two business weeks")} after")
    == "<unknown_unit> after"
}

test "other uses of a unit are left alone" {
  wording = each("a 30 year loan", "the day of closing", "$50 a day")
  expect shown(wording) == wording
}

test "the last part of a length isn't taken for all of it" {
  length = each("fourty five days", "-5 days", "a week and two days", "5 through 10 days")
  expect shown_for("Survey is due {length} after acceptance.") == "no date"
}
