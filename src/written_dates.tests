import ./helpers { day }

fn whole_date(written: Str) -> Kind? {
  tokens = words.tokens_of(written)
  (kind, size) = try read(tokens)
  expect size == tokens.size
  kind
}

test "a date can be written in any of the usual ways" {
  written = each(
    "February 26, 2027",
    "Friday, Feb 26th 2027",
    "26 February 2027",
    "26th day of February, 2027",
    "2027-02-26",
    "2/26/2027",
    "26/2/2027",
  )
  expect whole_date(written) == :date(day("2027-02-26"))
}

test "a date that could be read in two ways isn't guessed" {
  expect whole_date(each("February 26", "3/4/2027", "2/26/27")) == :unclear_date(:unclear_date)
}

test "a date that doesn't exist is refused" {
  written = each("February 29, 2027", "Monday, February 26, 2027", "2027-13-01", "13/13/2027")
  expect whole_date(written) == :unclear_date(:no_such_date)
}

test "other numbers aren't dates" {
  expect whole_date(each("206-555-0100", "5 may be", "1/2", "Friday", "")) is none
}
