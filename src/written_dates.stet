// Reads a calendar date as a contract writes it.
import time
import ./days { Weekday }
import ./numbers
import ./words { Kind, Token, text_at }

// If the tokens start with a date, returns it with the number of tokens that it takes.
pub fn read(tokens: [Token]) -> (Kind, Size)? {
  named = weekday(text_at(tokens, 0)) else return read_without_weekday(tokens)
  start = past(tokens, 1, ",")
  (kind, size) = try read_without_weekday(tokens[start..])
  is_mistaken = kind is :date(day) and days.weekday(day) != named
  (if is_mistaken { :unclear_date(:no_such_date) } else { kind }, start + size)
}

// From its name or the start of that, such as "tue" or "thurs".
pub fn weekday(word: Str) -> Weekday? {
  try Weekday.all.first_where(day => word.size >= 3 and day.name.starts_with(word))
}

// The number of a month, from its name or the usual abbreviation.
pub fn month(word: Str) -> Int? {
  if word == "sept" { return 9 }
  1 + (try time.month_names.find_where(name => {
    name.equals_no_case_ascii(word) or name[..3].equals_no_case_ascii(word)
  }))
}

fn read_without_weekday(tokens: [Token]) -> (Kind, Size)? {
  if in_digits(text_at(tokens, 0)) is some(kind) { return (kind, 1) }
  month_first(tokens) else day_first(tokens)
}

// "2027-02-26" or "2/26/2027". "3/4/2027" is unclear, since it could be in March or in April.
fn in_digits(word: Str) -> Kind? {
  if word.is_empty() or not word[0].is_digit() { return none }
  parts = word.replace("/", "-").split('-').map(part => part.parse_digits(10))
  [some(first), some(second), some(third)] = parts else return none
  if first >= 1000 { return kind_of(time.Date.of(first, second, third)) }
  if first > 31 or second > 31 { return none }  // It's a telephone number or the like.
  if third < 1000 or first != second and max(first, second) <= 12 {
    return :unclear_date(:unclear_date)
  }

  kind_of(time.Date.of(third, min(first, second), max(first, second)))
}

// "February 26, 2027"
fn month_first(tokens: [Token]) -> (Kind, Size)? {
  day = try numbers.digits_value(text_at(tokens, 1))
  with_year(tokens, 2, try month(text_at(tokens, 0)), day)
}

// "26 February 2027" or "the 26th day of February, 2027"
fn day_first(tokens: [Token]) -> (Kind, Size)? {
  start = past(tokens, 0, "the")
  day = try numbers.digits_value(text_at(tokens, start))
  at = past(tokens, past(tokens, start + 1, "day"), "of")
  found = with_year(tokens, at + 1, try month(text_at(tokens, at)), day)

  // "Unit 5 may be shown" has no date in it.
  if tokens[at].written == "may" and found.1 == at + 1 { none } else { found }
}

fn with_year(tokens: [Token], end: Size, month_number: Int, day: Int) -> (Kind, Size) {
  at = past(tokens, end, ",")
  if text_at(tokens, at).size == 4 and text_at(tokens, at).parse_digits(10) is some(year) {
    (kind_of(time.Date.of(year, month_number, day)), at + 1)
  } else {
    (:unclear_date(:unclear_date), end)
  }
}

fn kind_of(date: time.Date?) -> Kind {
  if date is some(valid) { :date(valid.day_number()) } else { :unclear_date(:no_such_date) }
}

fn past(tokens: [Token], at: Size, optional: Str) -> Size {
  if text_at(tokens, at) == optional { at + 1 } else { at }
}
