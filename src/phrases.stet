// Joins the words of each date, length of time and idiom in a sentence into one token.
import ./counting { Unit }
import ./idioms
import ./lexicon { is_article, pads_length }
import ./numbers
import ./windows
import ./words { Kind, Token, joined, text_at }
import ./written_dates

pub fn join(sentence: [Token]) -> List<Token> {
  var tokens = windows.join(join_lengths(join_dates_and_idioms(sentence)))
  for at in 0..tokens.size {
    if tokens[at].kind is :date(_) and starts_unread_period(tokens[..at], tokens[at + 1..]) {
      tokens[at].kind = :unclear_date(:unclear_number)
    }
  }

  tokens
}

// Whether the token is a date or a length of time.
pub fn is_timing(token: Token) -> Bool { token.kind is not :word | :mark }

pub fn is_date(token: Token) -> Bool { token.kind is :date(_) | :unclear_date(_) }

// Where "before" or "after" belongs, for the length at this position.
pub fn side_position(tokens: [Token], at: Size) -> Size {
  if text_at(tokens, at + 1) == "period" { at + 2 } else { at + 1 }
}

fn join_dates_and_idioms(sentence: [Token]) -> List<Token> {
  var tokens = List<Token>(), rest = sentence
  while rest.first() is some(first) {
    if written_dates.read(rest) is some((kind, size)) {
      is_day_first = size > 1 and (first.text == "the" or first.text[0].is_digit())
      is_choice = is_day_first and ends_with_another_day(tokens)
      tokens.push(joined(rest[..size], if is_choice { :unclear_date(:choice) } else { kind }))
      rest = rest[size..]
    } else {
      rest = idioms.read_next(edit tokens, rest)
    }
  }

  tokens
}

// As in "5 or 9 February 2027", given the tokens before the 9.
fn ends_with_another_day(tokens: [Token]) -> Bool {
  tokens is [.., day, joint]
    and joins_amounts(joint.text)
    and numbers.digits_value(day.text) is some(1..=31)
}

fn joins_amounts(word: Str) -> Bool {
  word is "and" | "or" | "to" | "through" | "thru" | "plus" | "less" | "of" | "/" | "-" | "–" | "—"
}

fn join_lengths(sentence: [Token]) -> List<Token> {
  var tokens = List<Token>()
  for at, token in sentence {
    tokens.push(token)
    if length_at_end(tokens, sentence[at + 1..]) is some((kind, start)) {
      length = tokens.split_off(start)
      is_in_doubt = kind is :length(count, _)
        and (is_only_a_part(tokens, length[0]) or contradicts(sentence[at + 1..], count))
      meant: Kind = if is_in_doubt { :unclear_length(:unclear_number) } else { kind }
      tokens.push(
        joined(length, meant, sense: if is_the_day(length) { :the_day } else { :literal })
      )
    }
  }

  tokens
}

fn is_the_day(length: [Token]) -> Bool {
  length.map(token => token.text[..]) is ["the", "day"]
    | ["the", "business" | "working" | "calendar", "day"]
}

// Whether the tokens before a length belong to it too, as in "fourty five days", "-5 days" and "a
// week and two days". `first` is the length's first token.
fn is_only_a_part(before: [Token], first: Token) -> Bool {
  last = before.last() else return false
  earlier = before[..before.size - 1]
  is_hyphen_a_sign =
    last.span.end == first.span.start and earlier.last()?.span.end != last.span.start
  last.text[..] is "minus" | "negative" | "−"
    or last.text == "-" and is_hyphen_a_sign
    or numbers.is_misspelled(last.text)
    or numbers.is_typo(last.text, "and") and text_at(earlier, earlier.size - 1) == "hundred"
    or joins_amounts(last.text) and ends_with_amount(earlier)
}

// A number, or a length of time in any unit.
fn ends_with_amount(tokens: [Token]) -> Bool {
  last = tokens.last() else return false
  count = text_at(tokens, tokens.size - 2)
  last.kind is :length(..) | :unclear_length(_)
    or numbers.is_numeric(last.text)
    or numbers.is_misspelled(last.text)
    or is_unit(last.text) and (count is "a" | "an" | ")" or numbers.is_numeric(count))
}

fn is_unit(word: Str) -> Bool {
  word.trim_suffix("s") is "day" | "week" | "hour" | "month" | "year" | "weekday" | "workday"
    or word.trim_suffix("s") is "fortnight" | "hr" | "wk" | "mo" | "yr"
}

// Whether the tokens after a length give another number for it, as in "ten days (12)".
fn contradicts(rest: [Token], count: Size) -> Bool {
  if text_at(rest, 0) != "(" { return false }
  close = rest.find_where(token => token.text == ")") else return false
  aside = rest[1..close].map(token => token.text[..])
  not aside.is_empty() and number_start(rest[1..close]) == 0 and numbers.value(aside) != count
}

// Whether a date is the start of a period whose length wasn't recognized, as in "a reasonable time
// from" and "from May 3, 2027 for one month", given the tokens on either side of it.
fn starts_unread_period(before: [Token], after: [Token]) -> Bool {
  at = before.find_last_where(token => {
    token.text == "of" and before.last_items(5).any(lead => lead.text == "within")
      or not pads_length(token.text) and token.text[..] is not "and" | "including"
  }) else return false

  lead = before[..at].last_items(4)
  if before[at].text[..] is not "from" | "of"
      or lead.any(token => is_price(token.text) or token.kind is :length(..)) {
    return false
  }

  lead.any(token => hints_at_length(token))
    or text_at(after, 0) == "for" and after.first_items(4).any(token => is_unit(token.text))
}

fn hints_at_length(token: Token) -> Bool {
  word = token.text[..]
  token.kind is :unclear_length(_)
    or is_unit(word)
    or word is "_" | "time" | "quarter" | "minutes"
    or numbers.is_numeric(word)
}

// If the tokens end with a length of time, returns it with the position where it starts.
fn length_at_end(tokens: [Token], rest: [Token]) -> (Kind, Size)? {
  var number_end = tokens.size - 1
  last = tokens[number_end].text[..]

  // "One-month" is one word, since it's more often a part of a name.
  if last.cut_last('-') is (count, some(unit)) and is_unit(unit) and numbers.is_numeric(count) {
    is_period = has_start(tokens[..number_end], rest)
    return if is_period { (:unclear_length(:unknown_unit), number_end) } else { none }
  }

  if not is_unit(last) { return none }
  noun = last.trim_suffix("s")

  while text_at(tokens, number_end - 1) is "business" | "working" | "calendar" | "-" {
    number_end -= 1
  }

  unit = unit_of(noun, tokens[number_end..])
  start = number_start(tokens[..number_end])
  is_directed = has_start(tokens[..start], rest)
  if start < number_end {
    // "A 30 year loan" isn't a deadline.
    if unit is none and not is_directed and text_at(tokens, start - 1) != "within" { return none }
    return (
      length_of(numbers.value(tokens[start..number_end].map(token => token.text[..])), unit),
      start,
    )
  }

  (article, next) = (text_at(tokens, start - 1), text_at(rest, 0))
  has_side = next is "after" | "before"
  is_one = article is "a" | "an" and is_directed
    or article is "the" | "next" and noun == "day" and has_side
  is_led = text_at(tokens, start - 2) == "within"
    and (article == "a" or article is "the" | "next" and noun == "day")
  if is_one or is_led { return (length_of(1, unit), start - 1) }

  // As in "within 10 banking days of" and "____ days from", but not "the days of occupancy".
  is_within = next is "of" | "from"
    and last is "days" | "weeks"
    and tokens[..start].last_items(5).any(token => token.text == "within")
  has_count = last != noun or article == "_" or numbers.is_numeric(text_at(tokens, start - 2))
  is_uncounted = is_directed and has_count and not is_article(article)
  if has_side or is_within or is_uncounted { (length_of(none, unit), start) } else { none }
}

// Whether the words after a length say what it's counted from, given those on either side of it.
fn has_start(lead: [Token], after: [Token]) -> Bool {
  if text_at(after, 0) is "after" | "before" { return true }

  // As in "$50 a day from".
  if text_at(lead, lead.size - 1) == "a" and lead.last_items(3).any(token => is_price(token.text)) {
    return false
  }

  at = match after.first_items(3).map(token => token.text[..]) {
    ["(", "s", ")"] => 3
    ["period", ..] | [",", "beginning" | "starting" | "commencing", ..] => 1
    else => 0
  }

  is_from_date = after.size > at
    and after[at + 1..].first_where(token => not pads_length(token.text)) is some(first)
    and is_date(first)
  match text_at(after, at) {
    "after" | "before" => true
    // "For one year from closing" is how long something lasts.
    "from" => is_from_date or not lead.last_items(2).any(token => token.text == "for")
    "beginning" | "starting" | "commencing" => is_from_date
    else => false
  }
}

fn is_price(word: Str) -> Bool { word.starts_with("$") or word == "dollars" }

fn unit_of(noun: Str, qualifiers: [Token]) -> Unit? {
  is_business = qualifiers.any(token => token.text[..] is "business" | "working")
  is_calendar = qualifiers.any(token => token.text == "calendar")
  match (noun, is_business, is_calendar) {
    ("day", false, false) => :days
    ("day", true, false) => :business_days
    ("day", false, true) => :calendar_days
    ("week", false, _) => :weeks
    else => none
  }
}

fn length_of(count: Size?, unit: Unit?) -> Kind {
  known_unit = unit else return :unclear_length(:unknown_unit)
  known_count = count else return :unclear_length(:unclear_number)
  :length(known_count, known_unit)
}

// Where the number at the end of the tokens starts. It takes in all of "five (5) to ten (10)".
pub fn number_start(tokens: [Token]) -> Size {
  var start = tokens.size
  for at in reverse 0..tokens.size {
    word = tokens[at].text[..]
    if numbers.is_numeric(word) {
      start = at
    } else if word is not "(" | ")" | "and" | "or" | "to" | "a" | "-" | "–" {
      break
    } else if word == "a" and text_at(tokens, at + 1) == "hundred" {
      start = at
    }
  }

  start
}
