// Reads a length of time, such as "ten (10) business days". One that's in doubt is kept as unclear.
import ./counting { Unit }
import ./lexicon { is_article, joins_amounts }
import ./numbers
import ./period_starts
import ./words { Kind, Token, joined, text_at }

// Makes one token of each length.
pub fn join(sentence: [Token]) -> List<Token> {
  var tokens = List<Token>()
  for at, token in sentence {
    tokens.push(token)
    if length_at_end(tokens, sentence[at + 1..]) is some((kind, start)) {
      length = tokens.split_off(start)
      is_in_doubt = kind is :length(count, _)
        and (is_only_a_part(tokens, length[0]) or contradicts(sentence[at + 1..], count))
      meant: Kind = if is_in_doubt { :unclear_length(:unclear_number) } else { kind }
      tokens.push(
        joined(length, meant, sense: if is_the_day(length) { :the_day } else { :literal })
      )
    }
  }

  tokens
}

// Where "before" or "after" belongs, for the length at this position.
pub fn side_position(tokens: [Token], at: Size) -> Size {
  if text_at(tokens, at + 1) == "period" { at + 2 } else { at + 1 }
}

// If the tokens end with a length of time, returns it with the position where it starts.
fn length_at_end(tokens: [Token], after: [Token]) -> (Kind, Size)? {
  last = tokens.size - 1
  noun = tokens[last].text[..]
  if is_number_and_unit(noun) and period_starts.follows_length(tokens[..last], after) {
    return (:unclear_length(:unknown_unit), last)
  }

  if not is_unit(noun) { return none }
  number_end = 1 + (tokens[..last].find_last_where(token => not is_qualifier(token.text)) else -1)
  start = number_start(tokens[..number_end])
  (before, number) = (tokens[..start], tokens[start..number_end])
  unit = unit_of(noun.trim_suffix("s"), tokens[number_end..])
  if not number.is_empty() {
    count = numbers.value(number.map(token => token.text[..]))
    if unit is not none or is_used_as_period(before, after) {
      (length_of(count, unit), start)
    } else {
      none
    }
  } else if article_means_one(before, noun, after) {
    (length_of(1, unit), start - 1)
  } else if lacks_number(before, noun, after) {
    (length_of(none, unit), start)
  } else {
    none
  }
}

// "One-month" is one word, since it's more often a part of a name.
fn is_number_and_unit(word: Str) -> Bool {
  word.cut_last('-') is (count, some(unit)) and is_unit(unit) and numbers.is_numeric(count)
}

fn is_qualifier(word: Str) -> Bool { word is "business" | "working" | "calendar" | "-" }

// As in "within 72 hours" and "one month after", but not "a 30 year loan".
fn is_used_as_period(before: [Token], after: [Token]) -> Bool {
  text_at(before, before.size - 1) == "within" or period_starts.follows_length(before, after)
}

// As in "within a week" and "the day after", but not "the day of closing".
fn article_means_one(before: [Token], noun: Str, after: [Token]) -> Bool {
  is_within = text_at(before, before.size - 2) == "within"
  match text_at(before, before.size - 1) {
    "a" if is_within => true
    "a" | "an" => period_starts.follows_length(before, after)
    "the" | "next" =>
      noun is "day" | "days" and (is_within or text_at(after, 0) is "after" | "before")
    else => false
  }
}

// Whether a unit is a period whose number can't be read, as in "a few days after", "within 10
// banking days of" and "____ days from", but not "the days of occupancy".
fn lacks_number(before: [Token], noun: Str, after: [Token]) -> Bool {
  (previous, next) = (text_at(before, before.size - 1), text_at(after, 0))
  is_within = noun is "days" | "weeks" and before.last_items(5).any(token => token.text == "within")
  had_count =
    noun.ends_with("s") or previous == "_" or numbers.is_numeric(text_at(before, before.size - 2))
  next is "after" | "before"
    or is_within and next is "of" | "from"
    or had_count and not is_article(previous) and period_starts.follows_length(before, after)
}

// Whether the tokens before a length belong to it too, as in "fourty five days", "-5 days" and "a
// week and two days". `first` is the length's first token.
fn is_only_a_part(before: [Token], first: Token) -> Bool {
  last = before.last() else return false
  earlier = before[..before.size - 1]
  is_hyphen_a_sign =
    last.span.end == first.span.start and earlier.last()?.span.end != last.span.start
  last.text[..] is "minus" | "negative" | "−"
    or last.text == "-" and is_hyphen_a_sign
    or numbers.is_misspelled(last.text)
    or numbers.is_typo(last.text, "and") and text_at(earlier, earlier.size - 1) == "hundred"
    or joins_amounts(last.text) and ends_with_amount(earlier)
}

// A number, or a length of time in any unit.
fn ends_with_amount(tokens: [Token]) -> Bool {
  last = tokens.last() else return false
  count = text_at(tokens, tokens.size - 2)
  last.kind is :length(..) | :unclear_length(_)
    or numbers.is_numeric(last.text)
    or numbers.is_misspelled(last.text)
    or is_unit(last.text) and (count is "a" | "an" | ")" or numbers.is_numeric(count))
}

// Whether the tokens after a length give another number for it, as in "ten days (12)".
fn contradicts(rest: [Token], count: Size) -> Bool {
  if text_at(rest, 0) != "(" { return false }
  close = rest.find_where(token => token.text == ")") else return false
  aside = rest[1..close].map(token => token.text[..])
  not aside.is_empty() and number_start(rest[1..close]) == 0 and numbers.value(aside) != count
}

fn is_the_day(length: [Token]) -> Bool {
  length.map(token => token.text[..]) is ["the", "day"]
    | ["the", "business" | "working" | "calendar", "day"]
}

pub fn is_unit(word: Str) -> Bool {
  word.trim_suffix("s") is "day" | "week" | "hour" | "month" | "year" | "weekday" | "workday"
    or word.trim_suffix("s") is "fortnight" | "hr" | "wk" | "mo" | "yr"
}

fn unit_of(noun: Str, qualifiers: [Token]) -> Unit? {
  is_business = qualifiers.any(token => token.text[..] is "business" | "working")
  is_calendar = qualifiers.any(token => token.text == "calendar")
  match (noun, is_business, is_calendar) {
    ("day", false, false) => :days
    ("day", true, false) => :business_days
    ("day", false, true) => :calendar_days
    ("week", false, _) => :weeks
    else => none
  }
}

fn length_of(count: Size?, unit: Unit?) -> Kind {
  known_unit = unit else return :unclear_length(:unknown_unit)
  known_count = count else return :unclear_length(:unclear_number)
  :length(known_count, known_unit)
}

// Where the number at the end of the tokens starts. It takes in all of "five (5) to ten (10)".
pub fn number_start(tokens: [Token]) -> Size {
  var start = tokens.size
  for at in reverse 0..tokens.size {
    word = tokens[at].text[..]
    if numbers.is_numeric(word) {
      start = at
    } else if word is not "(" | ")" | "and" | "or" | "to" | "a" | "-" | "–" {
      break
    } else if word == "a" and text_at(tokens, at + 1) == "hundred" {
      start = at
    }
  }

  start
}
