// Joins the words of each date, length of time and idiom in a sentence into one token.
import ./counting { Unit }
import ./numbers
import ./words { Kind, Token, as_written, text_at }
import ./written_dates

// Each idiom becomes the one word that it means. Where one starts another, the longer is first.
const idioms: List<(List<Text>, Text)> = [
  ("on or before", "by"),
  ("at or before", "by"),
  ("on or prior to", "by"),
  ("no later than", "by"),
  ("not later than", "by"),
  ("on or after", "after"),
  ("no earlier than", "after"),
  ("not earlier than", "after"),
  ("no sooner than", "after"),
  ("later than", "after"),
  ("subsequent to", "after"),
  ("following", "after"),
  ("prior to", "before"),
  ("earlier than", "before"),
  ("ahead of", "before"),
  ("in advance of", "before"),
  ("preceding", "before"),
  ("on or about", "about"),
  ("the same day as", "at"),
  ("later of", "whichever"),
  ("earlier of", "whichever"),
].map(((idiom, meaning)) => (idiom.words().map(word => "{word}"), "{meaning}"))

// These make a window of a period before an event.
const window_leads: [Str; 9] = [
  "within", "during", "at most", "no more than", "not more than", "no earlier than",
  "not earlier than", "no sooner than", "not sooner than",
]

const longest_lead = 3

pub fn join(sentence: [Token]) -> List<Token> {
  join_windows(join_lengths(join_dates_and_idioms(sentence)))
}

// Whether the token is a date or a length of time.
pub fn is_timing(token: Token) -> Bool { token.kind is not :word | :mark }

// Where "before" or "after" belongs, for the length at this position.
pub fn side_position(tokens: [Token], at: Size) -> Size {
  if text_at(tokens, at + 1) == "period" { at + 2 } else { at + 1 }
}

fn joined(tokens: [Token], kind: Kind, text: Str = "") -> Token {
  span = tokens[0].span.through(tokens[tokens.size - 1].span)
  Token { kind, text, written: as_written(tokens), span }
}

fn join_dates_and_idioms(sentence: [Token]) -> List<Token> {
  var tokens = List<Token>(), rest = sentence
  while rest.first() is some(first) {
    if written_dates.read(rest) is some((kind, size)) {
      tokens.push(joined(rest[..size], kind))
      rest = rest[size..]
    } else if idioms.first_where(((idiom, _)) => starts_with(rest, idiom))
        is some((idiom, meaning)) {
      tokens.push(joined(rest[..idiom.size], :word, meaning))
      rest = rest[idiom.size..]
    } else {
      tokens.push(first)
      rest = rest[1..]
    }
  }

  tokens
}

fn starts_with(tokens: [Token], idiom: [Text]) -> Bool {
  every at, word in idiom { text_at(tokens, at) == word }
}

fn join_lengths(sentence: [Token]) -> List<Token> {
  var tokens = List<Token>()
  for at, token in sentence {
    tokens.push(token)
    if length_at_end(tokens, text_at(sentence, at + 1)) is some((kind, start)) {
      length = tokens.split_off(start)
      tokens.push(joined(length, kind))
    }
  }

  tokens
}

fn join_windows(sentence: [Token]) -> List<Token> {
  var tokens = List<Token>()
  for at, token in sentence {
    if token.kind is :length(count, unit)
        and text_at(sentence, side_position(sentence, at)) == "before"
        and lead_start(tokens, window_leads) is some(start) {
      lead = tokens.split_off(start)
      tokens.push(joined(lead + [token], :window(count, unit)))
    } else {
      tokens.push(token)
    }
  }

  tokens
}

// If the tokens end with one of these leads, returns the position where it starts. It goes by what
// was written, since "no earlier than" and "later than" have both become "after".
fn lead_start(tokens: [Token], leads: [Str]) -> Size? {
  end = 1 + (try tokens.find_last_where(token => not is_filler(token.text)))
  for start in max(end - longest_lead, 0)..end {
    if leads.has(as_written(tokens[start..end]).lower_ascii()) { return start }
  }

  none
}

// What can stand between a lead and its length, as in "within a period of five days".
fn is_filler(word: Str) -> Bool { word is "the" | "a" | "last" | "final" | "period" | "of" }

// If the tokens end with a length of time, returns it with the position where it starts.
fn length_at_end(tokens: [Token], next: Str) -> (Kind, Size)? {
  var number_end = tokens.size - 1
  noun = tokens[number_end].text.trim_suffix("s")
  if noun is not "day" | "week" | "hour" | "month" | "year" { return none }

  while text_at(tokens, number_end - 1) is "business" | "working" | "calendar" | "-" {
    number_end -= 1
  }

  unit = unit_of(noun, tokens[number_end..])
  start = number_start(tokens[..number_end])
  is_directed = next is "after" | "before"
  if start < number_end {
    // "A 30 year loan" isn't a deadline.
    if unit is none and not is_directed and text_at(tokens, start - 1) != "within" { return none }
    return (
      length_of(numbers.value(tokens[start..number_end].map(token => token.text[..])), unit),
      start,
    )
  }

  article = text_at(tokens, start - 1)
  is_one = article == "a" or article is "the" | "next" and noun == "day"
  if is_one and (is_directed or text_at(tokens, start - 2) == "within") {
    return (length_of(if text_at(tokens, start - 2) == "half" { none } else { 1 }, unit), start - 1)
  }

  if is_directed { (length_of(none, unit), start) } else { none }
}

fn unit_of(noun: Str, qualifiers: [Token]) -> Unit? {
  is_business = qualifiers.any(token => token.text[..] is "business" | "working")
  is_calendar = qualifiers.any(token => token.text == "calendar")
  match (noun, is_business, is_calendar) {
    ("day", false, false) => :days
    ("day", true, false) => :business_days
    ("day", false, true) => :calendar_days
    ("week", false, _) => :weeks
    else => none
  }
}

fn length_of(count: Size?, unit: Unit?) -> Kind {
  known_unit = unit else return :unclear_length(:unknown_unit)
  known_count = count else return :unclear_length(:unclear_number)
  :length(known_count, known_unit)
}

// Where the number at the end of the tokens starts. It takes in all of "five (5) to ten (10)".
fn number_start(tokens: [Token]) -> Size {
  var start = tokens.size
  for at in reverse 0..tokens.size {
    word = tokens[at].text[..]
    if numbers.is_numeric(word) {
      start = at
    } else if word is not "(" | ")" | "and" | "or" | "to" | "a" | "-" | "–" {
      break
    } else if word == "a" and text_at(tokens, at + 1) == "hundred" {
      start = at
    }
  }

  start
}
