// Tells what a period is counted from, so that in "one month from May 3, 2027" the date is never
// shown as the deadline. That's asked from both ends: of a length, whether a start follows it, and
// of a date, whether anything like a length comes before it.
import ./lengths { is_unit }
import ./lexicon { pads_length }
import ./numbers
import ./words { Token, text_at }

// Whether the words after a length say what it's counted from, given those on either side of it.
pub fn follows_length(before: [Token], after: [Token]) -> Bool {
  if text_at(after, 0) is "after" | "before" { return true }
  if is_rate(before) { return false }
  at = match after.first_items(3).map(token => token.text[..]) {
    ["(", "s", ")"] => 3
    ["period", ..] | [",", "beginning" | "starting" | "commencing", ..] => 1
    else => 0
  }

  match text_at(after, at) {
    "after" | "before" => true
    // "For one year from closing" is how long something lasts.
    "from" if not before.last_items(2).any(token => token.text == "for") => true
    "from" | "beginning" | "starting" | "commencing" =>
      after[at + 1..].first_where(token => not pads_length(token.text))?.is_date() == true
    else => false
  }
}

// How many of the tokens after a length that can't be counted belong to it, through the date that
// it runs from.
pub fn size_after_uncounted(after: [Token]) -> Size {
  if after.find_where(token => token.is_timing()) is some(at) and after[at].is_date() {
    at + 1
  } else {
    0
  }
}

// Where a length wasn't even recognized, it has no token to take in its start. So that date is made
// unclear itself.
pub fn mark_unrecognized(edit tokens: List<Token>) {
  for at in 0..tokens.size {
    if tokens[at].kind is :date(_) and starts_unrecognized(tokens[..at], tokens[at + 1..]) {
      tokens[at].kind = :unclear_date(:unclear_number)
    }
  }
}

// As in "a reasonable time from May 3, 2027" and "from May 3, 2027 for one month", given the tokens
// on either side of the date.
fn starts_unrecognized(before: [Token], after: [Token]) -> Bool {
  lead = before[..from_position(before) else return false].last_items(4)
  if lead.any(token => is_price(token.text) or token.kind is :length(..)) { return false }
  lead.any(token => hints_at_length(token))
    or text_at(after, 0) == "for" and after.first_items(4).any(token => is_unit(token.text))
}

// If the tokens end with "from", "from and including" or the "of" of "within ... of", and any
// padding, returns that word's position.
fn from_position(tokens: [Token]) -> Size? {
  is_within = tokens.last_items(5).any(token => token.text == "within")
  at = try tokens.find_last_where(token => {
    token.text == "of" and is_within
      or not pads_length(token.text) and token.text[..] is not "and" | "including"
  })

  if tokens[at].text[..] is "from" | "of" { at } else { none }
}

fn hints_at_length(token: Token) -> Bool {
  word = token.text[..]
  token.kind is :unclear_length(_)
    or is_unit(word)
    or word is "_" | "time" | "quarter" | "minutes"
    or numbers.is_numeric(word)
}

// As in "$50 a day from", given the words before "day".
fn is_rate(before: [Token]) -> Bool {
  text_at(before, before.size - 1) == "a"
    and before.last_items(3).any(token => is_price(token.text))
}

fn is_price(word: Str) -> Bool { word.starts_with("$") or word == "dollars" }
