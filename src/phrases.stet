// Joins the words of each date, length of time and idiom in a sentence into one token.
import ./idioms
import ./lengths
import ./lexicon { joins_amounts }
import ./numbers
import ./period_starts
import ./windows
import ./words { Token, joined }
import ./written_dates

// Dates come first, so that a year isn't taken for a part of the next number.
pub fn join(sentence: [Token]) -> List<Token> {
  var tokens = windows.join(lengths.join(join_dates_and_idioms(sentence)))
  period_starts.mark_unrecognized(edit tokens)
  tokens
}

fn join_dates_and_idioms(sentence: [Token]) -> List<Token> {
  var tokens = List<Token>(), rest = sentence
  while rest.first() is some(first) {
    if written_dates.read(rest) is some((kind, size)) {
      is_day_first = size > 1 and (first.text == "the" or first.text[0].is_digit())
      is_choice = is_day_first and ends_with_another_day(tokens)
      tokens.push(joined(rest[..size], if is_choice { :unclear_date(:choice) } else { kind }))
      rest = rest[size..]
    } else {
      rest = idioms.read_next(edit tokens, rest)
    }
  }

  tokens
}

// As in "5 or 9 February 2027", given the tokens before the 9.
fn ends_with_another_day(tokens: [Token]) -> Bool {
  tokens is [.., day, joint]
    and joins_amounts(joint.text)
    and numbers.digits_value(day.text) is some(1..=31)
}
