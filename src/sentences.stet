// Splits wording into sentences, whether it's written as paragraphs, wrapped lines or a list.
import ./aliases { Alias }
import ./clauses { has_verb, means_done }
import ./numbers
import ./phrases
import ./words { Token, text_at }
import ./written_dates

// The tokens of each sentence, without its line breaks and its final punctuation.
pub fn sentences_of(wording: Str, known: [Alias] = []) -> List<List<Token>> {
  tokens = aliases.join(words.tokens_of(wording), known)
  var sentences = List<List<Token>>(), sentence = List<Token>()
  for at, token in tokens {
    if token.text[..] is not "." | "!" | "?" | "\n" {
      sentence.push(token)
    } else if not sentence.is_empty() and not goes_on(sentence, token.text, tokens[at + 1..]) {
      sentences.push(replace(edit sentence, []))
    }
  }

  if not sentence.is_empty() { sentences.push(sentence) }
  sentences
}

// Whether a sentence carries on past a mark that could end it.
fn goes_on(sentence: [Token], mark: Str, rest: [Token]) -> Bool {
  next = rest.first() else return false
  last = text_at(sentence, sentence.size - 1)
  if next.text == "\n" { return false }
  match mark {
    "." => is_abbreviation(last) and not is_capitalized(next)
      or (last == "m" or is_short_weekday(last)) and written_dates.read(rest) is not none
      or last is "a" | "p" and next.text == "m"
      or last == "m" and (phrases.is_time_zone(next.text) or next.written == "ON")
    "\n" => is_left_hanging(last)
      or awaits_timing(last) and is_bare_timing(rest)
      or next.text[..] is "day" | "days" | "business" | "calendar" | "week" | "weeks"
      or next.written[0] is 'a'..='z' and sentence.any(token => is_capitalized(token))
    else => false
  }
}

fn is_capitalized(token: Token) -> Bool { token.written[0] is 'A'..='Z' }

fn is_abbreviation(word: Str) -> Bool {
  word is "a" | "p" | "m" | "no" | "st" | "inc"
    or word.size <= 4 and written_dates.month(word) is not none
}

// A line can end with such a word, or break off there just before its date or period.
fn awaits_timing(word: Str) -> Bool {
  word is ":" | "last" | "final" | "occur" | "happen" | "place" | "close" or means_done(word)
}

// Whether the tokens start with a timing that has no task of its own on its line.
fn is_bare_timing(tokens: [Token]) -> Bool {
  end = tokens.find_where(token => token.text[..] is "." | "\n") else tokens.size
  line = phrases.join(tokens[..end])
  line.first() is some(first)
    and phrases.is_timing(first)
    and not has_verb(line)
    and not line.any(token => token.text == ":")
}

fn is_short_weekday(word: Str) -> Bool {
  written_dates.weekday(word) is not none and not word.ends_with("day")
}

// Whether no sentence would end with this word.
fn is_left_hanging(word: Str) -> Bool {
  word is "," | "the" | "a" | "an" | "and" | "or" | "is" | "are" | "be" | "due" | "shall" | "must"
    or word is "within" | "after" | "before" | "of" | "from" | "prior" | "to" | "than" | "on" | "by"
    or word is "during" | "most"
    or numbers.is_numeric(word) and not word[0].is_digit()
    or written_dates.month(word) is not none
}
