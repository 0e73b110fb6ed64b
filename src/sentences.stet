// Splits wording into sentences, whether it's written as paragraphs, wrapped lines or a list.
import ./aliases { Alias }
import ./line_breaks { Line, Vocabulary }
import ./times_of_day { is_time_zone }
import ./words { Token, text_at }
import ./written_dates

// The tokens of each sentence, without its line breaks and its final punctuation.
pub fn sentences_of(wording: Str, known: [Alias] = []) -> List<List<Token>> {
  tokens = words.tokens_of(wording)
  vocabulary = Vocabulary(tokens, known)
  var sentences = List<List<Token>>(), start = 0
  for at in 0..=tokens.size {
    if at == tokens.size or (text_at(tokens, at - 1), text_at(tokens, at)) == ("\n", "\n") {
      sentences += in_paragraph(tokens[start..at], vocabulary)
      start = at
    }
  }

  sentences.map(sentence => aliases.join(sentence, known))
}

// Full stops are found first, with no regard to where the lines break.
fn in_paragraph(tokens: [Token], vocabulary: Vocabulary) -> List<List<Token>> {
  items = item_starts(tokens)
  var sentences = List<List<Token>>(), passage = List<Line>(), is_at_margin = true
  for at, token in tokens {
    if token.text == "\n" {
      is_at_margin = true
    } else if token.text[..] is not "." | "!" | "?" {
      if passage.is_empty() or is_at_margin {
        passage.push(Line { is_at_margin, is_item: items.has(at) })
      }

      passage[passage.size - 1].tokens.push(token)
      is_at_margin = false
    } else if passage.last() is some(line)
        and not goes_on(line.tokens, token.text, tokens[at + 1..]) {
      // What follows a label such as "1." is still at the start of its line.
      is_at_margin = line.is_at_margin and line.tokens is [only] and place_of(only.text) is not none
      sentences += line_breaks.sentences_in(replace(edit passage, []), true, vocabulary)
    }
  }

  if not passage.is_empty() {
    sentences += line_breaks.sentences_in(passage, false, vocabulary)
  }

  sentences
}

// Whether a sentence carries on past a mark that could end it.
fn goes_on(before: [Token], mark: Str, after: [Token]) -> Bool {
  rest = after.first_items(3 * longest_date).filter(token => token.text[..] is not "\n" | ".")
  next = rest.first() else return false
  last = text_at(before, before.size - 1)
  if mark != "." { return false }
  if written_dates.read(rest) is some((_, size)) {
    // In "Showings end at 5 p.m. March 5, 2027 is the deadline", the date starts a sentence.
    starts_sentence = (text_at(rest, size), text_at(rest, size + 1)) == ("is", "the")
    if is_short_weekday(last) or last == "m" and not starts_sentence { return true }
  }

  next.written[..] is "," | "at" and is_short_weekday(last)
    or is_abbreviation(last) and not next.is_capitalized()
    or last is "a" | "p" and next.text == "m"
    or last == "m" and (is_time_zone(next.text) or next.written == "ON")
}

// In tokens, as in "Friday, the 5th day of March, 2027".
const longest_date = 9

fn is_abbreviation(word: Str) -> Bool {
  word is "a" | "p" | "m" | "no" | "st" | "inc" | "hr" | "hrs" | "wks" | "mos" | "yr" | "yrs"
    or word.size <= 4 and written_dates.month(word) is not none
}

fn is_short_weekday(word: Str) -> Bool {
  written_dates.weekday(word) is not none and not word.ends_with("day")
}

// The positions of the bullets and labels that start a list's items. A wrapped line may start with
// a dash or a number too, so another line has to have the same bullet or the next label, unless
// it's as plain as "1. Survey" or "- Survey" below a word with no capital.
fn item_starts(paragraph: [Token]) -> Set<Size> {
  var found = List<(Size, Text, Int?)>(), counts = Map<(Text, Int?), Int>()
  for at in 0..paragraph.size {
    if text_at(paragraph, at - 1) is not "" | "\n" { continue }
    (style, place) = marker_at_start(paragraph[at..]) else continue
    counts.increment((style, place))
    found.push((at, style, place))
  }

  Set.of(found.filter_map(((at, style, place)) => {
    has_fellow = match place {
      some(number) => counts.has((style, some(number - 1))) or counts.has((style, some(number + 1)))
      none => counts.get((style, place)) != 1
    }

    is_plain = (place is none or (style[..], place) is (".", some(1)))
      and paragraph.get(at - 2)?.is_capitalized() == false
      and paragraph.get(at + if place is none { 1 } else { 2 })?.is_capitalized() == true
    if has_fellow or is_plain { at } else { none }
  }))
}

// The bullet that a line starts with, or else its label's punctuation and its place in its list.
fn marker_at_start(line: [Token]) -> (Text, Int?)? {
  first = line[0]
  if text_at(line, 2) == "m" { return none }  // It's "A.M."
  at = if first.text == "(" { 1 } else { 0 }
  if text_at(line, at + 1) is "." | ")" and place_of(text_at(line, at)) is some(place) {
    return (line[at + 1].text, place)
  }

  if first.text[0].is_digit() and first.text.has('.') { return ("1.1", none) }
  if first.kind is :mark and first.text[..] is not "\n" | "(" | ")" | "\"" | "'" | "‘" | "&" | "_" {
    (first.text, none)
  } else {
    none
  }
}

// Of a label such as "3", "c" or "iii".
fn place_of(label: Str) -> Int? {
  if ["i", "ii", "iii", "iv", "v", "vi", "vii", "viii"].find(label) is some(at) { return at + 1 }
  if label.size == 1 and label[0].is_letter() { return Int(label[0]) - Int('a') + 1 }
  if label.size <= 3 { label.to_int() } else { none }
}
