// Splits wording into words and punctuation marks.
import unicode
import ./counting { Unit }
import ./days { Day }
import ./limits { Pick }
import ./offer { Flaw }
import ./written_dates

// A range of bytes in the wording.
pub data Span { start: Size, end: Size }

pub fn Span.through(self, last: Span) -> Span { Span { start: @start, end: last.end } }

// This module only finds words and marks. The module `phrases` joins them into the other kinds.
pub type Kind =
  | word
  | mark
  | length(Size, Unit)
  | window(Size, Unit)  // A length with its lead, as "within five days" is when "before" follows.
  | unclear_length(Flaw)
  | date(Day)
  | unclear_date(Flaw)

// The two events that every offer has.
pub type Landmark = acceptance | closing

// An idiom is read as one word, as "no later than" is read as "by". This is what else it says.
pub type Sense =
  | literal           // It's no idiom.
  | synonym           // It says no more than that word, as with "following" and "on or before".
  | no_later_than     // This "by" can start a cap, or lead a length.
  | no_later_than_at  // This one can start a cap, but a number after it is a time of day.
  | by_when           // It starts with "by" itself, but can't say who, as in "by or at".
  | no_earlier_than   // This "after" can start a floor, and so can a window that it leads.
  | later_than        // This "after" plainly leaves out the day itself.
  | earlier_than      // So does this "before".
  | on_or_after       // It leads a length as "after" does, which "following" doesn't.
  | prior_to          // It leads a length as "before" does, which "preceding" doesn't.
  | opens(Pick)       // This "whichever" comes before its options, as "later of" does.
  | contraction       // This "not" has a verb in it, as "isn't" does.
  | the_day           // This length is "the day" or "the business day", with any "during".

pub data Token {
  kind: Kind,
  // The word that it's read as, in lower case and with plain quotes and apostrophes. A date or a
  // length has none.
  text: Text,
  sense: Sense = :literal,
  // Use this only to show a name or to tell capitals, and never for what the token means.
  written: Text,
  span: Span,
  // It's the whole of a name that the office lists for this event. See the module `aliases`.
  stands_for: Landmark? = none,
  // The offer defines that name as something else. See the module `redefinitions`.
  is_redefined: Bool = false,
}

// Makes one token of several.
pub fn joined(tokens: [Token], kind: Kind, text: Str = "", sense: Sense = :literal) -> Token {
  span = tokens[0].span.through(tokens[tokens.size - 1].span)
  Token { kind, text, sense, written: as_written(tokens), span }
}

// Whether it's a date or a length of time.
pub fn Token.is_timing(self) -> Bool { @kind is not :word | :mark }

pub fn Token.is_date(self) -> Bool { @kind is :date(_) | :unclear_date(_) }

// Whether it's the usual word for that event, or one of the office's. It may still be only a part
// of a name.
pub fn Token.is_word_for(self, landmark: Landmark) -> Bool {
  @text == landmark.name or @stands_for == landmark
}

pub fn Token.is_capitalized(self) -> Bool { @written[0] is 'A'..='Z' }

// The text of a token, or "" past either end.
pub fn text_at(tokens: [Token], at: Int) -> Str {
  if 0 <= at < tokens.size { tokens[at].text } else { "" }
}

// The same, but "" for an idiom, so that "by" is only the word itself.
pub fn literal_at(tokens: [Token], at: Int) -> Str {
  if 0 <= at < tokens.size and tokens[at].sense is :literal { tokens[at].text } else { "" }
}

// The tokens that follow a phrase.
pub fn after(tokens: [Token], phrase: Span) -> [Token] {
  tokens[tokens.partition_point(token => token.span.start < phrase.end)..]
}

pub fn Span.holds(self, offset: Size) -> Bool { @start <= offset < @end }

// The tokens that aren't in any of the spans, which are in the order of the wording.
pub fn without(tokens: [Token], spans: [Span]) -> List<Token> {
  tokens.filter(token => {
    next = spans.partition_point(span => span.end <= token.span.start)
    not (spans.get(next) is some(span) and span.holds(token.span.start))
  })
}

pub fn as_written(tokens: [Token]) -> Text {
  unwrapped(tokens.map(token => token.written).join(" "))
}

// Without the line break in a word that's wrapped at its hyphen.
fn unwrapped(written: Str) -> Text { written.replace("-\r\n", "-").replace("-\n", "-") }

// A line break is a mark. Other white space is left out.
pub fn tokens_of(wording: Str) -> List<Token> {
  var tokens = List<Token>(), start = 0
  while wording.bytes.decode_char(start) is some((first, size)) {
    is_word = is_word_char(first) or first == '$' or starts_number(wording, start)
    end = if is_word { word_end(wording, start + size) } else { start + size }
    if first == '\n' or not (first.is_space() or unicode.is_default_ignorable(first)) {
      written = wording[start..end]
      kind: Kind = if is_word { :word } else { :mark }
      text = if is_word { plain(unwrapped(written)) } else { plain(written) }
      tokens.push(Token { kind, text, written, span: Span { start, end } })
    }

    start = end
  }

  tokens
}

fn is_word_char(char: Char) -> Bool {
  unicode.is_letter(char) or unicode.category(char).label is "Nd" | "No" | "Mn" | "Mc"
}

// As in "#2", and in ".5", which mustn't be read as the end of a sentence and a 5.
fn starts_number(wording: Str, at: Size) -> Bool {
  is_point =
    wording[at] == '.' and wording.get(at - 1) is none | some(' ' | '\t' | '\n' | '(' | ':')
  (is_point or wording[at] == '#') and wording.get(at + 1) is some('0'..='9')
}

// Keeps "walk-through", "buyer's", "1.5" and "2027-01-08" whole, but splits "ten-day".
fn word_end(wording: Str, from: Size) -> Size {
  var end = from
  while wording.bytes.decode_char(end) is some((char, size)) {
    rest = if char == '-' { past_wrap(wording[end + size..]) } else { wording[end + size..] }
    if not is_word_char(char) and not joins(wording[..end], char, rest) { break }
    end = wording.size - rest.size
  }

  end
}

// A line may be wrapped at the hyphen in "walk-through", but "Repairs-" may also have a date below
// it.
fn past_wrap(rest: Str) -> Str {
  below = rest.trim_prefix("\r").strip_prefix("\n") else return rest
  (word, _) = unicode.split_prefix_where(below, unicode.is_letter)
  if word.is_empty() or written_dates.month(word.lower_ascii()) is not none { rest } else { below }
}

fn joins(before: Str, mark: Char, after: Str) -> Bool {
  (next, _) = unicode.split_prefix_where(after, is_word_char)
  if next.is_empty() { return false }
  match mark {
    '\'' | '’' => true
    '-' | '‐' | '‑' => next.lower_ascii() is not "day" | "days" | "week" | "business" | "calendar"
    '.' | ',' | '/' | ':' | '–' => before[before.size - 1].is_digit() and next[0].is_digit()
    else => false
  }
}

fn plain(written: Str) -> Text {
  if written.is_ascii() { return written.lower_ascii() }
  if written is "“" | "”" { return "\"" }
  unicode.lower(unicode.nfc(written)).replace("’", "'").replace("‐", "-").replace("‑", "-")
}

pub fn word_set(list: Str) -> Set<Text> { Set.of(list.words().map(word => "{word}")) }
