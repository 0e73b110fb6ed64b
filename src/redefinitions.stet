// Finds each of the office's names that an offer defines as something else, as in `"Effective Date"
// means the day on which the lender approves`.
import ./lexicon { is_article, leads_to_event }
import ./names
import ./phrases
import ./words { Landmark, Token, text_at, word_set }

const acceptance_words = word_set("acceptance accept accepts accepted ratified ratification")
const closing_words = word_set("closing close closes closed consummation deed title")
const signing_words = word_set("""
  sign signs signed signing signature signatures execute executes executed execution
  """)

// These bring in nobody and nothing but the parties and their own papers.
const plain_words = word_set("""
  date dates day time on at upon by of to in as and or which when that whichever is are was be been has
  have had shall deemed it them occurs takes place last later latest final both each either one other mutual
  mutually fully full party parties party's buyer buyers buyer's seller sellers seller's purchaser
  hereto hereof herein offer agreement contract counteroffer counter-offer copy writing written initials
  initialed deliver delivers delivered delivery receives received receipt notice communicated purchase
  shown above below does so
  """)

// These are plain only where closing is meant.
const sale_words = word_set("""
  sale transaction property escrow documents recorded recording transfer transfers transferred
  conveyed passes completed
  """)

// Marks each use of such a name, wherever its definition stands.
pub fn mark(edit sentences: List<List<Token>>) {
  var redefined = Set<Text>()

  // One name may be defined by another.
  loop {
    count = redefined.size
    for sentence in sentences {
      for at, token in sentence {
        landmark = token.stands_for else continue
        if meaning_of(sentence, at) is some(meaning)
            and not describes(meaning, landmark, redefined) {
          redefined.add(names.own_key(token))
        }
      }
    }

    if redefined.size == count { break }
  }

  for edit sentence in sentences {
    for edit token in sentence {
      token.is_redefined = token.stands_for is not none and redefined.has(names.own_key(token))
    }
  }
}

// Whether the words mention the event or the parties' signing, and nothing that's foreign to it.
fn describes(meaning: [Token], landmark: Landmark, redefined: Set<Text>) -> Bool {
  var is_mentioned = false
  for token in meaning {
    word = token.text[..]
    is_event = match (token.stands_for, landmark) {
      (some(listed), _) => listed == landmark and not redefined.has(names.own_key(token))
      (none, :acceptance) => acceptance_words.has(word) or signing_words.has(word)
      (none, :closing) => closing_words.has(word) or signing_words.has(word)
    }

    is_plain = token.kind is :mark
      or is_article(word)
      or plain_words.has(word)
      or landmark is :closing and sale_words.has(word)
    if not is_event and not is_plain { return false }
    is_mentioned = is_mentioned or is_event
  }

  is_mentioned
}

// The words that define the name at this position, if any do.
fn meaning_of(sentence: [Token], at: Size) -> List<Token>? {
  is_quoted = is_quote(text_at(sentence, at - 1))
  before = sentence[..if is_quoted { at - 1 } else { at }]
  lead = before.find_last_where(token => not is_article(token.text)) else -1
  if is_quoted and text_at(before, lead) == "(" { return day_before_term(before[..lead]) }

  // As in "the day on which the lender approves is the Effective Date".
  if text_at(before, lead) is "is" | "be" and starts_with_a_day(before) {
    return without_timing(phrases.join(before))
  }

  // It isn't defined in "the Lease Effective Date means" or "ten days after the Effective Date is".
  // After "than" or "until" it may still be, since a doubt takes its date away.
  is_part = not is_quoted and lead == at - 1 and names.read(before.last_items(1)) is not none
  if is_part and text_at(before, lead) != "term" or leads_to_event(text_at(before, lead)) {
    return none
  }

  verb_at = at + 1 + (try sentence[at + 1..].find_where(token => not is_aside(token.text)))
  rest = sentence[verb_at + 1..]
  match (sentence[verb_at].text[..], text_at(rest, 0)) {
    ("means" | "mean", _) => first_part(rest)
    ("refers" | "refer", "to") | ("is" | "be", "defined") => first_part(rest[1..])
    // "Settlement is the day after inspection" and "settlement is upon funding" only say when that
    // is.
    ("is" | "be" | ":" | "occur" | "occurs", next)
      if starts_with_a_day(rest)
        or is_quoted and names.read(rest) is not none
        or next == "upon" and sentence[at].stands_for is some(:acceptance) =>
          without_timing(first_part(rest))
    else => none
  }
}

fn is_quote(word: Str) -> Bool { word is "\"" | "'" | "‘" }

// What can stand between a name and its verb, as in `", as used in this offer, shall`.
fn is_aside(word: Str) -> Bool {
  is_quote(word)
    or word is "," | "date" | "as" | "used" | "in" | "herein" | "for" | "purposes" | "of"
    or word is "the" | "this" | "offer" | "agreement" | "contract" | "shall" | "will"
}

// As "the day on which", "the loan approval date" and "when" do.
fn starts_with_a_day(tokens: [Token]) -> Bool {
  if text_at(tokens, 0) is "when" | "deemed" { return true }
  (_, size) = names.read(tokens) else return false
  tokens[0].text == "the"
    and tokens[1].text != "same"
    and tokens[..size].any(token => token.text[..] is "date" | "day")
}

// Leaves out another statement that follows, as in "..., and inspection is due ten days later".
fn first_part(tokens: [Token]) -> List<Token> {
  words = phrases.join(tokens)
  for at, token in words {
    is_joint = token.text == "," and text_at(words, at + 1) == "and"
    if token.text == ";" or is_joint and words[at..].any(later => starts_anew(later)) {
      return words[..at]
    }
  }

  words
}

fn starts_anew(token: Token) -> Bool { token.is_timing() or token.text == "means" }

// As in `the day on which the lender approves (the "Effective Date")`, given the words before "(".
fn day_before_term(tokens: [Token]) -> List<Token>? {
  // It doesn't reach back past another term.
  words = phrases.join(tokens[(tokens.find_last_where(token => token.text == "\"") else -1) + 1..])
  start = try words.find_last_where(token => token.text[..] is "date" | "day" | "upon" | "when")
  without_timing(words[start..])
}

fn without_timing(words: [Token]) -> List<Token>? {
  if words.any(token => token.is_timing()) { none } else { copy words }
}
