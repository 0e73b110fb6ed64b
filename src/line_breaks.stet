// Tells a line break that ends a heading, a list's item or a line of its own from one that only
// wraps a sentence.
import ./aliases { Alias }
import ./clauses { clauses_of }
import ./lexicon { is_article, leads_to_own_day }
import ./names
import ./numbers
import ./phrases
import ./verbs {
  has_sentence_verb, has_verb, is_light_verb, is_modal, is_sentence_verb, means_done,
}
import ./words { Token, text_at }
import ./written_dates

// The part of a line that's in one passage, which runs to a full stop or to its paragraph's end.
pub data Line {
  tokens: List<Token> = [],
  // No other passage comes before it on its line.
  is_at_margin: Bool,
  // It starts an item of a list.
  is_item: Bool,
}

// How many tokens on each side of a break are looked at, so that a long sentence is read quickly.
const reach = 60

// The office's names, and each two words with capitals that the offer has side by side on a line.
pub type Vocabulary { known: List<Alias>, pairs: Set<Text> }

pub fn Vocabulary.new(offer: [Token], known: [Alias]) -> Vocabulary {
  var pairs = Set<Text>()
  for at in 1..offer.size {
    if offer[at - 1].is_capitalized() and offer[at].is_capitalized() {
      pairs.add(names.spelling(offer[at - 1..at + 1]))
    }
  }

  Vocabulary { known, pairs }
}

fn Vocabulary.has_name_with(self, first: Token, second: Token) -> Bool {
  pair = names.spelling([first, second])
  is_name_word(second) and (@pairs.has(pair) or @known.any(alias => alias.spelling.contains(pair)))
}

fn Vocabulary.phrases_of(self, tokens: [Token]) -> List<Token> {
  phrases.join(aliases.join(tokens, @known))
}

// The sentences of a passage. If it has a full stop, the lines above that are one sentence, back to
// a line that plainly starts one. Any other line stands by itself, unless it plainly goes on.
pub fn sentences_in(
  lines: [Line],
  has_full_stop: Bool,
  vocabulary: Vocabulary,
) -> List<List<Token>> {
  var runs = List<Line>()
  for line in lines {
    if edit runs.last() is some(above) and goes_on(above.tokens, line, vocabulary) {
      above.tokens.extend(line.tokens)
    } else {
      runs.push(line)
    }
  }

  var start = runs.size - 1
  while has_full_stop
      and start > 0
      and not starts_sentence(runs[start - 1], runs[start..], vocabulary) {
    start -= 1
  }

  runs[..start].map(run => run.tokens) + [runs[start..].flat_map(run => run.tokens)]
}

// Whether a line plainly goes on from the words above it, even if no full stop follows.
fn goes_on(above: [Token], line: Line, vocabulary: Vocabulary) -> Bool {
  (last, next) = (above[above.size - 1], line.tokens[0])
  if is_left_hanging(text_at(above, above.size - 2), last.text) { return true }
  if line.is_item { return false }
  is_known_name = vocabulary.has_name_with(last, next)
  awaits_timing(last.text) and is_bare_timing(line.tokens)
    or only_continues(next.text) and text_at(line.tokens, 1) != ":"
    or is_lower_case(next) and above.any(token => token.is_capitalized())
    or is_known_name and names.read(above)?.1 == above.size
    or (is_known_name or ends_inside_name(above, next))
      and not starts_statement(vocabulary.phrases_of(line.tokens.first_items(reach)), true)
}

// Whether the first of these lines starts the sentence that they end with a full stop.
fn starts_sentence(line_above: Line, lines: [Line], vocabulary: Vocabulary) -> Bool {
  if lines[0].is_item { return true }
  above = vocabulary.phrases_of(line_above.tokens.last_items(reach))
  below =
    vocabulary.phrases_of(lines.first_items(reach).flat_map(line => line.tokens).first_items(reach))
  could_part = not awaits_more(above) and (could_be_sentence(below) or is_lone_date(below))
  could_part
    and (has_opening_word(below)
      or is_heading(above, line_above.is_at_margin, below)
      or are_two_statements(above, below))
}

// As "Seller agrees" and "Buyer shall deliver" do.
fn awaits_more(words: [Token]) -> Bool {
  last = words[words.size - 1].text[..]
  last is ";" | "provided" | "agrees" | "agree" | "not"
    or is_modal(text_at(words, words.size - 2)) and is_light_verb(last)
}

fn is_lone_date(words: [Token]) -> Bool { words is [only] and only.kind is :date(_) }

// As "Deed at closing" and "Keys are due May 3, 2027" are, though no full stop is between them.
fn are_two_statements(above: [Token], below: [Token]) -> Bool {
  is_statement = has_verb_or_timing(above) or could_be_sentence(above) and mentions_time(above)
  if not is_statement or is_lone_date(below) or not is_complete(above, below[0]) { return false }
  ends_with_day(above) and below[0].is_capitalized()
    or starts_statement(below, is_lower_case(below[0]))
      and (has_own_subject(below) or not lacks_timing(above))
}

// No name goes on from a date or from "closing", as it may from the "Closing" of "Closing
// Statement".
fn ends_with_day(words: [Token]) -> Bool {
  last = words[words.size - 1]
  last.kind is :date(_) or ends_with_landmark(words) and not last.is_capitalized()
}

// Whether a verb or a label goes with the first timing, so that it can't be the line above's.
fn has_own_subject(words: [Token]) -> Bool {
  lead = words[..words.find_where(token => token.is_timing()) else words.size]
  has_sentence_verb(lead) or has_colon(lead) or text_at(words, 1) is ":" | "is"
}

// As "the fee is due at closing and Seller shall make repairs" does, for its last part.
fn lacks_timing(words: [Token]) -> Bool {
  ending = last_part(words)
  not mentions_time(if has_sentence_verb(ending) { ending } else { words })
}

fn last_part(words: [Token]) -> [Token] {
  words[(words.find_last_where(token => token.text[..] is "and" | ";") else -1) + 1..]
}

// As "The" and "Within" are, unless every word has a capital.
fn has_opening_word(words: [Token]) -> Bool {
  words[0].is_capitalized()
    and not (words[0].text == "in" and words.get(1)?.is_capitalized() == true)  // "Move In Date"
    and (words[0].text[..] is "the" | "this" | "all" | "any" or leads_to_main_clause(words[0].text))
    and words.any(token => is_sentence_verb(token) and not token.is_capitalized())
}

fn leads_to_main_clause(word: Str) -> Bool {
  word is "if" | "unless" | "when" | "once" | "should" | "in" | "within" | "during"
    or word is "after" | "before" | "upon" | "on" | "at" | "by"
}

// Whether a line is a heading or a form's field, and not the first words of the sentence below it.
// After another sentence on its line, only capitals can make it one.
fn is_heading(words: [Token], is_at_margin: Bool, below: [Token]) -> Bool {
  not has_verb_or_timing(words)
    and (stands_out(words, below) or is_at_margin and (is_label(words) or is_title(words, below)))
}

// As "OFFER TO PURCHASE" does, above ordinary text. The "HOA" of "HOA Documents" is too short.
fn stands_out(words: [Token], below: [Token]) -> Bool {
  is_in_capitals(words) and not is_in_capitals(below) and words[words.size - 1].text.size > 3
}

// As in "Deadlines:", or a row of dashes.
fn is_label(words: [Token]) -> Bool {
  words[words.size - 1].text == ":" or words.all(token => token.kind is not :word)
}

// As in "Important dates" and "Buyer: Jane Doe".
fn is_title(words: [Token], below: [Token]) -> Bool {
  first = words.first_where(token => token.kind is :word) else return false
  next = below[0]

  // "Earnest" goes on into "money is due".
  if first.is_capitalized() and not next.is_capitalized() and not next.is_timing() { return false }

  // As in "Buyer's Duties".
  if words.size == 2 and first.text.ends_with("'s") { return true }

  // As in "After Closing", unless "Seller shall" follows.
  if words.size == 2 and leads_to_main_clause(first.text) and ends_with_landmark(words) {
    return not is_party(next)
  }

  is_short_name = (is_name_word(first) or is_article(first.text))
    and words.split_where(token => token.text == "(")[0].count(token => is_lower_case(token)) <= 3
  (is_short_name or has_colon(words)) and not wraps_name(words, below)
}

// As "The Title" and "Objection is due" do. No name goes on with "Closing", or says a word twice.
fn wraps_name(above: [Token], below: [Token]) -> Bool {
  ends_inside_name(above, below[0])
    and not starts_with_landmark(below)
    and below[0].text != above[above.size - 1].text
}

// Whether the words can end a sentence. "If the loan fails", "..., and at closing" and "..., and
// the Inspection" can't.
fn is_complete(words: [Token], next: Token) -> Bool {
  if lacks_main_clause(words) { return false }
  ending = last_part(words)
  last = clauses_of(ending).last() else return true

  // "And no later than closing" is more likely a cap, unless Buyer or Seller comes next.
  if lacks_main_clause(ending) { return ending[0].text == "by" and not is_party(next) }
  could_be_one_name = words[words.size - 1].is_capitalized() or is_lower_case(next)
  not (could_be_one_name and names.read(last.tokens)?.1 == last.tokens.size)
}

fn lacks_main_clause(words: [Token]) -> Bool {
  comma = words.find_where(token => token.text == ",") else words.size
  (leads_to_main_clause(words[0].text) or words[0].is_timing())
    and not has_colon(words)
    and not has_sentence_verb(words[comma..])
}

// Whether the words start a statement of their own, and don't just finish a name, as "Report is
// delivered" and "Report and the survey is due" may. If the line above is likely to have ended in
// that name, even "Report is delivered on May 3, 2027" doesn't.
fn starts_statement(words: [Token], is_likely_a_name: Bool) -> Bool {
  start = words.find_where(token => token.text[..] is not "-" | "•" | "*" | "\"") else return false
  if words[start].is_timing() { return could_be_sentence(words[start..]) }
  (_, size) = names.read(words[start..]) else return false
  rest = words[start + size..]
  clause = rest[..rest.find_where(token => ends_clause(token.text)) else rest.size]
  is_timed = mentions_time(clause)
  if is_an_outcome(clause) { return is_timed and not is_likely_a_name }
  text_at(rest, 0) == ":"
    or is_timed and text_at(rest, 0) is not "dated" | "on" | "by" | "within"
    or clause.first() is some(verb) and is_sentence_verb(verb)
}

fn ends_clause(word: Str) -> Bool {
  word is "," | ";" | "(" | "and" | "or" | "but" | "if" | "unless" | "that" | "which"
}

// As in "is delivered" and "occurs", which may follow the event that a period is counted from.
fn is_an_outcome(words: [Token]) -> Bool {
  at = verbs.state_position(words)
    else return text_at(words, 0) is "occurs" | "happens" | "takes" | "ends" | "expires" | "begins"
  names.read(words[at..].first_items(1)) is not none or text_at(words, at) is "completed" | "done"
}

// They have a verb or a label, or are like "Keys at closing".
fn could_be_sentence(words: [Token]) -> Bool {
  has_sentence_verb(words)
    or has_colon(words)
    or is_name_word(words[0]) and mentions_time(words[1..])
}

// Whether the words have a date, a length, or a phrase such as "before the visit" or "at closing".
fn mentions_time(words: [Token]) -> Bool {
  any at, token in words {
    token.is_timing()
      or token.text[..] is "before" | "after"
      or leads_to_own_day(token.text) and starts_with_landmark(words[at + 1..])
  }
}

fn starts_with_landmark(words: [Token]) -> Bool {
  names.read(words) is some((name, _)) and name.is_landmark()
}

fn ends_with_landmark(words: [Token]) -> Bool {
  words is [.., lead, last] and not is_name_word(lead) and starts_with_landmark([last])
}

// As in "the Inspection" or "Buyer's Inspection", if the next word is "Report".
fn ends_inside_name(above: [Token], next: Token) -> Bool {
  lead = above.find_last_where(token => not token.is_capitalized() or leads_name(token.text))
    else return false
  leads_name(above[lead].text)
    and lead < above.size - 1
    and next.is_capitalized()
    and is_name_word(next)
    and not is_party(next)
}

// A line can end with such a word, or break off there just before its date or period.
fn awaits_timing(word: Str) -> Bool {
  word is ":" | "last" | "final" | "occur" | "happen" | "place" | "close" or means_done(word)
}

// Whether a line starts with a timing that has no task of its own there.
fn is_bare_timing(tokens: [Token]) -> Bool {
  line = phrases.join(tokens)
  line[0].is_timing() and not has_verb(line) and not has_colon(line)
}

// Whether no sentence would start with this word.
fn only_continues(word: Str) -> Bool {
  word is "day" | "days" | "business" | "calendar" | "week" | "weeks" | "period" | "provided"
    or word is "is" | "are" | "shall" | "must" | "of" | "than" | "and" | "or" | "but"
}

// Whether no sentence would end with this word.
fn is_left_hanging(previous: Str, word: Str) -> Bool {
  word is "," | "the" | "a" | "an" | "and" | "or" | "is" | "are" | "be" | "due" | "shall" | "must"
    or word is "within" | "after" | "before" | "of" | "from" | "prior" | "to" | "than" | "on" | "by"
    or word is "during" | "most" | "at" | "upon" | "until" | "for" | "with" | "this" | "written"
    or word is "if" | "unless" | "but" | "that" | "when" | "once" | "&" | "was" | "were"
    or (previous, word) is ("of", ":") | ("in", "no")
    or word.ends_with("'s")
    or numbers.is_numeric(word) and not word[0].is_digit()
    or written_dates.month(word) is not none
}

fn is_name_word(token: Token) -> Bool {
  token.kind is :word and (token.text[0].is_digit() or names.read([token]) is not none)
}

fn is_in_capitals(tokens: [Token]) -> Bool {
  tokens.all(token => token.written == token.written.upper_ascii())
}

fn is_lower_case(token: Token) -> Bool { token.written[0] is 'a'..='z' }
fn leads_name(word: Str) -> Bool { is_article(word) or word.ends_with("'s") }
fn is_party(token: Token) -> Bool { names.of([token]).is_party() }
fn has_colon(tokens: [Token]) -> Bool { tokens.any(token => token.text == ":") }

fn has_verb_or_timing(tokens: [Token]) -> Bool {
  tokens.any(token => is_sentence_verb(token) or token.is_timing())
}
