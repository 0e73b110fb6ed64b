// Reads what a "not" or a "no" does to a timing. A mistake costs something different for each kind
// of timing, so each has its own question:
// - A window has no date if anything about its verb is a ban: `forbids`.
// - A day has none only if its own verb is denied: `rules_out_day` and `denies_last_verb`.
// - A ban turns an order around, so it has to be told from a waiver: `stance_in`.
// - An order that would excuse a late task is doubted after any denial at all: `has_any_before`.
import ./clauses { Clause }
import ./lexicon { pads_date }
import ./names { Name }
import ./verbs { has_verb, is_light_verb, is_modal, is_verb, means_done }
import ./words { Token, text_at }

// "Need not be done before closing" and "if it's done before closing" only mention the timing.
pub type Stance = demands | forbids | mentions

// "Never", "in no event", "won't" and the like are read as one of these.
pub fn is_not(word: Str) -> Bool { word is "not" | "cannot" }

// Whether the timing at position `at` of a clause says when something may not be done.
pub fn forbids(sentence: [Clause], position: Size, at: Size) -> Bool {
  lead = sentence[position].tokens[..at]
  lead.last_where(token => token.text[..] is not "more" | "than" | "before")?.text == "not"
    or has_ban(lead)
    or has_ban(governing_words(sentence, position, at))
}

// Whether the date at position `at` of a clause is a day on which something may not be done. A ban
// that comes later, as in "closing on May 3, 2027 shall not be delayed", isn't about the day.
pub fn rules_out_day(sentence: [Clause], position: Size, at: Size) -> Bool {
  clause = sentence[position]
  if clause.is_condition { return false }
  lead = clause.tokens[..at]
  last = lead.last_where(token => not pads_date(token.text))
    else return at > 0 and forbids(sentence, position, at)
  if last.text[..] is "until" | "through" | "past" | "beyond" | "exceed" | "dated" { return false }

  // As in "shall not be ordered or done on" and "shall not, in any case, be on".
  shares_verb = not has_verb(lead) and (clause.joint is :or_else or lead[0].text == "be")
  last.text == "not"
    or denies_last_verb(if shares_verb { governing_words(sentence, position, at) } else { lead })
}

// Whether the last verb is denied. It isn't in "the fee which shall not exceed $500 is due".
pub fn denies_last_verb(tokens: [Token]) -> Bool {
  words = tokens[(tokens.find_last_where(token => token.text == ":") else -1) + 1..]
  verb_at = words.find_last_where(token => is_verb(token) or verbs.is_past(token.text))
    else return has_ban(words)
  any at, token in words {
    is_ban(words, at) and (at >= verb_at - 1 or token.text[..] is "no" | "neither" | "nobody")
      or token.text == "not"
        and (at == verb_at or at == verb_at + 1 and words[verb_at].text[..] is "is" | "are")
  }
}

// What the words that hold a timing's verb make of it. After "no" or "neither", as in "and no work
// is done after closing", it isn't about the subject.
pub fn stance_in(words: [Token], subject: Name) -> Stance {
  if text_at(words, 0) is "no" | "neither" or has_no_duty(words) { return :mentions }
  at = words.find_last_where(token => is_not(token.text)) else return :demands
  rest = words[at + 1..]
  if rest.is_empty() { return :forbids }

  // As in "repairs not covered by insurance must be done".
  if at > 0 and not has_verb(words[..at + 1]) and has_verb(rest) { return :demands }

  is_ban = words[at].text == "cannot"
    or is_modal(text_at(words, at - 1))
    or rest[0].text[..] is "to" | "due"

  // As in "shall not be required to be done".
  is_waiver =
    rest[1..].any(token => token.text == "to" and not subject.span.holds(token.span.start))
  if is_ban and not is_waiver { :forbids } else { :mentions }
}

// The words before the commas in "repairs shall not, for any reason, be after closing".
pub fn interrupted_ban(sentence: [Clause], position: Size) -> [Token]? {
  for at in reverse 0..position {
    if sentence[at + 1].joint is not :comma or sentence[at].is_condition { return none }
    words = sentence[at].tokens[..]
    last = words[words.size - 1].text[..]
    is_denied = words.any(token => is_not(token.text))
    if is_denied and (is_not(last) or last == "be" or means_done(last)) { return words }
    if has_verb(words) { return none }
  }

  none
}

// Whether any denial comes before this offset in its part of the sentence, as in "nothing here says
// that repairs shall be done after closing". `tokens` has the words that join the clauses too.
pub fn has_any_before(sentence: [Clause], tokens: [Token], end: Size) -> Bool {
  var start = 0
  for at, token in tokens[..tokens.partition_point(token => token.span.start < end)] {
    if token.text[..] is ";" | "but" or token.text == "and" and text_at(tokens, at - 1) == "," {
      start = token.span.start
    }
  }

  sentence.any(clause => any at, token in clause.tokens {
    start <= token.span.start < end
      and (is_not(token.text) or token.text[..] is "no" | "neither" | "nor" | "nothing")
      and text_at(clause.tokens, at - 1) != "at"  // "At no cost" denies nothing.
  })
}

fn has_ban(tokens: [Token]) -> Bool {
  any at in 0..tokens.size { is_ban(tokens, at) }
}

fn is_ban(tokens: [Token], at: Size) -> Bool {
  (previous, next) = (text_at(tokens, at - 1), text_at(tokens, at + 1))
  match tokens[at].text[..] {
    "cannot" | "neither" | "nobody" => true
    "not" => is_modal(previous)
      or previous is "agrees" | "agree"
      or at == 0 and is_modal(next)  // As in "in no event shall".
      or next is "permitted" | "allowed"
    "no" =>
      (at == 0 or is_light_verb(previous)) and next != "more" and next.parse_digits(10) is none
    "prohibited" | "forbidden" | "barred" => previous is "is" | "are" | "be"
    else => false
  }
}

// The words that hold a timing's verb. They may be in another clause, as in "Buyer may not cancel
// or amend within five days before closing".
fn governing_words(sentence: [Clause], position: Size, at: Size) -> [Token] {
  clause = sentence[position]
  if has_verb(clause.tokens[..at]) { return clause.tokens[..at] }

  // Any other verb after the timing may be its event's, as in "before closing occurs".
  if clause.tokens.any(token => is_modal(token.text)) { return clause.tokens }

  earlier = sentence[..position].find_last_where(other => has_own_verb(other))
  is_fronted = sentence.get(position + 1) is some(next)
    and next.joint is :comma
    and (earlier is none or at == 0 and (has_own_verb(next) or clause.joint is not :comma))
  if is_fronted
      and sentence[position + 1..].find_where(other => has_own_verb(other)) is some(ahead) {
    return sentence[position + 1 + ahead].tokens
  }

  sentence[earlier else position].tokens
}

// A verb after "which" belongs to an aside.
fn has_own_verb(clause: Clause) -> Bool {
  clause.tokens[0].text != "which" and has_verb(clause.tokens)
}

fn has_no_duty(words: [Token]) -> Bool {
  any at, token in words {
    token.text == "no" and text_at(words, at + 1) is "duty" | "obligation" | "need" | "right"
  }
}
