// Splits a sentence into clauses.
import ./acceptors
import ./lexicon { pads_date }
import ./names { Name }
import ./times_of_day { is_time_of_day }
import ./verbs { has_verb, is_light_verb, is_modal, is_verb, precedes_action }
import ./words { Token, text_at }

// What comes between a clause and the one before it.
pub type Joint = start | comma | and_also | or_else | other

pub data Clause {
  joint: Joint,
  // It's led by "if" or "unless", or goes on from such a clause with no comma between.
  is_condition: Bool = false,
  // It's in a condition that stands between commas.
  is_aside: Bool = false,
  tokens: List<Token> = [],
  // Names that are defined as in `(the "Deposit")`, by where the word before them ends.
  terms: Map<Size, Name> = Map(),
}

// Leaves out asides in parentheses, and conditions between commas, unless they have a date or a
// length of time.
pub fn clauses_of(sentence: [Token]) -> List<Clause> {
  var clauses = List<Clause>(), clause = Clause { joint: :start }, rest = sentence
  var aside_end = 0, condition_end = 0
  while rest.first() is some(token) {
    rest = rest[1..]

    // As in "March 5, 2027, is the deadline", but not "the closing date, March 5, 2027, is ...".
    if token.text == ","
        and text_at(rest, 0) is "is" | "shall" | "will"
        and after_date(clause.tokens) is some([])
        and (clause.joint is not :comma
          or clauses.last() is some(time) and time.tokens.all(word => is_time_of_day(word.text))) {
      continue
    }

    if token.text == "," and condition_at_start(rest) is some(aside) {
      if not aside.any(word => word.is_timing()) {
        rest = rest[aside.size..]
        if clause.goes_on_with(rest[1..]) { rest = rest[1..] }
        continue
      }

      aside_end = rest[aside.size].span.start
    }

    if token.text == "(" and aside_at_start(rest) is some(aside) {
      if defined_term(aside) is some(term) and clause.tokens.last() is some(last) {
        clause.terms[last.span.end] = term
      }

      // "Acceptance (by the lender)" says which event is meant.
      if clause.tokens.last() is some(last)
          and (last.text == "acceptance" or last.stands_for is some(:acceptance))
          and acceptors.after_by(aside) is not none {
        clause.tokens.extend(aside)
      }

      rest = rest[aside.size + 1..]
    } else if joint_of(token.text) is some(joint) {
      if not clause.tokens.is_empty() { clauses.push(clause) }

      // The condition in "if, for any reason, repairs are late" goes on past both commas.
      if token.text[..] is "if" | "unless"
          and text_at(rest, 0) == ","
          and rest[1..].first_where(next => next.text == ",") is some(comma) {
        condition_end = comma.span.end
      }

      is_condition = token.text[..] is "if" | "unless"
        or token.span.start < condition_end
        or clause.is_condition and token.text[..] is "and" | "or" | "that"
      clause = Clause { joint, is_condition, is_aside: token.span.start < aside_end }
    } else if token.kind is not :mark or token.text != "\"" and not clause.tokens.is_empty() {
      clause.tokens.push(token)
    }
  }

  if not clause.tokens.is_empty() { clauses.push(clause) }
  clauses
}

fn joint_of(word: Str) -> Joint? {
  match word {
    "," => :comma
    "and" => :and_also
    "or" => :or_else
    ";" | ")" | "but" | "that" | "if" | "unless" | "then" => :other
    else => none
  }
}

fn aside_at_start(tokens: [Token]) -> [Token]? {
  end = try tokens.find_where(token => token.text[..] is "(" | ")" or token.is_timing())
  if tokens[end].text == ")" { tokens[..end] } else { none }
}

// As in "if needed," without its comma.
fn condition_at_start(tokens: [Token]) -> [Token]? {
  if text_at(tokens, 0) is not "if" | "unless" or text_at(tokens, 1) == "," { return none }
  end = try tokens.find_where(token => token.text[..] is "," | ";")
  if tokens[end].text == "," { tokens[..end] } else { none }
}

// Whether the words after an aside are more of this clause, as in "repairs, if needed, are due" and
// "Seller shall, if asked, make repairs".
fn Clause.goes_on_with(self, rest: [Token]) -> Bool {
  next = text_at(rest, 0)
  if @has_timing() or joint_of(next) is not none { return false }
  last = @tokens.last() else return @joint is :and_also | :or_else
  if precedes_action(last.text) or last.text == "cannot" {
    precedes_action(next) or names.read(rest) is not none
  } else {
    names.read(rest) is none or next is "begins" | "starts" | "commences"
  }
}

fn defined_term(aside: [Token]) -> Name? {
  quote = try aside.find_where(token => token.text == "\"")
  (try names.read(aside[quote + 1..])).0
}

pub fn Clause.has_timing(self) -> Bool { @tokens.any(token => token.is_timing()) }

// Whether the timing at position `at` of a clause says when something may not be done.
pub fn forbids(clauses: [Clause], position: Size, at: Size) -> Bool {
  lead = clauses[position].tokens[..at]
  lead.last_where(token => token.text[..] is not "more" | "than" | "before")?.text == "not"
    or has_ban(lead)
    or has_ban(governing_words(clauses, position, at))
}

// Whether the date at position `at` of a clause is a day on which something may not be done. A ban
// that comes later, as in "closing on May 3, 2027 shall not be delayed", isn't about the day.
pub fn rules_out_day(clauses: [Clause], position: Size, at: Size) -> Bool {
  clause = clauses[position]
  if clause.is_condition { return false }
  lead = clause.tokens[..at]
  last = lead.last_where(token => not pads_date(token.text))
    else return at > 0 and forbids(clauses, position, at)
  if last.text[..] is "until" | "through" | "past" | "beyond" | "exceed" | "dated" { return false }

  // As in "shall not be ordered or done on" and "shall not, in any case, be on".
  shares_verb = not has_verb(lead) and (clause.joint is :or_else or lead[0].text == "be")
  last.text == "not"
    or is_denied(if shares_verb { governing_words(clauses, position, at) } else { lead })
}

// Whether the last verb is denied. It isn't in "the fee which shall not exceed $500 is due".
pub fn is_denied(tokens: [Token]) -> Bool {
  words = tokens[(tokens.find_last_where(token => token.text == ":") else -1) + 1..]
  verb_at = words.find_last_where(token => is_verb(token) or verbs.is_past(token.text))
    else return has_ban(words)
  any at, token in words {
    is_ban(words, at) and (at >= verb_at - 1 or token.text[..] is "no" | "neither" | "nobody")
      or token.text == "not"
        and (at == verb_at or at == verb_at + 1 and words[verb_at].text[..] is "is" | "are")
  }
}

fn has_ban(tokens: [Token]) -> Bool {
  any at in 0..tokens.size { is_ban(tokens, at) }
}

fn is_ban(tokens: [Token], at: Size) -> Bool {
  (previous, next) = (text_at(tokens, at - 1), text_at(tokens, at + 1))
  match tokens[at].text[..] {
    "cannot" | "neither" | "nobody" => true
    "not" => is_modal(previous)
      or previous is "agrees" | "agree"
      or at == 0 and is_modal(next)  // As in "in no event shall".
      or next is "permitted" | "allowed"
    "no" =>
      (at == 0 or is_light_verb(previous)) and next != "more" and next.parse_digits(10) is none
    "prohibited" | "forbidden" | "barred" => previous is "is" | "are" | "be"
    else => false
  }
}

// The words that hold a timing's verb. They may be in another clause, as in "Buyer may not cancel
// or amend within five days before closing".
fn governing_words(clauses: [Clause], position: Size, at: Size) -> [Token] {
  clause = clauses[position]
  if has_verb(clause.tokens[..at]) { return clause.tokens[..at] }

  // Any other verb after the timing may be its event's, as in "before closing occurs".
  if clause.tokens.any(token => is_modal(token.text)) { return clause.tokens }

  earlier = clauses[..position].find_last_where(other => other.has_own_verb())
  is_fronted = clauses.get(position + 1) is some(next)
    and next.joint is :comma
    and (earlier is none or at == 0 and (next.has_own_verb() or clause.joint is not :comma))
  if is_fronted
      and clauses[position + 1..].find_where(other => other.has_own_verb()) is some(ahead) {
    return clauses[position + 1 + ahead].tokens
  }

  clauses[earlier else position].tokens
}

// A verb after "which" belongs to an aside.
fn Clause.has_own_verb(self) -> Bool { @tokens[0].text != "which" and has_verb(@tokens) }

// If the tokens start with a date and any time of day, returns the others.
pub fn after_date(tokens: [Token]) -> [Token]? {
  at = try tokens.find_where(token => token.text != "on" and not is_time_of_day(token.text))
  if tokens[at].is_date() { tokens[at + 1..] } else { none }
}
