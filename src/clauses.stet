// Splits a sentence into clauses.
import ./acceptors
import ./names { Name }
import ./times_of_day { is_time_of_day }
import ./verbs { precedes_action }
import ./words { Token, text_at }

// What comes between a clause and the one before it.
pub type Joint = start | comma | and_also | or_else | other

pub data Clause {
  joint: Joint,
  // It's led by "if" or "unless", or goes on from such a clause with no comma between.
  is_condition: Bool = false,
  // It's in a condition that stands between commas.
  is_aside: Bool = false,
  tokens: List<Token> = [],
  // Names that are defined as in `(the "Deposit")`, by where the word before them ends.
  terms: Map<Size, Name> = Map(),
}

// Leaves out asides in parentheses, and conditions between commas, unless they have a date or a
// length of time.
pub fn clauses_of(sentence: [Token]) -> List<Clause> {
  var clauses = List<Clause>(), clause = Clause { joint: :start }, rest = sentence
  var aside_end = 0, condition_end = 0
  while rest.first() is some(token) {
    rest = rest[1..]

    // As in "March 5, 2027, is the deadline", but not "the closing date, March 5, 2027, is ...".
    if token.text == ","
        and text_at(rest, 0) is "is" | "shall" | "will"
        and after_date(clause.tokens) is some([])
        and (clause.joint is not :comma
          or clauses.last() is some(time) and time.tokens.all(word => is_time_of_day(word.text))) {
      continue
    }

    if token.text == "," and condition_at_start(rest) is some(aside) {
      if not aside.any(word => word.is_timing()) {
        rest = rest[aside.size..]
        if clause.goes_on_with(rest[1..]) { rest = rest[1..] }
        continue
      }

      aside_end = rest[aside.size].span.start
    }

    if token.text == "(" and aside_at_start(rest) is some(aside) {
      if defined_term(aside) is some(term) and clause.tokens.last() is some(last) {
        clause.terms[last.span.end] = term
      }

      // "Acceptance (by the lender)" says which event is meant.
      if clause.tokens.last() is some(last)
          and last.is_word_for(:acceptance)
          and acceptors.after_by(aside) is not none {
        clause.tokens.extend(aside)
      }

      rest = rest[aside.size + 1..]
    } else if joint_of(token.text) is some(joint) {
      if not clause.tokens.is_empty() { clauses.push(clause) }

      // The condition in "if, for any reason, repairs are late" goes on past both commas.
      if token.text[..] is "if" | "unless"
          and text_at(rest, 0) == ","
          and rest[1..].first_where(next => next.text == ",") is some(comma) {
        condition_end = comma.span.end
      }

      is_condition = token.text[..] is "if" | "unless"
        or token.span.start < condition_end
        or clause.is_condition and token.text[..] is "and" | "or" | "that"
      clause = Clause { joint, is_condition, is_aside: token.span.start < aside_end }
    } else if token.kind is not :mark or token.text != "\"" and not clause.tokens.is_empty() {
      clause.tokens.push(token)
    }
  }

  if not clause.tokens.is_empty() { clauses.push(clause) }
  clauses
}

fn joint_of(word: Str) -> Joint? {
  match word {
    "," => :comma
    "and" => :and_also
    "or" => :or_else
    ";" | ")" | "but" | "that" | "if" | "unless" | "then" => :other
    else => none
  }
}

fn aside_at_start(tokens: [Token]) -> [Token]? {
  end = try tokens.find_where(token => token.text[..] is "(" | ")" or token.is_timing())
  if tokens[end].text == ")" { tokens[..end] } else { none }
}

// As in "if needed," without its comma.
fn condition_at_start(tokens: [Token]) -> [Token]? {
  if text_at(tokens, 0) is not "if" | "unless" or text_at(tokens, 1) == "," { return none }
  end = try tokens.find_where(token => token.text[..] is "," | ";")
  if tokens[end].text == "," { tokens[..end] } else { none }
}

// Whether the words after an aside are more of this clause, as in "repairs, if needed, are due" and
// "Seller shall, if asked, make repairs".
fn Clause.goes_on_with(self, rest: [Token]) -> Bool {
  next = text_at(rest, 0)
  if @has_timing() or joint_of(next) is not none { return false }
  last = @tokens.last() else return @joint is :and_also | :or_else
  if precedes_action(last.text) or last.text == "cannot" {
    precedes_action(next) or names.read(rest) is not none
  } else {
    names.read(rest) is none or next is "begins" | "starts" | "commences"
  }
}

fn defined_term(aside: [Token]) -> Name? {
  quote = try aside.find_where(token => token.text == "\"")
  (try names.read(aside[quote + 1..])).0
}

pub fn Clause.has_timing(self) -> Bool { @tokens.any(token => token.is_timing()) }

// If the tokens start with a date and any time of day, returns the others.
pub fn after_date(tokens: [Token]) -> [Token]? {
  at = try tokens.find_where(token => token.text != "on" and not is_time_of_day(token.text))
  if tokens[at].is_date() { tokens[at + 1..] } else { none }
}
