// Splits a sentence into clauses, and finds which event each clause is about.
import ./acceptors
import ./lexicon { pads_date }
import ./names { Name }
import ./times_of_day { is_time_of_day }
import ./verbs {
  has_verb, is_light_gerund, is_light_verb, is_modal, is_verb, means_done, precedes_action,
}
import ./words { Token, text_at }

// What comes between a clause and the one before it.
pub type Joint = start | comma | and_also | or_else | other

pub data Clause {
  joint: Joint,
  // It's led by "if" or "unless", or goes on from such a clause with no comma between.
  is_condition: Bool = false,
  // It's in a condition that stands between commas.
  is_aside: Bool = false,
  tokens: List<Token> = [],
  // Names that are defined as in `(the "Deposit")`, by where the word before them ends.
  terms: Map<Size, Name> = Map(),
}

// Leaves out asides in parentheses, and conditions between commas, unless they have a date or a
// length of time.
pub fn clauses_of(sentence: [Token]) -> List<Clause> {
  var clauses = List<Clause>(), clause = Clause { joint: :start }, rest = sentence
  var aside_end = 0, condition_end = 0
  while rest.first() is some(token) {
    rest = rest[1..]

    // As in "March 5, 2027, is the deadline", but not "the closing date, March 5, 2027, is ...".
    if token.text == ","
        and text_at(rest, 0) is "is" | "shall" | "will"
        and after_date(clause.tokens) is some([])
        and (clause.joint is not :comma
          or clauses.last() is some(time) and time.tokens.all(word => is_time_of_day(word.text))) {
      continue
    }

    if token.text == "," and condition_at_start(rest) is some(aside) {
      if not aside.any(word => word.is_timing()) {
        rest = rest[aside.size..]
        if clause.goes_on_with(rest[1..]) { rest = rest[1..] }
        continue
      }

      aside_end = rest[aside.size].span.start
    }

    if token.text == "(" and aside_at_start(rest) is some(aside) {
      if defined_term(aside) is some(term) and clause.tokens.last() is some(last) {
        clause.terms[last.span.end] = term
      }

      // "Acceptance (by the lender)" says which event is meant.
      if clause.tokens.last() is some(last)
          and (last.text == "acceptance" or last.stands_for is some(:acceptance))
          and acceptors.after_by(aside) is not none {
        clause.tokens.extend(aside)
      }

      rest = rest[aside.size + 1..]
    } else if joint_of(token.text) is some(joint) {
      if not clause.tokens.is_empty() { clauses.push(clause) }

      // The condition in "if, for any reason, repairs are late" goes on past both commas.
      if token.text[..] is "if" | "unless"
          and text_at(rest, 0) == ","
          and rest[1..].first_where(next => next.text == ",") is some(comma) {
        condition_end = comma.span.end
      }

      is_condition = token.text[..] is "if" | "unless"
        or token.span.start < condition_end
        or clause.is_condition and token.text[..] is "and" | "or" | "that"
      clause = Clause { joint, is_condition, is_aside: token.span.start < aside_end }
    } else if token.kind is not :mark or token.text != "\"" and not clause.tokens.is_empty() {
      clause.tokens.push(token)
    }
  }

  if not clause.tokens.is_empty() { clauses.push(clause) }
  clauses
}

fn joint_of(word: Str) -> Joint? {
  match word {
    "," => :comma
    "and" => :and_also
    "or" => :or_else
    ";" | ")" | "but" | "that" | "if" | "unless" | "then" => :other
    else => none
  }
}

fn aside_at_start(tokens: [Token]) -> [Token]? {
  end = try tokens.find_where(token => token.text[..] is "(" | ")" or token.is_timing())
  if tokens[end].text == ")" { tokens[..end] } else { none }
}

// As in "if needed," without its comma.
fn condition_at_start(tokens: [Token]) -> [Token]? {
  if text_at(tokens, 0) is not "if" | "unless" or text_at(tokens, 1) == "," { return none }
  end = try tokens.find_where(token => token.text[..] is "," | ";")
  if tokens[end].text == "," { tokens[..end] } else { none }
}

// Whether the words after an aside are more of this clause, as in "repairs, if needed, are due" and
// "Seller shall, if asked, make repairs".
fn Clause.goes_on_with(self, rest: [Token]) -> Bool {
  next = text_at(rest, 0)
  if @has_timing() or joint_of(next) is not none { return false }
  last = @tokens.last() else return @joint is :and_also | :or_else
  if precedes_action(last.text) or last.text == "cannot" {
    precedes_action(next) or names.read(rest) is not none
  } else {
    names.read(rest) is none or next is "begins" | "starts" | "commences"
  }
}

fn defined_term(aside: [Token]) -> Name? {
  quote = try aside.find_where(token => token.text == "\"")
  (try names.read(aside[quote + 1..])).0
}

pub fn Clause.has_timing(self) -> Bool { @tokens.any(token => token.is_timing()) }

fn Clause.is_only_a_name(self) -> Bool {
  names.read(@tokens) is some((_, size)) and size == @tokens.size
}

// The events that the clause at this position is about, which its neighbors may name.
pub fn subjects(clauses: [Clause], at: Size) -> List<Name> {
  source = naming_clause(clauses, at) else return []
  clauses[list_start(clauses, source)..source + 1].filter_map(clause => subject(clause.tokens))
}

// The position of the clause that names them.
pub fn naming_clause(clauses: [Clause], at: Size) -> Size? {
  clause = clauses[at]
  if subject(clause.tokens) is not none and not clause.leaves_out_subject() { return at }

  // In "repairs, if asked for within three days, are due in ten", the three days aren't the task's.
  if clause.is_aside
      and clauses[at..].first_where(later => not later.is_aside) is some(main)
      and main.has_timing() {
    return none
  }

  // As in "Within three days after acceptance, Buyer shall pay the deposit".
  is_fronted = clause.joint is not :or_else
    and not (at > 0 and clauses[at - 1].is_only_a_name() and not clauses[at - 1].is_condition)
    and (clause.tokens[0].is_timing()
      or clause.tokens[0].text == "until" and not clause.has_timing()
      or clause.tokens[0].text[..] is "within" | "during" | "by" | "on" | "at" | "upon" | "before"
        | "after")
  if is_fronted
      and clauses.get(at + 1) is some(next)
      and next.joint is :comma
      and subject(next.tokens) is not none {
    return at + 1
  }

  clauses[..at].find_last_where(
    earlier => not earlier.is_aside and subject(earlier.tokens) is not none
  )
}

// As an aside such as "if paid within three days" does.
fn Clause.leaves_out_subject(self) -> Bool {
  first = @tokens[0].text[..]
  @is_aside
    and not has_verb(@tokens)
    and (first.ends_with("ed") or means_done(first) or first is "given" | "sent" | "necessary")
}

// The first clause of a list such as "inspection, appraisal and survey are due", given its last.
fn list_start(clauses: [Clause], last: Size) -> Size {
  if clauses[last].joint is not :and_also { return last }
  var start = last
  while start > 0
      and (start == last or clauses[start].is_only_a_name() and clauses[start].joint is :comma)
      and is_list_item(clauses[start - 1], clauses[last]) {
    start -= 1
  }

  start
}

// Only one of them may have a verb, as in "Buyer shall complete the inspection and the survey".
fn is_list_item(item: Clause, last: Clause) -> Bool {
  if item.is_condition and not last.is_condition { return false }
  timing_at = last.tokens.find_where(token => token.is_timing()) else 0
  item.is_only_a_name()
    or not item.has_timing()
      and not last.tokens.any(token => precedes_action(token.text))
      and not has_verb(last.tokens[..timing_at])
      and subject(item.tokens)?.span.end == item.tokens.last()?.span.end
}

// Whether the timing at position `at` of a clause says when something may not be done.
pub fn forbids(clauses: [Clause], position: Size, at: Size) -> Bool {
  lead = clauses[position].tokens[..at]
  lead.last_where(token => token.text[..] is not "more" | "than" | "before")?.text == "not"
    or has_ban(lead)
    or has_ban(governing_words(clauses, position, at))
}

// Whether the date at position `at` of a clause is a day on which something may not be done. A ban
// that comes later, as in "closing on May 3, 2027 shall not be delayed", isn't about the day.
pub fn rules_out_day(clauses: [Clause], position: Size, at: Size) -> Bool {
  clause = clauses[position]
  if clause.is_condition { return false }
  lead = clause.tokens[..at]
  last = lead.last_where(token => not pads_date(token.text))
    else return at > 0 and forbids(clauses, position, at)
  if last.text[..] is "until" | "through" | "past" | "beyond" | "exceed" | "dated" { return false }

  // As in "shall not be ordered or done on" and "shall not, in any case, be on".
  shares_verb = not has_verb(lead) and (clause.joint is :or_else or lead[0].text == "be")
  last.text == "not"
    or is_denied(if shares_verb { governing_words(clauses, position, at) } else { lead })
}

// Whether the last verb is denied. It isn't in "the fee which shall not exceed $500 is due".
pub fn is_denied(tokens: [Token]) -> Bool {
  words = tokens[(tokens.find_last_where(token => token.text == ":") else -1) + 1..]
  verb_at = words.find_last_where(token => is_verb(token) or verbs.is_past(token.text))
    else return has_ban(words)
  any at, token in words {
    is_ban(words, at) and (at >= verb_at - 1 or token.text[..] is "no" | "neither" | "nobody")
      or token.text == "not"
        and (at == verb_at or at == verb_at + 1 and words[verb_at].text[..] is "is" | "are")
  }
}

fn has_ban(tokens: [Token]) -> Bool {
  any at in 0..tokens.size { is_ban(tokens, at) }
}

fn is_ban(tokens: [Token], at: Size) -> Bool {
  (previous, next) = (text_at(tokens, at - 1), text_at(tokens, at + 1))
  match tokens[at].text[..] {
    "cannot" | "neither" | "nobody" => true
    "not" => is_modal(previous)
      or previous is "agrees" | "agree"
      or at == 0 and is_modal(next)  // As in "in no event shall".
      or next is "permitted" | "allowed"
    "no" =>
      (at == 0 or is_light_verb(previous)) and next != "more" and next.parse_digits(10) is none
    "prohibited" | "forbidden" | "barred" => previous is "is" | "are" | "be"
    else => false
  }
}

// The words that hold a timing's verb. They may be in another clause, as in "Buyer may not cancel
// or amend within five days before closing".
fn governing_words(clauses: [Clause], position: Size, at: Size) -> [Token] {
  clause = clauses[position]
  if has_verb(clause.tokens[..at]) { return clause.tokens[..at] }

  // Any other verb after the timing may be its event's, as in "before closing occurs".
  if clause.tokens.any(token => is_modal(token.text)) { return clause.tokens }

  earlier = clauses[..position].find_last_where(other => other.has_own_verb())
  is_fronted = clauses.get(position + 1) is some(next)
    and next.joint is :comma
    and (earlier is none or at == 0 and (next.has_own_verb() or clause.joint is not :comma))
  if is_fronted
      and clauses[position + 1..].find_where(other => other.has_own_verb()) is some(ahead) {
    return clauses[position + 1 + ahead].tokens
  }

  clauses[earlier else position].tokens
}

// A verb after "which" belongs to an aside.
fn Clause.has_own_verb(self) -> Bool { @tokens[0].text != "which" and has_verb(@tokens) }

// Buyer or Seller alone is never an event.
fn subject(tokens: [Token]) -> Name? {
  name = try (subject_after_date(tokens) else labeled_subject(tokens))
  if name.is_principal() { none } else { name }
}

// If the tokens start with a date and any time of day, returns the others.
fn after_date(tokens: [Token]) -> [Token]? {
  at = try tokens.find_where(token => token.text != "on" and not is_time_of_day(token.text))
  if tokens[at].is_date() { tokens[at + 1..] } else { none }
}

// As in "March 5, 2027 is the closing date" and "is the deadline for repairs", but not "is a
// holiday".
fn subject_after_date(tokens: [Token]) -> Name? {
  rest = try after_date(tokens)
  words = match (text_at(rest, 0), text_at(rest, 1)) {
    ("is", _) => rest[1..]
    ("shall" | "will", "be") => rest[2..]
    else => return none
  }

  at = try words.find_where(token => {
    token.text[..] is not "the" | "last" | "final" | "due" and not token.text.ends_with("'s")
  })

  whole = names.read(words)
  if words[at].text[..] is "deadline" | "date" | "day"
      and owner_of_day(words[at + 1..]) is some(owner) {
    // The time allowed for accepting isn't the day on which the offer is accepted.
    is_limit = at > 1 or words[at].text == "deadline" or text_at(words, at + 1) == "for"
    if owner.key != "acceptance" or not is_limit { return owner }
    return whole?.0 else names.of(words[1..at + 1])
  }

  (name, size) = try whole
  if name.is_landmark()
      or words[size - 1].text.ends_with("deadline")
      or words[size - 1].text.ends_with("date") {
    name
  } else {
    none
  }
}

// Whose day it is, given words such as "for repairs", "to close" or "on which repairs are due".
fn owner_of_day(tokens: [Token]) -> Name? {
  match (text_at(tokens, 0), text_at(tokens, 1)) {
    ("to", "close") => closing_or_task(tokens[1..])
    ("to", _) => task(tokens[1..])
    ("for" | "of", next) if is_light_gerund(next) => task(tokens[1..])
    ("for" | "of", _) => unlabeled_subject(tokens[1..])
    _ if tokens.any(token => verbs.is_past(token.text)) => none
    ("on" | "by", "which") => unlabeled_subject(tokens[2..])
    ("when", _) => unlabeled_subject(tokens[1..])
    else => none
  }
}

fn labeled_subject(tokens: [Token]) -> Name? {
  colon = tokens.find_where(token => token.text == ":") else return unlabeled_subject(tokens)
  label = unlabeled_subject(tokens[..colon])
  body = tokens[colon + 1..]
  if names.read(body) is some((name, _)) and not name.is_party() and not name.is_document() {
    unlabeled_subject(body)
  } else {
    label else unlabeled_subject(body)
  }
}

fn unlabeled_subject(tokens: [Token]) -> Name? {
  (name, size) = names.read(tokens) else return unlabeled_subject(try from_party(tokens))

  // "The escrow agent" and "the closing lender" are people, and not those events.
  if names.is_go_between(text_at(tokens, size)) { return unlabeled_subject(tokens[size..]) }

  action = from_main_verb(tokens[size..])
  verb = text_at(action, 0)
  if verb == "close" and (name.is_party() or name.key[..] is "sale" | "escrow" | "transaction") {
    return closing_or_task(action)
  }

  if name.is_document() and verb is "contingent" | "subject" and action.size > 2 {
    return contingency(action[2..])
  }

  if name.is_document() and verb == "accepted" {
    return acceptors.with_outsider(Name { ..name, key: "acceptance" }, action[1..]).0
  }

  if name.is_document() and verb is "expire" | "expires" {
    return Name { text: "{name.text} expiration", key: "{name.key}expiration", span: name.span }
  }

  // When a period starts is another event than the period's end.
  if verb is "begin" | "start" | "commence" and not name.is_party() {
    return Name { text: "{name.text} {verb}s", key: "{name.key}{verb}s", span: name.span }
  }

  if name.is_party() or is_light_verb(verb) { return task(action) }

  // As in "Buyer shall sign and deliver proof of insurance". Other verbs could start a name.
  if tokens[0].text[..] is "deliver" | "provide" | "obtain" | "submit" {
    task(tokens)
  } else {
    name
  }
}

// What an offer is contingent on, as in "an inspection" or "Buyer obtaining financing".
fn contingency(tokens: [Token]) -> Name? {
  (name, size) = try names.read(tokens)
  if not name.is_principal() { return name }
  action = tokens[size..]
  if is_light_gerund(text_at(action, 0)) { return task(action) }

  // The party stays in the name, since Buyer's approval isn't Seller's.
  end = (try task(action)).span.end
  names.of(tokens[size - 1..tokens.count(token => token.span.end <= end)])
}

// The tokens from "Buyer" on, in "within three days after acceptance Buyer shall pay".
fn from_party(tokens: [Token]) -> [Token]? {
  for at in 1..tokens.size {
    is_party = names.of(tokens[at..at + 1]).is_party() and tokens[at].kind is :word
    if is_party and text_at(tokens, at + 1) is "shall" | "must" | "will" { return tokens[at..] }
  }

  none
}

// The tokens from "pay" on, in "shall pay the fee" or "has ten days after acceptance to pay the
// fee".
fn from_main_verb(tokens: [Token]) -> [Token] {
  start = tokens.find_where(token => not precedes_action(token.text)) else tokens.size
  if text_at(tokens, start - 1) is "has" | "have"
      and tokens[start..].find_where(token => token.text == "to") is some(to) {
    return tokens[start + to + 1..]
  }

  tokens[start..]
}

// "Shall close" and "shall close the sale" are closing, but "shall close the permits" isn't.
fn closing_or_task(action: [Token]) -> Name? {
  if names.read(action[1..]) is some((object, _))
      and object.key[..] is not "sale" | "escrow" | "transaction" {
    return task(action)
  }

  Name { text: "Closing", key: "closing", span: action[0].span }
}

// Names what someone has to do, from a verb and its object.
fn task(action: [Token]) -> Name? {
  _ = try names.read(action.first_items(1))
  (object, size) = names.read(action[1..]) else return names.of(action[..1])
  whole = names.of(action[..size + 1])
  if not is_light_verb(action[0].text) and not is_light_gerund(action[0].text) { return whole }

  // As in "give Seller written notice".
  if object.is_party() {
    names.read(action[size + 1..]).map(found => found.0) else whole
  } else {
    object
  }
}
