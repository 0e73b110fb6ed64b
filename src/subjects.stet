// Finds which events a clause is about, and names the task in it.
import ./acceptors
import ./clauses { Clause, after_date }
import ./names { Name }
import ./verbs { has_verb, is_light_gerund, is_light_verb, means_done, precedes_action }
import ./words { Token, text_at }

// The events that the clause at this position is about, which its neighbors may name.
pub fn subjects_of(clauses: [Clause], at: Size) -> List<Name> {
  named_by(clauses, naming_clause(clauses, at) else return [])
}

// The events that the clause at `source` names, with any that are listed before it.
pub fn named_by(clauses: [Clause], source: Size) -> List<Name> {
  clauses[list_start(clauses, source)..source + 1].filter_map(clause => subject(clause.tokens))
}

// The position of the clause that names this one's subjects.
pub fn naming_clause(clauses: [Clause], at: Size) -> Size? {
  clause = clauses[at]
  if subject(clause.tokens) is not none and not leaves_out_subject(clause) { return at }

  // In "repairs, if asked for within three days, are due in ten", the three days aren't the task's.
  if clause.is_aside
      and clauses[at..].first_where(later => not later.is_aside) is some(main)
      and main.has_timing() {
    return none
  }

  // As in "Within three days after acceptance, Buyer shall pay the deposit".
  is_fronted = clause.joint is not :or_else
    and not (at > 0 and is_only_a_name(clauses[at - 1]) and not clauses[at - 1].is_condition)
    and (clause.tokens[0].is_timing()
      or clause.tokens[0].text == "until" and not clause.has_timing()
      or clause.tokens[0].text[..] is "within" | "during" | "by" | "on" | "at" | "upon" | "before"
        | "after")
  if is_fronted
      and clauses.get(at + 1) is some(next)
      and next.joint is :comma
      and subject(next.tokens) is not none {
    return at + 1
  }

  clauses[..at].find_last_where(
    earlier => not earlier.is_aside and subject(earlier.tokens) is not none
  )
}

// As an aside such as "if paid within three days" does.
fn leaves_out_subject(clause: Clause) -> Bool {
  first = clause.tokens[0].text[..]
  clause.is_aside
    and not has_verb(clause.tokens)
    and (first.ends_with("ed") or means_done(first) or first is "given" | "sent" | "necessary")
}

fn is_only_a_name(clause: Clause) -> Bool {
  names.read(clause.tokens) is some((_, size)) and size == clause.tokens.size
}

// The first clause of a list such as "inspection, appraisal and survey are due", given its last.
fn list_start(clauses: [Clause], last: Size) -> Size {
  if clauses[last].joint is not :and_also { return last }
  var start = last
  while start > 0
      and (start == last or is_only_a_name(clauses[start]) and clauses[start].joint is :comma)
      and is_list_item(clauses[start - 1], clauses[last]) {
    start -= 1
  }

  start
}

// Only one of them may have a verb, as in "Buyer shall complete the inspection and the survey".
fn is_list_item(item: Clause, last: Clause) -> Bool {
  if item.is_condition and not last.is_condition { return false }
  timing_at = last.tokens.find_where(token => token.is_timing()) else 0
  is_only_a_name(item)
    or not item.has_timing()
      and not last.tokens.any(token => precedes_action(token.text))
      and not has_verb(last.tokens[..timing_at])
      and subject(item.tokens)?.span.end == item.tokens.last()?.span.end
}

// Buyer or Seller alone is never an event.
fn subject(tokens: [Token]) -> Name? {
  name = try (subject_after_date(tokens) else labeled_subject(tokens))
  if name.is_principal() { none } else { name }
}

// As in "March 5, 2027 is the closing date" and "is the deadline for repairs", but not "is a
// holiday".
fn subject_after_date(tokens: [Token]) -> Name? {
  rest = try after_date(tokens)
  words = match (text_at(rest, 0), text_at(rest, 1)) {
    ("is", _) => rest[1..]
    ("shall" | "will", "be") => rest[2..]
    else => return none
  }

  at = try words.find_where(token => {
    token.text[..] is not "the" | "last" | "final" | "due" and not token.text.ends_with("'s")
  })

  whole = names.read(words)
  if words[at].text[..] is "deadline" | "date" | "day"
      and owner_of_day(words[at + 1..]) is some(owner) {
    // The time allowed for accepting isn't the day on which the offer is accepted.
    is_limit = at > 1 or words[at].text == "deadline" or text_at(words, at + 1) == "for"
    if not owner.means(:acceptance) or not is_limit { return owner }
    return whole?.0 else names.of(words[1..at + 1])
  }

  (name, size) = try whole
  if name.is_landmark()
      or words[size - 1].text.ends_with("deadline")
      or words[size - 1].text.ends_with("date") {
    name
  } else {
    none
  }
}

// Whose day it is, given words such as "for repairs", "to close" or "on which repairs are due".
fn owner_of_day(tokens: [Token]) -> Name? {
  match (text_at(tokens, 0), text_at(tokens, 1)) {
    ("to", "close") => closing_or_task(tokens[1..])
    ("to", _) => task(tokens[1..])
    ("for" | "of", next) if is_light_gerund(next) => task(tokens[1..])
    ("for" | "of", _) => unlabeled_subject(tokens[1..])
    _ if tokens.any(token => verbs.is_past(token.text)) => none
    ("on" | "by", "which") => unlabeled_subject(tokens[2..])
    ("when", _) => unlabeled_subject(tokens[1..])
    else => none
  }
}

fn labeled_subject(tokens: [Token]) -> Name? {
  colon = tokens.find_where(token => token.text == ":") else return unlabeled_subject(tokens)
  label = unlabeled_subject(tokens[..colon])
  body = tokens[colon + 1..]
  if names.read(body) is some((name, _)) and not name.is_party() and not name.is_document() {
    unlabeled_subject(body)
  } else {
    label else unlabeled_subject(body)
  }
}

fn unlabeled_subject(tokens: [Token]) -> Name? {
  (name, size) = names.read(tokens) else return unlabeled_subject(try from_party(tokens))

  // "The escrow agent" and "the closing lender" are people, and not those events.
  if names.is_go_between(text_at(tokens, size)) { return unlabeled_subject(tokens[size..]) }

  action = from_main_verb(tokens[size..])
  verb = text_at(action, 0)
  if verb == "close" and (name.is_party() or name.key[..] is "sale" | "escrow" | "transaction") {
    return closing_or_task(action)
  }

  if name.is_document() and verb is "contingent" | "subject" and action.size > 2 {
    return contingency(action[2..])
  }

  if name.is_document() and verb == "accepted" {
    return acceptors.with_outsider(Name { ..name, key: names.key_for(:acceptance) }, action[1..]).0
  }

  if name.is_document() and verb is "expire" | "expires" {
    return Name { text: "{name.text} expiration", key: "{name.key}expiration", span: name.span }
  }

  // When a period starts is another event than the period's end.
  if verb is "begin" | "start" | "commence" and not name.is_party() {
    return Name { text: "{name.text} {verb}s", key: "{name.key}{verb}s", span: name.span }
  }

  if name.is_party() or is_light_verb(verb) { return task(action) }

  // As in "Buyer shall sign and deliver proof of insurance". Other verbs could start a name.
  if tokens[0].text[..] is "deliver" | "provide" | "obtain" | "submit" {
    task(tokens)
  } else {
    name
  }
}

// What an offer is contingent on, as in "an inspection" or "Buyer obtaining financing".
fn contingency(tokens: [Token]) -> Name? {
  (name, size) = try names.read(tokens)
  if not name.is_principal() { return name }
  action = tokens[size..]
  if is_light_gerund(text_at(action, 0)) { return task(action) }

  // The party stays in the name, since Buyer's approval isn't Seller's.
  end = (try task(action)).span.end
  names.of(tokens[size - 1..tokens.count(token => token.span.end <= end)])
}

// The tokens from "Buyer" on, in "within three days after acceptance Buyer shall pay".
fn from_party(tokens: [Token]) -> [Token]? {
  for at in 1..tokens.size {
    is_party = names.of(tokens[at..at + 1]).is_party() and tokens[at].kind is :word
    if is_party and text_at(tokens, at + 1) is "shall" | "must" | "will" { return tokens[at..] }
  }

  none
}

// The tokens from "pay" on, in "shall pay the fee" or "has ten days after acceptance to pay the
// fee".
fn from_main_verb(tokens: [Token]) -> [Token] {
  start = tokens.find_where(token => not precedes_action(token.text)) else tokens.size
  if text_at(tokens, start - 1) is "has" | "have"
      and tokens[start..].find_where(token => token.text == "to") is some(to) {
    return tokens[start + to + 1..]
  }

  tokens[start..]
}

// "Shall close" and "shall close the sale" are closing, but "shall close the permits" isn't.
fn closing_or_task(action: [Token]) -> Name? {
  if names.read(action[1..]) is some((object, _))
      and object.key[..] is not "sale" | "escrow" | "transaction" {
    return task(action)
  }

  Name { text: "Closing", key: names.key_for(:closing), span: action[0].span }
}

// Names what someone has to do, from a verb and its object.
fn task(action: [Token]) -> Name? {
  _ = try names.read(action.first_items(1))
  (object, size) = names.read(action[1..]) else return names.of(action[..1])
  whole = names.of(action[..size + 1])
  if not is_light_verb(action[0].text) and not is_light_gerund(action[0].text) { return whole }

  // As in "give Seller written notice".
  if object.is_party() {
    names.read(action[size + 1..]).map(found => found.0) else whole
  } else {
    object
  }
}
