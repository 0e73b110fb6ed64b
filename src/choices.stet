// Notices when a timing goes by more than one event, of which the first mustn't be read alone.
import ./acceptors
import ./clauses { Clause, Joint, clauses_of }
import ./lexicon { is_preposition }
import ./names { Name }
import ./statements { Timing }
import ./verbs { has_verb, means_done }
import ./words { Span, Token, text_at }

// Such a word may change the meaning of any timing in its sentence.
pub fn says_whichever(sentence: [Token]) -> Bool {
  sentence.any(token => token.text == "whichever")
}

// Whether the event that ends this phrase is only the first of several.
pub fn has_rival(sentence: [Token], timing: Timing, phrase: Span) -> Bool {
  timing is :from_event(_, event)
    and (more_events(sentence, phrase) is not none or has_second_acceptance(sentence, event))
}

// If other events are listed after this phrase, returns whether that's with "and" or with "or".
pub fn more_events(sentence: [Token], phrase: Span) -> Joint? {
  rest = words.after(sentence, phrase)
  sign: Joint = match (text_at(rest, 0), text_at(rest, 1)) {
    ("/", _) | ("(", "or") => :or_else
    ("&", _) => :and_also
    else => return last_joint(clauses_of(rest))
  }

  var listed = clauses_of(rest[1..])
  if not listed.is_empty() { listed[0].joint = sign }
  last_joint(listed)
}

// As in "acceptance by Seller and the lender".
pub fn has_second_acceptance(sentence: [Token], event: Name) -> Bool {
  if not event.means(:acceptance) { return false }
  rest = words.after(sentence, event.span)
  start = acceptors.after_by(rest) else return false

  // The list ends before the next timing, so the rest of a long sentence needn't be read.
  size = (rest[start..].find_where(token => token.is_timing()) else rest.size) + 1
  var has_outsider = false
  for clause in clauses_of(rest[start..].first_items(size)) {
    is_outsider = acceptors.outsider_size(clause.tokens) == clause.tokens.size
      and not verbs.is_remedy(clause.tokens[0].text)
    is_principal = acceptors.is_principal(clause.tokens) and not has_verb(clause.tokens)
    if clause.joint is :other or not (is_outsider or is_principal) { return false }
    has_outsider = has_outsider or is_outsider
    if has_outsider and clause.joint is :and_also | :or_else { return true }
  }

  false
}

// As in "five days after inspection, survey or appraisal", given the clauses from "survey" on.
fn last_joint(listed: [Clause]) -> Joint? {
  last = try listed.first_where(clause => clause.joint is not :comma or not is_event(clause))
  if last.joint is :and_also | :or_else and is_event(last) { last.joint } else { none }
}

fn is_event(clause: Clause) -> Bool {
  tokens = clause.tokens[..]
  if clause.joint is :or_else and verbs.is_remedy(tokens[0].text) { return false }

  // As in "or upon recording" and "or the appraisal by Lender", but not "or Buyer may cancel". Nor
  // is "or on such other day as is agreed" an event, since the parties can change any date.
  could_be_longer = clause.joint is :or_else
    and not has_verb(tokens)
    and not clause.has_timing()
    and not tokens.any(token => {
      token.text.starts_with("agree") and token.stands_for is none
        or token.text[..] is "other" | "another"
    })

  (_, size) = names.read(tokens) else return could_be_longer and is_preposition(tokens[0].text)
  size == tokens.size
    or size + 2 == tokens.size and means_done(tokens[size + 1].text)
    or could_be_longer and is_preposition(tokens[size].text)
}
