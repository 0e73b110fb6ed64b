// Reads phrases that tie one event to another with no period, such as "at closing" and "before the
// final visit". They look just like "at the office", so they count only if the offer has that
// event.
import ./choices
import ./clauses { Clause }
import ./counting { Offset, same_day }
import ./denials { Stance }
import ./excuses { Phrase }
import ./lexicon { is_preposition }
import ./names { Name }
import ./stances { fronted_words, stance_of }
import ./statements { Statement, Timing }
import ./subjects { naming_clause, subjects_of }
import ./times_of_day { is_time_of_day }
import ./verbs { has_verb, is_verb, means_done, means_happen }
import ./words { Span, Token, text_at }

pub type Side = same_day | by | before | after

pub data Relation {
  subject: Name,
  side: Side,
  other: Name,
  span: Span,
  // It says when the subject is due, and not when it's, say, "credited" or "refundable".
  is_direct: Bool,
  // It's one of several ways to time the subject, as in "at inspection or closing".
  is_choice: Bool,
  // The whole deadline, if this is the first of several limits.
  limited: Statement? = none,
}

// The deadline that it gives, if it gives one.
pub fn Relation.deadline(self) -> Statement {
  offset: Offset = if @side is :by { :by } else { :period(same_day) }
  timing: Timing = if @is_choice { :unclear(:choice) } else { :from_event(offset, @other) }
  @limited else Statement { subjects: [@subject], timing, span: @span }
}

// The orders that it may state, if it gives no deadline. A cap or a floor is one, but no choice is.
pub fn Relation.orders(self) -> List<Relation> {
  some(:limited(limits)) = @limited?.timing else return [self]
  limits.parts.filter_map(part => {
    :from_event(_, other) = part.timing else return none
    order = Relation { ..self, other, span: part.span, limited: none }
    match part.role {
      :option => Relation { ..order, is_choice: limits.is_choice() }
      :floor => Relation { ..order, side: :after, is_direct: true }
      :cap => Relation { ..order, side: :by, is_direct: true }
    }
  })
}

// `tokens` is the whole sentence, with the asides that its clauses leave out.
pub fn relations_of(sentence: [Clause], tokens: [Token]) -> List<Relation> {
  var found = List<Relation>()
  for position, clause in sentence {
    if clause.has_timing() { continue }
    for at, token in clause.tokens {
      lead = clause.tokens[..at]
      written_side = side_of(token.text, lead) else continue
      is_until = token.text == "until"
      start = if is_until and text_at(clause.tokens, at + 1) == "after" { at + 2 } else { at + 1 }
      (other, size) = names.read(clause.tokens[start..]) else continue
      if other.is_party() or at == 0 and follows_lone_side(sentence, position) { continue }
      rest = clause.tokens[start + size..]
      if at == 0
          and clause.joint is not :or_else
          and written_side is not :by
          and leads_elsewhere(sentence, position, rest) {
        continue
      }

      span = token.span.through(other.span)
      has_rival = at == 0 and clause.joint is :or_else
        or choices.more_events(tokens, span) is some(:or_else)
        or choices.has_second_acceptance(tokens, other)
      named = subjects_of(sentence, position)
      for subject in named {
        if subject.is_document() or subject.key == other.key { continue }
        stance = stance_of(sentence, position, at, subject)

        // "Not until closing" is "not before closing", but "may stay until closing" sets no order.
        if is_until and stance is not :forbids { continue }
        side = meant_side(written_side, stance) else continue
        fronted = fronted_words(sentence, position, at, subject)
        is_direct = if fronted is some(words) {
          not only_describes(words)
        } else {
          times_subject(lead, subject, rest)
        }

        if not is_direct and not verbs.has_binding_verb(fronted else lead) { continue }
        phrase = Phrase {
          position,
          start: at,
          end: start + size,
          subject: named[named.size - 1],
          stance,
        }

        if is_excuse(subject, side, other) and not excuses.is_plain(sentence, tokens, phrase) {
          continue
        }

        // What may not be before one event or another may be before neither.
        is_choice = has_rival and stance is :demands or choices.says_whichever(tokens)
        found.push(Relation { subject, side, other, span, is_direct, is_choice })
      }
    }
  }

  found
}

// Whether the order would put something after closing, or before acceptance.
fn is_excuse(subject: Name, side: Side, other: Name) -> Bool {
  (earlier, later) = if side is :after { (other, subject) } else { (subject, other) }
  side is :before | :after and (earlier.key == "closing" or later.key == "acceptance")
}

// Whether a phrase that starts its clause belongs to words that name no task, as in "..., and after
// closing, Seller has no duty". `rest` is what follows it in its clause.
fn leads_elsewhere(sentence: [Clause], position: Size, rest: [Token]) -> Bool {
  next = match sentence.get(position + 1) {
    some(clause) if rest.is_empty() and clause.joint is :comma => clause.tokens[..]
    else => rest
  }

  naming_clause(sentence, position) is some(source)
    and source < position
    and has_verb(next)
    and not (is_verb(next[0]) or is_preposition(next[0].text))
    and next[0].text[..] is not "which" | "whichever"
}

// What the sentence says is due without giving a date or a period, with the span of each "due".
pub fn vague_deadlines(sentence: [Clause]) -> List<(Name, Span)> {
  var found = List<(Name, Span)>()
  for position, clause in sentence {
    if clause.has_timing() { continue }
    for at, token in clause.tokens {
      if token.text == "due" and text_at(clause.tokens, at - 1) is "is" | "are" | "be" {
        found += subjects_of(sentence, position).map(subject => (subject, token.span))
      }
    }
  }

  found
}

fn side_of(word: Str, lead: [Token]) -> Side? {
  match word {
    "on" if ends_with_by_a_time(lead) => :by
    "at" | "on" | "upon" => :same_day
    "by" => :by
    "before" | "until" => :before
    "after" => :after
    else => none
  }
}

// The side on which a sentence puts its subject, if any.
fn meant_side(written: Side, stance: Stance) -> Side? {
  match (stance, written) {
    (:demands, _) => written
    (:forbids, :before) => :after
    (:forbids, :after) => :before
    (:forbids, :same_day | :by) | (:mentions, _) => none
  }
}

// As "after closing" does in "before or after closing".
fn follows_lone_side(sentence: [Clause], position: Size) -> Bool {
  position > 0 and sentence[position - 1].tokens.last()?.text[..] is some("before" | "by" | "after")
}

// As in "due by noon on the day of closing".
fn ends_with_by_a_time(lead: [Token]) -> Bool {
  lead.last_where(token => not is_time_of_day(token.text))?.text == "by"
}

// Whether a phrase says when the subject happens, given the words on either side of it.
fn times_subject(lead: [Token], subject: Name, rest: [Token]) -> Bool {
  last = lead.last_where(token => token.text != "not") else return true

  // In "repairs made after closing are at Buyer's cost", it only says which repairs are meant.
  has_subject = lead.any(token => token.span.end == subject.span.end)
  if has_subject and not has_verb(lead) and only_describes(rest) { return false }
  last.span.end == subject.span.end
    or means_done(last.text)
    or last.text[..] is "is" | "are" | "be" | ":"
    or means_happen(last.text)
}

// As "repairs are Buyer's responsibility" does, but not "repairs are due".
fn only_describes(words: [Token]) -> Bool {
  words.find_last_where(token => token.text[..] is "is" | "are" | "be") is some(at)
    and not means_done(text_at(words, at + 1))
}
