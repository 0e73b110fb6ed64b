// Reads phrases that tie one event to another with no period, such as "at closing" and "before the
// final visit". They look just like "at the office", so they count only if the offer has that
// event.
import ./choices
import ./clauses { Clause }
import ./counting { Offset, same_day }
import ./denials { Stance }
import ./excuses
import ./lexicon { is_preposition }
import ./names { Name }
import ./stances { Phrase }
import ./statements { Statement, Timing }
import ./subjects { naming_clause, subjects_of }
import ./times_of_day { is_time_of_day }
import ./verbs { has_verb, is_verb, means_done, means_happen }
import ./words { Span, Token, text_at }

pub type Side = same_day | by | before | after

pub data Relation {
  subject: Name,
  side: Side,
  other: Name,
  span: Span,
  // It says when the subject is due, and not when it's, say, "credited" or "refundable".
  is_direct: Bool,
  // It's one of several ways to time the subject, as in "at inspection or closing".
  is_choice: Bool,
  // The whole deadline, if this is the first of several limits.
  limited: Statement? = none,
}

// The deadline that it gives, if it gives one.
pub fn Relation.deadline(self) -> Statement {
  offset: Offset = if @side is :by { :by } else { :period(same_day) }
  timing: Timing = if @is_choice { :unclear(:choice) } else { :from_event(offset, @other) }
  @limited else Statement { subjects: [@subject], timing, span: @span }
}

// The orders that it may state, if it gives no deadline. A cap or a floor is one, but no choice is.
pub fn Relation.orders(self) -> List<Relation> {
  some(:limited(limits)) = @limited?.timing else return [self]
  limits.parts.filter_map(part => {
    :from_event(_, other) = part.timing else return none
    order = Relation { ..self, other, span: part.span, limited: none }
    match part.role {
      :option => Relation { ..order, is_choice: limits.is_choice() }
      :floor => Relation { ..order, side: :after, is_direct: true }
      :cap => Relation { ..order, side: :by, is_direct: true }
    }
  })
}

// `tokens` is the whole sentence, with the asides that its clauses leave out.
pub fn relations_of(sentence: [Clause], tokens: [Token]) -> List<Relation> {
  var found = List<Relation>()
  for position, clause in sentence {
    if clause.has_timing() { continue }
    for at in 0..clause.tokens.size {
      if link_at(clause.tokens, at) is some(link) and has_own_task(sentence, position, link) {
        found += relations_by(link, sentence, position, tokens)
      }
    }
  }

  found
}

// Words such as "before closing", as they're written. They run from `start` to `end` in their
// clause.
data Link { side: Side, other: Name, span: Span, start: Size, end: Size, is_until: Bool }

fn link_at(clause: [Token], start: Size) -> Link? {
  side = try side_of(clause[start].text, clause[..start])
  is_until = clause[start].text == "until"
  name_at = if is_until and text_at(clause, start + 1) == "after" { start + 2 } else { start + 1 }
  (other, size) = try names.read(clause[name_at..])
  if other.is_party() { return none }
  span = clause[start].span.through(other.span)
  Link { side, other, span, start, end: name_at + size, is_until }
}

// A link that starts its clause may belong to other words, and not to the clause's subjects.
fn has_own_task(sentence: [Clause], position: Size, link: Link) -> Bool {
  if link.start > 0 { return true }
  clause = sentence[position]
  could_lead = clause.joint is not :or_else and link.side is not :by
  not follows_lone_side(sentence, position)
    and not (could_lead and leads_elsewhere(sentence, position, clause.tokens[link.end..]))
}

// What a link in the clause at `position` says of each of that clause's subjects.
fn relations_by(link: Link, sentence: [Clause], position: Size, tokens: [Token]) -> List<Relation> {
  has_rival = link.start == 0 and sentence[position].joint is :or_else
    or choices.more_events(tokens, link.span) is some(:or_else)
    or choices.has_second_acceptance(tokens, link.other)
  phrases = stances.for_each_subject(sentence, position, link.start, link.end)
  phrases.filter_map(phrase => {
    if phrase.subject.is_document() or phrase.subject.key == link.other.key { return none }
    stance = phrase.stance()
    side = try link.meant_side(stance)
    is_direct = times_subject(phrase)
    is_stated = is_direct or verbs.has_binding_verb(phrase.fronted_words else phrase.before())
    if not is_stated
        or is_excuse(phrase.subject, side, link.other)
          and not excuses.is_plain(phrases[phrases.size - 1], stance, tokens) {
      return none
    }

    // What may not be before one event or another may be before neither.
    is_choice = has_rival and stance is :demands or choices.says_whichever(tokens)
    Relation {
      subject: phrase.subject,
      side,
      other: link.other,
      span: link.span,
      is_direct,
      is_choice,
    }
  })
}

// Whether the order would put something after closing, or before acceptance.
fn is_excuse(subject: Name, side: Side, other: Name) -> Bool {
  (earlier, later) = if side is :after { (other, subject) } else { (subject, other) }
  side is :before | :after and (earlier.means(:closing) or later.means(:acceptance))
}

// Whether a phrase that starts its clause belongs to words that name no task, as in "..., and after
// closing, Seller has no duty". `rest` is what follows it in its clause.
fn leads_elsewhere(sentence: [Clause], position: Size, rest: [Token]) -> Bool {
  next = match sentence.get(position + 1) {
    some(clause) if rest.is_empty() and clause.joint is :comma => clause.tokens[..]
    else => rest
  }

  naming_clause(sentence, position) is some(source)
    and source < position
    and has_verb(next)
    and not (is_verb(next[0]) or is_preposition(next[0].text))
    and next[0].text[..] is not "which" | "whichever"
}

// What the sentence says is due without giving a date or a period, with the span of each "due".
pub fn vague_deadlines(sentence: [Clause]) -> List<(Name, Span)> {
  var found = List<(Name, Span)>()
  for position, clause in sentence {
    if clause.has_timing() { continue }
    for at, token in clause.tokens {
      if token.text == "due" and text_at(clause.tokens, at - 1) is "is" | "are" | "be" {
        found += subjects_of(sentence, position).map(subject => (subject, token.span))
      }
    }
  }

  found
}

fn side_of(word: Str, lead: [Token]) -> Side? {
  match word {
    "on" if ends_with_by_a_time(lead) => :by
    "at" | "on" | "upon" => :same_day
    "by" => :by
    "before" | "until" => :before
    "after" => :after
    else => none
  }
}

// The side on which a sentence puts its subject, if any.
fn Link.meant_side(self, stance: Stance) -> Side? {
  match (stance, @side) {
    // "Not until closing" is "not before closing", but "may stay until closing" sets no order.
    (:demands, _) => if @is_until { none } else { @side }
    (:forbids, :before) => :after
    (:forbids, :after) => :before
    (:forbids, :same_day | :by) | (:mentions, _) => none
  }
}

// As "after closing" does in "before or after closing".
fn follows_lone_side(sentence: [Clause], position: Size) -> Bool {
  position > 0 and sentence[position - 1].tokens.last()?.text[..] is some("before" | "by" | "after")
}

// As in "due by noon on the day of closing".
fn ends_with_by_a_time(lead: [Token]) -> Bool {
  lead.last_where(token => not is_time_of_day(token.text))?.text == "by"
}

// Whether a phrase says when the subject happens.
fn times_subject(phrase: Phrase) -> Bool {
  if phrase.fronted_words is some(words) { return not only_describes(words) }
  (lead, subject_end) = (phrase.before(), phrase.subject.span.end)
  last = lead.last_where(token => token.text != "not") else return true

  // In "repairs made after closing are at Buyer's cost", it only says which repairs are meant.
  has_subject = lead.any(token => token.span.end == subject_end)
  if has_subject and not has_verb(lead) and only_describes(phrase.after()) { return false }
  last.span.end == subject_end
    or means_done(last.text)
    or last.text[..] is "is" | "are" | "be" | ":"
    or means_happen(last.text)
}

// As "repairs are Buyer's responsibility" does, but not "repairs are due".
fn only_describes(words: [Token]) -> Bool {
  words.find_last_where(token => token.text[..] is "is" | "are" | "be") is some(at)
    and not means_done(text_at(words, at + 1))
}
