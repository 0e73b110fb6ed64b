// Reads phrases that tie one event to another with no period, such as "at closing" and "before the
// final visit". They look just like "at the office", so they count only if the offer has that
// event.
import ./clauses { Clause, subjects }
import ./names { Name }
import ./phrases
import ./statements { means_done }
import ./words { Span, Token, text_at }

pub type Side = same_day | by | before | after

pub data Relation {
  subject: Name,
  side: Side,
  other: Name,
  span: Span,
  // It says when the subject is due, and not when it's, say, "credited" or "refundable".
  is_direct: Bool,
}

pub fn relations_of(sentence: [Clause]) -> List<Relation> {
  var found = List<Relation>()
  for position, clause in sentence {
    if clause.has_timing() { continue }
    for at, token in clause.tokens {
      lead = clause.tokens[..at]
      side = side_of(token.text, lead) else continue
      (other, _) = names.read(clause.tokens[at + 1..]) else continue
      if other.is_party() { continue }
      for subject in subjects(sentence, position) {
        if subject.is_document() or subject.key == other.key { continue }
        if not is_direct(lead, subject) and not has_main_verb(lead) { continue }
        span = token.span.through(other.span)
        found.push(Relation { subject, side, other, span, is_direct: is_direct(lead, subject) })
      }
    }
  }

  found
}

// What the sentence says is due without giving a date or a period, with the span of each "due".
pub fn vague_deadlines(sentence: [Clause]) -> List<(Name, Span)> {
  var found = List<(Name, Span)>()
  for position, clause in sentence {
    if clause.has_timing() { continue }
    for at, token in clause.tokens {
      if token.text == "due" and text_at(clause.tokens, at - 1) is "is" | "are" | "be" {
        found += subjects(sentence, position).map(subject => (subject, token.span))
      }
    }
  }

  found
}

// "The deed shall be recorded" has one, and "payable in cash" doesn't.
fn has_main_verb(lead: [Token]) -> Bool {
  lead.any(token => token.text[..] is "is" | "are" | "shall" | "must" | "will")
}

fn side_of(word: Str, lead: [Token]) -> Side? {
  side: Side = match word {
    "on" if ends_with_by_a_time(lead) => :by
    "at" | "on" | "upon" => :same_day
    "by" => :by
    "before" => :before
    "after" => :after
    else => return none
  }

  if not lead.any(token => token.text[..] is "not" | "cannot") { return side }
  match side {
    :before => :after
    :after => :before
    :same_day | :by => none
  }
}

// As in "due by noon on the day of closing".
fn ends_with_by_a_time(lead: [Token]) -> Bool {
  lead.last_where(token => not phrases.is_time_of_day(token.text))?.text == "by"
}

fn is_direct(lead: [Token], subject: Name) -> Bool {
  last = lead.last() else return true
  last.span.end == subject.span.end
    or means_done(last.text)
    or last.text[..] is "is" | "are" | "be" | ":" | "place"
    or last.text.trim_suffix("s") is "occur" | "happen" | "come" | "fall"
}
