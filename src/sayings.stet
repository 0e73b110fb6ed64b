// Reads all that a sentence says of its tasks. A deadline with several limits is read as if it had
// only the first, and the others are then added to it.
import ./bounds { Bounds }
import ./clauses { Clause, clauses_of, has_verb, subjects }
import ./names { Name }
import ./phrases
import ./relations { Relation, relations_of, vague_deadlines }
import ./several { Part }
import ./statements { Statement, says_how_to_count, statements_of }
import ./words { Span, Token }

pub data Sayings {
  statements: List<Statement>,
  relations: List<Relation>,
  vague: List<(Name, Span)>,
}

pub fn of(written: [Token]) -> Sayings {
  whole = phrases.join(written)
  var all_bounds = bounds.find(whole)
  loop {
    var draft = Draft(words.without(whole, all_bounds.map(found => found.span)))
    count = all_bounds.size
    all_bounds.retain(found => draft.add_bounds(found))

    // Words that had no deadline to limit are put back, to be read by themselves.
    if all_bounds.size == count { return draft.finish(whole) }
  }
}

type Draft {
  tokens: List<Token>,
  clauses: List<Clause>,
  statements: List<Statement>,
  relations: List<Relation>,
}

fn Draft.new(take tokens: List<Token>) -> Draft {
  sentence = clauses_of(tokens)
  Draft {
    statements: statements_of(sentence, tokens),
    relations: relations_of(sentence, tokens),
    clauses: sentence,
    tokens,
  }
}

// Returns false if no deadline of the same task comes before them.
fn Draft.add_bounds(edit self, found: Bounds) -> Bool {
  at = @statements.find_last_where(statement => statement.span.start < found.span.start)
    else return false
  if not @is_one_task(@statements[at], found.span) { return false }
  add_parts(edit @statements[at], found.parts)
  true
}

// Whether no clause between a deadline and a later phrase turns to another task.
fn Draft.is_one_task(self, deadline: Statement, phrase: Span) -> Bool {
  first = @clauses.partition_point(clause => clause.tokens[0].span.start < deadline.span.end)
  for position in first..@clauses.size {
    clause = @clauses[position]
    start = clause.tokens[0].span.start
    if start > phrase.start { break }
    joint = @tokens[@tokens.partition_point(token => token.span.start < start) - 1].text
    is_main =
      not clause.is_condition and joint != "that" and (has_verb(clause.tokens) or joint == "and")
    if is_main and subjects(@clauses, position) != deadline.subjects { return false }
  }

  true
}

fn add_parts(edit statement: Statement, parts: [Part]) {
  var limits = several.of(statement.timing, statement.span)
  limits.parts.extend(parts)
  statement.timing = :limited(limits)
  statement.span = statement.span.through(parts[parts.size - 1].span)
}

// `whole` is the sentence with all its limits.
fn Draft.finish(take self, whole: [Token]) -> Sayings {
  var found = take @statements
  for edit statement in found {
    :limited(limits) = statement.timing else continue
    if limits.flaw() is some(flaw) {
      statement.timing = :unclear(flaw)
    } else if limits.parts.any(part => several.is_period(part.timing))
        and says_how_to_count(whole) {
      statement.timing = :unclear(:own_rule)
    }
  }

  Sayings { statements: found, relations: take @relations, vague: vague_deadlines(@clauses) }
}
