// Reads all that a sentence says of its tasks. A deadline with several limits is read as if it had
// only the first, and the others are then added to it.
import ./bounds { Bounds }
import ./clauses { Clause, clauses_of }
import ./items
import ./labels
import ./names { Name }
import ./phrases
import ./picks { Choice }
import ./relations { Relation, relations_of, vague_deadlines }
import ./several { Part, Several }
import ./statements { Statement, bearing_of, says_how_to_count, statements_of }
import ./subjects { subjects_of }
import ./verbs { has_verb }
import ./words { Landmark, Span, Token, text_at }

pub data Sayings {
  statements: List<Statement>,
  relations: List<Relation>,
  vague: List<(Name, Span)>,
  // It may read otherwise once it's known which events the offer dates.
  has_doubts: Bool = false,
}

// What each sentence says.
pub fn of_each(sentences: [List<Token>]) -> List<Sayings> {
  var all = sentences.map(written => of(written, Set()))
  var dated = Set.of(Landmark.all.map(landmark => names.key_for(landmark)))
  for said in all {
    for statement in said.statements { dated.extend(statement.subjects.map(name => name.key)) }
    dated.extend(
      said.relations.filter(relation => is_own_day(relation)).map(tie => tie.subject.key)
    )
  }

  for at, edit said in all {
    if said.has_doubts { said = of(sentences[at], dated) }
  }

  all
}

// `dated` has the key of each event that's known to have a deadline.
fn of(written: [Token], dated: Set<Text>) -> Sayings {
  unlabeled = labels.remove(written)
  whole = phrases.join(unlabeled.tokens)
  var all_choices = picks.find(whole, unlabeled.starts), unbound = Set<Span>()
  has_doubts = all_choices.any(choice => not choice.doubts.is_empty())
  all_choices.retain(choice => choice.doubts.all(name => dated.has(name.key)))
  loop {
    tokens = picks.reduced(whole, all_choices)
    var all_bounds = bounds.find(tokens).filter(found => not unbound.has(found.span))
    var draft = Draft(words.without(tokens, all_bounds.map(found => found.span)))
    counts = (all_choices.size, unbound.size)
    all_choices.retain(choice => nests_in(edit all_bounds, choice) or draft.add_choice(choice))
    unbound.extend(draft.add_all_bounds(all_bounds, dated))

    // Words that had no deadline to limit are put back, to be read by themselves.
    if (all_choices.size, unbound.size) == counts {
      return Sayings { ..draft.finish(whole), has_doubts: has_doubts or not unbound.is_empty() }
    }
  }
}

// If the choice is a cap or a floor, gives that a flaw and returns true.
fn nests_in(edit all_bounds: List<Bounds>, choice: Choice) -> Bool {
  edit outer =
    all_bounds.first_where(found => found.span.holds(choice.first.end - 1)) else return false
  outer.parts[0].timing = match choice.others[0].timing {
    :unclear(flaw) => :unclear(flaw)
    else => :unclear(:nested_choice)
  }

  true
}

type Draft {
  tokens: List<Token>,
  clauses: List<Clause>,
  statements: List<Statement>,
  relations: List<Relation>,
  // The phrases such as "at closing" that have been made statements, to take more limits.
  promoted: List<Relation> = [],
}

fn Draft.new(take tokens: List<Token>) -> Draft {
  sentence = clauses_of(tokens)
  Draft {
    statements: statements_of(sentence, tokens),
    relations: relations_of(sentence, tokens),
    clauses: sentence,
    tokens,
  }
}

// Returns false if its first option isn't a deadline.
fn Draft.add_choice(edit self, choice: Choice) -> Bool {
  at = @statements.find_where(statement => choice.first.holds(statement.span.start)) else {
    tie = @relations.last_where(
      relation => choice.first.holds(relation.span.start) and is_own_day(relation)
    ) else return false
    @promote(tie.span)
  }

  edit statement = @statements[at]
  limits = Several {
    ..several.of(statement.timing, statement.span),
    pick: choice.pick,
    picks_event: choice.picks_event,
  }

  others = choice.others.map(part => if choice.picks_event {
    Part { ..part, timing: several.run_from(statement.timing, part.timing) }
  } else {
    part
  })

  add_parts(edit statement, limits, others)
  true
}

// Returns the spans of those to put back. A loose cap that's put back may be the deadline that
// later words limit, so those wait for the next draft.
fn Draft.add_all_bounds(edit self, all_bounds: [Bounds], dated: Set<Text>) -> List<Span> {
  var unbound = List<Span>(), last_loose: Size? = none
  for at, found in all_bounds {
    waits = last_loose is some(last)
      and (not found.is_loose or at == last + 1 and @adjoins(all_bounds[last].span, found.span))
    if @add_bounds(found, dated) or waits { continue }
    unbound.push(found.span)
    if found.is_loose { last_loose = at }
  }

  unbound
}

fn Draft.adjoins(self, phrase: Span, next: Span) -> Bool {
  words.after(@tokens, phrase).size == words.after(@tokens, next).size
}

// Returns false if no deadline of the same task comes before them.
fn Draft.add_bounds(edit self, found: Bounds, dated: Set<Text>) -> Bool {
  start = found.span.start
  at = match @statement_before(found) {
    some(last) => last
    none => {
      tie = @relations.last_where(relation => relation.span.start < start and is_own_day(relation))
        else return false

      // "Made by a plumber and no later than closing" has only one limit.
      if found.is_loose and not dated.has(tie.other.key) and not @is_due_at(tie) { return false }
      if not @takes(@deadline_at(tie.span), found) { return false }
      @promote(tie.span)
    }
  }

  edit statement = @statements[at]
  add_parts(edit statement, several.of(statement.timing, statement.span), found.parts)
  true
}

// The position of the deadline that these words could limit. In "repairs are due in ten days if the
// loan is approved by May 3, but ...", it's that of the repairs.
fn Draft.statement_before(self, found: Bounds) -> Size? {
  start = found.span.start
  earlier = @statements[..@statements.partition_point(statement => statement.span.start < start)]
  if earlier.find_last_where(statement => not @is_in_condition(statement)) is some(main)
      and @takes(earlier[main], found) {
    return main
  }

  if @takes(try earlier.last(), found) { earlier.size - 1 } else { none }
}

// Whether these later words limit this deadline, and no other task.
fn Draft.takes(self, deadline: Statement, found: Bounds) -> Bool {
  if not @is_one_task(deadline, found.span) { return false }
  if not found.is_loose { return true }

  // In "Within ten days after inspection, but by closing, Seller shall ...", the task is its own.
  is_fronted = deadline.subjects.any(name => name.span.start >= found.span.end)
  (is_fronted or not bounds.leads_into_task(words.after(@tokens, found.span)))
    and not (found.runs_on and @ends_with_another_task(deadline, found.span))
}

// Whether the clause before a phrase is about something else, as "if notice is given in writing"
// is.
fn Draft.ends_with_another_task(self, deadline: Statement, phrase: Span) -> Bool {
  position = @clauses.partition_point(clause => clause.tokens[0].span.start < phrase.start) - 1
  clause = @clauses[position]
  clause.tokens[0].span.start >= deadline.span.end
    and (clause.is_condition or has_verb(clause.tokens))
    and subjects_of(@clauses, position) != deadline.subjects
}

// Whether a phrase says when, as in "is due at funding", even if the offer never dates its event.
fn Draft.is_due_at(self, tie: Relation) -> Bool {
  at = @tokens.partition_point(token => token.span.start < tie.span.start)
  (text_at(@tokens, at) == "upon" or text_at(@tokens, at - 1) is "due" | "is" | "are")
    and not bounds.is_a_means(tie.other)
}

fn Draft.is_in_condition(self, deadline: Statement) -> Bool {
  next = @clauses.partition_point(clause => clause.tokens[0].span.start <= deadline.span.start)
  @clauses[next - 1].is_condition
}

// "By John Smith" isn't a day in "acceptance by John Smith".
fn is_own_day(relation: Relation) -> Bool {
  relation.side is :same_day | :by
    and items.could_be_event(relation.other)
    and not relation.subject.span.holds(relation.other.span.start)
}

// The deadline that a phrase such as "at closing" gives to all its subjects.
fn Draft.deadline_at(self, phrase: Span) -> Statement {
  ties = @relations.filter(relation => relation.span == phrase)
  var deadline = Statement { ..ties[0].deadline(), subjects: ties.map(tie => tie.subject) }
  deadline.bearing = bearing_of(deadline, @tokens)
  deadline
}

// Makes that phrase a statement, and returns its position among them.
fn Draft.promote(edit self, phrase: Span) -> Size {
  at = @statements.partition_point(statement => statement.span.start < phrase.start)
  @statements.insert(at, @deadline_at(phrase))
  @promoted += @relations.filter(relation => relation.span == phrase)
  @relations.retain(relation => relation.span != phrase)
  at
}

// Whether no clause between a deadline and a later phrase turns to another task.
fn Draft.is_one_task(self, deadline: Statement, phrase: Span) -> Bool {
  first = @clauses.partition_point(clause => clause.tokens[0].span.start < deadline.span.end)
  for position in first..@clauses.size {
    clause = @clauses[position]
    start = clause.tokens[0].span.start
    if start > phrase.start { break }
    joint = @tokens[@tokens.partition_point(token => token.span.start < start) - 1].text
    is_main =
      not clause.is_condition and joint != "that" and (has_verb(clause.tokens) or joint == "and")
    if is_main and subjects_of(@clauses, position) != deadline.subjects { return false }
  }

  true
}

fn add_parts(edit statement: Statement, take limits: Several, parts: [Part]) {
  limits.parts.extend(parts)
  statement.timing = :limited(limits)
  statement.span = statement.span.through(parts[parts.size - 1].span)
}

// `whole` is the sentence with all its limits.
fn Draft.finish(take self, whole: [Token]) -> Sayings {
  has_own_rule = says_how_to_count(whole)
  var said = Sayings { statements: [], relations: @relations, vague: vague_deadlines(@clauses) }
  for statement in @statements {
    :limited(limits) = statement.timing else {
      said.statements.push(statement)
      continue
    }

    counts = limits.parts.any(part => several.is_period(part.timing))
    ties = @promoted.filter(tie => tie.span.start == statement.span.start)
    if limits.flaw() is some(flaw) {
      said.statements.push(Statement { ..statement, timing: :unclear(flaw) })
    } else if counts and has_own_rule {
      said.statements.push(Statement { ..statement, timing: :unclear(:own_rule) })
    } else if ties.first() is some(first) and is_only_a_tie(first, statement, limits) {
      said.relations += ties.map(tie => Relation {
        ..tie,
        limited: Statement { ..statement, subjects: [tie.subject] },
      })
    } else {
      said.statements.push(statement)
    }
  }

  said
}

// As "due by closing" does, "due by funding or closing, whichever is earlier" only dates a task
// that has no other deadline.
fn is_only_a_tie(first: Relation, deadline: Statement, limits: Several) -> Bool {
  (first.side is :by or not first.is_direct)
    and deadline.bearing is not :last_day
    and limits.parts[1..].all(part => part.timing is :from_event(:by, _))
}
