// Reads what a sentence says about when things happen.
import ./acceptors
import ./choices
import ./clauses { Clause }
import ./counting { Direction, Offset, Period, Unit }
import ./days { Day, Weekday }
import ./denials
import ./last_days
import ./leads
import ./lengths
import ./names { Name }
import ./offer { Flaw }
import ./period_starts
import ./several { Several }
import ./subjects { subjects_of }
import ./verbs { means_done }
import ./windows
import ./words { Span, Token, text_at }

pub type Timing =
  | on(Day)
  | from_event(Offset, Name)
  | from_date(Offset, Day)
  | limited(Several)
  | unclear(Flaw)

// What a statement's date is to acceptance.
pub type Bearing = plain | last_day | accepted

// `span` is the phrase that gives the timing. A deadline whose task has no name has no subjects.
pub data Statement {
  subjects: List<Name>,
  timing: Timing,
  span: Span,
  // It isn't if its date is only on record, or stands alone.
  is_task: Bool = true,
  bearing: Bearing = :plain,
}

// `tokens` is the whole sentence, with the asides that its clauses leave out.
pub fn statements_of(sentence: [Clause], tokens: [Token]) -> List<Statement> {
  var found = List<Statement>()
  for position in 0..sentence.size { found += deadlines_in(sentence, position) }

  // These words may change the meaning of any deadline in their sentence.
  is_choice = choices.says_whichever(tokens)
  has_own_rule = says_how_to_count(tokens)
  for edit statement in found {
    if is_choice {
      statement.timing = :unclear(:other_pick)
    } else if choices.has_rival(tokens, statement.timing, statement.span) {
      statement.timing = :unclear(:choice)
    } else if has_own_rule and statement.timing is :from_event(..) | :from_date(..) {
      statement.timing = :unclear(:own_rule)
    } else if is_left_open(words.after(tokens, statement.span)) {
      statement.timing = left_open(statement.timing)
    }

    statement.bearing = bearing_of(statement, tokens)
  }

  found
}

// `tokens` is the statement's whole sentence.
pub fn bearing_of(statement: Statement, tokens: [Token]) -> Bearing {
  if not statement.subjects.any(name => name.means(:acceptance)) { return :plain }
  counts_back = match statement.timing {
    :on(_) | :unclear(_) => false
    :from_event(:period(period), _) | :from_date(:period(period), _) => period.direction is :before
    :from_event(:by, _) => return :last_day
    // A day past the end of a window is already too late for the window's event.
    :from_event(..) | :from_date(..) | :limited(_) => return :plain
  }

  if last_days.is_last_day(tokens, statement.span, counts_back) { return :last_day }
  is_accepted = statement.timing is :on(_) and last_days.is_in_the_past(tokens, statement.span)
  if is_accepted { :accepted } else { :plain }
}

// Whether the words after a timing allow later days too, as "or later" and "at the earliest" do.
fn is_left_open(rest: [Token]) -> Bool {
  at = if text_at(rest, 0) is "," | "(" { 1 } else { 0 }
  third = text_at(rest, at + 2)
  match (text_at(rest, at), text_at(rest, at + 1)) {
    // "Or later by agreement" leaves the deadline as it is.
    ("or", "later") => third is not "by" | "if" | "as" | "with"
    ("or", "thereabouts") | ("at", "most") => true
    ("at", "the") => third is "earliest" | "most"
    else => false
  }
}

// A period after an event keeps its date, as it does after "no earlier than".
fn left_open(timing: Timing) -> Timing {
  match timing {
    :on(_) => :unclear(:open_ended)
    :from_event(:period(period), _) | :from_date(:period(period), _)
      if period.direction is :before => :unclear(:unclear_span)
    else => timing
  }
}

pub fn says_how_to_count(tokens: [Token]) -> Bool {
  any at in 0..tokens.size { is_about_counting(tokens, at) }
}

// The "business days" of a length are part of its token, so they aren't seen here.
fn is_about_counting(tokens: [Token], at: Size) -> Bool {
  next = tokens[at + 1..].first_items(3)
  match tokens[at].text[..] {
    "weekend" | "weekends" | "weekday" | "weekdays" | "holiday" | "holidays" | "counting" => true
    "business" | "working" | "calendar" | "banking" => text_at(next, 0) is "day" | "days"
      or text_at(tokens, at - 1) == "(" and text_at(next, 0) == ")"
    "inclusive" if text_at(next, 0) != "of" => true
    "inclusive" | "exclusive" | "including" | "excluding" =>
      next.any(token => has_day_word(token) or token.kind is :length(1, :days))
    "starting" | "beginning" => next.any(token => token.text[..] is "day" | "date")
    word => Weekday.from_name(word.trim_suffix("s")) is not none
  }
}

// An office's name, such as "Effective Date", is one token.
fn has_day_word(token: Token) -> Bool { token.text.words().any(word => word is "day" | "date") }

fn deadlines_in(sentence: [Clause], position: Size) -> List<Statement> {
  clause = sentence[position]
  var found = List<Statement>(), end = 0
  for at in 0..clause.tokens.size {
    if at < end or not clause.tokens[at].is_timing() or is_date_of_a_paper(clause, at) { continue }

    // What may not be done more than five days before closing has to be done within them.
    is_banned = denials.forbids(sentence, position, at)
    is_window =
      windows.is_window(clause.tokens[at]) or is_banned and windows.is_outside(clause.tokens, at)
    (timing, size) = timing_at(clause.tokens, at, is_window) else continue
    end = at + size
    span = clause.tokens[at].span.through(clause.tokens[end - 1].span)
    named = with_terms(subjects_of(sentence, position), clause, timing, span)
    found.push(Statement {
      subjects: named,
      timing: if objection(sentence, position, at, timing, is_banned) is some(flaw) {
        :unclear(flaw)
      } else {
        timing
      },
      span,
      is_task: timing is not :on(_) or not is_on_record(clause.tokens[..at], named),
    })
  }

  found
}

// Why the words around a timing, which is at `at` in the clause at `position`, leave it no date.
fn objection(
  sentence: [Clause],
  position: Size,
  at: Size,
  timing: Timing,
  is_banned: Bool,
) -> Flaw? {
  tokens = sentence[position].tokens[..]
  if is_banned and tokens[at].kind is :window(..) { return :forbidden }
  if windows.is_doubtful(tokens, at, is_banned) { return :unclear_span }
  match timing {
    :on(_) if denials.rules_out_day(sentence, position, at) => :ruled_out
    :from_event(..) | :from_date(..) if not is_banned => {
      flaw = try leads.exclusion(tokens[..at])
      if denials.denies_last_verb(tokens[..at]) { none } else { flaw }
    }
    else => none
  }
}

// As in "Buyer shall review the report dated May 3, 2027 within five days after acceptance".
fn is_date_of_a_paper(clause: Clause, at: Size) -> Bool {
  text_at(clause.tokens, at - 1) == "dated" and clause.tokens.count(token => token.is_timing()) > 1
}

// Whether a date says when something happened, is the offer's own or stands alone, given the words
// that lead up to it.
fn is_on_record(lead: [Token], named: [Name]) -> Bool {
  if named.any(name => name.is_landmark()) { return false }
  for token in reverse lead {
    // "This offer is open until" gives the day on which it expires.
    if token.text[..] is "until" | "through" and named.any(name => name.key == "offer") {
      return false
    }

    if token.text[..] is "was" | "were" | "dated" { return true }
    if token.text[..] is "due" | "by" | "be" | "shall" | "must" | "will" { return false }
    if token.text[..] is "is" | "are" { break }
  }

  named.any(name => name.is_document()) or named.is_empty() and lead.is_empty()
}

// A term that's defined straight after a subject or its deadline is that event's name. Acceptance
// and closing keep their own names too.
fn with_terms(named: [Name], clause: Clause, timing: Timing, deadline: Span) -> List<Name> {
  subject_end = named.last()?.span.end else deadline.end
  term = clause.terms.get(deadline.end) else clause.terms.get(subject_end) else return named

  // In `ten days after acceptance (the "Effective Date")`, the term may well mean acceptance.
  if term.key == "effective" or term.is_redefined or term.is_principal() { return named }

  // It surely does if the office lists it, and then it isn't a deadline that's counted from itself.
  if term.is_landmark() and timing is :from_event(_, event) and event.key == term.key {
    return named
  }

  named.filter(name => name.is_landmark() and name.key != term.key) + [term]
}

// If a timing starts at this position, returns it with the number of tokens that it takes.
pub fn timing_at(tokens: [Token], at: Size, is_window: Bool) -> (Timing, Size)? {
  match tokens[at].kind {
    :word | :mark => none
    :unclear_date(flaw) => (:unclear(flaw), 1)
    :date(day) => {
      is_open = is_rough(tokens[..at]) or text_at(tokens, at - 1) is "before" | "after"
      (if is_open { :unclear(:open_ended) } else { :on(day) }, 1)
    }
    :unclear_length(flaw) => uncounted(flaw, tokens[at..], 1)
    :length(..) | :window(..) if is_rough(tokens[..at]) => uncounted(:open_ended, tokens[at..], 1)
    :length(count, unit) | :window(count, unit) => counted_at(tokens, at, count, unit, is_window)
  }
}

// A period that can't be counted, of which the first `size` tokens have been read.
fn uncounted(flaw: Flaw, tokens: [Token], size: Size) -> (Timing, Size) {
  (:unclear(flaw), size + period_starts.size_after_uncounted(tokens[size..]))
}

// Whether the words before a timing make it a rough one, as in "about the fifth day".
fn is_rough(lead: [Token]) -> Bool {
  last = lead.last_where(token => token.text != "the") else return false
  last.text[..] is "about" | "around" | "approximately" | "roughly"
}

fn counted_at(
  tokens: [Token],
  at: Size,
  count: Size,
  unit: Unit,
  is_window: Bool,
) -> (Timing, Size) {
  side_at = lengths.side_position(tokens, at)
  side = text_at(tokens, side_at)
  direction: Direction = match side {
    "after" | "from" => :after
    "of" if text_at(tokens, at - 1) == "within" => :after
    "before" => :before
    else => return uncounted(:no_event, tokens[at..], 1)
  }

  period = Period { count, unit, direction }
  offset: Offset = if is_window { :window(period) } else { :period(period) }
  rest = tokens[side_at + 1..]
  taken = side_at + 1 - at
  if rest.first()?.kind is some(:date(day)) { return (:from_date(offset, day), taken + 1) }
  if rest.first()?.kind is some(:unclear_date(flaw)) {
    return uncounted(flaw, tokens[at..], taken + 1)
  }

  // In "Seller has five days after inspection to respond", the event ends before "to".
  is_allowance = text_at(tokens, at - 1) is "has" | "have"
  (event, size) =
    event_at_start(rest, is_allowance) else return uncounted(:no_event, tokens[at..], taken)

  // A walk-through "within two days of closing" comes before it, but a payment may come after.
  if side == "of" and event.means(:closing) {
    return uncounted(:unclear_side, tokens[at..], taken + size)
  }

  (:from_event(offset, event), taken + size)
}

// "The inspection is completed" is the inspection, but "the inspection is waived" is another event.
pub fn event_at_start(tokens: [Token], ends_at_to: Bool = false) -> (Name, Size)? {
  (name, size) = try names.read(tokens, ends_at_to)
  state_at = size + (verbs.state_position(tokens[size..]) else return (name, size))
  state = tokens.get(state_at) else return (name, size)
  first = tokens.count(token => token.span.start < name.span.start)
  outcome = if means_done(state.text) { name } else { names.of(tokens[first..state_at + 1]) }
  (event, more) = acceptors.with_outsider(outcome, tokens[state_at + 1..], ends_at_to)
  (event, state_at + 1 + more)
}
