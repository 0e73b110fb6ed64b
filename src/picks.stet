// Finds each choice among limits in a sentence, and decides whether it has one reading.
import ./bounds
import ./choices
import ./items
import ./lengths
import ./lexicon { leads_to_own_day }
import ./limits { Pick }
import ./lists { Entry, Listing }
import ./names { Name }
import ./offer { Flaw }
import ./several { Part, is_period }
import ./verbs { has_verb }
import ./words { Span, Token, text_at }

pub data Choice {
  // The first option, which stays in the sentence when the `cuts` are taken out.
  first: Span,
  cuts: List<Span>,
  // If the first option is an event's own day, this takes the place of the word that leads it.
  lead: Token? = none,
  // The other options, or just one that's unclear if the choice can't be read.
  others: List<Part>,
  pick: Pick,
  // The first option is a period, and the others are events that it may run from instead.
  picks_event: Bool,
  // It's a choice only if the offer dates these, since they may be no events at all.
  doubts: List<Name>,
}

// `labeled` has the offset of each token that had a label, such as "(a)".
pub fn find(sentence: [Token], labeled: Set<Size>) -> List<Choice> {
  if not sentence.any(token => token.text[..] is "or" | "and" | "&") { return [] }
  var found = List<Choice>(), end = 0
  for at, token in sentence {
    opening = lists.opening_pick(token)
    could_start = token.is_timing() or leads_to_own_day(token.text) or token.text == "within"
    if at < end or opening is none and not could_start { continue }

    // In "Seller has the later of A or B to make repairs", the list ends before "to".
    start = if opening is not none and text_at(sentence, at - 1) == "the" { at - 1 } else { at }
    period_at = if opening is none { none } else { period_before(sentence[..start]) }
    size = if is_allowance(sentence[..period_at else start]) {
      sentence[at..].find_where(next => next.text == "to")
    } else {
      none
    }

    first = if opening is none {
      at
    } else if text_at(sentence, at + 1) == ":" {
      at + 2
    } else {
      at + 1
    }

    list = lists.read(
      sentence[..size.map(count => at + count) else sentence.size],
      first,
      opening is not none,
    )
    end = list.end
    if choice_of(sentence, Found { list, start, opening, period_at, labeled }) is some(choice) {
      found.push(choice)
    }
  }

  found
}

// A list, with the position of its first token or of the "the later of" that opens it.
// `period_at` is the position of the length in "five days after the later of".
data Found { list: Listing, start: Size, opening: Pick?, period_at: Size?, labeled: read Set<Size> }

// If the tokens end as "five days after" does, returns the position of the length.
fn period_before(tokens: [Token]) -> Size? {
  if text_at(tokens, tokens.size - 1) is not "after" | "before" | "from" | "of" { return none }
  at = try tokens.find_last_where(token => token.is_timing())
  if lengths.side_position(tokens, at) == tokens.size - 1 and tokens[at].kind is not :date(_) {
    at
  } else {
    none
  }
}

fn is_allowance(before: [Token]) -> Bool {
  before.last_where(token => token.text != "until")?.text[..] is some("has" | "have")
}

// The sentence with only the first option of each choice.
pub fn reduced(sentence: [Token], all: [Choice]) -> List<Token> {
  leads = Map.of(all.filter_map(choice => choice.lead), lead => (lead.span.start, lead))
  words.without(sentence, all.flat_map(choice => choice.cuts))
    .map(token => leads.get(token.span.start) else token)
}

fn choice_of(sentence: [Token], found: Found) -> Choice? {
  list = found.list
  needs_all = needs_each_event(sentence, found)
  if not (needs_all or is_choice(found)) or is_only_the_end(sentence, found) { return none }

  first = list.entries[0]
  rest = words.after(sentence, first.span)
  end = list.end + bounds.marks_ending_aside("", sentence[list.end..])
  cut = rest[items.phrase_at_start(rest).size].span.through(sentence[end - 1].span)
  var choice = Choice {
    first: first.span,
    cuts: [cut],
    others: if flaw_of(sentence, found, needs_all) is some(flaw) {
      [Part { role: :option, timing: :unclear(flaw), span: cut }]
    } else {
      list.entries[1..].map(entry => Part { role: :option, timing: entry.timing, span: entry.span })
    },
    pick: found.opening else list.whichever else :later,
    picks_event: needs_all or found.period_at is not none,
    doubts: if found.opening is none and list.whichever is none {
      doubts_in(sentence, list)
    } else {
      []
    },
  }

  if found.opening is not none {
    choice.cut_opening(sentence, found.start, first)
    if found.period_at is some(at) { choice.first.start = sentence[at].span.start }
  } else if first.timing is :from_event(:by, _) {
    choice.lead = as_lead(sentence[found.start])
  }

  choice
}

// "And paid by Buyer" looks just like "and appraisal by Lender".
fn doubts_in(sentence: [Token], list: Listing) -> List<Name> {
  list.entries[1..].filter_map(entry => {
    :from_event(:by, event) = entry.timing else return none
    if items.phrase_at_start(words.after(sentence, entry.span)).is_empty() { none } else { event }
  })
}

fn is_choice(found: Found) -> Bool {
  list = found.list
  if found.opening is not none { return not list.conjunctions().is_empty() }

  // "By check or on demand" needn't be about dates at all.
  list.entries.any(entry => entry.joint is :or_else)
    and (list.whichever is not none
      or list.is_nested
      or list.entries.any(entry => entry.timing is not :from_event(:by, _)))
}

// As in "five days after inspection and appraisal", which runs from the later.
fn needs_each_event(sentence: [Token], found: Found) -> Bool {
  list = found.list
  [first, _, ..] = list.entries else return false
  joints = list.conjunctions()
  (first.timing is :from_event(:period(period), _) | :from_date(:period(period), _))
    and period.direction is :after
    and (found.opening, list.whichever, list.is_nested) is (none, none, false)
    and not joints.is_empty()
    and joints.all(entry => entry.joint is :and_also)
    and list.entries[1..].all(entry => entry.is_bare and entry.timing is :from_event(:by, _))
    and not lists.goes_on_with_name(sentence, list)
}

// Takes out "the later of", at position `start`, and leaves words that read as one deadline.
fn Choice.cut_opening(edit self, sentence: [Token], start: Size, first: Entry) {
  var cut = Span { start: sentence[start].span.start, end: first.span.start }
  if first.timing is :from_event(:by, event) {
    cut.end = event.span.start
    previous = text_at(sentence, start - 1)
    if leads_to_own_day(previous) {
      @lead = as_lead(sentence[start - 1])
    } else if previous is not "before" | "after" | "until" | "from" | "of" {
      @lead = Token { ..sentence[start], kind: :word, text: "at", sense: :synonym }
      cut.start = sentence[start].span.end
    }
  }

  @first.start = @lead?.span.start else @first.start
  @cuts.insert(0, cut)
}

// A "by" that leads a choice says when, so "accepted by inspection or ..." doesn't say who accepts.
fn as_lead(token: Token) -> Token {
  if token.text == "by" and token.sense is :literal {
    Token { ..token, sense: :by_when }
  } else {
    token
  }
}

// Whether the list may go on from options that couldn't be read.
fn is_only_the_end(sentence: [Token], found: Found) -> Bool {
  before = sentence[..found.start]
  joint =
    before.find_last_where(token => token.text[..] is "," | ";" | "and" | "or") else return false
  lead = before[joint + 1..]
  not has_verb(lead) and match text_at(before, joint) {
    "or" => true
    "," if found.opening is none => found.list.entries[1].follows_comma
      or lead.any(token => token.text == "than")
      or lead.is_empty() and sentence[found.start].is_timing()
    else => false
  }
}

fn flaw_of(sentence: [Token], found: Found, needs_all: Bool) -> Flaw? {
  entries = found.list.entries
  if found.opening is none and found.list.whichever is none and not needs_all { return :choice }
  if is_nested(found) { return :nested_choice }
  if lists.goes_on_unread(sentence, found.list) { return :unread_limit }
  if not needs_all and any at in 0..entries.size { has_two_readings(entries, at, found.labeled) } {
    return :two_readings
  }

  if entries.any(entry => {
    entry.timing is :from_event(_, event) and choices.has_second_acceptance(sentence, event)
  }) {
    return :choice
  }

  // "Before the earlier of" is as open as "before" is with one date.
  is_open_ended = found.period_at is none
    and text_at(sentence, found.start - 1) is "before" | "after"
    and entries.any(entry => entry.timing is :on(_))
  if is_open_ended { :open_ended } else { none }
}

// Whether its words group the options, as in "the later of A and B, or C".
fn is_nested(found: Found) -> Bool {
  joints = found.list.conjunctions()
  found.list.is_nested
    or found.period_at is not none and found.list.entries.any(entry => is_period(entry.timing))
    or joints.any(entry => entry.joint != joints[0].joint)
    or found.opening is some(pick) and match found.list.whichever {
      some(again) => again != pick or joints.size > 1
      none => joints.any(entry => entry.follows_comma != joints[0].follows_comma)
    }
}

// Whether this entry is a period that could also run from those after it, as in "five days after
// inspection or closing". It can't in "A, five days after inspection, or closing", which has no
// other "or", nor if it and the next each have a label.
fn has_two_readings(entries: [Entry], at: Size, labeled: Set<Size>) -> Bool {
  period = entries[at]
  if not is_period(period.timing)
      or entries[at..].first_items(2).all(entry => labeled.has(entry.span.start)) {
    return false
  }

  rest = entries[at + 1..]
  run = rest[..rest.find_where(entry => not could_count_from(period, entry)) else rest.size]
  run.any(entry => entry.joint is not :comma)
    and not (period.joint is :comma and run.size == rest.size)
}

fn could_count_from(period: Entry, entry: Entry) -> Bool {
  entry.is_bare
    and (entry.timing is :from_event(:by, _)
      or entry.timing is :on(_) and period.timing is :from_date(..))
}
