// Finds each choice among limits in a sentence, and decides whether it has one reading.
import ./bounds
import ./choices
import ./clauses { has_verb }
import ./items
import ./limits { Pick }
import ./lists { Entry, Listing }
import ./offer { Flaw }
import ./phrases
import ./several { Part, is_period }
import ./words { Span, Token, text_at }

pub data Choice {
  // The first option, which stays in the sentence when the `cuts` are taken out.
  first: Span,
  cuts: List<Span>,
  // If the first option is an event's own day, this takes the place of the word that leads it.
  lead: Token? = none,
  // The other options, or just one that's unclear if the choice can't be read.
  others: List<Part>,
  pick: Pick,
}

pub fn find(sentence: [Token]) -> List<Choice> {
  var found = List<Choice>(), end = 0
  for at, token in sentence {
    could_start =
      phrases.is_timing(token) or items.leads_to_day(token.text) or token.text == "within"
    if at < end or not could_start { continue }
    list = lists.read(sentence, at)
    end = list.end
    if choice_of(sentence, at, list) is some(choice) { found.push(choice) }
  }

  found
}

// The sentence with only the first option of each choice.
pub fn reduced(sentence: [Token], all: [Choice]) -> List<Token> {
  leads = Map.of(all.filter_map(choice => choice.lead), lead => (lead.span.start, lead))
  words.without(sentence, all.flat_map(choice => choice.cuts))
    .map(token => leads.get(token.span.start) else token)
}

// The list starts at position `at` of the sentence.
fn choice_of(sentence: [Token], at: Size, list: Listing) -> Choice? {
  if not list.entries.any(entry => entry.joint is :or_else)
      or is_only_the_end(sentence[..at], sentence[at], list) {
    return none
  }

  // "By check or on demand" needn't be about dates at all.
  is_about_dates = list.entries.any(entry => entry.timing is not :from_event(:by, _))
  if list.closing is none and not is_about_dates { return none }

  first = list.entries[0]
  rest = words.after(sentence, first.span)
  tail_size = items.phrase_at_start(rest).size
  end = list.end + bounds.closing_marks("", sentence[list.end..])
  cut = rest[tail_size].span.through(sentence[end - 1].span)
  Choice {
    first: first.span,
    cuts: [cut],
    lead: if first.timing is :from_event(:by, _) { as_lead(sentence[at]) } else { none },
    others: if flaw_of(sentence, list) is some(flaw) {
      [Part { role: :option, timing: :unclear(flaw), span: cut }]
    } else {
      list.entries[1..].map(entry => Part { role: :option, timing: entry.timing, span: entry.span })
    },
    pick: list.closing else :earlier,
  }
}

// A "by" isn't left as it was written, or "accepted by inspection" would say who accepts.
fn as_lead(token: Token) -> Token {
  if token.written.equals_no_case_ascii("by") { Token { ..token, written: "" } } else { token }
}

// Whether the list may go on from options that couldn't be read. `start` is its first token.
fn is_only_the_end(before: [Token], start: Token, list: Listing) -> Bool {
  joint =
    before.find_last_where(token => token.text[..] is "," | ";" | "and" | "or") else return false
  lead = before[joint + 1..]
  not has_verb(lead) and match text_at(before, joint) {
    "or" => true
    "," => list.entries[1].follows_comma
      or lead.any(token => token.text == "than")
      or lead.is_empty() and phrases.is_timing(start)
    else => false
  }
}

fn flaw_of(sentence: [Token], list: Listing) -> Flaw? {
  if list.closing is none { return :choice }
  if list.is_nested or list.entries.any(entry => entry.joint is :and_also) { return :nested_choice }
  if any at in 0..list.entries.size { has_two_readings(list.entries, at) } { return :two_readings }
  has_outsider = list.entries.any(
    entry => entry.timing is :from_event(_, event)
      and choices.has_second_acceptance(sentence, event)
  )
  if has_outsider { :choice } else { none }
}

// Whether this entry is a period that could also run from those after it, as in "five days after
// inspection or closing". It can't in "A, five days after inspection, or closing", which has no
// other "or".
fn has_two_readings(entries: [Entry], at: Size) -> Bool {
  period = entries[at]
  if not is_period(period.timing) { return false }
  rest = entries[at + 1..]
  run = rest[..rest.find_where(entry => not could_count_from(period, entry)) else rest.size]
  run.any(entry => entry.joint is not :comma)
    and not (period.joint is :comma and run.size == rest.size)
}

fn could_count_from(period: Entry, entry: Entry) -> Bool {
  entry.is_bare
    and (entry.timing is :from_event(:by, _)
      or entry.timing is :on(_) and period.timing is :from_date(..))
}
