// Reads a cap or a floor, as in "but no earlier than February 17, 2027 and no later than closing".
import ./choices
import ./clauses { clauses_of }
import ./items
import ./lexicon { pads_length }
import ./limits { Role }
import ./names { Name }
import ./several { Part }
import ./statements { Timing }
import ./times_of_day { is_time_of_day }
import ./verbs { has_verb, is_light_verb }
import ./words { Span, Token, literal_at, text_at }

// All that follows one "but", or the "and" of "and no later than". `span` takes in the punctuation
// that sets it off.
pub data Bounds {
  parts: List<Part>,
  span: Span,
  // Its first words often do another job, as in "but by closing, Seller shall deliver the deed".
  is_loose: Bool,
  // It starts with "and" and no comma, so it's more of the clause before it.
  runs_on: Bool,
}

pub fn find(sentence: [Token]) -> List<Bounds> {
  var found = List<Bounds>(), end = 0
  for at, token in sentence {
    if at < end or token.text[..] is not "but" | "and" { continue }
    var parts = List<Part>(), next = at
    loose = loose_cap(sentence[at..])
    if loose is none and token.text == "and" { continue }
    if loose is some((cap, size)) { (parts, next) = ([cap], at + size) }

    // A loose cap may turn out to be the task's deadline, which the next words then limit.
    while not (loose is not none and starts_afresh(sentence[next..]))
        and part_after(sentence[next..], is_first: parts.is_empty()) is some((part, size)) {
      parts.push(part)
      next += size
    }

    if parts.is_empty() { continue }
    start = if at > end and text_at(sentence, at - 1) is "," | "(" | ";" { at - 1 } else { at }
    end = next + marks_ending_aside(sentence[start].text, sentence[next..])
    span = sentence[start].span.through(sentence[end - 1].span)
    runs_on = sentence[start].text == "and"
    found.push(Bounds { parts, span, is_loose: loose is not none, runs_on })
  }

  found
}

fn starts_afresh(tokens: [Token]) -> Bool {
  rest = if text_at(tokens, 0) == "," { tokens[1..] } else { tokens }
  text_at(rest, 0) == "but" or starts_with_and_cap(rest)
}

// As "and no later than" and "and in no event later than" do.
pub fn starts_with_and_cap(tokens: [Token]) -> Bool {
  text_at(tokens, 0) == "and" and lead_after(tokens, is_first: true) is some((:cap, _, _))
}

// How many of the tokens only close off an aside, as in "has ten days, but ..., to make repairs".
pub fn marks_ending_aside(opener: Str, rest: [Token]) -> Size {
  is_closed = opener == "(" and text_at(rest, 0) == ")"
    or text_at(rest, 0) == "," and text_at(rest, 1) == "to"
  if is_closed { 1 } else { 0 }
}

// If the tokens start with a joining word and a cap or a floor, returns that and their number.
fn part_after(tokens: [Token], is_first: Bool) -> (Part, Size)? {
  (role, start, end) = try lead_after(tokens, is_first)
  part_at(tokens, role, start, end)
}

// The same for a cap that starts with "but by" or "and no later than".
fn loose_cap(tokens: [Token]) -> (Part, Size)? {
  if text_at(tokens, 0) == "and" {
    return if starts_with_and_cap(tokens) { part_after(tokens, is_first: true) } else { none }
  }

  start = past_emphasis(tokens, 1)
  first = try tokens.get(start)

  // "But on or before" states an order instead.
  is_by = first.text == "by" and first.sense is :literal | :by_when
  if is_by and is_by_a_day(tokens[start..]) {
    part_at(tokens, :cap, start, start + 1)
  } else {
    none
  }
}

// Whether the tokens start as "by closing" does, and not as "by Seller" or "by appointment" does.
fn is_by_a_day(tokens: [Token]) -> Bool {
  item = items.read(tokens) else return false
  :from_event(:by, event) = item.timing else return true

  // As in "by a plumber" and "by written request may be extended".
  text_at(tokens, 1) is not "a" | "an"
    and not has_verb(items.phrase_at_start(tokens[item.size..]))
    and not is_a_means(event)
}

pub fn is_a_means(name: Name) -> Bool {
  text = name.text.lower_ascii()
  text.starts_with("wire ") or text.ends_with("written notice") or text.words().any(word => {
    word is "agreement" | "consent" | "appointment" | "courier" | "hand" | "fax" | "e-mail"
      | "phone"
  })
}

// Whether the words after a phrase are a task that still needs a timing, which the phrase may give.
pub fn leads_into_task(rest: [Token]) -> Bool {
  size = (rest.find_where(token => token.is_timing() or token.text == ";") else rest.size) + 1
  following = clauses_of(rest.first_items(size))
  if following.first()?.joint is not some(:start | :comma) { return false }

  // The first clause of "Buyer and Seller shall sign" is only a party.
  following.first_where(clause => not is_only_a_party(clause.tokens)) is some(next)
    and names.read(next.tokens) is not none
    and not starts_proviso(next.tokens[0].text)
    and (has_verb(next.tokens) or is_light_verb(next.tokens[0].text))
    and not next.has_timing()
}

fn starts_proviso(word: Str) -> Bool {
  word is "provided" | "assuming" | "except" | "otherwise" | "failing" | "so" | "because" | "since"
}

fn is_only_a_party(tokens: [Token]) -> Bool {
  names.read(tokens) is some((name, size)) and name.is_party() and size == tokens.size
}

// The cap or floor whose leading words run from `start` to `end`, and the position after it.
fn part_at(tokens: [Token], role: Role, start: Size, end: Size) -> (Part, Size)? {
  (timing, size) = try limit_at_start(tokens[end..], is_led: end > start)
  (Part { role, timing, span: tokens[start].span.through(tokens[end + size - 1].span) }, end + size)
}

// The same for just the words that lead it, with where they start and end.
fn lead_after(tokens: [Token], is_first: Bool) -> (Role, Size, Size)? {
  joint_at = if text_at(tokens, 0) == "," { 1 } else { 0 }
  joint = text_at(tokens, joint_at)
  if joint is not "but" | "and" | "or" | "nor" { return none }
  start = past_emphasis(tokens, joint_at + 1)
  if joint == "but"
      and text_at(tokens, start) == "not"
      and literal_at(tokens, start + 1) == "after" {
    return (:cap, start, start + 2)
  }

  // The "no" of "no later than closing or before the visit" may not cover "before".
  is_denied =
    not is_first and (joint == "nor" or joint == "or" and text_at(tokens, start) == "after")
  (role, size) = try role_at_start(tokens[start..], is_denied)
  (role, start, start + size)
}

// Passes over "in any event".
fn past_emphasis(tokens: [Token], from: Size) -> Size {
  at = if text_at(tokens, from) == "," { from + 1 } else { from }
  if (text_at(tokens, at), text_at(tokens, at + 1), text_at(tokens, at + 2))
      is not ("in", "any", "event" | "case") {
    return from
  }

  if text_at(tokens, at + 3) == "," { at + 4 } else { at + 3 }
}

// Whether the tokens start a cap or a floor, and how many of them say so.
// `is_denied` says that an earlier "not" covers these words too.
fn role_at_start(tokens: [Token], is_denied: Bool) -> (Role, Size)? {
  first = try tokens.first()
  if first.sense is :no_later_than | :no_later_than_at { return (:cap, 1) }

  // "No earlier than five days" is one token if "before" follows.
  if first.sense is :no_earlier_than {
    return (:floor, if first.is_timing() { 0 } else { 1 })
  }

  at = if first.text == "not" { 1 } else if is_denied { 0 } else { return none }
  side = try tokens.get(at)
  match side.text[..] {
    "before" | "until" => (:floor, at + 1)
    "after" if is_denied or side.sense is :later_than => (:cap, at + 1)
    else => none
  }
}

// Returns none for a mere time of day. Unless `is_led`, the first token has the floor's words in
// it.
fn limit_at_start(tokens: [Token], is_led: Bool) -> (Timing, Size)? {
  var words = copy items.phrase_at_start(tokens)
  if is_only_a_time(words) { return none }
  if not is_led and words[0].kind is :window(count, unit) { words[0].kind = :length(count, unit) }
  item = items.read(words) else return (:unclear(:unread_limit), words.size)
  has_rival = lead_after(tokens[item.size..], is_first: false) is none
    and choices.has_rival(tokens, item.timing, tokens[item.size - 1].span)
  (if has_rival { :unclear(:choice) } else { item.timing }, item.size)
}

// As in "5:00 p.m." and "noon on that day", which ends at "that".
fn is_only_a_time(words: [Token]) -> Bool {
  words.any(token => is_time_of_day(token.text) and token.text != "a")
    and words.all(token => pads_length(token.text) or token.text[..] is "such" | "same" | "day")
}
