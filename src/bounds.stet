// Reads a cap or a floor, as in "but no earlier than February 17, 2027 and no later than closing".
import ./choices
import ./items
import ./limits { Role }
import ./phrases
import ./several { Part }
import ./statements { Timing }
import ./words { Span, Token, text_at }

// All that follows one "but". `span` takes in the punctuation that sets it off.
pub data Bounds { parts: List<Part>, span: Span }

const floor_words: [Str; 4] = [
  "no earlier than", "not earlier than", "no sooner than", "not sooner than",
]

pub fn find(sentence: [Token]) -> List<Bounds> {
  var found = List<Bounds>(), end = 0
  for at, token in sentence {
    if at < end or token.text != "but" { continue }
    var parts = List<Part>(), next = at
    while part_after(sentence[next..], is_first: parts.is_empty()) is some((part, size)) {
      parts.push(part)
      next += size
    }

    if parts.is_empty() { continue }
    start = if at > end and text_at(sentence, at - 1) is "," | "(" | ";" { at - 1 } else { at }
    end = next + closing_marks(sentence[start].text, sentence[next..])
    found.push(Bounds { parts, span: sentence[start].span.through(sentence[end - 1].span) })
  }

  found
}

// How many of the tokens only close off an aside, as in "has ten days, but ..., to make repairs".
pub fn closing_marks(opener: Str, rest: [Token]) -> Size {
  is_closed = opener == "(" and text_at(rest, 0) == ")"
    or text_at(rest, 0) == "," and text_at(rest, 1) == "to"
  if is_closed { 1 } else { 0 }
}

// If the tokens start with a joining word and a cap or a floor, returns that and their number.
fn part_after(tokens: [Token], is_first: Bool) -> (Part, Size)? {
  (role, start, end) = try lead_after(tokens, is_first)
  (timing, size) = try limit_at_start(tokens[end..], is_led: end > start)
  (Part { role, timing, span: tokens[start].span.through(tokens[end + size - 1].span) }, end + size)
}

// The same for just the words that lead it, with where they start and end.
fn lead_after(tokens: [Token], is_first: Bool) -> (Role, Size, Size)? {
  joint_at = if text_at(tokens, 0) == "," { 1 } else { 0 }
  joint = text_at(tokens, joint_at)
  if joint is not "but" | "and" | "or" | "nor" { return none }
  start = past_emphasis(tokens, joint_at + 1)

  // The "no" of "no later than closing or before the visit" may not cover "before".
  is_denied =
    not is_first and (joint == "nor" or joint == "or" and text_at(tokens, start) == "after")
  (role, size) = try role_at_start(tokens[start..], is_denied)
  (role, start, start + size)
}

// Passes over "in any event".
fn past_emphasis(tokens: [Token], from: Size) -> Size {
  at = if text_at(tokens, from) == "," { from + 1 } else { from }
  if (text_at(tokens, at), text_at(tokens, at + 1), text_at(tokens, at + 2))
      is not ("in", "any", "event" | "case") {
    return from
  }

  if text_at(tokens, at + 3) == "," { at + 4 } else { at + 3 }
}

// It goes by what was written, since "no later than" and "on or before" have both become "by".
// `is_denied` says that an earlier "not" covers these words too.
fn role_at_start(tokens: [Token], is_denied: Bool) -> (Role, Size)? {
  first = try tokens.first()
  written = first.written.lower_ascii()
  if first.text == "by" and written.contains("later than") { return (:cap, 1) }

  // "No earlier than five days" is one token if "before" follows.
  if floor_words.any(lead => written.starts_with(lead)) {
    return (:floor, if phrases.is_timing(first) { 0 } else { 1 })
  }

  at = if first.text == "not" { 1 } else if is_denied { 0 } else { return none }
  side = try tokens.get(at)
  match side.text[..] {
    "before" | "until" => (:floor, at + 1)
    "after" if is_denied or side.written.equals_no_case_ascii("later than") => (:cap, at + 1)
    else => none
  }
}

// Returns none for a mere time of day. Unless `is_led`, the first token has the floor's words in
// it.
fn limit_at_start(tokens: [Token], is_led: Bool) -> (Timing, Size)? {
  var words = copy items.phrase_at_start(tokens)
  if is_only_a_time(words) { return none }
  if not is_led and words[0].kind is :window(count, unit) { words[0].kind = :length(count, unit) }
  item = items.read(words) else return (:unclear(:unread_limit), words.size)
  has_rival = lead_after(tokens[item.size..], is_first: false) is none
    and choices.has_rival(tokens, item.timing, tokens[item.size - 1].span)
  (if has_rival { :unclear(:choice) } else { item.timing }, item.size)
}

// As in "5:00 p.m." and "noon on that day", which ends at "that".
fn is_only_a_time(words: [Token]) -> Bool {
  words.any(token => phrases.is_time_of_day(token.text) and token.text != "a")
    and words.all(
      token => phrases.is_filler(token.text) or token.text[..] is "such" | "same" | "day"
    )
}
