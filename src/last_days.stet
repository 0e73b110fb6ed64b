// Tells a last day, as in "must be accepted by", from the day on which something is said to happen.
import ./denials { is_not }
import ./lexicon { pads_last_day }
import ./names
import ./verbs { is_modal }
import ./words { Span, Token, text_at }

// Whether the sentence allows no later day than the date or period at `timing`.
pub fn is_last_day(sentence: [Token], timing: Span, counts_back: Bool) -> Bool {
  from_verb = lead_from_verb(sentence, timing)
  is_denied = from_verb.any(token => is_not(token.text))
  match from_verb.last_where(token => not pads_last_day(token.text))?.text[..] else "" {
    "by" | "within" | "most" | "more" => true
    "until" | "through" | "before" => not is_denied
    "after" => is_denied  // "Later than" and "no earlier than" have both become "after".
    "least" | "less" | "fewer" => counts_back
    else => text_at(from_verb, 0) == "must"
      or from_verb.any(token => token.text == "due")
      or is_required_by(from_verb)
      or allows_sooner(words.after(sentence, timing))
  }
}

// Whether the date at `timing` is led as in "was accepted on".
pub fn is_in_the_past(sentence: [Token], timing: Span) -> Bool {
  from_verb = lead_from_verb(sentence, timing)
  text_at(from_verb, 0) == "was" and text_at(from_verb, 1) is not "not" | "to"
}

// The words that lead up to a timing, from the last verb among them.
fn lead_from_verb(sentence: [Token], timing: Span) -> [Token] {
  lead = sentence[..sentence.partition_point(token => token.span.start < timing.start)]
  verb_at =
    lead.find_last_where(token => is_modal(token.text) or token.text[..] is "is" | "are" | "was")
  lead[(verb_at else 0)..]
}

// As in "shall be accepted by the close of business on", however the time of day is put.
fn is_required_by(words: [Token]) -> Bool {
  words.any(token => token.text[..] is "be" | "not" | "shall") and any at, token in words {
    token.text == "by" and not (names.read(words[at + 1..]) is some((name, _)) and name.is_party())
  }
}

fn allows_sooner(rest: [Token]) -> Bool {
  at = if text_at(rest, 0) is "," | "(" { 1 } else { 0 }
  (text_at(rest, at), text_at(rest, at + 1), text_at(rest, at + 2)) is (
    "or",
    "sooner" | "earlier" | "before",
    _,
  ) | ("at", "the", "latest")
}
