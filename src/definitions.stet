// Reads a sentence that says what the offer's plain days are, such as "Days means business days".
import ./counting { DayKind }
import ./days { Weekday }
import ./numbers
import ./words { Token, text_at }

// The kinds of day that they're said to be. The sentence's phrases aren't joined.
pub fn defined_days(sentence: [Token]) -> List<DayKind> {
  var found = List<DayKind>(), start = 0
  for at, token in sentence {
    unit: DayKind = match (token.text[..], text_at(sentence, at + 1)) {
      ("business" | "working", "day" | "days") => :business_days
      ("calendar", "day" | "days") => :calendar_days
      else => continue
    }

    verb_at = sentence[..at].find_last_where(word => not follows_verb(word.text)) else continue
    verb = sentence[verb_at].text[..]
    if verb is not "mean" | "means" | "are" | "be" { continue }

    lead = sentence[start..verb_at].filter(word => word.text != "\"")
    start = at + 2
    subject = plain_days_in(lead, verb) else continue

    // "All days but weekends are business days" only says which days those are.
    if unit is :business_days and subject.any(word => picks_out_days(word.text)) { continue }
    found.push(unit)
  }

  found
}

fn follows_verb(word: Str) -> Bool {
  word is "counted" | "in" | "as" | "all" | "always" | "a" | "\""
}

fn picks_out_days(word: Str) -> Bool {
  singular = word.trim_suffix("s")
  singular is "weekend" | "weekday" | "holiday" | "open" or Weekday.from_name(singular) is not none
}

// If the words that lead up to a verb are about plain days, returns them from "days" or "periods"
// on.
fn plain_days_in(lead: [Token], verb: Str) -> [Token]? {
  last = try lead.last_where(token => token.text != "to")
  if last.text[..] is "not" | "never" | "cannot" | "that" | "which" { return none }

  joint = lead.find_last_where(token => is_joint(token.text)) else -1
  clause = lead[joint + 1..]
  if text_at(lead, joint) is "if" | "unless" and text_at(clause, 0) != "otherwise" { return none }

  // The verb's own clause has no subject in "days, as used in this offer, are".
  subject = if find_days(clause) is none { lead } else { clause }
  at = try find_days(subject)

  // "That day shall be a business day" is about one day.
  if subject[at].text == "day" and not verb.starts_with("mean") { return none }
  if is_narrowed(subject[..at]) { none } else { subject[at..] }
}

fn is_joint(word: Str) -> Bool {
  word is "," | ";" | ":" | "(" | ")" | "and" | "but" | "if" | "unless"
}

fn find_days(words: [Token]) -> Size? {
  words.find_where(token => token.text[..] is "day" | "days" | "periods")
}

// Whether the words before "days" or "periods" mean just some of them, as "business", "ten" and
// "showing" do. Two or more may be an opening, such as "in this offer".
fn is_narrowed(lead: [Token]) -> Bool {
  last = text_at(lead, lead.size - 1)
  if last.has('.') { return false }  // It's a paragraph's number.
  last is "business" | "working" | "calendar" | "banking"
    or numbers.is_numeric(last)
    or lead.count(token => token.kind is :word and not is_general(token.text)) == 1
}

fn is_general(word: Str) -> Bool {
  word is "a" | "all" | "any" | "the" | "these" | "such" | "other" | "time" | "term" | "word"
    | "herein"
}
