// Reads one limit, from words that are about nothing else.
import ./lexicon { leads_to_own_day, pads_length }
import ./names { Name }
import ./statements { Timing, event_at_start, timing_at }
import ./verbs
import ./windows
import ./words { Token, text_at }

// An event's own day is read as "by" that event. `size` is how many tokens the limit takes.
pub data Item { timing: Timing, size: Size }

// If the tokens start with a limit, returns it.
pub fn read(tokens: [Token]) -> Item? {
  words = phrase_at_start(tokens)
  lead = words[..words.find_where(token => not is_lead(token)) else words.size]
  if words.find_where(token => token.is_timing()) is some(at) {
    if at > lead.size { return none }
    (timing, size) = try timing_at(words, at, windows.is_window(words[at]))
    return Item { timing, size: at + size }
  }

  start = 1 + (lead.find_last_where(token => leads_to_own_day(token.text)) else -1)
  (event, size) = try event_at_start(words[start..])
  if could_be_event(event) {
    Item { timing: :from_event(:by, event), size: start + size }
  } else {
    none
  }
}

// The tokens as far as the first that could join two limits or two clauses.
pub fn phrase_at_start(tokens: [Token]) -> [Token] {
  for at, token in tokens {
    if token.text[..] is "," | ";" | "(" | ")" | "&" | "and" | "or" | "nor" | "but" | "whichever"
        or token.text[..] is "if" | "unless" | "then"
        or token.text == "that" and text_at(tokens, at - 1) != "date" {
      return tokens[..at]
    }
  }

  tokens
}

// As in "by the close of business on" and "at least".
pub fn is_lead(token: Token) -> Bool {
  word = token.text[..]
  leads_to_own_day(word)
    or pads_length(word)
    or word is "within" | "least" | "close" | "business" | "end" | "day"
}

// An event that the offer never dates looks just like "at the title company", "by check" or the end
// of "or this offer is void".
pub fn could_be_event(name: Name) -> Bool {
  text = name.text.lower_ascii()
  head = text.words().list().split_where(word => word is "of" | "to" | "for")[0]
  not name.is_party()
    and not text.words().any(word => word is "is" | "are" | "was" | "were" | "been")
    and not head.any(word => word is "other" | "another" | "agreed" | "agreeable")
    and not (head.first() is some(first) and verbs.is_remedy(first))
    and not (head.last() is some(last) and names_no_event(last))
}

fn names_no_event(word: Str) -> Bool {
  word is "office" | "company" | "property" | "premises" | "contractor" | "inspector"
    or word is "cost" | "expense" | "option" | "mail" | "email" | "check" | "wire" | "cash"
    or word is "sooner" | "thereabouts" | "lapses" | "terminates"
}
