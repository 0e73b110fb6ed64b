// Reads the words that lead a length of time, such as "within" and "no more than".
import ./lexicon { pads_length }
import ./offer { Flaw }
import ./words { Sense, Token, literal_at, text_at }

pub type Lead =
  | within
  | during
  | at_most
  | at_least
  | up_to
  | more_than
  | greater_than
  | less_than
  | before
  | after
  | earlier_than
  | later_than
  | no_earlier_than
  | no_later_than

// If the tokens end with a lead and any padding, returns it with the position where it starts. The
// "no" of "no more than" comes before that.
pub fn at_end(tokens: [Token]) -> (Lead, Size)? {
  last = try tokens.find_last_where(token => not pads_length(token.text))
  word = literal_at(tokens, last)
  if of_words("{literal_at(tokens, last - 1)} {word}") is some(lead) { return (lead, last - 1) }
  (try (of_words(word) else of_idiom(tokens[last].sense)), last)
}

table of_words(words: Str) -> Lead? {
  "within"                        => :within
  "during"                        => :during
  "at most"                       => :at_most
  "at least"                      => :at_least
  "up to" or "maximum"            => :up_to
  "more than"                     => :more_than
  "greater than"                  => :greater_than
  "less than" or "fewer than"     => :less_than
  "before"                        => :before
  "after"                         => :after
  // These are idioms, unless an aside stood between their words.
  "prior to"                      => :before
  "earlier than" or "sooner than" => :earlier_than
  "later than"                    => :later_than
  else                            => none
}

table of_idiom(sense: Sense) -> Lead? {
  :prior_to        => :before
  :on_or_after     => :after
  :earlier_than    => :earlier_than
  :later_than      => :later_than
  :no_earlier_than => :no_earlier_than
  :no_later_than   => :no_later_than
  else             => none
}

// Whether the words before a length rule out the day on which its count ends, and how. "Less than
// three days after" leaves out the third day, but "no less than" and "on or later than" don't.
pub fn exclusion(before: [Token]) -> Flaw? {
  (lead, start) = try at_end(before)
  match (text_at(before, start - 1), lead) {
    ("no" | "not" | "nor", _) => none
    (_, :more_than | :greater_than) => :more_than
    ("or", _) => none
    (_, :less_than | :earlier_than | :later_than) => :strict_lead
    else => none
  }
}
